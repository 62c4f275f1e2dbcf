test "a line moves from group to group, until it's retired" {
  var groups = Groups.new(3)
  groups.increment(0)
  groups.increment(0)
  groups.increment(2)
  expect groups.active() == [1, 2, 0] and groups.with_count(2) == [0]

  groups.decrement(0)
  groups.retire(1)
  expect groups.with_count(1).sorted() == [0, 2] and groups.active().sorted() == [0, 2]
  expect groups.with_count(each(0, 2, 3, 1 << 56)).is_empty()
}
