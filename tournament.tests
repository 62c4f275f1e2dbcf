type Count = Int where 1 <= it <= 200

test "the winner is the first item with the lowest key" (count: Count, changes: List<(u8, u8?)>) {
  var tournament = Tournament.new(count), keys = List.filled(count, absent)
  expect tournament.winner() is none
  for (number, given) in changes {
    (item, key) = (number % count, given.map(key => Int(key)) else absent)
    tournament.set(item, key)
    keys[item] = key
    expect tournament.key(item) == key and tournament.lowest_key() == keys.min()
    expect tournament.winner() == keys.find_where(held => held != absent and held == keys.min())
  }
}
