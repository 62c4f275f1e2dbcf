test "of the emptiest rows, the one that changed last is chosen" {
  var rows = Groups.new(4), recency = Recency.new(4)
  for row, size in [2, 2, 2, 3] { rows.resize(row, size) }
  expect recency.latest_of_emptiest(rows) == 2

  recency.note_row(0, 2)
  recency.note_row(3, 3)
  expect recency.latest_of_emptiest(rows) == 0

  for row in [1, 0, 2] {
    rows.resize(row, 3 + row)
    recency.note_row(row, 3 + row)
  }

  expect recency.latest_of_emptiest(rows) == 0
}

test "a swapped row keeps its place in the order" {
  var rows = Groups.new(4), recency = Recency.new(4)
  for row, size in [3, 2, 2, 2] { rows.resize(row, size) }
  expect recency.latest_of_emptiest(rows) == 3

  for (a, b) in [(3, 0), (0, 1)] {
    rows.swap(a, b)
    recency.swap(a, b)
  }

  expect recency.latest_of_emptiest(rows) == 1
  recency.note_row(0, 2)
  expect recency.latest_of_emptiest(rows) == 0
}
