import ./arithmetic { Floats }

test "a suggestion is among the accepted places" (accepted: List<(Bool, Bool)>) {
  var matrix = Matrix.new(2, 2, Floats {})
  for row in 0..2 {
    for column in 0..2 { matrix.set(row, column, 1.0) }
  }

  places = Set.of(accepted.map(((row, column)) => (Size(Int(row)), Size(Int(column)))))
  expect (suggest_among(matrix, places) is none) == places.is_empty()
}
