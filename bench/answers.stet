// Makes right sides, and checks answers apart from the package's own checks.
import elimination { Answer, Matrix }
import elimination/arithmetic { Floats, Solvable }

pub fn check(holds: Bool, rule: Str) {
  if not holds { panic("this doesn't hold: {rule}") }
}

pub fn times<A: Solvable>(matrix: Matrix<A>, unknowns: [A.Value]) -> List<A.Value> {
  field = matrix.arithmetic
  List.filled_by(matrix.row_count(), row => {
    var sum = field.zero()
    for entry in matrix.row(row) {
      sum = field.add(sum, field.multiply(entry.value, unknowns[entry.column]))
    }

    sum
  })
}

pub fn known_answer(size: Size, shift: Int = 0) -> List<F64> {
  List.filled_by(size, at => F64(1 + (at + shift) % 7))
}

// Works an answer's error out afresh, from the matrix.
pub fn check_error(matrix: Matrix<Floats>, right_side: [F64], answer: Answer<F64>) {
  largest = answer.unknowns.map(value => value.abs()).max() else 0.0
  check(answer.error <= 1e-12 and largest < 1e9, "the answer is modest, and its error is small")
  for row, total in times(matrix, answer.unknowns) {
    scale = matrix.row(row).sum(entry => entry.value.abs()) * largest + right_side[row].abs()
    check((total - right_side[row]).abs() <= 1e-12 * scale, "each equation is met")
  }
}
