// Lets a proof follow a function that calls a closure for each of some numbers.

// The numbers that the closure has been called for so far, which its `invariant` can then name. The
// caller passes an empty one. It's never worked out, so it costs nothing.
pub type Visited = ProofOnly<List<Size>>

pub inline fn none_visited() -> Visited { proof_only([]) }

pub inline fn note_visit(edit visited: Visited, number: Size) {
  visited = proof_only(visited + [number])
}

// The same, for numbers that are visited in order. It's how far the visits have got.
pub type Progress = ProofOnly<Int>

pub inline fn no_progress() -> Progress { proof_only(0) }

pub spec fn is_among(numbers: [Size], n: Int) -> Bool {
  any number in numbers { number == n }
}

pub spec fn are_distinct(numbers: [Size]) -> Bool {
  every j in 0..numbers.size {
    every i in 0..j { numbers[i] != numbers[j] }
  }
}
