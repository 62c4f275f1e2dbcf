// Lemmas that turn a total over a list of lines into one over every line number.

pub spec fn is_among(lines: [Size], n: Int) -> Bool {
  any line in lines { line == n }
}

pub spec fn are_distinct_below(lines: [Size], end: Int) -> Bool {
  every j in 0..lines.size {
    lines[j] < end and every i in 0..j { lines[i] != lines[j] }
  }
}

pub proof fn sum_over_range(lines: [Size], end: Int, f: fn(Int) -> Int) {
  require are_distinct_below(lines, end)
  claim lines.sum(line => f(line))
    == range_list(0, end).sum(n => if is_among(lines, n) { f(n) } else { 0 })

  if lines.last() is some(last) {
    rest = lines[..lines.size - 1]
    sum_over_range(rest, end, f)
    sum_differs_at(
      range_list(0, end),
      last,
      n => if is_among(lines, n) { f(n) } else { 0 },
      n => if is_among(rest, n) { f(n) } else { 0 },
    )
  }
}

pub proof fn count_over_range(lines: [Size], end: Int, passes: fn(Int) -> Bool) {
  require are_distinct_below(lines, end)
  claim lines.count(line => passes(line))
    == range_list(0, end).count(n => is_among(lines, n) and passes(n))

  if lines.last() is some(last) {
    rest = lines[..lines.size - 1]
    count_over_range(rest, end, passes)
    count_differs_at(
      range_list(0, end),
      last,
      n => is_among(lines, n) and passes(n),
      n => is_among(rest, n) and passes(n),
    )
  }
}
