// Lemmas about totals over a range of numbers.

import ../terms/visits { are_distinct, is_among }

// Two ranges have the same total if their nonzero terms pair off.
pub proof fn sum_by_pairing(
  size: Int,
  end: Int,
  number_at: fn(Int) -> Int,
  position_of: fn(Int) -> Int,
  by_position: fn(Int) -> Int,
  by_number: fn(Int) -> Int,
) {
  require size >= 0
  require every at in 0..size {
    0 <= number_at(at) < end
      and position_of(number_at(at)) == at
      and by_position(at) == by_number(number_at(at))
  }

  require every n in 0..end {
    by_number(n) == 0 or (0 <= position_of(n) < size and number_at(position_of(n)) == n)
  }

  claim range_list(0, size).sum(by_position) == range_list(0, end).sum(by_number)

  prove every done in 0..=size {
    range_list(0, done).sum(by_position)
      == range_list(0, end).sum(n => if position_of(n) < done { by_number(n) } else { 0 })
  } by {
    if done > 0 {
      sum_differs_at(
        range_list(0, end),
        number_at(done - 1),
        n => if position_of(n) < done { by_number(n) } else { 0 },
        n => if position_of(n) < done - 1 { by_number(n) } else { 0 },
      )
    }
  }
}

pub proof fn count_by_pairing(
  size: Int,
  end: Int,
  number_at: fn(Int) -> Int,
  position_of: fn(Int) -> Int,
  by_position: fn(Int) -> Bool,
  by_number: fn(Int) -> Bool,
) {
  require size >= 0
  require every at in 0..size {
    0 <= number_at(at) < end
      and position_of(number_at(at)) == at
      and by_position(at) == by_number(number_at(at))
  }

  require every n in 0..end {
    not by_number(n) or (0 <= position_of(n) < size and number_at(position_of(n)) == n)
  }

  claim range_list(0, size).count(by_position) == range_list(0, end).count(by_number)

  sum_by_pairing(
    size,
    end,
    number_at,
    position_of,
    at => Int(by_position(at)),
    n => Int(by_number(n)),
  )
}

// A total over some numbers, each listed once, is one over the range that they're in.
pub proof fn sum_over_range(numbers: [Size], end: Int, f: fn(Int) -> Int) {
  require are_distinct(numbers), every number in numbers { number < end }
  claim numbers.sum(number => f(number))
    == range_list(0, end).sum(n => if is_among(numbers, n) { f(n) } else { 0 })

  if numbers.last() is some(last) {
    rest = numbers[..numbers.size - 1]
    sum_over_range(rest, end, f)
    sum_differs_at(
      range_list(0, end),
      last,
      n => if is_among(numbers, n) { f(n) } else { 0 },
      n => if is_among(rest, n) { f(n) } else { 0 },
    )
  }
}

pub proof fn count_over_range(numbers: [Size], end: Int, passes: fn(Int) -> Bool) {
  require are_distinct(numbers), every number in numbers { number < end }
  claim numbers.count(number => passes(number))
    == range_list(0, end).count(n => is_among(numbers, n) and passes(n))

  if numbers.last() is some(last) {
    rest = numbers[..numbers.size - 1]
    count_over_range(rest, end, passes)
    count_differs_at(
      range_list(0, end),
      last,
      n => is_among(numbers, n) and passes(n),
      n => is_among(rest, n) and passes(n),
    )
  }
}

// The last term has taken the place of one that was dropped.
pub proof fn sum_after_drop(
  last: Int,
  dropped: Int,
  before: fn(Int) -> Int,
  after: fn(Int) -> Int,
) {
  require 0 <= dropped <= last
  require every n in 0..last {
    after(n) == before(if n == dropped { last } else { n })
  }

  claim range_list(0, last).sum(after) == range_list(0, last + 1).sum(before) - before(dropped)

  if dropped < last { sum_differs_at(range_list(0, last), dropped, before, after) }
}

pub proof fn count_after_drop(
  last: Int,
  dropped: Int,
  before: fn(Int) -> Bool,
  after: fn(Int) -> Bool,
) {
  require 0 <= dropped <= last
  require every n in 0..last {
    after(n) == before(if n == dropped { last } else { n })
  }

  claim range_list(0, last).count(after)
    == range_list(0, last + 1).count(before) - Int(before(dropped))

  if dropped < last {
    count_differs_at(range_list(0, last), dropped, before, after)
  }
}

pub proof fn count_ends_early(end: Int, later: Int, passes: fn(Int) -> Bool) {
  require 0 <= end <= later, every n in end..later { not passes(n) }
  claim range_list(0, later).count(passes) == range_list(0, end).count(passes)
}

pub proof fn count_after_changes(
  end: Int,
  before: fn(Int) -> Bool,
  after: fn(Int) -> Bool,
  change: fn(Int) -> Int,
) {
  require every n in 0..end { Int(after(n)) == Int(before(n)) + change(n) }
  claim range_list(0, end).count(after)
    == range_list(0, end).count(before) + range_list(0, end).sum(change)
}

pub proof fn count_adds(
  end: Int,
  whole: fn(Int) -> Bool,
  one: fn(Int) -> Bool,
  other: fn(Int) -> Bool,
) {
  require every n in 0..end { Int(whole(n)) == Int(one(n)) + Int(other(n)) }
  claim range_list(0, end).count(whole)
    == range_list(0, end).count(one) + range_list(0, end).count(other)
}
