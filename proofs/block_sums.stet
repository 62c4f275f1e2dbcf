// The terms and lemmas for the proofs in block_sums.stet.
part of block

// The slot that a column had before the last one took over another's.
spec fn moved(across: Int, dropped: Int, last: Int) -> Int {
  if across == dropped { last } else { across }
}

spec fn holds_no_zero<A: Arithmetic>(arithmetic: A, values: [A.Value], mask: [u64]) -> Bool {
  every place: Int { not is_stored_zero(arithmetic, held(values, mask, place)) }
}

proof fn row_has_no_zero<A: Arithmetic>(arithmetic: A, block: Block<A.Value>, down: Int) {
  require block.is_sound(), has_no_zero(arithmetic, block), 0 <= down < block.height()
  claim holds_no_zero(arithmetic, block.values_of(down), block.mask_of(down))

  prove every across, column in block.columns.lines {
    identical(
      held(block.values_of(down), block.mask_of(down), across),
      block.at(block.rows.lines[down], column),
    )
  }
}

// A multiple of the source has been added to a dense row, and the places that changed are known.
spec fn is_added<A: Arithmetic>(
  arithmetic: A,
  factor: A.Value,
  width: Size,
  source: [A.Value],
  source_mask: [u64],
  before: [A.Value],
  mask_before: [u64],
  after: [A.Value],
  mask_after: [u64],
  flips: [u64],
  filled: Int,
  emptied: Int,
) -> Bool {
  if ends_by(source_mask, width)
      and ends_by(mask_before, width)
      and holds_no_zero(arithmetic, before, mask_before) {
    ends_by(mask_after, width)
      and count_set(mask_after, width) == count_set(mask_before, width) + filled - emptied
      and every a in 0..width {
        identical(
          held(after, mask_after, a),
          plus_multiple(
            arithmetic,
            held(before, mask_before, a),
            factor,
            held(source, source_mask, a),
          ),
        )
          and is_set(flips, a) == (is_set(mask_after, a) != is_set(mask_before, a))
          and if is_set(flips, a) { filled + emptied > 0 }
      }
  }
}

// The pivot's column has gone from a row, and its multiplier is known.
spec fn is_divided<A: Field>(
  arithmetic: A,
  step: Clearing<A>,
  before: [A.Value],
  mask_before: [u64],
  after: [A.Value],
  mask_after: [u64],
  outcome: Outcome<A.Value>,
) -> Bool {
  opaque

  step.column < before.size
    and step.last < before.size
    and after.size == before.size
    and is_gap_closed(before, mask_before, after, mask_after, step.column, step.last)
    and outcome.is_target == is_set(mask_before, step.column)
    and if outcome.is_target and step.divisor.is_sound(arithmetic) {
      identical(outcome.multiplier, quotient(arithmetic, before[step.column], step.divisor.value))
    }
}

spec fn is_subtracted<A: Field>(
  arithmetic: A,
  step: Clearing<A>,
  before: [A.Value],
  mask_before: [u64],
  divided: Outcome<A.Value>,
  after: [A.Value],
  mask_after: [u64],
  flips: [u64],
  outcome: Outcome<A.Value>,
) -> Bool {
  opaque

  outcome.is_target == divided.is_target
    and identical(outcome.multiplier, divided.multiplier)
    and if outcome.is_target {
      is_added(
        arithmetic,
        negation_of(arithmetic, outcome.multiplier),
        step.last,
        step.source,
        step.source_mask,
        before,
        mask_before,
        after,
        mask_after,
        flips,
        outcome.filled,
        outcome.emptied,
      )
    } else {
      identical(after, before) and identical(mask_after, mask_before)
    }
}

// Both have happened.
spec fn is_outcome<A: Field>(
  arithmetic: A,
  step: Clearing<A>,
  before: [A.Value],
  mask_before: [u64],
  after: [A.Value],
  mask_after: [u64],
  flips: [u64],
  outcome: Outcome<A.Value>,
) -> Bool {
  opaque

  (column, last) = (step.column, step.last)
  below = held(before, mask_before, column)
  if column <= last
      and ends_by(step.source_mask, last)
      and ends_by(mask_before, last + 1)
      and holds_no_zero(arithmetic, before, mask_before)
      and step.divisor.is_sound(arithmetic) {
    ends_by(mask_after, last)
      and has_multiplier(arithmetic, outcome, step.divisor.value, below)
      and count_set(mask_after, last) == count_set(mask_before, last + 1) + outcome.growth()
      and every a in 0..last {
        identical(
          held(after, mask_after, a),
          eliminated(
            arithmetic,
            step.divisor.value,
            held(before, mask_before, moved(a, column, last)),
            below,
            held(step.source, step.source_mask, a),
          ),
        )
          and (is_set(mask_after, a) != is_set(mask_before, moved(a, column, last)))
            == (outcome.has_flips() and is_set(flips, a))
      }
  }
}

proof fn row_is_cleared<A: Field>(
  arithmetic: A,
  step: Clearing<A>,
  before: [A.Value],
  mask_before: [u64],
  between: [A.Value],
  mask_between: [u64],
  divided: Outcome<A.Value>,
  after: [A.Value],
  mask_after: [u64],
  flips: [u64],
  outcome: Outcome<A.Value>,
) {
  require is_divided(arithmetic, step, before, mask_before, between, mask_between, divided)
  require is_subtracted(
    arithmetic, step, between, mask_between, divided, after, mask_after, flips, outcome,
  )
  claim is_outcome(arithmetic, step, before, mask_before, after, mask_after, flips, outcome)

  unfold is_subtracted(
    arithmetic, step, between, mask_between, divided, after, mask_after, flips, outcome,
  )
}

// Whether the last elimination filled a place (1), emptied it (-1) or neither.
spec fn Block.flip(self, outcomes: [Outcome<T>], down: Int, across: Int) -> Int {
  has_flipped = outcomes.get(down) is some(outcome)
    and outcome.has_flips()
    and is_set(row_of(@flips, @words, down), across)
  if not has_flipped { 0 } else if is_set(@mask_of(down), across) { 1 } else { -1 }
}

spec fn Block.flip_total(self, outcomes: [Outcome<T>], across: Int, height: Int) -> Int {
  range_list(0, height).sum(down => @flip(outcomes, down, across))
}

spec fn has_cleared_column<A: Field>(
  arithmetic: A,
  before: Block<A.Value>,
  after: Block<A.Value>,
  column: Size,
  pivot: A.Value,
  source: [A.Value],
  source_mask: [u64],
  outcomes: [Outcome<A.Value>],
) -> Bool {
  cleared = before.columns.line(column)
  after.is_sound()
    and after.columns.has_freed(before.columns, cleared)
    and are_outcomes(arithmetic, outcomes, before, after, pivot, cleared)
    and (every across, c in after.columns.lines {
      after.column_total(c)
        == before.column_total(c) + after.flip_total(outcomes, across, outcomes.size)
    })
    and every r in after.rows.lines {
      every across, c in after.columns.lines {
        identical(
          after.at(r, c),
          eliminated(
            arithmetic,
            pivot,
            before.at(r, c),
            before.at(r, cleared),
            held(source, source_mask, across),
          ),
        )
      }
    }
}

proof fn column_is_cleared<A: Field>(
  arithmetic: A,
  step: Clearing<A>,
  before: Block<A.Value>,
  after: Block<A.Value>,
  outcomes: [Outcome<A.Value>],
) {
  spec column = step.column
  spec last = step.last
  spec height = before.height()

  require before.is_sound(), has_no_zero(arithmetic, before), step.divisor.is_sound(arithmetic)
  require column <= last,
    last == before.width() - 1,
    ends_by(step.source_mask, last),
    outcomes.size == height
  require identical(after.rows, before.rows),
    after.columns.is_sound(),
    after.columns.lines == before.columns.lines.swap_removed(column)
  require after.columns.has_freed(before.columns, before.columns.line(column))
  require after.stride == before.stride, after.words == before.words
  require after.values.size == before.values.size,
    after.masks.size == before.masks.size,
    after.flips.size == before.flips.size
  require after.size == before.size + outcomes.sum(outcome => outcome.growth())
  require every d, outcome in outcomes {
    is_outcome(
      arithmetic,
      step,
      before.values_of(d),
      before.mask_of(d),
      after.values_of(d),
      after.mask_of(d),
      row_of(after.flips, after.words, d),
      outcome,
    )
  }

  claim has_cleared_column(
    arithmetic, before, after, column, step.divisor.value, step.source, step.source_mask, outcomes,
  )

  before.bits_tell()
  prove every d, outcome in outcomes {
    ends_by(after.mask_of(d), last)
      and has_multiplier(arithmetic, outcome, step.divisor.value, before.cell(d, column))
      and count_set(after.mask_of(d), last)
        == count_set(before.mask_of(d), last + 1) + outcome.growth()
      and every a in 0..last {
        identical(
          after.cell(d, a),
          eliminated(
            arithmetic,
            step.divisor.value,
            before.cell(d, moved(a, column, last)),
            before.cell(d, column),
            held(step.source, step.source_mask, a),
          ),
        )
          and Int(is_set(after.mask_of(d), a))
            == Int(is_set(before.mask_of(d), moved(a, column, last))) + after.flip(outcomes, d, a)
      }
  } by {
    row_has_no_zero(arithmetic, before, d)
    unfold is_outcome(
      arithmetic,
      step,
      before.values_of(d),
      before.mask_of(d),
      after.values_of(d),
      after.mask_of(d),
      row_of(after.flips, after.words, d),
      outcome,
    )
  }

  prove every done in 0..=height {
    count_table(after.masks, after.words, done, last)
      == count_table(before.masks, before.words, done, last + 1)
        + outcomes[..done].sum(outcome => outcome.growth())
  }

  prove after.is_tidy()
  prove after.is_sound()
  prove every across, c in after.columns.lines {
    before.columns.slot(c) == moved(across, column, last)
  }

  prove every d, r in after.rows.lines {
    outcomes[d].growth() == after.row_total(r) - before.row_total(r)
  } by {
    before.row_total_by_slot(d)
    after.row_total_by_slot(d)
  }

  prove every across, c in after.columns.lines {
    after.column_total(c) == before.column_total(c) + after.flip_total(outcomes, across, height)
  } by {
    before.column_total_by_slot(moved(across, column, last))
    after.column_total_by_slot(across)
    count_after_changes(
      height,
      d => is_set(before.mask_of(d), moved(across, column, last)),
      d => is_set(after.mask_of(d), across),
      d => after.flip(outcomes, d, across),
    )
  }
}
