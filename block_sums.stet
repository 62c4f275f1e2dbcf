// Adds the block's rows to each other.
part of block

// What an elimination did to one row.
pub data Outcome<T: Owned + Copy> {
  multiplier: T,
  is_target: Bool = false,
  filled: Size = 0,
  emptied: Size = 0,
}

// The change in the row's size.
pub inline fn Outcome.growth(self) -> Int {
  if @is_target { @filled - @emptied - 1 } else { 0 }
}

inline fn Outcome.has_flips(self) -> Bool { @is_target and @filled + @emptied > 0 }

// Adds a multiple of one row to another, and regroups the columns that gain or lose an entry.
// Returns the change in the target's size.
pub inline fn add_row<A: Arithmetic>(
  arithmetic: A,
  edit block: Block<A.Value>,
  target: Size,
  source: Size,
  factor: A.Value,
  edit column_groups: Groups,
) -> Int {
  spec before = old block
  spec row = before.rows.line(target)
  spec from = before.rows.line(source)
  spec is_ready = before.is_sound()
    and has_no_zero(arithmetic, before)
    and row >= 0
    and from >= 0
    and target != source

  claim block.has_slots_of(before) and column_groups.counts.size == old column_groups.counts.size
  claim if is_ready {
    block.is_sound() and result == block.row_total(row) - before.row_total(row)
  }

  claim if is_ready {
    every r: Int {
      every c: Int {
        identical(
          block.at(r, c),
          if r == row {
            plus_multiple(arithmetic, before.at(r, c), factor, before.at(from, c))
          } else {
            before.at(r, c)
          },
        )
      }
    }
  }

  claim if is_ready {
    every c, count in column_groups.counts {
      count
        == (old column_groups.counts)[c]
          + Int(block.has_entry(row, c))
          - Int(before.has_entry(row, c))
    }
  }

  (filled, emptied) = add_in_place(arithmetic, edit block, target, source, factor)
  proof if is_ready {
    before.row_total_by_slot(target)
    before.bits_tell()
    block.bits_tell()
  }

  if filled + emptied == 0 { return 0 }
  var passed = no_progress()
  bits.each(block.flips[..block.width().ceil_div(word_size)], edit passed, column => {
    invariant if is_ready {
      every c, count in column_groups.counts {
        count
          == (old column_groups.counts)[c]
            + if block.columns.slot(c) < passed {
              Int(block.has_entry(row, c)) - Int(before.has_entry(row, c))
            } else {
              0
            }
      }
    }

    line = block.columns.lines[column]
    if block.has(target, column) {
      column_groups.increment(line)
    } else {
      column_groups.decrement(line)
    }
  })

  filled - emptied
}

// Returns how many places it fills and empties, and leaves those in the first row of `flips`.
inline fn add_in_place<A: Arithmetic>(
  arithmetic: A,
  edit block: Block<A.Value>,
  target: Size,
  source: Size,
  factor: A.Value,
) -> (Size, Size) {
  spec before = old block
  spec is_ready = before.is_sound()
    and has_no_zero(arithmetic, before)
    and max(target, source) < before.height()
    and target != source

  claim block.has_slots_of(before)
  claim if is_ready {
    block.is_sound()
      and result.0 - result.1
        == count_set(block.mask_of(target), block.width())
          - count_set(before.mask_of(target), block.width())
  }

  claim if is_ready {
    every d in 0..block.height() {
      every a in 0..block.width() {
        identical(
          block.cell(d, a),
          if d == target {
            plus_multiple(arithmetic, before.cell(d, a), factor, before.cell(source, a))
          } else {
            before.cell(d, a)
          },
        )
      }
    }
  }

  claim if is_ready {
    every a in 0..block.width() {
      is_set(block.flips, a)
          == (is_set(block.mask_of(target), a) != is_set(before.mask_of(target), a))
        and if is_set(block.flips, a) { result.0 + result.1 > 0 }
    }
  }

  var filled: Size = 0, emptied: Size = 0
  width = block.width()
  edit flips = block.flips[..]
  edit_two_rows(edit block.values, block.stride, target, source, (edit values, added) => {
    edit_two_rows(edit block.masks, block.words, target, source, (edit mask, added_mask) => {
      (filled, emptied) = add_and_compare(
        arithmetic,
        factor,
        width,
        added,
        added_mask,
        edit values,
        edit mask,
        edit flips,
      )
    })
  })

  block.size += filled - emptied
  proof if is_ready {
    before.bits_tell()
    row_has_no_zero(arithmetic, before, target)
    row_is_edited(before.values, block.values, block.stride, target)
    row_is_edited(before.masks, block.masks, block.words, target)
    row_is_edited(before.values, before.values, block.stride, source)
    row_is_edited(before.masks, before.masks, block.words, source)
    prove is_added(
      arithmetic,
      factor,
      width,
      before.values_of(source),
      before.mask_of(source),
      before.values_of(target),
      before.mask_of(target),
      block.values_of(target),
      block.mask_of(target),
      block.flips,
      filled,
      emptied,
    )
    block.follows_row(before, target)
  }

  (filled, emptied)
}

inline fn edit_two_rows<T: Owned>(
  edit items: [T],
  stride: Size,
  target: Size,
  source: Size,
  visit: fn(edit [T], [T]),
) {
  items.edit_split(max(target, source) * stride, (edit earlier, edit later) => {
    if target < source {
      visit(edit earlier.chunk(target, stride), later[..stride])
    } else {
      visit(edit later[..stride], earlier.chunk(source, stride))
    }
  })
}

// Adds a multiple of a row, and works out which places that fills or empties. Returns how many.
inline fn add_and_compare<A: Arithmetic>(
  arithmetic: A,
  factor: A.Value,
  width: Size,
  source: [A.Value],
  source_mask: [u64],
  edit target: [A.Value],
  edit mask: [u64],
  edit flips: [u64],
) -> (Size, Size) {
  claim is_added(
    arithmetic,
    factor,
    width,
    source,
    source_mask,
    old target,
    old mask,
    target,
    mask,
    flips,
    result.0,
    result.1,
  )

  (places, words) = (width.round_up(lanes), width.ceil_div(word_size))
  for at, word in mask[..words] { flips[at] = word }
  arithmetic.add_dense_row(
    factor,
    source[..places],
    source_mask[..words],
    edit target[..places],
    edit mask[..words],
  )
  prove every place in 0..words * word_size { is_set(flips, place) == is_set(old mask, place) }
  prove every place: Int {
    is_sum_at(
      arithmetic,
      factor,
      source[..places],
      source_mask[..words],
      (old target)[..places],
      (old mask)[..words],
      target[..places],
      mask[..words],
      place,
    )
  }

  prove every place in 0..width {
    is_sum_at(arithmetic, factor, source, source_mask, old target, old mask, target, mask, place)
  }

  prove if ends_by(old mask, width) and ends_by(source_mask, width) { ends_by(mask, width) }
  bits.compare(mask[..words], edit flips[..words], width)
}

// Clears a pivot's column with multiples of its row, and drops both.
//
// Returns what that did to each row, and the change in each column's size, by their new slots. If
// the block has just filled up, the changes are none, which saves counting them.
pub inline fn eliminate<A: Field>(
  arithmetic: A,
  edit block: Block<A.Value>,
  row: Size,
  column: Size,
) -> (List<Outcome<A.Value>>, List<Int>?) {
  spec before = old block
  spec pivot_row = before.rows.line(row)
  spec pivot_column = before.columns.line(column)
  spec is_ready = before.is_sound()
    and has_no_zero(arithmetic, before)
    and before.has_entry(pivot_row, pivot_column)

  claim if is_ready {
    block.is_sound()
      and block.rows.has_freed(before.rows, pivot_row)
      and block.columns.has_freed(before.columns, pivot_column)
  }

  claim if is_ready {
    every r: Int {
      every c: Int {
        if block.rows.has(r) and block.columns.has(c) {
          identical(
            block.at(r, c),
            eliminated(
              arithmetic,
              before.at(pivot_row, pivot_column),
              before.at(r, c),
              before.at(r, pivot_column),
              before.at(pivot_row, c),
            ),
          )
        }
      }
    }
  }

  claim if is_ready {
    are_outcomes(
      arithmetic,
      result.0,
      before,
      block,
      before.at(pivot_row, pivot_column),
      pivot_column,
    )
  }

  claim if is_ready {
    every slot, c in block.columns.lines {
      if result.1 is some(changes) {
        changes.get(slot) == block.column_total(c) - before.column_total(c)
      } else {
        block.column_total(c) == block.height()
      }
    }
  }

  last = block.width() - 1
  was_full = block.is_full()
  (pivot, source, source_mask) = block.take_pivot_row(row, column)
  spec rest = block
  prove if is_ready { has_no_zero(arithmetic, rest) }
  outcomes = clear_column_with(arithmetic, edit block, column, pivot, source, source_mask)
  prove if is_ready {
    every slot, c in block.columns.lines {
      identical(held(source, source_mask, slot), before.at(pivot_row, c))
    }
  }

  prove if is_ready {
    every r in block.rows.lines { rest.row_total(r) == before.row_total(r) }
  }

  if block.is_full() and not was_full {
    prove every c in block.columns.lines {
      if is_ready { block.column_total(c) == block.height() }
    } by {
      if is_ready {
        block.full_has_all()
        block.column_total_by_slot(block.columns.slot(c))
      }
    }

    return (outcomes, none)
  }

  var changes = List.filled(last, -Int(was_full))
  if not was_full {
    var passed = no_progress()
    bits.each(source_mask, edit passed, slot => {
      invariant changes.size == last
        and every a, change in changes { change == -Int(a < passed and is_set(source_mask, a)) }

      changes[slot] = -1
    })
  }

  proof if is_ready and was_full {
    before.full_has_all()
    before.bits_tell()
  }

  prove every slot, c in block.columns.lines {
    if is_ready {
      changes[slot] == rest.column_total(c) - before.column_total(c)
    }
  } by {
    if is_ready {
      prove changes[slot] == -Int(before.has_entry(pivot_row, c))
      count_differs_at(
        range_list(0, before.rows.numbers.size),
        pivot_row,
        r => rest.has_entry(r, c),
        r => before.has_entry(r, c),
      )
    }
  }

  block.count_flips(outcomes, edit changes)
  (outcomes, changes)
}

// Takes a pivot's row out. Returns the pivot, and the rest of the row as it will be laid out once
// the pivot's column has gone.
inline fn Block.take_pivot_row(edit self, row: Size, column: Size) -> (T, List<T>, List<u64>) {
  spec before = old self
  spec last = before.width() - 1
  spec is_ready =
    before.is_sound() and before.has_entry(before.rows.line(row), before.columns.line(column))

  claim identical(@columns, before.columns)
  claim if is_ready {
    @is_sound() and @rows.has_freed(before.rows, before.rows.line(row)) and every r: Int {
      every c: Int {
        identical(@at(r, c), if @rows.has(r) { before.at(r, c) } else { none })
      }
    }
  }

  claim if is_ready {
    identical(before.cell(row, column), some(result.0))
      and last < result.1.size
      and ends_by(result.2, last)
      and every a in 0..last {
        identical(held(result.1, result.2, a), before.cell(row, moved(a, column, last)))
      }
  }

  var source = copy @values.chunk(row, @stride)[..@width().round_up(lanes)]
  var source_mask = copy @mask(row)
  proof if is_ready {
    @bits_tell()
    row_is_edited(@values, @values, @stride, row)
    prove every a in 0..=last { identical(held(source, source_mask, a), @cell(row, a)) }
  }

  pivot = copy source[column]
  close_gap(edit source, edit source_mask, column, @width() - 1)
  @clear_row(row)
  @drop_row(row)
  (pivot, source, source_mask)
}

// Adds the entries that the last elimination made and took away in each column to `changes`.
inline fn Block.count_flips(self, outcomes: [Outcome<T>], edit changes: [Int]) {
  claim if @is_sound() and outcomes.size == @height() and changes.size == @width() {
    every a, change in changes {
      change == (old changes)[a] + @flip_total(outcomes, a, outcomes.size)
    }
  }

  for row, outcome in outcomes {
    invariant if @is_sound() and outcomes.size == @height() and changes.size == @width() {
      every a, change in changes { change == (old changes)[a] + @flip_total(outcomes, a, row) }
    }

    if not outcome.has_flips() { continue }
    mask = @mask(row)
    flips = @flips.chunk(row, @words)[..mask.size]
    proof row_is_edited(@flips, @flips, @words, row)
    spec earlier = changes
    var passed = no_progress()
    bits.each(flips, edit passed, slot => {
      invariant changes.size == earlier.size and every a, change in changes {
        change
          == earlier[a]
            + if a < passed and is_set(flips, a) {
              if is_set(mask, a) { 1 } else { -1 }
            } else {
              0
            }
      }

      changes[slot] += if bits.has(mask, slot) { 1 } else { -1 }
    })

    prove if @is_sound() and outcomes.size == @height() and changes.size == @width() {
      every a, change in changes { change == earlier[a] + @flip(outcomes, row, a) }
    }
  }
}

// Drops a column, and subtracts from each row the multiple of the source that would clear it.
fn clear_column_with<A: Field>(
  arithmetic: A,
  edit block: Block<A.Value>,
  column: Size,
  pivot: A.Value,
  source: [A.Value],
  source_mask: [u64],
) -> List<Outcome<A.Value>> {
  spec before = old block
  spec is_ready = before.is_sound()
    and has_no_zero(arithmetic, before)
    and not counts_as_zero(arithmetic, pivot)
    and column < before.width()
    and ends_by(source_mask, before.width() - 1)

  claim identical(block.rows, before.rows)
    and block.columns.lines == before.columns.lines.swap_removed(column)
  claim if is_ready {
    has_cleared_column(arithmetic, before, block, column, pivot, source, source_mask, result)
  }

  (height, stride, words) = (block.height(), block.stride, block.words)
  var outcomes = List.filled(height, Outcome { multiplier: pivot })
  step = Clearing {
    divisor: Divisor.new(arithmetic, pivot),
    column,
    last: block.width() - 1,
    source,
    source_mask,
  }

  edit all_values = block.values[..]
  edit all_masks = block.masks[..]
  edit all_flips = block.flips[..]
  share = share_of(height, step.last.round_up(lanes))
  parallel.each_index(height.ceil_div(share), part => {
    invariant every row, outcome in outcomes {
      if row < part * share {
        is_outcome(
          arithmetic,
          step,
          before.values_of(row),
          before.mask_of(row),
          row_of(all_values, stride, row),
          row_of(all_masks, words, row),
          row_of(all_flips, words, row),
          outcome,
        )
      } else {
        identical(row_of(all_values, stride, row), before.values_of(row))
          and identical(row_of(all_masks, words, row), before.mask_of(row))
      }
    }

    spec (values_before, masks_before, flips_before) = (all_values, all_masks, all_flips)
    clear_some_rows(
      arithmetic,
      step,
      edit all_values.chunk_up_to(part, share * stride),
      stride,
      edit all_masks.chunk_up_to(part, share * words),
      edit all_flips.chunk_up_to(part, share * words),
      words,
      edit outcomes.chunk_up_to(part, share),
    )
    proof part_is_edited(values_before, all_values, stride, share, part)
    proof part_is_edited(masks_before, all_masks, words, share, part)
    proof part_is_edited(flips_before, all_flips, words, share, part)
  })

  block.columns.free(column)
  block.size += outcomes.sum(outcome => outcome.growth())
  proof if is_ready { column_is_cleared(arithmetic, step, before, block, outcomes) }
  outcomes
}

// What an elimination does to every row. The last column takes the slot of the one that's cleared.
data Clearing<A: Field> {
  divisor: Divisor<A>,
  column: Size,
  last: Size,
  source: [A.Value],
  source_mask: [u64],
}

inline fn clear_some_rows<A: Field>(
  arithmetic: A,
  step: Clearing<A>,
  edit values: [A.Value],
  stride: Size,
  edit masks: [u64],
  edit flips: [u64],
  words: Size,
  edit outcomes: [Outcome<A.Value>],
) {
  claim every row, outcome in outcomes {
    is_outcome(
      arithmetic,
      step,
      row_of(old values, stride, row),
      row_of(old masks, words, row),
      row_of(values, stride, row),
      row_of(masks, words, row),
      row_of(flips, words, row),
      outcome,
    )
  }

  // All the divisions go first, so that no row has to wait for its own.
  for row in 0..outcomes.size {
    invariant every at, outcome in outcomes {
      if at < row {
        is_divided(
          arithmetic,
          step,
          row_of(old values, stride, at),
          row_of(old masks, words, at),
          row_of(values, stride, at),
          row_of(masks, words, at),
          outcome,
        )
      } else {
        identical(row_of(values, stride, at), row_of(old values, stride, at))
          and identical(row_of(masks, words, at), row_of(old masks, words, at))
      }
    }

    spec (values_before, masks_before) = (values, masks)
    divide_row(
      arithmetic,
      step,
      edit values.chunk(row, stride),
      edit masks.chunk(row, words),
      edit outcomes[row],
    )
    proof row_is_edited(values_before, values, stride, row)
    proof row_is_edited(masks_before, masks, words, row)
  }

  for row in 0..outcomes.size {
    invariant every at, outcome in outcomes {
      if at < row {
        is_outcome(
          arithmetic,
          step,
          row_of(old values, stride, at),
          row_of(old masks, words, at),
          row_of(values, stride, at),
          row_of(masks, words, at),
          row_of(flips, words, at),
          outcome,
        )
      } else {
        is_divided(
          arithmetic,
          step,
          row_of(old values, stride, at),
          row_of(old masks, words, at),
          row_of(values, stride, at),
          row_of(masks, words, at),
          outcome,
        )
      }
    }

    spec (values_before, masks_before, flips_before, divided) =
      (values, masks, flips, outcomes[row])
    subtract_from_row(
      arithmetic,
      step,
      edit values.chunk(row, stride),
      edit masks.chunk(row, words),
      edit flips.chunk(row, words),
      edit outcomes[row],
    )
    proof {
      row_is_edited(values_before, values, stride, row)
      row_is_edited(masks_before, masks, words, row)
      row_is_edited(flips_before, flips, words, row)
      row_is_cleared(
        arithmetic,
        step,
        row_of(old values, stride, row),
        row_of(old masks, words, row),
        row_of(values_before, stride, row),
        row_of(masks_before, words, row),
        divided,
        row_of(values, stride, row),
        row_of(masks, words, row),
        row_of(flips, words, row),
        outcomes[row],
      )
    }
  }
}

inline fn divide_row<A: Field>(
  arithmetic: A,
  step: Clearing<A>,
  edit values: [A.Value],
  edit mask: [u64],
  edit outcome: Outcome<A.Value>,
) {
  claim is_divided(arithmetic, step, old values, old mask, values, mask, outcome)

  outcome.is_target = bits.has(mask, step.column)
  if outcome.is_target {
    outcome.multiplier = step.divisor.divide(arithmetic, values[step.column])
  }

  close_gap(edit values, edit mask, step.column, step.last)
}

inline fn subtract_from_row<A: Field>(
  arithmetic: A,
  step: Clearing<A>,
  edit values: [A.Value],
  edit mask: [u64],
  edit flips: [u64],
  edit outcome: Outcome<A.Value>,
) {
  claim is_subtracted(
    arithmetic,
    step,
    old values,
    old mask,
    old outcome,
    values,
    mask,
    flips,
    outcome,
  )

  if not outcome.is_target { return }
  factor = arithmetic.negate(outcome.multiplier)
  (outcome.filled, outcome.emptied) = add_and_compare(
    arithmetic,
    factor,
    step.last,
    step.source,
    step.source_mask,
    edit values,
    edit mask,
    edit flips,
  )
}
