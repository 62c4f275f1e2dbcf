// Adds the block's rows to each other.
part of block

// What an elimination did to one row.
data Outcome<T: Owned + Copy> {
  multiplier: T,
  is_target: Bool = false,
  filled: Int = 0,
  emptied: Int = 0,
}

// Adds a multiple of one row to another. It calls `resize` with the number of each column that
// gains or loses an entry, and with 1 or -1.
pub inline fn add_row<A: Arithmetic>(
  arithmetic: A,
  edit block: Block<A.Value>,
  target: Size,
  source: Size,
  factor: A.Value,
  resize: fn(Size, Int),
) {
  (places, words) = (block.width().round_up(lanes), block.width().ceil_div(word_size))
  edit flips = block.flips[..words]
  edit_two_rows(edit block.values, block.stride, target, source, (edit values, added) => {
    edit_two_rows(edit block.masks, block.words, target, source, (edit mask, added_mask) => {
      _ = add_and_compare(
        arithmetic,
        factor,
        added[..places],
        added_mask[..words],
        edit values[..places],
        edit mask[..words],
        edit flips,
      )
    })
  })

  var growth = 0
  var passed = no_progress()
  bits.each(block.flips[..words], edit passed, column => {
    change = if block.has(target, column) { 1 } else { -1 }
    growth += change
    resize(block.columns.lines[column], change)
  })

  block.size += growth
}

inline fn edit_two_rows<T: Owned>(
  edit items: [T],
  stride: Size,
  target: Size,
  source: Size,
  visit: fn(edit [T], [T]),
) {
  items.edit_split(max(target, source) * stride, (edit earlier, edit later) => {
    if target < source {
      visit(edit earlier[target * stride..], later)
    } else {
      visit(edit later, earlier[source * stride..])
    }
  })
}

// Adds a multiple of a row, and works out which places that fills or empties. Returns how many.
inline fn add_and_compare<A: Arithmetic>(
  arithmetic: A,
  factor: A.Value,
  source: [A.Value],
  source_mask: [u64],
  edit target: [A.Value],
  edit mask: [u64],
  edit flips: [u64],
) -> (Int, Int) {
  require flips.size == mask.size

  for at, word in mask { flips[at] = word }
  arithmetic.add_dense_row(factor, source, source_mask, edit target, edit mask)
  var filled = 0, emptied = 0
  for at, word in mask {
    flips[at] ^= word
    if flips[at] != 0 {
      filled += (flips[at] & word).count_ones()
      emptied += (flips[at] & ~word).count_ones()
    }
  }

  (filled, emptied)
}

// Clears a pivot's column with multiples of its row, and drops both. For each other row in that
// column, it calls `report` with the row's number, its multiplier and the change in its size.
//
// Returns the change in each column's size, by its new slot. If the block has just filled up, it
// returns none, and saves counting them.
pub inline fn eliminate<A: Field>(
  arithmetic: A,
  edit block: Block<A.Value>,
  row: Size,
  column: Size,
  report: fn(Size, take A.Value, Int),
) -> List<Int>? {
  last = block.width() - 1
  var source = copy block.values.chunk(row, block.stride)[..block.width().round_up(lanes)]
  var source_mask = copy block.mask(row)
  pivot = copy source[column]
  close_gap(edit source, edit source_mask, column, last)
  source.truncate(last.round_up(lanes))
  source_mask.truncate(last.ceil_div(word_size))
  was_full = block.is_full()
  block.clear_row(row)
  block.drop_row(row)
  outcomes = clear_column_with(arithmetic, edit block, column, pivot, source, source_mask)
  block.columns.free(column)

  var flipped = List<Size>()
  for target, outcome in take outcomes {
    if not outcome.is_target { continue }
    if outcome.filled + outcome.emptied > 0 { flipped.push(target) }
    growth = outcome.filled - outcome.emptied - 1
    block.size += growth
    report(block.rows.lines[target], outcome.multiplier, growth)
  }

  if block.is_full() and not was_full { return none }
  var changes = List.filled(last, -Int(was_full))
  if not was_full {
    var passed = no_progress()
    bits.each(source_mask, edit passed, slot => { changes[slot] = -1 })
  }

  for target in flipped {
    mask = block.mask(target)
    var passed = no_progress()
    bits.each(block.flips[target * block.words..][..mask.size], edit passed, slot => {
      changes[slot] += if bits.has(mask, slot) { 1 } else { -1 }
    })
  }

  changes
}

// Takes a column out of each row, and subtracts the multiple of the source that would clear it.
fn clear_column_with<A: Field>(
  arithmetic: A,
  edit block: Block<A.Value>,
  column: Size,
  pivot: A.Value,
  source: [A.Value],
  source_mask: [u64],
) -> List<Outcome<A.Value>> {
  (height, last, stride, words) = (block.height(), block.width() - 1, block.stride, block.words)
  var outcomes = List.filled(height, Outcome { multiplier: pivot })
  divisor = Divisor.new(arithmetic, pivot)
  edit all_values = block.values[..]
  edit all_masks = block.masks[..]
  edit all_flips = block.flips[..]
  share = share_of(height, source.size)
  parallel.each_index(height.ceil_div(share), part => {
    edit part_values = all_values.chunk_up_to(part, share * stride)
    edit part_masks = all_masks.chunk_up_to(part, share * words)
    edit part_flips = all_flips.chunk_up_to(part, share * words)
    edit part_outcomes = outcomes.chunk_up_to(part, share)

    // All the divisions go first, so that no row has to wait for its own.
    for row, edit outcome in part_outcomes {
      edit values = part_values.chunk(row, stride)
      edit mask = part_masks.chunk(row, words)
      outcome.is_target = bits.has(mask, column)
      if outcome.is_target {
        outcome.multiplier = divisor.divide(arithmetic, values[column])
      }

      close_gap(edit values, edit mask, column, last)
    }

    for row, edit outcome in part_outcomes {
      if not outcome.is_target { continue }
      (outcome.filled, outcome.emptied) = add_and_compare(
        arithmetic,
        arithmetic.negate(outcome.multiplier),
        source,
        source_mask,
        edit part_values.chunk(row, stride)[..source.size],
        edit part_masks.chunk(row, words)[..source_mask.size],
        edit part_flips.chunk(row, words)[..source_mask.size],
      )
    }
  })

  outcomes
}
