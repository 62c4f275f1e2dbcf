// A dense table for the places where some rows and some columns cross.
//
// Each of those lines has a slot in the table. A bit says whether a place has an entry, and a place
// that has none holds a leftover value. Rows are added to each other here with no lookups at all.

part block_moves, block_sums, terms/block, proofs/block, proofs/block_sums

import parallel
import ./arithmetic { Arithmetic, Field }
import ./bits { count_set, ends_by, held, is_set, word_size }
import ./divisor { Divisor }
import ./groups { Count, Groups }
import ./line { Line, are_places_of, are_sound }
import ./proofs/counting {
  count_after_changes, count_after_drop, count_by_pairing, count_ends_early, sum_after_drop,
  sum_by_pairing,
}
import ./terms/sums {
  counts_as_zero, eliminated, is_stored_zero, is_sum_at, negation_of, plus_multiple, quotient,
}
import ./terms/visits { Visited, are_distinct, is_among, no_progress, none_visited, note_visit }
import ./vectors { lanes }

// Work that covers this many places is shared among the cores, some lines at a time.
const least_to_share = 16_384
const lines_per_share = 16

// Which lines are in the block, and where.
pub type Slots {
  // The line in each slot.
  pub readonly lines: List<Size> = [],

  // For each line of the matrix, its slot plus 1, or 0. It's empty until the block is first used.
  pub readonly numbers: List<Size> = [],
}

pub inline fn Slots.of(self, line: Size) -> Size? {
  claim if @is_sound() { (result else -1) == @slot(line) }

  if @lines.is_empty() or @numbers[line] == 0 { none } else { @numbers[line] - 1 }
}

fn Slots.assign(edit self, take lines: List<Size>, line_count: Size) {
  claim @lines == lines and @numbers.size == max(old @numbers.size, line_count)
  claim if (old self).is_sound() and are_distinct(lines) { @is_sound() }

  for slot, line in @lines {
    invariant if (old self).is_sound() {
      every other, number in @numbers {
        number == 0 or (number > slot and number == (old @numbers)[other])
      }
    }

    @numbers[line] = 0
  }

  @numbers.grow_to(line_count, 0)
  for slot, line in lines { @numbers[line] = slot + 1 }

  @lines = lines
}

// The last line takes over the slot.
fn Slots.free(edit self, slot: Size) {
  claim slot < old @lines.size and @lines == (old @lines).swap_removed(slot)
  claim if (old self).is_sound() {
    @is_sound() and @has_freed(old self, (old @lines)[slot]) and every line: Int {
      if @has(line) {
        @slot(line)
          == if (old self).slot(line) == @lines.size { slot } else { (old self).slot(line) }
      }
    }
  }

  @numbers[@lines.swap_remove(slot)] = 0
  if @lines.get(slot) is some(moved) { @numbers[moved] = slot + 1 }
}

fn Slots.swap(edit self, a: Size, b: Size) {
  claim if (old self).is_sound() { @is_swap_of(old self, a, b) }

  if @lines.is_empty() { return }
  @numbers.swap(a, b)
  if @numbers[a] > 0 { @lines[@numbers[a] - 1] = a }
  if @numbers[b] > 0 { @lines[@numbers[b] - 1] = b }
}

// Unless it says otherwise, a method that takes a row or a column takes its slot.
pub type Block<T: Owned + Copy> {
  pub readonly rows: Slots = Slots {},
  pub readonly columns: Slots = Slots {},

  // The number of entries.
  pub readonly size: Size = 0,

  // A row takes `stride` values and `words` words of mask, however many columns are left. That's
  // room for at least one spare place.
  stride: Size = 0,
  words: Size = 0,
  values: List<T> = [],
  masks: List<u64> = [],

  // Laid out like the masks: the places that the last operation on each row filled or emptied.
  flips: List<u64> = [],
}

pub fn Block.new() -> Block<T> {
  claim result.is_sound()
    and result.is_closed()
    and result.rows.numbers.is_empty()
    and result.columns.numbers.is_empty()

  Block {}
}

// How many lines a core takes at a time, which is all of them unless there's work enough to share.
fn share_of(line_count: Size, work_per_line: Int) -> Size {
  if line_count * work_per_line < least_to_share { max(line_count, 1) } else { lines_per_share }
}

// Reading

pub fn Block.height(self) -> Size { @rows.lines.size }
pub fn Block.width(self) -> Size { @columns.lines.size }
pub fn Block.is_full(self) -> Bool { @size == @height() * @width() }

// The slots of a place in the matrix, if it's in the block.
pub inline fn Block.slots_of(self, row: Size, column: Size) -> (Size, Size)? {
  (try @rows.of(row), try @columns.of(column))
}

inline fn Block.mask(self, row: Size) -> [u64] {
  claim result.size == @width().ceil_div(word_size)
  claim if @is_sound() and row < @height() {
    every place: Int { is_set(result, place) == is_set(@mask_of(row), place) }
  }

  @masks.chunk(row, @words)[..@width().ceil_div(word_size)]
}

pub inline fn Block.has(self, row: Size, column: Size) -> Bool {
  claim result == is_set(@mask_of(row), column)

  bits.has(@masks.chunk(row, @words), column)
}

pub inline fn Block.get(self, row: Size, column: Size) -> read T? {
  claim if @is_sound() and row < @height() and column < @width() {
    identical(result, @cell(row, column))
  }

  if @has(row, column) { @values[row * @stride + column] } else { none }
}

// These two pass on lines' numbers, and not their slots.
pub inline fn Block.each_in_row(self, row: Size, edit visited: Visited, visit: fn(Size, T)) {
  spec is_ready = @is_sound() and row < @height()

  claim if is_ready { @has_visited_row(visited, row, @width()) }

  proof if is_ready { @bits_tell() }
  visited = none_visited()
  (columns, values) = (@columns.lines[..], @values.chunk(row, @stride)[..@width()])
  prove if is_ready {
    every across, value in values {
      identical(@cell(row, across), if is_set(@mask_of(row), across) { some(value) } else { none })
    }
  }

  if @is_full() {
    proof if is_ready { @full_has_all() }
    for column, value in values {
      invariant if is_ready { @has_visited_row(visited, row, column) }

      prove if is_ready {
        identical(@at(@rows.lines[row], columns[column]), some(value))
          and not is_among(visited, columns[column])
      }

      visit(columns[column], value)
      note_visit(edit visited, columns[column])
    }
  } else {
    var passed = no_progress()
    bits.each(@mask(row), edit passed, column => {
      invariant if is_ready { @has_visited_row(visited, row, passed) }

      prove if is_ready { column < @width() }
      prove if is_ready {
        identical(@at(@rows.lines[row], columns[column]), some(values[column]))
          and not is_among(visited, columns[column])
      }

      visit(columns[column], values[column])
      note_visit(edit visited, columns[column])
    })
  }
}

pub inline fn Block.any_in_row(self, row: Size, passes: fn(Size, T) -> Bool) -> Bool {
  spec is_ready = @is_sound() and row < @height()

  claim if is_ready {
    result == any across, column in @columns.lines {
      @cell(row, across) is some(value) and passes(column, value)
    }
  }

  proof if is_ready { @bits_tell() }
  values = @values.chunk(row, @stride)
  prove if is_ready {
    every across in 0..@width() {
      identical(
        @cell(row, across),
        if is_set(@mask_of(row), across) { some(values[across]) } else { none },
      )
    }
  }

  bits.any(@mask(row), column => {
    prove if is_ready { column < @width() }
    passes(@columns.lines[column], values[column])
  })
}

// The value at a place that has an entry.
pub inline fn Block.value(self, row: Size, column: Size) -> read T {
  claim if @cell(row, column) is some(value) { identical(result, value) }

  @values[row * @stride + column]
}

// Visits the slot and the number of each row that has an entry in a column.
pub inline fn Block.each_row_in(self, column: Size, edit visited: Visited, visit: fn(Size, Size)) {
  spec is_ready = @is_sound() and column < @width()

  claim if is_ready { @has_visited_column(visited, column, @height()) }

  visited = none_visited()
  is_full = @is_full()
  proof if is_ready { @bits_tell() }
  proof if is_ready and is_full { @full_has_all() }
  for row, number in @rows.lines {
    invariant if is_ready { @has_visited_column(visited, column, row) }

    if is_full or @has(row, column) {
      prove if is_ready {
        @cell(row, column) is not none
          and @rows.slot(number) == row
          and not is_among(visited, number)
      }

      visit(row, number)
      note_visit(edit visited, number)
    }
  }
}

pub fn Block.count_missing(self, target: Size, source: Size) -> Int {
  spec is_ready = @is_sound() and target < @height() and source < @height()

  claim if is_ready { result == @missing(@rows.lines[target], @rows.lines[source]) }

  (held_by_target, held_by_source) = (@mask(target), @mask(source))
  proof if is_ready {
    @bits_tell()
    count_ends_early(
      @width(),
      held_by_source.size * word_size,
      place => is_set(held_by_source, place) and not is_set(held_by_target, place),
    )
    @columns.count_by_slot(
      place => is_set(held_by_source, place) and not is_set(held_by_target, place),
      column => @has_entry(@rows.line(source), column)
        and not @has_entry(@rows.line(target), column),
    )
  }

  bits.count_missing(held_by_target, held_by_source)
}

// The total of `count_missing`, with each row in a column as the target.
pub fn Block.count_missing_across(self, column: Size, source: Size) -> Int {
  spec is_ready = @is_sound() and column < @width() and source < @height()

  claim if is_ready {
    result == range_list(0, @rows.numbers.size)
      .sum(row => @missing_below(row, @columns.line(column), @rows.line(source)))
  }

  proof if is_ready {
    @bits_tell()
    @rows.sum_by_slot(
      down => @missing_below(@rows.line(down), @columns.line(column), @rows.line(source)),
      row => @missing_below(row, @columns.line(column), @rows.line(source)),
    )
  }

  if @is_full() {
    proof if is_ready {
      @full_has_all()
      prove every row in @rows.lines { @missing(row, @rows.line(source)) == 0 }
    }

    return 0
  }

  var total = 0
  for target in 0..@height() {
    invariant if is_ready {
      total == range_list(0, target)
        .sum(down => @missing_below(@rows.line(down), @columns.line(column), @rows.line(source)))
    }

    if @has(target, column) { total += @count_missing(target, source) }
  }

  total
}

// Editing

pub inline fn Block.put(edit self, row: Size, column: Size, take value: T) {
  spec is_ready = (old self).is_sound() and row < old @height() and column < old @width()

  claim if is_ready { @is_edit_of(old self, row, column, value) }

  spec stored = value
  @size += Int(not @has(row, column))
  bits.put(edit @masks.chunk(row, @words), column, true)
  @values.chunk(row, @stride)[column] = value
  proof if is_ready {
    row_is_edited(old @values, @values, @stride, row)
    row_is_edited(old @masks, @masks, @words, row)
    @place_is_edited(old self, row, column, stored)
  }
}

pub inline fn Block.remove(edit self, row: Size, column: Size) {
  spec is_ready = (old self).is_sound() and row < old @height() and column < old @width()

  claim if is_ready { @is_edit_of(old self, row, column, none) }

  @size -= Int(@has(row, column))
  bits.put(edit @masks.chunk(row, @words), column, false)
  proof if is_ready {
    row_is_edited(old @masks, @masks, @words, row)
    @place_is_edited(old self, row, column, none)
  }
}

pub fn Block.clear_row(edit self, row: Size) {
  spec is_ready = (old self).is_sound() and row < old @height()

  claim @has_slots_of(old self)
  claim if is_ready {
    @is_sound() and every d in 0..@height() {
      every a in 0..@width() {
        identical(@cell(d, a), if d == row { none } else { (old self).cell(d, a) })
      }
    }
  }

  @size -= bits.count(@masks.chunk(row, @words), @width())
  for edit word in @masks.chunk(row, @words) { word = 0 }
  proof if is_ready {
    (old self).bits_tell()
    row_is_edited(old @masks, @masks, @words, row)
    prove ends_by(@mask_of(row), 0)
    @follows_row(old self, row)
  }
}

pub fn Block.clear_column(edit self, column: Size) {
  spec is_ready = (old self).is_sound() and column < old @width()

  claim @has_slots_of(old self)
  claim if is_ready { @has_cleared(old self, column, @height()) }

  for row in 0..@height() {
    invariant if is_ready { @has_cleared(old self, column, row) }

    @remove(row, column)
  }
}

// Takes out a row that has been cleared. The last row takes its slot.
pub fn Block.drop_row(edit self, row: Size) {
  spec is_ready = (old self).is_sound()
    and row < old @height()
    and every a in 0..old @width() { (old self).cell(row, a) is none }

  claim identical(@columns, old @columns)
  claim if is_ready {
    @is_sound() and @has_entries_of(old self) and @rows.has_freed(old @rows, (old @rows).line(row))
  }

  last = @height() - 1
  if row < last {
    copy_row(edit @masks, @words, last, row, @words)
    copy_row(edit @values, @stride, last, row, @width())
  }

  @rows.free(row)
  proof if is_ready { @row_is_dropped(old self, row) }
}

// Copies the start of a table's row to an earlier one.
inline fn copy_row<T: Owned + Copy>(
  edit items: [T],
  stride: Size,
  from: Size,
  to: Size,
  size: Size,
) {
  claim if to < from and size <= stride and (from + 1) * stride <= items.size {
    differs_in_row(old items, items, stride, to)
      and identical(row_of(items, stride, to)[..size], row_of(old items, stride, from)[..size])
  }

  items.edit_split(from * stride, (edit earlier, edit later) => {
    edit gap = earlier.chunk(to, stride)[..size]
    for at, item in later[..size] { gap[at] = item }
  })
}

pub fn Block.drop_column(edit self, column: Size) {
  spec before = old self
  spec is_ready = before.is_sound()
    and column < before.width()
    and every d in 0..before.height() { before.cell(d, column) is none }

  claim identical(@rows, old @rows)
  claim if is_ready {
    @is_sound()
      and @has_entries_of(old self)
      and @columns.has_freed(old @columns, (old @columns).line(column))
  }

  last = @width() - 1
  for row in 0..@height() {
    invariant @values.size == before.values.size and @masks.size == before.masks.size
    invariant every d in row..@height() {
      identical(@values_of(d), before.values_of(d)) and identical(@mask_of(d), before.mask_of(d))
    }

    invariant every d in 0..row {
      is_gap_closed(
        before.values_of(d),
        before.mask_of(d),
        @values_of(d),
        @mask_of(d),
        column,
        last,
      )
    }

    close_gap_in(edit @values, @stride, edit @masks, @words, row, column, last)
  }

  @columns.free(column)
  proof if is_ready {
    before.bits_tell()
    prove every d in 0..@height() {
      count_set(@mask_of(d), last) == count_set(before.mask_of(d), last + 1)
    }

    prove @is_tidy()
    prove every d in 0..@height() {
      every a in 0..last {
        identical(@cell(d, a), before.cell(d, if a == column { last } else { a }))
      }
    }
  }
}

inline fn close_gap_in<T: Owned + Copy>(
  edit values: [T],
  stride: Size,
  edit masks: [u64],
  words: Size,
  row: Size,
  column: Size,
  last: Size,
) {
  claim differs_in_row(old values, values, stride, row)
    and differs_in_row(old masks, masks, words, row)
  claim is_gap_closed(
    row_of(old values, stride, row),
    row_of(old masks, words, row),
    row_of(values, stride, row),
    row_of(masks, words, row),
    column,
    last,
  )

  close_gap(edit values.chunk(row, stride), edit masks.chunk(row, words), column, last)
  proof row_is_edited(old values, values, stride, row)
}

// Moves a row's last place to a column that's being dropped.
inline fn close_gap<T: Owned + Copy>(edit values: [T], edit mask: [u64], column: Size, last: Size) {
  claim is_gap_closed(old values, old mask, values, mask, column, last)

  values.swap(column, last)
  bits.put(edit mask, column, bits.has(mask, last))
  bits.put(edit mask, last, false)
  proof if column <= last {
    count_after_drop(last, column, a => is_set(old mask, a), a => is_set(mask, a))
  }
}

// These two take lines' numbers. Each line takes the other's slot, if it has one.
pub fn Block.swap_rows(edit self, a: Size, b: Size) {
  claim identical(@columns, old @columns)
  claim if (old self).is_sound() {
    @is_sound() and @rows.is_swap_of(old @rows, a, b) and every row: Int {
      every column: Int {
        identical(@at(row, column), (old self).at(swapped(row, a, b), column))
      }
    }
  }

  @rows.swap(a, b)
}

pub fn Block.swap_columns(edit self, a: Size, b: Size) {
  claim identical(@rows, old @rows)
  claim if (old self).is_sound() {
    @is_sound() and @columns.is_swap_of(old @columns, a, b) and every row: Int {
      every column: Int {
        identical(@at(row, column), (old self).at(row, swapped(column, a, b)))
      }
    }
  }

  @columns.swap(a, b)
}
