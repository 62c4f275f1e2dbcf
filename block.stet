// A dense table for the places where some rows and some columns cross.
//
// Each of those lines has a slot in the table. A bit says whether a place has an entry, and a place
// that has none holds a leftover value. Rows are added to each other here with no lookups at all.

import parallel
import ./arithmetic { Arithmetic, Field }
import ./bits { word_size }
import ./divisor { Divisor }
import ./groups { Count }
import ./line { Cell, Line }
import ./vectors { lanes }

// An elimination that covers this many places is shared among the cores, some rows at a time.
const least_to_share = 16_384
const rows_per_share = 8

// Moving an entry in or out takes about as long as adding this many.
const cost_of_moving = 8

// Which lines are in the block, and where.
pub type Slots {
  // The line in each slot.
  pub readonly lines: List<Size> = [],

  // For each line of the matrix, its slot plus 1, or 0. It's empty until the block is first used.
  pub readonly numbers: List<Size> = [],
}

pub inline fn Slots.of(self, line: Size) -> Size? {
  if @lines.is_empty() or @numbers[line] == 0 { none } else { @numbers[line] - 1 }
}

fn Slots.assign(edit self, take lines: List<Size>, line_count: Size) {
  for line in @lines { @numbers[line] = 0 }
  @numbers.grow_to(line_count, 0)
  for slot, line in lines { @numbers[line] = slot + 1 }
  @lines = lines
}

// The last line takes over the slot.
fn Slots.free(edit self, slot: Size) {
  @numbers[@lines.swap_remove(slot)] = 0
  if @lines.get(slot) is some(moved) { @numbers[moved] = slot + 1 }
}

fn Slots.swap(edit self, a: Size, b: Size) {
  if @lines.is_empty() { return }
  @numbers.swap(a, b)
  for line in [a, b] {
    if @of(line) is some(slot) { @lines[slot] = line }
  }
}

// Every method that takes a row or a column takes its slot.
pub type Block<T: Owned + Copy> {
  pub readonly rows: Slots = Slots {},
  pub readonly columns: Slots = Slots {},

  // The number of entries.
  pub readonly size: Size = 0,

  // A row takes `stride` values and `words` words of mask, however many columns are left.
  stride: Size = 0,
  words: Size = 0,
  values: List<T> = [],
  masks: List<u64> = [],

  // Laid out like the masks: the places that the last operation on each row filled or emptied.
  flips: List<u64> = [],
}

// What an elimination did to one row.
data Outcome<T: Owned + Copy> {
  multiplier: T,
  is_target: Bool = false,
  filled: Int = 0,
  emptied: Int = 0,
}

pub fn Block.new() -> Block<T> { Block {} }

// Gives slots to these lines, and moves the entries where they cross out of the matrix's lists.
// The first row can't be empty. The table's memory is kept from one use to the next.
pub fn Block.open(
  edit self,
  take chosen_rows: List<Size>,
  take chosen_columns: List<Size>,
  edit rows: [Line<T>],
  edit columns: [Line<()>],
) {
  @rows.assign(chosen_rows, rows.size)
  @columns.assign(chosen_columns, columns.size)
  @stride = (@width() + 1).round_up(lanes)
  @words = (@width() + 1).ceil_div(word_size)
  @masks.clear()
  @masks.grow_to(@height() * @words, 0)
  @flips.grow_to(@masks.size, 0)
  if @values.size < @height() * @stride {
    @values = []  // This goes first, so that the old table and the new aren't both held.
    @values = List.filled(@height() * @stride, rows[@rows.lines[0]].cells[0].value)
  }

  @take_rows(edit rows)
  edit_lines(edit columns, @columns.lines, @height(), (_, edit line) => {
    line.extract(@rows.lines, @rows.numbers, (_, _) => {})
  })
}

fn Block.take_rows(edit self, edit rows: [Line<T>]) {
  (height, stride, words, columns) = (@height(), @stride, @words, @columns)
  var lines = borrow_lines(edit rows, @rows.lines)
  size_before = lines.sum(line => line.size())
  share = share_of(height, @width() * cost_of_moving)
  edit all_values = @values[..]
  edit all_masks = @masks[..]
  parallel.each_index(height.ceil_div(share), part => {
    edit part_values = all_values.chunk_up_to(part, share * stride)
    edit part_masks = all_masks.chunk_up_to(part, share * words)
    edit part_lines = lines.chunk_up_to(part, share)
    for row in 0..part_lines.size {
      if part_lines.get(row + 1) is some(next) { next.prefetch() }
      take_row(
        edit part_lines[row],
        columns,
        edit part_values.chunk(row, stride),
        edit part_masks.chunk(row, words),
      )
    }
  })

  @size = size_before - lines.sum(line => line.size())
  return_lines(edit rows, @rows.lines, lines)
}

fn take_row<T: Owned + Copy>(
  edit line: Line<T>,
  columns: Slots,
  edit values: [T],
  edit mask: [u64],
) {
  // The entries that stay behind are written to a spare place.
  spare = columns.lines.size
  line.extract(columns.lines, columns.numbers, (place, value) => {
    column = if place == 0 { spare } else { place - 1 }
    values[column] = value
    bits.set(edit mask, column)
  })

  bits.put(edit mask, spare, false)
}

// Puts the entries back in the lists. The sizes are those of the matrix's rows and columns.
pub fn Block.close(
  edit self,
  edit rows: [Line<T>],
  edit columns: [Line<()>],
  row_sizes: [Count],
  column_sizes: [Count],
) {
  edit_lines(edit rows, @rows.lines, @width(), (row, edit line) => {
    line.extend(row_sizes[@rows.lines[row]], (edit cells) => {
      @each_in_row(row, (number, value) => cells.push(Cell { number, value }))
    })
  })

  edit_lines(edit columns, @columns.lines, @height(), (column, edit line) => {
    line.extend(column_sizes[@columns.lines[column]], (edit cells) => {
      @each_row_in(column, (_, number) => cells.push(Cell { number, value: () }))
    })
  })

  @rows.assign([], 0)
  @columns.assign([], 0)
  @size = 0
}

// How many lines a core takes at a time, which is all of them unless there's work enough to share.
fn share_of(line_count: Size, work_per_line: Int) -> Size {
  if line_count * work_per_line < least_to_share { max(line_count, 1) } else { rows_per_share }
}

// A parallel loop can only edit neighbors, so these lines are put side by side for a while.
fn borrow_lines<T: Owned + Copy>(edit all: [Line<T>], numbers: [Size]) -> List<Line<T>> {
  numbers.map(number => replace(edit all[number], Line.new()))
}

fn return_lines<T: Owned + Copy>(edit all: [Line<T>], numbers: [Size], take lines: List<Line<T>>) {
  for slot, line in take lines { all[numbers[slot]] = line }
}

inline fn edit_lines<T: Owned + Copy>(
  edit all: [Line<T>],
  numbers: [Size],
  size: Size,
  change: pure fn(Size, edit Line<T>),
) {
  var lines = borrow_lines(edit all, numbers)
  lines.parallel_chunks(share_of(numbers.size, size * cost_of_moving), (start, edit part) => {
    for at in 0..part.size {
      if part.get(at + 1) is some(next) { next.prefetch() }
      change(start + at, edit part[at])
    }
  })

  return_lines(edit all, numbers, lines)
}

// Reading

pub fn Block.height(self) -> Size { @rows.lines.size }
pub fn Block.width(self) -> Size { @columns.lines.size }
pub fn Block.is_full(self) -> Bool { @size == @height() * @width() }

// The slots of a place in the matrix, if it's in the block.
pub inline fn Block.slots_of(self, row: Size, column: Size) -> (Size, Size)? {
  (try @rows.of(row), try @columns.of(column))
}

inline fn Block.mask(self, row: Size) -> [u64] {
  @masks[row * @words..][..@width().ceil_div(word_size)]
}

pub inline fn Block.has(self, row: Size, column: Size) -> Bool {
  bits.has(@masks[row * @words..], column)
}

pub inline fn Block.get(self, row: Size, column: Size) -> read T? {
  if @has(row, column) { @values[row * @stride + column] } else { none }
}

// These three pass on lines' numbers, and not their slots.
pub inline fn Block.each_in_row(self, row: Size, visit: fn(Size, T)) {
  (columns, values) = (@columns.lines[..], @values[row * @stride..][..@width()])
  if @is_full() {
    for column, value in values { visit(columns[column], value) }
  } else {
    bits.each(@mask(row), column => visit(columns[column], values[column]))
  }
}

pub inline fn Block.any_in_row(self, row: Size, passes: fn(Size, T) -> Bool) -> Bool {
  bits.any(@mask(row), column => passes(@columns.lines[column], @values[row * @stride + column]))
}

pub inline fn Block.each_in_column(self, column: Size, visit: fn(Size, T)) {
  @each_row_in(column, (row, number) => visit(number, @values[row * @stride + column]))
}

// Visits the slot and the number of each row that has an entry in a column.
pub inline fn Block.each_row_in(self, column: Size, visit: fn(Size, Size)) {
  is_full = @is_full()
  for row, number in @rows.lines {
    if is_full or @has(row, column) { visit(row, number) }
  }
}

pub fn Block.count_missing(self, target: Size, source: Size) -> Int {
  bits.count_missing(@mask(target), @mask(source))
}

// The total of `count_missing`, with each row in a column as the target.
pub fn Block.count_missing_across(self, column: Size, source: Size) -> Int {
  if @is_full() { return 0 }
  var total = 0
  for target in 0..@height() {
    if @has(target, column) { total += @count_missing(target, source) }
  }

  total
}

// Editing

pub inline fn Block.put(edit self, row: Size, column: Size, take value: T) {
  @size += Int(not @has(row, column))
  bits.put(edit @masks[row * @words..], column, true)
  @values[row * @stride + column] = value
}

pub inline fn Block.remove(edit self, row: Size, column: Size) {
  @size -= Int(@has(row, column))
  bits.put(edit @masks[row * @words..], column, false)
}

pub fn Block.clear_row(edit self, row: Size) {
  for edit word in @masks.chunk(row, @words) { @size -= replace(edit word, 0).count_ones() }
}

pub fn Block.clear_column(edit self, column: Size) {
  for row in 0..@height() { @remove(row, column) }
}

// Takes out a row that has been cleared. The last row takes its slot.
pub fn Block.drop_row(edit self, row: Size) {
  last = @height() - 1
  @masks.copy_items(last * @words, row * @words, @words)
  if row < last {
    width = @width()
    @values.edit_split(last * @stride, (edit earlier, edit moved) => {
      edit gap = earlier[row * @stride..][..width]
      for column, value in moved[..width] { gap[column] = value }
    })
  }

  @rows.free(row)
}

pub fn Block.drop_column(edit self, column: Size) {
  last = @width() - 1
  for row in 0..@height() {
    close_gap(edit @values.chunk(row, @stride), edit @masks.chunk(row, @words), column, last)
  }

  @columns.free(column)
}

// Moves a row's last place to a column that's being dropped.
inline fn close_gap<T: Owned + Copy>(edit values: [T], edit mask: [u64], column: Size, last: Size) {
  values.swap(column, last)
  bits.put(edit mask, column, bits.has(mask, last))
  bits.put(edit mask, last, false)
}

// These two take lines' numbers. Each line takes the other's slot, if it has one.
pub fn Block.swap_rows(edit self, a: Size, b: Size) { @rows.swap(a, b) }
pub fn Block.swap_columns(edit self, a: Size, b: Size) { @columns.swap(a, b) }

// Row operations

// Adds a multiple of one row to another. It calls `resize` with the number of each column that
// gains or loses an entry, and with 1 or -1.
pub inline fn add_row<A: Arithmetic>(
  arithmetic: A,
  edit block: Block<A.Value>,
  target: Size,
  source: Size,
  factor: A.Value,
  resize: fn(Size, Int),
) {
  (places, words) = (block.width().round_up(lanes), block.width().ceil_div(word_size))
  edit flips = block.flips[..words]
  edit_two_rows(edit block.values, block.stride, target, source, (edit values, added) => {
    edit_two_rows(edit block.masks, block.words, target, source, (edit mask, added_mask) => {
      _ = add_and_compare(
        arithmetic,
        factor,
        added[..places],
        added_mask[..words],
        edit values[..places],
        edit mask[..words],
        edit flips,
      )
    })
  })

  var growth = 0
  bits.each(block.flips[..words], column => {
    change = if block.has(target, column) { 1 } else { -1 }
    growth += change
    resize(block.columns.lines[column], change)
  })

  block.size += growth
}

inline fn edit_two_rows<T: Owned>(
  edit items: [T],
  stride: Size,
  target: Size,
  source: Size,
  visit: fn(edit [T], [T]),
) {
  items.edit_split(max(target, source) * stride, (edit earlier, edit later) => {
    if target < source {
      visit(edit earlier[target * stride..], later)
    } else {
      visit(edit later, earlier[source * stride..])
    }
  })
}

// Adds a multiple of a row, and works out which places that fills or empties. Returns how many.
inline fn add_and_compare<A: Arithmetic>(
  arithmetic: A,
  factor: A.Value,
  source: [A.Value],
  source_mask: [u64],
  edit target: [A.Value],
  edit mask: [u64],
  edit flips: [u64],
) -> (Int, Int) {
  require flips.size == mask.size

  for at, word in mask { flips[at] = word }
  arithmetic.add_dense_row(factor, source, source_mask, edit target, edit mask)
  var filled = 0, emptied = 0
  for at, word in mask {
    flips[at] ^= word
    if flips[at] != 0 {
      filled += (flips[at] & word).count_ones()
      emptied += (flips[at] & ~word).count_ones()
    }
  }

  (filled, emptied)
}

// Clears a pivot's column with multiples of its row, and drops both. For each other row in that
// column, it calls `report` with the row's number, its multiplier and the change in its size.
//
// Returns the change in each column's size, by its new slot. If the block has just filled up, it
// returns none, and saves counting them.
pub inline fn eliminate<A: Field>(
  arithmetic: A,
  edit block: Block<A.Value>,
  row: Size,
  column: Size,
  report: fn(Size, take A.Value, Int),
) -> List<Int>? {
  last = block.width() - 1
  var source = copy block.values.chunk(row, block.stride)[..block.width().round_up(lanes)]
  var source_mask = copy block.mask(row)
  pivot = copy source[column]
  close_gap(edit source, edit source_mask, column, last)
  source.truncate(last.round_up(lanes))
  source_mask.truncate(last.ceil_div(word_size))
  was_full = block.is_full()
  block.clear_row(row)
  block.drop_row(row)
  outcomes = clear_column_with(arithmetic, edit block, column, pivot, source, source_mask)
  block.columns.free(column)

  var flipped = List<Size>()
  for target, outcome in take outcomes {
    if not outcome.is_target { continue }
    if outcome.filled + outcome.emptied > 0 { flipped.push(target) }
    growth = outcome.filled - outcome.emptied - 1
    block.size += growth
    report(block.rows.lines[target], outcome.multiplier, growth)
  }

  if block.is_full() and not was_full { return none }
  var changes = List.filled(last, -Int(was_full))
  if not was_full {
    bits.each(source_mask, slot => { changes[slot] = -1 })
  }

  for target in flipped {
    mask = block.mask(target)
    bits.each(block.flips[target * block.words..][..mask.size], slot => {
      changes[slot] += if bits.has(mask, slot) { 1 } else { -1 }
    })
  }

  changes
}

// Takes a column out of each row, and subtracts the multiple of the source that would clear it.
fn clear_column_with<A: Field>(
  arithmetic: A,
  edit block: Block<A.Value>,
  column: Size,
  pivot: A.Value,
  source: [A.Value],
  source_mask: [u64],
) -> List<Outcome<A.Value>> {
  (height, last, stride, words) = (block.height(), block.width() - 1, block.stride, block.words)
  var outcomes = List.filled(height, Outcome { multiplier: pivot })
  divisor = Divisor.new(arithmetic, pivot)
  edit all_values = block.values[..]
  edit all_masks = block.masks[..]
  edit all_flips = block.flips[..]
  share = share_of(height, source.size)
  parallel.each_index(height.ceil_div(share), part => {
    edit part_values = all_values.chunk_up_to(part, share * stride)
    edit part_masks = all_masks.chunk_up_to(part, share * words)
    edit part_flips = all_flips.chunk_up_to(part, share * words)
    edit part_outcomes = outcomes.chunk_up_to(part, share)

    // All the divisions go first, so that no row has to wait for its own.
    for row, edit outcome in part_outcomes {
      edit values = part_values.chunk(row, stride)
      edit mask = part_masks.chunk(row, words)
      outcome.is_target = bits.has(mask, column)
      if outcome.is_target {
        outcome.multiplier = divisor.divide(arithmetic, values[column])
      }

      close_gap(edit values, edit mask, column, last)
    }

    for row, edit outcome in part_outcomes {
      if not outcome.is_target { continue }
      (outcome.filled, outcome.emptied) = add_and_compare(
        arithmetic,
        arithmetic.negate(outcome.multiplier),
        source,
        source_mask,
        edit part_values.chunk(row, stride)[..source.size],
        edit part_masks.chunk(row, words)[..source_mask.size],
        edit part_flips.chunk(row, words)[..source_mask.size],
      )
    }
  })

  outcomes
}
