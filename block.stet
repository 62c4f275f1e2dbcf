// A dense table for the places where some rows and some columns cross.
//
// Each of those lines has a slot in the table. A bit says whether a place has an entry, and a place
// that has none holds a leftover value. Rows are added to each other here with no lookups at all.

part block_moves, block_sums

import parallel
import ./arithmetic { Arithmetic, Field }
import ./bits { word_size }
import ./divisor { Divisor }
import ./groups { Count }
import ./line { Line }
import ./terms/visits { no_progress, none_visited }
import ./vectors { lanes }

// Work that covers this many places is shared among the cores, some lines at a time.
const least_to_share = 16_384
const lines_per_share = 16

// Which lines are in the block, and where.
pub type Slots {
  // The line in each slot.
  pub readonly lines: List<Size> = [],

  // For each line of the matrix, its slot plus 1, or 0. It's empty until the block is first used.
  pub readonly numbers: List<Size> = [],
}

pub inline fn Slots.of(self, line: Size) -> Size? {
  if @lines.is_empty() or @numbers[line] == 0 { none } else { @numbers[line] - 1 }
}

fn Slots.assign(edit self, take lines: List<Size>, line_count: Size) {
  for line in @lines { @numbers[line] = 0 }
  @numbers.grow_to(line_count, 0)
  for slot, line in lines { @numbers[line] = slot + 1 }
  @lines = lines
}

// The last line takes over the slot.
fn Slots.free(edit self, slot: Size) {
  @numbers[@lines.swap_remove(slot)] = 0
  if @lines.get(slot) is some(moved) { @numbers[moved] = slot + 1 }
}

fn Slots.swap(edit self, a: Size, b: Size) {
  if @lines.is_empty() { return }
  @numbers.swap(a, b)
  for line in [a, b] {
    if @of(line) is some(slot) { @lines[slot] = line }
  }
}

// Unless it says otherwise, a method that takes a row or a column takes its slot.
pub type Block<T: Owned + Copy> {
  pub readonly rows: Slots = Slots {},
  pub readonly columns: Slots = Slots {},

  // The number of entries.
  pub readonly size: Size = 0,

  // A row takes `stride` values and `words` words of mask, however many columns are left. That's
  // room for at least one spare place.
  stride: Size = 0,
  words: Size = 0,
  values: List<T> = [],
  masks: List<u64> = [],

  // Laid out like the masks: the places that the last operation on each row filled or emptied.
  flips: List<u64> = [],
}

pub fn Block.new() -> Block<T> { Block {} }

// How many lines a core takes at a time, which is all of them unless there's work enough to share.
fn share_of(line_count: Size, work_per_line: Int) -> Size {
  if line_count * work_per_line < least_to_share { max(line_count, 1) } else { lines_per_share }
}

// Reading

pub fn Block.height(self) -> Size { @rows.lines.size }
pub fn Block.width(self) -> Size { @columns.lines.size }
pub fn Block.is_full(self) -> Bool { @size == @height() * @width() }

// The slots of a place in the matrix, if it's in the block.
pub inline fn Block.slots_of(self, row: Size, column: Size) -> (Size, Size)? {
  (try @rows.of(row), try @columns.of(column))
}

inline fn Block.mask(self, row: Size) -> [u64] {
  @masks[row * @words..][..@width().ceil_div(word_size)]
}

pub inline fn Block.has(self, row: Size, column: Size) -> Bool {
  bits.has(@masks[row * @words..], column)
}

pub inline fn Block.get(self, row: Size, column: Size) -> read T? {
  if @has(row, column) { @values[row * @stride + column] } else { none }
}

// These three pass on lines' numbers, and not their slots.
pub inline fn Block.each_in_row(self, row: Size, visit: fn(Size, T)) {
  (columns, values) = (@columns.lines[..], @values[row * @stride..][..@width()])
  if @is_full() {
    for column, value in values { visit(columns[column], value) }
  } else {
    var passed = no_progress()
    bits.each(@mask(row), edit passed, column => visit(columns[column], values[column]))
  }
}

pub inline fn Block.any_in_row(self, row: Size, passes: fn(Size, T) -> Bool) -> Bool {
  bits.any(@mask(row), column => passes(@columns.lines[column], @values[row * @stride + column]))
}

pub inline fn Block.each_in_column(self, column: Size, visit: fn(Size, T)) {
  @each_row_in(column, (row, number) => visit(number, @values[row * @stride + column]))
}

// Visits the slot and the number of each row that has an entry in a column.
pub inline fn Block.each_row_in(self, column: Size, visit: fn(Size, Size)) {
  is_full = @is_full()
  for row, number in @rows.lines {
    if is_full or @has(row, column) { visit(row, number) }
  }
}

pub fn Block.count_missing(self, target: Size, source: Size) -> Int {
  bits.count_missing(@mask(target), @mask(source))
}

// The total of `count_missing`, with each row in a column as the target.
pub fn Block.count_missing_across(self, column: Size, source: Size) -> Int {
  if @is_full() { return 0 }
  var total = 0
  for target in 0..@height() {
    if @has(target, column) { total += @count_missing(target, source) }
  }

  total
}

// Editing

pub inline fn Block.put(edit self, row: Size, column: Size, take value: T) {
  @size += Int(not @has(row, column))
  bits.put(edit @masks[row * @words..], column, true)
  @values[row * @stride + column] = value
}

pub inline fn Block.remove(edit self, row: Size, column: Size) {
  @size -= Int(@has(row, column))
  bits.put(edit @masks[row * @words..], column, false)
}

pub fn Block.clear_row(edit self, row: Size) {
  for edit word in @masks.chunk(row, @words) { @size -= replace(edit word, 0).count_ones() }
}

pub fn Block.clear_column(edit self, column: Size) {
  for row in 0..@height() { @remove(row, column) }
}

// Takes out a row that has been cleared. The last row takes its slot.
pub fn Block.drop_row(edit self, row: Size) {
  last = @height() - 1
  @masks.copy_items(last * @words, row * @words, @words)
  if row < last {
    width = @width()
    @values.edit_split(last * @stride, (edit earlier, edit moved) => {
      edit gap = earlier[row * @stride..][..width]
      for column, value in moved[..width] { gap[column] = value }
    })
  }

  @rows.free(row)
}

pub fn Block.drop_column(edit self, column: Size) {
  last = @width() - 1
  for row in 0..@height() {
    close_gap(edit @values.chunk(row, @stride), edit @masks.chunk(row, @words), column, last)
  }

  @columns.free(column)
}

// Moves a row's last place to a column that's being dropped.
inline fn close_gap<T: Owned + Copy>(edit values: [T], edit mask: [u64], column: Size, last: Size) {
  values.swap(column, last)
  bits.put(edit mask, column, bits.has(mask, last))
  bits.put(edit mask, last, false)
}

// These two take lines' numbers. Each line takes the other's slot, if it has one.
pub fn Block.swap_rows(edit self, a: Size, b: Size) { @rows.swap(a, b) }
pub fn Block.swap_columns(edit self, a: Size, b: Size) { @columns.swap(a, b) }
