// Moves entries between the matrix's lists and the block.
part of block

// Moving an entry in or out takes about as long as adding this many.
const cost_of_moving = 8

// Gives slots to these lines, and moves the entries where they cross out of the matrix's lists.
// The first row can't be empty. The table's memory is kept from one use to the next.
pub fn Block.open(
  edit self,
  take chosen_rows: List<Size>,
  take chosen_columns: List<Size>,
  edit rows: [Line<T>],
  edit columns: [Line<()>],
) {
  @rows.assign(chosen_rows, rows.size)
  @columns.assign(chosen_columns, columns.size)
  @stride = (@width() + 1).round_up(lanes)
  @words = (@width() + 1).ceil_div(word_size)
  @masks.clear()
  @masks.grow_to(@height() * @words, 0)
  @flips.grow_to(@masks.size, 0)
  if @values.size < @height() * @stride {
    @values = []  // This goes first, so that the old table and the new aren't both held.
    @values = List.filled(@height() * @stride, rows[@rows.lines[0]].cells[0].value)
  }

  @take_rows(edit rows)
  edit_lines(edit columns, @columns.lines, @height(), (_, edit line) => {
    var visited = none_visited()
    line.extract(@rows.lines, @rows.numbers, edit visited, (_, _) => {})
  })
}

fn Block.take_rows(edit self, edit rows: [Line<T>]) {
  (height, stride, words, columns) = (@height(), @stride, @words, @columns)
  var lines = borrow_lines(edit rows, @rows.lines)
  size_before = lines.sum(line => line.size())
  share = share_of(height, @width() * cost_of_moving)
  edit all_values = @values[..]
  edit all_masks = @masks[..]
  parallel.each_index(height.ceil_div(share), part => {
    edit part_values = all_values.chunk_up_to(part, share * stride)
    edit part_masks = all_masks.chunk_up_to(part, share * words)
    edit part_lines = lines.chunk_up_to(part, share)
    for row in 0..part_lines.size {
      if part_lines.get(row + 1) is some(next) { next.prefetch() }
      take_row(
        edit part_lines[row],
        columns,
        edit part_values.chunk(row, stride),
        edit part_masks.chunk(row, words),
      )
    }
  })

  @size = size_before - lines.sum(line => line.size())
  return_lines(edit rows, @rows.lines, lines)
}

fn take_row<T: Owned + Copy>(
  edit line: Line<T>,
  columns: Slots,
  edit values: [T],
  edit mask: [u64],
) {
  // The entries that stay behind are written to a spare place.
  spare = columns.lines.size
  var visited = none_visited()
  line.extract(columns.lines, columns.numbers, edit visited, (place, value) => {
    column = if place == 0 { spare } else { place - 1 }
    values[column] = value
    bits.set(edit mask, column)
  })

  bits.put(edit mask, spare, false)
}

// Puts the entries back in the lists. The sizes are those of the matrix's rows and columns.
pub fn Block.close(
  edit self,
  edit rows: [Line<T>],
  edit columns: [Line<()>],
  row_sizes: [Count],
  column_sizes: [Count],
) {
  edit_lines(edit rows, @rows.lines, @width(), (row, edit line) => {
    start = line.size()
    line.make_room(row_sizes[@rows.lines[row]])
    var visited = none_visited()
    @each_in_row(row, edit visited, (number, value) => line.push_unindexed(number, value))
    line.index_from(start)
  })

  edit_lines(edit columns, @columns.lines, @height(), (column, edit line) => {
    start = line.size()
    line.make_room(column_sizes[@columns.lines[column]])
    var visited = none_visited()
    @each_row_in(column, edit visited, (_, number) => line.push_unindexed(number, ()))
    line.index_from(start)
  })

  @rows.assign([], 0)
  @columns.assign([], 0)
  @size = 0
}

// A parallel loop can only edit neighbors, so these lines are put side by side for a while.
fn borrow_lines<T: Owned + Copy>(edit all: [Line<T>], numbers: [Size]) -> List<Line<T>> {
  numbers.map(number => replace(edit all[number], Line.new()))
}

fn return_lines<T: Owned + Copy>(edit all: [Line<T>], numbers: [Size], take lines: List<Line<T>>) {
  for slot, line in take lines { all[numbers[slot]] = line }
}

inline fn edit_lines<T: Owned + Copy>(
  edit all: [Line<T>],
  numbers: [Size],
  size: Size,
  change: pure fn(Size, edit Line<T>),
) {
  var lines = borrow_lines(edit all, numbers)
  lines.parallel_chunks(share_of(numbers.size, size * cost_of_moving), (start, edit part) => {
    for at in 0..part.size {
      if part.get(at + 1) is some(next) { next.prefetch() }
      change(start + at, edit part[at])
    }
  })

  return_lines(edit all, numbers, lines)
}
