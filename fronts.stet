// Decides which entries belong in the dense block, and moves them in and out.
//
// A pivot's front is where its column's rows cross its row's columns. Eliminating fills it, and the
// next few pivots are often inside it, so it's worth laying out densely. Where pivots don't come in
// such runs, the whole matrix goes into the block once enough of it has filled.
part of grid

// A front with fewer rows or columns than this is quicker to eliminate where it is.
const smallest_front = 16

// A larger front's lines are long enough for the processor to see them coming.
const largest_to_prefetch = 64

// A front with this many rows and columns is worth moving even for one pivot.
const large_front = 48

// The whole matrix only goes into the block if it has no more than this many places for each entry.
const most_places_per_entry = 10

// Lays the entries out for an elimination with this pivot. Afterward, either its row and its column
// are wholly in the block, or the block is closed.
pub fn Grid.arrange_for(edit self, row: Size, column: Size) {
  if @dense_pivot(row, column) is not none { return }
  @close_block()
  if @notes.row != row { @prefetch_front(row, column) }
  if @should_all_be_dense() {
    @make_all_dense()
  } else if @is_worth_moving(row, column) {
    @sparse_work += 2 * @rows[row].size() * @columns[column].size()
    @open_block(@columns[column].numbers(), @rows[row].numbers())
  }
}

// A small front's lines are scattered, and waiting for each in turn would take longer than the
// work.
fn Grid.prefetch_front(self, row: Size, column: Size) {
  (across, down) = (@rows[row].cells, @columns[column].cells)
  if max(across.size, down.size) > largest_to_prefetch { return }
  for cell in down {
    @rows.prefetch(cell.number)
    @row_groups.prefetch(cell.number)
  }

  for cell in across {
    @columns.prefetch(cell.number)
    @column_groups.prefetch(cell.number)
    @notes.marks.prefetch(cell.number)
  }

  for cell in down { @rows[cell.number].prefetch() }
  for cell in across { @columns[cell.number].prefetch() }
}

// Makes it quick to predict this pivot's growth too.
pub fn Grid.prepare_for(edit self, row: Size, column: Size) {
  @arrange_for(row, column)
  if @block.size == 0 { @notes.take_from(row, @rows[row].cells) }
}

// Afterward, either adding these rows stays within the block, or the block is closed.
inline fn Grid.arrange_for_adding(edit self, target: Size, source: Size) {
  if @dense_slots(target, source) is not none { return }
  @close_block()
  if @should_all_be_dense() and @row_size(target) > 0 and @row_size(source) > 0 {
    @make_all_dense()
  }
}

fn Grid.make_all_dense(edit self) {
  @sparse_work = 0
  @open_block(copy @row_groups.nonempty(), copy @column_groups.nonempty())
}

// It waits until the lists have cost as much as the move would. So it never moves a matrix whose
// fronts do well enough, and a caller whose edits close the block doesn't pay over and over.
fn Grid.should_all_be_dense(self) -> Bool {
  (height, width) = (@row_groups.nonempty().size, @column_groups.nonempty().size)
  min(height, width) >= smallest_front
    and i128(height) * width <= min(@size() * most_places_per_entry, @sparse_work)
}

// A row that's as short as the pivot's and shares its column most likely has all the same columns,
// so it will be the next pivot's row. For a single pivot, the front has to be most of its rows.
fn Grid.is_worth_moving(self, row: Size, column: Size) -> Bool {
  (size, targets) = (@rows[row].size(), @columns[column].cells)
  if min(size, targets.size) < smallest_front { return false }
  var twins = 0, total_size = 0
  for cell in targets {
    twins += Int(@row_size(cell.number) == size)
    total_size += @row_size(cell.number)
  }

  twins >= 3 or (min(size, targets.size) >= large_front and total_size <= 3 * size * targets.size)
}

fn Grid.open_block(edit self, take rows: List<Size>, take columns: List<Size>) {
  @notes.row = none
  @block.open(rows, columns, edit @rows, edit @columns)
}

fn Grid.close_block(edit self) {
  if @block.height() == 0 and @block.width() == 0 { return }
  @notes.row = none
  @block.close(edit @rows, edit @columns, @row_groups.counts, @column_groups.counts)
}
