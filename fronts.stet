// Decides which entries belong in the dense block, and moves them in and out.
//
// A pivot's front is where its column's rows cross its row's columns. Eliminating fills it, and the
// next few pivots are often inside it, so it's worth laying out densely. Where pivots don't come in
// such runs, the whole matrix goes into the block once enough of it has filled.
part of grid

// A front with fewer rows or columns than this is quicker to eliminate where it is.
const smallest_front = 16

// A larger front's lines are long enough for the processor to see them coming.
const largest_to_prefetch = 64

// A front with this many rows and columns is worth moving even for one pivot.
const large_front = 48

// The whole matrix only goes into the block if it has no more than this many places for each entry.
const most_places_per_entry = 10

// Lays the entries out for an elimination with this pivot. Afterward, either its row and its column
// are wholly in the block, or the block is closed.
pub fn Grid.arrange_for(edit self, row: Size, column: Size) {
  claim if (old self).is_sound() { @is_layout_of(old self) }
  claim if (old self).is_sound() and (old self).has(row, column) {
    @block.is_closed() or @has_dense_pivot(row, column)
  }

  if @dense_pivot(row, column) is not none { return }
  @close_block()
  if @notes.row != row { @prefetch_front(row, column) }
  if @should_all_be_dense() {
    @make_all_dense()
  } else if @is_worth_moving(row, column) {
    @open_front(row, column)
  }
}

inline fn Grid.open_front(edit self, row: Size, column: Size) {
  spec before = old self
  spec is_ready = before.is_sound() and before.block.is_closed()

  claim if is_ready { @is_layout_of(before) }
  claim if is_ready and before.has(row, column) { @has_dense_pivot(row, column) }

  (rows, columns) = (@columns[column].numbers(), @rows[row].numbers())
  proof if is_ready {
    @entries_are_counted()
    prove @is_linked()
    prove every r: Int { is_among(rows, r) == @has(r, column) }
    prove every c: Int { is_among(columns, c) == @has(row, c) }
  }

  @count_work(2 * rows.size * columns.size)
  @open_block(rows, columns)
}

// This only affects when the whole matrix goes into the block.
inline fn Grid.count_work(edit self, work: Int) {
  claim identical(self, Grid { ..old self, sparse_work: @sparse_work })
  claim if (old self).is_sound() { @is_sound() }

  @sparse_work = max(@sparse_work + work, 0)
}

// A small front's lines are scattered, and waiting for each in turn would take longer than the
// work.
fn Grid.prefetch_front(self, row: Size, column: Size) {
  (across, down) = (@rows[row].cells, @columns[column].cells)
  if max(across.size, down.size) > largest_to_prefetch { return }
  for cell in down {
    @rows.prefetch(cell.number)
    @row_groups.prefetch(cell.number)
  }

  for cell in across {
    @columns.prefetch(cell.number)
    @column_groups.prefetch(cell.number)
    @notes.marks.prefetch(cell.number)
  }

  for cell in down { @rows[cell.number].prefetch() }
  for cell in across { @columns[cell.number].prefetch() }
}

// Makes it quick to predict this pivot's growth too.
pub fn Grid.prepare_for(edit self, row: Size, column: Size) {
  claim if (old self).is_sound() { @is_layout_of(old self) }

  @arrange_for(row, column)
  if @block.height() == 0 and @block.width() == 0 { @note_row(row) }
}

inline fn Grid.note_row(edit self, row: Size) {
  claim identical(self, Grid { ..old self, notes: @notes }) and @notes.row == row
  claim if (old self).is_sound() and @block.is_closed() { @is_sound() }

  @notes.take_from(row, @rows[row].cells)
}

// Afterward, either adding these rows stays within the block, or the block is closed.
inline fn Grid.arrange_for_adding(edit self, target: Size, source: Size) {
  claim if (old self).is_sound() {
    @is_layout_of(old self) and (@block.is_closed() or @has_dense_rows(target, source))
  }

  if @dense_slots(target, source) is not none { return }
  @close_block()
  if @should_all_be_dense() and @row_size(target) > 0 and @row_size(source) > 0 {
    @make_all_dense()
  }
}

fn Grid.make_all_dense(edit self) {
  spec before = old self
  spec is_ready = before.is_sound() and before.block.is_closed()

  claim if is_ready { @is_layout_of(before) }
  claim if is_ready {
    every row, line in @rows {
      line.cells.is_empty() and @block.rows.has(row) == (@row_groups.counts[row] > 0)
    }
  }

  claim if is_ready {
    every column, line in @columns {
      line.cells.is_empty() and @block.columns.has(column) == (@column_groups.counts[column] > 0)
    }
  }

  @count_work(-@sparse_work)
  @open_block(copy @row_groups.nonempty(), copy @column_groups.nonempty())
  proof if is_ready { @entries_are_counted() }
}

// It waits until the lists have cost as much as the move would. So it never moves a matrix whose
// fronts do well enough, and a caller whose edits close the block doesn't pay over and over.
fn Grid.should_all_be_dense(self) -> Bool {
  (height, width) = (@row_groups.nonempty().size, @column_groups.nonempty().size)
  min(height, width) >= smallest_front
    and i128(height) * width <= min(@size() * most_places_per_entry, @sparse_work)
}

// A row that's as short as the pivot's and shares its column most likely has all the same columns,
// so it will be the next pivot's row. For a single pivot, the front has to be most of its rows.
fn Grid.is_worth_moving(self, row: Size, column: Size) -> Bool {
  (size, targets) = (@rows[row].size(), @columns[column].cells)
  if min(size, targets.size) < smallest_front { return false }
  var twins = 0, total_size = 0
  for cell in targets {
    twins += Int(@row_size(cell.number) == size)
    total_size += @row_size(cell.number)
  }

  twins >= 3 or (min(size, targets.size) >= large_front and total_size <= 3 * size * targets.size)
}

fn Grid.open_block(edit self, take rows: List<Size>, take columns: List<Size>) {
  spec before = old self
  spec is_ready = before.is_sound()
    and before.block.is_closed()
    and are_distinct(old rows)
    and are_distinct(old columns)
    and (every row in old rows { before.is_active_row(row) })
    and every column in old columns { before.is_active_column(column) }

  claim if is_ready { @is_layout_of(before) }
  claim if is_ready {
    (every row: Int { @block.rows.has(row) == is_among(rows, row) })
      and every column: Int { @block.columns.has(column) == is_among(columns, column) }
  }

  claim if is_ready {
    every row, line in @rows {
      line.cells.is_empty()
        or (@has(row, line.number_at(0)) and not @block.covers(row, line.number_at(0)))
    }
  }

  claim if is_ready {
    every column, line in @columns {
      line.cells.is_empty()
        or (@has(line.number_at(0), column) and not @block.covers(line.number_at(0), column))
    }
  }

  @notes.row = none
  @block.open(rows, columns, edit @rows, edit @columns)
  proof if is_ready {
    prove before.is_linked()
    prove every row: Int {
      every column: Int {
        is_listed(@rows, row, column)
            == (is_listed(before.rows, row, column) and not @block.covers(row, column))
          and is_listed(@columns, column, row)
            == (is_listed(before.columns, column, row) and not @block.covers(row, column))
      }
    }

    prove @is_linked() and @has_emptied(before, -1, -1)
    @counts_stay(before)
  }
}

fn Grid.close_block(edit self) {
  spec before = old self

  claim if before.is_sound() { @is_layout_of(before) and @block.is_closed() }

  if @block.height() == 0 and @block.width() == 0 { return }
  @notes.row = none
  prove if before.is_sound() {
    are_apart(@rows, @block.rows, @block.columns)
      and are_apart(@columns, @block.columns, @block.rows)
  }

  @block.close(edit @rows, edit @columns, @row_groups.counts, @column_groups.counts)
  proof if before.is_sound() {
    prove before.is_linked()
    prove every row: Int {
      every column: Int {
        is_listed(@rows, row, column) == before.has(row, column)
          and is_listed(@columns, column, row) == before.has(row, column)
      }
    }

    prove @is_linked() and @has_emptied(before, -1, -1)
    @counts_stay(before)
  }
}
