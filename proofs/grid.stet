// Lemmas about a grid's entries and their counts.
part of grid

// An entry's row and column are in the matrix, aren't retired, and count it.
pub proof fn Grid.entries_are_counted(self) {
  require @is_sound()
  claim every row: Int {
    every column: Int {
      if @has(row, column) {
        @row_groups.count_of(row) > 0 and @column_groups.count_of(column) > 0
      }
    }
  } by {
    if @has(row, column) {
      prove 0 <= row < @rows.size and 0 <= column < @columns.size
      prove @row_total(row) > 0 and @column_total(column) > 0
    }
  }
}

pub proof fn Grid.sizes_are_totals(self) {
  require @is_sound()
  claim every row, count in @row_groups.counts { max(count, 0) == @row_total(row) }
  claim every column, count in @column_groups.counts { max(count, 0) == @column_total(column) }
}

proof fn size_is_count<T: Owned + Copy>(line: Line<T>, end: Int) {
  require line.is_sound(), every number: Int { not line.has(number) or number < end }
  claim line.cells.size == range_list(0, end).count(number => line.has(number))

  count_by_pairing(
    line.cells.size,
    end,
    at => line.number_at(at),
    number => position_in(line.cells, number),
    _ => true,
    number => line.has(number),
  )
}

// A line's entries are those that it lists, and those that it has in the block.
proof fn Grid.totals_add_up(self) {
  require @is_linked()
  claim every row, line in @rows { @row_total(row) == line.cells.size + @block.row_total(row) } by {
    size_is_count(line, @columns.size)
    count_ends_early(
      @block.columns.numbers.size,
      @columns.size,
      column => @block.has_entry(row, column),
    )
    count_adds(
      @columns.size,
      column => @has(row, column),
      column => line.has(column),
      column => @block.has_entry(row, column),
    )
  }

  claim every column, line in @columns {
    @column_total(column) == line.cells.size + @block.column_total(column)
  } by {
    size_is_count(line, @rows.size)
    count_ends_early(@block.rows.numbers.size, @rows.size, row => @block.has_entry(row, column))
    count_adds(
      @rows.size,
      row => @has(row, column),
      row => line.has(row),
      row => @block.has_entry(row, column),
    )
  }
}

pub proof fn Grid.get_returns(self, row: Size) {
  require @is_sound(), row < @rows.size
  claim every column in 0..@columns.size { @get(row, column) returns _ } by {
    if @block.covers(row, column) {
      @block.get_returns(Size(@block.rows.slot(row)), Size(@block.columns.slot(column)))
    }

    prove @is_linked() and @rows[row].is_sound()
  }
}

pub proof fn Grid.visits_count_row(self, row: Int, visited: [Size]) {
  require @is_sound(), @are_columns_of(row, visited)
  claim visited.size == @row_total(row)

  count_over_range(visited, @columns.size, _ => true)
}

pub proof fn Grid.visits_count_column(self, column: Int, visited: [Size]) {
  require @is_sound(), @are_rows_of(column, visited)
  claim visited.size == @column_total(column)

  count_over_range(visited, @rows.size, _ => true)
}

// The visits have been to a line's first cells, and then to these numbers in the block.
spec fn has_visited<T: Owned + Copy>(
  visited: [Size],
  line: Line<T>,
  cells: Int,
  in_block: [Size],
) -> Bool {
  opaque

  claim if visited.is_empty() and cells == 0 and in_block.is_empty() { result }

  if line.is_sound() {
    are_distinct(visited) and every number: Int {
      is_among(visited, number)
        == (0 <= position_in(line.cells, number) < cells or is_among(in_block, number))
    }
  }
}

proof fn visit_cell<T: Owned + Copy>(visited: [Size], line: Line<T>, at: Int) {
  require 0 <= at < line.cells.size, has_visited(visited, line, at, [])
  claim has_visited(visited + [line.cells[at].number], line, at + 1, [])
  claim if line.is_sound() { not is_among(visited, line.cells[at].number) }
}

proof fn visit_in_block<T: Owned + Copy>(
  visited: [Size],
  line: Line<T>,
  in_block: [Size],
  number: Size,
) {
  require line.is_sound(), has_visited(visited, line, line.cells.size, in_block)
  require not line.has(number), not is_among(in_block, number)
  claim has_visited(visited + [number], line, line.cells.size, in_block + [number])
  claim not is_among(visited, number)
}

proof fn Grid.row_lists_entry(self, row: Size, at: Int) {
  require @is_sound(), row < @rows.size, 0 <= at < @rows[row].cells.size
  claim @rows[row].is_sound() and @rows[row].cells[at].number < @columns.size
  claim identical(@at(row, @rows[row].cells[at].number), some(@rows[row].cells[at].value))
}

proof fn Grid.column_lists_entry(self, column: Size, at: Int) {
  spec row = @columns[column].number_at(at)

  require @is_sound(), column < @columns.size, 0 <= at < @columns[column].cells.size

  claim @columns[column].is_sound() and row < @rows.size and @rows[row].is_sound()
  claim @has(row, column) and identical(@at(row, column), @rows[row].at(column))
}

proof fn Grid.block_holds_entry(self, row: Size, column: Size) {
  require @is_sound(), @block.covers(row, column)
  claim row < @rows.size and @rows[row].is_sound() and not @rows[row].has(column)
  claim column < @columns.size and @columns[column].is_sound() and not @columns[column].has(row)
  claim identical(@at(row, column), @block.at(row, column))
}

proof fn Grid.row_is_visited(self, row: Size, visited: [Size], in_block: [Size]) {
  require @is_sound(),
    row < @rows.size,
    has_visited(visited, @rows[row], @rows[row].cells.size, in_block)
  require every column: Int { is_among(in_block, column) == @block.has_entry(row, column) }
  claim @are_columns_of(row, visited)
}

proof fn Grid.column_is_visited(self, column: Size, visited: [Size], in_block: [Size]) {
  require @is_sound(),
    column < @columns.size,
    has_visited(visited, @columns[column], @columns[column].cells.size, in_block)
  require every row: Int { is_among(in_block, row) == @block.has_entry(row, column) }
  claim @are_rows_of(column, visited)
}

proof fn Grid.counts_follow_emptied_row(self, before: Grid<T>, row: Size) {
  require before.is_sound(),
    row < @rows.size,
    @has_size_of(before),
    @has_emptied(before, row, -1),
    @block.has_slots_of(before.block)
  require @row_groups.counts
    == before.row_groups.counts.with_item_at(row, min(before.row_groups.counts[row], 0))
  require @column_groups.counts.size == @columns.size
  require every column, count in @column_groups.counts {
    count == before.column_groups.counts[column] - Int(before.has(row, column))
  }

  claim @is_counted() and @has_shape_of(before)

  before.entries_are_counted()
  prove before.is_counted()
  prove every column in 0..@columns.size {
    @column_total(column) == before.column_total(column) - Int(before.has(row, column))
  } by {
    count_differs_at(
      range_list(0, @rows.size),
      row,
      r => @has(r, column),
      r => before.has(r, column),
    )
  }

  prove every r in 0..@rows.size {
    @row_total(r) == if r == row { 0 } else { before.row_total(r) }
  }
}

spec fn Grid.has_put_row(self, before: Grid<T>, row: Size, entries: [Entry<T>]) -> Bool {
  @is_sound()
    and @has_shape_of(before)
    and (every entry in entries { identical(@at(row, entry.column), some(entry.value)) })
    and every r: Int {
      every c: Int {
        identical(@at(r, c), before.at(r, c))
          or (r == row and any entry in entries { entry.column == c })
      }
    }
}

proof fn Grid.counts_follow_emptied_column(self, before: Grid<T>, column: Size) {
  require before.is_sound(),
    column < @columns.size,
    @has_size_of(before),
    @has_emptied(before, -1, column),
    @block.has_slots_of(before.block)
  require @column_groups.counts
    == before.column_groups.counts.with_item_at(column, min(before.column_groups.counts[column], 0))
  require @row_groups.counts.size == @rows.size
  require every row, count in @row_groups.counts {
    count == before.row_groups.counts[row] - Int(before.has(row, column))
  }

  claim @is_counted() and @has_shape_of(before)

  before.entries_are_counted()
  prove before.is_counted()
  prove every row in 0..@rows.size {
    @row_total(row) == before.row_total(row) - Int(before.has(row, column))
  } by {
    count_differs_at(
      range_list(0, @columns.size),
      column,
      c => @has(row, c),
      c => before.has(row, c),
    )
  }

  prove every c in 0..@columns.size {
    @column_total(c) == if c == column { 0 } else { before.column_total(c) }
  }
}

spec fn Grid.has_put_column(self, before: Grid<T>, column: Size, entries: [Entry<T>]) -> Bool {
  @is_sound()
    and @has_shape_of(before)
    and (every entry in entries { identical(@at(entry.row, column), some(entry.value)) })
    and every r: Int {
      every c: Int {
        identical(@at(r, c), before.at(r, c))
          or (c == column and any entry in entries { entry.row == r })
      }
    }
}

// These lines no longer list a number, as far as one of the crossing line's cells.
spec fn are_unlisted<T: Owned + Copy, U: Owned + Copy>(
  lines: [Line<T>],
  before: [Line<T>],
  crossing: Line<U>,
  cells: Int,
  number: Size,
) -> Bool {
  lines.size == before.size and every at, line in lines {
    if 0 <= position_in(crossing.cells, at) < cells {
      line.is_edit_of(before[at], number, none)
    } else {
      identical(line, before[at])
    }
  }
}

spec fn Grid.differs_only_at(self, before: Grid<T>, row: Int, column: Int, value: T?) -> Bool {
  @is_linked() and @has_size_of(before) and @block.has_slots_of(before.block) and every r: Int {
    every c: Int {
      identical(@at(r, c), if r == row and c == column { value } else { before.at(r, c) })
    }
  }
}

spec fn Grid.has_pattern_of(self, before: Grid<T>) -> Bool {
  @has_size_of(before) and every row: Int {
    every column: Int { @has(row, column) == before.has(row, column) }
  }
}

proof fn Grid.totals_stay(self, before: Grid<T>) {
  require @has_pattern_of(before)
  claim every row: Int { @row_total(row) == before.row_total(row) }
  claim every column: Int { @column_total(column) == before.column_total(column) }
}

pub proof fn Grid.totals_follow_swaps(
  self,
  before: Grid<T>,
  rows: (Int, Int),
  columns: (Int, Int),
) {
  require @has_swapped(before, rows, columns)
  claim every row: Int {
    @row_total(row) == before.row_total(swapped(row, rows.0, rows.1))
  } by {
    count_by_pairing(
      @columns.size,
      @columns.size,
      c => swapped(c, columns.0, columns.1),
      c => swapped(c, columns.0, columns.1),
      c => @has(row, c),
      c => before.has(swapped(row, rows.0, rows.1), c),
    )
  }

  claim every column: Int {
    @column_total(column) == before.column_total(swapped(column, columns.0, columns.1))
  } by {
    count_by_pairing(
      @rows.size,
      @rows.size,
      r => swapped(r, rows.0, rows.1),
      r => swapped(r, rows.0, rows.1),
      r => @has(r, column),
      r => before.has(r, swapped(column, columns.0, columns.1)),
    )
  }
}

proof fn Grid.counts_stay(self, before: Grid<T>) {
  require before.is_sound(), @has_pattern_of(before), @has_slots_for_active_lines()
  require identical(@row_groups, before.row_groups), identical(@column_groups, before.column_groups)
  claim @is_counted()

  @totals_stay(before)
}

proof fn Grid.counts_follow_edit(self, before: Grid<T>, row: Int, column: Int, value: T?) {
  spec growth = Int(value is not none) - Int(before.has(row, column))

  require before.is_sound(), 0 <= row < @rows.size, 0 <= column < @columns.size
  require @differs_only_at(before, row, column, value)
  require value is none or (before.is_active_row(row) and before.is_active_column(column))
  require @row_groups.counts
    == before.row_groups.counts.with_item_at(row, before.row_groups.counts[row] + growth)
  require @column_groups.counts == before.column_groups.counts.with_item_at(
    column,
    before.column_groups.counts[column] + growth,
  )

  claim @is_counted() and @has_shape_of(before)

  before.entries_are_counted()
  prove before.is_counted()
  count_differs_at(range_list(0, @columns.size), column, c => @has(row, c), c => before.has(row, c))
  count_differs_at(range_list(0, @rows.size), row, r => @has(r, column), r => before.has(r, column))
  prove every r in 0..@rows.size { r == row or @row_total(r) == before.row_total(r) }
  prove every c in 0..@columns.size { c == column or @column_total(c) == before.column_total(c) }
}
