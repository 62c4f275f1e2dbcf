// Lemmas about a grid's entries and their counts.
part of grid

// An entry's row and column are in the matrix, aren't retired, and count it.
pub proof fn Grid.entries_are_counted(self) {
  require @is_sound()
  claim every row: Int {
    every column: Int {
      if @has(row, column) {
        @row_groups.count_of(row) > 0 and @column_groups.count_of(column) > 0
      }
    }
  } by {
    if @has(row, column) {
      prove 0 <= row < @rows.size and 0 <= column < @columns.size
      prove @row_total(row) > 0 and @column_total(column) > 0
    }
  }
}

pub proof fn Grid.sizes_are_totals(self) {
  require @is_sound()
  claim every row, count in @row_groups.counts { max(count, 0) == @row_total(row) }
  claim every column, count in @column_groups.counts { max(count, 0) == @column_total(column) }
}

proof fn size_is_count<T: Owned + Copy>(line: Line<T>, end: Int) {
  require line.is_sound(), every number: Int { not line.has(number) or number < end }
  claim line.cells.size == range_list(0, end).count(number => line.has(number))

  count_by_pairing(
    line.cells.size,
    end,
    at => line.number_at(at),
    number => position_in(line.cells, number),
    _ => true,
    number => line.has(number),
  )
}

// A line's entries are those that it lists, and those that it has in the block.
proof fn Grid.totals_add_up(self) {
  require @is_linked()
  claim every row, line in @rows { @row_total(row) == line.cells.size + @block.row_total(row) } by {
    size_is_count(line, @columns.size)
    count_ends_early(
      @block.columns.numbers.size,
      @columns.size,
      column => @block.has_entry(row, column),
    )
    count_adds(
      @columns.size,
      column => @has(row, column),
      column => line.has(column),
      column => @block.has_entry(row, column),
    )
  }

  claim every column, line in @columns {
    @column_total(column) == line.cells.size + @block.column_total(column)
  } by {
    size_is_count(line, @rows.size)
    count_ends_early(@block.rows.numbers.size, @rows.size, row => @block.has_entry(row, column))
    count_adds(
      @rows.size,
      row => @has(row, column),
      row => line.has(row),
      row => @block.has_entry(row, column),
    )
  }
}

pub proof fn Grid.visits_count_row(self, row: Int, visited: [Size]) {
  require @is_sound(), @are_columns_of(row, visited)
  claim visited.size == @row_total(row)

  @entries_are_counted()
  prove every column in visited { is_among(visited, column) }
  count_over_range(visited, @columns.size, _ => true)
}

pub proof fn Grid.visits_count_column(self, column: Int, visited: [Size]) {
  require @is_sound(), @are_rows_of(column, visited)
  claim visited.size == @column_total(column)

  @entries_are_counted()
  prove every row in visited { is_among(visited, row) }
  count_over_range(visited, @rows.size, _ => true)
}

// The visits have been to a line's first cells, and then to these numbers in the block.
spec fn has_visited<T: Owned + Copy>(
  visited: [Size],
  line: Line<T>,
  cells: Int,
  in_block: [Size],
) -> Bool {
  are_distinct(visited) and every number: Int {
    is_among(visited, number)
      == (0 <= position_in(line.cells, number) < cells or is_among(in_block, number))
  }
}
