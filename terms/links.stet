// The terms that claims about a grid are written in. None of this is compiled.
part of grid

// The value at a place, or none for a zero. Outside the matrix it's none.
pub spec fn Grid.at(self, row: Int, column: Int) -> T? { stored_at(@rows, @block, row, column) }

spec fn stored_at<T: Owned + Copy>(rows: [Line<T>], block: Block<T>, row: Int, column: Int) -> T? {
  opaque

  if block.covers(row, column) { block.at(row, column) } else { listed_at(rows, row, column) }
}

spec fn listed_at<T: Owned + Copy>(lines: [Line<T>], line: Int, number: Int) -> T? {
  if 0 <= line < lines.size { lines[line].at(number) } else { none }
}

spec fn is_listed<T: Owned + Copy>(lines: [Line<T>], line: Int, number: Int) -> Bool {
  0 <= line < lines.size and lines[line].has(number)
}

pub spec fn Grid.has(self, row: Int, column: Int) -> Bool { @at(row, column) is not none }

// The number of entries that a row really has.
pub spec fn Grid.row_total(self, row: Int) -> Int {
  range_list(0, @columns.size).count(column => @has(row, column))
}

pub spec fn Grid.column_total(self, column: Int) -> Int {
  range_list(0, @rows.size).count(row => @has(row, column))
}

pub spec fn Grid.is_active_row(self, row: Int) -> Bool { @row_groups.is_active(row) }
pub spec fn Grid.is_active_column(self, column: Int) -> Bool { @column_groups.is_active(column) }

// A value can only be written where neither line is retired.
pub spec fn Grid.can_hold(self, row: Size, column: Size, value: T?) -> Bool {
  value is none or (@is_active_row(row) and @is_active_column(column))
}

// A pivot's row and its column are wholly in the block.
spec fn Grid.has_dense_pivot(self, row: Size, column: Size) -> Bool {
  @block.covers(row, column)
    and row < @rows.size
    and column < @columns.size
    and @rows[row].cells.is_empty()
    and @columns[column].cells.is_empty()
}

// Adding one row to the other would stay within the block.
spec fn Grid.has_dense_rows(self, target: Size, source: Size) -> Bool {
  @block.rows.has(target)
    and @block.rows.has(source)
    and source < @rows.size
    and @rows[source].cells.is_empty()
}

// What always holds between calls

pub spec fn Grid.is_sound(self) -> Bool {
  opaque

  claim if result {
    @row_groups.counts.size == @rows.size
      and @column_groups.counts.size == @columns.size
      and @block.is_sound()
  }

  @is_linked() and @is_counted() and @notes.is_sound(@rows, @columns.size, @block.is_closed())
}

spec fn Grid.is_linked(self) -> Bool { are_linked(@rows, @columns, @block) }

// A column lists just the rows that list it, and a place that's in the block isn't listed.
spec fn are_linked<T: Owned + Copy>(rows: [Line<T>], columns: [Line<()>], block: Block<T>) -> Bool {
  block.is_sound()
    and (block.rows.numbers.is_empty() or block.rows.numbers.size == rows.size)
    and (block.columns.numbers.is_empty() or block.columns.numbers.size == columns.size)
    and are_sound(rows)
    and are_sound(columns)
    and every row: Int {
      every column: Int {
        is_listed(rows, row, column) == is_listed(columns, column, row)
          and not (is_listed(rows, row, column) and block.covers(row, column))
      }
    }
}

// Each line is grouped under its real size, or else is retired, empty and out of the block.
spec fn Grid.is_counted(self) -> Bool {
  @row_groups.counts.size == @rows.size
    and @column_groups.counts.size == @columns.size
    and (every row, count in @row_groups.counts { max(count, 0) == @row_total(row) })
    and (every column, count in @column_groups.counts { max(count, 0) == @column_total(column) })
    and @has_slots_for_active_lines()
}

spec fn Grid.has_slots_for_active_lines(self) -> Bool {
  (every row: Int { not @block.rows.has(row) or @is_active_row(row) })
    and every column: Int { not @block.columns.has(column) or @is_active_column(column) }
}

spec fn Notes.is_sound<T: Owned + Copy>(
  self,
  rows: [Line<T>],
  column_count: Int,
  is_block_closed: Bool,
) -> Bool {
  @is_tidy()
    and @marks.size == column_count
    and if @row is some(row) {
      is_block_closed and row < rows.size and @are_of(rows[row].cells)
    }
}

spec fn Notes.is_tidy(self) -> Bool {
  (every mark in @marks { mark <= @highest }) and every at in 1..@matches.size { @matches[at] == 0 }
}

spec fn Notes.are_of<T: Owned + Copy>(self, cells: [Cell<T>]) -> Bool {
  every column, mark in @marks { max(mark - @base, 0) == position_in(cells, column) + 1 }
}

pub spec fn has_no_zero<A: Arithmetic>(arithmetic: A, grid: Grid<A.Value>) -> Bool {
  every row: Int {
    every column: Int { not is_stored_zero(arithmetic, grid.at(row, column)) }
  }
}

// Comparing a grid with an earlier one

pub spec fn Grid.has_size_of(self, before: Grid<T>) -> Bool {
  @rows.size == before.rows.size and @columns.size == before.columns.size
}

// This row and this column are now retired, as well as those that were before. -1 stands for none.
pub spec fn Grid.has_retired(self, before: Grid<T>, row: Int, column: Int) -> Bool {
  @has_size_of(before)
    and (every r: Int { @is_active_row(r) == (before.is_active_row(r) and r != row) })
    and every c: Int {
      @is_active_column(c) == (before.is_active_column(c) and c != column)
    }
}

pub spec fn Grid.has_shape_of(self, before: Grid<T>) -> Bool { @has_retired(before, -1, -1) }

// It's sound, and the same but for one place.
pub spec fn Grid.is_edit_of(self, before: Grid<T>, row: Int, column: Int, value: T?) -> Bool {
  @is_sound() and @has_shape_of(before) and every r: Int {
    every c: Int {
      identical(@at(r, c), if r == row and c == column { value } else { before.at(r, c) })
    }
  }
}

// It's the same, but that this row and this column are empty. -1 stands for none.
pub spec fn Grid.has_emptied(self, before: Grid<T>, row: Int, column: Int) -> Bool {
  every r: Int {
    every c: Int {
      identical(@at(r, c), if r == row or c == column { none } else { before.at(r, c) })
    }
  }
}

pub spec fn Grid.has_swapped_rows(self, before: Grid<T>, a: Size, b: Size) -> Bool {
  @has_size_of(before)
    and (every row: Int {
      @is_active_row(row) == before.is_active_row(swapped(row, a, b))
    })
    and (every column: Int { @is_active_column(column) == before.is_active_column(column) })
    and every row: Int {
      every column: Int {
        identical(@at(row, column), before.at(swapped(row, a, b), column))
      }
    }
}

pub spec fn Grid.has_swapped_columns(self, before: Grid<T>, a: Size, b: Size) -> Bool {
  @has_size_of(before)
    and (every column: Int {
      @is_active_column(column) == before.is_active_column(swapped(column, a, b))
    })
    and (every row: Int { @is_active_row(row) == before.is_active_row(row) })
    and every row: Int {
      every column: Int {
        identical(@at(row, column), before.at(row, swapped(column, a, b)))
      }
    }
}

// The entries have only moved with two rows and two columns, which may each be the same line twice.
pub spec fn Grid.has_swapped(self, before: Grid<T>, rows: (Int, Int), columns: (Int, Int)) -> Bool {
  @has_size_of(before)
    and (rows.0 == rows.1 or (0 <= rows.0 < @rows.size and 0 <= rows.1 < @rows.size))
    and (columns.0 == columns.1
      or (0 <= columns.0 < @columns.size and 0 <= columns.1 < @columns.size))
    and every row: Int {
      every column: Int {
        identical(
          @at(row, column),
          before.at(swapped(row, rows.0, rows.1), swapped(column, columns.0, columns.1)),
        )
      }
    }
}

// It's sound, and only its layout has changed.
pub spec fn Grid.is_layout_of(self, before: Grid<T>) -> Bool {
  @is_sound()
    and @has_size_of(before)
    and identical(@row_groups, before.row_groups)
    and identical(@column_groups, before.column_groups)
    and every row: Int {
      every column: Int { identical(@at(row, column), before.at(row, column)) }
    }
}

// Adding and eliminating

pub spec fn can_add<A: Arithmetic>(
  arithmetic: A,
  grid: Grid<A.Value>,
  target: Size,
  source: Size,
) -> Bool {
  grid.is_sound()
    and has_no_zero(arithmetic, grid)
    and grid.is_active_row(target)
    and grid.is_active_row(source)
    and target != source
}

pub spec fn has_added<A: Arithmetic>(
  arithmetic: A,
  before: Grid<A.Value>,
  after: Grid<A.Value>,
  target: Size,
  source: Size,
  factor: A.Value,
) -> Bool {
  after.is_sound()
    and after.has_shape_of(before)
    and has_sums(arithmetic, before, after, target, source, factor)
}

// The target has gained `factor` times the source, and nothing else has changed.
pub spec fn has_sums<A: Arithmetic>(
  arithmetic: A,
  before: Grid<A.Value>,
  after: Grid<A.Value>,
  target: Size,
  source: Size,
  factor: A.Value,
) -> Bool {
  every r: Int {
    every c: Int {
      identical(
        after.at(r, c),
        if r == target {
          plus_multiple(arithmetic, before.at(r, c), factor, before.at(source, c))
        } else {
          before.at(r, c)
        },
      )
    }
  }
}

pub spec fn can_eliminate<A: Field>(
  arithmetic: A,
  grid: Grid<A.Value>,
  pivot: Entry<A.Value>,
) -> Bool {
  grid.is_sound() and has_no_zero(arithmetic, grid) and grid.holds(pivot)
}

pub spec fn has_eliminated<A: Field>(
  arithmetic: A,
  before: Grid<A.Value>,
  after: Grid<A.Value>,
  pivot: Entry<A.Value>,
) -> Bool {
  after.is_sound()
    and after.has_retired(before, pivot.row, pivot.column)
    and has_remainders(arithmetic, before, after, pivot)
}

// The pivot's lines are empty, and each other row has lost its multiple of the pivot's.
pub spec fn has_remainders<A: Field>(
  arithmetic: A,
  before: Grid<A.Value>,
  after: Grid<A.Value>,
  pivot: Entry<A.Value>,
) -> Bool {
  every r: Int {
    every c: Int {
      identical(
        after.at(r, c),
        if r == pivot.row or c == pivot.column {
          none
        } else {
          eliminated(
            arithmetic,
            pivot.value,
            before.at(r, c),
            before.at(r, pivot.column),
            before.at(pivot.row, c),
          )
        },
      )
    }
  }
}

// The entry is one of the others in the pivot's column, divided by the pivot.
pub spec fn is_multiplier<A: Field>(
  arithmetic: A,
  grid: Grid<A.Value>,
  pivot: Entry<A.Value>,
  entry: Entry<A.Value>,
) -> Bool {
  entry.column == pivot.column
    and entry.row != pivot.row
    and grid.at(entry.row, entry.column) is some(below)
    and identical(entry.value, quotient(arithmetic, below, pivot.value))
}

// The list has each of those once.
pub spec fn are_multipliers<A: Field>(
  arithmetic: A,
  grid: Grid<A.Value>,
  pivot: Entry<A.Value>,
  entries: [Entry<A.Value>],
) -> Bool {
  (every entry in entries { is_multiplier(arithmetic, grid, pivot, entry) })
    and has_distinct_rows(entries)
    and every row: Int {
      if grid.has(row, pivot.column) and row != pivot.row {
        any entry in entries { entry.row == row }
      }
    }
}

// Growth

// The number of the source row's columns that the target row lacks.
pub spec fn Grid.missing(self, target: Int, source: Int) -> Int {
  range_list(0, @columns.size).count(column => @has(source, column) and not @has(target, column))
}

// The total of that, over the rows that have an entry in a column.
pub spec fn Grid.missing_across(self, column: Int, source: Int) -> Int {
  range_list(0, @rows.size).sum(row => if @has(row, column) { @missing(row, source) } else { 0 })
}

// The number of places that have an entry now, and had none before.
pub spec fn Grid.created_since(self, before: Grid<T>) -> Int {
  range_list(0, before.rows.size).sum(row => @created_in(before, row))
}

pub spec fn Grid.created_in(self, before: Grid<T>, row: Int) -> Int {
  range_list(0, before.columns.size)
    .count(column => @has(row, column) and not before.has(row, column))
}

// Lists of entries

// The list has all of a row's entries, once each, and nothing else.
pub spec fn Grid.is_row(self, row: Size, entries: [Entry<T>]) -> Bool {
  entries.size == @row_total(row) and @is_row_without(row, -1, entries)
}

// The same, but for the entry in one column.
pub spec fn Grid.is_row_without(self, row: Size, skipped: Int, entries: [Entry<T>]) -> Bool {
  (every entry in entries {
    entry.row == row and entry.column != skipped and @holds(entry)
  })
    and has_distinct_columns(entries)
    and every column: Int {
      if @has(row, column) and column != skipped {
        any entry in entries { entry.column == column }
      }
    }
}

pub spec fn Grid.is_column(self, column: Size, entries: [Entry<T>]) -> Bool {
  entries.size == @column_total(column)
    and (every entry in entries { entry.column == column and @holds(entry) })
    and has_distinct_rows(entries)
    and every row: Int {
      if @has(row, column) {
        any entry in entries { entry.row == row }
      }
    }
}

pub spec fn has_distinct_rows<T: Owned + Copy>(entries: [Entry<T>]) -> Bool {
  every j in 0..entries.size {
    every i in 0..j { entries[i].row != entries[j].row }
  }
}

pub spec fn has_distinct_columns<T: Owned + Copy>(entries: [Entry<T>]) -> Bool {
  every j in 0..entries.size {
    every i in 0..j { entries[i].column != entries[j].column }
  }
}

pub spec fn Grid.holds(self, entry: Entry<T>) -> Bool {
  identical(@at(entry.row, entry.column), some(entry.value))
}

// These are the columns of a row's entries, once each.
pub spec fn Grid.are_columns_of(self, row: Int, visited: [Size]) -> Bool {
  are_distinct(visited) and every column: Int { is_among(visited, column) == @has(row, column) }
}

pub spec fn Grid.are_rows_of(self, column: Int, visited: [Size]) -> Bool {
  are_distinct(visited) and every row: Int { is_among(visited, row) == @has(row, column) }
}
