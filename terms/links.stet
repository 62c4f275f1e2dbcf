// The terms that claims about a grid are written in. None of this is compiled.
part of grid

pub spec fn Grid.is_sound(self) -> Bool {
  @row_groups.counts.size == @rows.size
    and @column_groups.counts.size == @columns.size
    and @notes.marks.size == @columns.size
    and @size() == @block.size + @rows.sum(line => line.size())
    and @size() == @block.size + @columns.sum(line => line.size())
    and (every row in 0..@rows.size { @row(row).size == @row_size(row) })
    and every column, line in @columns {
      (every cell in line.cells { @has(cell.number, column) })
        and @column(column).size == @column_size(column)
    }
}

pub spec fn Grid.has(self, row: Int, column: Int) -> Bool {
  0 <= row < @rows.size and 0 <= column < @columns.size and @get(row, column) is not none
}

// The number of the source row's columns that the target row lacks.
pub spec fn Grid.missing(self, target: Int, source: Int) -> Int {
  range_list(0, @columns.size).count(column => @has(source, column) and not @has(target, column))
}

// The total of that, over the rows that have an entry in a column.
pub spec fn Grid.missing_across(self, column: Int, source: Int) -> Int {
  range_list(0, @rows.size).sum(row => if @has(row, column) { @missing(row, source) } else { 0 })
}

// The number of places that have an entry now, and had none before.
pub spec fn Grid.created_since(self, before: Grid<T>) -> Int {
  range_list(0, before.rows.size).sum(row => @created_in(before, row))
}

pub spec fn Grid.created_in(self, before: Grid<T>, row: Int) -> Int {
  range_list(0, before.columns.size)
    .count(column => @has(row, column) and not before.has(row, column))
}

// The list has all of a row's entries, once each, and nothing else.
pub spec fn Grid.is_row(self, row: Size, entries: [Entry<T>]) -> Bool {
  row < @row_count()
    and entries.size == @row_size(row)
    and (every entry in entries { entry.row == row and @holds(entry) })
    and (every j in 0..entries.size {
      every i in 0..j { entries[i].column != entries[j].column }
    })
    and every column in 0..@column_count() {
      if @has(row, column) {
        any entry in entries { entry.column == column }
      }
    }
}

pub spec fn Grid.is_column(self, column: Size, entries: [Entry<T>]) -> Bool {
  column < @column_count()
    and entries.size == @column_size(column)
    and (every entry in entries { entry.column == column and @holds(entry) })
    and (every j in 0..entries.size {
      every i in 0..j { entries[i].row != entries[j].row }
    })
    and every row in 0..@row_count() {
      if @has(row, column) {
        any entry in entries { entry.row == row }
      }
    }
}

pub spec fn Grid.holds(self, entry: Entry<T>) -> Bool {
  entry.row < @row_count()
    and entry.column < @column_count()
    and identical(@get(entry.row, entry.column), some(entry.value))
}

// Where a line is after lines a and b change places.
pub spec fn swapped(line: Size, a: Size, b: Size) -> Size {
  if line == a { b } else if line == b { a } else { line }
}
