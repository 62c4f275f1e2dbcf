// The terms that the claims in grid.stet are written in. None of this is compiled.
part of grid

pub spec fn Grid.has(self, row: Int, column: Int) -> Bool {
  0 <= row < @rows.size and 0 <= column < @columns.size and @rows[row].has(column)
}

// The number of the source row's columns that the target row lacks.
pub spec fn Grid.missing(self, target: Int, source: Int) -> Int {
  range_list(0, @columns.size).count(column => @has(source, column) and not @has(target, column))
}

// The total of that, over the rows that have an entry in a column.
pub spec fn Grid.missing_across(self, column: Int, source: Int) -> Int {
  range_list(0, @rows.size).sum(row => if @has(row, column) { @missing(row, source) } else { 0 })
}

// The number of places that have an entry now, and had none before.
pub spec fn Grid.created_since(self, before: Grid<T>) -> Int {
  range_list(0, before.rows.size).sum(row => @created_in(before, row))
}

pub spec fn Grid.created_in(self, before: Grid<T>, row: Int) -> Int {
  range_list(0, before.columns.size)
    .count(column => @has(row, column) and not before.has(row, column))
}

// The list has all of a row's entries, once each, and nothing else.
pub spec fn Grid.is_row(self, row: Size, entries: [Entry<T>]) -> Bool {
  row < @row_count()
    and entries.size == @row_size(row)
    and (every entry in entries { entry.row == row and @holds(entry) })
    and (every j in 0..entries.size {
      every i in 0..j { entries[i].column != entries[j].column }
    })
    and every column in 0..@column_count() {
      if @has(row, column) {
        any entry in entries { entry.column == column }
      }
    }
}

pub spec fn Grid.is_column(self, column: Size, entries: [Entry<T>]) -> Bool {
  column < @column_count()
    and entries.size == @column_size(column)
    and (every entry in entries { entry.column == column and @holds(entry) })
    and (every j in 0..entries.size {
      every i in 0..j { entries[i].row != entries[j].row }
    })
    and every row in 0..@row_count() {
      if @has(row, column) {
        any entry in entries { entry.row == row }
      }
    }
}

pub spec fn Grid.holds(self, entry: Entry<T>) -> Bool {
  entry.row < @row_count()
    and entry.column < @column_count()
    and identical(@get(entry.row, entry.column), some(entry.value))
}

// Every other place is as it was, and this one's row and column have grown by `growth`.
pub spec fn Grid.differs_only_at(
  self,
  before: Grid<T>,
  row: Size,
  column: Size,
  growth: Int,
) -> Bool {
  @row_count() == before.row_count()
    and @column_count() == before.column_count()
    and (every r in 0..@row_count() {
      @row_size(r) == before.row_size(r) + if r == row { growth } else { 0 }
    })
    and (every c in 0..@column_count() {
      @column_size(c) == before.column_size(c) + if c == column { growth } else { 0 }
    })
    and every r in 0..@row_count() {
      every c in 0..@column_count() {
        (r == row and c == column) or identical(@get(r, c), before.get(r, c))
      }
    }
}

// Where a line is after lines a and b change places.
pub spec fn swapped(line: Size, a: Size, b: Size) -> Size {
  if line == a { b } else if line == b { a } else { line }
}

spec fn has_swapped_cells<T: Owned + Copy>(
  before: Map<Size, Cell<T>>,
  after: Map<Size, Cell<T>>,
  a: Size,
  b: Size,
) -> Bool {
  after.size == before.size and every column: Size {
    identical(after.get(column), before.get(swapped(column, a, b)))
  }
}

// The first `done` cells are now listed under `row`, and nothing else has changed.
spec fn is_relinked<T: Owned + Copy>(
  cells: Map<Size, Cell<T>>,
  done: Int,
  row: Size,
  before: [List<Size>],
  after: [List<Size>],
) -> Bool {
  after.size == before.size and every column, listed in before {
    after[column].size == listed.size and every slot, was in listed {
      after[column][slot]
        == if cells.position(column) is some(at) and at < done and cells.value_at(at).slot == slot {
          row
        } else {
          was
        }
    }
  }
}

pub spec fn Grid.row_sizes(self) -> [Int] { @rows.map(cells => Int(cells.size)) }
pub spec fn Grid.column_sizes(self) -> [Int] { @columns.map(listed => Int(listed.size)) }

// The prediction holds if entries are only created where a pivot's row and column cross.
pub proof fn fill_is_predicted<T: Owned + Copy>(
  before: Grid<T>,
  after: Grid<T>,
  row: Size,
  column: Size,
) {
  require every r in 0..before.row_count() {
    every c in 0..before.column_count() {
      if after.has(r, c) {
        before.has(r, c) or (before.has(r, column) and before.has(row, c))
      }
    }
  }

  claim after.created_since(before) <= before.missing_across(column, row)
}
