// Lemmas about the entries that adding rows can create.
part of grid

// The columns that two rows share can be counted along either one.
proof fn Grid.shared_is_counted(self, read_row: Int, other: Int, visited: [Size]) {
  spec shared = visited.count(column => @has(other, column))

  require @is_sound(), @are_columns_of(read_row, visited)

  claim @missing(other, read_row) == @row_total(read_row) - shared
  claim @missing(read_row, other) == @row_total(other) - shared

  @entries_are_counted()
  prove every column in visited { is_among(visited, column) }
  count_over_range(visited, @columns.size, column => @has(other, column))
  count_adds(
    @columns.size,
    c => @has(read_row, c),
    c => is_among(visited, c) and @has(other, c),
    c => @has(read_row, c) and not @has(other, c),
  )
  count_adds(
    @columns.size,
    c => @has(other, c),
    c => is_among(visited, c) and @has(other, c),
    c => @has(other, c) and not @has(read_row, c),
  )
}

proof fn Grid.missing_in_block(self, target: Size, source: Size) {
  require @is_sound(), @has_dense_rows(target, source)
  claim @missing(target, source) == @block.missing(target, source)

  prove every c: Int {
    (@has(source, c) and not @has(target, c))
      == (@block.has_entry(source, c) and not @block.has_entry(target, c))
  }

  count_ends_early(
    @block.columns.numbers.size,
    @columns.size,
    c => @block.has_entry(source, c) and not @block.has_entry(target, c),
  )
  unfold @block.missing(target, source)
}

proof fn Grid.missing_across_block(self, column: Size, source: Size) {
  require @is_sound(), @has_dense_pivot(source, column)
  claim @missing_across(column, source)
    == range_list(0, @block.rows.numbers.size).sum(row => @block.missing_below(row, column, source))

  prove @is_linked()
  prove every row in 0..@rows.size {
    @block.missing_below(row, column, source)
      == if @has(row, column) { @missing(row, source) } else { 0 }
  } by {
    if @has(row, column) { @missing_in_block(row, source) }
  }
}

proof fn Grid.missing_over_targets(self, column: Size, source: Size, targets: [Cell<()>]) {
  spec rows = targets.map(cell => cell.number)

  require @is_sound()
  require every j in 0..targets.size {
    every i in 0..j { targets[i].number != targets[j].number }
  }

  require every row: Int {
    @has(row, column) == any cell in targets { cell.number == row }
  }

  claim targets.sum(cell => @missing(cell.number, source)) == @missing_across(column, source)

  @entries_are_counted()
  prove every row: Int { is_among(rows, row) == @has(row, column) }
  prove every row in rows { is_among(rows, row) }
  sum_over_range(rows, @rows.size, row => @missing(row, source))
}

// The prediction holds if entries are only created in the target, where the source has one.
pub proof fn added_row_is_predicted<T: Owned + Copy>(
  before: Grid<T>,
  after: Grid<T>,
  target: Size,
  source: Size,
) {
  require target < before.row_count()
  require every r: Int {
    every c: Int {
      if after.has(r, c) { before.has(r, c) or (r == target and before.has(source, c)) }
    }
  }

  claim after.created_since(before) <= before.missing(target, source)

  sum_differs_at(range_list(0, before.rows.size), target, r => after.created_in(before, r), _ => 0)
}

// The prediction holds if entries are only created where a pivot's row and column cross.
pub proof fn elimination_is_predicted<T: Owned + Copy>(
  before: Grid<T>,
  after: Grid<T>,
  row: Size,
  column: Size,
) {
  require every r: Int {
    every c: Int {
      if after.has(r, c) {
        before.has(r, c) or (before.has(r, column) and before.has(row, c))
      }
    }
  }

  claim after.created_since(before) <= before.missing_across(column, row)
}
