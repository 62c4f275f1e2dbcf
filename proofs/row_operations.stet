// The terms and lemmas for the proofs in row_operations.stet.
part of grid

// While the block is closed, the lists are all there is.
proof fn Grid.lists_have_all(self) {
  require @is_linked(), @block.is_closed()
  claim every row: Int {
    every column: Int {
      identical(@at(row, column), listed_at(@rows, row, column))
        and @has(row, column) == is_listed(@columns, column, row)
    }
  }

  claim every row, line in @rows { line.is_sound() and @row_total(row) == line.cells.size }
  claim every column, line in @columns {
    line.is_sound() and @column_total(column) == line.cells.size
  }

  @totals_add_up()
}

proof fn block_has_no_zero<A: Arithmetic>(arithmetic: A, grid: Grid<A.Value>) {
  require has_no_zero(arithmetic, grid)
  claim block.has_no_zero(arithmetic, grid.block)
}

proof fn Grid.block_has_pivot_lines(self, row: Size, column: Size) {
  require @is_sound(), @has_dense_pivot(row, column)
  claim every c: Int { identical(@at(row, c), @block.at(row, c)) }
  claim every r: Int { identical(@at(r, column), @block.at(r, column)) }
}

proof fn Grid.counts_follow_added_row(self, before: Grid<T>, target: Size, source: Size) {
  require before.is_sound(),
    before.is_active_row(target),
    @has_size_of(before),
    @block.has_slots_of(before.block)
  require every r: Int {
    every c: Int {
      @has(r, c) == before.has(r, c) or (r == target and before.has(source, c))
    }
  }

  require @row_groups.counts == before.row_groups.counts.with_item_at(target, @row_total(target))
  require @column_groups.counts.size == @columns.size
  require every c, count in @column_groups.counts {
    count == before.column_groups.counts[c] + Int(@has(target, c)) - Int(before.has(target, c))
  }

  claim @is_counted() and @has_shape_of(before)

  before.entries_are_counted()
  prove before.is_counted()
  prove every r in 0..@rows.size { r == target or @row_total(r) == before.row_total(r) }
  prove every c in 0..@columns.size {
    @column_total(c) == before.column_total(c) + Int(@has(target, c)) - Int(before.has(target, c))
  } by {
    count_differs_at(range_list(0, @rows.size), target, r => @has(r, c), r => before.has(r, c))
  }
}

// It's enough to have regrouped the lines that cross the pivot's.
proof fn counts_follow_elimination<A: Field>(
  arithmetic: A,
  before: Grid<A.Value>,
  after: Grid<A.Value>,
  pivot: Entry<A.Value>,
) {
  require before.is_sound(),
    before.holds(pivot),
    after.has_size_of(before),
    has_remainders(arithmetic, before, after, pivot)
  require after.row_groups.counts.size == after.rows.size,
    after.column_groups.counts.size == after.columns.size
  require every r, count in after.row_groups.counts {
    if r == pivot.row {
      count == retired
    } else {
      (before.is_active_row(r) and count == after.row_total(r))
        or (not before.has(r, pivot.column) and count == before.row_groups.counts[r])
    }
  }

  require every c, count in after.column_groups.counts {
    if c == pivot.column {
      count == retired
    } else {
      (before.is_active_column(c) and count == after.column_total(c))
        or (not before.has(pivot.row, c) and count == before.column_groups.counts[c])
    }
  }

  require every r: Int {
    if after.block.rows.has(r) { before.block.rows.has(r) and r != pivot.row }
  }

  require every c: Int {
    if after.block.columns.has(c) { before.block.columns.has(c) and c != pivot.column }
  }

  claim after.is_counted() and after.has_retired(before, pivot.row, pivot.column)

  prove before.is_counted()
  prove after.row_total(pivot.row) == 0 and after.column_total(pivot.column) == 0
  prove every r in 0..after.rows.size {
    r == pivot.row or before.has(r, pivot.column) or after.row_total(r) == before.row_total(r)
  }

  prove every c in 0..after.columns.size {
    c == pivot.column or before.has(pivot.row, c) or after.column_total(c) == before.column_total(c)
  }
}

// Invariants of the loops

// The rows in the first slots have grown by their outcomes.
spec fn have_grown<T: Owned + Copy>(
  groups: Groups,
  before: Groups,
  rows: Slots,
  outcomes: [Outcome<T>],
) -> Bool {
  groups.counts.size == before.counts.size and every row, count in before.counts {
    groups.counts[row]
      == count
        + if 0 <= rows.slot(row) < outcomes.size { outcomes[rows.slot(row)].growth() } else { 0 }
  }
}

// There's one entry for each of those rows that was a target.
spec fn are_entries_for<T: Owned + Copy>(
  entries: [Entry<T>],
  rows: Slots,
  outcomes: [Outcome<T>],
  column: Size,
) -> Bool {
  has_distinct_rows(entries)
    and (every entry in entries {
      slot = rows.slot(entry.row)
      entry.column == column
        and 0 <= slot < outcomes.size
        and outcomes[slot].is_target
        and identical(entry.value, outcomes[slot].multiplier)
    })
    and every slot, outcome in outcomes {
      if outcome.is_target {
        any entry in entries { entry.row == rows.line(slot) }
      }
    }
}

spec fn have_changed<T: Owned + Copy>(
  groups: Groups,
  before: Groups,
  columns: [Line<()>],
  dense: Block<T>,
  changes: List<Int>?,
  slots: Int,
) -> Bool {
  groups.counts.size == before.counts.size and every column, count in before.counts {
    if not (0 <= dense.columns.slot(column) < slots) {
      groups.counts[column] == count
    } else if changes is some(by_slot) {
      by_slot.get(dense.columns.slot(column)) == groups.counts[column] - count
    } else {
      column < columns.size and groups.counts[column] == columns[column].cells.size + dense.height()
    }
  }
}

spec fn are_regrouped<T: Owned + Copy>(
  groups: Groups,
  before: Groups,
  columns: [Line<()>],
  crossing: Line<T>,
  cells: Int,
) -> Bool {
  groups.counts.size == before.counts.size and every column, count in groups.counts {
    if 0 <= position_in(crossing.cells, column) < cells {
      column < columns.size and count == columns[column].cells.size
    } else {
      count == before.counts[column]
    }
  }
}

// The matches are known among the first cells of both rows, and the rest are 0.
spec fn are_matches<T: Owned + Copy>(
  matches: [Size],
  target: Line<T>,
  target_cells: Int,
  source: Line<T>,
  source_cells: Int,
) -> Bool {
  every place in 1..matches.size {
    found = position_in(target.cells, source.number_at(place - 1))
    matches[place] == if place <= source_cells and found < target_cells { found + 1 } else { 0 }
  }
}

// The source's columns list the target's row just where it has an entry. Nothing else has changed.
spec fn are_relisted<T: Owned + Copy>(
  columns: [Line<()>],
  before: [Line<()>],
  source: Line<T>,
  target: Line<T>,
  row: Size,
) -> Bool {
  columns.size == before.size and are_sound(columns) and every column, line in columns {
    every r: Int {
      line.has(r)
        == if r == row and source.has(column) { target.has(column) } else { before[column].has(r) }
    }
  }
}

// The source is the pivot's row without the pivot, and the targets are its column.
spec fn is_ready_to_clear<T: Owned + Copy>(
  before: Grid<T>,
  pivot: Entry<T>,
  source: Line<T>,
  targets: Line<()>,
) -> Bool {
  source.is_sound()
    and targets.is_sound()
    and (every c: Int {
      identical(source.at(c), if c == pivot.column { none } else { before.at(pivot.row, c) })
    })
    and (every c: Int { not source.has(c) or c < before.columns.size })
    and every r: Int { targets.has(r) == before.has(r, pivot.column) }
}

// The first targets have lost their multiples of the source, and are regrouped.
spec fn are_rows_cleared<A: Field>(
  arithmetic: A,
  before: Grid<A.Value>,
  pivot: Entry<A.Value>,
  source: Line<A.Value>,
  targets: Line<()>,
  done: Int,
  rows: [Line<A.Value>],
  counts: [Count],
) -> Bool {
  rows.size == before.rows.size
    and counts.size == rows.size
    and before.row_groups.counts.size == rows.size
    and are_sound(rows)
    and every r, line in rows {
      if r == pivot.row {
        line.cells.is_empty()
      } else if 0 <= position_in(targets.cells, r) < done {
        counts[r] == line.cells.size and every c: Int {
          identical(
            line.at(c),
            if c == pivot.column {
              none
            } else {
              eliminated(
                arithmetic,
                pivot.value,
                before.at(r, c),
                before.at(r, pivot.column),
                source.at(c),
              )
            },
          )
        }
      } else {
        counts[r] == before.row_groups.counts[r] and identical(line, before.rows[r])
      }
    }
}

// The columns agree with the rows, but for the pivot's, which is empty.
spec fn are_columns_cleared<T: Owned + Copy>(
  before: Grid<T>,
  cleared: Size,
  rows: [Line<T>],
  columns: [Line<()>],
) -> Bool {
  columns.size == before.columns.size and are_sound(columns) and every r: Int {
    every c: Int {
      is_listed(columns, c, r) == (c != cleared and is_listed(rows, r, c))
    }
  }
}

spec fn has_multipliers<A: Field>(
  arithmetic: A,
  before: Grid<A.Value>,
  pivot: Entry<A.Value>,
  targets: Line<()>,
  done: Int,
  entries: [Entry<A.Value>],
) -> Bool {
  has_distinct_rows(entries)
    and (every entry in entries {
      is_multiplier(arithmetic, before, pivot, entry)
        and position_in(targets.cells, entry.row) < done
    })
    and every row: Int {
      if 0 <= position_in(targets.cells, row) < done and row != pivot.row {
        any entry in entries { entry.row == row }
      }
    }
}
