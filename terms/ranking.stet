// The terms that claims about the ranking are written in. None of this is compiled.
part of ranking

pub spec fn magnitude_at<A: Arithmetic>(
  gauge: Gauge<A>,
  grid: Grid<A.Value>,
  row: Int,
  column: Int,
) -> F64 {
  markowitz.magnitude_at(grid, row, column, gauge)
}

// There's an entry at this place, and it's large enough at the gauge's threshold.
pub spec fn is_stable<A: Arithmetic>(
  gauge: Gauge<A>,
  grid: Grid<A.Value>,
  row: Int,
  column: Int,
) -> Bool {
  opaque

  claim if result { grid.has(row, column) }

  grid.has(row, column)
    and markowitz.is_large_enough(grid, row, magnitude_at(gauge, grid, row, column), gauge)
}

pub spec fn is_cheapest_stable<A: Arithmetic>(
  gauge: Gauge<A>,
  grid: Grid<A.Value>,
  pivot: Pivot,
) -> Bool {
  is_stable(gauge, grid, pivot.row, pivot.column)
    and pivot.cost == cost_of(grid, pivot.row, pivot.column)
    and every row: Int {
      every column: Int {
        if is_stable(gauge, grid, row, column) { pivot.cost <= cost_of(grid, row, column) }
      }
    }
}

// Notes of changes

pub spec fn Ranking.has_noted_row(self, row: Int) -> Bool {
  0 <= row < @is_changed.size and @is_changed[row]
}

pub spec fn Ranking.has_noted_column(self, column: Int) -> Bool {
  is_among(@changed_columns, column)
}

spec fn Ranking.lists_noted_rows(self) -> Bool {
  every row: Int { @has_noted_row(row) == is_among(@changed_rows, row) }
}

// It's the same, but that more lines may be noted.
pub spec fn Ranking.has_notes_of(self, before: Ranking) -> Bool {
  identical(@keys, before.keys)
    and identical(@bounds, before.bounds)
    and @assumed == before.assumed
    and @is_changed.size == before.is_changed.size
    and (if before.lists_noted_rows() { @lists_noted_rows() })
    and (every row: Int { @has_noted_row(row) or not before.has_noted_row(row) })
    and every column: Int {
      @has_noted_column(column) or not before.has_noted_column(column)
    }
}

// What the bounds and the keys promise

spec fn covers_lone(bounds: Bounds, size: F64) -> Bool {
  size <= bounds.largest_lone or bounds.largest_lone == F64.infinity()
}

// An entry of this magnitude is allowed for, if its column is at least this long.
spec fn is_within(bounds: Bounds, size: F64, limit: Int) -> Bool {
  if limit == 1 { covers_lone(bounds, size) } else { bounds.shortest <= limit }
}

// The row's bounds and its key allow for the entry at this place, either as a lone one, or as one
// whose column is at least `limit` long.
spec fn allows_for<A: Arithmetic>(
  gauge: Gauge<A>,
  grid: Grid<A.Value>,
  row: Int,
  column: Int,
  bounds: Bounds,
  key: Int,
  limit: Int,
) -> Bool {
  is_tiny_here = not is_stable(gauge, grid, row, column)
  (covers_lone(bounds, magnitude_at(gauge, grid, row, column)) and (is_tiny_here or key <= 0))
    or (bounds.shortest <= limit
      and (is_tiny_here
        or (bounds.shortest_stable <= limit
          and key <= max(cost_for(grid.row_groups.count_of(row), bounds.shortest_stable), 0))))
}

// How long the rows may take a column to be.
spec fn Ranking.limit<T: Owned + Copy>(self, grid: Grid<T>, column: Int) -> Int {
  min(@assumed.get(column) else 0, grid.column_groups.count_of(column))
}

spec fn Ranking.is_tidy<T: Owned + Copy>(self, grid: Grid<T>) -> Bool {
  @bounds.size == grid.row_count()
    and @is_changed.size == grid.row_count()
    and @keys.capacity() >= grid.row_count()
    and @assumed.size == grid.column_count()
    and @lists_noted_rows()
    and (every bounds in @bounds {
      1 <= bounds.shortest <= bounds.shortest_stable and bounds.largest_lone >= no_lone_entry
    })
    and every row: Int {
      @has_noted_row(row) or grid.row_groups.count_of(row) > 0 or @keys.key_of(row) == absent
    }
}

// Every entry is allowed for, apart from what the notes say may have changed. A noted column may be
// shorter than was assumed, a noted row's key is out of date, and where they cross nothing is
// known.
pub spec fn Ranking.is_sound<A: Arithmetic>(self, gauge: Gauge<A>, grid: Grid<A.Value>) -> Bool {
  opaque

  @is_tidy(grid) and every row, bounds in @bounds {
    every column, assumed in @assumed {
      limit = if @has_noted_column(column) { Int(assumed) } else { @limit(grid, column) }
      not grid.has(row, column)
        or if @has_noted_row(row) {
          @has_noted_column(column)
            or bounds.shortest <= limit
            or covers_lone(bounds, magnitude_at(gauge, grid, row, column))
        } else {
          allows_for(gauge, grid, row, column, bounds, @keys.key_of(row), limit)
        }
    }
  }
}
