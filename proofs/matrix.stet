// Lemmas that put what the searches find in the matrix's own terms.
part of elimination

proof fn Matrix.costs_are_known(self) {
  claim every row: Int {
    every column: Int {
      if @grid.has(row, column) {
        0 <= row < @row_count()
          and 0 <= column < @column_count()
          and @cost(row, column) == markowitz.cost_of(@grid, row, column)
      }
    }
  } by {
    @grid.entries_are_counted()
  }
}

proof fn Matrix.stable_is_large_enough<A: Measured>(self, threshold: Threshold) {
  claim every row: Int {
    every column: Int {
      @is_stable(row, column, threshold)
        == (@at(row, column) is some(value)
          and markowitz.is_large_enough(
            @grid,
            row,
            magnitude_of(@arithmetic, value),
            @gauge_at(threshold),
          ))
    }
  }
}

// What's stable at a higher threshold is stable at the matrix's own.
proof fn Matrix.stable_is_stable_for_forecast<A: Measured>(self, threshold: Threshold) {
  require @is_measured == true

  claim every row: Int {
    every column: Int {
      (if threshold >= @threshold and @is_stable(row, column, threshold) {
        ranking.is_stable(@gauge(), @grid, row, column)
      })
        and if threshold == @threshold and ranking.is_stable(@gauge(), @grid, row, column) {
          @is_stable(row, column, threshold)
        }
    }
  } by {
    unfold ranking.is_stable(@gauge(), @grid, row, column)
    size = ranking.magnitude_at(@gauge(), @grid, row, column)
    prove every c: Int {
      other = ranking.magnitude_at(@gauge(), @grid, row, c)
      if threshold >= @threshold and size < @threshold * other { size < threshold * other }
    } by {
      tiny_at_higher_threshold(
        size,
        ranking.magnitude_at(@gauge(), @grid, row, c),
        @threshold,
        threshold,
      )
    }

    prove @is_stable(row, column, threshold)
      == (@grid.has(row, column) and every c: Int {
        not (size < threshold * ranking.magnitude_at(@gauge(), @grid, row, c))
      })
  }
}

proof fn tiny_at_higher_threshold(size: F64, other: F64, lower: Threshold, higher: Threshold) {
  claim if higher >= lower and not (other < 0.0) and size < lower * other { size < higher * other }
}

proof fn Matrix.each_row_has_a_stable_entry<A: Measured>(self, threshold: Threshold) {
  claim every row: Int {
    every column: Int {
      if @grid.has(row, column) {
        @is_stable(row, @largest_column(row, @column_count()), threshold)
      }
    }
  } by {
    @grid.entries_are_counted()
  }
}

// Among a row's first columns, that of its largest entry or of a NaN. It's -1 if they have none.
spec fn Matrix.largest_column<A: Measured>(self, row: Int, end: Int) -> Int {
  claim every column in 0..end {
    if @at(row, column) is some(other) {
      @at(row, result) is some(value)
        and not (magnitude_of(@arithmetic, value) < magnitude_of(@arithmetic, other))
    }
  }

  if end <= 0 { return -1 }
  earlier = @largest_column(row, end - 1)
  last = @at(row, end - 1) else return earlier
  best = @at(row, earlier) else return end - 1
  if magnitude_of(@arithmetic, best) < magnitude_of(@arithmetic, last) { end - 1 } else { earlier }
}
