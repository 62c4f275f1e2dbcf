// An editable sparse matrix for Gaussian elimination, over an arithmetic that its user passes in.
//
// Rows and columns are numbered from 0. As with a List, a number that's out of range is the
// caller's mistake, and panics. So does writing to a row or a column that has been retired.

pub module

part factors, reuse, terms/factors, terms/matrix, proofs/matrix

import ./arithmetic { Arithmetic, Field, Measured, Solvable }
import ./equations { Equations }
import ./forecast { Forecast }
import ./block { swapped }
import ./gauges { Gauge, magnitude_of, refuse_negative_magnitude }
import ./grid { Grid }
import ./markowitz
import ./ranking
import ./triangles { Form, Triangles, entries_in }
import ./terms/sums {
  counts_as_zero, has_true_inverse, negation_of, plus, product_of, ratio_of, unless_zero,
}
import ./terms/visits { are_distinct }

// A nonzero value with its place: `{ row: Size, column: Size, value: T }`.
pub type Entry<T: Owned + Copy> = grid.Entry<T>

// An entry to eliminate with: `{ row: Size, column: Size, cost: Int }`. Its cost is the number of
// other entries in its row times the number of other entries in its column.
pub type Pivot = markowitz.Pivot

// What one elimination took out of the matrix, which is a row of U and a column of L.
pub data Step<T: Owned + Copy> {
  pivot: Entry<T>,

  // The other entries of the pivot's row.
  others: List<Entry<T>>,

  // For each other row in the pivot's column, the multiple of the pivot's row that it lost.
  multipliers: List<Entry<T>>,
}

// How large a stable pivot has to be, as a share of the largest entry in its row. It's from 0 to 1.
pub type Threshold = gauges.Threshold

const usual_threshold = 0.1

pub type Matrix<A: Arithmetic> {
  pub readonly arithmetic: A,

  // The threshold of a stable pivot, where a call names no other.
  pub readonly threshold: Threshold = usual_threshold,
  grid: Grid<A.Value>,
  forecast: Forecast,

  // Whether the forecast measures values, and passes over the tiny ones. It's none until the next
  // look ahead decides.
  is_measured: Bool? = none,
}
  // Rows and columns agree, and each is grouped under its real size, or else is retired and empty.
  claim @grid.is_sound()
  // No zero is ever stored.
  claim grid.has_no_zero(@arithmetic, @grid)
  // The pivot that's kept from the last elimination is never out of date.
  claim @forecast.is_sound(@gauge(), @grid)

// Makes a matrix of zeros.
pub fn Matrix.new(row_count: Size, column_count: Size, take arithmetic: A) -> Matrix<A> {
  tested claim never panics
  claim terminates
  claim result.row_count() == row_count and result.column_count() == column_count
  claim result.threshold == 0.1
  claim every row in 0..row_count { result.is_active_row(row) and result.row_size(row) == 0 }
  claim every column in 0..column_count { result.is_active_column(column) }
  claim every row in 0..row_count {
    every column in 0..column_count { result.at(row, column) is none }
  }

  Matrix { arithmetic, grid: Grid.new(row_count, column_count), forecast: Forecast.new() }
}

// Reading

pub fn Matrix.row_count(self) -> Size { @grid.row_count() }
pub fn Matrix.column_count(self) -> Size { @grid.column_count() }

pub fn Matrix.entry_count(self) -> Size {
  claim never panics
  claim result == range_list(0, @row_count()).sum(row => @entries_in_row(row))

  @grid.size()
}

// The number of entries in a row.
pub fn Matrix.row_size(self, row: Size) -> Size {
  require row < @row_count()
  claim never panics
  claim result == @entries_in_row(row)

  @grid.row_size(row)
}

pub fn Matrix.column_size(self, column: Size) -> Size {
  require column < @column_count()
  claim never panics
  claim result == @entries_in_column(column)

  @grid.column_size(column)
}

// Returns none where the matrix is zero.
pub fn Matrix.get(self, row: Size, column: Size) -> read A.Value? {
  require row < @row_count(), column < @column_count()
  claim never panics
  claim terminates
  claim identical(result, @at(row, column))

  @grid.get(row, column)
}

pub fn Matrix.has(self, row: Size, column: Size) -> Bool {
  require row < @row_count(), column < @column_count()
  claim never panics
  claim terminates
  claim result == (@at(row, column) is not none)

  @get(row, column) is not none
}

// Returns a copy of a row's entries, in no particular order.
pub fn Matrix.row(self, row: Size) -> List<Entry<A.Value>> {
  require row < @row_count()
  claim never panics
  claim terminates
  claim @grid.is_row(row, result)

  @grid.row(row)
}

// Returns a copy of a column's entries, in no particular order.
pub fn Matrix.column(self, column: Size) -> List<Entry<A.Value>> {
  require column < @column_count()
  claim never panics
  claim terminates
  claim @grid.is_column(column, result)

  @grid.column(column)
}

// Whether `passes(column, value)` is true of an entry in a row. It copies nothing.
pub fn Matrix.any_in_row(self, row: Size, passes: fn(Size, A.Value) -> Bool) -> Bool {
  require row < @row_count()
  claim never panics
  claim terminates
  claim result == any column in 0..@column_count() {
    @at(row, column) is some(value) and passes(column, value)
  }

  @grid.any_in_row(row, passes)
}

// Groups

// The rows that have exactly this many entries and aren't retired, in no particular order.
pub fn Matrix.rows_of_size(self, size: Size) -> [Size] {
  claim never panics
  claim every row: Size {
    result.has(row) == (@is_active_row(row) and @entries_in_row(row) == size)
  }

  claim are_distinct(result)

  proof @grid.sizes_are_totals()
  @grid.row_groups.with_count(size)
}

pub fn Matrix.columns_of_size(self, size: Size) -> [Size] {
  claim never panics
  claim every column: Size {
    result.has(column) == (@is_active_column(column) and @entries_in_column(column) == size)
  }

  claim are_distinct(result)

  proof @grid.sizes_are_totals()
  @grid.column_groups.with_count(size)
}

// The rows that aren't retired, from the emptiest to the fullest.
pub fn Matrix.active_rows(self) -> [Size] {
  claim never panics
  claim every row: Size { result.has(row) == @is_active_row(row) }
  claim every j in 0..result.size {
    every i in 0..j {
      result[i] != result[j] and @entries_in_row(result[i]) <= @entries_in_row(result[j])
    }
  }

  @grid.row_groups.active()
}

pub fn Matrix.active_columns(self) -> [Size] {
  claim never panics
  claim every column: Size { result.has(column) == @is_active_column(column) }
  claim every j in 0..result.size {
    every i in 0..j {
      result[i] != result[j] and @entries_in_column(result[i]) <= @entries_in_column(result[j])
    }
  }

  proof @grid.sizes_are_totals()
  @grid.column_groups.active()
}

// Whether the matrix has this row, and it isn't retired.
pub fn Matrix.is_active_row(self, row: Size) -> Bool {
  claim never panics
  claim result == @grid.is_active_row(row)
  claim if not result { @entries_in_row(row) == 0 }

  proof @grid.entries_are_counted()
  row < @row_count() and not @grid.row_groups.is_retired(row)
}

pub fn Matrix.is_active_column(self, column: Size) -> Bool {
  claim never panics
  claim result == @grid.is_active_column(column)
  claim if not result { @entries_in_column(column) == 0 }

  proof @grid.entries_are_counted()
  column < @column_count() and not @grid.column_groups.is_retired(column)
}

// Editing one entry

// Stores a value, or removes the entry if the value is zero.
pub fn Matrix.set(edit self, row: Size, column: Size, take value: A.Value) {
  require @is_active_row(row), @is_active_column(column)
  tested claim never panics
  claim terminates
  claim identical(@at(row, column), unless_zero(@arithmetic, old value))
  claim @differs_only_at(old self, row, column)

  @forecast.note_entry(@grid, row, column)
  @grid.set(row, column, if @arithmetic.is_zero(value) { none } else { value })
  proof @forecast.follows_edit(old @forecast, @gauge(), old @grid, @grid)
}

// Adds an amount to what's there, as when a matrix is assembled from overlapping parts.
pub fn Matrix.add(edit self, row: Size, column: Size, take amount: A.Value) {
  require @is_active_row(row), @is_active_column(column)
  tested claim never panics
  claim terminates
  claim identical(@at(row, column), plus(@arithmetic, (old self).at(row, column), old amount))
  claim @differs_only_at(old self, row, column)

  @forecast.note_entry(@grid, row, column)
  @grid.update(row, column, held => {
    sum = if held is some(value) { @arithmetic.add(value, amount) } else { amount }
    if @arithmetic.is_zero(sum) { none } else { sum }
  })

  proof @forecast.follows_edit(old @forecast, @gauge(), old @grid, @grid)
}

// Makes one place zero.
pub fn Matrix.remove(edit self, row: Size, column: Size) {
  require row < @row_count(), column < @column_count()
  tested claim never panics
  claim terminates
  claim @at(row, column) is none
  claim @differs_only_at(old self, row, column)

  @forecast.note_entry(@grid, row, column)
  @grid.set(row, column, none)
  proof @forecast.follows_edit(old @forecast, @gauge(), old @grid, @grid)
}

// Row operations

// Adds `factor` times the source row to the target row.
pub fn Matrix.add_row(edit self, target: Size, source: Size, factor: A.Value) {
  require @is_active_row(target), @is_active_row(source), target != source
  tested claim never panics
  claim @has_shape_of(old self)
  claim every row in 0..@row_count() {
    every column in 0..@column_count() {
      if row == target and (old self).at(source, column) is some(value) {
        identical(
          @at(row, column),
          plus(@arithmetic, (old self).at(row, column), product_of(@arithmetic, factor, value)),
        )
      } else {
        identical(@at(row, column), (old self).at(row, column))
      }
    }
  }

  // The prediction is never an underestimate.
  claim if (old self).predict_growth(target, source) returns predicted {
    @grid.created_since(old @grid) <= predicted
  }

  grid.add_row(@arithmetic, edit @grid, target, source, factor)
  proof grid.added_row_is_predicted(old @grid, @grid, target, source)
  @forecast.note_added_row(@grid, target, source)
  proof @forecast.follows_edit(old @forecast, @gauge(), old @grid, @grid)
}

// The most entries that adding any multiple of the source row to the target row can create.
pub fn Matrix.predict_growth(self, target: Size, source: Size) -> Size {
  require target < @row_count(), source < @row_count()
  tested claim never panics
  claim terminates
  claim result == @grid.missing(target, source)

  @grid.count_missing(target, source)
}

// Replaces each value in a row with `factor` times that value.
pub fn Matrix.scale_row(edit self, row: Size, factor: A.Value) {
  require @is_active_row(row)
  tested claim never panics
  claim terminates
  claim @has_shape_of(old self)
  claim every r in 0..@row_count() {
    every c in 0..@column_count() {
      if r == row and (old self).at(r, c) is some(value) {
        identical(@at(r, c), unless_zero(@arithmetic, product_of(@arithmetic, factor, value)))
      } else {
        identical(@at(r, c), (old self).at(r, c))
      }
    }
  }

  entries = @row(row)
  proof @grid.entries_are_counted()
  for done, entry in entries {
    invariant @has_shape_of(old self)
    invariant every r in 0..@row_count() {
      every c in 0..@column_count() {
        if r == row
            and (old self).at(r, c) is some(value)
            and any at in 0..done { entries[at].column == c } {
          identical(@at(r, c), unless_zero(@arithmetic, product_of(@arithmetic, factor, value)))
        } else {
          identical(@at(r, c), (old self).at(r, c))
        }
      }
    }

    @set(row, entry.column, @arithmetic.multiply(factor, entry.value))
  }
}

// Swaps

// Exchanges two rows. If one was retired, it's still retired under its new number.
pub fn Matrix.swap_rows(edit self, a: Size, b: Size) {
  require a < @row_count(), b < @row_count()
  tested claim never panics
  claim terminates
  claim @has_size_of(old self)
  claim every column in 0..@column_count() {
    @is_active_column(column) == (old self).is_active_column(column)
  }

  claim every row in 0..@row_count() {
    @is_active_row(row) == (old self).is_active_row(swapped(row, a, b))
  }

  claim every row in 0..@row_count() {
    every column in 0..@column_count() {
      identical(@at(row, column), (old self).at(swapped(row, a, b), column))
    }
  }

  @grid.swap_rows(a, b)
  @forecast.note_swapped_rows(@grid, a, b)
  proof @forecast.pivot_follows_swaps(old @forecast, @gauge(), old @grid, @grid, (a, b), (0, 0))
  proof @forecast.follows_edit(old @forecast, @gauge(), old @grid, @grid)
}

pub fn Matrix.swap_columns(edit self, a: Size, b: Size) {
  require a < @column_count(), b < @column_count()
  tested claim never panics
  claim terminates
  claim @has_size_of(old self)
  claim every row in 0..@row_count() { @is_active_row(row) == (old self).is_active_row(row) }
  claim every column in 0..@column_count() {
    @is_active_column(column) == (old self).is_active_column(swapped(column, a, b))
  }

  claim every row in 0..@row_count() {
    every column in 0..@column_count() {
      identical(@at(row, column), (old self).at(row, swapped(column, a, b)))
    }
  }

  @grid.swap_columns(a, b)
  @forecast.note_swapped_columns(@grid, a, b)
  proof @forecast.pivot_follows_swaps(old @forecast, @gauge(), old @grid, @grid, (0, 0), (a, b))
  proof @forecast.follows_edit(old @forecast, @gauge(), old @grid, @grid)
}

// Retiring

// Takes a finished row's entries out of the matrix, and returns them. The row keeps its number, but
// from now on it's empty and in no group.
pub fn Matrix.retire_row(edit self, row: Size) -> List<Entry<A.Value>> {
  require row < @row_count()
  tested claim never panics except [refuse_negative_magnitude]
  claim (old @grid).is_row(row, result)
  claim @has_retired(old self, row, none)
  claim every r in 0..@row_count() {
    every c in 0..@column_count() {
      identical(@at(r, c), if r == row { none } else { (old self).at(r, c) })
    }
  }

  entries = @grid.retire_row(row)
  if entries.is_empty() and @forecast.pivot is not none {
    proof @forecast.follows_no_change(@gauge(), old @grid, @grid)
    return entries
  }

  @forecast.note_retired_row(@grid, row, entries)
  proof @forecast.follows_edit(old @forecast, @gauge(), old @grid, @grid)
  @look_ahead()
  entries
}

pub fn Matrix.retire_column(edit self, column: Size) -> List<Entry<A.Value>> {
  require column < @column_count()
  tested claim never panics except [refuse_negative_magnitude]
  claim (old @grid).is_column(column, result)
  claim @has_retired(old self, none, column)
  claim every r in 0..@row_count() {
    every c in 0..@column_count() {
      identical(@at(r, c), if c == column { none } else { (old self).at(r, c) })
    }
  }

  entries = @grid.retire_column(column)
  if entries.is_empty() and @forecast.pivot is not none {
    proof @forecast.follows_no_change(@gauge(), old @grid, @grid)
    return entries
  }

  @forecast.note_retired_column(@grid, column, entries)
  proof @forecast.follows_edit(old @forecast, @gauge(), old @grid, @grid)
  @look_ahead()
  entries
}

// Pivots

// Tells the matrix which threshold to use from now on, even in the middle of a solve. Suggestions
// are quickest at this one.
pub fn Matrix.set_threshold(edit self, threshold: Threshold) {
  claim never panics
  claim terminates
  claim @threshold == threshold
  claim identical(@arithmetic, old @arithmetic) and identical(@grid, old @grid)

  if threshold == @threshold { return }
  (@threshold, @is_measured) = (threshold, none)
  @forecast.note_new_gauge()
}

// Gets the next pivot ready, if an elimination has just ended.
inline fn Matrix.look_ahead(edit self) {
  if @is_measured is none and @grid.row_groups.nonempty().first() is some(row) {
    @is_measured = @grid.any_in_row(row, (_, value) => @is_worth_measuring(value))
    @forecast.note_new_gauge()
  }

  is_measured = @is_measured == true
  @forecast.update(
    Gauge { arithmetic: @arithmetic, threshold: @threshold, is_measured },
    edit @grid,
  )
}

// Measuring slows `suggest_pivot` down, so it waits for a sign that stable pivots are wanted.
fn Matrix.is_worth_measuring(self, value: A.Value) -> Bool {
  @arithmetic.known_magnitude(value) is not none
    or (@threshold != usual_threshold and @arithmetic.magnitude_if_any(value) is not none)
}

// Returns an entry with the lowest cost among those for which `accepts(row, column, value)` is
// true, or none if there are no such entries. It may ask about an entry twice, or not at all.
pub fn Matrix.suggest_pivot(self, accepts: fn(Size, Size, A.Value) -> Bool) -> Pivot? {
  tested claim never panics
  claim terminates
  claim if result is some(pivot) {
    @at(pivot.row, pivot.column) is some(value)
      and accepts(pivot.row, pivot.column, value)
      and pivot.cost == @cost(pivot.row, pivot.column)
  }

  claim every row in 0..@row_count() {
    every column in 0..@column_count() {
      if @at(row, column) is some(value) and accepts(row, column, value) {
        result is some(pivot) and pivot.cost <= @cost(row, column)
      }
    }
  }

  proof @costs_are_known()

  // Unless the forecast passed over tiny entries, nothing is cheaper than its pivot.
  if @forecast.pivot is some(pivot)
      and (@threshold == 0.0 or @is_measured != true)
      and @get(pivot.row, pivot.column) is some(value)
      and accepts(pivot.row, pivot.column, value) {
    proof ranking.all_are_stable(@gauge(), @grid)
    return pivot
  }

  var work = 0
  gauge = Gauge { arithmetic: @arithmetic, threshold: 0.0, is_measured: false }
  markowitz.cheapest(@grid, none, edit work, gauge, accepts)
}

// Suggests the cheapest pivot that isn't tiny beside the rest of its row, since a tiny one
// magnifies rounding errors. A higher threshold is more accurate, and a lower one creates fewer
// entries. With none, it uses the matrix's own.
pub fn Matrix.suggest_stable_pivot<A: Measured>(self, threshold: Threshold? = none) -> Pivot? {
  spec applied = threshold else @threshold

  tested claim never panics except [refuse_negative_magnitude]
  claim terminates
  claim if result is some(pivot) {
    @is_stable(pivot.row, pivot.column, applied) and pivot.cost == @cost(pivot.row, pivot.column)
  }

  claim every row in 0..@row_count() {
    every column in 0..@column_count() {
      if @is_stable(row, column, applied) {
        result is some(pivot) and pivot.cost <= @cost(row, column)
      }
    }
  }

  // A solver isn't left with entries and no pivot.
  claim every row in 0..@row_count() {
    every column in 0..@column_count() {
      if @at(row, column) is not none { result is not none }
    }
  }

  wanted = threshold else @threshold
  proof @costs_are_known()
  proof @stable_is_large_enough(wanted)
  proof @each_row_has_a_stable_entry(wanted)

  if @forecast.pivot is some(pivot) and @is_cheapest_stable(pivot, wanted) { return pivot }
  var work = 0
  found = markowitz.cheapest(@grid, none, edit work, @gauge_at(wanted), (_, _, _) => true)
  prove every row: Int {
    if @is_stable(row, @largest_column(row, @column_count()), wanted) { found is not none }
  }

  found
}

inline fn Matrix.gauge_at(self, threshold: Threshold) -> Gauge<A> {
  Gauge { arithmetic: @arithmetic, threshold, is_measured: true }
}

// Whether the forecast's pivot is stable, and it passed over no entry that is.
fn Matrix.is_cheapest_stable<A: Measured>(self, pivot: Pivot, threshold: Threshold) -> Bool {
  spec is_ready = @forecast.pivot == pivot

  claim if is_ready and result {
    @is_stable(pivot.row, pivot.column, threshold) and every row: Int {
      every column: Int {
        if @is_stable(row, column, threshold) { ranking.is_stable(@gauge(), @grid, row, column) }
      }
    }
  }

  value = @get(pivot.row, pivot.column) else panic("a pivot is an entry")
  is_measured = @is_measured == true
  proof if is_ready {
    @stable_is_large_enough(threshold)
    if is_measured { @stable_is_stable_for_forecast(threshold) }
  }

  if is_measured and threshold <= @threshold { return threshold == @threshold }
  gauge = @gauge_at(threshold)
  (largest, _) = markowitz.largest_in_row(@grid, pivot.row, gauge)
  size = gauge.magnitude(value)
  proof if threshold > 0.0 {
    markowitz.largest_decides(@grid, pivot.row, largest, size, gauge)
  }

  not markowitz.is_tiny(size, threshold, largest)
}

// The most entries that eliminating with this entry can create. It's often far below the cost.
pub fn Matrix.predict_pivot_growth(self, row: Size, column: Size) -> Int {
  require row < @row_count(), column < @column_count()
  tested claim never panics except [refuse_zero_pivot]
  claim terminates
  claim result == @grid.missing_across(column, row)

  if not @has(row, column) { refuse_zero_pivot() }
  @grid.count_missing_across(column, row)
}

// Subtracts the multiple of this entry's row that clears its column from each other row, and
// retires its row and its column.
pub fn Matrix.eliminate<A: Field>(edit self, row: Size, column: Size) -> Step<A.Value> {
  spec before = old self
  spec is_exact = before.can_divide_by(row, column)

  require row < @row_count(), column < @column_count()
  tested claim never panics except [refuse_zero_pivot, refuse_negative_magnitude]
  claim @has_retired(before, row, column)
  claim if is_exact {
    every r in 0..@row_count() {
      every c in 0..@column_count() { identical(@at(r, c), before.eliminated(row, column, r, c)) }
    }
  }

  // The step has the pivot, the rest of its row, and each multiplier that isn't zero, once each.
  claim result.pivot.row == row
    and result.pivot.column == column
    and before.grid.holds(result.pivot)
  claim before.grid.is_row_without(row, column, result.others)
  claim if is_exact { before.are_multipliers(result.pivot, result.multipliers) }

  // The prediction is never an underestimate.
  claim if before.predict_pivot_growth(row, column) returns predicted {
    @grid.created_since(before.grid) <= predicted
  }

  pivot = Entry<A.Value> { row, column, value: @get(row, column) else refuse_zero_pivot() }

  var (others, multipliers) = grid.eliminate(@arithmetic, edit @grid, pivot)
  @forecast.note_retired_row(@grid, row, others)
  @forecast.note_retired_column(@grid, column, multipliers)
  proof @forecast.follows_edit(old @forecast, @gauge(), old @grid, @grid)
  @look_ahead()
  proof grid.elimination_is_predicted(before.grid, @grid, row, column)

  // A float's quotient can underflow.
  multipliers.retain(multiplier => not @arithmetic.is_zero(multiplier.value))
  Step { pivot, others, multipliers }
}

fn refuse_zero_pivot() -> never { panic("a pivot can't be zero") }
