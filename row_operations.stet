// Adds rows to each other, and predicts what that creates.
//
// The source row's positions are noted by column. One pass over a target row then finds all that
// the two have in common, with no search.
part of grid

// Up to this size, searching a row is quicker than putting its columns in a set.
const longest_to_search = 12

type Notes {
  // The row whose positions are noted, until its entries move.
  row: Size? = none,

  // For each column, `base` plus its place in that row, counting from 1. Raising `base` wipes them.
  marks: List<Int>,
  base: Int = 0,
  highest: Int = 0,

  // For each place in the noted row, where the target row has that column, counting from 1. The
  // first item takes the target's other columns, and the rest are 0 between calls.
  matches: List<Size> = [],
}

fn Notes.new(column_count: Size) -> Notes { Notes { marks: List.filled(column_count, 0) } }

inline fn Notes.forget(edit self, row: Size) {
  if @row == row { @row = none }
}

fn Notes.take_from<T: Owned + Copy>(edit self, row: Size, cells: [Cell<T>]) {
  spec is_ready = (old self).is_tidy() and has_no_repeats(cells)

  claim @row == row and @marks.size == old @marks.size
  claim if is_ready { @is_tidy() and @are_of(cells) }

  @row = row
  @base = @highest
  @highest += cells.size
  for position, cell in cells {
    invariant @marks.size == old @marks.size
    invariant if is_ready {
      every column, mark in @marks {
        if 0 <= position_in(cells, column) < position {
          mark == @base + position_in(cells, column) + 1
        } else {
          mark <= @base
        }
      }
    }

    @marks[cell.number] = @base + position + 1
  }

  @matches.grow_to(cells.size + 1, 0)
}

// Predicting

// The number of columns in which the source row has an entry and the target row has none.
pub fn Grid.count_missing(self, target: Size, source: Size) -> Size {
  claim if @is_sound() { result == @missing(target, source) }

  if @dense_slots(target, source) is some((down, from)) {
    proof if @is_sound() { @missing_in_block(target, source) }
    return @block.count_missing(down, from)
  }

  @count_missing_from([Cell { number: target, value: () }], source)
}

// The total of `count_missing`, with each row in a column as the target.
pub fn Grid.count_missing_across(self, column: Size, source: Size) -> Int {
  claim if @is_sound() { result == @missing_across(column, source) }

  if @dense_pivot(source, column) is some((down, across)) {
    proof if @is_sound() { @missing_across_block(column, source) }
    return @block.count_missing_across(across, down)
  }

  if @block.columns.of(column) is none {
    proof if @is_sound() and column < @columns.size {
      prove every row: Int { @has(row, column) == is_listed(@columns, column, row) }
      @missing_over_targets(column, source, @columns[column].cells)
    }

    return @count_missing_from(@columns[column].cells, source)
  }

  var targets = List<Cell<()>>(), visited = none_visited()
  @each_in_column(column, edit visited, number => {
    invariant targets.size == visited.size
      and every at, cell in targets { cell.number == visited[at] }

    targets.push(Cell { number, value: () })
  })

  proof if @is_sound() { @missing_over_targets(column, source, targets) }
  @count_missing_from(targets, source)
}

// The slots of two rows, if adding one to the other would stay within the block.
inline fn Grid.dense_slots(self, target: Size, source: Size) -> (Size, Size)? {
  claim if @is_sound() { (result is not none) == @has_dense_rows(target, source) }
  claim if @is_sound() and result is some((down, from)) {
    down == @block.rows.slot(target) and from == @block.rows.slot(source)
  }

  if @rows[source].size() > 0 { return none }
  (try @block.rows.of(target), try @block.rows.of(source))
}

// The slots of a pivot, if its row and its column are wholly in the block.
inline fn Grid.dense_pivot(self, row: Size, column: Size) -> (Size, Size)? {
  claim if @is_sound() { (result is not none) == @has_dense_pivot(row, column) }
  claim if @is_sound() and result is some((down, across)) {
    down == @block.rows.slot(row) and across == @block.columns.slot(column)
  }

  slots = try @block.slots_of(row, column)
  if @rows[row].size() == 0 and @columns[column].size() == 0 { slots } else { none }
}

fn Grid.count_missing_from(self, targets: [Cell<()>], source: Size) -> Int {
  claim if @is_sound() { result == targets.sum(cell => @missing(cell.number, source)) }

  if @notes.row == source {
    (marks, base) = (@notes.marks[..], @notes.base)
    prove if @is_sound() {
      marks.size == @columns.size
        and every column, mark in marks { (mark > base) == @has(source, column) }
    }

    @count_missing_by(targets, source, column => marks[column] > base)
  } else if @rows[source].is_indexed() or @row_size(source) <= longest_to_search {
    proof if @is_sound() { @get_returns(source) }
    @count_missing_by(targets, source, column => @get(source, column) is not none)
  } else {
    var columns = Set<Size>(), visited = none_visited()
    columns.reserve(@row_size(source))
    @each_in_row(source, edit visited, (column, _) => {
      invariant every other: Size { columns.has(other) == is_among(visited, other) }

      columns.add(column)
    })

    @count_missing_by(targets, source, column => columns.has(column))
  }
}

inline fn Grid.count_missing_by(
  self,
  targets: [Cell<()>],
  source: Size,
  is_in_source: fn(Size) -> Bool,
) -> Int {
  spec is_ready = @is_sound()
    and every column in 0..@columns.size { is_in_source(column) == @has(source, column) }

  claim if is_ready { result == targets.sum(cell => @missing(cell.number, source)) }

  proof if is_ready {
    @entries_are_counted()
    @sizes_are_totals()
  }

  size = @row_size(source)
  var missing = 0
  for done, cell in targets {
    invariant if is_ready {
      missing == targets[..done].sum(each => @missing(each.number, source))
    }

    target = cell.number
    if target == source { continue }
    var shared = 0, visited = none_visited()
    if @rows[target].is_indexed() and @rows[target].size() > size {
      @each_in_row(source, edit visited, (column, _) => {
        invariant if @is_sound() { shared == visited.count(other => @has(target, other)) }

        shared += Int(@get(target, column) is not none)
      })

      proof if is_ready { @shared_is_counted(source, target, visited) }
    } else {
      @each_in_row(target, edit visited, (column, _) => {
        invariant if is_ready { shared == visited.count(other => @has(source, other)) }

        shared += Int(is_in_source(column))
      })

      proof if is_ready { @shared_is_counted(target, source, visited) }
    }

    missing += size - shared
  }

  missing
}

// Adding

pub fn add_row<A: Arithmetic>(
  arithmetic: A,
  edit grid: Grid<A.Value>,
  target: Size,
  source: Size,
  factor: A.Value,
) {
  grid.arrange_for_adding(target, source)
  if grid.dense_slots(target, source) is some((down, from)) {
    grid.sparse_work = max(grid.sparse_work - grid.block.width(), 0)
    growth = block.add_row(arithmetic, edit grid.block, down, from, factor, edit grid.column_groups)
    grid.row_groups.grow(target, growth)
    return
  }

  if grid.notes.row != source { grid.notes.take_from(source, grid.rows[source].cells) }
  cells = replace(edit grid.rows[source], Line.new())
  add_multiple(arithmetic, edit grid, target, cells.cells, factor)
  grid.regroup_columns(cells.cells)
  grid.rows[source] = cells
}

// Clears the pivot's column with multiples of its row, and retires both. It returns the row's other
// entries, and the multiple that each row lost.
pub fn eliminate<A: Field>(
  arithmetic: A,
  edit grid: Grid<A.Value>,
  pivot: Entry<A.Value>,
) -> (List<Entry<A.Value>>, List<Entry<A.Value>>) {
  grid.arrange_for(pivot.row, pivot.column)
  var others = grid.row(pivot.row), multipliers = List<Entry<A.Value>>()
  position =
    others.find_where(entry => entry.column == pivot.column) else panic("a pivot is an entry")
  others.swap_remove(position)
  multipliers.reserve_exact(grid.column_size(pivot.column) - 1)
  if grid.dense_pivot(pivot.row, pivot.column) is some(slots) {
    eliminate_in_block(arithmetic, edit grid, pivot, slots, edit multipliers)
  } else {
    eliminate_in_lists(arithmetic, edit grid, pivot, edit multipliers)
  }

  grid.row_groups.resize(pivot.row, retired)
  grid.column_groups.resize(pivot.column, retired)
  (others, multipliers)
}

fn eliminate_in_block<A: Field>(
  arithmetic: A,
  edit grid: Grid<A.Value>,
  pivot: Entry<A.Value>,
  slots: (Size, Size),
  edit multipliers: List<Entry<A.Value>>,
) {
  grid.sparse_work = max(grid.sparse_work - grid.block.size, 0)
  (outcomes, changes) = block.eliminate(arithmetic, edit grid.block, slots.0, slots.1)
  for slot, outcome in take outcomes {
    if not outcome.is_target { continue }
    row = grid.block.rows.lines[slot]
    grid.row_groups.grow(row, outcome.growth())
    multipliers.push(Entry { row, column: pivot.column, value: outcome.multiplier })
  }

  for slot, column in grid.block.columns.lines {
    if changes is some(by_slot) {
      grid.column_groups.grow(column, by_slot[slot])
    } else {
      grid.column_groups.resize(column, grid.columns[column].size() + grid.block.height())
    }
  }

  // These are empty, but may still hold memory.
  grid.rows[pivot.row] = Line.new()
  grid.columns[pivot.column] = Line.new()
}

fn eliminate_in_lists<A: Field>(
  arithmetic: A,
  edit grid: Grid<A.Value>,
  pivot: Entry<A.Value>,
  edit multipliers: List<Entry<A.Value>>,
) {
  var source = replace(edit grid.rows[pivot.row], Line.new())
  targets = replace(edit grid.columns[pivot.column], Line.new())
  source.remove(pivot.column)
  grid.notes.take_from(pivot.row, source.cells)
  grid.notes.forget(pivot.row)
  for cell in source.cells {
    grid.columns[cell.number].expect_edits(targets.size())
    grid.columns[cell.number].remove(pivot.row)
  }

  divisor = Divisor.new(arithmetic, pivot.value)
  for target in targets.cells {
    row = target.number
    if row == pivot.row { continue }

    // The column is taken out and not worked out, so rounding can't leave anything in it.
    grid.rows[row].expect_edits(source.size())
    value = divisor.divide(arithmetic, grid.rows[row].remove(pivot.column))
    add_multiple(arithmetic, edit grid, row, source.cells, arithmetic.negate(value))
    multipliers.push(Entry { row, column: pivot.column, value })
  }

  grid.regroup_columns(source.cells)
}

// Adds a multiple of the noted row's cells to a row. The caller has to regroup their columns.
inline fn add_multiple<A: Arithmetic>(
  arithmetic: A,
  edit grid: Grid<A.Value>,
  row: Size,
  source: [Cell<A.Value>],
  factor: A.Value,
) {
  edit target = grid.rows[row]
  edit matches = grid.notes.matches[..source.size + 1]
  target.expect_edits(source.size)
  grid.sparse_work += source.size
  if target.is_indexed() {
    for at, cell in source { matches[at + 1] = (target.find(cell.number) else -1) + 1 }
  } else {
    grid.sparse_work += target.size()
    (marks, base) = (grid.notes.marks[..], grid.notes.base)
    for at, cell in target.cells { matches[max(marks[cell.number] - base, 0)] = at + 1 }
  }

  var canceled = List<Size>()
  for at, cell in source {
    amount = arithmetic.multiply(factor, cell.value)
    position = replace(edit matches[at + 1], 0) - 1
    if position >= 0 {
      sum = arithmetic.add(target.cells[position].value, amount)
      if arithmetic.is_zero(sum) { canceled.push(cell.number) }
      target.replace(position, sum)
    } else if not arithmetic.is_zero(amount) {
      target.push(cell.number, amount)
      grid.columns[cell.number].push(row, ())
    }
  }

  for column in canceled {
    target.remove(column)
    grid.columns[column].expect_edits(1)
    grid.columns[column].remove(row)
  }

  grid.row_groups.resize(row, target.size())
}

fn Grid.regroup_columns(edit self, cells: [Cell<T>]) {
  for cell in cells {
    @column_groups.resize(cell.number, @columns[cell.number].size())
  }
}
