// Adds rows to each other, and predicts what that creates.
//
// The source row's positions are noted by column. One pass over a target row then finds all that
// the two have in common, with no search.
part of grid

// Up to this size, searching a row is quicker than putting its columns in a set.
const longest_to_search = 12

type Notes {
  // The row whose positions are noted, until its entries move.
  row: Size? = none,

  // For each column, `base` plus its place in that row, counting from 1. Raising `base` wipes them.
  marks: List<Int>,
  base: Int = 0,
  highest: Int = 0,

  // For each place in the noted row, where the target row has that column, counting from 1. The
  // first item takes the target's other columns, and the rest are 0 between calls.
  matches: List<Size> = [],
}

fn Notes.new(column_count: Size) -> Notes { Notes { marks: List.filled(column_count, 0) } }

inline fn Notes.forget(edit self, row: Size) {
  if @row == row { @row = none }
}

fn Notes.take_from<T: Owned + Copy>(edit self, row: Size, cells: [Cell<T>]) {
  spec is_ready = (old self).is_tidy() and has_no_repeats(cells)

  claim @row == row and @marks.size == old @marks.size
  claim if is_ready { @is_tidy() and @are_of(cells) }

  @row = row
  @base = @highest
  @highest += cells.size
  for position, cell in cells { @marks[cell.number] = @base + position + 1 }

  @matches.grow_to(cells.size + 1, 0)
}

// Predicting

// The number of columns in which the source row has an entry and the target row has none.
pub fn Grid.count_missing(self, target: Size, source: Size) -> Size {
  claim if @is_sound() { result == @missing(target, source) }

  if @dense_slots(target, source) is some((down, from)) {
    proof if @is_sound() { @missing_in_block(target, source) }
    return @block.count_missing(down, from)
  }

  @count_missing_from([Cell { number: target, value: () }], source)
}

// The total of `count_missing`, with each row in a column as the target.
pub fn Grid.count_missing_across(self, column: Size, source: Size) -> Int {
  claim if @is_sound() { result == @missing_across(column, source) }

  if @dense_pivot(source, column) is some((down, across)) {
    proof if @is_sound() { @missing_across_block(column, source) }
    return @block.count_missing_across(across, down)
  }

  if @block.columns.of(column) is none {
    proof if @is_sound() and column < @columns.size {
      prove every row: Int { @has(row, column) == is_listed(@columns, column, row) }
      @missing_over_targets(column, source, @columns[column].cells)
    }

    return @count_missing_from(@columns[column].cells, source)
  }

  var targets = List<Cell<()>>(), visited = none_visited()
  @each_in_column(column, edit visited, number => {
    invariant targets.size == visited.size
      and every at, cell in targets { cell.number == visited[at] }

    targets.push(Cell { number, value: () })
  })

  proof if @is_sound() { @missing_over_targets(column, source, targets) }
  @count_missing_from(targets, source)
}

// The slots of two rows, if adding one to the other would stay within the block.
inline fn Grid.dense_slots(self, target: Size, source: Size) -> (Size, Size)? {
  claim if @is_sound() { (result is not none) == @has_dense_rows(target, source) }
  claim if @is_sound() and result is some((down, from)) {
    down == @block.rows.slot(target) and from == @block.rows.slot(source)
  }

  if @rows[source].size() > 0 { return none }
  (try @block.rows.of(target), try @block.rows.of(source))
}

// The slots of a pivot, if its row and its column are wholly in the block.
inline fn Grid.dense_pivot(self, row: Size, column: Size) -> (Size, Size)? {
  claim if @is_sound() { (result is not none) == @has_dense_pivot(row, column) }
  claim if @is_sound() and result is some((down, across)) {
    down == @block.rows.slot(row) and across == @block.columns.slot(column)
  }

  slots = try @block.slots_of(row, column)
  if @rows[row].size() == 0 and @columns[column].size() == 0 { slots } else { none }
}

fn Grid.count_missing_from(self, targets: [Cell<()>], source: Size) -> Int {
  claim if @is_sound() { result == targets.sum(cell => @missing(cell.number, source)) }

  if @notes.row == source {
    (marks, base) = (@notes.marks[..], @notes.base)
    prove if @is_sound() {
      marks.size == @columns.size
        and every column, mark in marks { (mark > base) == @has(source, column) }
    }

    @count_missing_by(targets, source, column => marks[column] > base)
  } else if @rows[source].is_indexed() or @row_size(source) <= longest_to_search {
    proof if @is_sound() { @get_returns(source) }
    @count_missing_by(targets, source, column => @get(source, column) is not none)
  } else {
    var columns = Set<Size>(), visited = none_visited()
    columns.reserve(@row_size(source))
    @each_in_row(source, edit visited, (column, _) => {
      invariant every other: Size { columns.has(other) == is_among(visited, other) }

      columns.add(column)
    })

    @count_missing_by(targets, source, column => columns.has(column))
  }
}

inline fn Grid.count_missing_by(
  self,
  targets: [Cell<()>],
  source: Size,
  is_in_source: fn(Size) -> Bool,
) -> Int {
  spec is_ready = @is_sound()
    and every column in 0..@columns.size { is_in_source(column) == @has(source, column) }

  claim if is_ready { result == targets.sum(cell => @missing(cell.number, source)) }

  proof if is_ready {
    @entries_are_counted()
    @sizes_are_totals()
  }

  size = @row_size(source)
  var missing = 0
  for done, cell in targets {
    invariant if is_ready {
      missing == targets[..done].sum(each => @missing(each.number, source))
    }

    target = cell.number
    if target == source { continue }
    var shared = 0, visited = none_visited()
    if @rows[target].is_indexed() and @rows[target].size() > size {
      @each_in_row(source, edit visited, (column, _) => {
        invariant if @is_sound() { shared == visited.count(other => @has(target, other)) }

        shared += Int(@get(target, column) is not none)
      })

      proof if is_ready { @shared_is_counted(source, target, visited) }
    } else {
      @each_in_row(target, edit visited, (column, _) => {
        invariant if is_ready { shared == visited.count(other => @has(source, other)) }

        shared += Int(is_in_source(column))
      })

      proof if is_ready { @shared_is_counted(target, source, visited) }
    }

    missing += size - shared
  }

  missing
}

// Adding

pub fn add_row<A: Arithmetic>(
  arithmetic: A,
  edit grid: Grid<A.Value>,
  target: Size,
  source: Size,
  factor: A.Value,
) {
  spec is_ready = can_add(arithmetic, old grid, target, source)

  claim if is_ready {
    has_added(arithmetic, old grid, grid, target, source, factor)
  }

  grid.arrange_for_adding(target, source)
  if grid.dense_slots(target, source) is some((down, from)) {
    grid.count_work(-grid.block.width())
    add_in_block(arithmetic, edit grid, target, source, (down, from), factor)
  } else {
    if grid.notes.row != source { grid.note_row(source) }
    add_in_lists(arithmetic, edit grid, target, source, factor)
  }
}

inline fn add_in_block<A: Arithmetic>(
  arithmetic: A,
  edit grid: Grid<A.Value>,
  target: Size,
  _source: Size,
  slots: (Size, Size),
  factor: A.Value,
) {
  spec before = old grid
  spec is_ready = can_add(arithmetic, before, target, _source)
    and before.has_dense_rows(target, _source)
    and slots.0 == before.block.rows.slot(target)
    and slots.1 == before.block.rows.slot(_source)

  claim if is_ready { has_added(arithmetic, before, grid, target, _source, factor) }

  proof if is_ready { block_has_no_zero(arithmetic, grid) }
  growth =
    block.add_row(arithmetic, edit grid.block, slots.0, slots.1, factor, edit grid.column_groups)
  grid.row_groups.grow(target, growth)
  proof if is_ready {
    prove every c: Int {
      identical(before.at(_source, c), before.block.at(_source, c))
    }

    prove has_sums(arithmetic, before, grid, target, _source, factor)

    before.totals_add_up()
    grid.totals_add_up()
    grid.counts_follow_added_row(before, target, _source)
  }
}

inline fn add_in_lists<A: Arithmetic>(
  arithmetic: A,
  edit grid: Grid<A.Value>,
  target: Size,
  source: Size,
  factor: A.Value,
) {
  spec before = old grid
  spec is_ready = can_add(arithmetic, before, target, source) and before.notes.row == source

  claim if is_ready { has_added(arithmetic, before, grid, target, source, factor) }

  proof if is_ready { before.lists_have_all() }
  line = replace(edit grid.rows[source], Line.new())
  add_multiple(
    arithmetic,
    edit grid.rows[target],
    target,
    line,
    factor,
    edit grid.columns,
    edit grid.notes,
    edit grid.sparse_work,
  )
  grid.row_groups.resize(target, grid.rows[target].size())
  regroup(edit grid.column_groups, grid.columns, line)
  grid.rows[source] = line
  proof if is_ready {
    prove grid.is_linked()
    grid.lists_have_all()
    before.lists_have_all()
    prove has_sums(arithmetic, before, grid, target, source, factor)
    prove every c, count in grid.column_groups.counts {
      count
        == before.column_groups.counts[c] + Int(grid.has(target, c)) - Int(before.has(target, c))
    } by {
      before.entries_are_counted()
      before.sizes_are_totals()
      count_differs_at(
        range_list(0, grid.rows.size),
        target,
        r => grid.has(r, c),
        r => before.has(r, c),
      )
    }

    grid.counts_follow_added_row(before, target, source)
  }
}

// Clears the pivot's column with multiples of its row, and retires both. It returns the row's other
// entries, and the multiple that each row lost.
pub fn eliminate<A: Field>(
  arithmetic: A,
  edit grid: Grid<A.Value>,
  pivot: Entry<A.Value>,
) -> (List<Entry<A.Value>>, List<Entry<A.Value>>) {
  spec before = old grid
  spec is_ready = can_eliminate(arithmetic, before, pivot)

  claim if is_ready { has_eliminated(arithmetic, before, grid, pivot) }
  claim if is_ready { before.is_row_without(pivot.row, pivot.column, result.0) }
  claim if is_ready { are_multipliers(arithmetic, before, pivot, result.1) }

  grid.arrange_for(pivot.row, pivot.column)
  var others = grid.row(pivot.row)
  position =
    others.find_where(entry => entry.column == pivot.column) else panic("a pivot is an entry")
  others.swap_remove(position)
  prove if is_ready { grid.is_row_without(pivot.row, pivot.column, others) }
  multipliers = if grid.dense_pivot(pivot.row, pivot.column) is some(slots) {
    grid.count_work(-grid.block.size)
    eliminate_in_block(arithmetic, edit grid, pivot, slots)
  } else {
    eliminate_in_lists(arithmetic, edit grid, pivot)
  }

  (others, multipliers)
}

fn eliminate_in_block<A: Field>(
  arithmetic: A,
  edit grid: Grid<A.Value>,
  pivot: Entry<A.Value>,
  slots: (Size, Size),
) -> List<Entry<A.Value>> {
  spec before = old grid
  spec is_ready = can_eliminate(arithmetic, before, pivot)
    and before.has_dense_pivot(pivot.row, pivot.column)
    and slots.0 == before.block.rows.slot(pivot.row)
    and slots.1 == before.block.columns.slot(pivot.column)

  claim if is_ready { has_eliminated(arithmetic, before, grid, pivot) }
  claim if is_ready { are_multipliers(arithmetic, before, pivot, result) }

  proof if is_ready {
    block_has_no_zero(arithmetic, grid)
    grid.block_has_pivot_lines(pivot.row, pivot.column)
  }

  most = grid.column_size(pivot.column) - 1
  (outcomes, changes) = block.eliminate(arithmetic, edit grid.block, slots.0, slots.1)
  multipliers = regroup_targets(edit grid.row_groups, grid.block.rows, outcomes, pivot.column, most)
  regroup_block_columns(edit grid.column_groups, grid.columns, grid.block, changes)
  grid.row_groups.resize(pivot.row, retired)
  grid.column_groups.resize(pivot.column, retired)

  // These are empty, but may still hold memory.
  grid.rows[pivot.row] = Line.new()
  grid.columns[pivot.column] = Line.new()
  proof if is_ready {
    prove before.is_linked() and before.is_counted()
    prove every r: Int {
      every c: Int {
        identical(listed_at(grid.rows, r, c), listed_at(before.rows, r, c))
          and is_listed(grid.columns, c, r) == is_listed(before.columns, c, r)
      }
    }

    prove grid.is_linked()
    prove has_remainders(arithmetic, before, grid, pivot)
    before.totals_add_up()
    grid.totals_add_up()

    prove every c, count in grid.column_groups.counts {
      c == pivot.column
        or count
          == if grid.block.columns.has(c) {
            grid.column_total(c)
          } else {
            before.column_groups.counts[c]
          }
    }

    counts_follow_elimination(arithmetic, before, grid, pivot)
  }

  multipliers
}

// Regroups the rows that an elimination in the block has changed, and returns their multipliers.
inline fn regroup_targets<T: Owned + Copy>(
  edit groups: Groups,
  rows: Slots,
  take outcomes: List<Outcome<T>>,
  column: Size,
  count: Int,
) -> List<Entry<T>> {
  claim if rows.is_sound() {
    have_grown(groups, old groups, rows, outcomes)
      and are_entries_for(result, rows, outcomes, column)
  }

  var multipliers = List<Entry<T>>()
  multipliers.reserve_exact(count)
  for slot, outcome in take outcomes {
    invariant if rows.is_sound() {
      are_entries_for(multipliers, rows, (old outcomes)[..slot], column)
    }

    if not outcome.is_target { continue }
    row = rows.lines[slot]
    groups.grow(row, outcome.growth())
    multipliers.push(Entry { row, column, value: outcome.multiplier })
  }

  multipliers
}

// With no changes, the block is full.
inline fn regroup_block_columns<T: Owned + Copy>(
  edit groups: Groups,
  columns: [Line<()>],
  dense: Block<T>,
  changes: List<Int>?,
) {
  claim if dense.columns.is_sound() {
    have_changed(groups, old groups, columns, dense, changes, dense.width())
  }

  for slot, column in dense.columns.lines {
    if changes is some(by_slot) {
      groups.grow(column, by_slot[slot])
    } else {
      groups.resize(column, columns[column].size() + dense.height())
    }
  }
}

fn eliminate_in_lists<A: Field>(
  arithmetic: A,
  edit grid: Grid<A.Value>,
  pivot: Entry<A.Value>,
) -> List<Entry<A.Value>> {
  spec before = old grid
  spec is_ready = can_eliminate(arithmetic, before, pivot) and before.block.is_closed()

  claim if is_ready { has_eliminated(arithmetic, before, grid, pivot) }
  claim if is_ready { are_multipliers(arithmetic, before, pivot, result) }

  proof if is_ready { before.lists_have_all() }
  var source = replace(edit grid.rows[pivot.row], Line.new())
  targets = replace(edit grid.columns[pivot.column], Line.new())
  source.remove(pivot.column)
  grid.notes.take_from(pivot.row, source.cells)
  grid.notes.forget(pivot.row)
  unlist_from(edit grid.columns, source, pivot.row, targets.size())
  prove if is_ready { is_ready_to_clear(before, pivot, source, targets) }

  divisor = Divisor.new(arithmetic, pivot.value)
  var multipliers = List<Entry<A.Value>>()
  multipliers.reserve_exact(targets.size() - 1)
  for done, target in targets.cells {
    invariant identical(grid.block, before.block)
      and identical(grid.column_groups, before.column_groups)
      and grid.notes.row is none
    invariant if is_ready {
      grid.notes.is_tidy()
        and grid.notes.are_of(source.cells)
        and grid.notes.marks.size == before.columns.size
    }

    invariant if is_ready {
      are_rows_cleared(
        arithmetic, before, pivot, source, targets, done, grid.rows, grid.row_groups.counts,
      )
    }

    invariant if is_ready {
      are_columns_cleared(before, pivot.column, grid.rows, grid.columns)
    }

    invariant if is_ready {
      has_multipliers(arithmetic, before, pivot, targets, done, multipliers)
    }

    row = target.number
    if row == pivot.row { continue }

    // The column is taken out and not worked out, so rounding can't leave anything in it.
    grid.rows[row].expect_edits(source.size())
    value = divisor.divide(arithmetic, grid.rows[row].remove(pivot.column))
    add_multiple(
      arithmetic,
      edit grid.rows[row],
      row,
      source,
      arithmetic.negate(value),
      edit grid.columns,
      edit grid.notes,
      edit grid.sparse_work,
    )
    grid.row_groups.resize(row, grid.rows[row].size())
    multipliers.push(Entry { row, column: pivot.column, value })
  }

  regroup(edit grid.column_groups, grid.columns, source)
  grid.row_groups.resize(pivot.row, retired)
  grid.column_groups.resize(pivot.column, retired)
  proof if is_ready {
    prove grid.is_linked()
    grid.lists_have_all()
    prove has_remainders(arithmetic, before, grid, pivot)
    before.entries_are_counted()
    counts_follow_elimination(arithmetic, before, grid, pivot)
  }

  multipliers
}

// Adds a multiple of the noted row to another. The caller has to regroup the lines.
inline fn add_multiple<A: Arithmetic>(
  arithmetic: A,
  edit target: Line<A.Value>,
  row: Size,
  source: Line<A.Value>,
  factor: A.Value,
  edit columns: [Line<()>],
  edit notes: Notes,
  edit work: Int,
) {
  spec is_ready = (old target).is_sound()
    and source.is_sound()
    and (old notes).is_tidy()
    and (old notes).are_of(source.cells)
    and are_sound(old columns)
    and (old notes).marks.size == columns.size
    and every column: Int {
      if source.has(column) {
        column < columns.size and is_listed(old columns, column, row) == (old target).has(column)
      }
    }

  claim identical(notes, Notes { ..old notes, matches: notes.matches })
  claim if is_ready {
    notes.is_tidy() and target.is_sound() and every column: Int {
      identical(
        target.at(column),
        plus_multiple(arithmetic, (old target).at(column), factor, source.at(column)),
      )
    }
  }

  claim if is_ready { are_relisted(columns, old columns, source, target, row) }

  target.expect_edits(source.size())
  notes.find_matches(target, source, edit work)
  spec whole = target
  edit matches = notes.matches[..]
  var canceled = List<Size>()
  for at, cell in source.cells {
    invariant if is_ready {
      every place in 1..matches.size {
        matches[place]
          == if at < place <= source.cells.size {
            position_in(whole.cells, source.cells[place - 1].number) + 1
          } else {
            0
          }
      }
    }

    invariant if is_ready {
      target.is_sound() and every column: Int {
        if whole.has(column) {
          position_in(target.cells, column) == position_in(whole.cells, column)
        }
      }
    }

    invariant if is_ready { are_relisted(columns, old columns, source, target, row) }
    invariant if is_ready {
      are_distinct(canceled) and every column in canceled {
        0 <= position_in(source.cells, column) < at and target.has(column)
      }
    }

    invariant if is_ready {
      every column: Int {
        identical(
          if is_among(canceled, column) { none } else { target.at(column) },
          if position_in(source.cells, column) < at {
            plus_multiple(arithmetic, whole.at(column), factor, source.at(column))
          } else {
            whole.at(column)
          },
        )
      }
    }

    amount = arithmetic.multiply(factor, cell.value)
    position = replace(edit matches[at + 1], 0) - 1
    if position >= 0 {
      sum = arithmetic.add(target.cells[position].value, amount)
      if arithmetic.is_zero(sum) { canceled.push(cell.number) }
      target.replace(position, sum)
    } else if not arithmetic.is_zero(amount) {
      target.push(cell.number, amount)
      columns[cell.number].push(row, ())
    }
  }

  spec summed = target
  for done, column in canceled {
    invariant if is_ready {
      target.is_sound() and every other: Int {
        identical(
          target.at(other),
          if is_among(canceled[..done], other) { none } else { summed.at(other) },
        )
      }
    }

    target.remove(column)
    unlist(edit columns[column], row, 1)
  }
}

// Fills in `matches`, for the noted row and this target.
inline fn Notes.find_matches<T: Owned + Copy>(
  edit self,
  target: Line<T>,
  source: Line<T>,
  edit work: Int,
) {
  spec is_ready = target.is_sound()
    and source.is_sound()
    and (old self).is_tidy()
    and (old self).are_of(source.cells)
    and every column: Int { not source.has(column) or column < old @marks.size }

  claim identical(self, Notes { ..old self, matches: @matches })
    and @matches.size == old @matches.size
  claim source.cells.size < @matches.size
  claim if is_ready {
    are_matches(@matches, target, target.cells.size, source, source.cells.size)
  }

  edit matches = @matches[..source.size() + 1]
  work += source.size()
  if target.is_indexed() {
    for at, cell in source.cells { matches[at + 1] = (target.find(cell.number) else -1) + 1 }
  } else {
    work += target.size()
    (marks, base) = (@marks[..], @base)
    for at, cell in target.cells { matches[max(marks[cell.number] - base, 0)] = at + 1 }
  }
}

// Regroups the columns that a row crosses, while the block is closed.
fn regroup<T: Owned + Copy>(edit groups: Groups, columns: [Line<()>], crossing: Line<T>) {
  claim are_regrouped(groups, old groups, columns, crossing, crossing.cells.size)

  for cell in crossing.cells { groups.resize(cell.number, columns[cell.number].size()) }
}
