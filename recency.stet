// Chooses among the emptiest rows, by favoring the one that changed last.
//
// Eliminating then spreads out from one place and doesn't jump about. On a mesh that creates fewer
// entries, and the rows that it needs are still in the cache. It only breaks ties, so a row that's
// missed or out of date here does no harm.

import ./groups { Groups }

// A row is known here by its name, which is the number that it had before any swap.
pub type Recency {
  // For each row, the number of choices that were made before it last changed.
  times: List<Int>,
  now: Int = 1,

  // Rows that had `size` entries when they last changed, in order of time and then of name. The
  // size only goes up, so that each group is sorted just once.
  waiting: List<Size> = [],
  size: Size = 0,

  // Such rows that have changed since the last choice.
  arrivals: List<Size> = [],

  // Each row's name, and each name's row. They're empty until the first swap.
  names: List<Size> = [],
  rows: List<Size> = [],
}

pub fn Recency.new(row_count: Size) -> Recency { Recency { times: List.filled(row_count, 0) } }

inline fn Recency.name_of(self, row: Size) -> Size {
  if @names.is_empty() { row } else { @names[row] }
}

inline fn Recency.row_of(self, name: Size) -> Size {
  if @rows.is_empty() { name } else { @rows[name] }
}

pub inline fn Recency.note_row(edit self, row: Size, size: Int) {
  name = @name_of(row)
  @times[name] = @now

  // A caller may go on editing, and never ask for a choice.
  if size == @size and @waiting.size + @arrivals.size < 2 * @times.size { @arrivals.push(name) }
}

pub fn Recency.swap(edit self, a: Size, b: Size) {
  if @names.is_empty() {
    @names = List.filled_by(@times.size, row => Size(row))
    @rows = @names
  }

  @names.swap(a, b)
  @rows.swap(@names[a], @names[b])
}

pub fn Recency.latest_of_emptiest(edit self, groups: Groups) -> Size? {
  @now += 1
  @arrivals.sort()
  @waiting.extend(@arrivals)
  @arrivals.clear()

  size = groups.counts[try groups.nonempty().first()]
  if size < @size { return none }
  if size > @size {
    @size = size
    @waiting = groups.with_count(size).map(row => @name_of(row))
    @waiting.sort_by(name => (@times[name], name))
  }

  while @waiting.last() is some(name) and groups.counts[@row_of(name)] != size { @waiting.pop() }
  @row_of(try @waiting.last())
}
