// Chooses among the emptiest rows, by favoring the one that changed last.
//
// Eliminating then spreads out from one place and doesn't jump about. On a mesh that creates fewer
// entries, and the rows that it needs are still in the cache. It only breaks ties, so a row that's
// missed or out of date here does no harm.

import ./groups { Groups }

pub type Recency {
  // For each row, the number of choices that were made before it last changed.
  times: List<Int>,
  now: Int = 1,

  // Rows that had `size` entries when they last changed, in order of time and then of number. The
  // size only goes up, so that each group is sorted just once.
  waiting: List<Size> = [],
  size: Size = 0,

  // Such rows that have changed since the last choice.
  arrivals: List<Size> = [],
}

pub fn Recency.new(row_count: Size) -> Recency { Recency { times: List.filled(row_count, 0) } }

pub inline fn Recency.note_row(edit self, row: Size, size: Int) {
  @times[row] = @now

  // A caller may go on editing, and never ask for a choice.
  if size == @size and @waiting.size + @arrivals.size < 2 * @times.size { @arrivals.push(row) }
}

pub fn Recency.latest_of_emptiest(edit self, rows: Groups) -> Size? {
  @now += 1
  @arrivals.sort()
  @waiting.extend(@arrivals)
  @arrivals.clear()

  size = rows.counts[try rows.nonempty().first()]
  if size < @size { return none }
  if size > @size {
    @size = size
    @waiting = rows.with_count(size).list()
    @waiting.sort_by(row => (@times[row], row))
  }

  while @waiting.last() is some(row) and rows.counts[row] != size { @waiting.pop() }
  @waiting.last()
}
