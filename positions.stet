// Finds where a number is in a long line.

// A table is used while it has no more than this many items for each number in the line. There are
// seldom many very long lines, so those are allowed more.
const most_items_per_number = 8
const very_long = 4096
const most_items_per_number_if_very_long = 32

pub type Positions =
  // The line's numbers in the same order, and the size at which to think again about a table.
  | hashed(Set<Size>, Size)
  // For every number up to the largest, its position plus 1, or 0. Neighbors share a cache line.
  | tabled(List<Size>)

pub fn Positions.of(numbers: [Size]) -> Positions {
  largest = numbers.max() else 0
  if not suits_a_table(largest, numbers.size) { return :hashed(Set.of(numbers), numbers.size * 2) }
  var items = List.filled(largest + 1, Size(0))
  for position, number in numbers { items[number] = position + 1 }
  :tabled(items)
}

fn suits_a_table(largest: Size, count: Size) -> Bool {
  most = if count < very_long { most_items_per_number } else { most_items_per_number_if_very_long }
  largest < count * most
}

pub fn Positions.find(self, number: Size) -> Int? {
  match self {
    :hashed(numbers, _) => numbers.position(number)
    :tabled(items) => if number < items.size and items[number] > 0 {
      items[number] - 1
    } else {
      none
    }
  }
}

// Notes a number that has been put at the end of the line. It returns false if the line has
// outgrown these positions, which then have to be made again.
pub fn Positions.push(edit self, number: Size, position: Size) -> Bool {
  match edit self {
    :hashed(numbers, limit) => {
      if position >= limit { return false }
      numbers.add(number)
    }
    :tabled(items) => {
      if number >= items.size {
        if not suits_a_table(number, position + 1) { return false }
        items.grow_to(number + 1, 0)
      }

      items[number] = position + 1
    }
  }

  true
}

// Notes that a number has been removed, and the line's last number has taken its position.
pub fn Positions.swap_remove(edit self, number: Size, last: Size) {
  match edit self {
    :hashed(numbers, _) => { numbers.swap_remove(number) }
    :tabled(items) => {
      items[last] = items[number]
      items[number] = 0
    }
  }
}
