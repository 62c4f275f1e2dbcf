import random

// The numbers start close together, and then spread out, so that each kind of index is used.
test "a long line finds just its own numbers" (seed: u64) {
  var rng = random.new(seed), line = Line<Int>.new(), plain = Map<Size, Int>()
  for spread in [300, 2000, 5000, 1 << 40, 5000] {
    for value in 0..rng.below(2500) {
      number = rng.below(spread)
      if seed % 3 > 0 and rng.below(100) == 0 { line.expect_edits(rng.below(2) * 1000) }
      expect line.find(number).map(at => line.cells[at].value) == plain.get(number)
      if not plain.has(number) {
        line.push(number, value)
        plain[number] = value
      } else if rng.below(3) == 0 {
        expect line.remove(number) == plain.swap_remove(number)
      }
    }

    expect line.size() == plain.size and (line.is_indexed() or line.size() <= longest_without_index)
    for position, cell in line.cells { expect line.find(cell.number) == position }
  }
}
