import random

test "the lowest missing positions of a range are those that a scan finds" (seed: u32) {
  var rng = random.new(seed)
  size = rng.below(70)
  var demand = Demand.new(size), missing = List<Int>.filled_by(size, position => position)
  loop {
    for _ in 0..5 {
      from = rng.below(size + 1)
      to = from + rng.below(size - from + 1)
      limit = rng.below(size + 2)
      expect demand.missing_in(from, to, limit)
        == missing.filter(position => from <= position < to).first_items(limit)
    }

    expect demand.missing_in(0, size, size) == missing
    if missing.is_empty() { break }
    demand.remove_position(missing.remove(rng.below(missing.size)))
  }
}
