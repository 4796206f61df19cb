import random

test "the earliest of a range or a list are those that a plain log gives" (seed: u32) {
  var rng = random.new(seed)
  size = 1 + rng.below(70)
  var timeline = Timeline.new(size), order = List<Int>.filled_by(size, position => position)
  rng.shuffle(edit order)
  for turn, next in order {
    timeline.record(next)
    log = order[..turn + 1]
    limit = rng.below(turn + 3)

    from = rng.below(size + 1)
    to = from + rng.below(size - from + 1)
    expect timeline.earliest_in(from, to, limit)
      == log.filter(position => from <= position < to).first_items(limit)

    listed = List<Int>.filled_by(rng.below(size), _ => rng.below(size))
    expect timeline.earliest_of(listed, limit)
      == log.filter(position => listed.has(position)).first_items(limit)
  }
}
