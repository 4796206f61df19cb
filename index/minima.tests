import random

test "a search finds a number within its limit exactly when the range has one" (seed: u32) {
  var rng = random.new(seed)
  size = 1 + rng.below(40)
  var minima = Minima.new(size), plain = List.filled(size, unset)
  for _ in 0..200 {
    position = rng.below(size)
    plain[position] = if rng.chance(0.3) { unset } else { rng.below(20) }
    minima.set(position, plain[position])

    from = rng.below(size + 1)
    to = from + rng.below(size - from + 1)
    limit = rng.below(10)
    match minima.find(from, to, limit) {
      some(found) => expect from <= found < to and plain[found] <= limit
      none => expect plain[from..to].all(number => number > limit)
    }
  }
}
