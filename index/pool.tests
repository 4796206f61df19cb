import random

test "the first entry has the lowest key, as ids come and go in any order" (seed: u32) {
  var rng = random.new(seed), pool = Pool.new(), plain = Map<Int, Size>()
  for _ in 0..300 {
    id = rng.below(40)
    if plain.swap_remove(id) is none {
      plain[id] = rng.below(30)
      pool.add(id, plain[id])
    } else {
      pool.remove(id)
    }

    expect pool.first()?.key == plain.values().min()
    if pool.first() is some(first) { expect plain.get(first.id) == first.key }
  }
}

test "removing an id that isn't there changes nothing" {
  var pool = Pool.new()
  pool.add(7, 3)
  pool.remove(8)
  expect pool.first() == Entry { id: 7, key: 3 }
  pool.remove(7)
  pool.remove(7)
  expect pool.first() is none
}
