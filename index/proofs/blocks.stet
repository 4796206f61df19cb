// Which positions a block holds, and why a cover holds each of its own just once.

part of blocks

pub proof fn one_child_holds(block: Int, inner: Int) {
  require block >= root
  claim Int(holds(block, inner))
    == Int(block == inner) + Int(holds(2 * block, inner)) + Int(holds(2 * block + 1, inner))

  if inner >= root { one_child_holds(block, inner / 2) }
}

pub spec fn is_power_of_two(width: Int) -> Bool {
  claim if result { width >= 1 }

  width == 1 or (width > 1 and width % 2 == 0 and is_power_of_two(width / 2))
}

// A block whose positions would all be inside the array holds them side by side.
pub proof fn holds_a_range(size: Int, block: Int, from: Int, width: Int, position: Int) {
  require is_power_of_two(width), block * width == size + from
  require 0 <= from, from + width <= size, 0 <= position < size
  decreases width
  claim holds(block, size + position) == (from <= position < from + width)

  if width > 1 {
    one_child_holds(block, size + position)
    holds_a_range(size, 2 * block, from, width / 2, position)
    holds_a_range(size, 2 * block + 1, from + width / 2, width / 2, position)
  }
}

// One of the positions that a block holds.
pub spec fn position_in(size: Int, block: Int) -> Int {
  decreases max(size - block, 0)
  claim if root <= block < 2 * size { 0 <= result < size and holds(block, size + result) }

  if not (root <= block < size) { return block - size }
  proof one_child_holds(block, size + position_in(size, 2 * block))
  position_in(size, 2 * block)
}

pub proof fn cover_has_no_repeats(size: Int, cover: [Block], at: Int) {
  require is_cover(size, cover), 0 <= at < cover.size
  claim not cover[..at].has(cover[at])

  spec inner = size + position_in(size, cover[at])
  prove times_held(cover[..at + 1], inner) <= times_held(cover, inner)
}

pub proof fn one_holder(size: Int, cover: [Block], position: Int, a: Block, b: Block) {
  require is_cover(size, cover), 0 <= position < size
  claim if cover.has(a)
      and cover.has(b)
      and holds(a, size + position)
      and holds(b, size + position) {
    a == b
  }

  prove if a != b and holds(a, size + position) and holds(b, size + position) {
    cover.count_of(a) + cover.count_of(b) <= times_held(cover, size + position)
  }
}

// How many of the blocks in the row low..high hold `inner`.
spec fn times_held_in(low: Int, high: Int, inner: Int) -> Int {
  claim if inner < low or high <= low { result == 0 }

  if inner < root {
    0
  } else {
    Int(low <= inner < high) + times_held_in(low, high, inner / 2)
  }
}

proof fn row_splits(low: Int, high: Int, inner: Int) {
  require low < high
  claim times_held_in(low, high, inner)
    == Int(holds(low, inner)) + times_held_in(low + 1, high, inner)
  claim times_held_in(low, high, inner)
    == Int(holds(high - 1, inner)) + times_held_in(low, high - 1, inner)

  if inner >= root { row_splits(low, high, inner / 2) }
}

proof fn row_halves(low: Int, high: Int, inner: Int) {
  require low % 2 == 0, high % 2 == 0, 2 <= low <= high
  claim times_held_in(low, high, inner) == times_held_in(low / 2, high / 2, inner / 2)
}

// One pass of the loop in `of_range`.
proof fn row_moves_up(low: Int, high: Int, inner: Int) {
  require root <= low < high, high <= 2 * inner
  claim times_held_in(low, high, inner)
    == Int(low % 2 == 1 and holds(low, inner))
      + Int(high % 2 == 1 and holds(high - 1, inner))
      + times_held_in((low + 1) / 2, high / 2, inner)

  row_splits(low, high, inner)
  if high % 2 == 1 { row_splits(low + low % 2, high, inner) }
  row_halves(low + low % 2, high - high % 2, inner)
}
