// Groups an array's positions into a binary tree of blocks (a bottom-up segment tree), so that any
// range is made of only a few of them.
//
// In an array of n cells, block n + p holds just position p, and each block b from 1 to n - 1 holds
// what blocks 2b and 2b + 1 do. So b / 2 is a block's parent, and there's no block 0. This works
// whether or not n is a power of two.

pub type Block = Size

// The block that holds every position.
pub const root = 1

// The block that holds just this position.
pub fn leaf(size: Size, position: Size) -> Block {
  proved require position <= size <= Size.max_items()

  size + position
}

// Whether `inner` is this block or one below it.
pub spec fn holds(block: Int, inner: Int) -> Bool {
  claim if result { root <= block <= inner }

  inner >= root and (inner == block or holds(block, inner / 2))
}

pub spec fn times_held(cover: [Block], inner: Int) -> Int {
  cover.count(block => holds(block, inner))
}

// A cover is a list of blocks that don't overlap.
pub spec fn is_cover(size: Int, cover: [Block]) -> Bool {
  (every block in cover { root <= block < 2 * size })
    and every position in 0..size { times_held(cover, size + position) <= 1 }
}

// Returns at most two blocks of each width, which together hold each position in from..to once.
pub fn of_range(size: Size, from: Size, to: Size) -> List<Block> {
  require from <= to <= size
  proved require size <= Size.max_items()
  claim is_cover(size, result)
  claim every position in 0..size {
    times_held(result, size + position) == Int(from <= position < to)
  }

  var blocks = List<Block>(), low = leaf(size, from), high = leaf(size, to)

  while low < high {
    invariant low <= high <= 2 * size and high <= 2 * low
    invariant every position in 0..size {
      times_held(blocks, size + position) + times_held_in(low, high, size + position)
        == Int(from <= position < to)
    }

    spec was_low = low
    spec was_high = high

    // Take each end whose sibling is outside the range. The rest pair up into their parents.
    if low % 2 == 1 {
      blocks.push(low)
      low += 1
    }

    if high % 2 == 1 {
      high -= 1
      blocks.push(high)
    }

    low /= 2
    high /= 2
    prove every position in 0..size {
      times_held(blocks, size + position) + times_held_in(low, high, size + position)
        == Int(from <= position < to)
    } by {
      row_moves_up(was_low, was_high, size + position)
    }
  }

  blocks
}

// Returns blocks that together hold each of these positions once, however often it's listed.
pub fn of_positions(size: Size, positions: [Int]) -> List<Block> {
  require every position in positions { 0 <= position < size }
  proved require size <= Size.max_items()
  claim is_cover(size, result)
  claim every position in 0..size {
    times_held(result, size + position) == Int(positions.has(position))
  }

  claim result.size == range_list(0, size).count(position => positions.has(position))

  var blocks = List<Block>(), seen = Set<Int>()
  for at, listed in positions {
    invariant every block in blocks { root <= block < 2 * size }
    invariant blocks.size == range_list(0, size).count(position => positions[..at].has(position))
    invariant every position in 0..size { seen.has(position) == positions[..at].has(position) }
    invariant every position in 0..size {
      times_held(blocks, size + position) == Int(seen.has(position))
    }

    prove every position in 0..size {
      holds(size + listed, size + position) == (listed == position)
    }

    proof count_differs_at(
      range_list(0, size),
      listed,
      position => positions[..at].has(position),
      position => positions[..at + 1].has(position),
    )
    if seen.add(listed) { blocks.push(leaf(size, listed)) }
  }

  blocks
}

pub proof fn one_child_holds(block: Int, inner: Int) {
  require block >= root
  claim Int(holds(block, inner))
    == Int(block == inner) + Int(holds(2 * block, inner)) + Int(holds(2 * block + 1, inner))

  if inner >= root { one_child_holds(block, inner / 2) }
}

pub spec fn is_power_of_two(width: Int) -> Bool {
  claim if result { width >= 1 }

  width == 1 or (width > 1 and width % 2 == 0 and is_power_of_two(width / 2))
}

// A block whose positions would all be inside the array holds them side by side.
pub proof fn holds_a_range(size: Int, block: Int, from: Int, width: Int, position: Int) {
  require is_power_of_two(width), block * width == size + from
  require 0 <= from, from + width <= size, 0 <= position < size
  decreases width
  claim holds(block, size + position) == (from <= position < from + width)

  if width > 1 {
    one_child_holds(block, size + position)
    holds_a_range(size, 2 * block, from, width / 2, position)
    holds_a_range(size, 2 * block + 1, from + width / 2, width / 2, position)
  }
}

// One of the positions that a block holds.
pub spec fn position_in(size: Int, block: Int) -> Int {
  decreases max(size - block, 0)
  claim if root <= block < 2 * size { 0 <= result < size and holds(block, size + result) }

  if not (root <= block < size) { return block - size }
  proof one_child_holds(block, size + position_in(size, 2 * block))
  position_in(size, 2 * block)
}

pub proof fn cover_has_no_repeats(size: Int, cover: [Block], at: Int) {
  require is_cover(size, cover), 0 <= at < cover.size
  claim not cover[..at].has(cover[at])

  spec inner = size + position_in(size, cover[at])
  prove times_held(cover[..at + 1], inner) <= times_held(cover, inner)
}

pub proof fn one_holder(size: Int, cover: [Block], position: Int, a: Block, b: Block) {
  require is_cover(size, cover), 0 <= position < size
  claim if cover.has(a)
      and cover.has(b)
      and holds(a, size + position)
      and holds(b, size + position) {
    a == b
  }

  prove if a != b and holds(a, size + position) and holds(b, size + position) {
    cover.count_of(a) + cover.count_of(b) <= times_held(cover, size + position)
  }
}

// How many of the blocks in the row low..high hold `inner`.
spec fn times_held_in(low: Int, high: Int, inner: Int) -> Int {
  claim if inner < low or high <= low { result == 0 }

  if inner < root {
    0
  } else {
    Int(low <= inner < high) + times_held_in(low, high, inner / 2)
  }
}

proof fn row_splits(low: Int, high: Int, inner: Int) {
  require low < high
  claim times_held_in(low, high, inner)
    == Int(holds(low, inner)) + times_held_in(low + 1, high, inner)
  claim times_held_in(low, high, inner)
    == Int(holds(high - 1, inner)) + times_held_in(low, high - 1, inner)

  if inner >= root { row_splits(low, high, inner / 2) }
}

proof fn row_halves(low: Int, high: Int, inner: Int) {
  require low % 2 == 0, high % 2 == 0, 2 <= low <= high
  claim times_held_in(low, high, inner) == times_held_in(low / 2, high / 2, inner / 2)
}

// One pass of the loop in `of_range`.
proof fn row_moves_up(low: Int, high: Int, inner: Int) {
  require root <= low < high, high <= 2 * inner
  claim times_held_in(low, high, inner)
    == Int(low % 2 == 1 and holds(low, inner))
      + Int(high % 2 == 1 and holds(high - 1, inner))
      + times_held_in((low + 1) / 2, high / 2, inner)

  row_splits(low, high, inner)
  if high % 2 == 1 { row_splits(low + low % 2, high, inner) }
  row_halves(low + low % 2, high - high % 2, inner)
}
