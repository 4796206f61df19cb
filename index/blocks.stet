// Groups an array's positions into a binary tree of blocks (a bottom-up segment tree), so that any
// range is made of only a few of them.
//
// In an array of n cells, block n + p holds just position p, and each block b from 1 to n - 1 holds
// what blocks 2b and 2b + 1 do. So b / 2 is a block's parent, and there's no block 0. This works
// whether or not n is a power of two.

part proofs/blocks

pub type Block = Size

// The block that holds every position.
pub const root = 1

// The block that holds just this position.
pub fn leaf(size: Size, position: Size) -> Block {
  proved require position <= size <= Size.max_items()

  size + position
}

// Whether `inner` is this block or one below it.
pub spec fn holds(block: Int, inner: Int) -> Bool {
  claim if result { root <= block <= inner }

  inner >= root and (inner == block or holds(block, inner / 2))
}

pub spec fn times_held(cover: [Block], inner: Int) -> Int {
  cover.count(block => holds(block, inner))
}

// A cover is a list of blocks that don't overlap.
pub spec fn is_cover(size: Int, cover: [Block]) -> Bool {
  (every block in cover { root <= block < 2 * size })
    and every position in 0..size { times_held(cover, size + position) <= 1 }
}

// Returns at most two blocks of each width, which together hold each position in from..to once.
pub fn of_range(size: Size, from: Size, to: Size) -> List<Block> {
  require from <= to <= size
  proved require size <= Size.max_items()
  claim is_cover(size, result)
  claim every position in 0..size {
    times_held(result, size + position) == Int(from <= position < to)
  }

  var blocks = List<Block>(), low = leaf(size, from), high = leaf(size, to)

  while low < high {
    invariant low <= high <= 2 * size and high <= 2 * low
    invariant every position in 0..size {
      times_held(blocks, size + position) + times_held_in(low, high, size + position)
        == Int(from <= position < to)
    }

    spec was_low = low
    spec was_high = high

    // Take each end whose sibling is outside the range. The rest pair up into their parents.
    if low % 2 == 1 {
      blocks.push(low)
      low += 1
    }

    if high % 2 == 1 {
      high -= 1
      blocks.push(high)
    }

    low /= 2
    high /= 2
    prove every position in 0..size {
      times_held(blocks, size + position) + times_held_in(low, high, size + position)
        == Int(from <= position < to)
    } by {
      row_moves_up(was_low, was_high, size + position)
    }
  }

  blocks
}

// Returns blocks that together hold each of these positions once, however often it's listed.
pub fn of_positions(size: Size, positions: [Int]) -> List<Block> {
  require every position in positions { 0 <= position < size }
  proved require size <= Size.max_items()
  claim is_cover(size, result)
  claim every position in 0..size {
    times_held(result, size + position) == Int(positions.has(position))
  }

  claim result.size == range_list(0, size).count(position => positions.has(position))

  var blocks = List<Block>(), seen = Set<Int>()
  for at, listed in positions {
    invariant every block in blocks { root <= block < 2 * size }
    invariant blocks.size == range_list(0, size).count(position => positions[..at].has(position))
    invariant every position in 0..size { seen.has(position) == positions[..at].has(position) }
    invariant every position in 0..size {
      times_held(blocks, size + position) == Int(seen.has(position))
    }

    prove every position in 0..size {
      holds(size + listed, size + position) == (listed == position)
    }

    proof count_differs_at(
      range_list(0, size),
      listed,
      position => positions[..at].has(position),
      position => positions[..at + 1].has(position),
    )
    if seen.add(listed) { blocks.push(leaf(size, listed)) }
  }

  blocks
}
