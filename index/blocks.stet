// Groups an array's positions into a binary tree of blocks (a bottom-up segment tree), so that any
// range is made of only a few of them.
//
// In an array of n cells, block n + p holds just position p, and each block b from 1 to n - 1 holds
// what blocks 2b and 2b + 1 do. So b / 2 is a block's parent, and there's no block 0. This works
// whether or not n is a power of two.

pub type Block = Size

// The block that holds every position.
pub const root = 1

// The block that holds just this position.
pub fn leaf(size: Size, position: Size) -> Block { size + position }

// Returns at most two blocks of each width, which together hold each position in from..to once.
pub fn of_range(size: Size, from: Size, to: Size) -> List<Block> {
  require from <= to <= size

  var blocks = List<Block>(), low = leaf(size, from), high = leaf(size, to)
  while low < high {
    // Take each end whose sibling is outside the range. The rest pair up into their parents.
    if low % 2 == 1 {
      blocks.push(low)
      low += 1
    }

    if high % 2 == 1 {
      high -= 1
      blocks.push(high)
    }

    low /= 2
    high /= 2
  }

  blocks
}

// Returns blocks that together hold each of these positions once, however often it's listed.
pub fn of_positions(size: Size, positions: [Int]) -> List<Block> {
  require every position in positions { 0 <= position < size }

  Set.of(positions).map(position => leaf(size, position))
}
