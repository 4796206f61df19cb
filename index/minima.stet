// Keeps a number for each position, and finds the lowest in any range, or one that's within a
// limit, in O(log n) steps.

must not panic

import ./blocks { Block, holds }

// What each position starts with. It's above any limit.
pub const unset = Int.max_value()

pub type Minima {
  // For each block, the lowest number of its positions.
  lowest: List<Int>,
}
  claim @lowest.size % 2 == 0 and is_current_except(@lowest, 0)

pub fn Minima.new(size: Size) -> Minima {
  claim result.size() == size and every position in 0..size { result.at(position) == unset }

  Minima { lowest: List.filled(2 * size, unset) }
}

pub fn Minima.size(self) -> Size { @lowest.size / 2 }

pub fn Minima.get(self, position: Size) -> Int {
  proved require position < @size()
  claim result == @at(position)

  @lowest[blocks.leaf(@size(), position)]
}

pub fn Minima.set(edit self, position: Size, number: Int) {
  proved require position < @size()
  claim @size() == (old self).size()
  claim every each in 0..@size() {
    @at(each) == if each == position { number } else { (old self).at(each) }
  }

  leaf = blocks.leaf(@size(), position)
  @lowest[leaf] = number
  update_above(edit @lowest, leaf)
}

fn update_above(edit lowest: List<Int>, changed: Block) {
  proved require lowest.size % 2 == 0 and changed < lowest.size
  proved require is_current_except(lowest, changed / 2)
  claim lowest.size == old lowest.size and is_current_except(lowest, 0)
  claim every leaf in lowest.size / 2..lowest.size { lowest[leaf] == (old lowest)[leaf] }

  var block = changed / 2
  while block >= blocks.root {
    // Only this block can be out of date, so the walk can stop as soon as it isn't.
    invariant is_current_except(lowest, block)

    current = min(lowest[2 * block], lowest[2 * block + 1])
    if current == lowest[block] { return }
    lowest[block] = current
    block /= 2
  }
}

// Any position in from..to whose number is at most the limit.
pub fn Minima.find(self, from: Size, to: Size, limit: Size) -> Size? {
  proved require from <= to <= @size()
  claim if result is some(position) {
    from <= position < to and @at(position) <= limit
  } else {
    every position in from..to { @at(position) > limit }
  }

  cover = blocks.of_range(@size(), from, to)
  prove every block in cover, position in from..to {
    if holds(block, @size() + position) { @lowest[block] <= @at(position) }
  } by {
    lowest_is_a_bound(@lowest, block, @size() + position)
  }

  position = @lowest_in(try cover.first_where(block => @lowest[block] <= limit))
  prove blocks.times_held(cover, @size() + position) > 0
  position
}

// A position in from..to that has the lowest number, or none if they're all unset.
pub fn Minima.find_lowest(self, from: Size, to: Size) -> Size? {
  proved require from <= to <= @size()
  claim if result is some(position) {
    from <= position < to
      and @at(position) != unset
      and every other in from..to { @at(position) <= @at(other) }
  } else {
    every position in from..to { @at(position) == unset }
  }

  cover = blocks.of_range(@size(), from, to)
  prove every block in cover, position in from..to {
    if holds(block, @size() + position) { @lowest[block] <= @at(position) }
  } by {
    lowest_is_a_bound(@lowest, block, @size() + position)
  }

  top = try cover.min_by(block => @lowest[block])
  if @lowest[top] == unset { return none }
  position = @lowest_in(top)
  prove blocks.times_held(cover, @size() + position) > 0
  position
}

// A position in this block that has the block's lowest number.
fn Minima.lowest_in(self, top: Block) -> Size {
  proved require blocks.root <= top < @lowest.size
  claim result < @size() and holds(top, @size() + result) and @at(result) == @lowest[top]

  // The lower bound always holds. It lets an importer see that the loop ends, without the claims.
  var block = top
  while blocks.root <= block < @size() {
    block = if @lowest[2 * block] == @lowest[block] { 2 * block } else { 2 * block + 1 }
  }

  block - @size()
}

pub spec fn Minima.at(self, position: Int) -> Int { @lowest.get(@size() + position) else unset }

spec fn is_current_except(lowest: [Int], stale: Int) -> Bool {
  every block in blocks.root..lowest.size / 2 {
    block == stale or lowest[block] == min(lowest[2 * block], lowest[2 * block + 1])
  }
}

proof fn lowest_is_a_bound(lowest: [Int], block: Int, inner: Int) {
  require lowest.size % 2 == 0, is_current_except(lowest, 0), inner < lowest.size
  claim if holds(block, inner) { lowest[block] <= lowest[inner] }

  if inner > blocks.root { lowest_is_a_bound(lowest, block, inner / 2) }
}
