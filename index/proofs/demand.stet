// Why each block knows its worst position, and why opening the worst block first ranks them all.

part of demand

// The readers of a block and of all those above it.
spec fn total(readers: [Size], block: Int) -> Int {
  claim result >= 0
  claim if readers.all(count => count == 0) { result == 0 }

  if block < blocks.root { 0 } else { (readers.get(block) else 0) + total(readers, block / 2) }
}

proof fn total_changes(before: [Size], after: [Size], changed: Int, block: Int) {
  require 0 <= changed < before.size, after.size == before.size
  require after == before.with_item_at(changed, after[changed])
  claim total(after, block)
    == total(before, block)
      + if holds(changed, block) { after[changed] - before[changed] } else { 0 }

  if block >= blocks.root { total_changes(before, after, changed, block / 2) }
}

proof fn total_includes(readers: [Size], block: Int, inner: Int) {
  require holds(block, inner)
  claim total(readers, inner) >= total(readers, block)

  if inner != block { total_includes(readers, block, inner / 2) }
}

spec fn loads_fit(readers: [Size]) -> Bool {
  every position in 0..readers.size / 2 { total(readers, readers.size / 2 + position) <= max_load }
}

// Whether a block's worst position agrees with its readers, and with its children if it has any.
spec fn is_current(readers: [Size], worst: [Blocker?], block: Int) -> Bool {
  size = worst.size / 2
  if not (readers.size == worst.size and blocks.root <= block < worst.size) { return false }
  if block >= size {
    return if worst[block] is some(own) {
      own.position == block - size and own.readers == readers[block]
    } else {
      true
    }
  }

  below = worse_of(worst[2 * block], worst[2 * block + 1]) else return worst[block] is none
  worst[block] is some(own)
    and own.position == below.position
    and own.readers == below.readers + readers[block]
}

spec fn is_current_except(readers: [Size], worst: [Blocker?], stale: Int) -> Bool {
  every block in blocks.root..worst.size { block == stale or is_current(readers, worst, block) }
}

// Below a stale block, a block's worst is one of its own positions, with that position's readers.
proof fn worst_is_real(readers: [Size], worst: [Blocker?], stale: Int, block: Int) {
  spec size = worst.size / 2

  require readers.size == worst.size, worst.size % 2 == 0, is_current_except(readers, worst, stale)
  require 0 <= stale < block < worst.size
  decreases worst.size - block

  claim if worst[block] is some(own) {
    own.position < size
      and holds(block, size + own.position)
      and own.readers >= readers[block]
      and own.readers + total(readers, block / 2) == total(readers, size + own.position)
  }

  if block < size {
    worst_is_real(readers, worst, stale, 2 * block)
    worst_is_real(readers, worst, stale, 2 * block + 1)
    if worst[block] is some(own) { blocks.one_child_holds(block, size + own.position) }
  }
}

// If a block holds a missing position, that's no worse than the block's worst.
spec fn Demand.is_bounded(self, block: Int, position: Int) -> Bool {
  not (@is_missing(position) and holds(block, @size() + position))
    or (@worst[block] is some(worst)
      and worst.outranks(position + 1, @load(position) - total(@readers, block / 2)))
}

proof fn worst_is_a_bound(demand: Demand, block: Int, position: Int) {
  require blocks.root <= block < demand.worst.size
  decreases demand.worst.size - block
  claim demand.is_bounded(block, position)

  blocks.one_child_holds(block, demand.size() + position)
  if block < demand.size() {
    worst_is_a_bound(demand, 2 * block, position)
    worst_is_a_bound(demand, 2 * block + 1, position)
  }
}

proof fn root_holds(block: Int) {
  require block >= blocks.root
  claim holds(blocks.root, block)

  if block > blocks.root { root_holds(block / 2) }
}

spec fn Demand.is_sound(self, candidate: Candidate) -> Bool {
  blocks.root <= candidate.block < @worst.size
    and candidate.readers_above == total(@readers, candidate.block / 2)
    and @worst[candidate.block] is some(worst)
    and candidate.worst.position == worst.position
    and candidate.worst.readers == worst.readers + candidate.readers_above
    and candidate.worst.readers > 0
}

spec fn Demand.is_frontier(self, candidates: [Candidate]) -> Bool {
  is_heap(candidates, comes_first) and every candidate in candidates { @is_sound(candidate) }
}

// The number of blocks from this one down.
spec fn Demand.blocks_in(self, block: Int) -> Int {
  decreases max(@size() - block, 0)
  claim result >= 1

  if blocks.root <= block < @size() {
    1 + @blocks_in(2 * block) + @blocks_in(2 * block + 1)
  } else {
    1
  }
}

spec fn Demand.width(self, block: Int) -> Int {
  range_list(0, @size()).count(position => holds(block, @size() + position))
}

proof fn block_count(demand: Demand, block: Int) {
  spec size = demand.size()

  require blocks.root <= block < 2 * size
  decreases 2 * size - block

  claim demand.blocks_in(block) < 2 * demand.width(block)

  if block < size {
    block_count(demand, 2 * block)
    block_count(demand, 2 * block + 1)
    prove every position in 0..size {
      Int(holds(block, size + position))
        == Int(holds(2 * block, size + position)) + Int(holds(2 * block + 1, size + position))
    } by {
      blocks.one_child_holds(block, size + position)
    }
  } else {
    prove holds(block, size + range_list(0, size)[block - size])
  }
}

// The blocks that could still become candidates. This falls on every pass of the ranking.
spec fn Demand.blocks_left(self, candidates: [Candidate]) -> Int {
  candidates.sum(candidate => @blocks_in(candidate.block))
}

spec fn Demand.holders(self, candidates: [Candidate], position: Int) -> Int {
  candidates.count(candidate => holds(candidate.block, @size() + position))
}

spec fn Demand.has_gained(self, block: Int, before: [Candidate], after: [Candidate]) -> Bool {
  every position in 0..@size() {
    if @is_wanted(position) {
      @holders(after, position)
        == @holders(before, position) + Int(holds(block, @size() + position))
    }
  }
}

spec fn Demand.is_popped(self, first: Candidate, before: [Candidate], after: [Candidate]) -> Bool {
  @is_sound(first)
    and @has_gained(first.block, after, before)
    and every other in after { not comes_first(other, first) }
}

// Each position that has readers is either ranked, or in just one candidate.
spec fn Demand.accounts_for_all(self, ranking: [Blocker], candidates: [Candidate]) -> Bool {
  every position in 0..@size() {
    if @is_wanted(position) {
      Int(lists(ranking, position)) + @holders(candidates, position) == 1
    }
  }
}

proof fn outranks_the_rest(demand: Demand, first: Candidate, rest: [Candidate], position: Int) {
  require every other in rest { demand.is_sound(other) and not comes_first(other, first) }
  claim if demand.is_wanted(position) and demand.holders(rest, position) > 0 {
    first.worst.outranks(position + 1, demand.load(position))
  }

  prove every other in rest { demand.is_bounded(other.block, position) } by {
    worst_is_a_bound(demand, other.block, position)
  }
}

proof fn leaf_is_next(
  demand: Demand,
  ranking: [Blocker],
  before: [Candidate],
  after: [Candidate],
  leaf: Candidate,
) {
  spec size = demand.size()

  require demand.is_top(ranking), demand.accounts_for_all(ranking, before)
  require demand.is_popped(leaf, before, after), demand.is_frontier(after), leaf.block >= size

  claim demand.accounts_for_all(ranking + [leaf.worst], after)
  claim demand.is_top(ranking + [leaf.worst])

  prove every position in 0..size {
    if demand.is_wanted(position) and not lists(ranking + [leaf.worst], position) {
      leaf.worst.outranks(position, demand.load(position))
    }
  } by {
    outranks_the_rest(demand, leaf, after, position)
  }
}
