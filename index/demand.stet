// Ranks the missing positions by how many readers are waiting on them, and lists those in a range.
//
// A reader is counted only in the blocks of its cover, so a position's readers are the sum of the
// counts on the way from its leaf to the root.

must not panic

import ./blocks { Block, holds, is_cover, times_held }
import ./terms { is_strictly_ascending }

part proofs/demand

// A missing position, and the number of waiting tickets whose needs include it.
pub data Blocker { position: Size, readers: Size }

// The most readers that a position can have, since they're counted in a Size.
pub const max_load = 1 << 56

fn is_worse(a: Blocker, b: Blocker) -> Bool {
  a.readers > b.readers or (a.readers == b.readers and a.position < b.position)
}

pub type Demand {
  // For each block, the number of covers that it's in.
  readers: List<Size>,
  // For each block, its worst missing position, without the readers of the blocks above it.
  worst: List<Blocker?>,
}
  claim @readers.size == @worst.size and @worst.size % 2 == 0
  claim is_current_except(@readers, @worst, 0)
  claim loads_fit(@readers)

pub fn Demand.new(size: Size) -> Demand {
  claim result.size() == size
  claim every position in 0..size { result.is_missing(position) and result.load(position) == 0 }
  claim every block: Block { result.readers_at(block) == 0 }

  var worst = List<Blocker?>.filled(2 * size, none)
  for position in 0..size {
    worst[blocks.leaf(size, position)] = Blocker { position, readers: 0 }
  }

  for block in reverse blocks.root..size {
    invariant every done in max(block, blocks.root)..size {
      worst[done] == worse_of(worst[2 * done], worst[2 * done + 1])
    }

    worst[block] = worse_of(worst[2 * block], worst[2 * block + 1])
  }

  Demand { readers: List<Size>.filled(2 * size, 0), worst }
}

pub fn Demand.add_reader(edit self, cover: [Block]) {
  proved require is_cover(@size(), cover)
  proved require every position in 0..@size() { @load(position) < max_load }
  claim @has_changed_by(old self, cover, 1)

  for at, block in cover {
    invariant @has_changed_by(old self, cover[..at], 1)

    prove every position in 0..@size() {
      times_held(cover[..at + 1], @size() + position) <= times_held(cover, @size() + position)
    }

    @change_block(block, 1)
  }
}

// The cover has to be one that was added.
pub fn Demand.remove_reader(edit self, cover: [Block]) {
  proved require is_cover(@size(), cover)
  proved require every block in cover { @readers_at(block) >= cover.count_of(block) }
  claim @has_changed_by(old self, cover, -1)

  for at, block in cover {
    invariant @has_changed_by(old self, cover[..at], -1)

    @change_block(block, -1)
  }
}

// Takes a position that's no longer missing out of the ranking.
pub fn Demand.remove_position(edit self, position: Size) {
  proved require position < @size()
  claim @size() == (old self).size()
  claim every block: Block { @readers_at(block) == (old self).readers_at(block) }
  claim every each in 0..@size() {
    @load(each) == (old self).load(each)
      and @is_missing(each) == ((old self).is_missing(each) and each != position)
  }

  leaf = blocks.leaf(@size(), position)
  @worst[leaf] = none
  update_above(@readers, edit @worst, leaf)
}

// The missing positions in from..to, lowest first, up to the limit. Each takes O(log n) steps, and
// so does finding that there are no more.
pub fn Demand.missing_in(self, from: Int, to: Int, limit: Size) -> List<Int> {
  proved require 0 <= from <= to <= @size()
  claim result.size <= limit
  claim every position in result { from <= position < to and @is_missing(position) }
  claim is_strictly_ascending(result)
  claim every position in from..to {
    if @is_missing(position) and not result.has(position) {
      result.size == limit and every listed in result { listed < position }
    }
  }

  // The block holds `width` positions from `start` on. It narrows toward a missing position, and
  // widens again as it moves along.
  var found = List<Int>(), start = from, block = blocks.leaf(@size(), from), width = 1
  while start < to and found.size < limit {
    invariant from <= start <= to and found.size <= limit
    invariant blocks.is_power_of_two(width) and block * width == @size() + start
    invariant every position in found { from <= position < start and @is_missing(position) }

    // No missing position has been passed over.
    invariant every position in from..start {
      if @is_missing(position) { found.has(position) }
    }

    while width > 1 and (start + width > to or @worst[block] is not none) {
      block *= 2
      width /= 2
    }

    prove every position in start..start + width {
      if @is_missing(position) { @worst[block] is not none }
    } by {
      blocks.holds_a_range(@size(), block, start, width, position)
      worst_is_a_bound(self, block, position)
    }

    if @worst[block] is not none { found.push(start) }
    start += width
    block += 1
    if block % 2 == 0 {
      block /= 2
      width *= 2
    }
  }

  found
}

// A block that the ranking has yet to open. Its `worst` includes the readers above it.
type Candidate { block: Block, readers_above: Size, worst: Blocker }

// The missing positions that have readers, worst first, up to the limit.
pub fn Demand.ranking(self, limit: Size) -> List<Blocker> {
  claim result.size <= limit and @is_top(result)
  claim result.size == limit or every position in 0..@size() {
    if @is_wanted(position) { lists(result, position) }
  }

  var ranking = List<Blocker>(), candidates = Heap<Candidate>()
  if @size() > 0 {
    proof block_count(self, blocks.root)
    @offer(blocks.root, 0, edit candidates)
  }

  prove every position in 0..@size() { holds(blocks.root, @size() + position) } by {
    root_holds(@size() + position)
  }

  // No block is a candidate twice, so there are always enough passes.
  for pass in 0..@worst.size {
    // The ranking is right so far, and each wanted position that it lacks is in one candidate.
    invariant @is_top(ranking) and @accounts_for_all(ranking, candidates.items())
    invariant ranking.size <= limit and @blocks_left(candidates.items()) <= @worst.size - pass

    if ranking.size == limit { break }
    spec frontier = candidates.items()
    candidate = @pop_worst(edit candidates) else break
    if candidate.block >= @size() {
      proof leaf_is_next(self, ranking, frontier, candidates.items(), candidate)
      ranking.push(candidate.worst)
    } else {
      @open(candidate, edit candidates)
    }
  }

  ranking
}

fn Demand.pop_worst(self, edit candidates: Heap<Candidate>) -> Candidate? {
  proved require @is_frontier(candidates.items())
  claim @is_frontier(candidates.items())
  claim if result is some(first) {
    @is_popped(first, (old candidates).items(), candidates.items())
      and @blocks_left(candidates.items())
        == @blocks_left((old candidates).items()) - @blocks_in(first.block)
  } else {
    (old candidates).items().size == 0
  }

  candidates.pop(comes_first)
}

fn Demand.open(self, parent: Candidate, edit candidates: Heap<Candidate>) {
  proved require @is_frontier(candidates.items()) and @is_sound(parent) and parent.block < @size()
  claim @is_frontier(candidates.items())
  claim @has_gained(parent.block, (old candidates).items(), candidates.items())
  claim @blocks_left(candidates.items())
    < @blocks_left((old candidates).items()) + @blocks_in(parent.block)

  prove every position in 0..@size() {
    Int(holds(parent.block, @size() + position))
      == Int(holds(2 * parent.block, @size() + position))
        + Int(holds(2 * parent.block + 1, @size() + position))
  } by {
    blocks.one_child_holds(parent.block, @size() + position)
  }

  readers_above = parent.readers_above + @readers[parent.block]
  @offer(2 * parent.block, readers_above, edit candidates)
  @offer(2 * parent.block + 1, readers_above, edit candidates)
}

fn Demand.offer(self, block: Block, readers_above: Size, edit candidates: Heap<Candidate>) {
  proved require blocks.root <= block < @worst.size and readers_above == total(@readers, block / 2)
  proved require @is_frontier(candidates.items())
  claim @is_frontier(candidates.items())
  claim @has_gained(block, (old candidates).items(), candidates.items())
  claim @blocks_left(candidates.items())
    <= @blocks_left((old candidates).items()) + @blocks_in(block)

  prove every position in 0..@size() { @is_bounded(block, position) } by {
    worst_is_a_bound(self, block, position)
  }

  proof worst_is_real(@readers, @worst, 0, block)
  if with_more_readers(@worst[block], readers_above) is some(worst) and worst.readers > 0 {
    candidates.push(Candidate { block, readers_above, worst }, comes_first)
  }
}

fn comes_first(a: Candidate, b: Candidate) -> Bool { is_worse(a.worst, b.worst) }

pub fn Demand.size(self) -> Size { @worst.size / 2 }

fn Demand.change_block(edit self, block: Block, change: Int) {
  proved require blocks.root <= block < @worst.size and @readers_at(block) + change >= 0
  proved require every position in 0..@size() {
    if holds(block, @size() + position) { @load(position) + change <= max_load }
  }

  claim @size() == (old self).size()
  claim every each: Block {
    @readers_at(each) == (old self).readers_at(each) + if each == block { change } else { 0 }
  }

  claim every position in 0..@size() { @is_missing(position) == (old self).is_missing(position) }
  claim every position in 0..@size() {
    @load(position)
      == (old self).load(position) + if holds(block, @size() + position) { change } else { 0 }
  }

  spec size = @size()
  proof total_includes(@readers, block, size + blocks.position_in(size, block))
  proof worst_is_real(@readers, @worst, 0, block)
  @readers[block] += change
  @worst[block] = with_more_readers(@worst[block], change)
  prove every position in 0..size { total(@readers, size + position) <= max_load } by {
    total_changes(old @readers, @readers, block, size + position)
  }

  update_above(@readers, edit @worst, block)
}

fn update_above(readers: [Size], edit worst: List<Blocker?>, changed: Block) {
  proved require readers.size == worst.size and worst.size % 2 == 0 and changed < worst.size
  proved require is_current_except(readers, worst, changed / 2) and loads_fit(readers)
  claim worst.size == old worst.size and is_current_except(readers, worst, 0)
  claim every leaf in worst.size / 2..worst.size { worst[leaf] == (old worst)[leaf] }

  var block = changed / 2
  while block >= blocks.root {
    // Only this block can be out of date, so the walk can stop as soon as it isn't.
    invariant is_current_except(readers, worst, block)

    proof worst_is_real(readers, worst, block, 2 * block)
    proof worst_is_real(readers, worst, block, 2 * block + 1)
    current = with_more_readers(worse_of(worst[2 * block], worst[2 * block + 1]), readers[block])
    if current == worst[block] { return }
    worst[block] = current
    block /= 2
  }
}

fn worse_of(a: Blocker?, b: Blocker?) -> Blocker? {
  first = a else return b
  second = b else return a
  if is_worse(first, second) { a } else { b }
}

fn with_more_readers(blocker: Blocker?, more: Int) -> Blocker? {
  proved require if blocker is some(found) { 0 <= found.readers + more <= max_load }

  blocker.map(found => Blocker { ..found, readers: found.readers + more })
}

pub spec fn Demand.is_missing(self, position: Int) -> Bool {
  0 <= position < @size() and @worst[@size() + position] is not none
}

// The number of readers whose covers hold a position.
pub spec fn Demand.load(self, position: Int) -> Int { total(@readers, @size() + position) }

// The number of covers that this very block is in.
pub spec fn Demand.readers_at(self, block: Block) -> Int { @readers.get(block) else 0 }

pub spec fn Demand.is_wanted(self, position: Int) -> Bool {
  @is_missing(position) and @load(position) > 0
}

pub spec fn Demand.has_changed_by(self, before: Demand, cover: [Block], change: Int) -> Bool {
  @size() == before.size()
    and (every block: Block {
      @readers_at(block) == before.readers_at(block) + change * cover.count_of(block)
    })
    and every position in 0..@size() {
      @is_missing(position) == before.is_missing(position)
        and @load(position)
          == before.load(position) + change * times_held(cover, @size() + position)
    }
}

pub spec fn lists(ranking: [Blocker], position: Int) -> Bool {
  any blocker in ranking { blocker.position == position }
}

pub spec fn Blocker.outranks(self, position: Int, readers: Int) -> Bool {
  @readers > readers or (@readers == readers and @position < position)
}

// Whether this is the start of the full ranking.
pub spec fn Demand.is_top(self, ranking: [Blocker]) -> Bool {
  (every blocker in ranking {
    @is_wanted(blocker.position) and blocker.readers == @load(blocker.position)
  })
    and (every j in 0..ranking.size, i in 0..j {
      ranking[i].outranks(ranking[j].position, ranking[j].readers)
    })
    and every position in 0..@size(), blocker in ranking {
      if @is_wanted(position) and not lists(ranking, position) {
        blocker.outranks(position, @load(position))
      }
    }
}
