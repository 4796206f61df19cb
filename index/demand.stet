// Ranks the missing positions by how many readers are waiting on them.
//
// A reader is counted only in the blocks of its cover, so a position's readers are the sum of the
// counts on the way from its leaf to the root.

import ./blocks { Block }

// A missing position, and the number of waiting tickets whose needs include it.
pub data Blocker { position: Size, readers: Size }

fn is_worse(a: Blocker, b: Blocker) -> Bool {
  a.readers > b.readers or (a.readers == b.readers and a.position < b.position)
}

pub type Demand {
  // For each block, the number of covers that it's in.
  readers: List<Size>,
  // For each block, its worst missing position, without the readers of the blocks above it.
  worst: List<Blocker?>,
}

pub fn Demand.new(size: Size) -> Demand {
  var worst = List<Blocker?>.filled(2 * size, none)
  for position in 0..size {
    worst[blocks.leaf(size, position)] = Blocker { position, readers: 0 }
  }

  for block in reverse blocks.root..size {
    worst[block] = worse_of(worst[2 * block], worst[2 * block + 1])
  }

  Demand { readers: List<Size>.filled(2 * size, 0), worst }
}

pub fn Demand.add_reader(edit self, cover: [Block]) {
  for block in cover { @change_readers(block, 1) }
}

// The cover has to be one that was added.
pub fn Demand.remove_reader(edit self, cover: [Block]) {
  for block in cover { @change_readers(block, -1) }
}

// Takes a position that's no longer missing out of the ranking.
pub fn Demand.remove_position(edit self, position: Size) {
  leaf = blocks.leaf(@size(), position)
  @worst[leaf] = none
  @update_above(leaf)
}

// A block that the ranking has yet to open. Its `worst` includes the readers above it.
type Candidate { block: Block, readers_above: Size, worst: Blocker }

// The missing positions that have readers, worst first, up to the limit.
pub fn Demand.ranking(self, limit: Size) -> List<Blocker> {
  var ranking = List<Blocker>(), candidates = Heap<Candidate>()
  if @size() > 0 { @offer(blocks.root, 0, edit candidates) }
  while ranking.size < limit and candidates.pop(comes_first) is some(candidate) {
    if candidate.block >= @size() {
      ranking.push(candidate.worst)
    } else {
      readers_above = candidate.readers_above + @readers[candidate.block]
      @offer(2 * candidate.block, readers_above, edit candidates)
      @offer(2 * candidate.block + 1, readers_above, edit candidates)
    }
  }

  ranking
}

fn Demand.offer(self, block: Block, readers_above: Size, edit candidates: Heap<Candidate>) {
  if with_more_readers(@worst[block], readers_above) is some(worst) and worst.readers > 0 {
    candidates.push(Candidate { block, readers_above, worst }, comes_first)
  }
}

fn comes_first(a: Candidate, b: Candidate) -> Bool { is_worse(a.worst, b.worst) }

fn Demand.size(self) -> Size { @worst.size / 2 }

fn Demand.change_readers(edit self, block: Block, change: Int) {
  @readers[block] += change
  @worst[block] = with_more_readers(@worst[block], change)
  @update_above(block)
}

fn Demand.update_above(edit self, changed: Block) {
  var block = changed / 2
  while block >= blocks.root {
    below = worse_of(@worst[2 * block], @worst[2 * block + 1])
    worst = with_more_readers(below, @readers[block])
    if worst == @worst[block] { return }
    @worst[block] = worst
    block /= 2
  }
}

fn worse_of(a: Blocker?, b: Blocker?) -> Blocker? {
  first = a else return b
  second = b else return a
  if is_worse(first, second) { a } else { b }
}

fn with_more_readers(blocker: Blocker?, more: Int) -> Blocker? {
  blocker.map(found => Blocker { ..found, readers: found.readers + more })
}
