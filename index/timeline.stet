// Remembers the order in which positions were recorded, and lists the earliest of a range or list.

must not panic

import ./minima { Minima, unset }

pub type Timeline {
  // For each position, the number of others that were recorded before it.
  turns: Minima,
  next_turn: Size = 0,
}

pub fn Timeline.new(size: Size) -> Timeline { Timeline { turns: Minima.new(size) } }

pub fn Timeline.size(self) -> Size { @turns.size() }

// Records a position that hasn't been recorded.
pub fn Timeline.record(edit self, position: Size) {
  proved require position < @size()

  @turns.set(position, @next_turn)
  @next_turn += 1
}

// Those of these positions that have been recorded, earliest first and once each, up to the limit.
pub fn Timeline.earliest_of(self, positions: [Int], limit: Size) -> List<Int> {
  proved require every position in positions { 0 <= position < @size() }

  var found = Set.of(positions).keys()
  found.retain(position => @turns.get(position) != unset)
  found.sort_by(position => @turns.get(position))
  found.truncate(limit)
  found
}

// A part of a range, with the position in it that was recorded first.
type Piece { from: Size, to: Size, first: Size, turn: Int }

// The positions in from..to that have been recorded, earliest first, up to the limit. Each takes
// O(log n) steps, since it only splits one piece of the range in two.
pub fn Timeline.earliest_in(self, from: Size, to: Size, limit: Size) -> List<Int> {
  proved require from <= to <= @size()

  var found = List<Int>(), pieces = Heap<Piece>()
  @offer(from, to, edit pieces)
  for _ in 0..limit {
    piece = pieces.pop(comes_first) else break
    found.push(piece.first)
    @offer(piece.from, piece.first, edit pieces)
    @offer(piece.first + 1, piece.to, edit pieces)
  }

  found
}

fn Timeline.offer(self, from: Size, to: Size, edit pieces: Heap<Piece>) {
  proved require from <= to <= @size()

  first = @turns.find_lowest(from, to) else return
  pieces.push(Piece { from, to, first, turn: @turns.get(first) }, comes_first)
}

fn comes_first(a: Piece, b: Piece) -> Bool { a.turn < b.turn }
