// Remembers the order in which positions were recorded, and lists the earliest of a range or list.

must not panic

import ./minima { Minima, unset }
import ./terms { has_no_repeats }

part proofs/timeline

pub type Timeline {
  // For each position, the number of others that were recorded before it.
  turns: Minima,
  next_turn: Size = 0,
  // The positions that have been recorded, earliest first.
  pub readonly order: ProofOnly<List<Int>>,
}
  claim @next_turn == @order.size
  claim every turn, position in @order {
    0 <= position < @turns.size() and @turns.at(position) == turn
  }

  claim every position in 0..@turns.size() { @turns.at(position) == unset or @order.has(position) }

pub fn Timeline.new(size: Size) -> Timeline {
  claim result.size() == size and result.order.size == 0

  Timeline { turns: Minima.new(size), order: proof_only(List<Int>()) }
}

pub fn Timeline.size(self) -> Size { @turns.size() }

// Records a position that hasn't been recorded.
pub fn Timeline.record(edit self, position: Size) {
  proved require position < @size() and not @order.has(position)
  claim @size() == (old self).size() and @order == old @order + [position]

  proof pigeonhole_in_range(@order, each => each, 0, @size())
  @turns.set(position, @next_turn)
  @next_turn += 1
  @order = proof_only(@order + [position])
}

// Those of these positions that have been recorded, earliest first and once each, up to the limit.
pub fn Timeline.earliest_of(self, positions: [Int], limit: Size) -> List<Int> {
  proved require every position in positions { 0 <= position < @size() }
  claim result == @order.filter(position => positions.has(position)).first_items(limit)

  var found = @sorted(@recorded_among(positions))
  proof order_is_unique(self, position => positions.has(position), found)
  found.truncate(limit)
  found
}

fn Timeline.recorded_among(self, positions: [Int]) -> List<Int> {
  proved require every position in positions { 0 <= position < @size() }
  claim has_no_repeats(result)
  claim every position: Int {
    result.has(position) == (positions.has(position) and @has(position))
  }

  var recorded = Set<Int>()
  for at, position in positions {
    invariant every each: Int {
      recorded.has(each) == (positions[..at].has(each) and @has(each))
    }

    if @turns.get(position) != unset { recorded.add(position) }
  }

  recorded.keys()
}

fn Timeline.sorted(self, positions: [Int]) -> List<Int> {
  proved require has_no_repeats(positions) and every position in positions { @has(position) }
  claim @is_in_order(result)
    and every position: Int { result.has(position) == positions.has(position) }

  var entries = positions.map(position => (@turns.get(position), position))
  entries.sort()
  entries.map(((_, position)) => position)
}

// A part of a range, with the position in it that was recorded first.
type Piece { from: Size, to: Size, first: Size, turn: Int }

// The positions in from..to that have been recorded, earliest first, up to the limit. Each takes
// O(log n) steps, since it only splits one piece of the range in two.
pub fn Timeline.earliest_in(self, from: Size, to: Size, limit: Size) -> List<Int> {
  proved require from <= to <= @size()
  claim result == @order.filter(position => from <= position < to).first_items(limit)

  var found = List<Int>(), pieces = Heap<Piece>()
  @offer(from, to, edit pieces)
  for pass in 0..limit {
    // What's found is right so far, and each position that it lacks is in one piece.
    invariant found.size == pass and @is_frontier(pieces.items())
    invariant @is_start(from, to, found) and @accounts_for_all(from, to, found, pieces.items())

    first = @take_first(edit pieces) else break
    found.push(first)
  }

  proof earliest_come_first(self, position => from <= position < to, found, limit)
  found
}

// Takes the earliest position out of the pieces, and leaves what was on either side of it.
fn Timeline.take_first(self, edit pieces: Heap<Piece>) -> Size? {
  proved require @is_frontier(pieces.items())
  claim @is_frontier(pieces.items())
  claim if result is some(first) {
    @is_taken(first, (old pieces).items(), pieces.items())
  } else {
    (old pieces).items().size == 0
  }

  piece = try pieces.pop(comes_first)
  @offer(piece.from, piece.first, edit pieces)
  @offer(piece.first + 1, piece.to, edit pieces)
  piece.first
}

fn Timeline.offer(self, from: Size, to: Size, edit pieces: Heap<Piece>) {
  proved require from <= to <= @size() and @is_frontier(pieces.items())
  claim @is_frontier(pieces.items())
  claim every position in 0..@size() {
    if @has(position) {
      holders(pieces.items(), position)
        == holders((old pieces).items(), position) + Int(from <= position < to)
    }
  }

  first = @turns.find_lowest(from, to) else return
  pieces.push(Piece { from, to, first, turn: @turns.get(first) }, comes_first)
}

fn comes_first(a: Piece, b: Piece) -> Bool { a.turn < b.turn }
