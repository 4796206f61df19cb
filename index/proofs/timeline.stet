// Why splitting the piece with the earliest position lists a range in the order it was recorded.

part of timeline

spec fn Timeline.has(self, position: Int) -> Bool {
  0 <= position < @size() and @turns.at(position) != unset
}

spec fn Timeline.is_sound(self, piece: Piece) -> Bool {
  piece.from <= piece.first < piece.to <= @size()
    and @has(piece.first)
    and piece.turn == @turns.at(piece.first)
    and every position in piece.from..piece.to { piece.turn <= @turns.at(position) }
}

spec fn Timeline.is_frontier(self, pieces: [Piece]) -> Bool {
  is_heap(pieces, comes_first) and every piece in pieces { @is_sound(piece) }
}

spec fn holders(pieces: [Piece], position: Int) -> Int {
  pieces.count(piece => piece.from <= position < piece.to)
}

// The pieces have lost just this position, which was their earliest.
spec fn Timeline.is_taken(self, first: Int, before: [Piece], after: [Piece]) -> Bool {
  @has(first) and every position in 0..@size() {
    if @has(position) {
      holders(before, position) == holders(after, position) + Int(position == first)
        and (holders(before, position) == 0 or @turns.at(first) <= @turns.at(position))
    }
  }
}

spec fn Timeline.is_in_order(self, positions: [Int]) -> Bool {
  every j in 0..positions.size, i in 0..j { @turns.at(positions[i]) < @turns.at(positions[j]) }
}

// Whether these are the earliest positions in from..to, in order.
spec fn Timeline.is_start(self, from: Int, to: Int, found: [Int]) -> Bool {
  @is_in_order(found)
    and (every listed in found { from <= listed < to and @has(listed) })
    and every position in from..to, listed in found {
      if @has(position) and not found.has(position) { @turns.at(listed) < @turns.at(position) }
    }
}

spec fn Timeline.accounts_for_all(self, from: Int, to: Int, found: [Int], pieces: [Piece]) -> Bool {
  every position in 0..@size() {
    if @has(position) {
      Int(found.has(position)) + holders(pieces, position) == Int(from <= position < to)
    }
  }
}

// Only the start of a list that's in order has all of its earliest positions.
proof fn start_is_unique(timeline: Timeline, all: [Int], found: [Int], limit: Int) {
  require timeline.is_in_order(all), timeline.is_in_order(found), found.size <= limit
  require every listed in found { all.has(listed) }
  require every position in all {
    found.has(position)
      or (found.size == limit
        and every listed in found { timeline.turns.at(listed) < timeline.turns.at(position) })
  }

  decreases found.size
  claim found == all[..min(limit, all.size)]

  if found.size > 0 { start_is_unique(timeline, all[1..], found[1..], limit - 1) }
}

proof fn earliest_come_first(
  timeline: Timeline,
  is_wanted: fn(Int) -> Bool,
  found: [Int],
  limit: Size,
) {
  require timeline.is_in_order(found), found.size <= limit
  require every listed in found { timeline.has(listed) and is_wanted(listed) }
  require every position in timeline.order {
    if is_wanted(position) and not found.has(position) {
      found.size == limit
        and every listed in found { timeline.turns.at(listed) < timeline.turns.at(position) }
    }
  }

  claim found == timeline.order.filter(is_wanted).first_items(limit)

  start_is_unique(timeline, timeline.order.filter(is_wanted), found, limit)
}

proof fn order_is_unique(timeline: Timeline, is_wanted: fn(Int) -> Bool, found: [Int]) {
  spec all = timeline.order.filter(is_wanted)

  require timeline.is_in_order(found)
  require every listed in found { timeline.has(listed) and is_wanted(listed) }
  require every position in timeline.order {
    if is_wanted(position) { found.has(position) }
  }

  claim found == all

  start_is_unique(timeline, all, found, max(found.size, all.size))
}
