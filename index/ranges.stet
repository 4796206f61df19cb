// Holds spans of positions, and takes out those that lie within another span or around a position.
//
// Each one that's taken costs O(log n) steps, and so does finding that there are no more. The spans
// that stay are never visited, whether they're the same, nested or overlapping.

must not panic

import ./points { Points }
import ./room { Room }
import ./stretches { Span }
import ./terms { has_no_repeats }

pub type Search = within(Span) | around(Size)

pub type Ranges {
  spans: Map<Int, Span> = Map(),
  room: Room = Room.new(),
  // Each span is at its first position, with its `to` as the key.
  by_first: Points,
  // And it's at its last position, with its `from` as the key.
  by_last: Points,
}
  claim @by_first.size() == @by_last.size()
  claim every _, span in @spans { span.from < span.to <= @by_first.size() }
  claim every position: Size, id: Int {
    @by_first.key_of(position, id)
      == if @spans.get(id) is some(span) and span.from == position { span.to } else { none }
  }

  claim every position: Size, id: Int {
    @by_last.key_of(position, id)
      == if @spans.get(id) is some(span) and span.to - 1 == position { span.from } else { none }
  }

pub fn Ranges.new(size: Size) -> Ranges {
  claim result.size() == size and every id: Int { result.span(id) is none }

  Ranges { by_first: Points.new(size), by_last: Points.new(size) }
}

pub fn Ranges.size(self) -> Size { @by_first.size() }

// Adds a span that isn't empty, under an id that isn't in use.
pub fn Ranges.add(edit self, id: Int, span: Span) {
  proved require span.from < span.to <= @size() and @span(id) is none
  claim @span(id) == span and @size() == (old self).size()
  claim every other: Int { other == id or @span(other) == (old self).span(other) }

  @spans[id] = span
  @room.fit_map(edit @spans)
  @by_first.add(span.from, id, span.to)
  @by_last.add(span.to - 1, id, span.from)
}

// Removes a span, if there's one with this id.
pub fn Ranges.remove(edit self, id: Int) {
  claim @span(id) is none and @size() == (old self).size()
  claim every other: Int { other == id or @span(other) == (old self).span(other) }
  claim @spans.size == old @spans.size - Int((old self).span(id) is not none)

  span = @spans.swap_remove(id) else return
  @room.fit_map(edit @spans)
  @by_first.remove(span.from, id)
  @by_last.remove(span.to - 1, id)
}

// Removes the spans that match, and returns their ids, in no particular order.
pub fn Ranges.take_all(edit self, search: Search) -> List<Int> {
  proved require search.fits(@size())
  claim every id: Int { result.has(id) == (old self).matches(id, search) }
  claim @has_lost_just(old self, result)

  var taken = List<Int>()
  count = @spans.size
  for pass in 0..count {
    invariant @spans.size == count - pass and @has_lost_just(old self, taken)

    id = @find(search) else break
    @remove(id)
    taken.push(id)
  }

  taken
}

fn Ranges.find(self, search: Search) -> Int? {
  proved require search.fits(@size())
  claim if result is some(id) {
    @matches(id, search)
  } else {
    every id: Int { not @matches(id, search) }
  }

  prove every id, span in @spans {
    @by_first.key_of(span.from, id) == span.to and @by_last.key_of(span.to - 1, id) == span.from
  }

  match search {
    :within(outer) => @by_first.find(outer.from, outer.to, limit: outer.to)
    :around(position) => @by_last.find(position, @size(), limit: position)
  }
}

pub spec fn Ranges.span(self, id: Int) -> Span? { @spans.get(id) }

pub spec fn Ranges.matches(self, id: Int, search: Search) -> Bool {
  @span(id) is some(span) and match search {
    :within(outer) => outer.from <= span.from and span.to <= outer.to
    :around(position) => span.from <= position < span.to
  }
}

// Just these spans are gone, and each is listed once.
pub spec fn Ranges.has_lost_just(self, before: Ranges, ids: [Int]) -> Bool {
  @size() == before.size() and has_no_repeats(ids) and every id: Int {
    @span(id) == if ids.has(id) { none } else { before.span(id) }
  }
}

pub spec fn Ranges.mentions(self, id: Int) -> Bool {
  @spans.has(id) or any position: Size {
    @by_first.key_of(position, id) is not none or @by_last.key_of(position, id) is not none
  }
}

pub spec fn Search.fits(self, size: Int) -> Bool {
  match self {
    :within(outer) => outer.from <= outer.to <= size
    :around(position) => position < size
  }
}
