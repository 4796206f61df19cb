// Joins neighboring positions into stretches as they're filled, in a few steps however long the
// stretches are.

must not panic

// The positions from `from` up to `to`, which is left out.
pub data Span { from: Size, to: Size }

pub type Stretches {
  // A stretch's length is kept at both its ends. A position that isn't filled has 0, and one in
  // the middle of a stretch has a length that's out of date.
  lengths: List<Size>,
}
  claim every position, length in @lengths {
    if length > 0 and not is_filled(@lengths, position - 1) {
      is_stretch(@lengths, position, position + length)
    }
  }

  claim every position, length in @lengths {
    if length > 0 and not is_filled(@lengths, position + 1) {
      is_stretch(@lengths, position + 1 - length, position + 1)
    }
  }

pub fn Stretches.new(size: Size) -> Stretches {
  claim result.size() == size and every position: Int { not result.has(position) }

  Stretches { lengths: List<Size>.filled(size, 0) }
}

// Fills a position that wasn't filled, and returns the whole stretch that it's now in.
pub fn Stretches.fill(edit self, position: Size) -> Span {
  proved require position < @size() and not @has(position)
  claim @size() == (old self).size()
  claim every each: Int { @has(each) == ((old self).has(each) or each == position) }
  claim result.from <= position < result.to and @has_stretch(result)

  from = position - (@lengths.get(position - 1) else 0)
  to = position + 1 + (@lengths.get(position + 1) else 0)
  @lengths[position] = to - from
  @lengths[from] = to - from
  @lengths[to - 1] = to - from
  Span { from, to }
}

pub spec fn Stretches.size(self) -> Int { @lengths.size }

pub spec fn Stretches.has(self, position: Int) -> Bool { is_filled(@lengths, position) }

pub spec fn Stretches.has_stretch(self, span: Span) -> Bool {
  is_stretch(@lengths, span.from, span.to)
}

spec fn is_filled(lengths: [Size], position: Int) -> Bool {
  0 <= position < lengths.size and lengths[position] > 0
}

// These positions are all filled, and those on either side aren't.
spec fn is_stretch(lengths: [Size], from: Int, to: Int) -> Bool {
  0 <= from < to <= lengths.size
    and (every position in from..to { is_filled(lengths, position) })
    and not is_filled(lengths, from - 1)
    and not is_filled(lengths, to)
}
