// What a reader can wait for.

part of writeonce

// A range includes `from` and leaves out `to`.
pub type Need =
  // Every cell in the range.
  | range(from: Int, to: Int)
  // Every cell that's listed. The list may be in any order, and may repeat a position.
  | positions(List<Int>)
  // Any `count` of the cells in the range.
  | any_of(count: Int, from: Int, to: Int)

// Why a need makes no sense for an array.
pub type NeedError = out_of_bounds(Int) | bad_range(from: Int, to: Int) | bad_count(Int)

NeedError is Shown {
  fn text(self) -> Text {
    match self {
      :out_of_bounds(position) => "position {position} is outside the array"
      :bad_range(from, to) => "the range {from}..{to} runs backward or goes outside the array"
      :bad_count(count) => "the count {count} is negative or larger than its range"
    }
  }
}

// Every kind of need comes down to this: `count` of the `width` cells in `cover` have to be filled.
type Goal { cover: List<Block>, width: Size, count: Size }
  claim @count <= @width

fn Need.goal(self, size: Size) -> Goal fails NeedError {
  proved require size <= Size.max_items()
  claim succeeds == @fits(size)
  claim if succeeds { result.stands_for(self, size) }
  claim if fails error { @is_refused_with(error, size) }

  match self {
    :range(from, to) => whole_range(size, from, to)
    :positions(positions) => {
      for position in positions {
        if not (0 <= position < size) { fail :out_of_bounds(position) }
      }

      cover = blocks.of_positions(size, positions)
      Goal { width: cover.size, count: cover.size, cover }
    }
    :any_of(count, from, to) => {
      whole = whole_range(size, from, to)
      if not (0 <= count <= whole.width) { fail :bad_count(count) }
      Goal { ..whole, count }
    }
  }
}

fn whole_range(size: Size, from: Int, to: Int) -> Goal fails NeedError {
  proved require size <= Size.max_items()

  if not (0 <= from <= to <= size) { fail :bad_range(from, to) }
  proof range_width(size, from, to)
  Goal { cover: blocks.of_range(size, from, to), width: to - from, count: to - from }
}
