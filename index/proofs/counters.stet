part of counters

proof fn leaf_count(marks: [Bool], block: Int) {
  require marks.size <= block < 2 * marks.size
  claim unmarked_below(marks, block) == Int(not marks[block - marks.size])

  count_differs_at(
    range_list(0, marks.size),
    block - marks.size,
    position => not marks[position] and holds(block, marks.size + position),
    _ => false,
  )
}

proof fn parent_count(marks: [Bool], block: Int) {
  require blocks.root <= block < marks.size
  claim unmarked_below(marks, block)
    == unmarked_below(marks, 2 * block) + unmarked_below(marks, 2 * block + 1)

  prove every position in 0..marks.size {
    Int(holds(block, marks.size + position))
      == Int(holds(2 * block, marks.size + position))
        + Int(holds(2 * block + 1, marks.size + position))
  } by {
    blocks.one_child_holds(block, marks.size + position)
  }
}

proof fn count_after_mark(marks: [Bool], marked: Int, block: Int) {
  require 0 <= marked < marks.size, not marks[marked]
  claim unmarked_below(marks.with_item_at(marked, true), block)
    == unmarked_below(marks, block) - Int(holds(block, marks.size + marked))
}

proof fn counts_add_up(counters: Counters, cover: [Block]) {
  spec size = counters.marks.size

  require every block in cover { blocks.root <= block < 2 * size }

  claim rings(counters.unmarked, cover, 0)
    == range_list(0, size).sum(position => if counters.marks[position] {
      0
    } else {
      times_held(cover, size + position)
    })

  if cover.last() is some(last) {
    rest = cover[..cover.size - 1]
    counts_add_up(counters, rest)
    prove every position in 0..size {
      times_held(cover, size + position)
        == times_held(rest, size + position) + Int(holds(last, size + position))
    }
  }
}

pub proof fn level_zero_counts(counters: Counters, cover: [Block]) {
  require is_cover(counters.marks.size, cover)
  claim rings(counters.unmarked, cover, 0) == unmarked_count(counters.marks, cover)

  counts_add_up(counters, cover)
}

pub proof fn rings_are_rounded_down(counts: [Size], cover: [Block], level: Level) {
  claim rings(counts, cover, level) <= rings(counts, cover, 0) >> level

  if cover.size > 0 {
    rings_are_rounded_down(counts, cover[..cover.size - 1], level)
  }
}

// A mark is in at most one block of a cover.
pub proof fn rings_at_most_once(
  before: Counters,
  after: Counters,
  position: Size,
  cover: [Block],
  level: Level,
) {
  spec leaf = before.marks.size + position

  require position < before.marks.size,
    is_cover(before.marks.size, cover),
    after.marks.size == before.marks.size
  require every block in cover {
    after.unmarked[block] == before.unmarked[block] - Int(holds(block, leaf))
  }

  claim rings(after.unmarked, cover, level) >= rings(before.unmarked, cover, level) - 1

  prove rings(after.unmarked, cover, level)
    >= rings(before.unmarked, cover, level) - times_held(cover, leaf)
}

// The blocks above a position that have yet to be counted aren't in a cover that has already rung.
proof fn rings_in_one_block(
  subscriptions: Subscriptions,
  id: Int,
  before: [Size],
  after: [Size],
  position: Size,
  block: Block,
) {
  spec size = before.size / 2

  require position < size, after.size == before.size, holds(block, size + position)
  require every _, own in subscriptions { is_cover(size, own.cover) }
  require every each in 0..after.size {
    after[each] == before[each] - Int(each > block and holds(each, size + position))
  }

  require is_rung(subscriptions, id, before, after)

  claim subscriptions.get(id) is some(own) and not own.cover.has(block)

  if subscriptions.get(id) is some(own) {
    prove every other in own.cover {
      not (own.cover.has(block) and other != block and holds(other, size + position))
    } by {
      blocks.one_holder(size, own.cover, position, other, block)
    }
  }
}
