// Watches many sets of positions, and says which mark brings each one to its target.
//
// A watch doesn't follow every mark in its set. It listens to its blocks at the highest level that
// can't miss the target, and moves to a lower one as the target gets close. It hears at most one
// ring for each of its blocks at each level, so a range of n positions is visited O(log² n) times
// in all, whatever order they're marked in.

must not panic

import ./blocks { Block, is_cover }
import ./counters {
  Counters, Level, level_zero_counts, rings, rings_are_rounded_down, rings_at_most_once,
  unmarked_count,
}
import ./room { Room }
import ./terms { has_no_repeats, is_strictly_ascending }

// A target is reached when no more than `spare` of its cover's positions are unmarked.
pub data Target { cover: List<Block>, spare: Size }

type Watch {
  target: Target,
  level: Level = 0,
  // The target can't be reached before this many more rings at that level.
  rings_left: Int = 0,
}

pub type Countdown { counters: Counters, watches: Map<Int, Watch>, room: Room = Room.new() }
  claim every _, watch in @watches { is_cover(@counters.marks.size, watch.target.cover) }
  claim every id, watch in @watches { watch.is_armed(id, @counters, 0) }
  // A watch that has ended listens to nothing.
  claim every id: Int { @counters.subscriptions.has(id) == @watches.has(id) }

pub fn Countdown.new(size: Size) -> Countdown {
  claim result.marks().size == size and every is_marked in result.marks() { not is_marked }
  claim every id: Int { result.target(id) is none }

  Countdown { counters: Counters.new(size), watches: Map() }
}

pub fn Countdown.unmarked_in(self, cover: [Block]) -> Int {
  proved require is_cover(@marks().size, cover)
  claim result == unmarked_count(@marks(), cover)

  proof level_zero_counts(@counters, cover)
  @counters.rings_to_come(cover, 0)
}

// Starts a watch that's short of its target, under an id that isn't in use.
pub fn Countdown.watch(edit self, id: Int, take target: Target) {
  proved require is_cover(@marks().size, target.cover)
  proved require @target(id) is none and not target.is_reached(@marks())
  claim @marks() == (old self).marks()
  claim @target(id) == old target
  claim every other: Int { other == id or @target(other) == (old self).target(other) }

  var watch = Watch { target }
  if not watch.arm(id, edit @counters) { never }
  @watches[id] = watch
  @room.fit_map(edit @watches)
}

// Ends a watch, if there's one with this id.
pub fn Countdown.forget(edit self, id: Int) {
  claim @marks() == (old self).marks()
  claim @target(id) is none
  claim every other: Int { other == id or @target(other) == (old self).target(other) }

  watch = @watches.swap_remove(id) else return
  @room.fit_map(edit @watches)
  @counters.stop_listening(id, watch.target.cover, watch.level)
}

// Marks a position that wasn't marked. Ends the watches that this brings to their targets, and
// returns their ids, lowest first.
pub fn Countdown.mark(edit self, position: Size) -> List<Int> {
  proved require position < @marks().size and not @marks()[position]
  claim @marks() == (old self).marks().with_item_at(position, true)
  claim every id: Int {
    result.has(id) == ((old self).target(id) is some(target) and target.is_reached(@marks()))
  }

  claim every id: Int {
    @target(id) == if result.has(id) { none } else { (old self).target(id) }
  }

  claim is_strictly_ascending(result)

  rung = @counters.mark(position)
  prove every id, watch in @watches { watch.is_armed(id, @counters, Int(rung.has(id))) } by {
    rings_at_most_once(old @counters, @counters, position, watch.target.cover, watch.level)
  }

  var reached = count_rings(edit @watches, rung, edit @counters)
  prove every _, watch in @watches { not watch.target.is_reached(@counters.marks) } by {
    level_zero_counts(@counters, watch.target.cover)
    rings_are_rounded_down(@counters.unmarked, watch.target.cover, watch.level)
  }

  @room.fit_map(edit @watches)
  reached.sort()
  reached
}

// Tells each of these watches of a ring, and returns those that this ends.
fn count_rings(edit watches: Map<Int, Watch>, rung: [Int], edit counters: Counters) -> List<Int> {
  proved require every _, watch in watches { is_cover(counters.marks.size, watch.target.cover) }
  proved require every id, watch in watches { watch.is_armed(id, counters, Int(rung.has(id))) }
  proved require has_no_repeats(rung) and every id in rung { watches.has(id) }
  proved require every id: Int { counters.subscriptions.has(id) == watches.has(id) }
  claim every id: Int { counters.subscriptions.has(id) == watches.has(id) }
  claim every id, watch in watches { watch.is_armed(id, counters, 0) }
  claim counters.marks == old counters.marks
  claim has_retired_just(watches, old watches, result, counters.marks)

  var reached = List<Int>()
  for at, id in rung {
    invariant every each, watch in watches {
      watch.is_armed(each, counters, Int(rung[at..].has(each)))
    }

    // The watches still to be told are all there, and those that have ended are listed.
    invariant every each in rung[at..] { watches.has(each) }
    invariant every each: Int { counters.subscriptions.has(each) == watches.has(each) }
    invariant counters.marks == old counters.marks
    invariant has_retired_just(watches, old watches, reached, counters.marks)

    if count_ring(edit watches, id, edit counters) { reached.push(id) }
  }

  reached
}

// Tells a watch of one ring. If that brings it to its target, ends it and returns true.
fn count_ring(edit watches: Map<Int, Watch>, id: Int, edit counters: Counters) -> Bool {
  proved require every _, watch in watches { is_cover(counters.marks.size, watch.target.cover) }
  proved require watches.get(id) is some(watch) and watch.is_armed(id, counters, 1)
  claim counters.differs_only_for(id, old counters)
  claim counters.subscriptions.has(id) == not result
  claim every other: Int {
    other == id or watches.get(other) == (old watches).get(other)
  }

  claim (old watches).get(id) is some(was)
    and if result {
      not watches.has(id) and was.target.is_reached(counters.marks)
    } else {
      watches.get(id) is some(now) and now.target == was.target and now.is_armed(id, counters, 0)
    }

  edit watch = watches.get(id) else never
  watch.rings_left -= 1
  if watch.rings_left > 0 { return false }

  counters.stop_listening(id, watch.target.cover, watch.level)
  if watch.arm(id, edit counters) { return false }
  watches.swap_remove(id)
  true
}

// Listens at the highest level that's sure to ring by the time the target is reached. Returns false
// if there's none, which means that it has been reached.
fn Watch.arm(edit self, id: Int, edit counters: Counters) -> Bool {
  proved require is_cover(counters.marks.size, @target.cover) and not counters.subscriptions.has(id)
  claim counters.subscriptions.has(id) == result
  claim if result { @is_armed(id, counters, 0) } else { @target.is_reached(counters.marks) }
  claim counters.differs_only_for(id, old counters)

  for level in reverse 0..counters.top_level(@target.cover) + 1 {
    rings_left = counters.rings_to_come(@target.cover, level) - (@target.spare >> level)
    if rings_left > 0 {
      @level = level
      @rings_left = rings_left
      counters.listen(id, @target.cover, level)
      return true
    }
  }

  proof level_zero_counts(counters, @target.cover)
  false
}

pub spec fn Countdown.marks(self) -> [Bool] { @counters.marks }

pub spec fn Countdown.target(self, id: Int) -> Target? { @watches.get(id)?.target }

pub spec fn Countdown.mentions(self, id: Int) -> Bool { @watches.has(id) or @counters.mentions(id) }

pub spec fn Target.is_reached(self, marks: [Bool]) -> Bool {
  unmarked_count(marks, @cover) <= @spare
}

// The watch can't miss its target, once it has counted the `unheard` rings that have just happened.
spec fn Watch.is_armed(self, id: Int, counters: Counters, unheard: Int) -> Bool {
  counters.is_listening(id, @target.cover, @level)
    and @rings_left > 0
    and @rings_left - unheard
      <= rings(counters.unmarked, @target.cover, @level) - (@target.spare >> @level)
}

// Just these watches are gone. Each is listed once, and had reached its target.
spec fn has_retired_just(
  watches: Map<Int, Watch>,
  before: Map<Int, Watch>,
  reached: [Int],
  marks: [Bool],
) -> Bool {
  (every id: Int {
    watches.get(id)?.target == if reached.has(id) { none } else { before.get(id)?.target }
  })
    and (every id in reached {
      before.get(id) is some(watch) and watch.target.is_reached(marks)
    })
    and has_no_repeats(reached)
}
