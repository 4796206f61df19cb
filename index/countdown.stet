// Watches many sets of positions, and says which mark brings each one to its target.
//
// A watch doesn't follow every mark in its set. It listens to its blocks at the highest level that
// can't miss the target, and moves to a lower one as the target gets close. It hears at most one
// ring for each of its blocks at each level, so a range of n positions is visited O(log² n) times
// in all, whatever order they're marked in.

import ./blocks { Block }
import ./counters { Counters, Level }

type Watch {
  cover: List<Block>,
  // The target is reached when only this many of the cover's positions are unmarked.
  spare: Size,
  level: Level = 0,
  // The target can't be reached before this many more rings at that level.
  rings_left: Int = 0,
}

pub type Countdown { counters: Counters, watches: Map<Int, Watch> }

pub fn Countdown.new(size: Size) -> Countdown {
  Countdown { counters: Counters.new(size), watches: Map() }
}

pub fn Countdown.unmarked_in(self, cover: [Block]) -> Int { @counters.rings_to_come(cover, 0) }

// Starts a watch, under an id that isn't in use, on blocks that don't overlap.
pub fn Countdown.watch(edit self, id: Int, take cover: List<Block>, spare: Size) {
  var watch = Watch { cover, spare }
  if not watch.arm(id, edit @counters) { panic("a watch starts short of its target") }
  @watches[id] = watch
}

// Ends a watch, if there's one with this id.
pub fn Countdown.forget(edit self, id: Int) {
  watch = @watches.swap_remove(id) else return
  @counters.stop_listening(id, watch.cover, watch.level)
}

// Marks a position that wasn't marked. Ends the watches that this brings to their targets, and
// returns their ids, lowest first.
pub fn Countdown.mark(edit self, position: Size) -> List<Int> {
  var reached = List<Int>()
  for id in @counters.mark(position) {
    edit watch = @watches.get(id) else panic("only a current watch listens")
    watch.rings_left -= 1
    if watch.rings_left > 0 { continue }

    @counters.stop_listening(id, watch.cover, watch.level)
    if not watch.arm(id, edit @counters) {
      @watches.swap_remove(id)
      reached.push(id)
    }
  }

  reached.sort()
  reached
}

// Listens at the highest level that's sure to ring by the time the target is reached. Returns false
// if there's none, which means that it has been reached.
fn Watch.arm(edit self, id: Int, edit counters: Counters) -> Bool {
  for level in reverse 0..counters.top_level(@cover) + 1 {
    rings = counters.rings_to_come(@cover, level) - (@spare >> level)
    if rings > 0 {
      @level = level
      @rings_left = rings
      counters.listen(id, @cover, level)
      return true
    }
  }

  false
}
