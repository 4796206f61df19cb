// Counts each block's unmarked positions, and rings alarms as those counts fall.
//
// An alarm at level k is heard only once in every 2^k marks in its block, when count >> k drops.
// Whoever has far to go can listen at a high level, and costs nothing in between.

import ./blocks { Block, holds, is_cover, times_held }
import ./room { Room }

part proofs/counters

pub type Level = Int where 0 <= it < 64

data Alarm { block: Block, level: Level }

type Audience { ids: Set<Int> = Set(), room: Room = Room.new() }

type Listeners = Map<Alarm, Audience>

pub type Counters {
  pub readonly unmarked: List<Size>,
  // Has only the alarms that someone listens to and that will ring again.
  listeners: Listeners,
  room: Room = Room.new(),
  // Whether each position has been marked.
  pub readonly marks: ProofOnly<List<Bool>>,
}
  claim @unmarked.size == 2 * @marks.size
  claim every block in blocks.root..@unmarked.size {
    @unmarked[block] == unmarked_below(@marks, block)
  }

pub fn Counters.new(size: Size) -> Counters {
  claim result.marks.size == size and every is_marked in result.marks { not is_marked }

  spec marks = range_list(0, size).map(_ => false)
  prove every block in size..2 * size { unmarked_below(marks, block) == 1 } by {
    leaf_count(marks, block)
  }

  var unmarked = List<Size>.filled(2 * size, 1)
  for block in reverse blocks.root..size {
    proof parent_count(marks, block)
    unmarked[block] = unmarked[2 * block] + unmarked[2 * block + 1]
  }

  Counters { unmarked, listeners: Map(), marks: proof_only(marks) }
}

// How many more times these blocks' alarms at this level would ring, if every position were marked.
// At level 0, that's their number of unmarked positions.
pub fn Counters.rings_to_come(self, cover: [Block], level: Level) -> Int {
  claim result == rings(@unmarked, cover, level)

  cover.sum(block => @unmarked[block] >> level)
}

// A level above which none of these blocks' alarms will ring again.
pub fn Counters.top_level(self, cover: [Block]) -> Level {
  var level: Level = 0
  for block in cover {
    while @unmarked[block] >> level > 1 { level += 1 }
  }

  level
}

pub fn Counters.listen(edit self, id: Int, cover: [Block], level: Level) {
  claim @listens(id, cover, level)
  claim every other: Int, alarm: Alarm {
    if hears(old @listeners, other, alarm) { hears(@listeners, other, alarm) }
  }

  for block in cover {
    if @unmarked[block] >> level > 0 { add_listener(edit @listeners, id, Alarm { block, level }) }
  }

  @room.fit_map(edit @listeners)
}

fn add_listener(edit listeners: Listeners, id: Int, alarm: Alarm) {
  claim every other: Int, each: Alarm {
    hears(listeners, other, each)
      == (hears(old listeners, other, each) or (other == id and each == alarm))
  }

  edit audience = listeners.get_or_insert(alarm, Audience {})
  audience.ids.add(id)
  audience.room.fit_set(edit audience.ids)
}

pub fn Counters.stop_listening(edit self, id: Int, cover: [Block], level: Level) {
  claim every other: Int, alarm: Alarm {
    if other != id and hears(old @listeners, other, alarm) { hears(@listeners, other, alarm) }
  }

  for block in cover {
    if @unmarked[block] >> level > 0 {
      remove_listener(edit @listeners, id, Alarm { block, level })
    }
  }

  @room.fit_map(edit @listeners)
}

fn remove_listener(edit listeners: Listeners, id: Int, alarm: Alarm) {
  claim every other: Int, each: Alarm {
    hears(listeners, other, each)
      == (hears(old listeners, other, each) and not (other == id and each == alarm))
  }

  edit audience = listeners.get(alarm) else panic("an alarm that will ring again has its listeners")
  audience.ids.swap_remove(id)
  audience.room.fit_set(edit audience.ids)
  if audience.ids.is_empty() { listeners.swap_remove(alarm) }
}

// Marks a position that wasn't marked, and returns the listeners of each alarm that rings.
pub fn Counters.mark(edit self, position: Size) -> List<Int> {
  proved require position < @marks.size and not @marks[position]
  claim @marks == (old @marks).with_item_at(position, true)
  claim every each in 0..@unmarked.size {
    @unmarked[each] == (old @unmarked)[each] - Int(holds(each, @marks.size + position))
  }

  claim every id: Int, alarm: Alarm {
    if hears(old @listeners, id, alarm) {
      is_served(
        @listeners,
        result,
        id,
        alarm,
        rings_of(old @unmarked, alarm.block, alarm.level),
        rings_of(@unmarked, alarm.block, alarm.level),
      )
    }
  }

  leaf = blocks.leaf(@unmarked.size / 2, position)
  var rung = List<Int>(), block = leaf
  while block >= blocks.root {
    invariant every each in 0..@unmarked.size {
      @unmarked[each] == (old @unmarked)[each] - Int(each > block and holds(each, leaf))
    }

    invariant every each in 0..=block { holds(each, leaf) == holds(each, block) }

    @unmarked[block] -= 1
    ring(edit @listeners, block, @unmarked[block], edit rung)
    block /= 2
  }

  @room.fit_map(edit @listeners)

  prove every each in blocks.root..@unmarked.size {
    @unmarked[each] == unmarked_below(@marks.with_item_at(position, true), each)
  } by {
    count_after_mark(@marks, position, each)
  }

  @marks = proof_only(@marks.with_item_at(position, true))
  rung
}

// Rings the alarms of a block whose count has just fallen by one, to `count`.
fn ring(edit listeners: Listeners, block: Block, count: Size, edit rung: List<Int>) {
  claim every id in old rung { rung.has(id) }
  claim every id: Int, alarm: Alarm {
    if hears(old listeners, id, alarm) {
      if alarm.block == block {
        is_served(listeners, rung, id, alarm, (count + 1) >> alarm.level, count >> alarm.level)
      } else {
        hears(listeners, id, alarm)
      }
    }
  }

  var level: Level = 0
  while count >> level != (count + 1) >> level {
    invariant every id: Int, each: Alarm {
      if hears(old listeners, id, each) {
        if each.block == block and each.level < level {
          is_served(listeners, rung, id, each, (count + 1) >> each.level, count >> each.level)
        } else {
          hears(listeners, id, each)
        }
      }
    }

    alarm = Alarm { block, level }
    if listeners.get(alarm) is some(audience) {
      add_all(edit rung, audience.ids)
      if count >> level == 0 { listeners.swap_remove(alarm) }
    }

    level += 1
  }
}

fn add_all(edit list: List<Int>, ids: Set<Int>) {
  claim every id: Int { list.has(id) == ((old list).has(id) or ids.has(id)) }

  for id in ids { list.push(id) }
}

spec fn unmarked_below(marks: [Bool], block: Int) -> Int {
  range_list(0, marks.size)
    .count(position => not marks[position] and holds(block, marks.size + position))
}

pub spec fn rings_of(counts: [Size], block: Int, level: Level) -> Int {
  (counts.get(block) else 0) >> level
}

pub spec fn rings(counts: [Size], cover: [Block], level: Level) -> Int {
  cover.sum(block => rings_of(counts, block, level))
}

spec fn hears(listeners: Listeners, id: Int, alarm: Alarm) -> Bool {
  listeners.get(alarm) is some(audience) and audience.ids.has(id)
}

// A listener was told if the alarm rang, and still listens if it will ring again.
spec fn is_served(
  listeners: Listeners,
  rung: [Int],
  id: Int,
  alarm: Alarm,
  rings_before: Int,
  rings_after: Int,
) -> Bool {
  (rings_after == rings_before or rung.has(id))
    and (rings_after == 0 or hears(listeners, id, alarm))
}

// Whether this id will hear every ring that's to come from these blocks at this level.
pub spec fn Counters.listens(self, id: Int, cover: [Block], level: Level) -> Bool {
  every block in cover {
    rings_of(@unmarked, block, level) == 0 or hears(@listeners, id, Alarm { block, level })
  }
}

// Nothing has changed, except perhaps what this id listens to.
pub spec fn Counters.keeps_listeners(self, before: Counters, id: Int) -> Bool {
  @unmarked == before.unmarked and @marks == before.marks and every other: Int, alarm: Alarm {
    if other != id and hears(before.listeners, other, alarm) { hears(@listeners, other, alarm) }
  }
}

pub spec fn unmarked_count(marks: [Bool], cover: [Block]) -> Int {
  range_list(0, marks.size)
    .count(position => not marks[position] and times_held(cover, marks.size + position) > 0)
}
