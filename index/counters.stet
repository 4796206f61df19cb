// Counts each block's unmarked positions, and rings alarms as those counts fall.
//
// An alarm at level k is heard only once in every 2^k marks in its block, when count >> k drops.
// Whoever has far to go can listen at a high level, and costs nothing in between.

must not panic

import ./blocks { Block, holds, is_cover, times_held }
import ./room { Room }
import ./terms { has_no_repeats }

part proofs/counters

pub type Level = Int where 0 <= it < 64

data Alarm { block: Block, level: Level }

type Audience { ids: Set<Int> = Set(), room: Room = Room.new() }

type Listeners = Map<Alarm, Audience>

// What one id listens to: the alarms of these blocks at this level.
pub data Subscription { cover: List<Block>, level: Level }

pub type Subscriptions = SpecMap<Int, Subscription>

pub type Counters {
  pub readonly unmarked: List<Size>,
  listeners: Listeners,
  room: Room = Room.new(),
  // Whether each position has been marked.
  pub readonly marks: ProofOnly<List<Bool>>,
  pub readonly subscriptions: ProofOnly<Subscriptions>,
}
  claim @unmarked.size == 2 * @marks.size
  claim every block in blocks.root..@unmarked.size {
    @unmarked[block] == unmarked_below(@marks, block)
  }

  claim every _, subscription in @subscriptions { is_cover(@marks.size, subscription.cover) }

  // Only the alarms that someone listens to and that will ring again are kept.
  claim has_no_empty_audience(@listeners) and agree(@listeners, @subscriptions, @unmarked)

pub fn Counters.new(size: Size) -> Counters {
  claim result.marks.size == size and every is_marked in result.marks { not is_marked }
  claim every id: Int { not result.subscriptions.has(id) }

  spec marks = range_list(0, size).map(_ => false)
  prove every block in size..2 * size { unmarked_below(marks, block) == 1 } by {
    leaf_count(marks, block)
  }

  var unmarked = List<Size>.filled(2 * size, 1)
  for block in reverse blocks.root..size {
    proof parent_count(marks, block)
    unmarked[block] = unmarked[2 * block] + unmarked[2 * block + 1]
  }

  Counters {
    unmarked,
    listeners: Map(),
    marks: proof_only(marks),
    subscriptions: proof_only(Subscriptions()),
  }
}

// How many more times these blocks' alarms at this level would ring, if every position were marked.
// At level 0, that's their number of unmarked positions.
pub fn Counters.rings_to_come(self, cover: [Block], level: Level) -> Int {
  proved require is_cover(@marks.size, cover)
  claim result == rings(@unmarked, cover, level) and 0 <= result <= @marks.size

  proof level_zero_counts(self, cover)
  proof rings_are_rounded_down(@unmarked, cover, level)
  var total = 0
  for at, block in cover {
    invariant total == rings(@unmarked, cover[..at], level)

    prove rings(@unmarked, cover[..at + 1], level) <= rings(@unmarked, cover, level)
    total += @unmarked[block] >> level
  }

  total
}

// A level above which none of these blocks' alarms will ring again.
pub fn Counters.top_level(self, cover: [Block]) -> Level {
  proved require is_cover(@marks.size, cover)

  var level: Level = 0
  for block in cover {
    while @unmarked[block] >> level > 1 { level += 1 }
  }

  level
}

pub fn Counters.listen(edit self, id: Int, cover: [Block], level: Level) {
  proved require is_cover(@marks.size, cover) and not @subscriptions.has(id)
  claim @is_listening(id, cover, level) and @differs_only_for(id, old self)

  for at, block in cover {
    // The prover can find this one itself, but only by a long search.
    invariant has_no_empty_audience(@listeners)
    invariant every other: Int, alarm: Alarm {
      hears(@listeners, other, alarm)
        == (hears(old @listeners, other, alarm)
          or (other == id and is_due(@unmarked, cover[..at], level, alarm)))
    }

    if @unmarked[block] >> level > 0 { add_listener(edit @listeners, id, Alarm { block, level }) }
  }

  @room.fit_map(edit @listeners)
  @subscriptions = proof_only(@subscriptions.with_entry(id, Subscription { cover, level }))
}

fn add_listener(edit listeners: Listeners, id: Int, alarm: Alarm) {
  claim if has_no_empty_audience(old listeners) { has_no_empty_audience(listeners) }
  claim every other: Int, each: Alarm {
    hears(listeners, other, each)
      == (hears(old listeners, other, each) or (other == id and each == alarm))
  }

  edit audience = listeners.get_or_insert(alarm, Audience {})
  audience.ids.add(id)
  audience.room.fit_set(edit audience.ids)
}

pub fn Counters.stop_listening(edit self, id: Int, cover: [Block], level: Level) {
  proved require @is_listening(id, cover, level)
  claim not @subscriptions.has(id) and @differs_only_for(id, old self)

  spec size = @marks.size
  for at, block in cover {
    // The prover can find this one itself, but only by a long search.
    invariant has_no_empty_audience(@listeners)
    invariant every other: Int, alarm: Alarm {
      hears(@listeners, other, alarm)
        == (hears(old @listeners, other, alarm)
          and not (other == id and is_due(@unmarked, cover[..at], level, alarm)))
    }

    proof blocks.cover_has_no_repeats(size, cover, at)
    if @unmarked[block] >> level > 0 {
      remove_listener(edit @listeners, id, Alarm { block, level })
    }
  }

  @room.fit_map(edit @listeners)
  @subscriptions = proof_only(@subscriptions.without(id))
}

fn remove_listener(edit listeners: Listeners, id: Int, alarm: Alarm) {
  proved require hears(listeners, id, alarm)
  claim if has_no_empty_audience(old listeners) { has_no_empty_audience(listeners) }
  claim every other: Int, each: Alarm {
    hears(listeners, other, each)
      == (hears(old listeners, other, each) and not (other == id and each == alarm))
  }

  edit audience = listeners.get(alarm) else never
  audience.ids.swap_remove(id)
  audience.room.fit_set(edit audience.ids)
  if audience.ids.is_empty() { listeners.swap_remove(alarm) }
}

// Marks a position that wasn't marked, and returns the listeners of each alarm that rings.
pub fn Counters.mark(edit self, position: Size) -> List<Int> {
  proved require position < @marks.size and not @marks[position]
  claim @marks == (old @marks).with_item_at(position, true)
  claim identical(@subscriptions, old @subscriptions)
  claim every each in 0..@unmarked.size {
    @unmarked[each] == (old @unmarked)[each] - Int(holds(each, @marks.size + position))
  }

  // Just those who listen to an alarm that has rung are told, and each of them once.
  claim every id: Int {
    result.has(id) == is_rung(@subscriptions, id, old @unmarked, @unmarked)
  }

  claim has_no_repeats(result)

  prove every each in blocks.root..@unmarked.size {
    unmarked_below(@marks.with_item_at(position, true), each)
      == @unmarked[each] - Int(holds(each, @marks.size + position))
  } by {
    count_after_mark(@marks, position, each)
  }

  // The room of the alarms that this drops is given back when someone next stops listening.
  // Shrinking here would have a write that settles nobody pay for the readers of other cells.
  rung = count_down_from(position, edit @unmarked, edit @listeners, @subscriptions)
  @marks = proof_only(@marks.with_item_at(position, true))
  rung
}

// Takes one from the count of each block that holds a position, and returns the listeners that this
// rings.
fn count_down_from(
  position: Size,
  edit unmarked: List<Size>,
  edit listeners: Listeners,
  subscriptions: ProofOnly<Subscriptions>,
) -> List<Int> {
  proved require position < unmarked.size / 2
  proved require every _, own in subscriptions { is_cover(unmarked.size / 2, own.cover) }
  proved require every each, count in unmarked {
    count >= Int(holds(each, unmarked.size / 2 + position))
  }

  proved require has_no_empty_audience(listeners) and agree(listeners, subscriptions, unmarked)
  claim unmarked.size == old unmarked.size and every each in 0..unmarked.size {
    unmarked[each] == (old unmarked)[each] - Int(holds(each, unmarked.size / 2 + position))
  }

  claim has_no_empty_audience(listeners) and agree(listeners, subscriptions, unmarked)
  claim every id: Int {
    result.has(id) == is_rung(subscriptions, id, old unmarked, unmarked)
  }

  claim has_no_repeats(result)

  leaf = blocks.leaf(unmarked.size / 2, position)
  var rung = List<Int>(), block = leaf
  while block >= blocks.root {
    invariant every each in 0..unmarked.size {
      unmarked[each] == (old unmarked)[each] - Int(each > block and holds(each, leaf))
    }

    invariant every each in 0..=block { holds(each, leaf) == holds(each, block) }
    invariant every id: Int {
      rung.has(id) == is_rung(subscriptions, id, old unmarked, unmarked)
    }

    prove every id in rung {
      subscriptions.get(id) is some(own) and not own.cover.has(block)
    } by {
      rings_in_one_block(subscriptions, id, old unmarked, unmarked, position, block)
    }

    count_down(edit unmarked, block, edit listeners, edit rung, subscriptions)
    block /= 2
  }

  rung
}

// Takes one from a block's count, and adds the listeners that this rings to `rung`.
fn count_down(
  edit unmarked: List<Size>,
  block: Block,
  edit listeners: Listeners,
  edit rung: List<Int>,
  subscriptions: ProofOnly<Subscriptions>,
) {
  proved require block < unmarked.size and unmarked[block] > 0
  proved require has_no_empty_audience(listeners) and agree(listeners, subscriptions, unmarked)
  proved require has_no_repeats(rung) and every id in rung {
    subscriptions.get(id) is some(own) and not own.cover.has(block)
  }

  claim unmarked == (old unmarked).with_item_at(block, (old unmarked)[block] - 1)
  claim has_no_empty_audience(listeners) and agree(listeners, subscriptions, unmarked)
  claim has_no_repeats(rung)
  claim every id: Int {
    rung.has(id) == ((old rung).has(id) or is_rung(subscriptions, id, old unmarked, unmarked))
  }

  unmarked[block] -= 1
  ring(edit listeners, block, unmarked[block], edit rung, subscriptions)
}

// Rings the alarms of a block whose count has just fallen by one, to `count`.
fn ring(
  edit listeners: Listeners,
  block: Block,
  count: Size,
  edit rung: List<Int>,
  subscriptions: ProofOnly<Subscriptions>,
) {
  proved require has_no_empty_audience(listeners) and has_no_repeats(rung)
  proved require every id: Int, level: Level {
    if hears(listeners, id, Alarm { block, level }) {
      level_of(subscriptions, id) == level and not rung.has(id)
    }
  }

  claim has_no_empty_audience(listeners) and has_no_repeats(rung)
  claim has_rung_below(64, block, count, old listeners, listeners, old rung, rung, subscriptions)

  var level: Level = 0
  while count >> level != (count + 1) >> level {
    invariant has_rung_below(
      level,
      block,
      count,
      old listeners,
      listeners,
      old rung,
      rung,
      subscriptions,
    )

    alarm = Alarm { block, level }
    if listeners.get(alarm) is some(audience) {
      add_all(edit rung, audience.ids)
      if count >> level == 0 { listeners.swap_remove(alarm) }
    }

    level += 1
  }

  prove every higher: Level {
    if higher >= level { count >> higher == (count + 1) >> higher }
  }
}

fn add_all(edit list: List<Int>, ids: Set<Int>) {
  claim every id: Int { list.has(id) == ((old list).has(id) or ids.has(id)) }
  claim if has_no_repeats(old list) and (every id in old list { not ids.has(id) }) {
    has_no_repeats(list)
  }

  for id in ids { list.push(id) }
}

spec fn unmarked_below(marks: [Bool], block: Int) -> Int {
  range_list(0, marks.size)
    .count(position => not marks[position] and holds(block, marks.size + position))
}

pub spec fn rings_of(counts: [Size], block: Int, level: Level) -> Int {
  (counts.get(block) else 0) >> level
}

pub spec fn rings(counts: [Size], cover: [Block], level: Level) -> Int {
  cover.sum(block => rings_of(counts, block, level))
}

spec fn hears(listeners: Listeners, id: Int, alarm: Alarm) -> Bool {
  listeners.get(alarm) is some(audience) and audience.ids.has(id)
}

spec fn has_no_empty_audience(listeners: Listeners) -> Bool {
  every _, audience in listeners { audience.ids.size > 0 }
}

// Whether this is one of a cover's alarms at this level, and will ring again.
spec fn is_due(counts: [Size], cover: [Block], level: Level, alarm: Alarm) -> Bool {
  alarm.level == level and cover.has(alarm.block) and rings_of(counts, alarm.block, level) > 0
}

// Whether everyone hears just the alarms that they've subscribed to and that will ring again.
spec fn agree(listeners: Listeners, subscriptions: Subscriptions, counts: [Size]) -> Bool {
  every id: Int, alarm: Alarm {
    hears(listeners, id, alarm)
      == (subscriptions.get(id) is some(own) and is_due(counts, own.cover, own.level, alarm))
  }
}

spec fn level_of(subscriptions: Subscriptions, id: Int) -> Level {
  subscriptions.get(id)?.level else 0
}

// Whether one of this id's alarms rang as the counts fell from `before` to `after`.
pub spec fn is_rung(subscriptions: Subscriptions, id: Int, before: [Size], after: [Size]) -> Bool {
  subscriptions.get(id) is some(own) and any block in own.cover {
    rings_of(after, block, own.level) != rings_of(before, block, own.level)
  }
}

// What `ring` has done once it has been through the levels below `end`.
spec fn has_rung_below(
  end: Int,
  block: Block,
  count: Size,
  before: Listeners,
  after: Listeners,
  rung_before: [Int],
  rung: [Int],
  subscriptions: Subscriptions,
) -> Bool {
  (every id: Int, alarm: Alarm {
    hears(after, id, alarm)
      == (hears(before, id, alarm)
        and not (alarm.block == block
          and alarm.level < end
          and count >> alarm.level == 0
          and (count + 1) >> alarm.level > 0))
  })
    and every id: Int {
      rung.has(id)
        == (rung_before.has(id)
          or (level_of(subscriptions, id) < end
            and hears(before, id, Alarm { block, level: level_of(subscriptions, id) })
            and count >> level_of(subscriptions, id) != (count + 1) >> level_of(subscriptions, id)))
    }
}

pub spec fn Counters.mentions(self, id: Int) -> Bool {
  any alarm: Alarm { hears(@listeners, id, alarm) }
}

pub spec fn Counters.is_listening(self, id: Int, cover: [Block], level: Level) -> Bool {
  @subscriptions.get(id) is some(own) and own.cover == cover and own.level == level
}

// Nothing has changed, except perhaps what this id listens to.
pub spec fn Counters.differs_only_for(self, id: Int, before: Counters) -> Bool {
  @unmarked == before.unmarked and @marks == before.marks and every other: Int {
    other == id or @subscriptions.get(other) == before.subscriptions.get(other)
  }
}

pub spec fn unmarked_count(marks: [Bool], cover: [Block]) -> Int {
  range_list(0, marks.size)
    .count(position => not marks[position] and times_held(cover, marks.size + position) > 0)
}
