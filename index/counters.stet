// Counts each block's unmarked positions, and rings alarms as those counts fall.
//
// An alarm at level k is heard only once in every 2^k marks in its block, when count >> k drops.
// Whoever has far to go can listen at a high level, and costs nothing in between.

import ./blocks { Block }

pub type Level = Int where 0 <= it < 64

data Alarm { block: Block, level: Level }

pub type Counters {
  unmarked: List<Size>,
  // Has only the alarms that someone listens to and that will ring again.
  listeners: Map<Alarm, Set<Int>>,
}

pub fn Counters.new(size: Size) -> Counters {
  var unmarked = List<Size>.filled(2 * size, 1)
  for block in reverse blocks.root..size {
    unmarked[block] = unmarked[2 * block] + unmarked[2 * block + 1]
  }

  Counters { unmarked, listeners: Map() }
}

// How many more times these blocks' alarms at this level would ring, if every position were marked.
// At level 0, that's their number of unmarked positions.
pub fn Counters.rings_to_come(self, cover: [Block], level: Level) -> Int {
  cover.sum(block => @unmarked[block] >> level)
}

// A level above which none of these blocks' alarms will ring again.
pub fn Counters.top_level(self, cover: [Block]) -> Level {
  var level: Level = 0
  for block in cover {
    while @unmarked[block] >> level > 1 { level += 1 }
  }

  level
}

pub fn Counters.listen(edit self, id: Int, cover: [Block], level: Level) {
  for block in cover {
    if @unmarked[block] >> level == 0 { continue }
    @listeners.get_or_insert(Alarm { block, level }, Set()).add(id)
  }
}

pub fn Counters.stop_listening(edit self, id: Int, cover: [Block], level: Level) {
  for block in cover {
    if @unmarked[block] >> level == 0 { continue }
    alarm = Alarm { block, level }
    edit ids = @listeners.get(alarm) else panic("an alarm that will ring again keeps its listeners")
    ids.swap_remove(id)
    if ids.is_empty() { @listeners.swap_remove(alarm) }
  }
}

// Marks a position that wasn't marked, and returns the listeners of each alarm that rings.
pub fn Counters.mark(edit self, position: Size) -> List<Int> {
  var rung = List<Int>(), block = blocks.leaf(@unmarked.size / 2, position)
  while block >= blocks.root {
    @count_down(block, edit rung)
    block /= 2
  }

  rung
}

fn Counters.count_down(edit self, block: Block, edit rung: List<Int>) {
  @unmarked[block] -= 1
  count = @unmarked[block]
  var level: Level = 0
  while count >> level != (count + 1) >> level {
    alarm = Alarm { block, level }
    if @listeners.get(alarm) is some(ids) {
      for id in ids { rung.push(id) }
      if count >> level == 0 { @listeners.swap_remove(alarm) }
    }

    level += 1
  }
}
