// Holds ids that each have a key, and knows one with the lowest key. A change takes O(log n) steps
// for n ids, unless it rebuilds a table. A Heap can't do this job, since any id may be removed.
//
// The Map's entries form a binary tree, with the one at place i above those at 2i + 1 and 2i + 2.

must not panic

import ./room { Room }

pub data Entry { id: Int, key: Size }

pub type Pool {
  keys: Map<Int, Size> = Map(),
  keys_room: Room = Room.new(),
  // For each place in the Map, the entry with the lowest key at it or below it.
  lowest: List<Entry> = [],
  lowest_room: Room = Room.new(),
}
  claim @lowest.size == @keys.size and is_current_except(@keys, @lowest, no_place, no_place)

// What's above the top of the tree.
const no_place = -1

pub fn Pool.new() -> Pool {
  claim every id: Int { result.key_of(id) is none }

  Pool {}
}

// An entry with the lowest key, or none if the pool is empty.
pub fn Pool.first(self) -> Entry? {
  claim if result is some(entry) { @key_of(entry.id) == entry.key }
  claim every id: Int {
    if @key_of(id) is some(key) { result is some(entry) and entry.key <= key }
  }

  if @lowest.size > 0 {
    proof lowest_is_real(@keys, @lowest, 0)
  }

  prove every place in 0..@lowest.size { @lowest[0].key <= @keys.entry_list()[place].value } by {
    top_is_lowest(@keys, @lowest, place)
  }

  @lowest.first()
}

// Adds an id that isn't here.
pub fn Pool.add(edit self, id: Int, key: Size) {
  proved require @key_of(id) is none
  claim @key_of(id) == key
  claim every other: Int { other == id or @key_of(other) == (old self).key_of(other) }

  place = @keys.size
  @keys[id] = key
  @lowest.push(Entry { id, key })
  update_from(parent(place), @keys, edit @lowest, proof_only(no_place))
  @keys_room.fit_map(edit @keys)
  @lowest_room.fit_list(edit @lowest)
}

pub fn Pool.remove(edit self, id: Int) {
  claim @key_of(id) is none
  claim every other: Int { other == id or @key_of(other) == (old self).key_of(other) }

  place = @keys.position(id) else return
  @keys.swap_remove(id)
  _ = @lowest.pop()

  // The last entry has left its parent, and has filled the gap unless it's the one that went.
  update_from(parent(@keys.size), @keys, edit @lowest, proof_only(place))
  if place < @keys.size {
    update_from(place, @keys, edit @lowest, proof_only(no_place))
  }

  @keys_room.fit_map(edit @keys)
  @lowest_room.fit_list(edit @lowest)
}

// Brings a place and those above it up to date. One other place may be left `stale`.
fn update_from(start: Int, keys: Map<Int, Size>, edit lowest: List<Entry>, stale: ProofOnly<Int>) {
  proved require no_place <= start < lowest.size and lowest.size == keys.size
  proved require is_current_except(keys, lowest, start, stale)
  claim lowest.size == keys.size and is_current_except(keys, lowest, no_place, stale)

  var place = start
  while place >= 0 {
    // Updating a place can only put its parent out of date.
    invariant is_current_except(keys, lowest, place, stale)

    own = Entry { id: keys.key_at(place), key: keys.value_at(place) }
    lowest[place] = lower_of(lower_of(own, lowest.get(2 * place + 1)), lowest.get(2 * place + 2))
    place = parent(place)
  }
}

fn parent(place: Size) -> Int { (place + 1) / 2 - 1 }

fn lower_of(entry: Entry, other: Entry?) -> Entry {
  if other is some(rival) and rival.key < entry.key { rival } else { entry }
}

pub spec fn Pool.key_of(self, id: Int) -> Size? { @keys.get(id) }

// Whether a place holds the lowest of its own entry and what its children hold.
spec fn is_current(keys: Map<Int, Size>, lowest: [Entry], place: Int) -> Bool {
  if not (lowest.size == keys.size and 0 <= place < keys.size) { return false }
  held = lowest[place]
  own = keys.entry_list()[place]
  left = lowest.get(2 * place + 1)
  right = lowest.get(2 * place + 2)
  ((held.id == own.key and held.key == own.value) or left == held or right == held)
    and held.key <= own.value
    and (if left is some(child) { held.key <= child.key })
    and (if right is some(child) { held.key <= child.key })
}

spec fn is_current_except(keys: Map<Int, Size>, lowest: [Entry], a: Int, b: Int) -> Bool {
  every place in 0..keys.size { place == a or place == b or is_current(keys, lowest, place) }
}

proof fn lowest_is_real(keys: Map<Int, Size>, lowest: [Entry], place: Int) {
  require 0 <= place < lowest.size, lowest.size == keys.size
  require is_current_except(keys, lowest, no_place, no_place)
  decreases lowest.size - place
  claim keys.get(lowest[place].id) == lowest[place].key

  if 2 * place + 1 < lowest.size { lowest_is_real(keys, lowest, 2 * place + 1) }
  if 2 * place + 2 < lowest.size { lowest_is_real(keys, lowest, 2 * place + 2) }
}

proof fn top_is_lowest(keys: Map<Int, Size>, lowest: [Entry], place: Int) {
  require 0 <= place < lowest.size, lowest.size == keys.size
  require is_current_except(keys, lowest, no_place, no_place)
  claim lowest[0].key <= lowest[place].key <= keys.entry_list()[place].value

  if place > 0 { top_is_lowest(keys, lowest, (place - 1) / 2) }
}
