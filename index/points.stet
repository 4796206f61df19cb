// Holds ids that each have a position and a key, and finds one in any range of positions whose key
// is within a limit. No call looks through the ids, however many share a position or a key.

must not panic

import ./minima { Minima, unset }
import ./pool { Pool }
import ./room { Room }

pub type Points {
  // By position. An empty pool isn't kept.
  pools: Map<Size, Pool> = Map(),
  room: Room = Room.new(),
  lowest_keys: Minima,
}
  claim every position, pool in @pools {
    position < @lowest_keys.size() and pool.first() is not none
  }
  claim every position in 0..@lowest_keys.size() {
    @lowest_keys.at(position) == lowest_key(@pools, position)
  }

pub fn Points.new(size: Size) -> Points {
  claim result.size() == size
  claim every position: Size, id: Int { result.key_of(position, id) is none }

  Points { lowest_keys: Minima.new(size) }
}

pub fn Points.size(self) -> Size { @lowest_keys.size() }

// Adds an id at a position that doesn't have it.
pub fn Points.add(edit self, position: Size, id: Int, key: Size) {
  proved require position < @size() and @key_of(position, id) is none
  claim @key_of(position, id) == key and @differs_only_for(position, id, old self)

  @pools.get_or_insert(position, Pool.new()).add(id, key)
  @room.fit_map(edit @pools)
  @lowest_keys.set(position, lowest_key(@pools, position))
}

pub fn Points.remove(edit self, position: Size, id: Int) {
  claim @key_of(position, id) is none and @differs_only_for(position, id, old self)

  edit pool = @pools.get(position) else return
  pool.remove(id)
  if pool.first() is none { @pools.swap_remove(position) }
  @room.fit_map(edit @pools)
  @lowest_keys.set(position, lowest_key(@pools, position))
}

// Any id whose position is in from..to, and whose key is at most the limit.
pub fn Points.find(self, from: Size, to: Size, limit: Size) -> Int? {
  proved require from <= to <= @size()
  claim if result is some(id) {
    any position in from..to { @key_of(position, id) is some(key) and key <= limit }
  } else {
    every position in from..to, id: Int {
      if @key_of(position, id) is some(key) { key > limit }
    }
  }

  position = try @lowest_keys.find(from, to, limit)
  @pools.get(position)?.first()?.id
}

fn lowest_key(pools: Map<Size, Pool>, position: Size) -> Int {
  if pools.get(position)?.first() is some(first) { first.key } else { unset }
}

pub spec fn Points.key_of(self, position: Size, id: Int) -> Size? {
  if @pools.get(position) is some(pool) { pool.key_of(id) } else { none }
}

pub spec fn Points.differs_only_for(self, position: Size, id: Int, before: Points) -> Bool {
  @size() == before.size() and every each: Size, other: Int {
    (each == position and other == id) or @key_of(each, other) == before.key_of(each, other)
  }
}
