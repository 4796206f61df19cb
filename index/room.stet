// Gives back the room that a Map, a Set or a List keeps after entries are removed from it.

// A table this small isn't worth rebuilding.
const small_table = 8

// Goes beside one table, and remembers the most that it has held since it was last shrunk. So it
// has to see the table after entries are added, as well as after they're removed.
pub type Room { peak: Size }

pub fn Room.new() -> Room { Room { peak: 0 } }

pub fn Room.fit_map<K: Key + Copy, V: Copy>(edit self, edit map: Map<K, V>) {
  claim identical(map.entry_list(), (old map).entry_list())

  if @is_mostly_empty(map.size) { map.shrink_to_fit() }
}

pub fn Room.fit_set<K: Key + Copy>(edit self, edit set: Set<K>) {
  claim set.keys() == (old set).keys()

  if @is_mostly_empty(set.size) { set.shrink_to_fit() }
}

pub fn Room.fit_list<T: Copy>(edit self, edit list: List<T>) {
  claim identical(list, old list)

  if @is_mostly_empty(list.size) { list.shrink_to_fit() }
}

// Shrinking moves every entry, so it waits until three have gone for each that's left. A table that
// goes up and down by a few is never rebuilt.
fn Room.is_mostly_empty(edit self, size: Size) -> Bool {
  @peak = max(@peak, size)
  if @peak <= small_table or size > @peak / 4 { return false }
  @peak = size
  true
}
