// What the tests of the package and of its indexes have in common.

import random
import writeonce { Need, Ticket, WriteOnceArray }

// Registers a need that isn't decided yet.
pub fn wait<T: Owned>(edit array: WriteOnceArray<T>, need: Need) -> Ticket {
  :waiting(ticket) = array.register(need) else panic("the need is already decided")
  ticket
}

pub fn wait_all<T: Owned>(edit array: WriteOnceArray<T>, needs: [Need]) -> List<Ticket> {
  needs.map(need => wait(edit array, need))
}

pub type Order = forward | backward | inward | outward | shuffled

// Every position of an array of this size, once each.
pub fn positions_in_order(size: Size, order: Order, edit rng: random.Rng) -> List<Int> {
  var positions = List<Int>.filled_by(size, position => position)
  match order {
    :forward => {}
    :backward => positions.reverse()
    :inward => positions.sort_by(position => -(position - size / 2).abs())
    :outward => positions.sort_by(position => (position - size / 2).abs())
    :shuffled => rng.shuffle(edit positions)
  }

  positions
}
