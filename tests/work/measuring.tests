// Helpers for this folder, whose tests check how a call's work grows. The test runner counts every
// step, so a loop that only looks at the waiters or the cells is counted too. Each limit is a
// ratio, since a step has no fixed size.

import random
import runtime
import writeonce { Need, WriteOnceArray }
import ../helpers { wait_all }

fn steps_so_far() -> Int {
  runtime.read(:test_steps) else panic("a test counts its steps")
}

pub fn steps_of<E>(work: fn() fails E) -> Int fails E {
  start = steps_so_far()
  work()
  steps_so_far() - start
}

// Keeps the steps of the costliest call that it has measured.
pub data Meter { costliest: Int = 0 }

pub fn Meter.measure<E>(edit self, call: fn() fails E) fails E {
  @costliest = max(@costliest, steps_of(call))
}

// An array with a reader waiting for each of these needs.
pub fn crowded(size: Size, needs: [Need]) -> WriteOnceArray<Int> {
  var array = WriteOnceArray<Int>.new(size, id: 1)
  _ = wait_all(edit array, needs)
  array
}

pub type Kind = range | list | any_of

// Most of the cells in from..to, or for a list, a few of them.
fn random_need(kind: Kind, from: Int, to: Int, edit rng: random.Rng) -> Need {
  margin = (to - from) / 4
  low = from + rng.below(margin)
  high = to - rng.below(margin)
  match kind {
    :range => :range(low, high)
    :list => :positions(List.filled_by(4, _ => from + rng.below(to - from)))
    :any_of => :any_of((high - low) / 2, low, high)
  }
}

pub fn random_needs(readers: Size, kind: Kind, from: Int, to: Int) -> List<Need> {
  var rng = random.new(1)
  List.filled_by(readers, _ => random_need(kind, from, to, edit rng))
}

pub type Change = write | failure

// Returns the number of tickets that were settled.
pub fn change(edit array: WriteOnceArray<Int>, position: Int, how: Change) -> Int {
  match how {
    :write => array.write(position, 7).size
    :failure => array.mark_failed(position).size
  }
}
