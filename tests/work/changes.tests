// The work of the calls that change an array, whatever kind of need its readers have.

import random
import writeonce { Need, Ticket, WriteOnceArray }
import ../helpers { Order, positions_in_order, wait }
import ./measuring { Change, Kind, Meter, change, crowded, random_needs, steps_of }

// The steps of the costliest call, as a reader comes and goes and another is settled at each of the
// first 32 cells.
fn costliest_call(take array: WriteOnceArray<Int>, how: Change) -> Int {
  var meter = Meter {}, tickets = List<Ticket>()
  for position in 0..32 {
    for need in [Need.range(position, position + 1), :positions([position])] {
      meter.measure(() => tickets.push(wait(edit array, need)))
    }

    meter.measure(() => {
      expect tickets.pop() is some(ticket) and array.cancel(ticket)
    })

    meter.measure(() => { expect change(edit array, position, how) == 1 })
  }

  meter.costliest
}

test "300 times the readers of other cells don't slow a call" {
  kind = each(Kind.all)
  how = each(Change.all)
  few = costliest_call(crowded(1000, random_needs(10, kind, 32, 1000)), how)
  many = costliest_call(crowded(1000, random_needs(3000, kind, 32, 1000)), how)
  expect 0 < many <= 2 * few
}

fn steps_to_change_all(take array: WriteOnceArray<Int>, order: [Int], how: Change) -> Int {
  steps = steps_of(() => for position in order { _ = change(edit array, position, how) })
  expect array.waiting_count() == 0
  steps
}

// The steps that one more reader adds, over the changes to every cell.
fn steps_per_reader(size: Size, kind: Kind, how: Change, order: Order) -> Int {
  var rng = random.new(2)
  positions = positions_in_order(size, order, edit rng)
  few = steps_to_change_all(crowded(size, random_needs(100, kind, 0, size)), positions, how)
  many = steps_to_change_all(crowded(size, random_needs(600, kind, 0, size)), positions, how)
  (many - few) / 500
}

// Looking at a reader on each change to its cells would make that 64 times. log² n grows by 3.5.
test "a reader of 64 times as many cells costs at most 6 times as much" {
  kind = each(Kind.all)
  how = each(Change.all)
  order = each(Order.forward, Order.shuffled)
  small = steps_per_reader(125, kind, how, order)
  expect small > 0 and steps_per_reader(8000, kind, how, order) <= 6 * small
}

fn costliest_failure_with_a_reason(size: Size) -> Int {
  var array = WriteOnceArray<Int>.new(size, id: 1), meter = Meter {}
  for position in 0..size {
    meter.measure(() => _ = array.mark_failed(position, "disk full"))
  }

  meter.costliest
}

test "no failure pays for the reasons of those before it" {
  expect 0 < costliest_failure_with_a_reason(10_000) <= 3 * costliest_failure_with_a_reason(100)
}
