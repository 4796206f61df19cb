// Fills a million cells with one run, under 150,000 readers of every kind. Before that the run is
// refused at its very end, and afterward it's repeated.

import random
import writeonce { Need, Ticket, WriteOnceArray }

const size = 1_000_000
const readers = 150_000

fn random_need(edit rng: random.Rng) -> Need {
  from = rng.below(size)
  width = 1 + rng.below(size - from)
  match rng.below(3) {
    0 => :range(from, from + width)
    1 => :positions([from + width - 1, from])
    else => :any_of(1 + rng.below(width), from, from + width)
  }
}

fn main() {
  var rng = random.new(1), array = WriteOnceArray<Int>.new(size, id: 1), tickets = List<Ticket>()
  for _ in 0..readers {
    if array.register(random_need(edit rng)) is :waiting(ticket) { tickets.push(ticket) }
  }

  positions = List<Int>.filled_by(size, position => position)
  _ = array.write_run(1, positions) catch e {
    if e != :out_of_bounds(size) { panic("the run was refused for the wrong position") }
  }

  if array.progress(:range(0, size), limit: 0).missing != size or array.waiting_count() != readers {
    panic("a run that goes outside the array changed it")
  }

  if array.write_run(0, positions) != tickets { panic("the run settled the wrong tickets") }
  if array.write_run(0, positions) != [] { panic("its repeat settled a ticket") }
  if positions.any(position => array.get(position) != position) { panic("a value is wrong") }
  if array.explain(:range(0, size)) != :met(positions) { panic("the order of fills is wrong") }
}
