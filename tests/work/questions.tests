// Asking for blockers, progress or an explanation scans neither the cells nor the tickets.

import random
import writeonce { Failure, Need, Progress, WriteOnceArray }
import ../helpers { positions_in_order }
import ./measuring { Change, Kind, Meter, change, crowded, random_needs, steps_of }

// The steps of the costliest report, as a scheduler fills the worst blocker again and again.
fn costliest_report(take array: WriteOnceArray<Int>) -> Int {
  var meter = Meter {}
  for _ in 0..20 {
    meter.measure(() => _ = array.blockers(5))
    if array.blockers(1).first() is some(worst) { _ = array.write(worst.position, 7) }
  }

  meter.costliest
}

// With one reader of a range, all of its cells tie. With one of a list, the report isn't full.
test "250 times the cells and 150 times the readers make a report at most 4 times as costly" {
  kind = each(Kind.all)
  readers = each(0, 1, 3000)
  small = costliest_report(crowded(200, random_needs(min(readers, 20), kind, 0, 200)))
  large = costliest_report(crowded(50_000, random_needs(readers, kind, 0, 50_000)))
  expect 0 < large <= 4 * small
}

// The steps of three questions about an array that was filled backward, but for three cells.
fn steps_to_ask(size: Size, readers: Size) -> List<Int> {
  whole = Need.range(0, size)
  var array = crowded(size, List.filled(readers, whole)), costs = List<Int>()
  for position in reverse 0..size {
    if position is not 100..=102 { _ = array.write(position, 7) }
  }

  costs.push(steps_of(() => {
    expect array.explain(:any_of(3, 0, size)) == :met([size - 1, size - 2, size - 3])
  }))

  progress = Progress {
    filled: size - 3,
    failed: 0,
    missing: 3,
    more_needed: 3,
    missing_positions: [100, 101, 102],
  }

  costs.push(steps_of(() => { expect array.progress(whole, limit: 5) == progress }))

  for position in [102, 100] { _ = array.mark_failed(position) }
  costs.push(steps_of(() => {
    expect array.explain(whole) == :impossible([Failure { position: 102, reason: "" }])
  }))

  costs
}

test "250 times the cells and 150 times the readers make a question at most 6 times as costly" {
  small = steps_to_ask(200, 20)
  for question, steps in steps_to_ask(50_000, 3000) { expect 0 < steps <= 6 * small[question] }
}

// The most steps that a question takes for each position that it returns, and one more. A third of
// the cells are in each state, and they changed in a shuffled order.
fn steps_per_position(size: Size) -> Int {
  var array = WriteOnceArray<Int>.new(size, id: 1), rng = random.new(1), most = 0
  order = positions_in_order(size, :shuffled, edit rng)
  for turn, position in order[..size * 2 / 3] {
    _ = change(edit array, position, Change.all[turn % 2])
  }

  for count in [0, 1, 20, size / 5] {
    met = Need.any_of(count, 1, size - 1)
    impossible = Need.any_of(size - 2 - count, 1, size - 1)
    listed = Need.positions(order.last_items(count) + order.first_items(count))
    var meter = Meter {}
    meter.measure(() => { expect array.explain(met) is :met(_) })
    meter.measure(() => { expect array.explain(impossible) is :impossible(_) })
    meter.measure(() => _ = array.progress(met, limit: count))
    meter.measure(() => _ = array.explain(listed))
    meter.measure(() => _ = array.progress(listed, limit: size))
    most = max(most, meter.costliest / (count + 1))
  }

  most
}

// log n doubles, where log² n would grow by 4.
test "100 times the cells make each position that a question returns at most 3 times as costly" {
  expect 0 < steps_per_position(20_000) <= 3 * steps_per_position(200)
}
