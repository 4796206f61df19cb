// Checks how a call's work grows. The test runner counts every step, so a loop that only looks at
// the waiters or the cells is counted too. Each limit is a ratio, since a step has no fixed size.

import random
import runtime
import writeonce { Failure, Need, Progress, Ticket, WriteOnceArray }
import ./helpers { Order, positions_in_order, wait, wait_all }

fn steps_so_far() -> Int {
  runtime.read(:test_steps) else panic("a test counts its steps")
}

fn steps_of<E>(work: fn() fails E) -> Int fails E {
  start = steps_so_far()
  work()
  steps_so_far() - start
}

// Keeps the steps of the costliest call that it has measured.
type Meter { costliest: Int = 0 }

fn Meter.measure<E>(edit self, call: fn() fails E) fails E {
  @costliest = max(@costliest, steps_of(call))
}

// An array with a reader waiting for each of these needs.
fn crowded(size: Size, needs: [Need]) -> WriteOnceArray<Int> {
  var array = WriteOnceArray<Int>.new(size, id: 1)
  _ = wait_all(edit array, needs)
  array
}

type Kind = range | list | any_of

// Most of the cells in from..to, or for a list, a few of them.
fn random_need(kind: Kind, from: Int, to: Int, edit rng: random.Rng) -> Need {
  margin = (to - from) / 4
  low = from + rng.below(margin)
  high = to - rng.below(margin)
  match kind {
    :range => :range(low, high)
    :list => :positions(List.filled_by(4, _ => from + rng.below(to - from)))
    :any_of => :any_of((high - low) / 2, low, high)
  }
}

fn random_needs(readers: Size, kind: Kind, from: Int, to: Int) -> List<Need> {
  var rng = random.new(1)
  List.filled_by(readers, _ => random_need(kind, from, to, edit rng))
}

type Change = write | failure

// Returns the number of tickets that were settled.
fn change(edit array: WriteOnceArray<Int>, position: Int, how: Change) -> Int {
  match how {
    :write => array.write(position, 7).size
    :failure => array.mark_failed(position).size
  }
}

// The steps of the costliest call, as a reader comes and goes and another is settled at each of the
// first 32 cells.
fn costliest_call(take array: WriteOnceArray<Int>, how: Change) -> Int {
  var meter = Meter {}, tickets = List<Ticket>()
  for position in 0..32 {
    for need in [Need.range(position, position + 1), :positions([position])] {
      meter.measure(() => tickets.push(wait(edit array, need)))
    }

    meter.measure(() => {
      expect tickets.pop() is some(ticket) and array.cancel(ticket)
    })

    meter.measure(() => { expect change(edit array, position, how) == 1 })
  }

  meter.costliest
}

test "300 times the readers of other cells don't slow a call" {
  kind = each(Kind.all)
  how = each(Change.all)
  few = costliest_call(crowded(1000, random_needs(10, kind, 32, 1000)), how)
  many = costliest_call(crowded(1000, random_needs(3000, kind, 32, 1000)), how)
  expect 0 < many <= 2 * few
}

// An array gives back memory as its tickets end, which mustn't mean rebuilding its tables each
// time.
test "a reader who comes and goes costs no more at any number of other readers" {
  var array = WriteOnceArray<Int>.new(1, id: 1), costs = List<Int>()
  for _ in 0..600 {
    costs.push(
      steps_of(
        () => for _ in 0..10 {
          expect array.register(:range(0, 1)) is :waiting(ticket) and array.cancel(ticket)
        }
      )
    )
    _ = array.register(:range(0, 1))
  }

  expect costs.all(cost => cost <= 10 * costs[0])
}

fn steps_to_change_all(take array: WriteOnceArray<Int>, order: [Int], how: Change) -> Int {
  steps = steps_of(() => for position in order { _ = change(edit array, position, how) })
  expect array.waiting_count() == 0
  steps
}

// The steps that one more reader adds, over the changes to every cell.
fn steps_per_reader(size: Size, kind: Kind, how: Change, order: Order) -> Int {
  var rng = random.new(2)
  positions = positions_in_order(size, order, edit rng)
  few = steps_to_change_all(crowded(size, random_needs(100, kind, 0, size)), positions, how)
  many = steps_to_change_all(crowded(size, random_needs(600, kind, 0, size)), positions, how)
  (many - few) / 500
}

// Looking at a reader on each change to its cells would make that 64 times. log² n grows by 3.5.
test "a reader of 64 times as many cells costs at most 6 times as much" {
  kind = each(Kind.all)
  how = each(Change.all)
  order = each(Order.forward, Order.shuffled)
  small = steps_per_reader(125, kind, how, order)
  expect small > 0 and steps_per_reader(8000, kind, how, order) <= 6 * small
}

// The steps of the costliest report, as a scheduler fills the worst blocker again and again.
fn costliest_report(take array: WriteOnceArray<Int>) -> Int {
  var meter = Meter {}
  for _ in 0..20 {
    meter.measure(() => _ = array.blockers(5))
    if array.blockers(1).first() is some(worst) { _ = array.write(worst.position, 7) }
  }

  meter.costliest
}

// With one reader of a range, all of its cells tie. With one of a list, the report isn't full.
test "250 times the cells and 150 times the readers make a report at most 4 times as costly" {
  kind = each(Kind.all)
  readers = each(0, 1, 3000)
  small = costliest_report(crowded(200, random_needs(min(readers, 20), kind, 0, 200)))
  large = costliest_report(crowded(50_000, random_needs(readers, kind, 0, 50_000)))
  expect 0 < large <= 4 * small
}

// Fills 1,000 cells in this order, of which only the last settles anyone. Returns the steps of the
// costliest write before it.
fn costliest_idle_write(needs: [Need], order: [Int]) -> Int {
  var array = WriteOnceArray<Int>.new(1000, id: 1), meter = Meter {}
  tickets = wait_all(edit array, needs)
  for position in order[..999] {
    meter.measure(() => { expect array.write(position, 7) == [] })
  }

  expect array.write(order[999], 7) == tickets
  meter.costliest
}

test "300 times the readers of one range don't slow a write that settles nobody" {
  needs = List.filled(3000, Need.range(0, 1000))
  order = List<Int>.filled_by(1000, position => position)
  expect 0 < costliest_idle_write(needs, order) <= 4 * costliest_idle_write(needs[..10], order)
}

test "300 times the readers of different ranges don't slow a write that settles nobody" {
  needs = List.filled_by(3000, i => Need.range(i % 50, 1000 - i / 50))
  var order = List<Int>.filled_by(1000, position => position), rng = random.new(1)
  order.remove(500)
  rng.shuffle(edit order)
  order.push(500)
  expect 0 < costliest_idle_write(needs, order) <= 4 * costliest_idle_write(needs[..10], order)
}

fn steps_to_settle_one_among(readers: Size) -> Int {
  var array = crowded(1000, List.filled(readers, Need.range(0, 1000)))
  ticket = wait(edit array, :range(0, 1))
  steps_of(() => { expect array.write(0, 7) == [ticket] })
}

test "300 times the readers of a longer range don't slow a write that settles one" {
  expect 0 < steps_to_settle_one_among(3000) <= 4 * steps_to_settle_one_among(10)
}

type Shape = same | nested | same_start | same_end | sliding | scattered

// The range of one reader in a crowd on 400 cells.
fn range_in(shape: Shape, edit rng: random.Rng) -> Need {
  shift = rng.below(200)
  match shape {
    :same => :range(3, 390)
    :nested => :range(shift, 400 - shift)
    :same_start => :range(100, 400 - shift)
    :same_end => :range(shift, 300)
    :sliding => :range(shift, shift + 200)
    :scattered => :range(shift, shift + 1 + rng.below(200))
  }
}

fn ranges_in(shape: Shape, readers: Size, edit rng: random.Rng) -> List<Need> {
  List.filled_by(readers, _ => range_in(shape, edit rng))
}

data Cost { steps: Int, settled: Int }

// Changes every cell, under this many readers of ranges. As many again have come and canceled, and
// a few readers of other kinds wait among them.
fn costs_under(
  readers: Size,
  shape: Shape,
  order: Order,
  failure_rate: F64,
  seed: u32,
) -> List<Cost> {
  var array = crowded(400, random_needs(3, :any_of, 0, 400)), rng = random.new(seed)
  changes = positions_in_order(400, order, edit rng).map(
    position => (position, if rng.chance(failure_rate) { Change.failure } else { Change.write })
  )
  tickets = wait_all(edit array, ranges_in(shape, 2 * readers, edit rng))
  for ticket in tickets[..readers] { array.cancel(ticket) }

  changes.map(((position, how)) => {
    var settled = 0
    steps = steps_of(() => settled = change(edit array, position, how))
    Cost { steps, settled }
  })
}

fn Cost.per_ticket(self) -> Int { @steps / (1 + @settled) }

fn check_each_change(seed: u32) {
  var rng = random.new(seed)
  shape = Shape.all[rng.below(Shape.all.size)]
  order = Order.all[rng.below(Order.all.size)]
  failure_rate = [0.0, 0.0, 0.01, 1.0][rng.below(4)]
  few = costs_under(10, shape, order, failure_rate, seed)
  usual = few.map(cost => cost.per_ticket()).max() else panic("some calls were made")
  many = costs_under(1000, shape, order, failure_rate, seed)
  expect many.all(cost => cost.per_ticket() > 0)

  // A call that ends tickets may rebuild a table. Only the first shrinking of the waiters' table
  // and of the ranges' is large enough to show.
  costly = many.filter(cost => cost.per_ticket() > 4 * usual)
  expect costly.size <= 2 and costly.all(cost => cost.settled > 0)
}

test "each change pays only for the ranges that it settles" (seed: u32) {
  set_time_limit(120s)
  check_each_change(seed)
}

test "a write that settles one range may be the one that shrinks the tables" {
  check_each_change(1_810_314_258)
}

// The steps that it takes a reader of a range to come and go among this many. The costliest tenth
// of the tries are left out, since a few may rebuild a table.
fn steps_to_come_and_go(readers: Size, shape: Shape) -> Int {
  var rng = random.new(1)
  visitors = ranges_in(shape, 100, edit rng)
  var array = crowded(400, ranges_in(shape, readers, edit rng))
  costs = visitors.map(need => steps_of(() => { expect array.cancel(wait(edit array, need)) }))
  costs.sorted()[89]
}

test "300 times the readers of the same cells barely slow registering and canceling a range" {
  shape = each(Shape.all)
  expect 0 < steps_to_come_and_go(3000, shape) <= 4 * steps_to_come_and_go(10, shape)
}

// Each reader needs a cell of its own and the last one. Returns the steps of the costliest write to
// the first 3,000 cells.
fn costliest_write_among_lists(readers: Size) -> Int {
  needs = List.filled_by(readers, position => Need.positions([position, 3000]))
  var array = crowded(3001, needs), meter = Meter {}
  for position in 0..3000 {
    meter.measure(() => { expect array.write(position, 7) == [] })
  }

  meter.costliest
}

test "a write that settles nobody doesn't shrink the table of other cells' lists" {
  expect 0 < costliest_write_among_lists(3000) <= 2 * costliest_write_among_lists(10)
}

// The steps of three questions about an array that was filled backward, but for three cells.
fn steps_to_ask(size: Size, readers: Size) -> List<Int> {
  whole = Need.range(0, size)
  var array = crowded(size, List.filled(readers, whole)), costs = List<Int>()
  for position in reverse 0..size {
    if position is not 100..=102 { _ = array.write(position, 7) }
  }

  costs.push(steps_of(() => {
    expect array.explain(:any_of(3, 0, size)) == :met([size - 1, size - 2, size - 3])
  }))

  progress = Progress {
    filled: size - 3,
    failed: 0,
    missing: 3,
    more_needed: 3,
    missing_positions: [100, 101, 102],
  }

  costs.push(steps_of(() => { expect array.progress(whole, limit: 5) == progress }))

  for position in [102, 100] { _ = array.mark_failed(position) }
  costs.push(steps_of(() => {
    expect array.explain(whole) == :impossible([Failure { position: 102, reason: "" }])
  }))

  costs
}

test "250 times the cells and 150 times the readers make a question at most 6 times as costly" {
  small = steps_to_ask(200, 20)
  for question, steps in steps_to_ask(50_000, 3000) { expect 0 < steps <= 6 * small[question] }
}

// The most steps that a question takes for each position that it returns, and one more. A third of
// the cells are in each state, and they changed in a shuffled order.
fn steps_per_position(size: Size) -> Int {
  var array = WriteOnceArray<Int>.new(size, id: 1), rng = random.new(1), most = 0
  order = positions_in_order(size, :shuffled, edit rng)
  for turn, position in order[..size * 2 / 3] {
    _ = change(edit array, position, Change.all[turn % 2])
  }

  for count in [0, 1, 20, size / 5] {
    met = Need.any_of(count, 1, size - 1)
    impossible = Need.any_of(size - 2 - count, 1, size - 1)
    listed = Need.positions(order.last_items(count) + order.first_items(count))
    var meter = Meter {}
    meter.measure(() => { expect array.explain(met) is :met(_) })
    meter.measure(() => { expect array.explain(impossible) is :impossible(_) })
    meter.measure(() => _ = array.progress(met, limit: count))
    meter.measure(() => _ = array.explain(listed))
    meter.measure(() => _ = array.progress(listed, limit: size))
    most = max(most, meter.costliest / (count + 1))
  }

  most
}

// log n doubles, where log² n would grow by 4.
test "100 times the cells make each position that a question returns at most 3 times as costly" {
  expect 0 < steps_per_position(20_000) <= 3 * steps_per_position(200)
}

fn costliest_failure_with_a_reason(size: Size) -> Int {
  var array = WriteOnceArray<Int>.new(size, id: 1), meter = Meter {}
  for position in 0..size {
    meter.measure(() => _ = array.mark_failed(position, "disk full"))
  }

  meter.costliest
}

test "no failure pays for the reasons of those before it" {
  expect 0 < costliest_failure_with_a_reason(10_000) <= 3 * costliest_failure_with_a_reason(100)
}

// The steps of filling 2,000 cells from the top down, by runs of this length or by their single
// writes. Every seventh cell is filled already.
fn steps_to_fill(kind: Kind, length: Size, is_by_runs: Bool) -> Int {
  var array = crowded(2000, random_needs(600, kind, 0, 2000)), values = List.filled(length, 7)
  for position in 0..2000 by 7 { _ = array.write(position, 7) }
  steps = steps_of(
    () => for run in reverse 0..2000 / length {
      if is_by_runs {
        _ = array.write_run(run * length, values)
      } else {
        for offset, value in values { _ = array.write(run * length + offset, value) }
      }
    }
  )

  expect array.waiting_count() == 0
  steps
}

test "a run of any length costs at most twice as much as its single writes" {
  kind = each(Kind.all)
  length = each(1, 40, 2000)
  singly = steps_to_fill(kind, length, is_by_runs: false)
  expect 0 < steps_to_fill(kind, length, is_by_runs: true) <= 2 * singly
}

// The steps of a run that settles nobody, of its repeat and of a run that's refused.
fn steps_of_idle_runs(size: Size, readers: Size) -> List<Int> {
  var array = crowded(size, List.filled(readers, Need.range(0, size)))
  [
    steps_of(() => { expect array.write_run(5, [7, 7, 7]) == [] }),
    steps_of(() => { expect array.write_run(5, [7, 7, 7]) == [] }),
    steps_of(() => {
      expect array.write_run(3, [8, 8, 8]) fails :already_filled(5)
    }),
  ]
}

test "250 times the cells and 150 times the readers make a short run at most 3 times as costly" {
  small = steps_of_idle_runs(200, 20)
  for run, steps in steps_of_idle_runs(50_000, 3000) { expect 0 < steps <= 3 * small[run] }
}
