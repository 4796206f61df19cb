// Readers of ranges cost next to nothing, except in the call that settles them.

import random
import writeonce { Need, WriteOnceArray }
import ../helpers { Order, positions_in_order, wait, wait_all }
import ./measuring { Change, Meter, change, crowded, random_needs, steps_of }

// Fills 1,000 cells in this order, of which only the last settles anyone. Returns the steps of the
// costliest write before it.
fn costliest_idle_write(needs: [Need], order: [Int]) -> Int {
  var array = WriteOnceArray<Int>.new(1000, id: 1), meter = Meter {}
  tickets = wait_all(edit array, needs)
  for position in order[..999] {
    meter.measure(() => { expect array.write(position, 7) == [] })
  }

  expect array.write(order[999], 7) == tickets
  meter.costliest
}

test "300 times the readers of one range don't slow a write that settles nobody" {
  needs = List.filled(3000, Need.range(0, 1000))
  order = List<Int>.filled_by(1000, position => position)
  expect 0 < costliest_idle_write(needs, order) <= 4 * costliest_idle_write(needs[..10], order)
}

test "300 times the readers of different ranges don't slow a write that settles nobody" {
  needs = List.filled_by(3000, i => Need.range(i % 50, 1000 - i / 50))
  var order = List<Int>.filled_by(1000, position => position), rng = random.new(1)
  order.remove(500)
  rng.shuffle(edit order)
  order.push(500)
  expect 0 < costliest_idle_write(needs, order) <= 4 * costliest_idle_write(needs[..10], order)
}

fn steps_to_settle_one_among(readers: Size) -> Int {
  var array = crowded(1000, List.filled(readers, Need.range(0, 1000)))
  ticket = wait(edit array, :range(0, 1))
  steps_of(() => { expect array.write(0, 7) == [ticket] })
}

test "300 times the readers of a longer range don't slow a write that settles one" {
  expect 0 < steps_to_settle_one_among(3000) <= 4 * steps_to_settle_one_among(10)
}

type Shape = same | nested | same_start | same_end | sliding | scattered

// The range of one reader in a crowd on 400 cells.
fn range_in(shape: Shape, edit rng: random.Rng) -> Need {
  shift = rng.below(200)
  match shape {
    :same => :range(3, 390)
    :nested => :range(shift, 400 - shift)
    :same_start => :range(100, 400 - shift)
    :same_end => :range(shift, 300)
    :sliding => :range(shift, shift + 200)
    :scattered => :range(shift, shift + 1 + rng.below(200))
  }
}

fn ranges_in(shape: Shape, readers: Size, edit rng: random.Rng) -> List<Need> {
  List.filled_by(readers, _ => range_in(shape, edit rng))
}

data Cost { steps: Int, settled: Int }

// Changes every cell, under this many readers of ranges. As many again have come and canceled, and
// a few readers of other kinds wait among them.
fn costs_under(
  readers: Size,
  shape: Shape,
  order: Order,
  failure_rate: F64,
  seed: u32,
) -> List<Cost> {
  var array = crowded(400, random_needs(3, :any_of, 0, 400)), rng = random.new(seed)
  changes = positions_in_order(400, order, edit rng).map(
    position => (position, if rng.chance(failure_rate) { Change.failure } else { Change.write })
  )
  tickets = wait_all(edit array, ranges_in(shape, 2 * readers, edit rng))
  for ticket in tickets[..readers] { array.cancel(ticket) }

  changes.map(((position, how)) => {
    var settled = 0
    steps = steps_of(() => settled = change(edit array, position, how))
    Cost { steps, settled }
  })
}

fn Cost.per_ticket(self) -> Int { @steps / (1 + @settled) }

fn check_each_change(seed: u32) {
  var rng = random.new(seed)
  shape = Shape.all[rng.below(Shape.all.size)]
  order = Order.all[rng.below(Order.all.size)]
  failure_rate = [0.0, 0.0, 0.01, 1.0][rng.below(4)]
  few = costs_under(10, shape, order, failure_rate, seed)
  usual = few.map(cost => cost.per_ticket()).max() else panic("some calls were made")
  many = costs_under(1000, shape, order, failure_rate, seed)
  expect many.all(cost => cost.per_ticket() > 0)

  // A call that ends tickets may rebuild a table. Only the first shrinking of the waiters' table
  // and of the ranges' is large enough to show.
  costly = many.filter(cost => cost.per_ticket() > 4 * usual)
  expect costly.size <= 2 and costly.all(cost => cost.settled > 0)
}

test "each change pays only for the ranges that it settles" (seed: u32) {
  set_time_limit(120s)
  check_each_change(seed)
}

test "a write that settles one range may be the one that shrinks the tables" {
  check_each_change(1_810_314_258)
}

// The steps that it takes a reader of a range to come and go among this many. The costliest tenth
// of the tries are left out, since a few may rebuild a table.
fn steps_to_come_and_go(readers: Size, shape: Shape) -> Int {
  var rng = random.new(1)
  visitors = ranges_in(shape, 100, edit rng)
  var array = crowded(400, ranges_in(shape, readers, edit rng))
  costs = visitors.map(need => steps_of(() => { expect array.cancel(wait(edit array, need)) }))
  costs.sorted()[89]
}

test "300 times the readers of the same cells barely slow registering and canceling a range" {
  shape = each(Shape.all)
  expect 0 < steps_to_come_and_go(3000, shape) <= 4 * steps_to_come_and_go(10, shape)
}

// An array gives back memory as its tickets end, which mustn't mean rebuilding its tables each
// time.
test "a reader who comes and goes costs no more at any number of other readers" {
  var array = WriteOnceArray<Int>.new(1, id: 1), costs = List<Int>()
  for _ in 0..600 {
    costs.push(
      steps_of(
        () => for _ in 0..10 {
          expect array.register(:range(0, 1)) is :waiting(ticket) and array.cancel(ticket)
        }
      )
    )
    _ = array.register(:range(0, 1))
  }

  expect costs.all(cost => cost <= 10 * costs[0])
}
