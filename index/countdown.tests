import random
import ../tests/helpers { Order, positions_in_order }

data PlainWatch { from: Int, to: Int, marks_left: Int }

test "each watch ends on the same mark as a plain counter" (seed: u32, order: Order) {
  var rng = random.new(seed)
  size = 1 + rng.below(600)
  var countdown = Countdown.new(size), plain = List<PlainWatch>()
  for id in 0..20 {
    from = rng.below(size)
    to = from + 1 + rng.below(size - from)
    spare = rng.below(to - from)
    countdown.watch(id, Target { cover: blocks.of_range(size, from, to), spare })
    plain.push(PlainWatch { from, to, marks_left: to - from - spare })
  }

  for position in positions_in_order(size, order, edit rng) {
    var expected = List<Int>()
    for id, edit watch in plain {
      if not (watch.from <= position < watch.to) { continue }
      watch.marks_left -= 1
      if watch.marks_left == 0 { expected.push(id) }
    }

    expect countdown.mark(position) == expected
  }

  expect countdown.watches.is_empty()
}

test "a watch on 20,000 positions is visited by at most 200 marks" {
  var rng = random.new(1), countdown = Countdown.new(20_011), visits = 0
  spare = each(0, 1, 9999, 19_000)
  countdown.watch(0, Target { cover: blocks.of_range(20_011, 6, 20_006), spare })
  for position in positions_in_order(20_011, each(Order.all), edit rng) {
    // Every visit changes one of these, or ends the watch.
    before = countdown.watches.get(0).map(watch => (watch.level, watch.rings_left))
    _ = countdown.mark(position)
    after = countdown.watches.get(0).map(watch => (watch.level, watch.rings_left))
    if after != before { visits += 1 }
  }

  expect countdown.watches.is_empty()
  expect visits <= 200
}

test "a forgotten watch is never returned" {
  var countdown = Countdown.new(2)
  for id in 0..3 {
    countdown.watch(id, Target { cover: blocks.of_range(2, 0, 2), spare: 1 })
  }

  countdown.forget(0)
  expect countdown.mark(1) == [1, 2]
}
