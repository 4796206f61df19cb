// Times the package on a large array with many readers, for each kind of need.

import random
import writeonce { Need, WriteOnceArray }

const size = 1_000_000
const readers = 100_000

type Load = no_readers | whole_array | ranges | lists_of_8 | any_of

fn random_need(load: Load, edit rng: random.Rng) -> Need? {
  from = rng.below(size)
  width = 1 + rng.below(size - from)
  match load {
    :no_readers => none
    :whole_array => :range(0, size)
    :ranges => :range(from, from + width)
    :lists_of_8 => :positions(List.filled_by(8, _ => rng.below(size)))
    :any_of => :any_of(1 + rng.below(width), from, from + width)
  }
}

fn register_readers(edit array: WriteOnceArray<Int>, load: Load) {
  var rng = random.new(1)
  for _ in 0..readers {
    if random_need(load, edit rng) is some(need) { _ = array.register(need) }
  }
}

fn time_load(load: Load, order_name: Str, order: [Int]) {
  var array = WriteOnceArray<Int>.new(size, id: 1), settled = 0

  start = Clock.monotonic()
  register_readers(edit array, load)
  registered = Clock.monotonic()
  blockers = array.blockers(10)
  ranked = Clock.monotonic()
  for position in order { settled += array.write(position, position).size }
  written = Clock.monotonic()

  Console.print(
    "{load.name}, {order_name}: register {(registered - start).ms()} ms,"
      + " {blockers.size} blockers {(ranked - registered).micros()} us,"
      + " write {(written - ranked).ms()} ms, {settled} settled"
  )
}

fn time_run(load: Load, take values: List<Int>) {
  var array = WriteOnceArray<Int>.new(size, id: 1)
  register_readers(edit array, load)

  start = Clock.monotonic()
  settled = array.write_run(0, values).size
  written = Clock.monotonic()

  Console.print("{load.name}, one run: write {(written - start).ms()} ms, {settled} settled")
}

fn time_questions(order_name: Str, order: [Int]) {
  var array = WriteOnceArray<Int>.new(size, id: 1)
  for position in order { _ = array.write(position, position) }

  start = Clock.monotonic()
  for reader in 0..1000 { _ = array.explain(:any_of(3, reader, size)) }
  explained_few = Clock.monotonic()
  _ = array.explain(:range(0, size))
  explained_all = Clock.monotonic()

  Console.print(
    "questions, {order_name}: explain any 3 for 1000 readers {(explained_few - start).micros()} us,"
      + " the whole array {(explained_all - explained_few).ms()} ms"
  )
}

fn main() {
  in_order = List<Int>.filled_by(size, position => position)
  var shuffled = copy in_order, rng = random.new(2)
  rng.shuffle(edit shuffled)

  Console.print("{size} cells, {readers} readers")
  for load in Load.all {
    time_load(load, "in order", in_order)
    time_load(load, "shuffled", shuffled)
    time_run(load, copy in_order)
  }

  time_questions("in order", in_order)
  time_questions("shuffled", shuffled)
}
