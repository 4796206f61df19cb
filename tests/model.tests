// Compares the package with a plain array that checks every waiter after every change. The model is
// written from the spec, and calls none of the package's code.

import random
import writeonce {
  Blocker, Explanation, Failure, Need, NeedError, Progress, State, Ticket, WriteError,
  WriteOnceArray,
}

data Reader { ticket: Ticket, need: Need }

// The readers are in the order they registered.
type Model {
  states: List<State>,
  values: List<Int?>,
  reasons: Map<Int, Text> = Map(),
  // The positions that have been filled or have failed, in the order of those calls.
  changes: List<Int> = [],
  readers: List<Reader> = [],
}

fn Model.new(size: Size) -> Model {
  Model { states: List.filled(size, State.missing), values: List<Int?>.filled(size, none) }
}

fn Model.count(self, from: Int, to: Int, state: State) -> Int {
  @states[from..to].count(each => each == state)
}

fn Model.mistake_in(self, need: Need) -> NeedError? {
  match need {
    :range(from, to) | :any_of(_, from, to) if from < 0 or to < from or to > @states.size =>
      :bad_range(from, to)
    :any_of(count, from, to) if count < 0 or count > to - from => :bad_count(count)
    :positions(positions) =>
      :out_of_bounds(try positions.first_where(position => @states.get(position) is none))
    else => none
  }
}

fn Model.is_met(self, need: Need) -> Bool {
  match need {
    :range(from, to) => @count(from, to, :filled) == to - from
    :positions(positions) => positions.all(position => @states[position] == :filled)
    :any_of(count, from, to) => @count(from, to, :filled) >= count
  }
}

fn Model.is_impossible(self, need: Need) -> Bool {
  match need {
    :range(from, to) => @count(from, to, :failed) > 0
    :positions(positions) => positions.any(position => @states[position] == :failed)
    :any_of(count, from, to) => @count(from, to, :filled) + @count(from, to, :missing) < count
  }
}

// Sets a cell to a value, or to failed if there's none, and returns the tickets that this settles.
fn Model.set(edit self, position: Int, value: Int?, reason: Str = "") -> List<Ticket>
    fails WriteError {
  state = @states.get(position) else fail :out_of_bounds(position)
  if state == :filled and value != @values[position] { fail :already_filled(position) }
  if state == :failed and value is not none { fail :already_failed(position) }

  if state == :missing { @changes.push(position) }
  if state == :missing and value is none { @reasons[position] = reason }
  @states[position] = if value is none { :failed } else { :filled }
  @values[position] = value
  settled = @readers.filter(reader => @is_met(reader.need) or @is_impossible(reader.need))
  @readers.retain(reader => not settled.has(reader))
  settled.map(reader => reader.ticket)
}

// Makes the single writes on a copy, and only keeps it if they're all accepted.
fn Model.set_run(edit self, first: Int, values: [Int]) -> List<Ticket> fails WriteError {
  var trial = copy self, settled = List<Ticket>()
  for offset, value in values { settled.extend(trial.set(first + offset, value)) }
  in_order = @readers.map(reader => reader.ticket).filter(ticket => settled.has(ticket))
  self = trial
  in_order
}

fn mentions(need: Need, position: Int) -> Bool {
  match need {
    :range(from, to) | :any_of(_, from, to) => from <= position < to
    :positions(positions) => positions.has(position)
  }
}

fn Model.blockers(self) -> List<Blocker> {
  var blockers = List<Blocker>()
  for position, state in @states {
    readers = @readers.count(reader => mentions(reader.need, position))
    if state == :missing and readers > 0 { blockers.push(Blocker { position, readers }) }
  }

  blockers.sorted_by(blocker => -blocker.readers)
}

fn Model.progress(self, need: Need, limit: Size) -> Progress {
  cells = List<Int>
    .filled_by(@states.size, position => position)
    .filter(position => mentions(need, position))
  filled = cells.count(position => @states[position] == :filled)
  missing = cells.filter(position => @states[position] == :missing)
  wanted = if need is :any_of(count, _, _) { count } else { cells.size }
  Progress {
    filled,
    failed: cells.count(position => @states[position] == :failed),
    missing: missing.size,
    more_needed: max(wanted - filled, 0),
    missing_positions: missing.first_items(limit),
  }
}

// Replays the changes on an empty array, and stops as soon as they've decided the need.
fn Model.explain(self, need: Need) -> Explanation {
  var replay = Model.new(@states.size), filled = List<Int>(), failures = List<Failure>()
  for position in @changes.filter(position => mentions(need, position)) {
    if replay.is_met(need) or replay.is_impossible(need) { break }
    replay.states[position] = @states[position]
    match @reasons.get(position) {
      some(reason) => failures.push(Failure { position, reason })
      none => filled.push(position)
    }
  }

  if replay.is_met(need) { return :met(filled) }
  if replay.is_impossible(need) { :impossible(failures) } else { :undecided }
}

// A cancel's number picks one of the tickets that have been issued, whether or not it's waiting. A
// stranger is the ticket with the same number from another array.
type Step =
  | write(Int, Int)
  | write_run(Int, List<Int>)
  | mark_failed(Int, Text)
  | register(Need)
  | cancel(Size)
  | cancel_stranger(Size)

type Answer = settled(List<Ticket>) | refused(WriteError)

fn answer_of(change: fn() -> List<Ticket> fails WriteError) -> Answer {
  Answer.settled(change()) catch e { :refused(e) }
}

fn check_steps(size: Size, steps: [Step]) {
  var array = WriteOnceArray<Int>.new(size, id: 1), model = Model.new(size), issued = List<Ticket>()
  var other = WriteOnceArray<Int>.new(1, id: 2), strangers = List<Ticket>()
  for step in steps {
    match step {
      :write(position, value) => {
        expected = answer_of(() => model.set(position, value))
        expect answer_of(() => array.write(position, value)) == expected
      }
      :write_run(first, values) => {
        expected = answer_of(() => model.set_run(first, values))
        expect answer_of(() => array.write_run(first, values)) == expected
        if expected is :settled(_) { expect array.write_run(first, values) == [] }

        // This need's explanation is the order of every fill.
        check_questions(array, model, :any_of(model.count(0, size, :filled), 0, size))
      }
      :mark_failed(position, reason) => {
        expected = answer_of(() => model.set(position, none, reason))
        expect answer_of(() => array.mark_failed(position, reason)) == expected
      }
      :register(need) => if model.mistake_in(need) is some(mistake) {
        expect array.register(need) fails error and error == mistake
        expect array.progress(need, 1) fails same and same == mistake
        expect array.explain(need) fails again and again == mistake
      } else {
        check_questions(array, model, need)
        registration = array.register(need)
        expect (registration is :ready) == model.is_met(need)
        expect (registration is :impossible) == model.is_impossible(need)
        if registration is :waiting(ticket) {
          expect ticket.array_id == 1 and ticket.number == issued.size
          :waiting(stranger) = other.register(:range(0, 1)) else panic("its cell is missing")
          expect stranger != ticket
          issued.push(ticket)
          strangers.push(stranger)
          model.readers.push(Reader { ticket, need })
        }
      }
      :cancel(pick) => if not issued.is_empty() {
        ticket = issued[pick % issued.size]
        expect array.cancel(ticket) == model.readers.any(reader => reader.ticket == ticket)
        model.readers.retain(reader => reader.ticket != ticket)
      }
      :cancel_stranger(pick) => if not strangers.is_empty() {
        stranger = strangers[pick % strangers.size]
        expect array.waiting_for(stranger) is none and not array.cancel(stranger)
      }
    }

    check_same(array, model)
  }
}

fn check_questions(array: WriteOnceArray<Int>, model: Model, need: Need) {
  expect array.explain(need) == model.explain(need)
  for limit in [0, 2, model.states.size] {
    expect array.progress(need, limit) == model.progress(need, limit)
  }
}

fn check_same(array: WriteOnceArray<Int>, model: Model) {
  for position, state in model.states {
    expect array.state(position) == state and array.get(position) == model.values[position]
    expect array.reason(position) == model.reasons.get(position)
  }

  expect array.waiting_count() == model.readers.size
  expect model.readers.all(reader => array.waiting_for(reader.ticket) == reader.need)

  blockers = model.blockers()
  expect array.blockers(model.states.size) == blockers
  expect array.blockers(3) == blockers.first_items(3)
}

fn random_need(size: Size, edit rng: random.Rng) -> Need {
  from = rng.below(size)
  to = from + rng.below(size - from + 1)
  match rng.below(3) {
    0 => :range(from, to)
    1 => :positions(List.filled_by(rng.below(5), _ => rng.below(size)))
    else => :any_of(rng.below(to - from + 1), from, to)
  }
}

// Mostly in or beside the array, and sometimes as far from it as an Int can be.
fn careless_number(size: Size, edit rng: random.Rng) -> Int {
  match rng.below(12) {
    0 => Int.min_value()
    1 => Int.max_value()
    else => rng.below(size + 5) - 2
  }
}

fn careless_need(size: Size, edit rng: random.Rng) -> Need {
  numbers = List.filled_by(3, _ => careless_number(size, edit rng))
  match rng.below(3) {
    0 => :range(numbers[0], numbers[1])
    1 => :positions(numbers)
    else => :any_of(numbers[0], numbers[1], numbers[2])
  }
}

fn random_step(size: Size, failure_rate: F64, edit rng: random.Rng) -> Step {
  position = rng.below(size + 2) - 1
  match rng.below(15) {
    0 => :cancel(rng.below(1000))
    1..=4 => :register(random_need(size, edit rng))
    5 => :register(careless_need(size, edit rng))
    6 => :cancel_stranger(rng.below(1000))
    7 => :write_run(
      careless_number(size, edit rng),
      List.filled_by(rng.below(7), _ => rng.below(2)),
    )
    _ if rng.chance(failure_rate) => :mark_failed(position, "!".repeat(rng.below(4)))
    else => :write(position, rng.below(2))
  }
}

test "a long series of random calls agrees with the model" (seed: u32) {
  var rng = random.new(seed)
  size = 1 + rng.below(70)
  failure_rate = [0.0, 0.03, 0.3, 0.9][rng.below(4)]
  check_steps(size, List.filled_by(6 * size, _ => random_step(size, failure_rate, edit rng)))
}

test "any calls at all agree with the model" (steps: List<Step>) {
  check_steps(each(0, 1, 3), steps)
}

test "every need in or beside a small array is judged as the model judges it" {
  numbers = [Int.min_value(), -1, 0, 1, 2, 3, 4, Int.max_value()]
  var steps = List<Step>()
  for a in numbers {
    for b in numbers {
      steps.extend([:register(:range(a, b)), :register(:positions([0, a, b]))])
      for count in numbers { steps.push(:register(:any_of(count, a, b))) }
    }
  }

  check_steps(each(0..=3), steps)
}

fn every_need(size: Size) -> List<Need> {
  var needs = List<Need>()
  for to in 0..=size {
    for from in 0..=to {
      needs.push(:range(from, to))
      for count in 0..=to - from { needs.push(:any_of(count, from, to)) }
    }
  }

  positions = List<Int>.filled_by(size, position => position)
  for subset in 0..1 << size {
    needs.push(:positions(positions.filter(position => (subset >> position) % 2 == 1)))
  }

  needs
}

test "every need on four cells agrees with the model, in every order of writes and failures" {
  registrations = every_need(4).map(need => Step.register(need))
  var steps = copy registrations, missing: List<Int> = [0, 1, 2, 3]
  while not missing.is_empty() {
    position = missing.remove(each(0..missing.size))
    steps.push(each(Step.write(position, 7), Step.mark_failed(position, "lost {position}")))
    steps.extend(registrations)
  }

  check_steps(4, steps)
}

test "every run in or beside three cells agrees with the model, whatever they hold" {
  registrations = every_need(3).map(need => Step.register(need))
  first = each(-1..=3)
  values = List<Int>.filled_by(each(0..=4), offset => first + offset)
  var steps = copy registrations
  for position in reverse 0..3 {
    // The cell stays missing, agrees with the run, differs from it, or fails.
    changes: List<Step> = [
      :write(position, position),
      :write(position, 7),
      :mark_failed(position, ""),
    ]
    if changes.get(each(-1..3)) is some(change) { steps.push(change) }
  }

  check_steps(3, steps + [:write_run(first, values)] + registrations)
}
