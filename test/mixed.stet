// Changes a million cells in a shuffled order. Between the changes, readers of every kind register
// and cancel, and ask about their needs, and the blockers are asked for. Every answer is checked
// against a plan that says when each cell will change, and how.

import random
import writeonce { Blocker, Explanation, Failure, Need, Progress, Ticket, WriteOnceArray }

const size = 1_000_000

// Each cell changes on its own turn.
data Plan { order: List<Int>, turns: List<Int>, will_fail: List<Bool> }

fn Plan.new(edit rng: random.Rng) -> Plan {
  var order = List<Int>.filled_by(size, position => position), turns = List<Int>.filled(size, 0)
  rng.shuffle(edit order)
  for turn, position in order { turns[position] = turn }
  Plan { order, turns, will_fail: List.filled_by(size, _ => rng.chance(0.01)) }
}

fn positions_of(need: Need) -> List<Int> {
  match need {
    :range(from, to) | :any_of(_, from, to) => List.filled_by(to - from, i => from + i)
    :positions(positions) => Set.of(positions).keys()
  }
}

fn count_of(need: Need) -> Int {
  if need is :any_of(count, _, _) { count } else { positions_of(need).size }
}

fn reason_for(position: Int) -> Text { "lost {position}" }

data Fate { turn: Int, explanation: Explanation }

fn Plan.fate_of(self, need: Need) -> Fate {
  positions = positions_of(need)
  count = count_of(need)
  is_met = positions.count(position => not @will_fail[position]) >= count
  deciders = positions.filter(position => @will_fail[position] != is_met)
  last = if is_met { count - 1 } else { positions.size - count }
  cells = deciders.sorted_by(position => @turns[position])[..last + 1]
  explanation: Explanation = if is_met {
    :met(cells)
  } else {
    :impossible(cells.map(position => Failure { position, reason: reason_for(position) }))
  }

  Fate { turn: @turns[cells[last]], explanation }
}

// Most ranges are short, so that the plan can work each one out cell by cell.
fn random_need(edit rng: random.Rng) -> Need {
  from = rng.below(size)
  longest = if rng.chance(0.0002) { size } else { 1 << rng.below(10) }
  width = 1 + rng.below(min(longest, size - from))
  match rng.below(3) {
    0 => :range(from, from + width)
    1 => :positions(List.filled_by(1 + rng.below(12), _ => from + rng.below(size - from)))
    else => :any_of(1 + rng.below(width), from, from + width)
  }
}

// The array, beside what the plan says that it should hold by now.
type Trial {
  plan: Plan,
  array: WriteOnceArray<Int>,
  // The cells whose turns are before this one have changed.
  turn: Int = 0,
  issued: List<Ticket> = [],
  waiting: Map<Ticket, Need> = Map(),
  // For each turn, the tickets that it will settle unless they're canceled first.
  due: List<List<Ticket>>,
  // For each position, the number of waiting tickets that include it.
  readers: List<Size>,
}

fn Trial.register(edit self, need: Need) {
  @check_questions(need)
  fate = @plan.fate_of(need)
  match @array.register(need) {
    :ready if fate.turn < @turn and fate.explanation is :met(_) => {}
    :impossible if fate.turn < @turn and fate.explanation is :impossible(_) => {}
    :waiting(ticket) if fate.turn >= @turn => {
      @issued.push(ticket)
      @due[fate.turn].push(ticket)
      for position in positions_of(need) { @readers[position] += 1 }
      @waiting[ticket] = need
    }
    else => panic("a registration got the wrong answer")
  }
}

// Returns false if the ticket had already ended.
fn Trial.end(edit self, ticket: Ticket) -> Bool {
  need = @waiting.swap_remove(ticket) else return false
  for position in positions_of(need) { @readers[position] -= 1 }
  @check_questions(need)
  true
}

fn Trial.cancel(edit self, ticket: Ticket) {
  if @array.cancel(ticket) != @end(ticket) { panic("a cancel got the wrong answer") }
}

fn Trial.change_next_cell(edit self) {
  position = @plan.order[@turn]
  settled = if @plan.will_fail[position] {
    @array.mark_failed(position, reason_for(position))
  } else {
    @array.write(position, position)
  }

  due = replace(edit @due[@turn], [])
  @turn += 1
  if settled != due.filter(ticket => @end(ticket)) { panic("a change settled the wrong tickets") }
  if @array.waiting_count() != @waiting.size { panic("the wrong number of tickets are waiting") }
}

fn Trial.is_missing(self, position: Int) -> Bool { @plan.turns[position] >= @turn }

fn Trial.check_questions(self, need: Need) {
  fate = @plan.fate_of(need)
  if @array.explain(need) != if fate.turn < @turn { fate.explanation } else { :undecided } {
    panic("an explanation is wrong")
  }

  positions = positions_of(need)
  missing_positions = positions.filter(position => @is_missing(position)).sorted()
  failed = positions.count(position => @plan.will_fail[position] and not @is_missing(position))
  filled = positions.size - missing_positions.size - failed
  more_needed = max(count_of(need) - filled, 0)
  missing = missing_positions.size
  if @array.progress(need, size)
      != Progress { filled, failed, missing, more_needed, missing_positions } {
    panic("a need's progress is wrong")
  }
}

fn Trial.check_worst_blocker(self) {
  worst = @array.blockers(1).first()
  if (worst is none) != @waiting.is_empty() { panic("only a waiting ticket has a blocker") }
  if worst is some(blocker)
      and not (@is_missing(blocker.position) and blocker.readers == @readers[blocker.position]) {
    panic("the worst blocker has the wrong count, or isn't missing")
  }
}

fn Trial.check_ranking(self) {
  var blockers = List<Blocker>()
  for position, readers in @readers {
    if readers > 0 and @is_missing(position) { blockers.push(Blocker { position, readers }) }
  }

  blockers.sort_by_int(blocker => -blocker.readers)
  if @array.blockers(1000) != blockers.first_items(1000) { panic("the ranking is wrong") }
}

fn main() {
  var rng = random.new(1)
  var trial = Trial {
    plan: Plan.new(edit rng),
    array: WriteOnceArray<Int>.new(size, id: 1),
    due: List.filled(size, List<Ticket>()),
    readers: List<Size>.filled(size, 0),
  }

  for _ in 0..30_000 { trial.register(random_need(edit rng)) }
  for turn in 0..size {
    if rng.chance(0.07) { trial.register(random_need(edit rng)) }
    if rng.chance(0.03) { trial.cancel(trial.issued[rng.below(trial.issued.size)]) }
    if turn % 100_000 == 0 { trial.check_ranking() }
    if turn == size / 2 { trial.check_questions(:positions(copy trial.plan.order)) }
    trial.change_next_cell()
    trial.check_worst_blocker()
  }

  if not trial.waiting.is_empty() { panic("a ticket was left waiting") }
  trial.check_questions(:any_of(trial.plan.will_fail.count(will_fail => not will_fail), 0, size))
}
