// What a reader can ask about a need, whether or not they have a ticket for it.

part of writeonce

// How a need stands now. A position that a list repeats counts once.
pub data Progress {
  // How many of its cells are in each state.
  filled: Size,
  failed: Size,
  missing: Size,
  // How many more fills it needs, even if it can no longer get them.
  more_needed: Size,
  // Lowest first, up to the limit that was given.
  missing_positions: List<Int>,
}

// Says how far along a need is. It refuses just the needs that `register` does.
pub fn WriteOnceArray.progress(self, need: Need, limit: Size) -> Progress fails NeedError {
  goal = need.goal(@size())
  filled = goal.width - @readers.fills.unmarked_in(goal.cover)
  failed = goal.width - @readers.failures.unmarked_in(goal.cover)
  Progress {
    filled,
    failed,
    missing: goal.width - filled - failed,
    more_needed: max(goal.count - filled, 0),
    missing_positions: @lowest_missing(need, limit),
  }
}

fn WriteOnceArray.lowest_missing(self, need: Need, limit: Size) -> List<Int> {
  match need {
    :range(from, to) | :any_of(_, from, to) => @readers.demand.missing_in(from, to, limit)
    :positions(positions) => {
      var missing = Set.of(positions).filter(position => @state(position) == :missing).keys()
      missing.sort()
      missing.truncate(limit)
      missing
    }
  }
}

pub data Failure { position: Int, reason: Text }

// Which cells decided a need. Once it's met or impossible, this never changes.
pub type Explanation =
  // Registering the need would give a ticket.
  | undecided
  // The first of its cells to be filled, as many as it needs, in the order they were filled.
  | met(List<Int>)
  // Its failures in the order they happened, up to and including the one that left too few cells.
  | impossible(List<Failure>)

// Says which cells decided a need. It refuses just the needs that `register` does.
pub fn WriteOnceArray.explain(self, need: Need) -> Explanation fails NeedError {
  goal = need.goal(@size())
  spare = goal.width - goal.count
  if @readers.fills.unmarked_in(goal.cover) <= spare {
    return :met(earliest(@fills, need, goal.count))
  }

  if @readers.failures.unmarked_in(goal.cover) >= goal.count { return :undecided }
  :impossible(earliest(@failures, need, spare + 1).map(position => @failure_at(position)))
}

fn earliest(timeline: Timeline, need: Need, limit: Size) -> List<Int> {
  match need {
    :range(from, to) | :any_of(_, from, to) => timeline.earliest_in(from, to, limit)
    :positions(positions) => timeline.earliest_of(positions, limit)
  }
}

fn WriteOnceArray.failure_at(self, position: Int) -> Failure {
  Failure { position, reason: @reason(position) else never }
}
