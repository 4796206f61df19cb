// What a reader can ask about a need, whether or not they have a ticket for it.

part of writeonce

// How a need stands now. A position that a list repeats counts once.
pub data Progress {
  // How many of its cells are in each state.
  filled: Size,
  failed: Size,
  missing: Size,
  // How many more fills it needs, even if it can no longer get them.
  more_needed: Size,
  // Lowest first, up to the limit that was given.
  missing_positions: List<Int>,
}

// Says how far along a need is. It refuses just the needs that `register` does.
pub fn WriteOnceArray.progress(self, need: Need, limit: Size) -> Progress fails NeedError {
  claim never panics
  claim succeeds == need.fits(@size())
  claim if fails error { need.is_refused_with(error, @size()) }
  claim if succeeds {
    result.filled == need.count_in(@states(), :filled)
      and result.failed == need.count_in(@states(), :failed)
      and result.missing == need.count_in(@states(), :missing)
      and result.more_needed == max(need.fills_wanted(@size()) - result.filled, 0)
      and need.lacks_first(@states(), result.missing_positions, limit)
  }

  goal = need.goal(@size())
  proof goal_counts_states(goal, need, @states())
  filled = @readers.filled_in(goal)
  failed = @readers.failed_in(goal)
  Progress {
    filled,
    failed,
    missing: rest_of(goal.width, filled + failed),
    more_needed: max(goal.count - filled, 0),
    missing_positions: @lowest_missing(need, limit),
  }
}

fn WriteOnceArray.lowest_missing(self, need: Need, limit: Size) -> List<Int> {
  proved require need.fits(@size())
  claim need.lacks_first(@states(), result, limit)

  match need {
    :range(from, to) | :any_of(_, from, to) => @readers.demand.missing_in(from, to, limit)
    :positions(positions) =>
      lowest_of(positions.filter(position => @state(position) == :missing), limit)
  }
}

// These positions, lowest first and once each, up to the limit.
fn lowest_of(positions: [Int], limit: Size) -> List<Int> {
  claim result.size <= limit and every position in result { positions.has(position) }
  claim is_strictly_ascending(result)
  claim every position in positions {
    result.has(position) or (result.size == limit and every listed in result { listed < position })
  }

  var lowest = Set.of(positions).keys()
  lowest.sort()
  lowest.truncate(limit)
  lowest
}

pub data Failure { position: Int, reason: Text }

// Which cells decided a need. Once it's met or impossible, this never changes.
pub type Explanation =
  // Registering the need would give a ticket.
  | undecided
  // The first of its cells to be filled, as many as it needs, in the order they were filled.
  | met(List<Int>)
  // Its failures in the order they happened, up to and including the one that left too few cells.
  | impossible(List<Failure>)

// Says which cells decided a need. It refuses just the needs that `register` does.
pub fn WriteOnceArray.explain(self, need: Need) -> Explanation fails NeedError {
  claim never panics
  claim succeeds == need.fits(@size())
  claim if fails error { need.is_refused_with(error, @size()) }
  claim if succeeds { @explains(need, result) }

  goal = need.goal(@size())
  proof need_is_decided(self, need)
  proof counts_decide_need(need, @states())
  proof goal_counts_states(goal, need, @states())
  match @readers.standing(goal) {
    :undecided => :undecided
    :met => :met(earliest(@fill_timeline, need, goal.count))
    :impossible =>
      :impossible(@with_reasons(earliest(@failure_timeline, need, goal.fatal_failures())))
  }
}

fn earliest(timeline: Timeline, need: Need, limit: Size) -> List<Int> {
  proved require need.fits(timeline.size())
  claim result == need.part_of(timeline.order).first_items(limit)

  match need {
    :range(from, to) | :any_of(_, from, to) => timeline.earliest_in(from, to, limit)
    :positions(positions) => timeline.earliest_of(positions, limit)
  }
}

fn WriteOnceArray.with_reasons(self, positions: [Int]) -> List<Failure> {
  proved require every position in positions { @state(position) == :failed }
  claim result.map(failure => failure.position) == positions
  claim every failure in result { @reason(failure.position) == failure.reason }

  positions.map(position => Failure { position, reason: reason_in(@reason(position)) })
}

// As with `rest_of` in standing.stet, the requirement is what an importer can prove.
fn reason_in(reason: Str?) -> Str {
  proved require reason is not none

  reason else never
}
