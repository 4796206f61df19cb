// What a reader can ask about a need, whether or not they have a ticket for it.

part of writeonce

// How a need stands now. A position that a list repeats counts once.
pub data Progress {
  // How many of its cells are in each state.
  filled: Size,
  failed: Size,
  missing: Size,
  // How many more fills it needs, even if it can no longer get them.
  more_needed: Size,
  // Lowest first, up to the limit that was given.
  missing_positions: List<Int>,
}

// Says how far along a need is. It refuses just the needs that `register` does.
pub fn WriteOnceArray.progress(self, need: Need, limit: Size) -> Progress fails NeedError {
  goal = need.goal(@size())
  filled = goal.width - @readers.fills.unmarked_in(goal.cover)
  failed = goal.width - @readers.failures.unmarked_in(goal.cover)
  Progress {
    filled,
    failed,
    missing: goal.width - filled - failed,
    more_needed: max(goal.count - filled, 0),
    missing_positions: @lowest_missing(need, limit),
  }
}

fn WriteOnceArray.lowest_missing(self, need: Need, limit: Size) -> List<Int> {
  match need {
    :range(from, to) | :any_of(_, from, to) => @readers.demand.missing_in(from, to, limit)
    :positions(positions) => {
      var missing = Set.of(positions).filter(position => @state(position) == :missing).keys()
      missing.sort()
      missing.truncate(limit)
      missing
    }
  }
}
