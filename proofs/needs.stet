// Why a goal's counts say whether its need is met or impossible.

part of writeonce

spec fn Goal.stands_for(self, need: Need, size: Int) -> Bool {
  need.fits(size)
    and is_cover(size, @cover)
    and (every position in 0..size {
      times_held(@cover, size + position) == Int(need.includes(position))
    })
    and @width == range_list(0, size).count(position => need.includes(position))
    and @count == if need is :any_of(count, _, _) { count } else { @width }
}

spec fn marks_of(states: [State], marked: State) -> [Bool] { states.map(state => state == marked) }

proof fn range_width(size: Int, from: Int, to: Int) {
  require 0 <= from <= to <= size
  claim range_list(0, size).count(position => from <= position < to) == to - from

  if size > 0 {
    range_width(size - 1, min(from, size - 1), min(to, size - 1))
  }
}

proof fn range_count(states: [State], from: Int, to: Int, state: State) {
  require 0 <= from <= to <= states.size
  claim range_list(0, states.size)
      .count(position => from <= position < to and states[position] != state)
    == states[from..to].count(each => each != state)
}

spec fn all_are(need: Need, states: [State], state: State) -> Bool {
  opaque

  every position in 0..states.size {
    if need.includes(position) { states[position] == state }
  }
}

spec fn none_is(need: Need, states: [State], state: State) -> Bool {
  opaque

  every position in 0..states.size {
    if need.includes(position) { states[position] != state }
  }
}

proof fn count_splits(need: Need, states: [State], state: State) {
  spec others = need.width(states.size) - need.count_in(states, state)

  require need.fits(states.size)

  claim 0 <= others <= need.width(states.size)
  claim (others == 0) == all_are(need, states, state)
  claim (others == need.width(states.size)) == none_is(need, states, state)
  claim if need is :any_of(_, from, to) {
    need.width(states.size) == to - from and others == states[from..to].count(each => each != state)
  }

  prove others == range_list(0, states.size)
    .count(position => need.includes(position) and states[position] != state)
  if need is :any_of(_, from, to) {
    range_width(states.size, from, to)
    range_count(states, from, to, state)
  }
}

proof fn whole_need_is_decided(need: Need, states: [State]) {
  require need.fits(states.size), need is not :any_of(_, _, _)

  // Taking the cases one by one keeps these searches short.
  claim need.is_met(states) == all_are(need, states, :filled) by { cases need }
  claim need.is_impossible(states) == not none_is(need, states, :failed) by { cases need }
}

proof fn counts_decide_need(need: Need, states: [State]) {
  spec wanted = need.fills_wanted(states.size)

  require need.fits(states.size)

  claim need.is_met(states) == (need.count_in(states, :filled) >= wanted)
  claim need.is_impossible(states)
    == (need.count_in(states, :failed) > need.width(states.size) - wanted)
  claim need.count_in(states, :filled) + need.count_in(states, :failed) <= need.width(states.size)

  count_splits(need, states, :filled)
  count_splits(need, states, :failed)

  // Taking the kinds of need apart keeps the search short.
  if need is :any_of(_, from, to) {
    prove states[from..to].count(state => state == :filled)
        + states[from..to].count(state => state != :filled)
      == to - from
  } else {
    whole_need_is_decided(need, states)
  }
}

proof fn goal_counts_states(goal: Goal, need: Need, states: [State]) {
  require goal.stands_for(need, states.size)
  claim need.count_in(states, :filled)
    == goal.width - unmarked_count(marks_of(states, :filled), goal.cover)
  claim need.count_in(states, :failed)
    == goal.width - unmarked_count(marks_of(states, :failed), goal.cover)
  claim need.count_in(states, :missing)
    == goal.width - need.count_in(states, :filled) - need.count_in(states, :failed)
}

proof fn goal_decides_need(goal: Goal, need: Need, states: [State]) {
  require goal.stands_for(need, states.size)
  claim need.is_met(states)
    == (unmarked_count(marks_of(states, :filled), goal.cover) <= goal.width - goal.count)
  claim need.is_impossible(states)
    == (unmarked_count(marks_of(states, :failed), goal.cover) < goal.count)

  goal_counts_states(goal, need, states)
  counts_decide_need(need, states)
}
