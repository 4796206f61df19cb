// How a need stands. Two thresholds decide it, and each is a number of cells that a countdown has
// yet to mark. `standing` tests them now, and `Readers.add` has the countdowns watch for them.

part of writeonce

type Standing = undecided | met | impossible

// A goal is met once no more than this many of its cells aren't filled.
fn Goal.unfilled_when_met(self) -> Size { @width - @count }

// It's impossible once no more than this many haven't failed, since that's one too few.
fn Goal.unfailed_when_impossible(self) -> Int { @count - 1 }

fn Readers.standing(self, goal: Goal) -> Standing {
  proved require @can_count(goal)

  if @fill_countdown.unmarked_in(goal.cover) <= goal.unfilled_when_met() {
    :met
  } else if @failure_countdown.unmarked_in(goal.cover) <= goal.unfailed_when_impossible() {
    :impossible
  } else {
    :undecided
  }
}

// The number of failures that it takes to make a goal impossible.
fn Goal.fatal_failures(self) -> Size {
  proved require @count > 0

  rest_of(@width, @unfailed_when_impossible())
}

fn Readers.filled_in(self, goal: Goal) -> Size {
  proved require @can_count(goal)

  rest_of(goal.width, @fill_countdown.unmarked_in(goal.cover))
}

fn Readers.failed_in(self, goal: Goal) -> Size {
  proved require @can_count(goal)

  rest_of(goal.width, @failure_countdown.unmarked_in(goal.cover))
}

// An importer's release can't see that a plain subtraction fits, but it does prove this
// requirement.
fn rest_of(whole: Size, part: Int) -> Size {
  proved require 0 <= part <= whole

  whole - part
}
