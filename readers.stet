// The waiting readers, and the indexes that say which of them a change to a cell settles.

part of writeonce

type Waiter { need: Need, goal: Goal }

type Readers {
  // By ticket number. Each has a watch in both countdowns, and the first to end settles it.
  waiting: Map<Int, Waiter> = Map(),
  tickets_issued: Int = 0,
  fills: Countdown,
  failures: Countdown,
  demand: Demand,
}

fn Readers.new(size: Size) -> Readers {
  Readers { fills: Countdown.new(size), failures: Countdown.new(size), demand: Demand.new(size) }
}

// The goal has to be neither met nor impossible.
fn Readers.add(edit self, take need: Need, take goal: Goal) -> Ticket {
  proved require is_cover(@fills.marks().size, goal.cover)
  proved require is_cover(@failures.marks().size, goal.cover)

  number = @tickets_issued
  @tickets_issued += 1
  @fills.watch(number, Target { cover: goal.cover, spare: goal.width - goal.count })
  @failures.watch(number, Target { cover: goal.cover, spare: goal.count - 1 })
  @demand.add_reader(goal.cover)
  @waiting[number] = Waiter { need, goal }
  Ticket { number }
}

fn Readers.remove(edit self, number: Int) -> ignorable Bool {
  waiter = @waiting.swap_remove(number) else return false
  @demand.remove_reader(waiter.goal.cover)
  @fills.forget(number)
  @failures.forget(number)
  true
}

fn Readers.settle(edit self, numbers: [Int]) -> List<Ticket> {
  for number in numbers { @remove(number) }
  numbers.map(number => Ticket { number })
}
