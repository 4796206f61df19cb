// Six frames of a clip are rendered out of order, and four later jobs each wait for some of them.

import writeonce { Need, Ticket, WriteOnceArray }

data Job { name: Text, need: Need }

const jobs: List<Job> = [
  Job { name: "intro", need: :range(0, 3) },
  Job { name: "poster", need: :positions([2, 5]) },
  Job { name: "preview", need: :any_of(count: 2, from: 2, to: 6) },
  Job { name: "full clip", need: :range(0, 6) },
]

fn main() {
  var frames = WriteOnceArray<Text>.new(6, id: 1), names = Map<Ticket, Text>()
  for job in jobs {
    match frames.register(job.need) {
      :waiting(ticket) => names[ticket] = job.name
      :ready => Console.print("{job.name} can start at once")
      :impossible => Console.print("{job.name} can never start")
    }
  }

  for blocker in frames.blockers(limit: 2) {
    Console.print("frame {blocker.position} is holding up {blocker.readers} jobs")
  }

  Console.print("frame 4 failed")
  for ticket in frames.mark_failed(4) { Console.print("  {names[ticket]} can never start") }

  for position in [5, 0, 3, 1, 2] {
    Console.print("frame {position} is done")
    for ticket in frames.write(position, "frame-{position}.png") {
      Console.print("  {names[ticket]} can start")
    }
  }

  _ = frames.write(2, "other.png") catch e { Console.print("refused: {e}") }
}
