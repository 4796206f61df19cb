// Six frames of a clip are rendered out of order, and four later jobs each wait for some of them.

import writeonce { Need, Ticket, WriteOnceArray }

data Job { name: Text, need: Need }

const jobs: List<Job> = [
  Job { name: "intro", need: :range(0, 3) },
  Job { name: "poster", need: :positions([2, 5]) },
  Job { name: "preview", need: :any_of(count: 2, from: 2, to: 6) },
  Job { name: "full clip", need: :range(0, 6) },
]

fn report(job: Job, frames: WriteOnceArray<Text>) {
  match frames.explain(job.need) {
    :undecided => Console.print("  {job.name} is still waiting")
    :met(positions) => Console.print("  {job.name} can start, with frames {positions}")
    :impossible(failures) => {
      causes = failures.map(failure => "frame {failure.position} failed: {failure.reason}")
      Console.print("  {job.name} can never start, since {causes.join(", and ")}")
    }
  }
}

fn main() {
  var frames = WriteOnceArray<Text>.new(6, id: 1), waiting = Map<Ticket, Job>()
  for job in jobs {
    match frames.register(job.need) {
      :waiting(ticket) => waiting[ticket] = job
      :ready | :impossible => report(job, frames)
    }
  }

  for blocker in frames.blockers(limit: 2) {
    Console.print("frame {blocker.position} is holding up {blocker.readers} jobs")
  }

  Console.print("frame 4 failed")
  for ticket in frames.mark_failed(4, "out of memory") { report(waiting[ticket], frames) }

  for position in [5, 0, 3, 1, 2] {
    Console.print("frame {position} is done")
    for ticket in frames.write(position, "frame-{position}.png") { report(waiting[ticket], frames) }
  }

  _ = frames.write(2, "other.png") catch e { Console.print("refused: {e}") }
}
