# writeonce

This package gives you an array whose cells are each filled a single time, in any order, and which
tells you when a waiting reader has the cells that it needs. Use it when many jobs each produce part of
a result, and later jobs need to know when their inputs are ready.

## Getting started

Add it to a Stet project with `stet add PATH/TO/THIS/FOLDER local/writeonce`.

A reader registers a *need*, which says what cells it's waiting for, and gets a *ticket*. Each write
returns the tickets whose needs it has met, so you know which readers can start. If a job gives up, mark
its cell as failed, which returns the tickets whose needs have become impossible. Either way those
tickets are *settled*, and wait no longer.

```stet
import local/writeonce { WriteOnceArray }

fn main() {
  var parts = WriteOnceArray<Text>.new(4, id: 1)
  ticket = match parts.register(:range(0, 2)) {
    :waiting(issued) => issued
    :ready | :impossible => return  // The cells had already decided it.
  }

  _ = parts.write(1, "world")  // This satisfies nobody.
  for blocker in parts.blockers(limit: 3) { Console.print("waiting on {blocker.position}") }

  if parts.write(0, "hello").has(ticket) {
    for position in 0..2 { Console.print(parts.get(position) else panic("the range is filled")) }
  }
}
```

That prints `waiting on 0`, `hello` and `world`. [demo/main.stet](demo/main.stet) is a fuller program
to start from, with several readers and a failure. `stet build demo/main.stet -o tmp/demo` builds it.
Read [Limits](#limits) before you rely on the package. If you're going to change it,
[index/README.md](index/README.md) maps the modules that it's built on.

## Needs

Positions count from 0, and a range leaves out its `to`.

| Need | It's met when | It's impossible when |
|-|-|-|
| `:range(from, to)` | every cell in the range is filled | one of them fails |
| `:positions([4, 0, 9])` | every listed cell is filled | one of them fails |
| `:any_of(count, from, to)` | `count` cells in the range are filled | fewer than `count` haven't failed |

## Calls

| Call | What it does |
|-|-|
| `WriteOnceArray<T>.new(size, id)` | Makes an array of missing cells. Its id is any Int that you choose. |
| `id()` | Returns that id. A ticket has it too, as `array_id`, beside its `number`. |
| `register(need)` | Returns `:waiting(ticket)`, or `:ready` or `:impossible` if there's nothing to wait for. It fails with a `NeedError` if the need doesn't fit the array. |
| `write(position, value)` | Fills a cell, and returns the tickets that this satisfies. |
| `write_run(first, values)` | Fills the cells from `first` up with a list of values, and returns the tickets that this satisfies. See below. |
| `mark_failed(position, reason)` | Gives up on a cell, and returns the tickets that this makes impossible. The reason is any text, and is empty if you leave it out. |
| `progress(need, limit)`, `explain(need)` | Say how far along a need is, and which cells decided it. See below. |
| `cancel(ticket)` | Withdraws a ticket. It returns false if that wasn't waiting here. |
| `blockers(limit)` | Returns the missing positions that the most tickets are waiting on, with their counts. An `:any_of` counts in every missing cell of its range. Ties go to the lower position. |
| `get(position)`, `state(position)`, `size()` | Read the cells. A state is `:missing`, `:filled` or `:failed`. |
| `reason(position)` | Returns a failed cell's reason, or none for any other position. |
| `waiting_for(ticket)` | Returns the ticket's need just as it was registered, or none if the ticket isn't waiting here. To see what's left of that need, pass it to `progress`. |
| `waiting_count()` | Returns the number of tickets that are waiting. |

Repeating a write with an `==` value, or repeating a failure with any reason, does nothing. Any other
change to a cell that's filled or failed is refused with a `WriteError`, and so is a position outside
the array.

A ticket can be a Map's key. Tickets are equal only if both id and number match, and they're ordered by
id and then by number. A ticket with another id is never waiting here, so `cancel` returns false and
changes nothing.

## Writing a run of cells

`write_run(40, frames)` writes the first of the frames to position 40, the next to 41, and so on. It's
one call, so workers that share an array take its lock once.

- Each value is judged as `write` judges it. A missing cell takes it, and a cell that holds an `==`
  value is left as it is. So a job can be run twice, and two runs may overlap where they agree.
- The cells are filled from the lowest position up, and take their places in explanations in that order.
- The tickets come back in one list, in registration order, whichever cells completed them.
- If a position is outside the array, has failed or holds a different value, the whole run is refused
  and no cell is filled. The `WriteError` is the one that `write` gives at the lowest such position.
- A run of no values is accepted at any position, and does nothing.

## Asking about a need

Both questions take a need, so they serve a reader who's waiting, is settled or never got a ticket.
They change nothing, and they refuse the needs that `register` does, with the same `NeedError`.

`progress(need, limit)` gives how many of the need's cells are `filled`, `failed` and `missing` now,
and its `missing_positions`, lowest first, up to the limit. `more_needed` is how many more fills it
needs, even if it's impossible, and is never below 0.

| `explain(need)` | For a range or a list | For `:any_of(count, from, to)` |
|-|-|-|
| `:undecided` | Registering it would give a ticket. | The same. |
| `:met(positions)` | All of its cells, in the order they were filled. | The first `count` of its cells to be filled, in that order. |
| `:impossible(failures)` | Its first failure alone. | Its failures in the order they happened, up to and including the one that left too few. |

Each `Failure` has a `position` and a `reason`. Once a need is met or impossible, its explanation
never changes, so a job that's run again gets the same cells.

## Limits

- **An array's size is fixed** when you make it.
- **Waking a reader is up to you,** since the array never blocks or calls back.
- **Tasks that share an array need a lock.** [tests/sharing.tests](tests/sharing.tests) shows how.
- **Each array needs its own id.** Arrays with the same id take each other's tickets for their own, so
  a `cancel` on the wrong one can withdraw somebody else's ticket.
- **A copy can settle the same tickets a second time.** It keeps its original's id and waiting tickets,
  and can fill a missing cell with another value. Stet makes a copy without warning if you store an
  array or pass it by `take`, and then use it again.
- **Values are compared by `==`,** so their type has to have it. A NaN isn't `==` to itself, so a write
  or a run that repeats one is refused. -0.0 is `==` to 0.0, so it counts as a repeat, and the cell keeps
  its first value. To change either, give your type an `equals` that compares the float's `bits()`.
- **A refused write or run drops the values that it was given,** even those of a run that weren't at
  fault. If you use a value or a list after the call, Stet gives the call a copy, and you lose nothing.
  But a value that can't be copied is gone, and its cleanup runs.
- **One write or failure can visit every reader of a list or an `:any_of` that includes its cell,** and
  settle none. That has taken 0.2 seconds with 100,000 such readers. So if you need all of some cells
  that are side by side, use a `:range`.
- **Now and then a call rebuilds a table,** on top of the costs under "Speed". That can be any call that
  adds or ends tickets. It can also be one that visits an `:any_of`, though that never rebuilds a table
  that holds ranges.
- **A size or a limit must be from 0 to 2^56,** in `new`, `blockers` and `progress`. Any other number
  panics in your own code, so for no limit, pass `size()`.
- **Three things can stop a call.** Running out of memory is a panic, as in a `new` of an enormous size.
  So is a `register` after 2^63 tickets have been issued. And if your own type's `==` panics or never
  ends, so does a write or a run that compares with it.
- **A program that says `must not panic` can't be released with this package.**
  `must only panic explicitly` and `must terminate` both work.

## Speed

With n cells and m waiting tickets, a write or a failure costs O(log n), plus O(log² n + log m) for
each range that it settles. The ranges that it doesn't settle cost it nothing. That holds for every
single call, however the ranges overlap and whatever the order of writing. Registering or canceling a
range also costs O(log² n + log m). [index/ranges.stet](index/ranges.stet) has that index.

For the other needs, the bounds are over a ticket's whole life. An `:any_of` is visited O(log² n)
times, and a list once for each position. [index/countdown.stet](index/countdown.stet) says how. A
write or a failure visits no readers of other cells.

A run costs what its single writes would, plus one look at each of its cells and a sort of the tickets
that it returns. It compares a value with a filled cell's only once.

`blockers` doesn't scan the cells or the tickets, so it can be called after every write.

Nor do `progress` and `explain`. For a range or an `:any_of`, they cost O(log n), plus as much for each
position that they return. A list also costs that much for each position in it. `explain` copies the
reasons that it returns.

An array gives back a ticket's memory once that's settled or canceled. Its tables grow as tickets
come, and shrink when they fall to a quarter of their peak.

In [bench/main.stet](bench/main.stet), filling a million cells takes under a second with no readers,
up to 2 seconds with 100,000 readers of ranges, and 1 to 9 with as many of the other kinds.
Registering takes 1 to 11 µs. Explaining any 3 of the million takes about 1 µs, and all of them under
half a second. An array of Ints takes 184 bytes a cell, apart from reasons. A waiting ticket takes
about 1 KB for a range, 2 KB for a long `:any_of`, and 100 to 400 bytes a position for a list.

## What's proved

The compiler proves the rules below for every input. They're about one array and one call at a time.
They're checked for arrays of Int and of Text, and the laws in proved.stet for Text alone.

- A filled cell never changes, and a failed one stays failed, with its first reason. A write is
  accepted exactly when its cell is missing or holds an equal value.
- A write returns exactly the waiting tickets whose needs it meets, and a failure exactly those that it
  makes impossible. No other ticket is affected, and none is left waiting once its need is decided.
- A run is accepted exactly when a single write would accept each of its values. Otherwise its error is
  for the lowest position at fault.
- An accepted run returns the same tickets as writing its values one at a time, lowest first. It leaves
  the same cells and blockers too, and the same progress and explanation for every need.
- Repeating an accepted run with equal values is accepted, returns no tickets and changes nothing.
- No ticket is settled twice, or after it's canceled. None is lost either: it waits for the same need
  until a call returns it or cancels it.
- Tickets that are settled together come back in registration order.
- An array keeps its id, and its tickets carry it. A ticket with another id is never waiting or
  returned, and canceling it returns false and changes nothing.
- `register` accepts every need that fits the array, and answers `:ready` or `:impossible` exactly when
  that's so.
- A call that's refused changes nothing, and its error names the position, range or count at fault and
  says what's wrong with it.
- `blockers` lists the missing positions with the most readers, in order and with their true counts.
- `progress` and `explain` accept just the needs that `register` does, and refuse the rest with the
  same errors.
- `progress` gives the true counts and the lowest missing positions.
- `explain` gives just the cells that decided a need, in the order they were filled or failed, and each
  failure's reason. "Asking about a need" says which cells those are.
- Once a need is met or impossible, no series of calls changes its explanation.
- When a single write or a failure settles a ticket, the explanation of its need ends with that very cell.
- The array keeps no record of a ticket that's settled or canceled. That it also gives back the memory
  is only tested.
- Every call ends, and none panics, whatever position, need or ticket it's given. The exceptions are
  under "Limits".

[meaning.stet](meaning.stet) defines the claims' terms, and [proved.stet](proved.stet) has the laws
about a series of calls.

## What's only tested

Nothing about speed or memory use is proved. Tests check these things.

| What | Where |
|-|-|
| No write or failure pays for the ranges that it doesn't settle, or visits the readers of other cells. `blockers`, `progress` and `explain` scan neither the cells nor the tickets. A run costs about what its single writes do. Every step is counted, as the readers and the cells grow. | [tests/work/](tests/work/) |
| The room that tickets took is given back, over many rounds and after a crowd has left. An array of Ints takes under 200 bytes a cell. | [tests/memory.tests](tests/memory.tests) |
| Every answer, including `waiting_count`, agrees with a plain model that checks every waiter. | [tests/model.tests](tests/model.tests) |
| Workers that race through a lock each get the right answers. | [tests/sharing.tests](tests/sharing.tests) |
| A million cells work, with every kind of need, cancels, late readers, both questions and a report after each change. So does one run that fills them all. | [test/](test/) |
| A run takes floats, and values that can't be copied. A refused write or run drops each of its values once. | [tests/write_run.tests](tests/write_run.tests) |
| Tickets compare by id and then by number, and each error's message says what was wrong. | [writeonce.tests](writeonce.tests) |
