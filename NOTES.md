# Notes

## Rules that must always hold
1. A filled cell never changes, and a write of a different value to it is refused. A failure is as
   final as a value, since readers may have been told that their need is impossible, and it keeps
   its first reason.
2. A ticket is settled at most once, by the very write that completes it or the very failure that makes
   it impossible: never sooner, and never later. The explanation of its need ends with that very cell.
3. The tickets that one call settles come back in the order they were registered.
4. A call that's refused changes nothing. Nor does asking for progress or for an explanation.
5. An accepted run is just its values written one at a time, lowest first. It settles the same tickets,
   and leaves the same cells, blockers, progress and explanations, so repeating it with equal values
   returns no tickets and changes nothing. A run works for every type of value that those writes do,
   and costs no more than they do, apart from logarithmic factors.
6. The report of what's holding readers up names only missing positions, with their true counts,
   worst first.
7. Progress gives the true counts and the lowest missing positions.
8. Once a need is met or impossible, its explanation never changes, whatever is called afterward.
9. A ticket from an array with another id never changes this array, and is never taken for one of
   its tickets.
10. Every call ends, and no argument makes one panic partway through a change.
11. Each write or failure returns its tickets without checking every waiter. In every single call, a
    reader of a range costs nothing unless that call settles it, apart from logarithmic factors. There
    are two exceptions:
    - A call that adds or ends tickets may rebuild a table now and then.
    - The bounds for lists and any-few needs are over a ticket's whole life. One write or failure may
      visit all such readers of its own cell, but none of other cells. Visiting an any-few reader
      may rebuild a table too, though never one that holds ranges.
12. Asking for blockers, progress or an explanation scans neither the cells nor the tickets. For the
    progress or explanation of a range or any few, the work is logarithmic, plus as much for each
    position returned. A list may also cost that much for each position in it.
13. An array's memory follows the tickets that are waiting now, and not those that have come and gone.
    Apart from tickets and reasons, an array of whole numbers takes under 200 bytes a cell.

## Other rules
- A need for nothing (an empty range, an empty list or a count of 0) is ready at once.
- A count that's negative or larger than its range is refused as a mistake, and not called impossible.
- A list is refused for its first position outside the array. If a range and its count are both wrong,
  the error is about the range.
- A position that a list repeats counts once.
- The report of blockers leaves out positions that nobody is waiting on.
- The array doesn't remember how a ticket ended. To ask again, ask for the explanation of its need.
- A cell's place in an explanation comes from the call that changed it. Repeated and refused calls
  don't count, and neither does when or whether the need was registered. A copy keeps the order and
  the reasons.
