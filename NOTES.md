# Notes

## Rules that must always hold
1. A filled cell never changes, and a write of a different value to it is refused. A failure is as
   final as a value, since readers may have been told that their need is impossible, and it keeps
   its first reason.
2. A reader is told by the very write that completes their ticket, or the very failure that makes it
   impossible: never sooner, and never later. A run of cells tells the readers that its writes would.
3. No ticket is settled twice.
4. Tickets that are settled together come back in the order they were registered. That goes for all
   of a run's tickets, whichever of its cells completed them.
5. A call that's refused changes nothing. So a refused run fills no cell, even below the one at fault.
6. The report of what's holding readers up names only missing positions, with their true counts,
   worst first.
7. Each write or failure returns its tickets without checking every waiter. In every single call, a
   reader of a range costs nothing unless that call settles it, apart from logarithmic factors. A
   report of blockers scans neither the cells nor the tickets. There are two exceptions:
   - A call that adds or ends tickets may rebuild a table now and then.
   - The bounds for lists and any-few needs are over a ticket's whole life. One write or failure may
     visit all such readers of its own cell, but none of other cells. Visiting an any-few reader
     may rebuild a table too, though never one that holds ranges.
8. Every call ends, and no argument makes one panic partway through a change.
9. An array's memory follows the tickets that are waiting now, and not those that have come and gone.
10. A ticket from an array with another id never changes this array, and is never taken for one of
    its tickets.
11. Once a need is met or impossible, its explanation never changes, whatever is called afterward.
12. When a write or failure settles a ticket, the explanation of that ticket's need ends with that
    very cell. In a run, it's the cell whose single write would have settled the ticket.
13. Progress gives the true counts and the lowest missing positions. Asking for progress or for an
    explanation changes nothing.
14. Neither of those questions scans the cells or the tickets. For a range or any few, the work is
    logarithmic, plus as much for each position returned. A list may also cost that much for each
    position in it.
15. An array of whole numbers takes under 200 bytes a cell, apart from reasons.
16. After an accepted run, the cells, the blockers, and every need's progress and explanation are just
    as if its values had been written one at a time, lowest first.
17. Repeating an accepted run with equal values returns no tickets and changes nothing.
18. A run costs no more than the single writes that it stands for, apart from logarithmic factors, and
    works for every type of value that they do.

## Other rules
- A need that's already met or impossible gets its answer at once, and no ticket, since no write could
  settle it.
- A need for nothing (an empty range, an empty list or a count of 0) is ready at once.
- A count that's negative or larger than its range is refused as a mistake, and not called impossible.
- A list is refused for its first position outside the array. If a range and its count are both wrong,
  the error is about the range.
- A position that a list repeats counts once.
- The report of blockers leaves out positions that nobody is waiting on.
- In that report, an any-few reader counts once in every missing cell of its range, since filling any
  of them brings that reader nearer.
- A second write is compared by `==`, and the first value is the one kept. So -0.0 after 0.0 is accepted,
  and changes nothing.
- The array doesn't remember how a ticket ended. To ask again, ask for the explanation of its need.
- A cell's place in an explanation comes from the call that changed it. Repeated and refused calls
  don't count, and neither does when or whether the need was registered. A copy keeps the order and
  the reasons.
