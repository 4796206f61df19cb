# Reviews

## 2027-01-08, at 167e7cf (after `write_run`)

No bug found.

What I tried, through callers that aren't committed:
- 1.2 million random calls against a model of my own, on arrays of 0 to 299 cells: runs that overlap,
  repeat or are refused, mixed with writes, failures, cancels and all three needs. After each call the
  tickets, write errors, cells and blockers agreed, and so did a drawn need's progress and explanation.
- The least and greatest Int as a position, a bound and a count, an array of no cells, and a forged
  ticket, which doesn't compile.
- Runs of floats, optionals, sets, records, trees, 4 KB arrays and values that can't be copied. A run
  of 1 MB values takes no longer than one of 10-byte values.
- 1,000,003 cells under 100,000 readers, in eight shapes (identical, nested, strided and others). They
  were filled singly, by one run, by runs from the top down and by always taking the worst blocker, and
  were also all failed. Each took 0.4 to 5.2 s, and one run took at most 1.3 times its single writes.
- Three million tickets coming and going on a million cells, which peaked at 212 MB.
- A new project that imports the package and makes its calls with eight types of value. It releases
  under `must only panic explicitly` and `must terminate`. The README's example and the demo run.

### For the owner to decide

README.md names each of these gaps. I tried them, and they could hurt a user.

1. **A copy settles its original's tickets again.** Register 0..2 on 2 cells, pass the array to a helper
   that says `take` and writes the run 1, 2, and then write the run 8, 9 to the original. Both runs are
   accepted, and both return the ticket. Stet makes that copy with no `copy` in the source, and
   `stet check` doesn't warn. Should an array be copyable?
2. **Arrays with the same id take each other's tickets.** Make two with `id: 1`, and register a need on
   each. Canceling the first's ticket on the second returns true, and the second's own reader is never
   told when its cells are filled.
3. **A job whose results hold a NaN can't be run twice.** The run 1.0, NaN at 0 is accepted, and its
   repeat is refused with "cell 1 is already filled". The overlapping run NaN, 2.0, 3.0 at 1 is refused
   too, so one NaN keeps all of a run's new cells from being filled.
4. **A limit of `Int.max_value()` or -1 panics** in the caller of `blockers`, since a limit is a `Size`.
   Either is a common way to ask for no limit. `progress` takes the same type.
5. **A program that says `must not panic` can't release with this package.** One that only calls `new`,
   `register` and `write_run` is rejected at all three calls.
