# Reviews

## 2027-01-08, at 167e7cf (after `write_run`)

No bug found.

What I tried, through callers that aren't committed:
- 1.2 million random calls against a model of my own, on arrays of 0 to 299 cells: runs that overlap,
  repeat or are refused, mixed with writes, failures, cancels and all three needs. After each call the
  tickets, write errors, cells and blockers agreed, and so did a drawn need's progress and explanation.
- The least and greatest Int as a position, a bound and a count, an array of no cells, and a forged
  ticket, which doesn't compile.
- Runs of floats, optionals, sets, records, trees, 4 KB arrays and values that can't be copied. A run
  of 1 MB values takes no longer than one of 10-byte values.
- 1,000,003 cells under 100,000 readers, in eight shapes (identical, nested, strided and others). They
  were filled singly, by one run, by runs from the top down and by always taking the worst blocker, and
  were also all failed. Each took 0.4 to 5.2 s, and one run took at most 1.3 times its single writes.
- Three million tickets coming and going on a million cells, which peaked at 212 MB.
- A new project that imports the package and makes its calls with eight types of value. It releases
  under `must only panic explicitly` and `must terminate`. The README's example and the demo run.

### For the owner to decide

README.md names each of these gaps. I tried them, and they could hurt a user.

1. **A copy settles its original's tickets again.** Register 0..2 on 2 cells, pass the array to a helper
   that says `take` and writes the run 1, 2, and then write the run 8, 9 to the original. Both runs are
   accepted, and both return the ticket. Stet makes that copy with no `copy` in the source, and
   `stet check` doesn't warn. Should an array be copyable?
2. **Arrays with the same id take each other's tickets.** Make two with `id: 1`, and register a need on
   each. Canceling the first's ticket on the second returns true, and the second's own reader is never
   told when its cells are filled.
3. **A job whose results hold a NaN can't be run twice.** The run 1.0, NaN at 0 is accepted, and its
   repeat is refused with "cell 1 is already filled". The overlapping run NaN, 2.0, 3.0 at 1 is refused
   too, so one NaN keeps all of a run's new cells from being filled.
4. **A limit of `Int.max_value()` or -1 panics** in the caller of `blockers`, since a limit is a `Size`.
   Either is a common way to ask for no limit. `progress` takes the same type.
5. **A program that says `must not panic` can't release with this package.** One that only calls `new`,
   `register` and `write_run` is rejected at all three calls.

## 2027-01-08, at e0beb70 (where the review above didn't look)

No bug found.

What I tried, from an importing project that isn't committed:
- JavaScript and Wasm builds. In each, 1.2 million answers agreed with a model written in JavaScript,
  `waiting_for`, `reason` and `waiting_count` among them. The arrays had 1 to 4,097 cells, up to 588
  tickets waiting, and from no failures to nearly all. Values and reasons included the empty text, a NUL
  and two spellings of "é".
- Four threads that register, cancel, write runs and mark failures through one lock, on 200,000 cells.
  Each of 278,968 tickets ended exactly once.
- Twelve loads at 2^17 and 2^20 cells. They included one list of every cell, a matrix's columns, a million
  lists that share a cell, a report after each write with all cells tied, a report of every cell, a crowd
  that hovers where its tables shrink, and 262,144 small arrays. None grew quadratically. The slowest
  was a million any-few readers, one for each count, which took 16 s to settle.
- Eleven more types of value, such as an empty record, i128, Box, Frozen and Map. A value with a cleanup
  is dropped exactly once, whether it's stored, repeated or refused.
- Two million rounds of repeated and refused calls with long texts, which took no more memory than 1,000.
- An `==` that panics in a run, and a `new` of 2^56 cells. Each stops the caller, as README.md says.
- `stet prove deps` in the importer, which passes.

### For the owner to decide

The five questions above are still open. README.md or NOTES.md allows each of these too.

6. **One write can check every waiter, and settle none.** On 1,000,000 cells, register any 500,000 of
   1..999,999 for 100,000 readers, and write position `i * 7919 % 1,000,000` for each i from 0. The write
   at i = 499,989 returns nothing and takes 0.2 s, and 18 others that return nothing take over 10 ms. With
   10,000 readers the slowest takes 15 ms. Workers that share the array would all wait that long for its
   lock. SPEC.md says "without checking every waiter", and rule 7 of NOTES.md makes this an exception.
7. **A refused run destroys values that can't be copied, even those that weren't at fault.** Use a type
   that holds a `unique` value with a cleanup. Fill cell 1, and then write a run of two at 0 whose second
   value differs. Both cleanups run, and cell 0 stays missing, so the job has to make its good value
   again. Single writes would have kept it. Should a refusal hand the list back?
8. **Two values that are `==` but behave differently don't conflict.** Write 0.0 to cell 0. The run
   -0.0, 1.0 at 0 is accepted, and its job isn't told that the cell holds another value: 1 divided by
   the cell is Infinity, and not -Infinity.
