# The indexes

These private modules let the array answer without scanning its cells or its tickets. They deal only
in positions and in ids, which are ticket numbers. The array holds the two timelines itself, and
`Readers`, in [readers.stet](../readers.stet), holds the other indexes and keeps them in step.

## Which call uses which

| Call | Index | What for |
|-|-|-|
| `register` | countdown | To count the need's filled and failed cells, and to watch a list or any few. |
| | ranges | To hold a range. |
| | demand | To count the reader in each of its cells. |
| `write`, `write_run`, `mark_failed` | timeline | To record the cell's turn. |
| | countdown | To find the lists and any-few needs that this settles. |
| | stretches | To find the filled cells on either side of a write. |
| | ranges | To find the ranges within that stretch, or around a failure. |
| | demand | To drop the cell, and the readers that were settled. |
| `cancel` | countdown, ranges, demand | To drop the reader. |
| `blockers` | demand | To rank the missing cells. |
| `progress` | countdown, demand | To count the need's cells, and to list the missing ones. |
| `explain` | countdown, timeline | To see how the need stands, and to list the cells that decided it. |

## Which is built on which

Each module is built only on those below it.

| Module | What it does | Built on |
|-|-|-|
| [countdown](countdown.stet) | Says which mark brings each watched set of positions to its target. There's one for fills and one for failures. | counters, blocks, room |
| [ranges](ranges.stet) | Takes out the spans that lie within another, or around a position. | points, room, and the `Span` of stretches |
| [stretches](stretches.stet) | Joins filled positions that are side by side. | |
| [demand](demand.stet) | Ranks the missing positions by their readers, and lists those in a range. | blocks |
| [timeline](timeline.stet) | Lists positions in the order they were recorded. There's one for fills and one for failures. | minima |
| [counters](counters.stet) | Counts each block's unmarked positions, and rings alarms as the counts fall. | blocks, room |
| [points](points.stet) | Finds an id by a range of positions and a limit on its key. | minima, pool, room |
| [minima](minima.stet) | Finds the lowest number in a range of positions. | blocks |
| [pool](pool.stet) | Knows the lowest key among the ids at one position. | room |
| [blocks](blocks.stet) | Splits a range into a few blocks of a binary tree. | |
| [room](room.stet) | Shrinks a table that has become mostly empty. | |

[terms.stet](terms.stet) has the general terms that their claims share. The longer proofs, of blocks,
counters, demand and timeline, are in [proofs/](proofs/).
