# Reviews

## 2027-01-07, of cf38a8e
One bug was found, in the cost of saves. No call gave a cell, a block, a crossing or a byte that the rules don't allow. The first question for the owner matters more than the bug does.

### What was tried
All of it went through optimized builds of callers that added the package.
- 1.3 million random calls of every kind, in one, two and three dimensions and at depths from 0 to 40, against a separate model with exact fractions. They had 2 to 70 values, exact and loose tests, functions that fail, boxes out to the limits of an Int, rays out to 2^60, and untidy saves and patches.
- 180,000 forged saves and patches with right checksums, against a separate reader. Each was accepted or refused as README.md says, and a refusal changed nothing.
- Cells that are optional, empty records, long texts, and grids themselves.
- The times of edits, combining, saves and patches, on sparse and dense trees of 3 to 9 million nodes. With Int cells, all kept in step with the trees.
- A caller's proofs. Those in caller/ go through, and a false claim that leaned on `combine`'s was refused.

### Bug: with long `Frozen` cells, loading and saving take time in the square of the bytes
**Input.** A save of a quadtree of depth 12 that lists two values of 6,000,000 bytes, which differ only in their last byte. Each 8 by 8 square has the second value in its first cell, and the first in the others, so its nodes are `00 00 00 03 02 02 02 02 02 02 02 02 02`. That's 15 MB and 3.5 million nodes. It's loaded as README.md advises for bytes from strangers:

    Quadtree<Frozen<List<u8>>>.load(bytes, b => Frozen.of(copy b), (a, b) => a == b)

**Right answer.** The grid, in about a second. Rule 6 in NOTES.md says that saving, loading, diffing and applying cost in proportion to the trees and the bytes, and README.md says that a load's time grows with the bytes. The owner waived a limit on memory, and not on time.

**What it did.** It took 131 s. Smaller saves of that shape show the growth. Saving the loaded grid is slower still, even if the values differ in their first byte, as they do in the last column. `diff` and `apply` weren't timed, but each works out a save.

| Depth | Each value's bytes | The save | `load` | `load`, if the first byte differs | `save` |
|-|-|-|-|-|-|
| 10 | 120,000 | 0.46 MB | 0.13 s | 0.03 s | 1.7 s |
| 11 | 480,000 | 1.8 MB | 1.6 s | 0.11 s | 31 s |
| 12 | 1,900,000 | 7.3 MB | 43 s | 0.5 s | not run |

A decoder that refuses long values, which is README.md's other advice, keeps such bytes out.

### For the owner to decide
1. **If cells are encoded as saves, a patch for another grid is accepted without warning.** A world of chunks would naturally encode each chunk by `chunk.save(…)`. But bytes that end in their own CRC-32 add nothing to a CRC-32 around them, other than their length. So the world's checksum can't see a change inside a chunk whose save stays as long.
   - A is a quadtree of depth 1 whose cells are `Quadtree<u8>.new(2, 0)`, but for `new(2, 1)` at [0, 0]. B has `new(2, 2)` there, and C is B with `new(2, 3)` at [1, 1]. A byte encodes as itself.
   - The saves of A and B differ, and both end in `90 eb bd 15`.
   - A player who has A, and missed the patch to B, applies the patch from B to C. It should fail with `WrongGrid`, as it does with plain cells. It succeeds, and leaves a grid that's none of the three. So it did for all 253 other values at [0, 0].

   The code does just what the ticket's form says, so this isn't counted as a bug. README.md said that the checksum catches accidents, and this review adds a warning there. Is that enough, or should a patch name its grid in another way?
2. **A line of sight goes through a diagonal wall.** With walls at [1, 0] and [0, 1], the segment from [0, 0] to [1, 1] crosses neither. README.md says so, and the spec leaves it to the builder, but a game has no way to ask for the stricter rule.
3. **One `fill` or `update` can use up the memory, and isn't refused.** Changing all but the outermost cells of a uniform octree of Ints took 51 MB at depth 10, 209 MB at 11 and 837 MB at 12. README.md warns of it, and the spec allows it. It matters if players choose the boxes.

The owner has already settled that loading sets no limit on memory. For scale, a save of 115 KB with `List<u8>` cells took 839 MB.

## 2027-01-07, of 674c4a6
The code is the same as in the review above, so its bug and its questions stand. This one looked where that one didn't, and found one more bug, in the cost of small edits. No call gave an answer that the rules don't allow.

### What was tried
All of it went through callers that added the package.
- 840,000 random steps of every kind against a plain array, in one to three dimensions, with text cells, a test that ignores case, and functions that fail. Grids were also compared by `==` and as keys with the same cells put in another way, where that kept their spelling. The steps were shared between optimized and development builds, and 12,000 of them also ran as Wasm and as JavaScript.
- Cells that are arrays of up to 32 KB, at depths up to 40, in `main` and in tasks. The stack never ran out.
- Cells that are NaN, -0.0, Sets and Fractions, and the slips of comparing floats by `==` or by a tolerance. Nothing panicked or hung.
- Grids of grids whose inner call fails with the same type as the outer one. The call was refused, and an update changed nothing. A caller's false claim about that was refused too.
- Editing a world of 16 million nodes by what a `get` or a ray had just found in it. It stayed quick, and the compiler refuses an edit in the middle of a `cast` or an `each_block`.
- A release of the demo, and slow/loads.sh. Both pass.
- The time of a small edit, as the size and the place of one other cell's value change.

### Bug: one large value at the grid's origin makes small edits slow everywhere else
**Input.** A world of chunks, which is a `Quadtree<Octree<u8>>` of depth 11 whose test is `==`.
1. Each of its 16 squares of 512 by 512 cells is filled with a uniform chunk of its own. That's `Octree<u8>.new(9, u8(x + 4 * y))`, for x and y from 0 to 3.
2. The cell [0, 0] is set to the hills of bench/saves.stet, which have a million nodes.
3. The box that has just the cell [2045, 2045] is updated 10,000 times, to `new(9, 100)` and `new(9, 101)` in turn. The world then has 93 nodes.

**Right answer.** About 10 ms, which is what it takes if the hills are at [1, 1]. The ticket says of an update that "the rest of the grid doesn't matter", and that "updating a small box is quick, however large the world is". Rule 6 in NOTES.md and README.md say the same. No value in or near the box is large.

**What it did.** It took over six minutes. These are the times for 10,000 updates, in an optimized build. The rows for text have a `Quadtree<Text>` with a short name in each square.

| The large value | At [1, 1] | At [0, 0] | At [0, 0], without step 1 |
|-|-|-|-|
| The hills | 11 ms | 374 s | 40 s |
| The hills, if cells are `Frozen` | 7 ms | 1.9 s | 4 s |
| A text of 1,000,000 bytes | 19 ms | 123 s | 11 s |
| A text of 100,000 bytes | not run | 5.4 s | not run |

- `fill` is slowed too. With the longer text at [0, 0], filling that one cell 10,000 times took 117 s, against 8 ms.
- So is `set` in a deep grid. With that text and squares of a quarter of the side, each call took 15 ms at depth 20, and under 1 µs at depth 11.
- The depth matters. With the hills, each update took about 30 ms at depths 11 and 14, 3 ms at 10 and 13, and 0.7 ms at 9 and 12.
- Other round coordinates do it too. Without step 1, and with the longer text at [1536, 1536], each update took 2.5 ms.

### For the owner to decide
Both of these follow NOTES.md, and need a test that calls two different values the same. Here it ignores case.
1. **An edit can change how a cell outside its box reads.** A quadtree of depth 3 is full of "oak", but for "elm" at [1, 0] and "ash" at [7, 7]. After [0, 0] is updated to "ASH", [7, 7] reads "ASH". README.md warns of it. It loses data if a caller's test compares only part of a record, such as its id.
2. **`combine` can be refused for a pair of values that no cell has.** A quadtree of depth 4 is full of "oak". The box from [8, 0] to [16, 8] is filled with "elm", and then [9, 0] is set to "fir" and [8, 0] to "OAK". A second is full of 0, but for 1 at [8, 0]. If `merge` fails just for "oak" and 1, so does the call, though that cell reads "OAK". Only NOTES.md says so, and a caller who reads README.md wouldn't learn of it.
