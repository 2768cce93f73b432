# Reviews

## 2027-01-07, of cf38a8e
One bug was found, in the cost of saves. No call gave a cell, a block, a crossing or a byte that the rules don't allow. The first question for the owner matters more than the bug does.

### What was tried
All of it went through optimized builds of callers that added the package.
- 1.3 million random calls of every kind, in one, two and three dimensions and at depths from 0 to 40, against a separate model with exact fractions. They had 2 to 70 values, exact and loose tests, functions that fail, boxes out to the limits of an Int, rays out to 2^60, and untidy saves and patches.
- 180,000 forged saves and patches with right checksums, against a separate reader. Each was accepted or refused as README.md says, and a refusal changed nothing.
- Cells that are optional, empty records, long texts, and grids themselves.
- The times of edits, combining, saves and patches, on sparse and dense trees of 3 to 9 million nodes. With Int cells, all kept in step with the trees.
- A caller's proofs. Those in caller/ go through, and a false claim that leaned on `combine`'s was refused.

### Bug: with long `Frozen` cells, loading and saving take time in the square of the bytes
**Input.** A save of a quadtree of depth 12 that lists two values of 6,000,000 bytes, which differ only in their last byte. Each 8 by 8 square has the second value in its first cell, and the first in the others, so its nodes are `00 00 00 03 02 02 02 02 02 02 02 02 02`. That's 15 MB and 3.5 million nodes. It's loaded as README.md advises for bytes from strangers:

    Quadtree<Frozen<List<u8>>>.load(bytes, b => Frozen.of(copy b), (a, b) => a == b)

**Right answer.** The grid, in about a second. Rule 6 in NOTES.md says that saving, loading, diffing and applying cost in proportion to the trees and the bytes, and README.md says that a load's time grows with the bytes. The owner waived a limit on memory, and not on time.

**What it did.** It took 131 s. Smaller saves of that shape show the growth. Saving the loaded grid is slower still, even if the values differ in their first byte, as they do in the last column. `diff` and `apply` weren't timed, but each works out a save.

| Depth | Each value's bytes | The save | `load` | `load`, if the first byte differs | `save` |
|-|-|-|-|-|-|
| 10 | 120,000 | 0.46 MB | 0.13 s | 0.03 s | 1.7 s |
| 11 | 480,000 | 1.8 MB | 1.6 s | 0.11 s | 31 s |
| 12 | 1,900,000 | 7.3 MB | 43 s | 0.5 s | not run |

A decoder that refuses long values, which is README.md's other advice, keeps such bytes out.

### For the owner to decide
1. **If cells are encoded as saves, a patch for another grid is accepted without warning.** A world of chunks would naturally encode each chunk by `chunk.save(…)`. But bytes that end in their own CRC-32 add nothing to a CRC-32 around them, other than their length. So the world's checksum can't see a change inside a chunk whose save stays as long.
   - A is a quadtree of depth 1 whose cells are `Quadtree<u8>.new(2, 0)`, but for `new(2, 1)` at [0, 0]. B has `new(2, 2)` there, and C is B with `new(2, 3)` at [1, 1]. A byte encodes as itself.
   - The saves of A and B differ, and both end in `90 eb bd 15`.
   - A player who has A, and missed the patch to B, applies the patch from B to C. It should fail with `WrongGrid`, as it does with plain cells. It succeeds, and leaves a grid that's none of the three. So it did for all 253 other values at [0, 0].

   The code does just what the ticket's form says, so this isn't counted as a bug. README.md said that the checksum catches accidents, and this review adds a warning there. Is that enough, or should a patch name its grid in another way?
2. **A line of sight goes through a diagonal wall.** With walls at [1, 0] and [0, 1], the segment from [0, 0] to [1, 1] crosses neither. README.md says so, and the spec leaves it to the builder, but a game has no way to ask for the stricter rule.
3. **One `fill` or `update` can use up the memory, and isn't refused.** Changing all but the outermost cells of a uniform octree of Ints took 51 MB at depth 10, 209 MB at 11 and 837 MB at 12. README.md warns of it, and the spec allows it. It matters if players choose the boxes.

The owner has already settled that loading sets no limit on memory. For scale, a save of 115 KB with `List<u8>` cells took 839 MB.
