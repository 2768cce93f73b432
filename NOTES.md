# Notes

## Open questions
- Does copying a value count toward the trees in rule 6? It's taken to. Loading and applying copy a value a few times for each node that has it, so a long one that isn't shared takes time that none of my functions do. Refusing long values limits that too.

## Rules that must always hold
1. Every cell reads as it would in a plain array that had the same fills, updates, maps and combinations. An update passes each cell of its box through the function once.
2. Two grids of the same size and contents have identical trees, whatever edits produced them. That goes for how they're stored too, since callers compare grids with `==` and use them as keys. So a grid can't keep a cache or a free list.
3. A call that's refused changes nothing, even an update whose function fails partway through its box.
4. A ray reports exactly the blocks that it crosses, each once, nearest first, with no rounding anywhere in the grid.
5. If I can see you, you can see me: a segment crosses the same blocks in both directions.
6. Work never grows with the number of cells. Combining costs in proportion to the two trees, and filling in proportion to the box's boundary. Updating costs in proportion to the depth, the blocks that have a cell in the box, and the box's boundary where it cuts a block whose value changes. So updating a small box is quick, however large the world is. Saving, loading, diffing and applying call my encoder, decoder and test at most a fixed number of times for each node and listed value. Their time follows the trees, the bytes, the time of those calls, and the bytes that my encoder returns, however many different values there are, and whatever counts the bytes assert.
7. If my decoder undoes my encoder, loading a save gives back the grid that I saved, and applying a patch to the earlier grid gives the later one.
8. Grids of the same size and contents save to the same bytes, whatever edits produced them.
9. No bytes, however hostile, crash a call or leave a grid half patched or uncollapsed. But loading and applying set no limit on the memory of the grid that the bytes describe. A caller limits that through the decoder.
10. Accidents don't get a patch accepted by a grid with another save, whatever my values' bytes are.
11. Small edits far from a large value stay quick, wherever it is. Only an edit that's close to it, or at round coordinates when it is too, may copy or compare it. README.md says just which.

## Other rules
- A box that reaches outside the grid is refused, and a grid's side is a power of two.
- A grid keeps one equality test for life, and rule 1 needs that. Values that the test calls the same may replace each other anywhere in the grid, even when combining.
- A box whose `high` isn't above its `low` on every axis is empty. Filling or updating it succeeds and does nothing, wherever it is.
- `each_block` takes any box, even one that reaches outside the grid, and doesn't cut blocks to fit it.
- If `convert` or `merge` fails for several blocks, the call fails as it does for the first of them in Z order.
- An update's function only gets values that cells in the box had, or that the test calls the same as those. It isn't called for a box that's empty or reaches outside the grid.
- Combining, diffing and applying word a difference in size alike, as "the sizes differ: one side is 4 and the other is 8", with my grid's side first.
- Bytes whose mark and checksum are right are refused for their dimensions if that byte isn't the grid's, even if it's one that no grid has, such as 0.
- The decoder is only called once nothing else can be refused. It gets the values in the order that they're listed, and the first failure is the one that's passed on.
