# Notes

## Rules that must always hold
1. Every cell reads as it would in a plain array that had the same fills, updates, maps and combinations. An update passes each cell of its box through the function once.
2. Two grids of the same size and contents have identical trees and save to the same bytes, whatever edits produced them. They're stored alike too, since callers compare grids with `==` and use them as keys. So a grid can't keep a cache or a free list.
3. A call that's refused changes nothing, even if it fails partway through a box or a patch.
4. A ray reports exactly the blocks that it crosses, each once, nearest first, with no rounding anywhere in the grid. A segment crosses the same blocks in both directions, so if I can see you, you can see me.
5. Work never grows with the number of cells. The time to copy a value counts as part of the trees.
   - Combining costs in proportion to the two trees, and filling in proportion to the box's boundary.
   - Updating costs in proportion to the depth, the blocks that have a cell in the box, and the box's boundary where it cuts a block whose value changes.
   - Saving, loading, diffing and applying call my encoder, decoder and test at most a fixed number of times for each node and listed value. Their time follows the trees, the bytes, the time of those calls, and the bytes that my encoder returns, however many different values there are, and whatever counts the bytes assert.
6. Small edits stay quick, however large the world is, and wherever a large value is. Only an edit that's close to that value, or at round coordinates when it is too, may copy or compare it. README.md says just which.
7. If my decoder undoes my encoder, loading a save gives back the grid that I saved, and applying a patch to the earlier grid gives the later one.
8. No bytes, however hostile, crash a call or leave a grid uncollapsed. But only my decoder limits the memory of the grid that they describe.
9. Accidents don't get a patch accepted by a grid with another save, whatever my values' bytes are.

## Other rules
- A box whose `high` isn't above its `low` on every axis is empty, and so is never refused for being outside the grid.
- `each_block` takes any box, even one that reaches outside the grid.
- If the function of `map` or `combine` fails for several blocks, the call fails as it does for the first of them in Z order.
- Combining, diffing and applying word a difference in size alike, as "the sizes differ: one side is 4 and the other is 8", with my grid's side first.
- Bytes whose mark and checksum are right are refused for their dimensions if that byte isn't the grid's, even if it's one that no grid has, such as 0.
- The decoder is only called once nothing else can be refused. It gets the values in the order that they're listed, and the first failure is the one that's passed on.
