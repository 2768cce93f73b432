# Notes

## Open questions
- SPEC.md doesn't say what happens to a box that reaches outside the grid. It's refused, as a plain array would refuse it, and a caller who wants it clipped says so.
- SPEC.md leaves coordinate limits to the builder. That's taken to allow only sides that are powers of two, so a map of another size has to be padded.
- SPEC.md has callers pass an equality test to each call, and doesn't say whether it may change during a grid's life. It's taken that it may not, and rule 1 needs that. If a grid was edited with a test that calls 1 and 11 the same, a later `fill` with `==` can leave 11 where it put 1, and turn a 1 outside its box into 11. Nothing warns of it. A grid could keep its test instead, but SPEC.md has it passed to each call.
- SPEC.md doesn't say which value a cell holds if the test calls two different values the same. It's taken that either will do, anywhere in the grid: setting one corner to 11 can turn a block of 1 in the far corner into 11. Swapping them only where blocks collapse would be gentler, but pages save memory by keeping one value for all that are the same.

## Rules that must always hold
1. Every cell reads as it would in a plain array that had the same fills, maps and combinations.
2. Two grids of the same size and contents have identical trees, whatever edits produced them. That goes for how they're stored too, since callers compare grids with `==` and use them as keys. So a grid can't keep a cache or a free list.
3. A call that's refused changes nothing.
4. A ray reports exactly the blocks that it crosses, each once, nearest first, with no rounding anywhere in the grid.
5. If I can see you, you can see me: a segment crosses the same blocks in both directions.
6. Work never grows with the number of cells. Combining costs in proportion to the two trees, and filling in proportion to the box's boundary.

## Other rules
- A box whose `high` isn't above its `low` on every axis is empty. Filling it succeeds and does nothing, wherever it is.
- `each_block` takes any box, even one that reaches outside the grid, and doesn't cut blocks to fit it.
- If `convert` or `merge` fails for several blocks, the call fails as it does for the first of them in Z order.
- If `same` calls two different values the same, `merge` may be called with either. So it may get a pair of values that no cell has, and fail for that pair.
