# regiontree

This Stet package stores a value for every cell of a huge square or cubic grid, such as a map of crops or the world of a voxel game. You can read cells, fill or update boxes of them, combine two grids, follow a line of sight, and save a grid or send just its changes.

A grid takes little memory if most of it lies in large areas of one value. It's kept as a tree, which cuts a square into four (a *quadtree*) or a cube into eight (an *octree*), and goes on cutting until each piece has just one value. Those pieces are called *blocks*. When an edit gives all the parts of a piece the same value, they *collapse* into one block again. So two grids with the same cells have the same tree, whatever edits made them.

## An example
Add the package to your program with `stet add PATH/TO/THIS/FOLDER local/regiontree`. Then put this in main.stet, and run it with `stet run main.stet`.

```stet
import local/regiontree { Octree, Ray, Region }

// You choose the cells' type, and give the package a test of whether two values are the same.
type Voxel = air | rock | water

fn same(a: Voxel, b: Voxel) -> Bool { a == b }

// Saves and patches also need a way to turn a value into bytes, and back.
fn encode(voxel: Voxel) -> List<u8> { copy voxel.name.bytes }

data UnknownVoxel {}

fn decode(bytes: [u8]) -> Voxel { Voxel.from_name(bytes.utf8_lossy()) else fail UnknownVoxel {} }

fn main() {
  // Make a world of air that's 2^20 cells along each edge, and build a wall in it.
  var world = Octree<Voxel>.new(20, :air)
  world.fill(Region { low: [100, 0, 0], high: [140, 64, 64] }, :rock, same)

  // Find the first thing that's in the way from one cell to another.
  sight = Ray.between_cells([0, 10, 10], [900_000, 12, 10])
  if world.cast(sight).first_where(crossing => crossing.value != :air) is some(hit) {
    Console.print("The view is blocked by {hit.value.name} at {hit.first_cell()}.")
  }

  // Send the whole world to a player.
  save = world.save(encode)
  var players_world = Octree<Voxel>.load(save, decode, same)
  Console.print("The save has {save.size} bytes.")

  // Pour water around the foot of the wall. It takes the place of air, and leaves the rock.
  before = world
  valley = Region { low: [96, 0, 0], high: [144, 64, 8] }
  world.update(valley, voxel => if voxel == :air { Voxel.water } else { voxel }, same)

  // Send the player only what has changed.
  patch = before.diff(world, encode)
  players_world.apply(patch, encode, decode, same)
  Console.print("The patch has {patch.size} bytes.")

  for cell in [[99, 0, 0], [100, 0, 0]] {
    if players_world.get(cell) is some(voxel) {
      Console.print("The player has {voxel.name} at {cell}.")
    }
  }
}
```

It prints this:

```text
The view is blocked by rock at [100, 10, 10].
The save has 1501 bytes.
The patch has 386 bytes.
The player has water at [99, 0, 0].
The player has rock at [100, 0, 0].
```

demo/main.stet is a longer example, which also lays a flood over a map of crops. It's a project of its own, so run it with `./as-caller.sh demo tmp/demo && stet run tmp/demo/main.stet`.

## What you can rely on
These are **proved**, for quadtrees and octrees of every size whose cells are Ints that are compared by `==`:
- Reading, editing, mapping and combining give the cells that a plain array would, and an edit that's refused changes nothing.
- Grids with the same size and cells are identical, and save to the same bytes.
- A ray gives just the blocks that it crosses, nearest first.
- If your decoder undoes your encoder, a save loads as the grid that you saved, and a patch turns the earlier grid into the later one.

These are **only tested**: other cell types and equality tests, everything about time and memory, the exact bytes of saves and patches, and which bytes are refused. The proofs of `map` and `combine` each use one sample function. "The checks in detail" has the whole account.

## Grids
A `Quadtree<T>` has cells `[x, y]`, and an `Octree<T>` has cells `[x, y, z]`. You choose a *depth* from 0 to 40, and coordinates then run from 0 to 2^depth - 1. A `Region` is the box from `low` up to, but not including, `high`. A block's place is given as a `Cube`, which has a `corner`, a `side()` and a `cell_count()`.

A tree's *nodes* are its blocks and its *splits*, which are the pieces that are cut further. *Z order* goes through the parts of each split in turn, with x changing fastest, and finishes each part before it starts the next.

| Call | What it does | Its time grows with |
|-|-|-|
| `new(depth, value)` | Makes a uniform grid | nothing |
| `get(point)` | Returns a cell's value, or none outside the grid | the depth |
| `set(point, value, same)` | Sets a cell, or fails with `OutOfBounds` | the depth |
| `fill(region, value, same)` | Sets every cell of a box, or fails with `OutOfBounds` | the box's boundary, the depth, and the nodes that it frees |
| `update(region, convert, same)` | Converts the value of each cell of a box, or fails with `OutOfBounds` | the depth, the blocks that have a cell in the box, and the box's boundary where it cuts a block whose value changes |
| `map(convert, same)` | Returns a grid of converted values, of any type | the tree's size |
| `combine(other, merge, same)` | Returns a grid of merged values, of any type, or fails with `SizeMismatch` | the sum of the trees' sizes |
| `cast(ray)` | Iterates over the blocks that a ray crosses, nearest first | the nodes crossed so far |
| `each_block(region, visit)` | Visits each block that has a cell in a box | the nodes that overlap it |
| `equals(other, same)`, `==` | Compares two grids' sizes and cells | the smaller tree's size |
| `save(encode)` | Returns the grid's bytes | the tree's size, and the bytes that `encode` returns |
| `load(bytes, decode, same)` | Makes a grid from a save | the bytes |
| `diff(later, encode)` | Returns a patch from this grid to a later one, or fails with `SizeMismatch` | the sum of the trees' sizes, and the bytes that `encode` returns |
| `apply(patch, encode, decode, same)` | Edits the grid by a patch | the tree's size, the bytes, and those that `encode` returns |
| `side()`, `bounds()` | Return the grid's side, and the box of its cells | nothing |
| `node_count()` | Counts the tree's nodes, however they're stored | the tree's size |

- The table leaves out the time that your own functions take, and that copying a value does. "Large values" and "Saves and patches" say when those matter.
- `same` is your equality test. It has to be reflexive, symmetric and transitive, so compare floats by their `bits()` if they may be NaN. Use one test throughout a grid's life.
- If `same` calls two different values the same, either may take the other's place, even in a cell that an edit doesn't name. So a test that ignores part of a value can lose that part. One that compares only a record's id may leave a cell with the other fields of any record that has that id.
- Your functions have to treat such values alike, both in what they return and in whether they fail. That goes for `convert`, `merge` and `encode`. Otherwise `combine` may be refused for a pair of values that no cell has. If 0 and 10 are the same, `merge` may get 0 for a cell that reads 10.
- If your test isn't the cells' own `==`, compare grids with `equals`. By `==`, a grid that has a NaN isn't equal to itself, and one with -0.0 among its zeros differs from one without.
- `convert` and `merge` are called for blocks and not for cells, and nearby blocks of one value may share a call. So they should depend only on their arguments. If one fails, so does the call.
- To clip a box to the grid, fill or update `region.intersection(grid.bounds())`.
- A box whose faces are at odd coordinates needs a few nodes for each cell of its boundary, so a huge one can use up your memory. Faces at multiples of a large power of two are cheap.

## Updates
`update` gives each cell of a box the result of your function for the value that the cell had, as the example does to pour water. The function can also fail, to refuse the whole edit if the box has a value that you want to protect.
- As in filling, a box that reaches outside the grid is refused, and an empty box succeeds. Neither calls the function.
- The function only gets values that cells in the box had, or that `same` calls the same as those. It's called at most once for each block.
- If the function fails, the call is refused with that failure, and changes nothing. If it would fail for several blocks, the first in Z order decides.
- The rest of the grid costs nothing, apart from the cases under "Large values". Nor does the box's boundary where `same` says that a block keeps its value.

## Large values
A cell's value may be large, such as a long text or a grid of its own. `set`, `fill` and `update` copy and compare the values that you give them. Of those that are already in the grid, they only copy or compare one in these cases:
- **The edit is close to it.** The box has a cell in the same *brick* as a cell with that value. The bricks divide a quadtree into squares of 8 by 8 cells, and an octree into cubes of 4 by 4 by 4.
- **Both are at round coordinates.** In a quadtree, take a step of 8, 64, 512 or any higher power of 8, and divide the grid into squares that are 8 steps wide. In one of those, the box and the value each have a cell whose coordinates are all multiples of the step. An octree has 4 in place of 8, and a grid of one dimension has 64.

So in a quadtree of depth 11, a large value at [1, 1] only slows edits of the 64 cells in its brick. One at [0, 0] also slows edits of 141 others, such as [8, 56], [64, 448] and [512, 1536]. Such an edit may copy the value dozens of times.

To keep those edits quick too, make your cells cheap to copy and to compare. Keep the large values in a list of your own, and put their positions in the grid. Or make each cell a `Frozen`, and have `same` compare an id or a hash that you keep in it, since `==` may read all of it. If you can choose where a large value goes, a cell with an odd coordinate only slows its own brick.

## Rays
Rays use only integers, so nothing is rounded. The cell `[x, y]` is the square from x to x + 1 and from y to y + 1.

| To make | Call |
|-|-|
| A segment between two cells' centers, from time 0 to time 1 | `Ray.between_cells(start, end)` |
| An endless ray from a cell's center | `Ray.from_cell(cell, direction)` |
| A segment between two points, in units of 1/scale of a cell | `Ray.segment(start, end, scale)` |
| An endless ray that's at (origin + t * direction) / scale at time t | `Ray.new(origin, direction, scale)` |

A ray may start or end outside the grid. Its coordinates can be from -2^60 to 2^60, and its scale from 1 to 2^20. Anything else fails with `InvalidRay`, as does an endless ray with no direction.

Each `Crossing` has the block's `cube` and `value`, the times `enter` and `exit` as exact `Fraction`s, and the `first_cell()` that the ray crosses in it.

**Grazing.** A ray crosses a block only if it spends some time inside it, so touching a corner or an edge at one point doesn't count. A ray can therefore slip between two cells that only meet diagonally. A ray that runs along a boundary between cells is in the cells with the higher coordinate. A segment of no length is in its point's cell.

## Saves and patches
A *save* is a whole grid as bytes, which `save` makes and `load` reads. A *patch* has only what differs between an earlier grid and a later one. `diff` makes it, and `apply` uses it to turn the earlier grid into the later. Both kinds list the values that they use, and the example shows all four calls.

- `encode` turns a value into a `List<u8>`. It's called for each block, and values that `same` calls the same have to encode alike. In writing, values that encode alike are one value.
- `decode` turns a `[u8]` into a value, and may fail. It's called once for each value that the bytes list. In reading, values that decode to the same value are one. Blocks collapse both ways.
- A patch names the earlier grid by a *fingerprint*, which is the first eight bytes of the SHA-256 of its save. Whatever your values' bytes are, the chance that another save has the same one by accident is 1 in 2^64. It doesn't stop forgeries.
- `apply` needs `encode` to work out the grid's fingerprint, so even a small patch takes as long as a save.

**Their cost.** Saving, loading, diffing and applying call `encode`, `decode` and `same` at most a fixed number of times for each node and listed value. Their time follows the trees, the bytes, the time of those calls, and the bytes that `encode` returns. A tree includes its values, of which it keeps a copy for every few blocks.

**If the bytes come from strangers, have `decode` refuse long values.** A short save can have one long value in a great many blocks. Your `same` and `encode` then read it again for each, and the grid has many copies of it. `load` and `apply` set no limit on that time or memory. Sharing the value, as a `Frozen`, only saves the memory.

A call that's refused changes nothing. The mark and the checksum are checked first.

| `load` or `apply` fails with | If |
|-|-|
| `Damaged` | The mark or the checksum is wrong, bytes are missing or left over, the depth is above 40, a cell is split, or a number has no meaning in its place |
| `WrongDimensions` | The bytes are for another number of dimensions |
| `SizeMismatch` | The patch is for a grid with another side |
| `WrongGrid` | This grid's fingerprint isn't the one that the patch names |
| The failure of `decode` | It fails for any listed value |

**The bytes.** Numbers are unsigned LEB128, written as short as possible.
1. The ASCII mark `RTS1` for a save, or `RTP2` for a patch. One that's marked `RTP1` is refused as damaged.
2. A byte for the number of dimensions, and one for the depth.
3. In a patch only, the first eight bytes of the SHA-256 of the earlier grid's whole save, with its checksum.
4. The number of values, and then each one's length and bytes. Those that the nodes use are listed once each, in order of first use.
5. A number for each node, from the root. A split is followed by its children's subtrees in Z order, with x changing fastest. The number is the first of these that applies:
   - 1, in a patch, if the grids agree throughout the node.
   - 2 + k, if the saved or later grid has listed value k (from 0) throughout it.
   - 0, for a split.
6. The checksum, which is the CRC-32, as in gzip, of all the bytes before it. It takes four bytes, lowest first.

Other writers may be less tidy. `load` and `apply` accept needless splits, repeated, unused or reordered values, and numbers that are padded to at most ten bytes.

A quadtree of depth 2 that's full of 7, but for 9 at [1, 0], is saved like this if each value is its own byte:

    52 54 53 31   02 02   02 01 07 01 09   00 00 02 03 02 02 02 02 02   df 16 58 23

## The checks in detail
### What's proved
The proofs are of the code that grids run, and have these limits:
- Cells are Ints, and `same` is `==`. Other cell types, other tests and grids of one dimension run the same generic code, but are only tested.
- `map` and `combine` are each proved with one sample function, which can't fail. The proofs that calls end and don't panic use sample functions too. The samples are in proved.stet.
- Nothing is proved about time or memory. A huge box or a hostile save can still use up either.

**Trees.** A grid is *collapsed* if none of its splits could be one block. Some rules are proved only of collapsed grids, which all of yours are if you use one test throughout each grid's life. That's because `new`, `map`, `combine`, `load` and `apply` always make a collapsed grid, and `set`, `fill` and `update` keep it so. Each block is then the largest node around it whose cells have one value. Two grids with the same size and cells are identical, and `equals` is true of just such grids.

**Cells.** A new grid has its value in every cell, and `get` returns none just for a cell outside the grid. After `set`, `fill`, `update`, `map` or `combine`, each cell reads as it would in a plain array. No call changes a grid's size, and `map` and `combine` return a grid of the same size.

**Refusals.** `set`, `fill` and `update` are refused just when they name a cell outside the grid, or the update's function fails for a cell in its box. They then change nothing, and nor does an `apply` that fails. `diff`, and `combine` if `merge` doesn't fail, are refused just when the sizes differ.

**Visits.** `each_block` only visits blocks that have a cell in the box, whole and with their values. Unless `visit` fails, it visits each of those just once. The few lines that give its walk your box, and call your `visit`, are only tested.

**Rays.** Each way of making a ray gives the line that you asked for, and is refused just as "Rays" says. The crossings cover just the time that the ray spends in the grid, in order, with no gap or overlap. Each block that it crosses comes just once, whole and with its value, and `first_cell()` is where the ray enters it. A segment crosses the same blocks in both directions.

**Saves and patches.** Two grids with the same size and cells save to the same bytes. If your decoder undoes your encoder, loading a save gives back the grid, and applying a patch to the earlier grid gives the later one. With such a decoder, a grid only accepts a patch from `diff` if it has the earlier grid's fingerprint. That other saves have other fingerprints can't be proved.

**Ending and panics.** `get`, `set`, `fill`, `update`, `map`, `combine`, `each_block`, `equals`, `save`, `load`, `diff` and `apply` always end, whatever the bytes, and a ray's crossings run out. None of those calls panics, and nor does making a ray or following it, apart from the checks at run time below.

### What's only tested
The tests compare grids with a plain array at small sizes, and with a plain tree at every depth. Only they check the following:
- **Costs.** The tests count nodes, calls and allocated bytes, and use grids that are too large to go through cell by cell. That includes the rule under "Large values", and that `cast`, `each_block` and `update` do no work in the rest of the grid. The scripts in test/ time updates, saves and large values.
- **Order.** `each_block` goes in Z order and stops at the first failure, and a reversed segment's crossings come in just the opposite order.
- **Your functions.** `map` and `combine` work with a function that can fail, and they and `update` pass on the right failure. `update` calls its function at most once for each block in the box, and with no other values. `decode` is called once for each listed value.
- **Tests that call two different values the same.** Grids with the same cells are still equal by `==`, `map` only converts values that cells hold, and updates, saves and patches still give the right cells.
- **Bytes.** Saves and patches have just the form that's given above, untidy bytes give the right cells, and bad bytes get the right failure. A grid with another save refuses a patch, even if its values' bytes end in their own checksums.
- **Sizes.** `node_count`, a grid's `side` and a cube's `cell_count` are right.

### What's checked at run time
A call panics if one of these checks fails.
- The depth that you give `new` is from 0 to 40, and a `Fraction` that you make has a positive denominator.
- The stack doesn't run out. A call goes down at most 20 pages (see "Speed"), or 40 levels of a save or a patch.
- A block that `each_block` visits is no larger than the largest grid.
- The sums in `node_count`, and in the helpers of `Cube`, `Region` and `Fraction` if you call those yourself, don't overflow.

`stet add` still reports over a hundred guards that could panic. A build keeps those as checks, since it doesn't use the long proofs that rule most of them out.

## Writing your own proofs
Your claims can rest on the package's, apart from those on `each_block`. caller/main.stet has examples.
- In a claim, `grid.cell(point)` is a cell's value.
- A function that edits a grid should require and claim `grid.is_collapsed(same)`.
- To show that a loop over `cast` ends, write `decreases _rest.most_left()`.
- If your `same` calls two different values the same, make it a parameter of the function that you're proving. Do that with `encode` too, if the function makes a patch and applies it.
- `stet prove --thorough` proves the claims that yours rest on again, for your types and functions. That takes a few minutes the first time.

## Speed
A tree is stored in *pages* of 64 slots, each of which stands for three levels of a quadtree or two of an octree. A page at the bottom is called a *brick*, and has 8 by 8 or 4 by 4 by 4 cells. With one-byte cells, a brick that has up to seven different values takes 32 bytes, and any other about 100. For terrain and fields, that comes to one or two bytes for each node of the tree.

bench/load.stet gave these times on one core. It takes 2 s and 14 MB in all, including the time that it spends working out its input.

| Work | Time |
|-|-|
| **In an octree of 512^3 cells, with hills of 1 to 4 million nodes** | |
| Filling a column of about 200 cells | 0.5 µs |
| Setting a random cell near the surface | 0.1 µs |
| Reading a random cell | 20 ns |
| A line of sight, which crosses 16 blocks on average | 0.7 µs |
| Mapping the world, and combining it with a sea | 8 ms |
| **In two quadtrees of 8192^2 cells, with 1.6 million nodes between them** | |
| Setting the next cell in a row | 10 to 15 ns |
| Combining them, mapping the result, and adding up its blocks | 6 ms |

bench/saves.stet gave these, and takes 200 MB in all. Each call works through a tree with a value for each node, which takes about 30 bytes a node while it runs, and it looks up each node from the top of the grid, so deep grids take longer for each.

| Work | Time |
|-|-|
| **In an octree of 512^3 cells, with hills of a million nodes** | |
| Saving it, in 1 MB | 70 ms |
| Loading it | 60 ms |
| Making a patch for a thousand edits, in 34 KB | 135 ms |
| Applying that | 70 ms |
| **In a quadtree of 1024^2 cells that all differ, with 1.4 million nodes** | |
| Saving it, in 8.7 MB | 190 ms |
| Loading it | 120 ms |

bench/updates.stet gave these. Until it has called the function for every block, an update keeps a list of its changes, with a new copy of each brick that has a cell in the box.

| Work | Time |
|-|-|
| **In an octree of 512^3 cells, with hills of a million nodes** | |
| Pouring water into the air of 4^3 cells at the surface | 0.9 µs |
| The same, if the grid's depth is 40 | 1.8 µs |
| Pouring it into all but the grid's outermost cells, which leaves 3.4 million nodes | 7 ms |

bench/large_values.stet edits a cell far from a chunk of a million nodes, which takes under 1 µs. It also loads a save of 870,000 nodes whose two shared values have 1,000 bytes each, and saves it again, in 0.4 s.

bench/unusual.stet times tiny grids, noise, Text cells and the largest grid, and bench/large_trees.stet times larger trees. Rays take about twice as long for each block if their directions and the grid's side, at the ray's scale, need more than 60 bits in all. `set` is quickest up to a depth of 15 in a quadtree, and 10 in an octree.

## Working on the package
- regiontree.stet has the public calls. A grid is stored by root.stet, the page files and the tile files, from the top down.
- proved.stet has the promises that span several calls, and proofs/ has the proofs' steps.
- The files whose names begin with `model_` are the plain array, tree and bytes that the tests compare grids with. No grid runs them. The plain tree is itself proved to agree with an array, to have one collapsed form, and to give a ray's crossings in order.
- tests/ has a file for each subject, and a module's own tests are beside it. `stet test --scripts` also runs the scripts in test/, one of which runs the example above.
- `./run-bench.sh NAME 0` runs bench/NAME.stet and checks its answers. slow/loads.sh does that for the largest benchmarks, and slow/caller.sh proves caller/main.stet. Those two take minutes, so run them by hand.
