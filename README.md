# gridray
Walks a ray through the cells of a flat or three-dimensional grid, in order. Each step has the cell, the face entered, and an exact entry time and share of the ray. Use it to pick a block, test a line of sight or add up fog along a beam.

Add it to your project with `stet add DIR games/gridray`, where DIR is this folder. Your first `stet prove` then takes up to about a minute longer, since it proves the walker's preconditions for your functions. It may also count a few of the walk's guards and loops as unproved, which doesn't fail it. This package's own proofs cover those.

```stet
import games/gridray { Block, Fraction, Ray }

fn main() {
  // From (1/2, 1/2) to (7/2, 3/2), through cells of size 1. A solid grid takes three coordinates.
  ray = Ray([Fraction(1, 2), Fraction(1, 2)], [Fraction(7, 2), Fraction(3, 2)])
  for step in ray.steps(:diagonal) {
    Console.print("{step.cell} at {step.entry()}, for {step.share()}")
  }

  // Stop at the first wall.
  hit = ray.walk(:all_touched, step => if step.cell == [2, 0] { :stop } else { :go_on })
  if hit is some(step) and step.face is some(face) { Console.print("{face} at {step.entry()}") }

  // Cross a billion empty cells in one step.
  far = Ray([Fraction(0), Fraction(1, 2)], [Fraction(2_000_000_000), Fraction(9)])
  void = Block { low: [0, 0], high: [999_999_999, 99] }
  edge = far.walk_skipping(
    :diagonal,
    _ => void,
    step => if void.has(step.cell) { :go_on } else { :stop },
  )

  if edge is some(step) { Console.print("{step.cell} at {step.entry()}") }

  // Find the clear stretches of a beam, in a world whose chunks of 16 are air but for one.
  beam = Ray([Fraction(0), Fraction(1, 2)], [Fraction(4096), Fraction(9)])
  stretches = beam.steps_skipping(
    :diagonal,
    cell => if 1024 <= cell[0] < 1040 { none } else { Block.around(cell, [16, 16]) },
    join_runs: true,
  )

  for step in stretches {
    if step.is_skipped { Console.print("clear from {step.entry()} to {step.exit()}") }
  }

  // Scan an array of 3 by 2 cells whose low corner is at (10, -1/2). Only its own cells are given
  // to your functions, so they needn't check their indexes.
  density = [[5, 0, 7], [1, 2, 3]]
  scan = Ray(
    [Fraction(8), Fraction(-1, 2)],
    [Fraction(18), Fraction(1, 2)],
    cell_size: [Fraction(2), Fraction(1, 2)],
    origin: [Fraction(10), Fraction(-1, 2)],
  ).with_edges([0, 0], [2, 1])

  shares = scan.shares()
  Console.print("{shares.before} before, {shares.inside} inside, {shares.after} after")
  Console.print("the sum is {scan.weighted_sum(cell => density[cell[1]][cell[0]])}")
}
```
```text
[0, 0] at 0, for 1/6
[1, 0] at 1/6, for 1/3
[2, 1] at 1/2, for 1/3
[3, 1] at 5/6, for 1/6
low_x at 1/2
[1000000000, 4] at 1/2
clear from 0 to 1/4
clear from 65/256 to 1
1/5 before, 3/5 inside, 1/5 after
the sum is 9/5
```
demo/main.stet is a longer program that uses the package.

## The calls
| Call | What it does |
|-|-|
| `Ray(from, to, cell_size, origin)` | Makes a ray from arrays of two or three fractions. The cell sizes are 1 and the origin is zero if you leave them out. It fails if a size isn't positive, or if the ray touches a cell whose index doesn't fit in an Int. |
| `ray.with_edges(low, high)` | Returns the same ray in a grid that has only the cells from `low` to `high`, including both, in place of any edges that it had. It fails with an `EdgesError`, which names the `axis`, if `low` is above `high` on one. |
| `ray.shares()` | Returns the ray's shares `before` the grid, `inside` it and `after` it, without walking. |
| `ray.walk(corners, visit)` | Gives `visit` each step until it returns `:stop` or fails. Returns the step that it stopped at, or none. |
| `ray.walk_skipping(corners, empty_block, visit, join_runs)` | The same, but asks `empty_block` for an empty `Block` around a cell, and crosses that in one step. It only asks about cells that `walk` would give `visit` if it went on. With `join_runs: true`, one step goes on through neighboring blocks. |
| `ray.steps(corners)`, `ray.steps_skipping(corners, empty_block, join_runs)` | Return a complete walk as a list. |
| `ray.weighted_sum(weight)` | Adds up each cell's whole-number weight times its share. |
| `step.cell`, `step.face` | The cell, and the face that the ray entered by, which is none if it started inside. |
| `step.entry()`, `step.exit()`, `step.share()` | Fractions of the ray, which runs from 0 to 1. The exit is the entry plus the share. That's the next step's entry, unless the ray runs along one of the grid's high sides. |
| `step.is_skipped` | Whether the step stands for a run through an empty block, or through several that are joined. It then has the run's first cell and its whole share, which is above 0 except along a high side. A cell that has no share, and that the ray touches at only one point, never begins a run. |
| `Block { low, high }`, `Block.around(cell, size)` | The cells from `low` to `high`, including both, or the aligned chunk that holds a cell. `around` panics if a size isn't positive. |
| `Fraction(7, 2)`, `Fraction.from_float(x)`, `Fraction.from_big(a, b)` | Make a fraction, which can be of any size. It has `==`, `is_less`, `add`, `sub`, `mul`, `div`, `numerator`, `denominator` and `to_float`. `Fraction(a, 0)` panics. |

## Joining runs
A skipping walk has a step for each empty block, unless you pass `join_runs: true` to it or to its list. Then a run goes on for as long as the ray passes from one empty block straight into another. You get it as one skipped step, with the cell, face and entry of its first cell, and the share of the whole run. That works under every policy, and the blocks may have any size, overlap or be unaligned. They're still cut off at the grid's edges.
- Where the ray goes between blocks at a corner, or along a boundary, `empty_block` is also asked about each grazed cell that the policy reports. If it has no block for one, the run ends there and you get that cell, since it may be a hit. A new run may begin at the same moment.
- Cells that are only grazed as a run begins or ends may still come one at a time. Under `:all_touched`, so do those along a boundary whose other side isn't declared empty.
- To find where a run ends, the walk asks for blocks up to and including that moment, before it gives you the step. So `visit` can't stop it partway through a run. It still asks only about cells that the policy reports, though along a boundary it may ask about one twice.
- If `empty_block` fails, so does the walk, without giving you the unfinished run.
- A run takes time for each block that it crosses, but not for each cell.

## Loading chunks on demand
`empty_block` may keep a cache in a variable, but then `visit` can't use that variable: the compiler refuses two closures in one call if either changes what they share (`edit-overlap`). For both to read and fill one cache, put it behind a port.

```stet
import games/gridray { Block, Fraction, Ray }

type Cell = [Int; 2]

port World {
  is_wall(cell: Cell) -> Bool
  empty_block(cell: Cell) -> Block<2>?
}

// The walls of each chunk that's been loaded, by the chunk's lowest cell.
type Cache { walls: Map<Cell, List<Cell>> = Map() }

Cache is World {
  fn is_wall(edit self, cell: Cell) -> Bool { @walls_near(cell).has(cell) }

  fn empty_block(edit self, cell: Cell) -> Block<2>? {
    if @walls_near(cell).is_empty() { chunk_of(cell) } else { none }
  }
}

fn Cache.walls_near(edit self, cell: Cell) -> edit List<Cell> {
  chunk = chunk_of(cell)
  @walls.get_or_insert_by(chunk.low, () => load(chunk))
}

fn chunk_of(cell: Cell) -> Block<2> { Block.around(cell, [16, 16]) }

fn load(chunk: Block<2>) -> List<Cell> {
  Console.print("loading {chunk.low}")
  if chunk.has([40, 0]) { [[40, 0]] } else { [] }
}

fn main() {
  var cache = Cache {}
  ray = Ray([Fraction(1, 2), Fraction(1, 2)], [Fraction(100), Fraction(1, 2)])
  hit = with World = edit cache {
    ray.walk_skipping(
      :all_touched,
      cell => World.empty_block(cell),
      step => if World.is_wall(step.cell) { :stop } else { :go_on },
    )
  }

  if hit is some(step) { Console.print("{step.cell} at {step.entry()}") }
  Console.print("{cache.walls.size} chunks are kept for the next ray")
}
```
```text
loading [0, 0]
loading [16, 0]
loading [32, 0]
[40, 0] at 79/199
3 chunks are kept for the next ray
```
Let both functions load, as here, since `visit` may get a grazed cell that `empty_block` wasn't asked about.

## Origin and edges
On each axis, cell `i` runs from the origin plus `i` cell sizes to the origin plus `i + 1` cell sizes. The grid has no edges unless you give it some, and their indexes may be negative. With edges:
- A walk has the steps that it would have without them, less those of cells outside. Times and shares still refer to your whole ray. A ray that misses has no steps, and a sum of 0.
- A weighted sum counts only the cells inside, so the sums of a grid's two halves add up to the whole's.
- A ray along one of the grid's low sides is inside. One along a high side is outside, and only grazes the grid's cells.
- `inside` is the total share of the grid's cells, under any policy. When it's 0, `before` is 1 and `after` is 0.
- An empty block is cut off at the edges. Cells outside count as empty, so a ray along a low side can skip under every policy.
- Under `:all_touched`, a ray along a high side skips and joins in the same way. Each run has the cell, face and entry of its first cell. But the ray is outside, so the run's share is 0 and its exit is its entry, and the next step may begin later. Under the other policies, such a ray has no steps.
- The part of the ray that's outside takes no time to cross, however many cells long it is.

## Corners
| Policy | Reports | From (½, ½) to (1½, 1½) |
|-|-|-|
| `:diagonal` | Only the cells that hold some of the ray's length. It slips between walls that meet at a corner. | `[0, 0]`, `[1, 1]` |
| `:staircase` | Those, and a way around each corner along x, then y, then z, so that each cell shares a face with the last. It can still slip between walls at a corner where one ray ends and the next begins. | `[0, 0]`, `[1, 0]`, `[1, 1]` |
| `:all_touched` | Every cell that has a point in common with the ray, even an endpoint. | `[0, 0]`, `[1, 0]`, `[0, 1]`, `[1, 1]` |

A cell that's only grazed has a share of 0. A ray that lies along a boundary gives its share to the cell with the higher index.

**A path that's made of several rays should use `:all_touched`,** as for a bullet that moves by one ray each frame. A ray can't know that another continues it, so `:staircase` doesn't go around a corner at its start or its end. With walls at `[1, 0]` and `[0, 1]`, the ray from (½, ½) to (1½, 1½) hits `[1, 0]`, but its halves, which meet at (1, 1), hit nothing. Under `:all_touched`, the first half hits `[1, 0]`.

**Sight under `:staircase` isn't mutual: A may see B while B doesn't see A.** From (½, ½) to (1½, 1½) it goes through `[1, 0]`, but on the way back through `[0, 1]`, so a wall in one of those blocks only one way. If both have to agree, use `:all_touched` or `:diagonal`.

## Speed
On the random rays in bench/main.stet, a step takes 13 to 23 ns, an empty block 120 to 190 ns, and making a ray and walking a few cells 0.6 to 1 µs. Reading a step's share takes about ten times as long as the step, so use `weighted_sum` for fog. Raw floats have such large denominators that steps take nearly four times as long. If that matters, round them first, say to 65,536ths. A block takes about as long in a joined run as on its own, and a walk that doesn't join pays nothing for joining. With edges, you pay only for the cells inside, and about as much for each as without.

## What's proved
These hold in two and three dimensions, with any origin, with or without edges, for `walk`, `walk_skipping` and their lists, whether or not they join their runs. A walk that you stop keeps them as far as it goes.
- **Shares.** A complete walk's shares add up to exactly `inside`, which is 1 if the grid has no edges. No share is negative. `before`, `inside` and `after` add up to exactly 1, and if `inside` is 0, `before` is 1. A stretch along a boundary goes to the cell with the higher index, even one that's outside.
- **No gaps.** Unless `inside` is 0, the first step begins at `before`, and each of the others begins when the one before it ends. None of them ends after the ray leaves the grid, even if it's skipped.
- **Edges.** No step has a cell outside the edges, and none is given to `visit`, `empty_block` or `weight`. Without skipping, the steps are exactly those that the ray has without edges, less those of cells outside, with the same order, faces, times and shares.
- **Times.** A step's entry is the first time at which the ray is in or on its cell. Unless the step is skipped, the ray is still there at its exit.
- **Faces.** A step's face has the `axis` and `outward` of the wall that the ray is entering by. If there are several, it's the one on the last axis.
- **Cells.** Without skipping, each policy reports exactly the grid's cells that the table above gives it, once each. So under `:all_touched` the reversed ray has the same cells, under `:staircase` each step comes through its face from the cell before, and under `:diagonal` no share is 0.
- **Order.** Cells come in order of entry. Those entered at the same moment go by z, then y, then x, each the way that the ray runs, or upward if it doesn't move on that axis.
- **Stopping.** Once `visit` says to stop, it isn't called again, and the walk returns that step. A failure of `visit` ends the walk too, but that's only tested.
- **Skipping.** A cell that isn't declared empty has the same step with and without skipping. So if no occupied cell is declared empty, skipping never changes the first hit, even in a tie, at a cell that's only grazed or along a high side. A cell is declared empty if it's in any block that `empty_block` gave during the walk, leaving out blocks that don't hold the cell that was asked about. `empty_block` may keep state and change its answers.
- **Runs.** A skipped step has a share above 0, unless the ray lies on a high side. There its share is 0, but the ray touches its first cell at more than one point.
- **Joining.** A joined run hides only cells that are declared empty, and never comes right after another run, even if `empty_block` changes its answers. That a run goes on as far as it should is only tested.
- **Sums.** `weighted_sum` is exactly the sum of weight times share, over the grid's cells that have a share. It asks for each of those weights once, and for no other.
- **Refusals.** `Ray(…)` fails exactly when a cell size isn't positive or the ray touches a cell whose index doesn't fit in an Int. `with_edges` fails exactly when the lowest cell is above the highest on some axis. Each error names an axis that has the fault.
- **Ending.** Making a ray, giving it edges, walking it, `shares` and `weighted_sum` always end, if your own functions do. A walk never panics, unless they do.
  - **Even so, a program that says `must not panic` can't be released with this package.** Its release is refused because `walk` "may panic". That line covers all the code that you call, and the package has guards and calls of `panic` for cases that can't arise. The proof that a walk never reaches them is in proved.stet, which your release doesn't use. `Ray(…)` is refused too, for the checks under "What's checked at run time". Say `must only panic explicitly` instead, which covers only your own code, and the program can be released.
- **Helpers.** A Fraction's `is_less`, `add`, `sub`, `mul` and `div` are exact, and `Block.around` gives the aligned chunk that holds the cell.

The claims are in gridray.stet and proved.stet. geometry.stet says what "in a cell" means, and timetable/definitions.stet defines each policy's cells and their order.

### Where the proofs stop
- That each block which counts as declared really came from `empty_block` is proved only if that function changes nothing. The same code runs for one that keeps state, such as a cache.
- Your functions are called through three one-line helpers, `show`, `ask` and `weigh`, and the proofs count the calls of those. Only tests would catch code that went around a helper, or a helper that called your function twice or hid its failure.
- The proofs about steps and sums assume that your functions don't start another walk or sum. Your program may still do that, as for a shadow ray, and a walk inside `visit` is tested. `stet check` refuses it only in this project's own demo and benchmark.
- That nothing panics is proved for functions that just look their answers up in a table, whatever it holds, and don't fail. It doesn't cover running out of memory, or out of stack in the package `big`. That package's own claims are assumed.

## What's checked at run time
That a greatest common divisor of large numbers is positive, and that a division by a common factor leaves no remainder, are checked on every call. It's proved that only those checks could panic in `Ray(…)`, `with_edges`, `shares`, `weighted_sum`, or a step's `entry`, `exit` and `share`.

## What's only tested
- That an empty block is skipped at all, and in one step. A walk that ignored it would meet every claim. The steps are compared with a slow model that merges a plain walk's.
- That a joined run goes on as far as it should. A walk that ended one early, and gave the next empty cell a step of its own, would meet every claim. The steps are compared with a second slow model, which knows only which cells are empty.
- That a joined run takes no time for each cell. Rays of 10^15 cells, through 1,000 blocks, have to answer within a test's time limit.
- That a walk which doesn't join has a separate step for each block.
- That cells outside the edges count as empty, so that a ray along a low side or a high one skips.
- That the part of a ray outside the grid takes no time. Rays of 10^15 cells that cross, miss or run along a grid have to answer within a test's time limit. Under `:all_touched`, one along a high side still has a step for each of the grid's cells that it grazes and doesn't skip.
- That a ray crosses an empty grid in a few steps, even along its sides and edges. That's tested on grids of 10^15 cells a side.
- That the sums of a grid's halves add up to the whole's. Each of those sums is proved to be exact, but no claim compares them.
- That `walk_skipping` and `steps_skipping` skip the same runs.
- That `empty_block` is only asked about cells that the policy reports, and none past the one at which the walk stops. If it stops at a joined run, that's none past the moment when the run ends.
- That a failure of `visit`, `empty_block` or `weight` ends the walk or the sum, and is passed on.
- That each face's name goes with its `axis` and `outward`, and that the cell sizes are 1 and the origin is zero if you leave them out.
- A Fraction's lowest terms, on which `==` relies, its text, and its conversions to and from floats.

The plain walks are also compared with a slow model of the geometry, on every small ray between half cells and on generated ones with large fractions and origins, with and without edges.
