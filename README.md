# gridray
This package walks a ray through the cells of a flat or three-dimensional grid, in order. For each cell, it tells you exactly when the ray enters, by which face, and how much of the ray is inside. Use it to pick a block, test a line of sight or add up fog along a beam.

## Finding the first wall
Add the package to your project with `stet add DIR games/gridray`, where DIR is this folder. Then save this program as main.stet, and run it with `stet run main.stet`.

```stet
import games/gridray { Fraction, Ray }

fn main() {
  walls = [[2, 1], [3, 1]]

  // The ray goes from (1/2, 1/2) to (7/2, 5/4), through cells of size 1.
  ray = Ray([Fraction(1, 2), Fraction(1, 2)], [Fraction(7, 2), Fraction(5, 4)])
  hit = ray.walk(:all_touched, step => if walls.has(step.cell) { :stop } else { :go_on })
  if hit is some(step) {
    Console.print("the ray hits {step.cell}, {step.entry()} of the way along")
  }
}
```
```text
the ray hits [2, 1], 2/3 of the way along
```
`walk` gives your function each cell in turn, until it says to stop. `:all_touched` asks for every cell that the ray touches, even at a corner. For a three-dimensional grid, give each point three coordinates. demo/main.stet is a longer program that uses the package.

## Words
- A **step** is the ray's visit to one cell. Its **face** is the side of the cell that the ray enters by.
- A **time** is a fraction of the way along the ray, from 0 at its start to 1 at its end. A step has an **entry** time and an **exit** time.
- A cell's **share** is the fraction of the ray that's inside it. A ray that lies on the boundary between two cells gives its share to the one with the higher index, whichever way it runs.
- A cell is **grazed** if the ray touches it but gives it no share, as at a corner. A walk's **policy** says which grazed cells it reports.
- A **block** is a box of cells, and a **chunk** is one of the equal blocks that a grid can be divided into. A **run** is a stretch of the ray through a block that you've declared empty, which a walk crosses in one **skipped** step.
- A grid's **edges** are its lowest and highest cells, if you give it any. On each axis, its **low side** is the outer wall of its lowest cells, and its **high side** is the outer wall of its highest.

## Listing the steps
`steps` returns a whole walk as a list. Its shares add up to exactly 1.

```stet
import games/gridray { Fraction, Ray }

fn main() {
  ray = Ray([Fraction(1, 2), Fraction(1, 2)], [Fraction(7, 2), Fraction(3, 2)])
  for step in ray.steps(:diagonal) {
    Console.print("{step.cell} at {step.entry()}, for {step.share()}")
  }
}
```
```text
[0, 0] at 0, for 1/6
[1, 0] at 1/6, for 1/3
[2, 1] at 1/2, for 1/3
[3, 1] at 5/6, for 1/6
```

## Choosing a policy for corners
| Policy | Reports | From (½, ½) to (1½, 1½) |
|-|-|-|
| `:diagonal` | Only the cells that hold some of the ray's length. It slips between walls that meet at a corner. | `[0, 0]`, `[1, 1]` |
| `:staircase` | Those, and a way around each corner along x, then y, then z, so that each cell shares a face with the last. It can still slip between walls at a corner where one ray ends and the next begins. | `[0, 0]`, `[1, 0]`, `[1, 1]` |
| `:all_touched` | Every cell that has a point in common with the ray, even an endpoint. | `[0, 0]`, `[1, 0]`, `[0, 1]`, `[1, 1]` |

A grazed cell comes before the cell that the ray moves into at that moment.

**A path that's made of several rays should use `:all_touched`,** as for a bullet that moves by one ray each frame. A ray can't know that another continues it, so `:staircase` doesn't go around a corner at its start or its end. With walls at `[1, 0]` and `[0, 1]`, the ray from (½, ½) to (1½, 1½) hits `[1, 0]`, but its halves, which meet at (1, 1), hit nothing. Under `:all_touched`, the first half hits `[1, 0]`.

**Sight under `:staircase` isn't mutual: A may see B while B doesn't see A.** From (½, ½) to (1½, 1½) it goes through `[1, 0]`, but on the way back through `[0, 1]`, so a wall in one of those blocks only one way. If both have to agree, use `:all_touched` or `:diagonal`.

## Cell sizes, origin and edges
On each axis, cell `i` runs from the origin plus `i` cell sizes to the origin plus `i + 1` cell sizes. The grid has no edges unless you give it some, and their indexes may be negative. This program adds up the fog in an array of 3 by 2 cells, whose low corner is at (10, -1/2).

```stet
import games/gridray { Fraction, Ray }

fn main() {
  density = [[5, 0, 7], [1, 2, 3]]
  scan = Ray(
    [Fraction(8), Fraction(-1, 2)],
    [Fraction(18), Fraction(1, 2)],
    cell_size: [Fraction(2), Fraction(1, 2)],
    origin: [Fraction(10), Fraction(-1, 2)],
  ).with_edges([0, 0], [2, 1])

  shares = scan.shares()
  Console.print("{shares.before} before, {shares.inside} inside, {shares.after} after")
  Console.print("the sum is {scan.weighted_sum(cell => density[cell[1]][cell[0]])}")
}
```
```text
1/5 before, 3/5 inside, 1/5 after
the sum is 9/5
```
- With edges, a walk has the steps that it would have without them, less those of cells outside. So your functions needn't check their indexes. Times and shares still refer to your whole ray.
- A ray that misses the grid has no steps, and a sum of 0.
- A weighted sum counts only the cells inside, so the sums of a grid's two halves add up to the whole's.
- `inside` is the total share of the grid's cells, under any policy. When it's 0, `before` is 1 and `after` is 0.
- The part of the ray that's outside takes no time to cross, however many cells long it is.

## Skipping empty blocks
`walk_skipping` takes two functions. The first, `empty_block`, is given a cell, and returns an empty block that holds it, or none. The second, `visit`, gets the steps. This program crosses a billion empty cells in one step.

```stet
import games/gridray { Block, Fraction, Ray }

fn main() {
  ray = Ray([Fraction(0), Fraction(1, 2)], [Fraction(2_000_000_000), Fraction(9)])
  void = Block { low: [0, 0], high: [999_999_999, 99] }
  hit = ray.walk_skipping(
    :diagonal,
    _ => void,
    step => if void.has(step.cell) { :go_on } else { :stop },
  )

  if hit is some(step) { Console.print("{step.cell} at {step.entry()}") }
}
```
```text
[1000000000, 4] at 1/2
```
- A skipped step has the cell, face and entry of its run's first cell, and the share of the whole run.
- Blocks may have any size, overlap or be unaligned. One that doesn't hold the cell that was asked about is ignored.
- A block is cut off at the grid's edges, and the cells outside count as empty.
- A cell that has no share, and that the ray touches at only one point, never begins a run. So `visit` may still get empty cells one at a time, where they're grazed as a run begins or ends.
- Under `:all_touched`, cells also come one at a time along a boundary whose other side is in the grid and isn't declared empty.

### Joining runs
A skipping walk has a step for each empty block, unless you pass `join_runs: true`. Then a run goes on for as long as the ray passes from one empty block straight into another, under any policy. This program finds the clear stretches of a beam, in a world whose chunks are air except for one column of them.

```stet
import games/gridray { Block, Fraction, Ray }

fn main() {
  beam = Ray([Fraction(0), Fraction(1, 2)], [Fraction(4096), Fraction(9)])
  steps = beam.steps_skipping(
    :diagonal,
    cell => if 1024 <= cell[0] < 1040 { none } else { Block.around(cell, [16, 16]) },
    join_runs: true,
  )

  for step in steps {
    if step.is_skipped { Console.print("clear from {step.entry()} to {step.exit()}") }
  }
}
```
```text
clear from 0 to 1/4
clear from 65/256 to 1
```
- A joined run takes time for each block that it crosses, but not for each cell.
- **`visit` can't stop a joined run partway.** To find where a run ends, the walk asks for blocks up to and including that moment, before it gives you the step. To bound a run, use a shorter ray, or give the grid edges.
- Where the ray goes between blocks at a corner, or along a boundary, `empty_block` is also asked about each grazed cell that the policy reports. If it has no block for one, the run ends there and you get that cell, since it may be a hit. A new run may begin at the same moment.
- The walk still asks only about cells that the policy reports, though along a boundary it may ask about one twice.
- If `empty_block` fails, so does the walk, without giving you the unfinished run.

### Loading chunks on demand
`empty_block` may keep a cache in a variable, but then `visit` can't use that variable: the compiler refuses two closures in one call if either changes what they share (`edit-overlap`). For both to read and fill one cache, put it behind a port.

```stet
import games/gridray { Block, Fraction, Ray }

type Cell = [Int; 2]

port World {
  is_wall(cell: Cell) -> Bool
  empty_block(cell: Cell) -> Block<2>?
}

// The walls of each chunk that's been loaded, by the chunk's lowest cell.
type Cache { walls: Map<Cell, List<Cell>> = Map() }

Cache is World {
  fn is_wall(edit self, cell: Cell) -> Bool { @walls_near(cell).has(cell) }

  fn empty_block(edit self, cell: Cell) -> Block<2>? {
    if @walls_near(cell).is_empty() { chunk_of(cell) } else { none }
  }
}

fn Cache.walls_near(edit self, cell: Cell) -> edit List<Cell> {
  chunk = chunk_of(cell)
  @walls.get_or_insert_by(chunk.low, () => load(chunk))
}

fn chunk_of(cell: Cell) -> Block<2> { Block.around(cell, [16, 16]) }

fn load(chunk: Block<2>) -> List<Cell> {
  Console.print("loading {chunk.low}")
  if chunk.has([40, 0]) { [[40, 0]] } else { [] }
}

fn main() {
  var cache = Cache {}
  ray = Ray([Fraction(1, 2), Fraction(1, 2)], [Fraction(100), Fraction(1, 2)])
  hit = with World = edit cache {
    ray.walk_skipping(
      :all_touched,
      cell => World.empty_block(cell),
      step => if World.is_wall(step.cell) { :stop } else { :go_on },
    )
  }

  if hit is some(step) { Console.print("{step.cell} at {step.entry()}") }
  Console.print("{cache.walls.size} chunks are kept for the next ray")
}
```
```text
loading [0, 0]
loading [16, 0]
loading [32, 0]
[40, 0] at 79/199
3 chunks are kept for the next ray
```
Let both functions load, as here, since `visit` may get a grazed cell that `empty_block` wasn't asked about.

## A ray along a side of the grid
A ray that lies on a boundary gives its share to the cell with the higher index. So one along a low side is inside the grid, and can skip under every policy. One along a high side is outside, and differs in these ways:
- It only grazes the grid's cells. Its shares `before`, `inside` and `after` are 1, 0 and 0, and its weighted sum is 0.
- Under `:diagonal` and `:staircase`, it has no steps.
- Under `:all_touched`, it has a step for each of the grid's cells that it touches, and it skips and joins as any other ray does.
- Each of those steps has a share of 0, even if it's a run. So its exit is its entry, and the next step may begin later. On any other ray, a run has a share above 0, and each step begins when the one before it ends.

## The calls
In this table, `corners` is the policy.

| Call | What it does |
|-|-|
| `Ray(from, to, cell_size, origin)` | Makes a ray from arrays of two or three fractions. The cell sizes are 1 and the origin is zero if you leave them out. It fails if a size isn't positive, or if the ray touches a cell whose index doesn't fit in an Int. |
| `ray.with_edges(low, high)` | Returns the same ray in a grid that has only the cells from `low` to `high`, including both, in place of any edges that it had. It fails with an `EdgesError`, which names the `axis`, if `low` is above `high` on one. |
| `ray.shares()` | Returns the ray's shares `before` the grid, `inside` it and `after` it, without walking. |
| `ray.walk(corners, visit)` | Gives `visit` each step until it returns `:stop` or fails. Returns the step that it stopped at, or none. |
| `ray.walk_skipping(corners, empty_block, visit, join_runs)` | Does the same, but asks `empty_block` for an empty `Block` around a cell, and crosses that in one step. It only asks about cells that `walk` would give `visit` if it went on. With `join_runs: true`, one step goes on through neighboring blocks. |
| `ray.steps(corners)`, `ray.steps_skipping(corners, empty_block, join_runs)` | Return a complete walk as a list. |
| `ray.weighted_sum(weight)` | Adds up each cell's whole-number weight times its share. |
| `step.cell`, `step.face` | Give the cell, and the face that the ray entered by, which is none if it started inside. At an edge or a corner of the cell, it's the face on the last axis that was crossed, in the order x, y, z. |
| `step.entry()`, `step.exit()`, `step.share()` | Return the step's times and its share, as fractions. The exit is the entry plus the share. |
| `step.is_skipped` | Says whether the step stands for a run. |
| `Block { low, high }`, `Block.around(cell, size)` | Make the block from `low` to `high`, including both, or the chunk that holds a cell. Chunks are aligned so that one starts at cell 0. `around` panics if a size isn't positive. |
| `Fraction(7, 2)`, `Fraction.from_float(x)`, `Fraction.from_big(a, b)` | Make a fraction, which can be of any size. It has `==`, `is_less`, `add`, `sub`, `mul`, `div`, `numerator`, `denominator` and `to_float`. `Fraction(a, 0)` panics. |

## Speed
On the random rays in bench/main.stet, a step takes 13 to 23 ns, an empty block 120 to 190 ns, and making a ray and walking a few cells 0.6 to 1 µs. Reading a step's share takes about ten times as long as the step, so use `weighted_sum` for fog. Raw floats have such large denominators that steps take nearly four times as long. If that matters, round them first, say to 65,536ths. A block takes about as long in a joined run as on its own, and a walk that doesn't join pays nothing for joining. With edges, you pay only for the cells inside, and about as much for each as without.

## What's proved
Stet's compiler proves these promises for every input. They hold in two and three dimensions, with any origin, with or without edges, for `walk`, `walk_skipping` and their lists, whether or not they join their runs. A walk that you stop keeps them as far as it goes.
- **Shares.** A complete walk's shares add up to exactly `inside`, which is 1 if the grid has no edges. No share is negative. `before`, `inside` and `after` add up to exactly 1, and if `inside` is 0, `before` is 1. A stretch along a boundary goes to the cell with the higher index, even one that's outside.
- **No gaps.** Unless `inside` is 0, the first step begins at `before`, and each of the others begins when the one before it ends. None of them ends after the ray leaves the grid, even if it's skipped.
- **Edges.** No step has a cell outside the edges, and none is given to `visit`, `empty_block` or `weight`. Without skipping, the steps are exactly those that the ray has without edges, less those of cells outside, with the same order, faces, times and shares.
- **Times.** A step's entry is the first time at which the ray is in or on its cell. Unless the step is skipped, the ray is still there at its exit.
- **Faces.** A step's face has the `axis` and `outward` of the wall that the ray is entering by. If there are several, it's the one on the last axis.
- **Cells.** Without skipping, each policy reports exactly the grid's cells that the table of policies gives it, once each. So under `:all_touched` the reversed ray has the same cells, under `:staircase` each step comes through its face from the cell before, and under `:diagonal` no share is 0.
- **Order.** Cells come in order of entry. Those entered at the same moment go by z, then y, then x, each the way that the ray runs, or upward if it doesn't move on that axis.
- **Stopping.** Once `visit` says to stop, it isn't called again, and the walk returns that step. A failure of `visit` ends the walk too, but that's only tested.
- **Skipping.** A cell that isn't declared empty has the same step with and without skipping. So if no occupied cell is declared empty, skipping never changes the first hit, even in a tie, at a cell that's only grazed or along a high side. A cell is declared empty if it's in any block that `empty_block` gave during the walk, leaving out blocks that don't hold the cell that was asked about. `empty_block` may keep state and change its answers.
- **Runs.** A skipped step has a share above 0, unless the ray lies on a high side. There its share is 0, but the ray touches its first cell at more than one point.
- **Joining.** A joined run hides only cells that are declared empty, and never comes right after another run, even if `empty_block` changes its answers. That a run goes on as far as it should is only tested.
- **Sums.** `weighted_sum` is exactly the sum of weight times share, over the grid's cells that have a share. It asks for each of those weights once, and for no other.
- **Refusals.** `Ray(…)` fails exactly when a cell size isn't positive or the ray touches a cell whose index doesn't fit in an Int. `with_edges` fails exactly when the lowest cell is above the highest on some axis. Each error names an axis that has the fault.
- **Ending.** Making a ray, giving it edges, walking it, `shares` and `weighted_sum` always end, if your own functions do. A walk never panics, unless they do.
  - **Even so, a program that says `must not panic` can't be released with this package.** Its release is refused because `walk` "may panic". That line covers all the code that you call, and the package has guards and calls of `panic` for cases that can't arise. The proof that a walk never reaches them is in proved.stet, which your release doesn't use. `Ray(…)` is refused too, for the checks under "What's checked at run time". Say `must only panic explicitly` instead, which covers only your own code, and the program can be released.
- **Helpers.** A Fraction's `is_less`, `add`, `sub`, `mul` and `div` are exact, and `Block.around` gives the aligned chunk that holds the cell.

The claims are in gridray.stet, where each is marked with the names above, and in proved.stet. To trust them, read the definitions that they use: geometry.stet says what "in a cell" means, timetable/definitions.stet defines each policy's cells and their order, and step.stet and promises.stet say what makes a step and a walk right.

Your own first `stet prove` takes up to about a minute longer with this package, since it proves the walker's preconditions for your functions. It may also count a few of the walk's guards and loops as unproved, which doesn't fail it. This package's own proofs cover those.

### Where the proofs stop
- The proof that each block which counts as declared really came from `empty_block` holds only if that function changes nothing. The same code runs for one that keeps state, such as a cache.
- Your functions are called through three one-line helpers, `show`, `ask` and `weigh`, and the proofs count the calls of those. Only tests would catch code that went around a helper, or a helper that called your function twice or hid its failure.
- The proofs about steps and sums assume that your functions don't start another walk or sum. Your program may still do that, as for a shadow ray, and a walk inside `visit` is tested. `stet check` refuses it only in this project's own demo and benchmark.
- The proof that nothing panics is for functions that just look their answers up in a table, whatever it holds, and don't fail. It doesn't cover running out of memory, or out of stack in the package `big`. That package's own claims are assumed.

## What's checked at run time
On every call, the code checks that a greatest common divisor of large numbers is positive, and that a division by a common factor leaves no remainder. It's proved that only those checks could panic in `Ray(…)`, `with_edges`, `shares`, `weighted_sum`, or a step's `entry`, `exit` and `share`.

## What's only tested
No claim covers these rules, so they rest on the tests.
- An empty block is skipped, and in one step. A walk that ignored it would meet every claim. The steps are compared with a slow model that merges a plain walk's.
- A joined run goes on as far as it should. A walk that ended one early, and gave the next empty cell a step of its own, would meet every claim. The steps are compared with a second slow model, which knows only which cells are empty.
- A joined run takes no time for each cell. Rays of 10^15 cells, through 1,000 blocks, have to answer within a test's time limit.
- A walk that doesn't join has a separate step for each block.
- Cells outside the edges count as empty, so a ray along a low side or a high one skips.
- The part of a ray outside the grid takes no time. Rays of 10^15 cells that cross, miss or run along a grid have to answer within a test's time limit. Under `:all_touched`, one along a high side still has a step for each of the grid's cells that it grazes and doesn't skip.
- A ray crosses an empty grid in a few steps, even along its sides and edges. That's tested on grids of 10^15 cells a side.
- The sums of a grid's halves add up to the whole's. Each of those sums is proved to be exact, but no claim compares them.
- `walk_skipping` and `steps_skipping` skip the same runs.
- `empty_block` is only asked about cells that the policy reports, and none past the one at which the walk stops. If it stops at a joined run, that's none past the moment when the run ends.
- A failure of `visit`, `empty_block` or `weight` ends the walk or the sum, and is passed on.
- Each face's name goes with its `axis` and `outward`. The cell sizes are 1 and the origin is zero if you leave them out.
- A Fraction is kept in lowest terms, on which `==` relies. Its text and its conversions to and from floats are right.

The plain walks are also compared with a slow model of the geometry, on every small ray between half cells and on generated ones with large fractions and origins, with and without edges.

## Working on the package
Run `stet test --scripts` after an edit, which also runs each example on this page. Run `stet prove --thorough` when the change works. That takes several minutes if nothing is cached.

| Where | What's there |
|-|-|
| gridray.stet | The public calls and their claims |
| timetable.stet, cursor.stet | When a ray crosses each boundary, and a place along it |
| walker.stet, walker/ | How those crossings become steps and runs |
| proofs/ | The lemmas and invariants, which you needn't trust |
| tests/ | The tests by subject, with their slow models in models/ and their inputs in generators/ |
| NOTES.md | The rules that a change has to keep |
