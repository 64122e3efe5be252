# gridray
Walks a ray through the cells of a flat or three-dimensional grid, in order. Each step has the cell, the face entered, and an exact entry time and share of the ray. Use it to pick a block, test a line of sight or add up fog along a beam.

Add it to your project with `stet add DIR games/gridray`, where DIR is this folder. Your first `stet prove` then takes 5 to 20 s longer, since it proves the walker's preconditions for your functions.

```stet
import games/gridray { Block, Fraction, Ray }

fn main() {
  // From (1/2, 1/2) to (7/2, 3/2), through cells of size 1. A solid grid takes three coordinates.
  ray = Ray([Fraction(1, 2), Fraction(1, 2)], [Fraction(7, 2), Fraction(3, 2)])
  for step in ray.steps(:diagonal) {
    Console.print("{step.cell} at {step.entry()}, for {step.share()}")
  }

  // Stop at the first wall.
  hit = ray.walk(:all_touched, step => if step.cell == [2, 0] { :stop } else { :go_on })
  if hit is some(step) and step.face is some(face) { Console.print("{face} at {step.entry()}") }

  // Cross a billion empty cells in one step.
  far = Ray([Fraction(0), Fraction(1, 2)], [Fraction(2_000_000_000), Fraction(9)])
  void = Block { low: [0, 0], high: [999_999_999, 99] }
  edge = far.walk_skipping(
    :diagonal,
    _ => void,
    step => if void.has(step.cell) { :go_on } else { :stop },
  )

  if edge is some(step) { Console.print("{step.cell} at {step.entry()}") }
}
```
```text
[0, 0] at 0, for 1/6
[1, 0] at 1/6, for 1/3
[2, 1] at 1/2, for 1/3
[3, 1] at 5/6, for 1/6
low_x at 1/2
[1000000000, 4] at 1/2
```
demo/main.stet is a longer program that uses the package.

## The calls
| Call | What it does |
|-|-|
| `Ray(from, to, cell_size)` | Makes a ray from arrays of two or three fractions. The cell sizes are 1 if you leave them out. It fails if a size isn't positive, or if the ray touches a cell whose index doesn't fit in an Int. |
| `ray.walk(corners, visit)` | Gives `visit` each step until it returns `:stop` or fails. Returns the step that it stopped at, or none. |
| `ray.walk_skipping(corners, empty_block, visit)` | The same, but asks `empty_block` for an empty `Block` around a cell, and crosses that in one step. It only asks about cells that `walk` would have given `visit`. |
| `ray.steps(corners)`, `ray.steps_skipping(corners, empty_block)` | Return a complete walk as a list. |
| `ray.weighted_sum(weight)` | Adds up each cell's whole-number weight times its share. |
| `step.cell`, `step.face` | The cell, and the face that the ray entered by, which is none if it started inside. |
| `step.entry()`, `step.exit()`, `step.share()` | Fractions of the ray, which runs from 0 to 1. |
| `step.is_skipped` | Whether the step stands for a run through an empty block. It then has the run's first cell and its whole share. |
| `Block { low, high }`, `Block.around(cell, size)` | The cells from `low` to `high`, including both, or the aligned chunk that holds a cell. `around` panics if a size isn't positive. |
| `Fraction(7, 2)`, `Fraction.from_float(x)`, `Fraction.from_big(a, b)` | Make a fraction, which can be of any size. It has `==`, `is_less`, `add`, `sub`, `mul`, `div`, `numerator`, `denominator` and `to_float`. `Fraction(a, 0)` panics. |

The grid has no edges. On each axis, cell `i` runs from `i` times the cell size to `i + 1` times it.

## Corners
| Policy | Reports | From (½, ½) to (1½, 1½) |
|-|-|-|
| `:diagonal` | Only the cells that hold some of the ray's length. It slips between walls that meet at a corner. | `[0, 0]`, `[1, 1]` |
| `:staircase` | Those, and a way around each corner along x, then y, then z, so that each cell shares a face with the last. | `[0, 0]`, `[1, 0]`, `[1, 1]` |
| `:all_touched` | Every cell that has a point in common with the ray, even an endpoint. | `[0, 0]`, `[1, 0]`, `[0, 1]`, `[1, 1]` |

A cell that's only grazed has a share of 0. A ray that lies along a boundary gives its share to the cell with the higher index.

## Speed
On the random rays in bench/main.stet, a step takes 13 to 23 ns, an empty block 120 to 190 ns, and making a ray and walking a few cells 0.6 to 1 µs. Reading a step's share takes about ten times as long as the step, so use `weighted_sum` for fog. Raw floats have such large denominators that steps take nearly four times as long. If that matters, round them first, say to 65,536ths.

## What's proved
These hold in two and three dimensions, for `walk`, `walk_skipping` and their lists. A walk that you stop keeps them as far as it goes.
- **Shares.** The first step begins at 0, each of the others when the one before it ends, and a complete walk ends at 1. So the shares add up to exactly one, and none is negative. A stretch along a boundary goes to the cell with the higher index.
- **Times.** A step's entry is the first time at which the ray is in or on its cell. Unless the step is skipped, the ray is still there at its exit.
- **Faces.** A step's face has the `axis` and `outward` of the wall that the ray is entering by. If there are several, it's the one on the last axis.
- **Cells.** Without skipping, each policy reports exactly the cells that the table above gives it, once each. So under `:all_touched` the reversed ray has the same cells, under `:staircase` each step comes through its face from the cell before, and under `:diagonal` no share is 0.
- **Order.** Cells come in order of entry. Those entered at the same moment go by z, then y, then x, each the way that the ray runs, or upward if it doesn't move on that axis.
- **Stopping.** Once `visit` says to stop or fails, it isn't called again. The walk returns the step at which it said to stop.
- **Skipping.** A cell is declared empty if it's in a block that `empty_block` gave during the walk, and that holds the cell that was asked about. Every other cell has the same step with and without skipping. If no occupied cell is declared empty, a walk that stops at the first occupied cell returns the same step either way, even in a tie or at a cell that's only grazed. `empty_block` may keep state and change its answers.
- **Sums.** `weighted_sum` is exactly the sum of weight times share, over the cells that have a share. It asks for each of those weights once, and for no other.
- **Refusals.** `Ray(…)` fails exactly when a cell size isn't positive or the ray touches a cell whose index doesn't fit in an Int. Its error names an axis that has that fault.
- **Ending.** Making a ray, walking it and `weighted_sum` always end, if your own functions do. A walk never panics, unless they do.
- **Helpers.** A Fraction's `is_less`, `add`, `sub`, `mul` and `div` are exact, and `Block.around` gives the aligned chunk that holds the cell.

The claims are in gridray.stet and proved.stet. geometry.stet says what "in a cell" means, and proofs/timetable.stet defines each policy's cells and their order.

### Where the proofs stop
- The claims see `empty_block`'s answers as the walker notes them. That it notes them faithfully is proved for a function that changes nothing. The same code runs for any other.
- The claims see the calls of `visit` and `weight` that go through the helpers `show` and `weigh`. A call that went around those, or a second one inside them, would only be caught by tests.
- The proofs about a walk's steps and about sums assume that your functions don't start another walk or sum. Doing that is fine, as for a shadow ray, and a walk inside `visit` is tested. But `stet check` refuses it in this project's own demo and benchmark.
- That nothing panics is proved for functions that look their answers up in any table and don't fail. It leaves out running out of memory, or of stack in the package `big`, whose own claims are assumed.

## What's checked at run time
That a greatest common divisor of large numbers is positive, and that a division by a common factor leaves no remainder, are checked on every call. It's proved that only those checks could panic in `Ray(…)`, `weighted_sum`, or a step's `entry`, `exit` and `share`.

## What's only tested
- That an empty block is skipped at all, and in one step. A walk that ignored it would meet every claim. The steps are compared with a slow model that merges a plain walk's.
- That `walk_skipping` and `steps_skipping` skip the same runs.
- That `empty_block` is only asked about cells that the policy reports, and none past the one at which the walk stops.
- That a failure of `empty_block` or `weight` is passed on.
- That each face's name goes with its `axis` and `outward`, and that the cell sizes are 1 if you leave them out.
- A Fraction's lowest terms, on which `==` relies, its text, and its conversions to and from floats.

The plain walks are also compared with a slow model of the geometry, on every small ray between half cells and on generated ones with large fractions.
