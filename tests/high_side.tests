// A ray along one of the grid's high sides is outside it, but skips as one along a low side does.
import gridray { Block, Corners, Fraction, Ray, Shares }
import ./helpers { chunk, chunk_without, describe, describe_walk, far, point, ray }

// A ray in a grid of three chunks in a row, whose high side is at y = 4.
fn in_row(from: [Int; 2], to: [Int; 2]) -> Ray<2> { ray(from, to).with_edges([0, 0], [11, 3]) }

test "a ray along a high side has a run of no share for each chunk, or one if they're joined" {
  beam = in_row([-2, 4], [14, 4])
  runs: List<Text> = [
    "run [0, 3] low_x 1/8 +0",
    "run [4, 3] low_x 3/8 +0",
    "run [8, 3] low_x 5/8 +0",
  ]
  expect describe_walk(beam, :all_touched, cell => chunk(cell), join_runs: false) == runs
  expect describe_walk(beam, :all_touched, cell => chunk(cell), join_runs: true) == runs[..1]

  steps = beam.steps_skipping(:all_touched, cell => chunk(cell), each(false, true))
  expect steps.all(step => step.exit() == step.entry())
}

test "under the other policies it has no steps, and asks for no block" {
  (beam, corners) = (in_row([-2, 4], [14, 4]), each(Corners.diagonal, Corners.staircase))
  expect describe_walk(beam, corners, _ => panic("it asked"), each(false, true)).is_empty()
}

test "a chunk that isn't empty parts two runs along a high side, and I can stop in it" {
  (beam, join_runs) = (in_row([14, 4], [-2, 4]), each(false, true))
  expect describe_walk(beam, :all_touched, cell => chunk_without([[4, 0]], cell), join_runs) == [
    "run [11, 3] high_x 1/8 +0",
    "[7, 3] high_x 3/8 +0",
    "[6, 3] high_x 7/16 +0",
    "[5, 3] high_x 1/2 +0",
    "[4, 3] high_x 9/16 +0",
    "run [3, 3] high_x 5/8 +0",
  ]

  hit = beam.walk_skipping(
    :all_touched,
    cell => chunk_without([[5, 3]], cell),
    step => if step.cell == [5, 3] { :stop } else { :go_on },
    join_runs,
  )

  expect hit?.entry() == Fraction(1, 2)
}

test "a run along a high side takes no time for each cell" {
  beam = ray([0, 16], [far, 16]).with_edges([0, 0], [far - 1, 15])
  empty = Block { low: [0, 0], high: [far - 2, 15] }
  join_runs = each(false, true)

  // This comes first so that a walk which doesn't skip fails at once, and not when memory runs out.
  expect beam.walk_skipping(:all_touched, _ => empty, _ => :stop, join_runs)?.is_skipped == true
  expect describe_walk(beam, :all_touched, _ => empty, join_runs)
    == ["run [0, 15] low_x 0 +0", "[{far - 1}, 15] low_x {far - 1}/{far} +0"]
}

test "a ray between two rows of a high side skips only if both are empty" {
  grid = Block { low: [0; 3], high: [7, 3, 7] }
  beam = ray([1, 8, 8], [17, 8, 8], divided_by: 2).with_edges(grid.low, grid.high)
  join_runs = each(false, true)
  expect describe_walk(beam, :all_touched, _ => grid, join_runs)
    == ["[0, 3, 3] inside 0 +0", "run [0, 3, 4] inside 0 +0"]

  steps = describe_walk(beam, :all_touched, _ => Block { ..grid, low: [0, 0, 4] }, join_runs)
  expect steps == describe(beam.steps(:all_touched)) and steps.has("[5, 3, 3] low_x 9/16 +0")
}

test "a ray along a high side skips in a grid that has an origin and cell sizes" {
  beam = Ray(
    point([40, -1], divided_by: 2),
    point([0, -1], divided_by: 2),
    point([4, 1], divided_by: 2),
    point([20, -1], divided_by: 2),
  ).with_edges([-4, -2], [3, -1])
  runs: List<Text> = ["run [3, -1] high_x 1/10 +0", "run [-1, -1] high_x 1/2 +0"]
  expect describe_walk(beam, :all_touched, cell => chunk(cell), join_runs: false) == runs
  expect describe_walk(beam, :all_touched, cell => chunk(cell), join_runs: true) == runs[..1]
}

test "a ray where a high side meets a low one has one run, and no share" {
  grid = Block { low: [0; 3], high: [7, 3, 3] }
  beam = ray([-1, 4, 0], [9, 4, 0]).with_edges(grid.low, grid.high)
  expect describe_walk(beam, :all_touched, _ => grid, each(false, true))
    == ["run [0, 3, 0] low_x 1/10 +0"]
  expect beam.shares() == Shares { before: Fraction(1), inside: Fraction(0), after: Fraction(0) }
}

test "a cell of a high side that's touched at only one point doesn't begin a run" {
  beam = in_row([4, 4], [8, 4])
  expect describe_walk(beam, :all_touched, cell => chunk(cell), join_runs: false)
    == ["[3, 3] inside 0 +0", "run [4, 3] low_x 0 +0", "[8, 3] low_x 1 +0"]
  expect describe_walk(beam, :all_touched, cell => chunk(cell), join_runs: true)
    == ["[3, 3] inside 0 +0", "run [4, 3] low_x 0 +0"]
}

test "a ray of no length has no run on a high side" {
  expect describe_walk(in_row([4, 4], [4, 4]), :all_touched, cell => chunk(cell), each(false, true))
    == ["[3, 3] inside 0 +0", "[4, 3] inside 0 +0"]
}
