import gridray { Block, Corners, Fraction, Ray, Step }
import ./helpers { describe, ray }

// Describes the steps, and marks those that are skipped.
fn describe_runs<n>(steps: [Step<n>]) -> List<Text> {
  steps.map(step => (if step.is_skipped { "run " } else { "" }) + describe([step])[0])
}

// Describes a complete walk that joins its runs, whose list has to be the same.
fn joined<n>(beam: Ray<n>, corners: Corners, empty_block: fn([Int; n]) -> Block<n>?) -> List<Text> {
  var steps = List<Step<n>>()
  _ = beam.walk_skipping(corners, empty_block, step => {
    steps.push(step)
    :go_on
  }, join_runs: true)

  described = describe_runs(steps)
  expect describe_runs(beam.steps_skipping(corners, empty_block, join_runs: true)) == described
  described
}

fn chunk(cell: [Int; 2]) -> Block<2> { Block.around(cell, [4, 4]) }

// Declares each chunk empty, unless it holds one of these cells.
fn chunk_without(occupied: [[Int; 2]], cell: [Int; 2]) -> Block<2>? {
  if occupied.any(other => chunk(cell).has(other)) { none } else { chunk(cell) }
}

test "the runs through neighboring chunks are joined, but only if I ask" {
  (beam, corners) = (ray([1, 1], [33, 1], 2), each(Corners.all))
  expect joined(beam, corners, cell => chunk(cell)) == ["run [0, 0] inside 0 +1"]
  expect describe_runs(beam.steps_skipping(corners, cell => chunk(cell))) == [
    "run [0, 0] inside 0 +7/32",
    "run [4, 0] low_x 7/32 +1/4",
    "run [8, 0] low_x 15/32 +1/4",
    "run [12, 0] low_x 23/32 +1/4",
    "run [16, 0] low_x 31/32 +1/32",
  ]
}

test "a chunk that isn't empty parts two runs, and I can stop in it" {
  (beam, corners) = (ray([1, 1], [33, 1], 2), each(Corners.all))
  all = joined(beam, corners, cell => chunk_without([[8, 0]], cell))
  expect all == [
    "run [0, 0] inside 0 +15/32",
    "[8, 0] low_x 15/32 +1/16",
    "[9, 0] low_x 17/32 +1/16",
    "[10, 0] low_x 19/32 +1/16",
    "[11, 0] low_x 21/32 +1/16",
    "run [12, 0] low_x 23/32 +9/32",
  ]

  var seen = List<Step<2>>()
  hit = beam.walk_skipping(
    corners,
    cell => chunk_without([[8, 0]], cell),
    step => {
      seen.push(step)
      if step.cell == [9, 0] { :stop } else { :go_on }
    },
    join_runs: true,
  )

  expect describe_runs(seen) == all[..3]
  expect hit.map(step => describe_runs([step])[0]) == all[2]
}

test "a run goes backward through blocks that overlap and aren't aligned" {
  blocks = [
    Block { low: [0, 0], high: [5, 0] },
    Block { low: [3, -2], high: [9, 2] },
    Block { low: [10, 0], high: [10, 0] },
  ]

  beam = ray([25, 1], [1, 1], 2)
  expect joined(beam, each(Corners.all), cell => blocks.first_where(block => block.has(cell)))
    == ["[12, 0] inside 0 +1/24", "[11, 0] high_x 1/24 +1/12", "run [10, 0] high_x 1/8 +7/8"]
}

test "a joined run is cut off at the edges" {
  beam = ray([-20, 1], [60, 1], 2).with_edges([0, 0], [9, 9])
  expect joined(beam, each(Corners.all), cell => chunk(cell)) == ["run [0, 0] low_x 1/4 +1/4"]
}

test "a joined run takes no time for each cell" {
  beam = ray([1, 1, 1], [2_000_000_000_000_000, 7, 1], 2)
  expect joined(beam, each(Corners.all), cell => Block.around(cell, [1_000_000_000_000; 3]))
    == ["run [0, 0, 0] inside 0 +1"]
}

data Unloaded {}

fn loaded_chunk(cell: [Int; 2]) -> Block<2>? {
  if cell[0] >= 8 { fail Unloaded {} }
  chunk(cell)
}

test "a walk and a list fail if my function for blocks does in the middle of a run" {
  (beam, corners) = (ray([1, 1], [33, 1], 2), each(Corners.all))
  expect beam.walk_skipping(corners, loaded_chunk, _ => :go_on, join_runs: true) fails Unloaded {}
  expect beam.steps_skipping(corners, loaded_chunk, join_runs: true) fails Unloaded {}
}

test "the cell that ends a run isn't asked about again" {
  var asked = List<[Int; 2]>()
  _ = ray([1, 1], [19, 1], 2).steps_skipping(each(Corners.all), cell => {
    asked.push(cell)
    chunk_without([[8, 0]], cell)
  }, join_runs: true)

  expect asked == [[0, 0], [4, 0], [8, 0], [9, 0]]
}
