// What several files of tests share.
import gridray { Block, Corners, Fraction, Ray, Step }

// No test could go through this many cells one at a time.
pub const far = 1_000_000_000_000_000

// What a caller's function fails with, for a cell that it knows nothing about.
pub data Unloaded { x: Int }

// A point whose coordinates are whole numbers, all divided by the same one.
pub fn point<n>(numerators: [Int; n], divided_by: Int = 1) -> [Fraction; n] {
  var coordinates = [Fraction(0); n]
  for index in 0..n { coordinates[index] = Fraction(numerators[index], divided_by) }

  coordinates
}

// A ray through cells of size 1. `ray([1, 1], [7, 3], divided_by: 2)` is from (1/2, 1/2) to
// (7/2, 3/2).
pub fn ray<n>(from: [Int; n], to: [Int; n], divided_by: Int = 1) -> Ray<n> {
  Ray(point(from, divided_by), point(to, divided_by))
}

pub fn cells<n>(steps: [Step<n>]) -> List<[Int; n]> { steps.map(step => step.cell) }

// Gives each step as its cell, its face, its entry time and its share.
pub fn describe<n>(steps: [Step<n>]) -> List<Text> {
  steps.map(step => "{step.cell} {step.face?.name else "inside"} {step.entry()} +{step.share()}")
}

// Describes the steps, and marks those that are skipped.
pub fn describe_runs<n>(steps: [Step<n>]) -> List<Text> {
  steps.map(step => (if step.is_skipped { "run " } else { "" }) + describe([step])[0])
}

// The steps that a complete walk that skips gives to its `visit`.
pub fn skipping_steps<n>(
  beam: Ray<n>,
  corners: Corners,
  empty_block: fn([Int; n]) -> Block<n>?,
  join_runs: Bool = false,
) -> List<Step<n>> {
  var steps = List<Step<n>>()
  _ = beam.walk_skipping(corners, empty_block, step => {
    steps.push(step)
    :go_on
  }, join_runs)

  steps
}

// Describes those steps, and expects the walk's list to be the same.
pub fn describe_walk<n>(
  beam: Ray<n>,
  corners: Corners,
  empty_block: fn([Int; n]) -> Block<n>?,
  join_runs: Bool,
) -> List<Text> {
  described = describe_runs(skipping_steps(beam, corners, empty_block, join_runs))
  expect describe_runs(beam.steps_skipping(corners, empty_block, join_runs)) == described
  described
}

pub fn chunk(cell: [Int; 2]) -> Block<2> { Block.around(cell, [4, 4]) }

// Declares each chunk empty, unless it holds one of these cells.
pub fn chunk_without(occupied: [[Int; 2]], cell: [Int; 2]) -> Block<2>? {
  if occupied.any(other => chunk(cell).has(other)) { none } else { chunk(cell) }
}

// The first of these blocks that holds the cell.
pub fn block_holding<n>(blocks: [Block<n>], cell: [Int; n]) -> Block<n>? {
  blocks.first_where(block => block.has(cell))
}
