// Examples of joined runs. joining_generated.tests compares them with a slow model.
import gridray { Block, Corners, Ray, Step }
import ./helpers {
  Unloaded, block_holding, chunk, chunk_without, describe_runs, describe_walk, far, ray,
}

fn joined<n>(beam: Ray<n>, corners: Corners, empty_block: fn([Int; n]) -> Block<n>?) -> List<Text> {
  describe_walk(beam, corners, empty_block, join_runs: true)
}

test "the runs through neighboring chunks are joined, but only if I ask" {
  (beam, corners) = (ray([1, 1], [33, 1], divided_by: 2), each(Corners.all))
  expect joined(beam, corners, cell => chunk(cell)) == ["run [0, 0] inside 0 +1"]
  expect describe_runs(beam.steps_skipping(corners, cell => chunk(cell))) == [
    "run [0, 0] inside 0 +7/32",
    "run [4, 0] low_x 7/32 +1/4",
    "run [8, 0] low_x 15/32 +1/4",
    "run [12, 0] low_x 23/32 +1/4",
    "run [16, 0] low_x 31/32 +1/32",
  ]
}

test "a chunk that isn't empty parts two runs, and I can stop in it" {
  (beam, corners) = (ray([1, 1], [33, 1], divided_by: 2), each(Corners.all))
  all = joined(beam, corners, cell => chunk_without([[8, 0]], cell))
  expect all == [
    "run [0, 0] inside 0 +15/32",
    "[8, 0] low_x 15/32 +1/16",
    "[9, 0] low_x 17/32 +1/16",
    "[10, 0] low_x 19/32 +1/16",
    "[11, 0] low_x 21/32 +1/16",
    "run [12, 0] low_x 23/32 +9/32",
  ]

  var seen = List<Step<2>>()
  hit = beam.walk_skipping(
    corners,
    cell => chunk_without([[8, 0]], cell),
    step => {
      seen.push(step)
      if step.cell == [9, 0] { :stop } else { :go_on }
    },
    join_runs: true,
  )

  expect describe_runs(seen) == all[..3]
  expect hit.map(step => describe_runs([step])[0]) == all[2]
}

test "a run goes through the corners between chunks" {
  expect joined(ray([1, 1], [21, 21], divided_by: 2), each(Corners.all), cell => chunk(cell))
    == ["run [0, 0] inside 0 +1"]
}

test "a run goes along the boundary between chunks" {
  (beam, corners) = (ray([1, 8], [21, 8], divided_by: 2), each(Corners.all))
  grazed: List<Text> = if corners is :all_touched { ["[0, 3] inside 0 +0"] } else { [] }
  expect joined(beam, corners, cell => chunk(cell)) == grazed + ["run [0, 4] inside 0 +1"]
}

test "a grazed cell that may be occupied ends a run, if the policy reports it" {
  beam = ray([1, 1], [21, 21], divided_by: 2)
  (whole, first, second) =
    ("run [0, 0] inside 0 +1", "run [0, 0] inside 0 +7/20", "run [4, 4] low_y 7/20 +13/20")
  (across_x, across_y) = ("[4, 3] low_x 7/20 +0", "[3, 4] low_y 7/20 +0")

  expect joined(beam, :diagonal, cell => chunk_without([[4, 3]], cell)) == [whole]
  expect joined(beam, :staircase, cell => chunk_without([[4, 3]], cell))
    == [first, across_x, second]
  expect joined(beam, :all_touched, cell => chunk_without([[4, 3]], cell))
    == [first, across_x, across_y, second]

  expect joined(beam, :staircase, cell => chunk_without([[3, 4]], cell)) == [whole]
  expect joined(beam, :all_touched, cell => chunk_without([[3, 4]], cell))
    == [first, across_y, second]
}

test "cells come one at a time along a boundary whose other side isn't empty" {
  expect joined(
    ray([1, 8], [19, 8], divided_by: 2),
    :all_touched,
    cell => chunk_without([[8, 3]], cell),
  )
    == [
      "[0, 3] inside 0 +0",
      "run [0, 4] inside 0 +5/6",
      "[8, 3] low_x 5/6 +0",
      "[8, 4] low_x 5/6 +1/9",
      "[9, 3] low_x 17/18 +0",
      "[9, 4] low_x 17/18 +1/18",
    ]
}

test "a run goes backward through blocks that overlap and aren't aligned" {
  blocks = [
    Block { low: [0, 0], high: [5, 0] },
    Block { low: [3, -2], high: [9, 2] },
    Block { low: [10, 0], high: [10, 0] },
  ]

  beam = ray([25, 1], [1, 1], divided_by: 2)
  expect joined(beam, each(Corners.all), cell => block_holding(blocks, cell))
    == ["[12, 0] inside 0 +1/24", "[11, 0] high_x 1/24 +1/12", "run [10, 0] high_x 1/8 +7/8"]
}

test "a joined run is cut off at the edges" {
  beam = ray([-20, 1], [60, 1], divided_by: 2).with_edges([0, 0], [9, 9])
  expect joined(beam, each(Corners.all), cell => chunk(cell)) == ["run [0, 0] low_x 1/4 +1/4"]
}

test "a joined run asks for no block past the edges" {
  beam = ray([1, 1], [2 * far + 1, 1], divided_by: 2).with_edges([0, 0], [999, 15])
  var asked = 0
  steps = beam.steps_skipping(:all_touched, cell => {
    asked += 1
    Block.around(cell, [16, 16])
  }, join_runs: true)

  expect describe_runs(steps) == ["run [0, 0] inside 0 +1999/2000000000000000"] and asked == 63
}

test "a joined run takes no time for each cell" {
  beam = ray([1, 1, 1], [2 * far, 7, 1], divided_by: 2)
  expect joined(beam, each(Corners.all), cell => Block.around(cell, [far / 1000; 3]))
    == ["run [0, 0, 0] inside 0 +1"]
}

test "a joined run takes no time for each cell, even through corners or along an edge" {
  (end, size, corners) = (2 * far + 1, [far / 1000; 3], each(Corners.all))
  expect joined(ray([1; 3], [end; 3], divided_by: 2), corners, cell => Block.around(cell, size))
    == ["run [0, 0, 0] inside 0 +1"]

  steps =
    joined(ray([1, 0, 0], [end, 0, 0], divided_by: 2), corners, cell => Block.around(cell, size))
  expect steps.last() == "run [0, 0, 0] inside 0 +1"
  expect steps.size == if corners is :all_touched { 4 } else { 1 }
}

fn loaded_chunk(cell: [Int; 2]) -> Block<2>? {
  if cell[0] >= 8 { fail Unloaded { x: cell[0] } }
  chunk(cell)
}

test "a walk and a list fail if my function for blocks does in the middle of a run" {
  (beam, corners) = (ray([1, 1], [33, 1], divided_by: 2), each(Corners.all))
  expect beam.walk_skipping(corners, loaded_chunk, _ => :go_on, join_runs: true) fails Unloaded {
    x: 8,
  }

  expect beam.steps_skipping(corners, loaded_chunk, join_runs: true) fails Unloaded { x: 8 }
}

test "a failure at a grazed cell is passed on, unless the policy leaves that cell out" {
  beam = ray([1, 1], [16, 16], divided_by: 2).with_edges([0, 0], [8, 7])
  expect joined(beam, :staircase, cell => loaded_chunk(cell) catch _ { panic("it's not reported") })
    == ["run [0, 0] inside 0 +1"]
  expect beam.steps_skipping(:all_touched, loaded_chunk, join_runs: true) fails Unloaded { x: 8 }
}

test "the cell that ends a run isn't asked about again" {
  var asked = List<[Int; 2]>()
  _ = ray([1, 1], [19, 1], divided_by: 2).steps_skipping(each(Corners.all), cell => {
    asked.push(cell)
    chunk_without([[8, 0]], cell)
  }, join_runs: true)

  expect asked == [[0, 0], [4, 0], [8, 0], [9, 0]]
}

test "a walk that stops at its first run has asked past that block only if it joins" {
  join_runs = each(false, true)
  var asked = List<[Int; 2]>()
  hit = ray([1, 1], [19, 1], divided_by: 2).walk_skipping(
    :all_touched,
    cell => {
      asked.push(cell)
      chunk_without([[8, 0]], cell)
    },
    _ => :stop,
    join_runs,
  )

  run = describe_runs([hit else panic("it stops")])[0]
  if join_runs {
    expect run == "run [0, 0] inside 0 +5/6" and asked == [[0, 0], [4, 0], [8, 0]]
  } else {
    expect run == "run [0, 0] inside 0 +7/18" and asked == [[0, 0]]
  }
}
