import gridray { Block, Corners, Fraction, Ray, Step }
import random
import ./helpers {
  Near, NearEdges, Scene, chunk, chunk_without, describe_runs, describe_walk, each_small_scene,
  each_small_scene_with_edges, near_scene, near_scene_with_edges, ray, Unloaded, block_holding, far,
}

fn joined<n>(beam: Ray<n>, corners: Corners, empty_block: fn([Int; n]) -> Block<n>?) -> List<Text> {
  describe_walk(beam, corners, empty_block, join_runs: true)
}

test "the runs through neighboring chunks are joined, but only if I ask" {
  (beam, corners) = (ray([1, 1], [33, 1], divided_by: 2), each(Corners.all))
  expect joined(beam, corners, cell => chunk(cell)) == ["run [0, 0] inside 0 +1"]
  expect describe_runs(beam.steps_skipping(corners, cell => chunk(cell))) == [
    "run [0, 0] inside 0 +7/32",
    "run [4, 0] low_x 7/32 +1/4",
    "run [8, 0] low_x 15/32 +1/4",
    "run [12, 0] low_x 23/32 +1/4",
    "run [16, 0] low_x 31/32 +1/32",
  ]
}

test "a chunk that isn't empty parts two runs, and I can stop in it" {
  (beam, corners) = (ray([1, 1], [33, 1], divided_by: 2), each(Corners.all))
  all = joined(beam, corners, cell => chunk_without([[8, 0]], cell))
  expect all == [
    "run [0, 0] inside 0 +15/32",
    "[8, 0] low_x 15/32 +1/16",
    "[9, 0] low_x 17/32 +1/16",
    "[10, 0] low_x 19/32 +1/16",
    "[11, 0] low_x 21/32 +1/16",
    "run [12, 0] low_x 23/32 +9/32",
  ]

  var seen = List<Step<2>>()
  hit = beam.walk_skipping(
    corners,
    cell => chunk_without([[8, 0]], cell),
    step => {
      seen.push(step)
      if step.cell == [9, 0] { :stop } else { :go_on }
    },
    join_runs: true,
  )

  expect describe_runs(seen) == all[..3]
  expect hit.map(step => describe_runs([step])[0]) == all[2]
}

test "a run goes through the corners between chunks" {
  expect joined(ray([1, 1], [21, 21], divided_by: 2), each(Corners.all), cell => chunk(cell))
    == ["run [0, 0] inside 0 +1"]
}

test "a run goes along the boundary between chunks" {
  (beam, corners) = (ray([1, 8], [21, 8], divided_by: 2), each(Corners.all))
  grazed: List<Text> = if corners is :all_touched { ["[0, 3] inside 0 +0"] } else { [] }
  expect joined(beam, corners, cell => chunk(cell)) == grazed + ["run [0, 4] inside 0 +1"]
}

test "a grazed cell that may be occupied ends a run, if the policy reports it" {
  beam = ray([1, 1], [21, 21], divided_by: 2)
  (whole, first, second) =
    ("run [0, 0] inside 0 +1", "run [0, 0] inside 0 +7/20", "run [4, 4] low_y 7/20 +13/20")
  (across_x, across_y) = ("[4, 3] low_x 7/20 +0", "[3, 4] low_y 7/20 +0")

  expect joined(beam, :diagonal, cell => chunk_without([[4, 3]], cell)) == [whole]
  expect joined(beam, :staircase, cell => chunk_without([[4, 3]], cell))
    == [first, across_x, second]
  expect joined(beam, :all_touched, cell => chunk_without([[4, 3]], cell))
    == [first, across_x, across_y, second]

  expect joined(beam, :staircase, cell => chunk_without([[3, 4]], cell)) == [whole]
  expect joined(beam, :all_touched, cell => chunk_without([[3, 4]], cell))
    == [first, across_y, second]
}

test "cells come one at a time along a boundary whose other side isn't empty" {
  expect joined(
    ray([1, 8], [19, 8], divided_by: 2),
    :all_touched,
    cell => chunk_without([[8, 3]], cell),
  )
    == [
      "[0, 3] inside 0 +0",
      "run [0, 4] inside 0 +5/6",
      "[8, 3] low_x 5/6 +0",
      "[8, 4] low_x 5/6 +1/9",
      "[9, 3] low_x 17/18 +0",
      "[9, 4] low_x 17/18 +1/18",
    ]
}

test "a run goes backward through blocks that overlap and aren't aligned" {
  blocks = [
    Block { low: [0, 0], high: [5, 0] },
    Block { low: [3, -2], high: [9, 2] },
    Block { low: [10, 0], high: [10, 0] },
  ]

  beam = ray([25, 1], [1, 1], divided_by: 2)
  expect joined(beam, each(Corners.all), cell => block_holding(blocks, cell))
    == ["[12, 0] inside 0 +1/24", "[11, 0] high_x 1/24 +1/12", "run [10, 0] high_x 1/8 +7/8"]
}

test "a joined run is cut off at the edges" {
  beam = ray([-20, 1], [60, 1], divided_by: 2).with_edges([0, 0], [9, 9])
  expect joined(beam, each(Corners.all), cell => chunk(cell)) == ["run [0, 0] low_x 1/4 +1/4"]
}

test "a joined run asks for no block past the edges" {
  beam = ray([1, 1], [2 * far + 1, 1], divided_by: 2).with_edges([0, 0], [999, 15])
  var asked = 0
  steps = beam.steps_skipping(:all_touched, cell => {
    asked += 1
    Block.around(cell, [16, 16])
  }, join_runs: true)

  expect describe_runs(steps) == ["run [0, 0] inside 0 +1999/2000000000000000"] and asked == 63
}

test "a joined run takes no time for each cell" {
  beam = ray([1, 1, 1], [2 * far, 7, 1], divided_by: 2)
  expect joined(beam, each(Corners.all), cell => Block.around(cell, [far / 1000; 3]))
    == ["run [0, 0, 0] inside 0 +1"]
}

test "a joined run takes no time for each cell, even through corners or along an edge" {
  (end, size, corners) = (2 * far + 1, [far / 1000; 3], each(Corners.all))
  expect joined(ray([1; 3], [end; 3], divided_by: 2), corners, cell => Block.around(cell, size))
    == ["run [0, 0, 0] inside 0 +1"]

  steps =
    joined(ray([1, 0, 0], [end, 0, 0], divided_by: 2), corners, cell => Block.around(cell, size))
  expect steps.last() == "run [0, 0, 0] inside 0 +1"
  expect steps.size == if corners is :all_touched { 4 } else { 1 }
}

fn loaded_chunk(cell: [Int; 2]) -> Block<2>? {
  if cell[0] >= 8 { fail Unloaded { x: cell[0] } }
  chunk(cell)
}

test "a walk and a list fail if my function for blocks does in the middle of a run" {
  (beam, corners) = (ray([1, 1], [33, 1], divided_by: 2), each(Corners.all))
  expect beam.walk_skipping(corners, loaded_chunk, _ => :go_on, join_runs: true) fails Unloaded {
    x: 8,
  }

  expect beam.steps_skipping(corners, loaded_chunk, join_runs: true) fails Unloaded { x: 8 }
}

test "a failure at a grazed cell is passed on, unless the policy leaves that cell out" {
  beam = ray([1, 1], [16, 16], divided_by: 2).with_edges([0, 0], [8, 7])
  expect joined(beam, :staircase, cell => loaded_chunk(cell) catch _ { panic("it's not reported") })
    == ["run [0, 0] inside 0 +1"]
  expect beam.steps_skipping(:all_touched, loaded_chunk, join_runs: true) fails Unloaded { x: 8 }
}

test "the cell that ends a run isn't asked about again" {
  var asked = List<[Int; 2]>()
  _ = ray([1, 1], [19, 1], divided_by: 2).steps_skipping(each(Corners.all), cell => {
    asked.push(cell)
    chunk_without([[8, 0]], cell)
  }, join_runs: true)

  expect asked == [[0, 0], [4, 0], [8, 0], [9, 0]]
}

test "a walk that stops at its first run has asked past that block only if it joins" {
  join_runs = each(false, true)
  var asked = List<[Int; 2]>()
  hit = ray([1, 1], [19, 1], divided_by: 2).walk_skipping(
    :all_touched,
    cell => {
      asked.push(cell)
      chunk_without([[8, 0]], cell)
    },
    _ => :stop,
    join_runs,
  )

  run = describe_runs([hit else panic("it stops")])[0]
  if join_runs {
    expect run == "run [0, 0] inside 0 +5/6" and asked == [[0, 0], [4, 0], [8, 0]]
  } else {
    expect run == "run [0, 0] inside 0 +7/18" and asked == [[0, 0]]
  }
}

// A slow model of joining, which merges a plain walk's steps. It knows only which cells are empty,
// and nothing of blocks.
fn joined_by_model<n>(
  scene: Scene<n>,
  corners: Corners,
  is_empty: fn([Int; n]) -> Bool,
) -> List<Text> {
  course = scene.course(corners)
  var merged = List<Merged<n>>()
  for step in scene.ray().steps(corners) {
    is_grazed = not course.has((step.cell, step.entry()))
    is_clear = is_empty(step.cell)
      and (is_grazed or cells_across(scene, corners, step.cell).all(cell => is_empty(cell)))

    if is_clear and merged.last()?.is_run == true {
      edit run = merged[merged.size - 1]
      run.share = run.share.add(step.share())
    } else {
      merged.push(Merged { first: step, share: step.share(), is_run: is_clear and not is_grazed })
    }
  }

  merged.map(Merged { first, share, is_run } => {
    start = "{first.cell} {first.face?.name else "inside"} {first.entry()}"
    "{if is_run { "run " } else { "" }}{start} +{share}"
  })
}

data Merged<n> { first: Step<n>, share: Fraction, is_run: Bool }

// The grid's cells that the policy reports along with this one, since the ray lies on their walls.
fn cells_across<n>(scene: Scene<n>, corners: Corners, cell: [Int; n]) -> List<[Int; n]> {
  if corners is not :all_touched { return [] }

  var found: List<[Int; n]> = [cell]
  for axis in 0..n {
    if not scene.lies_on(axis, cell[axis]) { continue }
    for other in copy found {
      var below = other
      below[axis] -= 1
      found.push(below)
    }
  }

  found[1..].filter(other => scene.has(other))
}

// Blocks around most of the cells that the ray touches. They overlap, and aren't aligned.
fn scattered_blocks<n>(scene: Scene<n>, edit rng: random.Rng) -> List<Block<n>> {
  reach = 1 + rng.below(3)
  var blocks = List<Block<n>>()
  for step in scene.ray().steps(:all_touched) {
    if rng.below(reach + 2) > 1 { continue }
    var block = Block { low: step.cell, high: step.cell }
    for axis in 0..n {
      block.low[axis] -= rng.below(reach)
      block.high[axis] += rng.below(reach)
    }

    blocks.push(block)
  }

  blocks
}

fn expect_runs_joined<n>(scene: Scene<n>, edit rng: random.Rng) {
  (beam, blocks) = (scene.ray(), scattered_blocks(scene, edit rng))
  for corners in Corners.all {
    expect joined(beam, corners, cell => block_holding(blocks, cell))
      == joined_by_model(scene, corners, cell => blocks.any(block => block.has(cell)))
    expect_no_question_past_a_run(beam, corners, blocks)
  }
}

// Stops at each step in turn. By then the walk has only asked about cells that the policy reports,
// and that are entered by the end of that step. A run ends when the next step begins, which is
// after its exit if it's along a high side.
fn expect_no_question_past_a_run<n>(beam: Ray<n>, corners: Corners, blocks: [Block<n>]) {
  plain = beam.steps(corners)
  steps = beam.steps_skipping(corners, cell => block_holding(blocks, cell), join_runs: true)

  for index, last in steps {
    end = if last.is_skipped {
      steps.get(index + 1)?.entry() else Fraction(1)
    } else {
      last.entry()
    }

    hit = beam.walk_skipping(
      corners,
      cell => {
        expect plain.any(step => step.cell == cell and not end.is_less(step.entry()))
        block_holding(blocks, cell)
      },
      step => if step.cell == last.cell { :stop } else { :go_on },
      join_runs: true,
    )

    expect hit.map(step => describe_runs([step])) == describe_runs([last])
  }
}

test "joined runs match the model on flat rays between half cells" {
  var rng = random.new(1)
  each_small_scene<2>([-8, -3, 0, 1, 4, 8], scene => expect_runs_joined(scene, edit rng))
  each_small_scene_with_edges<2>([-6, -2, 0, 1, 4, 7], scene => expect_runs_joined(scene, edit rng))
}

test "joined runs match the model on solid rays between half cells" {
  var rng = random.new(2)
  each_small_scene<3>([-4, 0, 1, 4], scene => expect_runs_joined(scene, edit rng))
}

test "joined runs match the model within edges, on solid rays between half cells" {
  var rng = random.new(3)
  each_small_scene_with_edges<3>([-2, 0, 4], scene => expect_runs_joined(scene, edit rng))
}

test "joined runs match the model on rays with any fractions" (
  flat: [NearEdges; 2],
  solid: [NearEdges; 3],
  endless: [Near; 3],
  seed: u64,
) {
  var rng = random.new(seed)
  expect_runs_joined(near_scene_with_edges(flat), edit rng)
  expect_runs_joined(near_scene_with_edges(solid), edit rng)
  expect_runs_joined(near_scene(endless), edit rng)
}

test "joined runs match the model along a high side, on rays with any fractions" (
  flat: [NearEdges; 2],
  solid: [NearEdges; 3],
  seed: u64,
) {
  var rng = random.new(seed)
  expect_runs_joined(near_scene_with_edges(flat).onto_high_side(rng.below(2)), edit rng)
  on_side = near_scene_with_edges(solid).onto_high_side(rng.below(3))
  expect_runs_joined(on_side, edit rng)
  expect_runs_joined(on_side.onto_high_side(rng.below(3)), edit rng)
}
