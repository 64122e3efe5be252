import gridray { Block, Corners, Face, Fraction, Ray, Step }
import random
import ./helpers {
  Near, NearEdges, each_small_scene_with_edges, near_scene_with_edges, Scene, cells, describe,
  each_small_scene, expect_shares_fill_the_grid, near_scene, ray, Unloaded, block_holding, far,
  skipping_steps,
}

// Each policy, without joining and with it.
fn ways_to_skip() -> List<(Corners, Bool)> {
  Corners.all.map(corners => (corners, false)) + Corners.all.map(corners => (corners, true))
}

test "the lists of steps are those that the walks give" (axes: [Near; 3], corners: Corners) {
  beam = near_scene(axes).ray()
  expect describe(beam.steps(corners)) == describe(skipping_steps(beam, corners, _ => none))
  expect describe(beam.steps_skipping(corners, cell => Block.around(cell, [2, 3, 4])))
    == describe(skipping_steps(beam, corners, cell => Block.around(cell, [2, 3, 4])))
}

expect Block.around([-1, 17], [16, 4]) == Block { low: [-16, 16], high: [-1, 19] }

expect Block.around([Int.min_value(), Int.max_value()], [3, 3]) == Block {
  low: [Int.min_value(), Int.max_value() - 1],
  high: [Int.min_value() + 1, Int.max_value()],
}

test "a run through an empty block is one step, with the whole run's share" {
  steps = skipping_steps(ray([1, 1], [13, 3], divided_by: 2), :diagonal, _ => Block {
    low: [1, 0],
    high: [4, 9],
  })

  expect describe(steps) == [
    "[0, 0] inside 0 +1/12",
    "[1, 0] low_x 1/12 +2/3",
    "[5, 1] low_x 3/4 +1/6",
    "[6, 1] low_x 11/12 +1/12",
  ]

  expect steps.map(step => step.is_skipped) == [false, true, false, false]
}

test "cells that are grazed at a block's corner are still reported" {
  steps = skipping_steps(ray([1, 1], [9, 9], divided_by: 2), :all_touched, _ => Block {
    low: [0, 0],
    high: [3, 3],
  })

  expect cells(steps) == [[0, 0], [4, 3], [3, 4], [4, 4]]
}

test "a ray along the side of an empty block still hits what's across the boundary" {
  sky = Block { low: [0, 0], high: [99, 99] }
  hit = ray([1, 0], [99, 0], divided_by: 2).walk_skipping(
    :all_touched,
    _ => sky,
    step => {
      if step.cell == [7, -1] { :stop } else { :go_on }
    },
  )

  expect hit?.cell == [7, -1]
}

test "a ray along the edge between four empty blocks skips them all" {
  beam = ray([1, 0, 0], [(1 << 61) + 1, 0, 0], divided_by: 2)
  steps = skipping_steps(beam, :all_touched, cell => Block.around(cell, [1 << 59; 3]))
  expect steps.count(step => step.is_skipped) == 3 and steps.size == 12
}

test "one step can cross the whole range of cells" {
  (low, high) = (Int.min_value(), Int.max_value())
  beam = ray([low + 1, high, 0], [high, low + 1, 7])
  steps = skipping_steps(beam, :diagonal, _ => Block { low: [low; 3], high: [high; 3] })
  expect steps.map(step => step.share()) == [Fraction(1)]

  steps_to_wall = skipping_steps(beam, :diagonal, _ => Block { low: [low; 3], high: [high - 2; 3] })
  expect steps_to_wall.last()?.cell == [high - 1, low + 1, 6]
}

test "a walk ends if the function that finds blocks fails" {
  beam = ray([0, 0], [9, 1])
  expect beam.walk_skipping(
    :diagonal,
    cell => fail Unloaded { x: cell[0] },
    _ => :go_on,
  ) fails Unloaded { x: 0 }
}

// The caller may know nothing of the cells that are off the ray or behind the first wall, so a walk
// that asked about one could fail where a plain walk has a hit.
fn expect_no_stray_question<n>(scene: Scene<n>, edit rng: random.Rng) {
  beam = scene.ray()
  for (corners, join_runs) in ways_to_skip() {
    plain = cells(beam.steps(corners))
    for index, wall in plain {
      loaded = plain[..index + 1]
      hit = beam.walk_skipping(
        corners,
        cell => {
          if not loaded.has(cell) { fail Unloaded { x: cell[0] } }
          empty_block_near(cell, wall, edit rng)
        },
        step => if step.cell == wall { :stop } else { :go_on },
        join_runs,
      )

      expect hit?.cell == wall
    }
  }
}

test "a walk only asks for blocks around its own cells, and none past the hit" {
  var rng = random.new(5)
  each_small_scene<2>([-4, -3, 0, 1, 4, 6], scene => expect_no_stray_question(scene, edit rng))
  each_small_scene<3>([-2, 1, 4], scene => expect_no_stray_question(scene, edit rng))
}

// Tries each touched cell in turn as the only occupied one. The blocks are drawn afresh at each
// call, so they overlap, aren't aligned, and sometimes miss the cell that was asked about.
fn expect_same_hits<n>(scene: Scene<n>, edit rng: random.Rng) {
  beam = scene.ray()
  for occupied in cells(beam.steps(:all_touched)) {
    for (corners, join_runs) in ways_to_skip() {
      plain = beam.steps(corners)
      skipping =
        skipping_steps(beam, corners, cell => empty_block_near(cell, occupied, edit rng), join_runs)
      expect describe(skipping.filter(step => step.cell == occupied))
        == describe(plain.filter(step => step.cell == occupied))

      // Skipping adds no step, and leaves no gap in the shares.
      all_plain = describe(plain)
      expect describe(skipping.filter(step => not step.is_skipped)).all(step => all_plain.has(step))
      expect_shares_fill_the_grid(scene, skipping)

      // Even when the answers change, a joined run is never followed by another.
      for index in 1..skipping.size {
        expect not (join_runs and skipping[index - 1].is_skipped and skipping[index].is_skipped)
      }
    }
  }
}

fn empty_block_near<n>(cell: [Int; n], occupied: [Int; n], edit rng: random.Rng) -> Block<n>? {
  block = block_near(cell, edit rng)
  if block.has(occupied) { none } else { block }
}

fn block_near<n>(cell: [Int; n], edit rng: random.Rng) -> Block<n> {
  var block = Block { low: cell, high: cell }
  for axis in 0..n {
    block.low[axis] -= rng.below(4)
    block.high[axis] += if rng.below(20) == 0 { -1 } else { rng.below(4) }
  }

  block
}

test "skipping changes no hit on flat rays between half cells" {
  var rng = random.new(1)
  each_small_scene<2>([-4, -3, 0, 1, 4, 6], scene => expect_same_hits(scene, edit rng))
}

test "skipping changes no hit on solid rays between half cells" {
  var rng = random.new(2)
  each_small_scene<3>([-2, 1, 4], scene => expect_same_hits(scene, edit rng))
}

test "skipping changes no hit on a ray with any fractions" (axes: [Near; 3], seed: u64) {
  var rng = random.new(seed)
  expect_same_hits(near_scene(axes), edit rng)
}

// A slow model of skipping, which merges a plain walk's steps. Gives each step as its cell, its
// face, its entry time and whether it's skipped.
fn merged_steps<n>(
  scene: Scene<n>,
  corners: Corners,
  empty_block: fn([Int; n]) -> Block<n>?,
) -> List<([Int; n], Face?, Fraction, Bool)> {
  course = scene.course(corners)
  var merged = List<([Int; n], Face?, Fraction, Bool)>(), resumes_at = Fraction(0)
  for step in scene.ray().steps(corners) {
    if step.entry().is_less(resumes_at) { continue }
    is_grazed = not course.has((step.cell, step.entry()))
    run_end = if is_grazed { none } else { end_of_run(scene, corners, step, empty_block) }
    merged.push((step.cell, step.face, step.entry(), run_end is not none))
    resumes_at = run_end else resumes_at
  }

  merged
}

// A run lasts until the ray leaves its first cell's block, or the grid. Under :all_touched, a ray
// that lies on a boundary also has to stay beside the block that's across it, unless that's
// outside.
fn end_of_run<n>(
  scene: Scene<n>,
  corners: Corners,
  first: Step<n>,
  empty_block: fn([Int; n]) -> Block<n>?,
) -> Fraction? {
  var offsets: List<[Int; n]> = [[0; n]]
  for axis in 0..n {
    if corners is :all_touched and scene.lies_on(axis, first.cell[axis]) {
      var down = [0; n]
      down[axis] = -1
      offsets += offsets.map(offset => moved(offset, down))
    }
  }

  ahead = scene.course(corners).filter(((_, entry)) => first.entry().is_less(entry))
  var end = ahead.first_where(((cell, _)) => not scene.has(cell))?.1 else Fraction(1)
  for offset in offsets {
    if not scene.has(moved(first.cell, offset)) { continue }
    block = try empty_block(moved(first.cell, offset))
    if not block.has(moved(first.cell, offset)) { return none }
    if ahead.first_where(((cell, _)) => not block.has(moved(cell, offset))) is some((_, entry))
        and entry.is_less(end) {
      end = entry
    }
  }

  end
}

fn moved<n>(cell: [Int; n], offset: [Int; n]) -> [Int; n] {
  var sum = cell
  for axis in 0..n { sum[axis] += offset[axis] }
  sum
}

// The same cell always gets the same block, but its neighbors' blocks overlap it in any way.
fn block_by_seed<n>(cell: [Int; n], seed: u64) -> Block<n>? {
  var mixed = seed
  for index in cell { mixed = mixed *% 1_000_003 +% u64.wrap(index) }
  var rng = random.new(mixed)
  if rng.below(6) == 0 { none } else { block_near(cell, edit rng) }
}

fn expect_whole_runs_skipped<n>(scene: Scene<n>, seed: u64) {
  for corners in Corners.all {
    steps = skipping_steps(scene.ray(), corners, cell => block_by_seed(cell, seed))
    expect steps.map(step => (step.cell, step.face, step.entry(), step.is_skipped))
      == merged_steps(scene, corners, cell => block_by_seed(cell, seed))
  }
}

test "each run through a block is one step, on rays between half cells" {
  var rng = random.new(4)
  each_small_scene<2>([-8, -3, 0, 1, 4, 8], scene => {
    expect_whole_runs_skipped(scene, u64(rng.below(1000)))
  })

  each_small_scene<3>([-4, 0, 1, 4], scene => {
    expect_whole_runs_skipped(scene, u64(rng.below(1000)))
  })
}

test "each run through a block is one step, on rays with any fractions" (
  flat: [Near; 2],
  solid: [Near; 3],
  seed: u64,
) {
  expect_whole_runs_skipped(near_scene(flat), seed)
  expect_whole_runs_skipped(near_scene(solid), seed)
}

// Several cells are occupied here, so it also matters which comes first where they meet at a
// corner.
fn expect_same_first_hit<n>(scene: Scene<n>, edit rng: random.Rng) {
  beam = scene.ray()
  occupied = cells(beam.steps(:all_touched)).filter(_ => rng.below(4) == 0)
  for (corners, join_runs) in ways_to_skip() {
    plain = beam.walk(corners, step => if occupied.has(step.cell) { :stop } else { :go_on })
    var has_stopped = false
    skipping = beam.walk_skipping(
      corners,
      cell => largest_empty_chunk(cell, occupied),
      step => {
        expect not has_stopped
        has_stopped = occupied.has(step.cell)
        if has_stopped { :stop } else { :go_on }
      },
      join_runs,
    )

    expect skipping.map(hit => describe([hit])) == plain.map(hit => describe([hit]))
  }
}

// Answers as an octree would.
fn largest_empty_chunk<n>(cell: [Int; n], occupied: [[Int; n]]) -> Block<n>? {
  for size in [8, 4, 2, 1] {
    chunk = Block.around(cell, [size; n])
    if not occupied.any(other => chunk.has(other)) { return chunk }
  }

  none
}

test "an octree's empty blocks don't change the first hit" {
  var rng = random.new(3)
  each_small_scene<2>([-8, -3, 0, 1, 4, 8], scene => expect_same_first_hit(scene, edit rng))
  each_small_scene<3>([-4, 0, 1, 4], scene => expect_same_first_hit(scene, edit rng))
}

test "a block that reaches past the edges is cut off at them, even along a low side" {
  (corners, y) = (each(Corners.all), each(1, 0))
  grid = Block { low: [0, 0], high: [9, 9] }
  blocks = [Block { low: [-100, -100], high: [3, 100] }, Block { low: [6, -100], high: [100, 100] }]
  beam = ray([-20, y], [60, y], divided_by: 2).with_edges(grid.low, grid.high)
  steps = skipping_steps(beam, corners, cell => {
    expect grid.has(cell)
    block_holding(blocks, cell)
  })

  expect describe(steps) == [
    "[0, 0] low_x 1/4 +1/10",
    "[4, 0] low_x 7/20 +1/40",
    "[5, 0] low_x 3/8 +1/40",
    "[6, 0] low_x 2/5 +1/10",
  ]

  expect steps.map(step => step.is_skipped) == [true, false, false, true]
}

test "a ray along the edge between two low sides crosses a long grid in one step" {
  grid = Block { low: [0; 3], high: [(1 << 60) - 1, 9, 9] }
  beam = ray([-1 << 60, 0, 0], [3 << 60, 0, 0]).with_edges(grid.low, grid.high)
  expect describe(beam.steps_skipping(each(Corners.all), _ => grid)) == ["[0, 0, 0] low_x 1/4 +1/4"]
}

fn expect_skipping_within_edges<n>(scene: Scene<n>, edit rng: random.Rng) {
  expect_no_stray_question(scene, edit rng)
  expect_same_hits(scene, edit rng)
  expect_same_first_hit(scene, edit rng)
  expect_whole_runs_skipped(scene, u64(rng.below(1000)))
}

test "skipping keeps all its rules within edges, on flat rays between half cells" {
  var rng = random.new(6)
  each_small_scene_with_edges<2>([-6, -2, 0, 1, 4, 7], scene => {
    expect_skipping_within_edges(scene, edit rng)
  })
}

test "skipping keeps all its rules within edges, on solid rays between half cells" {
  var rng = random.new(7)
  each_small_scene_with_edges<3>([-2, 0, 4], scene => expect_skipping_within_edges(scene, edit rng))
}

test "skipping keeps all its rules within edges, on rays with any fractions" (
  flat: [NearEdges; 2],
  solid: [NearEdges; 3],
  seed: u64,
) {
  var rng = random.new(seed)
  expect_skipping_within_edges(near_scene_with_edges(flat), edit rng)
  expect_skipping_within_edges(near_scene_with_edges(solid), edit rng)
}

test "skipping keeps all its rules along a high side, on rays with any fractions" (
  flat: [NearEdges; 2],
  solid: [NearEdges; 3],
  seed: u64,
) {
  var rng = random.new(seed)
  expect_skipping_within_edges(near_scene_with_edges(flat).onto_high_side(rng.below(2)), edit rng)
  on_side = near_scene_with_edges(solid).onto_high_side(rng.below(3))
  expect_skipping_within_edges(on_side, edit rng)
  expect_skipping_within_edges(on_side.onto_high_side(rng.below(3)), edit rng)
}

// However long the ray is, it can only graze the cells around the two ends of its run.
fn expect_one_run_at_most<n>(scene: Scene<n>, grid: Block<n>) {
  beam = Scene { ..scene, edges: grid }.ray()
  for (corners, join_runs) in ways_to_skip() {
    var runs = 0, steps = 0
    _ = beam.walk_skipping(
      corners,
      _ => grid,
      step => {
        runs += Int(step.is_skipped)
        steps += 1
        expect runs <= 1 and steps <= 2 << n
        :go_on
      },
      join_runs,
    )
  }
}

test "every ray crosses a huge empty grid in a few steps, even along its sides and edges" {
  halves = [-far, 0, 1, far, 2 * far, 3 * far]
  each_small_scene<2>(halves, scene => {
    expect_one_run_at_most(scene, Block { low: [0; 2], high: [far - 1; 2] })
  })

  each_small_scene<3>(halves, scene => {
    expect_one_run_at_most(scene, Block { low: [0; 3], high: [far - 1; 3] })
  })
}
