// Tries the rules of skipping on many rays, and compares its steps with a slow model.
import gridray { Block, Corners }
import random
import ./generators/blocks { block_by_seed, empty_block_near, largest_empty_chunk }
import ./generators/scenes {
  Near, NearEdges, Scene, each_small_scene, each_small_scene_with_edges,
  expect_shares_fill_the_grid, near_scene, near_scene_with_edges,
}
import ./helpers { Unloaded, cells, describe, far, skipping_steps }
import ./models/skipping { merged_steps }

// Each policy, without joining and with it.
fn ways_to_skip() -> List<(Corners, Bool)> {
  Corners.all.map(corners => (corners, false)) + Corners.all.map(corners => (corners, true))
}

test "the lists of steps are those that the walks give" (axes: [Near; 3], corners: Corners) {
  beam = near_scene(axes).ray()
  expect describe(beam.steps(corners)) == describe(skipping_steps(beam, corners, _ => none))
  expect describe(beam.steps_skipping(corners, cell => Block.around(cell, [2, 3, 4])))
    == describe(skipping_steps(beam, corners, cell => Block.around(cell, [2, 3, 4])))
}

// The caller may know nothing of the cells that are off the ray or behind the first wall, so a walk
// that asked about one could fail where a plain walk has a hit.
fn expect_no_stray_question<n>(scene: Scene<n>, edit rng: random.Rng) {
  beam = scene.ray()
  for (corners, join_runs) in ways_to_skip() {
    plain = cells(beam.steps(corners))
    for index, wall in plain {
      loaded = plain[..index + 1]
      hit = beam.walk_skipping(
        corners,
        cell => {
          if not loaded.has(cell) { fail Unloaded { x: cell[0] } }
          empty_block_near(cell, wall, edit rng)
        },
        step => if step.cell == wall { :stop } else { :go_on },
        join_runs,
      )

      expect hit?.cell == wall
    }
  }
}

test "a walk only asks for blocks around its own cells, and none past the hit" {
  var rng = random.new(5)
  each_small_scene<2>([-4, -3, 0, 1, 4, 6], scene => expect_no_stray_question(scene, edit rng))
  each_small_scene<3>([-2, 1, 4], scene => expect_no_stray_question(scene, edit rng))
}

// Tries each touched cell in turn as the only occupied one. The blocks are drawn afresh at each
// call, so they overlap, aren't aligned, and sometimes miss the cell that was asked about.
fn expect_same_hits<n>(scene: Scene<n>, edit rng: random.Rng) {
  beam = scene.ray()
  for occupied in cells(beam.steps(:all_touched)) {
    for (corners, join_runs) in ways_to_skip() {
      plain = beam.steps(corners)
      skipping =
        skipping_steps(beam, corners, cell => empty_block_near(cell, occupied, edit rng), join_runs)
      expect describe(skipping.filter(step => step.cell == occupied))
        == describe(plain.filter(step => step.cell == occupied))

      // Skipping adds no step, and leaves no gap in the shares.
      all_plain = describe(plain)
      expect describe(skipping.filter(step => not step.is_skipped)).all(step => all_plain.has(step))
      expect_shares_fill_the_grid(scene, skipping)

      // Even when the answers change, a joined run is never followed by another.
      for index in 1..skipping.size {
        expect not (join_runs and skipping[index - 1].is_skipped and skipping[index].is_skipped)
      }
    }
  }
}

test "skipping changes no hit on flat rays between half cells" {
  var rng = random.new(1)
  each_small_scene<2>([-4, -3, 0, 1, 4, 6], scene => expect_same_hits(scene, edit rng))
}

test "skipping changes no hit on solid rays between half cells" {
  var rng = random.new(2)
  each_small_scene<3>([-2, 1, 4], scene => expect_same_hits(scene, edit rng))
}

test "skipping changes no hit on a ray with any fractions" (axes: [Near; 3], seed: u64) {
  var rng = random.new(seed)
  expect_same_hits(near_scene(axes), edit rng)
}

fn expect_whole_runs_skipped<n>(scene: Scene<n>, seed: u64) {
  for corners in Corners.all {
    steps = skipping_steps(scene.ray(), corners, cell => block_by_seed(cell, seed))
    expect steps.map(step => (step.cell, step.face, step.entry(), step.is_skipped))
      == merged_steps(scene, corners, cell => block_by_seed(cell, seed))
  }
}

test "each run through a block is one step, on rays between half cells" {
  var rng = random.new(4)
  each_small_scene<2>([-8, -3, 0, 1, 4, 8], scene => {
    expect_whole_runs_skipped(scene, u64(rng.below(1000)))
  })

  each_small_scene<3>([-4, 0, 1, 4], scene => {
    expect_whole_runs_skipped(scene, u64(rng.below(1000)))
  })
}

test "each run through a block is one step, on rays with any fractions" (
  flat: [Near; 2],
  solid: [Near; 3],
  seed: u64,
) {
  expect_whole_runs_skipped(near_scene(flat), seed)
  expect_whole_runs_skipped(near_scene(solid), seed)
}

// Several cells are occupied here, so it also matters which comes first where they meet at a
// corner.
fn expect_same_first_hit<n>(scene: Scene<n>, edit rng: random.Rng) {
  beam = scene.ray()
  occupied = cells(beam.steps(:all_touched)).filter(_ => rng.below(4) == 0)
  for (corners, join_runs) in ways_to_skip() {
    plain = beam.walk(corners, step => if occupied.has(step.cell) { :stop } else { :go_on })
    var has_stopped = false
    skipping = beam.walk_skipping(
      corners,
      cell => largest_empty_chunk(cell, occupied),
      step => {
        expect not has_stopped
        has_stopped = occupied.has(step.cell)
        if has_stopped { :stop } else { :go_on }
      },
      join_runs,
    )

    expect skipping.map(hit => describe([hit])) == plain.map(hit => describe([hit]))
  }
}

test "an octree's empty blocks don't change the first hit" {
  var rng = random.new(3)
  each_small_scene<2>([-8, -3, 0, 1, 4, 8], scene => expect_same_first_hit(scene, edit rng))
  each_small_scene<3>([-4, 0, 1, 4], scene => expect_same_first_hit(scene, edit rng))
}

fn expect_skipping_within_edges<n>(scene: Scene<n>, edit rng: random.Rng) {
  expect_no_stray_question(scene, edit rng)
  expect_same_hits(scene, edit rng)
  expect_same_first_hit(scene, edit rng)
  expect_whole_runs_skipped(scene, u64(rng.below(1000)))
}

test "skipping keeps all its rules within edges, on flat rays between half cells" {
  var rng = random.new(6)
  each_small_scene_with_edges<2>([-6, -2, 0, 1, 4, 7], scene => {
    expect_skipping_within_edges(scene, edit rng)
  })
}

test "skipping keeps all its rules within edges, on solid rays between half cells" {
  var rng = random.new(7)
  each_small_scene_with_edges<3>([-2, 0, 4], scene => expect_skipping_within_edges(scene, edit rng))
}

test "skipping keeps all its rules within edges, on rays with any fractions" (
  flat: [NearEdges; 2],
  solid: [NearEdges; 3],
  seed: u64,
) {
  var rng = random.new(seed)
  expect_skipping_within_edges(near_scene_with_edges(flat), edit rng)
  expect_skipping_within_edges(near_scene_with_edges(solid), edit rng)
}

test "skipping keeps all its rules along a high side, on rays with any fractions" (
  flat: [NearEdges; 2],
  solid: [NearEdges; 3],
  seed: u64,
) {
  var rng = random.new(seed)
  expect_skipping_within_edges(near_scene_with_edges(flat).onto_high_side(rng.below(2)), edit rng)
  on_side = near_scene_with_edges(solid).onto_high_side(rng.below(3))
  expect_skipping_within_edges(on_side, edit rng)
  expect_skipping_within_edges(on_side.onto_high_side(rng.below(3)), edit rng)
}

// However long the ray is, it can only graze the cells around the two ends of its run.
fn expect_one_run_at_most<n>(scene: Scene<n>, grid: Block<n>) {
  beam = Scene { ..scene, edges: grid }.ray()
  for (corners, join_runs) in ways_to_skip() {
    var runs = 0, steps = 0
    _ = beam.walk_skipping(
      corners,
      _ => grid,
      step => {
        runs += Int(step.is_skipped)
        steps += 1
        expect runs <= 1 and steps <= 2 << n
        :go_on
      },
      join_runs,
    )
  }
}

test "every ray crosses a huge empty grid in a few steps, even along its sides and edges" {
  halves = [-far, 0, 1, far, 2 * far, 3 * far]
  each_small_scene<2>(halves, scene => {
    expect_one_run_at_most(scene, Block { low: [0; 2], high: [far - 1; 2] })
  })

  each_small_scene<3>(halves, scene => {
    expect_one_run_at_most(scene, Block { low: [0; 3], high: [far - 1; 3] })
  })
}
