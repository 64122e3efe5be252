// Compares joined runs with a slow model, on many rays.
import gridray { Block, Corners, Fraction, Ray }
import random
import ./generators/blocks { scattered_blocks }
import ./generators/scenes {
  Near, NearEdges, Scene, each_small_scene, each_small_scene_with_edges, near_scene,
  near_scene_with_edges,
}
import ./helpers { block_holding, describe_runs, describe_walk }
import ./models/joining { joined_by_model }

fn expect_runs_joined<n>(scene: Scene<n>, edit rng: random.Rng) {
  (beam, blocks) = (scene.ray(), scattered_blocks(scene, edit rng))
  for corners in Corners.all {
    expect describe_walk(beam, corners, cell => block_holding(blocks, cell), join_runs: true)
      == joined_by_model(scene, corners, cell => blocks.any(block => block.has(cell)))
    expect_no_question_past_a_run(beam, corners, blocks)
  }
}

// Stops at each step in turn. By then the walk has only asked about cells that the policy reports,
// and that are entered by the end of that step. A run ends when the next step begins, which is
// after its exit if it's along a high side.
fn expect_no_question_past_a_run<n>(beam: Ray<n>, corners: Corners, blocks: [Block<n>]) {
  plain = beam.steps(corners)
  steps = beam.steps_skipping(corners, cell => block_holding(blocks, cell), join_runs: true)

  for index, last in steps {
    end = if last.is_skipped {
      steps.get(index + 1)?.entry() else Fraction(1)
    } else {
      last.entry()
    }

    hit = beam.walk_skipping(
      corners,
      cell => {
        expect plain.any(step => step.cell == cell and not end.is_less(step.entry()))
        block_holding(blocks, cell)
      },
      step => if step.cell == last.cell { :stop } else { :go_on },
      join_runs: true,
    )

    expect hit.map(step => describe_runs([step])) == describe_runs([last])
  }
}

test "joined runs match the model on flat rays between half cells" {
  var rng = random.new(1)
  each_small_scene<2>([-8, -3, 0, 1, 4, 8], scene => expect_runs_joined(scene, edit rng))
  each_small_scene_with_edges<2>([-6, -2, 0, 1, 4, 7], scene => expect_runs_joined(scene, edit rng))
}

test "joined runs match the model on solid rays between half cells" {
  var rng = random.new(2)
  each_small_scene<3>([-4, 0, 1, 4], scene => expect_runs_joined(scene, edit rng))
}

test "joined runs match the model within edges, on solid rays between half cells" {
  var rng = random.new(3)
  each_small_scene_with_edges<3>([-2, 0, 4], scene => expect_runs_joined(scene, edit rng))
}

test "joined runs match the model on rays with any fractions" (
  flat: [NearEdges; 2],
  solid: [NearEdges; 3],
  endless: [Near; 3],
  seed: u64,
) {
  var rng = random.new(seed)
  expect_runs_joined(near_scene_with_edges(flat), edit rng)
  expect_runs_joined(near_scene_with_edges(solid), edit rng)
  expect_runs_joined(near_scene(endless), edit rng)
}

test "joined runs match the model along a high side, on rays with any fractions" (
  flat: [NearEdges; 2],
  solid: [NearEdges; 3],
  seed: u64,
) {
  var rng = random.new(seed)
  expect_runs_joined(near_scene_with_edges(flat).onto_high_side(rng.below(2)), edit rng)
  on_side = near_scene_with_edges(solid).onto_high_side(rng.below(3))
  expect_runs_joined(on_side, edit rng)
  expect_runs_joined(on_side.onto_high_side(rng.below(3)), edit rng)
}
