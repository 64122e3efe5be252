// The package's rules, in terms of the caller's own fractions. This file is only here for its
// proofs, and the package's users can't import it.
import ./geometry { Scene }
import ./gridray { Block, Corners, Ray, Step }
import ./timetable { held_in_scene }

// The list stands for whatever blocks a caller declares empty.
fn skipping_walk<n>(scene: Scene<n>, corners: Corners, blocks: [Block<n>]) -> List<Step<n>> {
  // The ray is in each step's cell at its entry time, and still there at its exit time.
  claim if succeeds {
    every step in result { is_in_its_cell(scene, step) }
  }

  ray = Ray(scene.from, scene.to, scene.cell_size)
  steps = ray.steps_skipping(corners, cell => blocks.first_where(block => block.has(cell)))
  prove every step in steps { is_in_its_cell(scene, step) } by {
    held_in_scene(ray.timetable, scene, step.cell, step.entry_tick.value())
    if not step.is_skipped {
      held_in_scene(ray.timetable, scene, step.cell, step.exit_tick.value())
    }
  }

  steps
}

spec fn is_in_its_cell<n>(scene: Scene<n>, step: Step<n>) -> Bool {
  scene.holds(step.cell, step.entry_tick.value(), step.duration.value())
    and (step.is_skipped or scene.holds(step.cell, step.exit_tick.value(), step.duration.value()))
}

// A generic function is proved for the sizes that it's called with.
pub fn in_two_and_three_dimensions(
  flat: Scene<2>,
  flat_blocks: [Block<2>],
  solid: Scene<3>,
  solid_blocks: [Block<3>],
  corners: Corners,
) {
  _ = skipping_walk(flat, corners, flat_blocks)
  _ = Ray(flat.from, flat.to).steps(corners)
  _ = Ray(solid.from, solid.to).steps(corners)
  _ = skipping_walk(solid, corners, solid_blocks)
}
