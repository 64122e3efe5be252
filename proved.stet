// The package's rules, in terms of the caller's own fractions. This file is only here for its
// proofs, and the package's users can't import it.

part proofs/proved

import ./geometry { Scene, is_in_slab, scaled }
import ./gridray { Block, Corners, Fraction, Ray, Step, reports }
import ./timetable { Timetable, held_in_scene, wall_in_scene, touched_in_timetable }

// Each step is entered when the ray first reaches its cell, and the ray is still there at its exit.
fn times_are_exact<n>(scene: Scene<n>, corners: Corners, blocks: [Block<n>]) -> List<Step<n>> {
  claim if succeeds {
    every step in result { is_exact(scene, step) }
  }

  ray = Ray(scene.from, scene.to, scene.cell_size)
  steps = ray.steps_skipping(corners, cell => blocks.first_where(block => block.has(cell)))
  prove every step in steps { is_exact(scene, step) } by {
    true_step_is_exact(ray.timetable, scene, step)
  }

  steps
}

spec fn is_exact<n>(scene: Scene<n>, step: Step<n>) -> Bool {
  (entry, duration) = (step.entry_tick.value(), step.duration.value())
  scene.holds(step.cell, entry, duration)
    and (step.is_skipped or scene.holds(step.cell, step.exit_tick.value(), duration))
    and every time: Fraction {
      if scene.holds(step.cell, time.top.value(), time.bottom.value()) {
        entry * time.bottom.value() <= time.top.value() * duration
      }
    }
}

// Each step's face is the wall that the ray is entering by. If there are several, it's the one on
// the last axis.
fn faces_are_right<n>(scene: Scene<n>, corners: Corners, blocks: [Block<n>]) -> List<Step<n>> {
  claim if succeeds {
    every step in result { has_right_face(scene, step) }
  }

  ray = Ray(scene.from, scene.to, scene.cell_size)
  steps = ray.steps_skipping(corners, cell => blocks.first_where(block => block.has(cell)))
  prove every step in steps { has_right_face(scene, step) } by {
    true_step_has_right_face(ray.timetable, scene, step)
  }

  steps
}

spec fn has_right_face<n>(scene: Scene<n>, step: Step<n>) -> Bool {
  (entry, duration) = (step.entry_tick.value(), step.duration.value())
  (step.face?.axis else -1) < n and every index in 0..n {
    if step.face is some(face) and index <= face.axis {
      index < face.axis or scene.enters_wall(index, face.outward, step.cell[index], entry, duration)
    } else {
      not scene.enters_wall(index, -1, step.cell[index], entry, duration)
        and not scene.enters_wall(index, 1, step.cell[index], entry, duration)
    }
  }
}

// Whatever time one picks, each cell that the ray is in or on at that time is reported.
fn no_touched_cell_is_missed<n>(scene: Scene<n>, cell: [Int; n], time: Fraction) -> List<Step<n>> {
  claim if succeeds and scene.holds(cell, time.top.value(), time.bottom.value()) {
    reports(result, cell)
  }

  ray = Ray(scene.from, scene.to, scene.cell_size)
  proof if scene.holds(cell, time.top.value(), time.bottom.value()) {
    touched_in_timetable(ray.timetable, scene, cell, time.top.value(), time.bottom.value())
  }

  ray.steps(:all_touched)
}

// Each cell that a ray visits is visited by its reverse. The reverse is a ray too, so they have the
// same cells.
fn reversing_keeps_the_cells<n>(scene: Scene<n>) -> (List<Step<n>>, List<Step<n>>) {
  claim if succeeds {
    every step in result.0 { reports(result.1, step.cell) }
  }

  forward = Ray(scene.from, scene.to, scene.cell_size)
  backward = Ray(scene.to, scene.from, scene.cell_size)
  steps = forward.steps(:all_touched)
  prove every step in steps { backward.timetable.touches(step.cell) } by {
    reversed = Scene { ..scene, from: scene.to, to: scene.from }
    (entry, duration) = (step.entry_tick.value(), step.duration.value())
    true_step_is_exact(forward.timetable, scene, step)

    // The reverse is at the same point when it has as long left as the ray has gone.
    touched_in_timetable(backward.timetable, reversed, step.cell, duration - entry, duration)
  }

  (steps, backward.steps(:all_touched))
}

// With and without skipping, the ray enters the same occupied cells at the same times. Any cell
// that's in none of the blocks may be occupied.
fn skipping_keeps_the_hits<n>(
  ray: Ray<n>,
  corners: Corners,
  blocks: [Block<n>],
) -> (List<Step<n>>, List<Step<n>>) {
  claim has_each_hit(result.0, result.1, blocks) and has_each_hit(result.1, result.0, blocks)

  plain = ray.steps(corners)
  skipping = ray.steps_skipping(corners, cell => blocks.first_where(block => block.has(cell)))
  prove every step in plain {
    every other in skipping {
      if other.cell == step.cell { is_same_entry(step, other) }
    }
  } by {
    one_entry_to_a_cell(ray.timetable, step, other)
  }

  (plain, skipping)
}

spec fn has_each_hit<n>(steps: [Step<n>], others: [Step<n>], blocks: [Block<n>]) -> Bool {
  every step in steps {
    if not any block in blocks { block.has(step.cell) } {
      any other in others { other.cell == step.cell and is_same_entry(step, other) }
    }
  }
}

spec fn is_same_entry<n>(a: Step<n>, b: Step<n>) -> Bool {
  a.entry_tick.value() == b.entry_tick.value() and a.duration.value() == b.duration.value()
}

// A generic function is proved for the sizes that it's called with.
pub fn flat_laws(
  scene: Scene<2>,
  corners: Corners,
  blocks: [Block<2>],
  cell: [Int; 2],
  time: Fraction,
) {
  laws(scene, corners, blocks, cell, time)
}

pub fn solid_laws(
  scene: Scene<3>,
  corners: Corners,
  blocks: [Block<3>],
  cell: [Int; 3],
  time: Fraction,
) {
  laws(scene, corners, blocks, cell, time)
}

fn laws<n>(scene: Scene<n>, corners: Corners, blocks: [Block<n>], cell: [Int; n], time: Fraction) {
  _ = times_are_exact(scene, corners, blocks)
  _ = faces_are_right(scene, corners, blocks)
  _ = no_touched_cell_is_missed(scene, cell, time)
  _ = reversing_keeps_the_cells(scene)
  _ = skipping_keeps_the_hits(Ray(scene.from, scene.to, scene.cell_size), corners, blocks)
}
