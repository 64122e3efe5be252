// The package's rules, in terms of the caller's own fractions. This file is only here for its
// proofs, and the package's users can't import it.

part proofs/proved

import ./geometry { Scene }
import ./gridray { Block, Corners, Fraction, Ray, Step, is_passed, is_sorted, reports }
import ./timetable {
  Timetable, held_in_scene, order_is_strict, slab_in_scene, touched_in_timetable, wall_in_scene,
}
import ./walker { is_declared }
import ./whole

// A ray in a grid that may have edges.
fn ray_in<n>(scene: Scene<n>, edges: Block<n>?) -> Ray<n> {
  claim if succeeds { 2 <= n <= 3 and result.timetable.follows(scene) }
  claim if succeeds {
    if edges is some(given) {
      result.timetable.edges == given
    } else {
      result.timetable.has_no_edges()
    }
  }

  ray = Ray(scene.from, scene.to, scene.cell_size, scene.origin)
  if edges is some(given) { ray.with_edges(given.low, given.high) } else { ray }
}

// Each step is entered when the ray first reaches its cell, and the ray is still there at its exit.
fn times_are_exact<n>(
  scene: Scene<n>,
  edges: Block<n>?,
  corners: Corners,
  empty_block: fn([Int; n]) -> Block<n>?,
  join_runs: Bool,
) -> List<Step<n>> {
  claim if succeeds {
    every step in result { is_exact(scene, step) }
  }

  ray = ray_in(scene, edges)
  steps = ray.steps_skipping(corners, empty_block, join_runs)
  prove every step in steps { is_exact(scene, step) } by {
    true_step_is_exact(ray.timetable, scene, step)
  }

  steps
}

spec fn is_exact<n>(scene: Scene<n>, step: Step<n>) -> Bool {
  (entry, duration) = (step.entry_tick.value(), step.duration.value())
  scene.holds(step.cell, entry, duration)
    and (step.is_skipped or scene.holds(step.cell, step.exit_tick.value(), duration))
    and every time: Fraction {
      if scene.holds(step.cell, time.top.value(), time.bottom.value()) {
        entry * time.bottom.value() <= time.top.value() * duration
      }
    }
}

// Each step's face is the wall that the ray is entering by. If there are several, it's the one on
// the last axis.
fn faces_are_right<n>(
  scene: Scene<n>,
  edges: Block<n>?,
  corners: Corners,
  empty_block: fn([Int; n]) -> Block<n>?,
  join_runs: Bool,
) -> List<Step<n>> {
  claim if succeeds {
    every step in result { has_right_face(scene, step) }
  }

  ray = ray_in(scene, edges)
  steps = ray.steps_skipping(corners, empty_block, join_runs)
  prove every step in steps { has_right_face(scene, step) } by {
    true_step_has_right_face(ray.timetable, scene, step)
  }

  steps
}

spec fn has_right_face<n>(scene: Scene<n>, step: Step<n>) -> Bool {
  (entry, duration) = (step.entry_tick.value(), step.duration.value())
  (step.face?.axis else -1) < n and every index in 0..n {
    if step.face is some(face) and index <= face.axis {
      index < face.axis or scene.enters_wall(index, face.outward, step.cell[index], entry, duration)
    } else {
      not scene.enters_wall(index, -1, step.cell[index], entry, duration)
        and not scene.enters_wall(index, 1, step.cell[index], entry, duration)
    }
  }
}

// Whatever time one picks, each cell of the grid that the ray is in or on at that time is reported.
fn no_touched_cell_is_missed<n>(
  scene: Scene<n>,
  edges: Block<n>?,
  cell: [Int; n],
  time: Fraction,
) -> List<Step<n>> {
  claim if succeeds and scene.holds(cell, time.top.value(), time.bottom.value()) {
    reports(result, cell) == (edges is not some(given) or given.has(cell))
  }

  ray = ray_in(scene, edges)
  proof if scene.holds(cell, time.top.value(), time.bottom.value()) {
    touched_in_timetable(ray.timetable, scene, cell, time.top.value(), time.bottom.value())
  }

  ray.steps(:all_touched)
}

// Under :diagonal, every step has some of the ray's length.
fn diagonal_grazes_nothing<n>(ray: Ray<n>) -> List<Step<n>> {
  require 2 <= n <= 3
  claim every step in result { step.ticks() > 0 }

  steps = ray.steps(:diagonal)
  prove every step in steps { step.ticks() > 0 } by { crossed_cell_has_share(ray.timetable, step) }
  steps
}

// Within one ray, a staircase can't slip between two walls, since each step comes through its face
// from the cell before.
fn staircase_has_no_gap<n>(ray: Ray<n>) -> List<Step<n>> {
  require 2 <= n <= 3
  claim every index in 1..result.size { comes_from(result[index], result[index - 1].cell) }

  steps = ray.steps(:staircase)
  prove every index in 1..steps.size { comes_from(steps[index], steps[index - 1].cell) } by {
    stairs_are_adjacent(ray.timetable, steps, index)
  }

  steps
}

spec fn comes_from<n>(step: Step<n>, cell: [Int; n]) -> Bool {
  step.face is some(face) and face.axis < n and every index in 0..n {
    cell[index] == step.cell[index] + if index == face.axis { face.outward } else { 0 }
  }
}

// A stretch of ray that's on the boundary between two cells goes to the one with the higher index.
fn higher_cell_gets_the_share<n>(
  scene: Scene<n>,
  edges: Block<n>?,
  corners: Corners,
) -> List<Step<n>> {
  claim if succeeds {
    every step in result { step.ticks() == 0 or not runs_along_high_wall(scene, step) }
  }

  ray = ray_in(scene, edges)
  steps = ray.steps(corners)
  prove every step in steps { step.ticks() == 0 or not runs_along_high_wall(scene, step) } by {
    true_share_is_owned(ray.timetable, scene, step)
  }

  steps
}

spec fn runs_along_high_wall<n>(scene: Scene<n>, step: Step<n>) -> Bool {
  any index in 0..n {
    scene.holds_on_axis(index, step.cell[index] + 1, step.entry_tick.value(), step.duration.value())
      and scene.holds_on_axis(
        index,
        step.cell[index] + 1,
        step.exit_tick.value(),
        step.duration.value(),
      )
  }
}

// Each cell that a ray visits is visited by its reverse. The reverse is a ray too, so they have the
// same cells.
fn reversing_keeps_the_cells<n>(
  scene: Scene<n>,
  edges: Block<n>?,
) -> (List<Step<n>>, List<Step<n>>) {
  claim if succeeds {
    every step in result.0 { reports(result.1, step.cell) }
  }

  forward = ray_in(scene, edges)
  backward = ray_in(Scene { ..scene, from: scene.to, to: scene.from }, edges)
  steps = forward.steps(:all_touched)
  prove every step in steps { backward.timetable.touches(step.cell) } by {
    reversed = Scene { ..scene, from: scene.to, to: scene.from }
    (entry, duration) = (step.entry_tick.value(), step.duration.value())
    true_step_is_exact(forward.timetable, scene, step)

    // The reverse is at the same point when it has as long left as the ray has gone.
    touched_in_timetable(backward.timetable, reversed, step.cell, duration - entry, duration)
  }

  (steps, backward.steps(:all_touched))
}

// With edges, a walk has exactly the steps that it has without them, less those of cells outside,
// and both are sorted in the same order.
fn edges_change_nothing_inside<n>(
  scene: Scene<n>,
  edges: Block<n>,
  corners: Corners,
) -> Clipped<n> {
  claim if succeeds {
    every step in result.kept {
      edges.has(step.cell) and any other in result.all { is_same_step(step, other) }
    }
  }

  claim if succeeds {
    every step in result.all {
      if edges.has(step.cell) {
        any other in result.kept { is_same_step(step, other) }
      }
    }
  }

  claim if succeeds {
    is_sorted(result.all, result.order) and is_sorted(result.kept, result.order)
  }

  endless = ray_in(scene, none)
  bounded = endless.with_edges(edges.low, edges.high)
  (all, kept) = (endless.steps(corners), bounded.steps(corners))
  prove every cell: [Int; n] {
    reports(kept, cell) == (edges.has(cell) and reports(all, cell))
  }

  prove every step in kept {
    every other in all {
      if other.cell == step.cell { is_same_step(step, other) }
    }
  } by {
    true_whatever_the_edges(bounded.timetable, endless.timetable, step)
    one_step_to_a_cell(endless.timetable, step, other)
  }

  proof sorted_whatever_the_edges(bounded.timetable, endless.timetable, kept)
  Clipped { all, kept, order: endless.timetable }
}

data Clipped<n> { all: List<Step<n>>, kept: List<Step<n>>, order: Timetable<n> }

// With and without skipping, each occupied cell has the same step. Any cell that isn't declared
// empty may be occupied.
fn skipping_keeps_the_hits<n>(
  ray: Ray<n>,
  corners: Corners,
  empty_block: fn([Int; n]) -> Block<n>?,
  join_runs: Bool,
) -> (List<Step<n>>, List<Step<n>>) {
  claim has_each_hit(result.0, result.1) and has_each_hit(result.1, result.0)

  plain = ray.steps(corners)
  skipping = ray.steps_skipping(corners, empty_block, join_runs)
  prove every step in plain {
    every other in skipping {
      if other.cell == step.cell and not other.is_skipped { is_same_step(step, other) }
    }
  } by {
    one_step_to_a_cell(ray.timetable, step, other)
  }

  (plain, skipping)
}

spec fn has_each_hit<n>(steps: [Step<n>], others: [Step<n>]) -> Bool {
  every step in steps {
    if not is_declared(step.cell) {
      any other in others { is_same_step(step, other) }
    }
  }
}

// These three say that skipping never changes the first hit. With it or without it, a walk that
// stops at an occupied cell returns the first hit, and there's only one of those.
fn first_hit<n>(ray: Ray<n>, corners: Corners, occupied: [[Int; n]]) -> Step<n>? {
  claim every gridray.show<n>(step, _) returned next { (next is :stop) == occupied.has(step.cell) }
  claim is_first_hit(result, ray.timetable, corners, occupied)

  ray.walk(corners, step => if occupied.has(step.cell) { :stop } else { :go_on })
}

fn first_hit_skipping<n>(
  ray: Ray<n>,
  corners: Corners,
  empty_block: fn([Int; n]) -> Block<n>?,
  join_runs: Bool,
  occupied: [[Int; n]],
) -> Step<n>? {
  claim every gridray.show<n>(step, _) returned next { (next is :stop) == occupied.has(step.cell) }
  claim if every cell in occupied { not is_declared(cell) } {
    is_first_hit(result, ray.timetable, corners, occupied)
  }

  ray.walk_skipping(
    corners,
    empty_block,
    step => if occupied.has(step.cell) { :stop } else { :go_on },
    join_runs,
  )
}

fn only_one_hit_is_first<n>(
  ray: Ray<n>,
  corners: Corners,
  occupied: [[Int; n]],
  first: Step<n>?,
  second: Step<n>?,
) {
  require 2 <= n <= 3
  claim if is_first_hit(first, ray.timetable, corners, occupied)
      and is_first_hit(second, ray.timetable, corners, occupied) {
    is_same_hit(first, second)
  }

  // Neither cell comes before the other, so they're the same, and a cell has only one true step.
  proof if first is some(a) and second is some(b) {
    order_is_strict(ray.timetable, a.cell, b.cell)
    one_step_to_a_cell(ray.timetable, a, b)
  }
}

// The same holds if `empty_block` keeps state, as a cache does. This one gives any answers at all,
// whatever it has said about a cell before.
fn first_hit_with_changing_answers<n>(
  ray: Ray<n>,
  corners: Corners,
  take answers: List<Block<n>?>,
  join_runs: Bool,
  occupied: [[Int; n]],
) -> Step<n>? {
  claim if every cell in occupied { not is_declared(cell) } {
    is_first_hit(result, ray.timetable, corners, occupied)
  }

  first_hit_skipping(ray, corners, _ => try answers.pop(), join_runs, occupied)
}

// Whether this is the step for the first occupied cell that the policy reports, or none if there's
// none.
spec fn is_first_hit<n>(
  hit: Step<n>?,
  timetable: Timetable<n>,
  corners: Corners,
  occupied: [[Int; n]],
) -> Bool {
  (if hit is some(step) {
    occupied.has(step.cell)
      and timetable.counts(corners, step.cell)
      and step.is_true_of(timetable)
      and not step.is_skipped
  }) and every cell in occupied { not is_passed(cell, hit, timetable, corners) }
}

spec fn is_same_hit<n>(first: Step<n>?, second: Step<n>?) -> Bool {
  if first is some(a) and second is some(b) {
    is_same_step(a, b)
  } else {
    first is none and second is none
  }
}

spec fn is_same_step<n>(a: Step<n>, b: Step<n>) -> Bool {
  a.cell == b.cell
    and a.face == b.face
    and a.is_skipped == b.is_skipped
    and a.entry_tick.value() == b.entry_tick.value()
    and a.duration.value() == b.duration.value()
    and a.ticks() == b.ticks()
}

// The weights in a weighted sum's claim are the ones that the caller gives for those cells.
fn weights_are_the_callers<n>(ray: Ray<n>, weights: Map<[Int; n], Int>) -> Fraction {
  claim every gridray.weigh<n>(step, _) returned weight {
    weight == (weights.get(step.cell) else 0)
  }

  ray.weighted_sum(cell => weights.get(cell) else 0)
}

// And the blocks that count as declared are the ones that the caller gives for those cells.
fn blocks_are_the_callers<n>(
  ray: Ray<n>,
  corners: Corners,
  empty_block: fn([Int; n]) -> Block<n>?,
  join_runs: Bool,
  occupied: [[Int; n]],
) {
  claim before walker.note_answer<n>(answer) { empty_block(answer.asked) == answer.block }

  _ = first_hit_skipping(ray, corners, empty_block, join_runs, occupied)
  _ = ray.steps_skipping(corners, empty_block, join_runs)
}

// A walk never panics, unless the caller's own functions do. These two can give any answers.
// An importer's proofs can't use this claim, so it can say `must only panic explicitly`, but not
// `must not panic`.
fn walks_do_not_panic<n>(
  ray: Ray<n>,
  corners: Corners,
  blocks: Map<[Int; n], Block<n>>,
  join_runs: Bool,
  occupied: [[Int; n]],
) {
  require 2 <= n <= 3
  claim never panics except ["deep recursion"]

  _ = ray.walk(corners, step => if occupied.has(step.cell) { :stop } else { :go_on })
  _ = ray.walk_skipping(
    corners,
    cell => blocks.get(cell),
    step => if occupied.has(step.cell) { :stop } else { :go_on },
    join_runs,
  )
  _ = ray.steps(corners)
  _ = ray.steps_skipping(corners, cell => blocks.get(cell), join_runs)
}

// Nor does making a ray, adding up weights or reading its shares or a step's times, apart from the
// checks that a divisor is positive and leaves no remainder.
fn fractions_do_not_panic<n>(
  scene: Scene<n>,
  edges: Block<n>?,
  corners: Corners,
  weights: Map<[Int; n], Int>,
) {
  require 2 <= n <= 3
  claim never panics except [whole.Whole.exact_div, whole.gcd_large, "deep recursion"]

  ray = ray_in(scene, edges)
  _ = ray.shares()
  _ = ray.weighted_sum(cell => weights.get(cell) else 0)
  for step in ray.steps(corners) { _ = (step.entry(), step.exit(), step.share()) }
}

// A generic function is proved for the sizes that it's called with, and for any function that a
// public one passes on to it. The laws are plain functions, since a generic lemma that no claim's
// proof cites is never checked.
pub fn flat_laws(given: Given<2>, empty_block: fn([Int; 2]) -> Block<2>?) {
  laws(given, empty_block)
}

pub fn solid_laws(given: Given<3>, empty_block: fn([Int; 3]) -> Block<3>?) {
  laws(given, empty_block)
}

pub data Given<n> {
  scene: Scene<n>,
  edges: Block<n>?,
  corners: Corners,
  join_runs: Bool,
  occupied: List<[Int; n]>,
  weights: Map<[Int; n], Int>,
  blocks: Map<[Int; n], Block<n>>,
  answers: List<Block<n>?>,
  cell: [Int; n],
  time: Fraction,
}

fn laws<n>(given: Given<n>, empty_block: fn([Int; n]) -> Block<n>?) {
  Given { scene, edges, corners, join_runs, occupied, weights, blocks, answers, cell, time } = given
  _ = times_are_exact(scene, edges, corners, empty_block, join_runs)
  _ = faces_are_right(scene, edges, corners, empty_block, join_runs)
  _ = no_touched_cell_is_missed(scene, edges, cell, time)
  _ = higher_cell_gets_the_share(scene, edges, corners)
  _ = reversing_keeps_the_cells(scene, edges)
  if edges is some(given_edges) { _ = edges_change_nothing_inside(scene, given_edges, corners) }

  ray = ray_in(scene, edges)
  _ = diagonal_grazes_nothing(ray)
  _ = staircase_has_no_gap(ray)
  _ = skipping_keeps_the_hits(ray, corners, empty_block, join_runs)
  _ = weights_are_the_callers(ray, weights)
  blocks_are_the_callers(ray, corners, empty_block, join_runs, occupied)
  walks_do_not_panic(ray, corners, blocks, join_runs, occupied)
  fractions_do_not_panic(scene, edges, corners, weights)
  plain = first_hit(ray, corners, occupied)
  skipping = first_hit_skipping(ray, corners, empty_block, join_runs, occupied)
  only_one_hit_is_first(ray, corners, occupied, plain, skipping)
  _ = first_hit_with_changing_answers(ray, corners, answers, join_runs, occupied)
}
