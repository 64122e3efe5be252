// The lemmas that take the laws from a ray's timetable to its geometry.

part of proved

proof fn true_step_is_exact<n>(timetable: Timetable<n>, scene: Scene<n>, step: Step<n>) {
  require timetable.follows(scene), step.is_true_of(timetable)
  claim is_exact(scene, step)

  unfold step.is_true_of(timetable)
  held_in_scene(timetable, scene, step.cell, step.entry_tick.value())

  prove every time: Fraction {
    if scene.holds(step.cell, time.top.value(), time.bottom.value()) {
      step.entry_tick.value() * time.bottom.value() <= time.top.value() * step.duration.value()
    }
  } by {
    touched_in_timetable(timetable, scene, step.cell, time.top.value(), time.bottom.value())
  }
}

proof fn true_step_has_right_face<n>(timetable: Timetable<n>, scene: Scene<n>, step: Step<n>) {
  require 2 <= n <= 3, timetable.follows(scene), step.is_true_of(timetable)
  claim has_right_face(scene, step)

  (cell, entry) = (step.cell, step.entry_tick.value())
  wall_in_scene(timetable, scene, 0, cell[0], entry)
  wall_in_scene(timetable, scene, 1, cell[1], entry)
  if n > 2 { wall_in_scene(timetable, scene, n - 1, cell[n - 1], entry) }
}

proof fn one_step_to_a_cell<n>(timetable: Timetable<n>, a: Step<n>, b: Step<n>) {
  claim if a.is_true_of(timetable)
      and b.is_true_of(timetable)
      and a.cell == b.cell
      and not a.is_skipped
      and not b.is_skipped {
    is_same_step(a, b)
  }
}

proof fn true_whatever_the_edges<n>(first: Timetable<n>, second: Timetable<n>, step: Step<n>) {
  require first.is_same_ray(second), step.is_true_of(first)
  claim step.is_true_of(second)

  unfold step.is_true_of(first)
}

proof fn sorted_whatever_the_edges<n>(first: Timetable<n>, second: Timetable<n>, steps: [Step<n>]) {
  require first.is_same_ray(second), is_sorted(steps, first)
  claim is_sorted(steps, second)

  prove every a: [Int; n] {
    every b: [Int; n] { first.comes_before(a, b) == second.comes_before(a, b) }
  }
}

proof fn crossed_cell_has_share<n>(timetable: Timetable<n>, step: Step<n>) {
  require 2 <= n <= 3, step.is_true_of(timetable), not step.is_skipped, timetable.crosses(step.cell)
  claim step.ticks() > 0
}

proof fn true_share_is_owned<n>(timetable: Timetable<n>, scene: Scene<n>, step: Step<n>) {
  require 2 <= n <= 3, timetable.follows(scene), step.is_true_of(timetable), not step.is_skipped
  claim step.ticks() == 0 or not runs_along_high_wall(scene, step)

  unfold step.is_true_of(timetable)
  (entry, exit, duration) = (step.entry_tick.value(), step.exit_tick.value(), step.duration.value())
  prove every index in 0..n {
    step.ticks() == 0
      or not scene.holds_on_axis(index, step.cell[index] + 1, entry, duration)
      or not scene.holds_on_axis(index, step.cell[index] + 1, exit, duration)
  } by {
    slab_in_scene(timetable, scene, index, step.cell[index] + 1, entry)
    slab_in_scene(timetable, scene, index, step.cell[index] + 1, exit)
  }
}

proof fn stairs_are_adjacent<n>(timetable: Timetable<n>, steps: [Step<n>], index: Int) {
  require 2 <= n <= 3, 0 < index < steps.size, is_sorted(steps, timetable)
  require steps[index].is_true_of(timetable)
  require every cell: [Int; n] { reports(steps, cell) == timetable.counts(:staircase, cell) }
  claim comes_from(steps[index], steps[index - 1].cell)

  (earlier, step) = (steps[index - 1].cell, steps[index])
  stair_is_across_face(timetable, earlier, step)
}

// The cell across a stair's face is a stair too, and no other comes between them.
proof fn stair_is_across_face<n>(timetable: Timetable<n>, earlier: [Int; n], step: Step<n>) {
  spec across = cell_across_face(step)

  require 2 <= n <= 3, step.is_true_of(timetable), timetable.comes_before(earlier, step.cell)
  require timetable.counts(:staircase, earlier), timetable.counts(:staircase, step.cell)

  claim comes_from(step, across) and timetable.counts(:staircase, across)
  claim timetable.comes_before(across, step.cell) and not timetable.comes_before(across, earlier)

  unfold step.is_true_of(timetable)
  stairs_only_go_forward(timetable, earlier, step.cell)
  prove step.face is some(face) and face.axis < n and earlier[face.axis] != step.cell[face.axis]
  order_is_strict(timetable, across, step.cell)
}

proof fn stairs_only_go_forward<n>(timetable: Timetable<n>, a: [Int; n], b: [Int; n]) {
  require 2 <= n <= 3, timetable.is_on_staircase(a), timetable.is_on_staircase(b)
  claim if timetable.comes_before(a, b) {
    a != b and every index, axis in timetable.axes {
      if axis.direction < 0 { a[index] >= b[index] } else { a[index] <= b[index] }
    }
  }
}

spec fn cell_across_face<n>(step: Step<n>) -> [Int; n] {
  var cell = step.cell
  if step.face is some(face) and face.axis < n {
    cell[face.axis] = max(Int.min_value(), min(cell[face.axis] + face.outward, Int.max_value()))
  }

  cell
}
