// The lemmas that take the laws from a ray's timetable to its geometry.

part of proved

proof fn true_step_is_exact<n>(timetable: Timetable<n>, scene: Scene<n>, step: Step<n>) {
  require timetable.follows(scene), step.is_true_of(timetable)
  claim is_exact(scene, step)

  unfold step.is_true_of(timetable)
  held_in_scene(timetable, scene, step.cell, step.entry_tick.value())

  prove every time: Fraction {
    if scene.holds(step.cell, time.top.value(), time.bottom.value()) {
      step.entry_tick.value() * time.bottom.value() <= time.top.value() * step.duration.value()
    }
  } by {
    touched_in_timetable(timetable, scene, step.cell, time.top.value(), time.bottom.value())
  }
}

proof fn true_step_has_right_face<n>(timetable: Timetable<n>, scene: Scene<n>, step: Step<n>) {
  require 2 <= n <= 3, timetable.follows(scene), step.is_true_of(timetable)
  claim has_right_face(scene, step)

  unfold step.is_true_of(timetable)
  (cell, entry) = (step.cell, step.entry_tick.value())
  wall_in_scene(timetable, scene, 0, cell[0], entry)
  wall_in_scene(timetable, scene, 1, cell[1], entry)
  if n > 2 { wall_in_scene(timetable, scene, n - 1, cell[n - 1], entry) }
}

proof fn one_step_to_a_cell<n>(timetable: Timetable<n>, a: Step<n>, b: Step<n>) {
  claim if a.is_true_of(timetable)
      and b.is_true_of(timetable)
      and a.cell == b.cell
      and not a.is_skipped
      and not b.is_skipped {
    is_same_step(a, b)
  }

  unfold a.is_true_of(timetable)
  unfold b.is_true_of(timetable)
}
