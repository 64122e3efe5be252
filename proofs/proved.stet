// The lemmas that take the laws from a ray's timetable to its geometry.

part of proved

proof fn true_step_is_exact<n>(timetable: Timetable<n>, scene: Scene<n>, step: Step<n>) {
  require timetable.follows(scene), step.is_true_of(timetable)
  claim is_exact(scene, step)

  unfold step.is_true_of(timetable)
  held_in_scene(timetable, scene, step.cell, step.entry_tick.value())
  if not step.is_skipped {
    held_in_scene(timetable, scene, step.cell, step.exit_tick.value())
  }

  prove every time: Fraction {
    if scene.holds(step.cell, time.top.value(), time.bottom.value()) {
      step.entry_tick.value() * time.bottom.value() <= time.top.value() * step.duration.value()
    }
  } by {
    touched_in_timetable(timetable, scene, step.cell, time.top.value(), time.bottom.value())
  }
}

proof fn reverse_has_same_points<n>(scene: Scene<n>, cell: [Int; n], ticks: Int, duration: Int) {
  spec reversed = Scene { ..scene, from: scene.to, to: scene.from }

  require scene.holds(cell, ticks, duration)

  claim reversed.holds(cell, duration - ticks, duration)

  prove every index in 0..n {
    reversed.holds_on_axis(index, cell[index], duration - ticks, duration)
  } by {
    (from, to, size) = (scene.from[index], scene.to[index], scene.cell_size[index])
    prove scaled(size, from, to) == scaled(size, to, from)
    slab_reverses(
      scaled(from, to, size),
      scaled(to, from, size),
      scaled(size, from, to),
      cell[index],
      ticks,
      duration,
    )
  }
}

proof fn slab_reverses(from: Int, to: Int, width: Int, cell: Int, ticks: Int, duration: Int) {
  claim is_in_slab(from, to, width, cell, ticks, duration)
    == is_in_slab(to, from, width, cell, duration - ticks, duration)
}

proof fn true_step_counts<n>(timetable: Timetable<n>, step: Step<n>) {
  require step.is_true_of(timetable)
  claim timetable.touches(step.cell)
  claim if step.ticks() > 0 and not step.is_skipped { timetable.crosses(step.cell) }

  unfold step.is_true_of(timetable)
}

proof fn one_entry_to_a_cell<n>(timetable: Timetable<n>, a: Step<n>, b: Step<n>) {
  require a.is_true_of(timetable), b.is_true_of(timetable)
  claim if a.cell == b.cell { is_same_entry(a, b) }

  unfold a.is_true_of(timetable)
  unfold b.is_true_of(timetable)
}
