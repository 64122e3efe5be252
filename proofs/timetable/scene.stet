// Why a timetable agrees with the geometry of its scene.

part of timetable

// The crossings say exactly when the point is in each cell, even at times between ticks.
pub proof fn crossings_are_right(
  axis: Axis,
  from: Int,
  to: Int,
  width: Int,
  duration: Int,
  cell: Int,
  time: Int,
  end: Int,
) {
  require axis.follows(from, to, width, duration), duration > 0, end > 0
  claim is_in_slab(from, to, width, cell, time, end)
    == if axis.direction == 0 {
      axis.lies_in(cell)
    } else {
      axis.entry_to(cell) * end <= time * duration <= axis.exit_from(cell) * end
    }

  unfold axis.follows(from, to, width, duration)
}

// On one axis, the timetable has the ray between a cell's walls at just the ticks that it's there.
pub proof fn slab_in_scene<n>(
  timetable: Timetable<n>,
  scene: Scene<n>,
  index: Int,
  cell: Int,
  tick: Int,
) {
  require timetable.follows(scene), 0 <= index < n

  spec axis = timetable.axes[index]
  spec duration = timetable.duration.value()

  claim scene.holds_on_axis(index, cell, tick, duration)
    == if axis.direction == 0 {
      axis.lies_in(cell)
    } else {
      axis.entry_to(cell) <= tick <= axis.exit_from(cell)
    }

  (from, to, width) = scene.on_axis(index)
  crossings_are_right(axis, from, to, width, duration, cell, tick, duration)
}

// The ray enters by a wall just when the timetable has it enter the cell on that axis.
pub proof fn wall_in_scene<n>(
  timetable: Timetable<n>,
  scene: Scene<n>,
  index: Int,
  cell: Int,
  tick: Int,
) {
  require timetable.follows(scene), 0 <= index < n

  spec axis = timetable.axes[index]
  spec duration = timetable.duration.value()

  claim scene.enters_wall(index, -1, cell, tick, duration)
    == (axis.direction > 0 and axis.entry_to(cell) == tick)
  claim scene.enters_wall(index, 1, cell, tick, duration)
    == (axis.direction < 0 and axis.entry_to(cell) == tick)

  slab_in_scene(timetable, scene, index, cell - 1, tick)
  slab_in_scene(timetable, scene, index, cell, tick)
  slab_in_scene(timetable, scene, index, cell + 1, tick)
  (from, to, width) = scene.on_axis(index)
  unfold axis.follows(from, to, width, duration)
}

// A cell that the timetable has the ray in at a tick holds the ray's point at that time.
pub proof fn held_in_scene<n>(timetable: Timetable<n>, scene: Scene<n>, cell: [Int; n], tick: Int) {
  spec duration = timetable.duration.value()

  require timetable.follows(scene), timetable.holds(cell, tick), 0 <= tick <= duration

  claim scene.holds(cell, tick, duration)

  prove every index in 0..n { scene.holds_on_axis(index, cell[index], tick, duration) } by {
    slab_in_scene(timetable, scene, index, cell[index], tick)
  }
}

// If the ray's point is in a cell at any time, the timetable has it touch that cell, and no later.
pub proof fn touched_in_timetable<n>(
  timetable: Timetable<n>,
  scene: Scene<n>,
  cell: [Int; n],
  time: Int,
  end: Int,
) {
  spec duration = timetable.duration.value()

  require timetable.follows(scene), scene.holds(cell, time, end)

  claim timetable.touches(cell)
  claim every index, axis in timetable.axes {
    axis.direction == 0 or axis.entry_to(cell[index]) * end <= time * duration
  }

  prove every index, axis in timetable.axes {
    if axis.direction == 0 {
      axis.lies_in(cell[index])
    } else {
      axis.entry_to(cell[index]) * end <= time * duration <= axis.exit_from(cell[index]) * end
    }
  } by {
    (from, to, width) = scene.on_axis(index)
    crossings_are_right(axis, from, to, width, duration, cell[index], time, end)
  }
}
