// Defines which cells each policy reports, their order, their times and the ray's share in the
// grid.
//
// The package's claims are made in these terms, so you have to trust that they say what you mean.
// proofs/timetable/scene.stet proves that the ticks here agree with geometry.stet.

part of timetable

// When the ray is in a cell.

// The tick at which the line leaves a cell, on an axis along which it moves.
pub spec fn Axis.exit_from(self, cell: Int) -> Int {
  opaque
  @first_exit.value() + (cell - @first_cell) * @direction * @period.value()
}

// The tick at which it enters that cell.
pub spec fn Axis.entry_to(self, cell: Int) -> Int { @exit_from(cell) - @period.value() }

// Whether the line stays in this cell, or on its boundary, on an axis along which it doesn't move.
pub spec fn Axis.lies_in(self, cell: Int) -> Bool {
  cell == @first_cell or (@starts_on_boundary and cell == @first_cell - 1)
}

// Whether the ray is in this cell, or on its boundary, at this tick.
pub spec fn Timetable.holds<n>(self, cell: [Int; n], tick: Int) -> Bool {
  every index, axis in @axes {
    if axis.direction == 0 {
      axis.lies_in(cell[index])
    } else {
      axis.entry_to(cell[index]) <= tick <= axis.exit_from(cell[index])
    }
  }
}

// The cells that each policy reports.

// Whether a walk with this policy reports the cell.
pub spec fn Timetable.counts<n>(self, corners: Corners, cell: [Int; n]) -> Bool {
  @edges.has(cell) and @passes(corners, cell)
}

// Whether it would if the grid had no edges.
pub spec fn Timetable.passes<n>(self, corners: Corners, cell: [Int; n]) -> Bool {
  match corners {
    :diagonal => @crosses(cell)
    :staircase => @is_on_staircase(cell)
    :all_touched => @touches(cell)
  }
}

// The cells of :diagonal, which are those whose share is more than zero.
pub spec fn Timetable.crosses<n>(self, cell: [Int; n]) -> Bool {
  every index, axis in @axes {
    if axis.direction == 0 {
      cell[index] == axis.first_cell
    } else {
      axis.entry_to(cell[index]) < @duration.value()
        and axis.exit_from(cell[index]) > 0
        and every at, other in @axes {
          other.direction == 0 or other.entry_to(cell[at]) < axis.exit_from(cell[index])
        }
    }
  }
}

// The cells of :staircase, which the ray would cross if, at each corner, it passed the wall on x
// first, then the one on y, then the one on z.
pub spec fn Timetable.is_on_staircase<n>(self, cell: [Int; n]) -> Bool {
  every index, axis in @axes {
    if axis.direction == 0 {
      cell[index] == axis.first_cell
    } else {
      axis.entry_to(cell[index]) < @duration.value()
        and axis.exit_from(cell[index]) > 0
        and every at, other in @axes {
          other.direction == 0
            or other.entry_to(cell[at]) < axis.exit_from(cell[index])
            or (other.entry_to(cell[at]) == axis.exit_from(cell[index]) and at < index)
        }
    }
  }
}

// The cells of :all_touched. There's a time at which the ray is in the cell or on its boundary if
// the ray's own times and those for which it's between the cell's walls on each axis all overlap.
pub spec fn Timetable.touches<n>(self, cell: [Int; n]) -> Bool {
  every index, axis in @axes {
    if axis.direction == 0 {
      axis.lies_in(cell[index])
    } else {
      axis.entry_to(cell[index]) <= @duration.value()
        and axis.exit_from(cell[index]) >= 0
        and every at, other in @axes {
          other.direction == 0 or other.entry_to(cell[at]) <= axis.exit_from(cell[index])
        }
    }
  }
}

// The order of the cells, and the times of their steps.

// The order of a walk. Cells that are entered at the same moment go by z, then y, then x, each the
// way that the ray runs, or upward if it doesn't move on that axis.
pub spec fn Timetable.comes_before<n>(self, a: [Int; n], b: [Int; n]) -> Bool {
  opaque
  if @first_tick(a) != @first_tick(b) { return @first_tick(a) < @first_tick(b) }
  index = if n > 2 and a[n - 1] != b[n - 1] {
    n - 1
  } else if n > 1 and a[1] != b[1] {
    1
  } else {
    0
  }

  n > 0 and if @axes[index].direction < 0 { a[index] > b[index] } else { a[index] < b[index] }
}

// The tick at which the ray first has a point in common with a cell that it touches.
pub spec fn Timetable.first_tick<n>(self, cell: [Int; n]) -> Int {
  max(0, max(@entry_on(0, cell), max(@entry_on(1, cell), @entry_on(2, cell))))
}

spec fn Timetable.entry_on<n>(self, index: Int, cell: [Int; n]) -> Int {
  if 0 <= index < n and @axes[index].direction != 0 {
    @axes[index].entry_to(cell[index])
  } else {
    0
  }
}

// The tick at which the cell's share ends. A cell that's below a boundary which the ray lies on has
// none.
pub spec fn Timetable.last_tick<n>(self, cell: [Int; n]) -> Int {
  if not @is_in_main_lane(cell) { return @first_tick(cell) }
  min(@duration.value(), min(@exit_on(0, cell), min(@exit_on(1, cell), @exit_on(2, cell))))
}

spec fn Timetable.exit_on<n>(self, index: Int, cell: [Int; n]) -> Int {
  if 0 <= index < n and @axes[index].direction != 0 {
    @axes[index].exit_from(cell[index])
  } else {
    @duration.value()
  }
}

// Whether the cell is the one that gets the ray's share, on each axis along which it doesn't move.
pub spec fn Timetable.is_in_main_lane<n>(self, cell: [Int; n]) -> Bool {
  every index, axis in @axes { axis.direction != 0 or cell[index] == axis.first_cell }
}

// The ray's stay in a grid that has edges.

// Whether these are the latest of the ray's start and its arrivals on each axis, and the earliest
// of its end and its departures.
spec fn is_stay_in_grid<n>(
  arrival: Int,
  departure: Int,
  axes: [Axis; n],
  duration: Int,
  edges: Block<n>,
) -> Bool {
  opaque
  (every index, axis in axes {
    axis.direction == 0
      or (axis.arrival(edges.low[index], edges.high[index]) <= arrival
        and departure <= axis.departure(edges.low[index], edges.high[index]))
  })
    and (arrival == 0 or any index, axis in axes {
      axis.direction != 0 and axis.arrival(edges.low[index], edges.high[index]) == arrival
    })
    and (departure == duration or any index, axis in axes {
      axis.direction != 0 and axis.departure(edges.low[index], edges.high[index]) == departure
    })
}

// The ticks at which the line comes between two edges and leaves them, on an axis along which it
// moves.
spec fn Axis.arrival(self, low: Int, high: Int) -> Int {
  @entry_to(if @direction > 0 { low } else { high })
}

spec fn Axis.departure(self, low: Int, high: Int) -> Int {
  @exit_from(if @direction > 0 { high } else { low })
}

// Whether the policy reports a cell that's between the edges, on each axis along which the ray
// doesn't move.
pub spec fn Timetable.is_level_with_grid<n>(self, corners: Corners) -> Bool {
  every index, axis in @axes {
    (low, high) = (@edges.low[index], @edges.high[index])
    axis.direction != 0
      or low <= axis.first_cell <= high
      or (corners is :all_touched and axis.starts_on_boundary and axis.first_cell == high + 1)
  }
}

// Whether the grid's cells have any share of the ray.
pub spec fn Timetable.has_share<n>(self) -> Bool {
  opaque
  @arrival.value() < @departure.value() and @is_level_with_grid(:diagonal)
}

// The shares before the grid and inside it, in ticks.
pub spec fn Timetable.ticks_before<n>(self) -> Int {
  if @has_share() { @arrival.value() } else { @duration.value() }
}

pub spec fn Timetable.ticks_inside<n>(self) -> Int {
  if @has_share() { @departure.value() - @arrival.value() } else { 0 }
}

pub spec fn Timetable.has_no_edges<n>(self) -> Bool {
  @edges.is_everything() and @ticks_before() == 0 and @ticks_inside() == @duration.value()
}

// Whether the two differ only in their edges.
pub spec fn Timetable.is_same_ray<n>(self, other: Timetable<n>) -> Bool {
  identical(@axes, other.axes) and @duration.value() == other.duration.value()
}

// Whether the ray has some length, and all of it is on the grid's high side on this axis.
pub spec fn Timetable.is_along_high_side<n>(self, index: Int) -> Bool {
  require 0 <= index < n

  axis = @axes[index]
  axis.direction == 0
    and axis.starts_on_boundary
    and axis.first_cell == @edges.high[index] + 1
    and any other in @axes { other.direction != 0 }
}

// Whether the ray is along a high side, and is still on this cell once it has moved on from `tick`.
pub spec fn Timetable.is_along_high_side_from<n>(self, cell: [Int; n], tick: Int) -> Bool {
  (any index in 0..n { @is_along_high_side(index) })
    and tick < @duration.value()
    and @holds(cell, tick + 1)
}
