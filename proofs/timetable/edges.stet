// Why the ray meets the grid's cells only from its arrival to its departure.

part of timetable

// The ray only meets the grid's cells between its arrival and its departure.
pub proof fn met_during_stay<n>(timetable: Timetable<n>, corners: Corners, cell: [Int; n]) {
  spec arrival = timetable.arrival.value()
  spec departure = timetable.departure.value()

  require 2 <= n <= 3, timetable.counts(corners, cell)

  claim timetable.is_level_with_grid(corners) and arrival <= departure
  claim arrival == 0 or any index, axis in timetable.axes {
    axis.direction != 0 and axis.entry_to(cell[index]) >= arrival
  }

  claim every index, axis in timetable.axes {
    axis.direction == 0 or axis.entry_to(cell[index]) <= departure
  }

  unfold is_stay_in_grid(
    arrival,
    departure,
    timetable.axes,
    timetable.duration.value(),
    timetable.edges,
  )

  // On each axis, the ray is only between the cell's walls while it's between the edges.
  prove every index, axis in timetable.axes {
    (low, high) = (timetable.edges.low[index], timetable.edges.high[index])
    axis.direction == 0
      or (axis.arrival(low, high) <= axis.entry_to(cell[index])
        and axis.exit_from(cell[index]) <= axis.departure(low, high))
  }
}

// During its stay, the ray moves through the grid's cells, unless it has no share there.
pub proof fn inside_during_stay<n>(timetable: Timetable<n>, cell: [Int; n], tick: Int) {
  spec arrival = timetable.arrival.value()
  spec departure = timetable.departure.value()

  require 2 <= n <= 3, arrival <= tick < departure, timetable.is_in_main_lane(cell)
  require every index, axis in timetable.axes {
    axis.direction == 0 or axis.entry_to(cell[index]) <= tick < axis.exit_from(cell[index])
  }

  claim timetable.edges.has(cell) == timetable.has_share()
  claim every index, axis in timetable.axes {
    axis.direction == 0 or timetable.edges.low[index] <= cell[index] <= timetable.edges.high[index]
  }

  unfold is_stay_in_grid(
    arrival,
    departure,
    timetable.axes,
    timetable.duration.value(),
    timetable.edges,
  )
  unfold timetable.has_share()
}

// Unless the ray starts in the grid, it arrives at a boundary, and from a cell that's outside.
pub proof fn arrives_at_boundary<n>(timetable: Timetable<n>, cell: [Int; n]) {
  spec arrival = timetable.arrival.value()

  require 2 <= n <= 3, arrival > 0
  require every index, axis in timetable.axes {
    axis.direction == 0 or axis.entry_to(cell[index]) < arrival <= axis.exit_from(cell[index])
  }

  claim any index, axis in timetable.axes {
    axis.direction != 0 and axis.exit_from(cell[index]) == arrival
  }
}

// Unless the ray ends in the grid, it leaves at a boundary. So a cell that's between the edges on
// each axis, or is entered before the departure, is left by then.
pub proof fn left_by_departure<n>(timetable: Timetable<n>, cell: [Int; n]) {
  spec departure = timetable.departure.value()

  require 2 <= n <= 3
  require every index, axis in timetable.axes {
    axis.direction == 0
      or timetable.edges.low[index] <= cell[index] <= timetable.edges.high[index]
      or axis.entry_to(cell[index]) < departure
  }

  claim departure == timetable.duration.value() or any index, axis in timetable.axes {
    axis.direction != 0 and axis.exit_from(cell[index]) <= departure
  }
}
