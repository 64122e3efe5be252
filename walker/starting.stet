// Starts a walk, and brings it to the grid without going through the cells outside.

part of walker

pub fn Walker.new<n>(timetable: Timetable<n>, corners: Corners) -> Walker<n> {
  require 2 <= n <= 3
  claim result.is_valid() and identical(result.timetable(), timetable)
  claim if timetable.has_share() { result.now.value() == timetable.arrival.value() }
  claim not result.is_after_run
  claim result.corners == corners
    and every cell: [Int; n] { result.is_pending(cell) == timetable.counts(corners, cell) }

  contact = first_contact(timetable)
  var walker = Walker {
    corners,
    now: whole.zero,
    cursor: Cursor(timetable),
    contact,
    countdown: contact.crossed | contact.lies_on,
    has_edges: timetable.edges != Block<n>.everything(),
    is_after_run: false,
    is_done: false,
  }

  if timetable.departure.is_less(timetable.arrival)
      or not timetable.compute_is_level_with_grid(corners) {
    walker.is_done = true
    prove every cell: [Int; n] { not timetable.counts(corners, cell) } by {
      if timetable.counts(corners, cell) { met_during_stay(timetable, corners, cell) }
    }
  } else if whole.zero.is_less(timetable.arrival) {
    walker.leap_to_grid()
  } else {
    prove every cell: [Int; n] { walker.is_pending(cell) == timetable.counts(corners, cell) } by {
      all_pending_at_start(walker, cell)
    }
  }

  walker
}

// The boundaries that the ray is on at its start.
fn first_contact<n>(timetable: Timetable<n>) -> Contact {
  require 2 <= n <= 3
  claim result.is_start and result.crossed < 1 << n and result.lies_on < 1 << n
  claim result.high_sides < 1 << n and (result.high_sides & ~result.lies_on) == 0
  claim every index, axis in timetable.axes {
    has_axis(result.crossed, index) == (axis.direction != 0 and axis.starts_on_boundary)
      and has_axis(result.lies_on, index) == (axis.direction == 0 and axis.starts_on_boundary)
      and has_axis(result.high_sides, index) == timetable.is_along_high_side(index)
  }

  var crossed = 0, lies_on = 0, high_sides = 0
  for index, axis in timetable.axes {
    if axis.starts_on_boundary {
      if axis.direction == 0 { lies_on |= 1 << index } else { crossed |= 1 << index }
      if timetable.compute_is_along_high_side(index) { high_sides |= 1 << index }
    }
  }

  Contact { crossed, lies_on, high_sides, is_start: true }
}

// Moves from the ray's start, which is outside the grid, to the moment at which it arrives.
fn Walker.leap_to_grid<n>(edit self) {
  proved require @is_on_ray() and not @is_done and @now.value() == 0
  proved require 0 < @timetable().arrival.value() <= @timetable().departure.value()
  claim @is_valid() and @is_same_walk(old self) and @now.value() == @timetable().arrival.value()
  claim every cell: [Int; n] { @is_pending(cell) == @timetable().counts(@corners, cell) }

  arrival = @cursor.timetable.arrival
  @countdown = 0
  @cursor.leap(arrival)
  proof arrives_at_boundary(@timetable(), @cursor.cell)
  prove every cell: [Int; n] {
    if @timetable().counts(@corners, cell) { @cursor.is_before(cell) }
  } by {
    met_during_stay(@timetable(), @corners, cell)
  }

  @leave_cell(arrival)
}
