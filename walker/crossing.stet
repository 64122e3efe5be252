// Moves a walk from one moment to the next, across the boundaries between cells.

part of walker

// Moves `now` to the exit from the cursor's cell, and crosses each boundary that's there. If the
// policy may report cells that are grazed there, the countdown starts again.
inline fn Walker.leave_cell<n>(edit self, take exit: Whole) {
  proved require every later in @cursor.exits { exit.value() <= later.value() }
  proved require exit.value() == @duration()
    or any later in @cursor.exits { exit.value() == later.value() }
  proved require 2 <= n <= 3
    and not @is_done
    and (@countdown == 0 or @contact.high_sides != 0)
    and @is_lies_on_right()
    and @are_high_sides_right()
    and (@has_edges or @timetable().edges.is_everything())
    and 0 < exit.value()
    and @timetable().arrival.value() <= exit.value() <= @timetable().departure.value()
  proved require @cursor.is_in_step()
  claim @is_valid() and @now.value() == (old exit).value() and @is_same_walk(old self)
  claim @is_done or any later in (old @cursor).exits { @now.value() == later.value() }
  claim every cell: [Int; n] {
    @is_pending(cell) == (@timetable().counts(@corners, cell) and (old @cursor).is_before(cell))
  }

  if exit.is_less(@cursor.timetable.duration) or @touches_more_at_end() {
    @contact.crossed = @cursor.cross(exit)
    @contact.is_start = false
    if not @contact.is_plain() and @corners is not :diagonal {
      @countdown = @contact.crossed | @contact.lies_on
    }
  } else {
    @is_done = true
  }

  @now = exit
  prove @contact.high_sides <= @contact.lies_on <= (@contact.crossed | @contact.lies_on)
  prove @is_done or @countdown >= @contact.high_sides
  prove every cell: [Int; n] {
    @is_pending(cell) == (@timetable().counts(@corners, cell) and (old @cursor).is_before(cell))
  } by {
    if not @is_done { crossing_loses_none(old @cursor, self, cell) }
  }
}

// Whether the ray ends on a boundary, and the policy counts the cells beyond it.
fn Walker.touches_more_at_end<n>(self) -> Bool {
  @corners is :all_touched and @cursor.exits.any(exit => exit.equals(@cursor.timetable.duration))
}

// The face that the ray enters by when it crosses these axes.
inline fn Walker.face<n>(self, crossed: AxisSet) -> Face? {
  proved require crossed < 1 << n
  claim @is_face_of(crossed, result)

  if crossed == 0 { return none }
  last = Int(crossed >= 2) + Int(crossed >= 4)
  Face.all[2 * last + Int(@cursor.timetable.axes[last].direction < 0)]
}

// Whether the face is on the last of these axes, and looks back along the ray.
spec fn Walker.is_face_of<n>(self, crossed: AxisSet, face: Face?) -> Bool {
  (face?.axis else -1) < n and every index, axis in @cursor.timetable.axes {
    if face is some(entered) and index <= entered.axis {
      index < entered.axis
        or (has_axis(crossed, index) and entered.outward == if axis.direction < 0 { 1 } else { -1 })
    } else {
      not has_axis(crossed, index)
    }
  }
}
