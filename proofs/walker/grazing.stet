// Why the countdown reports each grazed cell once, in order and with its true step.

part of walker

// If the ray starts in the grid, each cell that the policy reports is pending at first.
proof fn all_pending_at_start<n>(walker: Walker<n>, cell: [Int; n]) {
  require 2 <= n <= 3, walker.is_valid(), not walker.is_done, walker.now.value() == 0
  require walker.countdown == (walker.contact.crossed | walker.contact.lies_on)
  claim walker.is_pending(cell) == walker.timetable().counts(walker.corners, cell)

  unfold walker.is_pending(cell)
  if walker.timetable().counts(walker.corners, cell)
      and not walker.cursor.is_before(cell)
      and cell != walker.cursor.cell {
    prove walker.corners is :all_touched
    prove walker.timetable().holds(cell, 0)
    grazed_if_new(walker, cell)
  }
}

// After a crossing, the cells that are pending are those that the cursor hadn't reached before it.
proof fn crossing_loses_none<n>(before: Cursor<n>, walker: Walker<n>, cell: [Int; n]) {
  require 2 <= n <= 3, walker.is_valid(), not walker.is_done, walker.now.value() > 0
  require identical(before.timetable, walker.timetable())
  require every index, axis in before.timetable.axes {
    walker.cursor.cell[index]
      == before.cell[index]
        + if has_axis(walker.contact.crossed, index) { axis.direction } else { 0 }
  }

  require walker.contact.crossed != 0
  require walker.countdown
    == if walker.contact.is_plain() or walker.corners is :diagonal {
      0
    } else {
      walker.contact.crossed | walker.contact.lies_on
    }

  claim walker.is_pending(cell)
    == (walker.timetable().counts(walker.corners, cell) and before.is_before(cell))

  is_passed = not walker.cursor.is_before(cell) and cell != walker.cursor.cell
  if is_passed and walker.timetable().counts(walker.corners, cell) {
    if walker.timetable().holds(cell, walker.now.value()) {
      grazed_if_new(walker, cell)
      grazed_if_counted(walker, cell)
    } else {
      prove not before.is_before(cell)
    }
  }
}

// Counting off a grazed cell settles that cell and no other.
proof fn graze_settles_one<n>(walker: Walker<n>, grazed: [Int; n], cell: [Int; n]) {
  require 2 <= n <= 3, walker.is_valid(), not walker.is_done, walker.countdown > 0
  require is_reported(walker.corners, walker.contact, walker.countdown),
    walker.is_behind(grazed, walker.countdown)

  spec after = Walker { ..walker, countdown: walker.countdown - 1 }
  claim after.is_pending(cell) == (walker.is_pending(cell) and cell != grazed)
  claim walker.is_pending(grazed) == walker.timetable().edges.has(grazed)

  grazed_cell_is_entered(walker, grazed)
  prove walker.cursor.lag(grazed) == walker.countdown
  grazed_if_counted(walker, grazed)
}

// Counting down goes through a contact's cells in order, and ends at the cursor's.
proof fn countdown_is_in_order<n>(walker: Walker<n>, next: [Int; n]) {
  require 2 <= n <= 3, walker.is_valid(), not walker.is_done
  require walker.is_behind(next, walker.countdown), walker.countdown < 1 << n
  require walker.timetable().first_tick(next) == walker.now.value()
  claim walker.is_next(next)

  prove every cell: [Int; n] {
    if walker.is_pending(cell) and cell != next { walker.timetable().comes_before(next, cell) }
  } by {
    unfold walker.is_pending(cell)
    unfold walker.timetable().comes_before(next, cell)
    prove walker.cursor.lag(next) == walker.countdown
    if walker.cursor.is_before(cell) {
      prove walker.timetable().first_tick(cell) > walker.now.value()
    } else {
      cells_at_contact(walker, cell)
      if cell != walker.cursor.cell { grazed_if_new(walker, cell) }
      prove walker.timetable().first_tick(cell) == walker.now.value()
    }
  }
}

// A grazed cell's step both begins and ends at `now`.
proof fn grazed_cell_is_entered<n>(walker: Walker<n>, grazed: [Int; n]) {
  require 2 <= n <= 3, walker.is_valid(), not walker.is_done, walker.countdown > 0
  require is_reported(walker.corners, walker.contact, walker.countdown),
    walker.is_behind(grazed, walker.countdown)
  claim walker.timetable().holds(grazed, walker.now.value())
  claim walker.timetable().first_tick(grazed)
    == walker.now.value()
    == walker.timetable().last_tick(grazed)

  prove walker.contact.is_start or any index in 0..n {
    has_axis(walker.contact.crossed, index) and not has_axis(walker.countdown, index)
  }

  prove any index in 0..n {
    has_axis(walker.countdown, index)
      and (has_axis(walker.contact.crossed, index) or has_axis(walker.contact.lies_on, index))
  }
}

// A cell at a contact has just been entered on the crossed axes on which it isn't behind.
proof fn face_is_entered<n>(walker: Walker<n>, cell: [Int; n], behind: AxisSet, face: Face?) {
  spec entered = walker.contact.crossed & ~behind

  require 2 <= n <= 3, walker.is_valid(), not walker.is_done
  require walker.is_behind(cell, behind), walker.is_face_of(entered, face)

  claim is_face_entered(face, walker.timetable(), cell, walker.now.value())
}
