// Why the lead comes last at each moment and has its true step, and why a walk ends at the edges.

part of walker

// The lead is the next cell, and the only others that are pending are ahead of the cursor.
proof fn lead_is_pending<n>(walker: Walker<n>, lead: [Int; n]) {
  require 2 <= n <= 3, walker.is_valid(), not walker.is_done, walker.leads_with(lead)
  claim walker.is_between_edges_on_moving_axes() and walker.cursor.is_left_by_departure()
  claim walker.timetable().counts(walker.corners, lead) and not walker.cursor.is_before(lead)
  claim walker.is_pending(lead) and walker.is_next(lead)
  claim every cell: [Int; n] {
    walker.is_pending(cell)
      == (cell == lead
        or (walker.timetable().counts(walker.corners, cell) and walker.cursor.is_before(cell)))
  }

  lead_is_between_edges(walker, lead)
  left_by_departure(walker.timetable(), walker.cursor.cell)
  if walker.countdown != 0 {
    lead_is_reported(walker)
    grazed_cell_is_entered(walker, lead)
    graze_settles_one(walker, lead, lead)
  }

  prove walker.is_pending(lead)
  countdown_is_in_order(walker, lead)
  prove every cell: [Int; n] {
    if walker.is_pending(cell) { cell == lead or walker.cursor.is_before(cell) }
  } by {
    only_lead_is_left(walker, lead, cell)
  }
}

// Of the cells that the ray is on at `now`, none comes after the lead.
proof fn only_lead_is_left<n>(walker: Walker<n>, lead: [Int; n], cell: [Int; n]) {
  require 2 <= n <= 3, walker.is_valid(), not walker.is_done
  require walker.is_at_lead(), walker.is_behind(lead, walker.countdown), walker.is_pending(cell)
  claim cell == lead or walker.cursor.is_before(cell)

  unfold walker.is_pending(cell)
  grid_is_across_high_sides(walker, cell)
  if not walker.cursor.is_before(cell) and cell != walker.cursor.cell {
    cells_at_contact(walker, cell)
  }
}

// Along a high side, the policy reports the lead as it does any cell that's grazed.
proof fn lead_is_reported<n>(walker: Walker<n>) {
  require 2 <= n <= 3, walker.is_valid(), not walker.is_done, walker.contact.high_sides != 0
  claim is_reported(walker.corners, walker.contact, walker.contact.high_sides)
  claim (walker.contact.crossed & ~walker.contact.high_sides) == walker.contact.crossed

  prove (walker.contact.crossed & walker.contact.lies_on) == 0
}

// Until the ray's end, the lead has a share unless it's along a high side. Then no cell has one.
proof fn lead_has_the_share<n>(walker: Walker<n>, lead: [Int; n]) {
  spec timetable = walker.timetable()
  spec now = walker.now.value()

  require 2 <= n <= 3, walker.is_valid(), not walker.is_done, walker.leads_with(lead)

  claim if walker.countdown != 0 {
    timetable.is_along_high_side_from(lead, now) and not timetable.has_share()
  }

  claim if walker.countdown == 0 and now < walker.duration() { timetable.has_share() }
  claim every cell: [Int; n] {
    if now == walker.duration() and timetable.counts(walker.corners, cell) {
      not walker.cursor.is_before(cell)
    }
  }

  lead_is_between_edges(walker, lead)
  left_by_departure(timetable, walker.cursor.cell)
  if walker.countdown != 0 {
    unfold timetable.has_share()
    prove any index in 0..n { has_axis(walker.contact.high_sides, index) }
  } else if now < walker.duration() {
    inside_during_stay(timetable, walker.cursor.cell, now)
  }
}

// The lead's step lasts until the cursor's next exit, unless it's a run or is along a high side.
proof fn lead_step_is_true<n>(walker: Walker<n>, step: Step<n>) {
  spec exit = step.exit_tick.value()

  require 2 <= n <= 3, walker.is_valid(), not walker.is_done
  require walker.leads_with(step.cell), step.duration.value() == walker.duration()
  require walker.now.value() == step.entry_tick.value() <= exit <= walker.duration()
  require walker.is_face_of(walker.contact.crossed, step.face)
  require if walker.countdown != 0 {
    exit == walker.now.value()
  } else if not step.is_skipped {
    (every later in walker.cursor.exits { exit <= later.value() })
      and (exit == walker.duration() or any later in walker.cursor.exits { exit == later.value() })
  }

  claim step.is_true_of(walker.timetable())

  if walker.countdown != 0 {
    lead_is_reported(walker)
    grazed_cell_is_entered(walker, step.cell)
    face_is_entered(walker, step.cell, walker.countdown, step.face)
  }

  unfold step.is_true_of(walker.timetable())
}

// The cursor is only off the lead on axes along which the ray doesn't move.
proof fn lead_is_between_edges<n>(walker: Walker<n>, lead: [Int; n]) {
  require 2 <= n <= 3, walker.are_high_sides_right(), walker.leads_with(lead)
  claim walker.is_between_edges_on_moving_axes()
}

// The lead is only outside the grid once the ray has left it, or if the ray has no length.
proof fn lead_outside_ends_the_walk<n>(walker: Walker<n>, lead: [Int; n]) {
  spec timetable = walker.timetable()
  spec now = walker.now.value()

  require 2 <= n <= 3, walker.is_valid(), not walker.is_done
  require walker.is_at_lead(), walker.is_behind(lead, walker.countdown)
  require not timetable.edges.has(lead)

  claim walker.is_complete()

  if now < timetable.departure.value() {
    inside_during_stay(timetable, walker.cursor.cell, now)
    prove walker.is_between_edges_on_moving_axes()
    prove if timetable.has_share() { walker.contact.high_sides == 0 } by {
      unfold timetable.has_share()
    }
  }

  prove every cell: [Int; n] { not walker.is_pending(cell) } by {
    if walker.is_pending(cell) {
      only_lead_is_left(walker, lead, cell)
      unfold walker.is_pending(cell)
      met_during_stay(timetable, walker.corners, cell)
    }
  }
}
