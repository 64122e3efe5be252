// What a walker's state means, and which cells it has still to report.

part of walker

pub spec fn Walker.duration<n>(self) -> Int { @cursor.timetable.duration.value() }

pub spec fn Walker.is_valid<n>(self) -> Bool {
  @is_on_ray() and (@is_done or @timetable().arrival.value() <= @now.value())
}

// Whether the walker is valid, except that it may not yet have arrived at the grid.
spec fn Walker.is_on_ray<n>(self) -> Bool {
  2 <= n <= 3
    and 0 <= @now.value() <= @duration()
    and (@has_edges or @timetable().edges.is_everything())
    and if @is_done {
      not @timetable().has_share() or @now.value() == @timetable().departure.value()
    } else {
      @cursor.is_at(@now.value())
        and @is_contact_right()
        and @countdown >= @lead_axes()
        and (@now.value() < @duration() or @corners is :all_touched)
        and @now.value() <= @timetable().departure.value()
    }
}

spec fn Walker.is_contact_right<n>(self) -> Bool {
  @contact.crossed < 1 << n
    and @contact.is_start == (@now.value() == 0)
    and (@contact.is_start or @contact.crossed != 0)
    and @is_lies_on_right()
    and @are_high_sides_right()
    and every index, axis in @cursor.timetable.axes {
      has_axis(@contact.crossed, index)
        == (axis.direction != 0
          and @cursor.exits[index].value() == @now.value() + axis.period.value())
    }
}

spec fn Walker.is_lies_on_right<n>(self) -> Bool {
  @contact.lies_on < 1 << n and every index, axis in @cursor.timetable.axes {
    has_axis(@contact.lies_on, index) == (axis.direction == 0 and axis.starts_on_boundary)
  }
}

spec fn Walker.are_high_sides_right<n>(self) -> Bool {
  @contact.high_sides < 1 << n
    and (@contact.high_sides & ~@contact.lies_on) == 0
    and (@contact.high_sides == 0 or @corners is :all_touched)
    and every index in 0..n {
      has_axis(@contact.high_sides, index) == @timetable().is_along_high_side(index)
    }
}

pub spec fn Walker.timetable<n>(self) -> Timetable<n> { @cursor.timetable }

// Whether the policy has to report this cell, and the walker hasn't yet come to it.
pub spec fn Walker.is_pending<n>(self, cell: [Int; n]) -> Bool {
  opaque
  not @is_done
    and @timetable().counts(@corners, cell)
    and (@cursor.is_before(cell) or cell == @cursor.cell or @will_graze(cell))
}

spec fn Walker.will_graze<n>(self, cell: [Int; n]) -> Bool {
  lag = @cursor.lag(cell)
  @timetable().holds(cell, @now.value())
    and 0 < lag <= @countdown
    and is_reported(@corners, @contact, lag)
}

// This falls with each step. Either a grazed cell is counted off, or time moves on.
pub spec fn Walker.steps_left<n>(self) -> Int {
  if @is_done { 0 } else { 8 * (@duration() - @now.value()) + @countdown + 1 }
}

// Whether this cell comes before all the others that are pending.
pub spec fn Walker.is_next<n>(self, next: [Int; n]) -> Bool {
  every cell: [Int; n] {
    if @is_pending(cell) and cell != next { @timetable().comes_before(next, cell) }
  }
}

pub spec fn Walker.is_same_walk<n>(self, before: Walker<n>) -> Bool {
  identical(@timetable(), before.timetable()) and @corners == before.corners
}

// Whether `step` is true, and accounts for all that has changed since `before`. A cell stops being
// pending only by being reported or skipped, and never starts again.
pub spec fn Walker.took_step<n>(self, before: Walker<n>, step: Step<n>) -> Bool {
  step.is_true_of(@timetable())
    and step.has_length_if_skipped(@timetable())
    and step.duration.value() == @duration()
    and step.entry_tick.value() <= step.exit_tick.value() <= @now.value()
    and (if @timetable().has_share() {
      step.entry_tick.value() == before.now.value()
        and step.exit_tick.value() == @now.value()
        and (not step.is_skipped or @timetable().is_in_main_lane(step.cell))
    } else {
      step.ticks() == 0
    })
    and @timetable().counts(@corners, step.cell)
    and before.is_pending(step.cell)
    and not @is_pending(step.cell)
    and before.is_next(step.cell)
    and 0 <= @steps_left() < before.steps_left()
    and every cell: [Int; n] {
      if @is_pending(cell) {
        before.is_pending(cell)
      } else if before.is_pending(cell) {
        step.cell == cell or step.is_skipped
      }
    }
}

// What each call for the next step promises. A step is the right one, and if it's a run then it
// only passed cells that are declared empty. If there's no step, then nothing was left.
pub spec fn Walker.advanced_by<n>(self, before: Walker<n>, next: Step<n>?) -> Bool {
  if next is some(step) {
    @took_step(before, step) and (not step.is_skipped or @settled_only_declared(before))
  } else {
    before.is_complete()
  }
}

spec fn Walker.settled_only_declared<n>(self, before: Walker<n>) -> Bool {
  every cell: [Int; n] {
    if before.is_pending(cell) and not @is_pending(cell) { is_declared(cell) }
  }
}

// Whether no cell is pending, and none of the grid's share is left.
pub spec fn Walker.is_complete<n>(self) -> Bool {
  (not @timetable().has_share() or @now.value() == @timetable().departure.value())
    and every cell: [Int; n] { not @is_pending(cell) }
}

// A run is still true as one that ends wherever the walker has since moved.
proof fn longer_run_is_a_step<n>(
  before: Walker<n>,
  after_first: Walker<n>,
  after: Walker<n>,
  first: Step<n>,
  run: Step<n>,
) {
  require after_first.took_step(before, first)
  require first.is_skipped
  require after.has_moved_on(after_first), after.now.value() <= after.duration()
  require identical(run, after.run_from(first))
  claim after.took_step(before, run)
}

proof fn same_cells_are_pending<n>(before: Walker<n>, after: Walker<n>) {
  require identical(after, Walker { ..before, is_after_run: after.is_after_run })
  claim every cell: [Int; n] { after.is_pending(cell) == before.is_pending(cell) }
}

// Whether the cell is one back from the cursor's on the axes in `behind`, and level on the rest.
spec fn Walker.is_behind<n>(self, cell: [Int; n], behind: AxisSet) -> Bool {
  every index, axis in @cursor.timetable.axes {
    cell[index]
      == @cursor.cell[index]
        + if not has_axis(behind, index) { 0 } else if axis.direction < 0 { 1 } else { -1 }
  }
}

// The cells that the ray is on at `now` are those behind the cursor on some of the contact's axes.
proof fn cells_at_contact<n>(walker: Walker<n>, cell: [Int; n]) {
  spec lag = walker.cursor.lag(cell)

  require 2 <= n <= 3, walker.is_valid(), not walker.is_done
  require walker.timetable().holds(cell, walker.now.value())

  claim walker.is_behind(cell, lag)
  claim every index in 0..n {
    if has_axis(lag, index) {
      has_axis(walker.contact.crossed, index) or has_axis(walker.contact.lies_on, index)
    }
  }

  claim walker.timetable().touches(cell) and not walker.cursor.is_before(cell)
}

// Every one of those cells is reported at the first contact at which the ray is on it.
proof fn grazed_if_new<n>(walker: Walker<n>, cell: [Int; n]) {
  spec lag = walker.cursor.lag(cell)
  spec contact = walker.contact

  require 2 <= n <= 3, walker.is_valid(), not walker.is_done
  require walker.timetable().holds(cell, walker.now.value()), cell != walker.cursor.cell

  claim 0 < lag <= (contact.crossed | contact.lies_on)
  claim is_reported(:all_touched, contact, lag)
    == (contact.is_start or any index in 0..n {
      has_axis(contact.crossed, index) and cell[index] == walker.cursor.cell[index]
    })

  claim if contact.is_plain() { not is_reported(:all_touched, contact, lag) }

  cells_at_contact(walker, cell)

  axis_sets(contact, lag)
}

// A staircase goes through those that it has entered on lower axes than it has yet to leave them
// on.
proof fn grazed_if_counted<n>(walker: Walker<n>, cell: [Int; n]) {
  spec lag = walker.cursor.lag(cell)
  spec contact = walker.contact

  require 2 <= n <= 3, walker.is_valid(), not walker.is_done
  require walker.timetable().holds(cell, walker.now.value()), cell != walker.cursor.cell

  claim lag > 0
  claim is_reported(walker.corners, contact, lag)
    == (walker.timetable().passes(walker.corners, cell) and is_reported(:all_touched, contact, lag))

  cells_at_contact(walker, cell)
  grazed_if_new(walker, cell)
  staircase_axis_sets(contact, lag)
  cases walker.corners
}

proof fn staircase_axis_sets(contact: Contact, lag: AxisSet) {
  require lag != 0
  require every index in 0..3 {
    if has_axis(lag, index) {
      has_axis(contact.crossed, index) or has_axis(contact.lies_on, index)
    }
  }

  claim is_reported(:staircase, contact, lag)
    == (not contact.is_start and is_reported(:all_touched, contact, lag) and every index in 0..3 {
      if has_axis(lag, index) {
        not has_axis(contact.lies_on, index) and every at in 0..3 {
          if has_axis(contact.crossed, at) and not has_axis(lag, at) { at < index }
        }
      }
    })
}

proof fn axis_sets(contact: Contact, lag: AxisSet) {
  require lag != 0
  require every index in 0..3 {
    if has_axis(lag, index) {
      has_axis(contact.crossed, index) or has_axis(contact.lies_on, index)
    }
  }

  claim lag <= (contact.crossed | contact.lies_on)
  claim is_reported(:all_touched, contact, lag)
    == (contact.is_start or any index in 0..3 {
      has_axis(contact.crossed, index) and not has_axis(lag, index)
    })

  claim if contact.is_plain() { not is_reported(:all_touched, contact, lag) }
}

proof fn all_pending_at_start<n>(walker: Walker<n>, cell: [Int; n]) {
  require 2 <= n <= 3, walker.is_valid(), not walker.is_done, walker.now.value() == 0
  require walker.countdown == (walker.contact.crossed | walker.contact.lies_on)
  claim walker.is_pending(cell) == walker.timetable().counts(walker.corners, cell)

  unfold walker.is_pending(cell)
  if walker.timetable().counts(walker.corners, cell)
      and not walker.cursor.is_before(cell)
      and cell != walker.cursor.cell {
    prove walker.corners is :all_touched
    prove walker.timetable().holds(cell, 0)
    grazed_if_new(walker, cell)
  }
}

// Counting off a grazed cell settles that cell and no other.
proof fn graze_settles_one<n>(walker: Walker<n>, grazed: [Int; n], cell: [Int; n]) {
  require 2 <= n <= 3, walker.is_valid(), not walker.is_done, walker.countdown > 0
  require is_reported(walker.corners, walker.contact, walker.countdown),
    walker.is_behind(grazed, walker.countdown)

  spec after = Walker { ..walker, countdown: walker.countdown - 1 }
  claim after.is_pending(cell) == (walker.is_pending(cell) and cell != grazed)
  claim walker.is_pending(grazed) == walker.timetable().edges.has(grazed)

  grazed_cell_is_entered(walker, grazed)
  prove walker.cursor.lag(grazed) == walker.countdown
  grazed_if_counted(walker, grazed)
}

// After a crossing, the cells that are pending are those that the cursor hadn't reached before it.
proof fn crossing_loses_none<n>(before: Cursor<n>, walker: Walker<n>, cell: [Int; n]) {
  require 2 <= n <= 3, walker.is_valid(), not walker.is_done, walker.now.value() > 0
  require identical(before.timetable, walker.timetable())
  require every index, axis in before.timetable.axes {
    walker.cursor.cell[index]
      == before.cell[index]
        + if has_axis(walker.contact.crossed, index) { axis.direction } else { 0 }
  }

  require walker.contact.crossed != 0
  require walker.countdown
    == if walker.contact.is_plain() { 0 } else { walker.contact.crossed | walker.contact.lies_on }
  claim walker.is_pending(cell)
    == (walker.timetable().counts(walker.corners, cell) and before.is_before(cell))

  unfold walker.is_pending(cell)
  is_passed = not walker.cursor.is_before(cell) and cell != walker.cursor.cell
  if is_passed and walker.timetable().counts(walker.corners, cell) {
    if walker.timetable().holds(cell, walker.now.value()) {
      grazed_if_new(walker, cell)
      grazed_if_counted(walker, cell)
    } else {
      prove not before.is_before(cell)
    }
  }
}

// A leap only passes cells that the ray enters before the tick that it leaps to.
proof fn leap_passes_only_met<n>(walker: Walker<n>, after: Cursor<n>, tick: Int, cell: [Int; n]) {
  spec timetable = walker.timetable()

  require 2 <= n <= 3, walker.is_valid(), not walker.is_done, identical(after.timetable, timetable)
  require every index, axis in timetable.axes {
    after.cell[index] == walker.cursor.cell[index]
      or (walker.now.value() < tick and after.exits[index].value() < tick + axis.period.value())
  }

  claim walker.passes_only_met(after, tick, cell)

  if timetable.counts(walker.corners, cell)
      and walker.cursor.is_before(cell)
      and not after.is_before(cell) {
    prove any index, axis in timetable.axes {
      axis.direction != 0 and axis.entry_to(cell[index]) > walker.now.value()
    }
  }
}

// Until the ray passes a far side of a block that holds one cell of a lane, it holds them all.
proof fn block_covers_lane<n>(
  walker: Walker<n>,
  block: Block<n>,
  asked: [Int; n],
  tick: Int,
  cell: [Int; n],
) {
  require 2 <= n <= 3, walker.is_valid(), not walker.is_done
  require walker.meets_before(cell, tick),
    walker.is_behind(asked, walker.lane(cell)),
    block.has(asked)
  require walker.cursor.is_short_of_far_sides(block, tick)
  claim block.has(cell)

  lane_axes(walker, cell)
}

proof fn lead_step_is_true<n>(walker: Walker<n>, step: Step<n>) {
  spec exit = step.exit_tick.value()

  require 2 <= n <= 3, walker.is_valid(), not walker.is_done
  require walker.leads_with(step.cell), step.duration.value() == walker.duration()
  require walker.now.value() == step.entry_tick.value() <= exit <= walker.duration()
  require walker.is_face_of(walker.contact.crossed, step.face)
  require if walker.countdown != 0 {
    exit == walker.now.value()
  } else if not step.is_skipped {
    (every later in walker.cursor.exits { exit <= later.value() })
      and (exit == walker.duration() or any later in walker.cursor.exits { exit == later.value() })
  }

  claim step.is_true_of(walker.timetable())

  if walker.countdown != 0 {
    lead_is_reported(walker)
    grazed_cell_is_entered(walker, step.cell)
    face_is_entered(walker, step.cell, walker.countdown, step.face)
  }

  unfold step.is_true_of(walker.timetable())
}

proof fn grazed_cell_is_entered<n>(walker: Walker<n>, grazed: [Int; n]) {
  require 2 <= n <= 3, walker.is_valid(), not walker.is_done, walker.countdown > 0
  require is_reported(walker.corners, walker.contact, walker.countdown),
    walker.is_behind(grazed, walker.countdown)
  claim walker.timetable().holds(grazed, walker.now.value())
  claim walker.timetable().first_tick(grazed)
    == walker.now.value()
    == walker.timetable().last_tick(grazed)

  prove walker.contact.is_start or any index in 0..n {
    has_axis(walker.contact.crossed, index) and not has_axis(walker.countdown, index)
  }

  prove any index in 0..n {
    has_axis(walker.countdown, index)
      and (has_axis(walker.contact.crossed, index) or has_axis(walker.contact.lies_on, index))
  }
}

// A cell at a contact has just been entered on the crossed axes on which it isn't behind.
proof fn face_is_entered<n>(walker: Walker<n>, cell: [Int; n], behind: AxisSet, face: Face?) {
  spec entered = walker.contact.crossed & ~behind

  require 2 <= n <= 3, walker.is_valid(), not walker.is_done
  require walker.is_behind(cell, behind), walker.is_face_of(entered, face)

  claim is_face_entered(face, walker.timetable(), cell, walker.now.value())
}

// Counting down goes through a contact's cells in order, and ends at the cursor's.
proof fn countdown_is_in_order<n>(walker: Walker<n>, next: [Int; n]) {
  require 2 <= n <= 3, walker.is_valid(), not walker.is_done
  require walker.is_behind(next, walker.countdown), walker.countdown < 1 << n
  require walker.timetable().first_tick(next) == walker.now.value()
  claim walker.is_next(next)

  prove every cell: [Int; n] {
    if walker.is_pending(cell) and cell != next { walker.timetable().comes_before(next, cell) }
  } by {
    unfold walker.is_pending(cell)
    unfold walker.timetable().comes_before(next, cell)
    prove walker.cursor.lag(next) == walker.countdown
    if walker.cursor.is_before(cell) {
      prove walker.timetable().first_tick(cell) > walker.now.value()
    } else {
      cells_at_contact(walker, cell)
      if cell != walker.cursor.cell { grazed_if_new(walker, cell) }
      prove walker.timetable().first_tick(cell) == walker.now.value()
    }
  }
}

// The ray touches the cells behind a contact, so they're in range.
proof fn room_behind_contact<n>(walker: Walker<n>, behind: AxisSet) {
  require walker.is_valid(), not walker.is_done
  require (behind & ~(walker.contact.crossed | walker.contact.lies_on)) == 0
  claim walker.cursor.has_room_behind(behind)

  prove every axis in walker.timetable().axes {
    axis.exit_from(axis.first_cell) == axis.first_exit.value()
  }
}

spec fn Walker.is_between_edges_on_moving_axes<n>(self) -> Bool {
  every index, axis in @cursor.timetable.axes {
    axis.direction == 0
      or @timetable().edges.low[index] <= @cursor.cell[index] <= @timetable().edges.high[index]
  }
}

proof fn lead_is_between_edges<n>(walker: Walker<n>, lead: [Int; n]) {
  require 2 <= n <= 3, walker.are_high_sides_right(), walker.leads_with(lead)
  claim walker.is_between_edges_on_moving_axes()
}

// Along a high side, the policy reports the lead as it does any cell that's grazed.
proof fn lead_is_reported<n>(walker: Walker<n>) {
  require 2 <= n <= 3, walker.is_valid(), not walker.is_done, walker.contact.high_sides != 0
  claim is_reported(walker.corners, walker.contact, walker.contact.high_sides)
  claim (walker.contact.crossed & ~walker.contact.high_sides) == walker.contact.crossed

  prove (walker.contact.crossed & walker.contact.lies_on) == 0
}

// The lead is the next cell, and the only others that are pending are ahead of the cursor.
proof fn lead_is_pending<n>(walker: Walker<n>, lead: [Int; n]) {
  require 2 <= n <= 3, walker.is_valid(), not walker.is_done, walker.leads_with(lead)
  claim walker.is_between_edges_on_moving_axes() and walker.cursor.is_left_by_departure()
  claim walker.timetable().counts(walker.corners, lead) and not walker.cursor.is_before(lead)
  claim walker.is_pending(lead) and walker.is_next(lead)
  claim every cell: [Int; n] {
    walker.is_pending(cell)
      == (cell == lead
        or (walker.timetable().counts(walker.corners, cell) and walker.cursor.is_before(cell)))
  }

  lead_is_between_edges(walker, lead)
  left_by_departure(walker.timetable(), walker.cursor.cell)
  if walker.countdown != 0 {
    lead_is_reported(walker)
    grazed_cell_is_entered(walker, lead)
    graze_settles_one(walker, lead, lead)
  }

  prove walker.is_pending(lead)
  countdown_is_in_order(walker, lead)
  prove every cell: [Int; n] {
    if walker.is_pending(cell) { cell == lead or walker.cursor.is_before(cell) }
  } by {
    only_lead_is_left(walker, lead, cell)
  }
}

// Of the cells that the ray is on at `now`, none comes after the lead.
proof fn only_lead_is_left<n>(walker: Walker<n>, lead: [Int; n], cell: [Int; n]) {
  require 2 <= n <= 3, walker.is_valid(), not walker.is_done
  require walker.is_at_lead(), walker.is_behind(lead, walker.countdown), walker.is_pending(cell)
  claim cell == lead or walker.cursor.is_before(cell)

  unfold walker.is_pending(cell)
  grid_is_across_high_sides(walker, cell)
  if not walker.cursor.is_before(cell) and cell != walker.cursor.cell {
    cells_at_contact(walker, cell)
    prove walker.cursor.lag(cell) == walker.countdown
  }
}

// Until the ray's end, the lead has a share unless it's along a high side. Then no cell has one.
proof fn lead_has_the_share<n>(walker: Walker<n>, lead: [Int; n]) {
  spec timetable = walker.timetable()
  spec now = walker.now.value()

  require 2 <= n <= 3, walker.is_valid(), not walker.is_done, walker.leads_with(lead)

  claim if walker.countdown != 0 {
    timetable.is_along_high_side_from(lead, now) and not timetable.has_share()
  }

  claim if walker.countdown == 0 and now < walker.duration() { timetable.has_share() }
  claim every cell: [Int; n] {
    if now == walker.duration() and timetable.counts(walker.corners, cell) {
      not walker.cursor.is_before(cell)
    }
  }

  lead_is_between_edges(walker, lead)
  left_by_departure(timetable, walker.cursor.cell)
  if walker.countdown != 0 {
    unfold timetable.has_share()
    prove any index in 0..n { has_axis(walker.contact.high_sides, index) }
  } else if now < walker.duration() {
    inside_during_stay(timetable, walker.cursor.cell, now)
  }
}

// The lead is only outside the grid once the ray has left it, or if the ray has no length.
proof fn lead_outside_ends_the_walk<n>(walker: Walker<n>, lead: [Int; n]) {
  spec timetable = walker.timetable()
  spec now = walker.now.value()

  require 2 <= n <= 3, walker.is_valid(), not walker.is_done
  require walker.is_at_lead(), walker.is_behind(lead, walker.countdown)
  require not timetable.edges.has(lead)

  claim walker.is_complete()

  if now < timetable.departure.value() {
    inside_during_stay(timetable, walker.cursor.cell, now)
    prove walker.is_between_edges_on_moving_axes()
    prove if timetable.has_share() { walker.contact.high_sides == 0 } by {
      unfold timetable.has_share()
    }
  }

  prove every cell: [Int; n] { not walker.is_pending(cell) } by {
    if walker.is_pending(cell) {
      only_lead_is_left(walker, lead, cell)
      unfold walker.is_pending(cell)
      met_during_stay(timetable, walker.corners, cell)
    }
  }
}

// Each of the grid's cells is behind the cursor on all the high sides.
proof fn grid_is_across_high_sides<n>(walker: Walker<n>, cell: [Int; n]) {
  require 2 <= n <= 3, walker.is_lies_on_right(), walker.are_high_sides_right()
  require walker.timetable().edges.has(cell)
  claim walker.contact.high_sides <= walker.lane(cell) <= walker.cursor.lag(cell)

  lane_axes(walker, cell)
}

// If a lane has a cell in the grid, then so is the one that's beside the cursor.
proof fn lane_is_inside<n>(walker: Walker<n>, beside: [Int; n], tick: Int, cell: [Int; n]) {
  require 2 <= n <= 3,
    walker.is_valid(),
    not walker.is_done,
    walker.is_between_edges_on_moving_axes()
  require walker.meets_before(cell, tick), walker.is_behind(beside, walker.lane(cell))
  claim walker.timetable().edges.has(beside)
}

proof fn lane_axes<n>(walker: Walker<n>, cell: [Int; n]) {
  require 2 <= n <= 3, walker.is_lies_on_right()
  claim every index, axis in walker.timetable().axes {
    has_axis(walker.lane(cell), index)
      == (axis.direction == 0
        and axis.starts_on_boundary
        and cell[index] != walker.cursor.cell[index])
  }
}
