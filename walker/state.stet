// What a walker's state means, which cells it has still to report, and what a step does to them.

part of walker

pub spec fn Walker.timetable<n>(self) -> Timetable<n> { @cursor.timetable }

pub spec fn Walker.duration<n>(self) -> Int { @cursor.timetable.duration.value() }

pub spec fn Walker.is_same_walk<n>(self, before: Walker<n>) -> Bool {
  identical(@timetable(), before.timetable()) and @corners == before.corners
}

// Whether the fields agree with the ray at `now`. Each step requires this, and keeps it.
pub spec fn Walker.is_valid<n>(self) -> Bool {
  @is_on_ray() and (@is_done or @timetable().arrival.value() <= @now.value())
}

// Whether the walker is valid, except that it may not yet have arrived at the grid.
spec fn Walker.is_on_ray<n>(self) -> Bool {
  2 <= n <= 3
    and 0 <= @now.value() <= @duration()
    and (@has_edges or @timetable().edges.is_everything())
    and if @is_done {
      not @timetable().has_share() or @now.value() == @timetable().departure.value()
    } else {
      @cursor.is_at(@now.value())
        and @is_contact_right()
        and @countdown >= @lead_axes()
        and (@now.value() < @duration() or @corners is :all_touched)
        and @now.value() <= @timetable().departure.value()
    }
}

spec fn Walker.is_contact_right<n>(self) -> Bool {
  @contact.crossed < 1 << n
    and @contact.is_start == (@now.value() == 0)
    and (@contact.is_start or @contact.crossed != 0)
    and @is_lies_on_right()
    and @are_high_sides_right()
    and every index, axis in @cursor.timetable.axes {
      has_axis(@contact.crossed, index)
        == (axis.direction != 0
          and @cursor.exits[index].value() == @now.value() + axis.period.value())
    }
}

spec fn Walker.is_lies_on_right<n>(self) -> Bool {
  @contact.lies_on < 1 << n and every index, axis in @cursor.timetable.axes {
    has_axis(@contact.lies_on, index) == (axis.direction == 0 and axis.starts_on_boundary)
  }
}

spec fn Walker.are_high_sides_right<n>(self) -> Bool {
  @contact.high_sides < 1 << n
    and (@contact.high_sides & ~@contact.lies_on) == 0
    and (@contact.high_sides == 0 or @corners is :all_touched)
    and every index in 0..n {
      has_axis(@contact.high_sides, index) == @timetable().is_along_high_side(index)
    }
}

// Whether the cell is one back from the cursor's on the axes in `behind`, and level on the rest.
spec fn Walker.is_behind<n>(self, cell: [Int; n], behind: AxisSet) -> Bool {
  every index, axis in @cursor.timetable.axes {
    cell[index]
      == @cursor.cell[index]
        + if not has_axis(behind, index) { 0 } else if axis.direction < 0 { 1 } else { -1 }
  }
}

spec fn Walker.is_between_edges_on_moving_axes<n>(self) -> Bool {
  every index, axis in @cursor.timetable.axes {
    axis.direction == 0
      or @timetable().edges.low[index] <= @cursor.cell[index] <= @timetable().edges.high[index]
  }
}

// Whether the policy has to report this cell, and the walker hasn't yet come to it.
pub spec fn Walker.is_pending<n>(self, cell: [Int; n]) -> Bool {
  opaque
  not @is_done
    and @timetable().counts(@corners, cell)
    and (@cursor.is_before(cell) or cell == @cursor.cell or @will_graze(cell))
}

// Whether the ray is on this cell at `now`, and the countdown has yet to report it.
spec fn Walker.will_graze<n>(self, cell: [Int; n]) -> Bool {
  lag = @cursor.lag(cell)
  @timetable().holds(cell, @now.value())
    and 0 < lag <= @countdown
    and is_reported(@corners, @contact, lag)
}

// Whether this cell comes before all the others that are pending.
pub spec fn Walker.is_next<n>(self, next: [Int; n]) -> Bool {
  every cell: [Int; n] {
    if @is_pending(cell) and cell != next { @timetable().comes_before(next, cell) }
  }
}

// Whether no cell is pending, and none of the grid's share is left.
pub spec fn Walker.is_complete<n>(self) -> Bool {
  (not @timetable().has_share() or @now.value() == @timetable().departure.value())
    and every cell: [Int; n] { not @is_pending(cell) }
}

// This falls with each step. Either the countdown does, or time moves on by a tick or more and the
// countdown starts again. There are 8 sets of three axes, so counting 8 for each tick outweighs
// any value that it can start from.
pub spec fn Walker.steps_left<n>(self) -> Int {
  if @is_done { 0 } else { 8 * (@duration() - @now.value()) + @countdown + 1 }
}

// What each call for the next step promises. A step is the right one, and if it's a run then it
// only passed cells that are declared empty. If there's no step, then nothing was left.
pub spec fn Walker.advanced_by<n>(self, before: Walker<n>, next: Step<n>?) -> Bool {
  if next is some(step) {
    @took_step(before, step) and (not step.is_skipped or @settled_only_declared(before))
  } else {
    before.is_complete()
  }
}

// Whether `step` is true, and accounts for all that has changed since `before`. A cell stops being
// pending only by being reported or skipped, and never starts again.
pub spec fn Walker.took_step<n>(self, before: Walker<n>, step: Step<n>) -> Bool {
  step.is_true_of(@timetable())
    and step.has_length_if_skipped(@timetable())
    and step.duration.value() == @duration()
    and step.entry_tick.value() <= step.exit_tick.value() <= @now.value()
    and (if @timetable().has_share() {
      step.entry_tick.value() == before.now.value()
        and step.exit_tick.value() == @now.value()
        and (not step.is_skipped or @timetable().is_in_main_lane(step.cell))
    } else {
      step.ticks() == 0
    })
    and @timetable().counts(@corners, step.cell)
    and before.is_pending(step.cell)
    and not @is_pending(step.cell)
    and before.is_next(step.cell)
    and 0 <= @steps_left() < before.steps_left()
    and every cell: [Int; n] {
      if @is_pending(cell) {
        before.is_pending(cell)
      } else if before.is_pending(cell) {
        step.cell == cell or step.is_skipped
      }
    }
}

spec fn Walker.settled_only_declared<n>(self, before: Walker<n>) -> Bool {
  every cell: [Int; n] {
    if before.is_pending(cell) and not @is_pending(cell) { is_declared(cell) }
  }
}
