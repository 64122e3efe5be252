// Reports the cells that the ray only grazes, at an edge, at a corner or across a boundary.

part of walker

// Returns the next of the grid's cells that the policy reports at `now`, before the lead. This is
// inline so that a walk needn't build its steps in memory.
inline fn Walker.next_grazed<n>(edit self) -> Step<n>? {
  proved require @is_valid() and not @is_done
  claim identical(self, Walker { ..old self, countdown: @countdown }) and @is_valid()
  claim @countdown <= old @countdown
  claim if result is some(step) {
    step.is_true_of(@timetable())
      and not step.is_skipped
      and step.entry_tick.value() == @now.value() == step.exit_tick.value()
      and (old self).is_pending(step.cell)
      and (old self).is_next(step.cell)
      and @countdown < old @countdown
  } else {
    @is_at_lead()
  }

  claim every cell: [Int; n] {
    @is_pending(cell)
      == ((old self).is_pending(cell) and not (result is some(step) and step.cell == cell))
  }

  lead_axes = @lead_axes()
  while @countdown > lead_axes {
    spec before = self
    behind = @countdown
    @countdown -= 1
    if is_reported(@corners, @contact, behind) {
      face = @face(@contact.crossed & ~behind)
      proof room_behind_contact(before, behind)
      cell = @cursor.cell_behind(behind)
      proof grazed_cell_is_entered(before, cell)
      proof countdown_is_in_order(before, cell)
      proof face_is_entered(before, cell, behind, face)
      prove every other: [Int; n] {
        @is_pending(other) == (before.is_pending(other) and other != cell)
      } by {
        graze_settles_one(before, cell, other)
      }

      if not @cursor.timetable.edges.has(cell) { continue }
      return new_step(cell, face, false, @now, @now, @cursor.timetable.duration)
    }
  }

  none
}
