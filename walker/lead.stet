// Finds and reports the lead, which is the only cell that may begin a run.
//
// The lead is the cell that the ray goes on through, and is the last to be reported at each moment.
// - Usually it's the cursor's cell, and has the ray's share.
// - Along a high side the cursor is outside the grid, so the lead is the grid's cell that's across
//   that side from it. It has no share, but otherwise it's reported and skipped like any other.

part of walker

// Whether the lead may begin a run. It can't at the ray's end, where it's touched at one point.
inline fn Walker.may_begin_run<n>(self) -> Bool { @now.is_less(@cursor.timetable.duration) }

// The axes on which the lead is behind the cursor's cell. At its end, the ray goes no further along
// a high side, so the cell across that side is only grazed.
inline fn Walker.lead_axes<n>(self) -> AxisSet {
  if @contact.high_sides != 0 and @may_begin_run() { @contact.high_sides } else { 0 }
}

// Returns the lead, or none if that's outside the grid, which the ray has then left.
inline fn Walker.lead<n>(self) -> [Int; n]? {
  proved require @is_valid() and not @is_done and @is_at_lead()
  claim if result is some(cell) { @leads_with(cell) } else { @is_complete() }

  proof room_behind_contact(self, @countdown)
  cell = if @countdown == 0 { @cursor.cell } else { @cursor.cell_behind(@countdown) }
  if not @has_edges or @cursor.timetable.edges.has(cell) {
    proof grid_is_across_high_sides(self, cell)
    return cell
  }

  proof lead_outside_ends_the_walk(self, cell)
  none
}

// Returns the step for the lead, or for the run that begins there, and moves on.
inline fn Walker.next_lead<n, E>(
  edit self,
  lead: [Int; n],
  empty_block: fn([Int; n]) -> Block<n>? fails E,
) -> Step<n> fails E {
  proved require @is_valid() and not @is_done and @leads_with(lead)
  claim if succeeds { @is_valid() and @is_same_walk(old self) }
  claim if succeeds { @advanced_by(old self, result) }
  claim if succeeds and knows_no_block(empty_block) { not result.is_skipped }

  proof lead_is_pending(self, lead)
  proof lead_has_the_share(self, lead)
  face = @face(@contact.crossed)

  // The question comes first so that a cell with no block doesn't pay for the other test. So
  // `empty_block` is asked about a lead at the ray's end too, though that's never a run.
  var is_skipped = false
  if @empty_until(lead, empty_block) is some(end) and @may_begin_run() {
    @skip_until(end)
    is_skipped = true
  }

  // Along a high side the ray is in the cursor's cell and not the lead, so the step has no share.
  exit = @cursor.next_exit()
  step = new_step(
    lead,
    face,
    is_skipped,
    @now,
    if @contact.high_sides == 0 { exit } else { @now },
    @cursor.timetable.duration,
  )

  proof lead_step_is_true(old self, step)
  @leave_cell(exit)

  step
}

// Whether the grazed cells at `now` have all been counted off.
spec fn Walker.is_at_lead<n>(self) -> Bool { @countdown == @lead_axes() }

// Whether the countdown has come to the lead, which is this cell of the grid.
spec fn Walker.leads_with<n>(self, lead: [Int; n]) -> Bool {
  @is_at_lead()
    and @countdown == @contact.high_sides
    and @is_behind(lead, @countdown)
    and @timetable().edges.has(lead)
}
