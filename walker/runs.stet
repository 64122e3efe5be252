// Finds where the run that begins at the lead ends, and skips to there.
//
// A ray that lies on a boundary touches a line of cells on each side of it, and one that lies on an
// edge touches four. Each line is a lane. Any other ray has just one. A lane's number is the set of
// axes on which it's behind the cursor's own. Lanes may be in different blocks, and a run lasts
// only while all those that the policy reports are empty.

part of walker

// The tick until which every lane that the policy reports is declared empty, or none if one of them
// isn't even now.
inline fn Walker.empty_until<n, E>(
  self,
  lead: [Int; n],
  empty_block: fn([Int; n]) -> Block<n>? fails E,
) -> Whole? fails E {
  proved require @is_valid() and not @is_done and @leads_with(lead)
  claim if succeeds and result is some(tick) { tick.value() <= @timetable().departure.value() }
  claim if succeeds and result is not none { is_declared(lead) }
  claim if succeeds and knows_no_block(empty_block) { result is none }
  claim if succeeds and result is some(tick) {
    every cell: [Int; n] {
      if @meets_before(cell, tick.value()) { is_declared(cell) }
    }
  }

  proof lead_is_between_edges(self, lead)
  prove every cell: [Int; n] {
    if @timetable().edges.has(cell) { @lane(cell) >= @contact.high_sides }
  } by {
    grid_is_across_high_sides(self, cell)
  }

  var until = try @lane_empty_until(lead, empty_block)
  if @corners is not :all_touched { return until }

  // Of the lanes that are in the grid, the lead's has the lowest number.
  for lane in @contact.high_sides + 1..@contact.lies_on + 1 {
    // Each lane so far is empty for as long as `until`.
    invariant every cell: [Int; n] {
      if @meets_before(cell, until.value()) and @lane(cell) < lane { is_declared(cell) }
    }

    if (lane & ~@contact.lies_on) != 0 { continue }

    // A lane that's beyond one of the grid's sides is outside it all the way, and so is empty.
    proof room_behind_contact(self, lane)
    beside = @cursor.cell_behind(lane)
    prove every cell: [Int; n] {
      if @meets_before(cell, until.value()) and @lane(cell) == lane {
        @timetable().edges.has(beside)
      }
    } by {
      lane_is_inside(self, beside, until.value(), cell)
    }

    if not @cursor.timetable.edges.has(beside) { continue }
    exit = try @lane_empty_until(beside, empty_block)
    if exit.is_less(until) { until = exit }
  }

  until
}

// The same for one lane, whose first cell is `asked`.
inline fn Walker.lane_empty_until<n, E>(
  self,
  asked: [Int; n],
  empty_block: fn([Int; n]) -> Block<n>? fails E,
) -> Whole? fails E {
  proved require @is_valid() and not @is_done
  claim if succeeds and result is some(tick) { tick.value() <= @timetable().departure.value() }
  claim if succeeds and result is not none { is_declared(asked) }
  claim if succeeds and knows_no_block(empty_block) { result is none }
  claim if succeeds and result is some(tick) {
    every cell: [Int; n] {
      if @meets_before(cell, tick.value()) and @is_behind(asked, @lane(cell)) { is_declared(cell) }
    }
  }

  block = try declared_block(asked, empty_block)
  exit = @cursor.block_exit(block)
  prove every cell: [Int; n] {
    if @meets_before(cell, exit.value()) and @is_behind(asked, @lane(cell)) { block.has(cell) }
  } by {
    block_covers_lane(self, block, asked, exit.value(), cell)
  }

  exit
}

// Moves the cursor to the last cell of a run that ends at this tick.
inline fn Walker.skip_until<n>(edit self, end: Whole) {
  proved require @is_valid() and not @is_done and @is_between_edges_on_moving_axes()
  proved require end.value() <= @timetable().departure.value()
  claim identical(self, Walker { ..old self, cursor: @cursor }) and @is_same_walk(old self)
  claim every cell: [Int; n] {
    if @cursor.is_before(cell) { (old @cursor).is_before(cell) }
  }

  claim @cursor.is_in_step() and every exit in @cursor.exits { exit.value() > @now.value() }
  claim every cell: [Int; n] { (old self).passes_only_met(@cursor, end.value(), cell) }
  claim @cursor.is_left_by_departure()

  proof left_by_departure(@timetable(), @cursor.cell)
  @cursor.leap(end)
  prove every cell: [Int; n] { (old self).passes_only_met(@cursor, end.value(), cell) } by {
    leap_passes_only_met(old self, @cursor, end.value(), cell)
  }

  proof left_by_departure(@timetable(), @cursor.cell)
}

// The number of the lane that this cell is in.
spec fn Walker.lane<n>(self, cell: [Int; n]) -> Int {
  claim 0 <= result <= @contact.lies_on

  @cursor.lag(cell) & @contact.lies_on
}

// Whether the cell is in the grid, and on each axis the ray has yet to leave it and enters it
// before `tick`.
spec fn Walker.meets_before<n>(self, cell: [Int; n], tick: Int) -> Bool {
  @timetable().edges.has(cell) and every index, axis in @cursor.timetable.axes {
    if axis.direction == 0 {
      cell[index] == axis.first_cell or (@corners is :all_touched and axis.lies_in(cell[index]))
    } else {
      (if axis.direction > 0 {
        cell[index] >= @cursor.cell[index]
      } else {
        cell[index] <= @cursor.cell[index]
      }) and axis.entry_to(cell[index]) < tick
    }
  }
}

// Whether a cursor that leapt from the walker's has only passed the cell if it's met before `tick`.
spec fn Walker.passes_only_met<n>(self, after: Cursor<n>, tick: Int, cell: [Int; n]) -> Bool {
  if @timetable().counts(@corners, cell) and @cursor.is_before(cell) {
    after.is_before(cell) or @meets_before(cell, tick)
  }
}
