// Turns a cursor's moves into steps, following a corner policy, keeping within the grid's edges and
// skipping empty blocks, whose runs it may join.

part proofs/walker

import ./block { Block }
import ./corners { AxisSet, Contact, Corners, has_axis, is_reported }
import ./cursor { Cursor }
import ./step { Face, Step, is_face_entered, new_step }
import ./timetable {
  Timetable, arrives_at_boundary, inside_during_stay, left_by_departure, met_during_stay,
}
import ./whole { Whole }

pub type Walker<n> {
  pub readonly corners: Corners,
  pub readonly now: Whole,
  // The cell that the ray is in just after `now`.
  cursor: Cursor<n>,
  // The boundaries that the ray is on at `now`.
  contact: Contact,
  // Each cell that the ray is on at `now` is one behind the cursor's on some set of axes. Read as
  // numbers, those sets fall in the order of a walk, to 0 for the cursor's own cell. This is the
  // next one to try.
  countdown: AxisSet,
  // This spares a grid that has no edges from testing each cell.
  has_edges: Bool,
  // Whether the last step was a joined run.
  pub readonly is_after_run: Bool,
  is_done: Bool,
}

pub fn Walker.new<n>(timetable: Timetable<n>, corners: Corners) -> Walker<n> {
  require 2 <= n <= 3
  claim result.is_valid() and identical(result.timetable(), timetable)
  claim if timetable.has_share() { result.now.value() == timetable.arrival.value() }
  claim not result.is_after_run
  claim result.corners == corners
    and every cell: [Int; n] { result.is_pending(cell) == timetable.counts(corners, cell) }

  contact = first_contact(timetable)
  var walker = Walker {
    corners,
    now: whole.zero,
    cursor: Cursor(timetable),
    contact,
    countdown: contact.crossed | contact.lies_on,
    has_edges: timetable.edges != Block<n>.everything(),
    is_after_run: false,
    is_done: false,
  }

  if timetable.departure.is_less(timetable.arrival)
      or not timetable.compute_is_level_with_grid(corners) {
    walker.is_done = true
    prove every cell: [Int; n] { not timetable.counts(corners, cell) } by {
      if timetable.counts(corners, cell) { met_during_stay(timetable, corners, cell) }
    }
  } else if whole.zero.is_less(timetable.arrival) {
    walker.leap_to_grid()
  } else {
    prove every cell: [Int; n] { walker.is_pending(cell) == timetable.counts(corners, cell) } by {
      all_pending_at_start(walker, cell)
    }
  }

  walker
}

fn first_contact<n>(timetable: Timetable<n>) -> Contact {
  require 2 <= n <= 3
  claim result.is_start and result.crossed < 1 << n and result.lies_on < 1 << n
  claim result.high_sides < 1 << n and (result.high_sides & ~result.lies_on) == 0
  claim every index, axis in timetable.axes {
    has_axis(result.crossed, index) == (axis.direction != 0 and axis.starts_on_boundary)
      and has_axis(result.lies_on, index) == (axis.direction == 0 and axis.starts_on_boundary)
      and has_axis(result.high_sides, index) == timetable.is_along_high_side(index)
  }

  var crossed = 0, lies_on = 0, high_sides = 0
  for index, axis in timetable.axes {
    if axis.starts_on_boundary {
      if axis.direction == 0 { lies_on |= 1 << index } else { crossed |= 1 << index }
      if timetable.compute_is_along_high_side(index) { high_sides |= 1 << index }
    }
  }

  Contact { crossed, lies_on, high_sides, is_start: true }
}

// Moves from the ray's start, which is outside the grid, to the moment at which it arrives.
fn Walker.leap_to_grid<n>(edit self) {
  proved require @is_on_ray() and not @is_done and @now.value() == 0
  proved require 0 < @timetable().arrival.value() <= @timetable().departure.value()
  claim @is_valid() and @is_same_walk(old self) and @now.value() == @timetable().arrival.value()
  claim every cell: [Int; n] { @is_pending(cell) == @timetable().counts(@corners, cell) }

  arrival = @cursor.timetable.arrival
  @countdown = 0
  @cursor.leap(arrival)
  proof arrives_at_boundary(@timetable(), @cursor.cell)
  prove every cell: [Int; n] {
    if @timetable().counts(@corners, cell) { @cursor.is_before(cell) }
  } by {
    met_during_stay(@timetable(), @corners, cell)
  }

  @leave_cell(arrival)
}

// Returns the next step, with or without joining. This is inline so that a walk which never joins
// has none of the code for it, and a caller's proof sees the claims of the two that it calls.
pub inline fn Walker.advance<n, E>(
  edit self,
  join_runs: Bool,
  empty_block: fn([Int; n]) -> Block<n>? fails E,
) -> Step<n>? fails E {
  proved require @is_valid()

  if join_runs { @next_joined(empty_block) } else { @next(empty_block) }
}

// Like `next`, but a run goes on through each empty block that the ray passes straight into.
fn Walker.next_joined<n, E>(edit self, empty_block: fn([Int; n]) -> Block<n>? fails E) -> Step<n>?
    fails E {
  proved require @is_valid()
  claim if succeeds { @is_valid() and @is_same_walk(old self) }
  claim if succeeds { @advanced_by(old self, result) }
  claim if succeeds and knows_no_block(empty_block) { result?.is_skipped != true }
  claim if succeeds and result is some(step) { @kept_runs_apart(old self, step) }
  claim before ask<n>(question, _) { (old self).timetable().edges.has(question.cell) }

  // The run ended because this step couldn't be skipped, so there's no need to ask again.
  if @is_after_run {
    @is_after_run = false
    proof same_cells_are_pending(old self, self)
    return @next(_ => none)
  }

  first = try @next(empty_block)
  if not first.is_skipped { return first }
  spec after_first = self
  while @extend_run(empty_block) {
    decreases @steps_left()

    // This is what `extend_run` requires, which each importer proves again.
    invariant @is_valid() and @is_same_walk(after_first)

    // The run only grows, and only by cells that are declared empty.
    invariant @has_moved_on(after_first) and @settled_only_declared(after_first)
  }

  spec after_last = self
  @is_after_run = true
  proof same_cells_are_pending(after_last, self)
  run = @run_from(first)
  proof longer_run_is_a_step(old self, after_first, self, first, run)

  run
}

// Takes the next step into a joined run if that's declared empty, or else returns false.
fn Walker.extend_run<n, E>(edit self, empty_block: fn([Int; n]) -> Block<n>? fails E) -> Bool
    fails E {
  proved require @is_valid()
  claim if succeeds { @is_valid() and @has_moved_on(old self) }
  claim if succeeds { @settled_only_declared(old self) }
  claim if succeeds and result { @steps_left() < (old self).steps_left() }
  claim before ask<n>(question, _) { (old self).timetable().edges.has(question.cell) }

  if @is_done { return false }

  // A cell that's grazed between two blocks may be the first hit, so it has to be empty too.
  countdown = @countdown
  if @next_grazed() is some(grazed) {
    is_empty = declared_block(grazed.cell, empty_block) is not none
    if not is_empty { @countdown = countdown }
    return is_empty
  }

  lead = @lead() else return false
  end = @empty_until(lead, empty_block) else return false
  proof lead_is_pending(self, lead)
  @skip_until(end)
  @leave_cell(@cursor.next_exit())

  true
}

// Returns the next step, or none if the walk is complete.
pub inline fn Walker.next<n, E>(
  edit self,
  empty_block: fn([Int; n]) -> Block<n>? fails E,
) -> Step<n>? fails E {
  proved require @is_valid()
  claim if succeeds { @is_valid() and @is_same_walk(old self) }
  claim if succeeds { @advanced_by(old self, result) }
  claim if succeeds and knows_no_block(empty_block) { result?.is_skipped != true }
  claim if succeeds { @is_after_run == old @is_after_run }

  if @is_done { return none }
  if @countdown != 0 and @next_grazed() is some(step) { return step }
  @next_lead(try @lead(), empty_block)
}

// Whether the lead may begin a run. It can't at the ray's end, where it's touched at one point.
inline fn Walker.may_begin_run<n>(self) -> Bool { @now.is_less(@cursor.timetable.duration) }

// The axes on which the lead is behind the cursor's cell.
inline fn Walker.lead_axes<n>(self) -> AxisSet {
  if @contact.high_sides != 0 and @may_begin_run() { @contact.high_sides } else { 0 }
}

spec fn Walker.is_at_lead<n>(self) -> Bool { @countdown == @lead_axes() }

// Returns the lead, or none if that's outside the grid, which the ray has then left.
inline fn Walker.lead<n>(self) -> [Int; n]? {
  proved require @is_valid() and not @is_done and @is_at_lead()
  claim if result is some(cell) { @leads_with(cell) } else { @is_complete() }

  proof room_behind_contact(self, @countdown)
  var cell = @cursor.cell
  if @countdown != 0 { cell = @cursor.cell_behind(@countdown) }
  if not @has_edges or @cursor.timetable.edges.has(cell) {
    proof grid_is_across_high_sides(self, cell)
    return cell
  }

  proof lead_outside_ends_the_walk(self, cell)
  none
}

// The run from this step until `now`. One along a high side has no share, so it exits as it enters.
inline fn Walker.run_from<n>(self, first: Step<n>) -> Step<n> {
  exit = if @cursor.timetable.compute_has_share() { @now } else { first.entry_tick }
  new_step(first.cell, first.face, true, first.entry_tick, exit, first.duration)
}

// Returns the step for the lead, or for the run that begins there, and moves on.
inline fn Walker.next_lead<n, E>(
  edit self,
  lead: [Int; n],
  empty_block: fn([Int; n]) -> Block<n>? fails E,
) -> Step<n> fails E {
  proved require @is_valid() and not @is_done and @leads_with(lead)
  claim if succeeds { @is_valid() and @is_same_walk(old self) }
  claim if succeeds { @advanced_by(old self, result) }
  claim if succeeds and knows_no_block(empty_block) { not result.is_skipped }

  proof lead_is_pending(self, lead)
  proof lead_has_the_share(self, lead)

  // The question comes first so that a cell with no block doesn't pay for the other test.
  var is_skipped = false
  if @empty_until(lead, empty_block) is some(end) and @may_begin_run() {
    @skip_until(end)
    is_skipped = true
  }

  exit = @cursor.next_exit()
  step = new_step(
    lead,
    @face(@contact.crossed),
    is_skipped,
    @now,
    if @countdown == 0 { exit } else { @now },
    @cursor.timetable.duration,
  )

  proof lead_step_is_true(old self, step)
  @leave_cell(exit)

  step
}

// Moves the cursor to the last cell of the run that goes from the lead until this tick.
inline fn Walker.skip_until<n>(edit self, end: Whole) {
  proved require @is_valid() and not @is_done and @is_between_edges_on_moving_axes()
  proved require end.value() <= @timetable().departure.value()
  claim identical(self, Walker { ..old self, cursor: @cursor }) and @is_same_walk(old self)
  claim every cell: [Int; n] {
    if @cursor.is_before(cell) { (old @cursor).is_before(cell) }
  }

  claim @cursor.is_in_step() and every exit in @cursor.exits { exit.value() > @now.value() }
  claim every cell: [Int; n] { (old self).passes_only_met(@cursor, end.value(), cell) }
  claim @cursor.is_left_by_departure()

  proof left_by_departure(@timetable(), @cursor.cell)
  @cursor.leap(end)
  prove every cell: [Int; n] { (old self).passes_only_met(@cursor, end.value(), cell) } by {
    leap_passes_only_met(old self, @cursor, end.value(), cell)
  }

  proof left_by_departure(@timetable(), @cursor.cell)
}

// Returns the next cell that the policy reports at `now`, before the lead.
inline fn Walker.next_grazed<n>(edit self) -> Step<n>? {
  proved require @is_valid() and not @is_done
  claim identical(self, Walker { ..old self, countdown: @countdown }) and @is_valid()
  claim @countdown <= old @countdown
  claim if result is some(step) {
    step.is_true_of(@timetable())
      and not step.is_skipped
      and step.entry_tick.value() == @now.value() == step.exit_tick.value()
      and (old self).is_pending(step.cell)
      and (old self).is_next(step.cell)
      and @countdown < old @countdown
  } else {
    @is_at_lead()
  }

  claim every cell: [Int; n] {
    @is_pending(cell)
      == ((old self).is_pending(cell) and not (result is some(step) and step.cell == cell))
  }

  lead_axes = @lead_axes()
  while @countdown > lead_axes {
    spec before = self
    behind = @countdown
    @countdown -= 1
    if is_reported(@corners, @contact, behind) {
      face = @face(@contact.crossed & ~behind)
      proof room_behind_contact(before, behind)
      cell = @cursor.cell_behind(behind)
      proof grazed_cell_is_entered(before, cell)
      proof countdown_is_in_order(before, cell)
      proof face_is_entered(before, cell, behind, face)
      prove every other: [Int; n] {
        @is_pending(other) == (before.is_pending(other) and other != cell)
      } by {
        graze_settles_one(before, cell, other)
      }

      if not @cursor.timetable.edges.has(cell) { continue }
      return new_step(cell, face, false, @now, @now, @cursor.timetable.duration)
    }
  }

  none
}

inline fn Walker.leave_cell<n>(edit self, take exit: Whole) {
  proved require every later in @cursor.exits { exit.value() <= later.value() }
  proved require exit.value() == @duration()
    or any later in @cursor.exits { exit.value() == later.value() }
  proved require 2 <= n <= 3
    and not @is_done
    and @countdown <= @contact.lies_on
    and @is_lies_on_right()
    and @are_high_sides_right()
    and (@has_edges or @timetable().edges.is_everything())
    and 0 < exit.value()
    and @timetable().arrival.value() <= exit.value() <= @timetable().departure.value()
  proved require @cursor.is_in_step()
  claim @is_valid() and @now.value() == (old exit).value() and @is_same_walk(old self)
  claim @is_done or any later in (old @cursor).exits { @now.value() == later.value() }
  claim every cell: [Int; n] {
    @is_pending(cell) == (@timetable().counts(@corners, cell) and (old @cursor).is_before(cell))
  }

  if exit.is_less(@cursor.timetable.duration) or @touches_more_at_end() {
    @contact.crossed = @cursor.cross(exit)
    @contact.is_start = false
    if not @contact.is_plain() { @countdown = @contact.crossed | @contact.lies_on }
  } else {
    @is_done = true
  }

  @now = exit
  prove every cell: [Int; n] {
    @is_pending(cell) == (@timetable().counts(@corners, cell) and (old @cursor).is_before(cell))
  } by {
    if not @is_done { crossing_loses_none(old @cursor, self, cell) }
  }
}

// Whether the ray ends on a boundary, and the policy counts the cells beyond it.
fn Walker.touches_more_at_end<n>(self) -> Bool {
  @corners is :all_touched and @cursor.exits.any(exit => exit.equals(@cursor.timetable.duration))
}

// The tick until which all the cells that the policy would report are declared empty, or none if
// one of them isn't even now.
inline fn Walker.empty_until<n, E>(
  self,
  lead: [Int; n],
  empty_block: fn([Int; n]) -> Block<n>? fails E,
) -> Whole? fails E {
  proved require @is_valid() and not @is_done and @leads_with(lead)
  claim if succeeds and result is some(tick) { tick.value() <= @timetable().departure.value() }
  claim if succeeds and result is not none { is_declared(lead) }
  claim if succeeds and knows_no_block(empty_block) { result is none }
  claim if succeeds and result is some(tick) {
    every cell: [Int; n] {
      if @meets_before(cell, tick.value()) { is_declared(cell) }
    }
  }

  proof lead_is_between_edges(self, lead)
  prove every cell: [Int; n] {
    if @timetable().edges.has(cell) { @lane(cell) >= @contact.high_sides }
  } by {
    grid_is_across_high_sides(self, cell)
  }

  var until = try @lane_empty_until(lead, empty_block)
  if @corners is not :all_touched { return until }

  // A ray that lies on a boundary also touches the cells across it, which may be in other blocks.
  for lane in @contact.high_sides + 1..@contact.lies_on + 1 {
    // Each lane so far is empty for as long as `until`.
    invariant every cell: [Int; n] {
      if @meets_before(cell, until.value()) and @lane(cell) < lane { is_declared(cell) }
    }

    if (lane & ~@contact.lies_on) != 0 { continue }

    // A lane that's beyond one of the grid's sides is outside it all the way, and so is empty.
    proof room_behind_contact(self, lane)
    beside = @cursor.cell_behind(lane)
    prove every cell: [Int; n] {
      if @meets_before(cell, until.value()) and @lane(cell) == lane {
        @timetable().edges.has(beside)
      }
    } by {
      lane_is_inside(self, beside, until.value(), cell)
    }

    if not @cursor.timetable.edges.has(beside) { continue }
    exit = try @lane_empty_until(beside, empty_block)
    if exit.is_less(until) { until = exit }
  }

  until
}

// The same for one lane of cells, whose first is `asked`.
inline fn Walker.lane_empty_until<n, E>(
  self,
  asked: [Int; n],
  empty_block: fn([Int; n]) -> Block<n>? fails E,
) -> Whole? fails E {
  proved require @is_valid() and not @is_done
  claim if succeeds and result is some(tick) { tick.value() <= @timetable().departure.value() }
  claim if succeeds and result is not none { is_declared(asked) }
  claim if succeeds and knows_no_block(empty_block) { result is none }
  claim if succeeds and result is some(tick) {
    every cell: [Int; n] {
      if @meets_before(cell, tick.value()) and @is_behind(asked, @lane(cell)) { is_declared(cell) }
    }
  }

  block = try declared_block(asked, empty_block)
  exit = @cursor.block_exit(block)
  prove every cell: [Int; n] {
    if @meets_before(cell, exit.value()) and @is_behind(asked, @lane(cell)) { block.has(cell) }
  } by {
    block_covers_lane(self, block, asked, exit.value(), cell)
  }

  exit
}

// Asks for an empty block, and ignores one that doesn't hold the cell.
inline fn declared_block<n, E>(
  asked: [Int; n],
  empty_block: fn([Int; n]) -> Block<n>? fails E,
) -> Block<n>? fails E {
  block = try ask(Question { cell: asked }, empty_block)
  note_answer(Answer { asked, block })
  if block.has(asked) { block } else { none }
}

// A claim can't name the calls of a parameter, so `empty_block` must only be called through this.
inline fn ask<n, E>(
  question: Question<n>,
  empty_block: fn([Int; n]) -> Block<n>? fails E,
) -> Block<n>? fails E {
  empty_block(question.cell)
}

// The face that the ray enters by when it crosses these axes.
inline fn Walker.face<n>(self, crossed: AxisSet) -> Face? {
  proved require crossed < 1 << n
  claim @is_face_of(crossed, result)

  if crossed == 0 { return none }
  last = Int(crossed >= 2) + Int(crossed >= 4)
  Face.all[2 * last + Int(@cursor.timetable.axes[last].direction < 0)]
}
