// Turns a cursor's moves into steps, following a corner policy, keeping within the grid's edges and
// skipping empty blocks, whose runs it may join.

part proofs/walker

import ./block { Block }
import ./corners { AxisSet, Contact, Corners, has_axis, is_reported }
import ./cursor { Cursor }
import ./step { Face, Step, is_face_entered, new_step }
import ./timetable {
  Timetable, arrives_at_boundary, inside_during_stay, left_by_departure, met_during_stay,
}
import ./whole { Whole }

pub type Walker<n> {
  pub readonly corners: Corners,
  pub readonly now: Whole,
  // The cell that the ray is in just after `now`.
  cursor: Cursor<n>,
  // The boundaries that the ray is on at `now`.
  contact: Contact,
  // Each cell that the ray is on at `now` is one behind the cursor's on some set of axes. Read as
  // numbers, those sets fall in the order of a walk, to 0 for the cursor's own cell. This is the
  // next one to try.
  countdown: AxisSet,
  // This spares a grid that has no edges from testing each cell.
  has_edges: Bool,
  // Whether the last step was a joined run.
  pub readonly is_after_run: Bool,
  is_done: Bool,
}

pub fn Walker.new<n>(timetable: Timetable<n>, corners: Corners) -> Walker<n> {
  require 2 <= n <= 3
  claim result.is_valid() and identical(result.timetable(), timetable)
  claim if timetable.has_share() { result.now.value() == timetable.arrival.value() }
  claim not result.is_after_run
  claim result.corners == corners
    and every cell: [Int; n] { result.is_pending(cell) == timetable.counts(corners, cell) }

  contact = first_contact(timetable)
  var walker = Walker {
    corners,
    now: whole.zero,
    cursor: Cursor(timetable),
    contact,
    countdown: contact.crossed | contact.lies_on,
    has_edges: timetable.edges != Block<n>.everything(),
    is_after_run: false,
    is_done: false,
  }

  if timetable.departure.is_less(timetable.arrival)
      or not timetable.compute_is_level_with_grid(corners) {
    walker.is_done = true
    prove every cell: [Int; n] { not timetable.counts(corners, cell) } by {
      if timetable.counts(corners, cell) { met_during_stay(timetable, corners, cell) }
    }
  } else if whole.zero.is_less(timetable.arrival) {
    walker.leap_to_grid()
  } else {
    prove every cell: [Int; n] { walker.is_pending(cell) == timetable.counts(corners, cell) } by {
      all_pending_at_start(walker, cell)
    }
  }

  walker
}

fn first_contact<n>(timetable: Timetable<n>) -> Contact {
  require 2 <= n <= 3
  claim result.is_start and result.crossed < 1 << n and result.lies_on < 1 << n
  claim result.high_sides < 1 << n and (result.high_sides & ~result.lies_on) == 0
  claim every index, axis in timetable.axes {
    has_axis(result.crossed, index) == (axis.direction != 0 and axis.starts_on_boundary)
      and has_axis(result.lies_on, index) == (axis.direction == 0 and axis.starts_on_boundary)
      and has_axis(result.high_sides, index) == timetable.is_along_high_side(index)
  }

  var crossed = 0, lies_on = 0, high_sides = 0
  for index, axis in timetable.axes {
    if axis.starts_on_boundary {
      if axis.direction == 0 { lies_on |= 1 << index } else { crossed |= 1 << index }
      if timetable.compute_is_along_high_side(index) { high_sides |= 1 << index }
    }
  }

  Contact { crossed, lies_on, high_sides, is_start: true }
}

// Moves from the ray's start, which is outside the grid, to the moment at which it arrives.
fn Walker.leap_to_grid<n>(edit self) {
  proved require @is_on_ray() and not @is_done and @now.value() == 0
  proved require 0 < @timetable().arrival.value() <= @timetable().departure.value()
  claim @is_valid() and @is_same_walk(old self) and @now.value() == @timetable().arrival.value()
  claim every cell: [Int; n] { @is_pending(cell) == @timetable().counts(@corners, cell) }

  arrival = @cursor.timetable.arrival
  @countdown = 0
  @cursor.leap(arrival)
  proof arrives_at_boundary(@timetable(), @cursor.cell)
  prove every cell: [Int; n] {
    if @timetable().counts(@corners, cell) { @cursor.is_before(cell) }
  } by {
    met_during_stay(@timetable(), @corners, cell)
  }

  @leave_cell(arrival)
}

// Returns the next step, with or without joining. This is inline so that a walk which never joins
// has none of the code for it.
pub inline fn Walker.advance<n, E>(
  edit self,
  join_runs: Bool,
  empty_block: fn([Int; n]) -> Block<n>? fails E,
) -> Step<n>? fails E {
  proved require @is_valid()
  claim if succeeds { @is_valid() and @is_same_walk(old self) }
  claim if succeeds and result is some(step) { @took_step(old self, step) }
  claim if succeeds and result is some(step) { @skipped_only_declared(old self, step) }
  claim if succeeds and knows_no_block(empty_block) { result?.is_skipped != true }
  claim if succeeds and result is none { (old self).is_complete() }
  claim if succeeds and join_runs and result is some(step) { @kept_runs_apart(old self, step) }

  if join_runs { @next_joined(empty_block) } else { @next(empty_block) }
}

// Like `next`, but a run goes on through each empty block that the ray passes straight into.
fn Walker.next_joined<n, E>(edit self, empty_block: fn([Int; n]) -> Block<n>? fails E) -> Step<n>?
    fails E {
  proved require @is_valid()
  claim if succeeds { @is_valid() and @is_same_walk(old self) }
  claim if succeeds and result is some(step) { @took_step(old self, step) }
  claim if succeeds and result is some(step) { @skipped_only_declared(old self, step) }
  claim if succeeds and knows_no_block(empty_block) { result?.is_skipped != true }
  claim if succeeds and result is none { (old self).is_complete() }
  claim if succeeds and result is some(step) { @kept_runs_apart(old self, step) }
  claim before ask<n>(question, _) { (old self).timetable().edges.has(question.cell) }

  // The run ended because this step couldn't be skipped, so there's no need to ask again.
  if @is_after_run {
    @is_after_run = false
    proof same_cells_are_pending(old self, self)
    return @next(_ => none)
  }

  first = try @next(empty_block)
  if not first.is_skipped { return first }
  spec after_first = self
  while @pass_empty(empty_block) {
    decreases @steps_left()

    // This is what `pass_empty` requires, which each importer proves again.
    invariant @is_valid() and @is_same_walk(after_first)

    // The run only grows, and only by cells that are declared empty.
    invariant @has_moved_on(after_first) and @settled_only_declared(after_first)
  }

  spec after_last = self
  @is_after_run = true
  proof same_cells_are_pending(after_last, self)
  run = @run_from(first)
  proof longer_run_is_a_step(old self, after_first, self, first, run)

  run
}

// Moves past the next step if that's declared empty, or else returns false.
fn Walker.pass_empty<n, E>(edit self, empty_block: fn([Int; n]) -> Block<n>? fails E) -> Bool
    fails E {
  proved require @is_valid()
  claim if succeeds { @is_valid() and @has_moved_on(old self) }
  claim if succeeds { @settled_only_declared(old self) }
  claim if succeeds and result { @steps_left() < (old self).steps_left() }
  claim before ask<n>(question, _) { (old self).timetable().edges.has(question.cell) }

  if @is_done { return false }

  // A cell that's grazed between two blocks may be the first hit, so it has to be empty too.
  countdown = @countdown
  if @next_grazed() is some(grazed) {
    is_empty = if @is_along_side() {
      @skip_along_side(grazed.cell, empty_block)
    } else {
      declared_block(grazed.cell, empty_block) is not none
    }

    if not is_empty { @countdown = countdown }
    return is_empty
  }

  if not @cursor.timetable.edges.has(@cursor.cell) { return false }
  proof grid_is_across_high_sides(self, @cursor.cell)
  if not @skip_empty(@cursor.cell, empty_block) { return false }
  @leave_cell(@cursor.next_exit())

  true
}

// Returns the next step, or none if the walk is complete.
pub inline fn Walker.next<n, E>(
  edit self,
  empty_block: fn([Int; n]) -> Block<n>? fails E,
) -> Step<n>? fails E {
  proved require @is_valid()
  claim if succeeds { @is_valid() and @is_same_walk(old self) }
  claim if succeeds and result is some(step) { @took_step(old self, step) }
  claim if succeeds and result is some(step) { @skipped_only_declared(old self, step) }
  claim if succeeds and knows_no_block(empty_block) { result?.is_skipped != true }
  claim if succeeds and result is none { (old self).is_complete() }
  claim if succeeds { @is_after_run == old @is_after_run }

  while not @is_done {
    decreases @steps_left()
    invariant @is_valid() and @has_only_waited(old self)

    if @countdown != 0 and @next_grazed() is some(step) {
      spec after_first = self
      if not @is_along_side() or not @skip_along_side(step.cell, empty_block) { return step }
      run = @run_from(step)
      proof longer_run_is_a_step(old self, after_first, self, step, run)
      return run
    }

    if not @has_edges or @cursor.timetable.edges.has(@cursor.cell) {
      return @next_crossed(empty_block)
    }

    @pass_outside()
  }

  none
}

// Whether the ray goes on along the cell that was just grazed, on a high side. That cell is the one
// across the side from the cursor's, and is the last of the grid's to be reported at `now`.
inline fn Walker.is_along_side<n>(self) -> Bool {
  @countdown + 1 == @contact.high_sides and @now.is_less(@cursor.timetable.duration)
}

// Moves past the empty run that begins at that cell, or returns false if there's none.
inline fn Walker.skip_along_side<n, E>(
  edit self,
  first: [Int; n],
  empty_block: fn([Int; n]) -> Block<n>? fails E,
) -> Bool fails E {
  proved require @is_valid() and not @is_done and @is_along_side() and @leads_with(first)
  claim if succeeds and not result { identical(self, old self) }
  claim if succeeds and result { @is_valid() and @has_moved_on(old self) }
  claim if succeeds and result { is_declared(first) and @settled_only_declared(old self) }
  claim if succeeds and result {
    @timetable().is_along_high_side_from(first, (old @now).value()) and not @timetable().has_share()
  }

  claim if succeeds and knows_no_block(empty_block) { not result }
  claim if succeeds { @is_after_run == old @is_after_run }

  proof lead_is_along_high_side(self, first)
  prove every cell: [Int; n] {
    @is_pending(cell) == (@timetable().counts(@corners, cell) and @cursor.is_before(cell))
  } by {
    side_leaves_only_cells_ahead(self, cell)
  }

  if not @skip_empty(first, empty_block) { return false }
  @countdown = 0
  @leave_cell(@cursor.next_exit())

  true
}

// The run from this step until `now`. One along a high side has no share, so it exits as it enters.
inline fn Walker.run_from<n>(self, first: Step<n>) -> Step<n> {
  exit = if @cursor.timetable.compute_has_share() { @now } else { first.entry_tick }
  new_step(first.cell, first.face, true, first.entry_tick, exit, first.duration)
}

// The cursor is outside the grid if the ray has left it, or lies on one of its high sides. There it
// grazes another of the grid's cells at each boundary. This isn't inline, to keep a walk's loop
// small.
fn Walker.pass_outside<n>(edit self) {
  proved require @is_valid() and not @is_done and @countdown == 0 and not @is_inside()
  claim @is_valid() and @has_only_waited(old self) and 0 <= @steps_left() < (old self).steps_left()

  proof cursor_is_inside(self)
  if @now.is_less(@cursor.timetable.departure) {
    proof left_by_departure(@timetable(), @cursor.cell)
    @leave_cell(@cursor.next_exit())
  } else {
    prove every cell: [Int; n] {
      if @timetable().counts(@corners, cell) { not @cursor.is_before(cell) }
    } by {
      met_during_stay(@timetable(), @corners, cell)
    }

    @is_done = true
  }
}

// Returns the step for the cursor's cell, or for the empty run that begins there, and moves on.
inline fn Walker.next_crossed<n, E>(
  edit self,
  empty_block: fn([Int; n]) -> Block<n>? fails E,
) -> Step<n> fails E {
  proved require @is_valid() and not @is_done and @countdown == 0 and @is_inside()
  claim if succeeds { @is_valid() and @is_same_walk(old self) }
  claim if succeeds { @took_step(old self, result) }
  claim if succeeds { @skipped_only_declared(old self, result) }
  claim if succeeds and knows_no_block(empty_block) { not result.is_skipped }

  proof cursor_is_inside(self)
  proof grid_is_across_high_sides(self, @cursor.cell)
  prove every later: [Int; n] {
    if @now.value() == @duration() and @timetable().counts(@corners, later) {
      not @cursor.is_before(later)
    }
  } by {
    nothing_after_end(self, later)
  }

  cell = @cursor.cell

  // A cell that's entered at the ray's end is only grazed, so it can't begin a run. That's tested
  // second so that a cell with no block doesn't pay for it.
  is_skipped = @skip_empty(cell, empty_block) and @now.is_less(@cursor.timetable.duration)
  exit = @cursor.next_exit()
  step = new_step(cell, @face(@contact.crossed), is_skipped, @now, exit, @cursor.timetable.duration)
  proof cursor_step_is_true(old self, step)
  proof countdown_is_in_order(old self, cell)
  @leave_cell(exit)

  step
}

// Moves the cursor to the end of the empty run that begins at `first`, or returns false if there's
// none. That cell is the cursor's own, or the one across a high side from it.
inline fn Walker.skip_empty<n, E>(
  edit self,
  first: [Int; n],
  empty_block: fn([Int; n]) -> Block<n>? fails E,
) -> Bool fails E {
  proved require @is_valid() and not @is_done and @leads_with(first)
  claim identical(self, Walker { ..old self, cursor: @cursor }) and @is_same_walk(old self)
  claim if succeeds and not result { identical(self, old self) }
  claim if succeeds and result { is_declared(first) }
  claim if succeeds and knows_no_block(empty_block) { not result }
  claim if succeeds {
    every cell: [Int; n] {
      if @cursor.is_before(cell) { (old @cursor).is_before(cell) }
    }
  }

  claim if succeeds {
    @cursor.is_in_step() and every exit in @cursor.exits { exit.value() > @now.value() }
  }

  claim if succeeds {
    every cell: [Int; n] { passed_only_declared(@cursor, old @cursor, @corners, cell) }
  }

  claim if succeeds {
    @timetable().departure.value() == @duration()
      or any exit in @cursor.exits { exit.value() <= @timetable().departure.value() }
  }

  proof lead_is_between_edges(self, first)
  proof left_by_departure(@timetable(), @cursor.cell)
  tick = @empty_until(first, empty_block) else return false
  @cursor.leap(tick)
  prove every cell: [Int; n] { passed_only_declared(@cursor, old @cursor, @corners, cell) } by {
    leap_passes_only_met(old self, @cursor, tick.value(), cell)
  }

  proof left_by_departure(@timetable(), @cursor.cell)

  true
}

// Returns the next cell that the policy reports at `now`, before the cursor's.
fn Walker.next_grazed<n>(edit self) -> Step<n>? {
  proved require @is_valid() and not @is_done
  claim identical(self, Walker { ..old self, countdown: @countdown })
  claim if result is some(step) {
    step.is_true_of(@timetable())
      and not step.is_skipped
      and step.entry_tick.value() == @now.value() == step.exit_tick.value()
      and (old self).is_pending(step.cell)
      and (old self).is_next(step.cell)
      and @countdown < old @countdown
      and @is_behind(step.cell, @countdown + 1)
  } else {
    @countdown == 0
  }

  claim every cell: [Int; n] {
    @is_pending(cell)
      == ((old self).is_pending(cell) and not (result is some(step) and step.cell == cell))
  }

  while @countdown != 0 {
    spec before = self
    behind = @countdown
    @countdown -= 1
    if is_reported(@corners, @contact, behind) {
      face = @face(@contact.crossed & ~behind)
      proof room_behind_contact(before, behind)
      cell = @cursor.cell_behind(behind)
      proof grazed_cell_is_entered(before, cell)
      proof countdown_is_in_order(before, cell)
      proof face_is_entered(before, cell, behind, face)
      prove every other: [Int; n] {
        @is_pending(other) == (before.is_pending(other) and other != cell)
      } by {
        graze_settles_one(before, cell, other)
      }

      if not @cursor.timetable.edges.has(cell) { continue }
      return new_step(cell, face, false, @now, @now, @cursor.timetable.duration)
    }
  }

  none
}

inline fn Walker.leave_cell<n>(edit self, take exit: Whole) {
  proved require every later in @cursor.exits { exit.value() <= later.value() }
  proved require exit.value() == @duration()
    or any later in @cursor.exits { exit.value() == later.value() }
  proved require 2 <= n <= 3
    and not @is_done
    and @countdown == 0
    and @is_lies_on_right()
    and @are_high_sides_right()
    and (@has_edges or @timetable().edges.is_everything())
    and 0 < exit.value()
    and @timetable().arrival.value() <= exit.value() <= @timetable().departure.value()
  proved require @cursor.is_in_step()
  claim @is_valid() and @now.value() == (old exit).value() and @is_same_walk(old self)
  claim @is_done or any later in (old @cursor).exits { @now.value() == later.value() }
  claim every cell: [Int; n] {
    @is_pending(cell) == (@timetable().counts(@corners, cell) and (old @cursor).is_before(cell))
  }

  if exit.is_less(@cursor.timetable.duration) or @touches_more_at_end() {
    @contact = Contact { ..@contact, crossed: @cursor.cross(exit), is_start: false }
    if not @contact.is_plain() { @countdown = @contact.crossed | @contact.lies_on }
  } else {
    @is_done = true
  }

  @now = exit
  prove every cell: [Int; n] {
    @is_pending(cell) == (@timetable().counts(@corners, cell) and (old @cursor).is_before(cell))
  } by {
    if not @is_done { crossing_loses_none(old @cursor, self, cell) }
  }
}

// Whether the ray ends on a boundary, and the policy counts the cells beyond it.
fn Walker.touches_more_at_end<n>(self) -> Bool {
  @corners is :all_touched and @cursor.exits.any(exit => exit.equals(@cursor.timetable.duration))
}

// The tick until which all the cells that the policy would report are declared empty, or none if
// one of them isn't even now.
inline fn Walker.empty_until<n, E>(
  self,
  first: [Int; n],
  empty_block: fn([Int; n]) -> Block<n>? fails E,
) -> Whole? fails E {
  proved require @is_valid() and not @is_done and @leads_with(first)
  claim if succeeds and result is some(tick) { tick.value() <= @timetable().departure.value() }
  claim if succeeds and result is not none { is_declared(first) }
  claim if succeeds and knows_no_block(empty_block) { result is none }
  claim if succeeds and result is some(tick) {
    every cell: [Int; n] {
      if @meets_before(cell, tick.value()) { is_declared(cell) }
    }
  }

  proof lead_is_between_edges(self, first)
  prove every cell: [Int; n] {
    if @timetable().edges.has(cell) { @lane(cell) >= @contact.high_sides }
  } by {
    grid_is_across_high_sides(self, cell)
  }

  var until = try @lane_empty_until(first, empty_block)
  if @corners is not :all_touched { return until }

  // A ray that lies on a boundary also touches the cells across it, which may be in other blocks.
  for lane in @contact.high_sides + 1..@contact.lies_on + 1 {
    // Each lane so far is empty for as long as `until`.
    invariant every cell: [Int; n] {
      if @meets_before(cell, until.value()) and @lane(cell) < lane { is_declared(cell) }
    }

    if (lane & ~@contact.lies_on) != 0 { continue }

    // A lane that's beyond one of the grid's sides is outside it all the way, and so is empty.
    proof room_behind_contact(self, lane)
    beside = @cursor.cell_behind(lane)
    prove every cell: [Int; n] {
      if @meets_before(cell, until.value()) and @lane(cell) == lane {
        @timetable().edges.has(beside)
      }
    } by {
      lane_is_inside(self, beside, until.value(), cell)
    }

    if not @cursor.timetable.edges.has(beside) { continue }
    exit = try @lane_empty_until(beside, empty_block)
    if exit.is_less(until) { until = exit }
  }

  until
}

// The same for one lane of cells, whose first is `asked`.
inline fn Walker.lane_empty_until<n, E>(
  self,
  asked: [Int; n],
  empty_block: fn([Int; n]) -> Block<n>? fails E,
) -> Whole? fails E {
  proved require @is_valid() and not @is_done
  claim if succeeds and result is some(tick) { tick.value() <= @timetable().departure.value() }
  claim if succeeds and result is not none { is_declared(asked) }
  claim if succeeds and knows_no_block(empty_block) { result is none }
  claim if succeeds and result is some(tick) {
    every cell: [Int; n] {
      if @meets_before(cell, tick.value()) and @is_behind(asked, @lane(cell)) { is_declared(cell) }
    }
  }

  block = try declared_block(asked, empty_block)
  exit = @cursor.block_exit(block)
  prove every cell: [Int; n] {
    if @meets_before(cell, exit.value()) and @is_behind(asked, @lane(cell)) { block.has(cell) }
  } by {
    block_covers_lane(self, block, asked, exit.value(), cell)
  }

  exit
}

// Asks for an empty block, and ignores one that doesn't hold the cell.
inline fn declared_block<n, E>(
  asked: [Int; n],
  empty_block: fn([Int; n]) -> Block<n>? fails E,
) -> Block<n>? fails E {
  block = try ask(Question { cell: asked }, empty_block)
  note_answer(Answer { asked, block })
  if block.has(asked) { block } else { none }
}

// A claim can't name the calls of a parameter, so `empty_block` must only be called through this.
inline fn ask<n, E>(
  question: Question<n>,
  empty_block: fn([Int; n]) -> Block<n>? fails E,
) -> Block<n>? fails E {
  empty_block(question.cell)
}

// The face that the ray enters by when it crosses these axes.
inline fn Walker.face<n>(self, crossed: AxisSet) -> Face? {
  proved require crossed < 1 << n
  claim @is_face_of(crossed, result)

  if crossed == 0 { return none }
  last = Int(crossed >= 2) + Int(crossed >= 4)
  Face.all[2 * last + Int(@cursor.timetable.axes[last].direction < 0)]
}
