// Turns a cursor's moves into steps, following a corner policy and skipping empty blocks.
import ./block { Block }
import ./corners { AxisSet, Contact, Corners, has_axis, is_reported }
import ./cursor { Cursor }
import ./step { Face, Step, new_step }
import ./timetable { Timetable }
import ./whole { Whole }

pub type Walker<n> {
  corners: Corners,
  pub readonly now: Whole,
  // The cell that the ray is in just after `now`.
  cursor: Cursor<n>,
  // The boundaries that the ray is on at `now`.
  contact: Contact,
  // The cells that are grazed at `now` come before the cursor's. This counts down through them.
  behind: AxisSet,
  is_done: Bool,
}

pub spec fn Walker.duration<n>(self) -> Int { @cursor.timetable.duration.value() }

pub spec fn Walker.is_valid<n>(self) -> Bool {
  0 <= @now.value() <= @duration()
    and if @is_done {
      @now.value() == @duration()
    } else {
      @cursor.is_at(@now.value()) and @is_contact_right()
    }
}

spec fn Walker.is_contact_right<n>(self) -> Bool {
  @contact.crossed < 1 << n
    and @contact.is_start == (@now.value() == 0)
    and @is_lies_on_right()
    and every index, axis in @cursor.timetable.axes {
      has_axis(@contact.crossed, index)
        == (axis.direction != 0
          and @cursor.exits[index].value() == @now.value() + axis.period.value())
    }
}

spec fn Walker.is_lies_on_right<n>(self) -> Bool {
  @contact.lies_on < 1 << n and every index, axis in @cursor.timetable.axes {
    has_axis(@contact.lies_on, index) == (axis.direction == 0 and axis.starts_on_boundary)
  }
}

pub spec fn Walker.timetable<n>(self) -> Timetable<n> { @cursor.timetable }

pub fn Walker.new<n>(timetable: Timetable<n>, corners: Corners) -> Walker<n> {
  require 2 <= n <= 3
  claim result.is_valid() and result.now.value() == 0 and identical(result.timetable(), timetable)

  var crossed = 0, lies_on = 0
  for index, axis in timetable.axes {
    if axis.starts_on_boundary {
      if axis.direction == 0 { lies_on |= 1 << index } else { crossed |= 1 << index }
    }
  }

  Walker {
    corners,
    now: whole.zero,
    cursor: Cursor(timetable),
    contact: Contact { crossed, lies_on, is_start: true },
    behind: crossed | lies_on,
    is_done: false,
  }
}

// Returns the next step, or none if the walk is complete.
pub inline fn Walker.next<n, E>(
  edit self,
  empty_block: fn([Int; n]) -> Block<n>? fails E,
) -> Step<n>? fails E {
  proved require @is_valid()
  claim identical(@timetable(), (old self).timetable())
  claim if succeeds { @is_valid() }
  claim if succeeds and result is none { (old @now).value() == @duration() }
  claim if succeeds and result is some(step) {
    step.duration.value() == @duration()
      and (old @now).value() == step.entry_tick.value() <= step.exit_tick.value() == @now.value()
  }

  claim if succeeds and result is some(step) { step.is_true_of(@timetable()) }

  if @is_done { return none }
  if @behind != 0 and @next_grazed() is some(step) { return step }
  cell = @cursor.cell
  empty_until = @empty_until(empty_block)
  if empty_until is some(tick) { @cursor.leap(tick) }
  exit = @cursor.next_exit()
  is_skipped = empty_until is not none
  step = new_step(cell, @face(@contact.crossed), is_skipped, @now, exit, @cursor.timetable.duration)
  @leave_cell(exit)
  step
}

// Returns the next cell that the policy reports at `now`, before the cursor's.
fn Walker.next_grazed<n>(edit self) -> Step<n>? {
  claim identical(self, Walker { ..old self, behind: @behind })
  claim if result is some(step) {
    step.duration.value() == @duration()
      and step.entry_tick.value() == @now.value() == step.exit_tick.value()
  }

  proved require @is_valid() and not @is_done
  claim if result is some(step) { step.is_true_of(@timetable()) }

  while @behind != 0 {
    behind = @behind
    @behind -= 1
    if is_reported(@corners, @contact, behind) {
      face = @face(@contact.crossed & ~behind)
      cell = @cursor.cell_behind(behind)
      return new_step(cell, face, false, @now, @now, @cursor.timetable.duration)
    }
  }

  none
}

inline fn Walker.leave_cell<n>(edit self, take exit: Whole) {
  proved require not @is_done and @is_lies_on_right() and 0 < exit.value() <= @duration()
  proved require @cursor.is_at(exit.value() - 1)
    or (exit.value() == @duration() and @cursor.is_at(exit.value()))
  claim @is_valid()
    and @now.value() == (old exit).value()
    and identical(@timetable(), (old self).timetable())

  if exit.is_less(@cursor.timetable.duration) or @touches_more_at_end() {
    @contact = Contact { ..@contact, crossed: @cursor.cross(exit), is_start: false }
    if not @contact.is_plain() { @behind = @contact.crossed | @contact.lies_on }
  } else {
    @is_done = true
  }

  @now = exit
}

// Whether the ray ends on a boundary, and the policy counts the cells beyond it.
fn Walker.touches_more_at_end<n>(self) -> Bool {
  @corners is :all_touched and @cursor.exits.any(exit => exit.equals(@cursor.timetable.duration))
}

// The tick until which all the cells that the policy would report are declared empty, or none if
// one of them isn't even now.
inline fn Walker.empty_until<n, E>(self, empty_block: fn([Int; n]) -> Block<n>? fails E) -> Whole?
    fails E {
  claim if succeeds and result is some(tick) { tick.value() <= @duration() }

  var until = @cursor.block_exit(try block_at(@cursor.cell, empty_block))
  if @corners is not :all_touched { return until }

  // A ray that lies on a boundary also touches the cells across it, which may be in other blocks.
  for behind in 1..=@contact.lies_on {
    if (behind & ~@contact.lies_on) != 0 { continue }
    exit = @cursor.block_exit(try block_at(@cursor.cell_behind(behind), empty_block))
    if exit.is_less(until) { until = exit }
  }

  until
}

// Asks the caller for an empty block, and ignores one that doesn't hold the cell.
inline fn block_at<n, E>(
  cell: [Int; n],
  empty_block: fn([Int; n]) -> Block<n>? fails E,
) -> Block<n>? fails E {
  block = try empty_block(cell)
  if block.has(cell) { block } else { none }
}

// The face that the ray enters by when it crosses these axes.
inline fn Walker.face<n>(self, crossed: AxisSet) -> Face? {
  if crossed == 0 { return none }
  last = Int(crossed >= 2) + Int(crossed >= 4)
  Face.all[2 * last + Int(@cursor.timetable.axes[last].direction < 0)]
}
