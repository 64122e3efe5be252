// Moves along a ray's timetable, a step at a time.
import ./block { Block }
import ./corners { AxisSet, Contact, Corners, is_reported }
import ./step { Face, Step, new_step }
import ./timetable { Timetable }
import ./whole { Whole }

pub type Walker<n> {
  timetable: read Timetable<n>,
  corners: Corners,
  // The cell that the ray is in just after `now`, and the tick at which each axis moves on from it.
  cell: [Int; n],
  exits: [Whole; n],
  now: Whole,
  // The boundaries that the ray is on at `now`.
  contact: Contact,
  // The cells that are grazed at `now` come before `cell`. This counts down through them.
  behind: AxisSet,
  is_done: Bool,
}

pub fn Walker.new<n>(timetable: Timetable<n>, corners: Corners) -> Walker<n> {
  require 2 <= n <= 3

  var cell = [0; n], exits = [whole.zero; n], crossed = 0, lies_on = 0
  for index, axis in timetable.axes {
    cell[index] = axis.first_cell
    exits[index] = axis.first_exit
    if axis.starts_on_boundary {
      if axis.direction == 0 { lies_on |= 1 << index } else { crossed |= 1 << index }
    }
  }

  Walker {
    timetable,
    corners,
    cell,
    exits,
    now: whole.zero,
    contact: Contact { crossed, lies_on, is_start: true },
    behind: crossed | lies_on,
    is_done: false,
  }
}

// Returns the next step, or none if the walk is complete.
pub inline fn Walker.next<n, E>(
  edit self,
  empty_block: fn([Int; n]) -> Block<n>? fails E,
) -> Step<n>? fails E {
  if @is_done { return none }
  if @behind != 0 and @next_grazed() is some(step) { return step }
  cell = @cell
  empty_until = @empty_until(empty_block)
  if empty_until is some(tick) { @leap(tick) }
  exit = @next_exit()
  step = new_step(
    cell,
    @face(@contact.crossed),
    empty_until is not none,
    @now,
    exit,
    @timetable.duration,
  )
  if exit.is_less(@timetable.duration) or @touches_more_at_end() {
    @cross(exit)
  } else {
    @is_done = true
  }

  step
}

// Returns the next cell that the policy reports at `now`, before the current one.
fn Walker.next_grazed<n>(edit self) -> Step<n>? {
  while @behind != 0 {
    behind = @behind
    @behind -= 1
    if is_reported(@corners, @contact, behind) {
      face = @face(@contact.crossed & ~behind)
      return new_step(@cell_behind(behind), face, false, @now, @now, @timetable.duration)
    }
  }

  none
}

// The cell that's one back on these axes. Where the ray lies on a boundary, that's the lower cell.
fn Walker.cell_behind<n>(self, behind: AxisSet) -> [Int; n] {
  var cell = @cell
  for index, axis in @timetable.axes {
    if (behind & (1 << index)) != 0 {
      cell[index] += if axis.direction < 0 { 1 } else { -1 }
    }
  }

  cell
}

// Whether the ray ends on a boundary, and the policy counts the cells beyond it.
fn Walker.touches_more_at_end<n>(self) -> Bool {
  @corners is :all_touched and @exits.any(exit => exit.equals(@timetable.duration))
}

// The tick until which all the cells that the policy would report are declared empty, or none if
// one of them isn't even now.
inline fn Walker.empty_until<n, E>(self, empty_block: fn([Int; n]) -> Block<n>? fails E) -> Whole?
    fails E {
  var until = try @block_exit(@cell, try empty_block(@cell))
  if @corners is not :all_touched { return until }

  // A ray that lies on a boundary also touches the cells across it, which may be in other blocks.
  for behind in 1..=@contact.lies_on {
    if (behind & ~@contact.lies_on) != 0 { continue }
    beside = @cell_behind(behind)
    exit = try @block_exit(beside, try empty_block(beside))
    if exit.is_less(until) { until = exit }
  }

  until
}

// The tick at which the ray leaves a block or ends, or none if the block doesn't hold `cell`. That
// is the current cell, or one beside it on axes where the ray doesn't move.
fn Walker.block_exit<n>(self, cell: [Int; n], block: Block<n>) -> Whole? {
  if not block.has(cell) { return none }
  var first = @timetable.duration
  for index, axis in @timetable.axes {
    if axis.direction == 0 { continue }
    edge = if axis.direction > 0 { block.high[index] } else { block.low[index] }
    cells_left = Whole((i128(edge) - cell[index]).abs())
    exit = @exits[index].add(cells_left.mul(axis.period))
    if exit.is_less(first) { first = exit }
  }

  first
}

// Moves over every boundary that the ray reaches before this tick. Those that it reaches at the
// tick are left to `cross`, so the block's own corners follow the policy like any others.
fn Walker.leap<n>(edit self, tick: Whole) {
  for index, axis in @timetable.axes {
    if not @exits[index].is_less(tick) { continue }
    crossings = tick.sub(@exits[index]).ceil_div(axis.period)
    cell = Whole(@cell[index]).add(crossings.mul(Whole(axis.direction)))
    @cell[index] = cell.to_int() else panic("the ray's cells are in range")
    @exits[index] = @exits[index].add(crossings.mul(axis.period))
  }
}

// The tick at which the ray leaves the current cell or ends.
inline fn Walker.next_exit<n>(self) -> Whole {
  var first = 0
  for index in 1..n {
    if @exits[index].is_less(@exits[first]) { first = index }
  }

  if @exits[first].is_less(@timetable.duration) { @exits[first] } else { @timetable.duration }
}

// Moves over each boundary that the ray reaches at this tick.
inline fn Walker.cross<n>(edit self, tick: Whole) {
  @now = tick
  var crossed = 0
  for index in 0..n {
    if @exits[index].equals(tick) {
      @cell[index] += @timetable.axes[index].direction
      @exits[index] = @exits[index].add(@timetable.axes[index].period)
      crossed |= 1 << index
    }
  }

  @contact = Contact { ..@contact, crossed, is_start: false }
  if not @contact.is_plain() { @behind = crossed | @contact.lies_on }
}

// The face that the ray enters by when it crosses these axes.
inline fn Walker.face<n>(self, crossed: AxisSet) -> Face? {
  if crossed == 0 { return none }
  last = Int(crossed >= 2) + Int(crossed >= 4)
  Face.all[2 * last + Int(@timetable.axes[last].direction < 0)]
}
