// Moves along a ray's timetable, a step at a time.
import ./step { Face, Step, new_step }
import ./timetable { Timetable }
import ./whole { Whole }

// A set of axes, with bit 0 for x, bit 1 for y and bit 2 for z.
type AxisSet = Int where 0 <= it < 8

pub type Walker<n> {
  timetable: read Timetable<n>,
  // The cell that the ray is in just after `now`, and the tick at which each axis moves on from it.
  cell: [Int; n],
  exits: [Whole; n],
  now: Whole,
  // The axes on which the ray crosses a boundary at `now`.
  crossed: AxisSet,
  is_done: Bool,
}

pub fn Walker.new<n>(timetable: Timetable<n>) -> Walker<n> {
  require 2 <= n <= 3

  var cell = [0; n], exits = [whole.zero; n], crossed = 0
  for index, axis in timetable.axes {
    cell[index] = axis.first_cell
    exits[index] = axis.first_exit
    if axis.starts_on_boundary and axis.direction != 0 { crossed |= 1 << index }
  }

  Walker { timetable, cell, exits, now: whole.zero, crossed, is_done: false }
}

// Returns the next step, or none if the walk is complete.
pub inline fn Walker.next<n>(edit self) -> Step<n>? {
  if @is_done { return none }
  exit = @next_exit()
  step = new_step(@cell, @face(@crossed), @now, exit, @timetable.duration)
  if exit.is_less(@timetable.duration) { @cross(exit) } else { @is_done = true }
  step
}

// The tick at which the ray leaves the current cell or ends.
inline fn Walker.next_exit<n>(self) -> Whole {
  var first = 0
  for index in 1..n {
    if @exits[index].is_less(@exits[first]) { first = index }
  }

  if @exits[first].is_less(@timetable.duration) { @exits[first] } else { @timetable.duration }
}

// Moves over each boundary that the ray reaches at this tick.
inline fn Walker.cross<n>(edit self, tick: Whole) {
  @now = tick
  @crossed = 0
  for index in 0..n {
    if @exits[index].equals(tick) {
      @cell[index] += @timetable.axes[index].direction
      @exits[index] = @exits[index].add(@timetable.axes[index].period)
      @crossed |= 1 << index
    }
  }
}

// The face that the ray enters by when it crosses these axes.
inline fn Walker.face<n>(self, crossed: AxisSet) -> Face? {
  if crossed == 0 { return none }
  last = Int(crossed >= 2) + Int(crossed >= 4)
  Face.all[2 * last + Int(@timetable.axes[last].direction < 0)]
}
