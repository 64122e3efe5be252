// Keeps a place on a ray's timetable, and moves it forward by one boundary or by many.
import ./block { Block }
import ./corners { AxisSet, has_axis }
import ./timetable { Timetable, leap_stays_in_range }
import ./whole { Whole }

// A cell, and the tick at which each axis moves on from it.
pub type Cursor<n> {
  pub readonly timetable: read Timetable<n>,
  pub readonly cell: [Int; n],
  pub readonly exits: [Whole; n],
}
  claim every index in 0..n {
    @timetable.is_exit(index, @cell[index], @exits[index].value())
  }

// Whether the ray is in the cell just after this tick.
pub spec fn Cursor.is_at<n>(self, tick: Int) -> Bool {
  every index, axis in @timetable.axes {
    axis.direction == 0 or tick < @exits[index].value() <= tick + axis.period.value()
  }
}

pub fn Cursor.new<n>(timetable: Timetable<n>) -> Cursor<n> {
  claim identical(result.timetable, timetable) and result.is_at(0)
  claim every index, axis in timetable.axes {
    result.exits[index].value() == axis.first_exit.value()
  }

  var cell = [0; n], exits = [whole.zero; n]
  for index, axis in timetable.axes {
    cell[index] = axis.first_cell
    exits[index] = axis.first_exit
  }

  Cursor { timetable, cell, exits }
}

// The tick at which the ray leaves the cell or ends.
pub inline fn Cursor.next_exit<n>(self) -> Whole {
  claim result.value() <= @timetable.duration.value()
    and every exit in @exits { result.value() <= exit.value() }
  claim result.value() == @timetable.duration.value()
    or any exit in @exits { result.value() == exit.value() }

  var first = 0
  for index in 1..n {
    if @exits[index].is_less(@exits[first]) { first = index }
  }

  if @exits[first].is_less(@timetable.duration) { @exits[first] } else { @timetable.duration }
}

// Moves over each boundary that the ray reaches at this tick, and returns their axes.
pub inline fn Cursor.cross<n>(edit self, tick: Whole) -> AxisSet {
  proved require 2 <= n <= 3 and tick.value() <= @timetable.duration.value()
  claim identical(@timetable, old @timetable) and result < 1 << n
  claim every index, axis in @timetable.axes {
    if (old @exits)[index].value() == tick.value() {
      has_axis(result, index)
        and @cell[index] == (old @cell)[index] + axis.direction
        and @exits[index].value() == tick.value() + axis.period.value()
    } else {
      not has_axis(result, index)
        and @cell[index] == (old @cell)[index]
        and @exits[index].value() == (old @exits)[index].value()
    }
  }

  // The compiler doesn't unroll a loop over the axes, which would add about a tenth to each step.
  crossed = @cross_on(0, tick) | @cross_on(1, tick)
  if n > 2 { crossed | @cross_on(n - 1, tick) } else { crossed }
}

// The same for one axis.
inline fn Cursor.cross_on<n>(edit self, index: Int, tick: Whole) -> AxisSet {
  proved require 0 <= index < n <= 3 and tick.value() <= @timetable.duration.value()

  if not @exits[index].equals(tick) { return 0 }
  @cell[index] += @timetable.axes[index].direction
  @exits[index] = @exits[index].add(@timetable.axes[index].period)
  1 << index
}

// Moves over every boundary that the ray reaches before this tick. Those that it reaches at the
// tick are left to `cross`, so a block's own corners follow the policy like any others.
pub fn Cursor.leap<n>(edit self, tick: Whole) {
  proved require tick.value() <= @timetable.duration.value()
  claim never panics except ["deep recursion"]
  claim identical(@timetable, old @timetable)
  claim every index, axis in @timetable.axes {
    if (old @exits)[index].value() < tick.value() {
      tick.value() <= @exits[index].value() < tick.value() + axis.period.value()
    } else {
      @cell[index] == (old @cell)[index] and @exits[index].value() == (old @exits)[index].value()
    }
  }

  for index, axis in @timetable.axes {
    if not @exits[index].is_less(tick) { continue }
    crossings = tick.sub(@exits[index]).ceil_div(axis.period)
    cell = Whole(@cell[index]).add(crossings.mul(Whole(axis.direction)))
    proof leap_stays_in_range(axis, @cell[index], crossings.value(), @timetable.duration.value())
    @cell[index] = cell.to_int() else panic("the ray's cells are in range")
    @exits[index] = @exits[index].add(crossings.mul(axis.period))
  }
}

// The tick at which the ray passes one of a block's far sides, leaves the grid or ends.
pub fn Cursor.block_exit<n>(self, block: Block<n>) -> Whole {
  claim result.value() <= @timetable.departure.value()
  claim @is_short_of_far_sides(block, result.value())

  var first = @timetable.departure
  for index, axis in @timetable.axes {
    if axis.direction == 0 { continue }
    edge = if axis.direction > 0 { block.high[index] } else { block.low[index] }
    cells_left = Whole((i128(edge) - @cell[index]).abs())
    exit = @exits[index].add(cells_left.mul(axis.period))
    prove if (edge - @cell[index]) * axis.direction >= 0 { exit.value() == axis.exit_from(edge) }

    if exit.is_less(first) { first = exit }
  }

  first
}

// The cell that's one back on these axes. Where the ray lies on a boundary, that's the lower cell.
pub inline fn Cursor.cell_behind<n>(self, behind: AxisSet) -> [Int; n] {
  proved require n <= 3 and @has_room_behind(behind)
  claim never panics
  claim every index, axis in @timetable.axes {
    result[index]
      == @cell[index]
        + if not has_axis(behind, index) { 0 } else if axis.direction < 0 { 1 } else { -1 }
  }

  var cell = @cell
  for index, axis in @timetable.axes {
    if has_axis(behind, index) {
      cell[index] += if axis.direction < 0 { 1 } else { -1 }
    }
  }

  cell
}

// Whether an Int can name the cell that's one back on these axes.
pub spec fn Cursor.has_room_behind<n>(self, behind: AxisSet) -> Bool {
  every index, axis in @timetable.axes {
    not has_axis(behind, index)
      or @cell[index] != if axis.direction < 0 { Int.max_value() } else { Int.min_value() }
  }
}

// Whether the cursor has yet to reach this cell, on some axis.
pub spec fn Cursor.is_before<n>(self, cell: [Int; n]) -> Bool {
  any index, axis in @timetable.axes {
    (axis.direction > 0 and cell[index] > @cell[index])
      or (axis.direction < 0 and cell[index] < @cell[index])
  }
}

// The axes on which this cell differs from the cursor's. For a cell that the ray is on at the same
// moment, they're those on which it's behind.
pub spec fn Cursor.lag<n>(self, cell: [Int; n]) -> Int {
  claim 0 <= result < 8

  (if n > 0 and cell[0] != @cell[0] { 1 } else { 0 })
    + (if n > 1 and cell[1] != @cell[1] { 2 } else { 0 })
    + (if n > 2 and cell[2] != @cell[2] { 4 } else { 0 })
}

// Whether, by this tick, the ray hasn't passed any of a block's far sides that are still ahead.
pub spec fn Cursor.is_short_of_far_sides<n>(self, block: Block<n>, tick: Int) -> Bool {
  every index, axis in @timetable.axes {
    (if axis.direction > 0 and @cell[index] <= block.high[index] {
      tick <= axis.exit_from(block.high[index])
    })
      and (if axis.direction < 0 and @cell[index] >= block.low[index] {
        tick <= axis.exit_from(block.low[index])
      })
  }
}

// Whether the ray has entered the cell on every axis before it leaves on any, or ends.
pub spec fn Cursor.is_in_step<n>(self) -> Bool {
  every index, axis in @timetable.axes {
    entry = @exits[index].value() - axis.period.value()
    axis.direction == 0
      or (entry <= @timetable.duration.value() and every exit in @exits {
        entry < exit.value()
          and (entry < @timetable.duration.value() or exit.value() > @timetable.duration.value())
      })
  }
}

// Whether the ray leaves the cell by the time that it leaves the grid, unless it ends first.
pub spec fn Cursor.is_left_by_departure<n>(self) -> Bool {
  @timetable.departure.value() == @timetable.duration.value()
    or any exit in @exits { exit.value() <= @timetable.departure.value() }
}
