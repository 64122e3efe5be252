// What a timetable means, and why it agrees with the geometry.

part of timetable

// The tick at which the line leaves a cell, on an axis along which it moves.
pub spec fn Axis.exit_from(self, cell: Int) -> Int {
  opaque
  @first_exit.value() + (cell - @first_cell) * @direction * @period.value()
}

pub spec fn Axis.is_valid(self, duration: Int) -> Bool {
  (exit, period) = (@first_exit.value(), @period.value())
  if @direction == 0 {
    exit > duration
  } else {
    0 < exit <= period and @starts_on_boundary == (exit == period)
  }
}

// Whether the ray touches no cell below the lowest Int or above the highest.
pub spec fn Axis.is_in_range(self, duration: Int) -> Bool {
  if @direction < 0 {
    not (@starts_on_boundary and @first_cell == Int.max_value())
      and @exit_from(Int.min_value()) > duration
  } else {
    not (@starts_on_boundary and @first_cell == Int.min_value())
      and (@direction == 0 or @exit_from(Int.max_value()) > duration)
  }
}

// Whether `tick` is when the ray moves on from this cell on one axis.
pub spec fn Timetable.is_exit<n>(self, index: Int, cell: Int, tick: Int) -> Bool {
  require 0 <= index < n

  axis = @axes[index]
  if axis.direction == 0 {
    cell == axis.first_cell and tick > @duration.value()
  } else {
    tick == axis.exit_from(cell)
  }
}

pub spec fn Axis.entry_to(self, cell: Int) -> Int { @exit_from(cell) - @period.value() }

// Whether the line stays in this cell, or on its boundary, on an axis along which it doesn't move.
pub spec fn Axis.lies_in(self, cell: Int) -> Bool {
  cell == @first_cell or (@starts_on_boundary and cell == @first_cell - 1)
}

// Whether the ray is in this cell, or on its boundary, at this tick.
pub spec fn Timetable.holds<n>(self, cell: [Int; n], tick: Int) -> Bool {
  every index, axis in @axes {
    if axis.direction == 0 {
      axis.lies_in(cell[index])
    } else {
      axis.entry_to(cell[index]) <= tick <= axis.exit_from(cell[index])
    }
  }
}

// Cells are left in order, a period apart.
pub proof fn exits_are_in_order(axis: Axis, earlier: Int, later: Int) {
  about axis.exit_from(earlier), axis.exit_from(later)
  spec apart = axis.exit_from(later) - axis.exit_from(earlier)
  spec cells = if axis.direction > 0 { later - earlier } else { earlier - later }
  claim if axis.direction != 0 and cells == 1 { apart == axis.period.value() }
  claim if axis.direction != 0 and axis.period.value() > 0 and cells > 1 {
    apart >= 2 * axis.period.value()
  }
}

// Whether these are the span's measurements in a unit that's a whole number of times smaller.
pub spec fn Span.is_like(self, from: Int, to: Int, width: Int) -> Bool {
  times = width / max(1, @width.value())
  times > 0
    and from == times * @from.value()
    and to == times * @to.value()
    and width == times * @width.value()
}

proof fn like_by(span: Span, times: Int) {
  require times > 0
  claim span.is_like(times * span.from.value(), times * span.to.value(), times * span.width.value())
}

// Whether this is the other span less the origin, where that span's unit is 1 / denominator.
spec fn Span.is_moved(self, other: Span, origin: Fraction, denominator: Int) -> Bool {
  (offset, scale) = (origin.top.value() * denominator, origin.bottom.value())
  @is_like(
    other.from.value() * scale - offset,
    other.to.value() * scale - offset,
    other.width.value() * scale,
  )
}

// `span` has the caller's fractions in a unit of 1 / denominator, which is `times` as large as the
// one that multiplies all their denominators.
proof fn origin_is_subtracted(
  moved: Span,
  span: Span,
  from: Fraction,
  to: Fraction,
  size: Fraction,
  origin: Fraction,
  times: Int,
  denominator: Int,
) {
  spec scale = origin.bottom.value()
  spec offset = origin.top.value() * denominator

  require moved.is_moved(span, origin, denominator), times > 0
  require times * denominator == from.bottom.value() * to.bottom.value() * size.bottom.value()
  require times * span.from.value() == from.top.value() * to.bottom.value() * size.bottom.value()
  require times * span.to.value() == to.top.value() * from.bottom.value() * size.bottom.value()
  require times * span.width.value() == size.top.value() * from.bottom.value() * to.bottom.value()

  claim moved.is_like(
    scaled_offset(from, to, size, origin),
    scaled_offset(to, from, size, origin),
    scaled(size, from, to, origin),
  )

  prove scaled_offset(from, to, size, origin) == times * (span.from.value() * scale - offset)
  like_in_finer_unit(
    moved,
    span.from.value() * scale - offset,
    span.to.value() * scale - offset,
    span.width.value() * scale,
    times,
  )
}

proof fn like_in_finer_unit(span: Span, from: Int, to: Int, width: Int, times: Int) {
  require span.is_like(from, to, width), times > 0
  claim span.is_like(times * from, times * to, times * width)

  like_by(span, times * (width / span.width.value()))
}

// Whether these are the crossings of a point that takes `duration` ticks to go from `from` to `to`.
pub spec fn Axis.follows(self, from: Int, to: Int, width: Int, duration: Int) -> Bool {
  opaque
  wall = @first_cell * width
  (exit, period) = (@first_exit.value(), @period.value())
  width > 0 and match @direction {
    0 => from == to and wall <= from < wall + width and @starts_on_boundary == (from == wall)
    1 => from < to
      and (to - from) * period == width * duration
      and (to - from) * exit == (wall + width - from) * duration
    else => from > to
      and (from - to) * period == width * duration
      and (from - to) * exit == (from - wall) * duration
  }
}

pub spec fn Timetable.follows<n>(self, scene: Scene<n>) -> Bool {
  every index, axis in @axes {
    (from, to, width) = scene.on_axis(index)
    axis.follows(from, to, width, @duration.value())
  }
}

pub proof fn unit_is_ignored(
  axis: Axis,
  span: Span,
  from: Int,
  to: Int,
  width: Int,
  duration: Int,
) {
  require span.is_like(from, to, width),
    axis.follows(span.from.value(), span.to.value(), span.width.value(), duration)
  claim axis.follows(from, to, width, duration)
}

pub proof fn range_ignores_unit<n>(span: Span, scene: Scene<n>, index: Int) {
  require 0 <= index < n

  spec from = scene.on_axis(index).0
  spec to = scene.on_axis(index).1
  spec width = scene.on_axis(index).2

  require span.is_like(from, to, width)

  claim scene.is_in_range(index)
    == (is_between_outer_walls(span.from.value(), span.width.value())
      and is_between_outer_walls(span.to.value(), span.width.value()))
}

// The crossings say exactly when the point is in each cell, even at times between ticks.
pub proof fn crossings_are_right(
  axis: Axis,
  from: Int,
  to: Int,
  width: Int,
  duration: Int,
  cell: Int,
  time: Int,
  end: Int,
) {
  require axis.follows(from, to, width, duration), duration > 0, end > 0
  claim is_in_slab(from, to, width, cell, time, end)
    == if axis.direction == 0 {
      axis.lies_in(cell)
    } else {
      axis.entry_to(cell) * end <= time * duration <= axis.exit_from(cell) * end
    }

  unfold axis.follows(from, to, width, duration)
}

proof fn axis_is_in_range(axis: Axis, span: Span, duration: Int) {
  spec from = span.from.value()
  spec to = span.to.value()
  spec width = span.width.value()

  require axis.follows(from, to, width, duration), axis.is_valid(duration), duration > 0
  require is_between_outer_walls(from, width), is_between_outer_walls(to, width)

  claim axis.is_in_range(duration)

  if axis.direction > 0 {
    reached_after_end(
      to - from,
      (Int.max_value() + 1) * width - from,
      axis.exit_from(Int.max_value()),
      duration,
    )
  }

  if axis.direction < 0 {
    reached_after_end(
      from - to,
      from - Int.min_value() * width,
      axis.exit_from(Int.min_value()),
      duration,
    )
  }
}

// A cell that the ray enters by its end is one that an Int can name.
pub proof fn leap_stays_in_range(axis: Axis, cell: Int, crossings: Int, duration: Int) {
  spec target = cell + crossings * axis.direction

  require axis.is_valid(duration), axis.is_in_range(duration), axis.direction != 0
  require Int.min_value() <= cell <= Int.max_value(), crossings >= 0
  require axis.exit_from(cell) + (crossings - 1) * axis.period.value() <= duration

  claim Int.min_value() <= target <= Int.max_value()
}

// A wall that's further off than the ray is long is reached after the ray's end.
proof fn reached_after_end(length: Int, distance: Int, tick: Int, duration: Int) {
  require 0 < length < distance, duration > 0, length * tick == distance * duration
  claim tick > duration
}

pub proof fn follows_scene<n>(timetable: Timetable<n>, spans: [Span; n], scene: Scene<n>) {
  require every index, span in spans {
    (from, to, width) = scene.on_axis(index)
    span.is_like(from, to, width)
      and timetable.axes[index].follows(
        span.from.value(),
        span.to.value(),
        span.width.value(),
        timetable.duration.value(),
      )
  }

  claim timetable.follows(scene)

  prove every index, axis in timetable.axes {
    (from, to, width) = scene.on_axis(index)
    axis.follows(from, to, width, timetable.duration.value())
  } by {
    // The scene has the span's measurements in a finer unit.
    (from, to, width) = scene.on_axis(index)
    unit_is_ignored(axis, spans[index], from, to, width, timetable.duration.value())
  }
}

// On one axis, the timetable has the ray between a cell's walls at just the ticks that it's there.
pub proof fn slab_in_scene<n>(
  timetable: Timetable<n>,
  scene: Scene<n>,
  index: Int,
  cell: Int,
  tick: Int,
) {
  require timetable.follows(scene), 0 <= index < n

  spec axis = timetable.axes[index]
  spec duration = timetable.duration.value()

  claim scene.holds_on_axis(index, cell, tick, duration)
    == if axis.direction == 0 {
      axis.lies_in(cell)
    } else {
      axis.entry_to(cell) <= tick <= axis.exit_from(cell)
    }

  (from, to, width) = scene.on_axis(index)
  crossings_are_right(axis, from, to, width, duration, cell, tick, duration)
}

pub proof fn wall_in_scene<n>(
  timetable: Timetable<n>,
  scene: Scene<n>,
  index: Int,
  cell: Int,
  tick: Int,
) {
  require timetable.follows(scene), 0 <= index < n

  spec axis = timetable.axes[index]
  spec duration = timetable.duration.value()

  claim scene.enters_wall(index, -1, cell, tick, duration)
    == (axis.direction > 0 and axis.entry_to(cell) == tick)
  claim scene.enters_wall(index, 1, cell, tick, duration)
    == (axis.direction < 0 and axis.entry_to(cell) == tick)

  slab_in_scene(timetable, scene, index, cell - 1, tick)
  slab_in_scene(timetable, scene, index, cell, tick)
  slab_in_scene(timetable, scene, index, cell + 1, tick)
  (from, to, width) = scene.on_axis(index)
  unfold axis.follows(from, to, width, duration)
}

// A cell that the timetable has the ray in at a tick holds the ray's point at that time.
pub proof fn held_in_scene<n>(timetable: Timetable<n>, scene: Scene<n>, cell: [Int; n], tick: Int) {
  spec duration = timetable.duration.value()

  require timetable.follows(scene), timetable.holds(cell, tick), 0 <= tick <= duration

  claim scene.holds(cell, tick, duration)

  prove every index in 0..n { scene.holds_on_axis(index, cell[index], tick, duration) } by {
    slab_in_scene(timetable, scene, index, cell[index], tick)
  }
}

// Whether there's a time at which the ray is in this cell or on its boundary. That's so if the
// ray's own times and those for which it's between the cell's walls on each axis all overlap.
pub spec fn Timetable.touches<n>(self, cell: [Int; n]) -> Bool {
  every index, axis in @axes {
    if axis.direction == 0 {
      axis.lies_in(cell[index])
    } else {
      axis.entry_to(cell[index]) <= @duration.value()
        and axis.exit_from(cell[index]) >= 0
        and every at, other in @axes {
          other.direction == 0 or other.entry_to(cell[at]) <= axis.exit_from(cell[index])
        }
    }
  }
}

// Whether the cell's share is more than zero.
pub spec fn Timetable.crosses<n>(self, cell: [Int; n]) -> Bool {
  every index, axis in @axes {
    if axis.direction == 0 {
      cell[index] == axis.first_cell
    } else {
      axis.entry_to(cell[index]) < @duration.value()
        and axis.exit_from(cell[index]) > 0
        and every at, other in @axes {
          other.direction == 0 or other.entry_to(cell[at]) < axis.exit_from(cell[index])
        }
    }
  }
}

// Whether the ray would cross the cell if, at each corner, it passed the wall on x first, then the
// one on y, then the one on z.
pub spec fn Timetable.is_on_staircase<n>(self, cell: [Int; n]) -> Bool {
  every index, axis in @axes {
    if axis.direction == 0 {
      cell[index] == axis.first_cell
    } else {
      axis.entry_to(cell[index]) < @duration.value()
        and axis.exit_from(cell[index]) > 0
        and every at, other in @axes {
          other.direction == 0
            or other.entry_to(cell[at]) < axis.exit_from(cell[index])
            or (other.entry_to(cell[at]) == axis.exit_from(cell[index]) and at < index)
        }
    }
  }
}

// Whether a walk with this policy reports the cell.
pub spec fn Timetable.counts<n>(self, corners: Corners, cell: [Int; n]) -> Bool {
  @edges.has(cell) and @passes(corners, cell)
}

// Whether it would if the grid had no edges.
pub spec fn Timetable.passes<n>(self, corners: Corners, cell: [Int; n]) -> Bool {
  match corners {
    :diagonal => @crosses(cell)
    :staircase => @is_on_staircase(cell)
    :all_touched => @touches(cell)
  }
}

// If the ray's point is in a cell at any time, the timetable has it touch that cell, and no later.
pub proof fn touched_in_timetable<n>(
  timetable: Timetable<n>,
  scene: Scene<n>,
  cell: [Int; n],
  time: Int,
  end: Int,
) {
  spec duration = timetable.duration.value()

  require timetable.follows(scene), scene.holds(cell, time, end)

  claim timetable.touches(cell)
  claim every index, axis in timetable.axes {
    axis.direction == 0 or axis.entry_to(cell[index]) * end <= time * duration
  }

  prove every index, axis in timetable.axes {
    if axis.direction == 0 {
      axis.lies_in(cell[index])
    } else {
      axis.entry_to(cell[index]) * end <= time * duration <= axis.exit_from(cell[index]) * end
    }
  } by {
    (from, to, width) = scene.on_axis(index)
    crossings_are_right(axis, from, to, width, duration, cell[index], time, end)
  }
}

// Whether the cell is the one that gets the ray's share, on each axis along which it doesn't move.
pub spec fn Timetable.is_in_main_lane<n>(self, cell: [Int; n]) -> Bool {
  every index, axis in @axes { axis.direction != 0 or cell[index] == axis.first_cell }
}

// The tick at which the ray first has a point in common with a cell that it touches.
pub spec fn Timetable.first_tick<n>(self, cell: [Int; n]) -> Int {
  max(0, max(@entry_on(0, cell), max(@entry_on(1, cell), @entry_on(2, cell))))
}

spec fn Timetable.entry_on<n>(self, index: Int, cell: [Int; n]) -> Int {
  if 0 <= index < n and @axes[index].direction != 0 {
    @axes[index].entry_to(cell[index])
  } else {
    0
  }
}

// The tick at which the cell's share ends. A cell that's below a boundary which the ray lies on has
// none.
pub spec fn Timetable.last_tick<n>(self, cell: [Int; n]) -> Int {
  if not @is_in_main_lane(cell) { return @first_tick(cell) }
  min(@duration.value(), min(@exit_on(0, cell), min(@exit_on(1, cell), @exit_on(2, cell))))
}

spec fn Timetable.exit_on<n>(self, index: Int, cell: [Int; n]) -> Int {
  if 0 <= index < n and @axes[index].direction != 0 {
    @axes[index].exit_from(cell[index])
  } else {
    @duration.value()
  }
}

// The order of a walk. Cells that are entered at the same moment go by z, then y, then x, each the
// way that the ray runs, or upward if it doesn't move on that axis.
pub spec fn Timetable.comes_before<n>(self, a: [Int; n], b: [Int; n]) -> Bool {
  opaque
  if @first_tick(a) != @first_tick(b) { return @first_tick(a) < @first_tick(b) }
  index = if n > 2 and a[n - 1] != b[n - 1] {
    n - 1
  } else if n > 1 and a[1] != b[1] {
    1
  } else {
    0
  }

  n > 0 and if @axes[index].direction < 0 { a[index] > b[index] } else { a[index] < b[index] }
}

pub proof fn order_is_strict<n>(timetable: Timetable<n>, a: [Int; n], b: [Int; n]) {
  require 2 <= n <= 3
  claim not (timetable.comes_before(a, b) and timetable.comes_before(b, a))
  claim a == b or timetable.comes_before(a, b) or timetable.comes_before(b, a)
}

// The rest is about the grid's edges.

// The ticks at which the line comes between two edges and leaves them, on an axis along which it
// moves.
spec fn Axis.arrival(self, low: Int, high: Int) -> Int {
  @entry_to(if @direction > 0 { low } else { high })
}

spec fn Axis.departure(self, low: Int, high: Int) -> Int {
  @exit_from(if @direction > 0 { high } else { low })
}

// Whether these are the latest of the ray's start and its arrivals on each axis, and the earliest
// of its end and its departures.
spec fn is_stay_in_grid<n>(
  arrival: Int,
  departure: Int,
  axes: [Axis; n],
  duration: Int,
  edges: Block<n>,
) -> Bool {
  opaque
  (every index, axis in axes {
    axis.direction == 0
      or (axis.arrival(edges.low[index], edges.high[index]) <= arrival
        and departure <= axis.departure(edges.low[index], edges.high[index]))
  })
    and (arrival == 0 or any index, axis in axes {
      axis.direction != 0 and axis.arrival(edges.low[index], edges.high[index]) == arrival
    })
    and (departure == duration or any index, axis in axes {
      axis.direction != 0 and axis.departure(edges.low[index], edges.high[index]) == departure
    })
}

// Whether the policy reports a cell that's between the edges, on each axis along which the ray
// doesn't move.
pub spec fn Timetable.is_level_with_grid<n>(self, corners: Corners) -> Bool {
  every index, axis in @axes {
    (low, high) = (@edges.low[index], @edges.high[index])
    axis.direction != 0
      or low <= axis.first_cell <= high
      or (corners is :all_touched and axis.starts_on_boundary and axis.first_cell == high + 1)
  }
}

// Whether the ray has some length, and all of it is on the grid's high side on this axis.
pub spec fn Timetable.is_along_high_side<n>(self, index: Int) -> Bool {
  require 0 <= index < n

  axis = @axes[index]
  axis.direction == 0
    and axis.starts_on_boundary
    and axis.first_cell == @edges.high[index] + 1
    and any other in @axes { other.direction != 0 }
}

// Whether the ray is along a high side, and is still on this cell once it has moved on from `tick`.
pub spec fn Timetable.is_along_high_side_from<n>(self, cell: [Int; n], tick: Int) -> Bool {
  (any index in 0..n { @is_along_high_side(index) })
    and tick < @duration.value()
    and @holds(cell, tick + 1)
}

pub spec fn Timetable.has_share<n>(self) -> Bool {
  opaque
  @arrival.value() < @departure.value() and @is_level_with_grid(:diagonal)
}

pub spec fn Timetable.ticks_before<n>(self) -> Int {
  if @has_share() { @arrival.value() } else { @duration.value() }
}

pub spec fn Timetable.ticks_inside<n>(self) -> Int {
  if @has_share() { @departure.value() - @arrival.value() } else { 0 }
}

pub spec fn Timetable.has_no_edges<n>(self) -> Bool {
  @edges.is_everything() and @ticks_before() == 0 and @ticks_inside() == @duration.value()
}

// Whether the two differ only in their edges.
pub spec fn Timetable.is_same_ray<n>(self, other: Timetable<n>) -> Bool {
  identical(@axes, other.axes) and @duration.value() == other.duration.value()
}

// The ray only meets the grid's cells between its arrival and its departure.
pub proof fn met_during_stay<n>(timetable: Timetable<n>, corners: Corners, cell: [Int; n]) {
  spec arrival = timetable.arrival.value()
  spec departure = timetable.departure.value()

  require 2 <= n <= 3, timetable.counts(corners, cell)

  claim timetable.is_level_with_grid(corners) and arrival <= departure
  claim arrival == 0 or any index, axis in timetable.axes {
    axis.direction != 0 and axis.entry_to(cell[index]) >= arrival
  }

  claim every index, axis in timetable.axes {
    axis.direction == 0 or axis.entry_to(cell[index]) <= departure
  }

  unfold is_stay_in_grid(
    arrival,
    departure,
    timetable.axes,
    timetable.duration.value(),
    timetable.edges,
  )
  prove timetable.touches(cell)

  // On each axis, the ray is only between the cell's walls while it's between the edges.
  prove every index, axis in timetable.axes {
    (low, high) = (timetable.edges.low[index], timetable.edges.high[index])
    axis.direction == 0
      or (axis.arrival(low, high) <= axis.entry_to(cell[index])
        and axis.exit_from(cell[index]) <= axis.departure(low, high))
  }
}

// Unless the ray ends in the grid, it leaves at a boundary. So a cell that's between the edges on
// each axis, or is entered before the departure, is left by then.
pub proof fn left_by_departure<n>(timetable: Timetable<n>, cell: [Int; n]) {
  spec departure = timetable.departure.value()

  require 2 <= n <= 3
  require every index, axis in timetable.axes {
    axis.direction == 0
      or timetable.edges.low[index] <= cell[index] <= timetable.edges.high[index]
      or axis.entry_to(cell[index]) < departure
  }

  claim departure == timetable.duration.value() or any index, axis in timetable.axes {
    axis.direction != 0 and axis.exit_from(cell[index]) <= departure
  }
}

// Unless the ray starts in the grid, it arrives at a boundary, and from a cell that's outside.
pub proof fn arrives_at_boundary<n>(timetable: Timetable<n>, cell: [Int; n]) {
  spec arrival = timetable.arrival.value()

  require 2 <= n <= 3, arrival > 0
  require every index, axis in timetable.axes {
    axis.direction == 0 or axis.entry_to(cell[index]) < arrival <= axis.exit_from(cell[index])
  }

  claim any index, axis in timetable.axes {
    axis.direction != 0 and axis.exit_from(cell[index]) == arrival
  }
}

// During its stay, the ray moves through the grid's cells, unless it has no share there.
pub proof fn inside_during_stay<n>(timetable: Timetable<n>, cell: [Int; n], tick: Int) {
  spec arrival = timetable.arrival.value()
  spec departure = timetable.departure.value()

  require 2 <= n <= 3, arrival <= tick < departure, timetable.is_in_main_lane(cell)
  require every index, axis in timetable.axes {
    axis.direction == 0 or axis.entry_to(cell[index]) <= tick < axis.exit_from(cell[index])
  }

  claim timetable.edges.has(cell) == timetable.has_share()
  claim every index, axis in timetable.axes {
    axis.direction == 0 or timetable.edges.low[index] <= cell[index] <= timetable.edges.high[index]
  }

  unfold is_stay_in_grid(
    arrival,
    departure,
    timetable.axes,
    timetable.duration.value(),
    timetable.edges,
  )
  unfold timetable.has_share()
}
