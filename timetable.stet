// Works out when a ray crosses the boundaries between cells, one axis at a time.
//
// Time is counted in ticks. The ray's duration is chosen so that every crossing, on every axis,
// falls on a whole tick. A walk then only has to add and compare whole numbers.
//
// A function named `compute_x` is the code for the spec function `x`, and is proved to equal it.
// Keep the two apart, so that one slip can't change both.

part timetable/definitions, timetable/validity
part proofs/timetable/units, proofs/timetable/scene, proofs/timetable/cells, proofs/timetable/edges

import ./block { Block }
import ./corners { Corners }
import ./fraction { Fraction }
import ./geometry { Scene, is_between_outer_walls, is_in_slab, scaled, scaled_offset }
import ./whole { Whole }

// A ray's endpoints on one axis, measured from the grid's origin, in a unit that makes both of them
// and a cell's width whole.
pub data Span { from: Whole, to: Whole, width: Whole } where whole.zero.is_less(width)

pub fn Span.new(from: Fraction, to: Fraction, cell_size: Fraction, origin: Fraction) -> Span {
  require whole.zero.is_less(cell_size.top)
  claim result.is_like(
    scaled_offset(from, to, cell_size, origin),
    scaled_offset(to, from, cell_size, origin),
    scaled(cell_size, from, to, origin),
  )

  // The least common denominator keeps the numbers small, and so the walk fast.
  common = from.bottom.gcd(to.bottom)
  from_scale = to.bottom.exact_div(common)
  to_scale = from.bottom.exact_div(common)
  denominator = from.bottom.mul(from_scale)
  span = Span {
    from: from.top.mul(from_scale).mul(cell_size.bottom),
    to: to.top.mul(to_scale).mul(cell_size.bottom),
    width: denominator.mul(cell_size.top),
  }

  moved = span.measured_from(origin, denominator.mul(cell_size.bottom))
  proof origin_is_subtracted(
    moved,
    span,
    from,
    to,
    cell_size,
    origin,
    common.value(),
    denominator.value() * cell_size.bottom.value(),
  )
  moved
}

// Moves a span's zero to the origin. The span's unit is 1 / denominator, and only gets as much
// finer as the origin needs.
fn Span.measured_from(self, origin: Fraction, denominator: Whole) -> Span {
  claim result.is_moved(self, origin, denominator.value())

  if origin.top.equals(whole.zero) { return self }

  common = denominator.gcd(origin.bottom)
  scale = origin.bottom.exact_div(common)
  offset = origin.top.mul(denominator.exact_div(common))
  moved = Span {
    from: @from.mul(scale).sub(offset),
    to: @to.mul(scale).sub(offset),
    width: @width.mul(scale),
  }

  proof like_by(moved, common.value())
  moved
}

// What this axis multiplies the ray's duration by: the distance that it covers, or 1 if it has
// none.
fn Span.clock_factor(self) -> Whole {
  claim result.value() == max(1, (@to.value() - @from.value()).abs())

  if @from.equals(@to) { whole.one } else { @to.sub(@from).abs() }
}

// Whether each cell that the span touches has an index that fits in an Int.
pub fn Span.is_in_range(self) -> Bool {
  claim result
    == (is_between_outer_walls(@from.value(), @width.value())
      and is_between_outer_walls(@to.value(), @width.value()))

  low = Whole(Int.min_value()).mul(@width)
  high = Whole(i128(Int.max_value()) + 1).mul(@width)
  low.is_less(@from) and low.is_less(@to) and @from.is_less(high) and @to.is_less(high)
}

pub type Direction = Int where -1 <= it <= 1

// The crossings of one axis. The ray leaves first_cell at first_exit, and another cell after each
// period. If it doesn't move on this axis, first_exit is after the ray's end.
pub data Axis {
  direction: Direction = 0,
  first_cell: Int = 0,
  starts_on_boundary: Bool = false,
  first_exit: Whole = whole.one,
  period: Whole = whole.one,
}

// `duration` has to be a multiple of the span's clock factor.
fn Axis.new(span: Span, duration: Whole) -> Axis {
  require span.is_in_range()
  proved require duration.value() > 0
  claim result.is_valid(duration.value()) and result.is_in_range(duration.value())
  claim result.follows(span.from.value(), span.to.value(), span.width.value(), duration.value())

  // The ray takes this many ticks to cover one of the span's units.
  pace = duration.exact_div(span.clock_factor())
  Span { from, to, width } = span
  direction = if from.is_less(to) { 1 } else if to.is_less(from) { -1 } else { 0 }
  cell = from.floor_div(width)
  offset = from.sub(cell.mul(width))
  starts_on_boundary = offset.equals(whole.zero)

  // A ray that starts on a boundary begins in the cell that it moves into.
  first_cell =
    (cell.to_int() else panic("the span is in range")) - Int(direction < 0 and starts_on_boundary)

  first_exit = match direction {
    0 => pace.add(whole.one)
    1 => width.sub(offset).mul(pace)
    else => (if starts_on_boundary { width } else { offset }).mul(pace)
  }

  axis = Axis { direction, first_cell, starts_on_boundary, first_exit, period: width.mul(pace) }
  spec wall = first_cell * width.value()
  prove if direction > 0 {
    axis.first_exit.value() == (wall + width.value() - from.value()) * pace.value()
      and duration.value() == pace.value() * (to.value() - from.value())
  }

  prove if direction < 0 {
    axis.first_exit.value() == (from.value() - wall) * pace.value()
      and duration.value() == pace.value() * (from.value() - to.value())
  }

  // The outermost walls are further off than the ray is long, so it ends before it reaches them.
  proof axis_is_in_range(axis, span, duration.value())

  axis
}

// The tick at which the line leaves a cell, which may be before the ray starts or after it ends.
fn Axis.compute_exit_from(self, cell: Int) -> Whole {
  claim result.value() == @exit_from(cell)

  @first_exit.add(Whole((i128(cell) - @first_cell) * @direction).mul(@period))
}

pub type Timetable<n> {
  pub readonly axes: [Axis; n],
  pub readonly duration: Whole,
  // The grid's cells. If it has no edges, they're all those that an Int can name.
  pub readonly edges: Block<n>,
  // The first and last ticks at which the ray is between the edges on each axis along which it
  // moves. If it never is, the arrival is after the departure.
  pub readonly arrival: Whole,
  pub readonly departure: Whole,
}
  claim @duration.value() > 0
  claim every axis in @axes {
    axis.is_valid(@duration.value()) and axis.is_in_range(@duration.value())
  }

  claim every index in 0..n { @edges.low[index] <= @edges.high[index] }
  claim 0 <= @arrival.value() and @departure.value() <= @duration.value()
  claim is_stay_in_grid(@arrival.value(), @departure.value(), @axes, @duration.value(), @edges)

pub fn Timetable.new<n>(spans: [Span; n]) -> Timetable<n> {
  require 2 <= n <= 3
  claim every index, span in spans {
    result.axes[index].follows(
      span.from.value(),
      span.to.value(),
      span.width.value(),
      result.duration.value(),
    )
  }

  claim result.has_no_edges()

  var duration = whole.one, axes = [Axis {}; n]
  for span in spans { duration = duration.mul(span.clock_factor()) }
  for index, span in spans { axes[index] = Axis(span, duration) }
  Timetable { axes, duration, edges: Block.everything(), arrival: whole.zero, departure: duration }
}

// The same ray, in a grid that has just these cells.
pub fn Timetable.with_edges<n>(self, edges: Block<n>) -> Timetable<n> {
  require 2 <= n <= 3
  proved require every index in 0..n { edges.low[index] <= edges.high[index] }
  claim result.is_same_ray(self) and result.edges == edges

  var arrival = whole.zero, departure = @duration
  for index, axis in @axes {
    if axis.direction == 0 { continue }
    (low, high) = (edges.low[index], edges.high[index])
    (near, far) = if axis.direction > 0 { (low, high) } else { (high, low) }
    entry = axis.compute_exit_from(near).sub(axis.period)
    exit = axis.compute_exit_from(far)
    if arrival.is_less(entry) { arrival = entry }
    if exit.is_less(departure) { departure = exit }
  }

  Timetable { ..self, edges, arrival, departure }
}

// Whether the ray is between the edges on each axis along which it doesn't move. One that lies on a
// high side is outside, but it still touches the cells below it.
pub fn Timetable.compute_is_level_with_grid<n>(self, corners: Corners) -> Bool {
  claim result == @is_level_with_grid(corners)

  for index, axis in @axes {
    if axis.direction != 0 { continue }
    lowest_cell = axis.first_cell - Int(corners is :all_touched and axis.starts_on_boundary)
    if axis.first_cell < @edges.low[index] or lowest_cell > @edges.high[index] { return false }
  }

  true
}

// Whether the ray has some length, and all of it is on the grid's high side on this axis.
pub fn Timetable.compute_is_along_high_side<n>(self, index: Int) -> Bool {
  require 0 <= index < n
  claim result == @is_along_high_side(index)

  axis = @axes[index]
  axis.direction == 0
    and axis.starts_on_boundary
    and axis.first_cell - 1 == @edges.high[index]
    and @axes.any(other => other.direction != 0)
}

// Whether the grid's cells have any share of the ray. If so, it's from the arrival to the
// departure.
pub fn Timetable.compute_has_share<n>(self) -> Bool {
  claim result == @has_share()

  @arrival.is_less(@departure) and @compute_is_level_with_grid(:diagonal)
}
