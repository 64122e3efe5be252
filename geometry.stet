// Says what it means for a ray to be in a cell, in terms of the caller's fractions alone. The
// claims in proved.stet are judged by this, and no code uses it.
import ./fraction { Fraction }

// Whether cell * width <= from + (to - from) * time <= (cell + 1) * width, where the time is
// ticks / duration.
pub spec fn is_in_slab(
  from: Int,
  to: Int,
  width: Int,
  cell: Int,
  ticks: Int,
  duration: Int,
) -> Bool {
  opaque
  cell * width * duration <= from * duration + (to - from) * ticks <= (cell + 1) * width * duration
}

// One of four fractions, multiplied by all four denominators so that it's whole.
pub spec fn scaled(number: Fraction, second: Fraction, third: Fraction, fourth: Fraction) -> Int {
  number.top.value() * second.bottom.value() * third.bottom.value() * fourth.bottom.value()
}

// How far one endpoint is from the origin, scaled in the same way.
pub spec fn scaled_offset(
  point: Fraction,
  other: Fraction,
  size: Fraction,
  origin: Fraction,
) -> Int {
  opaque
  scaled(point, other, size, origin) - scaled(origin, point, other, size)
}

// A ray and its grid, as the caller gives them.
pub data Scene<n> {
  from: [Fraction; n],
  to: [Fraction; n],
  cell_size: [Fraction; n],
  origin: [Fraction; n],
}

// The ray's two ends, measured from the origin, and a cell's width, all scaled to be whole.
pub spec fn Scene.on_axis<n>(self, index: Int) -> (Int, Int, Int) {
  require 0 <= index < n

  (from, to, size, origin) = (@from[index], @to[index], @cell_size[index], @origin[index])
  (
    scaled_offset(from, to, size, origin),
    scaled_offset(to, from, size, origin),
    scaled(size, from, to, origin),
  )
}

// Whether the ray's point at the time ticks / duration is in this cell, or on its boundary.
pub spec fn Scene.holds<n>(self, cell: [Int; n], ticks: Int, duration: Int) -> Bool {
  0 <= ticks <= duration
    and duration > 0
    and every index in 0..n { @holds_on_axis(index, cell[index], ticks, duration) }
}

pub spec fn Scene.holds_on_axis<n>(self, index: Int, cell: Int, ticks: Int, duration: Int) -> Bool {
  require 0 <= index < n

  (from, to, width) = @on_axis(index)
  is_in_slab(from, to, width, cell, ticks, duration)
}

// Whether the ray's point is on one of a cell's two walls on this axis, and moving inward. The wall
// is the low one if `outward` is -1, and the high one if it's 1.
pub spec fn Scene.enters_wall<n>(
  self,
  index: Int,
  outward: Int,
  cell: Int,
  ticks: Int,
  duration: Int,
) -> Bool {
  require 0 <= index < n

  (from, to, _) = @on_axis(index)
  is_inward = if outward < 0 { from < to } else { from > to }
  is_inward
    and @holds_on_axis(index, cell, ticks, duration)
    and @holds_on_axis(index, cell + outward, ticks, duration)
}

// Whether both endpoints are past the low wall of the lowest cell that an Int can name, and short
// of the high wall of the highest, so that the ray touches no cell beyond them.
pub spec fn Scene.is_in_range<n>(self, index: Int) -> Bool {
  require 0 <= index < n

  (from, to, width) = @on_axis(index)
  is_between_outer_walls(from, width) and is_between_outer_walls(to, width)
}

pub spec fn is_between_outer_walls(position: Int, width: Int) -> Bool {
  Int.min_value() * width < position < (Int.max_value() + 1) * width
}
