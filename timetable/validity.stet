// What the fields of a span, an axis and a timetable mean, for the claims of the code.

part of timetable

// Whether these are the span's measurements in a unit that's a whole number of times smaller.
pub spec fn Span.is_like(self, from: Int, to: Int, width: Int) -> Bool {
  times = width / max(1, @width.value())
  times > 0
    and from == times * @from.value()
    and to == times * @to.value()
    and width == times * @width.value()
}

// Whether this is the other span less the origin, where that span's unit is 1 / denominator.
spec fn Span.is_moved(self, other: Span, origin: Fraction, denominator: Int) -> Bool {
  (offset, scale) = (origin.top.value() * denominator, origin.bottom.value())
  @is_like(
    other.from.value() * scale - offset,
    other.to.value() * scale - offset,
    other.width.value() * scale,
  )
}

// Whether the first exit is within a period of the start, or after the end if there's no movement.
pub spec fn Axis.is_valid(self, duration: Int) -> Bool {
  (exit, period) = (@first_exit.value(), @period.value())
  if @direction == 0 {
    exit > duration
  } else {
    0 < exit <= period and @starts_on_boundary == (exit == period)
  }
}

// Whether the ray touches no cell below the lowest Int or above the highest.
pub spec fn Axis.is_in_range(self, duration: Int) -> Bool {
  if @direction < 0 {
    not (@starts_on_boundary and @first_cell == Int.max_value())
      and @exit_from(Int.min_value()) > duration
  } else {
    not (@starts_on_boundary and @first_cell == Int.min_value())
      and (@direction == 0 or @exit_from(Int.max_value()) > duration)
  }
}

// Whether these are the crossings of a point that takes `duration` ticks to go from `from` to `to`.
pub spec fn Axis.follows(self, from: Int, to: Int, width: Int, duration: Int) -> Bool {
  opaque
  wall = @first_cell * width
  (exit, period) = (@first_exit.value(), @period.value())
  width > 0 and match @direction {
    0 => from == to and wall <= from < wall + width and @starts_on_boundary == (from == wall)
    1 => from < to
      and (to - from) * period == width * duration
      and (to - from) * exit == (wall + width - from) * duration
    else => from > to
      and (from - to) * period == width * duration
      and (from - to) * exit == (from - wall) * duration
  }
}

// Whether this is the timetable of the caller's ray.
pub spec fn Timetable.follows<n>(self, scene: Scene<n>) -> Bool {
  every index, axis in @axes {
    (from, to, width) = scene.on_axis(index)
    axis.follows(from, to, width, @duration.value())
  }
}

// Whether `tick` is when the ray moves on from this cell on one axis.
pub spec fn Timetable.is_exit<n>(self, index: Int, cell: Int, tick: Int) -> Bool {
  require 0 <= index < n

  axis = @axes[index]
  if axis.direction == 0 {
    cell == axis.first_cell and tick > @duration.value()
  } else {
    tick == axis.exit_from(cell)
  }
}
