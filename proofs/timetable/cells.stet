// Why a ray's cells come in a strict order, and have indexes that fit in an Int.

part of timetable

// Cells are left in order, a period apart.
pub proof fn exits_are_in_order(axis: Axis, earlier: Int, later: Int) {
  about axis.exit_from(earlier), axis.exit_from(later)
  spec apart = axis.exit_from(later) - axis.exit_from(earlier)
  spec cells = if axis.direction > 0 { later - earlier } else { earlier - later }
  claim if axis.direction != 0 and cells == 1 { apart == axis.period.value() }
  claim if axis.direction != 0 and axis.period.value() > 0 and cells > 1 {
    apart >= 2 * axis.period.value()
  }
}

// Of two different cells, exactly one comes before the other.
pub proof fn order_is_strict<n>(timetable: Timetable<n>, a: [Int; n], b: [Int; n]) {
  require 2 <= n <= 3
  claim not (timetable.comes_before(a, b) and timetable.comes_before(b, a))
  claim a == b or timetable.comes_before(a, b) or timetable.comes_before(b, a)
}

// A ray whose ends are in range touches no cell that's out of it.
proof fn axis_is_in_range(axis: Axis, span: Span, duration: Int) {
  spec from = span.from.value()
  spec to = span.to.value()
  spec width = span.width.value()

  require axis.follows(from, to, width, duration), axis.is_valid(duration), duration > 0
  require is_between_outer_walls(from, width), is_between_outer_walls(to, width)

  claim axis.is_in_range(duration)

  if axis.direction > 0 {
    reached_after_end(
      to - from,
      (Int.max_value() + 1) * width - from,
      axis.exit_from(Int.max_value()),
      duration,
    )
  }

  if axis.direction < 0 {
    reached_after_end(
      from - to,
      from - Int.min_value() * width,
      axis.exit_from(Int.min_value()),
      duration,
    )
  }
}

// A wall that's further off than the ray is long is reached after the ray's end.
proof fn reached_after_end(length: Int, distance: Int, tick: Int, duration: Int) {
  require 0 < length < distance, duration > 0, length * tick == distance * duration
  claim tick > duration
}

// A cell that the ray enters by its end is one that an Int can name.
pub proof fn leap_stays_in_range(axis: Axis, cell: Int, crossings: Int, duration: Int) {
  spec target = cell + crossings * axis.direction

  require axis.is_valid(duration), axis.is_in_range(duration), axis.direction != 0
  require Int.min_value() <= cell <= Int.max_value(), crossings >= 0
  require axis.exit_from(cell) + (crossings - 1) * axis.period.value() <= duration

  claim Int.min_value() <= target <= Int.max_value()
}
