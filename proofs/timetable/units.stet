// Why a span stands for the caller's fractions, though its unit is coarser than geometry.stet's.

part of timetable

proof fn like_by(span: Span, times: Int) {
  require times > 0
  claim span.is_like(times * span.from.value(), times * span.to.value(), times * span.width.value())
}

proof fn like_in_finer_unit(span: Span, from: Int, to: Int, width: Int, times: Int) {
  require span.is_like(from, to, width), times > 0
  claim span.is_like(times * from, times * to, times * width)

  like_by(span, times * (width / span.width.value()))
}

// `span` has the caller's fractions in a unit of 1 / denominator, which is `times` as large as the
// one that multiplies all their denominators.
proof fn origin_is_subtracted(
  moved: Span,
  span: Span,
  from: Fraction,
  to: Fraction,
  size: Fraction,
  origin: Fraction,
  times: Int,
  denominator: Int,
) {
  spec scale = origin.bottom.value()
  spec offset = origin.top.value() * denominator

  require moved.is_moved(span, origin, denominator), times > 0
  require times * denominator == from.bottom.value() * to.bottom.value() * size.bottom.value()
  require times * span.from.value() == from.top.value() * to.bottom.value() * size.bottom.value()
  require times * span.to.value() == to.top.value() * from.bottom.value() * size.bottom.value()
  require times * span.width.value() == size.top.value() * from.bottom.value() * to.bottom.value()

  claim moved.is_like(
    scaled_offset(from, to, size, origin),
    scaled_offset(to, from, size, origin),
    scaled(size, from, to, origin),
  )

  prove scaled_offset(from, to, size, origin) == times * (span.from.value() * scale - offset)
  like_in_finer_unit(
    moved,
    span.from.value() * scale - offset,
    span.to.value() * scale - offset,
    span.width.value() * scale,
    times,
  )
}

// Crossings that are right for a span are right for it in any finer unit.
pub proof fn unit_is_ignored(
  axis: Axis,
  span: Span,
  from: Int,
  to: Int,
  width: Int,
  duration: Int,
) {
  require span.is_like(from, to, width),
    axis.follows(span.from.value(), span.to.value(), span.width.value(), duration)
  claim axis.follows(from, to, width, duration)
}

// A span is in range just when the scene is on that axis.
pub proof fn range_ignores_unit<n>(span: Span, scene: Scene<n>, index: Int) {
  require 0 <= index < n

  spec from = scene.on_axis(index).0
  spec to = scene.on_axis(index).1
  spec width = scene.on_axis(index).2

  require span.is_like(from, to, width)

  claim scene.is_in_range(index)
    == (is_between_outer_walls(span.from.value(), span.width.value())
      and is_between_outer_walls(span.to.value(), span.width.value()))
}

// A timetable that follows the spans follows the scene that they were made from.
pub proof fn follows_scene<n>(timetable: Timetable<n>, spans: [Span; n], scene: Scene<n>) {
  require every index, span in spans {
    (from, to, width) = scene.on_axis(index)
    span.is_like(from, to, width)
      and timetable.axes[index].follows(
        span.from.value(),
        span.to.value(),
        span.width.value(),
        timetable.duration.value(),
      )
  }

  claim timetable.follows(scene)

  prove every index, axis in timetable.axes {
    (from, to, width) = scene.on_axis(index)
    axis.follows(from, to, width, timetable.duration.value())
  } by {
    (from, to, width) = scene.on_axis(index)

    // The scene has the span's measurements in a finer unit.
    unit_is_ignored(axis, spans[index], from, to, width, timetable.duration.value())
  }
}
