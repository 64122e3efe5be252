// What a walk reports about each cell.
import ./fraction { Fraction, ratio }
import ./timetable { Timetable }
import ./whole { Whole }

// A side of a cell. `outward` is the direction along `axis` in which it faces, so a ray that moves
// toward higher x enters cells through low_x.
pub table Face | axis: Int | outward: Int {
  low_x        | 0         | -1
  high_x       | 0         | 1
  low_y        | 1         | -1
  high_y       | 1         | 1
  low_z        | 2         | -1
  high_z       | 2         | 1
}

// A ray's visit to one cell. Its times run from 0 at the ray's start to 1 at its end.
pub type Step<n> {
  pub readonly cell: [Int; n],
  // The face that the ray entered by, or none if it started in the cell. At an edge or a corner,
  // it's the face of the last axis that was crossed, in the order x, y, z.
  pub readonly face: Face?,
  // Whether this step stands for the ray's whole run through an empty block, or through several if
  // the walk joins its runs. Then the cell and the face are those of the run's first cell, and the
  // share and the exit are those of the run.
  pub readonly is_skipped: Bool,
  // The times are kept as ticks, since reducing a fraction costs more than the whole step.
  internal readonly entry_tick: Whole,
  internal readonly exit_tick: Whole,
  internal readonly duration: Whole,
} where whole.zero.is_less(duration)

internal inline fn new_step<n>(
  cell: [Int; n],
  face: Face?,
  is_skipped: Bool,
  entry_tick: Whole,
  exit_tick: Whole,
  duration: Whole,
) -> Step<n> {
  Step { cell, face, is_skipped, entry_tick, exit_tick, duration }
}

// The time at which the ray enters the cell.
pub fn Step.entry<n>(self) -> Fraction {
  claim result.is_ratio(@entry_tick.value(), @duration.value())

  ratio(@entry_tick, @duration)
}

// The entry plus the share. That's the next step's entry, unless the ray runs along one of the
// grid's high sides. There no step has a share, so even a run exits as it enters, and the next step
// may come later.
pub fn Step.exit<n>(self) -> Fraction {
  claim result.is_ratio(@exit_tick.value(), @duration.value())

  ratio(@exit_tick, @duration)
}

// The part of the ray's length that is inside the cell.
pub fn Step.share<n>(self) -> Fraction {
  claim result.is_ratio(@ticks(), @duration.value())

  ratio(@exit_tick.sub(@entry_tick), @duration)
}

internal spec fn Step.ticks<n>(self) -> Int { @exit_tick.value() - @entry_tick.value() }

// Whether the ray is in the cell when the step says that it is.
internal spec fn Step.is_true_of<n>(self, timetable: Timetable<n>) -> Bool {
  opaque
  0 <= @entry_tick.value() <= @exit_tick.value() <= timetable.duration.value()
    and @duration.value() == timetable.duration.value()
    and timetable.holds(@cell, @entry_tick.value())
    and @entry_tick.value() == timetable.first_tick(@cell)
    and (@ticks() == 0 or timetable.is_in_main_lane(@cell))
    and (@is_skipped or timetable.holds(@cell, @exit_tick.value()))
    and (@is_skipped or @exit_tick.value() == timetable.last_tick(@cell))
    and is_face_entered(@face, timetable, @cell, @entry_tick.value())
}

// Whether a run stands for some of the ray's length. It has a share, unless it's along a high side.
internal spec fn Step.has_length_if_skipped<n>(self, timetable: Timetable<n>) -> Bool {
  not @is_skipped or @ticks() > 0 or timetable.is_along_high_side_from(@cell, @entry_tick.value())
}

// Whether, of the cell's walls that the ray reaches at this tick, the face is the one on the last
// axis.
internal spec fn is_face_entered<n>(
  face: Face?,
  timetable: Timetable<n>,
  cell: [Int; n],
  tick: Int,
) -> Bool {
  (face?.axis else -1) < n and every index, axis in timetable.axes {
    is_reached = axis.direction != 0 and axis.entry_to(cell[index]) == tick
    if face is some(entered) and index <= entered.axis {
      index < entered.axis or (is_reached and entered.outward == -axis.direction)
    } else {
      not is_reached
    }
  }
}
