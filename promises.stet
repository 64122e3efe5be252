// The terms in which gridray.stet makes its claims.

part of gridray

// Whether a run begins at a cell that's declared empty, and stands for some of the ray's length.
spec fn is_sound_if_run<n>(step: Step<n>, timetable: Timetable<n>) -> Bool {
  step.has_length_if_skipped(timetable) and (not step.is_skipped or is_declared(step.cell))
}

// These are about the steps that a walk has shown to its `visit` function so far.

// Whether `visit` has neither said to stop nor failed.
spec fn is_going_on() -> Bool { show never returned :stop and show never failed }

// Whether the shares so far reach from the ray's arrival at the grid exactly to this tick, if the
// grid has any share.
spec fn has_shown_until<n>(tick: Int, timetable: Timetable<n>) -> Bool {
  not timetable.has_share()
    or (show never called and tick == timetable.ticks_before())
    or (last show<n>(latest, _) returned _ and latest.exit_tick.value() == tick)
}

// Whether the step is true, is one that the policy reports, follows on from those so far, and has
// no share outside the grid.
spec fn comes_next<n>(step: Step<n>, timetable: Timetable<n>, corners: Corners) -> Bool {
  step.is_true_of(timetable)
    and timetable.counts(corners, step.cell)
    and has_shown_until(step.entry_tick.value(), timetable)
    and (if timetable.has_share() {
      step.exit_tick.value() <= timetable.departure.value()
    } else {
      step.ticks() == 0
    })
    and every show<n>(earlier, _) returned _ { timetable.comes_before(earlier.cell, step.cell) }
}

// Whether `visit` said to stop at `hit`, or if that's none, whether it went on through all of the
// grid's share.
spec fn ended_with<n>(hit: Step<n>?, timetable: Timetable<n>, corners: Corners) -> Bool {
  if hit is some(final) {
    final.is_true_of(timetable)
      and timetable.counts(corners, final.cell)
      and any show<n>(step, _) returned :stop { identical(step, final) }
  } else {
    is_going_on()
      and has_shown_until(timetable.ticks_before() + timetable.ticks_inside(), timetable)
  }
}

// Whether the policy reports this cell, and before the step at which the walk stopped, if it did.
internal spec fn is_passed<n>(
  cell: [Int; n],
  hit: Step<n>?,
  timetable: Timetable<n>,
  corners: Corners,
) -> Bool {
  timetable.counts(corners, cell)
    and (hit is not some(final) or timetable.comes_before(cell, final.cell))
}

// Whether `visit` was shown each cell that the walk passed, and said to go on.
spec fn showed_each_cell<n>(hit: Step<n>?, timetable: Timetable<n>, corners: Corners) -> Bool {
  every cell: [Int; n] {
    if is_passed(cell, hit, timetable, corners) { went_on_from(cell) }
  }
}

// The same, except that a run may have hidden cells that are declared empty.
spec fn showed_each_undeclared_cell<n>(
  hit: Step<n>?,
  timetable: Timetable<n>,
  corners: Corners,
) -> Bool {
  every cell: [Int; n] {
    if is_passed(cell, hit, timetable, corners) { was_shown_or_skipped(cell) }
  }
}

spec fn was_shown_or_skipped<n>(cell: [Int; n]) -> Bool {
  went_on_from(cell) or (has_shown_a_run<n>() and is_declared(cell))
}

spec fn went_on_from<n>(cell: [Int; n]) -> Bool {
  any show<n>(step, _) returned :go_on { step.cell == cell }
}

spec fn has_shown_a_run<n>() -> Bool {
  any show<n>(step, _) returned _ { step.is_skipped }
}

spec fn has_just_shown_a_run<n>() -> Bool {
  last show<n>(latest, _) returned _ and latest.is_skipped
}

spec fn is_second_run<n>(step: Step<n>) -> Bool { step.is_skipped and has_just_shown_a_run<n>() }

// These are about a list of steps.

// Each share is ticks / duration, so this says that none is negative, and that their sum is the
// share inside the grid.
spec fn shares_add_up<n>(all: [Step<n>], timetable: Timetable<n>) -> Bool {
  all.sum(step => step.ticks()) == timetable.ticks_inside() and every step in all {
    step.duration.value() == timetable.duration.value() and step.ticks() >= 0
  }
}

// Whether each step has the true times and face of one of the grid's cells that the policy reports.
spec fn has_only_true_steps<n>(all: [Step<n>], timetable: Timetable<n>, corners: Corners) -> Bool {
  every step in all {
    step.is_true_of(timetable) and timetable.counts(corners, step.cell)
  }
}

spec fn has_only_sound_runs<n>(all: [Step<n>], timetable: Timetable<n>) -> Bool {
  every step in all { is_sound_if_run(step, timetable) }
}

// Whether each cell that the policy reports has a step.
spec fn has_each_cell<n>(all: [Step<n>], timetable: Timetable<n>, corners: Corners) -> Bool {
  every cell: [Int; n] {
    if timetable.counts(corners, cell) { reports(all, cell) }
  }
}

// The same, except for cells that are declared empty.
spec fn has_each_undeclared_cell<n>(
  all: [Step<n>],
  timetable: Timetable<n>,
  corners: Corners,
) -> Bool {
  every cell: [Int; n] {
    if timetable.counts(corners, cell) { reports(all, cell) or is_declared(cell) }
  }
}

internal spec fn reports<n>(all: [Step<n>], cell: [Int; n]) -> Bool {
  any step in all { step.cell == cell }
}

spec fn has_a_run<n>(all: [Step<n>]) -> Bool {
  any step in all { step.is_skipped }
}

spec fn has_no_two_runs_in_a_row<n>(all: [Step<n>]) -> Bool {
  every index in 1..all.size { not (all[index - 1].is_skipped and all[index].is_skipped) }
}

internal spec fn has_no_repeats<n>(all: [Step<n>]) -> Bool {
  every later, step in all {
    every earlier in 0..later { all[earlier].cell != step.cell }
  }
}

internal spec fn is_sorted<n>(all: [Step<n>], timetable: Timetable<n>) -> Bool {
  every later, step in all {
    every earlier in 0..later { timetable.comes_before(all[earlier].cell, step.cell) }
  }
}

// Whether the first step begins when the share before the grid ends, and each of the others when
// the one before it ends. A ray that has no share in the grid may leave gaps between the cells it
// grazes.
spec fn has_no_gaps<n>(all: [Step<n>], timetable: Timetable<n>) -> Bool {
  not timetable.has_share() or every index, step in all {
    step.entry_tick.value()
      == if index == 0 { timetable.ticks_before() } else { all[index - 1].exit_tick.value() }
  }
}

// These are about a weighted sum.

data Term<n> { step: Step<n>, weight: Int }

// This is a type of its own because a plain List couldn't hold the steps of the longest rays.
spec data Sum<n> { terms: List<Term<n>> }

spec fn Sum.ticks<n>(self) -> Int { @terms.sum(term => term.weight * term.step.ticks()) }

spec fn Sum.has<n>(self, cell: [Int; n]) -> Bool {
  any term in @terms { term.step.cell == cell }
}

// Whether there's one term for each cell of the grid that has a share of the ray.
spec fn Sum.is_for<n>(self, timetable: Timetable<n>) -> Bool {
  @is_true_of(timetable) and every cell: [Int; n] {
    if timetable.counts(:diagonal, cell) { @has(cell) }
  }
}

// Whether no two terms have the same cell, and each has its true step and the weight given for it.
spec fn Sum.is_true_of<n>(self, timetable: Timetable<n>) -> Bool {
  every later, term in @terms {
    term.step.is_true_of(timetable)
      and not term.step.is_skipped
      and timetable.counts(:diagonal, term.step.cell)
      and was_weighed(term)
      and every earlier in 0..later { @terms[earlier].step.cell != term.step.cell }
  }
}

spec fn was_weighed<n>(term: Term<n>) -> Bool {
  any weigh<n>(step, _) returned weight { step.cell == term.step.cell and weight == term.weight }
}

spec fn has_weighed<n>(cell: [Int; n]) -> Bool {
  any weigh<n>(step, _) returned _ { step.cell == cell }
}
