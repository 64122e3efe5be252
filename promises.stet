// The terms in which gridray.stet makes its claims.

part of gridray

// These are about the steps that a walk has shown to its `visit` function so far.

// Whether `visit` has neither said to stop nor failed.
spec fn is_going_on() -> Bool { show never returned :stop and show never failed }

// Whether the shares so far reach exactly to this tick.
spec fn has_shown_until<n>(tick: Int) -> Bool {
  (show never called and tick == 0)
    or (last show<n>(latest, _) returned _ and latest.exit_tick.value() == tick)
}

// Whether the step is true, is one that the policy reports, and follows on from those so far.
spec fn comes_next<n>(step: Step<n>, timetable: Timetable<n>, corners: Corners) -> Bool {
  step.is_true_of(timetable)
    and timetable.counts(corners, step.cell)
    and has_shown_until<n>(step.entry_tick.value())
    and every show<n>(earlier, _) returned _ { timetable.comes_before(earlier.cell, step.cell) }
}

// Whether `visit` said to stop at `hit`, or if that's none, whether it went on to the ray's end.
spec fn ended_with<n>(hit: Step<n>?, timetable: Timetable<n>, corners: Corners) -> Bool {
  if hit is some(final) {
    final.is_true_of(timetable)
      and timetable.counts(corners, final.cell)
      and any show<n>(step, _) returned :stop { identical(step, final) }
  } else {
    is_going_on() and has_shown_until<n>(timetable.duration.value())
  }
}

// Whether the policy reports this cell, and before the step at which the walk stopped, if it did.
internal spec fn is_passed<n>(
  cell: [Int; n],
  hit: Step<n>?,
  timetable: Timetable<n>,
  corners: Corners,
) -> Bool {
  timetable.counts(corners, cell)
    and (hit is not some(final) or timetable.comes_before(cell, final.cell))
}

spec fn went_on_from<n>(cell: [Int; n]) -> Bool {
  any show<n>(step, _) returned :go_on { step.cell == cell }
}

spec fn has_shown_a_run<n>() -> Bool {
  any show<n>(step, _) returned _ { step.is_skipped }
}

// These are about a list of steps.

// Each share is ticks / duration, so this says that none is negative, and that their sum is 1.
spec fn shares_add_up<n>(all: [Step<n>], duration: Int) -> Bool {
  all.sum(step => step.ticks()) == duration
    and every step in all { step.duration.value() == duration and step.ticks() >= 0 }
}

internal spec fn reports<n>(all: [Step<n>], cell: [Int; n]) -> Bool {
  any step in all { step.cell == cell }
}

spec fn has_a_run<n>(all: [Step<n>]) -> Bool {
  any step in all { step.is_skipped }
}

internal spec fn has_no_repeats<n>(all: [Step<n>]) -> Bool {
  every later, step in all {
    every earlier in 0..later { all[earlier].cell != step.cell }
  }
}

internal spec fn is_sorted<n>(all: [Step<n>], timetable: Timetable<n>) -> Bool {
  every later, step in all {
    every earlier in 0..later { timetable.comes_before(all[earlier].cell, step.cell) }
  }
}

// Whether the first step begins at 0, and each of the others when the one before it ends.
internal spec fn is_in_order<n>(all: [Step<n>]) -> Bool {
  every index, step in all {
    step.entry_tick.value() == if index == 0 { 0 } else { all[index - 1].exit_tick.value() }
  }
}

// These are about a weighted sum.

data Term<n> { step: Step<n>, weight: Int }

// This is a type of its own because a plain List couldn't hold the steps of the longest rays.
spec data Sum<n> { terms: List<Term<n>> }

spec fn Sum.ticks<n>(self) -> Int { @terms.sum(term => term.weight * term.step.ticks()) }

spec fn Sum.has<n>(self, cell: [Int; n]) -> Bool {
  any term in @terms { term.step.cell == cell }
}

// Whether there's one term for each cell that has a share of the ray.
spec fn Sum.is_for<n>(self, timetable: Timetable<n>) -> Bool {
  @is_true_of(timetable) and every cell: [Int; n] {
    if timetable.crosses(cell) { @has(cell) }
  }
}

// Whether no two terms have the same cell, and each has its true step and the weight given for it.
spec fn Sum.is_true_of<n>(self, timetable: Timetable<n>) -> Bool {
  every later, term in @terms {
    term.step.is_true_of(timetable)
      and not term.step.is_skipped
      and timetable.crosses(term.step.cell)
      and was_weighed(term)
      and every earlier in 0..later { @terms[earlier].step.cell != term.step.cell }
  }
}

spec fn was_weighed<n>(term: Term<n>) -> Bool {
  any weigh<n>(step, _) returned weight { step.cell == term.step.cell and weight == term.weight }
}

spec fn has_weighed<n>(cell: [Int; n]) -> Bool {
  any weigh<n>(step, _) returned _ { step.cell == cell }
}
