// The invariants of the loops in gridray.stet. Each says that a call's promises hold as far as its
// walker has come, and that the rest of the cells are still pending.

part of gridray

// This is what the walker requires for each step. Each importer proves it again, so it's kept apart
// from the other invariants, which are slower to prove.
spec fn is_walking<n>(walker: Walker<n>, timetable: Timetable<n>, corners: Corners) -> Bool {
  walker.is_valid() and identical(walker.timetable(), timetable) and walker.corners == corners
}

// For `walk_skipping`.
spec fn has_shown_up_to<n>(
  walker: Walker<n>,
  timetable: Timetable<n>,
  corners: Corners,
  join_runs: Bool,
) -> Bool {
  is_going_on()
    and has_shown_until(walker.now.value(), timetable)
    and (not join_runs or walker.is_after_run == has_just_shown_a_run<n>())
    and (every show<n>(earlier, _) returned _ { is_before_pending(earlier, walker, timetable) })
    and every cell: [Int; n] {
      if timetable.counts(corners, cell) { walker.is_pending(cell) or was_shown_or_skipped(cell) }
    }
}

// For `steps_skipping`.
spec fn has_listed_up_to<n>(
  walker: Walker<n>,
  found: [Step<n>],
  timetable: Timetable<n>,
  corners: Corners,
  join_runs: Bool,
) -> Bool {
  fills_until(found, walker.now.value(), timetable)
    and has_no_gaps(found, timetable)
    and has_only_true_steps(found, timetable, corners)
    and has_only_sound_runs(found, timetable)
    and has_no_repeats(found)
    and is_sorted(found, timetable)
    and (not join_runs
      or (has_no_two_runs_in_a_row(found) and walker.is_after_run == ends_with_run(found)))
    and (every earlier in found {
      not walker.is_pending(earlier.cell) and is_before_pending(earlier, walker, timetable)
    })
    and every cell: [Int; n] {
      if timetable.counts(corners, cell) {
        walker.is_pending(cell) or reports(found, cell) or is_declared(cell)
      }
    }
}

// For `steps_skipping`, until its first run.
spec fn has_lost_no_cell<n>(
  walker: Walker<n>,
  found: [Step<n>],
  timetable: Timetable<n>,
  corners: Corners,
) -> Bool {
  every cell: [Int; n] {
    if timetable.counts(corners, cell) { walker.is_pending(cell) or reports(found, cell) }
  }
}

// For `weighted_sum`.
spec fn has_summed_up_to<n>(walker: Walker<n>, sum: Sum<n>, timetable: Timetable<n>) -> Bool {
  sum.is_true_of(timetable)
    and (every weigh<n>(earlier, _) returned _ { not walker.is_pending(earlier.cell) })
    and every cell: [Int; n] {
      if timetable.counts(:diagonal, cell) { walker.is_pending(cell) or sum.has(cell) }
    }
}

spec fn is_before_pending<n>(step: Step<n>, walker: Walker<n>, timetable: Timetable<n>) -> Bool {
  every cell: [Int; n] {
    if walker.is_pending(cell) { timetable.comes_before(step.cell, cell) }
  }
}

// Whether no share is negative, and they reach from the ray's arrival exactly to this tick. If the
// grid has no share, they add up to 0.
spec fn fills_until<n>(found: [Step<n>], tick: Int, timetable: Timetable<n>) -> Bool {
  start = timetable.ticks_before()
  end = if found.is_empty() { start } else { found[found.size - 1].exit_tick.value() }
  found.sum(step => step.ticks()) == (if timetable.has_share() { tick - start } else { 0 })
    and (not timetable.has_share() or tick == end)
    and every step in found {
      step.duration.value() == timetable.duration.value() and step.ticks() >= 0
    }
}

spec fn ends_with_run<n>(found: [Step<n>]) -> Bool {
  not found.is_empty() and found[found.size - 1].is_skipped
}
