// Why a joined run is a step like any other.

part of walker

// A run is still true as one that ends wherever the walker has since moved.
proof fn longer_run_is_a_step<n>(
  before: Walker<n>,
  after_first: Walker<n>,
  after: Walker<n>,
  first: Step<n>,
  run: Step<n>,
) {
  require after_first.took_step(before, first)
  require first.is_skipped
  require after.has_moved_on(after_first), after.now.value() <= after.duration()
  require identical(run, after.run_from(first))
  claim after.took_step(before, run)
}

// Remembering that there was a run doesn't change which cells are pending.
proof fn same_cells_are_pending<n>(before: Walker<n>, after: Walker<n>) {
  require identical(after, Walker { ..before, is_after_run: after.is_after_run })
  claim every cell: [Int; n] { after.is_pending(cell) == before.is_pending(cell) }
}
