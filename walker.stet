// Turns a cursor's moves into steps, following a corner policy, keeping within the grid's edges and
// skipping empty blocks, whose runs it may join.
//
// A walk goes from one moment to the next at which the ray reaches a boundary. At each, it reports
// the cells that are only grazed, and then the lead, which is the cell that the ray goes on
// through. If the lead is in an empty block, the walk skips to the end of that run. The parts in
// walker/ each do one of those jobs, and walker/state.stet has the terms that their claims share.

part walker/starting, walker/grazing, walker/lead, walker/crossing
part walker/asking, walker/runs, walker/joining, walker/state
part proofs/walker/contacts, proofs/walker/grazing, proofs/walker/lead
part proofs/walker/lanes, proofs/walker/joining

import ./block { Block }
import ./corners { AxisSet, Contact, Corners, has_axis, is_reported }
import ./cursor { Cursor }
import ./step { Face, Step, is_face_entered, new_step }
import ./timetable {
  Timetable, arrives_at_boundary, inside_during_stay, left_by_departure, met_during_stay,
}
import ./whole { Whole }

pub type Walker<n> {
  pub readonly corners: Corners,
  pub readonly now: Whole,
  // The cell that the ray is in just after `now`.
  cursor: Cursor<n>,
  // The boundaries that the ray is on at `now`.
  contact: Contact,
  // Each cell that the ray is on at `now` is one behind the cursor's on some set of axes. Read as
  // numbers, those sets fall in the order of a walk, to 0 for the cursor's own cell. This is the
  // next one to try.
  countdown: AxisSet,
  // This spares a grid that has no edges from testing each cell.
  has_edges: Bool,
  // Whether the last step was a joined run.
  pub readonly is_after_run: Bool,
  is_done: Bool,
}

// Returns the next step, with or without joining. This is inline so that a walk which never joins
// has none of the code for it, and a caller's proof sees the claims of the two that it calls.
pub inline fn Walker.advance<n, E>(
  edit self,
  join_runs: Bool,
  empty_block: fn([Int; n]) -> Block<n>? fails E,
) -> Step<n>? fails E {
  proved require @is_valid()

  if join_runs { @next_joined(empty_block) } else { @next(empty_block) }
}

// Returns the next step, or none if the walk is complete.
pub inline fn Walker.next<n, E>(
  edit self,
  empty_block: fn([Int; n]) -> Block<n>? fails E,
) -> Step<n>? fails E {
  proved require @is_valid()
  claim if succeeds { @is_valid() and @is_same_walk(old self) }
  claim if succeeds { @advanced_by(old self, result) }
  claim if succeeds and knows_no_block(empty_block) { result?.is_skipped != true }
  claim if succeeds { @is_after_run == old @is_after_run }

  if @is_done { return none }
  if @countdown != 0 and @next_grazed() is some(step) { return step }
  @next_lead(try @lead(), empty_block)
}
