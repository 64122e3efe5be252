// Joins the runs through neighboring blocks into one step.

part of walker

// Like `next`, but a run goes on through each empty block that the ray passes straight into.
fn Walker.next_joined<n, E>(edit self, empty_block: fn([Int; n]) -> Block<n>? fails E) -> Step<n>?
    fails E {
  proved require @is_valid()
  claim if succeeds { @is_valid() and @is_same_walk(old self) }
  claim if succeeds { @advanced_by(old self, result) }
  claim if succeeds and knows_no_block(empty_block) { result?.is_skipped != true }
  claim if succeeds and result is some(step) { @kept_runs_apart(old self, step) }
  claim before ask<n>(question, _) { (old self).timetable().edges.has(question.cell) }

  // The run ended because this step couldn't be skipped, so there's no need to ask again.
  if @is_after_run {
    @is_after_run = false
    proof same_cells_are_pending(old self, self)
    return @next(_ => none)
  }

  first = try @next(empty_block)
  if not first.is_skipped { return first }
  spec after_first = self
  while @extend_run(empty_block) {
    decreases @steps_left()

    // This is what `extend_run` requires, which each importer proves again.
    invariant @is_valid() and @is_same_walk(after_first)

    // The run only grows, and only by cells that are declared empty.
    invariant @has_moved_on(after_first) and @settled_only_declared(after_first)
  }

  spec after_last = self
  @is_after_run = true
  proof same_cells_are_pending(after_last, self)
  run = @run_from(first)
  proof longer_run_is_a_step(old self, after_first, self, first, run)

  run
}

// Takes the next step into a joined run if that's declared empty, or else returns false.
fn Walker.extend_run<n, E>(edit self, empty_block: fn([Int; n]) -> Block<n>? fails E) -> Bool
    fails E {
  proved require @is_valid()
  claim if succeeds { @is_valid() and @has_moved_on(old self) }
  claim if succeeds { @settled_only_declared(old self) }
  claim if succeeds and result { @steps_left() < (old self).steps_left() }
  claim before ask<n>(question, _) { (old self).timetable().edges.has(question.cell) }

  if @is_done { return false }

  // A cell that's grazed between two blocks may be the first hit, so it has to be empty too.
  countdown = @countdown
  if @next_grazed() is some(grazed) {
    is_empty = declared_block(grazed.cell, empty_block) is not none
    if not is_empty { @countdown = countdown }
    return is_empty
  }

  lead = @lead() else return false
  end = @empty_until(lead, empty_block) else return false
  proof lead_is_pending(self, lead)
  @skip_until(end)
  @leave_cell(@cursor.next_exit())

  true
}

// The joined run from this step until `now`. One along a high side has no share, so it exits as it
// enters.
inline fn Walker.run_from<n>(self, first: Step<n>) -> Step<n> {
  exit = if @cursor.timetable.compute_has_share() { @now } else { first.entry_tick }
  new_step(first.cell, first.face, true, first.entry_tick, exit, first.duration)
}

// Whether `step` isn't a second run in a row, and the walker remembers if it's a run.
pub spec fn Walker.kept_runs_apart<n>(self, before: Walker<n>, step: Step<n>) -> Bool {
  @is_after_run == step.is_skipped and not (before.is_after_run and step.is_skipped)
}

// Whether time has only gone forward since `before`, and no cell has become pending again.
spec fn Walker.has_moved_on<n>(self, before: Walker<n>) -> Bool {
  @is_same_walk(before)
    and 0 <= @steps_left() <= before.steps_left()
    and before.now.value() <= @now.value()
    and every cell: [Int; n] {
      if @is_pending(cell) { before.is_pending(cell) }
    }
}
