// Walks a ray through the cells of a flat or three-dimensional grid, in order and exactly.
//
// On each axis, cell i runs from the origin plus i cell sizes to the origin plus i + 1 cell sizes.
// The grid has no edges unless `Ray.with_edges` gives it some.
//
// The comment on a claim names the promises that it makes, from "What's proved" in README.md.
// promises.stet defines the claims' terms, and proved.stet takes them on to the caller's fractions.

pub module

part promises, proofs/loops

import ./block
import ./corners as policies
import ./fraction
import ./geometry { Scene }
import ./step as steps
import ./timetable { Span, Timetable, follows_scene, range_ignores_unit }
import ./walker { Walker, is_declared, knows_no_block }
import ./whole { Whole }

pub type Fraction = fraction.Fraction
pub type Block<n> = block.Block<n>
pub type Corners = policies.Corners
pub type Face = steps.Face
pub type Step<n> = steps.Step<n>

// What a walk should do after a step.
pub type Next = go_on | stop

// The parts of a ray that are before its grid, inside it and after it. They add up to one.
pub data Shares { before: Fraction, inside: Fraction, after: Fraction }

// Why a ray was refused. Each case holds the axis, which is 0 for x, 1 for y and 2 for z.
pub type RayError = cell_size_not_positive(Int) | out_of_range(Int)

RayError is Shown {
  fn text(self) -> Text {
    match self {
      :cell_size_not_positive(index) => "the cell size on axis {index} isn't positive"
      :out_of_range(index) =>
        "the ray touches a cell whose index on axis {index} doesn't fit in an Int"
    }
  }
}

// Why edges were refused: the lowest cell is above the highest on this axis.
pub data EdgesError { axis: Int }

EdgesError is Shown {
  fn text(self) -> Text { "the lowest cell is above the highest on axis {@axis}" }
}

// A straight line between two points of a grid with n axes, where n is 2 or 3.
pub type Ray<n> { internal readonly timetable: Timetable<n> }

pub fn Ray.new<n>(
  from: [Fraction; n],
  to: [Fraction; n],
  cell_size: [Fraction; n] = [Fraction(1); n],
  origin: [Fraction; n] = [fraction.zero; n],
) -> Ray<n> fails RayError {
  require 2 <= n <= 3

  spec scene = Scene { from, to, cell_size, origin }

  claim terminates  // Ending

  // The other calls' promises are about this timetable.
  claim if succeeds {
    result.timetable.follows(scene) and result.timetable.has_no_edges()
  }

  // Refusals
  claim succeeds == every index in 0..n {
    cell_size[index].top.value() > 0 and scene.is_in_range(index)
  }

  claim if fails :cell_size_not_positive(index) {
    0 <= index < n and cell_size[index].top.value() <= 0
  }

  claim if fails :out_of_range(index) { 0 <= index < n and not scene.is_in_range(index) }

  var spans = [Span { from: whole.zero, to: whole.zero, width: whole.one }; n]
  for index in 0..n {
    if not whole.zero.is_less(cell_size[index].top) { fail :cell_size_not_positive(index) }
    spans[index] = Span(from[index], to[index], cell_size[index], origin[index])
    proof range_ignores_unit(spans[index], scene, index)
    if not spans[index].is_in_range() { fail :out_of_range(index) }
  }

  timetable = Timetable(spans)
  proof follows_scene(timetable, spans, scene)
  Ray { timetable }
}

// Returns the same ray in a grid that has only the cells from `low` to `high`, including both. Its
// walks and sums leave out the other cells, and take no time to pass them. Times and shares still
// refer to the whole ray. These edges replace any that it had.
pub fn Ray.with_edges<n>(self, low: [Int; n], high: [Int; n]) -> Ray<n> fails EdgesError {
  require 2 <= n <= 3
  claim terminates  // Ending

  // Refusals
  claim succeeds == every axis in 0..n { low[axis] <= high[axis] }
  claim if fails EdgesError { axis } { 0 <= axis < n and low[axis] > high[axis] }

  // Edges
  claim if succeeds {
    result.timetable.is_same_ray(@timetable) and result.timetable.edges == Block { low, high }
  }

  for axis in 0..n {
    if low[axis] > high[axis] { fail EdgesError { axis } }
  }

  Ray { timetable: @timetable.with_edges(Block { low, high }) }
}

// Divides the ray at the grid's edges, without walking it. `inside` is the total share of the
// grid's cells, under any policy. If that's 0, the whole ray counts as `before`.
pub fn Ray.shares<n>(self) -> Shares {
  require 2 <= n <= 3

  spec ticks = @timetable.duration.value()

  claim terminates  // Ending

  // Shares
  claim result.before.is_ratio(@timetable.ticks_before(), ticks)
  claim result.inside.is_ratio(@timetable.ticks_inside(), ticks)
  claim result.after.is_ratio(ticks - @timetable.ticks_before() - @timetable.ticks_inside(), ticks)

  if not @timetable.compute_has_share() {
    return Shares { before: Fraction(1), inside: Fraction(0), after: Fraction(0) }
  }

  (arrival, departure, duration) = (@timetable.arrival, @timetable.departure, @timetable.duration)
  Shares {
    before: fraction.ratio(arrival, duration),
    inside: fraction.ratio(departure.sub(arrival), duration),
    after: fraction.ratio(duration.sub(departure), duration),
  }
}

// Calls `visit` with each step in order. Returns the step at which it said to stop, or none if the
// walk is complete. If `visit` fails, so does the walk.
//
// The walks are inline so that the parts of a step which the caller never reads aren't built.
pub inline fn Ray.walk<n, E>(self, corners: Corners, visit: fn(Step<n>) -> Next fails E) -> Step<n>?
    fails E {
  require 2 <= n <= 3
  claim terminates                                                     // Ending
  claim before show(_, _) { is_going_on() }                            // Stopping
  claim if succeeds { ended_with(result, @timetable, corners) }        // Stopping, Shares
  claim if succeeds { showed_each_cell(result, @timetable, corners) }  // Cells

  // Shares, No gaps, Edges, Times, Faces, Cells, Order
  claim before show<n>(step, _) {
    comes_next(step, @timetable, corners) and not step.is_skipped
  }

  @walk_skipping(corners, _ => none, visit)
}

// Like `walk`, but crosses each empty block in one step, however large it is.
//
// `empty_block` is given a cell of the grid that the ray is in or beside. It returns an empty block
// that holds that cell, or none if it knows of none. A block that doesn't hold the cell is ignored,
// and one that reaches past the grid's edges is cut off at them. `visit` gets the same steps as in
// `walk`, except that each run through a block becomes one step that `is_skipped`. It may still get
// some empty cells, such as those that the ray grazes at a point. A run has a share above 0, unless
// it's along one of the grid's high sides, where the ray is outside.
//
// The two functions can't share a variable that either changes. For both to fill one cache, put it
// behind a port, as README.md shows.
//
// With `join_runs`, a run goes on for as long as the ray passes from one empty block straight into
// another, and `empty_block` has a block for each cell that the policy reports between them. To
// find its end, `empty_block` is asked about cells up to and including that moment, before `visit`
// gets the run.
pub inline fn Ray.walk_skipping<n, E>(
  self,
  corners: Corners,
  empty_block: fn([Int; n]) -> Block<n>? fails E,
  visit: fn(Step<n>) -> Next fails E,
  join_runs: Bool = false,
) -> Step<n>? fails E {
  require 2 <= n <= 3
  claim terminates  // Ending
  claim before show(_, _) { is_going_on() }  // Stopping
  claim if succeeds { ended_with(result, @timetable, corners) }  // Stopping, Shares
  claim before walker.ask<n>(question, _) { @timetable.edges.has(question.cell) }  // Edges
  claim if succeeds { showed_each_undeclared_cell(result, @timetable, corners) }  // Skipping
  claim before show<n>(step, _) { is_sound_if_run(step, @timetable) }  // Skipping, Runs
  claim before show<n>(step, _) { not (join_runs and is_second_run(step)) }  // Joining

  // Shares, No gaps, Edges, Times, Faces, Order
  claim before show<n>(step, _) { comes_next(step, @timetable, corners) }

  // There's no run without a block. `walk` gives none, so this is how it keeps the promise Cells.
  claim if succeeds { not (has_shown_a_run<n>() and knows_no_block(empty_block)) }

  var walker = Walker(@timetable, corners)
  while walker.advance(join_runs, empty_block) is some(step) {
    decreases walker.steps_left()
    invariant is_walking(walker, @timetable, corners)
    invariant has_shown_up_to(walker, @timetable, corners, join_runs)

    if show(step, visit) is :stop { return step }
  }

  none
}

// A claim can't name the calls of a parameter, so `visit` must only be called through this.
inline fn show<n, E>(step: Step<n>, visit: fn(Step<n>) -> Next fails E) -> Next fails E {
  visit(step)
}

// Returns all the steps of a complete `walk`.
pub fn Ray.steps<n>(self, corners: Corners) -> List<Step<n>> {
  require 2 <= n <= 3
  claim terminates                                                // Ending
  claim shares_add_up(result, @timetable)                         // Shares
  claim has_no_gaps(result, @timetable)                           // No gaps
  claim has_no_repeats(result) and is_sorted(result, @timetable)  // Cells, Order

  // Times, Faces
  claim every step in result { step.is_true_of(@timetable) and not step.is_skipped }

  // Cells, Edges
  claim every cell: [Int; n] { reports(result, cell) == @timetable.counts(corners, cell) }

  @steps_skipping(corners, _ => none)
}

// Returns all the steps of a complete `walk_skipping`. This is inline so that a list which doesn't
// join its runs needn't test for that at each step.
pub inline fn Ray.steps_skipping<n, E>(
  self,
  corners: Corners,
  empty_block: fn([Int; n]) -> Block<n>? fails E,
  join_runs: Bool = false,
) -> List<Step<n>> fails E {
  require 2 <= n <= 3
  claim terminates  // Ending
  claim before walker.ask<n>(question, _) { @timetable.edges.has(question.cell) }  // Edges
  claim if succeeds { shares_add_up(result, @timetable) }  // Shares
  claim if succeeds { has_no_gaps(result, @timetable) }  // No gaps
  claim if succeeds { has_only_true_steps(result, @timetable, corners) }  // Edges, Times, Faces
  claim if succeeds { has_no_repeats(result) and is_sorted(result, @timetable) }  // Order
  claim if succeeds { has_each_undeclared_cell(result, @timetable, corners) }  // Skipping
  claim if succeeds { has_only_sound_runs(result, @timetable) }  // Skipping, Runs
  claim if succeeds and join_runs { has_no_two_runs_in_a_row(result) }  // Joining

  // There's no run without a block, and no cell is left out without a run. `steps` gives no block,
  // so this is how it keeps the promise Cells.
  claim if succeeds { not (has_a_run(result) and knows_no_block(empty_block)) }
  claim if succeeds and not has_a_run(result) { has_each_cell(result, @timetable, corners) }

  var walker = Walker(@timetable, corners), found = List<Step<n>>()
  while walker.advance(join_runs, empty_block) is some(step) {
    decreases walker.steps_left()
    invariant is_walking(walker, @timetable, corners)
    invariant has_listed_up_to(walker, found, @timetable, corners, join_runs)
    invariant not (has_a_run(found) and knows_no_block(empty_block))
    invariant has_a_run(found) or has_lost_no_cell(walker, found, @timetable, corners)

    found.push(step)
  }

  found
}

// Adds up each cell's weight times its share, as for the fog along a beam. That's many times faster
// than adding the steps' fractions, and just as exact. Every corner policy has the same total.
pub fn Ray.weighted_sum<n, E>(self, weight: fn([Int; n]) -> Int fails E) -> Fraction fails E {
  require 2 <= n <= 3
  claim terminates  // Ending

  // Sums, Edges
  claim before weigh<n>(step, _) {
    @timetable.counts(:diagonal, step.cell) and not has_weighed(step.cell)
  }

  // Sums
  claim if succeeds {
    any sum: Sum<n> {
      sum.is_for(@timetable) and result.is_ratio(sum.ticks(), @timetable.duration.value())
    }
  }

  var walker = Walker(@timetable, :diagonal), total = whole.zero
  spec var sum = Sum<n> { terms: [] }
  while walker.next(_ => none) is some(step) {
    decreases walker.steps_left()

    // This is what `next` requires, which each importer proves again.
    invariant is_walking(walker, @timetable, :diagonal)
    invariant total.value() == sum.ticks() and has_summed_up_to(walker, sum, @timetable)

    factor = weigh(step, weight)
    total = total.add(Whole(factor).mul(step.exit_tick.sub(step.entry_tick)))
    spec sum = Sum { terms: sum.terms + [Term { step, weight: factor }] }
  }

  fraction.ratio(total, @timetable.duration)
}

// As with `show`, the claims only see the calls of `weight` that go through this.
inline fn weigh<n, E>(step: Step<n>, weight: fn([Int; n]) -> Int fails E) -> Int fails E {
  weight(step.cell)
}
