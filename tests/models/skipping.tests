// A slow model of skipping, which merges a plain walk's steps.
import gridray { Block, Corners, Face, Fraction, Step }
import ../generators/scenes { Scene }
import ./course { course_of }

// Gives each step as its cell, its face, its entry time and whether it's skipped.
pub fn merged_steps<n>(
  scene: Scene<n>,
  corners: Corners,
  empty_block: fn([Int; n]) -> Block<n>?,
) -> List<([Int; n], Face?, Fraction, Bool)> {
  course = course_of(scene, corners)
  var merged = List<([Int; n], Face?, Fraction, Bool)>(), resumes_at = Fraction(0)
  for step in scene.ray().steps(corners) {
    if step.entry().is_less(resumes_at) { continue }
    is_grazed = not course.has((step.cell, step.entry()))
    run_end = if is_grazed { none } else { end_of_run(scene, corners, step, empty_block) }
    merged.push((step.cell, step.face, step.entry(), run_end is not none))
    resumes_at = run_end else resumes_at
  }

  merged
}

// A run lasts until the ray leaves its first cell's block, or the grid. Under :all_touched, a ray
// that lies on a boundary also has to stay beside the block that's across it, unless that's
// outside.
fn end_of_run<n>(
  scene: Scene<n>,
  corners: Corners,
  first: Step<n>,
  empty_block: fn([Int; n]) -> Block<n>?,
) -> Fraction? {
  var offsets: List<[Int; n]> = [[0; n]]
  for axis in 0..n {
    if corners is :all_touched and scene.lies_on(axis, first.cell[axis]) {
      var down = [0; n]
      down[axis] = -1
      offsets += offsets.map(offset => moved(offset, down))
    }
  }

  ahead = course_of(scene, corners).filter(((_, entry)) => first.entry().is_less(entry))
  var end = ahead.first_where(((cell, _)) => not scene.has(cell))?.1 else Fraction(1)
  for offset in offsets {
    if not scene.has(moved(first.cell, offset)) { continue }
    block = try empty_block(moved(first.cell, offset))
    if not block.has(moved(first.cell, offset)) { return none }
    if ahead.first_where(((cell, _)) => not block.has(moved(cell, offset))) is some((_, entry))
        and entry.is_less(end) {
      end = entry
    }
  }

  end
}

fn moved<n>(cell: [Int; n], offset: [Int; n]) -> [Int; n] {
  var sum = cell
  for axis in 0..n { sum[axis] += offset[axis] }
  sum
}
