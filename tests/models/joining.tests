// A slow model of joining, which merges a plain walk's steps. It knows only which cells are empty,
// and nothing of blocks.
import gridray { Corners, Fraction, Step }
import ../generators/scenes { Scene }
import ./course { course_of }

// Describes the steps as `describe_runs` does.
pub fn joined_by_model<n>(
  scene: Scene<n>,
  corners: Corners,
  is_empty: fn([Int; n]) -> Bool,
) -> List<Text> {
  course = course_of(scene, corners)
  var merged = List<Merged<n>>()
  for step in scene.ray().steps(corners) {
    is_grazed = not course.has((step.cell, step.entry()))
    is_clear = is_empty(step.cell)
      and (is_grazed or cells_across(scene, corners, step.cell).all(cell => is_empty(cell)))

    if is_clear and merged.last()?.is_run == true {
      edit run = merged[merged.size - 1]
      run.share = run.share.add(step.share())
    } else {
      merged.push(Merged { first: step, share: step.share(), is_run: is_clear and not is_grazed })
    }
  }

  merged.map(Merged { first, share, is_run } => {
    start = "{first.cell} {first.face?.name else "inside"} {first.entry()}"
    "{if is_run { "run " } else { "" }}{start} +{share}"
  })
}

data Merged<n> { first: Step<n>, share: Fraction, is_run: Bool }

// The grid's cells that the policy reports along with this one, since the ray lies on their walls.
fn cells_across<n>(scene: Scene<n>, corners: Corners, cell: [Int; n]) -> List<[Int; n]> {
  if corners is not :all_touched { return [] }

  var found: List<[Int; n]> = [cell]
  for axis in 0..n {
    if not scene.lies_on(axis, cell[axis]) { continue }
    for other in copy found {
      var below = other
      below[axis] -= 1
      found.push(below)
    }
  }

  found[1..].filter(other => scene.has(other))
}
