// What the slow models of skipping and joining both need to know about a ray.
import gridray { Corners, Fraction }
import ../generators/scenes { Scene }

// The cells that the ray crosses, each with its entry time. If it runs along a high side, those are
// outside, so this gives the ones that are just across that side.
pub fn course_of<n>(scene: Scene<n>, corners: Corners) -> List<([Int; n], Fraction)> {
  Scene { ..scene, edges: none }.ray().steps(:diagonal).map(step => {
    var cell = step.cell
    if corners is :all_touched and scene.from != scene.to and scene.edges is some(edges) {
      for axis in 0..n {
        if scene.lies_on(axis, edges.high[axis] + 1) { cell[axis] -= 1 }
      }
    }

    (cell, step.entry())
  })
}
