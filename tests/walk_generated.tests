// Compares plain walks with a slow model of the geometry, on many rays.
import gridray { Block, Corners, Fraction, Ray, Step }
import ./generators/scenes {
  Near, NearEdges, Scene, each_small_scene, expect_shares_fill_the_grid, near_scene,
  near_scene_with_edges,
}
import ./helpers { cells, point }
import ./models/geometry { Extent, Rational, Visit }

fn rational(fraction: Fraction) -> Rational {
  Rational { top: fraction.numerator(), bottom: fraction.denominator() }
}

fn visits<n>(steps: [Step<n>]) -> List<Visit> {
  steps.map(step => Visit {
    cell: step.cell.list(),
    face: step.face.map(face => "{face.name}"),
    entry: rational(step.entry()),
    share: rational(step.share()),
  })
}

fn extents_of<n>(scene: Scene<n>) -> List<Extent> {
  List.filled_by(n, axis => Extent {
    from: rational(scene.from[axis]),
    to: rational(scene.to[axis]),
    size: rational(scene.cell_size[axis]),
    origin: rational(scene.origin[axis]),
  })
}

fn expect_model<n>(scene: Scene<n>) { expect_model_in_each(scene, [scene.edges]) }

// Tries the ray with each of these in place of its edges, and only runs the slow model once.
fn expect_model_in_each<n>(original: Scene<n>, grids: [Block<n>?]) {
  extents = extents_of(original)
  walks = [
    (Corners.diagonal, geometry.crossed(extents)),
    (Corners.staircase, geometry.staircase(extents)),
    (Corners.all_touched, geometry.touched(extents)),
  ]

  for edges in grids {
    scene = Scene { ..original, edges }
    for (corners, all) in walks {
      steps = scene.ray().steps(corners)
      kept = if edges is some(grid) { geometry.within(all, grid.low, grid.high) } else { all }
      expect visits(steps) == kept
      expect_shares_fill_the_grid(scene, steps)
    }

    expect_reversible(scene)
  }
}

fn expect_reversible<n>(scene: Scene<n>) {
  ray = scene.ray()
  back = Scene { ..scene, from: scene.to, to: scene.from }.ray()
  expect shares_by_cell(back.steps(:all_touched)) == shares_by_cell(ray.steps(:all_touched))
  expect cells(back.steps(:diagonal)) == cells(ray.steps(:diagonal)).reversed()
}

fn shares_by_cell<n>(steps: [Step<n>]) -> Map<[Int; n], Fraction> {
  Map.of(steps, step => (step.cell, step.share()))
}

test "every flat ray between half cells matches the model" {
  each_small_scene<2>([-3, -2, 0, 1, 2, 4], expect_model)
}

test "every short solid ray between half cells matches the model" {
  each_small_scene<3>([-1, 0, 1, 2], expect_model)
}

test "a flat ray with any fractions matches the model" (axes: [Near; 2]) {
  expect_model(near_scene(axes))
}

test "a solid ray with any fractions matches the model" (axes: [Near; 3]) {
  expect_model(near_scene(axes))
}

test "a ray that misses a corner by 2^-1074 is seen to miss it" {
  tiny = Fraction.from_float(F64.from_bits(1)) else panic("it's finite")
  from = point([1, 1], divided_by: 2)
  to = [Fraction(3, 2), Fraction(3, 2).add(tiny)]
  expect cells(Ray(from, to).steps(:diagonal)) == [[0, 0], [0, 1], [1, 1]]
  expect_model(Scene { from, to, cell_size: point([1, 1]) })
}

test "every flat ray between half cells matches the model, within edges" {
  grids: List<Block<2>?> = [
    Block { low: [0, 0], high: [0, 0] },
    Block { low: [-1, 0], high: [0, 1] },
    Block { low: [1, -9], high: [9, -1] },
  ]

  each_small_scene<2>([-4, -2, 0, 1, 2, 5], scene => expect_model_in_each(scene, grids))
}

test "every short solid ray between half cells matches the model, within edges" {
  grids: List<Block<3>?> = [
    Block { low: [0; 3], high: [0; 3] },
    Block { low: [-1, 0, -1], high: [0, 1, -1] },
  ]
  each_small_scene<3>([-2, 0, 1, 4], scene => expect_model_in_each(scene, grids))
}

test "a ray with any fractions matches the model, within edges" (
  flat: [NearEdges; 2],
  solid: [NearEdges; 3],
) {
  expect_model(near_scene_with_edges(flat))
  expect_model(near_scene_with_edges(solid))
}
