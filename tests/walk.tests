import gridray { Corners, Fraction, Ray, RayError, Step }
import ./generators/scenes { Near, Scene, each_small_scene, near_scene }
import ./helpers { Unloaded, cells, describe, point, ray }

test "each step has its cell, face, entry time and share" {
  expect describe(ray([1, 1], [7, 3], divided_by: 2).steps(:diagonal)) == [
    "[0, 0] inside 0 +1/6",
    "[1, 0] low_x 1/6 +1/3",
    "[2, 1] low_y 1/2 +1/3",
    "[3, 1] low_x 5/6 +1/6",
  ]
}

test "cells can have a different size on each axis, and negative indexes" {
  beam = Ray(point([1, 1, 1], divided_by: 4), point([-3, 1, -11], divided_by: 4), [
    Fraction(1, 2),
    Fraction(1, 7),
    Fraction(2),
  ])
  expect describe(beam.steps(:diagonal)) == [
    "[0, 1, 0] inside 0 +1/12",
    "[0, 1, -1] high_z 1/12 +1/6",
    "[-1, 1, -1] high_x 1/4 +1/2",
    "[-2, 1, -2] high_z 3/4 +1/4",
  ]
}

test "a ray between two boundaries visits only the cells between them" {
  expect describe(ray([0, 1], [4, 1], divided_by: 2).steps(:diagonal))
    == ["[0, 0] low_x 0 +1/2", "[1, 0] low_x 1/2 +1/2"]
  expect describe(ray([4, 1], [0, 1], divided_by: 2).steps(:diagonal))
    == ["[1, 0] high_x 0 +1/2", "[0, 0] high_x 1/2 +1/2"]
}

test "a face's axis and direction lead back to the cell that the ray came from" {
  (axis, way) = (each(0..3), each(-1, 1))
  var to = [1; 3]
  to[axis] += 2 * way
  [start, entered] =
    ray([1; 3], to, divided_by: 2).steps(:diagonal) else panic("it crosses one boundary")
  face = entered.face else panic("it came from outside")
  expect face.name == "{if way > 0 { "low" } else { "high" }}_{["x", "y", "z"][axis]}"
  expect face.axis == axis and entered.cell[axis] + face.outward == start.cell[axis]
}

test "a ray of no length is wholly in one cell" {
  expect describe(ray([-1, 4], [-1, 4], divided_by: 2).steps(:diagonal)) == ["[-1, 2] inside 0 +1"]
}

test "a walk ends at the step that says stop, and returns it" {
  var seen = List<Int>()
  hit = ray([0, 0], [1 << 60, 1]).walk(:diagonal, step => {
    seen.push(step.cell[0])
    if step.cell[0] == 2 { :stop } else { :go_on }
  })

  expect seen == [0, 1, 2] and hit?.entry() == Fraction(2, 1 << 60)
  expect ray([0, 0], [3, 1]).walk(:diagonal, _ => :go_on) is none
}

test "a walk's function can start another walk along the same ray" {
  beam = ray([1, 1], [7, 3], divided_by: 2)
  var found = List<Step<2>>()
  _ = beam.walk(:all_touched, step => {
    again = beam.walk(:all_touched, other => if other.cell == step.cell { :stop } else { :go_on })
    found.push(again else panic("both walks have the same cells"))
    :go_on
  })

  expect describe(found) == describe(beam.steps(:all_touched))
}

expect ray([1, 1], [7, 3], divided_by: 2).weighted_sum(cell => 10 * cell[0]) == Fraction(15)

test "a weighted sum adds up each weight times its share" (
  axes: [Near; 3],
  weights: [Int; 5],
  corners: Corners,
) {
  beam = near_scene(axes).ray()
  var total = Fraction(0)
  for step in beam.steps(corners) {
    total = total.add(step.share().mul(Fraction(weights[step.cell.sum().floor_mod(5)])))
  }

  expect beam.weighted_sum(cell => weights[cell.sum().floor_mod(5)]) == total
}

// A cell that's only grazed may be outside the caller's table, and a weight may be drawn at random.
fn expect_each_share_weighed_once<n>(scene: Scene<n>) {
  var weighed = List<[Int; n]>()
  _ = scene.ray().weighted_sum(cell => {
    weighed.push(cell)
    1
  })

  expect weighed == cells(scene.ray().steps(:diagonal))
}

test "a weighted sum asks once about each cell that has a share, and about no other" {
  each_small_scene<2>([-3, -2, 0, 1, 2, 4], expect_each_share_weighed_once)
  each_small_scene<3>([-2, 1, 4], expect_each_share_weighed_once)
}

test "a walk ends at its function's first failure" {
  expect ray([0, 0], [9, 1]).walk(:diagonal, step => {
    if step.cell[0] >= 4 { fail Unloaded { x: step.cell[0] } }
    :go_on
  }) fails Unloaded { x: 4 }
}

test "a weighted sum and a list of steps end at their function's first failure" {
  beam = ray([0, 0], [9, 1])
  expect beam.weighted_sum(cell => if cell[0] >= 4 {
    fail Unloaded { x: cell[0] }
  } else {
    1
  }) fails Unloaded { x: 4 }

  expect beam.steps_skipping(:diagonal, cell => if cell[0] >= 4 {
    fail Unloaded { x: cell[0] }
  } else {
    none
  }) fails Unloaded { x: 4 }
}

expect "{RayError.cell_size_not_positive(1)}" == "the cell size on axis 1 isn't positive"

expect "{RayError.out_of_range(2)}"
  == "the ray touches a cell whose index on axis 2 doesn't fit in an Int"

test "a cell size has to be positive" {
  expect Ray(point([0, 0]), point([1, 1]), point([1, each(0, -1)])) fails :cell_size_not_positive(1)
}

test "a ray can reach the outermost cells, but can't touch the ones past them" {
  (low, high) = (Fraction(Int.min_value()), Fraction(Int.max_value()))
  half = Fraction(1, 2)
  corner = [low.add(half), high.add(half)]
  beside = [low.add(Fraction(1)), high.sub(half)]
  expect Ray(beside, corner).steps(:diagonal).map(step => step.cell)
    == [[Int.min_value(), Int.max_value() - 1], [Int.min_value(), Int.max_value()]]

  expect Ray(corner, [low, high]) fails :out_of_range(0)
  expect Ray([half, high.add(Fraction(1))], corner) fails :out_of_range(1)
}
