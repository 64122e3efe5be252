import gridray { Corners, Fraction, Ray }
import ./generators/scenes { each_small_scene }
import ./helpers { cells, describe, point }

test "cells are counted from the origin" {
  beam = Ray(
    point([16, -1], divided_by: 2),
    point([26, 0], divided_by: 2),
    point([4, 1], divided_by: 2),
    point([20, -1], divided_by: 2),
  )
  expect describe(beam.steps(:diagonal))
    == ["[-1, 0] low_y 0 +2/5", "[0, 0] low_x 2/5 +2/5", "[1, 0] low_x 4/5 +1/5"]
}

test "an origin can be given without cell sizes" {
  beam = Ray(point([0, 0]), point([1, 0]), origin: point([1, -1], divided_by: 3))
  expect describe(beam.steps(:diagonal)) == ["[-1, 0] inside 0 +1/3", "[0, 0] low_x 1/3 +2/3"]
}

test "moving a ray and the origin together changes no step, even at corners" {
  origin = each(
    point([1, -7], divided_by: 2),
    point([0, 5], divided_by: 6),
    point([Int.max_value(), 1], divided_by: 3),
  )
  each_small_scene<2>([-3, -2, 0, 1, 4], scene => {
    from = [scene.from[0].add(origin[0]), scene.from[1].add(origin[1])]
    to = [scene.to[0].add(origin[0]), scene.to[1].add(origin[1])]
    for corners in Corners.all {
      expect describe(Ray(from, to, origin: origin).steps(corners))
        == describe(scene.ray().steps(corners))
    }
  })
}

test "the indexes that have to fit in an Int are counted from the origin" {
  distant = [Fraction(1, 2), Fraction(Int.max_value()).mul(Fraction(4))]
  near = point([1, 1], divided_by: 2)
  expect cells(Ray(distant, distant, origin: distant).steps(:diagonal)) == [[0, 0]]
  expect Ray(near, near, origin: distant) fails :out_of_range(1)
}
