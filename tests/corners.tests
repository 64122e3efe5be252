import gridray { Corners, Fraction, Ray }
import ./helpers { cells, describe, ray }

test "each policy has its own way through a corner" {
  beam = ray([1, 1], [3, 3], divided_by: 2)
  expect cells(beam.steps(:diagonal)) == [[0, 0], [1, 1]]
  expect cells(beam.steps(:staircase)) == [[0, 0], [1, 0], [1, 1]]
  expect describe(beam.steps(:all_touched)) == [
    "[0, 0] inside 0 +1/2",
    "[1, 0] low_x 1/2 +0",
    "[0, 1] low_y 1/2 +0",
    "[1, 1] low_y 1/2 +1/2",
  ]
}

test "a staircase goes back around the other side of a corner, so sight isn't mutual" {
  expect cells(ray([1, 1], [3, 3], divided_by: 2).steps(:staircase)) == [[0, 0], [1, 0], [1, 1]]
  expect cells(ray([3, 3], [1, 1], divided_by: 2).steps(:staircase)) == [[1, 1], [0, 1], [0, 0]]
}

test "a path that's cut at a corner passes both walls there, unless every touched cell counts" {
  (first, second) = (ray([1, 1], [2, 2], divided_by: 2), ray([2, 2], [3, 3], divided_by: 2))
  corners = each(Corners.diagonal, Corners.staircase)
  expect describe(first.steps(corners)) == ["[0, 0] inside 0 +1"]
  expect describe(second.steps(corners)) == ["[1, 1] low_y 0 +1"]
  expect describe(first.steps(:all_touched))
    == ["[0, 0] inside 0 +1", "[1, 0] low_x 1 +0", "[0, 1] low_y 1 +0", "[1, 1] low_y 1 +0"]
}

test "eight cells meet at a solid grid's corner" {
  beam = ray([1, 1, 1], [3, -1, 3], divided_by: 2)
  expect cells(beam.steps(:staircase)) == [[0, 0, 0], [1, 0, 0], [1, -1, 0], [1, -1, 1]]
  expect beam.steps(:all_touched).size == 8
}

test "the cells around a solid grid's corner come across x, then y, then z" {
  expect cells(ray([1, 1, 1], [3, 3, 3], divided_by: 2).steps(:all_touched))
    == [[0, 0, 0], [1, 0, 0], [0, 1, 0], [1, 1, 0], [0, 0, 1], [1, 0, 1], [0, 1, 1], [1, 1, 1]]
}

test "a ray on a boundary touches both sides, and the higher one gets its share" {
  beam = ray([1, 2], [3, 2], divided_by: 2)
  expect cells(beam.steps(:diagonal)) == [[0, 1], [1, 1]]
  expect describe(beam.steps(:all_touched)) == [
    "[0, 0] inside 0 +0",
    "[0, 1] inside 0 +1/2",
    "[1, 0] low_x 1/2 +0",
    "[1, 1] low_x 1/2 +1/2",
  ]
}

test "an endpoint on a boundary touches the cell beyond it" {
  expect describe(ray([0, 1], [2, 1], divided_by: 2).steps(:all_touched))
    == ["[-1, 0] inside 0 +0", "[0, 0] low_x 0 +1", "[1, 0] low_x 1 +0"]
}

test "a walk can stop at a grazed cell" {
  var seen = 0
  hit = ray([1, 1], [5, 5], divided_by: 2).walk(:all_touched, step => {
    seen += 1
    if step.cell == [1, 0] { :stop } else { :go_on }
  })

  expect hit?.share() == Fraction(0) and seen == 2
}

test "a ray can touch the outermost cells" {
  (low, high) = (Int.min_value(), Int.max_value())
  corner = [Fraction(low + 1), Fraction(high)]
  expect cells(Ray(corner, corner).steps(:all_touched))
    == [[low, high - 1], [low + 1, high - 1], [low, high], [low + 1, high]]
}
