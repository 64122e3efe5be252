import gridray { Block, Corners, EdgesError, Fraction, Ray, Shares }
import ./generators/scenes { NearEdges, Scene, each_small_scene, near_scene_with_edges }
import ./helpers { cells, describe, far, point, ray }

// A ray in a grid of two cells by two.
fn in_square(from: [Int; 2], to: [Int; 2], divided_by: Int = 1) -> Ray<2> {
  ray(from, to, divided_by).with_edges([0, 0], [1, 1])
}

// Gives the shares before, inside and after.
fn shares<n>(beam: Ray<n>) -> Text {
  Shares { before, inside, after } = beam.shares()
  "{before}, {inside}, {after}"
}

data Asked {}

test "a grid can have an origin, cell sizes and edges" {
  beam = Ray(
    point([16, -1], divided_by: 2),
    point([36, 1], divided_by: 2),
    point([4, 1], divided_by: 2),
    point([20, -1], divided_by: 2),
  ).with_edges([0, 0], [2, 1])
  expect shares(beam) == "1/5, 3/5, 1/5"
  expect describe(beam.steps(each(Corners.all))) == [
    "[0, 0] low_x 1/5 +1/5",
    "[1, 0] low_x 2/5 +1/10",
    "[1, 1] low_y 1/2 +1/10",
    "[2, 1] low_x 3/5 +1/5",
  ]
}

test "a ray can come and go by the grid's corners" {
  beam = in_square([-1, -1], [3, 3])
  expect shares(beam) == "1/4, 1/2, 1/4"
  (first, last) = ("[0, 0] low_y 1/4 +1/4", "[1, 1] low_y 1/2 +1/4")
  expect describe(beam.steps(:all_touched))
    == [first, "[1, 0] low_x 1/2 +0", "[0, 1] low_y 1/2 +0", last]
  expect describe(beam.steps(:staircase)) == [first, "[1, 0] low_x 1/2 +0", last]
  expect describe(beam.steps(:diagonal)) == [first, last]
}

test "a staircase that goes backward through a solid grid has only the stairs inside" {
  beam = ray([3; 3], [-1; 3]).with_edges([0; 3], [1; 3])
  expect describe(beam.steps(:staircase)) == [
    "[1, 1, 1] high_z 1/4 +1/4",
    "[0, 1, 1] high_x 1/2 +0",
    "[0, 0, 1] high_y 1/2 +0",
    "[0, 0, 0] high_z 1/2 +1/4",
  ]
}

test "a ray that grazes the grid's corner has the step that its policy gives that cell" {
  beam = in_square([-1, 1], [1, -1])
  expect shares(beam) == "1, 0, 0"
  expect beam.steps(:diagonal).is_empty()
  expect describe(beam.steps(each(:staircase, :all_touched))) == ["[0, 0] low_x 1/2 +0"]

  back = in_square([1, -1], [-1, 1])
  expect describe(back.steps(:all_touched)) == ["[0, 0] low_y 1/2 +0"]
  expect back.steps(:diagonal).is_empty() and back.steps(:staircase).is_empty()
}

test "a ray along a low side is inside the grid" {
  beam = in_square([-1, 0], [3, 0])
  expect shares(beam) == "1/4, 1/2, 1/4"
  expect describe(beam.steps(each(Corners.all)))
    == ["[0, 0] low_x 1/4 +1/4", "[1, 0] low_x 1/2 +1/4"]
}

test "a ray along a high side only grazes the grid" {
  beam = in_square([-1, 2], [3, 2])
  expect shares(beam) == "1, 0, 0"
  expect describe(beam.steps(:all_touched)) == ["[0, 1] low_x 1/4 +0", "[1, 1] low_x 1/2 +0"]
  expect beam.steps(:diagonal).is_empty() and beam.steps(:staircase).is_empty()
  expect beam.weighted_sum(_ => fail Asked {}) == Fraction(0)
}

test "a ray can start inside the grid, or have no length" {
  corners = each(Corners.all)
  expect shares(in_square([1, 1], [9, 1], divided_by: 2)) == "0, 3/8, 5/8"
  expect describe(in_square([1, 1], [9, 1], divided_by: 2).steps(corners))
    == ["[0, 0] inside 0 +1/8", "[1, 0] low_x 1/8 +1/4"]

  expect shares(in_square([0, 0], [0, 0])) == "0, 1, 0"
  expect describe(in_square([0, 0], [0, 0]).steps(corners)) == ["[0, 0] inside 0 +1"]
}

test "a ray of no length at the grid's high corner only grazes it" {
  beam = ray([1; 3], [1; 3]).with_edges([0; 3], [0; 3])
  expect describe(beam.steps(:all_touched)) == ["[0, 0, 0] inside 0 +0"]
  expect beam.steps(each(:diagonal, :staircase)).is_empty()
  expect shares(beam) == "1, 0, 0"
}

test "a walk within edges stops where it's told to, and one that misses finds nothing" {
  corners = each(Corners.all)
  expect in_square([-5, 1], [9, 1], divided_by: 2).walk(corners, _ => :stop)?.entry()
    == Fraction(5, 14)
  expect in_square([-5, 9], [9, 5], divided_by: 2).walk(corners, _ => fail Asked {}) is none
}

expect shares(ray([-9, 4], [5, 1])) == "0, 1, 0"

test "a scan from far away weighs only the grid's cells" {
  beam = ray([-2 * far, 1, 1], [2 * far, 1, 1], divided_by: 2).with_edges([0; 3], [127; 3])
  var asked = 0
  total = beam.weighted_sum(cell => {
    asked += 1
    cell[0]
  })

  expect total == Fraction(127, 31_250_000_000_000) and asked == 128

  miss = ray([-2 * far, 400, 1], [2 * far, 400, 1], divided_by: 2).with_edges([0; 3], [127; 3])
  expect miss.steps(each(Corners.all)).is_empty()
  expect miss.weighted_sum(_ => fail Asked {}) == Fraction(0)
}

// None of these would end if it went through the cells outside.
test "a long ray takes no time to miss a long grid, or to run along its side" {
  (low, high) = ([-far, 0, 0], [far, 1, 1])
  corners = each(Corners.all)
  for (from, to) in [
    ([-2 * far, 3, 1], [2 * far, 3, 1]),
    ([-2 * far, 1, -1], [2 * far, 1, -1]),
    ([-far, -far, 0], [far, -1, 1]),
    ([-far, -far, -3 * far], [far, far, far]),
  ] {
    expect ray(from, to).with_edges(low, high).steps(corners).is_empty()
    expect ray(to, from).with_edges(low, high).steps(corners).is_empty()
  }

  on_top = ray([-2 * far, 2, 2], [2 * far, 2, 2])
  if corners is not :all_touched {
    expect on_top.with_edges(low, high).steps(corners).is_empty()
  }

  expect cells(on_top.with_edges([0; 3], [1; 3]).steps(:all_touched)) == [[0, 1, 1], [1, 1, 1]]
}

test "the shares of a long grid take no time" {
  expect shares(ray([-4 * far, 1], [4 * far, 2]).with_edges([0, 0], [far - 1, 9]))
    == "1/2, 1/8, 3/8"
}

test "edges can be at the ends of Int" {
  (low, high) = (Int.min_value(), Int.max_value())
  beam = ray([low + 1, high], [high, low + 1])
  expect cells(beam.with_edges([high, low], [high, high]).steps(:all_touched))
    == [[high, low + 1], [high, low]]
  expect cells(beam.with_edges([low, low], [low, high]).steps(:all_touched))
    == [[low, high], [low, high - 1]]
  expect beam.with_edges([low; 2], [high; 2]).walk(:diagonal, _ => :stop)?.cell
    == [low + 1, high - 1]
}

fn expect_halves_add_up<n>(scene: Scene<n>, weights: [Int; 5]) {
  edges = scene.edges else panic("it has edges")
  var weighed = List<[Int; n]>()
  whole = scene.ray().weighted_sum(cell => {
    weighed.push(cell)
    weight_of(cell, weights)
  })

  expect weighed == cells(scene.ray().steps(:diagonal))
  for axis in 0..n {
    for cut in edges.low[axis]..edges.high[axis] {
      var lower = edges, upper = edges
      lower.high[axis] = cut
      upper.low[axis] = cut + 1
      expect sum_within(scene, lower, weights).add(sum_within(scene, upper, weights)) == whole
    }
  }
}

fn weight_of<n>(cell: [Int; n], weights: [Int; 5]) -> Int {
  weights[(cell.sum() + cell[0]).floor_mod(5)]
}

fn sum_within<n>(scene: Scene<n>, edges: Block<n>, weights: [Int; 5]) -> Fraction {
  Scene { ..scene, edges }.ray().weighted_sum(cell => weight_of(cell, weights))
}

test "the sums of a grid's halves add up to the whole's, even for a ray along the cut" {
  edges = Block { low: [-1; 2], high: [1; 2] }
  each_small_scene<2>([-4, -2, 0, 1, 2, 4], scene => {
    expect_halves_add_up(Scene { ..scene, edges }, [1, 10, 100, -1000, 10_000])
  })
}

test "the sums of a grid's halves add up with any fractions" (
  axes: [NearEdges; 3],
  weights: [Int; 5],
) {
  expect_halves_add_up(near_scene_with_edges(axes), weights)
}

test "the lowest cell can't be above the highest, but can be the same" {
  beam = ray([-9, 9], [9, 9], divided_by: 2)
  expect beam.with_edges([0, 5], [9, 4]) fails EdgesError { axis: 1 }
  expect cells(beam.with_edges([-3, 4], [-3, 4]).steps(each(Corners.all))) == [[-3, 4]]
}

expect "{EdgesError { axis: 1 }}" == "the lowest cell is above the highest on axis 1"

test "new edges replace the old ones" {
  expect cells(
    in_square([-9, 1], [9, 1], divided_by: 2).with_edges([1, 0], [2, 0]).steps(:diagonal)
  ) == [[1, 0], [2, 0]]
}
