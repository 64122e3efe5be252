// A run stands for a clear stretch of the ray, so it can't begin in a cell that's only grazed.
import gridray { Block }
import ./helpers { chunk, describe_walk, ray }

test "a ray that ends on the wall of an empty block only grazes it" {
  empty = Block { low: [4, 0], high: [7, 3] }
  expect describe_walk(
    ray([5, 1], [8, 1], divided_by: 2),
    :all_touched,
    _ => empty,
    each(false, true),
  ) == ["[2, 0] inside 0 +1/3", "[3, 0] low_x 1/3 +2/3", "[4, 0] low_x 1 +0"]
}

test "the empty cell past the ray's end is a plain step, unless a joined run takes it in" {
  beam = ray([1, 1], [16, 1], divided_by: 2)
  expect describe_walk(beam, :all_touched, cell => chunk(cell), join_runs: false)
    == ["run [0, 0] inside 0 +7/15", "run [4, 0] low_x 7/15 +8/15", "[8, 0] low_x 1 +0"]
  expect describe_walk(beam, :all_touched, cell => chunk(cell), join_runs: true)
    == ["run [0, 0] inside 0 +1"]
}

test "a ray that ends on the grid's side only grazes it" {
  beam = ray([-4, 1], [0, 1], divided_by: 2).with_edges([0, 0], [9, 9])
  expect describe_walk(beam, :all_touched, cell => chunk(cell), each(false, true))
    == ["[0, 0] low_x 1 +0"]
}

test "a ray of no length has a share of 1, so it can be a run" {
  expect describe_walk(
    ray([2, 1], [2, 1], divided_by: 2),
    :all_touched,
    cell => chunk(cell),
    each(false, true),
  ) == ["[0, 0] inside 0 +0", "run [1, 0] inside 0 +1"]
}
