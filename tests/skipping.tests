// Examples of skipping empty blocks. skipping_generated.tests tries its rules on many rays.
import gridray { Block, Corners, Fraction }
import ./helpers {
  Unloaded, block_holding, cells, chunk, describe, describe_walk, ray, skipping_steps,
}

expect Block.around([-1, 17], [16, 4]) == Block { low: [-16, 16], high: [-1, 19] }

expect Block.around([Int.min_value(), Int.max_value()], [3, 3]) == Block {
  low: [Int.min_value(), Int.max_value() - 1],
  high: [Int.min_value() + 1, Int.max_value()],
}

test "a run through an empty block is one step, with the whole run's share" {
  steps = skipping_steps(ray([1, 1], [13, 3], divided_by: 2), :diagonal, _ => Block {
    low: [1, 0],
    high: [4, 9],
  })

  expect describe(steps) == [
    "[0, 0] inside 0 +1/12",
    "[1, 0] low_x 1/12 +2/3",
    "[5, 1] low_x 3/4 +1/6",
    "[6, 1] low_x 11/12 +1/12",
  ]

  expect steps.map(step => step.is_skipped) == [false, true, false, false]
}

test "cells that are grazed at a block's corner are still reported" {
  steps = skipping_steps(ray([1, 1], [9, 9], divided_by: 2), :all_touched, _ => Block {
    low: [0, 0],
    high: [3, 3],
  })

  expect cells(steps) == [[0, 0], [4, 3], [3, 4], [4, 4]]
}

test "a ray along the side of an empty block still hits what's across the boundary" {
  sky = Block { low: [0, 0], high: [99, 99] }
  hit = ray([1, 0], [99, 0], divided_by: 2).walk_skipping(
    :all_touched,
    _ => sky,
    step => {
      if step.cell == [7, -1] { :stop } else { :go_on }
    },
  )

  expect hit?.cell == [7, -1]
}

test "a ray along the edge between four empty blocks skips them all" {
  beam = ray([1, 0, 0], [(1 << 61) + 1, 0, 0], divided_by: 2)
  steps = skipping_steps(beam, :all_touched, cell => Block.around(cell, [1 << 59; 3]))
  expect steps.count(step => step.is_skipped) == 3 and steps.size == 12
}

test "one step can cross the whole range of cells" {
  (low, high) = (Int.min_value(), Int.max_value())
  beam = ray([low + 1, high, 0], [high, low + 1, 7])
  steps = skipping_steps(beam, :diagonal, _ => Block { low: [low; 3], high: [high; 3] })
  expect steps.map(step => step.share()) == [Fraction(1)]

  steps_to_wall = skipping_steps(beam, :diagonal, _ => Block { low: [low; 3], high: [high - 2; 3] })
  expect steps_to_wall.last()?.cell == [high - 1, low + 1, 6]
}

test "a walk ends if the function that finds blocks fails" {
  beam = ray([0, 0], [9, 1])
  expect beam.walk_skipping(
    :diagonal,
    cell => fail Unloaded { x: cell[0] },
    _ => :go_on,
  ) fails Unloaded { x: 0 }
}

test "a block that reaches past the edges is cut off at them, even along a low side" {
  (corners, y) = (each(Corners.all), each(1, 0))
  grid = Block { low: [0, 0], high: [9, 9] }
  blocks = [Block { low: [-100, -100], high: [3, 100] }, Block { low: [6, -100], high: [100, 100] }]
  beam = ray([-20, y], [60, y], divided_by: 2).with_edges(grid.low, grid.high)
  steps = skipping_steps(beam, corners, cell => {
    expect grid.has(cell)
    block_holding(blocks, cell)
  })

  expect describe(steps) == [
    "[0, 0] low_x 1/4 +1/10",
    "[4, 0] low_x 7/20 +1/40",
    "[5, 0] low_x 3/8 +1/40",
    "[6, 0] low_x 2/5 +1/10",
  ]

  expect steps.map(step => step.is_skipped) == [true, false, false, true]
}

test "a ray along the edge between two low sides crosses a long grid in one step" {
  grid = Block { low: [0; 3], high: [(1 << 60) - 1, 9, 9] }
  beam = ray([-1 << 60, 0, 0], [3 << 60, 0, 0]).with_edges(grid.low, grid.high)
  expect describe(beam.steps_skipping(each(Corners.all), _ => grid)) == ["[0, 0, 0] low_x 1/4 +1/4"]
}

// A run stands for a clear stretch of the ray, so it can't begin in a cell that's only grazed.
test "a ray that ends on the wall of an empty block only grazes it" {
  empty = Block { low: [4, 0], high: [7, 3] }
  expect describe_walk(
    ray([5, 1], [8, 1], divided_by: 2),
    :all_touched,
    _ => empty,
    each(false, true),
  ) == ["[2, 0] inside 0 +1/3", "[3, 0] low_x 1/3 +2/3", "[4, 0] low_x 1 +0"]
}

test "the empty cell past the ray's end is a plain step, unless a joined run takes it in" {
  beam = ray([1, 1], [16, 1], divided_by: 2)
  expect describe_walk(beam, :all_touched, cell => chunk(cell), join_runs: false)
    == ["run [0, 0] inside 0 +7/15", "run [4, 0] low_x 7/15 +8/15", "[8, 0] low_x 1 +0"]
  expect describe_walk(beam, :all_touched, cell => chunk(cell), join_runs: true)
    == ["run [0, 0] inside 0 +1"]
}

test "a ray that ends on the grid's side only grazes it" {
  beam = ray([-4, 1], [0, 1], divided_by: 2).with_edges([0, 0], [9, 9])
  expect describe_walk(beam, :all_touched, cell => chunk(cell), each(false, true))
    == ["[0, 0] low_x 1 +0"]
}

test "a ray of no length has a share of 1, so it can be a run" {
  expect describe_walk(
    ray([2, 1], [2, 1], divided_by: 2),
    :all_touched,
    cell => chunk(cell),
    each(false, true),
  ) == ["[0, 0] inside 0 +0", "run [1, 0] inside 0 +1"]
}
