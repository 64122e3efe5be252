// Makes the empty blocks that the generated tests give to a walk.
import gridray { Block }
import random
import ./scenes { Scene }

fn block_near<n>(cell: [Int; n], edit rng: random.Rng) -> Block<n> {
  var block = Block { low: cell, high: cell }
  for axis in 0..n {
    block.low[axis] -= rng.below(4)
    block.high[axis] += if rng.below(20) == 0 { -1 } else { rng.below(4) }
  }

  block
}

pub fn empty_block_near<n>(cell: [Int; n], occupied: [Int; n], edit rng: random.Rng) -> Block<n>? {
  block = block_near(cell, edit rng)
  if block.has(occupied) { none } else { block }
}

// The same cell always gets the same block, but its neighbors' blocks overlap it in any way.
pub fn block_by_seed<n>(cell: [Int; n], seed: u64) -> Block<n>? {
  var mixed = seed
  for index in cell { mixed = mixed *% 1_000_003 +% u64.wrap(index) }
  var rng = random.new(mixed)
  if rng.below(6) == 0 { none } else { block_near(cell, edit rng) }
}

// Answers as an octree would.
pub fn largest_empty_chunk<n>(cell: [Int; n], occupied: [[Int; n]]) -> Block<n>? {
  for size in [8, 4, 2, 1] {
    chunk = Block.around(cell, [size; n])
    if not occupied.any(other => chunk.has(other)) { return chunk }
  }

  none
}

// Blocks around most of the cells that the ray touches. They overlap, and aren't aligned.
pub fn scattered_blocks<n>(scene: Scene<n>, edit rng: random.Rng) -> List<Block<n>> {
  reach = 1 + rng.below(3)
  var blocks = List<Block<n>>()
  for step in scene.ray().steps(:all_touched) {
    if rng.below(reach + 2) > 1 { continue }
    var block = Block { low: step.cell, high: step.cell }
    for axis in 0..n {
      block.low[axis] -= rng.below(reach)
      block.high[axis] += rng.below(reach)
    }

    blocks.push(block)
  }

  blocks
}
