// Boxes of cells, such as a grid's own or those that a caller declares to be empty.

// The cells from `low` to `high` on each axis, including both.
pub data Block<n> { low: [Int; n], high: [Int; n] }

// Divides the grid into chunks of this many cells on each axis, with one that starts at cell 0, and
// returns the chunk that holds `cell`.
pub fn Block.around<n>(cell: [Int; n], size: [Int; n]) -> Block<n> {
  require size.all(cells => cells > 0)
  claim every axis in 0..n {
    start = cell[axis] - cell[axis].floor_mod(size[axis])
    result.low[axis] == max(start, Int.min_value())
      and result.high[axis] == min(start + size[axis] - 1, Int.max_value())
  }

  claim result.has(cell)

  var block = Block { low: cell, high: cell }
  for axis in 0..n {
    // There are no cells past the ends of Int, so the outermost chunks may be cut short.
    offset = cell[axis].floor_mod(size[axis])
    block.low[axis] = cell[axis].saturating_sub(offset)
    block.high[axis] = cell[axis].saturating_add(size[axis] - 1 - offset)
  }

  block
}

// Every cell that an Int can name.
internal fn Block.everything<n>() -> Block<n> {
  claim result.is_everything()

  Block { low: [Int.min_value(); n], high: [Int.max_value(); n] }
}

internal spec fn Block.is_everything<n>(self) -> Bool {
  every axis in 0..n {
    @low[axis] == Int.min_value() and @high[axis] == Int.max_value()
  }
}

pub fn Block.has<n>(self, cell: [Int; n]) -> Bool {
  claim result == every axis in 0..n { @low[axis] <= cell[axis] <= @high[axis] }

  for axis in 0..n {
    if not (@low[axis] <= cell[axis] <= @high[axis]) { return false }
  }

  true
}
