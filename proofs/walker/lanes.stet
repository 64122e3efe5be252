// Why a run only passes cells that are in its lanes' blocks.

part of walker

// What a lane's number means, axis by axis in place of bits.
proof fn lane_axes<n>(walker: Walker<n>, cell: [Int; n]) {
  require 2 <= n <= 3, walker.is_lies_on_right()
  claim every index, axis in walker.timetable().axes {
    has_axis(walker.lane(cell), index)
      == (axis.direction == 0
        and axis.starts_on_boundary
        and cell[index] != walker.cursor.cell[index])
  }
}

// Each of the grid's cells is behind the cursor on all the high sides.
proof fn grid_is_across_high_sides<n>(walker: Walker<n>, cell: [Int; n]) {
  require 2 <= n <= 3, walker.is_lies_on_right(), walker.are_high_sides_right()
  require walker.timetable().edges.has(cell)
  claim walker.contact.high_sides <= walker.lane(cell) <= walker.cursor.lag(cell)

  lane_axes(walker, cell)
}

// If a lane has a cell in the grid, then so is the one that's beside the cursor.
proof fn lane_is_inside<n>(walker: Walker<n>, beside: [Int; n], tick: Int, cell: [Int; n]) {
  require 2 <= n <= 3,
    walker.is_valid(),
    not walker.is_done,
    walker.is_between_edges_on_moving_axes()
  require walker.meets_before(cell, tick), walker.is_behind(beside, walker.lane(cell))
  claim walker.timetable().edges.has(beside)
}

// Until the ray passes a far side of a block that holds one cell of a lane, it holds them all.
proof fn block_covers_lane<n>(
  walker: Walker<n>,
  block: Block<n>,
  asked: [Int; n],
  tick: Int,
  cell: [Int; n],
) {
  require 2 <= n <= 3, walker.is_valid(), not walker.is_done
  require walker.meets_before(cell, tick),
    walker.is_behind(asked, walker.lane(cell)),
    block.has(asked)
  require walker.cursor.is_short_of_far_sides(block, tick)
  claim block.has(cell)

  lane_axes(walker, cell)
}

// A leap only passes cells that the ray enters before the tick that it leaps to.
proof fn leap_passes_only_met<n>(walker: Walker<n>, after: Cursor<n>, tick: Int, cell: [Int; n]) {
  spec timetable = walker.timetable()

  require 2 <= n <= 3, walker.is_valid(), not walker.is_done, identical(after.timetable, timetable)
  require every index, axis in timetable.axes {
    after.cell[index] == walker.cursor.cell[index]
      or (walker.now.value() < tick and after.exits[index].value() < tick + axis.period.value())
  }

  claim walker.passes_only_met(after, tick, cell)

  if timetable.counts(walker.corners, cell)
      and walker.cursor.is_before(cell)
      and not after.is_before(cell) {
    prove any index, axis in timetable.axes {
      axis.direction != 0 and axis.entry_to(cell[index]) > walker.now.value()
    }
  }
}
