# Notes

## Open questions about the spec
None.

## Rules that must always hold
README.md defines the words that are used here.
1. The shares of a complete walk add up to exactly the share inside the grid, which is one if it has no edges. That holds if the walk skips or joins, since a run has the share of all its cells. With the shares before and after, it makes exactly one.
2. Cells come in the order that the ray reaches them, and each entry time is exact, however large or fine the fractions are.
3. Under `:all_touched`, a walk has each cell of the grid that the ray touches, once, and no other. So reversing the ray visits the same cells.
4. Skipping empty blocks never changes which occupied cell is hit first, even if the runs are joined or are along a high side.
5. Once `visit` says to stop, it isn't called again.
6. Edges only leave cells out. A walk has exactly the steps that it would have without edges, less those of cells outside, and none of the caller's functions is ever given such a cell.
7. A walk joins its runs only if it's asked to. One that doesn't join has a step for each block, and isn't slowed by joining.
8. Except along a high side, every skipped step has a share above 0.

## Other rules
- A ray of no length has a share of 1, in the cell that holds the point. That step can be a run. On a high side, such a ray only grazes the grid's cells, and has no run.
- A ray that starts on a boundary begins in the cell that it moves into, and enters it by that face at time 0. Only `:all_touched` reports the cell behind it, or the cell past an end that's on a boundary.
- A ray that touches a cell whose index doesn't fit in an Int is refused, even if that cell would be outside the edges.
- A joined run takes in the empty cells that are grazed as it ends, up to the first for which `empty_block` gives no block. Those after that one come one at a time, as do those that are grazed as a run begins.
- If a ray along a high side lies between two rows of that side, its runs have the cells with the higher index.
