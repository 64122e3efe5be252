# Notes

## Open questions about the spec
None.

## Rules that must always hold
1. The shares of a complete walk add up to exactly the share inside the grid, which is one if it has no edges, whether or not it joins its runs. With the shares before and after, that makes exactly one.
2. Cells come in the order that the ray reaches them, and each entry time is exact, however large or fine the fractions are.
3. Under the policy that counts every touched cell, I get each cell of the grid that the ray touches, once, and no other. So reversing the ray visits the same cells.
4. Skipping empty blocks never changes which occupied cell is hit first, even if the runs are joined or are along a high side.
5. Once my function says stop, it isn't called again.
6. None of my functions is ever given a cell outside the edges, and no step has one.
7. Edges change nothing inside them. A walk has exactly the steps that it would have without edges, less those of cells outside.
8. A walk joins its runs only if I ask it to. One that doesn't join has a step for each block, and isn't slowed by joining.
9. Except along a high side, every skipped step has a share above 0.

## Other rules
- A stretch of ray that lies on the boundary between cells gives all of its share to the cell with the higher index, whichever way the ray runs, and even if that cell is outside the edges.
- A ray of no length has a share of 1, in the cell that holds the point.
- A walk that skips blocks is complete. A skipped run is one step with the share of the whole run.
- A cell that has no share, and that the ray touches at only one point, never begins a run. So a ray of no length has no run on a high side.
- Where the ray enters a cell through an edge or a corner, the face is that of the last axis crossed, in the order x, y, z.
- A ray that starts on a boundary begins in the cell that it moves into, and enters it by that face at time 0. Only `:all_touched` reports the cell behind it, or the cell past an end that's on a boundary.
- Cells that are only grazed come before the cell that the ray moves into at that moment. They go in order of z, then y, then x, each the way that the ray runs, or upward if it doesn't move on that axis. So around a corner, the one across x comes first, then the one across y.
- A block that doesn't hold the cell that was asked about is ignored. Blocks may overlap, and needn't be aligned.
- A walk that skips may still report empty cells one at a time: those that are grazed at a point, and under `:all_touched`, those along a boundary whose other side is in the grid and isn't declared empty.
- Cell indexes are counted from the origin, which is zero if it's left out. A ray that touches a cell whose index doesn't fit in an Int is refused, even if that cell is outside the edges.
- Edges include their lowest and highest cell. They're refused if the lowest is above the highest on some axis, and the error names such an axis.
- A ray that misses the grid has no steps and a sum of 0. When the share inside is 0, the share before is 1 and the share after is 0.
- An empty block that reaches past the edges acts as if it were cut off at them. Cells outside count as empty, so a ray along a low side can skip under every policy.
- The part of a ray that's outside the grid takes no time to cross, however many cells long it is.
- A joined run goes on for as long as the ray passes from one empty block straight into another. It has the cell, face and entry of its first cell, and the share of the whole run. It takes time for each block, but not for each cell.
- Where the ray passes between two blocks, a joined run takes in each grazed cell that the policy reports, if my function gives a block for that cell. One for which it doesn't ends the run, since it may be the first hit (rule 4). A new run may begin at the same moment.
- A joined run takes in the empty cells that are grazed as it ends, up to the first for which my function gives no block. Those after that one, and those that are grazed as a run begins, come one at a time.
- Under `:all_touched`, a ray along one of the grid's high sides skips and joins as one along a low side does. It's outside the grid, so each run has a share of 0 and its exit is its entry, even if it's joined. If it lies between two rows of that side, the run has the cell with the higher index.
- A walk that joins asks for blocks up to and including the moment when a run ends, before it gives me the run, and only about cells that the policy reports. If my function fails, the walk fails without giving me the unfinished run.
