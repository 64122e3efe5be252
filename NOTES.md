# Notes

## Open questions about the spec
- **Which corner policies are there?** SPEC.md names only the one that counts every touched cell. There are also two common ones: straight through the corner, and around it one axis at a time.
- **Whose is a stretch of ray that lies on the boundary between cells?** All of its share goes to the cell with the higher index, whichever way the ray runs. Splitting it evenly would also add up to one.
- **What is the share of a ray of no length?** It's 1, in the cell that holds the point, so that the shares still add up.
- **Is a walk that skips blocks complete?** Yes. A skipped run is reported as one step with the share of the whole run.

## Rules that must always hold
1. The shares of a complete walk add up to exactly one.
2. Cells come in the order that the ray reaches them, and each entry time is exact, however large or fine the fractions are.
3. Under the policy that counts every touched cell, I get each cell that the ray touches, once, and no other. So reversing the ray visits the same cells.
4. Skipping empty blocks never changes which occupied cell is hit first.
5. Once my function says stop, it isn't called again.

## Other rules
- Where the ray enters a cell through an edge or a corner, the face is that of the last axis crossed, in the order x, y, z.
- A ray that starts on a boundary begins in the cell that it moves into, and enters it by that face at time 0. Only `:all_touched` reports the cell behind it, or the cell past an end that's on a boundary.
- Cells that are only grazed come before the cell that the ray moves into at that moment. They go in order of z, then y, then x, each the way that the ray runs, or upward if it doesn't move on that axis. So around a corner, the one across x comes first, then the one across y.
- A block that doesn't hold the cell that was asked about is ignored. Blocks may overlap, and needn't be aligned.
- A walk that skips may still report empty cells one at a time: those that are grazed, and under `:all_touched`, those along a boundary whose other side isn't declared empty.
