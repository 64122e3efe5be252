# Reviews

## 2027-01-06, after joining runs
**No bug found.**

### What I tried
All of it went through programs that import the package, which aren't committed.
- 32,000 random rays, flat and solid, against an exact model of my own, under every policy. They had many ties at corners, lay on boundaries or had no length, missed corners by as little as 2^-300, and sat at the ends of Int, where 3,740 were rightly refused. Cell sizes ran from 2^-126 to about 10^29, with and without origins and edges. I compared steps, first hits, shares and weighted sums.
- The same rays with skipping, joined and not. The blocks overlapped, were inside out, didn't hold their cell or covered all of Int. One function changed its answers and started walks of its own. No hit or share changed, no run ended early when the answers were steady, and only cells that the policy reports were asked about.
- 96,000 pairs of fractions of up to thousands of bits: arithmetic, `==`, text, and floats both ways, including ties, the smallest floats and overflow.
- Times, changing one argument at a time. A joined run across all of Int, through 65,536 blocks, took under 0.1 s. Starting at the smallest float made steps 5 to 10 times slower than starting at 1/2.
- A walk whose two functions fail with different types, and the README's example. An importer's `stet prove` passes, even with a sum inside `visit`.

### For the owner to decide
None of these breaks a stated rule, but each could hurt a user.
1. **Under `:all_touched`, a ray along a high side can't skip.** With edges [0, 0] to [99999999, 15] and every cell declared empty, the ray from (0, 16) to (100000000, 16) gives 100 million steps in 4 s, joined or not, and never asks for a block. The same ray at y = 0 gives one step at once. A list would have to hold all those steps. README.md and NOTES.md say that these cells come one at a time. Should they skip?
2. **A skipped run can have a share of 0.** Declare just [4, 0] to [7, 3] empty. Under `:all_touched`, the ray from (5/2, 1/2) to (4, 1/2) ends with a skipped step, [4, 0] at 1 for 0. So a caller who lists clear stretches by `is_skipped`, as the README's example does, gets one of no length. The documents don't mention it. Should that be a plain grazed cell?
3. **Sight under `:staircase` isn't mutual,** as the README warns. From (1/2, 1/2) to (3/2, 3/2) it passes [1, 0], and on the way back [0, 1], so one player could shoot another who can't shoot back.

### What's called proved
- That a walk ends when `visit` fails is only tested. In a copy, I made `show` swallow the failure and go on. The claims of `walk`, `walk_skipping`, `first_hit` and `first_hit_skipping` were still proved, and a test caught it.
- The README said that long rays along a grid are tested to take no time. That test leaves out the first case above.

I've corrected both in README.md.
