# Reviews
The owner has settled the cases that the first two reviews left to decide. A ray along a high side now skips, and no other run has a share of 0. README.md covers a path that's cut at a corner, a shared cache and `must not panic`. Sight under `:staircase` still isn't mutual, and a joined run still can't be stopped partway, as it says.

## 2027-01-06, after joining runs
**No bug found.**

### What I tried
All of it went through programs that import the package, which aren't committed.
- 32,000 random rays, flat and solid, against an exact model of my own, under every policy. They had many ties at corners, lay on boundaries or had no length, missed corners by as little as 2^-300, and sat at the ends of Int, where 3,740 were rightly refused. Cell sizes ran from 2^-126 to about 10^29, with and without origins and edges. I compared steps, first hits, shares and weighted sums.
- The same rays with skipping, joined and not. The blocks overlapped, were inside out, didn't hold their cell or covered all of Int. One function changed its answers and started walks of its own. No hit or share changed, no run ended early when the answers were steady, and only cells that the policy reports were asked about.
- 96,000 pairs of fractions of up to thousands of bits: arithmetic, `==`, text, and floats both ways, including ties, the smallest floats and overflow.
- Times, changing one argument at a time. A joined run across all of Int, through 65,536 blocks, took under 0.1 s. Starting at the smallest float made steps 5 to 10 times slower than starting at 1/2.
- A walk whose two functions fail with different types, and the README's example. An importer's `stet prove` passes, even with a sum inside `visit`.

### For the owner to decide
None of these breaks a stated rule, but each could hurt a user.
1. **Under `:all_touched`, a ray along a high side can't skip.** With edges [0, 0] to [99999999, 15] and every cell declared empty, the ray from (0, 16) to (100000000, 16) gives 100 million steps in 4 s, joined or not, and never asks for a block. The same ray at y = 0 gives one step at once. A list would have to hold all those steps. README.md and NOTES.md say that these cells come one at a time. Should they skip?
2. **A skipped run can have a share of 0.** Declare just [4, 0] to [7, 3] empty. Under `:all_touched`, the ray from (5/2, 1/2) to (4, 1/2) ends with a skipped step, [4, 0] at 1 for 0. So a caller who lists clear stretches by `is_skipped`, as the README's example does, gets one of no length. The documents don't mention it. Should that be a plain grazed cell?
3. **Sight under `:staircase` isn't mutual,** as the README warns. From (1/2, 1/2) to (3/2, 3/2) it passes [1, 0], and on the way back [0, 1], so one player could shoot another who can't shoot back.

### What's called proved
- That a walk ends when `visit` fails is only tested. In a copy, I made `show` swallow the failure and go on. The claims of `walk`, `walk_skipping`, `first_hit` and `first_hit_skipping` were still proved, and a test caught it.
- The README said that long rays along a grid are tested to take no time. That test leaves out the first case above.

I've corrected both in README.md.

## 2027-01-06, a second look, at how programs use it
**No bug found.**

### What I tried
The first review covered the geometry and the fractions, so I looked elsewhere, again through programs that aren't committed.
- **Before and after joining.** 30,000 skipping walks that don't join gave the same steps, and asked for the same blocks, as at e1e0951. `walk`, `walk_skipping` and their lists each run within 1% of the instructions that they did then.
- **A ray cut in two.** On 100,000 solid rays, most of them cut on a boundary, the parts' sums matched the whole's. So did their cells, except under `:staircase` (case 1 below).
- **Huge fractions.** Rays built to go through a corner at 1/3, from ratios of Fibonacci numbers, entered all seven new cells at that time, and their shares added up to 1. That took 0.05 s with numbers of 10,000 bits, and 4 s with 100,000.
- **JavaScript.** 6,000 skipping walks and sums gave the same output as a native build, with raw floats, indexes near 2^53 and the ends of Int, and the smallest Int as a weight.
- **Tasks, threads and memory.** Rays that tasks or threads shared gave the same answers as in a plain loop. A million rays, whose walks often stopped or failed partway, took no more memory than 10,000 did.
- **Importers.** The README's example passes `stet release`. `stet prove` passes for functions that recurse, loop, index a table, fail, keep a cache, print or start a joined walk of their own, and under `must only panic explicitly`.
- **Misuse.** The compiler refuses `<` or `sorted` on fractions, `==` on steps, and changing a ray during its own walk. A ray of one or four axes panics at its `require`. None gave a wrong answer.

### For the owner to decide
None of these breaks a stated rule, but each could hurt a user. The first review's three are still open.
1. **Under `:staircase`, a path that's cut at a corner slips between two walls.** The ray from (1/2, 1/2) to (3/2, 3/2) passes [1, 0]. Its halves, which meet at (1, 1), give only [0, 0] and [1, 1]. So a bullet that moves by one ray each frame can get between walls at [1, 0] and [0, 1]. That follows from the rule on endpoints in NOTES.md, but the README says only that `:diagonal` slips through. `:all_touched` doesn't slip. Should the README warn of it?
2. **`empty_block` and `visit` can't share a cache in a variable.** If the first calls `loaded.add(cell)` and the second `loaded.has(cell)`, the compiler refuses the walk with `edit-overlap`. A world that loads its chunks on demand needs just that, and the README says that `empty_block` may keep a cache. It works if the cache is behind a port. Should the README show that, or the walk pass state to both?
3. **A limit on distance in `visit` doesn't bound a joined walk.** Declare every chunk of 16 empty, and stop at the first step whose x is over 1,000. The ray from (1/2, 1/2) to (10^9, 1/2) stops at [1008, 0] in 0.01 ms. With joining, it takes 4 s and returns none. The README does say that `visit` can't stop a run partway. Should it advise a shorter ray, or edges?
4. **A program that says `must not panic` can't be released with the package.** For one that only makes a ray, calls `walk` and prints the hit, `stet prove` says that "`walk` may panic", among other things, and that a release would reject it. Someone who read "A walk never panics" in the README might expect otherwise. Should it say so?
