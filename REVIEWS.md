# Reviews

## 2027-01-08, at 27037c0
One bug: a slow open. I saw no wrong byte, lost commit or panic outside the gaps that README.md names.

### Bug: opening takes minutes if an array is written at strides of 1, 2, 4, 8 and so on
**Input.** An array of 8-byte cells is saved a level at a time, from the coarsest to the finest, as a multigrid solver or a progressive refinement would. Each level is one stride with one sequence number.

```stet
var writer = Writer.new(0, 1)
for pass in 0..=25 {
  for cell in 0..(1 << 25) + 1 by 1 << (25 - pass) { writer.write(8 * cell, [u8(25 - pass); 8], pass) }
}

file = File.open([writer.close()])
```

**The right answer** is an open that takes seconds at most. The file is 256 MiB, is written in 0.6 s, and has an index of 26 entries and 366 bytes. Its strides have a common period, so no exception in README.md covers it. The very same pieces open in 8 s if they're dealt in turn to two workers.

**What it did.** `File.open` took 252 s. Four times the cells take five or more times as long, though the index hardly grows. It's slow with many workers too, if each writes the levels of its own block of the array. (Three of these ran at once, on four cores.)

| Workers | Cells for each | Entries | Open |
|-:|-:|-:|-:|
| 1 | 2^20 + 1 | 21 | 4 s |
| 1 | 2^22 + 1 | 23 | 21 s |
| 1 | 2^25 + 1 | 26 | 252 s |
| 4 | 2^23 + 1 | 96 | 190 s |
| 512 | 2^16 + 1 | 8,704 | 72 s |

Other sizes and orders are slow as well. One worker's 10 million cells took 50 s, or 28 s from the finest level to the coarsest, or 15 s with strides of 1, 3, 9 and so on.

### For the owner to decide
README.md or NOTES.md allows each of these. I tried them, and they could hurt. In the examples, two workers write alternate bytes.
1. **Runs of different files mix with no error if their names match, and the default name is empty.** Unnamed files `aaaaaa` and `bbbbbb` open and recover as `ababab`. So do two copies that were each resumed with no name. Renaming the first file `hot` stops opening, but the mix still recovers, as `ababab` named `hot`.
2. **One wrong run can cost a branch its commits.** I branched `hot` and `cold` at commit 0, restarted `cold` from there, and took both to commit 2. A run of each recovers with no error, as `cold` at commit 0. Resuming that abandons commits 1 and 2 in `hot`'s run for good. With no new name, it also makes a second `cold`, whose runs open with the real one's as `eeMCMC`.
3. **One flipped bit in an old commit's record stops all recovery.** With the first of three records damaged, recovering gives `damaged_index`, so a job that hasn't closed is lost. Damage to the last record does so even with a ceiling below it. If the bit is in that record's magic bytes, recovering goes back a commit with no error.
4. **Damaged data reads back with no error.** One flipped bit turned an `a` into a backtick, opened or recovered.
5. **Resuming a closed file drops the writes after its last commit, with no warning.** A file that opened as `aabb` was `aa` once it was recovered, resumed and closed.
6. **A saved run that's written without its first 8 bytes can pass for the run that holds it.** As the first write of an unfinished run named `outer`, in blocks of 1, it opened and recovered as the file `inner`.
7. **Two common layouts have indexes that grow with every frame.** A checkpoint that alternates between two slots, from 128 workers, has 385 entries after 800 saves. With a commit after each, it has 103,071. And README.md's frames of three grids from 216 workers have 649 extents, but a 4-byte footer, as Fortran's records have, makes that 26,078 at 40 frames and 104,318 at 160.

### What else I tried
- About 117,000 drawn jobs, and 1,000 larger ones of over a million pieces on average, all matched a plain buffer. They mixed loops up to five deep, overlaps, ties, headers, fills, scatters and corrections, with commits, ceilings and renaming resumes. The small ones reached offset 2^56 and the largest sequence numbers.
- The index kept its bounds on 38,000 drawn sets of grids and 29,000 trajectories with a fill or a correction, with and without commits, and on 182,000 block-cyclic matrices.
- I timed 26 layouts, some with up to 32,768 workers or a million commits. The slowest open was 10 s, for 21 million pieces that rewrite a shrinking corner of a matrix.
- No runs, one run twice, a negative ceiling, a name with a NUL and magic bytes in it, and every cut of a run that holds another run and a copy of itself all gave the right answer.
