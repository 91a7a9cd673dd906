# Reviews

## 2027-01-08, at 27037c0
One bug: a slow open. I saw no wrong byte, lost commit or panic outside the gaps that README.md names.

### Bug: opening takes minutes if an array is written at strides of 1, 2, 4, 8 and so on
**Input.** An array of 8-byte cells is saved a level at a time, from the coarsest to the finest, as a multigrid solver or a progressive refinement would. Each level is one stride with one sequence number.

```stet
var writer = Writer.new(0, 1)
for pass in 0..=25 {
  for cell in 0..(1 << 25) + 1 by 1 << (25 - pass) { writer.write(8 * cell, [u8(25 - pass); 8], pass) }
}

file = File.open([writer.close()])
```

**The right answer** is an open that takes seconds at most. The file is 256 MiB, is written in 0.6 s, and has an index of 26 entries and 366 bytes. Its strides have a common period, so no exception in README.md covers it. The very same pieces open in 8 s if they're dealt in turn to two workers.

**What it did.** `File.open` took 252 s. Four times the cells take five or more times as long, though the index hardly grows. It's slow with many workers too, if each writes the levels of its own block of the array. (Three of these ran at once, on four cores.)

| Workers | Cells for each | Entries | Open |
|-:|-:|-:|-:|
| 1 | 2^20 + 1 | 21 | 4 s |
| 1 | 2^22 + 1 | 23 | 21 s |
| 1 | 2^25 + 1 | 26 | 252 s |
| 4 | 2^23 + 1 | 96 | 190 s |
| 512 | 2^16 + 1 | 8,704 | 72 s |

Other sizes and orders are slow as well. One worker's 10 million cells took 50 s, or 28 s from the finest level to the coarsest, or 15 s with strides of 1, 3, 9 and so on.

### For the owner to decide
README.md or NOTES.md allows each of these. I tried them, and they could hurt. In the examples, two workers write alternate bytes.
1. **Runs of different files mix with no error if their names match, and the default name is empty.** Unnamed files `aaaaaa` and `bbbbbb` open and recover as `ababab`. So do two copies that were each resumed with no name. Renaming the first file `hot` stops opening, but the mix still recovers, as `ababab` named `hot`.
2. **One wrong run can cost a branch its commits.** I branched `hot` and `cold` at commit 0, restarted `cold` from there, and took both to commit 2. A run of each recovers with no error, as `cold` at commit 0. Resuming that abandons commits 1 and 2 in `hot`'s run for good. With no new name, it also makes a second `cold`, whose runs open with the real one's as `eeMCMC`.
3. **One flipped bit in an old commit's record stops all recovery.** With the first of three records damaged, recovering gives `damaged_index`, so a job that hasn't closed is lost. Damage to the last record does so even with a ceiling below it. If the bit is in that record's magic bytes, recovering goes back a commit with no error.
4. **Damaged data reads back with no error.** One flipped bit turned an `a` into a backtick, opened or recovered.
5. **Resuming a closed file drops the writes after its last commit, with no warning.** A file that opened as `aabb` was `aa` once it was recovered, resumed and closed.
6. **A saved run that's written without its first 8 bytes can pass for the run that holds it.** As the first write of an unfinished run named `outer`, in blocks of 1, it opened and recovered as the file `inner`.
7. **Two common layouts have indexes that grow with every frame.** A checkpoint that alternates between two slots, from 128 workers, has 385 entries after 800 saves. With a commit after each, it has 103,071. And README.md's frames of three grids from 216 workers have 649 extents, but a 4-byte footer, as Fortran's records have, makes that 26,078 at 40 frames and 104,318 at 160.

### What else I tried
- About 117,000 drawn jobs, and 1,000 larger ones of over a million pieces on average, all matched a plain buffer. They mixed loops up to five deep, overlaps, ties, headers, fills, scatters and corrections, with commits, ceilings and renaming resumes. The small ones reached offset 2^56 and the largest sequence numbers.
- The index kept its bounds on 38,000 drawn sets of grids and 29,000 trajectories with a fill or a correction, with and without commits, and on 182,000 block-cyclic matrices.
- I timed 26 layouts, some with up to 32,768 workers or a million commits. The slowest open was 10 s, for 21 million pieces that rewrite a shrinking corner of a matrix.
- No runs, one run twice, a negative ceiling, a name with a NUL and magic bytes in it, and every cut of a run that holds another run and a copy of itself all gave the right answer.

## 2027-01-08, a second review, at c172053
Three bugs: another slow open, and two small ones. I saw no wrong byte and no panic. The code hasn't changed since the review above, so its bug is still open too.

### Bug: opening takes over a minute if atoms are corrected as x, y and z over long pieces
**Input.** 512 workers write 10 frames. Each writes its 64,000 atoms of 12 bytes as one piece in every frame. Then 12,000 atoms are corrected from some frame on, as when they're unwrapped after crossing the box.

```stet
own = 64_000
atoms = 512 * own
var writers = List.filled_by(512, worker => Writer.new(worker, 512))
for frame in 0..10 {
  slab = List.filled(12 * own, u8(frame + 1))
  for worker, edit writer in writers { writer.write(12 * (frame * atoms + worker * own), slab, frame) }
}

var rng = random.new(1)
for _ in 0..12_000 {
  (atom, first) = (rng.below(atoms), rng.below(10))
  for frame in first..10 {
    for axis in 0..3 { writers[atom / own].write(12 * (frame * atoms + atom) + 4 * axis, [u8(255); 4], 10) }
  }
}

var runs = List<Run>()
for writer in take writers { runs.push(writer.close()) }
file = File.open(runs)
```

**The right answer** is an open of about a second. The file is 3,750 MiB, but has only 204,000 pieces, 12,385 entries and 137,743 extents. The frames alone open in 1 ms, the corrections alone in 0.2 s, and both in 0.08 s if each atom is one piece. README.md does advise that, but the worst that it gives for 10,240 corrections is 8 s, for 5 million extents.

**What it did.** `File.open` took 77 s on an idle machine. The bytes were right. Up to a point, twice the corrections take about three times as long, and past it more of them are quicker. These ran up to four at once, on four cores.

| Atoms for each worker | File | Corrected atoms | Open |
|-:|-:|-:|-:|
| 64,000 | 3,750 MiB | 3,000 | 14 s |
| 64,000 | 3,750 MiB | 6,000 | 38 s |
| 64,000 | 3,750 MiB | 12,000 | 109 s |
| 64,000 | 3,750 MiB | 100,000 | 17 s |
| 16,000 | 937 MiB | 6,000 | 39 s |
| 2,000 | 117 MiB | 2,000 | 4 s |

One frame can be slow too. 512 workers each write their share of 44 million atoms of 24 bytes as one piece, and then take turns to correct 400,000 random atoms as x, y and z. That takes 25 s to open, but 0.4 s with 40,960,000 atoms, which divide evenly.

### Bug: recovering can blame two runs that belong together
**Input.** Three workers of `md` each write a byte and commit 0. Those runs are resumed as `hot`, and again as `cold`. The `hot` runs are then recovered and resumed as `hot` once more, with no commit between. Recover worker 0's latest `hot` run, worker 1's `cold` run, and worker 2's earlier `hot` run.

**The right answer** is `different_name(2)`, with a message that's true. Runs 0 and 2 are both named `hot`, and they recover with worker 1's `hot` run. The stranger is run 1.

**What it did.** The position is right, but the message is "runs 0 and 2 are of files with different names". So it names the two good runs, and not the bad one.

### Bug: two series in turn can take four entries
**Input.** For each step below 1,000, one worker writes 24 bytes at `24 * step` and then 8 bytes at `1_000_000 + 8 * step`, both with the step as their sequence number. It writes nothing else.

**The right answer** is 2 entries. README.md gives "at most 1 for each" of up to 16 series in turn, and excuses only short ones among other writes.

**What it did.** It has 4 entries and 4 extents, or 2 of each if the short piece is written first. About 1,250 of 200,000 drawn sets of series broke that bound. It's harmless, since those that I looked at were over by only a few entries, however long they were.

### For the owner to decide
These are besides the seven above.
1. **A run that loses a block from its middle costs every later commit, with no error.** Two workers each made commits 0 to 4 and closed, and I removed the second block of one run. Opening gives `damaged_index`, but recovering gives commit 0. Once that's resumed, putting back a good copy of the run doesn't bring the commits back. Recovering also gives commit 0 if all of `writer.run()` is appended to the saved copy after each commit, and not just its new blocks. README.md warns only of a lost end and a damaged last record.
2. **Small molecules aren't a scatter if there are few workers,** though README.md says that molecules of up to three atoms are. Four million atoms, in threes with random owners, take 7,835 entries from 8 workers and 576,923 from 3. Pairs from 2 workers take 309,639. The index has at most about twice the bytes.
3. **Many long corrections that overlap are slow to open.** 4,000 random ranges of a 200,000-atom array, each dealt in turn to 512 workers, took 29 s for 40 million pieces.

### What else I tried
- 54,000 drawn jobs of up to 2,000 workers matched a plain buffer, read whole and in 3,000 random reads each. About 7,000 drew up to a million pieces. They laid up to 20,000 small strided blocks or 3,000 single pieces over trajectories, grids with halos, scatters and fills, with ties and falling sequence numbers, opened or recovered. I timed each open, which is how I found the first bug.
- I timed writing, opening and reading about 20 more layouts, and checked their bytes. They included triangular, banded and symmetric matrices, Morton and bit-reversed order, skipped atoms, frames of changing size and sliding windows. No read was slow.
- A run of 5 GB, with 1,200 commits and a resume under a new name, read back right in large and small reads.
- Trajectories and grids with a commit every 1, 2, 5 or 20 frames, and up to 119 resumes, cost no more entries or extents than README.md allows.
- Adding the package to a new program, as README.md says, works.
