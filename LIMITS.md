# Bounds and limits
This page has the details behind [README.md](README.md), which says what a run, a stride, an entry and an extent are. It tells how large each pattern's index is, how long things take, which error comes first, and what opening and recovering can't notice.

All the times are medians from one shared machine with four cores, which can take twice as long when it's busy.

## Patterns that collapse
**Give a whole checkpoint one sequence number, or numbers that step evenly.** An entry has to reproduce precedence exactly, so numbers from a clock or a raced-for counter cost an entry for each piece. So does any other irregular piece that isn't in the table below, and the file is still right.

| A worker writes | Its entries |
|-|-|
| Three or more pieces of one length, evenly spaced, forward or backward | 1 |
| Up to 16 such series in turn, such as x, y and z | Usually 1 for each, but sometimes a few more |
| Three or more evenly spaced rows of such pieces, as in its block of a 3D grid | 1 |
| Its blocks of several grids or frames | Usually 1 for each grid, each plane or each row of a plane, whichever are fewest |
| Its blocks of several grids in every frame | At most 1 for each of its planes in one frame, and 1 for the headers |
| Its part of a block-cyclic matrix | Usually at most 1 for each column of blocks, and a few more |
| A trajectory | Usually 1 for each part |
| Its chunks of a fill, before its frames | Usually 1, and 1 for a shorter last chunk |
| A scatter | 1 for each 512 pieces, and a byte or two for each piece |

The merged index stays compressed too. Where strides repeat, only one period is resolved and kept, and the same goes for the atoms inside that frame. So a checkpoint has about one extent for each worker, and a trajectory has one for each worker and part. Parts that overlap or cut across each other cost more, but that doesn't keep growing with the frames either. An extent takes 40 bytes, or 48 inside a frame and 56 inside a frame's plane, and 24 more in the most regular part of the file.

### Series in turn
The writer has to guess which series each piece belongs to, so series in turn can take a few more entries than one each. Suppose that in each of 1,000 steps, a worker writes 24 bytes at 24 × step and then 8 bytes at 1,000,000 + 8 × step, with the step as their sequence number. Those two series take 4 entries and 4 extents. With the 8 bytes at the start of the file and the 24 after them, they take 2 of each.

### Grids and matrices
**Grids in blocks** are regular wherever the cuts fall, if each block is at least three cells each way and its worker writes it in order, a row as one piece. There can be any number of grids or frames one after another, or up to 16 that are written a row of each in turn. They're evenly spaced and don't overlap, unless they're all in one place, and their sequence numbers are the same or step evenly. Count the planes of every worker's block in one grid. The file has at most twice that many entries, and at most twice that many extents. So 23 frames of side 180 from 512 workers, which have 11,520 planes, take 11,392 entries and 512 extents.

**Frames of grids** are regular if each has the same one to eight grids in such blocks, with one cell size and the same cuts. The grids are evenly spaced, and so are the frames, and nothing overlaps. The workers all write a frame's grids one after another, or all write a row of each in turn. A frame has one sequence number, and those are the same or step evenly. Every frame may begin with a header: one piece of a fixed length, which the same worker always writes before its rows. **The frames have to be each worker's first writes,** and they stay regular if it follows them with up to half as many other pieces, which have their own cost.

Count the planes of every worker's block, in all the grids of one frame. However many frames there are, the file has at most twice that many entries, and at most twice that many extents. So 40 frames of a header and three grids of side 100 from 216 workers, which have 10,800 planes, take 10,657 entries and 649 extents, and open in 4 ms. Grids that divide evenly can take an extent for each plane: 20 such frames of side 128 from 512 workers have 24,577, and open in about 70 ms.

A **block-cyclic matrix** is regular if each worker has at least four blocks each way, and writes them down its columns in order, with one sequence number. Count every worker's columns of blocks. The file has at most three times that many entries, and as many extents. One of order 10,000, in blocks of 32 by 32 among 16 by 16 workers, has 5,008 such columns, and takes 4,961 entries and 289 extents.

### Trajectories
In a **trajectory,** each worker writes the same parts, up to eight, in the same order in every frame. A part is one piece, such as a header, or three or more evenly spaced pieces of one length. The frames are evenly spaced, and their sequence numbers are the same or step evenly. A part that happens to line up with its neighbor can cost another entry or two, and so can a few short series in turn among other writes.

### Fills
A **fill** is a stretch of the file that's written in chunks of one length, back to back, of which the last may be shorter. One worker writes them all, or they're dealt to the workers in turn, or each worker has a share of them in a row. Each worker writes its chunks in order, before its frames, and they may hold any bytes. **They all have one sequence number, which is lower than every frame's.** Under a trajectory of one frame or more, a fill adds at most 20 entries and 20 extents for each worker, and usually just one. That holds for any length of chunk and number of frames, and if the frames leave gaps or stop before the fill does. So 800 frames from 512 workers, over zeros in chunks of 4,096 bytes, take 1,026 entries and 1,026 extents, and open in 2 ms.

The writer can't tell a fill that goes exactly in step with the frames. One that's just like a frame before the first, for every worker, may cost what that frame would. And if you number every write and not every frame, a worker's only chunk may line up with its first part, and then costs as much as a first frame that's different.

### Scatters
In a **scatter,** a worker writes 64 or more pieces of one length and one sequence number up the file, at gaps that are multiples of that length, and that mostly differ from the one before. That's what it does if it owns single atoms, or molecules of up to three, by where they are in space. Once the file is open, each such piece is an extent of only 4 bytes, as is each unwritten place among them. That holds as long as the workers' scatters line up, fill an eighth of their stretch of the file, and don't write over it too often: 512 workers can do that up to 127 times. Otherwise each piece is an ordinary extent.

**Molecules of two or three atoms may not be a scatter if there are only two or three workers,** since a worker then often owns the next molecule too, and too many of its gaps are alike. Four million atoms in threes, with random owners, take about 7,800 entries from 8 workers and 577,000 from 3. Threes also take 162,000 from 4 workers, and 10,000 from 5. In twos, they take about 7,800 from 3 workers or more, and 318,000 from 2.

## Corrections
A correction rewrites some bytes of a regular file.

| A correction | Its extents |
|-|-|
| One piece, written after the worker's frames | Usually 1 in all, or up to about 10 for each worker if it wins only some bytes, or is longer than both 4 KB and a frame |
| One that happens to go on with the worker's last stride, or one of three or more that a worker spaces evenly | Up to about two frames' worth |
| A few evenly spaced pieces, such as an atom's x, y and z, in a file that has well over 100 such corrections | Usually 1 for each piece |
| One that's written among the worker's frames, which moves the rest of its data | Two frames' worth, or up to five near the file's ends |

A frame's worth is an extent for each worker and part, and each plane of a block is a part. So with a header and an array, or two arrays, each of those is under 20 for each worker. In any trajectory, a single piece after the worker's frames costs at most 20 for each worker. So does one as long as a row, after frames of grids. That's tested and not proved, and no exception is known. With many short arrays and few workers, a broken frame may be kept piece by piece. A frame that's different, such as one with no header, costs the same as a correction among the frames. Among frames of several grids, either can cost far more, as the next section says.

A correction of a few pieces has up to 32, or one for each worker if that's more, and at most a sixteenth as many as the longest stride. A longer one costs about an extent for each worker, so 10,240 of them among the frames of 512 workers take 5 to 6 million extents and 10 s to open. **Write a correction as one piece where you can.** A checkpoint whose pieces lie back to back is a fill itself, so later corrections cost no more than they would with nothing under them. With 10,240 of them among 44 million atoms, as x, y and z or of 600 atoms each, the file has under 14,000 extents. It opens in 10 ms for x, y and z, and in up to 0.5 s for the longer ones.

Those 600 may be neighbors in the file, or **a worker's own atoms in a row,** which are 512 apart. The second kind usually costs an extent each, and another where two overlap, if there are well over 100 and eight or more lie side by side on average. They open in about 25 ms, and reading them takes up to twice as long as the first kind. They have to be over a fill, and any other correction has to lie within one atom, or have a later sequence number than them all. Otherwise each costs about two extents for every other that it lies beside, so those 10,240 would take 1.1 million extents and a second to open.

If sharing out the bytes of corrections would take more than 10 extents for each worker, or too long, they're **kept whole**, as one extent each, and every read compares them with the pieces under them. The file then keeps its entries in memory too. Reading 100 MB of such a correction, over pieces of 24 bytes, takes about 160 ms, which is 13 times as long as usual.

## Patterns that don't collapse
These read back right, but their indexes can grow with the file.
- Uneven sequence numbers, or frames that are unevenly spaced or change their shape, cost entries for each piece or frame.
- A frame of more than 16 parts may cost entries for each frame. Between 9 and 16 usually collapse.
- Any other frames of several grids may cost entries and extents for each frame, up to an extent for almost every piece. That includes frames with more than eight grids or with a footer, and those that a worker writes something else before or among, even one piece. The same goes for any other pattern that's nested four deep.
- Pieces at uneven gaps cost an entry each if they come out of order, take turns among several arrays, or differ in length.
- Molecules of four or more neighboring atoms at uneven gaps aren't a scatter. Each costs an extent and half an entry, so 10 million atoms in fours take 3.3 s to open. **If your molecules are all one size, write each as one piece,** and they're a scatter again.
- Strides that overlap with no common period cost an extent for each piece. That includes a fill that isn't as above, such as one with the first frame's sequence number.

## What commits cost
- **Blocks.** A commit adds a record, and fills up its last block. The record has 97 bytes, the name, an index of just the writes since the last commit, and up to 27 spare bytes for each of that index's first 16 entries. So a frame of 2,400 bytes and its commit take five blocks of 512, or one of 4,096. A resume adds two records, and abandoned writes keep their blocks.
- **The index.** With a commit after every frame, trajectories, grids and frames of grids keep the bounds above, closed or recovered. 800 frames from 512 workers take 513 entries and 513 extents, as they do with no commits. Any other commit, and each resume, may cost what a correction among the frames does, so one resume makes those 1,026. Commit a fill by itself, before the first frame. `index_size` doesn't count the records. A resume under a new name costs the entries and extents that one with none does. But a name of another length moves the later data, which can change the index's bytes a little, and can part frames that were evenly spaced across several resumes.
- **Two slots.** A checkpoint that alternates between two places in the file isn't a trajectory. With a commit after each save, it adds entries with every save. 800 saves of a header and 12,800 atoms from 128 workers take 385 entries with no commits, and 103,071 with them. Either way they have 258 extents.
- **Time.** A commit's time depends on the writes since the last, and not on how many commits came before. The 409,600 commits of those 800 frames take 2 to 5 µs of a core each, so writing takes twice as long as with none in blocks of 512, and four times in blocks of 4,096. Writing irregular pieces takes two or three times as long with a commit after every 100. Recovering reads every record that isn't abandoned, and searches what comes after the last. It neither reads nor moves the data that it keeps. That trajectory recovers in about 70 ms with blocks of 512, or 150 ms with 4,096, and opens in 1 ms once it's closed.

## Speed
bench/load.stet has 512 workers write each of four files on four cores. It then opens the file, reads it whole in reads of 4 MiB, and reads 24 bytes at a million random places. Build it with `stet build bench/load.stet -o tmp/load`.

| File | Size | Index | Write | Open | Read all | Small reads | Peak memory |
|-|-:|-:|-:|-:|-:|-:|-:|
| A checkpoint of 44 million atoms | 1,007 MiB | 7 KB | 267 ms | 1 ms | 145 ms | 213 ms | 1,018 MiB |
| A trajectory of 800 frames, and 10,240 corrections | 938 MiB | 102 KB | 155 ms | 3 ms | 140 ms | 251 ms | 950 MiB |
| Three 3D grids, in blocks | 998 MiB | 36 KB | 128 ms | 2 ms | 114 ms | 235 ms | 1,010 MiB |
| 10 million atoms with random owners | 229 MiB | 15 MB | 110 ms | 38 ms | 54 ms | 274 ms | 312 MiB |

Small reads are quickest through `read_into` with an array, in a scatter or where pieces of one length repeat with no gaps. Elsewhere, as in a grid that doesn't divide evenly, they take two or more times as long, and ten times among millions of irregular pieces. bench/main.stet times other patterns, in a file of as many MiB as its argument says. Its 4 million pieces with irregular sequence numbers take 1.4 s to open.

**No layout takes more than about five times as long to open as that many irregular pieces would,** or a second if that's more. Opening limits its search for repetitions to make sure of it, so a layout that's very hard to merge may take an extent for each piece. These usually take far less time than that, and bench/opening.stet times the first four.

| Layout | Pieces | Extents | Open |
|-|-:|-:|-:|
| Ten frames in long pieces, and 6,000 atoms corrected as x, y and z | 104,000 | 71,000 | 50 ms |
| One such frame, and 400,000 atoms corrected | 1.2 million | 795,000 | 0.7 s |
| An array saved at strides of 1, 2, 4 and so on, in 23 levels | 8 million | 22,000 | 80 ms |
| The same in 17 levels, from each of 512 workers | 67 million | 625,000 | 2 s |
| The 23 levels, if each piece's sequence number is its cell's | 8 million | 4 million | 4.3 s |

## Which error comes first
An error's position is a place in the list of runs that was given.

**Opening** checks these in order:
1. The first run that's unfinished, or whose index or name is damaged, gives `unfinished_run` or `damaged_index`.
2. Names have to be exactly the same. `different_name` gives the position of the first run whose name isn't the first run's.
3. The workers are checked next, for `different_worker_count`, `repeated_worker` or `missing_worker`.
4. If runs were closed in different attempts, `different_attempt` gives the position of the first whose attempt isn't the first run's.

**Recovering** checks these in order:
1. The first run that's damaged or has no commit gives `damaged_index` or `no_commit`. A run that has lost blocks from before one of its commits is damaged, as long as that commit's record is still whole.
2. A crash may leave a new name in only some of the runs. They still recover, and have the new name. So recovering doesn't ask for one name, as opening does, but for **one name in each attempt** that the runs show: their first, their latest, and those of the commits that they've kept. `different_name` gives the position of the first run that disagrees with one before it. Either of those two may be the stranger, and the other needn't be run 0. A mix of two branches either gets that error, or recovers at a commit from before they parted, under the name of the later attempt.
3. The workers are checked as they are in opening.
4. `no_shared_commit` comes last.

## What opening and recovering can't notice
Each of these gives wrong bytes and no error.
- **Damaged data.** The checksum covers the index and the name, and not the data, so that opening needn't read the data.
- **A run of another file** that has the same name and as many workers. For recovering, it's enough that the two files began with the same name, if no later attempt shows two.
- **An unfinished run that has the very bytes of a closed one.** A run begins with a header of 8 bytes, so writing whole saved runs doesn't do that. It takes data that was made to pass for the rest of a run, such as a saved run with its header cut off, and a crash just where that ends. Data can be forged to do so from inside a saved run too.
- **An unfinished run from a version before names,** if all that it holds is another saved run. It has no header, and opens as that one.
- **Data that's forged to pass for a commit.** A record says where in its run it is, so whole saved runs never do. It takes a record that lands just where it says, as one from part of a saved run can, or from one that lost blocks have moved, with no real commit after it. That may also be reported as damage, until the run is cut back. An unfinished run from a version before names, which has no header, recovers as a committed run that it begins with.
- **Runs from two copies that were each resumed under the same name.** Attempts are just counted, so both copies may begin the same one, and only names tell them apart. **Give each copy a name of its own at its first resume, and never reuse a name.** No mix of runs then gives a file with new writes from two copies. What's left is that nothing checks that you did: copies that both keep the old name, or take or go back to the same one, can still be mixed, and a later name doesn't protect what they committed before it. A mix of runs that you recover and resume is a new copy too, and needs its own name.

A run that has lost its end looks like one that crashed sooner, and so may one whose last record is damaged or lost, even if it was closed. Recovering then gives the exact file of an earlier commit, and tells that. In the same way, a resume is undone if every run loses all that it wrote, and so is its new name. So give a branch its name again whenever you restart it, which does no harm if it has that already.

Lost blocks only show because a record after them is earlier in the run than it says. So these still can't be told apart:
- **Blocks that are there twice, or any others that were added,** look like a saved run among the data, since the records after them are later than they say. Recovering gives the last commit before them, with no error. That's so if you append all of `writer.run()` to a saved copy each time, and not just its new blocks. **Check the commit that's told before you resume.**
- **As many blocks added as were lost** leave the later records in place, and are like any other damage there.
- **Part of a saved run among the data,** after the last commit, may look like a loss. That includes a saved run that has lost blocks itself, and one that was resumed after that, if a crash cut it short. The run is then reported as damaged, and recovers with its last commit as the ceiling.

## Runs and other versions
Runs that any earlier version saved still open and read the same. Those that have commits recover the same, and can be resumed or branched. Older code can't always read newer runs:

| A version that has | Does this with today's runs |
|-|-|
| Commits, but can't give a new name in a resume | It opens a closed run that has had a new name, but recovering that may give `damaged_index`. |
| Names, but no commits | It refuses a run that has any commit, as unfinished. Its own runs have none. |
| No names | It refuses them all. |
