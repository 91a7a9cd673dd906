# manywriters
A file layer for checkpoints in which hundreds of workers write small, interleaved pieces of one file. Each worker appends its pieces to its own run of simulated blocks, and notes where they belong in an index that collapses strides. Opening the file merges those indexes and resolves overlaps. Workers that commit as they go can recover from a crash, and resume, under a new name if it's a branch.

Add it to a program with `stet add PATH_TO_THIS_FOLDER lab/manywriters`. Then:

```stet
import lab/manywriters { File, Writer }

fn main() {
  var even = Writer.new(worker: 0, workers: 2, name: "step 100")
  var odd = Writer.new(worker: 1, workers: 2, name: "step 100")
  for row in 0..1000 {
    even.write(4 * row, "aa", sequence: 1)
    odd.write(4 * row + 2, "bb", sequence: 1)
  }

  even.write(3, "XX", sequence: 2)

  file = File.open([even.close(), odd.close()])
  Console.print(file.name)  // step 100
  Console.print(file.read(0, 8).utf8_lossy())  // aabXXabb
  Console.print("{file.index_size.entries} entries")  // 3 entries
}
```

Writers share nothing, so each can run on its own core, as in demo/main.stet. Build that with `stet build demo/main.stet -o tmp/demo`. Opening, and a read of 1 MiB or more, use idle cores by themselves.

| Call | What it does |
|-|-|
| `Writer.new(worker, workers, block_size = 4096, name = "")` | Starts the run of one worker. They're numbered from 0. The name is the file's, and is any text. |
| `writer.write(offset, bytes, sequence)` | Appends a piece. Fails if the offset or the sequence number is negative, or the piece would end past 2^56. |
| `writer.commit(number)` | Puts its writes so far on the device, so that they can be recovered. Fails if the number is negative, or no higher than its last. |
| `writer.close()` | Appends the index, and returns the `Run`. Every worker has to close before the file can be opened, even if it wrote nothing. It isn't a commit. |
| `writer.run()` | The blocks that have reached the device so far. |
| `run.bytes`, `Run.from_bytes(bytes, block_size = 4096)` | The device is in memory. These take a run off it to save, and put it back. |
| `File.open(runs)` | Takes the runs in any order. Fails if one is missing, repeated or unfinished, its index or its name is damaged, their names differ, or they were closed in different attempts. |
| `File.recover(runs)`, `File.recover(runs, ceiling)` | Takes the runs in any order, closed or not. Its result has the highest shared `commit` that's no higher than any ceiling, and the `file` as of then. |
| `recovered.resume()`, `recovered.resume(name)` | Begins a new attempt from that commit, and returns a writer for each worker, in order. The file keeps its name unless it's given a new one. |
| `file.name` | The name that its writers were last given. It's empty if they had none, or were from before names. |
| `file.read(offset, size)`, `file.read_into(offset, edit out)` | Read up to the end of the file, which is `file.size()`. |
| `file.index_size` | The entries and bytes of the indexes on the device, and the extents of the merged one. The name doesn't count. |

**Give each checkpoint a name of its own, since runs with one name can still be mixed,** and so can runs with none. If a job may save one step twice, put the attempt in the name too. Names have to be exactly the same, or `different_name` gives the position of the first run whose name isn't the first run's. An unfinished or damaged run is reported before that. A different number of workers, or a repeated or missing worker, is reported after it.

Where writes overlap, the later sequence number wins, byte by byte. A tie goes to the higher worker, and then to that worker's later write. Gaps read as zeros.

## Surviving a crash
This job commits after every step. Worker 1 dies in step 2, and the job restarts from what was on the device.

```stet
import lab/manywriters { File, Run, Writer }

fn write_step(edit writer: Writer, worker: Int, step: Int, text: Str) {
  writer.write(2 * step + worker, text, sequence: step)
  writer.commit(step)
}

fn crash() -> List<Run> {
  var first = Writer.new(0, 2, name: "md"), second = Writer.new(1, 2, name: "md")
  for step in 0..3 { write_step(edit first, 0, step, "a") }
  for step in 0..2 { write_step(edit second, 1, step, "b") }
  [first.run(), second.run()]
}

fn main() {
  recovered = File.recover(crash())
  next = recovered.commit + 1  // 2
  Console.print(recovered.file.read(0, 99).utf8_lossy())  // abab

  var writers = recovered.resume()
  for worker, edit writer in writers {
    for step in next..4 { write_step(edit writer, worker, step, ["C", "D"][worker]) }
  }

  var runs = List<Run>()
  for writer in take writers { runs.push(writer.close()) }
  Console.print(File.open(runs).read(0, 99).utf8_lossy())  // ababCDCD
}
```

A commit is **shared** if every worker made one of that number in the same attempt, and none has abandoned it. The recovered file has just the writes that each worker made before it, whatever their sequence numbers. To read a trajectory while it's being written, recover copies of its runs. To extend a finished one, recover and resume it. **Commit before you close,** or resuming will abandon the last writes.

Recovering reports the first run that's damaged or has no commit, as `damaged_index` or `no_commit`. It then checks names, as below, and workers as opening does, and last gives `no_shared_commit`.

**A run that has lost blocks from before one of its commits is damaged,** as long as that commit's record is still whole. Put back a good copy of it, and nothing is lost. If you have none, give a ceiling that's no higher than its last commit before the loss. That recovers as usual, and once you've resumed, the run needs no ceiling.

Resuming abandons, for good, every write and commit that came after the recovered one, and their numbers may be used again. That's on the device when it returns. Earlier commits can still be recovered, with a ceiling. A resumed run is unfinished until it's closed again, and opening then gives every write that wasn't abandoned, committed or not. If runs were closed in different attempts, `different_attempt` gives the position of the first whose attempt isn't the first run's, after every other error.

### Branching a job
Copy the runs, and resume each copy under a name of its own. This job goes on from one commit at two temperatures.

```stet
import lab/manywriters { File, Run, Writer }

fn finish(take writers: List<Writer>, step: Int, text: Str) -> List<Run> {
  var runs = List<Run>()
  for worker, given in take writers {
    var writer = given
    writer.write(2 * step + worker, text, sequence: step)
    writer.commit(step)
    runs.push(writer.close())
  }

  runs
}

fn main() {
  base = finish(List.filled_by(2, worker => Writer.new(worker, 2, name: "md")), 0, "e")

  // Each call gets its own copy of the runs.
  hot = finish(File.recover(base).resume("md at 350 K"), 1, "H")
  cold = finish(File.recover(base).resume("md at 250 K"), 1, "C")

  file = File.open(hot)
  Console.print("{file.name}: {file.read(0, 99).utf8_lossy()}")  // md at 350 K: eeHH

  _ = File.open([hot[0], cold[1]]) catch error {
    Console.print("{error}")  // run 1 and an earlier run disagree on the file's name
  }
}
```

The new name is any text, even the empty one, and is on the device when `resume` returns. Opening and recovering then tell it, with any ceiling, and later resumes keep it unless they're given another. It changes no byte of the file. Runs that the last version saved with commits can be branched too.

A crash may leave the new name in only some of the runs. They still recover, and have the new name. So recovering doesn't ask for one name, as opening does, but for **one name in each attempt** that the runs show: their first, their latest, and those of the commits that they've kept. `different_name` gives the position of the first run that disagrees with one before it. Either of those two may be the stranger, and the other needn't be run 0. A mix of two branches either gets that error, or recovers at a commit from before they parted, under the name of the later attempt.

### What commits cost
- **Blocks.** A commit adds a record, and fills up its last block. The record has 97 bytes, the name, an index of just the writes since the last commit, and up to 27 spare bytes for each of that index's first 16 entries. So a frame of 2,400 bytes and its commit take five blocks of 512, or one of 4,096. A resume adds two records, and abandoned writes keep their blocks.
- **The index.** With a commit after every frame, trajectories, grids and frames of grids keep the bounds below, closed or recovered. 800 frames from 512 workers take 513 entries and 513 extents, as they do with no commits. Any other commit, and each resume, may cost what a correction among the frames does, so one resume makes those 1,026. Commit a fill by itself, before the first frame. `index_size` doesn't count the records. A resume under a new name costs the entries and extents that one with none does. But a name of another length moves the later data, which can change the index's bytes a little, and can part frames that were evenly spaced across several resumes.
- **Time.** A commit's time depends on the writes since the last, and not on how many commits came before. Those 409,600 commits take about 4 µs of a core each, so writing takes two or three times as long as with none. So does writing irregular pieces, with a commit after every 100. Recovering reads every record that isn't abandoned, and searches what comes after the last. It neither reads nor moves the data that it keeps. That trajectory recovers in about 100 ms with blocks of 512, or 200 ms with 4,096, and opens in 1 ms once it's closed.

## What collapses
**Give a whole checkpoint one sequence number, or numbers that step evenly.** An entry has to reproduce precedence exactly, so numbers from a clock or a raced-for counter cost an entry for each piece. So does any other irregular piece that isn't in the table below, and the file is still right.

| A worker writes | Its entries |
|-|-|
| Three or more pieces of one length, evenly spaced, forward or backward | 1 |
| Up to 16 such series in turn, such as x, y and z | At most 1 for each |
| Three or more evenly spaced rows of such pieces, as in its block of a 3D grid | 1 |
| Its blocks of several grids or frames | Usually 1 for each grid, each plane or each row of a plane, whichever are fewest |
| Its blocks of several grids in every frame | At most 1 for each of its planes in one frame, and 1 for the headers |
| Its part of a block-cyclic matrix | Usually at most 1 for each column of blocks, and a few more |
| A trajectory | Usually 1 for each part |
| Its chunks of a fill, before its frames | Usually 1, and 1 for a shorter last chunk |
| A scatter | 1 for each 512 pieces, and a byte or two for each piece |

**Grids in blocks** are regular wherever the cuts fall, if each block is at least three cells each way and its worker writes it in order, a row as one piece. There can be any number of grids or frames one after another, or up to 16 that are written a row of each in turn. They're evenly spaced and don't overlap, unless they're all in one place, and their sequence numbers are the same or step evenly. Count the planes of every worker's block in one grid. The file has at most twice that many entries, and at most twice that many extents. So 23 frames of side 180 from 512 workers, which have 11,520 planes, take 11,392 entries and 512 extents.

**Frames of grids** are regular if each has the same one to eight grids in such blocks, with one cell size and the same cuts. The grids are evenly spaced, and so are the frames, and nothing overlaps. The workers all write a frame's grids one after another, or all write a row of each in turn. A frame has one sequence number, and those are the same or step evenly. Every frame may begin with a header: one piece of a fixed length, which the same worker always writes before its rows. **The frames have to be each worker's first writes,** and they stay regular if it follows them with up to half as many other pieces, which have their own cost.

Count the planes of every worker's block, in all the grids of one frame. However many frames there are, the file has at most twice that many entries, and at most twice that many extents. So 40 frames of a header and three grids of side 100 from 216 workers, which have 10,800 planes, take 10,657 entries and 649 extents, and open in 3 ms. Grids that divide evenly can take an extent for each plane: 20 such frames of side 128 from 512 workers have 24,577, and open in about 50 ms.

A **block-cyclic matrix** is regular if each worker has at least four blocks each way, and writes them down its columns in order, with one sequence number. Count every worker's columns of blocks. The file has at most three times that many entries, and as many extents. One of order 10,000, in blocks of 32 by 32 among 16 by 16 workers, has 5,008 such columns, and takes 4,961 entries and 289 extents.

In a **trajectory,** each worker writes the same parts, up to eight, in the same order in every frame. A part is one piece, such as a header, or three or more evenly spaced pieces of one length. The frames are evenly spaced, and their sequence numbers are the same or step evenly. A part that happens to line up with its neighbor can cost another entry or two, and so can a few short series in turn among other writes.

A **fill** is a stretch of the file that's written in chunks of one length, back to back, of which the last may be shorter. One worker writes them all, or they're dealt to the workers in turn, or each worker has a share of them in a row. Each worker writes its chunks in order, before its frames, and they may hold any bytes. **They all have one sequence number, which is lower than every frame's.** Under a trajectory of one frame or more, a fill adds at most 20 entries and 20 extents for each worker, and usually just one. That holds for any length of chunk and number of frames, and if the frames leave gaps or stop before the fill does. So 800 frames from 512 workers, over zeros in chunks of 4,096 bytes, take 1,026 entries and 1,026 extents, and open in 2 ms.

The writer can't tell a fill that goes exactly in step with the frames. One that's just like a frame before the first, for every worker, may cost what that frame would. And if you number every write and not every frame, a worker's only chunk may line up with its first part, and then costs as much as a first frame that's different.

In a **scatter,** a worker writes 64 or more pieces of one length and one sequence number up the file, at gaps that are multiples of that length, and that mostly differ from the one before. That's what it does if it owns single atoms, or molecules of up to three, by where they are in space. Once the file is open, each such piece is an extent of only 4 bytes, as is each unwritten place among them. That holds as long as the workers' scatters line up, fill an eighth of their stretch of the file, and don't write over it too often: 512 workers can do that up to 127 times. Otherwise each piece is an ordinary extent.

The merged index stays compressed too. Where strides repeat, only one period is resolved and kept, and the same goes for the atoms inside that frame. So a checkpoint has about one extent for each worker, and a trajectory has one for each worker and part. Parts that overlap or cut across each other cost more, but that doesn't keep growing with the frames either. An extent takes 40 bytes, or 48 inside a frame and 56 inside a frame's plane, and 24 more in the most regular part of the file.

| A correction | Its extents |
|-|-|
| One piece, written after the worker's frames | Usually 1 in all, or up to about 10 for each worker if it wins only some bytes, or is longer than both 4 KB and a frame |
| One that happens to go on with the worker's last stride, or one of three or more that a worker spaces evenly | Up to about two frames' worth |
| A few evenly spaced pieces, such as an atom's x, y and z, in a file that has well over 100 such corrections | Usually 1 for each piece |
| One that's written among the worker's frames, which moves the rest of its data | Two frames' worth, or up to five near the file's ends |

A frame's worth is an extent for each worker and part, and each plane of a block is a part. So with a header and an array, or two arrays, each of those is under 20 for each worker. In any trajectory, a single piece after the worker's frames costs at most 20 for each worker. So does one as long as a row, after frames of grids. That's tested and not proved, and no exception is known. With many short arrays and few workers, a broken frame may be kept piece by piece. A frame that's different, such as one with no header, costs the same as a correction among the frames. Among frames of several grids, either can cost far more, as the list below says.

A correction of a few pieces has up to 32, or one for each worker if that's more, and at most a sixteenth as many as the longest stride. A longer one costs about an extent for each worker, so 10,240 of them from 512 workers take 5 million extents and 8 s to open. **Write a correction as one piece where you can.** A checkpoint whose pieces lie back to back is a fill itself, so later corrections cost no more than they would with nothing under them. With 10,240 of them among 44 million atoms, as x, y and z or of 600 atoms each, the file has under 14,000 extents and opens in about 30 ms.

Those 600 may be neighbors in the file, or **a worker's own atoms in a row,** which are 512 apart. The second kind usually costs an extent each, and another where two overlap, if there are well over 100 and eight or more lie side by side on average. Reading them takes about twice as long as the first kind. They have to be over a fill, and any other correction has to lie within one atom, or have a later sequence number than them all. Otherwise each costs about two extents for every other that it lies beside, so those 10,240 would take 1.1 million extents and a second to open.

If sharing out the bytes of corrections would take more than 10 extents for each worker, or too long, they're **kept whole**, as one extent each, and every read compares them with the pieces under them. The file then keeps its entries in memory too. Reading 100 MB of such a correction, over pieces of 24 bytes, takes about 140 ms, which is 15 times as long as usual.

**These still don't collapse,** though they read back right:
- Uneven sequence numbers, or frames that are unevenly spaced or change their shape, cost entries for each piece or frame.
- A frame of more than 16 parts may cost entries for each frame. Between 9 and 16 usually collapse.
- Any other frames of several grids may cost entries and extents for each frame, up to an extent for almost every piece. That includes frames with more than eight grids or with a footer, and those that a worker writes something else before or among, even one piece. The same goes for any other pattern that's nested four deep.
- Pieces at uneven gaps cost an entry each if they come out of order, take turns among several arrays, or differ in length.
- Molecules of four or more neighboring atoms at uneven gaps aren't a scatter. Each costs an extent and half an entry, so 10 million atoms in fours take 2.5 s to open. **If your molecules are all one size, write each as one piece,** and they're a scatter again.
- Strides that overlap with no common period cost an extent for each piece. That includes a fill that isn't as above, such as one with the first frame's sequence number.

## Speed
bench/load.stet has 512 workers write each of four files on four cores. It then opens the file, reads it whole in reads of 4 MiB, and reads 24 bytes at a million random places. Build it with `stet build bench/load.stet -o tmp/load`. These are medians on a shared machine, which can take twice as long when it's busy.

| File | Size | Index | Write | Open | Read all | Small reads | Peak memory |
|-|-:|-:|-:|-:|-:|-:|-:|
| A checkpoint of 44 million atoms | 1,007 MiB | 7 KB | 187 ms | 1 ms | 102 ms | 219 ms | 1,018 MiB |
| A trajectory of 800 frames, and 10,240 corrections | 938 MiB | 102 KB | 95 ms | 2 ms | 105 ms | 225 ms | 950 MiB |
| Three 3D grids, in blocks | 998 MiB | 36 KB | 64 ms | 3 ms | 84 ms | 217 ms | 1,011 MiB |
| 10 million atoms with random owners | 229 MiB | 15 MB | 80 ms | 26 ms | 42 ms | 222 ms | 313 MiB |

Small reads are quickest through `read_into` with an array, in a scatter or where pieces of one length repeat with no gaps. Elsewhere, as in a grid that doesn't divide evenly, they take two or more times as long, and ten times among millions of irregular pieces. bench/main.stet times other patterns, in a file of as many MiB as its argument says. Its 4 million pieces with irregular sequence numbers take 1.6 s to open.

**No layout takes more than about five times as long to open as that many irregular pieces would,** or a second if that's more. Opening limits its search for repetitions to make sure of it, so a layout that's very hard to merge may take an extent for each piece. These usually take far less time than that.

| Layout | Pieces | Extents | Open |
|-|-:|-:|-:|
| Ten frames in long pieces, and 6,000 atoms corrected as x, y and z | 104,000 | 71,000 | 30 ms |
| One such frame, and 400,000 atoms corrected | 1.2 million | 795,000 | 0.4 s |
| An array saved at strides of 1, 2, 4 and so on, in 23 levels | 8 million | 22,000 | 30 ms |
| The same in 17 levels, from each of 512 workers | 67 million | 625,000 | 0.8 s |
| The 23 levels, if each piece's sequence number is its cell's | 8 million | 4 million | 1.8 s |

That table is from a quicker machine, which opens the 4 million irregular pieces in 0.6 s.

## What's proved
It's proved that a closed run's index has just what its worker wrote, and that a read gives what the merged index says. **The merging between those is proved only in parts, so it's only tested that each byte you read is from the winning write.**

Three more gaps apply to all the rules below.
- It's only tested that good runs do open and recover. The proofs say what's true when they do.
- The rules are about calls that return. Only decoding a run or a commit's record is proved not to panic.
- No proof limits time, memory or the size of an index.

**Writing**
- Writing is sequential. A run holds only whole blocks, a written block never changes, and each write's bytes go right after those of the last.
- A write is refused exactly when it's outside 0 to 2^56 or its sequence number is negative, and then it changes nothing.
- Collapsing loses nothing. A closed run's index has each piece that was written exactly once, with its offset, length, sequence number and place in the run, and it has no others. That holds for every pattern, with or without commits.

**Opening**
- Decoding a run never panics, whatever its bytes, and an index that's accepted points only into that run's data.
- A closed run has its writer's name and attempt. Runs that differ in either never open as one file, and the file tells that name.
- The check for missing and repeated workers passes only if each worker has exactly one run.

**Parts of merging**
- When two writes are compared, the later sequence number wins, then the higher worker, and then that worker's later write.
- Among lone pieces of up to 4 KB, the best one is chosen for each byte. For longer pieces that's only tested.
- Where scatters line up, the best of their pieces is chosen for each place.
- Parting a fill from the later writes loses and repeats no piece of a stride, and puts only lower sequence numbers underneath.
- Putting an entry's pieces in file order loses and repeats none, if none overlaps its neighbors. Where the pieces of one stride do overlap, trimming them makes up no byte, and drops only bytes that lose.
- Resolving overlaps among strides always ends.

**Committing**
- A commit is refused exactly when its number is negative or no higher than the last, and then it changes nothing.
- When a commit returns, all the worker's data is on the device, and the search for the run's last record finds this commit's. That record has its number, attempt and name, points to the commit before, and has each piece since then exactly once.
- If you write a whole saved run as data, that search never mistakes its records for the worker's own.

**Recovering and resuming**

These rules start from the commits that were found in each run. It's only tested that the right ones are found, and that the recovered file and the resumed writers have just the writes before the recovered commit.
- The recovered commit is no higher than the ceiling, and every run has it, from one attempt and under one name. The step that chooses it takes the highest that qualifies.
- Losing any bytes from before a whole record leaves it earlier than it says. If a run has such a record after the last that's in place, and not inside a saved run, it only recovers with a ceiling that's no higher than one of the commits that were found. Telling which records are whole, and which are inside saved runs, is only tested.
- The recovered file has the name from the latest attempt that any run has begun.
- The check of names passes exactly when no attempt has two. Which position it reports is only tested.
- Each resumed writer has its worker's number, and goes on from its old run's bytes, with the same block size. Its attempt is later than that of any run's last record.
- It has the new name, or else the file's, and has saved that in its run. The name has no effect on which pieces it begins with.

**Reading**
- Every read, however small or large, gives the bytes that the merged index points to, and zeros where it has none. A fill shows only where the later writes have no byte. Reading the stretch of a correction that's kept whole is only tested.
- `read` stops at the file's size, and `read_into` leaves the part of its buffer that it didn't fill as it was. That `read_into` stops there too is only tested.

## What's checked at run time
A bug in any of these would panic, and not give a wrong file.
- Pieces that are handed back from a worker's first loops come in order, wherever a stride is made of them.
- The merged index is in order, as are the parts of a period that corrections are sorted into, and it has no gaps where it says that it has none. Scatters are in order of precedence before they're numbered. Each open checks these.
- A commit's index decodes, and adds up to the data since the last one, before it's written.
- The indexes and sums that the compiler couldn't prove.

## What's only tested
- **That the merged index has the winner of each byte, and the file's size.** The steps above are proved, but not the whole. Sweeping through strides, finding their repetitions, trimming every row of an entry alike, sharing scatters among cores, cutting a piece down to the bytes that it wins, going on once the search has reached its limit, taking corrections apart, sorting out those that lie side by side, parting scatters from a fill, weighing strides, scatters and single pieces against each other, and reading a correction that's kept whole are compared with a plain flat buffer, on generated writes.
- That regular checkpoints, grids, frames of grids, matrices, trajectories, fills and scatters have small indexes, up to 61 million pieces from 512 workers, and what corrections cost. The bounds for fills, corrections, grids, frames of grids and matrices are also tested on drawn shapes.
- The time to open. The first four layouts in the last table have to take under 2, 3, 4 and 30 s, and the corrections of 600 atoms under 1 s. 60 drawn layouts are timed against irregular pieces, and are allowed twice what the rule gives, since the tests share a machine. The other times are only measured.
- **That a recovered file has just the writes before its commit, that no crash loses a shared commit, and that abandoned writes stay so.** Generated jobs are cut at random blocks and resumed up to six times, and compared with a plain version. What commits cost in blocks and in the index is tested too, and their time is only measured.
- That a ceiling does take a run back past lost blocks, and that whole saved runs among the data aren't taken for a loss, on jobs that lose blocks at random and resume.
- **That no mix of runs has new writes from two copies that have names of their own,** on jobs that branch at random. The jobs that crash at random take new names too. That a new name changes no byte that's read, and adds no entry or extent, is compared with a resume that has none.
- That runs which each of five earlier versions saved still read the same. tests/saved/ has their strides, trajectories, scatters, grids and frames of grids. A writer that never commits still saves the bytes that the sixth did. tests/committed/ has the seventh's runs with commits, which a job that takes no new name still saves.
- That an unfinished run is refused, even one that holds saved runs of any version, apart from the cases below. So is a header, an index or a name with any bit flipped.
- That a made-up run with a right checksum is refused, or else opens without a panic and reads as its entries say. The drawn ones share data among their pieces, and reach the largest offsets and sequence numbers.

## What opening and recovering can't notice
Each of these gives wrong bytes and no error.
- **Damaged data.** The checksum covers the index and the name, and not the data, so that opening needn't read the data.
- **A run of another file** that has the same name and as many workers. For recovering, it's enough that the two files began with the same name, if no later attempt shows two.
- **An unfinished run that has the very bytes of a closed one.** A run begins with a header of 8 bytes, so writing whole saved runs doesn't do that. It takes data that was made to pass for the rest of a run, such as a saved run with its header cut off, and a crash just where that ends. Data can be forged to do so from inside a saved run too.
- **An unfinished run that an earlier version left,** if all that it holds is another saved run. It has no header, and opens as that one.
- **Data that's forged to pass for a commit.** A record says where in its run it is, so whole saved runs never do. It takes a record that lands just where it says, as one from part of a saved run can, or from one that lost blocks have moved, with no real commit after it. That may also be reported as damage, until the run is cut back. An earlier version's unfinished run that begins with a committed one recovers as that.
- **Runs from two copies that were each resumed under the same name.** Attempts are just counted, so both copies may begin the same one, and only names tell them apart. **Give each copy a name of its own at its first resume, and never reuse a name.** No mix of runs then gives a file with new writes from two copies. What's left is that nothing checks that you did: copies that both keep the old name, or take or go back to the same one, can still be mixed, and a later name doesn't protect what they committed before it. A mix of runs that you recover and resume is a new copy too, and needs its own name.

A run that has lost its end looks like one that crashed sooner, and so may one whose last record is damaged or lost, even if it was closed. Recovering then gives the exact file of an earlier commit, and tells that. In the same way, a resume is undone if every run loses all that it wrote, and so is its new name. So give a branch its name again whenever you restart it, which does no harm if it has that already.

Lost blocks only show because a record after them is earlier in the run than it says. So these still can't be told apart:
- **Blocks that are there twice, or any others that were added,** look like a saved run among the data, since the records after them are later than they say. Recovering gives the last commit before them, with no error. That's so if you append all of `writer.run()` to a saved copy each time, and not just its new blocks. **Check the commit that's told before you resume.**
- **As many blocks added as were lost** leave the later records in place, and are like any other damage there.
- **Part of a saved run among the data,** after the last commit, may look like a loss. That includes a saved run that has lost blocks itself, and one that was resumed after that, if a crash cut it short. The run is then reported as damaged, and recovers with its last commit as the ceiling.

The layout of a run is at the top of format.stet, and a record's is in record.stet. The last version opens a closed run that has had a new name, but recovering it there may give `damaged_index`. Versions from before commits refuse a run that has any, as unfinished, and their own runs have none. Those from before names refuse all of today's.
