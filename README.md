# manywriters
A file layer for checkpoints in which hundreds of workers write small, interleaved pieces of one file. Each worker appends its pieces to its own run of simulated blocks, and notes where they belong in an index that collapses strides. Opening the file merges those indexes and resolves overlaps. Workers that commit as they go can recover from a crash, and resume, under a new name if it's a branch.

Add it to a program with `stet add PATH_TO_THIS_FOLDER lab/manywriters`. Then:

```stet
import lab/manywriters { File, Writer }

fn main() {
  var even = Writer.new(worker: 0, workers: 2, name: "step 100")
  var odd = Writer.new(worker: 1, workers: 2, name: "step 100")
  for row in 0..1000 {
    even.write(4 * row, "aa", sequence: 1)
    odd.write(4 * row + 2, "bb", sequence: 1)
  }

  even.write(3, "XX", sequence: 2)

  file = File.open([even.close(), odd.close()])
  Console.print(file.name)  // step 100
  Console.print(file.read(0, 8).utf8_lossy())  // aabXXabb
  Console.print("{file.index_size.entries} entries")  // 3 entries
}
```

Writers share nothing, so each can run on its own core, as in demo/main.stet. Build that with `stet build demo/main.stet -o tmp/demo`. Opening, and a read of 1 MiB or more, use idle cores by themselves.

| Call | What it does |
|-|-|
| `Writer.new(worker, workers, block_size = 4096, name = "")` | Starts the run of one worker. They're numbered from 0. The name is the file's, and is any text. |
| `writer.write(offset, bytes, sequence)` | Appends a piece. Fails if the offset or the sequence number is negative, or the piece would end past 2^56. |
| `writer.commit(number)` | Puts its writes so far on the device, so that they can be recovered. Fails if the number is negative, or no higher than its last. |
| `writer.close()` | Appends the index, and returns the `Run`. Every worker has to close before the file can be opened, even if it wrote nothing. It isn't a commit. |
| `writer.run()` | The blocks that have reached the device so far. |
| `run.bytes`, `Run.from_bytes(bytes, block_size = 4096)` | The device is in memory. These take a run off it to save, and put it back. |
| `File.open(runs)` | Takes the runs in any order. Fails if one is missing, repeated or unfinished, its index or its name is damaged, their names differ, or they were closed in different attempts. |
| `File.recover(runs)`, `File.recover(runs, ceiling)` | Takes the runs in any order, closed or not. Its result has the highest shared `commit` that's no higher than any ceiling, and the `file` as of then. |
| `recovered.resume()`, `recovered.resume(name)` | Begins a new attempt from that commit, and returns a writer for each worker, in order. The file keeps its name unless it's given a new one. |
| `file.name` | The name that its writers were last given. It's empty if they had none, or were from before names. |
| `file.read(offset, size)`, `file.read_into(offset, edit out)` | Read up to the end of the file, which is `file.size()`. |
| `file.index_size` | The entries and bytes of the indexes on the device, and the extents of the merged one. The name doesn't count. |

**Give each checkpoint a name of its own, since runs with one name can still be mixed,** and so can runs with none. If a job may save one step twice, put the attempt in the name too. Names have to be exactly the same, or `different_name` gives the position of the first run whose name isn't the first run's. An unfinished or damaged run is reported before that. A different number of workers, or a repeated or missing worker, is reported after it.

Where writes overlap, the later sequence number wins, byte by byte. A tie goes to the higher worker, and then to that worker's later write. Gaps read as zeros.

## Surviving a crash
This job commits after every step. Worker 1 dies in step 2, and the job restarts from what was on the device.

```stet
import lab/manywriters { File, Run, Writer }

fn write_step(edit writer: Writer, worker: Int, step: Int, text: Str) {
  writer.write(2 * step + worker, text, sequence: step)
  writer.commit(step)
}

fn crash() -> List<Run> {
  var first = Writer.new(0, 2, name: "md"), second = Writer.new(1, 2, name: "md")
  for step in 0..3 { write_step(edit first, 0, step, "a") }
  for step in 0..2 { write_step(edit second, 1, step, "b") }
  [first.run(), second.run()]
}

fn main() {
  recovered = File.recover(crash())
  next = recovered.commit + 1  // 2
  Console.print(recovered.file.read(0, 99).utf8_lossy())  // abab

  var writers = recovered.resume()
  for worker, edit writer in writers {
    for step in next..4 { write_step(edit writer, worker, step, ["C", "D"][worker]) }
  }

  var runs = List<Run>()
  for writer in take writers { runs.push(writer.close()) }
  Console.print(File.open(runs).read(0, 99).utf8_lossy())  // ababCDCD
}
```

A commit is **shared** if every worker made one of that number in the same attempt, and none has abandoned it. The recovered file has just the writes that each worker made before it, whatever their sequence numbers. To read a trajectory while it's being written, recover copies of its runs. To extend a finished one, recover and resume it. **Commit before you close,** or resuming will abandon the last writes.

Recovering reports the first run that's damaged or has no commit, as `damaged_index` or `no_commit`. It then checks names, as below, and workers as opening does, and last gives `no_shared_commit`.

**A run that has lost blocks from before one of its commits is damaged,** as long as that commit's record is still whole. Put back a good copy of it, and nothing is lost. If you have none, give a ceiling that's no higher than its last commit before the loss. That recovers as usual, and once you've resumed, the run needs no ceiling.

Resuming abandons, for good, every write and commit that came after the recovered one, and their numbers may be used again. That's on the device when it returns. Earlier commits can still be recovered, with a ceiling. A resumed run is unfinished until it's closed again, and opening then gives every write that wasn't abandoned, committed or not. If runs were closed in different attempts, `different_attempt` gives the position of the first whose attempt isn't the first run's, after every other error.

### Branching a job
Copy the runs, and resume each copy under a name of its own. This job goes on from one commit at two temperatures.

```stet
import lab/manywriters { File, Run, Writer }

fn finish(take writers: List<Writer>, step: Int, text: Str) -> List<Run> {
  var runs = List<Run>()
  for worker, given in take writers {
    var writer = given
    writer.write(2 * step + worker, text, sequence: step)
    writer.commit(step)
    runs.push(writer.close())
  }

  runs
}

fn main() {
  base = finish(List.filled_by(2, worker => Writer.new(worker, 2, name: "md")), 0, "e")

  // Each call gets its own copy of the runs.
  hot = finish(File.recover(base).resume("md at 350 K"), 1, "H")
  cold = finish(File.recover(base).resume("md at 250 K"), 1, "C")

  file = File.open(hot)
  Console.print("{file.name}: {file.read(0, 99).utf8_lossy()}")  // md at 350 K: eeHH

  _ = File.open([hot[0], cold[1]]) catch error {
    Console.print("{error}")  // run 1 and an earlier run disagree on the file's name
  }
}
```

The new name is any text, even the empty one, and is on the device when `resume` returns. Opening and recovering then tell it, with any ceiling, and later resumes keep it unless they're given another. It changes no byte of the file. Runs that the last version saved with commits can be branched too.

A crash may leave the new name in only some of the runs. They still recover, and have the new name. So recovering doesn't ask for one name, as opening does, but for **one name in each attempt** that the runs show: their first, their latest, and those of the commits that they've kept. `different_name` gives the position of the first run that disagrees with one before it. Either of those two may be the stranger, and the other needn't be run 0. A mix of two branches either gets that error, or recovers at a commit from before they parted, under the name of the later attempt.

## Bounds and limits
[LIMITS.md](LIMITS.md) tells how large each pattern's index is, how long things take, which error comes first, and what opening and recovering can't notice.

## What's proved
It's proved that a closed run's index has just what its worker wrote, and that a read gives what the merged index says. **The merging between those is proved only in parts, so it's only tested that each byte you read is from the winning write.**

Three more gaps apply to all the rules below.
- It's only tested that good runs do open and recover. The proofs say what's true when they do.
- The rules are about calls that return. Only decoding a run or a commit's record is proved not to panic.
- No proof limits time, memory or the size of an index.

**Writing**
- Writing is sequential. A run holds only whole blocks, a written block never changes, and each write's bytes go right after those of the last.
- A write is refused exactly when it's outside 0 to 2^56 or its sequence number is negative, and then it changes nothing.
- Collapsing loses nothing. A closed run's index has each piece that was written exactly once, with its offset, length, sequence number and place in the run, and it has no others. That holds for every pattern, with or without commits.

**Opening**
- Decoding a run never panics, whatever its bytes, and an index that's accepted points only into that run's data.
- A closed run has its writer's name and attempt. Runs that differ in either never open as one file, and the file tells that name.
- The check for missing and repeated workers passes only if each worker has exactly one run.

**Parts of merging**
- When two writes are compared, the later sequence number wins, then the higher worker, and then that worker's later write.
- Among lone pieces of up to 4 KB, the best one is chosen for each byte. For longer pieces that's only tested.
- Where scatters line up, the best of their pieces is chosen for each place.
- Parting a fill from the later writes loses and repeats no piece of a stride, and puts only lower sequence numbers underneath.
- Putting an entry's pieces in file order loses and repeats none, if none overlaps its neighbors. Where the pieces of one stride do overlap, trimming them makes up no byte, and drops only bytes that lose.
- Resolving overlaps among strides always ends.

**Committing**
- A commit is refused exactly when its number is negative or no higher than the last, and then it changes nothing.
- When a commit returns, all the worker's data is on the device, and the search for the run's last record finds this commit's. That record has its number, attempt and name, points to the commit before, and has each piece since then exactly once.
- If you write a whole saved run as data, that search never mistakes its records for the worker's own.

**Recovering and resuming**

These rules start from the commits that were found in each run. It's only tested that the right ones are found, and that the recovered file and the resumed writers have just the writes before the recovered commit.
- The recovered commit is no higher than the ceiling, and every run has it, from one attempt and under one name. The step that chooses it takes the highest that qualifies.
- Losing any bytes from before a whole record leaves it earlier than it says. If a run has such a record after the last that's in place, and not inside a saved run, it only recovers with a ceiling that's no higher than one of the commits that were found. Telling which records are whole, and which are inside saved runs, is only tested.
- The recovered file has the name from the latest attempt that any run has begun.
- The check of names passes exactly when no attempt has two. Which position it reports is only tested.
- Each resumed writer has its worker's number, and goes on from its old run's bytes, with the same block size. Its attempt is later than that of any run's last record.
- It has the new name, or else the file's, and has saved that in its run. The name has no effect on which pieces it begins with.

**Reading**
- Every read, however small or large, gives the bytes that the merged index points to, and zeros where it has none. A fill shows only where the later writes have no byte. Reading the stretch of a correction that's kept whole is only tested.
- `read` stops at the file's size, and `read_into` leaves the part of its buffer that it didn't fill as it was. That `read_into` stops there too is only tested.

## What's checked at run time
A bug in any of these would panic, and not give a wrong file.
- Pieces that are handed back from a worker's first loops come in order, wherever a stride is made of them.
- The merged index is in order, as are the parts of a period that corrections are sorted into, and it has no gaps where it says that it has none. Scatters are in order of precedence before they're numbered. Each open checks these.
- A commit's index decodes, and adds up to the data since the last one, before it's written.
- The indexes and sums that the compiler couldn't prove.

## What's only tested
- **That the merged index has the winner of each byte, and the file's size.** The steps above are proved, but not the whole. Sweeping through strides, finding their repetitions, trimming every row of an entry alike, sharing scatters among cores, cutting a piece down to the bytes that it wins, going on once the search has reached its limit, taking corrections apart, sorting out those that lie side by side, parting scatters from a fill, weighing strides, scatters and single pieces against each other, and reading a correction that's kept whole are compared with a plain flat buffer, on generated writes.
- That regular checkpoints, grids, frames of grids, matrices, trajectories, fills and scatters have small indexes, up to 61 million pieces from 512 workers, and what corrections cost. The bounds for fills, corrections, grids, frames of grids and matrices are also tested on drawn shapes.
- The time to open. The first four layouts in the last table have to take under 2, 3, 4 and 30 s, and the corrections of 600 atoms under 1 s. 60 drawn layouts are timed against irregular pieces, and are allowed twice what the rule gives, since the tests share a machine. The other times are only measured.
- **That a recovered file has just the writes before its commit, that no crash loses a shared commit, and that abandoned writes stay so.** Generated jobs are cut at random blocks and resumed up to six times, and compared with a plain version. What commits cost in blocks and in the index is tested too, and their time is only measured.
- That a ceiling does take a run back past lost blocks, and that whole saved runs among the data aren't taken for a loss, on jobs that lose blocks at random and resume.
- **That no mix of runs has new writes from two copies that have names of their own,** on jobs that branch at random. The jobs that crash at random take new names too. That a new name changes no byte that's read, and adds no entry or extent, is compared with a resume that has none.
- That runs which each of five earlier versions saved still read the same. tests/saved/ has their strides, trajectories, scatters, grids and frames of grids. A writer that never commits still saves the bytes that the sixth did. tests/committed/ has the seventh's runs with commits, which a job that takes no new name still saves.
- That an unfinished run is refused, even one that holds saved runs of any version, apart from the cases below. So is a header, an index or a name with any bit flipped.
- That a made-up run with a right checksum is refused, or else opens without a panic and reads as its entries say. The drawn ones share data among their pieces, and reach the largest offsets and sequence numbers.
