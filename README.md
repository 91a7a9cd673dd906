# manywriters
This package is for simulation checkpoints in which hundreds of workers write small, interleaved pieces of one file. Writing each piece in its place would send the device all over the file. So each worker only appends its pieces to blocks of its own, and notes where they belong. Opening the file puts those notes together, and you then read it like any other. Workers that commit as they go can also recover from a crash, and go on.

The device is simulated in memory, and you can save its bytes wherever you like.

## The words it uses
- A **piece** is the bytes of one write. It has an offset in the file, and a **sequence number** that you choose, such as the step of the simulation.
- A **run** is one worker's blocks on the device. It holds that worker's pieces in the order that they were written, and it only ever grows at its end.
- A **stride** is a series of pieces of one length that are evenly spaced in the file, such as every 512th atom.
- An **entry** says where some of a run's pieces belong in the file. One entry can stand for a whole stride, or for a stride that repeats in every frame, however many pieces that is. A run's entries are its **index**.
- An **extent** says where some of an open file's bytes are in the runs. Opening merges all the indexes into extents, and where the file repeats, it only keeps those of one period.

So the entries tell how large the index is on the device, and the extents tell how much memory it takes once the file is open.

Where pieces overlap, the later sequence number wins, byte by byte. A tie goes to the higher worker, and then to that worker's later write. Bytes that nobody wrote read as zeros.

## Writing and opening a file
In your own Stet project, add the package with `stet add PATH_TO_THIS_FOLDER lab/manywriters`. You can then save any example here as main.stet, and run it with `stet run main.stet`.

In this one, two workers take turns through a file, and one of them then corrects two bytes.

```stet
import lab/manywriters { File, Writer }

fn main() {
  var even = Writer.new(worker: 0, workers: 2, name: "step 100")
  var odd = Writer.new(worker: 1, workers: 2, name: "step 100")
  for row in 0..1000 {
    even.write(4 * row, "aa", sequence: 1)
    odd.write(4 * row + 2, "bb", sequence: 1)
  }

  even.write(3, "XX", sequence: 2)

  file = File.open([even.close(), odd.close()])
  Console.print("{file.name} has {file.size()} bytes")
  Console.print(file.read(0, 8).utf8_lossy())
  Console.print("{file.index_size.entries} entries, {file.index_size.extents} extents")
}
```

```text
step 100 has 4000 bytes
aabXXabb
3 entries, 3 extents
```

The 2,001 pieces take one entry for each worker's stride, and one for the correction. Closing a writer appends its index and returns its run. Every worker has to close before the file can be opened, even if it wrote nothing.

**Give each checkpoint a name of its own.** Runs with different names never open as one file, but nothing stops you from mixing runs that have the same name, or none. If a job may save one step twice, give those saves different names too.

Writers share nothing, so each can run on its own core, as in demo/main.stet. Build that with `stet build demo/main.stet -o tmp/demo`. Opening, and a read of 1 MiB or more, use idle cores by themselves.

## Recovering from a crash
A **commit** puts a worker's writes so far on the device, followed by a **record** that they can be recovered from. You give it a number, such as the step. This job commits after every step, and worker 1 dies in step 2. The job then restarts from the bytes that were on the device.

```stet
import lab/manywriters { File, Run, Writer }

fn write_step(edit writer: Writer, worker: Int, step: Int, text: Str) {
  writer.write(2 * step + worker, text, sequence: step)
  writer.commit(step)
}

// Returns what each worker had on the device.
fn crash() -> List<List<u8>> {
  var first = Writer.new(0, 2, name: "md"), second = Writer.new(1, 2, name: "md")
  for step in 0..3 { write_step(edit first, 0, step, "a") }
  for step in 0..2 { write_step(edit second, 1, step, "b") }
  [copy first.run().bytes, copy second.run().bytes]
}

fn main() {
  saved = crash().map(bytes => Run.from_bytes(bytes) else panic("a block is cut short"))
  recovered = File.recover(saved)
  Console.print("commit {recovered.commit}: {recovered.file.read(0, 99).utf8_lossy()}")

  next = recovered.commit + 1
  var writers = recovered.resume()
  for worker, edit writer in writers {
    for step in next..4 { write_step(edit writer, worker, step, ["C", "D"][worker]) }
  }

  var runs = List<Run>()
  for writer in take writers { runs.push(writer.close()) }
  Console.print(File.open(runs).read(0, 99).utf8_lossy())
}
```

```text
commit 1: abab
ababCDCD
```

Recovering finds the highest commit that every worker has made. The recovered file has just the writes that each worker made before that commit, whatever their sequence numbers. To go further back, give a **ceiling**, which is the highest commit that you'll take.

Resuming begins a new **attempt** from the recovered commit. It abandons every later write and commit for good, and that's on the device when it returns. Their numbers may be used again, so a commit only counts as **shared** if every worker made it in the same attempt, and none has abandoned it. Earlier commits can still be recovered, with a ceiling. A resumed run is unfinished until it's closed again, and opening then gives every write that wasn't abandoned, committed or not.

- To read a file while it's being written, recover copies of its runs.
- To extend a finished file, recover and resume it. **Commit before you close,** or resuming will abandon the last writes.
- If a run has lost blocks from before one of its commits, recovering says that it's damaged. Put back a good copy of it, and nothing is lost. If you have none, give a ceiling that's no higher than its last commit before the loss. Once you've resumed from there, it needs no ceiling.

### Branching a job
To go on from one commit in two ways, copy the runs, and resume each copy under a name of its own.

```stet
import lab/manywriters { File, Run, Writer }

fn finish(take writers: List<Writer>, step: Int, text: Str) -> List<Run> {
  var runs = List<Run>()
  for worker, given in take writers {
    var writer = given
    writer.write(2 * step + worker, text, sequence: step)
    writer.commit(step)
    runs.push(writer.close())
  }

  runs
}

fn main() {
  base = finish(List.filled_by(2, worker => Writer.new(worker, 2, name: "md")), 0, "e")

  // Each call gets its own copy of the runs.
  hot = finish(File.recover(base).resume("md at 350 K"), 1, "H")
  cold = finish(File.recover(base).resume("md at 250 K"), 1, "C")

  file = File.open(hot)
  Console.print("{file.name}: {file.read(0, 99).utf8_lossy()}")

  _ = File.open([hot[0], cold[1]]) catch error { Console.print("{error}") }
}
```

```text
md at 350 K: eeHH
run 1 and an earlier run disagree on the file's name
```

The new name can be any text, even the empty one, and it's on the device when `resume` returns. **Give each copy its own name at its first resume, and never reuse a name,** since only names tell the copies apart.

## The calls
| Call | What it does |
|-|-|
| `Writer.new(worker, workers, block_size = 4096, name = "")` | Starts the run of one worker. Workers are numbered from 0. The name is the file's, and is any text. |
| `writer.write(offset, bytes, sequence)` | Appends a piece. It fails if the offset or the sequence number is negative, or the piece would end past 2^56. |
| `writer.commit(number)` | Puts the writes so far on the device. It fails if the number is negative, or no higher than the last. |
| `writer.close()` | Appends the index, and returns the `Run`. It isn't a commit. |
| `writer.run()` | Returns the blocks that have reached the device so far. |
| `run.bytes`, `Run.from_bytes(bytes, block_size = 4096)` | Take a run off the device to save it, and put it back. |
| `File.open(runs)` | Takes the runs in any order. It fails if one is missing, repeated or unfinished, its index or its name is damaged, their names differ, or they were closed in different attempts. |
| `File.recover(runs)`, `File.recover(runs, ceiling)` | Takes the runs in any order, closed or not. Its result has the highest shared `commit` that's no higher than the ceiling, and the `file` as of then. It fails if a run has no commit, or they share none, or if they're damaged or don't make up one file. |
| `recovered.resume()`, `recovered.resume(name)` | Returns a writer for each worker, in order. The file keeps its name unless it's given a new one. |
| `file.read(offset, size)`, `file.read_into(offset, edit out)` | Read up to the end of the file, which is `file.size()`. |
| `file.name` | Is the name that its writers were last given. It's empty if they had none, or were from a version before names. |
| `file.index_size` | Has the `entries` and `bytes` of the indexes on the device, and the `extents` of the open file. The name doesn't count. |

## Keeping the index small
Any pattern of writes reads back right, but only a regular one has a small index. **Give a whole checkpoint one sequence number, or numbers that step evenly.** Numbers from a clock cost an entry for each piece.

| If the workers write | Each usually takes |
|-|-|
| A checkpoint whose atoms are dealt in turn | One entry, however many atoms there are |
| A 3D grid, in blocks | One entry |
| A **trajectory**, which is frame after frame of one shape | One entry for each part of a frame, however many frames there are |
| A **fill**, such as zeros over the whole file before the frames | One more entry |
| A **correction**, which rewrites some bytes afterward | One more entry for each correction, if it's written as one piece |
| A **scatter** of atoms that they own at uneven gaps | One entry for each 512 pieces |

So 512 workers can write a checkpoint of 44 million atoms, or about 1 GB, with an index of 7 KB that opens in a millisecond. These three cost more than you might expect:
- Series that a worker writes in turn, such as x, y and z, can take a few more entries than one each.
- Molecules of two or three atoms may not be a scatter if there are only two or three workers, or four for molecules of three. Four million atoms in threes, with random owners, take about 7,800 entries from 8 workers and 577,000 from 3.
- A checkpoint that alternates between two slots, with a commit after each save, adds entries with every save.

[LIMITS.md](LIMITS.md) has each bound with its conditions, the other patterns that cost more, and the times. It also lists what opening and recovering can't notice. Above all, **the checksums don't cover your data,** so damaged data reads back with no error.

## What's proved
The compiler proves that a closed run's index has just what its worker wrote, and that a read gives what the extents say. **The merging between those is proved only in parts, so it's only tested that each byte you read is from the winning write.**

Three more gaps apply to all the rules below.
- It's only tested that good runs do open and recover. The proofs say what's true when they do.
- The rules are about calls that return. Only decoding a run or a commit's record is proved not to panic.
- No proof limits time, memory or the size of an index.

**Writing**
- Writing is sequential. A run holds only whole blocks, a written block never changes, and each write's bytes go right after those of the last.
- A write is refused exactly when it's outside 0 to 2^56 or its sequence number is negative, and then it changes nothing.
- A closed run's index has each piece that was written exactly once, with its offset, length, sequence number and place in the run, and it has no others. That holds for every pattern, with or without commits.

**Opening**
- Decoding a run never panics, whatever its bytes, and an index that's accepted points only into that run's data.
- A closed run has its writer's name and attempt. Runs that differ in either never open as one file, and the file tells that name.
- The check for missing and repeated workers passes only if each worker has exactly one run.

**Parts of merging**
- When two writes are compared, the later sequence number wins, then the higher worker, and then that worker's later write.
- Among lone pieces of up to 4 KB, the best one is chosen for each byte. For longer pieces that's only tested.
- Where scatters line up, the best of their pieces is chosen for each place.
- Parting a fill from the later writes loses and repeats no piece of a stride, and puts only lower sequence numbers underneath.
- Putting an entry's pieces in file order loses and repeats none, if none overlaps its neighbors. Where the pieces of one stride do overlap, trimming them makes up no byte, and drops only bytes that lose.
- Resolving overlaps among strides always ends.

**Reading**
- Every read, however small or large, gives the bytes that the extents point to, and zeros where there are none. A fill shows only where the later writes have no byte. The one exception is a correction that's kept whole, as LIMITS.md describes, where reading is only tested.
- `read` stops at the file's size, and `read_into` leaves the part of its buffer that it didn't fill as it was. That `read_into` stops there too is only tested.

**Committing**
- A commit is refused exactly when its number is negative or no higher than the last, and then it changes nothing.
- When a commit returns, all the worker's data is on the device, and the search for the run's last record finds this commit's. That record has its number, attempt and name, points to the commit before, and has each piece since then exactly once.
- If you write a whole saved run as data, that search never mistakes its records for the worker's own.

**Recovering and resuming**

These rules start from the commits that were found in each run. Finding the right ones is only tested.
- The recovered commit is no higher than the ceiling, and every run has it, from one attempt and under one name. The step that chooses it takes the highest that qualifies.
- A record says where in its run it is, and losing any bytes from before a whole one leaves it earlier than that. If a run has such a record after the last that's in place, and not inside a saved run, it only recovers with a ceiling that's no higher than one of the commits that were found. Telling which records are whole, and which are inside saved runs, is only tested.
- The recovered file has the name from the latest attempt that any run has begun.
- The check of names passes exactly when no attempt has two. Which position it reports is only tested.
- Each resumed writer has its worker's number, and goes on from its old run's bytes, with the same block size. Its attempt is later than that of any run's last record.
- It has the new name, or else the file's, and has saved that in its run. The name has no effect on which pieces it begins with.

## What's checked at run time
A bug in any of these would panic, and not give a wrong file.
- When a writer gives up on a pattern, the pieces that it hands back are in order, wherever a stride is made of them.
- Each open checks that the extents are in order, and have no gaps where they say that they have none. It also checks the order of scatters, and of the parts of a period that corrections are sorted into.
- A commit's index has to decode, and add up to the data since the last one, before it's written.
- Any position in a list or sum that the compiler couldn't prove is checked where it's used.

## What's only tested
- **Each byte is from the winning write, and the file has the right size.** Generated writes of every pattern are compared with a plain flat buffer. That covers all the steps of merging that aren't listed as proved, such as finding where strides repeat, and weighing strides, scatters and lone pieces against each other.
- **A recovered file and its resumed writers have just the writes before the commit.** No crash loses a shared commit, and abandoned writes stay so. Generated jobs are cut at random blocks, resumed up to six times, and compared with a plain version.
- **No mix of runs has new writes from two copies that have names of their own.** That's tested on jobs that branch and crash at random. A resume under a new name is also compared with one that has none, and changes no byte, and adds no entry or extent.
- A ceiling takes a run back past lost blocks, and whole saved runs among the data aren't taken for a loss. That's tested on jobs that lose blocks at random and resume.
- An unfinished run is refused, even one that holds saved runs, apart from the cases in LIMITS.md. So is a header, an index or a name with any bit flipped.
- A made-up run with a right checksum is refused, or else opens without a panic and reads as its entries say.
- Runs that earlier versions saved, which are in tests/saved/, still read and recover the same. A writer still saves the same bytes as the first version that had names did, or as the first with commits if it commits and takes no new name.
- Regular files have small indexes, up to 61 million pieces from 512 workers. The bounds in LIMITS.md for fills, corrections, grids, matrices and commits are also tested on generated shapes.
- Opening is quick. The first four layouts in the table of hard ones in LIMITS.md have to open in under 2, 3, 4 and 30 s, and the corrections of 600 atoms in under 1 s, by the clock or in processor time, in an optimized build. 60 generated layouts are timed against irregular pieces, and are allowed twice what the rule gives, since the tests share a machine. All the other times are only measured.

## Finding your way in the source
Start with manywriters.stet, which has `Writer` and `File`, and recovery/recovering.stet, which has the rest of the calls. Each file begins by saying what it's for.

| Folder | What it does | Where to start |
|-|-|-|
| entries/ | Defines pieces, and the entries that stand for them. | entry.stet, then nest.stet |
| storage/ | Simulates the device, and lays out a run and a commit's record. | format.stet, then record.stet |
| writing/ | Collapses a worker's pieces into entries as they arrive. | indexer.stet |
| merging/ | Works out which piece wins each byte, when a file is opened. | merge.stet |
| reading/ | Holds an open file's extents, and reads by them. | strata.stet, then layout.stet |
| recovery/ | Finds a run's commits, and joins their indexes into one. | recovering.stet, then journal.stet |

A folder's proofs/ has the lemmas for its claims, and a .tests file tests the module beside it. tests/ has the tests of whole files, with their helpers and the plain version in tests/helpers/. test/ has scripts that run files of real size and this page's examples, and bench/ has the benchmarks.

`stet prove` proves the claims, and `stet test --scripts` runs all the tests. NOTES.md lists the rules that a change has to keep.
