# manywriters
A file layer for checkpoints in which hundreds of workers write small, interleaved pieces of one file. Each worker appends its pieces to its own run of simulated blocks, and notes where they belong in an index that collapses strides. Opening the file merges those indexes and resolves overlaps.

Add it to a program with `stet add PATH_TO_THIS_FOLDER lab/manywriters`. Then:

```stet
import lab/manywriters { File, Writer }

fn main() {
  var even = Writer.new(worker: 0, workers: 2), odd = Writer.new(worker: 1, workers: 2)
  for row in 0..1000 {
    even.write(4 * row, "aa", sequence: 1)
    odd.write(4 * row + 2, "bb", sequence: 1)
  }

  even.write(3, "XX", sequence: 2)

  file = File.open([even.close(), odd.close()])
  Console.print(file.read(0, 8).utf8_lossy())  // aabXXabb
  Console.print("{file.index_size.entries} entries")  // 3 entries
}
```

Writers share nothing, so each can run on its own core, as in demo/main.stet. Build that with `stet build demo/main.stet -o tmp/demo`.

| Call | What it does |
|-|-|
| `Writer.new(worker, workers, block_size = 4096)` | Starts the run of one worker. They're numbered from 0. |
| `writer.write(offset, bytes, sequence)` | Appends a piece. Fails if the offset or the sequence number is negative, or the piece would end past 2^56. |
| `writer.close()` | Appends the index, and returns the `Run`. Every worker has to close, even if it wrote nothing. |
| `run.bytes`, `Run.from_bytes(bytes, block_size = 4096)` | The device is in memory. These take a run off it to save, and put it back. |
| `File.open(runs)` | Takes the runs in any order. Fails if one is missing, repeated or unfinished, or its index is damaged. |
| `file.read(offset, size)`, `file.read_into(offset, edit out)` | Read up to the end of the file, which is `file.size()`. |
| `file.index_size` | The entries and bytes of the indexes on the device, and the extents of the merged one. |

Where writes overlap, the later sequence number wins, byte by byte. A tie goes to the higher worker, and then to that worker's later write. Gaps read as zeros.

## What collapses
**Give a whole checkpoint one sequence number, or numbers that step evenly.** An entry has to reproduce precedence exactly, so numbers from a clock or a raced-for counter cost an entry for each piece. So does any other irregular piece, and the file is still right.

| A worker writes | Its entries |
|-|-|
| Three or more pieces of one length, evenly spaced, forward or backward | 1 |
| Up to 16 such series in turn, such as x, y and z | At most 1 for each |
| Three or more evenly spaced rows of such pieces, as in its block of a 3D grid | 1 |
| A pattern that's nested deeper, such as that block one number at a time | Some for each repeat of the outer loop |

The merged index stays compressed too: where strides repeat, only one period is resolved and kept. Each stray write in the middle of a checkpoint costs about three extents, of 40 bytes, for each worker. Strides that overlap with no common period cost an extent for each piece.

## Speed
bench/main.stet has 512 workers write 1 GiB, on four cores, and reads it back on one. Build it with `stet build bench/main.stet -o tmp/bench`, and run `tmp/bench 1024`.

| Checkpoint | Pieces | Index | Write | Open | Read all |
|-|-:|-:|-:|-:|-:|
| 64-byte pieces | 17 million | 8 KB | 0.3 s | 0.8 ms | 0.3 s |
| 8-byte pieces | 134 million | 7 KB | 0.4 s | 0.7 ms | 0.6 s |
| 64-byte pieces, and 1,024 stray writes | 17 million | 19 KB | 0.1 s | 170 ms | 0.3 s |
| 256-byte pieces, with irregular sequence numbers | 4 million | 46 MB | 0.1 s | 900 ms | 0.3 s |

## What's proved
- Writing is sequential. A run holds only whole blocks, a written block never changes, and each write's bytes go right after those of the last.
- A write is refused exactly when it's out of range, and then it changes nothing.
- An entry takes a piece, or a row of them, only if it reproduces the offsets, lengths and sequence numbers exactly, and that leaves its earlier pieces as they were.
- When two writes are compared, the later sequence number wins, and ties are broken consistently.
- Decoding a run never panics, whatever its bytes, and an index that's accepted points only into that run's data.

## What's only tested
- That the file reads back right. Getting every piece into the index, storing it, merging, resolving overlaps and reading zeros in gaps are compared with a plain flat buffer, on generated writes. That code's indexes and sums are checked at run time.
- That regular checkpoints have small indexes, up to 16 million pieces from 512 workers.
- That a missing, repeated or unfinished run is refused, and so is an index with any bit flipped.

The checksum covers the index and not the data, so that opening needn't read the data. Runs don't name their file, so keep those of different files apart. The layout of a run is at the top of format.stet.
