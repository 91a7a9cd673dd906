# manywriters
A file layer for checkpoints in which hundreds of workers write small, interleaved pieces of one file. Each worker appends its pieces to its own run of simulated blocks, and notes where they belong in an index that collapses strides. Opening the file merges those indexes and resolves overlaps.

Add it to a program with `stet add PATH_TO_THIS_FOLDER lab/manywriters`. Then:

```stet
import lab/manywriters { File, Writer }

fn main() {
  var even = Writer.new(worker: 0, workers: 2), odd = Writer.new(worker: 1, workers: 2)
  for row in 0..1000 {
    even.write(4 * row, "aa", sequence: 1)
    odd.write(4 * row + 2, "bb", sequence: 1)
  }

  even.write(3, "XX", sequence: 2)

  file = File.open([even.close(), odd.close()])
  Console.print(file.read(0, 8).utf8_lossy())  // aabXXabb
  Console.print("{file.index_size.entries} entries")  // 3 entries
}
```

Writers share nothing, so each can run on its own core, as in demo/main.stet. Build that with `stet build demo/main.stet -o tmp/demo`.

| Call | What it does |
|-|-|
| `Writer.new(worker, workers, block_size = 4096)` | Starts the run of one worker. They're numbered from 0. |
| `writer.write(offset, bytes, sequence)` | Appends a piece. Fails if the offset or the sequence number is negative, or the piece would end past 2^56. |
| `writer.close()` | Appends the index, and returns the `Run`. Every worker has to close, even if it wrote nothing. |
| `run.bytes`, `Run.from_bytes(bytes, block_size = 4096)` | The device is in memory. These take a run off it to save, and put it back. |
| `File.open(runs)` | Takes the runs in any order. Fails if one is missing, repeated or unfinished, or its index is damaged. |
| `file.read(offset, size)`, `file.read_into(offset, edit out)` | Read up to the end of the file, which is `file.size()`. |
| `file.index_size` | The entries and bytes of the indexes on the device, and the extents of the merged one. |

Where writes overlap, the later sequence number wins, byte by byte. A tie goes to the higher worker, and then to that worker's later write. Gaps read as zeros.

## What collapses
**Give a whole checkpoint one sequence number, or numbers that step evenly.** An entry has to reproduce precedence exactly, so numbers from a clock or a raced-for counter cost an entry for each piece. So does any other irregular piece, and the file is still right.

| A worker writes | Its entries |
|-|-|
| Three or more pieces of one length, evenly spaced, forward or backward | 1 |
| Up to 16 such series in turn, such as x, y and z | At most 1 for each |
| Three or more evenly spaced rows of such pieces, as in its block of a 3D grid | 1 |
| A trajectory | Usually 1 for each part |

In a **trajectory,** each worker writes the same parts, up to eight, in the same order in every frame. A part is one piece, such as a header, or three or more evenly spaced pieces of one length. The frames are evenly spaced, and their sequence numbers are the same or step evenly. A part that happens to line up with its neighbor can cost another entry or two, and so can a few short series in turn among other writes.

The merged index stays compressed too. Where strides repeat, only one period is resolved and kept, and the same goes for the atoms inside that frame. So a checkpoint has about one extent for each worker, and a trajectory has one for each worker and part. Parts that overlap or cut across each other cost more, but that doesn't keep growing with the frames either. An extent takes 40 bytes, or 48 inside a frame.

| A correction | Its extents |
|-|-|
| One piece, written after the worker's frames | Usually 1 in all, or about 1 for each piece under it if it wins only some bytes |
| One of three or more that a worker spaces evenly, or one that's longer than both 4 KB and a frame | Up to about two frames' worth |
| One that's written among the worker's frames, which moves the rest of its data | Two frames' worth, or up to five near the file's ends |

A frame's worth is an extent for each worker and part. So with a header and an array, or two arrays, each of those is under 20 for each worker. With many short arrays and few workers, a broken frame may be kept piece by piece. A frame that's different, such as one with no header, costs the same as a correction among the frames.

**These still don't collapse,** though they read back right:
- Uneven sequence numbers, or frames that are unevenly spaced or change their shape, cost entries for each piece or frame.
- A frame of more than 16 parts may cost entries for each frame. Between 9 and 16 usually collapse.
- A pattern that's nested three deep, such as a block of a 3D grid in every frame, costs an entry for each row of one frame if there are at most 16, and otherwise some for each frame.
- Strides that overlap with no common period cost an extent for each piece.

## Speed
bench/main.stet has 512 workers write 1 GiB, on four cores, and reads it back on one. Build it with `stet build bench/main.stet -o tmp/bench`, and run `tmp/bench 1024`.

| Checkpoint | Pieces | Index | Write | Open | Read all |
|-|-:|-:|-:|-:|-:|
| 64-byte pieces | 17 million | 8 KB | 0.1 s | 0.7 ms | 0.1 s |
| 8-byte pieces | 134 million | 7 KB | 0.3 s | 0.7 ms | 0.4 s |
| 64-byte pieces, and 1,024 stray writes | 17 million | 19 KB | 0.1 s | 70 ms | 0.1 s |
| 256-byte pieces, with irregular sequence numbers | 4 million | 46 MB | 0.1 s | 860 ms | 0.3 s |
| A trajectory of 874 frames, each with a header | 45 million | 10 KB | 0.2 s | 0.7 ms | 0.2 s |

## What's proved
- Writing is sequential. A run holds only whole blocks, a written block never changes, and each write's bytes go right after those of the last.
- A write is refused exactly when it's out of range, and then it changes nothing.
- An entry takes a piece, or a row of them, only if it reproduces the offsets, lengths and sequence numbers exactly, and that leaves its earlier pieces as they were.
- When two writes are compared, the later sequence number wins, and ties are broken consistently.
- Decoding a run never panics, whatever its bytes, and an index that's accepted points only into that run's data.

## What's only tested
- That the file reads back right. Getting every piece into the index, storing it, merging, resolving overlaps and reading zeros in gaps are compared with a plain flat buffer, on generated writes. That code's indexes and sums are checked at run time.
- That regular checkpoints and trajectories have small indexes, up to 61 million pieces from 512 workers, and what corrections cost. The time to open is only measured.
- That runs which the first version saved still read the same.
- That a missing, repeated or unfinished run is refused, and so is an index with any bit flipped.

The checksum covers the index and not the data, so that opening needn't read the data. Runs don't name their file, so keep those of different files apart. The layout of a run is at the top of format.stet.
