# Notes

## Open questions about the spec
- **Should rule 15 cover a fill that can't be told from the frames?** Here it doesn't in two cases, which read back right and don't keep growing with the frames. A fill that's exactly a frame before the first costs what that frame would, which can pass 20 extents if the frames overlap each other in part. And where each write has the next sequence number, which I don't count as a trajectory, a worker's only chunk can go on with its first stride. That has cost up to 29 extents for each worker.

## Rules that must always hold
1. Each byte that I read is from the write with the latest sequence number that covered it.
2. A byte that nobody wrote reads as zero.
3. Collapsing pieces into a stride, or frames into a nest, never changes a piece's offset, length or precedence.
4. A worker only ever adds whole blocks to the end of its own run. No block is written twice.
5. A regular checkpoint's index stays tiny however many pieces it has, on the device and once it's open.
6. If a worker's run is missing or unfinished, or its index or its name is damaged, I get an error and not a wrong file. An unfinished run whose writes are whole saved runs, of any version, is refused wherever it's cut.
7. Adding more frames of the same shape doesn't keep growing the index, on the device or once it's open, or the time to open it.
8. A correction of one piece to a trajectory, written after the worker's frames, costs at most 20 extents for each worker, whatever its length, and however many frames or atoms there are.
9. Runs that an earlier version saved still open, and read the same.
10. How evenly a grid divides among its workers, and how many frames it has, never take its index past two entries and two extents for each plane of the workers' blocks in one grid.
11. A block-cyclic matrix has at most three entries and three extents for each of the workers' columns of blocks.
12. Keeping an index small never changes a byte that I read, or which write wins it.
13. However many frames of up to eight grids I write, with or without headers, and wherever the cuts fall, the index has at most two entries and two extents for each plane of the workers' blocks in one frame. This covers only frames that are each worker's first writes.
14. Runs with different names never open as one file.
15. Under a trajectory of one frame or more, a fill adds at most 20 entries and 20 extents for each worker, whatever its chunks' length and however many frames I write. README.md says what a fill is.
16. Wherever no later write covers the fill, I read the fill's own bytes.

## Other rules
- The regular patterns are strides, strides of strides, up to 16 strides written in turn, grids in blocks, frames of grids, block-cyclic matrices and trajectories. Uneven sequence numbers aren't regular.
- `index_size` counts a scatter as one entry, and each scattered piece that shows in the open file as one extent.
- A file ends at its last written byte. An empty write doesn't extend it, though it's still refused if it's out of range.
- `read_into` leaves the part of its buffer that's past the end of the file as it was.
- A run has no fixed capacity, and the workers of one file may use different block sizes.
- Nothing can be read from a run until its worker closes it, and a closed run can't be reopened for more writes.
- A run that has anything but zeros between its index and its trailer is refused as damaged, as when one run is saved on the end of another.
- A made-up run whose scatters aren't in the order of their data is refused as damaged. Its other pieces may share data, and then a tie between two of those may go to either.
