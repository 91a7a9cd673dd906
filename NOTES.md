# Notes

## Open questions about the spec
None.

## Rules that must always hold
1. Each byte that I read is from the write with the latest sequence number that covered it.
2. A byte that nobody wrote reads as zero.
3. Collapsing pieces into a stride, or frames into a nest, never changes a piece's offset, length or precedence.
4. A worker only ever adds whole blocks to the end of its own run. No block is written twice.
5. A regular checkpoint's index stays tiny however many pieces it has, on the device and once it's open.
6. If a worker's run is missing or unfinished, or its index or its name is damaged, opening gives an error and not a wrong file. An unfinished run whose writes are whole saved runs, of any version, is refused wherever it's cut.
7. Adding more frames of the same shape doesn't keep growing the index, on the device or once it's open, or the time to open it.
8. A correction of one piece to a trajectory, written after the worker's frames, costs at most 20 extents for each worker, whatever its length, and however many frames or atoms there are.
9. Runs that an earlier version saved still open and read the same. Those from before commits have none, and the others recover the same and can be resumed under a new name.
10. How evenly a grid divides among its workers, and how many frames it has, never take its index past two entries and two extents for each plane of the workers' blocks in one grid.
11. A block-cyclic matrix has at most three entries and three extents for each of the workers' columns of blocks.
12. Keeping an index small never changes a byte that I read, or which write wins it.
13. However many frames of up to eight grids I write, with or without headers, and wherever the cuts fall, the index has at most two entries and two extents for each plane of the workers' blocks in one frame. This covers only frames that are each worker's first writes.
14. Runs with different names never open as one file.
15. Under a trajectory of one frame or more, a fill adds at most 20 entries and 20 extents for each worker, whatever its chunks' length and however many frames I write. README.md says what a fill is. This covers neither a fill that's exactly a frame before the first, nor a worker's only chunk that goes on with its first stride where each write has the next sequence number.
16. Wherever no later write covers the fill, I read the fill's own bytes.
17. Wherever each run is cut, a recovered file is exactly what I'd have had if every worker had closed at the commit that it tells. Saved runs among the data never pass for a commit, and damage to a commit's record gives that file or an error.
18. Once every worker has made a commit in one attempt, no crash loses it, even one that leaves a new name in only some of the runs.
19. However often I resume, an abandoned write never comes back, and no block is written twice.
20. Runs that were closed in different attempts never open as one file.
21. With a commit after every frame, rules 7, 10 and 13 still hold, closed or recovered, though recovering may take longer with more commits. Otherwise the index's bounds allow each commit or resume to cost what a correction among the frames does.
22. Twice as many commits of like writes take at most about twice the blocks and time, even if the pieces are irregular.
23. Recovering neither reads nor moves the data that it keeps.
24. If each copy has a name of its own from its first resume on, and I never reuse a name, no mix of runs gives me a file with new writes from two copies.
25. A new name changes no byte of the file.
26. Resumed runs have their new name at once, with any ceiling, until a later resume gives them another. Resuming with no name, or with the file's own, saves the bytes that it did before there were new names.
27. If a run has lost blocks from before a commit whose record is still whole, I'm never taken back to an earlier commit without an error, unless my ceiling asks for that.
28. An error never says that two runs differ when they agree.
29. No layout takes more than about five times as long to open as the same number of irregular pieces would, or a second if that's more.

## Other rules
- The regular patterns are strides, strides of strides, up to 16 strides written in turn, grids in blocks, frames of grids, block-cyclic matrices and trajectories. Uneven sequence numbers aren't regular.
- `index_size` counts a scatter as one entry, and each scattered piece that shows in the open file as one extent.
- Opening limits its work by counting steps and not time, so a file always has the same extents. Trajectories of a few frames whose parts overlap can reach that limit with thousands of workers, and then take more extents.
- A file ends at its last written byte. An empty write doesn't extend it, though it's still refused if it's out of range.
- `read_into` leaves the part of its buffer that's past the end of the file as it was.
- A run has no fixed capacity, and the workers of one file may use different block sizes.
- A run that has no commit can't be read until its worker closes it, and can't be resumed.
- Recovering doesn't use a run's closing index, so damage there doesn't stop it. A damaged record of a commit that isn't abandoned does stop it, even above the ceiling.
- A resume's record shows lost blocks as a commit's does, and so does a record of which only the last 32 bytes are whole. A run that lost blocks from before its first commit is damaged with any ceiling.
- A resumed writer has the block size that its run was put back with.
- If a crash leaves a new name in only some runs, they recover under that name, since one run is enough for a resume to count. So a recovered file has the name of the latest attempt that any of its runs has begun.
- Recovering refuses runs that show two names for one attempt, which no crash can cause. The position is that of the first run that disagrees with one before it.
- A name takes room in every record, so its length moves the data after it. That can change the index's bytes a little, and its entries where resumes came so evenly that the frames were evenly spaced across them.
- A run that has anything but zeros between its index and its trailer is refused as damaged, as when one run is saved on the end of another.
- A made-up run whose scatters aren't in the order of their data is refused as damaged. Its other pieces may share data, and then a tie between two of those may go to either.
