# Notes

## Open questions about the spec
None.

## Rules that must always hold
LIMITS.md defines the regular patterns, and gives each bound with its conditions.

**Bytes**

1. Each byte that I read is from the write with the latest sequence number that covered it, even if that's a fill, and it's zero if nobody wrote it. Neither keeping the index small nor giving the file a new name ever changes a byte.
2. Collapsing pieces into an entry never changes a piece's offset, length or precedence.
3. A worker only ever adds whole blocks to the end of its own run. No block is written twice, however often I resume.
4. Runs that an earlier version saved still open and read the same. Those with commits recover the same, and can be resumed under a new name.

**Errors**

5. If a worker's run is missing or unfinished, or its index or its name is damaged, opening gives an error and not a wrong file. An unfinished run whose writes are whole saved runs, of any version, is refused wherever it's cut.
6. Runs with different names, or that were closed in different attempts, never open as one file. If each copy has a name of its own from its first resume on, and I never reuse a name, no mix of runs gives me a file with new writes from two copies.
7. An error never says that two runs differ when they agree.

**Crashes**

8. Wherever each run is cut, a recovered file is exactly what I'd have had if every worker had closed at the commit that it tells, and an abandoned write never comes back. Saved runs among the data never pass for a commit, and damage to a commit's record gives that file or an error.
9. Once every worker has made a commit in one attempt, no crash loses it, even one that leaves a new name in only some of the runs. If a run has lost blocks from before a commit whose record is still whole, I'm never taken back to an earlier commit without an error, unless my ceiling asks for that.
10. Resumed runs have their new name at once, with any ceiling, until a later resume gives them another.

**Costs**

11. A regular checkpoint's index stays tiny, on the device and once it's open. More pieces, or more frames of the same shape, don't keep growing it or the time to open it.
    - Grids in blocks have at most two entries and two extents for each plane of the workers' blocks in one grid, wherever the cuts fall. So do frames of up to eight grids, with or without headers, for each plane in one frame, if they're each worker's first writes.
    - A block-cyclic matrix has at most three entries and three extents for each of the workers' columns of blocks.
    - The rules for frames and grids still hold with a commit after every frame, closed or recovered, though recovering may take longer with more commits. Any other commit, and each resume, may cost what a correction among the frames does.
12. However many frames or atoms a trajectory has, a correction of one piece after the worker's frames adds at most 20 extents for each worker, and a fill adds at most 20 entries and 20 extents for each worker. That holds for any length of correction or chunk. It covers neither a fill that's exactly a frame before the first, nor a worker's only chunk that goes on with its first stride where each write has the next sequence number.
13. Twice as many commits of like writes take at most about twice the blocks and time, even if the pieces are irregular. Recovering neither reads nor moves the data that it keeps.
14. No layout takes more than about five times as long to open as the same number of irregular pieces would, or a second if that's more.

## Other rules
- A file ends at its last written byte. An empty write doesn't extend it, though it's still refused if its offset or its sequence number is out of range.
- A write whose offset and sequence number are both out of range gets the error for its offset.
- A run has no fixed capacity, and the workers of one file may use different block sizes.
- Opening limits its work by counting steps and not time, so a file always has the same extents. Trajectories of a few frames whose parts overlap can reach that limit with thousands of workers, and then take more extents.
- Recovering doesn't use a run's closing index, so damage there doesn't stop it. A damaged record of a commit that isn't abandoned does stop it, even above the ceiling.
- A resume's record shows lost blocks as a commit's does, and so does a record of which only the last 32 bytes are whole. A run that lost blocks from before its first commit is damaged with any ceiling.
- Resuming under the file's own name saves the same bytes as resuming with no name.
- A run that has anything but zeros between its index and its trailer is refused as damaged, as when one run is saved on the end of another.
- A made-up run whose scatters aren't in the order of their data is refused as damaged. Its other pieces may share data, and then a tie between two of those may go to either.
