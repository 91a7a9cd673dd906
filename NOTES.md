# Notes

## Open questions about the spec
- **Who hands out sequence numbers?** Here the caller does, with each write, so that workers share nothing while they write.
- **Who wins if two overlapping writes have the same number?** Here the higher worker does, and within one worker the later write.
- **Is a checkpoint regular if its sequence numbers aren't?** Here it isn't. A worker can't see what the others overlap, so the only way for it to keep precedence exact is to keep each number. One number for a whole checkpoint, or numbers that step evenly, collapse. Those from a clock, or from a counter that the workers race for, cost an entry for each piece.
- **Which patterns of offsets are regular?** Here they're strides, strides of strides, and up to 16 strides written in turn. README.md has the table. Deeper patterns are stored exactly, but their index grows with their outer loop.

## Rules that must always hold
1. Each byte that I read is from the write with the latest sequence number that covered it.
2. A byte that nobody wrote reads as zero.
3. Collapsing pieces into a stride never changes a piece's offset, length or precedence.
4. A worker only ever adds whole blocks to the end of its own run. No block is written twice.
5. A regular checkpoint's index stays tiny however many pieces it has, on the device and once it's open.
6. If a worker's run is missing or unfinished, or its index is damaged, I get an error and not a wrong file.

## Other rules
- A file ends at its last written byte. An empty write doesn't extend it, though it's still refused if it's out of range.
- `read_into` leaves the part of its buffer that's past the end of the file as it was.
- A run has no fixed capacity, and the workers of one file may use different block sizes.
- Nothing can be read from a run until its worker closes it, and a closed run can't be reopened for more writes.
