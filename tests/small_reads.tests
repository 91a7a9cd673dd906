// Small reads take a short cut, so these try one from every offset.

import random

import ./helpers/model { Write, expect_small_reads_same_as_plain, grids }
import ./helpers/drawn_trajectories

// The workers take turns with atoms of one size, after a header in each frame.
fn frames(count: Int, header: Int, atoms: Int, size: Int) -> List<Write> {
  var rng = random.new(size), writes = List<Write>()
  for frame in 0..count {
    start = frame * (header + atoms * size)
    writes.push(Write { worker: 0, offset: start, bytes: rng.bytes(header), sequence: frame })
    for atom in 0..atoms {
      offset = start + header + atom * size
      writes.push(Write { worker: atom % 3, offset, bytes: rng.bytes(size), sequence: frame })
    }
  }

  writes
}

test "small reads of a checkpoint or a trajectory are as the plain version says" {
  writes = frames(each(1, 5), header: each(0, 5), atoms: each(12, 13), size: each(1, 8, 24, 35))
  expect_small_reads_same_as_plain(writes, 3)
}

test "small reads of grids are as the plain version says" {
  starts: List<Int> = each([0], [0, 1, 2], [0, 2])
  expect_small_reads_same_as_plain(grids(starts, each(3, 6)), 8)
}

test "a small read sees a stray write, however little of it the read touches" {
  offset = each(0, 127, 128, 511, 512, 1030, 2047, 2390)
  stray = Write { worker: 1, offset, bytes: List.filled(each(1, 30), u8(7)), sequence: each(0, 9) }
  expect_small_reads_same_as_plain(frames(1, 0, 100, 24) + [stray], 3)
}

test "small reads of any trajectory are as the plain version says" (seed: u64) {
  var rng = random.new(seed)
  drawn = drawn_trajectories.orderly(edit rng)
  expect_small_reads_same_as_plain(drawn.writes(rng.between(1, 6)), drawn.workers.size)
}
