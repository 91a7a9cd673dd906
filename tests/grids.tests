// Each test checks the bytes of some blocks against the plain version, and then the size of their
// index.

import random

import ./blocks { Grids, Matrix }
import ./model { Write, expect_same_as_plain }

const max_pieces = 20_000

fn expect_small_grids(grids: Grids) {
  index = expect_same_as_plain(grids.writes(), grids.workers()).index_size
  expect index.entries <= 2 * grids.planes() and index.extents <= 2 * grids.planes()
}

fn expect_small_matrix(matrix: Matrix) {
  index = expect_same_as_plain(matrix.writes(), matrix.workers()).index_size
  expect index.entries <= 3 * matrix.block_columns() and index.extents <= 3 * matrix.block_columns()
}

test "any grids in blocks have at most two entries and two extents for each plane" (seed: u64) {
  var rng = random.new(seed)
  expect_small_grids(blocks.any_grids(edit rng, max_pieces))
}

test "any block-cyclic matrix has at most three of each for a column of blocks" (seed: u64) {
  var rng = random.new(seed)
  expect_small_matrix(blocks.any_matrix(edit rng, max_pieces))
}

test "six frames of side 33 stay small, with or without a correction that wins half its bytes" {
  halves = [0, 16, 33]
  writes = Grids.of(halves, halves, halves, 6).writes().map(write => {
    Write { ..write, bytes: List.filled(write.bytes.size, u8('a') + u8(write.worker)) }
  })

  expect expect_same_as_plain(writes, 8).index_size.extents <= 264

  correction = Write { worker: 0, offset: 71_888, bytes: copy "XXXX".bytes, sequence: 2 }
  file = expect_same_as_plain(writes + [correction], 8)
  expect file.read(71_886, 8) == "aaXXbbbb".bytes
  expect file.size() == 215_622 and file.read(215_602, 20) == "ggg{"h".repeat(17)}".bytes
  expect file.index_size.extents <= 424
}
