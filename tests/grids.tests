// Each test checks the bytes of some blocks against the plain version, and then the size of their
// index.

import random

import ./helpers/drawn_grids { Dealt, Grids, Matrix }
import ./helpers/model { Write, expect_same_as_plain, expect_small_reads_same_as_plain }

const max_pieces = 20_000

fn expect_small_grids(grids: Grids) {
  index = expect_same_as_plain(grids.writes(), grids.workers()).index_size
  expect index.entries <= 2 * grids.planes() and index.extents <= 2 * grids.planes()
}

fn expect_small_matrix(matrix: Matrix) {
  index = expect_same_as_plain(matrix.writes(), matrix.workers()).index_size
  expect index.entries <= 3 * matrix.block_columns() and index.extents <= 3 * matrix.block_columns()
}

test "any grids in blocks have at most two entries and two extents for each plane" (seed: u64) {
  var rng = random.new(seed)
  expect_small_grids(drawn_grids.any_grids(edit rng, max_pieces))
}

test "any block-cyclic matrix has at most three of each for a column of blocks" (seed: u64) {
  var rng = random.new(seed)
  expect_small_matrix(drawn_grids.any_matrix(edit rng, max_pieces))
}

test "six frames of side 33 stay small, with or without a correction that wins half its bytes" {
  halves = [0, 16, 33]
  writes = Grids.of(halves, halves, halves, 6).writes().map(write => {
    Write { ..write, bytes: List.filled(write.bytes.size, u8('a') + u8(write.worker)) }
  })

  expect expect_same_as_plain(writes, 8).index_size.extents <= 264

  correction = Write { worker: 0, offset: 71_888, bytes: copy "XXXX".bytes, sequence: 2 }
  file = expect_same_as_plain(writes + [correction], 8)
  expect file.read(71_886, 8) == "aaXXbbbb".bytes
  expect file.size() == 215_622 and file.read(215_602, 20) == "ggg{"h".repeat(17)}".bytes
  expect file.index_size.extents <= 424
}

test "blocks of three planes stay small, however many grids are written in turn" {
  rows = each(3, 20, 100)
  grids = Grids.of([0, 3, 6], [0, rows, 2 * rows], [0, 3, 6], each(2, 7, 16))
  expect_small_grids(Grids { ..grids, is_in_turn: true })
}

test "a matrix with few columns of blocks stays small, though its blocks are wider" {
  block = each(8, 15, 16)
  dealt = Dealt { cells: 8 * block + each(-1, 0, 1), block, workers: 2 }
  expect_small_matrix(Matrix { down: dealt, across: dealt })
}

test "many thin blocks stay small, though each has only a few pieces in a plane" {
  thin = List.filled_by(201, at => 3 * at)
  expect_small_grids(Grids.of([0, 3, 6], thin, [0, 3], each(1, 4)))
  expect_small_grids(Grids.of([0, 3, 6], [0, 3], thin, 1))
}

// Every gap is a whole number of pieces, and most differ from the last.
test "blocks of three rows aren't taken for scatters" {
  grids = Grids.of([0, 3], [0, 3, 6], [0, each(23, 25, 33)], 133)
  expect_small_grids(Grids { ..grids, spacing: grids.spacing + 3, sequence_step: 0 })
}

// Some blocks have fewer rows than planes or frames, some fewer planes, and some fewer frames.
fn mixed_grids() -> Grids { Grids.of([0, 3, 7], [0, 17, 36], [0, 17, 36], 18) }

test "blocks that are stored along different sides open with an extent each" {
  grids = Grids { ..mixed_grids(), sequence_step: each(0, 1) }
  expect expect_same_as_plain(grids.writes(), 8).index_size.extents == 8
}

test "small reads of such blocks are as the plain version says" {
  expect_small_reads_same_as_plain(Grids.of([0, 2], [0, 3, 7], [0, 4, 7], 17).writes(), 4)
}

// Their sequence numbers step at different rates, so the winners change places between frames.
test "grids that overlap and cross each other read back as the plain version says" (seed: u64) {
  var rng = random.new(seed), writes = List<Write>()
  drawn = drawn_grids.any_grids(edit rng, max_pieces / 4)
  for _ in 0..rng.between(1, 3) {
    spacing = if rng.chance(0.7) { drawn.spacing } else { rng.below(drawn.spacing.abs() + 2) }
    crossing = Grids { ..drawn, spacing, sequence_step: rng.between(-1, 2) }
    (offset, sequence) = (rng.below(3), rng.below(drawn.count))
    for each in crossing.writes() {
      writes.push(Write {
        ..each,
        offset: each.offset + offset,
        sequence: each.sequence + sequence,
      })
    }
  }

  _ = expect_same_as_plain(writes, drawn.workers(), seed)
}

// Their sequence numbers are among the grids', so each may win all its bytes, some or none.
test "stray writes over grids read back as the plain version says" (seed: u64) {
  var rng = random.new(seed)
  drawn = drawn_grids.any_grids(edit rng, max_pieces / 2)
  var writes = drawn.writes()
  for _ in 0..rng.between(1, 400) {
    under = writes[rng.below(writes.size)]
    writes.push(Write {
      worker: rng.below(drawn.workers()),
      offset: under.offset + rng.below(3),
      bytes: rng.bytes(rng.between(1, if rng.chance(0.002) { 5000 } else { 12 })),
      sequence: max(under.sequence + rng.between(-1, 1), 0),
    })
  }

  _ = expect_same_as_plain(writes, drawn.workers(), seed)
}

// Adds a piece where a worker's next row would be, and like the others, so that it goes on with the
// last stride. Returns how many extents that costs.
fn cost_of_another_row(grids: Grids, worker: Size) -> Int {
  writes = grids.writes()
  last = writes.last_where(write => write.worker == worker) else panic("each worker has a block")
  correction = Write { ..last, offset: last.offset + grids.xs[grids.xs.size - 1] }
  expect_same_as_plain(writes + [correction], grids.workers()).index_size.extents
    - expect_same_as_plain(writes, grids.workers()).index_size.extents
}

test "a correction that goes on with a worker's last stride costs at most 20 for each worker" {
  grids = Grids.of([0, 3, 6], [0, 20, 40], List.filled_by(21, at => 4 * at), 5)
  expect cost_of_another_row(grids, 0) <= 20 * grids.workers()
}

// Blocks of up to eight planes make a trajectory, which may have many workers.
test "any such correction to frames of thin blocks costs at most 20 for each worker" (seed: u64) {
  var rng = random.new(seed)
  (rows, planes) = (rng.between(3, 30), rng.between(3, 7))
  var zs: List<Int> = [0]
  for at in 0..rng.between(1, 12) { zs.push(zs[at] + planes + rng.below(2)) }
  rising = Grids.of([0, 3, 6], [0, rows, 2 * rows + rng.below(2)], zs, rng.between(1, 10))
  spacing = if rng.chance(0.5) { rising.spacing } else { -rising.spacing }
  grids = Grids { ..rising, spacing, sequence_step: rng.between(-1, 1) }
  expect cost_of_another_row(grids, rng.below(grids.workers())) <= 20 * grids.workers()
}
