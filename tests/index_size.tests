// Each test checks a checkpoint's bytes against the plain version, and then the size of its index.

import manywriters { IndexSize }
import random

import ./helpers/model { Write, expect_same_as_plain, grids }

const workers = 8
const piece_size = 4

// The workers take turns, and each piece may run on into the next by a halo.
fn checkpoint(rows: Int, sequence: fn(Int) -> Int, halo: Int = 0) -> List<Write> {
  var rng = random.new(rows)
  List.filled_by(rows * workers, at => Write {
    worker: at % workers,
    offset: at * piece_size,
    bytes: rng.bytes(piece_size + halo),
    sequence: sequence(at),
  })
}

// What it takes to resolve the start, the middle and the end of one regular stretch.
const extents_for_a_stretch = 200

test "a regular checkpoint is an entry for each worker, however many pieces it has" {
  sequence_step = each(0, 1)
  writes = checkpoint(each(100, 3000), at => at * sequence_step, halo: each(0, 1))
  index = expect_same_as_plain(
    if each(true, false) { writes } else { writes.reversed() },
    workers,
  ).index_size

  // Of an entry's nine numbers, the count takes up to 2 bytes, and the first offset and
  // sequence 3.
  expect index.entries == workers and index.bytes <= 14 * workers
  expect index.extents <= extents_for_a_stretch
}

test "a checkpoint that overwrites another stays small" {
  writes = checkpoint(2000, _ => 2) + checkpoint(1000, _ => 3) + checkpoint(2000, _ => 1)
  index = expect_same_as_plain(writes, workers).index_size
  expect index.entries == 3 * workers and index.extents <= 2 * extents_for_a_stretch
}

test "a large write under or over a checkpoint stays small" {
  large = Write { worker: 0, offset: 0, bytes: random.new(1).bytes(64_000), sequence: each(0, 2) }
  writes = checkpoint(2000, _ => 1).filter(write => write.worker != 3)
  expect expect_same_as_plain([large] + writes, workers).index_size.extents <= extents_for_a_stretch
}

test "a sparse stride over a checkpoint costs only the places that it touches" {
  patches = List.filled_by(5, i => Write { worker: 0, offset: i * 30_011, bytes: [7], sequence: 2 })
  index = expect_same_as_plain(checkpoint(4000, _ => 1) + patches, workers).index_size
  expect index.entries == workers + 1 and index.extents <= 5 * extents_for_a_stretch
}

test "a stray write costs one extent if it wins, and none if it loses" {
  sequence = each(0, 2)
  strays = [777, 4001, 4007].map(offset => Write { worker: 3, offset, bytes: [1, 2], sequence })
  index = expect_same_as_plain(checkpoint(300, _ => 1) + strays[..], workers).index_size
  expect index.extents == workers + if sequence == 2 { 3 } else { 0 }
}

test "two checkpoints whose sequence numbers cross each win their own part" {
  writes = checkpoint(3000, at => at) + checkpoint(3001, _ => 7777)
  index = expect_same_as_plain(writes, workers).index_size
  expect index.entries == 2 * workers and index.extents <= 3 * extents_for_a_stretch
}

test "small writes that follow each other become one extent" {
  var rng = random.new(1)
  writes =
    List.filled_by(5000, i => Write { worker: 0, offset: 2 * i, bytes: rng.bytes(2), sequence: i })
  expect expect_same_as_plain(writes, 1).index_size.extents == 1
}

test "workers that take turns with blocks of many pieces are still an entry each" {
  block = each(20, 70)
  writes = checkpoint(block * each(5, 100), _ => 1)
    .map(write => Write { ..write, worker: write.offset / piece_size / block % workers })

  index = expect_same_as_plain(writes, workers).index_size
  expect index.entries == workers and index.extents <= block * extents_for_a_stretch / 4
}

test "a worker's block of a 3D grid is one entry" {
  side = 20
  var rng = random.new(1), writes = List<Write>()
  for z in 0..2 * side {
    for y in 0..2 * side {
      for x in 0..2 {
        writes.push(Write {
          worker: z / side * 4 + y / side * 2 + x,
          offset: writes.size * side,
          bytes: rng.bytes(side),
          sequence: 1,
        })
      }
    }
  }

  expect expect_same_as_plain(writes, workers).index_size.entries == workers
}

test "a worker's blocks of several grids, written a row of each in turn, are an entry each" {
  starts: List<Int> = each([0, 1], [0, 1, 2], [0, 1, 3])
  expect expect_same_as_plain(grids(starts, 18), workers).index_size
      is IndexSize { entries, extents, .. }
    and entries <= starts.size * workers
    and extents <= starts.size * workers
}

test "a sparse stride that's in step with a checkpoint costs the same however long it is" {
  patches = List.filled_by(each(4, 40), i => {
    Write { worker: 0, offset: 50 + i * 3200, bytes: [u8(i)], sequence: 2 }
  })

  index = expect_same_as_plain(checkpoint(4000, _ => 1) + patches, workers).index_size
  expect index.extents <= 5 * workers
}
