// Checkpoints in which each atom has a random owner. Each test checks the bytes against the plain
// version.

import manywriters { File }
import random

import ./helpers/model { Write, expect_same_as_plain, expect_small_reads_same_as_plain, write_runs }

const workers = 5

data Checkpoint {
  atoms: Int,
  offset: Int = 0,
  length: Int = 3,
  sequence: Int = 1,
  share: F64 = 1.0,
}

// Only a share of the atoms is written.
fn Checkpoint.writes(self, edit rng: random.Rng) -> List<Write> {
  var writes = List<Write>()
  for atom in 0..@atoms {
    if not rng.chance(@share) { continue }

    writes.push(Write {
      worker: rng.below(workers),
      offset: @offset + atom * @length,
      bytes: rng.bytes(@length),
      sequence: @sequence,
    })
  }

  writes
}

test "a scattered checkpoint takes under a byte of index for each atom" (seed: u64) {
  var rng = random.new(seed)
  writes = Checkpoint { atoms: rng.between(1000, 4000) }.writes(edit rng)
  index = expect_same_as_plain(writes, workers, seed).index_size
  expect index.entries <= writes.size / 512 + workers and index.bytes < writes.size
}

test "a pattern that follows scattered pieces still collapses" {
  var rng = random.new(1)
  gaps: List<Int> =
    each([5], [1, 9], [1, 1, 7, 3, 2, 2, 9], List.filled_by(16, at => 1 + at * at % 7))
  var writes = Checkpoint { atoms: 3000 }.writes(edit rng), offset = 9000
  for at in 0..9000 {
    offset += 3 * gaps[at % gaps.size]
    writes.push(Write { worker: 0, offset, bytes: rng.bytes(3), sequence: 1 })
  }

  index = expect_same_as_plain(writes, workers).index_size
  expect index.entries <= 20 + gaps.size and index.bytes < 3300
}

test "series with different steps that take turns up the file aren't taken for a scatter" {
  writes = List.filled_by(2000, at => {
    offset = at / 3 * (3000 + at % 3) + at % 3 * 7
    Write { worker: 0, offset, bytes: [u8(1)], sequence: 1 }
  })

  expect File.open(write_runs(writes, 1)).index_size.entries == 3
}

test "a scatter may follow series that are written in turn, and they may follow it" {
  var rng = random.new(1)
  series = List.filled_by(each(200, 900), at => {
    Write { worker: 0, offset: at % 2 * 50_000 + at / 2 * 6, bytes: rng.bytes(3), sequence: 1 }
  })

  scattered = Checkpoint { atoms: 3000, offset: 60_000 }.writes(edit rng)
  later = series.map(write => Write { ..write, offset: write.offset + 70_000 })
  expect expect_same_as_plain(series + scattered + later, workers).index_size.entries <= 20
}

// They overlap each other, may not line up, and have regular and stray writes over and under them.
test "scattered checkpoints among other writes read back as the plain version says" (seed: u64) {
  var rng = random.new(seed), writes = List<Write>()
  for _ in 0..rng.between(1, 3) {
    drawn = Checkpoint {
      atoms: rng.between(300, 2000),
      offset: [0, 0, 300, 301, 4000][rng.below(5)],
      length: [3, 3, 3, 1, 8][rng.below(5)],
      sequence: rng.between(1, 3),
      share: [1.0, 1.0, 0.9, 0.3][rng.below(4)],
    }

    writes.append(drawn.writes(edit rng))
  }

  for _ in 0..rng.below(6) {
    (worker, start, sequence) = (rng.below(workers), rng.below(3000), rng.below(5))
    count = [1, 1, 3, 200][rng.below(4)]
    length = rng.between(1, if count == 1 and rng.chance(0.3) { 6000 } else { 10 })
    (step, at) = (length + rng.below(9), rng.below(writes.size + 1))
    for index in 0..count {
      bytes = rng.bytes(length)
      writes.insert(at + index, Write { worker, offset: start + index * step, bytes, sequence })
    }
  }

  _ = expect_same_as_plain(writes, workers, seed)
}

test "of two writes of an atom, only the winner is an extent, whether or not it's scattered" {
  var rng = random.new(1)
  scattered = Checkpoint { atoms: 1500, sequence: 1 }.writes(edit rng)
  sequence = each(0, 2)
  other = Checkpoint { atoms: 1500, sequence }.writes(edit rng)
  expect expect_same_as_plain(scattered + other, workers).index_size.extents == 1500

  regular = other.map(write => Write { ..write, worker: write.offset / 3 % workers })
  extents = expect_same_as_plain(scattered + regular, workers).index_size.extents
  expect extents == workers + if sequence == 0 { 1500 } else { 0 }
}

test "small reads of scattered frames are as the plain version says" {
  var rng = random.new(1)
  first = Checkpoint { atoms: 450, length: each(2, 17), share: each(1.0, 0.95) }
  second = Checkpoint { ..first, offset: first.atoms * first.length + 1, sequence: 2 }
  stray = Write { worker: 1, offset: 700, bytes: [9, 9, 9], sequence: 1 }
  writes = first.writes(edit rng) + second.writes(edit rng) + [stray]
  expect_small_reads_same_as_plain(writes, workers)
}

test "scattered pieces may be far apart, and reach the largest offsets" {
  var rng = random.new(1), offset = manywriters.max_file_size
  widest = each(4, 1 << 45)
  writes = List.filled_by(600, at => {
    offset -= 2 * if at == 0 { 1 } else { rng.between(1, widest) }
    Write { worker: 0, offset, bytes: rng.bytes(2), sequence: Int.max_value() }
  })

  file = File.open(write_runs(writes.reversed(), 1))
  expect file.index_size.entries == 2 and file.size() == manywriters.max_file_size
  for each in writes { expect file.read(each.offset, 2) == each.bytes }
}
