// Corrections that are each written as a few evenly spaced pieces. Each test checks the bytes
// against the plain version.

import random

import ./helpers/chance { one_of }
import ./helpers/model { Write, expect_same_as_plain, expect_small_reads_same_as_plain }
import ./helpers/drawn_trajectories { Part, Trajectory }

const atom_size = 3

// Frames of one array, whose atoms are dealt out to the workers in turn, a row at a time.
fn dealt(workers: Int, rows: Int) -> Trajectory {
  step = workers * atom_size
  parts = List.filled_by(workers, worker => {
    List.filled(1, Part { offset: worker * atom_size, length: atom_size, count: rows, step })
  })

  Trajectory { workers: parts, spacing: rows * step }
}

fn extents_of(writes: [Write], workers: Size) -> Int {
  expect_same_as_plain(writes, workers).index_size.extents
}

test "atoms that are corrected as x, y and z cost an extent for each of those" {
  var rng = random.new(1), writes = dealt(32, 1000).writes(1)
  for at in 0..200 {
    atom = rng.below(32_000)
    for axis in 0..3 {
      writes.push(Write { worker: at % 32, offset: 3 * atom + axis, bytes: [7], sequence: 2 })
    }
  }

  expect extents_of(writes, 32) <= 32 + 3 * 200
}

// The checkpoint is then a fill, and the few that tie are merged with it and not with the others.
test "they cost no more if a few of them tie with the checkpoint" {
  var rng = random.new(1), writes = dealt(32, 1000).writes(1)
  for at in 0..200 {
    (atom, sequence) = (rng.below(32_000), if at < 160 { 2 } else { 1 })
    for axis in 0..3 {
      writes.push(Write { worker: at % 32, offset: 3 * atom + axis, bytes: [7], sequence })
    }
  }

  expect extents_of(writes, 32) <= 32 + 3 * 200
}

// Each starts in a row of its own. Its pieces are neighbors, or a row, a frame or any distance
// apart, and they go up or down the file. They may win, tie or lose.
fn any_corrections(edit rng: random.Rng, drawn: Trajectory, frames: Int) -> List<Write> {
  workers = drawn.workers.size
  (atoms, usual) = (frames * drawn.spacing / atom_size, rng.between(3, 6))
  var rows = List.filled_by(atoms / workers - 6, row => row), writes = List<Write>()
  rng.shuffle(edit rows)
  for row in rows[..300] {
    first = row * workers + rng.below(workers)
    count = if rng.chance(0.9) { usual } else { rng.between(3, 6) }
    widest = (atoms - 1 - first) / (count - 1)
    step = min(one_of(edit rng, [1, 1, workers, atoms / frames, atoms]), widest)
    (worker, sequence) = (rng.below(workers), frames + rng.below(2 * frames))
    var pieces = List.filled_by(count, at => {
      Write { worker, offset: (first + at * step) * atom_size, bytes: rng.bytes(3), sequence }
    })

    if rng.chance(0.2) { pieces.reverse() }
    writes.append(pieces)
  }

  writes
}

test "hundreds of short corrections cost at most an extent for each of their pieces" (seed: u64) {
  var rng = random.new(seed)
  (workers, frames) = (rng.between(2, 24), one_of(edit rng, [1, 2, 5, 30]))
  drawn = dealt(workers, rng.between(600, 800) / frames)
  (writes, corrections) = (drawn.writes(frames), any_corrections(edit rng, drawn, frames))
  allowed = extents_of(writes, workers) + corrections.size
  expect extents_of(writes + corrections, workers) <= allowed
}

// They cut across the atoms, so each piece may win all its bytes, some or none.
test "short corrections that don't line up read back as the plain version says" (seed: u64) {
  var rng = random.new(seed)
  (workers, frames) = (rng.between(2, 12), rng.between(1, 5))
  drawn = dealt(workers, 600 / frames)
  corrections = any_corrections(edit rng, drawn, frames).map(write => {
    Write { ..write, offset: write.offset + 1, bytes: write.bytes + write.bytes }
  })

  _ = expect_same_as_plain(drawn.writes(frames) + corrections, workers, seed)
}

test "rows that every worker writes again cost two extents for each worker, not one a piece" {
  var writes = dealt(8, 3000).writes(1)
  for at in 0..70 {
    start = (30 * at + at * at % 7) * 8 * atom_size
    for write in dealt(8, 10 + at % 5).writes(1) {
      writes.push(Write { ..write, offset: start + write.offset, sequence: 2 + at * at })
    }
  }

  expect extents_of(writes, 8) <= 8 + 70 * 2 * 8
}

// The index stores them in pairs, whose two rows may be most of the file apart.
test "hundreds of longer corrections cost at most two extents for each worker" (seed: u64) {
  var rng = random.new(seed)
  (workers, count) = (rng.between(4, 6), rng.between(33, 40))
  var writes = dealt(workers, 10_000).writes(1), rows = List.filled_by(400, at => 25 * at)
  rng.shuffle(edit rows)
  for at, row in rows {
    first = row * workers + rng.below(10 * workers)
    for atom in first..first + count {
      offset = atom * atom_size
      writes.push(Write { worker: at % workers, offset, bytes: rng.bytes(3), sequence: 2 + at })
    }
  }

  expect extents_of(writes, workers) <= workers + 400 * 2 * workers
}

// Each rewrites some of one worker's atoms in a row, up or down the file. It may be another worker
// that writes it.
fn own_corrections(edit rng: random.Rng, workers: Int, rows: Int, start: Int) -> List<Write> {
  var writes = List<Write>()
  (usual, latest) = (rng.between(40, 60), rng.between(2, 4))
  for _ in 0..rng.between(150, 200) {
    (owner, count) = (rng.below(workers), if rng.chance(0.8) { usual } else { rng.between(40, 60) })
    (first, sequence) = (rng.below(rows - count), rng.between(2, latest))
    worker = if rng.chance(0.9) { owner } else { rng.below(workers) }
    var pieces = List.filled_by(count, at => {
      offset = start + ((first + at) * workers + owner) * atom_size
      Write { worker, offset, bytes: rng.bytes(atom_size), sequence }
    })

    if rng.chance(0.1) { pieces.reverse() }
    writes.append(pieces)
  }

  writes
}

// A checkpoint that starts anywhere, and those corrections to it.
fn with_own_corrections(edit rng: random.Rng, workers: Int, start: Int) -> List<Write> {
  rows = rng.between(400, 600)
  checkpoint = dealt(workers, rows).writes(1)
  moved = checkpoint.map(each => Write { ..each, offset: start + each.offset, sequence: 1 })
  moved + own_corrections(edit rng, workers, rows, start)
}

test "corrections to each worker's own atoms cost at most two extents each" (seed: u64) {
  var rng = random.new(seed)
  workers = rng.between(24, 40)
  writes = with_own_corrections(edit rng, workers, rng.below(100))
  expect expect_same_as_plain(writes, workers, seed).index_size.extents <= workers + 2 * 200
}

// Each is within an atom or across several, and may be past the checkpoint's end. They're earlier
// than some of the long corrections, or later than all.
fn other_corrections(edit rng: random.Rng, workers: Int, start: Int) -> List<Write> {
  var writes = List<Write>()
  for _ in 0..rng.between(1, 8) {
    (worker, sequence, rate) = (rng.below(workers), rng.between(1, 6), Int(rng.chance(0.1)))
    (count, length) = (one_of(edit rng, [1, 1, 3, 20]), rng.between(1, atom_size))
    step = atom_size * one_of(edit rng, [0, 1, workers, workers, 2 * workers])
    offset = start + atom_size * rng.below(650 * workers) + Int(rng.chance(0.2))
    for at in 0..count {
      bytes = rng.bytes(length)
      writes.push(Write {
        worker,
        offset: offset + at * step,
        bytes,
        sequence: sequence + at * rate,
      })
    }
  }

  writes
}

test "other corrections among those read back as the plain version says" (seed: u64) {
  var rng = random.new(seed)
  (workers, start) = (rng.between(12, 24), rng.below(100))
  writes = with_own_corrections(edit rng, workers, start)
  _ = expect_same_as_plain(writes + other_corrections(edit rng, workers, start), workers, seed)
}

test "small reads of such corrections, and of a later one over them, are as the plain version says" {
  var rng = random.new(1)
  later = Write { worker: 0, offset: 5000, bytes: rng.bytes(100), sequence: 9 }
  writes = with_own_corrections(edit rng, 12, 7) + [later]
  expect extents_of(writes, 12) <= 12 + 2 * 200
  expect_small_reads_same_as_plain(writes, 12)
}
