// Each test checks a trajectory's bytes against the plain version, and then the size of its index.

import manywriters { IndexSize }
import random

import ./helpers/chance { one_of }
import ./helpers/model { Write, expect_same_as_plain, expect_small_reads_same_as_plain }
import ./helpers/drawn_trajectories { Part, Trajectory }

fn index_of(drawn: Trajectory, writes: [Write]) -> IndexSize {
  expect_same_as_plain(writes, drawn.workers.size).index_size
}

test "a trajectory has at most 32 entries for each worker, however many frames" (seed: u64) {
  var rng = random.new(seed)
  drawn = drawn_trajectories.either(edit rng)
  for frames in [rng.between(1, 12), 40 + drawn.frames_for(rng.below(1000))] {
    expect index_of(drawn, drawn.writes(frames)).entries <= 32 * drawn.workers.size
  }
}

test "three times the frames don't make a trajectory's open index larger" (seed: u64) {
  var rng = random.new(seed)
  drawn = drawn_trajectories.either(edit rng)
  frames = drawn.settled_frames() + rng.below(10)
  fewer = index_of(drawn, drawn.writes(frames))
  expect index_of(drawn, drawn.writes(3 * frames)).extents <= fewer.extents + 4 * drawn.workers.size
}

test "an orderly trajectory has at most 32 extents for each worker" (seed: u64) {
  var rng = random.new(seed)
  drawn = drawn_trajectories.orderly(edit rng)
  writes = drawn.writes(rng.between(1, 40))
  expect index_of(drawn, writes).extents <= 32 * drawn.workers.size
}

test "each correction to any trajectory costs at most 20 extents for each worker" (seed: u64) {
  var rng = random.new(seed)
  drawn = drawn_trajectories.either(edit rng)
  workers = drawn.workers.size
  writes = drawn.writes(rng.between(1, 40))
  corrections = List.filled_by(rng.between(1, 4), _ => {
    piece = writes[rng.below(writes.size)]
    Write {
      worker: rng.below(workers),
      offset: piece.offset,
      bytes: rng.bytes(piece.bytes.size),
      sequence: piece.sequence + rng.below(1000),
    }
  })

  allowed = index_of(drawn, writes).extents + 20 * workers * corrections.size
  expect index_of(drawn, writes + corrections).extents <= allowed
}

// Four workers take turns with the atoms, and worker 0 also writes each frame's header.
fn with_header(atoms_each: Int) -> Trajectory {
  var workers = List.filled_by(4, worker => {
    List.filled(1, Part { offset: 3 + 2 * worker, length: 2, count: atoms_each, step: 8 })
  })

  workers[0].insert(0, Part { offset: 0, length: 3 })
  Trajectory { workers, spacing: 3 + 8 * atoms_each }
}

test "an open trajectory is small, whether it has more frames or more atoms" {
  (frames, atoms_each) = each((10, 100), (40, 100), (100, 30), (300, 3))
  drawn = with_header(atoms_each)
  expect index_of(drawn, drawn.writes(frames)).extents <= 5 * 4
}

test "a correction costs at most 20 extents for each worker" {
  drawn = with_header(each(3, 15, 40))
  writes = drawn.writes(50)
  offset = each(0, 1, 25, 48) * drawn.spacing + 13
  correction = Write { worker: each(0, 3), offset, bytes: [1, 2], sequence: 1000 }
  expect index_of(drawn, writes + [correction]).extents <= index_of(drawn, writes).extents + 20 * 4
}

test "a correction among the frames, or in an even series, costs at most 20 for each worker" {
  drawn = with_header(each(3, 15, 40))
  writes = drawn.writes(30)
  allowed = index_of(drawn, writes).extents + 20 * 4
  correction = Write { worker: each(0, 3), offset: drawn.spacing + 13, bytes: [1, 2], sequence: 99 }
  at = each(5, writes.size / 2, writes.size / 2 + 7)
  expect index_of(drawn, writes[..at] + [correction] + writes[at..]).extents <= allowed

  step = 7 * drawn.spacing + each(0, 2)
  series = List.filled_by(4, i => Write { ..correction, offset: correction.offset + i * step })
  expect index_of(drawn, writes + series).extents <= allowed + 3 * 20 * 4
}

test "a correction that's longer than any step of a small trajectory is still one extent" {
  drawn = with_header(10)
  writes = drawn.writes(1)
  correction = Write { worker: 0, offset: 20, bytes: List.filled(30, u8(1)), sequence: 99 }
  expect index_of(drawn, writes + [correction]).extents == index_of(drawn, writes).extents + 1
}

// This is nested too deep for one entry, but each row collapses across the frames.
test "a frame of many rows costs an entry and an extent for each row, however many frames" {
  workers = List.filled_by(2, worker => List.filled_by(17, row => {
    Part { offset: 100 * row + 2 * worker, length: 2, count: 20, step: 4 }
  }))

  drawn = Trajectory { workers, spacing: 2001 }
  index = index_of(drawn, drawn.writes(each(25, 50)))
  expect index.entries == 2 * 17 and index.extents == 2 * 17
}

// Four such arrays look like 16 series that are written in turn, until the fifth arrives.
test "short arrays that are evenly spaced are still an entry each" {
  parts = List.filled_by(8, at => {
    Part { offset: 100 * at, length: 1 + at / 4, count: 16, step: 4 }
  })

  drawn = Trajectory { workers: [parts], spacing: 1000 }
  expect index_of(drawn, drawn.writes(each(20, 60))).entries <= 16
}

// A worker's pieces make a cycle of 16, which has to be found with or without a piece after it.
test "a correction doesn't change how a short trajectory collapses" {
  workers = List.filled_by(3, worker => List.filled_by(4, array => {
    Part { offset: 49 * array + worker, length: 1, count: 16 + Int(worker == 0), step: 3 }
  }))

  drawn = Trajectory { workers, spacing: 196, frame_sequence_step: 68, write_sequence_step: 1 }
  writes = drawn.writes(3)
  correction = Write { worker: 2, offset: 110, bytes: [1], sequence: 897 }
  expect index_of(drawn, writes + [correction]).extents <= index_of(drawn, writes).extents + 20 * 3
}

test "a correction that goes on with the last part costs at most 20 where frames overlap too" {
  parts: List<Part> = [
    Part { offset: 86, length: 5, count: 3, step: -4 },
    Part { offset: 84, length: 2, count: 20, step: 1 },
    Part { offset: 102, length: 1, count: 3, step: -2 },
    Part { offset: 90, length: 1, count: 12, step: 3 },
    Part { offset: 94, length: 1 },
    Part { offset: 90, length: 2 },
    Part { offset: 80, length: 2, count: 12, step: 3 },
  ]

  drawn = Trajectory { workers: [parts], spacing: -24 }
  writes = drawn.writes(24)
  correction = Write { ..writes[writes.size - 1], offset: 80 + 12 * 3 }
  expect index_of(drawn, writes + [correction]).extents <= index_of(drawn, writes).extents + 20
}

test "any such correction to a tangled trajectory costs at most 20 for each worker" (seed: u64) {
  var rng = random.new(seed)
  for _ in 0..3 {
    drawn = drawn_trajectories.tangled(edit rng)
    writes = drawn.writes(rng.between(2, 20))
    worker = rng.below(drawn.workers.size)
    [before, last] = writes.filter(write => write.worker == worker).last_items(2).list()
      else panic("each worker writes in each frame")

    correction = Write {
      ..last,
      offset: max(2 * last.offset - before.offset, 0),
      sequence: max(2 * last.sequence - before.sequence, 0),
    }

    allowed = index_of(drawn, writes).extents + 20 * drawn.workers.size
    expect index_of(drawn, writes + [correction]).extents <= allowed
  }
}

// Each write has the next sequence number, so the correction loses a different part of each frame.
test "a long correction that wins some of every frame costs at most 20 for each worker" {
  drawn = Trajectory { ..with_header(each(10, 60)), write_sequence_step: 1 }
  writes = drawn.writes(each(10, 60))
  bytes = random.new(1).bytes(each(4000, 30_000))
  correction = Write {
    worker: 2,
    offset: 50,
    bytes,
    sequence: writes[writes.size / 2].sequence + 5,
  }

  expect index_of(drawn, writes + [correction]).extents <= index_of(drawn, writes).extents + 20 * 4
}

test "small reads see just the bytes that such a correction wins" {
  writes = Trajectory { ..with_header(30), write_sequence_step: 1 }.writes(16)
  correction = Write { worker: 2, offset: 700, bytes: random.new(1).bytes(2500), sequence: 36 }
  expect_small_reads_same_as_plain(writes + [correction], 4)
}

test "a correction of any length to any trajectory costs at most 20 for each worker" (seed: u64) {
  var rng = random.new(seed)
  drawn = drawn_trajectories.either(edit rng)
  writes = drawn.writes(rng.between(1, 40))
  under = writes[rng.below(writes.size)]
  length = one_of(edit rng, [10, 50, 300, 5000])
  correction = Write {
    worker: rng.below(drawn.workers.size),
    offset: under.offset,
    bytes: rng.bytes(length),
    sequence: max(under.sequence + rng.between(-1, 1), 0),
  }

  allowed = index_of(drawn, writes).extents + 20 * drawn.workers.size
  expect index_of(drawn, writes + [correction]).extents <= allowed
}

// Two frames don't make a stride, so each place where a part starts or ends takes a search. The
// correction used to add the one after which opening gave up searching.
test "a correction that goes on with two tangled frames costs at most 20" {
  parts: List<Part> = [
    Part { offset: 84, length: 5, count: 20, step: 3 },
    Part { offset: 86, length: 1, count: 3, step: 2 },
    Part { offset: 82, length: 1, count: 3 },
    Part { offset: 80, length: 5, count: 12 },
    Part { offset: 92, length: 1, count: 20, step: 2 },
    Part { offset: 102, length: 1, count: 20, step: 3 },
    Part { offset: 84, length: 1, count: 4, step: 3 },
    Part { offset: 96, length: 1, count: 4, step: 2 },
  ]

  drawn = Trajectory { workers: [parts], spacing: 200 }
  writes = drawn.writes(2)
  correction = Write { worker: 0, offset: 304, bytes: [1], sequence: 3 }
  expect index_of(drawn, writes + [correction]).extents <= index_of(drawn, writes).extents + 20
}

// So few pieces only count as a cycle if they're all that the worker has written.
test "a correction of another length doesn't hide the cycle of three short frames" {
  first: List<Part> = [
    Part { offset: 0, length: 1, count: 5, step: 2 },
    Part { offset: 9, length: 1 },
    Part { offset: 12, length: 2 },
    Part { offset: 14, length: 2, count: 4, step: 4 },
    Part { offset: 29, length: 1, count: 4, step: 2 },
  ]

  second: List<Part> = [
    Part { offset: 1, length: 1, count: 4, step: 2 },
    Part { offset: 10, length: 2 },
    Part { offset: 16, length: 2, count: 3, step: 4 },
    Part { offset: 30, length: 1, count: 3, step: 2 },
  ]

  drawn = Trajectory {
    workers: [first, second],
    spacing: 37,
    frame_sequence_step: 15,
    write_sequence_step: 1,
  }

  writes = drawn.writes(3)
  correction = Write { worker: 0, offset: 26, bytes: List.filled(300, u8(1)), sequence: 14 }
  expect index_of(drawn, writes + [correction]).extents <= index_of(drawn, writes).extents + 20 * 2
}

test "a correction is kept apart if that takes more bytes but no more entries" {
  parts: List<Part> = [
    Part { offset: 94, length: 1, count: 3, step: 2 },
    Part { offset: 84, length: 1 },
    Part { offset: 98, length: 1, count: 3, step: 3 },
    Part { offset: 82, length: 1 },
    Part { offset: 94, length: 1, count: 4, step: 2 },
    Part { offset: 102, length: 1, count: 3, step: 3 },
    Part { offset: 80, length: 1 },
  ]

  drawn = Trajectory { workers: [parts], spacing: 24 }
  writes = drawn.writes(4)
  correction = Write { worker: 0, offset: 124, bytes: [1], sequence: 7 }
  expect index_of(drawn, writes + [correction]).extents <= index_of(drawn, writes).extents + 20
}
