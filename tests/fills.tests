// Files that are filled before their frames are written. Each test checks every byte against the
// plain version, and so that the fill's own bytes show wherever nothing covers them.

import random

import ./helpers/chance { one_of }
import ./helpers/drawn_fills { any_filled }
import ./helpers/model { Write, expect_same_as_plain, expect_small_reads_same_as_plain }
import ./helpers/drawn_trajectories { Part, Trajectory }

fn letters(worker: Size, offset: Size, letter: Int, length: Size, sequence: Int) -> Write {
  Write { worker, offset, bytes: List.filled(length, u8(letter)), sequence }
}

// Four workers fill the file with their digits. The frames leave gaps, and stop before it ends.
fn digits_then_frames(fill_sequence: Int) -> List<Write> {
  var writes = List<Write>()
  for offset in 0..9078 by 16 {
    worker = offset / 16 % 4
    writes.push(letters(worker, offset, Int('0') + worker, min(16, 9078 - offset), fill_sequence))
  }

  for frame in 0..100 {
    writes.push(letters(0, 89 * frame, Int('H'), 4, frame + 1))
    for atom in 0..40 {
      writes.push(letters(atom % 4, 89 * frame + 4 + 2 * atom, Int('a') + atom % 4, 2, frame + 1))
    }
  }

  writes
}

test "a fill shows between and after the frames, and keeps the index small" {
  file = expect_same_as_plain(digits_then_frames(0), 4)
  expect file.size() == 9078
  expect file.read(171, 13) == "dd22233HHHHaa".bytes and file.read(9070, 9) == "22333333".bytes
  expect file.index_size.extents <= 85
}

test "a fill that ties with a frame wins where its worker is the higher" {
  file = expect_same_as_plain(digits_then_frames(1), 4)
  expect file.read(0, 40) == "HHHHaabbccddaabbccdd11bbccdd11bbccdd2222".bytes
}

fn expect_cheap_fill(fill: [Write], frames: [Write], workers: Size) {
  bare = expect_same_as_plain(frames, workers).index_size
  filled = expect_same_as_plain(fill + frames, workers).index_size
  expect filled.entries <= bare.entries + 20 * workers
  expect filled.extents <= bare.extents + 20 * workers
}

test "any fill adds at most 20 entries and 20 extents for each worker" (seed: u64) {
  var rng = random.new(seed)
  for _ in 0..5 {
    drawn = any_filled(edit rng)
    expect_cheap_fill(drawn.fill, drawn.frames, drawn.workers)
  }
}

// Any two rows of one shape make a pair. This pair would leave too few whole frames for a stride.
test "a fill that's shaped like a frame's first part doesn't change how the frames collapse" {
  parts: List<Part> = [
    Part { offset: 84, length: 1, count: 3, step: 1 },
    Part { offset: 82, length: 1, count: 3, step: 2 },
    Part { offset: 92, length: 1, count: 4, step: 2 },
    Part { offset: 90, length: 1 },
    Part { offset: 98, length: 1, count: 3 },
    Part { offset: 82, length: 1, count: 20, step: -2 },
    Part { offset: 88, length: 2, count: 12, step: 4 },
  ]

  frames = Trajectory { workers: [parts], spacing: 64, frame_sequence_step: each(0, 1) }.writes(3)
  expect_cheap_fill(List.filled_by(3, at => letters(0, 84 + at, 7, 1, 0)), frames, 1)
}

// The fill shares an entry with that worker's frames, but the other's lie over it.
test "a fill that's just like a frame before one worker's first is still a fill" {
  workers: List<List<Part>> = [
    [Part { offset: 700, length: 7, count: 100, step: 7 }],
    [
      Part { offset: 0, length: 1, count: 40, step: 17 },
      Part { offset: 1, length: 2, count: 50, step: 13 },
    ],
  ]

  count = each(1, 2, 5)
  frames = Trajectory { workers, spacing: 700 }.writes(count)
  expect_cheap_fill(List.filled_by(100, at => letters(0, 7 * at, at, 7, count - 1)), frames, 2)
}

test "so is one that's just like every worker's only frame, which covers part of it" {
  workers = List.filled_by(64, worker => {
    List.filled(1, Part { offset: 3 * worker, length: 3, count: 200, step: 192 })
  })

  fill = Trajectory { workers, spacing: 0 }.writes(1)
  frame = fill.map(write => {
    Write { ..write, offset: write.offset + 1 + 573 * write.worker, sequence: 2 }
  })

  expect_cheap_fill(fill, frame, 64)
}

test "a first frame isn't taken for a fill, whether the next is after it or in its place" {
  workers = List.filled_by(4, worker => {
    List.filled(1, Part { offset: 3 * worker, length: 3, count: 50, step: 12 })
  })

  frames = Trajectory { workers, spacing: each(600, -600, 0) }.writes(each(2, 3, 20))
  index = expect_same_as_plain(frames, 4).index_size
  expect index.entries == 4 and index.extents == 4
}

test "a correction to a filled file costs at most 20 for each worker, however old it is" (
  seed: u64,
) {
  var rng = random.new(seed)
  drawn = any_filled(edit rng)
  writes = drawn.fill + drawn.frames
  under = writes[rng.below(writes.size)]
  length = one_of(edit rng, [under.bytes.size, 10, 300, 5000])
  correction = Write {
    worker: rng.below(drawn.workers),
    offset: under.offset,
    bytes: rng.bytes(length),
    sequence: under.sequence + rng.between(-1, 1),
  }

  allowed = expect_same_as_plain(writes, drawn.workers).index_size.extents + 20 * drawn.workers
  expect expect_same_as_plain(writes + [correction], drawn.workers).index_size.extents <= allowed
}

// The fill may tie with any frame. What follows it may be older or newer, or some of each.
test "other fills, and strides and scatters of any age over them, read back right" (seed: u64) {
  var rng = random.new(seed)
  drawn = any_filled(edit rng)
  sequence = drawn.fill[0].sequence + one_of(edit rng, [0, 0, 0, 1, 2, 5])
  var writes = drawn.fill.map(write => Write { ..write, sequence }) + drawn.frames
  for _ in 0..rng.between(1, 3) {
    (worker, is_even) = (rng.below(drawn.workers), rng.chance(0.6))
    (first, row) = (sequence + rng.between(-1, 1), one_of(edit rng, [1, 4, 1000]))
    var offset = rng.below(300), others = List<Write>()
    for at in 0..one_of(edit rng, [3, 12, 80]) {
      others.push(Write { worker, offset, bytes: rng.bytes(2), sequence: first + at / row })
      offset += if is_even { 6 } else { 2 * rng.between(1, 4) }
    }

    writes.append(if rng.chance(0.3) { others.reversed() } else { others })
  }

  _ = expect_same_as_plain(writes, drawn.workers, seed)
}

test "small reads see the fill only where nothing covers it" {
  var rng = random.new(1), offset = 7000
  var writes = digits_then_frames(0).filter(write => write.sequence <= 20)
  for _ in 0..70 {
    offset += 2 * rng.between(1, 4)
    writes.push(Write { worker: 1, offset, bytes: rng.bytes(2), sequence: 50 })
  }

  writes.extend([letters(2, 4000, 1, 3, 9), letters(3, 5000, 2, 3, 0)])
  expect_small_reads_same_as_plain(writes, 4)
}

test "a read that's shared among cores sees the fill in the gaps too" {
  var rng = random.new(1)
  fill = List.filled_by(20, at => {
    Write { worker: at % 2, offset: 70_000 * at, bytes: rng.bytes(70_000), sequence: 0 }
  })

  workers = List.filled_by(2, worker => {
    List.filled(1, Part { offset: 1000 * worker, length: 1000, count: 50, step: 2000 })
  })

  expect_cheap_fill(fill, Trajectory { workers, spacing: each(100_000, 100_007) }.writes(9), 2)
}

// With no fill, their first frame mustn't be taken for one, or the two files would merge
// differently.
test "a fill is cheap under frames that each look like one, and overlap" {
  count = each(49..53)
  workers: List<List<Part>> = [[Part { offset: 0, length: 1, count: 50, step: 1 }]]
  fill = List.filled_by(5, at => letters(0, 24 * at, at, 24, 0))
  expect_cheap_fill(fill, Trajectory { workers, spacing: 1 }.writes(count), 1)
}

// Worker 1's chunk is just where its last part would be, in a frame before the first.
test "a fill is cheap though one worker's only chunk is in step with its frames" {
  workers: List<List<Part>> = [
    [Part { offset: 0, length: 1, count: 40, step: 17 }],
    [Part { offset: 1000, length: 7 }, Part { offset: 1400, length: 7 }],
  ]

  fill = List.filled_by(101, at => letters(at / 100, 7 * at, at, 7, 19))
  expect_cheap_fill(fill, Trajectory { workers, spacing: 700 }.writes(20), 2)
}

// The chunk then makes the first frame differ from the others.
test "a lone chunk that's in step with numbered writes costs no more with more frames" {
  parts: List<Part> = [
    Part { offset: 84, length: 2, count: 3 },
    Part { offset: 80, length: 1, count: 20, step: 2 },
    Part { offset: 90, length: 1 },
    Part { offset: 86, length: 5, count: 3, step: 3 },
    Part { offset: 100, length: 5, count: 20, step: 2 },
    Part { offset: 102, length: 2 },
    Part { offset: 94, length: 1, count: 4, step: -4 },
  ]

  drawn = Trajectory { workers: [parts], spacing: 200, write_sequence_step: 1 }
  extents = [3, 30, 90].map(frames => {
    chunk = letters(0, 84, 7, 2, frames - 1)
    expect_same_as_plain([chunk] + drawn.writes(frames), 1).index_size.extents
  })

  expect extents[2] <= extents[1] <= extents[0]
}

test "small reads see each piece of a sparse stride over a fill" {
  fill = digits_then_frames(0).filter(write => write.sequence == 0)
  over = List.filled_by(9, at => letters(at % 2, 300 + 2000 * (at / 2) + 700 * (at % 2), at, 3, 1))
  expect_small_reads_same_as_plain(fill + over, 4)
}
