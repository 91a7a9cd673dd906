// Each test checks the bytes of a file that's written with commits, closed and recovered, and then
// the size of its index.

import manywriters { File, IndexSize, Writer }
import random

import ./helpers/chance { one_of }
import ./helpers/drawn_grids { Frames, Grids, Header }
import ./helpers/runs { close_all, save }
import ./helpers/drawn_fills
import ./helpers/model { Write, expect_same_as_plain, plain_file }
import ./helpers/drawn_trajectories

const max_pieces = 10_000

// Parts each worker's writes evenly among some steps.
fn in_steps(writes: [Write], steps: Int) -> List<List<Write>> {
  var parted = List.filled(steps, List<Write>())
  for _, own in writes.group_by(write => write.worker) {
    for at, write in own { parted[at * steps / own.size].push(write) }
  }

  parted
}

// Every worker commits after each step.
fn commit_steps(edit writers: [Writer], steps: [List<Write>], from: Int = 0) {
  for number in from..steps.size {
    for write in steps[number] {
      writers[write.worker].write(write.offset, write.bytes, write.sequence)
    }

    for edit writer in writers { writer.commit(number) }
  }
}

fn index_of(steps: [List<Write>], workers: Size, block_size: Int) -> IndexSize {
  var writers = List.filled_by(workers, worker => Writer.new(worker, workers, block_size))
  commit_steps(edit writers, steps)
  checked_index(writers, steps)
}

fn checked_index(take writers: List<Writer>, steps: [List<Write>]) -> IndexSize {
  recovered = File.recover(writers.map(save))
  closed = File.open(close_all(writers))
  expected = plain_file(steps.join([]))
  expect closed.read(0, expected.size + 1) == expected
  expect recovered.file.read(0, expected.size + 1) == expected
  expect recovered.file.index_size == closed.index_size
  closed.index_size
}

fn any_block_size(edit rng: random.Rng) -> Int { one_of(edit rng, [1, 1, 7, 16, 512]) }

test "a trajectory that commits every frame has at most 32 entries for each worker" (seed: u64) {
  var rng = random.new(seed)
  drawn = drawn_trajectories.either(edit rng)
  (frames, workers) = (rng.between(1, one_of(edit rng, [12, 200])), drawn.workers.size)
  index = index_of(in_steps(drawn.writes(frames), frames), workers, any_block_size(edit rng))
  expect index.entries <= 32 * workers
}

test "an orderly one has at most 32 extents for each worker" (seed: u64) {
  var rng = random.new(seed)
  drawn = drawn_trajectories.orderly(edit rng)
  (frames, workers) = (rng.between(1, 40), drawn.workers.size)
  index = index_of(in_steps(drawn.writes(frames), frames), workers, any_block_size(edit rng))
  expect index.extents <= 32 * workers
}

test "three times the committed frames don't make a trajectory's index larger" (seed: u64) {
  set_time_limit(120s)
  var rng = random.new(seed)
  drawn = drawn_trajectories.either(edit rng)
  (frames, workers) = (drawn.settled_frames() + rng.below(10), drawn.workers.size)
  block_size = any_block_size(edit rng)
  fewer = index_of(in_steps(drawn.writes(frames), frames), workers, block_size)
  more = index_of(in_steps(drawn.writes(3 * frames), 3 * frames), workers, block_size)
  expect more.extents <= fewer.extents + 4 * workers
}

test "series that are written in turn are at most an entry each, however short the frames" {
  (series, rounds) = (each(2, 3, 16), each(1, 3, 10, 100))
  writes = List.filled_by(20 * rounds * series, at => {
    (lane, length) = (at % series, 1 + at % series % 2)
    offset = 5000 * lane + lane * lane + at / series * length
    Write { worker: 0, offset, bytes: List.filled(length, u8.wrap(at)), sequence: 1 }
  })

  index = index_of(in_steps(writes, 20), 1, 16)
  expect index.entries <= series and index.extents <= 2 * series
}

test "committed grids have at most two entries and two extents for each plane" (seed: u64) {
  var rng = random.new(seed)
  grids = drawn_grids.any_grids(edit rng, max_pieces)
  steps = in_steps(grids.writes(), if grids.is_in_turn { 1 } else { grids.count })
  index = index_of(steps, grids.workers(), any_block_size(edit rng))
  expect index.entries <= 2 * grids.planes() and index.extents <= 2 * grids.planes()
}

fn expect_small_frames(frames: Frames, block_size: Int) {
  index = index_of(in_steps(frames.writes(), frames.count), frames.workers(), block_size)
  expect index.entries <= 2 * frames.planes() and index.extents <= 2 * frames.planes()
}

test "so do committed frames of grids" (seed: u64) {
  var rng = random.new(seed)
  expect_small_frames(drawn_grids.any_frames(edit rng, max_pieces), any_block_size(edit rng))
}

test "any other commit in a trajectory costs at most five frames' worth" (seed: u64) {
  var rng = random.new(seed)
  drawn = drawn_trajectories.orderly(edit rng)
  (frames, commits) = (rng.between(1, 40), rng.between(1, 10))
  writes = drawn.writes(if rng.chance(0.5) { frames.round_up(commits) } else { frames })
  plain = expect_same_as_plain(writes, drawn.workers.size).index_size
  index = index_of(in_steps(writes, commits), drawn.workers.size, any_block_size(edit rng))
  allowed = 5 * commits * drawn.workers.sum(parts => parts.size)
  expect index.entries <= plain.entries + allowed and index.extents <= plain.extents + allowed
}

// Each segment used to be taken for nine series that are written in turn.
test "commits partway through short frames don't cut the frames across" {
  atoms = drawn_trajectories.Part { offset: 0, length: 2, count: 9, step: 2 }
  writes = drawn_trajectories.Trajectory { workers: [[atoms]], spacing: -18 }.writes(23)
  expect index_of(in_steps(writes, 7), 1, 16).extents <= 3 * 7
}

test "any other commit among grids costs at most five frames' worth" (seed: u64) {
  var rng = random.new(seed)
  drawn = drawn_grids.any_grids(edit rng, max_pieces / 2)
  commits = rng.between(1, min(drawn.count, 10))
  count = if rng.chance(0.7) { drawn.count.round_up(commits) } else { drawn.count }
  grids = Grids { ..drawn, count, is_in_turn: false }
  index = index_of(in_steps(grids.writes(), commits), grids.workers(), any_block_size(edit rng))
  allowed = (2 + 5 * commits) * grids.planes()
  expect index.entries <= allowed and index.extents <= allowed
}

test "a committed fill adds at most 20 for each worker to committed frames" (seed: u64) {
  var rng = random.new(seed)
  drawn_fills.Filled { workers, fill, frames, count } = drawn_fills.any_filled(edit rng)
  (steps, block_size) = (in_steps(frames, count), any_block_size(edit rng))
  bare = index_of(steps, workers, block_size)
  index = index_of([fill] + steps, workers, block_size)
  expect index.entries <= bare.entries + 20 * workers
  expect index.extents <= bare.extents + 20 * workers
}

test "a fill that's committed with the first frame also costs a correction's worth" (seed: u64) {
  var rng = random.new(seed)
  drawn_fills.Filled { workers, fill, frames, count } = drawn_fills.any_filled(edit rng)
  (steps, block_size) = (in_steps(frames, count), any_block_size(edit rng))
  corrections = List.filled_by(workers, worker => {
    Write { worker, offset: 0, bytes: List.filled(600, u8(1)), sequence: 1_000_000 }
  })

  corrected = index_of([steps[0] + corrections] + steps[1..], workers, block_size)
  index = index_of([fill + steps[0]] + steps[1..], workers, block_size)
  expect index.entries <= corrected.entries + 20 * workers
  expect index.extents <= corrected.extents + 20 * workers
}

// The steps are all written, and those after a drawn one are then written again.
fn expect_new_name_is_free(edit rng: random.Rng, steps: [List<Write>], workers: Size) {
  (block_size, ceiling) = (any_block_size(edit rng), rng.below(steps.size))
  var first = List.filled_by(workers, worker => Writer.new(worker, workers, block_size, "md"))
  commit_steps(edit first, steps[..rng.between(ceiling + 1, steps.size)])

  names: List<Text?> = [none, "x".repeat(one_of(edit rng, [0, 1, 11, 700]))]
  sizes = names.map(name => {
    var writers = File.recover(first.map(save), ceiling).resume(name)
    commit_steps(edit writers, steps, ceiling + 1)
    index = checked_index(writers, steps)
    (index.entries, index.extents)
  })

  expect sizes[0] == sizes[1]
}

test "a new name changes neither a trajectory's entries nor its extents" (seed: u64) {
  var rng = random.new(seed)
  (drawn, frames) = (drawn_trajectories.either(edit rng), rng.between(1, 30))
  expect_new_name_is_free(edit rng, in_steps(drawn.writes(frames), frames), drawn.workers.size)
}

test "nor those of frames of grids" (seed: u64) {
  var rng = random.new(seed)
  frames = drawn_grids.any_frames(edit rng, max_pieces / 2)
  expect_new_name_is_free(edit rng, in_steps(frames.writes(), frames.count), frames.workers())
}
