// Each test checks the bytes of frames that hold several grids against the plain version, and then
// the size of their index.

import random

import ./helpers/drawn_grids { Frames, Grids, Header }
import ./helpers/model { Write, expect_same_as_plain }

const max_pieces = 20_000

fn expect_small_frames(frames: Frames) {
  index = expect_same_as_plain(frames.writes(), frames.workers()).index_size
  expect index.entries <= 2 * frames.planes() and index.extents <= 2 * frames.planes()
}

test "any frames of grids have at most two entries and two extents for each plane" (seed: u64) {
  var rng = random.new(seed)
  expect_small_frames(drawn_grids.any_frames(edit rng, max_pieces))
}

// Eight workers write ten frames of three grids of side 33. Each fills its rows with its letter.
fn lettered_frames(is_in_turn: Bool) -> List<Write> {
  halves = [0, 16, 33]
  grids = Grids { ..Grids.of(halves, halves, halves, 3), is_in_turn }
  Frames.of(Header { worker: 0, length: 4 }, grids, 10).writes().map(write => {
    letter = if write.bytes.size == 4 { u8('H') } else { u8('a') + u8(write.worker) }
    Write { ..write, bytes: List.filled(write.bytes.size, letter) }
  })
}

test "ten frames of a header and three grids of side 33 stay small, in either order" {
  file = expect_same_as_plain(lettered_frames(each(false, true)), 8)
  expect file.size() == 1_078_150
  expect file.index_size.entries <= 792 and file.index_size.extents <= 792
}

test "those frames stay small with two corrections that each win half their bytes" {
  corrections = [
    Write { worker: 0, offset: 251_585, bytes: copy "XXXX".bytes, sequence: 2 },
    Write { worker: 7, offset: 323_443, bytes: copy "YYYY".bytes, sequence: 2 },
  ]

  file = expect_same_as_plain(lettered_frames(each(false, true)) + corrections[..], 8)
  expect file.read(251_583, 8) == "aaXXbbbb".bytes
  expect file.read(323_441, 10) == "hhYYHHHHaa".bytes
  expect file.index_size.extents <= 1112
}

test "the smallest blocks stay small, however many grids and frames, and whoever has the header" {
  count = each(1, 2, 3, 8)
  grids = Grids { ..Grids.of([0, 3], [0, 3, 6], [0, 3], count), is_in_turn: each(false, true) }
  frames = Frames.of(Header { worker: each(0, 1), length: 3 }, grids, each(1, 2, 3, 8, 50))
  expect_small_frames(Frames { ..frames, sequence_step: each(0, 1) })
}

// The first row of a frame is just where a third grid would have the last row of the one before.
test "frames stay small though each lines up with the last one's grids" {
  grids = Grids { ..Grids.of([0, 4, 7], [0, 6, 12], [0, 3, 6], 2), is_in_turn: true }
  expect_small_frames(Frames { ..Frames.of(none, grids, 21), spacing: 1211, sequence_step: 0 })
}

// Every gap is a whole number of pieces, and most differ from the last.
test "frames of blocks with four rows aren't taken for scatters" {
  grids = Grids { ..Grids.of([0, 3, 6, 9], [0, 4, 8], [0, 3], 7), spacing: 225 }
  frames = Frames.of(Header { worker: 0, length: 3 }, grids, 15)
  expect_small_frames(Frames { ..frames, grids_at: 72, spacing: 1647, sequence_step: 0 })
}

test "just two frames of many thin slabs stay small, though their headers don't make a stride" {
  slabs = Grids.of([0, 3, 6], [0, 5], List.filled_by(61, at => 3 * at), 1)
  expect_small_frames(Frames.of(Header { worker: 0, length: 5 }, slabs, 2))
}

// It may win all its bytes, some or none, or go on with its worker's last stride.
test "a row's correction after any frames of grids costs at most 20 for each worker" (seed: u64) {
  var rng = random.new(seed)
  frames = drawn_grids.any_frames(edit rng, max_pieces / 4)
  (writes, workers) = (frames.writes(), frames.workers())
  worker = rng.below(workers)
  [before, last] = writes.filter(write => write.worker == worker).last_items(2).list()
    else panic("each worker has a block")

  under = writes[rng.below(writes.size)]
  correction = if rng.chance(0.5) {
    Write { ..last, offset: max(2 * last.offset - before.offset, 0) }
  } else {
    Write { ..last, offset: under.offset + rng.below(3), sequence: under.sequence }
  }

  allowed = expect_same_as_plain(writes, workers).index_size.extents + 20 * workers
  expect expect_same_as_plain(writes + [correction], workers).index_size.extents <= allowed
}
