import manywriters { File, Run, Writer }
import random

import ./helpers/model { Write, expect_same_as_plain, plain_file, write_runs }
import ./helpers/drawn_trajectories { Trajectory }

fn text_of(writes: [Write]) -> Text {
  file = expect_same_as_plain(writes, 2)
  file.read(0, file.size()).utf8_lossy().replace("\0", ".")
}

fn write(worker: Size, offset: Size, text: Str, sequence: Int) -> Write {
  Write { worker, offset, bytes: copy text.bytes, sequence }
}

test "the later sequence number wins byte by byte, whichever write came first" {
  expect text_of([write(0, 2, "NEW", 2), write(1, 0, "oooooooo", 1)]) == "ooNEWooo"
  expect text_of([write(0, 2, "NEW", 2), write(0, 0, "oooooooo", 1)]) == "ooNEWooo"
  expect text_of([write(0, 0, "aaaa", 3), write(1, 2, "bbbb", 2), write(0, 4, "cccc", 1)])
    == "aaaabbcc"
}

test "with equal sequence numbers, the higher worker wins, and then the later write" {
  expect text_of([write(1, 0, "11", 7), write(0, 1, "00", 7)]) == "110"
  expect text_of([write(0, 1, "aa", 7), write(0, 0, "bb", 7)]) == "bba"
}

test "gaps read as zeros, and an empty write doesn't grow the file" {
  expect text_of([write(0, 2, "a", 0), write(1, 5, "b", 0), write(1, 99, "", 0)]) == "..a..b"
  expect text_of([]) == ""
}

test "a read stops at the end of the file" {
  file = File.open(write_runs([write(0, 0, "abc", 0)], 1))
  expect file.read(1, manywriters.max_file_size) == "bc".bytes
  expect file.read(each(3, 4, manywriters.max_file_size), 5).is_empty()
}

test "the largest offsets and sequence numbers work" {
  last = manywriters.max_file_size - 2
  half = Int.max_value() / 2
  writes = [
    write(0, 0, "ab", 1),
    write(0, last / 2, "cd", 1 + half),
    write(0, last, "ef", Int.max_value()),
    write(1, last - 1, "xy", Int.max_value() - 1),
  ]

  file = File.open(write_runs(writes, 2))
  expect file.size() == manywriters.max_file_size
  expect file.read(last - 2, 9) == "\0xef".bytes and file.read(last / 2, 3) == "cd\0".bytes
}

test "frames may span the largest offsets and sequence numbers" {
  spacing = manywriters.max_file_size / 5
  var writes = List<Write>()
  for frame in 0..5 {
    sequence = Int.max_value() / 4 * frame
    writes.push(write(0, frame * spacing, "HH{frame}", sequence))
    for atom in 1..=20 {
      writes.push(write(0, frame * spacing + (atom << 48), "a{frame}", sequence))
    }
  }

  file = File.open(write_runs(writes, 1))
  expect file.index_size.entries == 2 and file.index_size.extents == 2
  for each in writes { expect file.read(each.offset, each.bytes.size) == each.bytes }
  expect file.read(3 * spacing - 1, 5) == "\0HH3\0".bytes
}

// A thousand frames, each of which is "HHababab".
fn lettered_frames() -> List<Write> {
  var writes = List<Write>()
  for frame in 0..1000 {
    writes.push(write(0, 8 * frame, "HH", frame))
    for at in 2..8 {
      writes.push(write(at % 2, 8 * frame + at, ["a", "b"][at % 2], frame))
    }
  }

  writes
}

test "a write across frames wins or loses each byte by that frame's sequence number" {
  text = text_of(lettered_frames() + [write(0, 3992, "X".repeat(24), 500)])
  expect text[3992..][..24] == "XXXXXXXXXXXbXbXbHHababab" and text.size == 8000
}

test "a header that's left out of one frame reads as zeros" {
  text = text_of(lettered_frames().filter(each => each.offset != 8 * 700))
  expect text[5592..][..24] == "HHababab..abababHHababab"
}

type Worker = Int where 0 <= it <= 2
type Near = Int where 0 <= it <= 30

test "any few writes read back as the plain version says" (
  drawn: List<(Worker, Near, List<u8>, Worker)>,
  seed: u64,
) {
  writes =
    drawn.map(((worker, offset, bytes, sequence)) => Write { worker, offset, bytes, sequence })
  _ = expect_same_as_plain(writes, 3, seed)
}

// The strides go both ways, overlap themselves and each other, and have sequence numbers that
// cross.
test "overlapping strides read back as the plain version says" (seed: u64) {
  var rng = random.new(seed), writes = List<Write>()
  for _ in 0..rng.between(1, 6) {
    worker = rng.below(3)
    count = if rng.chance(0.2) { 1 } else { rng.between(2, 150) }
    length = rng.between(1, if count == 1 { 900 } else { 12 })
    stride = [0, 1, 2, 4, 6, 8, 8, 12, 12, 24, 97][rng.below(11)]
    is_backward = rng.chance(0.3)
    (offset, sequence, sequence_step) = (rng.below(60), rng.between(300, 340), rng.between(-2, 2))
    for i in 0..count {
      writes.push(Write {
        worker,
        offset: offset + stride * (if is_backward { count - 1 - i } else { i }),
        bytes: rng.bytes(length),
        sequence: sequence + i * sequence_step,
      })
    }
  }

  _ = expect_same_as_plain(writes, 3, seed)
}

// Each level's sequence numbers may be its own, tie with another's or cross them.
test "strides of many levels read back as the plain version says" (seed: u64) {
  var rng = random.new(seed), writes = List<Write>()
  (base, cells, most_rate) = (rng.between(2, 3), rng.between(20, 1100), rng.below(2))
  for level in 0..rng.between(2, 10) {
    (worker, sequence, rate) =
      (rng.below(2), 2000 + rng.below(6), rng.between(-most_rate, most_rate))
    (length, shift) = (if rng.chance(0.8) { 2 } else { 3 }, rng.below(2) * rng.below(cells))
    for cell in 0..cells by base.pow(level) {
      bytes = rng.bytes(length)
      writes.push(Write {
        worker,
        offset: 2 * cell,
        bytes,
        sequence: sequence + rate * (cell - shift),
      })
    }
  }

  _ = expect_same_as_plain(writes, 2, seed)
}

test "overlapping strides of strides read back as the plain version says" (seed: u64) {
  var rng = random.new(seed), writes = List<Write>()
  for _ in 0..rng.between(1, 3) {
    (worker, length, count) = (rng.below(2), rng.between(1, 4), rng.between(2, 25))
    (stride, row_stride) = (rng.between(-4, 4), rng.between(-20, 20))
    (sequence_step, row_sequence_step) = (rng.between(-1, 1), rng.between(-3, 3))
    for at in 0..count * rng.between(1, 40) {
      writes.push(Write {
        worker,
        offset: 1000 + at / count * row_stride + at % count * stride + Int(rng.chance(0.002)),
        bytes: rng.bytes(length),
        sequence: 200 + at / count * row_sequence_step + at % count * sequence_step,
      })
    }
  }

  _ = expect_same_as_plain(writes, 2, seed)
}

// Their sequence numbers step at different rates, so the winners change places between frames.
test "trajectories that cross each other read back as the plain version says" (seed: u64) {
  var rng = random.new(seed), writes = List<Write>()
  drawn = drawn_trajectories.either(edit rng)
  for _ in 0..rng.between(2, 3) {
    shape = if rng.chance(0.7) { drawn } else { drawn_trajectories.either(edit rng) }
    crossing = Trajectory { ..shape, frame_sequence_step: rng.between(-1, 2) }
    (offset, sequence) = (rng.below(3), rng.below(20))
    for each in crossing.writes(rng.between(1, 25)) {
      if rng.chance(0.0005) { continue }

      writes.push(Write {
        ..each,
        offset: each.offset + offset,
        sequence: each.sequence + sequence,
      })
    }
  }

  _ = expect_same_as_plain(writes, 3, seed)
}

// Their sequence numbers are among the frames', so each may win all its bytes, some or none.
test "stray writes over a trajectory read back as the plain version says" (seed: u64) {
  var rng = random.new(seed)
  drawn = drawn_trajectories.either(edit rng)
  var writes = drawn.writes(rng.between(1, 30))
  pieces = writes.size
  for _ in 0..rng.between(1, 40) {
    under = writes[rng.below(if rng.chance(0.7) { pieces } else { writes.size })]
    writes.push(Write {
      worker: rng.below(3),
      offset: under.offset + rng.below(3),
      bytes: rng.bytes(rng.between(1, if rng.chance(0.02) { 5000 } else { 12 })),
      sequence: max(under.sequence + rng.between(-1, 1), 0),
    })
  }

  _ = expect_same_as_plain(writes, 3, seed)
}

test "a file doesn't open unless each worker has exactly one finished run" {
  [first, second, third] = write_runs([write(1, 0, "a", 0)], 3) else panic("there are three")
  expect File.open([]) fails :missing_worker(0)
  expect File.open([first, third]) fails :missing_worker(1)
  expect File.open([first, second]) fails :missing_worker(2)
  expect File.open([first, second, second]) fails :repeated_worker(1)
  expect File.open([first, second, Writer.new(2, 4).close()]) fails :different_worker_count(2)

  var crashed = Writer.new(2, 3, block_size: 4)
  crashed.write(0, "x".repeat(100), 0)
  expect File.open([first, crashed.run(), second]) fails :unfinished_run(1)
}

fn load(saved: [u8]) -> File {
  File.open([Run.from_bytes(copy saved, 1) else panic("whole")])
}

test "a run can be saved as bytes and opened later" {
  var writer = Writer.new(0, 1)
  writer.write(1, "abc", 0)
  saved = writer.close().bytes
  expect File.open([Run.from_bytes(saved) else panic("whole")]).read(0, 9) == "\0abc".bytes
  expect Run.from_bytes(copy saved[1..]) is none
}

test "a saved run that has lost its end, or has a damaged index, doesn't open" {
  saved = write_runs([write(0, 1, "abc", 0)], 1)[0].bytes
  expect load(saved[..saved.size - 16]) fails :unfinished_run(0)

  var damaged = copy saved
  damaged[8 + 5] += 1
  expect load(damaged) fails :damaged_index(0)
}

test "an unfinished run doesn't open, though its last write was an idle worker's saved run" {
  var crashed = Writer.new(0, 1, block_size: 16)
  crashed.write(0, "x".repeat(24), 0)  // With the header, that's two blocks.
  crashed.write(24, write_runs([], 1)[0].bytes, 0)
  expect File.open([crashed.run()]) fails :damaged_index(0)
}

test "a run that was saved after an older one doesn't open as the older one" {
  older = write_runs([write(0, 0, "old", 0)], 1)[0].bytes
  newer = write_runs([write(0, 0, "new", 0)], 1)[0].bytes
  expect load(older + newer) fails :damaged_index(0)
}

// The pieces are narrow or wide, of one size or several, and may leave gaps.
test "reads of many periods of any columns are as the plain version says" (seed: u64) {
  var rng = random.new(seed), writes = List<Write>(), period = 0
  workers = rng.between(1, 40)
  longest = [3, 8, 32, 33, 100][rng.below(5)]
  parts = List.filled_by(workers, _ => {
    period += Int(rng.chance(0.02))
    length = if rng.chance(0.7) { longest } else { rng.between(1, longest) }
    period += length
    (period - length, length)
  })

  rows = rng.between(3, 30)
  is_backward = rng.chance(0.2)
  for row in 0..rows {
    start = period * if is_backward { rows - 1 - row } else { row }
    for worker, (offset, length) in parts {
      writes.push(Write { worker, offset: start + offset, bytes: rng.bytes(length), sequence: 1 })
    }
  }

  _ = expect_same_as_plain(writes, workers, seed)
}

test "a read that's shared out among the cores has its gaps and stray writes in place" {
  var rng = random.new(1)
  var writes = List.filled_by(1200, at => {
    Write { worker: at % 3, offset: 1000 * at, bytes: rng.bytes(1000), sequence: 1 }
  })

  writes.remove(700)
  writes.push(write(0, (512 << 10) - 2, "stray", 2))
  file = File.open(write_runs(writes, 3, 4096))
  var out = List.filled(file.size() - 1, u8(0xee))
  expect file.read_into(1, edit out) == out.size and out == plain_file(writes)[1..]
}
