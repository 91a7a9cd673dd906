// Writes and checks files that hold the 64-bit words 0, 1, 2 and so on, for the scripts and the
// benchmarks. A write may flip all its bits, so that it can be told from the one that it replaces.

import manywriters { File, Writer }
import random

// No piece or period divides this, so reads of it start all through them.
const odd_read_size = 8 * 500_009

// Writes as many words as fit in a buffer. This is inlined, so that a buffer of a fixed size is as
// quick here as in a caller's own loop.
pub inline fn write(
  edit writer: Writer,
  offset: Size,
  edit buffer: [u8],
  sequence: Int,
  is_flipped: Bool = false,
) {
  for at in 0..buffer.size / 8 {
    word = u64(offset / 8 + at)
    buffer.store_le64(8 * at, if is_flipped { ~word } else { word })
  }

  writer.write(offset, buffer, sequence)
}

// Reads a whole file, and panics unless it has this size and the right words. `flipped` has the
// start and the end of each range whose bits are. Returns the time that the reads took.
pub fn check(
  file: File,
  size: Int,
  flipped: [(Int, Int)] = [],
  read_size: Size = odd_read_size,
) -> Duration {
  if file.size() != size { panic("the file has {file.size()} bytes, and not {size}") }

  var out = List.filled(read_size, u8(0)), took = 0s
  for offset in 0..size by read_size {
    start = Clock.monotonic()
    filled = file.read_into(offset, edit out)
    took += Clock.monotonic() - start
    for (from, to) in flipped {
      for at in max(from - offset, 0)..min(to - offset, filled) { out[at] = ~out[at] }
    }

    if filled != min(read_size, size - offset) or not are_right(offset, out[..filled]) {
      panic("the bytes from {offset} are wrong")
    }
  }

  took
}

// Fills a buffer from some random words on, and checks each read. Returns the time that it all
// took.
pub inline fn check_at_random(file: File, reads: Int, edit out: [u8]) -> Duration {
  var rng = random.new(1)
  start = Clock.monotonic()
  for _ in 0..reads {
    offset = 8 * rng.below((file.size() - out.size) / 8 + 1)
    if file.read_into(offset, edit out) != out.size or not are_right(offset, out) {
      panic("the bytes at {offset} are wrong")
    }
  }

  Clock.monotonic() - start
}

inline fn are_right(offset: Size, bytes: [u8]) -> Bool {
  every at in 0..bytes.size / 8 { bytes.load_le64(8 * at) == u64(offset / 8 + at) }
}
