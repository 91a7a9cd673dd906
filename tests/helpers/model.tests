// A plain version of the package, written from the spec's words, and a way to compare the two.

import manywriters { File, Writer }
import random

import ./runs { close_all }

pub data Write { worker: Size, offset: Size, bytes: List<u8>, sequence: Int }

// Applies the writes to one flat buffer, from the earliest sequence number to the latest. The sort
// is stable, so a worker's writes with one number stay in order.
pub fn plain_file(writes: [Write]) -> List<u8> {
  var file = List<u8>()
  for write in writes.sorted_by(each => (each.sequence, each.worker)) {
    for at, byte in write.bytes {
      while file.size <= write.offset + at { file.push(0) }
      file[write.offset + at] = byte
    }
  }

  file
}

pub fn write_runs(writes: [Write], workers: Size, block_size: Int = 16) -> List<manywriters.Run> {
  var writers = List.filled_by(workers, worker => Writer.new(worker, workers, block_size))
  for write in writes {
    writers[write.worker].write(write.offset, write.bytes, write.sequence)
  }

  close_all(writers)
}

// Writes and opens a file, and compares all of it and some random parts with the plain version.
pub fn expect_same_as_plain(writes: [Write], workers: Size, seed: u64 = 0) -> File {
  var rng = random.new(seed)
  var runs = write_runs(writes, workers, rng.between(1, 100))
  rng.shuffle(edit runs)
  file = File.open(runs)
  expected = plain_file(writes)
  expect file.size() == expected.size
  expect file.read(0, expected.size + 1) == expected

  for _ in 0..20 {
    offset = rng.below(expected.size + 1)
    var out = List.filled(rng.below(if rng.chance(0.5) { 20 } else { expected.size + 1 }), u8(0xee))
    size = file.read_into(offset, edit out)
    expect out[..size] == expected[offset..min(offset + out.size, expected.size)]
    expect out[size..].all(byte => byte == 0xee)
  }

  file
}

// Eight workers own a block each of some 3D grids of bytes, and write a row of each in turn. The
// grids start at these multiples of their size.
pub fn grids(starts: [Int], side: Int) -> List<Write> {
  var rng = random.new(side), writes = List<Write>()
  width = 2 * side
  for row in 0..2 * width * width {
    (z, y, x) = (row / 2 / width, row / 2 % width, row % 2)
    for start in starts {
      writes.push(Write {
        worker: z / side * 4 + y / side * 2 + x,
        offset: start * width * width * width + row * side,
        bytes: rng.bytes(side),
        sequence: 1,
      })
    }
  }

  writes
}

// Compares reads of a few small sizes, from every offset.
pub fn expect_small_reads_same_as_plain(writes: [Write], workers: Size) {
  file = File.open(write_runs(writes, workers, block_size: 1))
  expected = plain_file(writes)
  for size in [1, 2, 7, 24, 32, 33, 128, 129] {
    for offset in 0..=expected.size {
      var out = List.filled(size, u8(0xee))
      filled = file.read_into(offset, edit out)
      expect out[..filled] == expected[offset..].first_items(size)
    }
  }
}
