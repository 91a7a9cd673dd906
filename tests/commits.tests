// A worker that commits, and is then closed and opened as usual.

import manywriters { CommitError, File, Writer }
import random

import ./helpers/runs { close_all }
import ./helpers/model { plain_file }
import ./helpers/old_runs { writes_of }

test "a number that's negative, or no higher than the last, is refused and changes nothing" {
  var tried = Writer.new(0, 1), control = Writer.new(0, 1)
  expect tried.commit(-1) fails :negative_number(-1)
  for number in [0, 30] {
    tried.commit(number)
    control.commit(number)
  }

  tried.write(0, "aa", 1)
  control.write(0, "aa", 1)
  expect tried.commit(30) fails :not_higher(30, 30)
  expect tried.commit(25) fails :not_higher(25, 30)
  expect tried.commit(-1) fails :negative_number(-1)
  expect tried.run().bytes == control.run().bytes
  expect tried.close().bytes == control.close().bytes
}

test "a refused commit says why" {
  expect "{CommitError.not_higher(25, 30)}" == "commit 25 isn't higher than the last, which was 30"
}

test "a commit puts the writes on the device, and leaves the run unfinished" {
  var writer = Writer.new(0, 1, each(1, 3, 16, 4096))
  writer.write(0, "abc", 1)
  writer.commit(Int.max_value())
  expect writer.run().bytes.starts_with("MWF2-RUNabc")
  expect File.open([writer.run()]) fails :unfinished_run(0)
}

test "commits change no byte of a closed file, wherever they fall" (seed: u64) {
  var rng = random.new(seed)
  writes = writes_of(["strides", "trajectory", "scatter", "grids", "frames"][rng.below(5)])
  rate = [1.0, 0.1, 0.005][rng.below(3)]
  var writers = List.filled_by(2, worker => Writer.new(worker, 2, rng.between(1, 100)))
  for at, write in writes {
    writers[write.worker].write(write.offset, write.bytes, write.sequence)
    if rng.chance(rate) { writers[rng.below(2)].commit(at) }
  }

  expect File.open(close_all(writers)).read(0, 10_000) == plain_file(writes)
}
