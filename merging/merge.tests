import random

import ../tests/helpers/model { Write, plain_file, write_runs }

// Strides of several steps, whose sequence numbers may cross, and some long pieces among them.
fn any_writes(edit rng: random.Rng) -> List<Write> {
  var writes = List<Write>()
  for _ in 0..rng.between(1, 8) {
    (worker, offset, sequence) = (rng.below(3), rng.below(4000), rng.between(2000, 2005))
    if rng.chance(0.3) {
      writes.push(Write { worker, offset, bytes: rng.bytes(rng.between(1, 9000)), sequence })
      continue
    }

    (length, step, rate) =
      (rng.between(1, 4), [2, 4, 8, 12, 64, 97][rng.below(6)], rng.below(3) - 1)
    for at in 0..rng.between(3, 1500) {
      bytes = rng.bytes(length)
      writes.push(Write {
        worker,
        offset: offset + at * step,
        bytes,
        sequence: sequence + at * rate,
      })
    }
  }

  writes
}

test "however soon the effort is spent, the file reads as the plain version says" (seed: u64) {
  var rng = random.new(seed)
  writes = any_writes(edit rng)
  (runs, expected) = (write_runs(writes, 3), plain_file(writes))
  for most in [1, 100, 1000, 10_000, 100_000] {
    var allowed = Effort.of_steps(rng.below(most)), out = List.filled(expected.size, u8(0xee))
    merged = strata_of(runs.map(run => format.decode(run.bytes)), runs, edit allowed)
    merged.read(runs, 0, edit out)
    expect merged.size == expected.size and out == expected
  }
}

test "a regular stretch still collapses after the effort has been spent" {
  writes =
    List.filled_by(100_000, at => Write { worker: at % 4, offset: at, bytes: [1], sequence: 1 })
  runs = write_runs(writes, 4)
  var allowed = Effort.of_steps(0)
  merged = strata_of(runs.map(run => format.decode(run.bytes)), runs, edit allowed)
  expect 1000 < merged.extent_count() < 2000
}
