// Corrections that are each written as a few evenly spaced pieces. Each test checks the bytes
// against the plain version.

import random

import ./model { Write, expect_same_as_plain }
import ./trajectory { Part, Trajectory }

const atom_size = 3

// Frames of one array, whose atoms are dealt out to the workers in turn, a row at a time.
fn dealt(workers: Int, rows: Int) -> Trajectory {
  step = workers * atom_size
  parts = List.filled_by(workers, worker => {
    List.filled(1, Part { offset: worker * atom_size, length: atom_size, count: rows, step })
  })

  Trajectory { workers: parts, spacing: rows * step }
}

fn extents_of(writes: [Write], workers: Size) -> Int {
  expect_same_as_plain(writes, workers).index_size.extents
}

test "atoms that are corrected as x, y and z cost an extent for each of those" {
  var rng = random.new(1), writes = dealt(32, 1000).writes(1)
  for at in 0..200 {
    atom = rng.below(32_000)
    for axis in 0..3 {
      writes.push(Write { worker: at % 32, offset: 3 * atom + axis, bytes: [7], sequence: 2 })
    }
  }

  expect extents_of(writes, 32) <= 32 + 3 * 200
}
