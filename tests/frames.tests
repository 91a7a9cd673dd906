// Each test checks a trajectory's bytes against the plain version, and then the size of its index.

import manywriters { IndexSize }
import random

import ./model { Write, expect_same_as_plain }
import ./trajectory { Part, Trajectory }

fn index_of(drawn: Trajectory, writes: [Write]) -> IndexSize {
  expect_same_as_plain(writes, drawn.workers.size).index_size
}

test "a trajectory has at most 32 entries for each worker, however many frames" (seed: u64) {
  var rng = random.new(seed)
  drawn = trajectory.either(edit rng)
  for frames in [rng.between(1, 12), 40 + drawn.frames_for(rng.below(1000))] {
    expect index_of(drawn, drawn.writes(frames)).entries <= 32 * drawn.workers.size
  }
}

// Four such arrays look like 16 series that are written in turn, until the fifth arrives.
test "short arrays that are evenly spaced are still an entry each" {
  parts = List.filled_by(8, at => {
    Part { offset: 100 * at, length: 1 + at / 4, count: 16, step: 4 }
  })

  drawn = Trajectory { workers: [parts], spacing: 1000 }
  expect index_of(drawn, drawn.writes(each(20, 60))).entries <= 16
}
