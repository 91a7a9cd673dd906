// Draws fills, as README.md defines them, and trajectories over them. A fill often has the frames'
// own lengths and offsets, so that it looks like a part of them.

import random

import ./chance { one_of }
import ./model { Write }
import ./drawn_trajectories { Trajectory }

// `count` is of the frames.
pub data Filled { workers: Size, fill: List<Write>, frames: List<Write>, count: Int }

pub fn any_filled(edit rng: random.Rng) -> Filled {
  drawn = any_trajectory(edit rng)
  count = rng.between(1, if rng.chance(0.5) { 4 } else { 30 })
  frames = drawn.writes(count).map(write => Write { ..write, sequence: write.sequence + 2 })
  workers = drawn.workers.size

  // A trajectory's frames have a number each. The bound holds with one for each write too, unless
  // the fill's is in step with those.
  age = if drawn.write_sequence_step == 1 { 2 } else { rng.between(1, 2) }
  Filled { workers, fill: any_fill(edit rng, frames, workers, age), frames, count }
}

// Some workers have just a part or two, and there may be room for a fill before the first frame.
fn any_trajectory(edit rng: random.Rng) -> Trajectory {
  var drawn = drawn_trajectories.either(edit rng)
  shift = one_of(edit rng, [0, 0, 1, drawn.spacing.abs()])
  for edit parts in drawn.workers {
    if rng.chance(0.3) { parts.truncate(rng.between(1, 2)) }
    for edit each in parts { each.offset += shift }
  }

  drawn
}

fn any_fill(edit rng: random.Rng, frames: [Write], workers: Size, age: Int) -> List<Write> {
  oldest = frames.map(write => write.sequence).min() else panic("there's a frame")
  size = frames.map(write => write.offset + write.bytes.size).max() else panic("there's a frame")
  first = frames[0]
  length = one_of(edit rng, [first.bytes.size, rng.between(1, 20), rng.between(1, size), 4100])
  start = one_of(edit rng, [0, 0, first.offset, rng.below(size)])
  short = length * workers * one_of(edit rng, [1, 2, 3, 4, 12, 20])
  reach = one_of(edit rng, [size, size + 9000, rng.between(1, 2 * size), min(short, 30_000)])

  count = min(reach.ceil_div(length), 3000)
  (sequence, owners) = (oldest - age, any_owners(edit rng, count, workers))
  List.filled_by(count, at => {
    bytes = rng.bytes(min(length, reach - at * length))
    Write { worker: owners[at], offset: start + at * length, bytes, sequence }
  })
}

// One worker has all the chunks, or they're dealt in turn, or each worker has a share in a row.
fn any_owners(edit rng: random.Rng, count: Int, workers: Size) -> List<Int> {
  first = rng.below(workers)
  match rng.below(4) {
    0 => List.filled(count, first)
    1 => List.filled_by(count, at => (first + at) % workers)
    2 => List.filled_by(count, at => at * workers / count)
    else => List.filled_by(count, _ => rng.below(workers)).sorted()
  }
}
