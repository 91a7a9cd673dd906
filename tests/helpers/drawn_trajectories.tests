// Draws trajectories, as README.md defines them. The numbers are drawn from only a few, so that
// parts often line up and look like a stride that they aren't.

import random

import ./chance { one_of }
import ./model { Write }

// One piece, or three or more evenly spaced ones. The offset is from the start of the frame.
pub data Part { offset: Int, length: Int, count: Int = 1, step: Int = 0 }

// A write's sequence number steps with each frame, and with each of its worker's writes in a frame.
pub data Trajectory {
  workers: List<List<Part>>,
  spacing: Int,
  frame_sequence_step: Int = 1,
  write_sequence_step: Int = 0,
}

pub fn Trajectory.writes(self, frames: Int) -> List<Write> {
  var rng = random.new(frames), writes = List<Write>()
  for frame in 0..frames {
    start = @spacing.abs() * (if @spacing < 0 { frames - 1 - frame } else { frame })
    for worker, parts in @workers {
      var sequence = frames + frame * @frame_sequence_step
      for part in parts {
        for index in 0..part.count {
          offset = start + part.offset + index * part.step
          writes.push(Write { worker, offset, bytes: rng.bytes(part.length), sequence })
          sequence += @write_sequence_step
        }
      }
    }
  }

  writes
}

// How many frames it takes to have some number of pieces.
pub fn Trajectory.frames_for(self, pieces: Int) -> Int {
  pieces.ceil_div(@workers.sum(parts => parts.sum(part => part.count)))
}

// Enough frames for each worker to fill its lookahead, and for the first and the last to be apart.
pub fn Trajectory.settled_frames(self) -> Int {
  fewest = @workers.map(parts => parts.sum(part => part.count)).min() else panic("it has workers")
  400.ceil_div(fewest) + 400 / max(@spacing.abs(), 1) + 4
}

// Frames that follow each other up or down the file. Each holds headers, which one worker writes,
// and arrays, whose atoms are dealt out to the workers in turn or in blocks.
pub fn orderly(edit rng: random.Rng) -> Trajectory {
  workers = rng.between(1, 3)
  var parts = List.filled(workers, List<Part>()), size = 0
  var (length, atoms) = (1, 3 * workers)
  for at in 0..rng.between(1, 8) {
    if rng.chance(0.3) { length = rng.between(1, 3) }
    if at == 0 or rng.chance(0.2) {
      atoms = workers * one_of(edit rng, [3, 4, 5, 8, 9, 16, 17, 70]) + one_of(edit rng, [0, 0, 1])
    }

    if at > 0 and rng.chance(0.3) {
      parts[rng.below(workers)].push(Part { offset: size, length })
      size += length
    } else {
      deal(edit rng, Part { offset: size, length, count: atoms }, edit parts)
      size += atoms * length + one_of(edit rng, [0, 0, 0, 1])
    }
  }

  if rng.chance(0.3) {
    for edit each in parts { rng.shuffle(edit each) }
  }

  write_sequence_step = one_of(edit rng, [0, 0, 1])
  pieces = parts[0].sum(part => part.count)
  Trajectory {
    workers: parts,
    spacing: one_of(edit rng, [size, size, size + 1, -size]),
    frame_sequence_step: if write_sequence_step == 1 { pieces } else { rng.between(-1, 1) },
    write_sequence_step,
  }
}

fn deal(edit rng: random.Rng, array: Part, edit workers: [List<Part>]) {
  (is_in_blocks, is_backward) = (rng.chance(0.15), rng.chance(0.15))
  step = if is_in_blocks { array.length } else { array.length * workers.size }
  var offset = array.offset
  for worker in 0..workers.size {
    count = (array.count - worker).ceil_div(workers.size)
    workers[worker].push(
      if is_backward {
        Part { offset: offset + (count - 1) * step, length: array.length, count, step: -step }
      } else {
        Part { offset, length: array.length, count, step }
      }
    )

    offset += if is_in_blocks { count * array.length } else { array.length }
  }
}

// Parts that overlap themselves and each other, in frames that may overlap too.
pub fn tangled(edit rng: random.Rng) -> Trajectory {
  workers = List.filled_by(rng.between(1, 3), _ => List.filled_by(rng.between(1, 8), _ => Part {
    offset: 80 + 2 * rng.below(12),
    length: one_of(edit rng, [1, 1, 1, 2, 5]),
    count: one_of(edit rng, [1, 1, 3, 3, 4, 12, 20]),
    step: one_of(edit rng, [2, 2, 2, 4, 3, 1, 0, -2, -4]),
  }))

  Trajectory {
    workers,
    spacing: one_of(edit rng, [200, 200, 64, 24, 6, 1, 0, -24]),
    frame_sequence_step: one_of(edit rng, [0, 1, 1, 7, -1]),
    write_sequence_step: one_of(edit rng, [0, 0, 1]),
  }
}

pub fn either(edit rng: random.Rng) -> Trajectory {
  if rng.chance(0.5) { orderly(edit rng) } else { tangled(edit rng) }
}
