// Draws layouts that are hard to merge, and checks that none takes much longer to open than as many
// irregular pieces do.

import manywriters { File, Run, Writer }
import random

import ../tests/helpers/chance { one_of }
import ../tests/helpers/runs { close_all }

const layouts = 60

// The rule is five times as long, or a second. The scripts share a machine, so this allows twice
// that, in the best of a few tries.
const max_ratio = 10
const min_limit = 2s
const tries = 3

type Job { writers: List<Writer>, pieces: Int = 0 }

fn Job.new(workers: Int) -> Job {
  Job { writers: List.filled_by(workers, worker => Writer.new(worker, workers)) }
}

fn Job.write(edit self, turn: Int, offset: Int, bytes: [u8], sequence: Int) {
  @writers[turn % @writers.size].write(offset, bytes, sequence)
  @pieces += 1
}

fn Job.close(take self) -> List<Run> { close_all(take @writers) }

// Any number up to the most, with each order of size as likely as the next.
fn up_to(edit rng: random.Rng, most: Int) -> Int {
  low = 1 << rng.below(u64(most).bit_width())
  min(rng.between(low, 2 * low - 1), most)
}

// Frames of long pieces, which share out each one evenly or not, and perhaps with gaps.
fn Job.add_slabs(edit self, edit rng: random.Rng, size: Int, frames: Int) {
  count = one_of(edit rng, [@writers.size, up_to(edit rng, 1000), size / frames / 4096])
  (frame_size, gap) = (size / frames, one_of(edit rng, [0, 0, 9]))
  bytes = List.filled(frame_size / count + 1, u8(1))
  for frame in 0..frames {
    for at in 0..count {
      (from, to) = (frame_size * at / count, frame_size * (at + 1) / count - rng.between(0, gap))
      @write(at, frame * frame_size + from, bytes[..to - from], frame)
    }
  }
}

// Many nests of one shape at random places. Their pieces may be neighbors or far apart, and each
// has a row in every frame from some one on.
fn Job.add_nests(edit self, edit rng: random.Rng, size: Int, rows: Int, pieces: Int) {
  count = one_of(edit rng, [3, 3, up_to(edit rng, 1000)])
  bytes = List.filled(one_of(edit rng, [1, 4, 8]), u8(2))
  (widest, is_shared) = (one_of(edit rng, [1, 1, 2, 12, 512, size / count / 8]), rng.chance(0.6))
  (rate, row_rate) = (Int(rng.chance(0.2)), rng.below(2))
  for nest in 0..max(pieces / count / rows, 1) {
    step = bytes.size * if is_shared { widest } else { up_to(edit rng, widest) }
    (start, sequence) = (rng.below(size / rows), rng.between(0, 2 * rows))
    for row in rng.below(rows)..rows {
      for at in 0..count {
        offset = start + size / rows * row + at * step
        @write(nest, offset, bytes, sequence + at * rate + row * row_rate)
      }
    }
  }
}

// Blocks of cells that are written at strides of 1, 2, 4 and so on, or of 1, 3, 9. Their sequence
// numbers may rise along each level, and cross those of the others.
fn Job.add_levels(edit self, edit rng: random.Rng, pieces: Int) {
  (blocks, base) = (one_of(edit rng, [1, 4, 64]), one_of(edit rng, [2, 2, 3]))
  (most, rate) = (pieces / blocks, rng.below(2))
  var steps: List<Int> = [1]
  while steps[steps.size - 1] * base < most { steps.push(steps[steps.size - 1] * base) }
  cells = steps[steps.size - 1] + one_of(edit rng, [1, 1, up_to(edit rng, most / 2)])
  if rng.chance(0.5) { steps.reverse() }
  for block in 0..blocks {
    for pass, step in steps {
      for cell in 0..cells by step {
        @write(block, 8 * (block * cells + cell), [u8(3); 8], pass + cell * rate)
      }
    }
  }
}

fn any_job(edit rng: random.Rng) -> Job {
  var job = Job.new(one_of(edit rng, [1, 8, 512, 512]))
  (size, frames) = (1 << rng.between(22, 28), one_of(edit rng, [1, 3, 10]))
  if rng.chance(0.6) { job.add_slabs(edit rng, size, frames) }
  for _ in 0..rng.between(1, 2) {
    pieces = one_of(edit rng, [1000, 200_000, 200_000, 1_200_000])
    if rng.chance(0.3) {
      job.add_levels(edit rng, pieces)
    } else {
      job.add_nests(edit rng, size, frames, pieces)
    }
  }

  job
}

fn irregular_runs(pieces: Int) -> List<Run> {
  var job = Job.new(512), rng = random.new(0)
  for at in 0..pieces { job.write(at, 8 * at, [u8(1); 8], 8 * at + rng.below(1000)) }
  job.close()
}

fn time_to_open(take runs: List<Run>) -> Duration {
  start = Clock.monotonic()
  _ = File.open(runs)
  Clock.monotonic() - start
}

fn opens_quickly(seed: Int) -> Bool {
  var rng = random.new(seed)
  job = any_job(edit rng)
  pieces = job.pieces
  took = time_to_open(job.close())
  Console.print("layout {seed}: {pieces} pieces, {took}")
  took <= min_limit or took <= time_to_open(irregular_runs(pieces)) * max_ratio
}

fn main() -> u8 {
  var status = u8(0)
  for seed in 0..layouts {
    if List.filled(tries, seed).any(opens_quickly) { continue }

    Log.line("layout {seed} is slow to open")
    status = 1
  }

  status
}
