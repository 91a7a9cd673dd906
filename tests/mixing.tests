// Jobs that branch at random, and mixes of all the runs that they ever had. In each step, every
// worker writes one byte, which says which job it is. So a step's bytes differ only in a bad mix.

import manywriters { File, OpenError, Run, Writer }
import random

import ./helpers/runs { close_all, cut }

const workers = 3

fn work(edit rng: random.Rng, take writers: List<Writer>, from: Int, job: u8) -> List<Run> {
  for step in from..from + rng.between(Int(from == 0), 3) {
    is_committed = step == 0 or rng.chance(0.8)
    for worker, edit writer in writers {
      writer.write(workers * step + worker, [job], step)
      if is_committed { writer.commit(step) }
    }
  }

  close_all(writers)
}

fn is_unmixed(file: File) -> Bool {
  steps = file.read(0, file.size())
  steps.chunks(workers).all(step => step == List.filled(workers, step[0]))
}

// Each worker's run is from one of two sets, and may be cut.
fn any_mix(edit rng: random.Rng, sets: [List<Run>]) -> List<Run> {
  pair = [rng.below(sets.size), rng.below(sets.size)]
  List.filled_by(workers, worker => {
    run = sets[pair[rng.below(2)]][worker]
    cut(run, if rng.chance(0.8) { run.block_count() } else { rng.below(run.block_count()) })
  })
}

test "no mix of runs has new writes from two copies, if each has a name of its own" (seed: u64) {
  var rng = random.new(seed)
  first = List.filled_by(workers, worker => Writer.new(worker, workers, 64, "md"))
  var copies: List<List<Run>> = [work(edit rng, first, 0, 1)]
  var sets = copy copies
  for job in 2..14 {
    at = rng.below(copies.size)
    is_new_copy = rng.chance(0.5)
    runs = if is_new_copy { any_mix(edit rng, sets) } else { copies[at] }
    recovered = File.recover(runs, rng.below(12)) catch error {
      expect is_new_copy and error is :different_name(_) | :no_commit(_)
      continue
    }

    next = recovered.commit + 1
    name: Text? = if is_new_copy or rng.chance(0.3) { "job {job}" } else { none }
    closed = work(edit rng, recovered.resume(name), next, u8(job))
    sets.push(closed)
    if is_new_copy { copies.push(closed) } else { copies[at] = closed }
  }

  for _ in 0..30 {
    runs = any_mix(edit rng, sets)
    expect is_unmixed(File.open(runs)) catch _ { true }
    expect is_unmixed(File.recover(runs).file) catch _ { true }
  }
}

fn error_of(take runs: List<Run>, is_opening: Bool) -> OpenError? {
  _ = (if is_opening { File.open(runs) } else { File.recover(runs).file }) catch error {
    return error
  }

  none
}

test "an error never says that two runs' names differ when they agree" (seed: u64) {
  var rng = random.new(seed)
  first = List.filled_by(workers, worker => Writer.new(worker, workers, 64, "md"))
  var sets: List<List<Run>> = [work(edit rng, first, 0, 1)]
  for _ in 0..8 {
    name = ["md", "hot", "cold"][rng.below(3)]
    sets.push(close_all(File.recover(sets[rng.below(sets.size)]).resume(name)))
  }

  for _ in 0..50 {
    runs = List.filled_by(workers, worker => sets[rng.below(sets.size)][worker])
    is_opening = rng.chance(0.2)
    error = error_of(runs, is_opening) else continue
    :different_name(position) = error else continue

    // It has to be true of the two runs that it names, or else of this one and an earlier one.
    named = "{error}".words().filter_map(word => word.to_int())
    others = if named.size > 1 { named } else { List.filled_by(position, at => at) }
    expect named.has(position) and others.any(other => {
      error_of([runs[other], runs[position]], is_opening) == :different_name(1)
    })
  }
}
