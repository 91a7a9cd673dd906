// Recovering the runs of a job that crashed.

import manywriters { File, Run, Writer }

import ./helpers/jobs { crashed_job }
import ./helpers/runs { cut, flipped, save, told }
import ./helpers/old_runs { saved, saved_run }

test "a crashed job doesn't open, and recovers in either order at its highest shared commit" {
  runs = crashed_job().runs
  expect File.open(runs) fails :unfinished_run(0)

  recovered = File.recover(each(runs, runs.reversed()))
  expect told(recovered) == (20, "aabbccdd") and recovered.file.name == "md"
}

test "a ceiling gives the highest shared commit that's no higher" {
  runs = crashed_job().runs
  expect told(File.recover(runs, ceiling: each(20, 30))) == (20, "aabbccdd")
  expect told(File.recover(runs, ceiling: each(10, 19))) == (10, "aabb")
  expect File.recover(runs, ceiling: each(9, -1)) fails :no_shared_commit
}

fn idle_run(worker: Size, numbers: [Int], name: Str = "md", workers: Size = 2) -> Run {
  var writer = Writer.new(worker, workers, name: name)
  for number in numbers { writer.commit(number) }
  save(writer)
}

test "workers may commit different numbers, and have no writes" {
  expect told(File.recover([idle_run(0, [1, 2, 4]), idle_run(1, [2, 3, 5])])) == (2, "")
  expect File.recover([idle_run(0, [1, 4]), idle_run(1, [2, 3])]) fails :no_shared_commit
}

test "names and workers are checked as in opening, before any commit is looked for" {
  first = crashed_job().runs[0]
  expect File.recover([]) fails :missing_worker(0)
  expect File.recover([first]) fails :missing_worker(1)
  expect File.recover([first, idle_run(each(0, 1), [each(7, 10)], "other")]) fails :different_name(
    1
  )
  expect File.recover([first, idle_run(1, [7], workers: 3)]) fails :different_worker_count(1)
  expect File.recover([first, idle_run(0, [7])]) fails :repeated_worker(0)
}

test "a run with no commit is reported first, whatever its name" {
  first = crashed_job().runs[0]
  bare = each(idle_run(1, []), Writer.new(1, 2, name: each("md", "other")).close())
  expect File.recover([first, bare]) fails :no_commit(1)
  expect File.recover([first, idle_run(1, [10], "other"), bare, bare]) fails :no_commit(2)
}

test "no run that was saved before version 7 has a commit" {
  first = crashed_job().runs[0]
  for (name, _) in saved {
    if name.starts_with("v7-") { continue }

    expect File.recover([first, saved_run(name, 1)]) fails :no_commit(1)
  }
}

test "nor has one whose data is a committed run, just where that run began" {
  archive = saved_run("v5-archive-of-commits-0.run")
  expect File.recover([archive]) fails :no_commit(0)

  held = Run.from_bytes(File.open([archive]).read(0, 1000), 16) else panic("whole")
  expect archive.bytes.starts_with(held.bytes) and told(File.recover([held])) == (1, "new")
}

test "damage to a closing index doesn't stop a run's commits from being recovered" {
  var writer = Writer.new(0, 1)
  writer.write(0, "aa", 1)
  writer.commit(1)
  closed = writer.close()
  damaged = flipped(closed, closed.bytes.size - 5)
  expect File.open([damaged]) fails :damaged_index(0)
  expect told(File.recover([damaged])) == (1, "aa")
}

test "the first run that's damaged or has no commit is the one that's reported" {
  runs = crashed_job().runs
  name_at = runs[1].bytes.find_bytes("md") else panic("a record has the name")
  damaged = flipped(runs[1], each(0, name_at))
  expect File.recover([runs[0], damaged, idle_run(1, [])]) fails :damaged_index(1)
  expect File.recover([runs[0], idle_run(1, []), damaged]) fails :no_commit(1)
}

test "a flipped bit in a record gives an error, or the commit before if that hides the last one" {
  var writer = Writer.new(0, 1, 1, "md")
  writer.write(0, "aa", 1)
  writer.commit(1)
  second_at = writer.run().bytes.size
  writer.write(1, "bb", 2)
  writer.commit(2)
  run = save(writer)
  for at in 10..run.bytes.size {
    if second_at <= at < second_at + 2 { continue }

    damaged = flipped(run, at, at % 8)
    if run.bytes.size - at is 1..=4 | 9..=16 {
      expect told(File.recover([damaged])) == (1, "aa")
    } else {
      expect File.recover([damaged]) fails :damaged_index(0)
    }
  }
}

test "a saved run among the data doesn't pass for a commit, wherever the run is cut" {
  block_size = each(1, 16, 4096)
  var other = Writer.new(0, 1, block_size, "md"), own = Writer.new(0, 1, block_size, "md")
  other.write(0, each("old", "new"), 1)
  other.commit(1)
  other.write(3, "er", 2)
  other.commit(2)
  held = if each(false, true) { other.close() } else { save(other) }

  own.write(0, "old", 1)
  own.commit(1)
  committed = own.run().block_count()
  own.write(0, held.bytes, 2)
  run = own.close()
  for blocks in 0..committed { expect File.recover([cut(run, blocks)]) fails :no_commit(0) }
  for blocks in committed..=run.block_count() {
    expect told(File.recover([cut(run, blocks)])) == (1, "old")
  }
}

test "a run recovers the same if it's put back with another block size" {
  runs = crashed_job(16).runs.map(run => {
    Run.from_bytes(copy run.bytes, each(1, run.bytes.size)) else panic("whole")
  })

  expect told(File.recover(runs)) == (20, "aabbccdd")
}
