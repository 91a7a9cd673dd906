// The jobs of two workers that the tests of recovering, resuming and branching start from.

import manywriters { File, Run, Writer }

import ./runs { close_all, save }

// `blocks_at` has the blocks of worker 1's run as each of its commits returned.
pub data Job { runs: List<Run>, blocks_at: List<Int> }

// They recover as "aabbccdd", at commit 20. Only worker 0 commits 30, and neither closes. If it
// `goes_further`, each has also written past the end of that file.
pub fn crashed_job(block_size: Int = 4096, goes_further: Bool = true) -> Job {
  var first = Writer.new(0, 2, block_size, "md"), second = Writer.new(1, 2, block_size, "md")
  first.write(0, "aa", 1)
  first.commit(10)
  first.write(4, "cc", 2)
  first.commit(20)
  first.write(1, "XX", 9)
  if goes_further { first.write(8, "ee", 3) }
  first.commit(30)
  committed = save(first)
  for number in [30, 25] { expect first.commit(number) fails :not_higher(_, 30) }
  expect first.commit(-1) fails :negative_number(-1)
  expect first.run().bytes == committed.bytes

  second.write(2, "bb", 1)
  second.commit(10)
  at_10 = second.run().block_count()
  second.write(6, "dd", 2)
  second.commit(20)
  at_20 = second.run().block_count()
  if goes_further { second.write(10, "f".repeat(5000), 3) }
  Job { runs: [save(first), save(second)], blocks_at: [at_10, at_20] }
}

// That job's runs as version 7 saved them, where each ends with a commit.
pub fn base_runs(block_size: Int = 4096) -> List<Run> {
  crashed_job(block_size, goes_further: false).runs
}

// Each resumed worker adds two bytes of the text to the file, commits 30, and closes.
pub fn go_on(take writers: List<Writer>, text: Str) -> List<Run> {
  for worker, edit writer in writers {
    writer.write(8 + 2 * worker, text.bytes[2 * worker..][..2], 3)
    writer.commit(30)
  }

  close_all(writers)
}

// The crashed job is resumed at 20. Both commit 30, and close.
pub fn resumed_job(block_size: Int = 4096) -> Job {
  Job { runs, blocks_at } = crashed_job(block_size)
  var writers = File.recover(runs).resume()
  writers[0].write(8, "gg", 3)
  writers[0].write(4, "C", 2)
  writers[0].write(0, "Z", 0)
  writers[1].write(10, "hh", 3)
  for edit writer in writers {
    expect writer.commit(20) fails :not_higher(20, 20)
    writer.commit(30)
  }

  at_30 = writers[1].run().block_count()
  Job { runs: close_all(writers), blocks_at: blocks_at + [at_30] }
}

// Two workers that take turns with the file's bytes. They commit each step, in a block each.
pub fn stepped_writers(steps: Int, letter: Str = "a", name: Str = "md") -> List<Writer> {
  var writers = List.filled_by(2, worker => Writer.new(worker, 2, name: name))
  for step in 0..steps {
    for worker, edit writer in writers {
      writer.write(2 * step + worker, letter, step)
      writer.commit(step)
    }
  }

  writers
}
