// The job of two workers that the tests of recovering and resuming start from.

import manywriters { File, Recovered, Run, Writer }

// Saves a run's first blocks, and puts them back.
pub fn cut(run: Run, blocks: Int) -> Run {
  Run.from_bytes(copy run.bytes[..blocks * run.block_size], run.block_size) else panic("whole")
}

pub fn save(writer: Writer) -> Run { cut(writer.run(), writer.run().block_count()) }

pub fn close_all(take writers: List<Writer>) -> List<Run> {
  var runs = List<Run>()
  for writer in take writers { runs.push(writer.close()) }
  runs
}

pub fn text_of(file: File) -> Text { file.read(0, file.size() + 1).utf8_lossy() }

// The commit and the whole file.
pub fn told(recovered: Recovered) -> (Int, Text) { (recovered.commit, text_of(recovered.file)) }

// `blocks_at` has the blocks of worker 1's run as each of its commits returned.
pub data Job { runs: List<Run>, blocks_at: List<Int> }

// Only worker 0 commits 30, and neither closes.
pub fn crashed_job(block_size: Int = 4096) -> Job {
  var first = Writer.new(0, 2, block_size, "md"), second = Writer.new(1, 2, block_size, "md")
  first.write(0, "aa", 1)
  first.commit(10)
  first.write(4, "cc", 2)
  first.commit(20)
  first.write(1, "XX", 9)
  first.write(8, "ee", 3)
  first.commit(30)

  second.write(2, "bb", 1)
  second.commit(10)
  at_10 = second.run().block_count()
  second.write(6, "dd", 2)
  second.commit(20)
  at_20 = second.run().block_count()
  second.write(10, "f".repeat(5000), 3)
  Job { runs: [save(first), save(second)], blocks_at: [at_10, at_20] }
}
