// Saves, damages, closes and reads runs, for the tests and the scripts.

import manywriters { File, Recovered, Run, Writer }

// Saves a run's first blocks, and puts them back.
pub fn cut(run: Run, blocks: Int) -> Run {
  Run.from_bytes(copy run.bytes[..blocks * run.block_size], run.block_size) else panic("whole")
}

// A bad copy of a run, which lacks some blocks from the first of these on.
pub fn without_blocks(run: Run, first: Int, count: Int = 1) -> Run {
  (from, to) = (first * run.block_size, (first + count) * run.block_size)
  Run.from_bytes(concat([run.bytes[..from], run.bytes[to..]]), run.block_size) else panic("whole")
}

pub fn save(writer: Writer) -> Run { cut(writer.run(), writer.run().block_count()) }

pub fn flipped(run: Run, at: Int, bit: Int = 0) -> Run {
  var bytes = copy run.bytes
  bytes[at] ^= u8(1 << bit)
  Run.from_bytes(bytes, run.block_size) else panic("whole")
}

pub fn close_all(take writers: List<Writer>) -> List<Run> {
  var runs = List<Run>()
  for writer in take writers { runs.push(writer.close()) }
  runs
}

pub fn text_of(file: File) -> Text { file.read(0, file.size() + 1).utf8_lossy() }

// The commit and the whole file.
pub fn told(recovered: Recovered) -> (Int, Text) { (recovered.commit, text_of(recovered.file)) }
