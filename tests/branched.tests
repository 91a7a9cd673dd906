// The job of two workers that the tests of new names branch from.

import manywriters { Run, Writer }

import ./helpers/jobs { close_all, save }

// They recover as "aabbccdd", at commit 20.
pub fn base_runs(block_size: Int = 4096) -> List<Run> {
  var first = Writer.new(0, 2, block_size, "md"), second = Writer.new(1, 2, block_size, "md")
  first.write(0, "aa", 1)
  first.commit(10)
  first.write(4, "cc", 2)
  first.commit(20)
  first.write(1, "XX", 9)
  first.commit(30)

  second.write(2, "bb", 1)
  second.commit(10)
  second.write(6, "dd", 2)
  second.commit(20)
  [save(first), save(second)]
}

// Each resumed worker adds two bytes of the text to the file, commits 30, and closes.
pub fn go_on(take writers: List<Writer>, text: Str) -> List<Run> {
  for worker, edit writer in writers {
    writer.write(8 + 2 * worker, text.bytes[2 * worker..][..2], 3)
    writer.commit(30)
  }

  close_all(writers)
}
