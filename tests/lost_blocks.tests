// Recovering runs that a bad copy has dropped blocks from.

import manywriters { File, Run, Writer }

import ./crashed { close_all, save, told, without_blocks }

// Two workers commit 0 to 4, in a block each.
fn five_steps(is_closed: Bool) -> List<Run> {
  var writers = List.filled_by(2, worker => Writer.new(worker, 2, name: "md"))
  for step in 0..5 {
    for worker, edit writer in writers {
      writer.write(2 * step + worker, "a", step)
      writer.commit(step)
    }
  }

  if is_closed { close_all(writers) } else { writers.map(save) }
}

test "a run that lost a block before a commit is damaged, unless the ceiling is before the loss" {
  [good, whole] = five_steps(each(true, false)) else panic("there are two")
  bad = without_blocks(whole, 1)
  expect File.recover([good, bad]) fails :damaged_index(1)
  expect File.recover([bad, good]) fails :damaged_index(0)
  expect File.recover([good, bad], ceiling: each(1, 4)) fails :damaged_index(1)
  expect told(File.recover([good, bad], ceiling: 0)) == (0, "aa")
}

test "a run that lost only its last block recovers at the commit before" {
  [good, whole] = five_steps(false) else panic("there are two")
  expect told(File.recover([good, without_blocks(whole, 4)])) == (3, "aaaaaaaa")
}

test "a run that lost its first block is damaged, with any ceiling" {
  [good, whole] = five_steps(each(true, false)) else panic("there are two")
  expect File.recover([good, without_blocks(whole, 0)], each(-1, 0, 4)) fails :damaged_index(1)
}

// Four workers commit 200 frames of 2,000 atoms. Each byte is its frame's number.
fn long_job() -> List<Run> {
  List.filled_by(4, worker => {
    var writer = Writer.new(worker, 4)
    for frame in 0..200 {
      for atom in worker..2000 by 4 {
        writer.write(24 * (2000 * frame + atom), [u8(frame); 24], frame)
      }

      writer.commit(frame)
    }

    save(writer)
  })
}

test "a long job that lost a block goes back only if it's asked to, and can then be resumed" {
  var runs = long_job()
  expect runs.all(run => run.block_count() == 600)

  runs[2] = without_blocks(runs[2], each(30, 31))
  expect File.recover(runs) fails :damaged_index(2)

  ten_frames = List.filled_by(480_000, at => u8(at / 48_000))
  recovered = File.recover(runs, ceiling: 9)
  expect recovered.commit == 9 and recovered.file.read(0, 999_999) == ten_frames

  resumed = File.recover(recovered.resume().map(save))
  expect resumed.commit == 9 and resumed.file.read(0, 999_999) == ten_frames
}

test "a copy of the run itself after its last commit isn't taken for a loss" {
  var writer = Writer.new(0, 1)
  writer.write(0, "a", 0)
  writer.commit(0)
  writer.write(1, save(writer).bytes, 1)
  writer.write(100_000, "x".repeat(8192), 1)
  expect told(File.recover([save(writer)])) == (0, "a")
}

// The records from before it was resumed say that they're further on than they are, even here.
test "nor is a saved run that was resumed after a loss" {
  [good, whole] = five_steps(false) else panic("there are two")
  held = File.recover([good, without_blocks(whole, 1, 3)], ceiling: 0).resume().map(save)[1]

  var writer = Writer.new(0, 1)
  writer.write(0, "a", 0)
  writer.commit(0)
  writer.write(1, held.bytes, 1)
  writer.write(100_000, "x".repeat(8192), 1)
  expect told(File.recover([save(writer)])) == (0, "a")
}
