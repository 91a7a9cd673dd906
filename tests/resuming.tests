// Resuming a recovered file, and what becomes of runs from different attempts.

import manywriters { File, Writer }

import ./helpers/jobs { crashed_job, resumed_job }
import ./helpers/runs { close_all, cut, flipped, save, text_of, told }

test "a resumed job appends to its old runs, and its file has none of the abandoned writes" {
  block_size = each(1, 16, 4096)
  (before, after) = (crashed_job(block_size).runs, resumed_job(block_size).runs)
  for worker, run in after {
    expect run.bytes.starts_with(before[worker].bytes) and run.block_size == block_size
  }

  file = File.open(after)
  expect text_of(file) == "aabbCcddgghh" and file.name == "md"
  expect told(File.recover(after)) == (30, "aabbCcddgghh")
  expect told(File.recover(after, ceiling: 20)) == (20, "aabbccdd")
}

test "commits of one number aren't shared if they were made in different attempts" {
  recovered = File.recover([crashed_job().runs[0], resumed_job().runs[1]])
  expect told(recovered) == (20, "aabbccdd")

  var writers = recovered.resume()
  writers[0].write(8, "i", 3)
  writers[1].write(10, "j", 3)
  for edit writer in writers { writer.commit(30) }
  expect told(File.recover(writers.map(save))) == (30, "aabbccddi\0j")

  // The new attempt isn't the one that only worker 1's run had begun.
  expect told(File.recover([save(writers[0]), resumed_job().runs[1]])) == (20, "aabbccdd")
}

test "closed runs can be resumed at an earlier commit, which at once abandons the later ones" {
  closed = resumed_job().runs
  var writers = File.recover(closed, ceiling: 10).resume()
  expect File.open(writers.map(save)) fails :unfinished_run(0)
  expect told(File.recover(writers.map(save))) == (10, "aabb")

  writers[0].write(4, "k", 2)
  runs = close_all(writers)
  expect text_of(File.open(runs)) == "aabbk"
  expect told(File.recover(runs)) == (10, "aabb")
  expect File.open([runs[0], closed[1]]) fails :different_attempt(1)
  expect told(File.recover([runs[0], closed[1]])) == (10, "aabb")
}

test "a different attempt is reported after every other fault" {
  (resumed, fresh) = (resumed_job().runs, Writer.new(0, 2, name: "md").close())
  expect File.open([resumed[1], fresh]) fails :different_attempt(1)
  expect File.open([resumed[1], fresh, resumed[0]]) fails :repeated_worker(0)
  expect File.open([resumed[1], fresh, Writer.new(0, 2).close()]) fails :different_name(2)
}

test "the writers come in order of worker, each with its own block size" {
  var first = Writer.new(0, 2, 5), second = Writer.new(1, 2, 64)
  first.commit(0)
  second.commit(0)
  writers = File.recover([second.close(), first.close()]).resume()
  expect writers.map(writer => writer.run().block_size) == [5, 64]
}

test "wherever a resumed run is cut, it gives the last commit that had returned" {
  job = resumed_job(each(1, 16, 4096))
  files: List<(Int, Text)> = [(10, "aabb"), (20, "aabbccdd"), (30, "aabbCcddgghh")]
  for blocks in 0..=job.runs[1].block_count() {
    runs = [job.runs[0], cut(job.runs[1], blocks)].list()
    if job.blocks_at.find_last_where(needed => needed <= blocks) is some(last) {
      expect told(File.recover(runs)) == files[last]
    } else {
      expect File.recover(runs) fails :no_commit(1)
    }
  }
}

fn lone_run(name: Str) -> manywriters.Run {
  var writer = Writer.new(0, 1, 1, name)
  writer.write(0, "old", 1)
  writer.commit(1)
  writer.write(0, "bad", 2)
  writer.commit(2)
  save(writer)
}

test "a flipped bit in what resuming wrote doesn't bring an abandoned commit back" {
  before = lone_run("md")
  run = save(File.recover([before], ceiling: 1).resume()[0])
  for at in before.bytes.size..run.bytes.size {
    recovered = File.recover([flipped(run, at, at % 8)]) catch error {
      expect error == :damaged_index(0)
      continue
    }

    expect told(recovered) == (1, "old")
  }
}

// The name is the last of the magic bytes.
test "resuming doesn't complete a commit that was cut short" {
  whole = lone_run("R")
  torn = cut(whole, whole.block_count() - 1)
  run = save(File.recover([torn]).resume()[0])
  for blocks in torn.block_count()..=run.block_count() {
    expect told(File.recover([cut(run, blocks)])) == (1, "old")
  }
}

test "a resumed run that holds its own closed self is still unfinished" {
  closed = resumed_job(16).runs
  var writers = File.recover(closed, ceiling: 10).resume()
  writers[0].write(0, "12345678", 2)
  writers[0].write(0, closed[0].bytes, 2)
  expect save(writers[0]).bytes.ends_with(closed[0].bytes)
  expect File.open([save(writers[0]), closed[1]]) fails :damaged_index(0)
  expect told(File.recover([save(writers[0]), closed[1]])) == (10, "aabb")
}
