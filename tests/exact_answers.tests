// Small jobs with their exact answers, down to the words of each error. Several show a limit that
// README.md warns of.

import manywriters { File, Run, Writer, max_file_size }

import ./helpers/jobs { stepped_writers }
import ./helpers/runs { close_all, cut, flipped, save, text_of, told, without_blocks }
import ./helpers/model { Write, expect_same_as_plain }

fn write_error(edit writer: Writer, offset: Int, text: Str, sequence: Int) -> Text {
  writer.write(offset, text, sequence) catch error { return "{error}" }
  "accepted"
}

fn commit_error(edit writer: Writer, number: Int) -> Text {
  writer.commit(number) catch error { return "{error}" }
  "accepted"
}

fn open_error(take runs: List<Run>) -> Text {
  _ = File.open(runs) catch error { return "{error}" }
  "accepted"
}

fn recover_error(take runs: List<Run>, ceiling: Int) -> Text {
  _ = File.recover(runs, ceiling) catch error { return "{error}" }
  "accepted"
}

fn five_steps() -> (Run, Run) {
  [first, second] = close_all(stepped_writers(5)) else panic("there are two")
  expect first.block_count() == 6 and second.block_count() == 6
  (first, second)
}

test "even an empty write is refused if it's out of range, and its offset is checked first" {
  var writer = Writer.new(0, 1)
  writer.write(0, "a", 0)
  expect write_error(edit writer, max_file_size, "", 0) == "accepted"
  expect write_error(edit writer, max_file_size + 1, "", 0)
    == "a write at 72057594037927937 would be outside 0 to 72057594037927936"
  expect write_error(edit writer, 5, "", -1) == "the sequence number -1 is negative"
  expect writer.write(-1, "a", -1) fails :offset_out_of_range(-1)
  expect commit_error(edit writer, -1) == "the commit number -1 is negative"

  file = File.open([writer.close()])
  expect text_of(file) == "a" and file.size() == 1
}

test "runs that don't make a file say why" {
  (first, second) = five_steps()
  expect open_error([first, cut(second, 5)]) == "run 1 wasn't closed, or has lost its end"
  expect open_error([first, first]) == "worker 0 has more than one run"
  expect open_error([first, Writer.new(1, 3, name: "md").close()])
    == "runs 0 and 1 disagree on the number of workers"
  expect recover_error([first, second], -1) == "the runs share no commit that can be recovered"
}

test "a block that's there twice stops opening, and takes recovering back with no error" {
  (first, second) = five_steps()
  bytes = concat([second.bytes[..2 * 4096], second.bytes[4096..]])
  runs: List<Run> = [first, Run.from_bytes(bytes) else panic("whole")]
  expect open_error(runs) == "the index of run 1 is damaged"
  expect told(File.recover(runs)) == (1, "aaaa")
}

test "a flipped bit in the data isn't noticed" {
  (first, second) = five_steps()
  runs: List<Run> = [flipped(first, 8), second]
  expect text_of(File.open(runs)) == "`aaaaaaaaa"
  expect told(File.recover(runs)) == (4, "`aaaaaaaaa")
}

test "a flipped bit in an earlier commit's record stops recovering, but not opening" {
  (first, second) = five_steps()
  runs: List<Run> = [first, flipped(second, 16_364)]
  expect text_of(File.open(runs)) == "aaaaaaaaaa"
  expect File.recover(runs, ceiling: each(4, 0)) fails :damaged_index(1)
}

test "a resume's records show a lost block, even one that held only abandoned data" {
  var writer = Writer.new(0, 1)
  writer.write(0, "a", 0)
  writer.commit(0)
  writer.write(1, "b".repeat(8192), 1)
  expect writer.run().block_count() == 3

  run = save(File.recover([save(writer)]).resume()[0])
  expect run.block_count() == 5 and told(File.recover([run])) == (0, "a")
  expect File.recover([without_blocks(run, 1)]) fails :damaged_index(0)
  expect told(File.recover([without_blocks(run, 1)], ceiling: 0)) == (0, "a")
}

test "runs of two jobs that have no name mix with no error" {
  a = close_all(stepped_writers(3, "a", name: ""))
  b = close_all(stepped_writers(3, "b", name: ""))
  expect text_of(File.open([a[0], b[1]])) == "ababab"
  expect told(File.recover([a[0], b[1]])) == (2, "ababab")
}

test "two series in turn may take four entries" {
  (first, second, size, entries) = each((24, 8, 1_008_000, 4), (8, 24, 1_024_000, 2))
  var writes = List<Write>()
  for step in 0..1000 {
    for (start, length) in [(0, first), (1_000_000, second)] {
      bytes = List.filled(length, u8.wrap(step))
      writes.push(Write { worker: 0, offset: start + length * step, bytes, sequence: step })
    }
  }

  file = expect_same_as_plain(writes, 1)
  expect file.size() == size
  expect file.index_size.entries == entries and file.index_size.extents == entries
}
