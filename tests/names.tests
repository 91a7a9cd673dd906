// A run carries the name of its file.

import manywriters { File, Run, Writer }

import ./helpers/old_runs { saved_run }

// One of two workers, who write two bytes each.
fn run_of(name: Str, worker: Size, text: Str) -> Run {
  var writer = Writer.new(worker, 2, name: name)
  writer.write(2 * worker, text, 1)
  writer.close()
}

fn step_100(worker: Size) -> Run { run_of("step 100", worker, ["aa", "bb"][worker]) }
fn step_200(worker: Size) -> Run { run_of("step 200", worker, ["cc", "dd"][worker]) }

test "a file's runs open in either order, and tell its name" {
  first = each(0, 1)
  file = File.open([step_100(first), step_100(1 - first)])
  expect file.read(0, 9) == "aabb".bytes and file.name == "step 100"
}

fn expect_told_back(name: Str) {
  file = File.open([run_of(name, 0, "aa"), run_of(name, 1, "bb")])
  expect file.read(0, 9) == "aabb".bytes and file.name == name
  expect file.index_size == File.open([run_of("", 0, "aa"), run_of("", 1, "bb")]).index_size
}

test "any name is told back, and doesn't count in the index's size" (name: Text) {
  expect_told_back(name)
}

test "a name may be longer than a block, or look like padding or a trailer" {
  expect_told_back(each("step ".repeat(1000), "\0\0", "MWF1"))
}

test "a run that an earlier version saved has the empty name, as does one that's given none" {
  var writer = Writer.new(1, 2)
  writer.write(2, "bb", 1)
  file = File.open([saved_run("v5-aabb-0.run", 4096), writer.close()])
  expect file.read(0, 9) == "aabb".bytes and file.name == ""
}

fn with_name_flipped(run: Run, bit: Int) -> Run {
  var bytes = copy run.bytes
  start = bytes.find_bytes("step 100") else panic("the run has its name")
  bytes[start + bit / 8] ^= u8(1 << (bit % 8))
  Run.from_bytes(bytes) else panic("whole")
}

test "a name with any bit flipped is refused, even if that's so in every run" {
  bit = each(0..64)
  (first, second) = (with_name_flipped(step_100(0), bit), with_name_flipped(step_100(1), bit))
  expect File.open([first, step_100(1)]) fails :damaged_index(0)
  expect File.open([step_100(0), second]) fails :damaged_index(1)
  expect File.open([first, second]) fails :damaged_index(0)
}

test "runs of two checkpoints don't open as one" {
  expect File.open([step_100(0), step_200(1)]) fails :different_name(1)
  expect File.open([step_200(0), step_100(1)]) fails :different_name(1)
  expect File.open([saved_run("v5-aabb-0.run", 4096), step_100(1)]) fails :different_name(1)
}

test "names have to be exactly the same" {
  other = each("Step 100", "step 100 ", "step 100\0", "step 10", "")
  expect File.open([step_100(0), run_of(other, 1, "bb")]) fails :different_name(1)
}

test "a different name is reported before any fault in the set of workers" {
  expect File.open([step_100(0), step_200(0)]) fails :different_name(1)
  expect File.open([step_100(0), step_100(1), step_200(each(0, 1))]) fails :different_name(2)

  of_nine = Writer.new(5, 9, name: "step 100").close()
  expect File.open([of_nine, step_100(0), step_200(1), step_200(0)]) fails :different_name(2)
}

test "an unfinished or damaged run is reported before a different name" {
  expect File.open([step_100(0), step_200(1), Writer.new(0, 2).run()]) fails :unfinished_run(2)

  damaged = with_name_flipped(step_100(1), 0)
  expect File.open([step_100(0), step_200(1), damaged]) fails :damaged_index(2)
}
