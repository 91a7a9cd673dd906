// Runs whose data has other runs in it, as an archive of checkpoints does.

import manywriters { File, Run, Writer }
import random

import ./helpers/model { Write, write_runs }
import ./helpers/old_runs { saved, saved_run }

fn expect_to_open_only_whole(closed: Run, contents: [u8]) {
  expect File.open([closed]).read(0, contents.size + 1) == contents

  for size in 0..closed.bytes.size by closed.block_size {
    cut = Run.from_bytes(copy closed.bytes[..size], closed.block_size) else panic("whole")
    expect File.open([cut]) fails :unfinished_run(0) | :damaged_index(0)
  }
}

test "an unfinished run doesn't open as the saved run that it holds" {
  block_size = each(4096, 1)
  var first = Writer.new(0, 1, block_size, each("", "step 100"))
  var second = Writer.new(0, 1, block_size, each("", "step 100"))
  first.write(0, "old", 1)
  held = each(first.close(), saved_run("v5-old-in-blocks-of-{block_size}.run", block_size))
  expect File.open([held]).read(0, 9) == "old".bytes

  second.write(0, held.bytes, 1)
  expect_to_open_only_whole(second.close(), held.bytes)
}

// The runs have only a few shapes, so that one's index often fits another's trailer.
fn any_saved_run(edit rng: random.Rng, block_size: Int) -> List<u8> {
  writes = List.filled_by(rng.below(3), at => {
    Write { worker: 0, offset: 5 * at, bytes: rng.bytes(3), sequence: 1 }
  })

  write_runs(writes, 1, block_size)[0].bytes
}

// One of any version, or an archive of them.
fn any_held_run(edit rng: random.Rng, block_size: Int) -> List<u8> {
  match rng.below(6) {
    0 => copy saved[rng.below(saved.size)].1
    1 => saved_run("v5-idle-0.run").bytes
    2 => any_archive(edit rng, block_size).0.bytes
    else => any_saved_run(edit rng, block_size)
  }
}

// Returns the closed run of a file that's mostly other runs, and that file's bytes.
fn any_archive(edit rng: random.Rng, block_size: Int) -> (Run, List<u8>) {
  name = ["", "archive", "\0"][rng.below(3)]
  var writer = Writer.new(0, 1, block_size, name), contents = List<u8>()
  for _ in 0..rng.between(1, 4) {
    is_run = rng.chance(0.7)
    bytes = if is_run { any_held_run(edit rng, block_size) } else { List.filled(16, u8('x')) }
    writer.write(contents.size, bytes, 1)
    contents.extend(bytes)
  }

  (writer.close(), contents)
}

test "a run that holds other runs opens whole, and not when it's cut short" (seed: u64) {
  var rng = random.new(seed)
  block_size = [1, 4, 16][rng.below(3)]
  (closed, contents) = any_archive(edit rng, block_size)
  expect_to_open_only_whole(closed, contents)
}

test "a run that an earlier version saved still opens, though it begins with one of today's" {
  held = File.open([saved_run("v5-archive-0.run")]).read(0, 1000)
  inner = File.open([Run.from_bytes(held, 16) else panic("whole")])
  expect inner.read(0, 9) == "new".bytes and inner.name == "step 100"
}
