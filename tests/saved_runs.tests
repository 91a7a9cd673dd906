// Runs that earlier versions of the package saved. They have to open for as long as it's used.

import manywriters { File, Writer }

import ./helpers/jobs { base_runs, go_on }
import ./helpers/runs { text_of, told }
import ./helpers/model { plain_file }
import ./helpers/old_runs { committed_runs, mirrored_writes, saved_run, writes_of }

test "frames that version 1 saved forward and backward still read the same" {
  file = File.open(List.filled_by(2, worker => saved_run("v1-mirrored-{worker}.run", 1)))
  expect file.read(0, 1000) == plain_file(mirrored_writes())
  expect file.index_size.entries == 12
}

test "each kind of file that each version saved still reads the same" {
  (version, kind, entries) = each(
    (1, "strides", 3),
    (5, "strides", 3),
    (1, "trajectory", 61),
    (2, "trajectory", 6),
    (1, "scatter", 697),
    (2, "scatter", 665),
    (3, "scatter", 5),
    (1, "grids", 9),
    (2, "grids", 8),
    (5, "grids", 8),
    (1, "frames", 44),
    (2, "frames", 26),
    (3, "frames", 26),
    (5, "frames", 23),
  )

  file = File.open(List.filled_by(2, worker => saved_run("v{version}-{kind}-{worker}.run")))
  expected = plain_file(writes_of(kind))
  expect file.read(0, expected.size + 1) == expected
  for offset in 0..expected.size {
    expect file.read(offset, 3) == expected[offset..].first_items(3)
  }

  expect file.index_size.entries == entries
}

test "a writer that never commits saves just the bytes that version 6 did" {
  worker = each(0, 1)
  var writer = Writer.new(worker, 2, 16, "md")
  writer.write(2 * worker, ["aa", "bb"][worker], 1)
  expect writer.close().bytes == saved_run("v6-aabb-{worker}.run").bytes
}

test "runs that were saved with commits still open and recover the same" {
  expect told(File.recover(committed_runs("base"))) == (20, "aabbccdd")
  expect told(File.recover(committed_runs("resumed"))) == (30, "aabbccddeeff")
  expect text_of(File.open(committed_runs("resumed"))) == "aabbccddeeff"
}

test "committing and resuming save just the bytes that version 7 did" {
  base = base_runs(16)
  expect base.map(run => run.bytes) == committed_runs("base").map(run => run.bytes)

  resumed = go_on(File.recover(base).resume(), "eeff")
  expect resumed.map(run => run.bytes) == committed_runs("resumed").map(run => run.bytes)
}
