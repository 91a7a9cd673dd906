// Runs that earlier versions of the package saved. They have to open for as long as it's used.

import codec
import manywriters { File, Run, Writer }

import ./helpers/jobs { base_runs, go_on }
import ./helpers/runs { text_of, told }
import ./helpers/model { Write, plain_file }
import ./helpers/old_runs { committed_runs, saved_run, writes_of }

// Worker 0 writes frames with a header, which version 1 stored as two entries each. Worker 1
// writes them backward, as a stride of strides, and then makes a correction.
fn first_writes() -> List<Write> {
  var writes = List<Write>()
  for frame in 0..5 {
    writes.push(Write { worker: 0, offset: 42 * frame, bytes: [1, u8(frame)], sequence: frame })
    for atom in 0..20 {
      bytes: List<u8> = [u8(20 * frame + atom)]
      writes.push(Write { worker: 0, offset: 42 * frame + 2 + 2 * atom, bytes, sequence: frame })
      writes.push(Write { worker: 1, offset: 209 - 42 * frame - 2 * atom, bytes, sequence: 2 })
    }
  }

  writes + [Write { worker: 1, offset: 123, bytes: List.filled(8, u8(0xff)), sequence: 2 }]
}

const first_run = """
  0100000102030405060708090a0b0c0d0e0f1011121301011415161718191a1b1c1d1e1f202122232425262701022829
  2a2b2c2d2e2f303132333435363738393a3b01033c3d3e3f404142434445464748494a4b4c4d4e4f0104505152535455
  565758595a5b5c5d5e5f6061626302010000000114040004040002010201500228011404000404000201020150022801
  140400040400020102015002280114040004040002010201500228011404000404000201000000000000000002000000
  000000006e000000000000004600000000000000e27c59c64d574631
  """

const second_run = """
  000102030405060708090a0b0c0d0e0f101112131415161718191a1b1c1d1e1f202122232425262728292a2b2c2d2e2f
  303132333435363738393a3b3c3d3e3f404142434445464748494a4b4c4d4e4f505152535455565758595a5b5c5d5e5f
  60616263ffffffffffffffff0114a2030400030002055300280801ab0100c80101000000000000000200000000000000
  6c00000000000000140000000000000007c367a54d574631
  """

fn load(hex: Str) -> Run {
  bytes = codec.from_hex(hex.replace("\n", "")) else panic("it's hex")
  Run.from_bytes(bytes, 1) else panic("whole")
}

test "runs that an earlier version saved still read the same" {
  file = File.open([load(first_run), load(second_run)])
  expect file.read(0, 1000) == plain_file(first_writes())
  expect file.index_size.entries == 12
}

test "each kind of file that each version saved still reads the same" {
  (version, kind, entries) = each(
    (1, "strides", 3),
    (5, "strides", 3),
    (1, "trajectory", 61),
    (2, "trajectory", 6),
    (1, "scatter", 697),
    (2, "scatter", 665),
    (3, "scatter", 5),
    (1, "grids", 9),
    (2, "grids", 8),
    (5, "grids", 8),
    (1, "frames", 44),
    (2, "frames", 26),
    (3, "frames", 26),
    (5, "frames", 23),
  )

  file = File.open(List.filled_by(2, worker => saved_run("v{version}-{kind}-{worker}.run")))
  expected = plain_file(writes_of(kind))
  expect file.read(0, expected.size + 1) == expected
  for offset in 0..expected.size {
    expect file.read(offset, 3) == expected[offset..].first_items(3)
  }

  expect file.index_size.entries == entries
}

test "a writer that never commits saves just the bytes that the last version did" {
  worker = each(0, 1)
  var writer = Writer.new(worker, 2, 16, "md")
  writer.write(2 * worker, ["aa", "bb"][worker], 1)
  expect writer.close().bytes == saved_run("v6-aabb-{worker}.run").bytes
}

test "runs that were saved with commits still open and recover the same" {
  expect told(File.recover(committed_runs("base"))) == (20, "aabbccdd")
  expect told(File.recover(committed_runs("resumed"))) == (30, "aabbccddeeff")
  expect text_of(File.open(committed_runs("resumed"))) == "aabbccddeeff"
}

test "committing and resuming save just the bytes that version 7 did" {
  base = base_runs(16)
  expect base.map(run => run.bytes) == committed_runs("base").map(run => run.bytes)

  resumed = go_on(File.recover(base).resume(), "eeff")
  expect resumed.map(run => run.bytes) == committed_runs("resumed").map(run => run.bytes)
}
