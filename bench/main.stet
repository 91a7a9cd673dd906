// Times checkpoints from 512 workers on all cores, and checks every byte that's read back.
// Its argument is the size of the file in MiB.

import manywriters { File, Run, Writer }
import parallel
import random

const workers = 512
const read_size = 4 << 20
const small_reads = 1_000_000

table Workload | piece_size: Int {
  // Piece after piece, in order of worker.
  interleaved  | 64
  tiny_pieces  | 8
  // Each piece also overlaps the next worker's.
  halo         | 64
  // Each worker rewrites two pieces of someone else's afterward.
  patched      | 64
  // The sequence numbers are irregular, so nothing collapses.
  jittered     | 256
  // Frames of 100 atoms for each worker, after a header that worker 0 writes.
  trajectory   | 24
}

// The right contents of the file are the 64-bit words 0, 1, 2 and so on.
fn fill(offset: Int, edit out: [u8]) {
  for at in 0..out.size by 8 { out.store_le64(at, u64((offset + at) / 8)) }
}

fn write_trajectory(worker: Int, file_size: Int) -> Run {
  atom_size = Workload.trajectory.piece_size
  var writer = Writer.new(worker, workers)
  var header = [u8(0); 40]
  var atom = List.filled(atom_size, u8(0))
  frame_size = header.size + 100 * workers * atom_size
  for frame in 0..file_size.ceil_div(frame_size) {
    start = frame * frame_size
    if worker == 0 {
      fill(start, edit header)
      writer.write(start, header, frame)
    }

    for offset in start + header.size + worker * atom_size..start + frame_size by workers
        * atom_size {
      fill(offset, edit atom)
      writer.write(offset, atom, frame)
    }
  }

  writer.close()
}

fn write_run(workload: Workload, worker: Int, file_size: Int) -> Run {
  if workload == :trajectory { return write_trajectory(worker, file_size) }

  size = workload.piece_size
  var writer = Writer.new(worker, workers), rng = random.new(worker)
  var bytes = List.filled(if workload == :halo { size + 8 } else { size }, u8(0))
  for offset in worker * size..file_size by workers * size {
    fill(offset, edit bytes)
    writer.write(offset, bytes, if workload == :jittered { offset + rng.below(1000) } else { 1 })
  }

  if workload == :patched {
    for _ in 0..2 {
      offset = rng.below(file_size / size) * size
      fill(offset, edit bytes)
      writer.write(offset, bytes, 2)
    }
  }

  writer.close()
}

// Returns the time that the reads took.
fn read_all(file: File) -> Duration {
  var out = List.filled(read_size, u8(0)), expected = List.filled(read_size, u8(0)), took = 0s
  for offset in 0..file.size() by read_size {
    start = Clock.monotonic()
    size = file.read_into(offset, edit out)
    took += Clock.monotonic() - start
    fill(offset, edit expected)
    if out[..size] != expected[..size] { panic("the bytes from {offset} are wrong") }
  }

  took
}

fn read_at_random(file: File) -> Duration {
  var rng = random.new(1), out = [u8(0); 8]
  start = Clock.monotonic()
  for _ in 0..small_reads {
    word = rng.below(file.size() / 8)
    if file.read_into(word * 8, edit out) != 8 or out.load_le64(0) != u64(word) {
      panic("word {word} is wrong")
    }
  }

  Clock.monotonic() - start
}

fn run(workload: Workload, file_size: Int) {
  start = Clock.monotonic()
  runs = parallel.filled_by(workers, worker => write_run(workload, worker, file_size))
  written = Clock.monotonic()
  file = File.open(runs)
  opened = Clock.monotonic()
  if file.size() < file_size { panic("the file is short") }

  Console.print("{workload.name}: {(file_size / workload.piece_size).with_commas()} pieces")
  index = file.index_size
  Console.print("  index {index.entries} entries, {index.bytes} bytes, {index.extents} extents")
  Console.print("  write {(written - start).ms()} ms, open {(opened - written).micros()} us")
  Console.print("  read {read_all(file).ms()} ms")
  Console.print("  random read {read_at_random(file).micros() * 1000 / small_reads} ns")
}

fn main() -> u8 {
  [argument] = Env.args() else return usage()
  mebibytes = argument.to_int() else return usage()
  if not (1 <= mebibytes <= manywriters.max_file_size >> 21) { return usage() }
  for workload in Workload.all { run(workload, mebibytes << 20) }
  0
}

fn usage() -> u8 {
  Log.line("usage: bench MEBIBYTES")
  2
}
