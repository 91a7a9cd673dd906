// Times checkpoints from 512 workers on all cores, and checks every byte that's read back.
// Its argument is the size of the file in MiB.

import manywriters { File, Run, Writer }
import parallel
import random

import ../tests/helpers/words

const workers = 512
const read_size = 4 << 20
const small_reads = 1_000_000

table Workload | piece_size: Int {
  // Piece after piece, in order of worker.
  interleaved  | 64
  tiny_pieces  | 8
  // Each piece also overlaps the next worker's.
  halo         | 64
  // Each worker rewrites two pieces of someone else's afterward.
  patched      | 64
  // The sequence numbers are irregular, so nothing collapses.
  jittered     | 256
  // Frames of 100 atoms for each worker, after a header that worker 0 writes.
  trajectory   | 24
}

fn write_trajectory(worker: Int, file_size: Int) -> Run {
  atom_size = Workload.trajectory.piece_size
  var writer = Writer.new(worker, workers)
  var header = [u8(0); 40]
  var atom = List.filled(atom_size, u8(0))
  frame_size = header.size + 100 * workers * atom_size
  for frame in 0..file_size.ceil_div(frame_size) {
    start = frame * frame_size
    if worker == 0 { words.write(edit writer, start, edit header, frame) }

    for offset in start + header.size + worker * atom_size..start + frame_size by workers
        * atom_size {
      words.write(edit writer, offset, edit atom, frame)
    }
  }

  writer.close()
}

fn write_run(workload: Workload, worker: Int, file_size: Int) -> Run {
  if workload == :trajectory { return write_trajectory(worker, file_size) }

  size = workload.piece_size
  var writer = Writer.new(worker, workers), rng = random.new(worker)
  var bytes = List.filled(if workload == :halo { size + 8 } else { size }, u8(0))
  for offset in worker * size..file_size by workers * size {
    sequence = if workload == :jittered { offset + rng.below(1000) } else { 1 }
    words.write(edit writer, offset, edit bytes, sequence)
  }

  if workload == :patched {
    for _ in 0..2 {
      offset = rng.below(file_size / size) * size
      words.write(edit writer, offset, edit bytes, 2)
    }
  }

  writer.close()
}

fn run(workload: Workload, file_size: Int) {
  start = Clock.monotonic()
  runs = parallel.filled_by(workers, worker => write_run(workload, worker, file_size))
  written = Clock.monotonic()
  file = File.open(runs)
  opened = Clock.monotonic()
  if file.size() < file_size { panic("the file is short") }

  Console.print("{workload.name}: {(file_size / workload.piece_size).with_commas()} pieces")
  index = file.index_size
  Console.print("  index {index.entries} entries, {index.bytes} bytes, {index.extents} extents")
  Console.print("  write {(written - start).ms()} ms, open {(opened - written).micros()} us")
  Console.print("  read {words.check(file, file.size(), read_size: read_size).ms()} ms")

  var word = [u8(0); 8]
  small = words.check_at_random(file, small_reads, edit word)
  Console.print("  random read {small.micros() * 1000 / small_reads} ns")
}

fn main() -> u8 {
  [argument] = Env.args() else return usage()
  mebibytes = argument.to_int() else return usage()
  if not (1 <= mebibytes <= manywriters.max_file_size >> 21) { return usage() }
  for workload in Workload.all { run(workload, mebibytes << 20) }
  0
}

fn usage() -> u8 {
  Log.line("usage: bench MEBIBYTES")
  2
}
