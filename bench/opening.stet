// Layouts of real size that have to open quickly. Every byte is read back.

import manywriters { File, Run, Writer }
import parallel
import random
import unix

const workers = 512

// The scripts share a machine, and the others can make an open take twice as long by the clock. The
// processor time of all its threads leaves that out, and is no less than it would take alone. So
// it's enough for either to be within the limit.
fn open_within(limit: Duration, name: Str, take runs: List<Run>) -> File {
  (start, worked_before) = (Clock.monotonic(), processor_time())
  file = File.open(runs)
  (took, worked) = (Clock.monotonic() - start, processor_time() - worked_before)
  Console.print("{name}: {took}, {worked} of processor time, {file.index_size}")
  if min(took, worked) > limit { panic("{name} took {took} to open") }
  file
}

fn processor_time() -> Duration {
  :ok(user, system, _) = unix.Process.resource_usage() else panic("a process has a usage")
  Duration.from_ms((user + system) / 1000)
}

// Checks a file of atoms, all of whose bytes are alike.
fn check_atoms(file: File, atoms: Int, atom_size: Int, byte_of: fn(Int) -> u8) {
  if file.size() != atoms * atom_size { panic("the file has {file.size()} bytes") }

  for first in 0..atoms by 100_003 {
    for at, atom in file.read(first * atom_size, 100_003 * atom_size).chunks(atom_size) {
      expected = byte_of(first + at)
      if atom.any(byte => byte != expected) { panic("atom {first + at} is wrong") }
    }
  }
}

fn correct(edit writer: Writer, atom: Int, atom_size: Int, sequence: Int) {
  (bytes, length) = ([u8(255); 8], atom_size / 3)
  for axis in 0..3 {
    writer.write(atom * atom_size + axis * length, bytes[..length], sequence)
  }
}

// Each worker writes its atoms as one piece in each of 10 frames. Some are then corrected as x, y
// and z, from one of the frames on.
fn check_corrected_frames(own: Int, corrections: Int) {
  atoms = workers * own
  corrected = List.filled_by(corrections, k => (7919 * k * k % atoms, k % 10))
  runs = parallel.filled_by(workers, worker => {
    var writer = Writer.new(worker, workers)
    for frame in 0..10 {
      writer.write(12 * (frame * atoms + worker * own), List.filled(12 * own, u8(frame + 1)), frame)
    }

    for (atom, first) in corrected.filter(each => each.0 / own == worker) {
      for frame in first..10 { correct(edit writer, frame * atoms + atom, 12, 10) }
    }

    writer.close()
  })

  var since = List.filled(atoms, u8(10))
  for (atom, first) in corrected { since[atom] = min(since[atom], u8(first)) }
  check_atoms(open_within(2s, "corrected frames", runs), 10 * atoms, 12, at => {
    if at / atoms >= since[at % atoms] { 255 } else { u8(at / atoms + 1) }
  })
}

// The same in one frame, which doesn't divide evenly.
fn check_corrected_frame(atoms: Int, corrections: Int) {
  var rng = random.new(1), expected = List.filled(atoms, u8(1))
  corrected = List.filled_by(corrections, _ => rng.below(atoms))
  runs = parallel.filled_by(workers, worker => {
    var writer = Writer.new(worker, workers)
    (from, to) = (atoms * worker / workers, atoms * (worker + 1) / workers)
    writer.write(24 * from, List.filled(24 * (to - from), u8(1)), 1)
    for at in worker..corrections by workers { correct(edit writer, corrected[at], 24, 2) }
    writer.close()
  })

  for atom in corrected { expected[atom] = 255 }
  check_atoms(open_within(3s, "corrected frame", runs), atoms, 24, atom => expected[atom])
}

// Each worker has a block of 2^top + 1 cells, and writes it at strides of 1, 2, 4 and so on.
fn check_levels(owners: Int, top: Int, is_coarse_first: Bool, limit: Duration) {
  cells = (1 << top) + 1
  runs = parallel.filled_by(owners, worker => {
    var writer = Writer.new(worker, owners)
    for pass in 0..=top {
      for cell in 0..cells by 1 << (if is_coarse_first { top - pass } else { pass }) {
        writer.write(8 * (worker * cells + cell), [u8(pass + 1); 8], pass)
      }
    }

    writer.close()
  })

  check_atoms(open_within(limit, "{owners} x {top} levels", runs), owners * cells, 8, at => {
    u8(1 + if is_coarse_first { top } else { min(u64(at % cells).trailing_zeros(), top) })
  })
}

// Irregular pieces of 4 KB lie between the rows of a later write, whose own pieces are tiny.
fn check_pieces_between_rows(pieces: Int) {
  var writer = Writer.new(0, 1), rng = random.new(1)
  for row in 0..3 {
    for at in 0..4096 by 2 { writer.write(4096 * row * pieces / 2 + at, [u8(1)], 9) }
  }

  for at in 0..=pieces { writer.write(4096 * at, [u8(1); 4096], 1 + rng.below(8)) }
  check_atoms(open_within(1s, "pieces between rows", [writer.close()]), pieces + 1, 4096, _ => 1)
}

// 44 million atoms are dealt in turn, and each worker corrects 600 in a row, 20 times. Those are
// its own atoms, or else neighbors in the file.
fn check_long_corrections(are_own: Bool) {
  (atoms, step) = (44_000_000, if are_own { workers } else { 1 })
  var rng = random.new(1), expected = List.filled(atoms, u8(1))
  firsts = List.filled_by(20 * workers, at => {
    workers * rng.below(atoms / workers - 600) + at % workers
  })

  runs = parallel.filled_by(workers, worker => {
    var writer = Writer.new(worker, workers)
    for atom in worker..atoms by workers { writer.write(24 * atom, [u8(1); 24], 1) }
    for at in worker..firsts.size by workers {
      for later in 0..600 {
        writer.write(24 * (firsts[at] + later * step), [u8(255); 24], 2)
      }
    }

    writer.close()
  })

  for first in firsts {
    for later in 0..600 { expected[first + later * step] = 255 }
  }

  file = open_within(1s, "long corrections", runs)
  if file.index_size.extents >= 14_000 { panic("the index has grown") }
  check_atoms(file, atoms, 24, atom => expected[atom])
}

fn main() {
  for are_own in [false, true] { check_long_corrections(are_own) }
  check_pieces_between_rows(100_000)
  check_corrected_frames(16_000, 6000)
  check_corrected_frame(44_000_000, 400_000)
  for is_coarse_first in [true, false] {
    check_levels(1, 22, is_coarse_first, 4s)
    check_levels(workers, 13, is_coarse_first, 4s)
    check_levels(workers, 16, is_coarse_first, 30s)
  }
}
