// Times four files of real size, which 512 workers write on all cores. Each is then opened, read
// whole and read at random places, and every byte that's read is checked. Its arguments name the
// files to time, and with none it times them all.

import manywriters { File, Run, Writer }
import parallel
import random

import ../tests/helpers/words

const workers = 512
const read_size = 4 << 20
const small_reads = 1_000_000
const atom_size = 24

const checkpoint_atoms = 44_000_000

const frames = 800
const header_size = 40
const frame_atoms = 51_200
const frame_size = header_size + frame_atoms * atom_size
const corrections = 20

const grids = 3
const grid_side = 352
const block_side = 44
const blocks_across = grid_side / block_side

const scattered_atoms = 10_000_000

table Load   | size: Int {
  checkpoint | checkpoint_atoms * atom_size
  trajectory | frames * frame_size
  grid       | grids * grid_side * grid_side * grid_side * 8
  // Each atom has a random owner.
  scattered  | scattered_atoms * atom_size
}

fn write_checkpoint(edit writer: Writer, worker: Int) {
  var atom = [u8(0); atom_size]
  for index in worker..checkpoint_atoms by workers {
    words.write(edit writer, index * atom_size, edit atom, sequence: 1)
  }
}

fn write_trajectory(edit writer: Writer, worker: Int) {
  var header = [u8(0); header_size], atom = [u8(0); atom_size]
  for frame in 0..frames {
    if worker == 0 {
      words.write(edit writer, frame * frame_size, edit header, sequence: frame)
    }

    for index in worker..frame_atoms by workers {
      offset = frame * frame_size + header_size + index * atom_size
      words.write(edit writer, offset, edit atom, sequence: frame)
    }
  }

  var rng = random.new(worker)
  for _ in 0..corrections {
    offset = rng.below(frames) * frame_size + header_size + rng.below(frame_atoms) * atom_size
    words.write(edit writer, offset, edit atom, sequence: frames)
  }
}

fn write_grids(edit writer: Writer, worker: Int) {
  left = worker % blocks_across * block_side
  top = worker / blocks_across % blocks_across * block_side
  front = worker / (blocks_across * blocks_across) * block_side
  var row = [u8(0); 8 * block_side]
  for z in front..front + block_side {
    for y in top..top + block_side {
      for grid in 0..grids {
        offset = 8 * (((grid * grid_side + z) * grid_side + y) * grid_side + left)
        words.write(edit writer, offset, edit row, sequence: 1)
      }
    }
  }
}

fn write_owned(edit writer: Writer, owned: [u32]) {
  var atom = [u8(0); atom_size]
  for index in owned {
    words.write(edit writer, Int(index) * atom_size, edit atom, sequence: 1)
  }
}

// Returns each worker's atoms, in rising order.
fn deal_at_random(atoms: Int) -> List<List<u32>> {
  var owned = List.filled(workers, List<u32>()), rng = random.new(4)
  for index in 0..atoms { owned[rng.below(workers)].push(u32(index)) }
  owned
}

fn write_run(load: Load, worker: Int, owned: [u32]) -> Run {
  var writer = Writer.new(worker, workers)
  match load {
    :checkpoint => write_checkpoint(edit writer, worker)
    :trajectory => write_trajectory(edit writer, worker)
    :grid => write_grids(edit writer, worker)
    :scattered => write_owned(edit writer, owned)
  }

  writer.close()
}

fn run(load: Load) {
  owned = deal_at_random(if load == :scattered { scattered_atoms } else { 0 })
  start = Clock.monotonic()
  runs = parallel.filled_by(workers, worker => write_run(load, worker, owned[worker]))
  written = Clock.monotonic()
  file = File.open(runs)
  opened = Clock.monotonic()
  whole = words.check(file, load.size, read_size: read_size)

  // The places are multiples of 8, so most reads take in parts of two atoms.
  var atom = [u8(0); atom_size]
  small = words.check_at_random(file, small_reads, edit atom)
  times = [written - start, opened - written, whole, small, opened - start + whole + small]
  ms = times.map(time => (1000.0 * time.float_seconds()).to_fixed(1))
  Console.print(
    "{load.name}: write {ms[0]}, open {ms[1]}, read {ms[2]}, random {ms[3]}, total {ms[4]} ms"
  )

  index = file.index_size
  Console.print("  index {index.entries} entries, {index.bytes} bytes, {index.extents} extents")
}

fn main() -> u8 {
  var loads = List<Load>()
  for name in Env.args() { loads.push(Load.from_name("{name}") else return usage()) }
  for load in if loads.is_empty() { Load.all.list() } else { loads } { run(load) }
  0
}

fn usage() -> u8 {
  Log.line("usage: load [checkpoint] [trajectory] [grid] [scattered]")
  2
}
