// 256 workers save the positions of a million atoms to one file. Atoms are dealt out in turn, so
// each worker's pieces are small and far apart. One atom is then corrected.

import manywriters { File, Run, Writer }
import parallel

const workers = 256
const atoms = 1_000_000
const atom_size = 3 * 8

fn encode(position: [F64; 3]) -> List<u8> {
  var bytes = List<u8>()
  for coordinate in position { bytes.put_le64(coordinate.bits()) }
  bytes
}

fn save_atoms(worker: Int) -> Run {
  var writer = Writer.new(worker, workers, name: "step 100")
  for atom in worker..atoms by workers {
    position = [F64(atom % 100), F64(atom / 100 % 100), F64(atom / 10_000)]
    writer.write(atom * atom_size, encode(position), sequence: 1)
  }

  // This is another worker's atom, but the later sequence number wins.
  if worker == 0 {
    writer.write(123_457 * atom_size, encode([0.5, 0.5, 0.5]), sequence: 2)
  }

  writer.close()
}

fn print_atom(file: File, atom: Int) {
  bytes = file.read(atom * atom_size, atom_size)
  position = List.filled_by(3, axis => F64.from_bits(bytes.load_le64(8 * axis)))
  Console.print("atom {atom} is at {position}")
}

fn main() {
  runs = parallel.filled_by(workers, worker => save_atoms(worker))
  Console.print("{atoms} pieces were appended in {runs.sum(run => run.block_count())} blocks")

  file = File.open(runs)
  index = file.index_size
  Console.print(
    "{file.size()} bytes have an index of {index.entries} entries in {index.bytes} bytes"
  )
  print_atom(file, 123_456)
  print_atom(file, 123_457)
}
