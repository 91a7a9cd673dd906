// A checkpoint that alternates between two slots. With a commit after each save, its index gains
// entries with every one. All the bytes of a save are its number, as far as that fits.

import manywriters { File, Run, Writer }
import parallel

const workers = 128
const saves = 800
const header_size = 40
const atom_size = 24
const atoms = 12_800
const slot_size = 307_240

fn write_saves(worker: Int, has_commits: Bool) -> Run {
  var writer = Writer.new(worker, workers, 512)
  for save in 0..saves {
    (start, bytes) = (save % 2 * slot_size, [u8.wrap(save); header_size])
    if worker == 0 { writer.write(start, bytes, save) }
    for atom in worker..atoms by workers {
      writer.write(start + header_size + atom * atom_size, bytes[..atom_size], save)
    }

    if has_commits { writer.commit(save) }
  }

  writer.close()
}

fn main() {
  expected = List.filled(slot_size, u8.wrap(798)) + List.filled(slot_size, u8.wrap(799))
  for (has_commits, entries) in [(false, 385), (true, 103_071)] {
    file = File.open(parallel.filled_by(workers, worker => write_saves(worker, has_commits)))
    if file.size() != 614_480 or file.read(0, 614_480) != expected { panic("the file is wrong") }

    index = file.index_size
    if (index.entries, index.extents) != (entries, 258) { panic("the index is {index}") }
  }
}
