// Trajectories of real size. Worker w has atoms w, w + workers and so on, and frame t has sequence
// number t + 1. Every byte is read back.

import manywriters { File, Writer }
import parallel

import ../tests/helpers/words

const header_size = 40
const position_size = 24
const charge_size = 8

type Contents = header_first | headers_held_back | positions_and_charges

// The first `workers` take turns to zero the whole file before the frames, with sequence number 0.
data Fill { chunk_size: Int, workers: Int }

// Each of the first `corrections` workers rewrites an atom at the end, with its bits flipped.
data Trajectory {
  contents: Contents,
  frames: Int,
  workers: Int = 512,
  atoms: Int = 51_200,
  corrections: Int = 0,
  fill: Fill? = none,
}

fn Trajectory.frame_size(self) -> Int {
  @atoms * position_size
    + if @contents == :positions_and_charges { @atoms * charge_size } else { header_size }
}

fn Trajectory.corrected_offset(self, worker: Int) -> Int {
  (80 * worker + 1) * @frame_size() + header_size + 777 * position_size
}

fn Trajectory.write_header(self, edit writer: Writer, frame: Int) {
  var header = [u8(0); header_size]
  words.write(edit writer, frame * @frame_size(), edit header, frame + 1)
}

fn Trajectory.write_array(self, edit writer: Writer, worker: Int, frame: Int, at: Int, size: Int) {
  var bytes = [u8(0); position_size]
  for atom in worker..@atoms by @workers {
    offset = frame * @frame_size() + at + atom * size
    words.write(edit writer, offset, edit bytes[..size], frame + 1)
  }
}

fn Trajectory.write(self, worker: Int) -> manywriters.Run {
  var writer = Writer.new(worker, @workers)
  if @fill is some(fill) and worker < fill.workers {
    (zeros, end) = (List.filled(fill.chunk_size, u8(0)), @frames * @frame_size())
    for offset in worker * zeros.size..end by fill.workers * zeros.size {
      writer.write(offset, zeros.first_items(end - offset), 0)
    }
  }

  for frame in 0..@frames {
    if @contents == :header_first and worker == 0 { @write_header(edit writer, frame) }

    if @contents == :positions_and_charges {
      @write_array(edit writer, worker, frame, 0, position_size)
      @write_array(edit writer, worker, frame, @atoms * position_size, charge_size)
    } else {
      @write_array(edit writer, worker, frame, header_size, position_size)
    }
  }

  if @contents == :headers_held_back and worker == 0 {
    for frame in 0..@frames { @write_header(edit writer, frame) }
  }

  if worker < @corrections {
    var atom = [u8(0); position_size]
    words.write(edit writer, @corrected_offset(worker), edit atom, @frames + 1, is_flipped: true)
  }

  writer.close()
}

// Writes and opens the file, and checks all its bytes. `limit` is for both its entries and its
// extents.
fn Trajectory.check(self, file_size: Int, limit: Int) {
  file = File.open(parallel.filled_by(@workers, worker => @write(worker)))
  corrected = List.filled_by(@corrections, worker => @corrected_offset(worker))
  _ = words.check(file, file_size, flipped: corrected.map(start => (start, start + position_size)))

  index = file.index_size
  Console.print("{self}: {index}")
  if max(index.entries, index.extents) > limit { panic("the index has grown to {index}") }
}

// Each limit is one for each part that a worker writes, and one for each correction. A fill adds
// one for each worker that writes it, and one for its shorter last chunk.
fn main() {
  for frames in [100, 101, 800] {
    Trajectory { contents: :header_first, frames }.check(frames * 1_228_840, 513)
  }

  for frames in [200, 2000] {
    Trajectory { contents: :header_first, frames, workers: 8, atoms: 800 }.check(frames * 19_240, 9)
  }

  Trajectory { contents: :positions_and_charges, frames: 600 }.check(983_040_000, 1024)

  for contents in [Contents.headers_held_back, :header_first] {
    for corrections in [0, 10] {
      Trajectory { contents, frames: 800, corrections }.check(983_072_000, 513 + corrections)
    }
  }

  for (frames, chunk_size, workers) in [
    (100, 4096, 512),
    (400, 4096, 512),
    (800, 4096, 512),
    (400, 65_536, 1),
    (400, 1_048_576, 1),
    (400, 1_048_576, 512),
  ] {
    filled = Trajectory { contents: :header_first, frames, fill: Fill { chunk_size, workers } }
    filled.check(frames * 1_228_840, 513 + workers + 1)
  }
}
