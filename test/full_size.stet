// A checkpoint of real size: 512 workers write 16 million pieces, and every byte is read back.

import manywriters { File, Writer }
import parallel

const workers = 512
const pieces = 1 << 24
const words_in_a_read = 100_003

fn main() {
  runs = parallel.filled_by(workers, worker => {
    var writer = Writer.new(worker, workers)
    for piece in worker..pieces by workers { writer.write(8 * piece, u64(piece).le_bytes(), piece) }
    writer.close()
  })

  file = File.open(runs)
  index = file.index_size
  if index.entries != workers or index.bytes > 20 * workers or index.extents > 5 * workers {
    panic("the index has grown to {index}")
  }

  for first in 0..pieces by words_in_a_read {
    bytes = file.read(8 * first, 8 * words_in_a_read)
    for piece in first..min(first + words_in_a_read, pieces) {
      if bytes.le64(8 * (piece - first)) != u64(piece) { panic("piece {piece} is wrong") }
    }
  }
}
