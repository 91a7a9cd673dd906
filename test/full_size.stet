// A checkpoint of real size: 512 workers write 16 million pieces, and every byte is read back.

import manywriters { File, Writer }
import parallel

import ../tests/helpers/words

const workers = 512
const pieces = 1 << 24
const words_in_a_read = 100_003

fn main() {
  runs = parallel.filled_by(workers, worker => {
    var writer = Writer.new(worker, workers), word = [u8(0); 8]
    for piece in worker..pieces by workers { words.write(edit writer, 8 * piece, edit word, piece) }
    writer.close()
  })

  file = File.open(runs)
  index = file.index_size
  if index.entries != workers or index.bytes > 20 * workers or index.extents > 5 * workers {
    panic("the index has grown to {index}")
  }

  _ = words.check(file, 8 * pieces, read_size: 8 * words_in_a_read)
}
