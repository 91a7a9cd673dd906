import cores
import manywriters { File, Writer }

import ./helpers/model { Write, plain_file }

const workers = 6

fn writes_of(worker: Int) -> List<Write> {
  List.filled_by(100, row => Write {
    worker,
    offset: (row * workers + worker) * 2,
    bytes: List.filled(3, u8(worker + 1)),
    sequence: row,
  })
}

test "workers write at the same time, and readers share the open file" {
  all = List.filled_by(workers, worker => worker)
  expected = plain_file(all.flat_map(worker => writes_of(worker)))
  runs = cores.map(all, worker => {
    var writer = Writer.new(worker, workers, block_size: 16)
    for write in writes_of(worker) { writer.write(write.offset, write.bytes, write.sequence) }
    writer.close()
  })

  file = File.open(runs)
  parts = cores.map(all, reader => file.read(reader * 250, 250))
  expect parts.join([]) == expected
}
