// Lets many workers write scattered pieces of one file, while the device sees only appends.
//
// Each worker has a Writer, which shares nothing with the others. It appends the pieces to a run of
// blocks, and ends the run with an index of where they belong.

pub module

import ./collapser { Collapser }
import ./device { Stream }
import ./entry { Piece }
import ./format { Encoder, Trailer }

pub type BlockSize = device.BlockSize

// One worker's blocks on the simulated device.
pub type Run = device.Run

pub const max_file_size = entry.max_size

pub type WriteError = offset_out_of_range(Int) | negative_sequence(Int)

WriteError is Shown {
  fn text(self) -> Text {
    match self {
      :offset_out_of_range(offset) => "a write at {offset} would be outside 0 to {max_file_size}"
      :negative_sequence(sequence) => "the sequence number {sequence} is negative"
    }
  }
}

pub unique type Writer {
  worker: Size,
  workers: Size,
  stream: Stream,
  collapser: Collapser,
  index: Encoder,
}

// Starts the run of one of the file's workers, which are numbered from 0. Each run records how many
// workers there are, so that a lost one can't pass for a gap in the file.
pub fn Writer.new(worker: Size, workers: Size, block_size: device.BlockSize = 4096) -> Writer {
  require worker < workers

  Writer {
    worker,
    workers,
    stream: Stream.new(block_size),
    collapser: Collapser.new(),
    index: Encoder.new(),
  }
}

// Writes bytes at an offset in the file. Where writes overlap, the higher sequence number wins. If
// those are equal, the higher worker wins, and then the later write.
//
// For the smallest index, give a whole checkpoint one sequence number, or numbers that step evenly.
pub fn Writer.write(edit self, offset: Int, bytes: [u8], sequence: Int) fails WriteError {
  claim succeeds == (offset >= 0 and offset + bytes.size <= 1 << 56 and sequence >= 0)
  claim if fails { identical(self, old self) } else { @written() == (old self).written() + bytes }
  claim @run().bytes.starts_with((old self).run().bytes)

  if offset < 0 or offset > max_file_size - bytes.size { fail :offset_out_of_range(offset) }
  if sequence < 0 { fail :negative_sequence(sequence) }
  if bytes.is_empty() { return }

  piece = Piece { offset, length: bytes.size, sequence, address: @stream.size() }
  @stream.write(bytes)
  @collapser.add(piece, finished => @index.add(finished))
}

// The blocks that have reached the device so far. The last partial block and the index haven't.
pub fn Writer.run(self) -> read Run { @stream.run }

// Appends the last of the data and the index, and returns the finished run.
pub fn Writer.close(take self) -> Run {
  claim result.bytes.starts_with((old self).written())

  Writer { worker, workers, stream: open_stream, collapser, index: open_index } = take self
  var stream = open_stream, index = open_index
  collapser.finish(finished => index.add(finished))
  trailer = Trailer { worker, workers, data_size: stream.size(), index_size: index.bytes.size }
  stream.write(index.bytes)
  stream.finish(format.encode_trailer(trailer, index.bytes))
}

// All the bytes that the worker has written, in order.
pub spec fn Writer.written(self) -> [u8] { @stream.run.bytes + @stream.buffer }
