// The simulated device. Each worker has a run of blocks on it, which works like a zone of a zoned
// drive: it takes whole blocks, at its end, and nothing else.

must only panic explicitly

pub type BlockSize = Size where it >= 1

pub const default_block_size = 4096

pub type Run { pub readonly block_size: BlockSize, pub readonly bytes: List<u8> }
  claim @bytes.size % @block_size == 0

  // A block that has been written never changes.
  claim every pub method {
    @block_size == old @block_size and @bytes.starts_with(old @bytes)
  }

pub fn Run.new(block_size: BlockSize) -> Run {
  claim result.block_size == block_size and result.bytes.is_empty()

  Run { block_size, bytes: [] }
}

// Puts a run that was saved elsewhere back on the device. Returns none if its last block is
// partial.
pub fn Run.from_bytes(take bytes: List<u8>, block_size: BlockSize = default_block_size) -> Run? {
  if bytes.size % block_size == 0 { Run { block_size, bytes } } else { none }
}

pub fn Run.block_count(self) -> Size { @bytes.size / @block_size }

// Writes whole blocks after the last one.
pub fn Run.append(edit self, blocks: [u8]) {
  require blocks.size % @block_size == 0
  claim @bytes == old @bytes + blocks

  @bytes.extend(blocks)
}

// Turns writes of any size into whole blocks for a run.
pub type Stream { pub readonly run: Run, pub readonly buffer: List<u8> }
  where buffer.size < run.block_size

pub fn Stream.new(block_size: BlockSize) -> Stream {
  claim result.run.block_size == block_size and result.size() == 0

  Stream { run: Run.new(block_size), buffer: [] }
}

// How many bytes have been written, including those that wait in the buffer.
pub fn Stream.size(self) -> Int { @run.bytes.size + @buffer.size }

pub fn Stream.write(edit self, bytes: [u8]) {
  claim @run.bytes + @buffer == old @run.bytes + old @buffer + bytes
  claim @run.bytes.starts_with(old @run.bytes) and @run.block_size == old @run.block_size

  room = @run.block_size - @buffer.size
  if bytes.size < room {
    @buffer.extend(bytes)
    return
  }

  @buffer.extend(bytes[..room])
  @run.append(@buffer)
  @buffer.clear()

  // The blocks in the middle of a large write skip the buffer.
  rest = bytes[room..]
  whole = rest.size - rest.size % @run.block_size
  @run.append(rest[..whole])
  @buffer.extend(rest[whole..])
}

// Ends the run with `last`, after as many zeros as it takes for that to end a block.
pub fn Stream.finish(take self, last: [u8]) -> Run {
  claim result.bytes.starts_with(old @run.bytes + old @buffer) and result.bytes.ends_with(last)
  claim result.bytes.size < (old self).size() + last.size + old @run.block_size

  padding = (-(@buffer.size + last.size)).floor_mod(@run.block_size)
  var run = take @run
  run.append(concat([@buffer, List.filled(padding, u8(0)), last]))
  run
}
