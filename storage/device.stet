// The simulated device. Each worker has a run of blocks on it, which works like a zone of a zoned
// drive: it takes whole blocks, at its end, and nothing else.

must only panic explicitly

pub type BlockSize = Size where it >= 1

pub const default_block_size = 4096

pub type Run { pub readonly block_size: BlockSize, pub readonly bytes: List<u8> }
  claim @bytes.size % @block_size == 0

  // A block that has been written never changes.
  claim every pub method {
    @block_size == old @block_size and @bytes.starts_with(old @bytes)
  }

pub fn Run.new(block_size: BlockSize) -> Run {
  claim result.block_size == block_size and result.bytes.is_empty()

  Run { block_size, bytes: [] }
}

// Puts a run that was saved elsewhere back on the device. Returns none if its last block is
// partial.
pub fn Run.from_bytes(take bytes: List<u8>, block_size: BlockSize = default_block_size) -> Run? {
  if bytes.size % block_size == 0 { Run { block_size, bytes } } else { none }
}

pub fn Run.block_count(self) -> Size { @bytes.size / @block_size }

// Writes whole blocks after the last one.
pub fn Run.append(edit self, blocks: [u8]) {
  require blocks.size % @block_size == 0
  claim @bytes == old @bytes + blocks

  @bytes.extend(blocks)
}

// Turns writes of any size into whole blocks for a run. The first `filled` bytes of `block` wait
// for the rest.
pub type Stream { pub readonly run: Run, block: List<u8>, filled: Size = 0 }
  where filled < block.size and block.size == run.block_size

pub fn Stream.new(block_size: BlockSize) -> Stream {
  claim result.run.block_size == block_size and result.size() == 0

  Stream.after(Run.new(block_size))
}

// Goes on from the end of a run.
pub fn Stream.after(take run: Run) -> Stream {
  claim result.run == old run and result.written() == (old run).bytes

  Stream { block: List.filled(run.block_size, u8(0)), run }
}

// How many bytes have been written, including those that wait for their block to fill.
pub fn Stream.size(self) -> Int { @run.bytes.size + @filled }

// All the bytes that have been written, in order.
pub spec fn Stream.written(self) -> [u8] { @run.bytes + @block[..@filled] }

// This is inlined, so that a caller's pieces of a fixed size are copied without a call.
pub inline fn Stream.write(edit self, bytes: [u8]) {
  claim @written() == (old self).written() + bytes
  claim @run.bytes.starts_with(old @run.bytes) and @run.block_size == old @run.block_size

  end = @filled + bytes.size
  if end >= @block.size { return @write_past_block(bytes) }

  copy_piece(edit @block[@filled..end], bytes)
  @filled = end
}

// A caller has usually just stored a small piece a number at a time. A load that's wider than those
// stores would have to wait for them to reach the cache.
inline fn copy_piece(edit out: [u8], bytes: [u8]) {
  require out.size == bytes.size
  claim out == bytes

  if bytes.size > 32 or bytes.size % 8 != 0 { return out.copy_from(bytes) }

  for word in 0..bytes.size / 8 { out.store_le64(8 * word, bytes.load_le64(8 * word)) }
}

fn Stream.write_past_block(edit self, bytes: [u8]) {
  require @filled + bytes.size >= @block.size
  claim @written() == (old self).written() + bytes
  claim @run.bytes.starts_with(old @run.bytes) and @run.block_size == old @run.block_size

  room = @block.size - @filled
  @block[@filled..].copy_from(bytes[..room])
  @run.append(@block)

  // The blocks in the middle of a large write go straight to the run.
  rest = bytes[room..]
  whole = if rest.size < @block.size { 0 } else { rest.size - rest.size % @block.size }
  if whole > 0 { @run.append(rest[..whole]) }
  @filled = rest.size - whole
  @block[..@filled].copy_from(rest[whole..])
}

// Ends the run with `last`, after as many zeros as it takes for that to end a block.
pub fn Stream.finish(take self, last: [u8]) -> Run {
  claim result.bytes.starts_with((old self).written()) and result.bytes.ends_with(last)
  claim result.bytes.size < (old self).size() + last.size + old @run.block_size

  padding = (-(@filled + last.size)).floor_mod(@run.block_size)
  var run = take @run
  run.append(concat([@block[..@filled], List.filled(padding, u8(0)), last]))
  run
}
