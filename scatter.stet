// An index entry for pieces that go up the file at uneven gaps, as a worker's atoms do when it owns
// them by where they are in space.

import ./entry { Piece }

pub const max_count = 256

pub type Count = Int where 1 <= it <= max_count
pub type Bits = Int where 0 <= it <= 56

// Stands for `count` pieces of one length and one sequence number, which lie side by side in the
// run. Each gap between them is a whole number of slots, which are as long as a piece.
//
// The gaps stay in the run, from `gaps_at` on, packed into `bits` each. `end` is where the last
// piece ends in the file.
pub data Scatter { first: Piece, count: Count, bits: Bits, gaps_at: Size, end: Size }

pub fn bits_for(gaps: [Size]) -> Int { u64(gaps.max() else 0).bit_width() }

pub fn packed_size(count: Count, bits: Bits) -> Size { ((count - 1) * bits + 7) / 8 }

// Adds the gaps to `out`, from the lowest bit of the first byte on.
pub fn pack(gaps: [Size], bits: Bits, edit out: List<u8>) {
  start = out.size
  size = packed_size(gaps.size + 1, bits)
  out.grow_by(size + 8, 0)
  edit packed = out[start..]
  var word: u64 = 0, at = 0, used = 0
  for gap in gaps {
    word |= u64(gap) << used
    packed.store_le64(at, word)
    whole = (used + bits) / 8
    (word, at, used) = (word >> (8 * whole), at + whole, (used + bits) % 8)
  }

  out.truncate(start + size)
}

// Returns the gap that follows a piece. There have to be 8 bytes to spare, as a trailer ensures.
pub inline fn gap_after(packed: [u8], bits: Bits, index: Int) -> Size {
  require 0 <= index < max_count, index * bits / 8 + 8 <= packed.size

  Size(packed.load_le64(index * bits / 8) >> (index * bits % 8) & ((u64(1) << bits) - 1))
}

// Visits each piece's index, and how many slots it is past the first.
pub inline fn Scatter.each_slot(self, run: [u8], visit: fn(Int, Int)) {
  packed = run[@gaps_at..]
  var slot = 0
  for index in 0..@count {
    visit(index, slot)
    slot += gap_after(packed, @bits, index) + 1
  }
}

pub fn Scatter.each_piece(self, run: [u8], visit: fn(Piece)) {
  @each_slot(run, (index, slot) => {
    offset = @first.offset + slot * @first.length
    visit(Piece { ..@first, offset, address: @first.address + index * @first.length })
  })
}
