// An index entry for pieces that go up the file at uneven gaps, as a worker's atoms do when it owns
// them by where they are in space.

part proofs/scatter

import cursor/low_bits { bit_at, number_at, word_matches }

import ./entry { Piece }
import ./tally { Point, point }

pub const max_count = 512

pub type Count = Int where 1 <= it <= max_count
pub type PieceNumber = Int where 0 <= it < max_count
pub type Bits = Int where 0 <= it <= 56

// Stands for `count` pieces of one length and one sequence number, which lie side by side in the
// run. Each gap between them is a whole number of slots, which are as long as a piece.
//
// The gaps stay in the run, from `gaps_at` on, packed into `bits` each. `end` is where the last
// piece ends in the file.
pub data Scatter { first: Piece, count: Count, bits: Bits, gaps_at: Size, end: Size }

pub spec fn Scatter.gaps(self, run: [u8]) -> [Int] {
  unpacked(run[min(@gaps_at, run.size)..], @bits, @count - 1)
}

// How many times it stands for a piece.
pub spec fn Scatter.tally(self, run: [u8], piece: Piece) -> Int {
  in_scatter(piece, @first, @gaps(run))
}

// The same for a first piece, and one after each of some gaps.
pub spec fn in_scatter(piece: Piece, first: Piece, gaps: [Int]) -> Int {
  earlier = if gaps.size == 0 { 0 } else { in_scatter(piece, first, gaps[..gaps.size - 1]) }
  earlier + Int(after_gaps(first, gaps) == point(piece))
}

pub spec fn after_gaps(first: Piece, gaps: [Int]) -> Point {
  Point {
    ..point(first),
    offset: first.offset + (gaps.size + gaps.sum()) * first.length,
    address: first.address + gaps.size * first.length,
  }
}

pub fn bits_for(gaps: [Size]) -> Int {
  claim every gap in gaps { gap < 1 << result }

  u64(gaps.max() else 0).bit_width()
}

pub fn packed_size(count: Count, bits: Bits) -> Size { ((count - 1) * bits + 7) / 8 }

// The first gaps that some bytes hold.
pub spec fn unpacked(packed: [u8], bits: Int, count: Int) -> [Int] {
  range_list(0, count).map(index => number_at(packed, index * bits, bits))
}

// Adds the gaps to `out`, from the lowest bit of the first byte on.
pub fn pack(gaps: [Size], bits: Bits, edit out: List<u8>) {
  require gaps.size < max_count
  proved require every gap in gaps { gap < 1 << bits }
  claim out.starts_with(old out) and out.size == old out.size + packed_size(gaps.size + 1, bits)
  claim unpacked(out[old out.size..], bits, gaps.size) == gaps

  start = out.size
  size = packed_size(gaps.size + 1, bits)
  out.grow_by(size + 8, 0)
  store_gaps(gaps, bits, edit out[start..])
  out.truncate(start + size)
}

inline fn store_gaps(gaps: [Size], bits: Bits, edit packed: [u8]) {
  require gaps.size < max_count, packed.size == packed_size(gaps.size + 1, bits) + 8
  proved require every gap in gaps { gap < 1 << bits }
  claim every index, gap in gaps { number_at(packed, index * bits, bits) == gap }

  var word: u64 = 0
  for index, gap in gaps {
    invariant every done in 0..index { number_at(packed, done * bits, bits) == gaps[done] }

    store_gap(gap, bits, index * bits, edit word, edit packed)
  }
}

inline fn store_gap(gap: Size, bits: Bits, position: Size, edit word: u64, edit packed: [u8]) {
  proved require position / 8 + 8 <= packed.size
  proved require gap < 1 << bits and is_last_byte(word, packed, position)
  claim number_at(packed, position, bits) == gap
  claim every at in 0..position { bit_at(packed, at) == bit_at(old packed, at) }
  claim is_last_byte(word, packed, position + bits)

  word |= u64(gap) << (position % 8)
  packed.store_le64(position / 8, word)
  proof low_bits.stored_word_matches(word, packed, position / 8)
  proof low_bits.field_is_number(word, packed, position / 8 * 8, position % 8, bits)
  proof gap_fits_word(old word, u64(gap), position % 8, bits)
  word >>= (position % 8 + bits) / 8 * 8
}

// Returns the gap that follows a piece. There have to be 8 bytes to spare, as a trailer ensures.
pub inline fn gap_after(packed: [u8], bits: Bits, index: PieceNumber) -> u64 {
  proved require index * bits / 8 + 8 <= packed.size
  claim result < 1 << 56
  claim result == number_at(packed, index * bits, bits) by {
    at = index * bits / 8
    low_bits.field_is_number(packed.load_le64(at), packed, 8 * at, index * bits % 8, bits)
  }

  (packed.load_le64(index * bits / 8) >> (index * bits % 8)) & ((u64(1) << bits) - 1)
}

// Returns where a scatter with these gaps ends in the file, or none if that's out of range or they
// are cut short.
pub fn end_of(first: Piece, count: Count, bits: Bits, packed: [u8]) -> Size? {
  if packed.size < packed_size(count, bits) + 8 { return none }

  var skipped = i128(0)
  for index in 0..count - 1 { skipped += i128(gap_after(packed, bits, index)) }
  slots = try Size.of(skipped + i128(count))
  Size.of(i128(first.offset) + i128(slots) * i128(first.length))
}

// Returns its packed gaps, with 8 bytes to spare.
pub inline fn Scatter.packed(self, run: [u8]) -> [u8] {
  claim result.size == packed_size(@count, @bits) + 8
  claim unpacked(result, @bits, @count - 1) == @gaps(run) by {
    spare_bytes_are_ignored(result, run[@gaps_at..], @bits, @count - 1)
  }

  run[@gaps_at..][..packed_size(@count, @bits) + 8]
}

pub fn Scatter.unpack(self, run: [u8]) -> List<Size> {
  claim result == @gaps(run)

  packed = @packed(run)
  List.filled_by(@count - 1, index => Size(gap_after(packed, @bits, index)))
}

pub fn Scatter.prefetch(self, run: [u8]) {
  for at in 0..packed_size(@count, @bits) + 63 by 64 { run.prefetch(@gaps_at + at) }
}

pub fn Scatter.pieces(self, run: [u8]) -> List<Piece> {
  // This has to be the run that it was decoded from.
  require @gaps_at <= run.size and end_of(@first, @count, @bits, run[@gaps_at..]) == @end
  claim every piece: Piece { result.count_of(piece) == @tally(run, piece) }

  packed = @packed(run)
  var last = @first, pieces: List<Piece> = [@first]
  for index in 0..@count - 1 {
    invariant point(last) == after_gaps(@first, @gaps(run)[..index])
    invariant every piece: Piece {
      pieces.count_of(piece) == in_scatter(piece, @first, @gaps(run)[..index])
    }

    last.offset += (Int(gap_after(packed, @bits, index)) + 1) * last.length
    last.address += last.length
    pieces.push(last)
  }

  pieces
}
