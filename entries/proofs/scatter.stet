// Why packed gaps read back.

part of scatter

// Whether a word has the bits of a byte that come before a position, and no others.
spec fn is_last_byte(word: u64, packed: [u8], position: Int) -> Bool {
  position >= 0
    and word < 1 << (position % 8)
    and word_matches(word, packed, position / 8 * 8, 0, position % 8)
}

proof fn gap_fits_word(word: u64, gap: u64, used: Int, bits: Bits) {
  require 0 <= used < 8, word < 1 << used, gap < 1 << bits

  spec joined = word | (gap <<% used)
  spec whole = (used + bits) / 8 * 8

  claim (joined >> used) & low_bits.low_mask(bits) == gap
  claim every at in 0..8 { at >= used or has_bit(joined, at) == has_bit(word, at) }
  claim joined >> whole < 1 << ((used + bits) % 8)
  claim every at in 0..8 { has_bit(joined >> whole, at) == has_bit(joined, whole + at) }
}

pub proof fn spare_bytes_are_ignored(packed: [u8], longer: [u8], bits: Bits, count: Int) {
  require longer.starts_with(packed), count * bits <= 8 * packed.size
  claim unpacked(longer, bits, count) == unpacked(packed, bits, count)

  prove every at in 0..count {
    number_at(longer, at * bits, bits) == number_at(packed, at * bits, bits)
  } by {
    low_bits.slice_has_same_number(longer, 0, packed.size, at * bits, bits)
  }
}

// How many slots a piece is from the first.
pub spec fn slot_of(gaps: [Int], index: Int) -> Int {
  if index <= 0 { 0 } else { slot_of(gaps, index - 1) + (gaps.get(index - 1) else 0) + 1 }
}

pub proof fn slots_rise(gaps: [Int], index: Int, later: Int) {
  require index <= later, every gap in gaps { gap >= 0 }
  decreases later - index
  claim slot_of(gaps, index) <= slot_of(gaps, later)

  if index < later { slots_rise(gaps, index, later - 1) }
}
