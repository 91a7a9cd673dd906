// Tells, with one bit, that a small read is nowhere near the bytes that were marked, so that it can
// go straight to what lies under them. A layout marks its strays. A file that has a fill also marks
// the whole stratum over it.

// The longest read that it can answer for.
pub const max_read = 128

// With this many bits for each extent that's marked, under one read in a hundred is a false alarm.
const bits_for_each = 256

type Shift = Int where 0 <= it <= 56

// Each bit stands for the reads that start in one stretch of 2^shift bytes.
pub type Sieve { shift: Shift, words: List<u64> }

// Whether it stops every small read that would reach a byte.
pub spec fn Sieve.guards(self, byte: Int) -> Bool {
  every offset: Size {
    not (offset <= byte < offset + max_read) or @may_touch(offset)
  }
}

pub spec fn Sieve.includes(self, earlier: Sieve) -> Bool {
  every offset: Size { not earlier.may_touch(offset) or @may_touch(offset) }
}

pub fn Sieve.new(file_size: Size, extents: Size) -> Sieve {
  if extents == 0 { return Sieve { shift: 0, words: [] } }

  shift = u64(max(file_size / bits_for_each / extents, max_read / 2)).bit_width()
  Sieve { shift, words: List.filled((file_size >> shift) / 64 + 1, u64(0)) }
}

pub fn Sieve.mark(edit self, from: Size, to: Size) {
  claim @includes(old self) and every byte in from..to { @guards(byte) }

  first = max(from - max_read + 1, 0) >> @shift
  for bit in first..((to - 1) >> @shift) + 1 {
    invariant every each: Size { @has(each) == ((old self).has(each) or first <= each < bit) }

    @set(bit)
  }
}

inline fn Sieve.set(edit self, bit: Size) {
  claim every each: Size { @has(each) == ((old self).has(each) or each == bit) }

  @words[bit / 64] |= u64(1) << (bit % 64)
}

inline fn Sieve.has(self, bit: Size) -> Bool {
  bit / 64 < @words.size and (@words[bit / 64] >> (bit % 64)) & 1 != 0
}

// If this is false, a read from this offset touches nothing that was marked.
pub inline fn Sieve.may_touch(self, offset: Size) -> Bool { @has(offset >> @shift) }
