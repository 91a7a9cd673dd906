// Joins the two pieces of a small read, with no copy whose length depends on where they meet.

// A run ends with a trailer of 40 bytes, so this many can be read from anywhere in its data.
pub const max_size = 32

// Fills `out` with `length` bytes of `first`, and then the start of `second`.
pub inline fn join(first: [u8], length: Size, second: [u8], edit out: [u8]) {
  require length < out.size <= max_size, first.size == out.size, second.size == out.size
  claim every at in 0..out.size {
    out[at] == if at < length { first[at] } else { second[at - length] }
  }

  var joined = [u8(0); 2 * max_size]
  joined[..out.size].copy_from(first)
  joined[length..][..out.size].copy_from(second)
  out.copy_from(joined[..out.size])
}
