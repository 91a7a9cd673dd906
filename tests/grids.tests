// Each test checks the bytes of some blocks against the plain version, and then the size of their
// index.

import ./blocks { Grids }
import ./model { Write, expect_same_as_plain }

test "six frames of side 33 stay small, with or without a correction that wins half its bytes" {
  halves = [0, 16, 33]
  writes = Grids.of(halves, halves, halves, 6).writes().map(write => {
    Write { ..write, bytes: List.filled(write.bytes.size, u8('a') + u8(write.worker)) }
  })

  expect expect_same_as_plain(writes, 8).index_size.extents <= 264

  correction = Write { worker: 0, offset: 71_888, bytes: copy "XXXX".bytes, sequence: 2 }
  file = expect_same_as_plain(writes + [correction], 8)
  expect file.read(71_886, 8) == "aaXXbbbb".bytes
  expect file.size() == 215_622 and file.read(215_602, 20) == "ggg{"h".repeat(17)}".bytes
  expect file.index_size.extents <= 424
}
