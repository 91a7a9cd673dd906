test "scattered writes reach the device in order, and the index follows them" {
  var writer = Writer.new(0, 1, block_size: 4)
  writer.write(900, "abc", 0)
  writer.write(10, "def", 1)
  expect writer.run().bytes == "MWF2-RUNabcd".bytes

  run = writer.close()
  expect run.bytes.starts_with("MWF2-RUNabcdef") and run.bytes.size % 4 == 0
  expect format.decode(run.bytes).nests.map(each => each.starts.first.offset) == [900, 10]
}

test "a regular worker's data and index need no more than one block over the data" {
  var writer = Writer.new(3, 500, block_size: 80)
  for row in 0..8000 { writer.write((row * 500 + 3) * 8, "12345678", row * 500 + 3) }
  expect writer.close().block_count() == 800 + 1
}

test "a write that's out of range is refused, and leaves nothing in the run" {
  var writer = Writer.new(0, 1)
  expect writer.write(-1, "a", 0) fails :offset_out_of_range(-1)
  expect writer.write(max_file_size - 1, "ab", 0) fails :offset_out_of_range(_)
  expect writer.write(Int.max_value(), "ab", 0) fails :offset_out_of_range(_)
  expect writer.write(0, "a", -1) fails :negative_sequence(-1)
  expect writer.close().bytes == Writer.new(0, 1).close().bytes
}

// A checksum is no defense against a faulty or hostile writer. The forged index may be a valid one
// for another file, so all that can be expected is that it's refused, or reads only the run's data.
fn expect_safe_when_forged(run: [u8]) {
  trailer = format.decode(run).trailer

  var index = copy run[trailer.data_end..][..trailer.index_size]
  index[each(0..index.size)] = each(0, 1, 2, 3, 4, 5, 9, 40, 41, 126, 127, 128, 255)
  forged = concat([run[..trailer.data_end], index, format.encode_trailer(trailer, index)])
  file = File.open([Run.from_bytes(forged, 1) else panic("whole")]) catch error {
    expect error == :damaged_index(0)
    return
  }

  expect file.read(0, 100_000).all(byte => byte == 'd' or byte == 0)
}

test "an index with any byte forged under a right checksum is refused or safe to read" {
  var writer = Writer.new(0, 1, block_size: 1)
  for at in 0..6 * 20 { writer.write(at / 20 * 30 + at % 20 * 3, "dd", at) }
  writer.write(7, "ddd", 50)
  expect_safe_when_forged(writer.close().bytes)
}

test "a scatter with any byte forged under a right checksum is refused or safe to read" {
  var writer = Writer.new(0, 1, block_size: 1), offset = 0
  for at in 0..70 {
    offset += 2 * (1 + at * at * at % 71 % 4)
    writer.write(offset, "dd", 1)
  }

  writer.write(7, "ddd", 1)
  run = writer.close().bytes
  expect format.decode(run).scatters.size == 1
  expect_safe_when_forged(run)
}

test "errors say what's wrong, and with which run" {
  expect "{WriteError.negative_sequence(-3)}" == "the sequence number -3 is negative"
  expect "{OpenError.missing_worker(7)}" == "the run of worker 7 is missing"
  expect "{OpenError.different_name(2)}" == "run 2 and an earlier run disagree on the file's name"
  expect "{OpenError.different_attempt(2)}" == "runs 0 and 2 were closed in different attempts"
  expect "{OpenError.no_commit(3)}" == "run 3 has no commit"
}
