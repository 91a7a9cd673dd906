test "scattered writes reach the device in order, and the index follows them" {
  var writer = Writer.new(0, 1, block_size: 4)
  writer.write(900, "abc", 0)
  writer.write(10, "def", 1)
  expect writer.run().bytes == "abcd".bytes

  run = writer.close()
  expect run.bytes.starts_with("abcdef") and run.bytes.size % 4 == 0
  expect format.decode(run.bytes).entries.map(each => each.first.offset) == [900, 10]
}

test "a regular worker's data and index need no more than one block over the data" {
  var writer = Writer.new(3, 500, block_size: 64)
  for row in 0..8000 { writer.write((row * 500 + 3) * 8, "12345678", row * 500 + 3) }
  expect writer.close().block_count() == 1000 + 1
}

test "a write that's out of range is refused, and leaves nothing in the run" {
  var writer = Writer.new(0, 1)
  expect writer.write(-1, "a", 0) fails :offset_out_of_range(-1)
  expect writer.write(max_file_size - 1, "ab", 0) fails :offset_out_of_range(_)
  expect writer.write(Int.max_value(), "ab", 0) fails :offset_out_of_range(_)
  expect writer.write(0, "a", -1) fails :negative_sequence(-1)
  expect writer.close().bytes == Writer.new(0, 1).close().bytes
}
