type SmallBlock = Int where 1 <= it <= 9

test "a block reaches the run as soon as it's full, and no sooner" {
  var stream = Stream.new(4)
  stream.write("abc")
  expect stream.run.block_count() == 0
  stream.write("d")
  expect stream.run.bytes == "abcd".bytes
  stream.write("efghijklmn")
  expect stream.run.bytes == "abcdefghijkl".bytes
  expect stream.finish("end").bytes == concat(["abcdefghijklmn", [0, 0, 0], "end"])
}

test "a run holds what was written, in order and in whole blocks" (
  block_size: SmallBlock,
  writes: List<List<u8>>,
  last: List<u8>,
) {
  var stream = Stream.new(block_size), written = List<u8>()
  for bytes in writes {
    stream.write(bytes)
    written.extend(bytes)
    expect stream.run.bytes == written[..written.size / block_size * block_size]
  }

  while (written.size + last.size) % block_size != 0 { written.push(0) }
  expect stream.finish(last).bytes == written + last
}

test "pieces of any small size are copied whole, wherever they fall in a block" {
  var stream = Stream.new(100)
  piece = List.filled_by(each(1..42), at => u8(at + 1))
  for _ in 0..100 { stream.write(piece) }
  expect stream.run.bytes == piece.repeat(100)
}
