import ../manywriters { Writer }

// Returns a run with two commits, and where the first one's record ends.
fn committed_run(block_size: BlockSize) -> (List<u8>, Size) {
  var writer = Writer.new(1, 2, block_size, "md")
  writer.write(900, "abc", 7)
  writer.commit(10)
  first_end = writer.run().bytes.size
  writer.write(20, "de", 8)
  writer.commit(20)
  (writer.run().bytes, first_end)
}

test "a record has its commit's number, the place of the last, and just its own segment" {
  (run, first_end) = committed_run(each(1, 16, 4096))
  (first, second) = (decode(run[..first_end]), decode(run))
  expect (first.number, first.previous, second.number, second.previous) == (10, 0, 20, first_end)

  [only] = second.segment.nests else panic("there's one")
  piece = only.starts.first
  expect (piece.offset, piece.sequence) == (20, 8) and run[piece.address..][..2] == "de".bytes
  expect second.segment.trailer.name == "md" and second.segment.trailer.worker == 1
}

test "any flipped bit in a record is noticed" {
  (run, _) = committed_run(16)
  for bit in 8 * decode(run).segment.trailer.data_end..8 * run.size {
    var damaged = copy run
    damaged[bit / 8] ^= u8(1 << (bit % 8))
    expect decode(damaged) fails :damaged | :unfinished
  }
}

test "like segments take as many bytes, however far their parts move from each other" {
  var writer = Writer.new(0, 1, block_size: 1), sizes = Set<Int>()
  for step in 0..50 {
    before = writer.run().bytes.size
    for part in 1..=8 {
      writer.write(part << step, List.filled(part, u8(1)), 1 << step)
    }

    writer.commit(1 << step)
    sizes.add(writer.run().bytes.size - before)
  }

  expect sizes.size == 1
}
