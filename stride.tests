test "a tie goes to the higher worker, and then to the later write" {
  rank = Rank { sequence: 5, worker: 1, address: 10 }
  expect Rank { sequence: 6, worker: 0, address: 0 }.beats(rank)
  expect Rank { sequence: 5, worker: 2, address: 0 }.beats(rank)
  expect Rank { sequence: 5, worker: 1, address: 11 }.beats(rank)
}

// Maps each offset to the sequence number and the address of the piece that was painted there last.
fn paint(pieces: [Piece]) -> Map<Int, (Int, Int)> {
  var bytes = Map<Int, (Int, Int)>()
  for piece in pieces {
    for at in 0..piece.length {
      bytes[piece.offset + at] = (piece.sequence, piece.address + at)
    }
  }

  bytes
}

fn pieces_of(entry: Entry) -> List<Piece> { List.filled_by(entry.count, i => entry.piece(i)) }

test "an entry's strides hold just the bytes that survive its own overlaps" {
  length = each(1..5)
  entry = Entry {
    first: Piece { offset: 50, length, sequence: 10, address: 0 },
    step: Step { offset: each(-5..6), sequence: each(-1, 0, 1), address: length },
    count: each(1, 2, 4),
  }

  var strides = List<Stride>()
  add_strides(edit strides, 0, entry)
  pieces = strides.flat_map(stride => pieces_of(stride.entry))
  expected = paint(pieces_of(entry).sorted_by(piece => piece.sequence))
  expect paint(pieces) == expected
  expect pieces.sum(piece => Int(piece.length)) == expected.size
}
