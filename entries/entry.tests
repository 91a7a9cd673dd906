fn two_pieces() -> Entry {
  var entry = Entry { first: Piece { offset: 100, length: 8, sequence: 5, address: 0 } }
  expect entry.extend(Piece { offset: 164, length: 8, sequence: 7, address: 8 })
  entry
}

const third = Piece { offset: 228, length: 8, sequence: 9, address: 16 }

test "a piece that continues the stride joins the entry" {
  var entry = two_pieces()
  expect entry.extend(third)
  expect entry.count == 3 and entry.last() == third
}

test "a piece that's off by one in any way is refused" {
  var entry = two_pieces()
  piece = each(
    Piece { ..third, offset: 229 },
    Piece { ..third, length: 7 },
    Piece { ..third, sequence: 8 },
    Piece { ..third, address: 17 },
  )

  expect not entry.extend(piece)
  expect entry == two_pieces()
}

test "an entry gives back any pieces that it took" (first: Piece, others: List<Piece>) {
  var entry = Entry { first }, taken: List<Piece> = [first]
  for other in others {
    piece = Piece { ..other, length: first.length }
    if entry.extend(piece) { taken.push(piece) }
  }

  expect List.filled_by(entry.count, index => entry.piece(index)) == taken
}

test "an entry joins another only if that goes on in step" {
  var entry = two_pieces()
  rest = Entry { first: third, step: entry.step, count: 5 }
  expect not entry.join(Entry { ..rest, step: Step { ..rest.step, sequence: 3 } })
  expect not entry.join(rest.slice(1, 5))
  expect entry.join(rest) and entry.count == 7 and entry.last() == rest.last()
}
