import random

data Write { offset: Int, length: Int = 8, sequence: Int = 0 }

// Collapses the writes, and checks that the entries stand for exactly those, and are the same
// whether the pieces come one at a time or in streaks.
fn collapse(writes: [Write]) -> List<Entry> {
  var collapser = Collapser.new(0), entries = List<Entry>(), pieces = List<Piece>(), address = 0
  for write in writes {
    piece = Piece { offset: write.offset, length: write.length, sequence: write.sequence, address }
    collapser.add(piece, edit entries)
    pieces.push(piece)
    address += write.length
  }

  collapser.finish(edit entries)
  expanded = entries.flat_map(entry => List.filled_by(entry.count, index => entry.piece(index)))
  expect expanded.sorted_by(piece => piece.address) == pieces
  expect collapse_streaks(pieces) == entries
  entries
}

fn collapse_streaks(pieces: [Piece]) -> List<Entry> {
  var streaks = List<Entry>()
  for piece in pieces {
    if edit streaks.last() is some(open) and open.extend(piece) { continue }
    streaks.push(Entry { first: piece })
  }

  var collapser = Collapser.new(0), entries = List<Entry>()
  for streak in streaks { collapser.add_stride(streak, edit entries) }
  collapser.finish(edit entries)
  entries
}

test "a stride is one entry, whichever way its offsets and sequence numbers go" {
  count = each(3, 63, 64, 65, 2 * lookahead - 1, 2 * lookahead, 2 * lookahead + 1, 1000)
  stride = each(800, 8, 3, 0, -800)
  sequence_step = each(0, 100, -1)
  writes = List.filled_by(count, i => Write {
    offset: 1_000_000 + i * stride,
    sequence: 1000 + i * sequence_step,
  })

  expect collapse(writes).size == 1
}

test "arrays that are written in turn are an entry each, even if they're evenly spaced" {
  arrays = each(1..17)
  writes = List.filled_by(500, i => Write { offset: i % arrays * 1_000_000 + i / arrays * 80 })
  expect collapse(writes).size == arrays
}

test "arrays that are written in turn may have different strides and lengths" {
  writes = List.filled_by(500, i => if i % 2 == 0 {
    Write { offset: i * 240, length: 24, sequence: i }
  } else {
    Write { offset: 1_000_000 + i * 40, length: 4, sequence: i }
  })

  expect collapse(writes).size == 2
}

test "a header and a footer don't hide the stride between them" {
  body = List.filled_by(each(5, 500), i => Write { offset: 100 + i * 80 })
  expect collapse([Write { offset: 0 }] + body + [Write { offset: 8 }]).size == 3
}

test "a block of a 3D grid is an entry for each plane" {
  writes = List.filled_by(20 * 30, i => Write { offset: i / 30 * 100_000 + i % 30 * 80 })
  expect collapse(writes).size == 20
}

test "one sequence number that's out of step splits the stride" {
  var writes = List.filled_by(300, i => Write { offset: i * 80, sequence: 2 * i })
  writes[150].sequence += 1
  expect collapse(writes).map(entry => entry.count) == [150, 1, 149]
}

test "nearly regular pieces all come back exactly" (seed: u64) {
  var rng = random.new(seed), writes = List<Write>()
  for _ in 0..rng.between(0, 3) {
    lanes = rng.between(1, 20)
    for i in 0..rng.below(200) {
      writes.push(Write {
        offset: i % lanes * 5000 + i / lanes * 16 + Int(rng.chance(0.003)),
        length: 8 + Int(rng.chance(0.003)),
        sequence: i + Int(rng.chance(0.003)),
      })
    }
  }

  _ = collapse(writes)
}

test "a long stride starts in the same place, whatever cycle runs into it" {
  (lanes, rounds) = (each(1, 2, 5, 16), each(1, 3, 200))
  cycle = List.filled_by(lanes * rounds, i => Write { offset: i % lanes * 80 + i / lanes * 99_000 })
  start = (rounds - 1) * 99_000 + lanes * 80
  count = each(decisive, decisive + 1, 100)
  _ = collapse(cycle + List.filled_by(count, i => Write { offset: start + i * 80 }) + cycle)
}
