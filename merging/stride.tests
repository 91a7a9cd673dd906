import ../tests/helpers/pieces { pieces_of }

test "a tie goes to the higher worker, and then to the later write" {
  rank = Rank { sequence: 5, worker: 1, address: 10 }
  expect Rank { sequence: 6, worker: 0, address: 0 }.beats(rank)
  expect Rank { sequence: 5, worker: 2, address: 0 }.beats(rank)
  expect Rank { sequence: 5, worker: 1, address: 11 }.beats(rank)
}

// Maps each offset to the sequence number and the address of the piece that wins it.
fn paint(pieces: [Piece]) -> Map<Int, (Int, Int)> {
  var bytes = Map<Int, (Int, Int)>()
  for piece in pieces.sorted_by(each => (each.sequence, each.address)) {
    for at in 0..piece.length {
      bytes[piece.offset + at] = (piece.sequence, piece.address + at)
    }
  }

  bytes
}

test "an entry's strides hold just the bytes that survive its own overlaps" {
  length = each(1..5)
  entry = Entry {
    first: Piece { offset: 50, length, sequence: 10, address: 0 },
    step: Step { offset: each(-5..6), sequence: each(-1, 0, 1), address: length },
    count: each(1, 2, 4),
  }

  var strides = List<Stride>()
  add_strides(edit strides, 0, Nest.of(entry))
  pieces = strides.flat_map(stride => pieces_of(stride.nest))
  expected = paint(pieces_of(Nest.of(entry)))
  expect paint(pieces) == expected
  expect pieces.sum(piece => Int(piece.length)) == expected.size
}

test "a nest's strides have its winners, however its rows lie across each other" {
  length = each(1, 3)
  step = Step { offset: each(-3, 0, 2, 4), sequence: each(-1, 0), address: length }
  row_step = Step {
    offset: each(-20, -5, 0, 1, 4, 9, 15),
    sequence: each(0, 1),
    address: 5 * length,
  }

  first = Piece { offset: 200, length, sequence: 10, address: 0 }
  nest = Nest { starts: Entry { first, step: row_step, count: each(2, 7) }, step, count: 5 }

  var strides = List<Stride>()
  add_strides(edit strides, 0, nest)
  expect strides.size <= 5
  expect paint(strides.flat_map(stride => pieces_of(stride.nest))) == paint(pieces_of(nest))
}

// Three layers of three rows of three pieces, with these steps in the file.
fn stack_of(piece_step: Int, row_step: Int, layer_step: Int, sequence_step: Int) -> Stack {
  first = Piece { offset: 500, length: 2, sequence: 10, address: 0 }
  rows = Entry { first, step: Step { offset: row_step, sequence: 1, address: 6 }, count: 3 }
  Stack {
    starts: Entry {
      ..rows,
      step: Step { offset: layer_step, sequence: sequence_step, address: 18 },
    },
    bottom: Nest { starts: rows, step: Step { offset: piece_step, address: 2 }, count: 3 },
  }
}

test "a stack's strides have its winners, whichever way its steps go" {
  steps = [-40, -10, 0, 1, 3, 10, 26, 28]
  stack = stack_of(each(steps), each(steps), each(steps), each(-1, 0))
  var strides = List<Stride>(), written = List<Piece>()
  add_stack(edit strides, 0, stack)
  for index in 0..stack.starts.count { written.append(pieces_of(stack.layer(index))) }

  var kept = List<Piece>()
  for stride in strides {
    pieces = List.filled_by(stride.piece_count(), index => stride.piece(index))
    for index, piece in pieces { expect stride.index_from(piece.offset) == index }
    expect pieces.map(piece => Int(piece.sequence)).max() == stride.newest()
    expect pieces.map(piece => piece.offset + piece.length).max() == stride.end()
    kept.append(pieces)
  }

  expect paint(kept) == paint(written)
}

test "a block in several frames is one stride, in whichever order it was written" {
  frame = each(28, -40, 0)
  (a, b, c) = each((3, 10, frame), (3, frame, 10), (frame, 3, 10), (-10, frame, -3))
  var strides = List<Stride>()
  add_stack(edit strides, 0, stack_of(a, b, c, 1))
  expect strides.size == 1
}

test "strides are numbered in the order that they're added, and their parts keep the number" {
  var strides = List<Stride>()
  for _ in 0..3 { add_stack(edit strides, 0, stack_of(3, 10, 28, 1)) }
  expect strides.map(stride => Int(stride.number)) == [1, 2, 3]
  expect strides[1].within(500, each(501, 515, 560))?.number == 2
}
