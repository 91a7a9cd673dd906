import ./entry { Entry, Step }
import ./nest { Nest }

// Two workers take turns with pieces of 8 bytes, in three rows.
fn layout_of(piece_step: Int, row_step: Int) -> Layout {
  var strides = List<Stride>()
  for worker in 0..2 {
    first = Piece { offset: 8 * worker, length: 8, sequence: 0, address: 0 }
    starts = Entry { first, step: Step { offset: row_step, address: 800 }, count: 3 }
    step = Step { offset: piece_step, address: 8 }
    stride.add_strides(edit strides, worker, Nest { starts, step, count: 100 })
  }

  Layout.merge(strides, [], [])
}

test "rows that are filled evenly have a lattice, unless they're too far apart for its numbers" {
  expect layout_of(16, each(1600, 1700)).lattice.cells.size == 2
  expect layout_of(17, 1700).lattice.cells.is_empty()
  expect layout_of(16, 1 << 31).lattice.cells.is_empty()
}
