import ../entries/entry { Entry, Piece, Step }
import ../entries/nest { Nest }
import ../merging/effort { Effort }
import ../merging/merge
import ../merging/stratum { Stratum }
import ../storage/format { Index, Trailer }

fn merged(take indexes: List<Index>) -> Layout {
  var allowed = Effort.new(indexes)
  merge.layout_of(Stratum { indexes }, [], edit allowed)
}

// Two workers take turns with pieces of 8 bytes, in three rows.
fn layout_of(piece_step: Int, row_step: Int) -> Layout {
  indexes = List.filled_by(2, worker => {
    first = Piece { offset: 8 * worker, length: 8, sequence: 0, address: 0 }
    starts = Entry { first, step: Step { offset: row_step, address: 800 }, count: 3 }
    nest = Nest { starts, step: Step { offset: piece_step, address: 8 }, count: 100 }
    trailer = Trailer { worker, workers: 2, data_end: 2400, index_size: 0 }
    Index { trailer, nests: [nest], scatters: [] }
  })

  merged(indexes)
}

test "rows that are filled evenly have a lattice, unless they're too far apart for its numbers" {
  expect layout_of(16, each(1600, 1700)).lattice.cells.size == 2
  expect layout_of(17, 1700).lattice.cells.is_empty()
  expect layout_of(16, 1 << 31).lattice.cells.is_empty()
}

// Merging reads no data, so these needn't be written.
test "a checkpoint of any size has an extent for each worker, and a lattice if its numbers fit" {
  count = each((1 << 31) - 1, 1 << 31, 1 << 52)
  indexes = List.filled_by(2, worker => {
    first = Piece { offset: 8 * worker, length: 8, sequence: 0, address: 0 }
    nest = Nest.of(Entry { first, step: Step { offset: 16, sequence: 1, address: 8 }, count })
    trailer = Trailer { worker, workers: 2, data_end: 8 * count, index_size: 0 }
    Index { trailer, nests: [nest], scatters: [] }
  })

  layout = merged(indexes)
  expect layout.size == 16 * count and layout.extent_count() == 2
  expect layout.lattice.cells.size == if count < 1 << 31 { 2 } else { 0 }
}
