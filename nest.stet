// A stride of strides. A worker that owns a block of a 3D grid, or writes its atoms in frame after
// frame, makes a long series of entries that differ only in where they start.

import ./entry { Entry, Length, Piece, Step }

// Stands for a row of `count` pieces, `step` apart, from each of the pieces of `starts`.
pub data Nest { starts: Entry, step: Step, count: Length }

pub fn Nest.of(entry: Entry) -> Nest {
  claim result.starts.count == 1 and result.row(0) == entry

  Nest { starts: Entry { first: entry.first }, step: entry.step, count: entry.count }
}

pub fn Nest.row(self, index: Int) -> Entry {
  Entry { first: @starts.piece(index), step: @step, count: @count }
}

// Returns the nest that has as many rows, as far apart, but starts with this one.
pub fn Nest.with_row(self, row: Entry) -> Nest {
  Nest { starts: Entry { ..@starts, first: row.first }, step: row.step, count: row.count }
}

// Returns the same pieces, with a row for each column.
pub fn Nest.transposed(self) -> Nest {
  Nest { starts: @row(0), step: @starts.step, count: @starts.count }
}

// Adds an entry as the next row if the nest can reproduce it exactly, and says whether it did.
pub fn Nest.extend(edit self, entry: Entry) -> Bool {
  claim if result {
    @starts.count == old @starts.count + 1 and @row(old @starts.count) == entry
  } else {
    self == old self
  }

  // The rows that were already there keep their shape and their places.
  claim @step == old @step and @count == old @count
  claim every index in 0..old @starts.count {
    every start: Piece {
      @starts.has_at(index, start) == (old @starts).has_at(index, start)
    }
  }

  entry.count == @count and entry.step == @step and @starts.extend(entry.first)
}
