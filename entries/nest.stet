// A stride of strides, such as a worker's block of a 3D grid, or its atoms in frame after frame.

import ./entry { Entry, Length, Piece, Sequence, Step }
import ./tally { Point, in_block, in_plane, point }

// Stands for a row of `count` pieces, `step` apart, from each of the pieces of `starts`.
pub data Nest { starts: Entry, step: Step, count: Length }

// How many times it stands for a piece.
pub spec fn Nest.tally(self, piece: Piece) -> Int { @tally_above(@starts.count, piece) }

pub spec fn Nest.tally_above(self, row: Int, piece: Piece) -> Int {
  in_plane(piece, point(@starts.first), @step, @count, @starts.step, row)
}

pub spec fn in_nests(nests: [Nest], piece: Piece) -> Int { nests.sum(nest => nest.tally(piece)) }

// The tally in several copies of it, each of which is a step on from the last.
pub spec fn Nest.stacked_tally(self, step: Step, layers: Int, piece: Piece) -> Int {
  in_block(piece, point(@starts.first), @step, @count, @starts.step, @starts.count, step, layers)
}

// Whether two nests stand for the same pieces, alone and as the bottom of any stack.
pub spec fn Nest.has_pieces_of(self, other: Nest) -> Bool {
  is_same_alone = every piece: Piece { @tally(piece) == other.tally(piece) }
  is_same_alone and every step: Step, layers: Int, piece: Piece {
    @stacked_tally(step, layers, piece) == other.stacked_tally(step, layers, piece)
  }
}

pub fn Nest.of(entry: Entry) -> Nest {
  claim every piece: Piece { result.tally(piece) == entry.tally(piece) }
  claim result.starts.count == 1 and result.row(0) == entry

  Nest { starts: Entry { first: entry.first }, step: entry.step, count: entry.count }
}

pub fn Nest.is_single(self) -> Bool { @count == 1 and @starts.count == 1 }

pub fn Nest.row(self, index: Int) -> Entry {
  Entry { first: @starts.piece(index), step: @step, count: @count }
}

pub fn Nest.piece_count(self) -> Int { @starts.count * @count }

pub spec fn Nest.size(self) -> Int { @starts.count * @count }

// A piece by its number.
pub spec fn Nest.nth(self, number: Int) -> Point {
  opaque

  point(@starts.first).moved(@starts.step, number / @count).moved(@step, number % @count)
}

// Returns a piece and the rest of its row. The pieces are numbered row after row.
pub fn Nest.row_from(self, number: Int) -> Entry {
  require number >= 0
  claim number + result.count <= @size() and point(result.first) == @nth(number)
  claim every index in 0..result.count {
    @nth(number + index) == point(result.first).moved(result.step, index)
  } by {
    index_splits(number / @count, number % @count + index, @count)
  }

  @row(number / @count).slice(number % @count, @count)
}

pub fn Nest.rows_from(self, index: Int) -> Nest {
  claim every piece: Piece {
    result.tally(piece) == @tally(piece) - @tally_above(index, piece)
  } by {
    tally.plane_splits(point(@starts.first), @step, @count, @starts.step, index, @starts.count)
  }

  Nest { ..self, starts: @starts.slice(index, @starts.count) }
}

// Adds a row if the nest can reproduce it exactly, and says whether it did.
pub inline fn Nest.extend(edit self, row: Entry) -> Bool {
  claim if result {
    @starts.count == old @starts.count + 1 and @row(old @starts.count) == row
  } else {
    self == old self
  }

  // The rows that were already there keep their shape and their places.
  claim @count == old @count and @step == old @step
  claim every index in 0..old @starts.count {
    every start: Piece {
      @starts.has_at(index, start) == (old @starts).has_at(index, start)
    }
  }

  claim if result {
    every piece: Piece { @tally(piece) == (old self).tally(piece) + row.tally(piece) }
  }

  row.count == @count and row.step == @step and @starts.extend(row.first)
}

// Returns the nest that has as many rows, as far apart, but starts with this one.
pub fn Nest.with_row(self, row: Entry) -> Nest {
  Nest { starts: Entry { ..@starts, first: row.first }, step: row.step, count: row.count }
}

// Returns the same pieces, with a row for each column.
pub fn Nest.transposed(self) -> Nest {
  claim result.has_pieces_of(self)

  proof tally.transposes(point(@starts.first), @step, @count, @starts.step, @starts.count)

  Nest { starts: @row(0), step: @starts.step, count: @starts.count }
}

// Returns the same pieces, with rows that don't go down the file.
fn Nest.with_rising_rows(self) -> Nest {
  claim result.has_pieces_of(self)

  if @step.offset >= 0 { self } else { @with_rows_reversed() }
}

pub fn Nest.with_rows_reversed(self) -> Nest {
  claim result.has_pieces_of(self)

  row = @row(0).reversed()
  spec first = point(@starts.first)
  proof tally.reverses_rows(first, @step, row.step, @count, @starts.step, @starts.count)
  @with_row(row)
}

// Returns the same pieces, with no step that goes down the file, and the longer one between rows.
pub fn Nest.in_file_order(self) -> Nest {
  claim result.has_pieces_of(self)
  claim 0 <= result.step.offset <= result.starts.step.offset

  upward = @with_rising_rows().transposed().with_rising_rows()
  if upward.step.offset > upward.starts.step.offset { upward.transposed() } else { upward }
}

// Whether two nests differ only in where they start.
pub fn Nest.has_shape_of(self, other: Nest) -> Bool {
  @starts.first.length == other.starts.first.length
    and @count == other.count
    and @step == other.step
    and @starts.count == other.starts.count
    and @starts.step == other.starts.step
}

// The earliest and the latest sequence number of any of its pieces.
pub fn Nest.oldest(self) -> Int {
  claim every sequence: Sequence { @is_after(sequence) == (result > sequence) }

  @starts.first.sequence
    + min((@count - 1) * @step.sequence, 0)
    + min((@starts.count - 1) * @starts.step.sequence, 0)
}

pub fn Nest.newest(self) -> Int {
  claim every sequence: Sequence { @is_up_to(sequence) or result > sequence }

  @starts.first.sequence
    + max((@count - 1) * @step.sequence, 0)
    + max((@starts.count - 1) * @starts.step.sequence, 0)
}

// Whether each of its pieces has at most this sequence number.
pub spec fn Nest.is_up_to(self, sequence: Sequence) -> Bool {
  claim if result {
    every row in 0..@starts.count, at in 0..@count { @sequence_at(row, at) <= sequence }
  }

  (bottom, right) = (@starts.count - 1, @count - 1)
  max(@sequence_at(0, 0), @sequence_at(0, right)) <= sequence
    and max(@sequence_at(bottom, 0), @sequence_at(bottom, right)) <= sequence
}

// Whether each has a later one.
pub spec fn Nest.is_after(self, sequence: Sequence) -> Bool {
  claim if result {
    every row in 0..@starts.count, at in 0..@count { @sequence_at(row, at) > sequence }
  }

  (bottom, right) = (@starts.count - 1, @count - 1)
  min(@sequence_at(0, 0), @sequence_at(0, right)) > sequence
    and min(@sequence_at(bottom, 0), @sequence_at(bottom, right)) > sequence
}

spec fn Nest.sequence_at(self, row: Int, at: Int) -> Int {
  @starts.first.sequence + row * @starts.step.sequence + at * @step.sequence
}
