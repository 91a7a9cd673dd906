// The pieces that a worker writes, and the index entries that stand for them.

import ./tally { in_row, point }

// No file or run is larger than this, which is the largest Size.
pub const max_size = 1 << 56

// Any two pieces of one length are a stride, so it takes three to show one.
pub const min_stride_count = 3

pub type Length = Size where it >= 1
pub type Sequence = Int where it >= 0

// One write. Its bytes belong at `offset` in the file, and are kept at `address` in its worker's
// run.
pub data Piece { offset: Size, length: Length, sequence: Sequence, address: Size }

// What changes from one piece of an entry to the next. Any of these may be zero or negative.
pub data Step { offset: Int = 0, sequence: Int = 0, address: Int = 0 }

pub fn Step.between(from: Piece, to: Piece) -> Step {
  Step {
    offset: to.offset - from.offset,
    sequence: to.sequence - from.sequence,
    address: to.address - from.address,
  }
}

// Stands for `count` pieces of one length, each of which is a `step` on from the one before.
pub data Entry { first: Piece, step: Step = Step {}, count: Length = 1 }

// Returns the piece at an index, which counts from 0.
pub fn Entry.piece(self, index: Int) -> Piece {
  require 0 <= index < @count
  claim @has_at(index, result)

  Piece {
    offset: @first.offset + index * @step.offset,
    length: @first.length,
    sequence: @first.sequence + index * @step.sequence,
    address: @first.address + index * @step.address,
  }
}

pub fn Entry.last(self) -> Piece { @piece(@count - 1) }

// Returns the pieces from one index up to another.
pub fn Entry.slice(self, from: Int, to: Int) -> Entry {
  require 0 <= from < to <= @count
  claim every piece: Piece {
    result.tally(piece) == @tally_before(to, piece) - @tally_before(from, piece)
  }

  Entry { first: @piece(from), step: @step, count: to - from }
}

// Returns the same pieces, from the last to the first.
pub fn Entry.reversed(self) -> Entry {
  claim every piece: Piece { result.tally(piece) == @tally(piece) }

  step = Step { offset: -@step.offset, sequence: -@step.sequence, address: -@step.address }
  proof tally.row_reverses(point(@first), @step, step, @count)
  Entry { first: @last(), step, count: @count }
}

// Adds a piece if the entry can reproduce it exactly, and says whether it did.
pub fn Entry.extend(edit self, piece: Piece) -> Bool {
  claim result
    == if old @count == 1 {
      piece.length == old @first.length
    } else {
      (old self).has_at(old @count, piece)
    }

  claim if result {
    @count == old @count + 1 and @piece(old @count) == piece
  } else {
    self == old self
  }

  // No piece that was already there moves, changes its length or changes its precedence.
  claim every index in 0..old @count {
    every earlier: Piece { @has_at(index, earlier) == (old self).has_at(index, earlier) }
  }

  claim every each: Piece {
    @tally(each) == (old self).tally(each) + Int(result and each == piece)
  }

  if piece.length != @first.length { return false }

  step = Step.between(@last(), piece)
  if @count > 1 and step != @step { return false }
  @step = step
  @count += 1
  true
}

// Adds the pieces of another entry if they go on in step, and says whether it did.
pub fn Entry.join(edit self, rest: Entry) -> Bool {
  claim if result {
    @first == old @first and @step == old @step and @count == old @count + rest.count
  } else {
    self == old self
  }

  claim every index in 0..rest.count {
    every piece: Piece {
      not result or @has_at(old @count + index, piece) == rest.has_at(index, piece)
    }
  }

  claim if result {
    every piece: Piece { @tally(piece) == (old self).tally(piece) + rest.tally(piece) }
  }

  if rest.first.length != @first.length or rest.step != @step { return false }
  if Step.between(@last(), rest.first) != @step { return false }
  @count += rest.count
  true
}

// What an entry means: whether its stride gives exactly this piece at this index.
pub spec fn Entry.has_at(self, index: Int, piece: Piece) -> Bool {
  piece.offset == @first.offset + index * @step.offset
    and piece.length == @first.length
    and piece.sequence == @first.sequence + index * @step.sequence
    and piece.address == @first.address + index * @step.address
}

// How many times it stands for a piece.
pub spec fn Entry.tally(self, piece: Piece) -> Int { @tally_before(@count, piece) }

pub spec fn Entry.tally_before(self, index: Int, piece: Piece) -> Int {
  in_row(piece, point(@first), @step, index)
}

pub spec fn in_entries(entries: [Entry], piece: Piece) -> Int {
  entries.sum(entry => entry.tally(piece))
}
