// The stride that a worker's latest pieces make. Most writes just continue it, so that takes only a
// few instructions, and the rest of the index hears of it once, when it ends.

import ../entries/entry { Entry, Length, Piece, Sequence, Step }
import ../entries/tally { in_row, point }

// Its pieces lie side by side in the run. It keeps the last one's offset and sequence number, so
// that it needn't multiply to check the next. While it's empty, no piece has its length.
pub type Streak {
  pub readonly first: Piece = Piece { offset: 0, length: 1, sequence: 0, address: 0 },
  pub readonly count: Int = 0,
  length: Size = 0,
  offset_step: Int = 0,
  sequence_step: Int = 0,
  last_offset: Size = 0,
  last_sequence: Sequence = 0,
}
  claim if @count < 1 {
    @count == 0 and @length == 0
  } else {
    @length == @first.length
      and @last_offset == @first.offset + (@count - 1) * @offset_step
      and @last_sequence == @first.sequence + (@count - 1) * @sequence_step
  }

// How many times it holds a piece.
pub spec fn Streak.tally(self, piece: Piece) -> Int {
  in_row(piece, point(@first), @step(), @count)
}

// Whether a piece at this address would be right after its own in the run.
pub fn Streak.leads_to(self, address: Size) -> Bool {
  claim result == @ends_at(address)

  @count == 0 or @first.address + @count * @length == address
}

pub spec fn Streak.ends_at(self, address: Int) -> Bool {
  @count == 0 or point(@first).moved(@step(), @count).address == address
}

pub fn Streak.new() -> Streak { Streak {} }

// Starts again with one piece. The steps stay as a guess, since rows tend to be alike.
pub inline fn Streak.restart(edit self, first: Piece) {
  claim @count == 1 and @first == first

  self = Streak {
    ..self,
    first,
    count: 1,
    length: first.length,
    last_offset: first.offset,
    last_sequence: first.sequence,
  }
}

// Adds the next piece in the run if it's in step, and says whether it did.
pub inline fn Streak.extend(edit self, offset: Size, length: Length, sequence: Sequence) -> Bool {
  claim @first == old @first and @step() == (old self).step()
  claim if result {
    @count == old @count + 1
      and offset == @first.offset + old @count * @step().offset
      and length == @first.length
      and sequence == @first.sequence + old @count * @step().sequence
  } else {
    self == old self
  }

  if length != @length
      or offset - @last_offset != @offset_step
      or sequence - @last_sequence != @sequence_step {
    return false
  }

  (@count, @last_offset, @last_sequence) = (@count + 1, offset, sequence)
  true
}

// The same for several pieces, of which it adds all or none.
pub inline fn Streak.join(edit self, rest: Entry) -> Bool {
  claim @first == old @first and @step() == (old self).step()
  claim if result {
    @count == old @count + rest.count
      and rest.step == @step()
      and rest.first.offset == @first.offset + old @count * @step().offset
      and rest.first.length == @first.length
      and rest.first.sequence == @first.sequence + old @count * @step().sequence
  } else {
    self == old self
  }

  claim if result and (old self).ends_at(rest.first.address) {
    every piece: Piece { @tally(piece) == (old self).tally(piece) + rest.tally(piece) }
  }

  Piece { offset, length, sequence, .. } = rest.first
  if rest.step != @step() or not @extend(offset, length, sequence) { return false }

  last = rest.last()
  (@count, @last_offset, @last_sequence) = (@count + rest.count - 1, last.offset, last.sequence)
  true
}

// If there's just one piece so far, takes the steps that lead from it to another.
pub inline fn Streak.aim_at(edit self, piece: Piece) {
  claim @first == old @first and @count == old @count
  claim @count == 1 or self == old self

  if @count != 1 { return }
  (@offset_step, @sequence_step) = (piece.offset - @last_offset, piece.sequence - @last_sequence)
}

pub fn Streak.step(self) -> Step {
  Step { offset: @offset_step, sequence: @sequence_step, address: @length }
}

// Returns its pieces, if it has any, and is then empty.
pub inline fn Streak.end(edit self) -> Entry? {
  claim @count == 0
  claim match result {
    some(ended) => ended == Entry { first: old @first, step: (old self).step(), count: old @count }
    none => old @count == 0
  }

  if @count == 0 { return none }

  ended = Entry { first: @first, step: @step(), count: @count }
  (@count, @length) = (0, 0)
  ended
}
