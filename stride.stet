// Index entries in the form that opening a file works with, and the rule for which write wins.

import ./entry { Entry, Piece, Step }

// What decides between two pieces that overlap. In one run, a later write has a higher address.
pub data Rank { sequence: Int, worker: Size, address: Size }

pub fn Rank.of(worker: Size, piece: Piece) -> Rank {
  Rank { sequence: piece.sequence, worker, address: piece.address }
}

pub fn Rank.beats(self, other: Rank) -> Bool {
  claim if @sequence != other.sequence { result == (@sequence > other.sequence) }

  if @sequence != other.sequence { return @sequence > other.sequence }
  if @worker != other.worker { return @worker > other.worker }
  @address > other.address
}

// Two different writes always have one winner, so the order of merging can't matter.
pub proof fn ranks_are_ordered(a: Rank, b: Rank, c: Rank) {
  claim if a != b { a.beats(b) != b.beats(a) }
  claim if a.beats(b) and b.beats(c) { a.beats(c) }
}

// A worker's entry whose pieces go up the file, and don't overlap each other.
pub type Stride { pub readonly worker: Size, pub readonly entry: Entry }
  claim @entry.count == 1 or @entry.step.offset >= @entry.first.length

// Adds the one or two strides that cover what an entry covers, with the same bytes.
pub fn add_strides(edit strides: List<Stride>, worker: Size, written: Entry) {
  entry = if written.step.offset < 0 { reversed(written) } else { written }
  gap = entry.step.offset
  if entry.count == 1 or gap >= entry.first.length {
    strides.push(Stride { worker, entry })
    return
  }

  // The pieces overlap, and their ranks rise or fall steadily. So the piece at one end is whole,
  // and each of the others loses all but `gap` bytes to its neighbor.
  last_wins = Rank.of(worker, entry.last()).beats(Rank.of(worker, entry.first))
  whole = if last_wins { entry.last() } else { entry.first }
  strides.push(Stride { worker, entry: Entry { first: whole } })
  if gap == 0 { return }

  first = if last_wins { Piece { ..entry.first, length: gap } } else { tail(entry.piece(1), gap) }
  strides.push(Stride { worker, entry: Entry { first, step: entry.step, count: entry.count - 1 } })
}

fn reversed(entry: Entry) -> Entry {
  last = entry.last()
  step = Step {
    offset: -entry.step.offset,
    sequence: -entry.step.sequence,
    address: -entry.step.address,
  }

  Entry { first: last, step, count: entry.count }
}

// Returns a piece's last `length` bytes.
fn tail(piece: Piece, length: Int) -> Piece {
  lost = piece.length - length
  Piece { ..piece, offset: piece.offset + lost, length, address: piece.address + lost }
}

pub fn Stride.start(self) -> Int { @entry.first.offset }

pub fn Stride.end(self) -> Int {
  @start() + (@entry.count - 1) * @entry.step.offset + @entry.first.length
}

// Returns the index of the first piece that ends after an offset.
pub fn Stride.index_from(self, offset: Int) -> Int {
  require offset < @end()

  past_first = offset - (@start() + @entry.first.length)
  if past_first < 0 { 0 } else { past_first / @entry.step.offset + 1 }
}

// How far apart the pieces are, if there are several.
pub fn Stride.step(self) -> Int? {
  if @entry.count > 1 { @entry.step.offset } else { none }
}

// Returns how far from an offset this goes on covering the same bytes of every period.
//
// If its step divides the period, that's from where one more piece would end before its first, to
// where one more would start after its last. Otherwise it has to stay inside one piece or one gap.
pub fn Stride.repeats_until(self, offset: Int, period: Int) -> Int {
  if @step() is some(step)
      and period % step == 0
      and offset >= @start() + @entry.first.length - step {
    return @start() + @entry.count * step
  }

  piece = @entry.piece(@index_from(offset))
  if piece.offset > offset { piece.offset } else { piece.offset + piece.length }
}

// Returns the pieces that touch a range, if any do.
pub fn Stride.within(self, from: Int, to: Int) -> Stride? {
  if from >= @end() { return none }

  index = @index_from(from)
  first = @entry.piece(index)
  if first.offset >= to { return none }

  room = if @step() is some(step) { (to - first.offset).ceil_div(step) } else { 1 }
  Stride {
    worker: @worker,
    entry: Entry { first, step: @entry.step, count: min(room, @entry.count - index) },
  }
}

// Returns where a byte of the file that this stride covers is kept in the run.
pub fn Stride.address_of(self, offset: Int) -> Int {
  piece = @entry.piece(@index_from(offset))
  piece.address + (offset - piece.offset)
}
