// Index entries in the form that opening a file works with, and the rule for which write wins.

part proofs/stride

import ../entries/entry { Entry, Length, Piece, Step, min_stride_count }
import ../entries/nest { Nest }
import ../entries/stack { Stack }
import ../entries/tally { Point, in_plane, point }

// What decides between two pieces that overlap. In one run, a later write has a higher address.
pub data Rank { sequence: Int, worker: Size, address: Size }

pub fn Rank.of(worker: Size, piece: Piece) -> Rank {
  Rank { sequence: piece.sequence, worker, address: piece.address }
}

pub fn Rank.beats(self, other: Rank) -> Bool {
  // The later sequence number wins, then the higher worker, and then that worker's later write.
  claim result == ((@sequence, @worker, @address) > (other.sequence, other.worker, other.address))

  if @sequence != other.sequence { return @sequence > other.sequence }
  if @worker != other.worker { return @worker > other.worker }
  @address > other.address
}

// Two different writes always have one winner, so the order of merging can't matter.
pub proof fn ranks_are_ordered(a: Rank, b: Rank, c: Rank) {
  claim if a != b { a.beats(b) != b.beats(a) }
  claim if a.beats(b) and b.beats(c) { a.beats(c) }
}

// A worker's nest whose pieces go up the file, row after row, and don't overlap each other. A plain
// series of pieces has one in each row. The nest may be the first of several layers, each of which
// comes after the last.
//
// In a made-up run, two strides may have pieces of the very same rank. The higher `number` then
// wins. A stride gets that as it's added to a list, and its parts keep it, so that the same one
// wins however they've been cut.
pub type Stride {
  pub readonly worker: Size,
  pub readonly number: Size = 0,
  nest: Nest,
  layers: Length = 1,
  between_layers: Step = Step {},
}
  claim @nest.count == 1 or @nest.step.offset >= @nest.starts.first.length
  claim @nest.starts.count == 1 or @nest.starts.step.offset >= span_of(@nest.row(0))
  claim @layers == 1 or @between_layers.offset >= span_of(outline_of(@nest))

fn Stride.of(worker: Size, series: Entry) -> Stride {
  proved require series.count == 1 or series.step.offset >= series.first.length
  claim every piece: Piece { result.tally(piece) == series.tally(piece) }

  Stride { worker, nest: Nest { starts: series, step: Step {}, count: 1 } }
}

pub fn Stride.single(worker: Size, piece: Piece) -> Stride {
  Stride.of(worker, Entry { first: piece })
}

fn add(edit strides: List<Stride>, given: Stride) {
  claim every piece: Piece {
    in_strides(strides, piece) == in_strides(old strides, piece) + given.tally(piece)
  }

  strides.push(Stride { ..given, number: strides.size + 1 })
}

// Leaves a stride of two rows with just the first, and adds the second as a stride of its own.
pub fn part_pair(edit strides: List<Stride>, at: Size) {
  pair = strides[at]
  strides[at] = Stride { ..Stride.of(pair.worker, pair.nest.row(0)), number: pair.number }
  add(edit strides, Stride.of(pair.worker, pair.nest.row(1)))
}

// Adds strides that cover what a nest covers, with the same bytes.
pub fn add_strides(edit strides: List<Stride>, worker: Size, written: Nest) {
  claim if is_spread_out(written) {
    every piece: Piece {
      in_strides(strides, piece) == in_strides(old strides, piece) + written.tally(piece)
    }
  }

  nest = written.in_file_order()
  (row, whole) = without_overlaps(worker, nest.row(0))
  add_rows(edit strides, worker, nest.with_row(row))
  if whole is some(first) {
    add_rows(edit strides, worker, nest.with_row(Entry { first }))
  }
}

// The same for a stack, which is one stride unless its pieces overlap or its rows interleave.
pub fn add_stack(edit strides: List<Stride>, worker: Size, written: Stack) {
  spec is_spread = is_stack_spread_out(written)

  claim if is_spread {
    every piece: Piece {
      in_strides(strides, piece) == in_strides(old strides, piece) + written.tally(piece)
    }
  }

  stack = written.in_file_order()
  (nest, starts) = (stack.bottom, stack.starts)
  if nest.step.offset == 0 {
    // Each row is written over and over in one place, so only the piece at one end of it shows.
    first = without_overlaps(worker, nest.row(0)).0.first
    row = Entry { ..nest.starts, first }
    return add_strides(edit strides, worker, Nest { ..nest, starts }.with_row(row))
  }

  if nest.step.offset >= nest.starts.first.length
      and nest.starts.step.offset >= span_of(nest.row(0))
      and starts.step.offset >= span_of(outline_of(nest)) {
    add(edit strides, Stride { worker, nest, layers: starts.count, between_layers: starts.step })
  } else {
    for index in 0..written.starts.count {
      invariant if is_spread {
        every piece: Piece {
          in_strides(strides, piece)
            == in_strides(old strides, piece) + written.tally_below(index, piece)
        }
      }

      add_strides(edit strides, worker, written.layer(index))
    }
  }
}

// The pieces of one row don't overlap, but a row may reach into the next.
fn add_rows(edit strides: List<Stride>, worker: Size, nest: Nest) {
  proved require nest.count == 1
    or nest.starts.first.length <= nest.step.offset <= nest.starts.step.offset
  claim if nest.count > 1 or is_spread_out(nest) {
    every piece: Piece {
      in_strides(strides, piece) == in_strides(old strides, piece) + nest.tally(piece)
    }
  }

  if nest.count == 1 {
    (series, whole) = without_overlaps(worker, nest.starts)
    add(edit strides, Stride.of(worker, series))
    if whole is some(first) { add(edit strides, Stride.single(worker, first)) }
    return
  }

  // The nest is cut into bands of as many columns as fit between two rows, or else into its rows if
  // there are fewer of those.
  width = (nest.starts.step.offset - nest.starts.first.length) / nest.step.offset + 1
  if nest.count.ceil_div(width) <= nest.starts.count {
    var column = 0
    proof columns_split(nest, 0, 0)
    while column < nest.count {
      invariant column <= nest.count and every piece: Piece {
        in_strides(strides, piece)
          == in_strides(old strides, piece) + in_columns(nest, 0, column, piece)
      }

      end = min(column + width, nest.count)
      add(edit strides, Stride { worker, nest: nest.with_row(nest.row(0).slice(column, end)) })
      proof columns_split(nest, column, end)
      column = end
    }
  } else {
    for row in 0..nest.starts.count {
      invariant every piece: Piece {
        in_strides(strides, piece) == in_strides(old strides, piece) + nest.tally_above(row, piece)
      }

      add(edit strides, Stride.of(worker, nest.row(row)))
    }
  }
}

// Returns the bytes that survive a rising entry's own overlaps, as an entry and perhaps one more
// piece.
fn without_overlaps(worker: Size, entry: Entry) -> (Entry, Piece?) {
  require entry.step.offset >= 0

  // It makes up no byte, and drops only those that another piece has with as good a rank.
  claim every index in 0..result.0.count { is_part_of(nth(result.0, index), entry) }
  claim if result.1 is some(piece) { is_part_of(point(piece), entry) }
  claim every index in 0..entry.count, skipped in 0..entry.first.length {
    is_kept(result, byte_of(entry, index, skipped)) or is_beaten(entry, index, skipped)
  }

  proof neighbors_are_rivals(entry)
  gap = entry.step.offset
  if entry.count == 1 or gap >= entry.first.length { return (entry, none) }

  // The pieces overlap, and their ranks rise or fall steadily. So the piece at one end is whole,
  // and each of the others loses all but `gap` bytes to its neighbor.
  last_wins = Rank.of(worker, entry.last()).beats(Rank.of(worker, entry.first))
  whole = if last_wins { entry.last() } else { entry.first }
  if gap == 0 { return (Entry { first: whole }, none) }

  first = if last_wins { Piece { ..entry.first, length: gap } } else { tail(entry.piece(1), gap) }
  (Entry { first, step: entry.step, count: entry.count - 1 }, whole)
}

// Returns a piece's last `length` bytes.
fn tail(piece: Piece, length: Int) -> Piece {
  lost = piece.length - length
  Piece { ..piece, offset: piece.offset + lost, length, address: piece.address + lost }
}

pub fn Stride.start(self) -> Int { @nest.starts.first.offset }

pub fn Stride.end(self) -> Int { @start() + span_of(@layer_outline()) }

// The rows as if each were one piece, gaps and all.
fn outline_of(nest: Nest) -> Entry {
  row = Entry { first: nest.starts.first, step: nest.step, count: nest.count }
  Entry { ..nest.starts, first: Piece { ..row.first, length: span_of(row) } }
}

// The same for the layers.
fn Stride.layer_outline(self) -> Entry {
  first = Piece { ..@nest.starts.first, length: span_of(outline_of(@nest)) }
  Entry { first, step: @between_layers, count: @layers }
}

fn Stride.layer(self, index: Int) -> Stride {
  starts = Entry { first: @nest.starts.first, step: @between_layers, count: @layers }
  Stride { worker: @worker, number: @number, nest: Stack { starts, bottom: @nest }.layer(index) }
}

// How far apart the layers are, the rows, and the pieces of a row, where there are several.
pub fn Stride.layer_step(self) -> Int? { step_of(@layer_outline()) }
pub fn Stride.row_step(self) -> Int? { step_of(@nest.starts) }
pub fn Stride.piece_step(self) -> Int? { step_of(@nest.row(0)) else @row_step() }

// The longest of those, if three or more rows or layers are that far apart.
pub fn Stride.frame_step(self) -> Int? {
  if @layers >= min_stride_count { return @layer_step() }
  if @nest.count > 1 and @nest.starts.count >= min_stride_count { @row_step() } else { none }
}

// How far apart its rows are, if it's just two of them.
pub fn Stride.pair_step(self) -> Int? {
  if @layers == 1 and @nest.count > 1 and @nest.starts.count == 2 { @row_step() } else { none }
}

pub fn Stride.piece_count(self) -> Int { @layers * @layer_size() }

// Whether it's just one piece, of at most this length.
pub fn Stride.is_piece_up_to(self, length: Int) -> Bool {
  @piece_count() == 1 and @end() - @start() <= length
}

pub spec fn Stride.size(self) -> Int { @layers * @nest.size() }

fn Stride.layer_size(self) -> Int { @nest.starts.count * @nest.count }

// The latest sequence number of any of its pieces.
pub fn Stride.newest(self) -> Int { @rank_range().1.sequence }

// Returns the lowest and the highest rank that any of its pieces can have.
pub fn Stride.rank_range(self) -> (Rank, Rank) {
  claim every layer in 0..@layers, row in 0..@nest.starts.count, at in 0..@nest.count {
    is_between(
      point(@nest.starts.first)
        .moved(@between_layers, layer)
        .moved(@nest.starts.step, row)
        .moved(@nest.step, at),
      result,
    )
  }

  first = Rank.of(@worker, @nest.starts.first)
  in_a_row = widened((first, first), @nest.step, @nest.count)
  widened(widened(in_a_row, @nest.starts.step, @nest.starts.count), @between_layers, @layers)
}

spec fn is_between(given: Point, range: (Rank, Rank)) -> Bool {
  range.0.sequence <= given.sequence <= range.1.sequence
    and range.0.address <= given.address <= range.1.address
}

// Takes the range of some pieces' ranks, and returns that of several copies, a step apart.
fn widened(range: (Rank, Rank), step: Step, count: Length) -> (Rank, Rank) {
  claim every index in 0..count {
    every given: Point {
      not is_between(given, range) or is_between(given.moved(step, index), result)
    }
  }

  (sequence, address) = ((count - 1) * step.sequence, (count - 1) * step.address)
  var (low, high) = range
  low.sequence += min(sequence, 0)
  low.address += min(address, 0)
  high.sequence += max(sequence, 0)
  high.address += max(address, 0)
  (low, high)
}

// Returns the piece at an index, which counts up the file from 0.
pub fn Stride.piece(self, index: Int) -> Piece {
  if @layers == 1 { return @piece_in_layer(index) }

  @layer(index / @layer_size()).piece_in_layer(index % @layer_size())
}

fn Stride.piece_in_layer(self, index: Int) -> Piece {
  if @nest.count == 1 { return @nest.starts.piece(index) }

  @nest.row(index / @nest.count).piece(index % @nest.count)
}

// Returns the index of the first piece that ends after an offset.
pub fn Stride.index_from(self, offset: Int) -> Int {
  if @layers == 1 { return @index_in_layer(offset) }

  layer = index_in(@layer_outline(), offset)
  layer * @layer_size() + @layer(layer).index_in_layer(offset)
}

fn Stride.index_in_layer(self, offset: Int) -> Int {
  if @nest.count == 1 { return index_in(@nest.starts, offset) }

  row = index_in(outline_of(@nest), offset)
  row * @nest.count + index_in(@nest.row(row), offset)
}

// Returns where a byte of the file that this stride covers is kept in the run.
pub fn Stride.address_of(self, offset: Int) -> Int {
  piece = @piece(@index_from(offset))
  piece.address + (offset - piece.offset)
}

// Returns how far from an offset this goes on covering the same bytes of every period. Either its
// layers are in step with the period, or one layer's rows are, or one row's pieces are, or it stays
// inside one piece or gap.
pub fn Stride.repeats_until(self, offset: Int, period: Int) -> Int {
  if @layers == 1 { return @layer_repeats_until(offset, period) }
  if in_step_until(@layer_outline(), offset, period) is some(end) { return end }

  index = index_in(@layer_outline(), offset)
  end = @layer(index).layer_repeats_until(offset, period)
  if index + 1 == @layers { end } else { min(end, @layer(index + 1).start()) }
}

fn Stride.layer_repeats_until(self, offset: Int, period: Int) -> Int {
  if in_step_until(outline_of(@nest), offset, period) is some(end) { return end }

  index = index_in(outline_of(@nest), offset)
  row = @nest.row(index)
  if in_step_until(row, offset, period) is some(end) {
    is_last = index + 1 == @nest.starts.count
    return if is_last { end } else { min(end, @nest.starts.piece(index + 1).offset) }
  }

  piece = row.piece(index_in(row, offset))
  if piece.offset > offset { piece.offset } else { piece.offset + piece.length }
}

// Returns the layers that touch a range. If that's just one, it returns its rows that do, and if
// that's just one, its pieces.
pub fn Stride.within(self, from: Int, to: Int) -> Stride? {
  if @layers == 1 { return @layer_within(from, to) }

  (first, last) = try touching(@layer_outline(), from, to)
  if last - first == 1 { return @layer(first).layer_within(from, to) }
  Stride { ..self, nest: @layer(first).nest, layers: last - first }
}

fn Stride.layer_within(self, from: Int, to: Int) -> Stride? {
  (first, last) = try touching(outline_of(@nest), from, to)
  if last - first > 1 {
    nest = Nest { ..@nest, starts: @nest.starts.slice(first, last) }
    return Stride { worker: @worker, number: @number, nest }
  }

  row = @nest.row(first)
  (left, right) = try touching(row, from, to)
  Stride { ..Stride.of(@worker, row.slice(left, right)), number: @number }
}

// The functions below take a series, which is an entry whose pieces go up the file and don't
// overlap.

// How far it is from the start of the first piece to the end of the last.
fn span_of(series: Entry) -> Int {
  (series.count - 1) * series.step.offset + series.first.length
}

fn step_of(series: Entry) -> Int? {
  if series.count > 1 { series.step.offset } else { none }
}

// Returns the index of the first piece that ends after an offset.
fn index_in(series: Entry, offset: Int) -> Int {
  require offset < series.first.offset + span_of(series)

  past_first = offset - (series.first.offset + series.first.length)
  if past_first < 0 { 0 } else { past_first / series.step.offset + 1 }
}

// Returns the range of the pieces that touch a range of the file, if any do.
fn touching(series: Entry, from: Int, to: Int) -> (Int, Int)? {
  if from >= series.first.offset + span_of(series) { return none }

  first = index_in(series, from)
  if series.piece(first).offset >= to { return none }

  step = step_of(series) else return (0, 1)
  (first, min((to - series.first.offset).ceil_div(step), series.count))
}

// A series whose step divides a period is in step with it from where one more piece would end
// before its first, until where one more would start after its last.
fn in_step_until(series: Entry, offset: Int, period: Int) -> Int? {
  step = try step_of(series)
  if period % step != 0 or offset < series.first.offset + series.first.length - step { return none }

  series.first.offset + series.count * step
}
