// One way to read a worker's pieces from its first on: as a pile, perhaps with headers.
//
// A side ends at the first piece that's out of step with it, and that piece starts the next side
// out. This can't miss the end of a side, since two sides that line up are just one longer side.
// From then on its count is known, so it doesn't matter what else happens to line up with it.

import ./collapser { min_stride_count }
import ./entry { Entry, Piece, Step }
import ./nest { Nest }
import ./pile { Pile, Place, max_sides }

type SideNumber = Int where 0 <= it < max_sides

// The pile has the layers that are whole along its `outer` side, which is still growing, and `next`
// is the place of the next piece. If it `is_framed`, each of those layers is a frame that begins
// with a header. Otherwise only the first can have one. `count` is of all the pieces that it took.
pub type Pattern {
  headers: Entry?,
  pile: Pile,
  outer: SideNumber = 0,
  next: Place = [1, 0, 0, 0],
  is_framed: Bool = false,
  pub readonly count: Int,
}

pub fn Pattern.new(header: Piece?, first: Piece) -> Pattern {
  headers = header.map(piece => Entry { first: piece })
  Pattern { headers, pile: Pile { first }, count: if header is none { 1 } else { 2 } }
}

// Takes a nest's pieces from a number on, for as long as they fit. A header may look like any other
// piece, so wherever one could begin a second frame, `fork` gets a pattern that expects that.
pub fn Pattern.follow(edit self, nest: Nest, from: Size, fork: fn(Pattern)) {
  (start, end) = (@count - from, @count - from + nest.piece_count())
  while @count < end {
    decreases end - @count

    rest = nest.row_from(@count - start)
    if @is_between_layers() {
      if @is_framed and edit @headers is some(headers) and headers.count == @next[@outer] {
        if not headers.extend(rest.first) { return }
        @count += 1
        continue
      }

      if @could_end_frame(rest.first) { fork(@framed()) }
      @aim_at(rest.first)
    }

    taken = @fitting_count(rest)
    if taken == 0 { return }
    @advance(taken)
    @skip_rows(nest, @count - start)
  }
}

inline fn Pattern.is_between_layers(self) -> Bool { @next[..@outer].all(index => index == 0) }

// A frame has several rows. If it could have one, then every piece of the first would be a fork.
inline fn Pattern.could_end_frame(self, header: Piece) -> Bool {
  @headers?.first.length == header.length and not @is_framed and 0 < @outer < max_sides - 1
}

fn Pattern.framed(self) -> Pattern {
  var framed = Pattern { ..self, is_framed: true }
  framed.open_side()
  framed
}

// Makes a piece the start of the next layer, if that only takes a new side or a side's first step.
inline fn Pattern.aim_at(edit self, piece: Piece) {
  if @next[@outer] > 1 {
    if @is_framed or @outer == max_sides - 1 or @pile.has_at(@next, piece) { return }
    @open_side()
  }

  @pile.sides[@outer].step = Step.between(@pile.first, piece)
}

// All of the pile becomes the first layer along the next side out.
fn Pattern.open_side(edit self) {
  @next[@outer] = 0
  @outer += 1
  @next[@outer] = 1
}

// How many of a stride's first pieces are exactly the next ones of the row.
inline fn Pattern.fitting_count(self, stride: Entry) -> Size {
  claim every index in 0..result {
    every piece: Piece {
      if stride.has_at(index, piece) and @next[0] + index <= entry.max_size {
        @pile.has_at([@next[0] + index, @next[1], @next[2], @next[3]], piece)
      }
    }
  }

  row = @pile.sides[0]
  if not @pile.has_at(@next, stride.first) { return 0 }
  if stride.step != row.step { return 1 }
  if @outer == 0 { stride.count } else { min(stride.count, row.count - @next[0]) }
}

inline fn Pattern.advance(edit self, pieces: Size) {
  @count += pieces
  @next[0] += pieces
  for side in 0..@outer {
    if @next[side] < @pile.sides[side].count { return }
    @next[side] = 0
    @next[side + 1] += 1
  }

  @pile.sides[@outer].count = @next[@outer]
}

// If a nest's rows repeat just as the pile's do, then once a row's worth of it has fitted, so will
// the rest of that plane. This takes all those rows but the last, where the next header may be.
inline fn Pattern.skip_rows(edit self, nest: Nest, done: Int) {
  [row, rows, ..] = @pile.sides
  if nest.count != row.count or nest.starts.step != rows.step { return }
  if done < nest.count or @next[1] == 0 { return }

  var left = (nest.piece_count() - done) / nest.count
  if @outer > 1 { left = min(left, rows.count - @next[1]) }
  if left <= 1 { return }

  @count += (left - 1) * nest.count
  @next[1] += left - 1
  @pile.sides[@outer].count = @next[@outer]
}

// How many pieces are in its whole layers, with their headers.
pub fn Pattern.whole_count(self) -> Int { @pile.piece_count() + (@whole_headers()?.count else 0) }

fn Pattern.whole_headers(self) -> Entry? {
  if @is_framed { (try @headers).slice(0, @next[@outer]) } else { @headers }
}

// Whether its whole layers are best stored as they are. A Nester does as well with less than the
// smallest block, and better with a stack whose last layer is cut short.
pub fn Pattern.is_worth_keeping(self) -> Bool {
  if @pile.used_sides() == max_sides { return @pile.is_frames_of_grids() }

  @pile.used_sides() > 1
    and @pile.piece_count() >= min_stride_count * min_stride_count
    and @count - @whole_count() < @pile.sides[0].count
}

// Returns its whole layers and their headers, as nests.
pub fn Pattern.cut(self) -> List<Nest> {
  var nests = List<Nest>()
  if @whole_headers() is some(headers) { nests.push(Nest.of(headers)) }
  @pile.cut(edit nests)
  nests
}

// Returns one of the pieces that it took, by its number, with those after it up to `end`. It stops
// at the end of the plane, or of the row if that isn't whole.
pub fn Pattern.pieces_from(self, number: Int, end: Int) -> Nest {
  require 0 <= number < end <= @count

  var rest = number
  if @headers is some(headers) {
    frame_size = if @is_framed { @whole_count() / @next[@outer] } else { @count }
    frame = number / frame_size
    if number % frame_size == 0 { return Nest.of(Entry { first: headers.piece(frame) }) }
    rest -= frame + 1
  }

  [row, rows, ..] = @pile.sides
  count = min(row.count - rest % row.count, end - number)
  in_plane = rows.count - rest / row.count % rows.count
  row_count = if count < row.count { 1 } else { min(in_plane, (end - number) / count) }
  var first = @pile.first
  for at, side in @pile.sides[..=@outer] {
    index = if at == @outer { rest } else { rest % side.count }
    first = Entry { first, step: side.step, count: index + 1 }.last()
    rest /= side.count
  }

  Nest { starts: Entry { first, step: rows.step, count: row_count }, step: row.step, count }
}
