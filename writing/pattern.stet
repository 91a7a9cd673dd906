// One way to read a worker's pieces from its first on: as a pile, perhaps with headers.
//
// A side ends at the first piece that's out of step with it, and that piece starts the next side
// out. This can't miss the end of a side, since two sides that line up are just one longer side.
// From then on its count is known, so it doesn't matter what else happens to line up with it.

part proofs/pattern

import ../entries/entry { Entry, Piece, Step, min_stride_count }
import ../entries/nest { Nest, in_nests }
import ../entries/pile { Pile, Place, max_sides }
import ../entries/tally { Point, in_plane, in_row, point }
import ./numbering { Loops, Spot, counter, laps }

type SideNumber = Int where 0 <= it < max_sides

// The pile has the layers that are whole along its `outer` side, which is still growing, and `next`
// is the place of the next piece. If it `is_framed`, each of those layers is a frame that begins
// with a header. Otherwise only the first can have one. `count` is of all the pieces that it took.
pub type Pattern {
  headers: Entry?,
  pile: Pile,
  outer: SideNumber = 0,
  next: Place = [1, 0, 0, 0],
  is_framed: Bool = false,
  pub readonly count: Int,
}
  claim is_next_place(@pile, @outer, @next)
  claim @count == loops_of(@pile, @outer).number(spot_of(@next)) + (@headers?.count else 0)
  claim @count >= 1
  claim if @is_framed {
    @outer >= 2
      and @headers is some(headers)
      and (headers.count == @next[@outer] + 1
        or headers.count == @next[@outer] and starts_layer(@next, @outer))
  } else {
    (@headers?.count else 1) == 1
  }

// The piece that its headers and its pile give for a number.
pub spec fn Pattern.nth(self, number: Int) -> Point { @order().nth(number) }

// How many times a piece is among its first `count`.
pub spec fn Pattern.tally(self, count: Int, piece: Piece) -> Int {
  if count <= 0 {
    0
  } else {
    @tally(count - 1, piece) + Int(@nth(count - 1) == point(piece))
  }
}

// Whether two patterns give the same first pieces.
pub spec fn Pattern.starts_like(self, other: Pattern, count: Int) -> Bool {
  every number in 0..count { @nth(number) == other.nth(number) }
}

// Whether all its pieces from a number on are the first pieces of a nest.
pub spec fn Pattern.ends_in(self, nest: Nest, start: Int) -> Bool {
  0 <= start <= @count <= start + nest.size()
    and every number in start..@count { @nth(number) == nest.nth(number - start) }
}

// Whether it has another's pieces up to a number, and then a nest's.
pub spec fn Pattern.goes_on_from(self, other: Pattern, nest: Nest, start: Int) -> Bool {
  @starts_like(other, start) and @ends_in(nest, start)
}

pub fn Pattern.new(header: Piece?, first: Piece) -> Pattern {
  claim result.count == 1 + Int(header is not none)
  claim result.nth(0) == point(header else first) and result.nth(result.count - 1) == point(first)

  headers = header.map(piece => Entry { first: piece })
  Pattern { headers, pile: Pile { first }, count: if header is none { 1 } else { 2 } }
}

// Takes a nest's pieces from a number on, for as long as they fit. A header may look like any other
// piece, so wherever one could begin a second frame, `forks` gets a pattern that expects that.
pub fn Pattern.follow(edit self, nest: Nest, from: Size, edit forks: List<Pattern>) {
  proved require @ends_in(nest, @count - from)
  claim @goes_on_from(old self, nest, old @count - from) and forks.starts_with(old forks)
  claim every at in old forks.size..forks.size {
    forks[at].goes_on_from(old self, nest, old @count - from)
  }

  (start, end) = (@count - from, @count - from + nest.piece_count())
  while @count < end {
    decreases end - @count
    invariant @goes_on_from(old self, nest, start) and forks.starts_with(old forks)
    invariant every at in old forks.size..forks.size {
      forks[at].goes_on_from(old self, nest, start)
    }

    rest = nest.row_from(@count - start)
    if @is_between_layers() {
      if @awaits_header() {
        if @take_header(rest.first) { continue } else { return }
      }

      if @could_end_frame(rest.first) { forks.push(@framed()) }
      @aim_at(rest.first)
    }

    taken = @fitting_count(rest)
    if taken == 0 { return }
    @advance(taken)
    @skip_rows(nest, @count - start)
  }
}

inline fn Pattern.is_between_layers(self) -> Bool {
  claim result == starts_layer(@next, @outer)

  @next[..@outer].all(index => index == 0)
}

inline fn Pattern.awaits_header(self) -> Bool { @is_framed and @headers?.count == @next[@outer] }

inline fn Pattern.take_header(edit self, piece: Piece) -> Bool {
  proved require @awaits_header()
  claim @starts_like(old self, old @count) and @count == old @count + Int(result)
  claim if result { @nth(old @count) == point(piece) }

  edit headers = @headers else panic("a frame begins with a header")
  if not headers.extend(piece) { return false }

  @count += 1
  proof header_is_next(old self, self)
  true
}

// A frame has several rows. If it could have one, then every piece of the first would be a fork.
inline fn Pattern.could_end_frame(self, header: Piece) -> Bool {
  @headers?.first.length == header.length and not @is_framed and 0 < @outer < max_sides - 1
}

fn Pattern.framed(self) -> Pattern {
  proved require starts_layer(@next, @outer) and @headers is not none
  proved require not @is_framed and 0 < @outer < max_sides - 1
  claim result.count == @count and result.starts_like(self, @count)

  var opened = copy self
  opened.open_side()
  framed = Pattern { ..opened, is_framed: true }
  proof first_frame_is_unchanged(opened, framed)
  framed
}

// Makes a piece the start of the next layer, if that only takes a new side or a side's first step.
inline fn Pattern.aim_at(edit self, piece: Piece) {
  proved require starts_layer(@next, @outer) and not @awaits_header()
  claim @count == old @count and @starts_like(old self, @count) and not @awaits_header()

  if @next[@outer] > 1 {
    if @is_framed or @outer == max_sides - 1 or @pile.has_at(@next, piece) { return }
    @open_side()
  }

  spec unaimed = self
  @pile.sides[@outer].step = Step.between(@pile.first, piece)
  proof first_layer_is_unchanged(unaimed, self)
}

// All of the pile becomes the first layer along the next side out.
fn Pattern.open_side(edit self) {
  proved require starts_layer(@next, @outer) and not @is_framed and @outer < max_sides - 1
  claim self == Pattern { ..old self, outer: old @outer + 1, next: @next }
  claim starts_layer(@next, @outer) and @next[@outer] == 1
  claim @starts_like(old self, @count)

  @next[@outer] = 0
  @outer += 1
  @next[@outer] = 1
  proof new_side_changes_nothing(old self, self)
}

// How many of a stride's first pieces are exactly the next ones of the row.
inline fn Pattern.fitting_count(self, stride: Entry) -> Size {
  claim every index in 0..result {
    every piece: Piece {
      if stride.has_at(index, piece) and @next[0] + index <= entry.max_size {
        @pile.has_at([@next[0] + index, @next[1], @next[2], @next[3]], piece)
      }
    }
  }

  claim result <= stride.count and (@outer == 0 or @next[0] + result <= @pile.sides[0].count)
  claim every index in 0..result {
    @awaits_header() or @nth(@count + index) == point(stride.first).moved(stride.step, index)
  } by {
    if not @awaits_header() { piece_is_ahead(self, @next[0] + index, @next[1]) }
  }

  row = @pile.sides[0]
  if not @pile.has_at(@next, stride.first) { return 0 }
  if stride.step != row.step { return 1 }
  if @outer == 0 { stride.count } else { min(stride.count, row.count - @next[0]) }
}

inline fn Pattern.advance(edit self, pieces: Size) {
  proved require not @awaits_header() and (@outer == 0 or @next[0] + pieces <= @pile.sides[0].count)
  claim @count == old @count + pieces and @order() == (old self).order()

  @count += pieces
  @next[0] += pieces
  for side in 0..@outer {
    if @next[side] < @pile.sides[side].count { return }
    @next[side] = 0
    @next[side + 1] += 1
  }

  @pile.sides[@outer].count = @next[@outer]
}

// If a nest's rows repeat just as the pile's do, then once a row's worth of it has fitted, so will
// the rest of that plane. This takes all those rows but the last, where the next header may be.
inline fn Pattern.skip_rows(edit self, nest: Nest, done: Int) {
  proved require @ends_in(nest, @count - done)
  claim @count >= old @count and @order() == (old self).order()
  claim @ends_in(nest, old @count - done)

  [row, rows, ..] = @pile.sides
  if nest.count != row.count or nest.starts.step != rows.step { return }
  if done < nest.count or @next[1] == 0 { return }

  var left = (nest.piece_count() - done) / nest.count
  if @outer > 1 { left = min(left, rows.count - @next[1]) }
  if left <= 1 { return }

  proof rows_repeat(self, nest, done, left - 1, (left - 1) * nest.count)
  @count += (left - 1) * nest.count
  @next[1] += left - 1
  @pile.sides[@outer].count = @next[@outer]
}

// How many pieces are in its whole layers, with their headers.
pub fn Pattern.whole_count(self) -> Int {
  claim result == @whole_size() and 1 <= result <= @count by { whole_layers_come_first(self) }

  @pile.piece_count() + (@whole_headers()?.count else 0)
}

pub spec fn Pattern.whole_size(self) -> Int {
  @layer_size() * @next[@outer] + @whole_header_count()
}

fn Pattern.whole_headers(self) -> Entry? {
  if @is_framed { (try @headers).slice(0, @next[@outer]) } else { @headers }
}

// Whether its whole layers are best stored as they are. A Nester does as well with less than the
// smallest block, and better with a stack whose last layer is cut short.
pub fn Pattern.is_worth_keeping(self) -> Bool {
  if @pile.used_sides() == max_sides { return @pile.is_frames_of_grids() }

  @pile.used_sides() > 1
    and @pile.piece_count() >= min_stride_count * min_stride_count
    and @count - @whole_count() < @pile.sides[0].count
}

// Returns its whole layers and their headers, as nests.
pub fn Pattern.cut(self) -> List<Nest> {
  claim every piece: Piece { in_nests(result, piece) == @tally(@whole_size(), piece) } by {
    whole_layers_have_first_pieces(self, piece)
  }

  var nests = List<Nest>()
  if @whole_headers() is some(headers) { nests.push(Nest.of(headers)) }
  @pile.cut(edit nests)
  nests
}

// Returns one of the pieces that it took, by its number, with those after it up to `end`. It stops
// at the end of the plane, or of the row if that isn't whole.
pub fn Pattern.pieces_from(self, number: Int, end: Int) -> Nest {
  require 0 <= number < end <= @count
  claim point(result.starts.first) == @nth(number) and result.size() <= end - number
  claim every piece: Piece {
    result.tally(piece) == @tally(number + result.size(), piece) - @tally(number, piece)
  }

  var rest = number
  if @headers is some(headers) {
    frame_size = if @is_framed { @whole_count() / @next[@outer] } else { @count }
    proof frame_size_is_period(self, frame_size, number)
    frame = number / frame_size
    if number % frame_size == 0 { return Nest.of(Entry { first: headers.piece(frame) }) }
    rest -= frame + 1
  }

  spec loops = @order().loops
  spec (in_pile, spot) = (rest, loops.spot(rest))
  proof number_has_piece(self, number, rest)
  [row, rows, ..] = @pile.sides
  count = min(row.count - rest % row.count, end - number)
  in_plane = rows.count - rest / row.count % rows.count
  row_count = if count < row.count { 1 } else { min(in_plane, (end - number) / count) }
  var first = @pile.first
  for at, side in @pile.sides[..=@outer] {
    invariant point(first) == loops.at(inner_part(spot, at))
    invariant at > @outer or rest == outer_part(loops, in_pile, at)

    index = if at == @outer { rest } else { rest % side.count }
    first = Entry { first, step: side.step, count: index + 1 }.last()
    rest /= side.count
  }

  proof plane_has_next_pieces(self, spot, count, row_count)
  Nest { starts: Entry { first, step: rows.step, count: row_count }, step: row.step, count }
}
