// Finds out whether a worker's pieces are frames of grids, as they arrive.
//
// The later stages find one side at a time, from the next few pieces. That reaches three sides, and
// they can be misled by a header or a frame that lines up with a row. This follows all four sides
// at once, but only from the worker's first piece on. It hands back whatever it doesn't keep.

import ../entries/entry { Entry, Piece }
import ../entries/nest { Nest, in_nests }
import ./pattern { Pattern }

// The latest rows wait in `held`, so that the patterns can take a plane at a time. Each pattern has
// taken the first `followed` pieces. Once there's a nest that none can take all of, that and the
// later ones wait in `after`, which has `after_count` pieces.
pub type Framer {
  held: Nest? = none,
  patterns: List<Pattern> = [],
  followed: Int = 0,
  after: List<Nest> = [],
  after_count: Int = 0,
}
  claim if @patterns.is_empty() { @followed == 0 and @after.is_empty() }
  claim every each in @patterns {
    each.starts_like(@patterns[0], @followed)
      and if @after.first() is some(broken) {
        each.ends_in(broken, @followed) and each.count < @followed + broken.size()
      } else {
        each.count == @followed
      }
  }

// How many times it holds a piece.
pub spec fn Framer.tally(self, piece: Piece) -> Int {
  (@patterns.first()?.tally(@followed, piece) else 0)
    + in_nests(@after, piece)
    + (@held?.tally(piece) else 0)
}

pub fn Framer.new() -> Framer {
  claim every piece: Piece { result.tally(piece) == 0 }

  Framer {}
}

// Takes the worker's next pieces, and says whether it's worth giving it more.
pub inline fn Framer.add(edit self, row: Entry) -> Bool {
  claim every piece: Piece { @tally(piece) == (old self).tally(piece) + row.tally(piece) }

  if edit @held is some(held) and held.extend(row) { return true }

  @flush()
  @held = Nest.of(row)
  @after.is_empty() or @kept() is not none
}

// Takes the last pieces that it will get.
pub fn Framer.close(edit self, last: Entry?) {
  claim every piece: Piece {
    @tally(piece) == (old self).tally(piece) + (last?.tally(piece) else 0)
  }

  if last is some(row) { _ = @add(row) }
  @flush()
}

fn Framer.flush(edit self) {
  claim @held is none
  claim every piece: Piece { @tally(piece) == (old self).tally(piece) }

  nest = @held.take() else return
  if @after.is_empty() { @follow(nest) } else { @after.push(nest) }
  if not @after.is_empty() { @after_count += nest.piece_count() }
}

// Keeps the patterns that take all of a nest. If none does, they all stay as they ended.
fn Framer.follow(edit self, nest: Nest) {
  require @after.is_empty()
  claim every piece: Piece { @tally(piece) == (old self).tally(piece) + nest.tally(piece) }

  (start, end) = (@followed, @followed + nest.piece_count())

  // The first piece may or may not be a header.
  if start == 0 { @patterns.push(Pattern.new(none, nest.row_from(0).first)) }
  if start <= 1 < end {
    header = @patterns[0].pieces_from(0, 1).starts.first
    @patterns.push(Pattern.new(header, nest.row_from(1 - start).first))
  }

  spec earlier = @patterns[0]
  follow_all(edit @patterns, nest, start)
  if @patterns.any(each => each.count == end) {
    @patterns.retain(each => each.count == end)
    @followed = end
    proof pattern.nest_is_in_tally(@patterns[0], nest, start, nest.starts.count, 0)
  } else {
    @after.push(nest)
  }

  proof pattern.same_start_has_same_tally(@patterns[0], earlier, start)
}

// Has each pattern, and each that forks from one, take what it can of a nest. That begins with the
// worker's piece of number `start`.
fn follow_all(edit patterns: List<Pattern>, nest: Nest, start: Size) {
  require not patterns.is_empty()
  proved require every each in patterns { each.goes_on_from(patterns[0], nest, start) }
  claim not patterns.is_empty()
  claim every each in patterns { each.goes_on_from((old patterns)[0], nest, start) }

  var at = 0
  while at < patterns.size {
    invariant every each in patterns { each.goes_on_from((old patterns)[0], nest, start) }

    var forks = List<Pattern>()
    edit next = patterns[at]
    next.follow(nest, next.count - start, edit forks)
    if not forks.is_empty() { patterns.append(forks) }
    at += 1
  }
}

fn Framer.best(self) -> read Pattern? {
  claim if result is some(found) { @patterns.has(found) } else { @patterns.is_empty() }

  @patterns.max_by(each => each.whole_count())
}

// The pattern that it would keep if the run ended here. A few pieces after one are corrections. If
// there are many, it may be just the first part of a frame, which should be stored like the others.
fn Framer.kept(self) -> read Pattern? {
  best = try @best()
  others = @followed + @after_count - best.whole_count()
  if best.is_worth_keeping() and 2 * others <= best.whole_count() { best } else { none }
}

// The pieces that a framer hands back, in order: a pattern's from `done` up to `end`, and then
// those of `after`.
pub data Leftovers { pattern: Pattern, done: Int, end: Int, after: List<Nest> }

pub spec fn Leftovers.tally(self, piece: Piece) -> Int {
  followed = @pattern.tally(@end, piece) - @pattern.tally(min(@done, @end), piece)
  followed + in_nests(@after, piece)
}

// Returns the entries for the pieces that it keeps, and all the others, unless it has no pieces.
pub fn Framer.finish(self) -> (List<Nest>, Leftovers)? {
  require @held is none
  claim every piece: Piece {
    @tally(piece)
      == if result is some((nests, others)) {
        in_nests(nests, piece) + others.tally(piece)
      } else {
        0
      }
  }

  best = try @best()
  (kept, done) = if @kept() is none { (List<Nest>(), 0) } else { (best.cut(), best.whole_count()) }
  proof pattern.same_start_has_same_tally(best, @patterns[0], @followed)
  if done <= @followed {
    return (kept, Leftovers { pattern: best, done, end: @followed, after: @after })
  }

  // The last whole layer may have ended partway through a row of the first of these.
  (broken, taken) = (@after[0], done - @followed)
  next_row = taken / broken.count + 1
  var after: List<Nest> = [Nest.of(broken.row_from(taken))]
  if next_row < broken.starts.count { after.push(broken.rows_from(next_row)) }
  proof pattern.nest_is_in_tally(best, broken, @followed, next_row - 1, taken % broken.count)
  prove every piece: Piece {
    best.tally(done, piece) + in_nests(after, piece)
      == best.tally(@followed, piece) + broken.tally(piece)
  }

  after.extend(@after[1..])
  (kept, Leftovers { pattern: best, done, end: @followed, after })
}

// Returns the pattern's next pieces, if any are left.
pub fn Leftovers.next_followed(edit self) -> Nest? {
  claim every piece: Piece {
    @tally(piece) + (result?.tally(piece) else 0) == (old self).tally(piece)
  }

  claim result is not none or @done >= @end

  if @done >= @end { return none }

  nest = @pattern.pieces_from(@done, @end)
  @done += nest.piece_count()
  nest
}
