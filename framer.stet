// Finds out whether a worker's pieces are frames of grids, as they arrive.
//
// The later stages find one side at a time, from the next few pieces. That reaches three sides, and
// they can be misled by a header or a frame that lines up with a row. This follows all four sides
// at once, but only from the worker's first piece on. It hands back whatever it doesn't keep.

import ./entry { Entry }
import ./nest { Nest }
import ./pattern { Pattern }

// The latest rows wait in `held`, so that the patterns can take a plane at a time. Each pattern has
// taken the first `followed` pieces. Once there's a nest that none can take all of, that and the
// later ones wait in `after`, which has `after_count` pieces.
pub type Framer {
  held: Nest? = none,
  patterns: List<Pattern> = [],
  followed: Int = 0,
  after: List<Nest> = [],
  after_count: Int = 0,
}

pub fn Framer.new() -> Framer { Framer {} }

// Takes the worker's next pieces, and says whether it's worth giving it more.
pub inline fn Framer.add(edit self, row: Entry) -> Bool {
  if edit @held is some(held) and held.extend(row) { return true }

  @flush()
  @held = Nest.of(row)
  @after.is_empty() or @kept() is not none
}

// Takes the last pieces that it will get.
pub fn Framer.close(edit self, last: Entry?) {
  if last is some(row) { _ = @add(row) }
  @flush()
}

fn Framer.flush(edit self) {
  nest = @held.take() else return
  if @after.is_empty() and @follow(nest) { return }

  @after.push(nest)
  @after_count += nest.piece_count()
}

// Says whether any pattern took all of a nest. If none did, they all stay as they ended.
fn Framer.follow(edit self, nest: Nest) -> Bool {
  (start, end) = (@followed, @followed + nest.piece_count())

  // The first piece may or may not be a header.
  if start == 0 { @patterns.push(Pattern.new(none, nest.starts.first)) }
  if start <= 1 < end {
    header = @patterns[0].pieces_from(0, 1).starts.first
    @patterns.push(Pattern.new(header, nest.row_from(1 - start).first))
  }

  var at = 0, forks = List<Pattern>(), fitting = 0
  while at < @patterns.size {
    edit each = @patterns[at]
    each.follow(nest, each.count - start, fork => forks.push(fork))
    fitting += Int(each.count == end)
    if not forks.is_empty() { @patterns.append(replace(edit forks, [])) }
    at += 1
  }

  if fitting == 0 { return false }
  if fitting < @patterns.size { @patterns.retain(each => each.count == end) }
  @followed = end
  true
}

fn Framer.best(self) -> read Pattern? { @patterns.max_by(each => each.whole_count()) }

// The pattern that it would keep if the run ended here. A few pieces after one are corrections. If
// there are many, it may be just the first part of a frame, which should be stored like the others.
fn Framer.kept(self) -> read Pattern? {
  best = try @best()
  others = @followed + @after_count - best.whole_count()
  if best.is_worth_keeping() and 2 * others <= best.whole_count() { best } else { none }
}

// Emits the entries for the pieces that it keeps, once it's closed.
pub fn Framer.each_kept(self, emit: fn(Nest)) {
  if @kept() is some(kept) {
    for nest in kept.cut() { emit(nest) }
  }
}

// Passes on all the other pieces, in order.
pub fn Framer.each_other(self, pass: fn(Nest)) {
  require @held is none

  best = @best() else return
  var done = @kept()?.whole_count() else 0
  while done < @followed {
    decreases @followed - done

    nest = best.pieces_from(done, @followed)
    pass(nest)
    done += nest.piece_count()
  }

  // The last whole layer may have ended partway through a row of the first of these.
  broken = @after.first() else return
  pass(Nest.of(broken.row_from(done - @followed)))
  next_row = (done - @followed) / broken.count + 1
  if next_row < broken.starts.count { pass(broken.rows_from(next_row)) }
  for nest in @after[1..] { pass(nest) }
}
