// Moves up the file, and finds which piece wins each byte.

import ./effort { Effort }
import ./stride { Rank, Stride }

// Bytes that one stride wins, and that lie side by side in its worker's run.
pub data Span { offset: Int, length: Int, stride: Size, address: Int }

// A stride's next piece, which the sweep hasn't reached yet.
data Waiting { offset: Int, stride: Size, index: Int }

// A piece that the sweep has reached.
data Covering { offset: Int, end: Int, stride: Size, rank: Rank, number: Size }

type Front { waiting: Heap<Waiting>, covering: Heap<Covering> = Heap(), reached: Int = 0 }

// The strides are sorted by their starts. `active` lists those that have started but not ended at
// `position`, and `upcoming` is the first that hasn't started.
pub type Sweep {
  pub readonly strides: [Stride],
  pub readonly position: Int = 0,
  pub readonly active: List<Size> = [],
  upcoming: Size = 0,
}

pub fn Sweep.new(strides: [Stride], position: Int) -> Sweep {
  var sweep = Sweep { strides }
  sweep.move_to(position)
  sweep
}

pub fn Sweep.move_to(edit self, position: Int) {
  require position >= @position

  @position = position
  while @upcoming < @strides.size and @strides[@upcoming].start() <= position {
    @active.push(@upcoming)
    @upcoming += 1
  }

  strides = @strides
  @active.retain(stride => strides[stride].end() > position)
}

// Moves on until a wanted stride is active, and says whether there was one left.
pub fn Sweep.skip_to(edit self, is_wanted: fn(Stride) -> Bool) -> Bool {
  strides = @strides
  if @active.any(stride => is_wanted(strides[stride])) { return true }

  next = strides[@upcoming..].first_where(is_wanted) else return false
  @move_to(next.start())
  true
}

// Returns how far each stride goes on covering the same bytes of every period, up to `limit`, or
// none if that's no more than one period.
pub fn Sweep.repeats_until(self, period: Int, limit: Int, edit effort: Effort) -> Int? {
  require period > 0
  claim if succeeds and result is some(end) { @position + period < end <= limit }

  var end = limit
  for stride in @active {
    effort.pay_for_look()
    end = min(end, @strides[stride].repeats_until(@position, period))
    if end - @position <= period { return none }
  }

  for stride in @strides[@upcoming..] {
    if stride.start() >= end { break }

    effort.pay_for_look()
    end = min(end, stride.repeats_until(@position, period))
  }

  if end - @position > period { end } else { none }
}

// Returns the numbers of the strides that haven't ended, and start before an offset.
fn Sweep.started_before(self, offset: Int) -> List<Size> {
  started = @strides.partition_point(stride => stride.start() < offset)
  @active + List.filled_by(max(started - @upcoming, 0), at => @upcoming + at)
}

// How many pieces end between the position and a later offset.
pub fn Sweep.pieces_until(self, end: Int) -> Int {
  @started_before(end).sum(at => {
    stride = @strides[at]
    passed = if end < stride.end() { stride.index_from(end) } else { stride.piece_count() }
    passed - stride.index_from(@position)
  })
}

// Whether the strides up to an offset have an order, in which each beats all those before it with
// every piece.
pub fn Sweep.has_fixed_order(self, end: Int) -> Bool {
  var ranges = @started_before(end).map(at => @strides[at].rank_range())
  ranges.sort_with((a, b) => b.0.beats(a.0))
  every at in 1..ranges.size { ranges[at].0.beats(ranges[at - 1].1) }
}

// Returns the strides cut down to a range that's at or after the position, and the number that each
// has here. Those that start before the range come first, and the rest are in order.
pub fn Sweep.strides_within(self, from: Int, to: Int) -> (List<Stride>, List<Size>) {
  var found = List<(Stride, Size)>()
  for origin in @started_before(to) {
    if @strides[origin].within(from, to) is some(stride) { found.push((stride, origin)) }
  }

  found.sort_by_int(((stride, _)) => max(stride.start(), from))
  (found.map(each => each.0), found.map(each => each.1))
}

// Moves on to `to`, or stops sooner once it has met `max_pieces` pieces. It adds the bytes that
// wanted strides win on the way to `spans`, and returns how many pieces it met.
pub fn Sweep.advance(
  edit self,
  to: Int,
  max_pieces: Int,
  is_wanted: fn(Stride) -> Bool,
  edit spans: List<Span>,
) -> Int {
  claim @position >= old @position + Int(old @position < to and max_pieces > 0)

  strides = @strides
  from = @position
  first_pieces = @active.map(stride => {
    index = strides[stride].index_from(from)
    Waiting { offset: strides[stride].piece(index).offset, stride, index }
  })

  var front = Front { waiting: Heap.of(first_pieces, starts_sooner) }
  var at = from, upcoming = @upcoming
  while at < to and front.reached < max_pieces {
    decreases to - at

    while upcoming < strides.size and strides[upcoming].start() <= at {
      front.reach(strides, upcoming, 0)
      upcoming += 1
    }

    while front.pop_due(at) is some(due) {
      decreases front.pieces_left(strides)

      front.reach(strides, due.stride, due.index)
    }

    // The winner can only change where it ends, or where another piece starts.
    var next = to
    if upcoming < strides.size { next = min(next, strides[upcoming].start()) }
    if front.waiting.peek() is some(waiting) { next = min(next, waiting.offset) }
    if front.winner(at) is some(winner) {
      next = min(next, winner.end)
      address = winner.rank.address + (at - winner.offset)
      span = Span { offset: at, length: next - at, stride: winner.stride, address }
      if is_wanted(strides[span.stride]) { add_span(edit spans, span) }
    }

    at = next
  }

  @move_to(at)
  front.reached
}

fn add_span(edit spans: List<Span>, span: Span) {
  if edit spans.last() is some(last) and is_continued_by(last, span) {
    last.length += span.length
  } else {
    spans.push(span)
  }
}

fn is_continued_by(span: Span, next: Span) -> Bool {
  next.stride == span.stride
    and next.offset == span.offset + span.length
    and next.address == span.address + span.length
}

spec fn Front.pieces_left(self, strides: [Stride]) -> Int {
  @waiting.items().sum(each => pieces_from(strides, each.stride, each.index))
}

spec fn pieces_from(strides: [Stride], stride: Int, index: Int) -> Int {
  max((strides.get(stride)?.size() else 0) - index, 1)
}

// Enters a stride's piece in the contest, and queues the one after it.
fn Front.reach(edit self, strides: [Stride], stride: Size, index: Int) {
  claim @pieces_left(strides)
    < (old self).pieces_left(strides) + pieces_from(strides, stride, index)

  piece = strides[stride].piece(index)
  rank = Rank.of(strides[stride].worker, piece)
  (end, number) = (piece.offset + piece.length, strides[stride].number)
  @covering.push(Covering { offset: piece.offset, end, stride, rank, number }, outranks)
  @reached += 1
  if index + 1 < strides[stride].piece_count() {
    offset = strides[stride].piece(index + 1).offset
    @waiting.push(Waiting { offset, stride, index: index + 1 }, starts_sooner)
  }
}

fn Front.pop_due(edit self, at: Int) -> Waiting? {
  if (try @waiting.peek()).offset <= at { @waiting.pop(starts_sooner) } else { none }
}

// A piece that has ended is only dropped once it comes to the top.
fn Front.winner(edit self, at: Int) -> Covering? {
  while @covering.peek() is some(top) and top.end <= at {
    decreases @covering.size

    @covering.pop(outranks)
  }

  @covering.peek()
}

fn starts_sooner(a: Waiting, b: Waiting) -> Bool { a.offset < b.offset }

fn outranks(a: Covering, b: Covering) -> Bool {
  if a.rank == b.rank { a.number > b.number } else { a.rank.beats(b.rank) }
}
