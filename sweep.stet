// Moves up the file, and finds which piece wins each byte.

import ./stride { Rank, Stride }

// Bytes that one stride wins, and that lie side by side in its worker's run.
pub data Span { offset: Int, length: Int, stride: Size, address: Int }

// A stride's next piece, which the sweep hasn't reached yet.
data Waiting { offset: Int, stride: Size, index: Int }

// A piece that the sweep has reached.
data Covering { offset: Int, end: Int, stride: Size, rank: Rank }

type Front { waiting: Heap<Waiting> = Heap(), covering: Heap<Covering> = Heap() }

// Returns the winners in order of offset. The strides have to be sorted by their starts.
pub fn winners(strides: [Stride], to: Int) -> List<Span> {
  var front = Front {}, spans = List<Span>(), at = 0, upcoming = 0
  while at < to {
    decreases to - at

    while upcoming < strides.size and strides[upcoming].start() <= at {
      front.reach(strides, upcoming, 0)
      upcoming += 1
    }

    while front.pop_due(at) is some(due) { front.reach(strides, due.stride, due.index) }

    // The winner can only change where it ends, or where another piece starts.
    var next = to
    if upcoming < strides.size { next = min(next, strides[upcoming].start()) }
    if front.waiting.peek() is some(waiting) { next = min(next, waiting.offset) }
    if front.winner(at) is some(winner) {
      next = min(next, winner.end)
      address = winner.rank.address + (at - winner.offset)
      add_span(edit spans, Span { offset: at, length: next - at, stride: winner.stride, address })
    }

    at = next
  }

  spans
}

fn add_span(edit spans: List<Span>, span: Span) {
  if edit spans.last() is some(last) and is_continued_by(last, span) {
    last.length += span.length
  } else {
    spans.push(span)
  }
}

fn is_continued_by(span: Span, next: Span) -> Bool {
  next.stride == span.stride
    and next.offset == span.offset + span.length
    and next.address == span.address + span.length
}

// Enters a stride's piece in the contest, and queues the one after it.
fn Front.reach(edit self, strides: [Stride], stride: Size, index: Int) {
  entry = strides[stride].entry
  piece = entry.piece(index)
  rank = Rank.of(strides[stride].worker, piece)
  covering = Covering { offset: piece.offset, end: piece.offset + piece.length, stride, rank }
  @covering.push(covering, outranks)
  if index + 1 < entry.count {
    offset = piece.offset + entry.step.offset
    @waiting.push(Waiting { offset, stride, index: index + 1 }, starts_sooner)
  }
}

fn Front.pop_due(edit self, at: Int) -> Waiting? {
  if (try @waiting.peek()).offset <= at { @waiting.pop(starts_sooner) } else { none }
}

// A piece that has ended is only dropped once it comes to the top.
fn Front.winner(edit self, at: Int) -> Covering? {
  while @covering.peek() is some(top) and top.end <= at {
    decreases @covering.size

    @covering.pop(outranks)
  }

  @covering.peek()
}

fn starts_sooner(a: Waiting, b: Waiting) -> Bool { a.offset < b.offset }

fn outranks(a: Covering, b: Covering) -> Bool { a.rank.beats(b.rank) }
