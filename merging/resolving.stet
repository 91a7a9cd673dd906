// Works out which stride wins each byte of a range. It goes by whole repetitions where it finds
// them, and otherwise piece by piece.

import ./effort { Effort, Spent }
import ./repetition { Stretch }
import ./score { Score, worthwhile_pieces }
import ./stride { Stride }
import ./sweep { Span, Sweep }

// With no searches between them, pieces are resolved in batches. Starting one takes a look at each
// active stride, so it has several pieces for each of those, and some more in case they're few.
const batch_for_each = 8
const min_batch = 1024

// Emits all the winners up to an offset, in order. Whenever the effort is spent, it goes on for a
// while with no search, and then tries again with what that has earned. So a stretch that's hard
// doesn't cost a regular one after it an extent for each piece.
pub fn resolve_all(strides: [Stride], to: Int, edit effort: Effort, emit: fn(Stretch)) {
  claim terminates

  var reached = 0, pieces = 0
  while reached < to {
    decreases to - reached

    spec start = reached
    resolve(strides, reached, to, _ => true, edit effort, stretch => {
      invariant reached >= start

      reached = max(reached, stretch.end())
      emit(stretch)
    }) catch Spent {
      pieces = pieces_before_retry(pieces, strides.size)
      reached = resolve_plainly(strides, reached, to, pieces, emit)
      effort = Effort.earned_by(pieces)
      continue
    }

    return
  }
}

// Each try starts a new sweep, which goes through the strides, so it waits for a piece for each of
// those. It also waits twice as long as the last did. That keeps the tries few, and soon earns
// enough for a search that costs a lot.
fn pieces_before_retry(last_wait: Int, strides: Size) -> Int { 2 * last_wait + strides + min_batch }

// Emits the winners of about this many pieces with no search, and returns how far that is.
fn resolve_plainly(strides: [Stride], from: Int, to: Int, pieces: Int, emit: fn(Stretch)) -> Int {
  claim result >= from + Int(from < to and pieces > 0)

  var sweep = Sweep.new(strides, from), spans = List<Span>(), met = 0
  while sweep.position < to and met < pieces {
    decreases to - sweep.position

    met += sweep.advance(to, batch_for_each * sweep.active.size + min_batch, _ => true, edit spans)
    flush(edit spans, emit)
  }

  sweep.position
}

// Emits the winners of a range in order. It may leave out the bytes that an unwanted stride wins.
// The strides have to be in the order that a Sweep needs.
//
// While searches pay, it searches again after every repetition or piece. Once they don't, it goes
// on for a frame or a batch of pieces after each, so an irregular file costs little more than its
// pieces.
// allow(deep-input): a stride has only three steps, so the period at least halves every few levels.
pub fn resolve(
  strides: [Stride],
  from: Int,
  to: Int,
  is_wanted: fn(Stride) -> Bool,
  edit effort: Effort,
  emit: fn(Stretch),
) fails Spent {
  // The top of repetition.stet explains this.
  decreases (max(to - from, 0), 1)
  claim terminates

  var walk = Walk { sweep: Sweep.new(strides, from), to }, searches = Score.new()
  while walk.sweep.skip_to(is_wanted) and walk.sweep.position < to {
    decreases to - walk.sweep.position
    invariant walk.sweep.position >= from and walk.to == to

    batch = worthwhile_pieces(walk.sweep)
    found = repetition.find(walk.sweep, to, edit effort)
    searches.add(walk.sweep, found)
    if take found is some(repeated) {
      walk.jump_to(repeated.end, emit)

      // A gap repeats with any period, but each later look at it would go through them all.
      if not repeated.first.is_empty() { emit(:repeated(repeated)) }
      if searches.is_paying() { continue }
    }

    if searches.is_paying() {
      walk.resolve_pieces(1, batch, is_wanted, edit effort, emit)
    } else if repetition.lone_frame(walk.sweep, from, to, is_wanted, edit effort) is some(frame) {
      walk.jump_to(frame.end, emit)
      emit(:repeated(frame))
    } else {
      walk.resolve_pieces(batch, batch, is_wanted, edit effort, emit)
    }
  }

  flush(edit walk.spans, emit)
}

// A sweep on its way to an offset, and the winners behind it that haven't been emitted yet.
type Walk { sweep: Sweep, to: Int, spans: List<Span> = [] }

// Emits all that's behind it, and moves past bytes that the caller has resolved.
fn Walk.jump_to(edit self, end: Int, emit: fn(Stretch)) {
  @sweep.move_to(end)
  flush(edit @spans, emit)
}

// Resolves about this many pieces, and emits what's behind it once that's a whole batch.
fn Walk.resolve_pieces(
  edit self,
  pieces: Int,
  batch: Int,
  is_wanted: fn(Stride) -> Bool,
  edit effort: Effort,
  emit: fn(Stretch),
) fails Spent {
  claim @sweep.position >= old @sweep.position + Int(old @sweep.position < @to and pieces > 0)

  active = @sweep.active.size
  met = @sweep.advance(@to, pieces, is_wanted, edit @spans)
  effort.pay_for_pieces(met, max(active, @sweep.active.size))
  if @spans.size >= batch { flush(edit @spans, emit) }
}

fn flush(edit spans: List<Span>, emit: fn(Stretch)) {
  if not spans.is_empty() { emit(:once(replace(edit spans, []))) }
}
