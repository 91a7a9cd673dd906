// Finds stretches of the file where the same strides win the same bytes over and over, so that
// opening only has to resolve one period of each. That period may hold repetitions of its own, as
// a frame holds atoms.

import ./collapser { min_stride_count }
import ./effort { Effort, Spent }
import ./stride { Stride }
import ./sweep { Span, Sweep }

// The fewest pieces that pay for a search for a repetition.
const min_worthwhile = 64

// How many searches in a row may fail to pay. A small frame takes one or two for each part, or
// several if the parts overlap, and two such frames are searched as one.
const max_misses = 128

// With no searches between them, pieces are resolved in batches of at least this many.
const min_batch = 1024

pub type Stretch = once(List<Span>) | repeated(Repetition)

// `first` holds the winners of the first period. The last period may be cut short by the end.
pub data Repetition { offset: Int, end: Int, period: Int, first: List<Stretch> }

// Emits all the winners up to an offset, in order. Whenever the effort is spent, it goes on for a
// while with no search, and then tries again with what that has earned. So a stretch that's hard
// doesn't cost a regular one after it an extent for each piece.
pub fn resolve_all(strides: [Stride], to: Int, edit effort: Effort, emit: fn(Stretch)) {
  claim terminates

  var reached = 0, pieces = 0
  while reached < to {
    decreases to - reached

    resolve(strides, reached, to, _ => true, edit effort, stretch => {
      reached = max(reached, stretch.end())
      emit(stretch)
    }) catch Spent {
      pieces = 2 * pieces + strides.size + min_batch
      reached = resolve_plainly(strides, reached, to, pieces, emit)
      effort = Effort.earned_by(pieces)
      continue
    }

    return
  }
}

// Emits the winners of about this many pieces with no search, and returns how far that is.
fn resolve_plainly(strides: [Stride], from: Int, to: Int, pieces: Int, emit: fn(Stretch)) -> Int {
  claim result >= from + Int(from < to and pieces > 0)

  var sweep = Sweep.new(strides, from), spans = List<Span>(), met = 0
  while sweep.position < to and met < pieces {
    decreases to - sweep.position

    met += sweep.advance(to, 8 * sweep.active.size + min_batch, _ => true, edit spans)
    flush(edit spans, emit)
  }

  sweep.position
}

fn Stretch.end(self) -> Int {
  match self {
    :once(spans) => spans[spans.size - 1].offset + spans[spans.size - 1].length
    :repeated(repeated) => repeated.end
  }
}

// Emits the winners of a range in order. It may leave out the bytes that an unwanted stride wins.
// The strides have to be in the order that a Sweep needs.
// allow(deep-input): a stride has only three steps, so the period at least halves every few levels.
pub fn resolve(
  strides: [Stride],
  from: Int,
  to: Int,
  is_wanted: fn(Stride) -> Bool,
  edit effort: Effort,
  emit: fn(Stretch),
) fails Spent {
  // A period, or a lone frame, is shorter than its range.
  decreases 4 * max(to - from, 0) + 1
  claim terminates

  var sweep = Sweep.new(strides, from), spans = List<Span>(), misses = 0
  while sweep.skip_to(is_wanted) and sweep.position < to {
    decreases to - sweep.position
    invariant sweep.position >= from

    // Looking for a repetition visits every active stride. Where that keeps failing to pay, a batch
    // of pieces in proportion is resolved, so an irregular file costs little more than they do.
    worthwhile = 2 * sweep.active.size + min_worthwhile
    misses += 1
    if find(sweep, to, edit effort) is some(found) {
      // A long piece has a span in every period, but only takes more where another interrupts it.
      saved = min(found.span_count(), 2 * sweep.pieces_until(found.end))
      if saved >= worthwhile {
        misses = 0
      } else if found.periods() >= min_stride_count and saved >= sweep.active.size {
        // The rows of a thin block are few, but a regular file may have nothing else. They pay for
        // this search and one more, such as for a short piece after them.
        misses = max(misses - 2, 0)
      }

      sweep.move_to(found.end)
      flush(edit spans, emit)

      // A gap repeats with any period, but each later look at it would go through them all.
      if not found.first.is_empty() { emit(:repeated(found)) }
      if misses <= max_misses { continue }
    }

    if misses > max_misses and lone_frame(sweep, from, to, is_wanted, edit effort) is some(frame) {
      sweep.move_to(frame.end)
      flush(edit spans, emit)
      emit(:repeated(frame))
      continue
    }

    (batch, active) = (if misses <= max_misses { 1 } else { worthwhile }, sweep.active.size)
    met = sweep.advance(to, batch, is_wanted, edit spans)
    effort.pay_for_pieces(met, max(active, sweep.active.size))
    if spans.size >= worthwhile { flush(edit spans, emit) }
  }

  flush(edit spans, emit)
}

fn flush(edit spans: List<Span>, emit: fn(Stretch)) {
  if not spans.is_empty() { emit(:once(replace(edit spans, []))) }
}

// How many spans all its periods have.
fn Repetition.span_count(self) -> Int {
  in_a_period = @first.sum(stretch => match stretch {
    :once(spans) => Int(spans.size)
    :repeated(inner) => inner.span_count()
  })

  in_a_period * @periods()
}

// How many whole periods it has.
fn Repetition.periods(self) -> Int { (@end - @offset) / @period }

// Returns the spans that describe the first period, in order.
pub fn Repetition.spans(self) -> List<Span> {
  @first.flat_map(stretch => match stretch {
    :once(spans) => spans
    :repeated(inner) => inner.spans()
  })
}

// Returns a repetition that starts at the sweep's position. It may have just one period.
fn find(sweep: Sweep, limit: Int, edit effort: Effort) -> Repetition? fails Spent {
  decreases 4 * max(limit - sweep.position, 0)
  claim if succeeds and result is some(found) { found.end > sweep.position }

  (period, end) = try repeating_shape(sweep, limit, edit effort)
  prove 0 < period < end - sweep.position and end <= limit
  offset = sweep.position
  first = winners(sweep, offset, period, edit effort)

  // Checking the later periods takes as long again for each, and so would triple the time for each
  // level of repetitions inside them.
  if sweep.has_fixed_order(end) { return Repetition { offset, end, period, first } }

  // Pieces that overlap can still change places, if their sequence numbers rise at different rates.
  // But each part of a rank is linear in the period's number, so a stride that wins a byte in two
  // periods also wins it in all those between them.
  count = (end - offset) / period
  var confirmed = 1, refuted = count + 1, tried = count
  while confirmed + 1 < refuted {
    decreases refuted - confirmed

    if has_winners(sweep, first, (tried - 1) * period, period, edit effort) {
      confirmed = tried
    } else {
      refuted = tried
    }

    tried = min(2 * confirmed, (confirmed + refuted) / 2)
  }

  whole = confirmed * period
  rest = end - offset - whole
  has_rest = confirmed == count
    and has_winners(sweep, winners(sweep, offset, rest, edit effort), whole, rest, edit effort)
  Repetition { offset, end: if has_rest { end } else { offset + whole }, period, first }
}

// Resolves the next frame as a period by itself, if most of the active strides have frames and the
// range is longer than one. A stride is then only active where its row lies, and not all through
// the frame, so that searches can pay again.
fn lone_frame(
  sweep: Sweep,
  from: Int,
  to: Int,
  is_wanted: fn(Stride) -> Bool,
  edit effort: Effort,
) -> Repetition? fails Spent {
  require sweep.position <= to
  decreases 4 * max(to - from, 0)
  claim if succeeds and result is some(found) { found.end > sweep.position }

  // A period keeps every winner, so it would lay unwanted bytes over what's under this layer.
  if not sweep.active.all(stride => is_wanted(sweep.strides[stride])) { return none }

  step = try usual_frame_step(sweep)
  if step >= to - from or sweep.position == to { return none }

  (offset, period) = (sweep.position, min(step, to - sweep.position))
  first = winners(sweep, offset, period, edit effort)
  Repetition { offset, end: offset + period, period, first }
}

fn usual_frame_step(sweep: Sweep) -> Int? {
  claim (result else 1) > 0

  var steps = sweep.active.filter_map(stride => sweep.strides[stride].frame_step())
  steps.sort_by_int(step => step)
  if steps.get(sweep.active.size / 2) is some(step) { return step }

  // Any two rows of one shape make a pair, so pairs are only frames if they share a step.
  pairs = sweep.active.filter_map(stride => sweep.strides[stride].pair_step())
  if pairs.size < 2 or pairs.any(step => step != pairs[0]) { return none }

  pairs.get(sweep.active.size / 2)
}

// Resolves some bytes at or after the sweep's position. Only the pieces that touch them have a say,
// so two periods with the same winners are described in the same way.
fn winners(sweep: Sweep, from: Int, length: Int, edit effort: Effort) -> List<Stretch> fails Spent {
  decreases 4 * max(length, 0) + 2

  (strides, origins) = sweep.strides_within(from, from + length)
  effort.pay_for_cutting(max(sweep.active.size, strides.size))
  var stretches = List<Stretch>()
  resolve(strides, from, from + length, _ => true, edit effort, each => stretches.push(each))
  renumbered(stretches, origins)
}

fn renumbered(stretches: [Stretch], origins: [Size]) -> List<Stretch> {
  stretches.map(stretch => match stretch {
    :once(spans) => Stretch.once(spans.map(span => Span { ..span, stride: origins[span.stride] }))
    :repeated(Repetition { offset, end, period, first }) => {
      :repeated(Repetition { offset, end, period, first: renumbered(first, origins) })
    }
  })
}

// Whether the bytes that are `shift` further on have the same winners, in the same places.
fn has_winners(sweep: Sweep, first: [Stretch], shift: Int, length: Int, edit effort: Effort) -> Bool
    fails Spent {
  decreases 4 * max(length, 0) + 3

  are_alike(first, winners(sweep, sweep.position + shift, length, edit effort), shift)
}

fn are_alike(first: [Stretch], later: [Stretch], shift: Int) -> Bool {
  if first.size != later.size { return false }
  for at, stretch in first {
    is_alike = match stretch {
      :once(spans) => later[at] is :once(moved) and have_same_winners(spans, moved, shift)
      :repeated(inner) => later[at] is :repeated(moved)
        and (inner.offset + shift, inner.end + shift, inner.period)
          == (moved.offset, moved.end, moved.period)
        and are_alike(inner.first, moved.first, shift)
    }

    if not is_alike { return false }
  }

  true
}

fn have_same_winners(first: [Span], later: [Span], shift: Int) -> Bool {
  if first.size != later.size { return false }
  for at, span in first {
    if later[at] != (Span { ..span, offset: span.offset + shift, address: later[at].address }) {
      return false
    }
  }

  true
}

// Returns a period and an end, such that each stride covers the same bytes of every period.
//
// The strides with the shortest steps make the period, and the next edge of any other ends the
// stretch. Of those splits, this takes the one that goes furthest, since a long period can still
// have short ones inside it.
fn repeating_shape(sweep: Sweep, limit: Int, edit effort: Effort) -> (Int, Int)? {
  claim if succeeds and result is some((length, end)) {
    0 < length < end - sweep.position and end <= limit
  }

  effort.pay_for_search(sweep.active.size)
  of_pieces = common_periods(sweep.active.filter_map(stride => sweep.strides[stride].piece_step()))
  of_rows = common_periods(sweep.active.filter_map(stride => sweep.strides[stride].row_step()))
  of_layers = common_periods(sweep.active.filter_map(stride => sweep.strides[stride].layer_step()))

  var best: (Int, Int)? = none, furthest = 0
  for period in of_pieces + of_rows.filter(each => not of_pieces.has(each)) + of_layers {
    end = sweep.repeats_until(period, limit, edit effort) else continue
    if end > furthest { (best, furthest) = ((period, end), end) }
  }

  best
}

// Returns the least period of the shortest step, of the shortest two, and so on.
fn common_periods(take steps: List<Int>) -> List<Int> {
  steps.sort_by_int(step => step)

  var periods = List<Int>(), period = 1
  for step in steps {
    if period % step == 0 and not periods.is_empty() { continue }

    period = (period / period.gcd(step)).checked_mul(step) else break
    periods.push(period)
  }

  periods
}
