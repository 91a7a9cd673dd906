// Finds stretches of the file where the same strides win the same bytes over and over, so that
// opening only has to resolve one period of each. That period may hold repetitions of its own, as
// a frame holds atoms.
//
// So the functions here and resolving.resolve call each other. Each one's `decreases` has the
// length of its range, and then its place in the chain has_winners, winners, resolve, and find or
// lone_frame. A call either goes down that chain, or starts it again with a shorter range.

import ./effort { Effort, Spent }
import ./resolving
import ./stride { Stride }
import ./sweep { Span, Sweep }

pub type Stretch = once(List<Span>) | repeated(Repetition)

// `first` holds the winners of the first period. The last period may be cut short by the end.
pub data Repetition { offset: Int, end: Int, period: Int, first: List<Stretch> }

// Where its last byte ends.
pub fn Stretch.end(self) -> Int {
  match self {
    :once(spans) => spans[spans.size - 1].offset + spans[spans.size - 1].length
    :repeated(repeated) => repeated.end
  }
}

// How many spans all its periods have.
pub fn Repetition.span_count(self) -> Int {
  in_a_period = @first.sum(stretch => match stretch {
    :once(spans) => Int(spans.size)
    :repeated(inner) => inner.span_count()
  })

  in_a_period * @periods()
}

// How many whole periods it has.
pub fn Repetition.periods(self) -> Int { (@end - @offset) / @period }

// Returns the spans that describe the first period, in order.
pub fn Repetition.spans(self) -> List<Span> {
  @first.flat_map(stretch => match stretch {
    :once(spans) => spans
    :repeated(inner) => inner.spans()
  })
}

// Returns a repetition that starts at the sweep's position. It may have just one period.
pub fn find(sweep: Sweep, limit: Int, edit effort: Effort) -> Repetition? fails Spent {
  decreases (max(limit - sweep.position, 0), 0)
  claim if succeeds and result is some(found) { found.end > sweep.position }

  (period, end) = try repeating_shape(sweep, limit, edit effort)
  offset = sweep.position
  first = winners(sweep, offset, period, edit effort)

  // Checking the later periods takes as long again for each, and so would triple the time for each
  // level of repetitions inside them.
  if sweep.has_fixed_order(end) { return Repetition { offset, end, period, first } }

  // Pieces that overlap can still change places, if their sequence numbers rise at different rates.
  // But each part of a rank is linear in the period's number, so a stride that wins a byte in two
  // periods also wins it in all those between them.
  count = (end - offset) / period
  var confirmed = 1, refuted = count + 1, tried = count
  while confirmed + 1 < refuted {
    decreases refuted - confirmed

    if has_winners(sweep, first, (tried - 1) * period, period, edit effort) {
      confirmed = tried
    } else {
      refuted = tried
    }

    tried = min(2 * confirmed, (confirmed + refuted) / 2)
  }

  whole = confirmed * period
  rest = end - offset - whole
  has_rest = confirmed == count
    and has_winners(sweep, winners(sweep, offset, rest, edit effort), whole, rest, edit effort)
  Repetition { offset, end: if has_rest { end } else { offset + whole }, period, first }
}

// Resolves the next frame as a period by itself, if most of the active strides have frames and the
// range is longer than one. A stride is then only active where its row lies, and not all through
// the frame, so that searches can pay again.
pub fn lone_frame(
  sweep: Sweep,
  from: Int,
  to: Int,
  is_wanted: fn(Stride) -> Bool,
  edit effort: Effort,
) -> Repetition? fails Spent {
  require sweep.position <= to
  decreases (max(to - from, 0), 0)
  claim if succeeds and result is some(found) { found.end > sweep.position }

  // A period keeps every winner, so it would lay unwanted bytes over what's under this map.
  if not sweep.active.all(stride => is_wanted(sweep.strides[stride])) { return none }

  step = try usual_frame_step(sweep)
  if step >= to - from or sweep.position == to { return none }

  (offset, period) = (sweep.position, min(step, to - sweep.position))
  first = winners(sweep, offset, period, edit effort)
  Repetition { offset, end: offset + period, period, first }
}

fn usual_frame_step(sweep: Sweep) -> Int? {
  claim (result else 1) > 0

  var steps = sweep.active.filter_map(stride => sweep.strides[stride].frame_step())
  steps.sort_by_int(step => step)
  if steps.get(sweep.active.size / 2) is some(step) { return step }

  // Any two rows of one shape make a pair, so pairs are only frames if they share a step.
  pairs = sweep.active.filter_map(stride => sweep.strides[stride].pair_step())
  if pairs.size < 2 or pairs.any(step => step != pairs[0]) { return none }

  pairs.get(sweep.active.size / 2)
}

// Resolves some bytes at or after the sweep's position. Only the pieces that touch them have a say,
// so two periods with the same winners are described in the same way.
fn winners(sweep: Sweep, from: Int, length: Int, edit effort: Effort) -> List<Stretch> fails Spent {
  decreases (max(length, 0), 2)

  (strides, origins) = sweep.strides_within(from, from + length)
  effort.pay_for_cutting(max(sweep.active.size, strides.size))
  var stretches = List<Stretch>()
  resolving.resolve(
    strides,
    from,
    from + length,
    _ => true,
    edit effort,
    each => stretches.push(each),
  )
  renumbered(stretches, origins)
}

fn renumbered(stretches: [Stretch], origins: [Size]) -> List<Stretch> {
  stretches.map(stretch => match stretch {
    :once(spans) => Stretch.once(spans.map(span => Span { ..span, stride: origins[span.stride] }))
    :repeated(Repetition { offset, end, period, first }) => {
      :repeated(Repetition { offset, end, period, first: renumbered(first, origins) })
    }
  })
}

// Whether the bytes that are `shift` further on have the same winners, in the same places.
fn has_winners(sweep: Sweep, first: [Stretch], shift: Int, length: Int, edit effort: Effort) -> Bool
    fails Spent {
  decreases (max(length, 0), 3)

  are_alike(first, winners(sweep, sweep.position + shift, length, edit effort), shift)
}

fn are_alike(first: [Stretch], later: [Stretch], shift: Int) -> Bool {
  if first.size != later.size { return false }
  for at, stretch in first {
    is_alike = match stretch {
      :once(spans) => later[at] is :once(moved) and have_same_winners(spans, moved, shift)
      :repeated(inner) => later[at] is :repeated(moved)
        and (inner.offset + shift, inner.end + shift, inner.period)
          == (moved.offset, moved.end, moved.period)
        and are_alike(inner.first, moved.first, shift)
    }

    if not is_alike { return false }
  }

  true
}

fn have_same_winners(first: [Span], later: [Span], shift: Int) -> Bool {
  if first.size != later.size { return false }
  for at, span in first {
    if later[at] != (Span { ..span, offset: span.offset + shift, address: later[at].address }) {
      return false
    }
  }

  true
}

// Returns a period and an end, such that each stride covers the same bytes of every period.
//
// The strides with the shortest steps make the period, and the next edge of any other ends the
// stretch. Of those splits, this takes the one that goes furthest, since a long period can still
// have short ones inside it.
fn repeating_shape(sweep: Sweep, limit: Int, edit effort: Effort) -> (Int, Int)? {
  claim if succeeds and result is some((length, end)) {
    0 < length < end - sweep.position and end <= limit
  }

  effort.pay_for_search(sweep.active.size)
  of_pieces = common_periods(sweep.active.filter_map(stride => sweep.strides[stride].piece_step()))
  of_rows = common_periods(sweep.active.filter_map(stride => sweep.strides[stride].row_step()))
  of_layers = common_periods(sweep.active.filter_map(stride => sweep.strides[stride].layer_step()))

  var best: (Int, Int)? = none, furthest = 0
  for period in of_pieces + of_rows.filter(each => not of_pieces.has(each)) + of_layers {
    end = sweep.repeats_until(period, limit, edit effort) else continue
    if end > furthest { (best, furthest) = ((period, end), end) }
  }

  best
}

// Returns the least period of the shortest step, of the shortest two, and so on.
fn common_periods(take steps: List<Int>) -> List<Int> {
  steps.sort_by_int(step => step)

  var periods = List<Int>(), period = 1
  for step in steps {
    if period % step == 0 and not periods.is_empty() { continue }

    period = (period / period.gcd(step)).checked_mul(step) else break
    periods.push(period)
  }

  periods
}
