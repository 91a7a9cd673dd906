// Finds stretches of the file where the same strides win the same bytes over and over, so that
// opening only has to resolve one period of each.

import ./sweep { Span, Sweep }

// `spans` are the winners of the first period. The last period may be cut short by the end.
pub data Repetition { offset: Int, end: Int, period: Int, spans: List<Span> }

// Returns a repetition that starts at the sweep's position. It may have just one period.
pub fn find(sweep: Sweep, limit: Int) -> Repetition? {
  (period, end) = try repeating_shape(sweep, limit)
  offset = sweep.position
  spans = winners(sweep, offset, period)

  // Pieces that overlap can still change places, if their sequence numbers rise at different rates.
  // But each part of a rank is linear in the period's number, so a stride that wins a byte in two
  // periods also wins it in all those between them.
  count = (end - offset) / period
  var confirmed = 1, refuted = count + 1, tried = count
  while confirmed + 1 < refuted {
    decreases refuted - confirmed

    if has_winners(sweep, spans, (tried - 1) * period, period) {
      confirmed = tried
    } else {
      refuted = tried
    }

    tried = min(2 * confirmed, (confirmed + refuted) / 2)
  }

  whole = confirmed * period
  rest = end - offset - whole
  has_rest = confirmed == count and has_winners(sweep, winners(sweep, offset, rest), whole, rest)
  Repetition { offset, end: if has_rest { end } else { offset + whole }, period, spans }
}

// Resolves some bytes that are at or after the sweep's position.
fn winners(sweep: Sweep, from: Int, length: Int) -> List<Span> {
  (strides, origins) = sweep.strides_within(from, from + length)
  var spans = Sweep.new(strides, from).winners(from + length, Int.max_value()).0
  for edit span in spans { span.stride = origins[span.stride] }
  spans
}

// Whether the bytes that are `shift` further on have the same winners, in the same places.
fn has_winners(sweep: Sweep, first: [Span], shift: Int, length: Int) -> Bool {
  later = winners(sweep, sweep.position + shift, length)
  if later.size != first.size { return false }
  for at, span in first {
    if later[at] != (Span { ..span, offset: span.offset + shift, address: later[at].address }) {
      return false
    }
  }

  true
}

// Returns a period and an end, such that each stride covers the same bytes of every period.
//
// The strides with the shortest steps make the period, and the next edge of any other ends the
// stretch. Of those splits, this takes the one that repeats most. A sparse stride then interrupts a
// dense checkpoint, and doesn't blow up its period.
fn repeating_shape(sweep: Sweep, limit: Int) -> (Int, Int)? {
  start = sweep.position
  var best: (Int, Int)? = none, most = 0
  for period in common_periods(sweep.active.filter_map(stride => sweep.strides[stride].step())) {
    end = sweep.repeats_until(period, limit)
    count = (end - start - 1) / period
    if count > most { (best, most) = ((period, end), count) }
  }

  best
}

// Returns the least period of the shortest step, of the shortest two, and so on.
fn common_periods(take steps: List<Int>) -> List<Int> {
  steps.sort_by_int(step => step)

  var periods = List<Int>(), period = 1
  for step in steps {
    period = (period / period.gcd(step)).checked_mul(step) else break
    if periods.last() != period { periods.push(period) }
  }

  periods
}
