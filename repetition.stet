// Finds stretches of the file where the same strides win the same bytes over and over, so that
// opening only has to resolve one period of each.

import ./stride { Stride }
import ./sweep { Span, Sweep }

// It takes resolving two periods to find a repetition, so a shorter one would save too little.
const min_repeats = 4

// `spans` are the winners of the first period, and there are `count` periods.
pub data Repetition { period: Int, count: Int, spans: List<Span> }

// Returns a repetition that starts at the sweep's position. Its count may be as low as 1.
pub fn find(sweep: Sweep, limit: Int) -> Repetition? {
  (period, count) = try repeating_shape(sweep, limit)
  spans = sweep.winners(sweep.position, sweep.position + period)

  // Pieces that overlap can still change places, if their sequence numbers rise at different rates.
  // But each part of a rank is linear in the period's number, so a stride that wins a byte in two
  // periods also wins it in all those between them.
  if has_winners(sweep, spans, period, count - 1) { return Repetition { period, count, spans } }

  var confirmed = 1
  while 2 * confirmed < count and has_winners(sweep, spans, period, 2 * confirmed - 1) {
    decreases count - confirmed

    confirmed *= 2
  }

  Repetition { period, count: confirmed, spans }
}

// Whether a later period has the same winners as the first, in the same places.
fn has_winners(sweep: Sweep, first: [Span], period: Int, number: Int) -> Bool {
  shift = number * period
  later = sweep.winners(sweep.position + shift, sweep.position + shift + period)
  if later.size != first.size { return false }
  for at, span in first {
    if later[at] != (Span { ..span, offset: span.offset + shift, address: later[at].address }) {
      return false
    }
  }

  true
}

// Returns a period and a count, such that each stride covers the same bytes of every period.
//
// That holds for a stride whose step divides the period, and for one that stays inside one piece or
// one gap throughout. So the strides with the shortest steps make the period, and the next edge of
// any other ends the stretch. Of those splits, this takes the one that repeats most. A sparse
// stride then interrupts a dense checkpoint, and doesn't blow up its period.
fn repeating_shape(sweep: Sweep, limit: Int) -> (Int, Int)? {
  start = sweep.position
  end = sweep.next_change(limit)

  var steps = List<(Int, Int)>()  // Each stride's step and next edge.
  for active in sweep.active {
    stride = sweep.strides[active]
    if stride.entry.count > 1 {
      steps.push((stride.entry.step.offset, stride.edge_after(start)))
    }
  }

  steps.sort_by_int(((step, _)) => step)

  // ends[n] is where the stretch ends if the first n strides make the period.
  var ends = List.filled(steps.size + 1, end)
  for at, (_, edge) in reverse steps { ends[at] = min(ends[at + 1], edge) }

  var period = 1, best = (0, 0)
  for at, (step, _) in steps {
    period = (period / period.gcd(step)).checked_mul(step) else break
    count = (ends[at + 1] - start) / period
    if count > best.1 { best = (period, count) }
  }

  if best.1 >= min_repeats { best } else { none }
}
