// Finds the strides in one worker's entries, as they arrive and in constant memory.
//
// A trajectory makes the same few entries for every frame, such as a header and then the atoms.
// Each is then a lane, with a row for every frame. The code here only guesses where the lanes are,
// and Nest.extend decides.

import ./collapser { is_stride, min_stride_count }
import ./entry { Entry }
import ./nest { Nest }

// A frame has up to eight parts. One of three pieces makes two entries, if its first piece happens
// to continue the stride before it.
const max_lanes = 16

// Enough that a cycle which fills it isn't just a part of a longer one.
const lookahead = 4 * max_lanes

// Entries either extend the open lanes in turn, or wait in `pending` while there are no lanes.
pub type Nester { lanes: List<Nest> = [], turn: Size = 0, pending: List<Entry> = [] }

pub fn Nester.new() -> Nester { Nester {} }

// Takes the worker's next entry, and emits any nests that can't grow further.
pub fn Nester.add(edit self, entry: Entry, emit: fn(Nest)) {
  if not @lanes.is_empty() {
    if @extend_lane(entry) { return }
    @close_lanes(emit)
  }

  @pending.push(entry)
  if @pending.size == 2 * lookahead { @settle(lookahead, emit) }
}

// Emits the nests for all the entries that are left.
pub fn Nester.finish(take self, emit: fn(Nest)) {
  @settle(0, emit)
  @close_lanes(emit)
}

fn Nester.extend_lane(edit self, entry: Entry) -> Bool {
  if not @lanes[@turn].extend(entry) { return false }
  @turn = if @turn + 1 == @lanes.size { 0 } else { @turn + 1 }
  true
}

fn Nester.close_lanes(edit self, emit: fn(Nest)) {
  for lane in @lanes { emit(lane) }
  @lanes.clear()
  @turn = 0
}

// Moves the oldest pending entries into lanes, until at most `keep` are left. The last lanes stay
// open if they took all the rest.
fn Nester.settle(edit self, keep: Size, emit: fn(Nest)) {
  var done = 0
  while @pending.size - done > keep {
    decreases @pending.size - done

    (lane_count, reach) = longest_cycle(@pending[done..])
    for at in done..done + lane_count { @lanes.push(Nest.of(@pending[at])) }
    for at in done + lane_count..done + reach {
      if not @extend_lane(@pending[at]) { panic("each entry of a cycle extends its lane") }
    }

    done += reach
    if done < @pending.size { @close_lanes(emit) }
  }

  @pending.remove_range(0, done)
}

// Returns the lanes of the cycle that takes the most of the first entries, and how many it takes.
// It needn't take them all, or a correction after a short trajectory would hide its frames.
fn longest_cycle(entries: [Entry]) -> (Int, Int) {
  // Two rows are worth a nest, but any two single pieces of one length would pass for one.
  is_pair = entries is [a, b, ..] and a.count > 1 and has_same_shape(a, b)

  var best = (1, if is_pair { 2 } else { 1 })
  var stride_end = 0
  for lanes in 1..=min(max_lanes, entries.size / min_stride_count) {
    // A stride is also a cycle of any length, so its entries are checked once.
    var reach = max(2 * lanes, stride_end)
    while reach < entries.size
        and are_rows(entries[reach - 2 * lanes], entries[reach - lanes], entries[reach]) {
      reach += 1
    }

    if lanes == 1 { stride_end = reach }
    if reach >= min_stride_count * lanes and reach > best.1 { best = (lanes, reach) }
  }

  best
}

fn are_rows(a: Entry, b: Entry, c: Entry) -> Bool {
  is_stride(a.first, b.first, c.first) and has_same_shape(a, b) and has_same_shape(b, c)
}

fn has_same_shape(a: Entry, b: Entry) -> Bool {
  a.first.length == b.first.length and a.count == b.count and a.step == b.step
}
