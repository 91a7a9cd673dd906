// Finds the strides in one worker's nests, as they arrive and in constant memory.
//
// A trajectory makes the same few nests for every frame, such as a header and then the atoms.
// Each is then a lane, with a layer for every frame. The code here only guesses where the lanes
// are, and Stack.extend decides.

import ./collapser { is_stride, min_stride_count }
import ./nest { Nest }
import ./stack { Stack }

// A frame has up to eight parts. One of three pieces makes two entries, if its first piece happens
// to continue the stride before it.
pub const max_lanes = 16

// Enough that a cycle which fills it isn't just a part of a longer one.
const lookahead = 4 * max_lanes

// Nests either extend the open lanes in turn, or wait in `pending` while there are no lanes.
pub type Nester { lanes: List<Stack> = [], turn: Size = 0, pending: List<Nest> = [] }

pub fn Nester.new() -> Nester { Nester {} }

// Takes the worker's next nest, and emits any that can't grow further.
pub fn Nester.add(edit self, nest: Nest, emit: fn(Nest)) {
  if not @lanes.is_empty() {
    if @extend_lane(nest) { return }
    @close_lanes(emit)
  }

  @pending.push(nest)
  if @pending.size == 2 * lookahead { @settle(lookahead, emit) }
}

// Emits all that it holds.
pub fn Nester.flush(edit self, emit: fn(Nest)) {
  @settle(0, emit)
  @close_lanes(emit)
}

fn Nester.extend_lane(edit self, nest: Nest) -> Bool {
  if not @lanes[@turn].extend(nest) { return false }
  @turn = if @turn + 1 == @lanes.size { 0 } else { @turn + 1 }
  true
}

fn Nester.close_lanes(edit self, emit: fn(Nest)) {
  var nests = List<Nest>()
  for lane in @lanes { lane.cut(edit nests) }
  for nest in nests { emit(nest) }
  @lanes.clear()
  @turn = 0
}

// Moves the oldest pending nests into lanes, until at most `keep` are left. The last lanes stay
// open if they took all the rest.
fn Nester.settle(edit self, keep: Size, emit: fn(Nest)) {
  var done = 0
  while @pending.size - done > keep {
    decreases @pending.size - done

    (lane_count, reach) = longest_cycle(@pending[done..])
    if reach == 1 and done + 1 < @pending.size {
      emit(@pending[done])
      done += 1
      continue
    }

    for at in done..done + lane_count { @lanes.push(Stack.of(@pending[at])) }
    for at in done + lane_count..done + reach {
      if not @extend_lane(@pending[at]) { panic("each nest of a cycle extends its lane") }
    }

    done += reach
    if done < @pending.size { @close_lanes(emit) }
  }

  @pending.remove_range(0, done)
}

// Returns the lanes of the cycle that takes the most of the first nests, and how many it takes.
// It needn't take them all, or a correction after a short trajectory would hide its frames.
fn longest_cycle(nests: [Nest]) -> (Int, Int) {
  // Two rows are worth a nest, but any two single pieces of one length would pass for one.
  is_pair = nests is [a, b, ..] and a.count > 1 and a.has_shape_of(b)

  var best = (1, if is_pair { 2 } else { 1 })
  var stride_end = 0
  for lanes in 1..=min(max_lanes, nests.size / min_stride_count) {
    // A stride is also a cycle of any length, so its nests are checked once.
    var reach = max(2 * lanes, stride_end)
    while reach < nests.size
        and are_layers(nests[reach - 2 * lanes], nests[reach - lanes], nests[reach]) {
      reach += 1
    }

    if lanes == 1 { stride_end = reach }
    if reach >= min_stride_count * lanes and reach > best.1 { best = (lanes, reach) }
  }

  best
}

inline fn are_layers(a: Nest, b: Nest, c: Nest) -> Bool {
  is_stride(a.starts.first, b.starts.first, c.starts.first)
    and a.has_shape_of(b)
    and b.has_shape_of(c)
}
