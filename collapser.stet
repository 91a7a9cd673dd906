// Finds the strides in one worker's pieces, as they arrive and in constant memory.
//
// A worker may take turns among several arrays, as in x, y, z, x, y, z. Each is then a lane with a
// stride of its own. The code here only guesses where the strides are, and Entry.extend decides.

import ./entry { Entry, Piece }
import ./nest { Nest }

pub const max_lanes = 16

// Any two pieces of one length are a stride, so it takes three to show one.
pub const min_stride_count = 3

// Enough to tell the longest cycle from a stride within it. If x, y and z are evenly spaced, they
// look like a stride until the second x arrives. It's also enough to tell a cycle from the eight
// short arrays of a frame, which look like one until the next frame's header arrives.
const lookahead = 12 * max_lanes

// Only the first two turns of a cycle can reach into a stride, so this many pieces of one show
// where it starts, and settle all that came before.
pub const decisive = 2 * max_lanes + min_stride_count

// Pieces either extend the open lanes in turn, or wait in `pending` while there are no lanes.
pub type Collapser { lanes: List<Entry> = [], turn: Size = 0, pending: List<Piece> = [] }

pub fn Collapser.new() -> Collapser { Collapser {} }

// Takes the worker's next pieces, and emits any entries that can't grow further. The piece after
// these mustn't continue their stride, or it may cost another entry.
pub fn Collapser.add_stride(edit self, stride: Entry, emit: fn(Entry)) {
  if stride.count <= decisive {
    for index in 0..stride.count { @add(stride.piece(index), emit) }
    return
  }

  if @lanes.is_empty() and @pending.is_empty() { return emit(stride) }

  for index in 0..decisive { @add(stride.piece(index), emit) }
  @settle(0, emit)
  rest = stride.slice(decisive, stride.count)
  if not @lanes[0].join(rest) { @lanes.push(rest) }
  @close_lanes(emit)
}

// The same for one piece.
pub inline fn Collapser.add(edit self, piece: Piece, emit: fn(Entry)) {
  if not @lanes.is_empty() {
    if @extend_lane(piece) { return }
    @close_lanes(emit)
  }

  @pending.push(piece)
  if @pending.size == 2 * lookahead { @settle(lookahead, emit) }
}

// Whether it has found several series that are written in turn, which may go on.
pub inline fn Collapser.is_cycling(self) -> Bool { @lanes.size > 1 }

// Takes the worker's next piece only if it goes on with the cycle, which otherwise ends.
pub inline fn Collapser.extend_cycle(edit self, piece: Piece, emit: fn(Entry)) -> Bool {
  if not @is_cycling() { return false }
  if @extend_lane(piece) { return true }

  @close_lanes(emit)
  false
}

// Takes all of a nest if each of its rows is the next round of the cycle, and says whether it did.
pub inline fn Collapser.join_cycle(edit self, rounds: Nest) -> Bool {
  if not @is_cycling() or rounds.count != @lanes.size { return false }

  var lanes = copy @lanes
  for at in 0..lanes.size {
    if not lanes[(@turn + at) % lanes.size].join(rounds.transposed().row(at)) { return false }
  }

  @lanes = lanes
  true
}

// Emits the entries for all the pieces that are left.
pub fn Collapser.finish(take self, emit: fn(Entry)) {
  @settle(0, emit)
  @close_lanes(emit)
}

inline fn Collapser.extend_lane(edit self, piece: Piece) -> Bool {
  if not @lanes[@turn].extend(piece) { return false }
  @turn = if @turn + 1 == @lanes.size { 0 } else { @turn + 1 }
  true
}

fn Collapser.close_lanes(edit self, emit: fn(Entry)) {
  for lane in @lanes { emit(lane) }
  @lanes.clear()
  @turn = 0
}

// Moves the oldest pending pieces into lanes, until at most `keep` are left. The last lanes stay
// open if they took all the rest.
fn Collapser.settle(edit self, keep: Size, emit: fn(Entry)) {
  var done = 0, next_try = 0
  while @pending.size - done > keep {
    decreases @pending.size - done

    // Where no cycle starts, the pieces are one stride or one piece.
    var lane_count = 1
    if done >= next_try {
      match first_cycle(@pending[done..]) {
        :lanes(count) => lane_count = count
        :none_before(at) => next_try = done + at
      }
    }

    end = cycle_end(@pending[done..], lane_count)
    reach = if end >= min_stride_count { end } else { 1 }
    if lane_count == 1 and done + reach < @pending.size {
      emit(entry_of(@pending[done..][..reach]))
      done += reach
      continue
    }

    for at in done..done + lane_count { @lanes.push(Entry { first: @pending[at] }) }
    for at in done + lane_count..done + reach {
      if not @extend_lane(@pending[at]) { panic("each piece of a cycle extends its lane") }
    }

    done += reach
    if done < @pending.size { @close_lanes(emit) }
  }

  @pending.remove_range(0, done)
}

fn entry_of(stride: [Piece]) -> Entry {
  var entry = Entry { first: stride[0] }
  for piece in stride[1..] {
    if not entry.extend(piece) { panic("each piece of a stride extends its entry") }
  }

  entry
}

// The number of lanes that the first pieces make, or else the first piece that could start some.
type Cycle = lanes(Int) | none_before(Int)

// A cycle has to fill the lookahead, or be all that the worker has written. The last frames of a
// trajectory are then cut up like the others, whatever follows them.
fn first_cycle(pieces: [Piece]) -> Cycle {
  is_whole = pieces[0].address == 0 and pieces.size < lookahead
  if pieces.size < lookahead and not is_whole { return :none_before(pieces.size) }

  // The search goes backward, since a piece that's out of step rules out every start before it.
  window = pieces.first_items(lookahead)
  var soonest: Int = window.size
  for lanes in 1..=min(max_lanes, window.size / min_stride_count) {
    var at = window.size - 1
    while at >= 2 * lanes and continues(window, at, lanes) { at -= 1 }
    if at < 2 * lanes { return :lanes(lanes) }

    soonest = min(soonest, at - 2 * lanes + 1)
  }

  :none_before(soonest)
}

// Returns the first piece that doesn't continue a cycle.
fn cycle_end(pieces: [Piece], lanes: Int) -> Int {
  for at in 2 * lanes..pieces.size {
    if not continues(pieces, at, lanes) { return at }
  }

  pieces.size
}

inline fn continues(pieces: [Piece], at: Int, lanes: Int) -> Bool {
  is_stride(pieces[at - 2 * lanes], pieces[at - lanes], pieces[at])
}

pub inline fn is_stride(a: Piece, b: Piece, c: Piece) -> Bool {
  // Either of these may often hold by chance, so they share a branch.
  (b.sequence - a.sequence == c.sequence - b.sequence)
      & (b.offset - a.offset == c.offset - b.offset)
    and b.address - a.address == c.address - b.address
    and a.length == b.length == c.length
}
