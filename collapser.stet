// Finds the strides in one worker's pieces, as they arrive and in constant memory.
//
// A worker may take turns among several arrays, as in x, y, z, x, y, z. Each is then a lane with a
// stride of its own. The code here only guesses where the strides are, and Entry.extend decides.

import ./entry { Entry, Piece }

const max_lanes = 16

// Any two pieces of one length are a stride, so it takes three to show one.
pub const min_stride_count = 3

// Enough to tell the longest cycle from a stride within it. If x, y and z are evenly spaced, they
// look like a stride until the second x arrives. It's also enough to tell a cycle from the eight
// short arrays of a frame, which look like one until the next frame's header arrives.
const lookahead = 12 * max_lanes

// Pieces either extend the open lanes in turn, or wait in `pending` while there are no lanes.
pub type Collapser { lanes: List<Entry> = [], turn: Size = 0, pending: List<Piece> = [] }

pub fn Collapser.new() -> Collapser { Collapser {} }

// Takes the worker's next piece, and emits any entries that can't grow further.
pub fn Collapser.add(edit self, piece: Piece, emit: fn(Entry)) {
  if not @lanes.is_empty() {
    if @extend_lane(piece) { return }
    @close_lanes(emit)
  }

  @pending.push(piece)
  if @pending.size == 2 * lookahead { @settle(lookahead, emit) }
}

// Emits the entries for all the pieces that are left.
pub fn Collapser.finish(take self, emit: fn(Entry)) {
  @settle(0, emit)
  @close_lanes(emit)
}

fn Collapser.extend_lane(edit self, piece: Piece) -> Bool {
  if not @lanes[@turn].extend(piece) { return false }
  @turn = if @turn + 1 == @lanes.size { 0 } else { @turn + 1 }
  true
}

fn Collapser.close_lanes(edit self, emit: fn(Entry)) {
  for lane in @lanes { emit(lane) }
  @lanes.clear()
  @turn = 0
}

// Moves the oldest pending pieces into lanes, until at most `keep` are left. The last lanes stay
// open if they took all the rest.
fn Collapser.settle(edit self, keep: Size, emit: fn(Entry)) {
  var done = 0
  while @pending.size - done > keep {
    decreases @pending.size - done

    (lane_count, reach) = first_cycle(@pending[done..])
    for at in done..done + lane_count { @lanes.push(Entry { first: @pending[at] }) }
    for at in done + lane_count..done + reach {
      if not @extend_lane(@pending[at]) { panic("each piece of a cycle extends its lane") }
    }

    done += reach
    if done < @pending.size { @close_lanes(emit) }
  }

  @pending.remove_range(0, done)
}

// Returns the lanes that the first pieces make, and how many pieces those take. Unless a cycle
// fills the lookahead, or is all that the worker has written, that's one stride or one piece. The
// last frames of a trajectory are then cut up like the others, whatever follows them.
fn first_cycle(pieces: [Piece]) -> (Int, Int) {
  needed = if pieces[0].address == 0 { min(lookahead, pieces.size) } else { lookahead }

  // A stride is also a cycle of any length, so the one that the pieces start with is checked once.
  stride_end = cycle_end(pieces, 1, 0)
  for lanes in 1..=min(max_lanes, pieces.size / min_stride_count) {
    reach = cycle_end(pieces, lanes, stride_end)
    if reach >= needed { return (lanes, reach) }
  }

  (1, if stride_end >= min_stride_count { stride_end } else { 1 })
}

// Returns the first piece, at or after `from`, that doesn't continue a cycle.
fn cycle_end(pieces: [Piece], length: Int, from: Int) -> Int {
  for at in max(from, 2 * length)..pieces.size {
    if not is_stride(pieces[at - 2 * length], pieces[at - length], pieces[at]) { return at }
  }

  pieces.size
}

// An irregular piece is tried here dozens of times, so this stops at the first difference.
pub inline fn is_stride(a: Piece, b: Piece, c: Piece) -> Bool {
  b.sequence - a.sequence == c.sequence - b.sequence
    and b.offset - a.offset == c.offset - b.offset
    and b.address - a.address == c.address - b.address
    and a.length == b.length == c.length
}
