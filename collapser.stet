// Finds the strides in one worker's pieces, as they arrive and in constant memory.
//
// A worker may take turns among several arrays, as in x, y, z, x, y, z. Each is then a lane with a
// stride of its own. The code here only guesses where the strides are, and Entry.extend decides.

import ./entry { Entry, Piece, Step }

const max_lanes = 16

// Any two pieces of one length are a stride, so it takes three to show one.
pub const min_stride_count = 3

// Enough to tell the longest cycle from a stride within it. If x, y and z are evenly spaced, they
// look like a stride until the second x arrives.
const lookahead = 4 * max_lanes

// Pieces either extend the open lanes in turn, or wait in `pending` while there are no lanes.
pub type Collapser { lanes: List<Entry> = [], turn: Size = 0, pending: Deque<Piece> = Deque() }

pub fn Collapser.new() -> Collapser { Collapser {} }

// Takes the worker's next piece, and emits any entries that can't grow further.
pub fn Collapser.add(edit self, piece: Piece, emit: fn(Entry)) {
  if not @lanes.is_empty() {
    if @extend_lane(piece) { return }
    for lane in @lanes { emit(lane) }
    @lanes.clear()
  }

  @pending.push_back(piece)
  if @pending.size == lookahead { @settle(emit) }
}

// Emits the entries for all the pieces that are left.
pub fn Collapser.finish(take self, emit: fn(Entry)) {
  while not @pending.is_empty() {
    decreases @pending.size

    @settle(emit)
  }

  for lane in @lanes { emit(lane) }
}

fn Collapser.extend_lane(edit self, piece: Piece) -> Bool {
  if not @lanes[@turn].extend(piece) { return false }
  @turn = if @turn + 1 == @lanes.size { 0 } else { @turn + 1 }
  true
}

// Opens lanes if all the pending pieces make a cycle, and otherwise emits an entry for the oldest.
fn Collapser.settle(edit self, emit: fn(Entry)) {
  require not @pending.is_empty()
  claim @pending.size < old @pending.size

  if @cycle_length() is some(lane_count) { @open_lanes(lane_count) } else { emit(@pop_entry()) }
}

fn Collapser.cycle_length(self) -> Int? {
  for length in 1..=min(max_lanes, @pending.size / min_stride_count) {
    if @has_cycle(length) { return length }
  }

  none
}

fn Collapser.has_cycle(self, length: Int) -> Bool {
  for at in 2 * length..@pending.size {
    if not is_stride(@pending[at - 2 * length], @pending[at - length], @pending[at]) {
      return false
    }
  }

  true
}

fn Collapser.open_lanes(edit self, lane_count: Int) {
  @lanes = List.filled_by(lane_count, at => Entry { first: @pending[at] })
  @turn = 0
  for at in lane_count..@pending.size {
    if not @extend_lane(@pending[at]) { panic("each piece of a cycle extends its lane") }
  }

  @pending.clear()
}

// Removes the oldest pending piece, along with any that follow it in a stride.
fn Collapser.pop_entry(edit self) -> Entry {
  claim @pending.size < old @pending.size

  var entry = Entry { first: @pending.remove(0) }
  if @pending.size >= 2 and is_stride(entry.first, @pending[0], @pending[1]) {
    while @pending.first() is some(piece) and entry.extend(piece) {
      decreases @pending.size

      @pending.pop_front()
    }
  }

  entry
}

pub fn is_stride(a: Piece, b: Piece, c: Piece) -> Bool {
  a.length == b.length == c.length and Step.between(a, b) == Step.between(b, c)
}
