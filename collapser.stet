// Finds the strides in one worker's pieces, as they arrive and in constant memory.
//
// A worker may take turns among several arrays, as in x, y, z, x, y, z. Each is then a lane with a
// stride of its own. The code here only guesses where the strides are, and Entry.extend decides.

import hint
import ./entry { Entry, Piece }

const max_lanes = 16

// Any two pieces of one length are a stride, so it takes three to show one.
pub const min_stride_count = 3

// Enough to tell the longest cycle from a stride within it. If x, y and z are evenly spaced, they
// look like a stride until the second x arrives. It's also enough to tell a cycle from the eight
// short arrays of a frame, which look like one until the next frame's header arrives.
const lookahead = 12 * max_lanes

// Pieces either extend the open lanes in turn, or wait in `pending` while there are no lanes.
pub type Collapser { lanes: List<Entry> = [], turn: Size = 0, pending: List<Piece> = [] }

pub fn Collapser.new() -> Collapser { Collapser {} }

// Takes the worker's next piece, and emits any entries that can't grow further.
pub fn Collapser.add(edit self, piece: Piece, emit: fn(Entry)) {
  if not @lanes.is_empty() {
    if @extend_lane(piece) { return }
    for lane in @lanes { emit(lane) }
    @lanes.clear()
  }

  @pending.push(piece)
  if @pending.size == 2 * lookahead { @settle(lookahead, emit) }
}

// Emits the entries for all the pieces that are left.
pub fn Collapser.finish(take self, emit: fn(Entry)) {
  @settle(0, emit)
  for lane in @lanes { emit(lane) }
}

fn Collapser.extend_lane(edit self, piece: Piece) -> Bool {
  if not @lanes[@turn].extend(piece) { return false }
  @turn = if @turn + 1 == @lanes.size { 0 } else { @turn + 1 }
  true
}

// Emits entries for the oldest pending pieces until at most `keep` are left, or opens lanes once
// all the rest make a cycle.
fn Collapser.settle(edit self, keep: Size, emit: fn(Entry)) {
  hint.no_inline()  // This keeps `add` small enough to be inlined.

  var done = 0
  while @pending.size - done > keep {
    decreases @pending.size - done

    if cycle_length(@pending[done..]) is some(lane_count) {
      @lanes = List.filled_by(lane_count, at => Entry { first: @pending[done + at] })
      @turn = 0
      for at in done + lane_count..@pending.size {
        if not @extend_lane(@pending[at]) { panic("each piece of a cycle extends its lane") }
      }

      done = @pending.size
    } else {
      entry = first_entry(@pending[done..])
      emit(entry)
      done += entry.count
    }
  }

  @pending.remove_range(0, done)
}

fn cycle_length(pieces: [Piece]) -> Int? {
  // A stride is also a cycle of any length, so the one that the pieces start with is checked once.
  stride_end = cycle_end(pieces, 1, 0)
  for length in 1..=min(max_lanes, pieces.size / min_stride_count) {
    if cycle_end(pieces, length, stride_end) == pieces.size { return length }
  }

  none
}

// Returns the first piece, at or after `from`, that doesn't continue a cycle.
fn cycle_end(pieces: [Piece], length: Int, from: Int) -> Int {
  for at in max(from, 2 * length)..pieces.size {
    if not is_stride(pieces[at - 2 * length], pieces[at - length], pieces[at]) { return at }
  }

  pieces.size
}

// Returns the first piece, along with any that follow it in a stride.
fn first_entry(pieces: [Piece]) -> Entry {
  var entry = Entry { first: pieces[0] }
  if pieces is [a, b, c, ..] and is_stride(a, b, c) {
    for piece in pieces[1..] {
      if not entry.extend(piece) { break }
    }
  }

  entry
}

// An irregular piece is tried here dozens of times, so this stops at the first difference.
pub inline fn is_stride(a: Piece, b: Piece, c: Piece) -> Bool {
  b.sequence - a.sequence == c.sequence - b.sequence
    and b.offset - a.offset == c.offset - b.offset
    and b.address - a.address == c.address - b.address
    and a.length == b.length == c.length
}
