// Finds the strides in one worker's pieces, as they arrive and in constant memory.
//
// A worker may take turns among several arrays, as in x, y, z, x, y, z. Each is then a lane with a
// stride of its own. The code here only guesses where the strides are, and Entry.extend decides.

import ../entries/entry { Entry, Piece, in_entries, min_stride_count }
import ../entries/nest { Nest }

pub const max_lanes = 16

// Enough to tell the longest cycle from a stride within it. If x, y and z are evenly spaced, they
// look like a stride until the second x arrives. It's also enough to tell a cycle from the eight
// short arrays of a frame, which look like one until the next frame's header arrives.
const lookahead = 12 * max_lanes

// Only the first two turns of a cycle can reach into a stride, so this many pieces of one show
// where it starts, and settle all that came before.
pub const decisive = 2 * max_lanes + min_stride_count

// Pieces either extend the open lanes in turn, or wait in `pending` while there are no lanes. The
// worker's first piece after any fill is at `start` in the run. Unless it `takes_short_cycles`,
// even one that begins there has to fill the lookahead.
pub type Collapser {
  start: Size,
  takes_short_cycles: Bool = true,
  lanes: List<Entry> = [],
  turn: Size = 0,
  pending: List<Piece> = [],
}

// How many times it holds a piece.
pub spec fn Collapser.tally(self, piece: Piece) -> Int {
  in_entries(@lanes, piece) + @pending.count_of(piece)
}

// The same, with the entries that it has passed on.
pub spec fn Collapser.tally_with(self, out: [Entry], piece: Piece) -> Int {
  @tally(piece) + in_entries(out, piece)
}

pub fn Collapser.new(start: Size) -> Collapser {
  claim every piece: Piece { result.tally(piece) == 0 }

  Collapser { start }
}

// Says that the worker began with a fill, which ends at this address in the run.
pub fn Collapser.start_after_fill(edit self, address: Size) { @start = address }

// Says that its pieces aren't all that the worker writes.
pub fn Collapser.refuse_short_cycles(edit self) { @takes_short_cycles = false }

// Takes the worker's next pieces, and adds any entries that can't grow further to `out`. The piece
// after these mustn't continue their stride, or it may cost another entry.
pub fn Collapser.add_stride(edit self, stride: Entry, edit out: List<Entry>) {
  claim every piece: Piece {
    @tally_with(out, piece) == (old self).tally_with(old out, piece) + stride.tally(piece)
  }

  if stride.count <= decisive { return @add_first(stride, stride.count, edit out) }
  if @lanes.is_empty() and @pending.is_empty() { return out.push(stride) }

  @add_first(stride, decisive, edit out)
  @settle(0, edit out)
  rest = stride.slice(decisive, stride.count)
  if not @lanes[0].join(rest) { @lanes.push(rest) }
  @close_lanes(edit out)
}

// The same for one piece.
pub inline fn Collapser.add(edit self, piece: Piece, edit out: List<Entry>) {
  claim every each: Piece {
    @tally_with(out, each) == (old self).tally_with(old out, each) + Int(each == piece)
  }

  if not @lanes.is_empty() {
    if @extend_lane(piece) { return }
    @close_lanes(edit out)
  }

  @pending.push(piece)
  if @pending.size == 2 * lookahead { @settle(lookahead, edit out) }
}

fn Collapser.add_first(edit self, stride: Entry, count: Size, edit out: List<Entry>) {
  claim every piece: Piece {
    @tally_with(out, piece)
      == (old self).tally_with(old out, piece) + stride.tally_before(count, piece)
  }

  for index in 0..count {
    invariant every piece: Piece {
      @tally_with(out, piece)
        == (old self).tally_with(old out, piece) + stride.tally_before(index, piece)
    }

    @add(stride.piece(index), edit out)
  }
}

// Whether it has found several series that are written in turn, which may go on.
pub inline fn Collapser.is_cycling(self) -> Bool { @lanes.size > 1 }

// Takes the worker's next piece only if it goes on with the cycle, which otherwise ends.
pub inline fn Collapser.extend_cycle(edit self, piece: Piece, edit out: List<Entry>) -> Bool {
  claim every each: Piece {
    @tally_with(out, each) == (old self).tally_with(old out, each) + Int(result and each == piece)
  }

  if not @is_cycling() { return false }
  if @extend_lane(piece) { return true }

  @close_lanes(edit out)
  false
}

// Takes all of a nest if each of its rows is the next round of the cycle, and says whether it did.
pub inline fn Collapser.join_cycle(edit self, rounds: Nest) -> Bool {
  claim if result {
    every piece: Piece {
      @tally(piece) == (old self).tally(piece) + rounds.tally(piece)
    }
  } else {
    self == old self
  }

  if not @is_cycling() or rounds.count != @lanes.size { return false }

  var lanes = copy @lanes
  columns = rounds.transposed()
  for at in 0..lanes.size {
    invariant every piece: Piece {
      in_entries(lanes, piece) == in_entries(@lanes, piece) + columns.tally_above(at, piece)
    }

    if not lanes[(@turn + at) % lanes.size].join(columns.row(at)) { return false }
  }

  @lanes = lanes
  true
}

// Adds the entries for all the pieces that are left to `out`.
pub fn Collapser.finish(take self, edit out: List<Entry>) {
  claim every piece: Piece {
    in_entries(out, piece) == (old self).tally_with(old out, piece)
  }

  @settle(0, edit out)
  @close_lanes(edit out)
}

inline fn Collapser.extend_lane(edit self, piece: Piece) -> Bool {
  claim every each: Piece {
    in_entries(@lanes, each) == in_entries(old @lanes, each) + Int(result and each == piece)
  }

  if not @lanes[@turn].extend(piece) { return false }
  @turn = if @turn + 1 == @lanes.size { 0 } else { @turn + 1 }
  true
}

fn Collapser.close_lanes(edit self, edit out: List<Entry>) {
  claim @lanes.is_empty()
  claim every piece: Piece {
    @tally_with(out, piece) == (old self).tally_with(old out, piece)
  }

  out.extend(@lanes)
  @lanes.clear()
  @turn = 0
}

// Moves the oldest pending pieces into lanes, until at most `keep` are left. The last lanes stay
// open if they took all the rest.
fn Collapser.settle(edit self, keep: Size, edit out: List<Entry>) {
  claim @pending.size <= keep
  claim every piece: Piece {
    @tally_with(out, piece) == (old self).tally_with(old out, piece)
  }

  var done = 0, next_try = 0
  while @pending.size - done > keep {
    decreases @pending.size - done
    invariant every piece: Piece {
      @tally_with(out, piece)
        == (old self).tally_with(old out, piece) + @pending[..done].count_of(piece)
    }

    // Where no cycle starts, the pieces are one stride or one piece.
    var lane_count = 1
    if done >= next_try {
      may_be_short = @takes_short_cycles and @pending[done].address <= @start
      match first_cycle(@pending[done..], may_be_short) {
        :lanes(count) => lane_count = count
        :none_before(at) => next_try = done + at
      }
    }

    end = cycle_end(@pending[done..], lane_count)
    reach = if end >= min_stride_count { end } else { 1 }
    if lane_count == 1 and done + reach < @pending.size {
      out.push(entry_of(@pending[done..][..reach]))
      done += reach
      continue
    }

    for at in done..done + lane_count {
      invariant every piece: Piece {
        @tally_with(out, piece)
          == (old self).tally_with(old out, piece) + @pending[..at].count_of(piece)
      }

      @lanes.push(Entry { first: @pending[at] })
    }

    for at in done + lane_count..done + reach {
      invariant every piece: Piece {
        @tally_with(out, piece)
          == (old self).tally_with(old out, piece) + @pending[..at].count_of(piece)
      }

      if not @extend_lane(@pending[at]) { panic("each piece of a cycle extends its lane") }
    }

    done += reach
    if done < @pending.size { @close_lanes(edit out) }
  }

  @pending.remove_range(0, done)
}

fn entry_of(stride: [Piece]) -> Entry {
  claim every piece: Piece { result.tally(piece) == stride.count_of(piece) }

  var entry = Entry { first: stride[0] }
  for at in 1..stride.size {
    invariant every piece: Piece { entry.tally(piece) == stride[..at].count_of(piece) }

    if not entry.extend(stride[at]) { panic("each piece of a stride extends its entry") }
  }

  entry
}

// The number of lanes that the first pieces make, or else the first piece that could start some.
type CycleSearch = lanes(Int) | none_before(Int)

// A cycle has to fill the lookahead, and only `may_be_short` if it's all that the worker has
// written after any fill. The last frames of a trajectory are then cut up like the others, whatever
// follows them.
fn first_cycle(pieces: [Piece], may_be_short: Bool) -> CycleSearch {
  claim if result is :lanes(count) { 1 <= count <= pieces.size / min_stride_count }

  if pieces.size < lookahead and not may_be_short { return :none_before(pieces.size) }

  // The search goes backward, since a piece that's out of step rules out every start before it.
  window = pieces.first_items(lookahead)
  var soonest: Int = window.size
  for lanes in 1..=min(max_lanes, window.size / min_stride_count) {
    var at = window.size - 1
    while at >= 2 * lanes and continues(window, at, lanes) { at -= 1 }
    if at < 2 * lanes { return :lanes(lanes) }

    soonest = min(soonest, at - 2 * lanes + 1)
  }

  :none_before(soonest)
}

// Returns the first piece that doesn't continue a cycle.
fn cycle_end(pieces: [Piece], lanes: Int) -> Int {
  claim min(2 * lanes, pieces.size) <= result <= pieces.size

  for at in 2 * lanes..pieces.size {
    if not continues(pieces, at, lanes) { return at }
  }

  pieces.size
}

inline fn continues(pieces: [Piece], at: Int, lanes: Int) -> Bool {
  is_stride(pieces[at - 2 * lanes], pieces[at - lanes], pieces[at])
}

pub inline fn is_stride(a: Piece, b: Piece, c: Piece) -> Bool {
  // Either of these may often hold by chance, so they share a branch.
  (b.sequence - a.sequence == c.sequence - b.sequence)
      & (b.offset - a.offset == c.offset - b.offset)
    and b.address - a.address == c.address - b.address
    and a.length == b.length == c.length
}
