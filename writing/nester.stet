// Finds the strides in one worker's nests, as they arrive and in constant memory.
//
// A trajectory makes the same few nests for every frame, such as a header and then the atoms.
// Each is then a lane, with a layer for every frame. The code here only guesses where the lanes
// are, and Stack.extend decides.

import ../entries/entry { Piece, min_stride_count }
import ../entries/nest { Nest, in_nests }
import ../entries/stack { Stack, in_stacks }
import ./collapser { is_stride }

// A frame has up to eight parts. One of three pieces makes two entries, if its first piece happens
// to continue the stride before it.
pub const max_lanes = 16

// Enough that a cycle which fills it isn't just a part of a longer one.
const lookahead = 4 * max_lanes

// Nests either extend the open lanes in turn, or wait in `pending` while there are no lanes.
pub type Nester { lanes: List<Stack> = [], turn: Size = 0, pending: List<Nest> = [] }

// How many times it holds a piece.
pub spec fn Nester.tally(self, piece: Piece) -> Int {
  in_stacks(@lanes, piece) + in_nests(@pending, piece)
}

// The same, with the nests that it has passed on.
pub spec fn Nester.tally_with(self, out: [Nest], piece: Piece) -> Int {
  @tally(piece) + in_nests(out, piece)
}

pub fn Nester.new() -> Nester {
  claim every piece: Piece { result.tally(piece) == 0 }

  Nester {}
}

// Takes the worker's next nest, and adds any that can't grow further to `out`.
pub fn Nester.add(edit self, nest: Nest, edit out: List<Nest>) {
  claim every piece: Piece {
    @tally_with(out, piece) == (old self).tally_with(old out, piece) + nest.tally(piece)
  }

  if not @lanes.is_empty() {
    if @extend_lane(nest) { return }
    @close_lanes(edit out)
  }

  @pending.push(nest)
  if @pending.size == 2 * lookahead { @settle(lookahead, edit out) }
}

// Adds all that it holds to `out`.
pub fn Nester.flush(edit self, edit out: List<Nest>) {
  claim every piece: Piece {
    @tally_with(out, piece) == (old self).tally_with(old out, piece) and @tally(piece) == 0
  }

  @settle(0, edit out)
  @close_lanes(edit out)
}

fn Nester.extend_lane(edit self, nest: Nest) -> Bool {
  claim every piece: Piece {
    in_stacks(@lanes, piece)
      == in_stacks(old @lanes, piece) + if result { nest.tally(piece) } else { 0 }
  }

  if not @lanes[@turn].extend(nest) { return false }
  @turn = if @turn + 1 == @lanes.size { 0 } else { @turn + 1 }
  true
}

fn Nester.close_lanes(edit self, edit out: List<Nest>) {
  claim @lanes.is_empty()
  claim every piece: Piece {
    @tally_with(out, piece) == (old self).tally_with(old out, piece)
  }

  for at, lane in @lanes {
    invariant every piece: Piece {
      in_nests(out, piece) == in_nests(old out, piece) + in_stacks(@lanes[..at], piece)
    }

    lane.cut(edit out)
  }

  @lanes.clear()
  @turn = 0
}

// Moves the oldest pending nests into lanes, until at most `keep` are left. The last lanes stay
// open if they took all the rest.
fn Nester.settle(edit self, keep: Size, edit out: List<Nest>) {
  claim @pending.size <= keep
  claim every piece: Piece {
    @tally_with(out, piece) == (old self).tally_with(old out, piece)
  }

  var done = 0
  while @pending.size - done > keep {
    decreases @pending.size - done

    // The nests that are done count twice, until they're removed from `pending`.
    invariant every piece: Piece {
      @tally_with(out, piece)
        == (old self).tally_with(old out, piece) + in_nests(@pending[..done], piece)
    }

    (lane_count, reach) = longest_cycle(@pending[done..])
    if reach == 1 and done + 1 < @pending.size {
      out.push(@pending[done])
      done += 1
      continue
    }

    for at in done..done + lane_count {
      invariant every piece: Piece {
        @tally_with(out, piece)
          == (old self).tally_with(old out, piece) + in_nests(@pending[..at], piece)
      }

      @lanes.push(Stack.of(@pending[at]))
    }

    for at in done + lane_count..done + reach {
      invariant every piece: Piece {
        @tally_with(out, piece)
          == (old self).tally_with(old out, piece) + in_nests(@pending[..at], piece)
      }

      if not @extend_lane(@pending[at]) { panic("each nest of a cycle extends its lane") }
    }

    done += reach
    if done < @pending.size { @close_lanes(edit out) }
  }

  @pending.remove_range(0, done)
}

// Returns the lanes of the cycle that takes the most of the first nests, and how many it takes.
// It needn't take them all, or a correction after a short trajectory would hide its frames.
fn longest_cycle(nests: [Nest]) -> (Int, Int) {
  claim 1 <= result.0 <= result.1 <= max(nests.size, 1)

  // Two rows are worth a nest, but any two single pieces of one length would pass for one.
  is_pair = nests is [a, b, ..] and a.count > 1 and a.has_shape_of(b)

  var best = (1, if is_pair { 2 } else { 1 })
  var stride_end = 0
  for lanes in 1..=min(max_lanes, nests.size / min_stride_count) {
    // A stride is also a cycle of any length, so its nests are checked once.
    var reach = max(2 * lanes, stride_end)
    while reach < nests.size
        and are_layers(nests[reach - 2 * lanes], nests[reach - lanes], nests[reach]) {
      reach += 1
    }

    if lanes == 1 { stride_end = reach }
    if reach >= min_stride_count * lanes and reach > best.1 { best = (lanes, reach) }
  }

  best
}

inline fn are_layers(a: Nest, b: Nest, c: Nest) -> Bool {
  is_stride(a.starts.first, b.starts.first, c.starts.first)
    and a.has_shape_of(b)
    and b.has_shape_of(c)
}
