// Picks out a worker's pieces that go up the file with no pattern, as they arrive and in constant
// memory. It passes on all the others, in order.

import ../entries/entry { Entry, Piece }
import ../entries/scatter { after_gaps, in_scatter, max_count }
import ../entries/tally { point }
import ./collapser { Collapser }

// Fewer pieces than this could be one frame of a trajectory.
const min_count = 64

// How many gaps show that there's a pattern, and the longest that's looked for. A longer one has to
// be made mostly of strides, or it wouldn't collapse.
const probe_size = 16
const max_pattern = 64

// The most pieces that a row can have, if half of its gaps differ from their neighbors.
const short_row = 4

// Unless it `is_empty`, it holds `first` and a piece after each of the gaps. The last piece ended
// at `end` in the file and `run_end` in the run. While it `is_running`, its pieces go on from a
// scatter that has been emptied out.
pub type Scatterer {
  pub readonly first: Piece = Piece { offset: 0, length: 1, sequence: 0, address: 0 },
  pub readonly gaps: List<Size> = [],
  pub readonly is_running: Bool = false,
  is_empty: Bool = true,
  end: Size = 0,
  run_end: Int = 0,
}
  claim @is_empty or @run_end == @first.address + (@gaps.size + 1) * @first.length
  claim @is_empty or @end == after_gaps(@first, @gaps).offset + @first.length

// How many times it holds a piece.
pub spec fn Scatterer.tally(self, piece: Piece) -> Int {
  if @is_empty { 0 } else { in_scatter(piece, @first, @gaps) }
}

pub fn Scatterer.new() -> Scatterer {
  claim every piece: Piece { result.tally(piece) == 0 }

  Scatterer {}
}

// Takes a piece if it's like the last, next to it in the run, and a whole number of slots past it
// in the file. Says whether it did.
pub inline fn Scatterer.extend(edit self, piece: Piece) -> Bool {
  claim if result {
    piece.length == @first.length and piece.sequence == @first.sequence
  }

  claim if result and not old @is_empty {
    @first == old @first
      and @gaps.size == old @gaps.size + 1
      and @gaps.starts_with(old @gaps)
      and piece.address == @first.address + @gaps.size * piece.length
      and piece.offset == old @end + @gaps[old @gaps.size] * piece.length
  }

  claim if result { @end == piece.offset + piece.length } else { self == old self }
  claim every each: Piece {
    @tally(each) == (old self).tally(each) + Int(result and each == piece)
  }

  distance = piece.offset - @end
  if distance < 0 or piece.address != @run_end { return false }
  if piece.length != @first.length or piece.sequence != @first.sequence { return false }

  gap = distance / piece.length
  if gap * piece.length != distance { return false }

  if @is_empty {
    @hold(piece)
  } else {
    @gaps.push(gap)
    (@end, @run_end) = (piece.offset + piece.length, piece.address + piece.length)
  }

  true
}

// Takes any piece as its first. It has to have been emptied out.
pub inline fn Scatterer.restart(edit self, piece: Piece) {
  claim every each: Piece { @tally(each) == Int(each == piece) }

  @stop()
  @hold(piece)
}

inline fn Scatterer.hold(edit self, first: Piece) {
  @gaps.clear()
  (@first, @is_empty) = (first, false)
  (@end, @run_end) = (first.offset + first.length, first.address + first.length)
}

// Says that the next piece won't go on from those before.
pub fn Scatterer.stop(edit self) { @is_running = false }

pub inline fn Scatterer.is_full(self) -> Bool { @gaps.size == max_count - 1 }

// Says whether the pieces that it holds make a scatter, which `first` and `gaps` then describe. If
// they don't, it passes each of them on to the next stage.
pub inline fn Scatterer.empty_out(edit self, edit next: Collapser, edit out: List<Entry>) -> Bool {
  claim every each: Piece {
    @tally(each) == 0
      and next.tally_with(out, each) + (if result { in_scatter(each, @first, @gaps) } else { 0 })
        == (old next).tally_with(old out, each) + (old self).tally(each)
  }

  if replace(edit @is_empty, true) { return false }

  // The pieces that end a scatter go with it, even if a pattern starts among them.
  was_running = replace(edit @is_running, @gaps.size >= min_count - 1 and is_irregular(@gaps))
  if was_running or @is_running { return true }

  var piece = copy @first
  next.add(piece, edit out)
  for at, gap in @gaps {
    invariant point(piece) == after_gaps(@first, @gaps[..at])
    invariant every each: Piece {
      next.tally_with(out, each)
        == (old next).tally_with(old out, each) + in_scatter(each, @first, @gaps[..at])
    }

    piece.offset += (gap + 1) * piece.length
    piece.address += piece.length
    next.add(piece, edit out)
  }

  false
}

// Whether the gaps mostly differ from their neighbors, and neither end of them has a pattern.
fn is_irregular(gaps: [Size]) -> Bool {
  var changes = 0
  for at in 1..gaps.size { changes += Int(gaps[at] != gaps[at - 1]) }
  if changes <= gaps.size / 2 { return false }

  for lag in 2..=min(max_pattern, gaps.size - probe_size) {
    if repeats(gaps, 0, lag) or repeats(gaps, gaps.size - probe_size - lag, lag) { return false }
  }

  // Short rows may go on to their next frame at both ends. If that's too far apart to be a pattern
  // itself, it can't happen again just after the first probe.
  for lag in 2..=short_row {
    if repeats(gaps, probe_size + lag, lag) { return false }
  }

  // Series that are written in turn may have different steps, and then their gaps drift.
  for lanes in 2..=collapser.max_lanes {
    if drifts(gaps, 0, lanes) or drifts(gaps, gaps.size - probe_size - 2 * lanes, lanes) {
      return false
    }
  }

  true
}

inline fn repeats(gaps: [Size], from: Int, lag: Int) -> Bool {
  var at = from
  while at < from + probe_size and gaps[at] == gaps[at + lag] { at += 1 }
  at == from + probe_size
}

inline fn drifts(gaps: [Size], from: Int, lag: Int) -> Bool {
  var at = from
  while at < from + probe_size and gaps[at] + gaps[at + 2 * lag] == 2 * gaps[at + lag] { at += 1 }
  at == from + probe_size
}
