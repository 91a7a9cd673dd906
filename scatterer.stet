// Picks out a worker's pieces that go up the file with no pattern, as they arrive and in constant
// memory. It passes on all the others, in order.

import ./collapser
import ./entry { Piece }
import ./scatter { max_count }

// Fewer pieces than this could be one frame of a trajectory.
const min_count = 64

// How many gaps show that there's a pattern, and the longest that's looked for. A longer one has to
// be made mostly of strides, or it wouldn't collapse.
const probe_size = 16
const max_pattern = 64

// `offsets` has the latest pieces, which are like `first` and lie after it in the run. While it
// `is_running`, they go on from a scatter that has been emptied out.
pub type Scatterer {
  pub readonly first: Piece = Piece { offset: 0, length: 1, sequence: 0, address: 0 },
  offsets: List<Size> = [],
  pub readonly gaps: List<Size> = [],
  end: Int = 0,
  pub readonly is_running: Bool = false,
}

pub fn Scatterer.new() -> Scatterer { Scatterer {} }

// If this is true, what it holds has to be emptied out before it takes the piece.
pub inline fn Scatterer.is_broken_by(self, piece: Piece) -> Bool {
  piece.offset < @end or piece.length != @first.length or piece.sequence != @first.sequence
}

pub inline fn Scatterer.is_full(self) -> Bool { @offsets.size == max_count }

// Takes the piece that's next in the run.
pub inline fn Scatterer.add(edit self, piece: Piece) {
  if @offsets.is_empty() { @first = piece }
  @offsets.push(piece.offset)
  @end = piece.offset + piece.length
}

// Says whether the pieces that it holds make a scatter, which `first` and `gaps` then describe. If
// they don't, it passes on each of them.
pub inline fn Scatterer.empty_out(edit self, pass: fn(Piece)) -> Bool {
  if @offsets.is_empty() { return false }

  is_many = @offsets.size >= min_count
  is_aligned = (is_many or @is_running) and find_gaps(@offsets, @first.length, edit @gaps)

  // The pieces that end a scatter go with it, even if a pattern starts among them.
  was_running = replace(edit @is_running, is_aligned and is_many and is_irregular(@gaps))
  is_scatter = is_aligned and (was_running or @is_running)
  if not is_scatter {
    for index, offset in @offsets {
      pass(Piece { ..@first, offset, address: @first.address + index * @first.length })
    }
  }

  @offsets.clear()
  is_scatter
}

// Says that the next piece won't go on from those before.
pub fn Scatterer.stop(edit self) { @is_running = false }

// Sets `gaps` to the slots between each piece and the next, and says whether all those are whole.
fn find_gaps(offsets: [Size], length: Size, edit gaps: List<Size>) -> Bool {
  gaps.clear()
  for at in 1..offsets.size {
    distance = offsets[at] - offsets[at - 1]
    slots = distance / length
    if slots * length != distance { return false }

    gaps.push(slots - 1)
  }

  true
}

// Whether the gaps mostly differ from their neighbors, and neither end of them has a pattern.
fn is_irregular(gaps: [Size]) -> Bool {
  var changes = 0
  for at in 1..gaps.size { changes += Int(gaps[at] != gaps[at - 1]) }
  if changes <= gaps.size / 2 { return false }

  for lag in 2..=min(max_pattern, gaps.size - probe_size) {
    if repeats(gaps, 0, lag) or repeats(gaps, gaps.size - probe_size - lag, lag) { return false }
  }

  // Series that are written in turn may have different steps, and then their gaps drift.
  for lanes in 2..=collapser.max_lanes {
    if drifts(gaps, 0, lanes) or drifts(gaps, gaps.size - probe_size - 2 * lanes, lanes) {
      return false
    }
  }

  true
}

inline fn repeats(gaps: [Size], from: Int, lag: Int) -> Bool {
  var at = from
  while at < from + probe_size and gaps[at] == gaps[at + lag] { at += 1 }
  at == from + probe_size
}

inline fn drifts(gaps: [Size], from: Int, lag: Int) -> Bool {
  var at = from
  while at < from + probe_size and gaps[at] + gaps[at + 2 * lag] == 2 * gaps[at + lag] { at += 1 }
  at == from + probe_size
}
