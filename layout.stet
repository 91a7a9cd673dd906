// The merged index of an open file's writes, or of those in one stratum. Strays are laid over
// the rest of it, so that they don't cut a repetition in two.

import ./device { Run }
import ./effort { Effort }
import ./lattice { Lattice }
import ./layer { Layer }
import ./location { Location, shown }
import ./overlay { Overlay }
import ./roster { Roster }
import ./sieve { Sieve }
import ./stratum { Sorted, Stratum }
import ./strays { Stray, each_winner, small_piece }
import ./stride { Stride }

// A single piece that would cost more extents than this for each worker is kept whole.
const max_cost = 10

// Each part is laid over those before it. `base` has the regular strides, `rosters` the scattered
// pieces that beat those, and `overlay` the bytes that strays win.
//
// `lattice` is a short cut into the base. Small reads that `near_strays` lets through go straight
// to that or to a roster.
pub type Layout {
  pub readonly size: Size,
  base: Layer,
  rosters: List<Roster>,
  overlay: Overlay = Overlay {},
  lattice: Lattice = Lattice.empty(),
  near_strays: Sieve = Sieve.new(0, 0),
}

// Where a byte of the file is, unless nobody wrote it or a stray that's kept whole has it.
pub spec fn Layout.location(self, offset: Int) -> Location? {
  @overlay.location(offset) else roster.location_in(@rosters, offset) else @base.location(offset)
}

pub spec fn Layout.is_kept_whole(self, offset: Int) -> Bool { @overlay.is_kept_whole(offset) }

// Whether each byte that a short cut has is the one that shows, or else the sieve keeps reads off
// it.
pub spec fn Layout.is_sound(self) -> Bool {
  roster.are_in_order(@rosters) and @lattice.is_even() and every offset in 0..1 << 64 {
    @is_safe(offset, @lattice.location(offset))
      and @is_safe(offset, roster.location_in(@rosters, offset))
  }
}

spec fn Layout.is_safe(self, offset: Int, found: Location?) -> Bool {
  found is none
    or @near_strays.guards(offset)
    or found == @location(offset) and not @overlay.is_kept_whole(offset)
}

// The runs have to be in order of worker.
pub fn Layout.merge(take stratum: Stratum, runs: [Run], edit effort: Effort) -> Layout {
  claim result.is_sound()

  allowance = max_cost * stratum.indexes.size
  sorted = stratum.sort_out(runs, edit effort)
  size = sorted.size()
  var Sorted { strides: regular, rosters, strays } = take sorted
  (base, has_long_pieces) = base_of(regular, size, allowance, edit effort)
  if not has_long_pieces {
    for each in regular {
      if each.piece_count() == 1 { strays.push(Stray.of(each, 0)) }
    }

    regular.retain(each => each.piece_count() > 1)
  }

  var layout = Layout { size, base, rosters }
  newest = regular.map(each => each.newest()).max() else -1
  layout.clear_beaten_slots(regular, newest, edit strays)
  contested = layout.add_winners(regular, newest, strays)
  layout.add_contested(regular, contested, allowance, edit effort)
  if layout.overlay.kept_whole.is_empty() { layout.base.forget_owners() }
  layout.add_short_cuts()
  layout
}

// Returns the base, and whether it has all the single pieces. It has none of them if they'd cost
// more than their allowance each, or the rest of the effort.
fn base_of(regular: [Stride], size: Size, allowance: Int, edit effort: Effort) -> (Layer, Bool) {
  pieces = regular.count(each => each.piece_count() == 1)
  if pieces == 0 { return (Layer.of_winners(regular, size, edit effort), true) }

  // These go first, so that a correction can't leave too little effort for the frames under it.
  rest = Layer.of_winners(regular.filter(each => each.piece_count() > 1), size, edit effort)
  whole = Layer.try_winners(regular, size, _ => true, edit effort) else return (rest, false)
  is_dear = (whole.extent_count() - rest.extent_count()) / pieces > allowance
  if is_dear { (rest, false) } else { (whole, true) }
}

// Leaves the rosters only the pieces that beat the base, whose latest sequence number is `newest`.
fn Layout.clear_beaten_slots(edit self, regular: [Stride], newest: Int, edit strays: List<Stray>) {
  claim if roster.are_in_order(old @rosters) { roster.are_in_order(@rosters) }

  for edit each in @rosters {
    if each.oldest() > newest { continue }

    @base.each_piece(regular, each.offset, each.end, (from, to, rank) => {
      each.yield_to(from, to, rank, edit strays)
    })
  }
}

// Resolves the strays among themselves and with the rosters, and adds each winner that beats
// the base too. Returns those that may beat it only in part.
fn Layout.add_winners(
  edit self,
  regular: [Stride],
  newest: Int,
  take strays: List<Stray>,
) -> List<Stray> {
  var parts = List<Stray>(), contested = List<Stray>(), won = Layer.new()
  each_winner(strays, winner => {
    @find_parts_over_rosters(winner, edit parts)
    for part in parts {
      match if part.piece.sequence > newest { Outcome.wins } else { @outcome(regular, part) } {
        :wins => won.push(part.worker, part.piece)
        :loses => {}
        :contested => contested.push(part)
      }
    }
  })

  @overlay.won = won.finished()
  contested
}

// Shares out the bytes of some strays with the base, unless that takes more than their
// allowance of extents, or the rest of the effort.
fn Layout.add_contested(
  edit self,
  take regular: List<Stride>,
  take contested: List<Stray>,
  allowance: Int,
  edit effort: Effort,
) {
  // Only their own bytes are wanted, and any lone piece of the base is longer than they are.
  longest = contested.map(each => each.piece.length).max() else return

  var strides = regular + contested.map(each => each.as_stride())
  strides.sort_by_int(each => each.start())
  found = Layer.try_winners(strides, @size, each => each.is_piece_up_to(longest), edit effort)

  // The small ones share an allowance, since a trajectory's own overlaps may leave a few.
  shares = max(contested.count(each => each.piece.length > small_piece), 1)
  if take found is some(won) and (won.extent_count() - contested.size) / shares <= allowance {
    @overlay.shared = won
    @overlay.shared.forget_owners()
  } else {
    (@overlay.kept_whole, @overlay.rivals) = (contested, regular)
  }
}

// Sets `parts` to what's left of a stray once the rosters have taken the bytes that they win.
fn Layout.find_parts_over_rosters(self, stray: Stray, edit parts: List<Stray>) {
  parts.clear()
  var at = stray.piece.offset
  for each in roster.within(@rosters, at, stray.end()) {
    if each.newest() < stray.piece.sequence { continue }

    each.each_better(stray.piece.offset, stray.end(), stray.rank(), (from, to) => {
      if from > at { parts.push(stray.between(at, from)) }
      at = to
    })
  }

  if at < stray.end() { parts.push(stray.between(at, stray.end())) }
}

type Outcome = wins | loses | contested

// Compares a stray with each piece of the base that's under it, unless it's too long for
// that.
fn Layout.outcome(self, regular: [Stride], stray: Stray) -> Outcome {
  if stray.piece.length > small_piece { return :contested }

  var lost = 0
  @base.each_piece(regular, stray.piece.offset, stray.end(), (from, to, rank) => {
    if rank.beats(stray.rank()) { lost += to - from }
  })

  if lost == 0 { :wins } else if lost == stray.piece.length { :loses } else { :contested }
}

fn Layout.add_short_cuts(edit self) {
  proved require roster.are_in_order(@rosters) and @lattice == Lattice.empty()
  claim @is_sound()

  if @base.lattice() is some(found)
      and roster.within(@rosters, found.outer.start, found.outer.start + found.outer.size)
        .is_empty() {
    @lattice = found
  } else if @rosters.is_empty() {
    return
  }

  var marked = Sieve.new(@size, @overlay.extent_count())
  @overlay.mark(edit marked)
  @near_strays = marked
}

// Whether a sieve stops every small read of a byte that it has.
pub spec fn Layout.is_guarded_by(self, marked: Sieve) -> Bool {
  every offset in 0..1 << 64 {
    marked.guards(offset) or @location(offset) is none and not @is_kept_whole(offset)
  }
}

pub fn Layout.coverage(self) -> Sieve {
  claim @is_guarded_by(result)

  var marked = Sieve.new(@size, @base.extent_count() + @rosters.size + @overlay.extent_count())
  for at, each in @rosters {
    invariant every done in @rosters[..at], byte in done.offset..done.end { marked.guards(byte) }

    marked.mark(each.offset, each.end)
  }

  @base.mark(edit marked)
  @overlay.mark(edit marked)
  marked
}

// A roster's slot counts as an extent, unless it's empty.
pub fn Layout.extent_count(self) -> Size {
  @base.extent_count() + @rosters.sum(each => each.filled) + @overlay.extent_count()
}

// Fills `out` if it's small and there's a short cut to its bytes, and says whether it did.
pub inline fn Layout.read_small(self, runs: [Run], offset: Size, edit out: [u8]) -> Bool {
  proved require @is_sound()
  claim if result {
    out.size <= sieve.max_read and every at, byte in out {
      @location(offset + at) is some(found) and byte == shown(runs, found, 0)
    }
  } else {
    out == old out
  }

  if not (1 <= out.size <= sieve.max_read) or @near_strays.may_touch(offset) { return false }
  if @lattice.read(runs, offset, edit out) { return true }

  index = if @rosters.size == 1 { 0 } else { @rosters.partition_point(each => each.end <= offset) }
  index < @rosters.size and @rosters[index].read(runs, offset, edit out)
}

// If this is true, it has every byte of the range.
pub fn Layout.is_solid(self, from: Int, to: Int) -> Bool {
  proved require @is_sound()
  claim if result {
    every offset in from..to { @location(offset) is not none }
  }

  roster.within(@rosters, from, to).any(each => each.is_solid(from, to)) or @base.is_solid(from, to)
}

// Copies the written bytes from `offset` on into `out`, and leaves the gaps as they are. The runs
// have to be in order of worker.
pub fn Layout.copy_written(self, runs: [Run], offset: Size, edit out: [u8]) {
  proved require @is_sound()
  claim every at, byte in out {
    @is_kept_whole(offset + at) or byte == shown(runs, @location(offset + at), (old out)[at])
  }

  end = offset + out.size
  rosters = roster.within(@rosters, offset, end)
  if not rosters.any(each => each.is_solid(offset, end)) {
    @base.copy_written(runs, offset, edit out)
  }

  spec under = out
  prove every at, byte in out {
    roster.location_in(rosters, offset + at) is not none
      or byte == shown(runs, @base.location(offset + at), (old out)[at])
  }

  for index, each in rosters {
    invariant every at, byte in out {
      byte == shown(runs, roster.location_in(rosters[..index], offset + at), under[at])
    }

    each.copy_written(runs, offset, edit out)
  }

  @overlay.copy_written(@base, runs, offset, edit out)
}
