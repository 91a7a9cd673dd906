// The merged index of one stratum. Strays are laid over the rest of it, so that they don't cut a
// repetition in two.

import ../storage/device { Run }
import ./extent_map/extent_map { ExtentMap }
import ./lattice { Lattice }
import ./location { Location, shown }
import ./overlay { Overlay }
import ./roster/roster { Roster }
import ./sieve { Sieve }

// Each part is laid over those before it. `base` has the regular strides, `rosters` the scattered
// pieces that beat those, and `overlay` the bytes that strays win.
//
// `lattice` is a short cut into the base. Small reads that `near_strays` lets through go straight
// to that or to a roster.
pub type Layout {
  pub readonly size: Size,
  base: ExtentMap,
  rosters: List<Roster>,
  overlay: Overlay,
  lattice: Lattice = Lattice.empty(),
  near_strays: Sieve = Sieve.new(0, 0),
}

// Where a byte of the file is, unless nobody wrote it or a stray that's kept whole has it.
pub spec fn Layout.location(self, offset: Int) -> Location? {
  @overlay.location(offset) else roster.location_in(@rosters, offset) else @base.location(offset)
}

pub spec fn Layout.is_kept_whole(self, offset: Int) -> Bool { @overlay.is_kept_whole(offset) }

// Whether each byte that a short cut has is the one that shows, or else the sieve keeps reads off
// it.
pub spec fn Layout.is_sound(self) -> Bool {
  roster.are_in_order(@rosters) and @lattice.is_even() and every offset in 0..1 << 64 {
    @is_safe(offset, @lattice.location(offset))
      and @is_safe(offset, roster.location_in(@rosters, offset))
  }
}

spec fn Layout.is_safe(self, offset: Int, found: Location?) -> Bool {
  found is none
    or @near_strays.guards(offset)
    or found == @location(offset) and not @overlay.is_kept_whole(offset)
}

pub fn Layout.new(
  size: Size,
  take base: ExtentMap,
  take rosters: List<Roster>,
  take overlay: Overlay,
) -> Layout {
  proved require roster.are_in_order(rosters)
  claim result.is_sound()

  var layout = Layout { size, base, rosters, overlay }
  layout.add_short_cuts()
  layout
}

fn Layout.add_short_cuts(edit self) {
  proved require roster.are_in_order(@rosters) and @lattice == Lattice.empty()
  claim @is_sound()

  if @base.lattice() is some(found)
      and roster.within(@rosters, found.outer.start, found.outer.start + found.outer.size)
        .is_empty() {
    @lattice = found
  } else if @rosters.is_empty() {
    return
  }

  var marked = Sieve.new(@size, @overlay.extent_count())
  @overlay.mark(edit marked)
  @near_strays = marked
}

// Whether a sieve stops every small read of a byte that it has.
pub spec fn Layout.is_guarded_by(self, marked: Sieve) -> Bool {
  every offset in 0..1 << 64 {
    marked.guards(offset) or @location(offset) is none and not @is_kept_whole(offset)
  }
}

pub fn Layout.coverage(self) -> Sieve {
  claim @is_guarded_by(result)

  var marked = Sieve.new(@size, @base.extent_count() + @rosters.size + @overlay.extent_count())
  for at, each in @rosters {
    invariant every done in @rosters[..at], byte in done.offset..done.end { marked.guards(byte) }

    marked.mark(each.offset, each.end)
  }

  @base.mark(edit marked)
  @overlay.mark(edit marked)
  marked
}

// A roster's slot counts as an extent, unless it's empty.
pub fn Layout.extent_count(self) -> Size {
  @base.extent_count() + @rosters.sum(each => each.filled) + @overlay.extent_count()
}

// Fills `out` if it's small and there's a short cut to its bytes, and says whether it did.
pub inline fn Layout.read_small(self, runs: [Run], offset: Size, edit out: [u8]) -> Bool {
  proved require @is_sound()
  claim if result {
    out.size <= sieve.max_read and every at, byte in out {
      @location(offset + at) is some(found) and byte == shown(runs, found, 0)
    }
  } else {
    out == old out
  }

  if not (1 <= out.size <= sieve.max_read) or @near_strays.may_touch(offset) { return false }
  if @lattice.read(runs, offset, edit out) { return true }

  index = if @rosters.size == 1 { 0 } else { @rosters.partition_point(each => each.end <= offset) }
  index < @rosters.size and @rosters[index].read(runs, offset, edit out)
}

// If this is true, it has every byte of the range.
pub fn Layout.is_solid(self, from: Int, to: Int) -> Bool {
  proved require @is_sound()
  claim if result {
    every offset in from..to { @location(offset) is not none }
  }

  roster.within(@rosters, from, to).any(each => each.is_solid(from, to)) or @base.is_solid(from, to)
}

// Copies the written bytes from `offset` on into `out`, and leaves the gaps as they are. The runs
// have to be in order of worker.
pub fn Layout.copy_written(self, runs: [Run], offset: Size, edit out: [u8]) {
  proved require @is_sound()
  claim every at, byte in out {
    @is_kept_whole(offset + at) or byte == shown(runs, @location(offset + at), (old out)[at])
  }

  end = offset + out.size
  rosters = roster.within(@rosters, offset, end)
  if not rosters.any(each => each.is_solid(offset, end)) {
    @base.copy_written(runs, offset, edit out)
  }

  spec under = out

  for index, each in rosters {
    invariant every at, byte in out {
      byte == shown(runs, roster.location_in(rosters[..index], offset + at), under[at])
    }

    each.copy_written(runs, offset, edit out)
  }

  @overlay.copy_written(@base, runs, offset, edit out)
}
