// The merged index of an open file, in up to three strata. From the bottom, those are a fill, the
// tracks of corrections that run side by side over it, and all the later writes. Each is merged by
// itself, since together they'd have no short period, and would take an extent for almost every
// piece.

import ../storage/device { Run }
import ./layout { Layout }
import ./location { Location, shown }
import ./sieve { Sieve }
import ./tracks { Tracks }

// How much of a large read each core takes at a time.
const share_size = 512 << 10

// Zeroing this few bytes is quicker than finding out whether they need it.
const few_bytes = 4096

// Every piece of `upper` beats every piece of `middle`, and those beat every piece of `lower`. Only
// a file that has a fill has the last two. Small reads that `covered` lets through can go straight
// to them.
pub type Strata {
  pub readonly size: Size,
  upper: Layout,
  middle: Tracks = Tracks.empty(),
  lower: Layout?,
  covered: Sieve,
}
  claim @upper.is_sound()
  claim if @lower is some(lower) { lower.is_sound() and @upper.is_guarded_by(@covered) }

// Where a byte of the file is, unless nobody wrote it or a stray that's kept whole has it.
spec fn Strata.location(self, offset: Int) -> Location? {
  lower = @lower else return @upper.location(offset)
  @upper.location(offset) else @middle.location(offset) else lower.location(offset)
}

spec fn Strata.is_kept_whole(self, offset: Int) -> Bool {
  @upper.is_kept_whole(offset) or @lower is some(lower) and lower.is_kept_whole(offset)
}

// Whether these are its bytes from an offset on, with zeros where it has none.
pub spec fn Strata.gives(self, runs: [Run], offset: Int, bytes: [u8]) -> Bool {
  every at, byte in bytes {
    @is_kept_whole(offset + at) or byte == shown(runs, @location(offset + at), 0)
  }
}

pub fn Strata.with_no_fill(take whole: Layout) -> Strata {
  proved require whole.is_sound()

  Strata { size: whole.size, upper: whole, lower: none, covered: Sieve.new(0, 0) }
}

pub fn Strata.with_fill(take lower: Layout, take middle: Tracks, take upper: Layout) -> Strata {
  proved require lower.is_sound() and upper.is_sound()

  size = max(max(upper.size, middle.size), lower.size)
  Strata { size, covered: upper.coverage(), upper, middle, lower }
}

pub fn Strata.extent_count(self) -> Size {
  @upper.extent_count() + @middle.extent_count() + (@lower?.extent_count() else 0)
}

// Fills `out` if it's small and there's a short cut to its bytes, and says whether it did.
pub inline fn Strata.read_small(self, runs: [Run], offset: Size, edit out: [u8]) -> Bool {
  claim if result { @gives(runs, offset, out) } else { out == old out }

  if @lower is some(lower) and not @covered.may_touch(offset) {
    if not lower.read_small(runs, offset, edit out) { return false }

    @middle.copy_written(runs, offset, edit out)
    return true
  }

  @upper.read_small(runs, offset, edit out)
}

// Fills `out` from an offset. The runs have to be in order of worker.
pub fn Strata.read(self, runs: [Run], offset: Size, edit out: [u8]) {
  claim @gives(runs, offset, out)

  if out.is_empty() { return }
  if out.size < 2 * share_size { return @read_share(runs, offset, edit out) }

  out.parallel_chunks(share_size, (at, edit share) => {
    @read_share(runs, offset + at, edit share)
  })
}

fn Strata.read_share(self, runs: [Run], offset: Size, edit out: [u8]) {
  claim @gives(runs, offset, out)

  if @lower is some(lower) and not @upper.is_solid(offset, offset + out.size) {
    read_bottom(lower, runs, offset, edit out)
    @middle.copy_written(runs, offset, edit out)
    @upper.copy_written(runs, offset, edit out)
  } else {
    read_bottom(@upper, runs, offset, edit out)
  }
}

// Fills `out` with one stratum's bytes, and zeros in its gaps.
fn read_bottom(stratum: Layout, runs: [Run], offset: Size, edit out: [u8]) {
  proved require stratum.is_sound()
  claim every at, byte in out {
    stratum.is_kept_whole(offset + at) or byte == shown(runs, stratum.location(offset + at), 0)
  }

  if out.size <= few_bytes or not stratum.is_solid(offset, offset + out.size) { out.fill(0) }
  stratum.copy_written(runs, offset, edit out)
}
