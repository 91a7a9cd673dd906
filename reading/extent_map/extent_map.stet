// Says where some of a file's bytes are in the runs. It stays compressed: a stretch that repeats is
// kept as one period.

part building, confinement, copying, regularity, soundness, proofs/copying, proofs/regularity

import ../../entries/entry
import ../../merging/stride { Rank, Stride }
import ../location { Location, shown }
import ../sieve { Sieve }

// A region with more periods than this is marked whole in a sieve.
const max_marked_periods = 32

// Bytes of the file that lie side by side in one worker's run. In each later period of its region,
// they're `address_step` further on.
data Extent { offset: Int, length: Int, worker: Size, address: Int, address_step: Int = 0 }

// Periods of the file, of which the last may be cut short. The extents from `first` up to `last`
// describe the first.
//
// If that period has repetitions of its own, the `inner` regions share out the extents. Each extent
// then has one more address step for this region, and those start at `first_step` in outer_steps.
data Region {
  offset: Int,
  end: Int,
  period: Int,
  first: Size,
  last: Size,
  has_gaps: Bool,
  inner: List<Region> = [],
  first_step: Size = 0,
}

// The regions are in order of offset, and don't overlap. `owners` has the stride that each extent
// came from, and is only kept while the file is being opened.
pub type ExtentMap {
  regions: List<Region> = [],
  extents: List<Extent> = [],
  outer_steps: List<Int> = [],
  owners: List<Size> = [],
}
  claim Contents { extents: @extents, outer_steps: @outer_steps }.are_sound(
    @regions,
    0,
    entry.max_size,
  )

pub fn ExtentMap.new() -> ExtentMap { ExtentMap {} }

// A region that has just one period, and no inner regions.
fn Region.plain(offset: Int, end: Int, first: Size, last: Size, has_gaps: Bool) -> Region {
  Region { offset, end, period: end - offset, first, last, has_gaps }
}

fn Region.is_plain(self) -> Bool { @period == @end - @offset and @inner.is_empty() }

// Whether the regions that touch a range leave no gaps, in it or in themselves.
fn ExtentMap.are_solid(self, regions: [Region], from: Int, to: Int) -> Bool {
  spec is_sound = @contents().are_all_sound(regions)

  claim if result and is_sound {
    every offset in from..to { @contents().place(regions, offset) is not none }
  }

  var at = from
  for index in regions.partition_point(each => each.end <= from)..regions.size {
    invariant if is_sound {
      every offset in from..at { @contents().place(regions, offset) is not none }
    }

    region = regions[index]
    if at >= to or region.offset > at or region.has_gaps { break }

    at = region.end
  }

  at >= to
}

// If this is true, the map has every byte of the range.
pub fn ExtentMap.is_solid(self, from: Int, to: Int) -> Bool {
  claim if result {
    every offset in from..to { @location(offset) is not none }
  }

  @are_solid(@regions, from, to)
}

pub fn ExtentMap.extent_count(self) -> Size { @extents.size }

// Marks the range of each extent, or of its whole region if that repeats often.
pub fn ExtentMap.mark(self, edit marked: Sieve) {
  claim marked.includes(old marked)
  claim every offset in 0..1 << 64 { @location(offset) is none or marked.guards(offset) }

  for at, region in @regions {
    invariant every done in 0..at { @is_marked(@regions[done], marked) }

    @mark_region(region, edit marked)
  }
}

fn ExtentMap.mark_region(self, region: Region, edit marked: Sieve) {
  require region.period > 0
  claim marked.includes(old marked) and @is_marked(region, marked)

  periods = (region.end - region.offset).ceil_div(region.period)
  if periods > max_marked_periods or not region.inner.is_empty() {
    return marked.mark(region.offset, region.end)
  }

  for number in 0..periods {
    invariant every offset in region.offset..region.end {
      region.number_at(offset) >= number
        or @contents().place_in(region, offset) is none
        or marked.guards(offset)
    }

    @mark_period(region, number * region.period, edit marked)
  }
}

// Marks a region's extents, in the period that's `shift` on from its first.
fn ExtentMap.mark_period(self, region: Region, shift: Int, edit marked: Sieve) {
  claim marked.includes(old marked)
  claim every index in region.first..region.last, offset in region.offset..region.end {
    not @contents().has(index, offset - shift) or marked.guards(offset)
  }

  for index in region.first..region.last {
    start = @extents[index].offset + shift
    if start < region.end {
      marked.mark(start, min(start + @extents[index].length, region.end))
    }
  }
}

spec fn ExtentMap.is_marked(self, region: Region, marked: Sieve) -> Bool {
  every offset in region.offset..region.end {
    @contents().place_in(region, offset) is none or marked.guards(offset)
  }
}

// Visits the part of each piece that shows in a range, in order, with the piece's rank. The strides
// have to be those that the map was made of.
pub fn ExtentMap.each_piece(
  self,
  strides: [Stride],
  from: Int,
  to: Int,
  visit: fn(Int, Int, Rank),
) {
  var at = from
  while at < to {
    (length, extent) = @find(@regions, at, to)
    var end = at + length
    if extent is some(index) {
      stride = strides[@owners[index]]
      piece = stride.piece(stride.index_from(at))
      end = min(end, piece.offset + piece.length)
      visit(at, end, Rank.of(stride.worker, piece))
    }

    at = end
  }
}

// Returns where the innermost period around a byte starts, if the map has that byte and repeats
// there.
pub fn ExtentMap.period_start(self, offset: Int) -> Int? {
  if @find(@regions, offset, offset + 1).1 is none { none } else { start_in(@regions, offset) }
}

fn start_in(regions: [Region], offset: Int) -> Int? {
  region = try regions.get(regions.partition_point(each => each.end <= offset))
  if region.is_plain() { return none }

  shift = (offset - region.offset) / region.period * region.period
  (start_in(region.inner, offset - shift) else region.offset) + shift
}

// Returns how far the extent or the gap at an offset goes on, up to `limit`, and which it is.
fn ExtentMap.find(self, regions: [Region], offset: Int, limit: Int) -> (Int, Size?) {
  region = regions.get(regions.partition_point(each => each.end <= offset))
    else return (limit - offset, none)
  if region.offset > offset { return (min(limit, region.offset) - offset, none) }

  shift = (offset - region.offset) / region.period * region.period
  from = offset - shift
  to = min(min(limit, region.end) - shift, region.offset + region.period)
  if not region.inner.is_empty() { return @find(region.inner, from, to) }

  index = @first_extent_from(region, from)
  if index == region.last { return (to - from, none) }

  extent = @extents[index]
  if extent.offset > from { return (min(to, extent.offset) - from, none) }
  (min(to, extent.offset + extent.length) - from, index)
}

// Returns the first of a region's extents that ends after an offset in its first period.
fn ExtentMap.first_extent_from(self, region: Region, offset: Int) -> Size {
  claim region.first <= result <= region.last
  claim if @contents().is_sound(region) and region.inner.is_empty() {
    every index in region.first..result {
      @extents[index].offset + @extents[index].length <= offset
    }
  }

  extents = @extents[region.first..region.last]
  region.first + extents.partition_point(each => each.offset + each.length <= offset)
}
