// Says where some of a file's bytes are in the runs. It stays compressed: a stretch that repeats is
// kept as one period.

import ./device { Run }
import ./repetition { Repetition, Stretch }
import ./stride { Rank, Stride }
import ./sweep { Span }

// How many periods a large read copies together, and how many extents ahead it prefetches.
const tile_periods = 16
const prefetch_distance = 4

// Bytes of the file that lie side by side in one worker's run. In each later period of its region,
// they're `address_step` further on.
data Extent { offset: Int, length: Int, worker: Size, address: Int, address_step: Int = 0 }

// Periods of the file, of which the last may be cut short. The extents from `first` up to `last`
// describe the first.
//
// If that period has repetitions of its own, the `inner` regions share out the extents. Each extent
// then has one more address step for this region, and those start at `first_step` in outer_steps.
data Region {
  offset: Int,
  end: Int,
  period: Int,
  first: Size,
  last: Size,
  inner: List<Region> = [],
  first_step: Size = 0,
}

// The regions are in order of offset, and don't overlap. `owners` has the stride that each extent
// came from, and is only kept while the file is being opened.
pub type Layer {
  regions: List<Region> = [],
  extents: List<Extent> = [],
  outer_steps: List<Int> = [],
  owners: List<Size> = [],
}

pub fn Layer.new() -> Layer { Layer {} }

// Returns the bytes that the wanted strides win. The strides have to be sorted by their starts.
pub fn Layer.of_winners(strides: [Stride], size: Size, is_wanted: fn(Stride) -> Bool) -> Layer {
  var layer = Layer {}, regions = List<Region>()
  repetition.resolve(strides, 0, size, is_wanted, stretch => {
    layer.add(edit regions, strides, stretch)
  })

  Layer { ..layer, regions }
}

pub fn Layer.forget_owners(edit self) { @owners = [] }

// Adds bytes that come after all the others, to a layer that has no repetitions.
pub fn Layer.push(edit self, worker: Size, span: Span) {
  @extents.push(Extent.of(worker, span))
  end = span.offset + span.length
  add_region(edit @regions, Region.plain(span.offset, end, @extents.size - 1, @extents.size))
}

fn Extent.of(worker: Size, span: Span) -> Extent {
  Extent { offset: span.offset, length: span.length, worker, address: span.address }
}

// Adds a stretch's extents to the layer, and its region to `regions`.
fn Layer.add(edit self, edit regions: List<Region>, strides: [Stride], stretch: Stretch) {
  region = match stretch {
    :once(spans) => @add_spans(strides, spans)
    :repeated(repeated) => @add_repetition(strides, repeated)
  }

  add_region(edit regions, region)
}

fn add_region(edit regions: List<Region>, take region: Region) {
  if edit regions.last() is some(previous) and previous.is_plain() and region.is_plain() {
    previous = Region.plain(previous.offset, region.end, previous.first, region.last)
  } else {
    regions.push(region)
  }
}

fn Layer.add_spans(edit self, strides: [Stride], spans: [Span]) -> Region {
  first = @extents.size
  for span in spans {
    @extents.push(Extent.of(strides[span.stride].worker, span))
    @owners.push(span.stride)
  }

  last = spans[spans.size - 1]
  Region.plain(spans[0].offset, last.offset + last.length, first, @extents.size)
}

fn Layer.add_repetition(edit self, strides: [Stride], repeated: Repetition) -> Region {
  (offset, end, period) = (repeated.offset, repeated.end, repeated.period)
  first = @extents.size
  var inner = List<Region>()
  for stretch in repeated.first { @add(edit inner, strides, stretch) }

  // A span that has no later period needs no step.
  steps = repeated.spans().map(span => {
    next = span.offset + period
    if next < end { strides[span.stride].address_of(next) - span.address } else { 0 }
  })

  region = Region { offset, end, period, first, last: @extents.size }
  if inner.any(each => not each.is_plain()) {
    first_step = @outer_steps.size
    @outer_steps.extend(steps)
    return Region { ..region, inner, first_step }
  }

  // If the periods lie side by side in one run too, a read can copy them all at once.
  if steps == [period] and @extents[first].length == period {
    @extents[first].length = end - offset
    return Region.plain(offset, end, first, region.last)
  }

  for at, step in steps { @extents[first + at].address_step = step }
  region
}

// A region that has just one period, and no inner regions.
fn Region.plain(offset: Int, end: Int, first: Size, last: Size) -> Region {
  Region { offset, end, period: end - offset, first, last }
}

fn Region.is_plain(self) -> Bool { @period == @end - @offset and @inner.is_empty() }

pub fn Layer.extent_count(self) -> Size { @extents.size }

// Visits the part of each piece that shows in a range, in order, with the piece's rank. The strides
// have to be those that the layer was made of.
pub fn Layer.each_piece(self, strides: [Stride], from: Int, to: Int, visit: fn(Int, Int, Rank)) {
  var at = from
  while at < to {
    (length, extent) = @find(@regions, at, to)
    var end = at + length
    if extent is some(index) {
      stride = strides[@owners[index]]
      piece = stride.piece(stride.index_from(at))
      end = min(end, piece.offset + piece.length)
      visit(at, end, Rank.of(stride.worker, piece))
    }

    at = end
  }
}

// Returns how far the extent or the gap at an offset goes on, up to `limit`, and which it is.
fn Layer.find(self, regions: [Region], offset: Int, limit: Int) -> (Int, Size?) {
  region = regions.get(regions.partition_point(each => each.end <= offset))
    else return (limit - offset, none)
  if region.offset > offset { return (min(limit, region.offset) - offset, none) }

  shift = (offset - region.offset) / region.period * region.period
  from = offset - shift
  to = min(min(limit, region.end) - shift, region.offset + region.period)
  if not region.inner.is_empty() { return @find(region.inner, from, to) }

  index = @first_extent_from(region, from)
  if index == region.last { return (to - from, none) }

  extent = @extents[index]
  if extent.offset > from { return (min(to, extent.offset) - from, none) }
  (min(to, extent.offset + extent.length) - from, index)
}

// Returns the first of a region's extents that ends after an offset in its first period.
fn Layer.first_extent_from(self, region: Region, offset: Int) -> Size {
  extents = @extents[region.first..region.last]
  region.first + extents.partition_point(each => each.offset + each.length <= offset)
}

// Copies the written bytes from `offset` on into `out`, and leaves the gaps as they are. The runs
// have to be in order of worker.
pub fn Layer.copy_written(self, runs: [Run], offset: Int, edit out: [u8]) {
  var laps = List<Lap>()
  @copy_regions(@regions, edit laps, runs, offset, edit out)
}

// Which period of an outer region a read is in. An extent's step for that region is `to_step` on
// from the extent's own index.
data Lap { number: Int, to_step: Int }

// `offset` is where `out` would start if each of the laps were its region's first.
fn Layer.copy_regions(
  self,
  regions: [Region],
  edit laps: List<Lap>,
  runs: [Run],
  offset: Int,
  edit out: [u8],
) {
  for region in regions[regions.partition_point(each => each.end <= offset)..] {
    if region.offset >= offset + out.size { break }

    @copy_region(region, edit laps, runs, offset, edit out[..min(out.size, region.end - offset)])
  }
}

// Returns where an extent's bytes are, in a period of its own region and of each around that.
fn Layer.address(self, index: Size, number: Int, laps: [Lap]) -> Int {
  var address = @extents[index].address + number * @extents[index].address_step
  for lap in laps { address += lap.number * @outer_steps[index + lap.to_step] }
  address
}

fn Layer.copy_region(
  self,
  region: Region,
  edit laps: List<Lap>,
  runs: [Run],
  offset: Int,
  edit out: [u8],
) {
  from = max(offset - region.offset, 0)
  to = offset + out.size - region.offset
  var number = from / region.period
  while number * region.period < to {
    start = offset - number * region.period
    whole = if number * region.period < from { 0 } else { to / region.period - number }
    is_tiled = whole > 0 and region.inner.all(each => each.is_short())
    tile = Tile { number, count: if is_tiled { min(whole, tile_periods) } else { 1 } }
    if region.inner.is_empty() {
      if is_tiled {
        @copy_tile(region, tile, laps, runs, start, edit out)
      } else {
        @copy_period(region, number, laps, runs, start, edit out)
      }
    } else {
      laps.push(Lap { number, to_step: region.first_step - region.first })
      if is_tiled {
        @copy_outer_tile(region, tile.count, laps, runs, start, edit out)
      } else {
        @copy_regions(region.inner, edit laps, runs, start, edit out)
      }

      laps.pop()
    }

    number += tile.count
  }
}

// Whether an inner region has too few periods to fill a tile by itself.
fn Region.is_short(self) -> Bool {
  @inner.is_empty() and (@end - @offset) / tile_periods < @period
}

// `count` whole periods, from the one with this number on.
data Tile { number: Int, count: Int }

// Copies one extent of every period, and then the next. Going through the file in order would visit
// hundreds of runs for a few bytes each, and miss the cache on every one.
fn Layer.copy_tile(
  self,
  region: Region,
  tile: Tile,
  laps: [Lap],
  runs: [Run],
  offset: Int,
  edit out: [u8],
) {
  for index in region.first..region.last {
    ahead_index = min(index + prefetch_distance, region.last - 1)
    ahead = @extents[ahead_index]
    ahead_address = @address(ahead_index, tile.number, laps)
    extent = @extents[index]
    source = runs[extent.worker].bytes[..]
    first_address = @address(index, tile.number, laps)
    for later in 0..tile.count {
      runs[ahead.worker].bytes.prefetch(ahead_address + later * ahead.address_step)
      address = first_address + later * extent.address_step
      at = extent.offset - offset + later * region.period
      out[at..][..extent.length].copy_from(source[address..][..extent.length])
    }
  }
}

// The same for `count` periods whose inner regions are all short. The last lap is the first of
// them.
fn Layer.copy_outer_tile(
  self,
  region: Region,
  count: Int,
  laps: [Lap],
  runs: [Run],
  offset: Int,
  edit out: [u8],
) {
  for inner in region.inner {
    for index in inner.first..inner.last {
      extent = @extents[index]
      source = runs[extent.worker].bytes[..]
      outer_step = @outer_steps[region.first_step + index - region.first]
      var start = extent.offset, address = @address(index, 0, laps)
      while start < inner.end {
        length = min(extent.length, inner.end - start)
        for later in 0..count {
          at = start - offset + later * region.period
          out[at..][..length].copy_from(source[address + later * outer_step..][..length])
        }

        start += inner.period
        address += extent.address_step
      }
    }
  }
}

// Copies what `out` holds of one period. `offset` is where `out` would start if this were the
// first.
fn Layer.copy_period(
  self,
  region: Region,
  number: Int,
  laps: [Lap],
  runs: [Run],
  offset: Int,
  edit out: [u8],
) {
  end = offset + out.size
  for index in @first_extent_from(region, offset)..region.last {
    extent = @extents[index]
    if extent.offset >= end { break }

    from = max(extent.offset, offset)
    length = min(extent.offset + extent.length, end) - from
    address = @address(index, number, laps) + (from - extent.offset)
    out[from - offset..][..length].copy_from(runs[extent.worker].bytes[address..][..length])
  }
}
