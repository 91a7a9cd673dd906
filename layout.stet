// The merged index of an open file. It has no overlaps, so it gives each byte at most one source,
// and it stays compressed: a stretch that repeats is kept as one period and a count.

import ./device { Run }
import ./repetition { Repetition }
import ./stride { Stride }
import ./sweep { Span, Sweep }

// The fewest pieces that pay for a search for a repetition.
const min_worthwhile = 64

// How many periods a large read copies together, and how many extents ahead it prefetches.
const tile_periods = 16
const prefetch_distance = 4

// Bytes of the file that lie side by side in one worker's run. In each later period of its region,
// they're `address_step` further on.
data Extent { offset: Int, length: Int, worker: Size, address: Int, address_step: Int }

// Periods of the file, of which the last may be cut short. The extents from `first` up to `last`
// describe the first.
data Region { offset: Int, end: Int, period: Int, first: Size, last: Size }

// The regions follow each other from 0 to the size, and the extents are in order of offset.
pub type Layout { pub readonly size: Size, regions: List<Region> = [], extents: List<Extent> = [] }

pub fn Layout.merge(take strides: List<Stride>) -> Layout {
  strides.sort_by_int(stride => stride.start())

  var size = 0
  for stride in strides { size = max(size, stride.end()) }

  var layout = Layout { size }, sweep = Sweep.new(strides, 0), batch = 0
  while sweep.position < size {
    // Looking for a repetition visits every active stride. Where that doesn't pay, more and more
    // pieces are resolved between searches, so an irregular file costs little more than they do.
    worthwhile = 2 * sweep.active.size + min_worthwhile
    if repetition.find(sweep, size) is some(found) {
      layout.add_region(strides, found)
      sweep.move_to(found.end)
      if found.spans.size * ((found.end - found.offset) / found.period) >= worthwhile {
        batch = 0
        continue
      }
    }

    batch = min(2 * batch + 1, worthwhile)
    (spans, end) = sweep.winners(size, batch)
    if end > sweep.position {
      layout.add_region(strides, Repetition {
        offset: sweep.position,
        end,
        period: end - sweep.position,
        spans,
      })

      sweep.move_to(end)
    }
  }

  layout
}

fn Layout.add_region(edit self, strides: [Stride], repeated: Repetition) {
  (offset, end, period) = (repeated.offset, repeated.end, repeated.period)
  first = @extents.size
  for span in repeated.spans {
    stride = strides[span.stride]
    @extents.push(Extent {
      offset: span.offset,
      length: span.length,
      worker: stride.worker,
      address: span.address,
      address_step: if span.offset + period < end {
        stride.address_of(span.offset + period) - span.address
      } else {
        0
      },
    })
  }

  var region = Region { offset, end, period, first, last: @extents.size }

  // If the periods lie side by side in one run too, a read can copy them all at once.
  if @extents[first..] is [only] and only.length == period and only.address_step == period {
    @extents[first].length = end - offset
    region.period = end - offset
  }

  if edit @regions.last() is some(previous) and previous.is_plain() and region.is_plain() {
    previous = Region { ..previous, end, period: end - previous.offset, last: region.last }
  } else {
    @regions.push(region)
  }
}

fn Region.is_plain(self) -> Bool { @period == @end - @offset }

pub fn Layout.extent_count(self) -> Size { @extents.size }

// Copies the written bytes from `offset` on into `out`, and leaves the gaps as they are. The runs
// have to be in order of worker.
pub fn Layout.copy_written(self, runs: [Run], offset: Int, edit out: [u8]) {
  end = offset + out.size
  for region in @regions[@regions.partition_point(each => each.end <= offset)..] {
    if region.offset >= end { break }

    extents = @extents[region.first..region.last]
    copy_region(region, extents, runs, offset, edit out[..min(end, region.end) - offset])
  }
}

fn copy_region(region: Region, extents: [Extent], runs: [Run], offset: Int, edit out: [u8]) {
  from = max(offset - region.offset, 0)
  to = offset + out.size - region.offset
  var number = from / region.period
  while number * region.period < to {
    start = offset - number * region.period
    whole = if number * region.period < from { 0 } else { to / region.period - number }
    count = max(min(whole, tile_periods), 1)
    if whole > 0 {
      copy_tile(extents, Tile { number, count, period: region.period }, runs, start, edit out)
    } else {
      copy_period(extents, number, runs, start, edit out)
    }

    number += count
  }
}

// `count` whole periods, from the one with this number on.
data Tile { number: Int, count: Int, period: Int }

// Copies one extent of every period, and then the next. Going through the file in order would visit
// hundreds of runs for a few bytes each, and miss the cache on every one.
fn copy_tile(extents: [Extent], tile: Tile, runs: [Run], offset: Int, edit out: [u8]) {
  for index, extent in extents {
    ahead = extents[min(index + prefetch_distance, extents.size - 1)]
    source = runs[extent.worker].bytes[..]
    for later in 0..tile.count {
      number = tile.number + later
      runs[ahead.worker].bytes.prefetch(ahead.address + number * ahead.address_step)
      address = extent.address + number * extent.address_step
      at = extent.offset - offset + later * tile.period
      out[at..][..extent.length].copy_from(source[address..][..extent.length])
    }
  }
}

// Copies what `out` holds of one period. `offset` is where `out` would start if this were the
// first.
fn copy_period(extents: [Extent], number: Int, runs: [Run], offset: Int, edit out: [u8]) {
  end = offset + out.size
  for extent in extents[extents.partition_point(each => each.offset + each.length <= offset)..] {
    if extent.offset >= end { break }

    from = max(extent.offset, offset)
    length = min(extent.offset + extent.length, end) - from
    address = extent.address + number * extent.address_step + (from - extent.offset)
    out[from - offset..][..length].copy_from(runs[extent.worker].bytes[address..][..length])
  }
}
