// The merged index of an open file. It has no overlaps, so it gives each byte at most one source,
// and it stays compressed: a stretch that repeats is kept as one period and a count.

import ./device { Run }
import ./repetition { Repetition }
import ./stride { Stride }
import ./sweep { Span, Sweep }

// The fewest pieces that are resolved between two searches for a repetition.
const min_batch = 64

// How many periods a large read copies together, and how many extents ahead it prefetches.
const tile_periods = 16
const prefetch_distance = 4

// Bytes of the file that lie side by side in one worker's run. In each later period of its region,
// they're `address_step` further on.
data Extent { offset: Int, length: Int, worker: Size, address: Int, address_step: Int }

// `count` periods of the file. The extents from `first` up to `last` describe the first period.
data Region { offset: Int, period: Int, count: Int, first: Size, last: Size }

// The regions follow each other from 0 to the size, and the extents are in order of offset.
pub type Layout { pub readonly size: Size, regions: List<Region> = [], extents: List<Extent> = [] }

pub fn Layout.merge(take strides: List<Stride>) -> Layout {
  strides.sort_by_int(stride => stride.start())

  var size = 0
  for stride in strides { size = max(size, stride.end()) }

  var layout = Layout { size }, sweep = Sweep.new(strides)
  while sweep.position < size {
    if repetition.find(sweep, size) is some(found) {
      sweep.move_to(layout.add_region(strides, sweep.position, found))
    }

    // Looking for a repetition visits every active stride. A batch of pieces in proportion pays for
    // that, so a file with no repetitions costs little more than its pieces do.
    (spans, end) = sweep.some_winners(sweep.position, size, 2 * sweep.active.size + min_batch)
    once = Repetition { period: end - sweep.position, count: 1, spans }
    if once.period > 0 {
      sweep.move_to(layout.add_region(strides, sweep.position, once))
    }
  }

  layout
}

// Returns where the region ends.
fn Layout.add_region(edit self, strides: [Stride], offset: Int, repeated: Repetition) -> Int {
  (period, count) = (repeated.period, repeated.count)
  first = @extents.size
  for span in repeated.spans {
    stride = strides[span.stride]
    @extents.push(Extent {
      offset: span.offset,
      length: span.length,
      worker: stride.worker,
      address: span.address,
      address_step: if count > 1 {
        stride.address_of(span.offset + period) - span.address
      } else {
        0
      },
    })
  }

  var region = Region { offset, period, count, first, last: @extents.size }

  // If the periods lie side by side in one run too, a read can copy them all at once.
  if @extents[first..] is [only] and only.length == period and only.address_step == period {
    @extents[first].length *= count
    region = Region { ..region, period: period * count, count: 1 }
  }

  if edit @regions.last() is some(previous) and previous.count == 1 and region.count == 1 {
    previous.period += region.period
    previous.last = region.last
  } else {
    @regions.push(region)
  }

  region.end()
}

fn Region.end(self) -> Int { @offset + @period * @count }

pub fn Layout.extent_count(self) -> Size { @extents.size }

// Copies the written bytes from `offset` on into `out`, and leaves the gaps as they are. The runs
// have to be in order of worker.
pub fn Layout.copy_written(self, runs: [Run], offset: Int, edit out: [u8]) {
  end = offset + out.size
  for region in @regions[@regions.partition_point(each => each.end() <= offset)..] {
    if region.offset >= end { break }

    copy_region(region, @extents[region.first..region.last], runs, offset, edit out)
  }
}

fn copy_region(region: Region, extents: [Extent], runs: [Run], offset: Int, edit out: [u8]) {
  from = max(offset - region.offset, 0)
  to = min(offset + out.size, region.end()) - region.offset
  var number = from / region.period
  while number * region.period < to {
    start = offset - number * region.period
    whole = if number * region.period < from { 0 } else { to / region.period - number }
    count = max(min(whole, tile_periods), 1)
    if whole > 0 {
      copy_tile(extents, Tile { number, count, period: region.period }, runs, start, edit out)
    } else {
      copy_period(extents, number, runs, start, edit out)
    }

    number += count
  }
}

// `count` whole periods, from the one with this number on.
data Tile { number: Int, count: Int, period: Int }

// Copies one extent of every period, and then the next. Going through the file in order would visit
// hundreds of runs for a few bytes each, and miss the cache on every one.
fn copy_tile(extents: [Extent], tile: Tile, runs: [Run], offset: Int, edit out: [u8]) {
  for index, extent in extents {
    ahead = extents[min(index + prefetch_distance, extents.size - 1)]
    source = runs[extent.worker].bytes[..]
    for later in 0..tile.count {
      number = tile.number + later
      runs[ahead.worker].bytes.prefetch(ahead.address + number * ahead.address_step)
      address = extent.address + number * extent.address_step
      at = extent.offset - offset + later * tile.period
      out[at..][..extent.length].copy_from(source[address..][..extent.length])
    }
  }
}

// Copies what `out` holds of one period. `offset` is where `out` would start if this were the
// first.
fn copy_period(extents: [Extent], number: Int, runs: [Run], offset: Int, edit out: [u8]) {
  end = offset + out.size
  for extent in extents[extents.partition_point(each => each.offset + each.length <= offset)..] {
    if extent.offset >= end { break }

    from = max(extent.offset, offset)
    length = min(extent.offset + extent.length, end) - from
    address = extent.address + number * extent.address_step + (from - extent.offset)
    out[from - offset..][..length].copy_from(runs[extent.worker].bytes[address..][..length])
  }
}
