// Copies a layer's bytes out of the runs.

part of layer

import ./columns { Column, copy_columns }
import ./device { Run }

// How many periods of an outer region a large read copies together, if its inner regions are short.
const outer_tile = 16

// An inner region with fewer periods than this is short.
const few_periods = 8

// A read that touches this many periods is copied in columns.
const min_column_periods = 4

// Copies the written bytes from `offset` on into `out`, and leaves the gaps as they are. The runs
// have to be in order of worker.
pub inline fn Layer.copy_written(self, runs: [Run], offset: Int, edit out: [u8]) {
  if @regions.is_empty() { return }

  var laps = List<Lap>()
  @copy_regions(@regions, edit laps, runs, offset, edit out)
}

// Which period of an outer region a read is in. An extent's step for that region is `to_step` on
// from the extent's own index.
data Lap { number: Int, to_step: Int }

// `offset` is where `out` would start if each of the laps were its region's first.
fn Layer.copy_regions(
  self,
  regions: [Region],
  edit laps: List<Lap>,
  runs: [Run],
  offset: Int,
  edit out: [u8],
) {
  for region in regions[regions.partition_point(each => each.end <= offset)..] {
    if region.offset >= offset + out.size { break }

    edit reached = out[..min(out.size, region.end - offset)]
    if region.inner.is_empty() {
      @copy_region(region, laps, runs, offset, edit reached)
    } else {
      @copy_outer_region(region, edit laps, runs, offset, edit reached)
    }
  }
}

// Returns where an extent's bytes are, in a period of its own region and of each around that.
fn Layer.address(self, index: Size, number: Int, laps: [Lap]) -> Int {
  var address = @extents[index].address + number * @extents[index].address_step
  for lap in laps { address += lap.number * @outer_steps[index + lap.to_step] }
  address
}

fn Layer.copy_outer_region(
  self,
  region: Region,
  edit laps: List<Lap>,
  runs: [Run],
  offset: Int,
  edit out: [u8],
) {
  from = max(offset - region.offset, 0)
  to = offset + out.size - region.offset
  var number = from / region.period
  while number * region.period < to {
    start = offset - number * region.period
    whole = if number * region.period < from { 0 } else { to / region.period - number }
    is_tiled = whole > 0 and region.inner.all(each => each.is_short())
    count = if is_tiled { min(whole, outer_tile) } else { 1 }
    laps.push(Lap { number, to_step: region.first_step - region.first })
    if is_tiled {
      @copy_outer_tile(region, count, laps, runs, start, edit out)
    } else {
      @copy_regions(region.inner, edit laps, runs, start, edit out)
    }

    laps.pop()
    number += count
  }
}

// Copies a region that has no inner ones.
fn Layer.copy_region(self, region: Region, laps: [Lap], runs: [Run], offset: Int, edit out: [u8]) {
  period = region.period
  first = max(offset - region.offset, 0) / period
  last = (offset + out.size - region.offset).ceil_div(period)
  if last - first >= min_column_periods {
    return copy_columns(
      region.last - region.first,
      later => @column(region.first + later, first, laps, runs, offset - first * period),
      last - first,
      period,
      edit out,
    )
  }

  for number in first..last {
    @copy_period(region, number, laps, runs, offset - number * period, edit out)
  }
}

fn Region.is_short(self) -> Bool {
  @inner.is_empty() and (@end - @offset) / few_periods < @period
}

// `offset` is where the output would start if the period with this number were the first.
fn Layer.column(self, index: Size, number: Int, laps: [Lap], runs: [Run], offset: Int) -> Column {
  extent = @extents[index]
  Column {
    source: runs[extent.worker].bytes,
    address: @address(index, number, laps),
    step: extent.address_step,
    at: extent.offset - offset,
    length: extent.length,
  }
}

// Copies `count` periods whose inner regions are all short, one extent of every period and then the
// next. The last lap is the first of them.
fn Layer.copy_outer_tile(
  self,
  region: Region,
  count: Int,
  laps: [Lap],
  runs: [Run],
  offset: Int,
  edit out: [u8],
) {
  for inner in region.inner {
    for index in inner.first..inner.last {
      extent = @extents[index]
      source = runs[extent.worker].bytes[..]
      outer_step = @outer_steps[region.first_step + index - region.first]
      var start = extent.offset, address = @address(index, 0, laps)
      while start < inner.end {
        length = min(extent.length, inner.end - start)
        for later in 0..count {
          at = start - offset + later * region.period
          out[at..][..length].copy_from(source[address + later * outer_step..][..length])
        }

        start += inner.period
        address += extent.address_step
      }
    }
  }
}

// Copies what `out` holds of one period. `offset` is where `out` would start if this were the
// first.
fn Layer.copy_period(
  self,
  region: Region,
  number: Int,
  laps: [Lap],
  runs: [Run],
  offset: Int,
  edit out: [u8],
) {
  end = offset + out.size
  for index in @first_extent_from(region, offset)..region.last {
    extent = @extents[index]
    if extent.offset >= end { break }

    from = max(extent.offset, offset)
    length = min(extent.offset + extent.length, end) - from
    address = @address(index, number, laps) + (from - extent.offset)
    out[from - offset..][..length].copy_from(runs[extent.worker].bytes[address..][..length])
  }
}
