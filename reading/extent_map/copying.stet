// Copies an extent map's bytes out of the runs.

part of extent_map

import ../../storage/device { Run }
import ../columns { Column, Goal, band_size, copy_band }

// How many periods of an outer region a large read copies together, if its inner regions are short.
const outer_tile = 16

// An inner region with fewer periods than this is short.
const few_periods = 8

// A read that touches this many periods is copied in columns.
const min_column_periods = 4

// Copies the written bytes from `offset` on into `out`, and leaves the gaps as they are. The runs
// have to be in order of worker.
pub inline fn ExtentMap.copy_written(self, runs: [Run], offset: Int, edit out: [u8]) {
  claim every at in 0..out.size {
    out[at] == shown(runs, @location(offset + at), (old out)[at])
  }

  if @regions.is_empty() { return }

  var laps = List<Lap>()
  @copy_regions(@regions, edit laps, runs, offset, edit out)
}

// Which period of an outer region a read is in. An extent's step for that region is `to_step` on
// from the extent's own index.
data Lap { number: Int, to_step: Int }

// `offset` is where `out` would start if each of the laps were its region's first.
fn ExtentMap.copy_regions(
  self,
  regions: [Region],
  edit laps: List<Lap>,
  runs: [Run],
  offset: Int,
  edit out: [u8],
) {
  spec job = Job { contents: @contents(), laps: old laps, runs, offset, under: old out }

  proved require @contents().are_all_sound(regions)
  claim laps == old laps and job.has_copied_regions(regions, offset + out.size, out)

  first = regions.partition_point(each => each.end <= offset)
  for index in first..regions.size {
    invariant laps == old laps
    invariant job.has_copied_regions(
      regions,
      regions.get(index)?.offset else (offset + out.size),
      out,
    )

    region = regions[index]
    if region.offset >= offset + out.size { break }

    edit reached = out[..min(out.size, region.end - offset)]
    if region.inner.is_empty() {
      @copy_region(region, laps, runs, offset, edit reached)
    } else {
      @copy_outer_region(region, edit laps, runs, offset, edit reached)
    }
  }
}

// Returns where an extent's bytes are, in a period of its own region and of each around that.
fn ExtentMap.address(self, index: Size, number: Int, laps: [Lap]) -> Int {
  claim index < @extents.size
    and result
      == @extents[index].address
        + number * @extents[index].address_step
        + @contents().shift(index, laps)

  var address = @extents[index].address + number * @extents[index].address_step
  for lap in laps { address += lap.number * @outer_steps[index + lap.to_step] }

  address
}

fn ExtentMap.copy_outer_region(
  self,
  region: Region,
  edit laps: List<Lap>,
  runs: [Run],
  offset: Int,
  edit out: [u8],
) {
  spec job = Job { contents: @contents(), laps: old laps, runs, offset, under: old out }

  proved require @contents().is_sound(region) and not region.inner.is_empty()
  claim laps == old laps and job.has_copied(region, offset + out.size, out)

  from = max(offset - region.offset, 0)
  to = offset + out.size - region.offset
  var number = from / region.period
  while number * region.period < to {
    invariant laps == old laps and number >= 0
    invariant job.has_copied(region, region.offset + number * region.period, out)

    start = offset - number * region.period
    whole = if number * region.period < from { 0 } else { to / region.period - number }
    is_tiled = whole > 0 and region.inner.all(each => each.is_short())
    count = if is_tiled { min(whole, outer_tile) } else { 1 }
    laps.push(Lap { number, to_step: region.first_step - region.first })
    proof lap_is_later_period(@contents(), region, laps, number)
    proof first_period_is_inner(@contents(), region)
    if is_tiled {
      @copy_outer_tile(region, count, laps, runs, start, edit out)
    } else {
      @copy_regions(region.inner, edit laps, runs, start, edit out)
    }

    laps.pop()
    number += count
  }
}

// Copies a region that has no inner ones.
fn ExtentMap.copy_region(
  self,
  region: Region,
  laps: [Lap],
  runs: [Run],
  offset: Int,
  edit out: [u8],
) {
  spec job = Job { contents: @contents(), laps, runs, offset, under: old out }

  proved require @contents().is_sound(region) and region.inner.is_empty()
  claim job.has_copied(region, offset + out.size, out)

  period = region.period
  first = max(offset - region.offset, 0) / period
  last = (offset + out.size - region.offset).ceil_div(period)
  if last - first >= min_column_periods {
    return @copy_columns(region, first, last - first, laps, runs, offset, edit out)
  }

  for number in first..last {
    invariant job.has_copied(region, region.offset + number * period, out)

    @copy_period(region, number, laps, runs, offset - number * period, edit out)
    proof period_has_places(@contents(), region, number)
  }
}

// The same, for a read that's within some periods from `first` on.
inline fn ExtentMap.copy_columns(
  self,
  region: Region,
  first: Size,
  periods: Size,
  laps: [Lap],
  runs: [Run],
  offset: Int,
  edit out: [u8],
) {
  spec job = Job { contents: @contents(), laps, runs, offset, under: old out }

  proved require @contents().is_sound(region) and region.inner.is_empty()
  proved require first * region.period <= max(offset - region.offset, 0)
  proved require offset + out.size - region.offset <= (first + periods) * region.period
  claim job.has_copied(region, offset + out.size, out)

  spec goal = job.goal(region, periods)
  var band = List<Column>(), next = List<Column>(), start = region.first
  spec var done: List<Column> = []
  while start < region.last or not band.is_empty() {
    decreases 2 * (region.last - start) + band.size
    invariant region.first + done.size + band.size == start <= region.last
    invariant every at, each in done + band {
      job.is_column(each, region, region.first + at, first)
    }

    next.clear()
    for index in start..min(start + band_size, region.last) {
      invariant next.size == index - start

      column = @column(index, first, laps, runs, offset - first * region.period)
      proof goal_has_column(job, column, region, index, first, periods)
      column.prefetch_ends(periods)
      next.push(column)
    }

    if not band.is_empty() {
      is_first = start - band.size == region.first
      copy_band(band, next, is_first, periods, region.period, edit out, proof_only(goal))
    }

    spec done += band
    start += next.size
    swap(edit band, edit next)
  }

  proof columns_meet_goal(job, done, region, first, periods, out)
}

fn Region.is_short(self) -> Bool {
  @inner.is_empty() and (@end - @offset) / few_periods < @period
}

// `offset` is where the output would start if the period with this number were the first.
fn ExtentMap.column(
  self,
  index: Size,
  number: Int,
  laps: [Lap],
  runs: [Run],
  offset: Int,
) -> Column {
  extent = @extents[index]
  Column {
    source: runs[extent.worker].bytes,
    address: @address(index, number, laps),
    step: extent.address_step,
    at: extent.offset - offset,
    length: extent.length,
  }
}

// Copies `count` periods whose inner regions are all short, one extent of every period and then the
// next. The last lap is the first of them.
fn ExtentMap.copy_outer_tile(
  self,
  region: Region,
  count: Int,
  laps: [Lap],
  runs: [Run],
  offset: Int,
  edit out: [u8],
) {
  spec job = Job { contents: @contents(), laps, runs, offset, under: old out }

  proved require @contents().can_tile(region)
  claim job.has_copied(region, region.offset + count * region.period, out)

  for which, inner in region.inner {
    for index in inner.first..inner.last {
      extent = @extents[index]
      source = runs[extent.worker].bytes[..]
      step = @outer_steps[region.first_step + index - region.first]
      var start = extent.offset, address = @address(index, 0, laps)
      spec var stage = Stage { which, extent: index - inner.first }
      while start < inner.end {
        // The stages before this one have put their bytes in place, and changed no others.
        invariant job.has_tiled(region, count, stage, out)

        length = min(extent.length, inner.end - start)
        column = Column { source, address, step, at: start - offset, length }
        spec before = out
        column.copy_periods(count, region.period, edit out)
        proof row_is_tiled(job, region, count, stage, column, before, out)
        spec stage.row += 1
        start += inner.period
        address += extent.address_step
      }

      proof extent_is_tiled(job, region, count, stage, out)
    }
  }

  proof region_is_tiled(job, region, count, out)
}

// Copies what `out` holds of one period. `offset` is where `out` would start if this were the
// first.
fn ExtentMap.copy_period(
  self,
  region: Region,
  number: Int,
  laps: [Lap],
  runs: [Run],
  offset: Int,
  edit out: [u8],
) {
  spec job = Job { contents: @contents(), laps, runs, offset, under: old out }

  proved require @contents().is_sound(region) and region.inner.is_empty()
  claim job.has_copied_extents(region.first, region.last, number, out)

  end = offset + out.size
  for index in @first_extent_from(region, offset)..region.last {
    invariant job.has_copied_extents(region.first, index, number, out)

    extent = @extents[index]
    if extent.offset >= end { break }

    from = max(extent.offset, offset)
    length = min(extent.offset + extent.length, end) - from
    address = @address(index, number, laps) + (from - extent.offset)
    out[from - offset..][..length].copy_from(runs[extent.worker].bytes[address..][..length])
  }
}
