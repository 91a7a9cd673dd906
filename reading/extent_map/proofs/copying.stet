// Why each way of copying an extent map gives just the bytes that it has.

part of extent_map

// A read from `offset` on, into a buffer that held `under`.
spec data Job { contents: Contents, laps: List<Lap>, runs: List<Run>, offset: Int, under: List<u8> }

spec fn Job.byte(self, place: Place?, at: Int) -> u8 {
  shown(@runs, @contents.located(place, @laps), @under.get(at) else 0)
}

// Whether `out` has the regions' bytes up to an offset in the file, and is otherwise as it was.
spec fn Job.has_copied_regions(self, regions: [Region], end: Int, out: [u8]) -> Bool {
  out.size == @under.size and every at in 0..out.size {
    out[at]
      == @byte(if @offset + at < end { @contents.place(regions, @offset + at) } else { none }, at)
  }
}

spec fn Job.has_copied(self, region: Region, end: Int, out: [u8]) -> Bool {
  out.size == @under.size and every at in 0..out.size { out[at] == @byte_of(region, end, at) }
}

spec fn Job.byte_of(self, region: Region, end: Int, at: Int) -> u8 {
  offset = @offset + at
  @byte(if region.offset <= offset < end { @contents.place_in(region, offset) } else { none }, at)
}

spec fn Job.has_copied_extents(self, first: Int, last: Int, number: Int, out: [u8]) -> Bool {
  out.size == @under.size and every at in 0..out.size {
    out[at] == @byte(@contents.in_extents(first, last, number, @offset + at), at)
  }
}

spec fn Contents.in_extents(self, first: Int, last: Int, number: Int, offset: Int) -> Place? {
  @in_extent(try @extent_at(first, last, offset), number, offset)
}

proof fn period_has_places(contents: Contents, region: Region, number: Int) {
  spec shift = number * region.period

  require contents.is_sound(region) and region.inner.is_empty() and number >= 0

  claim every at in region.offset + shift..region.offset + shift + region.period {
    contents.place_in(region, at)
      == contents.in_extents(region.first, region.last, number, at - shift)
  }

  claim contents.are_in_order(
    region.first,
    region.last,
    region.offset,
    region.offset + region.period,
  )
}

proof fn first_period_is_inner(contents: Contents, region: Region) {
  require contents.is_sound(region) and not region.inner.is_empty()
  claim contents.are_all_sound(region.inner)
  claim every at in -(1 << 64)..1 << 64 {
    contents.place(region.inner, at)
      == if 0 <= at - region.offset < region.period { contents.place_in(region, at) } else { none }
  }
}

proof fn lap_is_later_period(contents: Contents, region: Region, laps: [Lap], number: Int) {
  spec shift = number * region.period

  require contents.is_sound(region) and not region.inner.is_empty() and number >= 0
  require laps.last() is some(lap)
    and lap.number == number
    and lap.to_step == region.first_step - region.first

  claim every at in region.offset + shift..1 << 64 {
    contents.located(contents.place_in(region, at), laps[..laps.size - 1])
      == contents.located(contents.place_in(region, at - shift), laps)
  }
}

// ## Columns

spec fn Job.goal(self, region: Region, periods: Int) -> Goal {
  opaque

  claim @has_copied(region, @offset + @under.size, result.bytes)
  claim result.period == region.period and result.periods == periods

  bytes = range_list(0, @under.size).map(at => @byte_of(region, @offset + @under.size, at))
  Goal { bytes, period: region.period, periods }
}

// Whether a column is an extent of a region, from the period with this number on.
spec fn Job.is_column(self, column: Column, region: Region, index: Int, number: Int) -> Bool {
  extent = @contents.extents.get(index) else return false
  @has_source(column, index, number)
    and (column.step, column.length) == (extent.address_step, extent.length)
    and column.at == extent.offset + number * region.period - @offset
}

spec fn Job.has_source(self, column: Column, index: Int, number: Int) -> Bool {
  extent = @contents.extents.get(index) else return false
  extent.worker < @runs.size
    and column.source == @runs[extent.worker].bytes
    and column.address
      == extent.address + number * extent.address_step + @contents.shift(index, @laps)
}

proof fn goal_has_column(
  job: Job,
  column: Column,
  region: Region,
  index: Int,
  first: Size,
  periods: Size,
) {
  require job.contents.is_sound(region) and region.inner.is_empty()
  require region.first <= index < region.last and job.is_column(column, region, index, first)
  claim job.goal(region, periods).has(column)

  prove every number in 0..periods { job.goal(region, periods).has_period(column, number) } by {
    period_has_places(job.contents, region, first + number)
  }
}

proof fn columns_meet_goal(
  job: Job,
  done: [Column],
  region: Region,
  first: Size,
  periods: Size,
  out: [u8],
) {
  spec goal = job.goal(region, periods)

  require job.contents.is_sound(region) and region.inner.is_empty()
  require first * region.period <= max(job.offset - region.offset, 0)
  require job.offset + out.size - region.offset <= (first + periods) * region.period
  require done.size == region.last - region.first and goal.improves(job.under, out)
  require every at, each in done {
    job.is_column(each, region, region.first + at, first) and goal.is_met(out, each, 0, periods)
  }

  claim out == goal.bytes

  prove every at in 0..out.size { out[at] == goal.bytes[at] } by {
    offset = job.offset + at
    found = job.contents.extent_at(region.first, region.last, region.in_first(offset))
    if offset >= region.offset and found is some(index) {
      prove goal.is_met_in(out, done[index - region.first], region.number_at(offset) - first)
    }
  }
}

// ## Tiles of an outer region

// How far a tile has got: to one of the inner regions, one of its extents and one of its periods.
spec data Stage { which: Int, extent: Int = 0, row: Int = 0 }

// The stage that copies an offset of the first period, if any does.
spec fn Contents.stage_of(self, region: Region, offset: Int) -> Stage? {
  opaque

  claim if result is some(stage) { is_stage_of(region, stage) }

  which = try region.inner.find_where(each => each.offset <= offset < each.end)
  inner = region.inner[which]
  index = try @extent_at(inner.first, inner.last, inner.in_first(offset))
  Stage { which, extent: index - inner.first, row: inner.number_at(offset) }
}

spec fn is_stage_of(region: Region, stage: Stage) -> Bool {
  region.inner.get(stage.which) is some(inner)
    and 0 <= stage.extent < inner.last - inner.first
    and stage.row >= 0
}

spec fn Job.has_tiled(self, region: Region, count: Int, next: Stage, out: [u8]) -> Bool {
  out.size == @under.size
    and every at in 0..out.size { out[at] == @tiled_byte(region, count, next, at) }
}

spec fn Job.tiled_byte(self, region: Region, count: Int, next: Stage, at: Int) -> u8 {
  is_done = @contents.stage_of(region, region.in_first(@offset + at)) is some(stage)
    and (stage.which, stage.extent, stage.row) < (next.which, next.extent, next.row)
  if is_done {
    @byte_of(region, region.offset + count * region.period, at)
  } else {
    @byte(none, at)
  }
}

spec fn Contents.can_tile(self, region: Region) -> Bool {
  @is_sound(region)
    and not region.inner.is_empty()
    and every each in region.inner { each.inner.is_empty() }
}

// A stage copies the bytes of its extent in its row.
proof fn stage_has_bytes(contents: Contents, region: Region, stage: Stage, offset: Int) {
  require contents.can_tile(region) and is_stage_of(region, stage)

  spec inner = region.inner[stage.which]
  spec index = inner.first + stage.extent
  spec in_first = offset - stage.row * inner.period

  claim (contents.stage_of(region, offset) == stage)
    == (offset < inner.end and contents.has(index, in_first))
  claim if contents.stage_of(region, offset) == stage {
    contents.place(region.inner, offset) == contents.in_extent(index, stage.row, in_first)
  }
}

proof fn row_is_tiled(
  job: Job,
  region: Region,
  count: Int,
  stage: Stage,
  column: Column,
  before: [u8],
  after: [u8],
) {
  require job.contents.can_tile(region) and is_stage_of(region, stage)

  spec inner = region.inner[stage.which]
  spec index = inner.first + stage.extent
  spec start = job.offset + column.at
  spec next = Stage { ..stage, row: stage.row + 1 }

  require job.has_tiled(region, count, stage, before) and job.has_source(column, index, stage.row)
  require start == job.contents.extents[index].offset + stage.row * inner.period
  require 0 < column.length == min(job.contents.extents[index].length, inner.end - start)
  require column.step == job.contents.outer_step(region.first_step + index - region.first)
  require column.is_copied(count, region.period, before, after)

  claim job.has_tiled(region, count, next, after)

  prove region.offset <= start and start + column.length <= region.offset + region.period
  prove every at in 0..after.size { after[at] == job.tiled_byte(region, count, next, at) } by {
    (number, in_first) = (region.number_at(job.offset + at), region.in_first(job.offset + at))
    stage_has_bytes(job.contents, region, stage, in_first)
  }
}

proof fn extent_is_tiled(job: Job, region: Region, count: Int, stage: Stage, out: [u8]) {
  require job.contents.can_tile(region) and is_stage_of(region, stage)

  spec inner = region.inner[stage.which]
  spec next = Stage { which: stage.which, extent: stage.extent + 1 }

  require job.contents.extents.get(inner.first + stage.extent) is some(extent)
    and extent.offset + stage.row * inner.period >= inner.end
  require job.has_tiled(region, count, stage, out)

  claim job.has_tiled(region, count, next, out)
}

proof fn region_is_tiled(job: Job, region: Region, count: Int, out: [u8]) {
  spec end = region.offset + count * region.period

  require job.contents.can_tile(region)
  require job.has_tiled(region, count, Stage { which: region.inner.size }, out)

  claim job.has_copied(region, end, out)
}
