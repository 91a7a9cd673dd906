// What an extent map means, and the order that every way of reading it relies on. Opening checks
// that order once, in time that's in proportion to the extents.

part of extent_map

// One of the extents, and where it has a byte.
spec data Place { extent: Int, address: Int }

// Where it has a byte of the file, if it does.
pub spec fn ExtentMap.location(self, offset: Int) -> Location? {
  @contents().located(@contents().place(@regions, offset), [])
}

// All that an extent map's regions refer to.
spec data Contents { extents: List<Extent>, outer_steps: List<Int> }

spec fn ExtentMap.contents(self) -> Contents {
  Contents { extents: @extents, outer_steps: @outer_steps }
}

spec fn Contents.located(self, found: Place?, laps: [Lap]) -> Location? {
  Place { extent, address } = try found
  Location { worker: @extents.get(extent)?.worker else 0, address: address + @shift(extent, laps) }
}

spec fn Contents.shift(self, extent: Int, laps: [Lap]) -> Int {
  lap = laps.last() else return 0
  @shift(extent, laps[..laps.size - 1]) + lap.number * @outer_step(extent + lap.to_step)
}

// Which period an offset is in, and the same place in the first period.
spec fn Region.number_at(self, offset: Int) -> Int { (offset - @offset) / max(@period, 1) }
spec fn Region.in_first(self, offset: Int) -> Int { offset - @number_at(offset) * @period }

spec fn Contents.place(self, regions: [Region], offset: Int) -> Place? {
  opaque

  @place_in(regions[try regions.find_where(each => each.offset <= offset < each.end)], offset)
}

spec fn Contents.place_in(self, region: Region, offset: Int) -> Place? {
  opaque

  (number, in_first) = (region.number_at(offset), region.in_first(offset))
  if not region.inner.is_empty() {
    return @lapped(try @place(region.inner, in_first), region, number)
  }

  @in_extent(try @extent_at(region.first, region.last, in_first), number, in_first)
}

// The last of some extents that has an offset.
spec fn Contents.extent_at(self, first: Int, last: Int, offset: Int) -> Int? {
  decreases last - first
  claim match result {
    some(index) => first <= index < last and @has(index, offset)
    none => every index in first..last { not @has(index, offset) }
  }

  if last <= first { return none }

  if @has(last - 1, offset) { last - 1 } else { @extent_at(first, last - 1, offset) }
}

spec fn Contents.has(self, index: Int, offset: Int) -> Bool {
  @extents.get(index) is some(extent) and extent.offset <= offset < extent.offset + extent.length
}

// Where an extent has a byte of its region's first period, in the period with this number.
spec fn Contents.in_extent(self, index: Int, number: Int, offset: Int) -> Place? {
  extent = try @extents.get(index)
  Place {
    extent: index,
    address: extent.address + number * extent.address_step + offset - extent.offset,
  }
}

// The same for a place in the first period of an outer region.
spec fn Contents.lapped(self, place: Place, region: Region, number: Int) -> Place {
  step = @outer_step(place.extent + region.first_step - region.first)
  Place { ..place, address: place.address + number * step }
}

spec fn Contents.outer_step(self, index: Int) -> Int { @outer_steps.get(index) else 0 }

// Whether some regions are in order within a range, and each is sound.
spec fn Contents.are_sound(self, regions: [Region], from: Int, to: Int) -> Bool {
  are_apart = every later in 0..regions.size, at in 0..later {
    regions[at].end <= regions[later].offset
  }

  are_apart and every each in regions { from <= each.offset < each.end <= to and @is_sound(each) }
}

spec fn Contents.are_all_sound(self, regions: [Region]) -> Bool {
  @are_sound(regions, Int.min_value(), Int.max_value())
}

// Whether what a region holds is in order within its first period, and `has_gaps` isn't wrong.
spec fn Contents.is_sound(self, region: Region) -> Bool {
  opaque

  (from, to) = (region.offset, region.offset + region.period)
  from < to <= region.end
    and (if region.inner.is_empty() {
      @are_in_order(region.first, region.last, from, to)
    } else {
      @are_sound(region.inner, from, to)
    })
    and (region.has_gaps or every at in from..region.end { @place_in(region, at) is not none })
}

spec fn Contents.are_in_order(self, first: Int, last: Int, from: Int, to: Int) -> Bool {
  if not (0 <= first <= last <= @extents.size) { return false }

  are_apart = every later in first..last, at in first..later {
    @extents[at].offset + @extents[at].length <= @extents[later].offset
  }

  are_apart and every at in first..last {
    from <= @extents[at].offset < @extents[at].offset + @extents[at].length <= to
  }
}

// Gives an extent map that has all its extents their regions.
fn ExtentMap.with_regions(take self, take regions: List<Region>) -> ExtentMap {
  if not @are_sound(regions, 0, entry.max_size) {
    panic("the winners of an extent map are in order")
  }

  ExtentMap { ..self, regions }
}

fn ExtentMap.are_sound(self, regions: [Region], from: Int, to: Int) -> Bool {
  claim if result { @contents().are_sound(regions, from, to) }

  var reached = from
  for at, region in regions {
    invariant from <= reached and @contents().are_sound(regions[..at], from, reached)

    if region.offset < reached or not @is_sound(region) { return false }
    reached = region.end
  }

  reached <= to
}

fn ExtentMap.is_sound(self, region: Region) -> Bool {
  claim if result { region.offset < region.end and @contents().is_sound(region) }

  (from, to) = (region.offset, region.offset + region.period)
  if not (from < to <= region.end) { return false }

  is_sound = if region.inner.is_empty() {
    @has_extents_in_order(region)
  } else {
    @are_sound(region.inner, from, to) and (region.has_gaps or @are_solid(region.inner, from, to))
  }

  is_sound
}

fn ExtentMap.has_extents_in_order(self, region: Region) -> Bool {
  spec contents = @contents()
  spec end = region.offset + region.period

  claim if result {
    contents.are_in_order(region.first, region.last, region.offset, end)
  }

  claim if result and not region.has_gaps {
    every at in region.offset..end {
      contents.extent_at(region.first, region.last, at) is not none
    }
  }

  if not (region.first <= region.last <= @extents.size) { return false }

  var reached = region.offset
  for index in region.first..region.last {
    invariant region.offset <= reached
      and contents.are_in_order(region.first, index, region.offset, reached)
    invariant region.has_gaps or every at in region.offset..reached {
      contents.extent_at(region.first, region.last, at) is not none
    }

    Extent { offset, length, .. } = @extents[index]
    if length < 1 or offset < reached or (offset > reached and not region.has_gaps) { return false }

    reached = offset + length
  }

  reached <= region.offset + region.period
    and (region.has_gaps or reached == region.offset + region.period)
}
