// Checks that a layer keeps to one part of every period, so that a read of another can skip it.

part of layer

// Periods that go all through the file. One starts `shift` before its first byte.
pub data Cycle { period: entry.Length = 1, shift: Size = 0 }

// How far into its period an offset is.
pub fn Cycle.place(self, offset: Int) -> Int { (offset + @shift).floor_mod(@period) }

pub spec fn Layer.is_confined(self, cycle: Cycle, from: Int, to: Int) -> Bool {
  every offset in 0..1 << 57 {
    @location(offset) is none or from <= cycle.place(offset) < to
  }
}

// If this is true, it has no bytes but those from `from` up to `to` in each period.
pub fn Layer.keeps_to(self, cycle: Cycle, from: Int, to: Int) -> Bool {
  claim if result { @is_confined(cycle, from, to) }

  to <= cycle.period and @regions.all(region => @region_keeps_to(region, cycle, from, to))
}

fn Layer.region_keeps_to(self, region: Region, cycle: Cycle, from: Int, to: Int) -> Bool {
  require to <= cycle.period
  proved require @contents().is_sound(region)
  claim if result {
    every offset in region.offset..region.end {
      @contents().place_in(region, offset) is none or from <= cycle.place(offset) < to
    }
  }

  prove every offset in region.offset..region.end {
    if region.is_plain() or region.period % cycle.period == 0 {
      cycle.place(offset) == cycle.place(region.in_first(offset))
    }
  } by {
    if region.period % cycle.period == 0 {
      places_repeat(cycle, offset, region.number_at(offset) * (region.period / cycle.period))
    }
  }

  if from <= cycle.place(region.offset) <= to - (region.end - region.offset) { return true }

  region.inner.is_empty()
    and (region.is_plain() or region.period % cycle.period == 0)
    and @extents[region.first..region.last].all(each => {
      from <= cycle.place(each.offset) <= to - each.length
    })
}

proof fn places_repeat(cycle: Cycle, offset: Int, periods: Int) {
  claim (offset + cycle.shift).floor_mod(cycle.period)
    == (offset - periods * cycle.period + cycle.shift).floor_mod(cycle.period)
}
