// Checks that an extent map keeps to one part of every period, so that a read of another can skip
// it.

part of extent_map

// Periods that go all through the file. One starts `shift` before its first byte.
pub data Periods { length: entry.Length = 1, shift: Size = 0 }

// How far into its period an offset is.
pub fn Periods.place(self, offset: Int) -> Int { (offset + @shift).floor_mod(@length) }

pub spec fn ExtentMap.is_confined(self, periods: Periods, from: Int, to: Int) -> Bool {
  every offset in 0..1 << 57 {
    @location(offset) is none or from <= periods.place(offset) < to
  }
}

// If this is true, it has no bytes but those from `from` up to `to` in each period.
pub fn ExtentMap.keeps_to(self, periods: Periods, from: Int, to: Int) -> Bool {
  claim if result { @is_confined(periods, from, to) }

  to <= periods.length and @regions.all(region => @region_keeps_to(region, periods, from, to))
}

fn ExtentMap.region_keeps_to(self, region: Region, periods: Periods, from: Int, to: Int) -> Bool {
  require to <= periods.length
  proved require @contents().is_sound(region)
  claim if result {
    every offset in region.offset..region.end {
      @contents().place_in(region, offset) is none or from <= periods.place(offset) < to
    }
  }

  prove every offset in region.offset..region.end {
    if region.is_plain() or region.period % periods.length == 0 {
      periods.place(offset) == periods.place(region.in_first(offset))
    }
  } by {
    if region.period % periods.length == 0 {
      places_repeat(periods, offset, region.number_at(offset) * (region.period / periods.length))
    }
  }

  if from <= periods.place(region.offset) <= to - (region.end - region.offset) { return true }

  region.inner.is_empty()
    and (region.is_plain() or region.period % periods.length == 0)
    and @extents[region.first..region.last].all(each => {
      from <= periods.place(each.offset) <= to - each.length
    })
}

proof fn places_repeat(periods: Periods, offset: Int, count: Int) {
  claim (offset + periods.shift).floor_mod(periods.length)
    == (offset - count * periods.length + periods.shift).floor_mod(periods.length)
}
