// The inner loops of a large read, which copy many periods of the file at once.
//
// Going through the file in order would visit hundreds of runs for a few bytes each, and miss the
// cache and the TLB on every one. So these take a band of a few columns down through all the
// periods, while they prefetch the next band.

const band_size = 16

// Narrow columns are copied this many periods at a time. If a period is a multiple of 4 KB, more
// would push each other out of the cache.
const tile_periods = 8
const narrow_size = 32

// How many periods ahead the first band prefetches for itself, and how much of a wide column.
const lead = 2
const prefetch_size = 512
const cache_line = 64

// One extent of every period in a read. In the first of them, it goes to `at` in the output.
pub data Column { source: [u8], address: Size, step: Int, at: Int, length: Size }

// Copies the columns that `column_at` gives. The first and the last period may reach outside `out`.
pub fn copy_columns(
  count: Size,
  column_at: fn(Int) -> Column,
  periods: Size,
  period: Size,
  edit out: [u8],
) {
  require periods >= 2

  var band = List<Column>(), next = List.filled_by(min(band_size, count), column_at)
  for start in 0..count by band_size {
    swap(edit band, edit next)
    next.clear()
    for index in start + band_size..min(start + 2 * band_size, count) {
      column = column_at(index)
      column.source.prefetch(column.address)
      column.source.prefetch(column.address + (periods - 1) * column.step + column.length - 1)
      next.push(column)
    }

    if periods - 2 >= tile_periods and band.all(column => column.is_narrow()) {
      copy_narrow_band(band, next, start == 0, periods - 1, period, edit out)
    } else {
      copy_wide_band(band, next, start == 0, periods - 1, period, edit out)
    }

    for column in band {
      column.copy_part(0, period, edit out)
      column.copy_part(periods - 1, period, edit out)
    }
  }
}

// Copies what `out` holds of a column in one period.
inline fn Column.copy_part(self, number: Size, period: Size, edit out: [u8]) {
  at = @at + number * period
  (from, to) = (max(at, 0), min(at + @length, out.size))
  if from >= to { return }

  out[from..to].copy_from(@source[@address + number * @step + (from - at)..][..to - from])
}

// Whether a tile of it lies in a few cache lines.
inline fn Column.is_narrow(self) -> Bool { 0 <= @step <= narrow_size and @length <= narrow_size }

// This and copy_wide_band copy the periods from 1 up to `end`.
fn copy_narrow_band(
  band: [Column],
  next: [Column],
  is_first: Bool,
  end: Size,
  period: Size,
  edit out: [u8],
) {
  require end > tile_periods

  for start in 1..end by tile_periods {
    // The last tile overlaps the one before it, so that it's whole.
    first = min(start, end - tile_periods)
    for index, column in band {
      if is_first { column.prefetch_tile(first + tile_periods) }
      if index < next.size { next[index].prefetch_tile(first) }

      // Each of these becomes straight code, which knows how to copy that many bytes.
      match column.length {
        16..=32 => column.copy_tile(first, period, edit out)
        8..=15 => column.copy_tile(first, period, edit out)
        else => column.copy_tile(first, period, edit out)
      }
    }
  }
}

inline fn Column.prefetch_tile(self, first: Size) {
  start = @address + first * @step
  for line in 0..tile_periods * narrow_size / cache_line {
    @source.prefetch(start + line * cache_line)
  }
}

inline fn Column.copy_tile(self, first: Size, period: Size, edit out: [u8]) {
  (length, step) = (@length, @step)
  source = @source[@address + first * step..][..(tile_periods - 1) * step + length]
  edit target = out[@at + first * period..][..(tile_periods - 1) * period + length]
  for later in 0..tile_periods {
    target[later * period..][..length].copy_from(source[later * step..][..length])
  }
}

fn copy_wide_band(
  band: [Column],
  next: [Column],
  is_first: Bool,
  end: Size,
  period: Size,
  edit out: [u8],
) {
  for number in 1..end {
    for index, column in band {
      if is_first { column.prefetch(number + lead) }
      if index < next.size { next[index].prefetch(number) }

      bytes = column.source[column.address + number * column.step..][..column.length]
      out[column.at + number * period..][..column.length].copy_from(bytes)
    }
  }
}

inline fn Column.prefetch(self, number: Size) {
  start = @address + number * @step
  last = min(@length, prefetch_size) - 1
  @source.prefetch(start + last)
  for line in 0..prefetch_size / cache_line {
    if line * cache_line >= last { break }
    @source.prefetch(start + line * cache_line)
  }
}
