// The inner loops of a large read, which copy many periods of the file at once.
//
// Going through the file in order would visit hundreds of runs for a few bytes each, and miss the
// cache and the TLB on every one. So these take a band of a few columns down through all the
// periods, while they prefetch the next band.

pub const band_size = 16

// Narrow columns are copied this many periods at a time. If a period is a multiple of 4 KB, more
// would push each other out of the cache.
const tile_periods = 8
const narrow_size = 32

// How many periods ahead the first band prefetches for itself, and how much of a wide column.
const lead = 2
const prefetch_size = 512
const cache_line = 64

// One extent of every period in a read. In the first of them, it goes to `at` in the output.
pub data Column { source: [u8], address: Size, step: Int, at: Int, length: Size }

// What the output should hold once the read is done. Columns are copied out of order, and some
// bytes twice, so each function claims to put some bytes right and to spoil none.
pub spec data Goal { bytes: List<u8>, period: Int, periods: Int }

pub spec fn Goal.improves(self, before: [u8], after: [u8]) -> Bool {
  before.size == @bytes.size
    and after.size == @bytes.size
    and every at in 0..after.size { after[at] == before[at] or after[at] == @bytes[at] }
}

// Whether the goal has a column's bytes in every period.
pub spec fn Goal.has(self, column: Column) -> Bool {
  every number in 0..@periods { @has_period(column, number) }
}

pub spec fn Goal.has_period(self, column: Column, number: Int) -> Bool {
  (start, address) = (column.at + number * @period, column.address + number * column.step)
  every at in max(start, 0)..min(start + column.length, @bytes.size) {
    @bytes[at] == (column.source.get(address + at - start) else 0)
  }
}

// Whether `out` is right wherever a column goes in a range of the periods.
pub spec fn Goal.is_met(self, out: [u8], column: Column, from: Int, to: Int) -> Bool {
  every number in from..to { @is_met_in(out, column, number) }
}

pub spec fn Goal.is_met_in(self, out: [u8], column: Column, number: Int) -> Bool {
  start = column.at + number * @period
  out.size == @bytes.size
    and every at in max(start, 0)..min(start + column.length, out.size) { out[at] == @bytes[at] }
}

// Whether it's the goal of a read that has these columns, for at least `end` periods.
pub spec fn Goal.is_for(self, band: [Column], end: Int, period: Int, out: [u8]) -> Bool {
  end <= @periods
    and period == @period
    and out.size == @bytes.size
    and every column in band { @has(column) }
}

// Copies a band of columns. The first and the last period may reach outside `out`.
pub fn copy_band(
  band: [Column],
  next: [Column],
  is_first: Bool,
  periods: Size,
  period: Size,
  edit out: [u8],
  goal: ProofOnly<Goal>,
) {
  require periods >= 2
  proved require goal.is_for(band, periods, period, out)
  claim goal.improves(old out, out)
    and every column in band { goal.is_met(out, column, 0, periods) }

  if periods - 2 >= tile_periods and band.all(column => column.is_narrow()) {
    copy_narrow_band(band, next, is_first, periods - 1, period, edit out, goal)
  } else {
    copy_wide_band(band, next, is_first, periods - 1, period, edit out, goal)
  }

  for column in band {
    invariant every each in band { goal.is_met(out, each, 1, periods - 1) }

    column.copy_part(0, period, edit out, goal)
    column.copy_part(periods - 1, period, edit out, goal)
  }
}

// Copies a column in its first periods, which have to be inside `out`.
pub inline fn Column.copy_periods(self, count: Size, period: Size, edit out: [u8]) {
  require 0 < @length <= period
  claim @is_copied(count, period, old out, out)

  (source, length) = (@source, @length)
  for later in 0..count {
    start = @at + later * period
    out[start..][..length].copy_from(source[@address + later * @step..][..length])
  }
}

pub spec fn Column.is_copied(self, count: Int, period: Int, before: [u8], after: [u8]) -> Bool {
  period > 0 and before.size == after.size and every at in 0..after.size {
    after[at]
      == if 0 <= at - @at < count * period and (at - @at) % period < @length {
        @source.get(@address + (at - @at) / period * @step + (at - @at) % period) else 0
      } else {
        before[at]
      }
  }
}

pub inline fn Column.prefetch_ends(self, periods: Size) {
  @source.prefetch(@address)
  @source.prefetch(@address + (periods - 1) * @step + @length - 1)
}

// Copies what `out` holds of a column in one period.
inline fn Column.copy_part(
  self,
  number: Size,
  period: Size,
  edit out: [u8],
  goal: ProofOnly<Goal>,
) {
  proved require goal.is_for([self], number + 1, period, out)
  claim goal.improves(old out, out) and goal.is_met_in(out, self, number)

  prove goal.has_period(self, number)
  at = @at + number * period
  (from, to) = (max(at, 0), min(at + @length, out.size))
  if from >= to { return }

  out[from..to].copy_from(@source[@address + number * @step + (from - at)..][..to - from])
}

// Whether a tile of it lies in a few cache lines.
inline fn Column.is_narrow(self) -> Bool { 0 <= @step <= narrow_size and @length <= narrow_size }

// This and copy_wide_band copy the periods from 1 up to `end`.
fn copy_narrow_band(
  band: [Column],
  next: [Column],
  is_first: Bool,
  end: Size,
  period: Size,
  edit out: [u8],
  goal: ProofOnly<Goal>,
) {
  require end > tile_periods
  proved require goal.is_for(band, end, period, out)
  claim goal.improves(old out, out) and every column in band { goal.is_met(out, column, 1, end) }

  var start = 1
  while start < end {
    // The last tile overlaps the one before it, so that it's whole.
    first = min(start, end - tile_periods)
    for index, column in band {
      invariant every each in band { goal.is_met(out, each, 1, start) }
      invariant every done in 0..index { goal.is_met(out, band[done], 1, first + tile_periods) }

      if is_first { column.prefetch_tile(first + tile_periods) }
      if index < next.size { next[index].prefetch_tile(first) }

      // Each of these becomes straight code, which knows how to copy that many bytes.
      match column.length {
        16..=32 => column.copy_tile(first, period, edit out, goal)
        8..=15 => column.copy_tile(first, period, edit out, goal)
        else => column.copy_tile(first, period, edit out, goal)
      }
    }

    start = first + tile_periods
  }
}

inline fn Column.prefetch_tile(self, first: Size) {
  start = @address + first * @step
  for line in 0..tile_periods * narrow_size / cache_line {
    @source.prefetch(start + line * cache_line)
  }
}

inline fn Column.copy_tile(self, first: Size, period: Size, edit out: [u8], goal: ProofOnly<Goal>) {
  proved require goal.is_for([self], first + tile_periods, period, out)
  claim goal.improves(old out, out) and goal.is_met(out, self, first, first + tile_periods)

  (length, step) = (@length, @step)
  source = @source[@address + first * step..][..(tile_periods - 1) * step + length]
  edit target = out[@at + first * period..][..(tile_periods - 1) * period + length]
  for later in 0..tile_periods {
    invariant goal.improves(old out, out) and goal.is_met(out, self, first, first + later)

    prove goal.has_period(self, first + later)
    target[later * period..][..length].copy_from(source[later * step..][..length])
  }
}

fn copy_wide_band(
  band: [Column],
  next: [Column],
  is_first: Bool,
  end: Size,
  period: Size,
  edit out: [u8],
  goal: ProofOnly<Goal>,
) {
  proved require goal.is_for(band, end, period, out)
  claim goal.improves(old out, out) and every column in band { goal.is_met(out, column, 1, end) }

  for number in 1..end {
    for index, column in band {
      invariant every done in 0..index { goal.is_met_in(out, band[done], number) }

      prove goal.has_period(column, number)
      if is_first { column.prefetch(number + lead) }
      if index < next.size { next[index].prefetch(number) }

      bytes = column.source[column.address + number * column.step..][..column.length]
      out[column.at + number * period..][..column.length].copy_from(bytes)
    }
  }
}

inline fn Column.prefetch(self, number: Size) {
  start = @address + number * @step
  last = min(@length, prefetch_size) - 1
  @source.prefetch(start + last)
  for line in 0..prefetch_size / cache_line {
    if line * cache_line >= last { break }
    @source.prefetch(start + line * cache_line)
  }
}
