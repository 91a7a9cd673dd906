// Why a small read lies in the cells that a lattice finds for it.

part of lattice

proof fn piece_is_in_period(rest: Int, period: Width, length: Width) {
  spec end = rest + length - rest % length

  require 0 <= rest < period and period % length == 0

  claim end == period or end + length <= period
}

// The bytes after one that's `rest` into its period are in its piece, and then in the next cell's.
proof fn next_bytes_are_near(given: Lattice, offset: Int, rest: Int, size: Int) {
  spec period = given.inner?.period else given.outer.period

  require offset + size <= given.outer.start + given.outer.size
  require given.outer.part(offset) is some(frame)
    and if given.inner is some(level) {
      level.part(frame.rest)?.rest == rest and frame.rest + size <= level.start + level.size
    } else {
      frame.rest == rest
    }

  require given.is_even()

  claim every at in 0..min(size, period - rest) {
    hit(given.outer, given.inner, given.length, offset) is some(first)
      and (first.skipped + at >= 2 * given.length
        or hit(given.outer, given.inner, given.length, offset + at)
          == first.later(at, given.length))
  } by {
    (outer, length) = (given.outer, given.length)
    in_frame = (offset - outer.start) % outer.period
    index_splits((offset - outer.start) / outer.period, in_frame + at, outer.period)
  }
}

spec fn Hit.later(self, bytes: Int, length: Int) -> Hit {
  skipped = @skipped + bytes
  if skipped < length {
    Hit { ..self, skipped }
  } else {
    Hit { ..self, cell: @cell + 1, skipped: skipped - length }
  }
}
