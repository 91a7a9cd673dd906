// A short cut for small reads in the most regular part of a file, which finds a byte by division.
//
// Such a read spends nearly all its time waiting for memory. If it takes few enough instructions,
// the processor gets on to the caller's next reads while it waits, so every one here counts. That's
// why the numbers are narrow. A file whose numbers don't fit just has no lattice.

import ./device { Run }
import ./seam

pub type Count = Int where 0 <= it < 1 << 31
pub type Width = Count where it >= 1
pub type Move = Int where -(1 << 30) <= it <= 1 << 30
pub type Origin = Int where -(1 << 61) <= it <= 1 << 61

// Blocks that lie side by side, each of which has `cells` cells and repeats them for `periods`
// periods. The periods are numbered on through all the blocks.
pub data Level { start: Size, size: Size, period: Width, periods: Width, cells: Count }

// One piece of a block's periods. `address` is where it would be in period 0 of both levels.
pub data Cell { address: Origin, outer_step: Move, worker: Size }

// Any inner level lies in each period of the outer one, and each of its periods is `inner_step`
// further on in all the runs. Pieces of one length fill the innermost periods.
pub data Lattice {
  outer: Level,
  inner: Level? = none,
  inner_step: Move = 0,
  length: Width,
  cells: List<Cell>,
}

// A lattice that has no bytes.
pub fn Lattice.empty() -> Lattice {
  outer = Level { start: 0, size: 0, period: 1, periods: 1, cells: 0 }
  Lattice { outer, length: 1, cells: [] }
}

// Dividing 32-bit numbers takes fewer instructions.
inline fn divide(count: Count, width: Width) -> (Count, Count) {
  (u32(count) / u32(width), u32(count) % u32(width))
}

inline fn Level.first_cell(self, number: Count) -> Int {
  if number < @periods { 0 } else { divide(number, @periods).0 * @cells }
}

// Fills `out` if it lies in one or two pieces of one period, and says whether it did.
pub inline fn Lattice.read(self, runs: [Run], offset: Size, edit out: [u8]) -> Bool {
  require out.size >= 1

  in_outer = offset - @outer.start
  if in_outer < 0 or in_outer + out.size > @outer.size { return false }

  frame: Count = in_outer / @outer.period
  var rest: Count = in_outer - frame * @outer.period
  var first_cell = @outer.first_cell(frame), shift = 0, period: Width = @outer.period
  if @inner is some(inner) {
    in_inner = rest - inner.start
    if in_inner < 0 or in_inner + out.size > inner.size { return false }

    (row, in_row) = divide(in_inner, inner.period)
    (rest, period) = (in_row, inner.period)
    (first_cell, shift) = (first_cell + inner.first_cell(row), row * @inner_step)
  }

  (piece, skipped) = divide(rest, @length)
  index = first_cell + piece
  left = @length - skipped
  if out.size <= left {
    out.copy_from(@cells[index].bytes(runs, frame, shift + skipped, out.size))
    return true
  }

  if out.size > seam.max_size or out.size - left > @length or rest + left == period { return false }

  second = @cells[index + 1].bytes(runs, frame, shift, out.size)
  seam.join(@cells[index].bytes(runs, frame, shift + skipped, out.size), left, second, edit out)
  true
}

inline fn Cell.bytes(self, runs: [Run], frame: Count, shift: Int, size: Size) -> [u8] {
  address = @address + shift + frame * @outer_step
  runs[@worker].bytes[address..address + size]
}
