// A short cut for small reads in the most regular part of a file, which finds a byte by division.
//
// Such a read spends nearly all its time waiting for memory. If it takes few enough instructions,
// the processor gets on to the caller's next reads while it waits, so every one here counts. That's
// why the numbers are narrow. A file whose numbers don't fit just has no lattice.

part proofs/lattice

import ../storage/device { Run }
import ./location { Location, shown }
import ./seam

pub type Count = Int where 0 <= it < 1 << 31
pub type Width = Count where it >= 1
pub type Move = Int where -(1 << 30) <= it <= 1 << 30
pub type Origin = Int where -(1 << 61) <= it <= 1 << 61

// Blocks that lie side by side, each of which has `cells` cells and repeats them for `periods`
// periods. The periods are numbered on through all the blocks.
pub data Level { start: Size, size: Size, period: Width, periods: Width, cells: Count }

// One piece of a block's periods. `address` is where it would be in period 0 of both levels.
pub data Cell { address: Origin, outer_step: Move, worker: Size }

// Any inner level lies in each period of the outer one, and each of its periods is `inner_step`
// further on in all the runs. Pieces of one length fill the innermost periods.
pub data Lattice {
  outer: Level,
  inner: Level? = none,
  inner_step: Move = 0,
  length: Width,
  cells: List<Cell>,
}

// The period of a level that an offset is in, the block that has it, and the offset within it.
pub spec data Part { number: Int, block: Int, rest: Int }

pub spec fn Level.part(self, offset: Int) -> Part? {
  if not (0 <= offset - @start < @size) { return none }

  number = (offset - @start) / @period
  Part { number, block: number / @periods, rest: (offset - @start) % @period }
}

// The cell that has a byte, the byte's period in each level, and how far into its piece it is.
pub spec data Hit { cell: Int, frame: Int, row: Int, skipped: Int }

pub spec fn hit(outer: Level, inner: Level?, length: Width, offset: Int) -> Hit? {
  opaque

  frame = try outer.part(offset)
  row = if inner is some(level) {
    try level.part(frame.rest)
  } else {
    Part { number: 0, block: 0, rest: frame.rest }
  }

  cell = frame.block * outer.cells + row.block * (inner?.cells else 0) + row.rest / length
  Hit { cell, frame: frame.number, row: row.number, skipped: row.rest % length }
}

// Where it has a byte of the file, if it does.
pub spec fn Lattice.location(self, offset: Int) -> Location? {
  found = try hit(@outer, @inner, @length, offset)
  (try @cells.get(found.cell)).location(found, @inner_step)
}

pub spec fn Cell.location(self, found: Hit, inner_step: Int) -> Location {
  address = @address + found.frame * @outer_step + found.row * inner_step + found.skipped
  Location { worker: @worker, address }
}

// Whether whole pieces fill its innermost periods, and any inner level fits in an outer period.
pub spec fn Lattice.is_even(self) -> Bool {
  inner = @inner else return @outer.period % @length == 0
  inner.period % @length == 0 and inner.start + inner.size <= @outer.period
}

// A lattice that has no bytes.
pub fn Lattice.empty() -> Lattice {
  outer = Level { start: 0, size: 0, period: 1, periods: 1, cells: 0 }
  Lattice { outer, length: 1, cells: [] }
}

// Dividing 32-bit numbers takes fewer instructions.
inline fn divide(count: Count, width: Width) -> (Count, Count) {
  (u32(count) / u32(width), u32(count) % u32(width))
}

inline fn Level.first_cell(self, number: Count) -> Int {
  if number < @periods { 0 } else { divide(number, @periods).0 * @cells }
}

// Fills `out` if it lies in one or two pieces of one period, and says whether it did.
pub inline fn Lattice.read(self, runs: [Run], offset: Size, edit out: [u8]) -> Bool {
  require out.size >= 1
  proved require @is_even()
  claim if result {
    every at in 0..out.size {
      @location(offset + at) is some(found) and out[at] == shown(runs, found, 0)
    }
  } else {
    out == old out
  }

  in_outer = offset - @outer.start
  if in_outer < 0 or in_outer + out.size > @outer.size { return false }

  frame: Count = in_outer / @outer.period
  var rest: Count = in_outer - frame * @outer.period
  var first_cell = @outer.first_cell(frame), shift = 0, period: Width = @outer.period
  if @inner is some(inner) {
    in_inner = rest - inner.start
    if in_inner < 0 or in_inner + out.size > inner.size { return false }

    (row, in_row) = divide(in_inner, inner.period)
    (rest, period) = (in_row, inner.period)
    (first_cell, shift) = (first_cell + inner.first_cell(row), row * @inner_step)
  }

  (piece, skipped) = divide(rest, @length)
  index = first_cell + piece
  left = @length - skipped
  prove hit(@outer, @inner, @length, offset) is some(first)
    and (first.cell, first.frame, first.skipped) == (index, frame, skipped)
    and first.row * @inner_step == shift
  proof piece_is_in_period(rest, period, @length)
  proof next_bytes_are_near(self, offset, rest, out.size)
  if out.size <= left {
    out.copy_from(@cells[index].bytes(runs, frame, shift + skipped, out.size))
    return true
  }

  if out.size > seam.max_size or out.size - left > @length or rest + left == period { return false }

  second = @cells[index + 1].bytes(runs, frame, shift, out.size)
  seam.join(@cells[index].bytes(runs, frame, shift + skipped, out.size), left, second, edit out)
  true
}

inline fn Cell.bytes(self, runs: [Run], frame: Count, shift: Int, size: Size) -> [u8] {
  address = @address + shift + frame * @outer_step
  runs[@worker].bytes[address..address + size]
}
