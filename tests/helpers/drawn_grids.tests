// The writes of workers that own blocks of grids or of a matrix.

import random

import ./chance { one_of }
import ./model { Write }

// Each axis lists where it's cut, from 0 to its length. A cell is a byte. The grids are written one
// after another, or a row of each in turn.
pub data Grids {
  xs: List<Int>,
  ys: List<Int>,
  zs: List<Int>,
  count: Int,
  spacing: Int,
  sequence_step: Int = 1,
  is_in_turn: Bool = false,
}

// Grids that lie back to back.
pub fn Grids.of(xs: [Int], ys: [Int], zs: [Int], count: Int) -> Grids {
  Grids { xs, ys, zs, count, spacing: length_of(xs) * length_of(ys) * length_of(zs) }
}

fn length_of(cuts: [Int]) -> Int { cuts[cuts.size - 1] }

pub fn Grids.workers(self) -> Int { (@xs.size - 1) * (@ys.size - 1) * (@zs.size - 1) }

// The planes of every worker's block in one grid.
pub fn Grids.planes(self) -> Int { (@xs.size - 1) * (@ys.size - 1) * length_of(@zs) }

fn Grids.pieces(self) -> Int { (@xs.size - 1) * length_of(@ys) * length_of(@zs) * @count }

// Which block a worker has, along each axis.
fn Grids.block_of(self, worker: Int) -> (Int, Int, Int) {
  (across, down) = (@xs.size - 1, @ys.size - 1)
  (worker % across, worker / across % down, worker / across / down)
}

fn Grids.offset_of(self, grid: Int, plane: Int, row: Int) -> Int {
  stepped(grid, @count, @spacing) + (plane * length_of(@ys) + row) * length_of(@xs)
}

pub fn Grids.writes(self) -> List<Write> {
  (frames, turns) = if @is_in_turn { (1, @count) } else { (@count, 1) }
  var rng = random.new(@count), writes = List<Write>()
  for worker in 0..@workers() {
    (x, y, z) = @block_of(worker)
    for frame in 0..frames {
      for plane in @zs[z]..@zs[z + 1] {
        for row in @ys[y]..@ys[y + 1] {
          for grid in frame..frame + turns {
            writes.push(Write {
              worker,
              offset: @offset_of(grid, plane, row) + @xs[x],
              bytes: rng.bytes(@xs[x + 1] - @xs[x]),
              sequence: stepped(grid, @count, @sequence_step),
            })
          }
        }
      }
    }
  }

  writes
}

// One of `count` numbers that step evenly, of which the least is 0.
fn stepped(index: Int, count: Int, step: Int) -> Int {
  step * if step < 0 { index + 1 - count } else { index }
}

// The piece that begins a frame. Its worker writes it before its rows.
pub data Header { worker: Size, length: Int }

// Frames that each hold the same grids, from `grids_at` on, and have one sequence number.
pub data Frames {
  header: Header?,
  grids: Grids,
  grids_at: Int,
  count: Int,
  spacing: Int,
  sequence_step: Int = 1,
}

// Frames that lie back to back, and whose grids come right after any header.
pub fn Frames.of(header: Header?, grids: Grids, count: Int) -> Frames {
  grids_at = header?.length else 0
  grid_size = length_of(grids.xs) * length_of(grids.ys) * length_of(grids.zs)
  spacing = grids_at + (grids.count - 1) * grids.spacing.abs() + grid_size
  Frames { header, grids, grids_at, count, spacing }
}

pub fn Frames.workers(self) -> Int { @grids.workers() }

// The planes of every worker's block, in all the grids of one frame.
pub fn Frames.planes(self) -> Int { @grids.count * @grids.planes() }

pub fn Frames.writes(self) -> List<Write> {
  rows = @grids.writes()
  var rng = random.new(@count), writes = List<Write>()
  for frame in 0..@count {
    (start, sequence) = (stepped(frame, @count, @spacing), stepped(frame, @count, @sequence_step))
    if @header is some(Header { worker, length }) {
      writes.push(Write { worker, offset: start, bytes: rng.bytes(length), sequence })
    }

    for row in rows {
      offset = start + @grids_at + row.offset
      writes.push(Write { worker: row.worker, offset, bytes: rng.bytes(row.bytes.size), sequence })
    }
  }

  writes
}

// A count that's usually small, and may be on either side of any limit in the indexer.
fn any_count(edit rng: random.Rng, least: Int) -> Int {
  rng.between(least, one_of(edit rng, [4, 6, 6, 18, 18, 40, 140]))
}

// The blocks are all alike, or differ by one, or by any amount. Sometimes there are many thin ones.
fn any_cuts(edit rng: random.Rng) -> List<Int> {
  is_thin = rng.chance(0.1)
  blocks = if is_thin { rng.between(30, 50) } else { one_of(edit rng, [1, 2, 2, 3]) }
  least = if is_thin { 3 } else { any_count(edit rng, 3) }
  spread = if is_thin { 1 } else { one_of(edit rng, [0, 1, 1, 20]) }
  var cuts: List<Int> = [0]
  for at in 0..blocks { cuts.push(cuts[at] + least + rng.between(0, spread)) }
  cuts
}

// The cuts along a row.
fn any_columns(edit rng: random.Rng) -> List<Int> {
  var xs: List<Int> = [0]
  for at in 0..rng.between(1, 3) { xs.push(xs[at] + one_of(edit rng, [3, 3, 3, 4])) }
  xs
}

// Any grids that README.md calls regular, of up to some number of pieces. They go up or down the
// file, with or without gaps, or are all written in one place.
pub fn any_grids(edit rng: random.Rng, max_pieces: Int) -> Grids {
  loop {
    xs = any_columns(edit rng)
    is_in_turn = rng.chance(0.5)
    count = if is_in_turn { rng.between(1, 16) } else { any_count(edit rng, 1) }
    grids = Grids.of(xs, any_cuts(edit rng), any_cuts(edit rng), count)
    if grids.pieces() > max_pieces { continue }

    size = grids.spacing
    return Grids {
      ..grids,
      spacing: one_of(edit rng, [size, size, size, size + 1, size + length_of(xs), -size, 0]),
      sequence_step: one_of(edit rng, [0, 0, 1, 1, -1, 5]),
      is_in_turn,
    }
  }
}

// Often it's as long as its worker's rows, so that it may pass for one.
fn any_header(edit rng: random.Rng, grids: Grids) -> Header? {
  if rng.chance(0.25) { return none }

  (workers, across) = (grids.workers(), grids.xs.size - 1)
  worker = one_of(edit rng, [0, workers - across, rng.below(workers)])
  row = grids.xs[worker % across + 1] - grids.xs[worker % across]
  Header { worker, length: one_of(edit rng, [row, row, row, 1, 5]) }
}

// Returns where one of a worker's rows would be, from the start of the grids, if its block or the
// grids went on one further in some directions.
fn any_place_in_line(edit rng: random.Rng, grids: Grids, worker: Int) -> Int {
  (x, y, z) = grids.block_of(worker)
  row = any_end(edit rng, grids.ys[y], grids.ys[y + 1])
  plane = any_end(edit rng, grids.zs[z], grids.zs[z + 1])
  grids.offset_of(any_end(edit rng, 0, grids.count), plane, row) + grids.xs[x]
}

fn any_end(edit rng: random.Rng, from: Int, to: Int) -> Int {
  one_of(edit rng, [from - 1, from, to - 1, to])
}

// Any frames of grids that README.md calls regular, of up to some number of pieces. The gaps are
// drawn so that a header, a grid or a frame often lines up with a stride beside it.
pub fn any_frames(edit rng: random.Rng, max_pieces: Int) -> Frames {
  grid_count = one_of(edit rng, [1, 2, 3, rng.between(4, 8), rng.between(4, 8)])
  loop {
    bare = Grids.of(any_columns(edit rng), any_cuts(edit rng), any_cuts(edit rng), grid_count)
    count = any_count(edit rng, 1)
    if bare.pieces() * count > max_pieces { continue }

    header = any_header(edit rng, bare)
    (worker, length) = (header?.worker else 0, header?.length else 0)
    (row, plane) = (bare.offset_of(0, 0, 1), bare.offset_of(0, 1, 0))
    apart = bare.spacing + one_of(edit rng, [0, 0, 0, 0, 1, length, row, plane])
    grids = Grids { ..bare, spacing: either_way(edit rng, apart), is_in_turn: rng.chance(0.5) }
    grids_at = max(length, -any_place_in_line(edit rng, grids, worker))
    used = grids_at + (grid_count - 1) * apart + bare.spacing
    in_line = grids_at + any_place_in_line(edit rng, grids, worker)
    spacing = one_of(edit rng, [used, used, used + 1, used + row, used.round_up(apart)])
    return Frames {
      header,
      grids,
      grids_at,
      count,
      spacing: if in_line.abs() >= used { in_line } else { either_way(edit rng, spacing) },
      sequence_step: one_of(edit rng, [0, 0, 0, 1, 1, -1, 5]),
    }
  }
}

fn either_way(edit rng: random.Rng, step: Int) -> Int {
  if rng.chance(0.2) { -step } else { step }
}

// One way of a matrix: its cells, those of a block, and the workers that the blocks are dealt to.
pub data Dealt { cells: Int, block: Int, workers: Int }

// A block-cyclic matrix of bytes, stored by columns.
pub data Matrix { down: Dealt, across: Dealt }

pub fn Matrix.workers(self) -> Int { @down.workers * @across.workers }

// Every worker's columns of blocks.
pub fn Matrix.block_columns(self) -> Int { @down.workers * @across.cells.ceil_div(@across.block) }

pub fn Matrix.writes(self) -> List<Write> {
  var rng = random.new(@down.cells), writes = List<Write>()
  for column in 0..@across.cells {
    for row in 0..@down.cells by @down.block {
      writes.push(Write {
        worker: column / @across.block % @across.workers * @down.workers
          + row / @down.block % @down.workers,
        offset: column * @down.cells + row,
        bytes: rng.bytes(min(@down.block, @down.cells - row)),
        sequence: 1,
      })
    }
  }

  writes
}

// Each worker has at least four blocks, and the last may be short.
fn any_deal(edit rng: random.Rng, block: Int) -> Dealt {
  workers = one_of(edit rng, [1, 1, 2, 2, 2, 3, 4, 35])
  blocks = workers * any_count(edit rng, 4) + rng.below(workers)
  Dealt { cells: blocks * block - rng.below(block), block, workers }
}

// Any matrix that README.md calls regular, of up to some number of pieces.
pub fn any_matrix(edit rng: random.Rng, max_pieces: Int) -> Matrix {
  loop {
    (height, width) = (rng.between(1, 4), any_count(edit rng, 1))
    (down, across) = (any_deal(edit rng, height), any_deal(edit rng, width))
    if down.cells / down.block * across.cells <= max_pieces { return Matrix { down, across } }
  }
}
