// The writes of workers that own blocks of grids.

import random

import ./model { Write }

// Each axis lists where it's cut, from 0 to its length. A cell is a byte. The grids are written one
// after another, or a row of each in turn.
pub data Grids {
  xs: List<Int>,
  ys: List<Int>,
  zs: List<Int>,
  count: Int,
  spacing: Int,
  sequence_step: Int = 1,
  is_in_turn: Bool = false,
}

// Grids that lie back to back.
pub fn Grids.of(xs: [Int], ys: [Int], zs: [Int], count: Int) -> Grids {
  Grids { xs, ys, zs, count, spacing: length_of(xs) * length_of(ys) * length_of(zs) }
}

fn length_of(cuts: [Int]) -> Int { cuts[cuts.size - 1] }

pub fn Grids.workers(self) -> Int { (@xs.size - 1) * (@ys.size - 1) * (@zs.size - 1) }

// The planes of every worker's block in one grid.
pub fn Grids.planes(self) -> Int { (@xs.size - 1) * (@ys.size - 1) * length_of(@zs) }

pub fn Grids.writes(self) -> List<Write> {
  (across, down) = (@xs.size - 1, @ys.size - 1)
  (frames, turns) = if @is_in_turn { (1, @count) } else { (@count, 1) }
  var rng = random.new(@count), writes = List<Write>()
  for worker in 0..@workers() {
    (x, y, z) = (worker % across, worker / across % down, worker / across / down)
    for frame in 0..frames {
      for plane in @zs[z]..@zs[z + 1] {
        for row in @ys[y]..@ys[y + 1] {
          for grid in frame..frame + turns {
            writes.push(Write {
              worker,
              offset: @stepped(grid, @spacing)
                + (plane * length_of(@ys) + row) * length_of(@xs)
                + @xs[x],
              bytes: rng.bytes(@xs[x + 1] - @xs[x]),
              sequence: @stepped(grid, @sequence_step),
            })
          }
        }
      }
    }
  }

  writes
}

// A number that steps from grid to grid, and whose least value is 0.
fn Grids.stepped(self, grid: Int, step: Int) -> Int {
  step * if step < 0 { grid + 1 - @count } else { grid }
}
