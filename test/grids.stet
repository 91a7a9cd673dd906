// Grids, frames of them and a matrix, of real size. Most don't divide evenly among their workers.
// Every byte is read back.

import manywriters { File, Writer }
import parallel

import ../tests/helpers/words

const cell_size = 8

// Frames that lie back to back, each with a header of some cells and then `count` cubes. There are
// `across` workers along each axis, and the first writes the headers. Frame t has sequence
// number t.
data Grids {
  side: Int,
  across: Int,
  frames: Int = 1,
  header: Int = 0,
  count: Int = 1,
  is_in_turn: Bool = false,
}

fn Grids.share(self, place: Int) -> (Int, Int) {
  (place * @side / @across, (place + 1) * @side / @across)
}

fn Grids.write(self, worker: Int) -> manywriters.Run {
  (left, right) = @share(worker % @across)
  (top, bottom) = @share(worker / @across % @across)
  (front, back) = @share(worker / @across / @across)
  (passes, turns) = if @is_in_turn { (1, @count) } else { (@count, 1) }
  var writer = Writer.new(worker, @across.pow(3))
  var header = List.filled(cell_size * @header, u8(0))
  var row = List.filled(cell_size * (right - left), u8(0))
  for frame in 0..@frames {
    start = frame * @frame_cells()
    if worker == 0 {
      words.write(edit writer, cell_size * start, edit header, frame)
    }

    for pass in 0..passes {
      for z in front..back {
        for y in top..bottom {
          for grid in pass..pass + turns {
            cell = ((grid * @side + z) * @side + y) * @side + left
            words.write(edit writer, cell_size * (start + @header + cell), edit row, frame)
          }
        }
      }
    }
  }

  writer.close()
}

fn Grids.frame_cells(self) -> Int { @header + @count * @side.pow(3) }

fn Grids.check(self, limit: Int) {
  runs = parallel.filled_by(@across.pow(3), worker => @write(worker))
  check_file("{self}", runs, cell_size * @frames * @frame_cells(), limit)
}

// A square matrix that's stored by columns, whose blocks are dealt cyclically both ways.
data Matrix { order: Int, block: Int, across: Int }

fn Matrix.write(self, worker: Int) -> manywriters.Run {
  var writer = Writer.new(worker, @across * @across), bytes = List.filled(cell_size * @block, u8(0))
  for column in 0..@order {
    if column / @block % @across != worker / @across { continue }

    for row in worker % @across * @block..@order by @across * @block {
      size = cell_size * min(@block, @order - row)
      words.write(edit writer, cell_size * (column * @order + row), edit bytes[..size], 1)
    }
  }

  writer.close()
}

fn Matrix.check(self, limit: Int) {
  runs = parallel.filled_by(@across * @across, worker => @write(worker))
  check_file("{self}", runs, cell_size * @order * @order, limit)
}

// `limit` is for both the entries and the extents.
fn check_file(name: Str, take runs: List<manywriters.Run>, size: Int, limit: Int) {
  start = Clock.monotonic()
  file = File.open(runs)
  Console.print("{name}: {file.index_size}, opened in {(Clock.monotonic() - start).ms()} ms")
  _ = words.check(file, size)
  if max(file.index_size.entries, file.index_size.extents) > limit {
    panic("{name} has an index of {file.index_size}")
  }
}

fn main() {
  for frames in [22, 23, 24] { Grids { side: 180, across: 8, frames }.check(23_040) }
  for frames in [1, 10, 17, 40] { Grids { side: 129, across: 8, frames }.check(16_512) }
  for frames in [23, 24, 200] { Grids { side: 90, across: 4, frames }.check(2880) }
  Grids { side: 129, across: 8, count: 3, is_in_turn: true }.check(16_512)
  Grids { side: 352, across: 8, count: 3, is_in_turn: true }.check(1536)
  Matrix { order: 10_000, block: 32, across: 16 }.check(15_024)

  for frames in [4, 10, 40] {
    Grids { side: 100, across: 6, frames, header: 5, count: 3 }.check(21_600)
    Grids { side: 100, across: 6, frames, count: 3, is_in_turn: true }.check(21_600)
  }

  Grids { side: 128, across: 8, frames: 20, header: 5, count: 3 }.check(49_152)
  Grids { side: 129, across: 8, frames: 20, header: 5, count: 3 }.check(49_536)
  Grids { side: 80, across: 3, frames: 100, count: 3, is_in_turn: true }.check(4320)
}
