// A stride of nests. A worker that owns a block of a 3D grid, or writes its atoms in frame after
// frame, makes a long series of entries that differ only in where they start. One that writes its
// blocks of several grids, or in every frame, makes such a series of nests.

import ./entry { Entry, Piece }
import ./nest { Nest, in_nests }
import ./tally { in_block, in_plane, point }

// Stands for a copy of `bottom` from each of the pieces of `starts`.
pub data Stack { starts: Entry, bottom: Nest }

// How many times it stands for a piece.
pub spec fn Stack.tally(self, piece: Piece) -> Int { @tally_below(@starts.count, piece) }

pub spec fn Stack.tally_below(self, layer: Int, piece: Piece) -> Int {
  (row, rows) = (@bottom, @bottom.starts)
  in_block(
    piece,
    point(@starts.first),
    row.step,
    row.count,
    rows.step,
    rows.count,
    @starts.step,
    layer,
  )
}

pub spec fn in_stacks(stacks: [Stack], piece: Piece) -> Int {
  stacks.sum(each => each.tally(piece))
}

pub fn Stack.of(bottom: Nest) -> Stack {
  claim every piece: Piece { result.tally(piece) == bottom.tally(piece) }
  claim result.starts.count == 1 and result.layer(0) == bottom

  Stack { starts: Entry { first: bottom.starts.first }, bottom }
}

pub fn Stack.layer(self, index: Int) -> Nest {
  Nest { ..@bottom, starts: Entry { ..@bottom.starts, first: @starts.piece(index) } }
}

// Adds a nest as the next layer if the stack can reproduce it exactly, and says whether it did.
pub fn Stack.extend(edit self, nest: Nest) -> Bool {
  claim if result {
    @starts.count == old @starts.count + 1 and @layer(old @starts.count) == nest
  } else {
    self == old self
  }

  // The layers that were already there keep their shape and their places.
  claim @bottom == old @bottom
  claim every index in 0..old @starts.count {
    every start: Piece {
      @starts.has_at(index, start) == (old @starts).has_at(index, start)
    }
  }

  claim if result {
    every piece: Piece { @tally(piece) == (old self).tally(piece) + nest.tally(piece) }
  }

  nest.has_shape_of(@bottom) and @starts.extend(nest.starts.first)
}

// Returns the same pieces, with no step that goes down the file. The longest is between layers, and
// the shortest is along a row.
pub fn Stack.in_file_order(self) -> Stack {
  claim every piece: Piece { result.tally(piece) == @tally(piece) }
  claim 0
    <= result.bottom.step.offset
    <= result.bottom.starts.step.offset
    <= result.starts.step.offset
  claim result.starts.first == result.bottom.starts.first

  is_falling = @starts.step.offset < 0
  bottom = @layer(if is_falling { @starts.count - 1 } else { 0 }).in_file_order()
  rising = if is_falling { @starts.reversed() } else { @starts }
  starts = Entry { ..rising, first: bottom.starts.first }
  prove every piece: Piece { Stack { starts, bottom }.tally(piece) == @tally(piece) } by {
    (row, rows) = (@bottom, @bottom.starts)
    if is_falling {
      tally.block_reverses(
        point(@starts.first),
        row.step,
        row.count,
        rows.step,
        rows.count,
        @starts.step,
        rising.step,
        rising.count,
      )
    }
  }

  if starts.step.offset >= bottom.starts.step.offset { return Stack { starts, bottom } }

  proof swaps_outer_sides(Stack { starts, bottom })
  Stack { starts: bottom.starts, bottom: Nest { ..bottom, starts }.in_file_order() }
}

// Adds the same pieces to `out` as nests. An index has nothing deeper, so this cuts the stack into
// as few slices as it can, which is just one if its layers are single rows.
pub fn Stack.cut(self, edit out: List<Nest>) {
  require @starts.first == @bottom.starts.first
  claim every piece: Piece {
    in_nests(out, piece) == in_nests(old out, piece) + @tally(piece)
  }

  // Its rows are along the longer side.
  is_flat = @bottom.starts.count == 1
  base = if @bottom.count < @bottom.starts.count { @bottom.transposed() } else { @bottom }
  if not is_flat and @starts.count <= base.starts.count {
    for index in 0..@starts.count {
      invariant every piece: Piece {
        in_nests(out, piece) == in_nests(old out, piece) + @tally_below(index, piece)
      }

      out.push(@layer(index))
    }

    return
  }

  spec sliced = Stack { starts: base.starts, bottom: Nest { ..base, starts: @starts } }
  proof swaps_outer_sides(sliced)
  for index in 0..base.starts.count {
    invariant every piece: Piece {
      in_nests(out, piece) == in_nests(old out, piece) + sliced.tally_below(index, piece)
    }

    out.push(@slice(base.row(index)))
  }
}

// Returns a row of the bottom layer, with the same row of all the others.
fn Stack.slice(self, row: Entry) -> Nest {
  claim every piece: Piece {
    result.tally(piece)
      == in_plane(piece, point(row.first), row.step, row.count, @starts.step, @starts.count)
  }

  starts = Entry { ..@starts, first: row.first }
  proof tally.plane_transposes(point(row.first), row.step, row.count, @starts.step, @starts.count)
  if row.count == 1 { Nest.of(starts) } else { Nest { starts, step: row.step, count: row.count } }
}

proof fn swaps_outer_sides(stack: Stack) {
  spec swapped = Stack {
    starts: stack.bottom.starts,
    bottom: Nest { ..stack.bottom, starts: stack.starts },
  }

  require stack.starts.first == stack.bottom.starts.first

  claim every piece: Piece { swapped.tally(piece) == stack.tally(piece) }

  (row, rows, layers) = (stack.bottom, stack.bottom.starts, stack.starts)
  first = point(layers.first)
  tally.block_swaps_outer(
    first, row.step, row.count, rows.step, rows.count, layers.step, layers.count,
  )
}
