// A stride of nests. A worker that owns a block of a 3D grid, or writes its atoms in frame after
// frame, makes a long series of entries that differ only in where they start. One that writes its
// blocks of several grids, or in every frame, makes such a series of nests.

import ./entry { Entry, Piece }
import ./nest { Nest }

// Stands for a copy of `bottom` from each of the pieces of `starts`.
pub data Stack { starts: Entry, bottom: Nest }

pub fn Stack.of(bottom: Nest) -> Stack {
  claim result.starts.count == 1 and result.layer(0) == bottom

  Stack { starts: Entry { first: bottom.starts.first }, bottom }
}

pub fn Stack.layer(self, index: Int) -> Nest {
  Nest { ..@bottom, starts: Entry { ..@bottom.starts, first: @starts.piece(index) } }
}

// Adds a nest as the next layer if the stack can reproduce it exactly, and says whether it did.
pub fn Stack.extend(edit self, nest: Nest) -> Bool {
  claim if result {
    @starts.count == old @starts.count + 1 and @layer(old @starts.count) == nest
  } else {
    self == old self
  }

  // The layers that were already there keep their shape and their places.
  claim @bottom == old @bottom
  claim every index in 0..old @starts.count {
    every start: Piece {
      @starts.has_at(index, start) == (old @starts).has_at(index, start)
    }
  }

  nest.has_shape_of(@bottom) and @starts.extend(nest.starts.first)
}

pub fn Stack.each_layer(self, emit: fn(Nest)) {
  for index in 0..@starts.count { emit(@layer(index)) }
}

// Returns the same pieces, with no step that goes down the file. The longest is between layers, and
// the shortest is along a row.
pub fn Stack.in_file_order(self) -> Stack {
  is_falling = @starts.step.offset < 0
  bottom = @layer(if is_falling { @starts.count - 1 } else { 0 }).in_file_order()
  rising = if is_falling { @starts.reversed() } else { @starts }
  starts = Entry { ..rising, first: bottom.starts.first }
  if starts.step.offset >= bottom.starts.step.offset { return Stack { starts, bottom } }

  Stack { starts: bottom.starts, bottom: Nest { ..bottom, starts }.in_file_order() }
}

// Emits the same pieces as nests. An index has nothing deeper, so this cuts the stack into as few
// slices as it can, which is just one if its layers are single rows.
pub fn Stack.cut(self, emit: fn(Nest)) {
  if @bottom.starts.count == 1 { return emit(@slice(@bottom.row(0))) }

  // Its rows are along the longer side.
  base = if @bottom.count < @bottom.starts.count { @bottom.transposed() } else { @bottom }
  if @starts.count <= base.starts.count { return @each_layer(emit) }

  for index in 0..base.starts.count { emit(@slice(base.row(index))) }
}

// Returns a row of the bottom layer, with the same row of all the others.
fn Stack.slice(self, row: Entry) -> Nest {
  starts = Entry { ..@starts, first: row.first }
  if row.count == 1 { Nest.of(starts) } else { Nest { starts, step: row.step, count: row.count } }
}
