// Pieces that are evenly spaced in up to four ways, such as a worker's rows of each plane, of each
// grid, of each frame.

import ./collapser { min_stride_count }
import ./entry { Entry, Length, Piece, Step }
import ./nest { Nest }
import ./stack { Stack }

pub const max_sides = 4

const max_grids = 8

pub data Side { step: Step = Step {}, count: Length = 1 }

// The sides go from the innermost of the worker's loops to the outermost, so a row is along the
// first. Any that aren't used come last, and have a count of 1.
pub data Pile { first: Piece, sides: [Side; max_sides] = [Side {}; max_sides] }

// How many steps a piece is from the first, along each side.
pub type Place = [Size; max_sides]

// Whether the steps give exactly this piece at a place, which may be past the ends of the sides.
pub inline fn Pile.has_at(self, place: Place, piece: Piece) -> Bool {
  piece.length == @first.length
    and i128(piece.offset - @first.offset) == @distance(place, step => step.offset)
    and i128(piece.sequence - @first.sequence) == @distance(place, step => step.sequence)
    and i128(piece.address - @first.address) == @distance(place, step => step.address)
}

// There may be no piece at the place, and then an Int needn't hold this.
inline fn Pile.distance(self, place: Place, part: pure fn(Step) -> Int) -> i128 {
  i128(place[0]) * i128(part(@sides[0].step))
    + i128(place[1]) * i128(part(@sides[1].step))
    + i128(place[2]) * i128(part(@sides[2].step))
    + i128(place[3]) * i128(part(@sides[3].step))
}

pub fn Pile.used_sides(self) -> Int { @sides.count(side => side.count > 1) }

pub fn Pile.piece_count(self) -> Int {
  @sides[0].count * @sides[1].count * @sides[2].count * @sides[3].count
}

fn Pile.sides_by_step(self) -> [Side; max_sides] {
  var sides = @sides
  sides.sort_by(side => side.step.offset.abs())
  sides
}

// Whether its sides are the rows, planes, grids and frames that `cut` takes four sides for. If they
// were, say, the fields of each atom in each frame, that cut would cost entries for every frame.
pub fn Pile.is_frames_of_grids(self) -> Bool {
  [rows, planes, grids, _] = @sides_by_step()
  @used_sides() == max_sides
    and min(rows.count, planes.count) >= min_stride_count
    and grids.count <= max_grids
}

// Emits the same pieces as nests.
//
// Opening can only put three sides back together, so all the workers have to cut a fourth the same
// way. They all have as many grids and as many frames, so it's whichever of those are fewer.
pub fn Pile.cut(self, emit: fn(Nest)) {
  var sides = @sides
  if @used_sides() == max_sides {
    sides = @sides_by_step()
    if sides[2].count <= sides[3].count { sides.swap(2, 3) }
  }

  [row, rows, layers, stacks] = sides
  for index in 0..stacks.count {
    first = stacks.from(@first).piece(index)
    bottom = Nest { starts: rows.from(first), step: row.step, count: row.count }
    Stack { starts: layers.from(first), bottom }.cut(emit)
  }
}

fn Side.from(self, first: Piece) -> Entry { Entry { first, step: @step, count: @count } }
