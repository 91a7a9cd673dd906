// Pieces that are evenly spaced in up to four ways, such as a worker's rows of each plane, of each
// grid, of each frame.

part proofs/pile

import ./entry { Entry, Length, Piece, Step, min_stride_count }
import ./nest { Nest, in_nests }
import ./stack { Stack, in_stacks }
import ./tally { Point, in_block, point }

pub const max_sides = 4

const max_grids = 8

pub data Side { step: Step = Step {}, count: Length = 1 }

// The sides go from the innermost of the worker's loops to the outermost, so a row is along the
// first. Any that aren't used come last, and have a count of 1.
pub data Pile { first: Piece, sides: [Side; max_sides] = [Side {}; max_sides] }

// How many times it stands for a piece.
pub spec fn Pile.tally(self, piece: Piece) -> Int { in_sides(piece, point(@first), @sides) }

pub spec fn in_sides(piece: Piece, first: Point, sides: [Side; max_sides]) -> Int {
  in_pile(piece, first, sides[0], sides[1], sides[2], sides[3].step, sides[3].count)
}

pub spec fn in_pile(piece: Piece, first: Point, a: Side, b: Side, c: Side, d: Step, n: Int) -> Int {
  if n <= 0 { return 0 }

  in_pile(piece, first, a, b, c, d, n - 1)
    + in_block(piece, first.moved(d, n - 1), a.step, a.count, b.step, b.count, c.step, c.count)
}

// Returns a pile of the first stacks, for as long as they're alike and evenly spaced.
pub fn Pile.of_first(stacks: [Stack]) -> Pile {
  claim result.sides[3].count <= stacks.size and every piece: Piece {
    result.tally(piece) == in_stacks(stacks[..result.sides[3].count], piece)
  }

  (row, rows, layers) = sides_of(stacks[0])
  var starts = Entry { first: stacks[0].starts.first }
  for at, next in stacks[1..] {
    invariant starts.count == at + 1 and every piece: Piece {
      in_pile(piece, point(starts.first), row, rows, layers, starts.step, starts.count)
        == in_stacks(stacks[..starts.count], piece)
    }

    if sides_of(next) != (row, rows, layers) or not starts.extend(next.starts.first) { break }
  }

  Pile { first: starts.first, sides: [row, rows, layers, Side.of(starts)] }
}

fn sides_of(given: Stack) -> (Side, Side, Side) {
  row = Side { step: given.bottom.step, count: given.bottom.count }
  (row, Side.of(given.bottom.starts), Side.of(given.starts))
}

fn Side.of(series: Entry) -> Side { Side { step: series.step, count: series.count } }

// How many steps a piece is from the first, along each side.
pub type Place = [Size; max_sides]

// Whether the steps give exactly this piece at a place, which may be past the ends of the sides.
pub inline fn Pile.has_at(self, place: Place, piece: Piece) -> Bool {
  piece.length == @first.length
    and i128(piece.offset - @first.offset) == @distance(place, step => step.offset)
    and i128(piece.sequence - @first.sequence) == @distance(place, step => step.sequence)
    and i128(piece.address - @first.address) == @distance(place, step => step.address)
}

// There may be no piece at the place, and then an Int needn't hold this.
inline fn Pile.distance(self, place: Place, part: pure fn(Step) -> Int) -> i128 {
  i128(place[0]) * i128(part(@sides[0].step))
    + i128(place[1]) * i128(part(@sides[1].step))
    + i128(place[2]) * i128(part(@sides[2].step))
    + i128(place[3]) * i128(part(@sides[3].step))
}

pub fn Pile.used_sides(self) -> Int { @sides.count(side => side.count > 1) }

pub fn Pile.piece_count(self) -> Int {
  @sides[0].count * @sides[1].count * @sides[2].count * @sides[3].count
}

fn Pile.sides_by_step(self) -> [Side; max_sides] {
  claim is_permutation(result, @sides)

  var sides = @sides
  sides.sort_by(side => side.step.offset.abs())
  sides
}

// Whether its sides are the rows, planes, grids and frames that `cut` takes four sides for. If they
// were, say, the fields of each atom in each frame, that cut would cost entries for every frame.
pub fn Pile.is_frames_of_grids(self) -> Bool {
  [rows, planes, grids, _] = @sides_by_step()
  @used_sides() == max_sides
    and min(rows.count, planes.count) >= min_stride_count
    and grids.count <= max_grids
}

// Adds the same pieces to `out` as nests.
//
// Opening can only put three sides back together, so all the workers have to cut a fourth the same
// way. They all have as many grids and as many frames, so it's whichever of those are fewer.
pub fn Pile.cut(self, edit out: List<Nest>) {
  claim every piece: Piece {
    in_nests(out, piece) == in_nests(old out, piece) + @tally(piece)
  }

  var sides = @sides
  if @used_sides() == max_sides {
    sides = @sides_by_step()
    if sides[2].count <= sides[3].count { sides.swap(2, 3) }
  }

  proof sides_commute(point(@first), @sides, sides)
  [row, rows, layers, stacks] = sides
  for index in 0..stacks.count {
    invariant every piece: Piece {
      in_nests(out, piece)
        == in_nests(old out, piece)
          + in_pile(piece, point(@first), row, rows, layers, stacks.step, index)
    }

    first = stacks.from(@first).piece(index)
    bottom = Nest { starts: rows.from(first), step: row.step, count: row.count }
    Stack { starts: layers.from(first), bottom }.cut(edit out)
  }
}

fn Side.from(self, first: Piece) -> Entry { Entry { first, step: @step, count: @count } }
