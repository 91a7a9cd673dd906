// Counts how often nested loops reach a piece. Only claims use this: two things stand for the same
// pieces, with none lost or repeated, if every piece has the same tally in both.

part proofs/tally

import ./entry { Piece, Step }

// A piece, or a step between two, with no limits on its numbers.
pub spec data Point { offset: Int, length: Int, sequence: Int, address: Int }

pub spec fn point(piece: Piece) -> Point {
  Point {
    offset: piece.offset,
    length: piece.length,
    sequence: piece.sequence,
    address: piece.address,
  }
}

pub spec fn Point.moved(self, step: Step, times: Int) -> Point {
  Point {
    offset: @offset + times * step.offset,
    length: @length,
    sequence: @sequence + times * step.sequence,
    address: @address + times * step.address,
  }
}

// The tally of a piece in one loop, which takes `count` steps from `first`.
pub spec fn in_row(piece: Piece, first: Point, step: Step, count: Int) -> Int {
  if count <= 0 { return 0 }

  in_row(piece, first, step, count - 1) + Int(first.moved(step, count - 1) == point(piece))
}

// The same for two and three loops, from the innermost out. Each has a step and a count.
pub spec fn in_plane(piece: Piece, first: Point, a: Step, m: Int, b: Step, n: Int) -> Int {
  if n <= 0 { return 0 }

  in_plane(piece, first, a, m, b, n - 1) + in_row(piece, first.moved(b, n - 1), a, m)
}

pub spec fn in_block(
  piece: Piece,
  first: Point,
  a: Step,
  l: Int,
  b: Step,
  m: Int,
  c: Step,
  n: Int,
) -> Int {
  if n <= 0 { return 0 }

  in_block(piece, first, a, l, b, m, c, n - 1) + in_plane(piece, first.moved(c, n - 1), a, l, b, m)
}
