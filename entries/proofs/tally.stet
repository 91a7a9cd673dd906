// Loops reach the same pieces if they're split, reversed or nested in another order.

part of tally

pub proof fn row_splits(first: Point, step: Step, m: Int, n: Int) {
  require 0 <= m <= n
  claim every piece: Piece {
    in_row(piece, first, step, n)
      == in_row(piece, first, step, m) + in_row(piece, first.moved(step, m), step, n - m)
  }

  if n > m { row_splits(first, step, m, n - 1) }
}

pub proof fn plane_splits(first: Point, a: Step, l: Int, b: Step, m: Int, n: Int) {
  require 0 <= m <= n
  claim every piece: Piece {
    in_plane(piece, first, a, l, b, n)
      == in_plane(piece, first, a, l, b, m) + in_plane(piece, first.moved(b, m), a, l, b, n - m)
  }

  if n > m { plane_splits(first, a, l, b, m, n - 1) }
}

pub proof fn plane_transposes(first: Point, a: Step, m: Int, b: Step, n: Int) {
  claim every piece: Piece {
    in_plane(piece, first, a, m, b, n) == in_plane(piece, first, b, n, a, m)
  }
}

pub proof fn block_swaps_inner(first: Point, a: Step, l: Int, b: Step, m: Int, c: Step, n: Int) {
  claim every piece: Piece {
    in_block(piece, first, a, l, b, m, c, n) == in_block(piece, first, b, m, a, l, c, n)
  }

  if n > 0 {
    block_swaps_inner(first, a, l, b, m, c, n - 1)
    plane_transposes(first.moved(c, n - 1), a, l, b, m)
  }
}

pub proof fn block_swaps_outer(first: Point, a: Step, l: Int, b: Step, m: Int, c: Step, n: Int) {
  claim every piece: Piece {
    in_block(piece, first, a, l, b, m, c, n) == in_block(piece, first, a, l, c, n, b, m)
  }
}

pub spec fn are_opposite(a: Step, b: Step) -> Bool {
  a.offset == -b.offset and a.sequence == -b.sequence and a.address == -b.address
}

pub proof fn row_reverses(first: Point, step: Step, back: Step, n: Int) {
  require are_opposite(step, back)
  claim every piece: Piece {
    in_row(piece, first, step, n) == in_row(piece, first.moved(step, n - 1), back, n)
  }

  if n > 0 {
    row_reverses(first, step, back, n - 1)
    row_splits(first.moved(step, n - 1), back, 1, n)
  }
}

pub proof fn plane_reverses_rows(first: Point, a: Step, back: Step, m: Int, b: Step, n: Int) {
  require are_opposite(a, back)
  claim every piece: Piece {
    in_plane(piece, first, a, m, b, n) == in_plane(piece, first.moved(a, m - 1), back, m, b, n)
  }

  if n > 0 {
    plane_reverses_rows(first, a, back, m, b, n - 1)
    row_reverses(first.moved(b, n - 1), a, back, m)
  }
}

pub proof fn block_splits(first: Point, a: Step, k: Int, b: Step, l: Int, c: Step, m: Int, n: Int) {
  require 0 <= m <= n
  claim every piece: Piece {
    in_block(piece, first, a, k, b, l, c, n)
      == in_block(piece, first, a, k, b, l, c, m)
        + in_block(piece, first.moved(c, m), a, k, b, l, c, n - m)
  }

  if n > m { block_splits(first, a, k, b, l, c, m, n - 1) }
}

pub proof fn block_reverses(
  first: Point,
  a: Step,
  l: Int,
  b: Step,
  m: Int,
  c: Step,
  back: Step,
  n: Int,
) {
  require are_opposite(c, back)
  claim every piece: Piece {
    in_block(piece, first, a, l, b, m, c, n)
      == in_block(piece, first.moved(c, n - 1), a, l, b, m, back, n)
  }

  if n > 0 {
    block_reverses(first, a, l, b, m, c, back, n - 1)
    block_splits(first.moved(c, n - 1), a, l, b, m, back, 1, n)
  }
}

pub proof fn block_reverses_rows(
  first: Point,
  a: Step,
  back: Step,
  l: Int,
  b: Step,
  m: Int,
  c: Step,
  n: Int,
) {
  require are_opposite(a, back)
  claim every piece: Piece {
    in_block(piece, first, a, l, b, m, c, n)
      == in_block(piece, first.moved(a, l - 1), back, l, b, m, c, n)
  }

  if n > 0 {
    block_reverses_rows(first, a, back, l, b, m, c, n - 1)
    plane_reverses_rows(first.moved(c, n - 1), a, back, l, b, m)
  }
}

pub proof fn transposes(first: Point, a: Step, l: Int, b: Step, m: Int) {
  claim every piece: Piece {
    in_plane(piece, first, a, l, b, m) == in_plane(piece, first, b, m, a, l)
  }

  claim every c: Step, n: Int, piece: Piece {
    in_block(piece, first, a, l, b, m, c, n) == in_block(piece, first, b, m, a, l, c, n)
  } by {
    block_swaps_inner(first, a, l, b, m, c, n)
  }
}

pub proof fn reverses_rows(first: Point, a: Step, back: Step, l: Int, b: Step, m: Int) {
  require are_opposite(a, back)
  claim every piece: Piece {
    in_plane(piece, first, a, l, b, m) == in_plane(piece, first.moved(a, l - 1), back, l, b, m)
  }

  claim every c: Step, n: Int, piece: Piece {
    in_block(piece, first, a, l, b, m, c, n)
      == in_block(piece, first.moved(a, l - 1), back, l, b, m, c, n)
  } by {
    block_reverses_rows(first, a, back, l, b, m, c, n)
  }

  plane_reverses_rows(first, a, back, l, b, m)
}
