// A pile has the same pieces whatever the order of its sides.

part of pile

spec fn are_alike(first: Point, these: [Side; max_sides], those: [Side; max_sides]) -> Bool {
  every piece: Piece {
    in_sides(piece, first, these) == in_sides(piece, first, those)
  }
}

proof fn inner_sides_swap(first: Point, a: Side, b: Side, c: Side, d: Step, n: Int) {
  claim every piece: Piece {
    in_pile(piece, first, a, b, c, d, n) == in_pile(piece, first, b, a, c, d, n)
      and in_pile(piece, first, a, b, c, d, n) == in_pile(piece, first, a, c, b, d, n)
  }

  if n > 0 {
    inner_sides_swap(first, a, b, c, d, n - 1)
    last = first.moved(d, n - 1)
    tally.block_swaps_inner(last, a.step, a.count, b.step, b.count, c.step, c.count)
    tally.block_swaps_outer(last, a.step, a.count, b.step, b.count, c.step, c.count)
  }
}

// A longer third side adds a layer to each stack, and those layers make a block.
proof fn third_side_grows(piece: Piece, first: Point, a: Side, b: Side, c: Side, d: Step, n: Int) {
  spec shorter = if c.count == 1 {
    0
  } else {
    in_pile(piece, first, a, b, Side { ..c, count: c.count - 1 }, d, n)
  }

  spec top = first.moved(c.step, c.count - 1)

  claim in_pile(piece, first, a, b, c, d, n)
    == shorter + in_block(piece, top, a.step, a.count, b.step, b.count, d, n)

  if n > 0 { third_side_grows(piece, first, a, b, c, d, n - 1) }
}

proof fn outer_sides_swap(piece: Piece, first: Point, a: Side, b: Side, c: Side, d: Side) {
  decreases c.count
  claim in_pile(piece, first, a, b, c, d.step, d.count)
    == in_pile(piece, first, a, b, d, c.step, c.count)

  third_side_grows(piece, first, a, b, c, d.step, d.count)
  if c.count > 1 {
    outer_sides_swap(piece, first, a, b, Side { ..c, count: c.count - 1 }, d)
  }
}

proof fn inner_sides_commute(first: Point, a: Side, b: Side, c: Side, those: [Side; max_sides]) {
  require is_permutation(those, [a, b, c, those[3]])
  claim are_alike(first, [a, b, c, those[3]], those)

  (d, n) = (those[3].step, those[3].count)
  inner_sides_swap(first, a, b, c, d, n)
  inner_sides_swap(first, b, c, a, d, n)
  inner_sides_swap(first, c, a, b, d, n)
}

proof fn sides_commute(first: Point, these: [Side; max_sides], those: [Side; max_sides]) {
  require is_permutation(those, these)
  claim are_alike(first, these, those)

  // The side that ends up outermost is moved out first.
  (a, b, c, d, last) = (these[0], these[1], these[2], these[3], those[3])
  prove these.count_of(last) == those.count_of(last)
  if last == d {
    inner_sides_commute(first, a, b, c, those)
  } else {
    (x, y) = if last == a { (b, c) } else if last == b { (a, c) } else { (a, b) }
    inner_sides_commute(first, x, y, last, these)
    prove every piece: Piece {
      in_sides(piece, first, [x, y, last, d]) == in_sides(piece, first, [x, y, d, last])
    } by {
      outer_sides_swap(piece, first, x, y, last, d)
    }

    inner_sides_commute(first, x, y, d, those)
  }
}
