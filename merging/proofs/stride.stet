// What it means for strides to keep an entry's pieces, or the bytes of them that show.

part of stride

spec fn Stride.tally(self, piece: Piece) -> Int {
  @nest.stacked_tally(@between_layers, @layers, piece)
}

pub spec fn in_strides(strides: [Stride], piece: Piece) -> Int {
  strides.sum(each => each.tally(piece))
}

// Whether no piece overlaps the next along any side.
pub spec fn is_spread_out(nest: Nest) -> Bool {
  (nest.count == 1 or is_clear(nest.step, nest))
    and (nest.starts.count == 1 or is_clear(nest.starts.step, nest))
}

pub spec fn is_stack_spread_out(stack: Stack) -> Bool {
  bottom = stack.bottom
  stack.starts.first == bottom.starts.first
    and is_clear(bottom.step, bottom)
    and is_clear(bottom.starts.step, bottom)
    and is_clear(stack.starts.step, bottom)
}

spec fn is_clear(step: Step, nest: Nest) -> Bool {
  max(step.offset, -step.offset) >= nest.starts.first.length
}

spec fn in_columns(nest: Nest, from: Int, to: Int, piece: Piece) -> Int {
  first = point(nest.starts.first).moved(nest.step, from)
  in_plane(piece, first, nest.step, to - from, nest.starts.step, nest.starts.count)
}

proof fn columns_split(nest: Nest, from: Int, to: Int) {
  require 0 <= from <= to
  claim every piece: Piece {
    in_columns(nest, 0, to, piece)
      == in_columns(nest, 0, from, piece) + in_columns(nest, from, to, piece)
  }
}

spec fn nth(entry: Entry, index: Int) -> Point { point(entry.first).moved(entry.step, index) }

spec fn byte_of(entry: Entry, index: Int, skipped: Int) -> Point {
  piece = nth(entry, index)
  Point { ..piece, offset: piece.offset + skipped, length: 1, address: piece.address + skipped }
}

// Whether a piece has all of a part's bytes, with the same sequence number and addresses.
spec fn holds(piece: Point, part: Point) -> Bool {
  0 <= part.offset - piece.offset <= piece.length - part.length
    and part.sequence == piece.sequence
    and part.address - piece.address == part.offset - piece.offset
}

spec fn is_part_of(part: Point, entry: Entry) -> Bool {
  any index in 0..entry.count { holds(nth(entry, index), part) }
}

spec fn is_kept(kept: (Entry, Piece?), byte: Point) -> Bool {
  is_part_of(byte, kept.0) or kept.1 is some(whole) and holds(point(whole), byte)
}

spec fn is_beaten(entry: Entry, index: Int, skipped: Int) -> Bool {
  any other in 0..entry.count { takes_byte(entry, other, index, skipped) }
}

spec fn takes_byte(entry: Entry, other: Int, index: Int, skipped: Int) -> Bool {
  (rival, piece) = (nth(entry, other), nth(entry, index))
  0 <= other < entry.count
    and other != index
    and rival.offset <= piece.offset + skipped < rival.offset + rival.length
    and (rival.sequence, rival.address) >= (piece.sequence, piece.address)
}

proof fn neighbors_are_rivals(entry: Entry) {
  claim every index in 0..entry.count, skipped in 0..entry.first.length {
    if takes_byte(entry, index - 1, index, skipped)
        or takes_byte(entry, index + 1, index, skipped) {
      is_beaten(entry, index, skipped)
    }
  }
}
