// Lists the pieces that entries stand for, by plain arithmetic.

import /entries/entry { Piece }
import /entries/nest { Nest }

// Row after row.
pub fn pieces_of(nest: Nest) -> List<Piece> {
  (first, across, down) = (nest.starts.first, nest.step, nest.starts.step)
  List.filled_by(nest.starts.count * nest.count, number => {
    (row, at) = (number / nest.count, number % nest.count)
    Piece {
      offset: first.offset + row * down.offset + at * across.offset,
      length: first.length,
      sequence: first.sequence + row * down.sequence + at * across.sequence,
      address: first.address + row * down.address + at * across.address,
    }
  })
}

// In the order of the run, so that two lists of nests can be compared.
pub fn sorted_pieces(nests: [Nest]) -> List<Piece> {
  nests.flat_map(pieces_of).sorted_by(piece => (piece.address, piece.offset))
}
