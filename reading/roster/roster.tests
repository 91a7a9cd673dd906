import ../../entries/scatter { Scatter }

// Scatters of 256 pieces of one byte, whose addresses are this far apart.
fn scatters(count: Int, spacing: Int) -> List<Scattered> {
  List.filled_by(count, at => {
    first = Piece { offset: 256 * at, length: 1, sequence: 0, address: spacing * at }
    scatter = Scatter { first, count: 256, bits: 0, gaps_at: 0, end: first.offset + 256 }
    Scattered { worker: 0, scatter }
  })
}

test "a source has as many pieces as a slot can number, and then another starts" {
  (sources, first_slots) = number_pieces(scatters(257, 256)) else panic("there are few")
  expect sources.map(source => source.address) == [0, 65_536]
  expect first_slots[255..] == [0x1_ff00, 0x2_0000]
}

test "there's no roster if a slot couldn't number the sources" {
  given = scatters(65_536, 257)
  expect number_pieces(given[1..])?.1.last() == 0xffff_0000
  expect number_pieces(given) is none
}
