import random

import ../storage/format { Trailer }
import ../tests/helpers/pieces { pieces_of }

data Write { offset: Int, length: Int = 1, sequence: Int }

// Returns the nests of the writes' index, and checks that it stands for exactly those writes.
fn indexed(writes: [Write]) -> List<Nest> {
  var indexer = Indexer.new(), pieces = List<Piece>(), address: Int = format.header.size
  for Write { offset, length, sequence } in writes {
    piece = Piece { offset, length, sequence, address }
    indexer.add(piece)
    pieces.push(piece)
    address += length
  }

  encoded = indexer.finish().bytes
  trailer = Trailer { worker: 0, workers: 1, data_end: address, index_size: encoded.size }
  data = List.filled(address - format.header.size, u8(0))
  run = concat([format.header, data, encoded, format.encode_trailer(trailer, encoded)])
  index = format.decode(run)
  var found = index.nests.flat_map(pieces_of)
  for each in index.scatters { found.append(each.pieces(run)) }
  expect found.sorted_by(piece => piece.address) == pieces
  index.nests
}

fn repeated(writes: [Write], count: Int, offset_step: Int, sequence_step: Int = 0) -> List<Write> {
  List.filled_by(count * writes.size, at => {
    (write, round) = (writes[at % writes.size], at / writes.size)
    offset = write.offset + round * offset_step
    Write { ..write, offset, sequence: write.sequence + round * sequence_step }
  })
}

// The steps are so few that sides and headers often line up.
fn any_loops(edit rng: random.Rng) -> List<Write> {
  var writes: List<Write> = [Write { offset: 10_000, sequence: 10_000 }]
  for _ in 0..rng.between(1, 5) {
    if rng.chance(0.2) {
      offset = writes[0].offset + rng.between(-3, 3)
      writes.insert(0, Write { ..writes[0], offset, length: rng.between(1, 2) })
    }

    count = rng.between(1, if writes.size < 8 and rng.chance(0.1) { 150 } else { 4 })
    writes = repeated(writes, count, rng.between(-6, 6), rng.between(-2, 2) / 2)
  }

  writes
}

// The loops may stop anywhere, and be followed by others. One piece may be off by one, or one in
// every few from there on, or they may drift further and further.
fn any_broken_loops(edit rng: random.Rng) -> List<Write> {
  var writes = any_loops(edit rng)
  if rng.chance(0.3) { writes.truncate(rng.between(1, writes.size)) }

  (from, period) = (rng.below(writes.size), rng.between(2, 4))
  (kind, field) = (rng.below(4), rng.below(5))
  for at, edit write in writes[from..] {
    error = [0, Int(at == 0), Int(at % period == 0), at / period][kind]
    match field {
      0 => write.length += min(error, 1)
      1 | 2 => write.offset += error
      else => write.sequence += error
    }
  }

  if rng.chance(0.3) { writes.append(any_loops(edit rng)) }
  writes
}

test "an index has the exact offsets, lengths and precedence of any nested loops" (seed: u64) {
  var rng = random.new(seed)
  for _ in 0..100 { _ = indexed(any_broken_loops(edit rng)) }
}

const origin = Write { offset: 0, sequence: 0 }

test "frames may have sequence numbers so far apart that the next wouldn't fit an Int" {
  grids = repeated(repeated(repeated([origin], 3, 2), 3, 10), 2, 100)
  frames = repeated(grids, 3, 1000, Int.max_value() / 2)
  expect indexed(frames + [Write { offset: 3000, sequence: Int.max_value() }]).size == 2 * 3 + 1
}

// They have four sides, as frames of grids do.
test "evenly spaced fields of each atom are an entry each, however many atoms and frames" {
  (vectors, count) = (each(2, 3), each(30, 60))
  atom = repeated(repeated([origin], 3, 2), vectors, 10)
  expect indexed(repeated(repeated(atom, 40, 100), count, 5000, 1)).size == 3 * vectors
}

test "arrays in turn that the framer hands back are still at most an entry each" {
  arrays = each(2, 3, 16)
  atoms = repeated(repeated([origin], arrays, 10_000), 400, 3)
  others = repeated([Write { offset: 500_000, length: 2, sequence: 0 }], atoms.size, 5)
  expect indexed(atoms + others).size <= arrays + 1

  // Now the streaks begin partway through a round.
  expect indexed([Write { offset: 77, sequence: 0 }] + atoms + others).size <= arrays + 2
}
