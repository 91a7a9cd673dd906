// Runs that no Writer made, though their checksums are right. Their entries may share data, go
// through it backward, and reach the largest offsets and sequence numbers.

import random
import ./manywriters { File, Run, max_file_size }

import ./entries/entry { Entry, Piece, Step }
import ./entries/nest { Nest }
import ./storage/format { Encoder, Trailer, header }
import ./tests/helpers/chance { one_of }
import ./tests/helpers/pieces { pieces_of }

type Made = nest(Nest) | scatter(Piece, List<Size>)

// One of a piece's three numbers, and its steps along a row, between rows and between layers.
data Axis { first: Int, steps: List<Int> }

// The number stays from 0 to `limit`, and is often at one end of that.
fn any_axis(edit rng: random.Rng, counts: [Int], unit: Int, limit: Int, is_far: Bool) -> Axis {
  var room = limit, first = 0, reach = unit, steps = List<Int>()
  for count in counts {
    widest = room / max(count - 1, 1)
    size = if is_far and rng.chance(0.4) {
      widest / one_of(edit rng, [1, 1, 2, 3, 1 << 24, 1 << 26])
    } else {
      min(one_of(edit rng, [0, 1, unit, 2 * unit, 3 * unit, reach, reach, reach]), widest)
    }

    is_falling = rng.chance(0.25)
    steps.push(if is_falling { -size } else { size })
    if is_falling { first += (count - 1) * size }
    room -= (count - 1) * size
    reach = min(size, max_file_size / count) * count
  }

  slack = if is_far and rng.chance(0.5) { room } else { min(rng.below(3) * unit, room) }
  Axis { first: first + slack, steps }
}

// One to four nests that differ only in where they start, so that they may make a stack.
data Shape { length: Int, counts: List<Int>, is_scatter: Bool }

fn any_shape(edit rng: random.Rng, length: Int) -> Shape {
  if rng.chance(0.02) {
    return Shape { length: 4097, counts: [1, 1, 1], is_scatter: false }
  }

  is_scatter = rng.chance(0.25)
  count = one_of(edit rng, [1, 2, 3, 4, 12, 30])
  rows = if is_scatter or count == 1 { 1 } else { one_of(edit rng, [1, 2, 3, 5]) }
  layers = if is_scatter { 1 } else { one_of(edit rng, [1, 1, 3, 4]) }
  Shape { length, counts: [count, rows, layers], is_scatter }
}

fn Shape.data_size(self) -> Int { @length * @counts[0] * @counts[1] * @counts[2] }

fn Shape.any_entries(self, edit rng: random.Rng, data_size: Int, is_far: Bool) -> List<Made> {
  offset = any_axis(edit rng, @counts, @length, max_file_size - @length, is_far)
  sequence = any_axis(edit rng, @counts, 1, Int.max_value(), rng.chance(0.3))
  address = any_axis(edit rng, @counts, @length, data_size - @length, rng.chance(0.5))
  if @is_scatter {
    widest = if is_far and rng.chance(0.3) { max_file_size / @data_size() } else { 3 }
    gaps = List.filled_by(@counts[0] - 1, _ => Size(rng.below(widest)))
    first = Piece {
      offset: min(offset.first, max_file_size - @data_size() - gaps.sum() * @length),
      length: @length,
      sequence: sequence.first,
      address: header.size + min(address.first, data_size - @data_size()),
    }

    return [:scatter(first, gaps)]
  }

  steps = List.filled_by(3, at => {
    Step { offset: offset.steps[at], sequence: sequence.steps[at], address: address.steps[at] }
  })

  first = Piece {
    offset: offset.first,
    length: @length,
    sequence: sequence.first,
    address: header.size + address.first,
  }

  layers = Entry { first, step: steps[2], count: @counts[2] }
  List.filled_by(layers.count, layer => {
    starts = Entry { first: layers.piece(layer), step: steps[1], count: @counts[1] }
    Made.nest(Nest { starts, step: steps[0], count: @counts[0] })
  })
}

fn Made.pieces(self) -> List<Piece> {
  match self {
    :nest(nest) => pieces_of(nest)
    :scatter(first, gaps) => List.filled_by(gaps.size + 1, at => Piece {
      ..first,
      offset: first.offset + (at + gaps[..at].sum()) * first.length,
      address: first.address + at * first.length,
    })
  }
}

fn are_in_order(pieces: [Piece]) -> Bool {
  every at in 1..pieces.size {
    pieces[at].address >= pieces[at - 1].address + pieces[at - 1].length
  }
}

fn run_of(worker: Size, workers: Size, data: [u8], entries: [Made]) -> Run {
  var encoder = Encoder.new()
  for each in entries {
    match each {
      :nest(nest) => encoder.add(nest)
      :scatter(first, gaps) => encoder.add_scatter(first, gaps)
    }
  }

  index = encoder.bytes
  trailer = Trailer { worker, workers, data_end: header.size + data.size, index_size: index.size }

  Run.from_bytes(concat([header, data, index, format.encode_trailer(trailer, index)]), 1)
    else panic("whole")
}

// The pieces that have an offset, and the best sequence number and worker, each with its byte.
data Best { rank: (Int, Int), tied: List<(Piece, u8)> = [] }

fn paint(edit file: Map<Int, Best>, worker: Int, piece: Piece, data: [u8]) {
  rank: (Int, Int) = (piece.sequence, worker)
  for at in 0..piece.length {
    edit best = file.get_or_insert(piece.offset + at, Best { rank })
    if rank > best.rank { best = Best { rank } }
    if rank == best.rank {
      best.tied.push((piece, data[piece.address - header.size + at]))
    }
  }
}

// The later write wins. Pieces that share data weren't written in any order, so then any will do.
fn Best.allows(self, byte: u8) -> Bool {
  tied = @tied.sorted_by(each => each.0.address)
  winners = if are_in_order(tied.map(each => each.0)) { tied.last_items(1) } else { tied[..] }
  winners.any(each => each.1 == byte)
}

fn expect_read(file: File, expected: Map<Int, Best>, offset: Size, size: Size) {
  var out = List.filled(size, u8(0xee))
  filled = file.read_into(offset, edit out)
  expect filled == min(size, file.size() - offset)
  for at, byte in out[..filled] {
    expect if expected.get(offset + at) is some(best) { best.allows(byte) } else { byte == 0 }
  }
}

fn expect_made_up_file(seed: u64) {
  var rng = random.new(seed), runs = List<Run>(), expected = Map<Int, Best>()
  (workers, is_far, usual) = (rng.between(1, 3), rng.chance(0.5), rng.between(1, 3))
  for worker in 0..workers {
    shapes = List.filled_by(rng.between(1, 3), _ => {
      length = if rng.chance(0.8) { usual } else { rng.between(1, 9) }
      any_shape(edit rng, length)
    })

    data = rng.bytes(shapes.sum(shape => shape.data_size()))
    entries = shapes.flat_map(shape => shape.any_entries(edit rng, data.size, is_far))
    runs.push(run_of(worker, workers, data, entries))
    if not are_in_order(
      entries.filter(each => each is :scatter(_, _)).flat_map(each => each.pieces())
    ) {
      expect File.open(runs) fails :damaged_index(_)
      return
    }

    for piece in entries.flat_map(each => each.pieces()) {
      paint(edit expected, worker, piece, data)
    }
  }

  (file, offsets) = (File.open(runs), expected.keys())
  expect file.size() - 1 == offsets.max()
  expect_read(file, expected, 0, 2000)
  expect_read(file, expected, max(file.size() - 2000, 0), 2001)
  for _ in 0..60 {
    size = one_of(edit rng, [1, 2, 3, 8, 40, 200])
    expect_read(file, expected, max(one_of(edit rng, offsets) - rng.below(size), 0), size)
  }
}

test "made-up runs whose entries are in range open, and read as those entries say" (seed: u64) {
  for later in 0..10 { expect_made_up_file(seed +% u64(later)) }
}

// The two entries have the very same piece at offset 10. Which of them was taken to win it used to
// depend on the range that was resolved, and so the byte a period later went to the loser.
test "two entries that share a piece don't change who wins the other bytes" {
  rising = Entry {
    first: Piece { offset: 0, length: 1, sequence: 1, address: header.size },
    step: Step { offset: 2, sequence: 2, address: 1 },
    count: 30,
  }

  var entries: List<Made> = [:nest(Nest.of(rising))]
  for layer in 0..4 {
    first = Piece {
      offset: 170 - 48 * layer,
      length: 1,
      sequence: 11 + layer,
      address: header.size + 1,
    }

    starts = Entry { first, step: Step { offset: -24, sequence: 1 }, count: 2 }
    step = Step { offset: 2, sequence: -1, address: 1 }
    entries.push(:nest(Nest { starts, step, count: 12 }))
  }

  file = File.open([run_of(0, 1, List.filled_by(126, at => u8(at)), entries)])
  for at in 5..30 { expect file.read(2 * at, 1) == [u8(at)] }
}
