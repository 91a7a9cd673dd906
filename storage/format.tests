import ../writing/nester { Nester }

const samples: List<Entry> = [
  Entry {
    first: Piece { offset: 900, length: 4, sequence: 7, address: header.size },
    step: Step { offset: -100, sequence: 2, address: 4 },
    count: 3,
  },
  Entry {
    first: Piece {
      offset: max_size - 2,
      length: 2,
      sequence: Int.max_value(),
      address: header.size + 12,
    },
  },
  Entry { first: Piece { offset: 0, length: 1, sequence: 0, address: header.size + 14 } },
]

const sample_data_size = 15
const sample_data_end = header.size + sample_data_size

fn encode(entries: [Entry]) -> List<u8> {
  var encoder = Encoder.new()
  for entry in entries { encoder.add(Nest.of(entry)) }
  encoder.bytes
}

// Returns a run that has the right checksum, whatever its index says.
fn run_with(index: [u8]) -> List<u8> {
  trailer = Trailer { worker: 1, workers: 2, data_end: sample_data_end, index_size: index.size }
  concat([header, List.filled(sample_data_size, u8('d')), index, encode_trailer(trailer, index)])
}

test "an index reads back as it was written" {
  Index { trailer, nests, .. } = decode(run_with(encode(samples)))
  expect nests == samples.map(entry => Nest.of(entry))
  expect trailer.worker == 1 and trailer.workers == 2 and trailer.data_end == sample_data_end
}

test "an entry's bytes are as the format says" {
  expect encode(samples[..1]) == [4, 3, 0x88, 0x0e, 14, 16, 0xc7, 0x01, 4, 8, 1]
}

test "a run that's cut short anywhere is unfinished" {
  run = run_with(encode(samples))
  for size in 0..run.size { expect decode(run[..size]) fails :unfinished }
}

test "any flipped bit in the header, the index or the trailer is noticed" {
  run = run_with(encode(samples))
  for at in 0..run.size {
    if header.size <= at < sample_data_end { continue }

    for bit in 0..8 {
      var damaged = copy run
      damaged[at] ^= u8(1 << bit)
      if at < run.size - magic.size {
        expect decode(damaged) fails :damaged
      } else {
        expect decode(damaged) fails :unfinished
      }
    }
  }
}

// The samples' data is followed by five bytes that the index leaves out.
fn run_with_extras(attempt: Size, skipped: Size, is_in_record: Bool) -> (List<u8>, Trailer) {
  index = encode(samples)
  plain = Trailer { worker: 1, workers: 2, data_end: sample_data_end + 5, index_size: index.size }
  trailer = Trailer { ..plain, name: "md", attempt, skipped, is_in_record }
  data = List.filled(sample_data_size + 5, u8('d'))
  (concat([header, data, index, encode_trailer(trailer, index)]), trailer)
}

test "a trailer's extras read back, and a record's trailer never passes for a run's" {
  is_in_record = each(false, true)
  (run, trailer) = run_with_extras(each(0, 3), 5, is_in_record)
  expect decode(run, is_in_record).trailer == trailer
  expect decode(run, not is_in_record) fails :unfinished
}

test "an index has to account for all the data that isn't skipped" {
  expect decode(run_with_extras(1, each(0, 4, 6, max_size), false).0) fails :damaged
}

test "any flipped bit in a trailer with extras is noticed" {
  is_in_record = each(false, true)
  (run, trailer) = run_with_extras(3, 5, is_in_record)
  for bit in 8 * trailer.data_end..8 * run.size {
    var damaged = copy run
    damaged[bit / 8] ^= u8(1 << (bit % 8))
    expect decode(damaged, is_in_record: false) fails :damaged | :unfinished
    expect decode(damaged, is_in_record: true) fails :damaged | :unfinished
  }
}

test "an index that's impossible is refused, even with the right checksum" {
  stride = samples[0]
  forged = each(
    Entry { ..stride, step: Step { ..stride.step, offset: -451 } },
    Entry { ..stride, step: Step { ..stride.step, offset: Int.max_value() } },
    Entry { ..stride, step: Step { ..stride.step, sequence: -4 } },
    Entry { ..stride, step: Step { ..stride.step, address: 6 } },
    Entry { ..stride, step: Step { ..stride.step, address: -1 } },
    Entry { ..stride, first: Piece { ..stride.first, offset: max_size - 3 } },
    Entry { ..stride, first: Piece { ..stride.first, address: header.size - 1 } },
    Entry { ..stride, count: 2 },
    Entry { ..stride, step: Step {}, count: max_size },
  )

  expect decode(run_with(encode([forged] + samples[1..]))) fails :damaged
}

test "an index that ends inside an entry is refused" {
  index = encode(samples)
  for size in 0..index.size { expect decode(run_with(index[..size])) fails :damaged }
}

fn nest_of(rows: Length, count: Length, row_offset: Int) -> Nest {
  first = Piece { offset: 100, length: 1, sequence: 0, address: header.size }
  starts = Entry { first, step: Step { offset: row_offset, address: count }, count: rows }
  Nest { starts, step: Step { offset: -2, address: 1 }, count }
}

fn run_of(nest: Nest) -> List<u8> {
  var encoder = Encoder.new()
  encoder.add(nest)
  run_with(encoder.bytes)
}

test "rows of one shape are stored once, and read back as one nest" {
  nest = each(nest_of(3, 5, 20), nest_of(5, 3, 20))
  rows = List.filled_by(nest.starts.count, index => nest.row(index))
  var nester = Nester.new(), nests = List<Nest>()
  for row in rows { nester.add(Nest.of(row), edit nests) }
  nester.flush(edit nests)
  expect nests == [nest] and decode(run_of(nest)).nests == [nest]
}

test "a nest is refused if its far corner is out of range, or it has too many pieces" {
  expect decode(run_of(nest_of(3, 5, -46))) succeeds
  expect decode(run_of(nest_of(3, 5, -47))) fails :damaged
  expect decode(run_of(nest_of(max_size, max_size, 0))) fails :damaged
}

const scatter_start = Piece { offset: 10, length: 3, sequence: 1, address: header.size }

fn index_of_scatter(first: Piece, gaps: [Size]) -> List<u8> {
  var encoder = Encoder.new()
  encoder.add_scatter(first, gaps)
  encoder.bytes
}

test "a scatter's bytes are as the format says" {
  expect index_of_scatter(scatter_start, [5, 0, 7, 2]) == [0, 3, 5, 20, 2, 16, 3, 0xc5, 0x05]
}

test "a scatter reads back as it was written, however many bits its gaps take" {
  wide = (1 << each(0..54)) - 1
  run = run_with(index_of_scatter(scatter_start, [wide / 3, 0, wide, 0]))
  [only] = decode(run).scatters else panic("there's one")
  pieces = only.pieces(run)
  slots = [0, wide / 3 + 1, wide / 3 + 2, wide / 3 + wide + 3, wide / 3 + wide + 4]
  expect pieces == List.filled_by(5, at => Piece {
    ..scatter_start,
    offset: 10 + 3 * slots[at],
    address: header.size + 3 * at,
  })

  expect only.end == pieces[4].offset + 3
}

test "a scatter is refused if it's cut short, or goes past the data or the largest file" {
  index = index_of_scatter(scatter_start, [5, 0, 7, 2])
  for size in 0..index.size { expect decode(run_with(index[..size])) fails :damaged }

  last_start = max_size - 3 * 19
  expect decode(run_with(index_of_scatter(Piece { ..scatter_start, offset: last_start }, [
    5, 0, 7, 2,
  ]))) succeeds
  forged = each(
    Piece { ..scatter_start, offset: last_start + 1 },
    Piece { ..scatter_start, address: header.size + 1 },
    Piece { ..scatter_start, address: header.size - 1 },
  )
  expect decode(run_with(index_of_scatter(forged, [5, 0, 7, 2]))) fails :damaged
  expect decode(run_with(index_of_scatter(scatter_start, [max_size - 1; 4]))) fails :damaged
}

test "scatters are refused unless each one's data comes after the last one's" {
  (first, second) = each((0, 6), (0, 3), (9, 0))
  var encoder = Encoder.new()
  encoder.add_scatter(Piece { ..scatter_start, address: header.size + first }, [0])
  encoder.add_scatter(Piece { ..scatter_start, address: header.size + second }, [0, 0])
  run = run_with(encoder.bytes)
  if second == 6 { expect decode(run) succeeds } else { expect decode(run) fails :damaged }
}
