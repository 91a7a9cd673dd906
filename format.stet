// How a worker's run is laid out:
//
//   data     the pieces' bytes, in the order that they were written
//   index    the entries, one after another
//   padding  zeros, so that the trailer ends a block
//   trailer  the fields of Trailer as 64-bit numbers, a CRC-32C of the index and those fields, and
//            the magic bytes. The numbers are little-endian.
//
// An entry is a series of varints: its length, its count, the step to its first piece from the
// previous entry's first piece, and, if the count is over 1, its own step. A step is an offset, a
// sequence number and an address, each in zigzag form.

must only panic explicitly

import crc
import cursor { Cursor }
import leb128

import ./entry { Entry, Length, Piece, Sequence, Step, max_size }

const magic = "MWF1"
const fields_size = 4 * 8
const trailer_size = fields_size + 4 + magic.size

// What the first entry's first piece is measured from.
const origin = Piece { offset: 0, length: 1, sequence: 0, address: 0 }

pub data Trailer { worker: Size, workers: Size, data_size: Size, index_size: Size }
pub type Fault = unfinished | damaged

pub type Encoder { pub readonly bytes: List<u8> = [], previous: Piece = origin }

pub fn Encoder.new() -> Encoder { Encoder {} }

pub fn Encoder.add(edit self, entry: Entry) {
  leb128.put(edit @bytes, u64(entry.first.length))
  leb128.put(edit @bytes, u64(entry.count))
  put_step(edit @bytes, Step.between(@previous, entry.first))
  if entry.count > 1 { put_step(edit @bytes, entry.step) }
  @previous = entry.first
}

fn put_step(edit out: List<u8>, step: Step) {
  for number in [step.offset, step.sequence, step.address] { leb128.put_zigzag(edit out, number) }
}

pub fn encode_trailer(trailer: Trailer, index: [u8]) -> List<u8> {
  var out = List<u8>()
  for field in [trailer.worker, trailer.workers, trailer.data_size, trailer.index_size] {
    out.put_le64(u64(field))
  }

  out.put_le32(checksum(index, out))
  out.extend(magic)
  out
}

fn checksum(index: [u8], fields: [u8]) -> u32 { crc.crc32c(crc.crc32c(0, index), fields) }

// Reads a run's trailer and its index. Anyone can make a run, so even if the checksum is right,
// nothing here is taken on trust.
pub fn decode(run: [u8]) -> (Trailer, List<Entry>) fails Fault {
  claim if succeeds {
    result.0.worker < result.0.workers and result.0.data_size <= run.size
  }

  claim if succeeds {
    every entry in result.1 { is_within(entry, result.0.data_size) }
  }

  if run.size < trailer_size or not run.ends_with(magic) { fail :unfinished }

  body_size = run.size - trailer_size
  fields = run[body_size..body_size + fields_size]
  trailer = Trailer {
    worker: field_at(fields, 0),
    workers: field_at(fields, 8),
    data_size: field_at(fields, 16),
    index_size: field_at(fields, 24),
  }

  index_end = trailer.data_size + trailer.index_size
  if index_end > body_size or trailer.worker >= trailer.workers { fail :damaged }

  index = run[trailer.data_size..index_end]
  if run.load_le32(body_size + fields_size) != checksum(index, fields) { fail :damaged }

  entries = decode_index(index, trailer.data_size) catch cursor.Error(_) { fail Fault.damaged }
  (trailer, entries)
}

fn field_at(fields: [u8], at: Size) -> Size fails Fault {
  require at + 8 <= fields.size

  Size.of(fields.load_le64(at)) else fail :damaged
}

fn decode_index(index: [u8], data_size: Size) -> List<Entry> {
  claim if succeeds {
    every entry in result { is_within(entry, data_size) }
  }

  var input = cursor.new(index), entries = List<Entry>(), previous = origin, unclaimed = data_size
  while not input.is_at_end() {
    decreases input.remaining()

    length = Length.of(input.varint()) else fail Fault.damaged
    count = Length.of(input.varint()) else fail Fault.damaged
    first = moved(Piece { ..previous, length }, decode_step(edit input), 1) else fail Fault.damaged
    step = if count > 1 { decode_step(edit input) } else { Step {} }
    last = moved(first, step, count - 1) else fail Fault.damaged
    if not (fits(first, data_size) and fits(last, data_size)) { fail Fault.damaged }

    // This keeps a short run from describing more pieces than could ever be resolved.
    unclaimed = Size.of(i128(unclaimed) - i128(count) * i128(length)) else fail Fault.damaged
    entries.push(Entry { first, step, count })
    previous = first
  }

  if unclaimed != 0 { fail Fault.damaged }
  entries
}

fn decode_step(edit input: Cursor) -> Step {
  offset = input.zigzag_varint()
  sequence = input.zigzag_varint()
  Step { offset, sequence, address: input.zigzag_varint() }
}

// Returns the piece that's some steps on, or none if one of its numbers is out of range.
fn moved(piece: Piece, step: Step, times: Size) -> Piece? {
  Piece {
    offset: try Size.of(i128(piece.offset) + i128(times) * i128(step.offset)),
    length: piece.length,
    sequence: try Sequence.of(i128(piece.sequence) + i128(times) * i128(step.sequence)),
    address: try Size.of(i128(piece.address) + i128(times) * i128(step.address)),
  }
}

fn fits(piece: Piece, data_size: Size) -> Bool {
  piece.offset + piece.length <= max_size and piece.address + piece.length <= data_size
}

// Whether all the bytes of each of an entry's pieces are in the run's data.
pub spec fn is_within(entry: Entry, data_size: Int) -> Bool {
  every index in 0..entry.count {
    0 <= entry.first.address + index * entry.step.address <= data_size - entry.first.length
  }
}
