// How a worker's run is laid out:
//
//   header   eight fixed bytes
//   data     the pieces' bytes, in the order that they were written
//   index    the entries, one after another
//   padding  zeros, so that the trailer ends a block
//   trailer  the file's name, its size and the other fields of Trailer as 64-bit numbers, a CRC-32C
//            of the index and all of those, and the magic bytes. The numbers are little-endian.
//
// The header keeps an unfinished run from having the very bytes of a run that it holds. Runs that
// end with the old magic bytes have no header, name or name's size. An address counts from the
// start of the run.
//
// Once a worker has committed, its data has records among it, which record.stet describes, and may
// have abandoned writes. Its trailer then has other magic bytes, and only such a trailer stores
// `attempt` and `skipped`, after the name's size. A record has one too, for its own segment.
//
// An entry is a Nest or a Scatter. A nest is a series of varints:
//
//   the length of a piece, and the count of pieces in a row
//   the step to its first piece from the previous entry's first piece
//   if the count is over 1, the step between pieces, and the count of rows
//   if there's more than one row, the step between rows
//
// A scatter starts with a zero, which no length is. Then it has:
//
//   the length of a piece, the count of pieces, and the step to its first piece, as a nest does
//   a byte with the number of bits in each gap
//   the gaps, packed from the lowest bit on, and zeros to the end of the last byte
//
// Each scatter's data comes after that of the scatters before it.
//
// A step is an offset, a sequence number and an address, each in zigzag form.

must only panic explicitly

part proofs/format

import crc
import cursor { Cursor }
import leb128

import ../entries/entry { Entry, Length, Piece, Sequence, Step, max_size }
import ../entries/nest { Nest, in_nests }
import ../entries/scatter { Scatter, in_scatter }
import ../entries/tally { in_plane, point }

pub const header = "MWF2-RUN"

const magic = "MWF2"
const old_magic = "MWF1"
const committed_magic = "MWFC"
const record_magic = "MWFE"
const scatter_mark = 0
const fields_size = 4 * 8
const extras_size = 2 * 8
const max_step_size = 3 * 10
const max_moving_nests = 16

// The end of a trailer, which every version has.
const fixed_size = fields_size + 4 + magic.size

// What the first entry's first piece is measured from.
const origin = Piece { offset: 0, length: 1, sequence: 0, address: 0 }

// `skipped` counts the bytes between the header and `data_end` that the index leaves out. If it
// `is_in_record`, and not at the end of a closed run, those are all the bytes before that record's
// segment.
pub data Trailer {
  worker: Size,
  workers: Size,
  data_end: Size,
  index_size: Size,
  name: Text = "",
  attempt: Size = 0,
  skipped: Size = 0,
  is_in_record: Bool = false,
}

fn Trailer.has_extras(self) -> Bool { @is_in_record or @attempt > 0 or @skipped > 0 }

fn Trailer.magic(self) -> Str {
  if @is_in_record { record_magic } else if @has_extras() { committed_magic } else { magic }
}

pub type Fault = unfinished | damaged

// A run's index once it's read.
pub data Index { trailer: Trailer, nests: List<Nest>, scatters: List<Scatter> }

// How many times the index of a run stands for a piece.
pub spec fn Index.tally(self, run: [u8], piece: Piece) -> Int {
  in_nests(@nests, piece) + @scatters.sum(each => each.tally(run, piece))
}

pub type Encoder {
  pub readonly bytes: List<u8> = [],
  pub readonly count: Int = 0,
  previous: Piece = origin,
  stored: ProofOnly<List<Stored>> = proof_only([]),
}
  claim @bytes == index_bytes(@stored) and @previous == last_start(@stored)
  claim every each in @stored { each.is_well_formed() }

// How many times the entries that it was given stand for a piece.
pub spec fn Encoder.tally(self, piece: Piece) -> Int { in_stored(@stored, piece) }

pub fn Encoder.new() -> Encoder {
  claim every piece: Piece { result.tally(piece) == 0 }

  Encoder {}
}

pub fn Encoder.add(edit self, nest: Nest) {
  require nest.count > 1 or nest.starts.count == 1
  claim every piece: Piece { @tally(piece) == (old self).tally(piece) + nest.tally(piece) }

  put_nest(edit @bytes, @previous, nest)
  @previous = nest.starts.first
  @count += 1
  @stored = proof_only(@stored + [:nest(nest)])
}

pub fn Encoder.add_all(edit self, nests: [Nest]) {
  require nests.all(nest => nest.count > 1 or nest.starts.count == 1)
  claim every piece: Piece {
    @tally(piece) == (old self).tally(piece) + in_nests(nests, piece)
  }

  for nest in nests { @add(nest) }
}

// Adds a scatter, which has a piece after each of the gaps.
pub fn Encoder.add_scatter(edit self, first: Piece, gaps: [Size]) {
  require gaps.size < scatter.max_count
  claim every piece: Piece {
    @tally(piece) == (old self).tally(piece) + in_scatter(piece, first, gaps)
  }

  bits = scatter.Bits.of(scatter.bits_for(gaps)) else panic("a gap is shorter than a file")
  @bytes.push(scatter_mark)
  put_head(edit @bytes, @previous, first, gaps.size + 1)
  @bytes.push(u8(bits))
  spec gaps_at = @bytes.size
  scatter.pack(gaps, bits, edit @bytes)
  @previous = first
  spec packed = Packed { first, count: gaps.size + 1, bits, gaps: @bytes[gaps_at..] }
  @count += 1
  @stored = proof_only(@stored + [:scatter(packed)])
}

fn put_nest(edit out: List<u8>, previous: Piece, nest: Nest) {
  claim out == old out + nest_bytes(previous, nest)

  put_head(edit out, previous, nest.starts.first, nest.count)
  if nest.count == 1 { return }

  put_step(edit out, nest.step)
  leb128.put(edit out, u64(nest.starts.count))
  if nest.starts.count > 1 { put_step(edit out, nest.starts.step) }
}

fn put_head(edit out: List<u8>, previous: Piece, first: Piece, count: Length) {
  claim out == old out + head_bytes(previous, first, count)

  leb128.put(edit out, u64(first.length))
  leb128.put(edit out, u64(count))
  put_step(edit out, Step.between(previous, first))
}

fn put_step(edit out: List<u8>, step: Step) {
  claim out == old out + step_bytes(step.offset, step.sequence, step.address)

  put_signed(edit out, step.offset)
  put_signed(edit out, step.sequence)
  put_signed(edit out, step.address)
}

fn put_signed(edit out: List<u8>, number: Int) {
  claim out == old out + signed_bytes(number)

  leb128.put_zigzag(edit out, number)
}

// Returns how many more bytes an index of these nests could take if they were elsewhere in the file
// and the run. That only allows for a frame's worth of them to move apart from each other.
pub fn slack_for(nests: [Nest]) -> Size {
  var steps = List<u8>(), previous = origin
  counted = nests.first_items(max_moving_nests)
  for nest in counted {
    put_step(edit steps, Step.between(previous, nest.starts.first))
    previous = nest.starts.first
  }

  Size.of(counted.size * max_step_size - steps.size) else panic("a varint has at most 10 bytes")
}

pub fn encode_trailer(trailer: Trailer, index: [u8]) -> List<u8> {
  claim ends_with_trailer(result, trailer)

  var out = copy trailer.name.bytes
  out.put_le64(u64(trailer.name.size))
  if trailer.has_extras() {
    out.put_le64(u64(trailer.attempt))
    out.put_le64(u64(trailer.skipped))
  }

  out.put_le64(u64(trailer.worker))
  out.put_le64(u64(trailer.workers))
  out.put_le64(u64(trailer.data_end))
  out.put_le64(u64(trailer.index_size))
  out.put_le32(checksum(index, out))
  out.extend(trailer.magic())
  out
}

pub spec fn has_fields(bytes: [u8], trailer: Trailer) -> Bool {
  bytes.size >= fields_size
    and bytes.load_le64(0) == trailer.worker
    and bytes.load_le64(8) == trailer.workers
    and bytes.load_le64(16) == trailer.data_end
    and bytes.load_le64(24) == trailer.index_size
}

spec fn ends_with_name(bytes: [u8], name: [u8]) -> Bool {
  bytes.size >= name.size + 8
    and bytes.load_le64(bytes.size - 8) == name.size
    and bytes[bytes.size - 8 - name.size..bytes.size - 8] == name
}

spec fn ends_with_name_and_extras(bytes: [u8], trailer: Trailer) -> Bool {
  if not trailer.has_extras() { return ends_with_name(bytes, trailer.name.bytes) }

  bytes.size >= extras_size
    and ends_with_name(bytes[..bytes.size - extras_size], trailer.name.bytes)
    and bytes.load_le64(bytes.size - 16) == trailer.attempt
    and bytes.load_le64(bytes.size - 8) == trailer.skipped
}

pub spec fn ends_with_trailer(bytes: [u8], trailer: Trailer) -> Bool {
  bytes.size >= fixed_size
    and ends_with_name_and_extras(bytes[..bytes.size - fixed_size], trailer)
    and has_fields(bytes[bytes.size - fixed_size..], trailer)
    and bytes.ends_with(trailer.magic())
}

// Whether a run ends with this trailer, and has this index where that says.
pub spec fn is_run_of(run: [u8], trailer: Trailer, index: [u8]) -> Bool {
  ends_with_trailer(run, trailer) and index_in(run, trailer) == index
}

fn checksum(index: [u8], fields: [u8]) -> u32 { crc.crc32c(crc.crc32c(0, index), fields) }

// An old run's data may begin with anything, even a header, so only its end tells it from a new
// one.
fn is_old(run: [u8]) -> Bool { run.ends_with(old_magic) }

pub fn data_start(run: [u8]) -> Size {
  if is_old(run) { 0 } else { header.size }
}

// Reads a run's trailer and its index. Anyone can make a run, so even if the checksum is right,
// nothing here is taken on trust. If it `is_in_record`, the run has to stop at a record's trailer.
pub fn decode(run: [u8], is_in_record: Bool = false) -> Index fails Fault {
  claim never panics
  claim if succeeds {
    result.trailer.worker < result.trailer.workers and result.trailer.data_end <= run.size
  }

  claim if succeeds {
    every nest in result.nests { is_within(nest, data_start(run), result.trailer.data_end) }
  }

  claim if succeeds {
    every each in result.scatters {
      is_scatter_within(each, data_start(run), result.trailer.data_end)
    }
  }

  // Decoding gives back the pieces that were encoded.
  claim every written: Trailer, encoder: Encoder {
    if succeeds and is_run_of(run, written, encoder.bytes) {
      result.trailer == written
        and every piece: Piece { result.tally(run, piece) == encoder.tally(piece) }
    }
  }

  is_closed = run.ends_with(magic) or run.ends_with(committed_magic) or is_old(run)
  has_magic = if is_in_record { run.ends_with(record_magic) } else { is_closed }
  if run.size < fixed_size or not has_magic { fail :unfinished }
  if not (run.starts_with(header) or is_old(run)) { fail :damaged }

  (body_size, trailer) = cut_trailer(run)
  index_end = trailer.data_end + trailer.index_size
  if index_end > body_size or trailer.worker >= trailer.workers { fail :damaged }

  index = run[trailer.data_end..index_end]
  checksum_at = run.size - fixed_size + fields_size
  if run.load_le32(checksum_at) != checksum(index, run[body_size..checksum_at]) { fail :damaged }

  // Another run's trailer may fit this one's index, and an idle worker's fits any run. Then the
  // bytes that it doesn't account for are here.
  if (run[index_end..body_size].max() else 0) != 0 { fail :damaged }

  decode_index(run, trailer.data_end, data_start(run), trailer) catch cursor.Error(_) {
    fail Fault.damaged
  }
}

// Whether a run was closed by a worker that never committed. An earlier version's has no header, so
// a saved run among its data may have records that are just where they say.
pub fn is_closed_with_no_commit(run: [u8]) -> Bool {
  if run.ends_with(committed_magic) { return false }

  _ = decode(run) catch _ { return false }
  true
}

// Reads an index that isn't in its run yet, and also returns the bytes that have its scatters'
// gaps.
pub fn read_back(encoder: Encoder, trailer: Trailer) -> (Index, List<u8>) {
  proved require trailer.index_size == encoder.bytes.size
  claim result.0.trailer == trailer
  claim every piece: Piece { result.0.tally(result.1, piece) == encoder.tally(piece) }

  var bytes = copy encoder.bytes
  bytes.grow_by(fixed_size, 0)
  index = decode_index(bytes, 0, header.size, trailer) catch _ {
    panic("a writer's index is valid")
  }

  (index, bytes)
}

// Takes a run that ends with some magic bytes, and returns where its trailer starts and what it is.
fn cut_trailer(run: [u8]) -> (Int, Trailer) fails Fault {
  require run.size >= fixed_size
  claim if succeeds { 0 <= result.0 <= run.size - fixed_size }
  claim every written: Trailer {
    if succeeds and ends_with_trailer(run, written) { result.1 == written }
  }

  fields_at = run.size - fixed_size
  is_in_record = run.ends_with(record_magic)
  has_extras = is_in_record or run.ends_with(committed_magic)
  name_end =
    Size.of(if has_extras { fields_at - extras_size } else { fields_at }) else fail :damaged
  (start, name) = if is_old(run) { (fields_at, "") } else { cut_name(run[..name_end]) }
  fields = run[fields_at..fields_at + fields_size]
  trailer = Trailer {
    worker: field_at(fields, 0),
    workers: field_at(fields, 8),
    data_end: field_at(fields, 16),
    index_size: field_at(fields, 24),
    name,
    attempt: if has_extras { field_at(run, name_end) } else { 0 },
    skipped: if has_extras { field_at(run, name_end + 8) } else { 0 },
    is_in_record,
  }

  (start, trailer)
}

// Takes bytes that end with a name and its size, and returns where the name starts and what it is.
fn cut_name(bytes: [u8]) -> (Int, Str) fails Fault {
  if bytes.size < 8 { fail :damaged }

  end = bytes.size - 8
  start = Size.of(end - field_at(bytes, end)) else fail :damaged
  (start, bytes[start..end].utf8() else fail :damaged)
}

fn field_at(fields: [u8], at: Size) -> Size fails Fault {
  require at + 8 <= fields.size

  Size.of(fields.load_le64(at)) else fail :damaged
}

// Reads the index that's `at` a place in the run, whose data begins at `start`.
fn decode_index(run: [u8], at: Size, start: Size, trailer: Trailer) -> Index {
  require at + trailer.index_size + fixed_size <= run.size
  claim every encoder: Encoder {
    if succeeds and run[at..at + trailer.index_size] == encoder.bytes {
      every piece: Piece { result.tally(run, piece) == encoder.tally(piece) }
    }
  }

  claim if succeeds { result.trailer == trailer }
  claim if succeeds {
    every nest in result.nests { is_within(nest, start, trailer.data_end) }
  }

  claim if succeeds {
    every each in result.scatters { is_scatter_within(each, start, trailer.data_end) }
  }

  index_end = at + trailer.index_size
  var input = cursor.new(run[at..index_end])
  var nests = List<Nest>(), scatters = List<Scatter>()
  var previous = origin, scattered_end: Int = start
  var unclaimed = Size.of(trailer.data_end - start - trailer.skipped) else fail Fault.damaged
  proof nothing_is_read(run, index_end, input.rest)
  while not input.is_at_end() {
    decreases input.remaining()

    // The prover finds this by itself, but it's what each step below keeps true.
    invariant PartlyDecoded { nests, scatters, previous, rest: input.rest }.is_right(
      run,
      index_end,
      run[at..index_end],
    )

    spec before = PartlyDecoded { nests, scatters, previous, rest: input.rest }
    var size: Size? = none
    if input.rest[0] == scatter_mark {
      each = decode_scatter(edit input, previous, run[..index_end + fixed_size])
      proof scatter_is_read(before, run, index_end, run[at..index_end], each, input.rest)
      bytes = data_size_of(each.count, 1, each.first) else fail Fault.damaged

      // A roster gives a tie to the later scatter, so that has to be the later write.
      if each.first.address < scattered_end { fail Fault.damaged }

      scattered_end = each.first.address + bytes
      if scattered_end > trailer.data_end { fail Fault.damaged }

      size = bytes
      previous = each.first
      scatters.push(each)
    } else {
      nest = decode_nest(edit input, previous)
      proof nest_is_read(before, run, index_end, run[at..index_end], nest, input.rest)
      size = data_size_of(nest.count, nest.starts.count, nest.starts.first)
      previous = nest.starts.first
      nests.push(checked(nest, start, trailer.data_end))
    }

    // This keeps a short run from describing more pieces than could ever be resolved.
    unclaimed = Size.of(unclaimed - (size else fail Fault.damaged)) else fail Fault.damaged
  }

  if unclaimed != 0 { fail Fault.damaged }
  Index { trailer, nests, scatters }
}

// Returns an entry's first piece and its count.
fn decode_head(edit input: Cursor, previous: Piece) -> (Piece, Length) {
  claim every first: Piece, count: Length {
    if (old input.rest).starts_with(head_bytes(previous, first, count)) {
      succeeds
        and result == (first, count)
        and old input.rest == head_bytes(previous, first, count) + input.rest
    }
  }

  claim if succeeds { input.remaining() < (old input).remaining() }

  length = decode_length(edit input)
  count = decode_length(edit input)
  first = moved(Piece { ..previous, length }, decode_step(edit input), 1) else fail Fault.damaged
  (first, count)
}

// `run` goes on for a trailer's size past the end of the input.
fn decode_scatter(edit input: Cursor, previous: Piece, run: [u8]) -> Scatter {
  require input.remaining() + fixed_size <= run.size
  claim if succeeds {
    reads_scatter(previous, old input.rest, input.rest, run.size - fixed_size, result)
  }

  claim if succeeds { input.remaining() < (old input).remaining() }

  _ = input.u8()
  (first, pieces) = decode_head(edit input, previous)
  count = scatter.Count.of(pieces) else fail Fault.damaged
  bits = scatter.Bits.of(input.u8()) else fail Fault.damaged
  gaps_at = run.size - fixed_size - input.remaining()
  _ = input.bytes(scatter.packed_size(count, bits))
  end = scatter.end_of(first, count, bits, run[gaps_at..]) else fail Fault.damaged
  Scatter { first, count, bits, gaps_at, end }
}

fn decode_nest(edit input: Cursor, previous: Piece) -> Nest {
  claim if succeeds { reads_nest(previous, old input.rest, input.rest, result) }
  claim if succeeds { input.remaining() < (old input).remaining() }

  (first, count) = decode_head(edit input, previous)
  if count == 1 { return Nest.of(Entry { first }) }

  step = decode_step(edit input)
  rows = decode_length(edit input)
  row_step = if rows > 1 { decode_step(edit input) } else { Step {} }
  Nest { starts: Entry { first, step: row_step, count: rows }, step, count }
}

fn data_size_of(count: Length, rows: Length, first: Piece) -> Size? {
  pieces = try Int(count).checked_mul(rows)
  Size.of(try pieces.checked_mul(first.length))
}

// The pieces are evenly spaced both ways, so if the four corners are in range, then they all are.
fn checked(nest: Nest, start: Size, end: Size) -> Nest fails Fault {
  claim if succeeds { result == nest and is_within(nest, start, end) }

  top_left = nest.starts.first
  top_right = moved(top_left, nest.step, nest.count - 1) else fail :damaged
  bottom_left = moved(top_left, nest.starts.step, nest.starts.count - 1) else fail :damaged
  bottom_right = moved(bottom_left, nest.step, nest.count - 1) else fail :damaged
  corners = [top_left, top_right, bottom_left, bottom_right]
  if not corners.all(corner => fits(corner, start, end)) { fail :damaged }
  nest
}

fn decode_step(edit input: Cursor) -> Step {
  claim every step: Step {
    if (old input.rest).starts_with(step_bytes(step.offset, step.sequence, step.address)) {
      succeeds
        and result == step
        and old input.rest == step_bytes(step.offset, step.sequence, step.address) + input.rest
    }
  }

  offset = decode_signed(edit input)
  sequence = decode_signed(edit input)
  Step { offset, sequence, address: decode_signed(edit input) }
}

fn decode_signed(edit input: Cursor) -> Int {
  claim every number: Int {
    if (old input.rest).starts_with(signed_bytes(number)) {
      succeeds and result == number and old input.rest == signed_bytes(number) + input.rest
    }
  }

  input.zigzag_varint()
}

fn decode_length(edit input: Cursor) -> Length {
  claim every length: Length {
    if (old input.rest).starts_with(leb128.encoding(length)) {
      succeeds and result == length and old input.rest == leb128.encoding(length) + input.rest
    }
  }

  Length.of(input.varint()) else fail Fault.damaged
}

// Returns the piece that's some steps on, or none if one of its numbers is out of range.
fn moved(piece: Piece, step: Step, times: Size) -> Piece? {
  Piece {
    offset: try Size.of(i128(piece.offset) + i128(times) * i128(step.offset)),
    length: piece.length,
    sequence: try Sequence.of(i128(piece.sequence) + i128(times) * i128(step.sequence)),
    address: try Size.of(i128(piece.address) + i128(times) * i128(step.address)),
  }
}

fn fits(piece: Piece, start: Size, end: Size) -> Bool {
  piece.offset + piece.length <= max_size and start <= piece.address <= end - piece.length
}

// Whether all the bytes of each of a nest's pieces are in a range of the run.
pub spec fn is_within(nest: Nest, start: Int, end: Int) -> Bool {
  every row in 0..nest.starts.count {
    every index in 0..nest.count {
      start
        <= nest.starts.first.address + row * nest.starts.step.address + index * nest.step.address
        <= end - nest.starts.first.length
    }
  }
}

// The same for a scatter, whose pieces lie side by side.
pub spec fn is_scatter_within(given: Scatter, start: Int, end: Int) -> Bool {
  start <= given.first.address <= end - given.count * given.first.length
}
