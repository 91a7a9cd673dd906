// What a commit adds to a run, after the data of its segment:
//
//   index    the entries for that segment alone
//   padding  zeros, so that the footer ends a block
//   trailer  a segment's, as in format.stet
//   footer   the commit's number, where the last commit's record ends and where this one does, as
//            64-bit numbers, a CRC-32C of those, and the magic bytes
//
// Resuming adds a record with no pieces, which repeats the number of the commit that it goes on
// from. It points back to that commit, as the next one does, so all that's between is abandoned.
// Each record has the name that the file had when it was written, which a resume may change.
//
// A saved run that's among the data lies at least a header further on than it did, so its records
// aren't where they say that they are. They're later than that, and a record that's earlier shows
// that blocks were lost before it.

must only panic explicitly

import crc

import ../entries/entry { Piece }
import ./device { BlockSize, Stream }
import ./format { Encoder, Fault, Index, Trailer }

const magic = "MWFR"
const fields_size = 3 * 8
const footer_size = fields_size + 4 + magic.size

pub type Number = Int where it >= 0

// `previous` is where the record of the commit before it ends, or 0 if there's none.
pub data Record { number: Number, previous: Size, segment: Index }

// How many times it stands for a piece, in the run that it ends.
pub spec fn Record.tally(self, run: [u8], piece: Piece) -> Int {
  @segment.tally(without_footer(run), piece)
}

spec fn without_footer(run: [u8]) -> [u8] { run[..max(run.size - footer_size, 0)] }

// Whether a run ends with it, and has this index where its trailer says.
pub spec fn Record.ends(self, run: [u8], index: [u8]) -> Bool {
  ends_with_footer(run, @number, @previous, run.size)
    and format.is_run_of(without_footer(run), @segment.trailer, index)
}

spec fn ends_with_footer(bytes: [u8], number: Int, previous: Int, end: Int) -> Bool {
  bytes.size >= footer_size
    and bytes.load_le64(bytes.size - 32) == number
    and bytes.load_le64(bytes.size - 24) == previous
    and bytes.load_le64(bytes.size - 16) == end
    and bytes.ends_with(magic)
}

// One worker's commit, whose record ends at `end` in its run.
pub data Commit { number: Number, attempt: Size, end: Size }

// Writes the record after its segment's data, and returns where it ends. `index` is the segment's,
// encoded.
//
// Like segments have to be evenly spaced in the run, or their entries couldn't be joined. So their
// records are of one size, and each segment begins as far into a block as the first did.
pub fn Record.append_to(self, edit stream: Stream, index: [u8]) -> Size {
  proved require @segment.trailer.data_end == stream.size()
  proved require @segment.trailer.index_size == index.size
  claim stream.run.bytes.starts_with((old stream).written())
  claim stream.run.block_size == old stream.run.block_size
  claim result == stream.run.bytes.size and @ends(stream.run.bytes, index)

  stream.write(@encode(index, stream.run.block_size))
  stream.write(List.filled(format.header.size % stream.run.block_size, u8(0)))
  stream.run.bytes.size
}

fn Record.encode(self, index: [u8], block_size: BlockSize) -> List<u8> {
  claim (@segment.trailer.data_end + result.size) % block_size == 0
  claim ends_with_footer(result, @number, @previous, @segment.trailer.data_end + result.size)
  claim without_footer(result).starts_with(index)
  claim format.ends_with_trailer(without_footer(result), @segment.trailer)

  trailer = format.encode_trailer(@segment.trailer, index)

  // A resume's record begins with a zero, so that it can't complete one that a crash cut short.
  slack = 1 + format.slack_for(@segment.nests)
  unpadded_end = @segment.trailer.data_end + index.size + slack + trailer.size + footer_size
  padding = (-unpadded_end).floor_mod(block_size)
  footer = encode_footer(@number, @previous, unpadded_end + padding)
  concat([index, List.filled(slack + padding, u8(0)), trailer, footer])
}

fn encode_footer(number: Number, previous: Size, end: Number) -> List<u8> {
  claim result.size == footer_size and ends_with_footer(result, number, previous, end)

  var out = List<u8>()
  out.put_le64(u64(number))
  out.put_le64(u64(previous))
  out.put_le64(u64(end))
  out.put_le32(crc.crc32c(0, out))
  out.extend(magic)
  out
}

// Whether a run ends with a footer of its own, which may be damaged.
fn is_sealed(run: [u8]) -> Bool {
  run.size >= footer_size and run.ends_with(magic) and run.load_le64(run.size - 16) == run.size
}

// A saved run's footer never passes for that of a run which holds it.
pub proof fn held_footers_are_ignored(run: [u8], held_at: Size) {
  require 0 < held_at <= run.size and is_sealed(run[held_at..])

  claim not is_sealed(run)
}

// Returns where the footer that some bytes end with says that it ends, if it's whole.
fn stated_end(bytes: [u8]) -> u64? {
  if bytes.size < footer_size or not bytes.ends_with(magic) { return none }

  footer = bytes[bytes.size - footer_size..]
  is_whole = footer.load_le32(fields_size) == crc.crc32c(0, footer[..fields_size])
  if is_whole { footer.load_le64(16) } else { none }
}

// Whether a whole footer ends here, and was written further on.
spec fn is_early(run: [u8], end: Int) -> Bool {
  0 <= end <= run.size and stated_end(run[..end]) is some(stated) and stated > end
}

// Returns where a saved run starts, if one has a record that ends here.
fn held_start(run: [u8], end: Size) -> Size? {
  require end <= run.size

  stated = try Size.of(try stated_end(run[..end]))
  start = try Size.of(end - stated)
  if run[start..end].starts_with(format.header) { start } else { none }
}

// Whether a place is inside a saved run that starts after `from`.
spec fn is_held(run: [u8], from: Int, place: Int) -> Bool {
  any end in max(place, 0)..=run.size {
    held_start(run, end) is some(start) and from <= start < place
  }
}

// Whether blocks were lost from before a record that comes after `from`.
pub spec fn shows_loss(run: [u8], from: Int) -> Bool {
  any end in from + 1..=run.size { is_early(run, end) and not is_held(run, from, end) }
}

// `last_end` is where a run's last record that's in place ends, or 0 if there's none. If it
// `has_lost_blocks`, a record after that is earlier than it says.
pub data Tail { last_end: Size, has_lost_blocks: Bool }

// Searches a run from its end, as far back as its last record.
pub fn search(run: [u8]) -> Tail {
  claim result.last_end <= run.size and (result.last_end == 0 or is_sealed(run[..result.last_end]))
  claim every end in result.last_end + 1..=run.size { not is_sealed(run[..end]) }
  claim if shows_loss(run, result.last_end) { result.has_lost_blocks }
  claim if result.has_lost_blocks {
    any end in result.last_end + 1..=run.size { is_early(run, end) }
  }

  (last_end, misplaced) = find_footers(run)
  Tail { last_end, has_lost_blocks: any_is_early(run, last_end, misplaced) }
}

// Returns where the last footer that's in place ends, or 0, and where each whole one after it does.
fn find_footers(run: [u8]) -> (Size, List<Size>) {
  claim result.0 <= run.size and (result.0 == 0 or is_sealed(run[..result.0]))
  claim every end in result.0 + 1..=run.size { not is_sealed(run[..end]) }
  claim are_footers_after(run, result.0, result.1)

  var limit = run.size, misplaced = List<Size>()
  while run[..limit].find_last(magic[magic.size - 1]) is some(last) {
    decreases limit
    invariant limit <= run.size and every end in limit + 1..=run.size { not is_sealed(run[..end]) }
    invariant are_footers_after(run, limit, misplaced)

    if is_sealed(run[..=last]) { return (last + 1, misplaced) }
    if stated_end(run[..=last]) is not none { misplaced.push(last + 1) }
    limit = last
  }

  (0, misplaced)
}

// Whether these are the ends of all the whole footers after `from`, from the last back.
spec fn are_footers_after(run: [u8], from: Size, ends: [Size]) -> Bool {
  (every end in ends { from < end <= run.size })
    and (every at in 0..ends.size, before in 0..at { ends[at] < ends[before] })
    and every end in from + 1..=run.size { stated_end(run[..end]) is none or ends.has(end) }
}

// Whether one of those is earlier than it says. A saved run that was resumed after a loss has such
// footers too, so those among the data are passed over.
fn any_is_early(run: [u8], from: Size, ends: [Size]) -> Bool {
  proved require are_footers_after(run, from, ends)
  claim if shows_loss(run, from) { result }
  claim if result {
    any end in from + 1..=run.size { is_early(run, end) }
  }

  var limit = run.size
  for at, end in ends {
    invariant every done in ends[..at] { not is_early(run, done) or is_held(run, from, done) }
    invariant every next in ends[at..] { next <= limit or is_held(run, from, next) }

    if end > limit { continue }
    if stated_end(run[..end]) is some(stated) and stated > end { return true }
    if held_start(run, end) is some(start) and start >= from { limit = start }
  }

  false
}

// Whichever bytes a run loses from before a whole footer, that footer is then early.
pub proof fn losses_make_footers_early(run: [u8], kept: [u8]) {
  require is_sealed(run) and stated_end(run) is not none
  require footer_size <= kept.size < run.size
  require kept[kept.size - footer_size..] == run[run.size - footer_size..]

  claim is_early(kept, kept.size)
}

// Reads the record that a run ends with.
pub fn decode(run: [u8]) -> Record fails Fault {
  claim never panics
  claim if succeeds { result.previous < run.size }

  // Decoding gives back the record that was written.
  claim every written: Record, encoder: Encoder {
    if succeeds and written.ends(run, encoder.bytes) {
      (result.number, result.previous) == (written.number, written.previous)
        and result.segment.trailer == written.segment.trailer
        and every piece: Piece { result.tally(run, piece) == encoder.tally(piece) }
    }
  }

  if not is_sealed(run) or stated_end(run) is none { fail :damaged }

  (body, footer) = (run[..run.size - footer_size], run[run.size - footer_size..])
  number = Number.of(footer.load_le64(0)) else fail :damaged
  previous = Size.of(footer.load_le64(8)) else fail :damaged
  segment = format.decode(body, is_in_record: true)

  // As in one index, no byte may count for two segments, and scatters have to be in order.
  start = format.header.size + segment.trailer.skipped
  first_scattered = segment.scatters.first()?.first.address else segment.trailer.data_end
  if previous > min(start, first_scattered) { fail :damaged }

  // There has to be a next attempt.
  if segment.trailer.attempt == entry.max_size { fail :damaged }

  Record { number, previous, segment }
}
