// The merged index for a stretch of the file that scatters cover. It's cut into slots of one
// length, and a table says whose piece wins each.

part rostering, proofs/rostering

import ../../entries/entry { Length, Piece, Sequence }
import ../../merging/strays { Stray }
import ../../merging/stride { Rank }
import ../../storage/device { Run }
import ../location { Location, shown }
import ../seam

// How many slots ahead a large read prefetches.
const lead = 48

// Pieces of one sequence number that lie side by side in one run.
data Source { worker: Size, address: Size, sequence: Sequence }

// The high half of a slot is the number of a source, and the low half is which of its pieces.
// Sources are numbered from 1 in order of rank, so the larger of two slots wins, and 0 is empty.
type Slot = u32

const max_half = 0xffff

pub type Roster {
  pub readonly offset: Size,
  pub readonly end: Size,
  pub readonly length: Length,
  pub readonly filled: Size,
  slots: List<Slot>,
  sources: List<Source>,
}
  claim @end == @offset + @slots.size * @length
  claim @filled == @slots.count(slot => slot != 0)
  claim every slot in @slots { slot == 0 or 1 <= Int(slot) / 0x1_0000 <= @sources.size }

// Where it has a byte of the file, if it does.
pub spec fn Roster.location(self, offset: Int) -> Location? {
  opaque

  claim result is none or @offset <= offset < @end

  if not (@offset <= offset < @end) { return none }

  @location_in((offset - @offset) / @length, (offset - @offset) % @length)
}

spec fn Roster.location_in(self, index: Int, skipped: Int) -> Location? {
  location_of(try @slots.get(index), @sources, @length, skipped)
}

spec fn location_of(slot: Slot, sources: [Source], length: Int, skipped: Int) -> Location? {
  source = try sources.get(Int(slot) / 0x1_0000 - 1)
  Location {
    worker: source.worker,
    address: source.address + Int(slot) % 0x1_0000 * length + skipped,
  }
}

inline fn source_of(slot: Slot) -> Int { Int(slot >> 16) - 1 }

// Returns the worker and the address of a slot's piece.
inline fn locate(slot: Slot, sources: [Source], length: Length) -> (Size, Int) {
  source = sources[source_of(slot)]
  (source.worker, source.address + Int(slot & max_half) * length)
}

fn Roster.rank(self, slot: Slot) -> Rank {
  (worker, address) = locate(slot, @sources, @length)
  Rank { sequence: @sources[source_of(slot)].sequence, worker, address }
}

pub fn Roster.oldest(self) -> Int { @sources[0].sequence }
pub fn Roster.newest(self) -> Int { @sources[@sources.size - 1].sequence }

// Returns the range of the slots that touch a range of the file.
fn Roster.touching(self, from: Int, to: Int) -> (Int, Int) {
  (max(from - @offset, 0) / @length, (min(to, @end) - @offset).ceil_div(@length))
}

// Visits the part of a range that each slot has, if it beats a rank.
pub fn Roster.each_better(self, from: Int, to: Int, rank: Rank, visit: fn(Int, Int)) {
  (first, last) = @touching(from, to)
  for index in first..last {
    if @slots[index] == 0 or not @rank(@slots[index]).beats(rank) { continue }

    start = @offset + index * @length
    visit(max(start, from), min(start + @length, to))
  }
}

// Empties the slots that lose bytes to a piece. Each that may still win some is added to `rest`.
pub fn Roster.yield_to(edit self, from: Int, to: Int, rank: Rank, edit rest: List<Stray>) {
  (first, last) = @touching(from, to)
  for index in first..last {
    if @slots[index] == 0 { continue }

    own = @rank(@slots[index])
    if not rank.beats(own) { continue }

    @slots[index] = 0
    @filled -= 1
    offset = @offset + index * @length
    if offset < from or offset + @length > to {
      piece = Piece { offset, length: @length, sequence: own.sequence, address: own.address }
      rest.push(Stray { worker: own.worker, piece })
    }
  }
}

pub spec fn are_in_order(rosters: [Roster]) -> Bool {
  every later in 0..rosters.size, at in 0..later { rosters[at].end <= rosters[later].offset }
}

// Where any of some rosters has a byte of the file.
pub spec fn location_in(rosters: [Roster], offset: Int) -> Location? {
  claim if result is none {
    every each in rosters { each.location(offset) is none }
  } else {
    any each in rosters { each.location(offset) == result }
  }

  (try rosters.last()).location(offset) else location_in(rosters[..rosters.size - 1], offset)
}

// Returns those of some rosters that touch a range. They have to be in order.
pub fn within(rosters: [Roster], from: Int, to: Int) -> [Roster] {
  claim if are_in_order(rosters) {
    every offset in from..to { location_in(result, offset) == location_in(rosters, offset) }
  }

  later = rosters[rosters.partition_point(each => each.end <= from)..]
  later[..later.partition_point(each => each.offset < to)]
}

// If this is true, the roster has every byte of the range.
pub fn Roster.is_solid(self, from: Int, to: Int) -> Bool {
  claim if result {
    every at in from..to { @location(at) is not none }
  }

  @filled == @slots.size and @offset <= from and to <= @end
}

// Copies the written bytes from `offset` on into `out`, and leaves the gaps as they are. The runs
// have to be in order of worker.
pub fn Roster.copy_written(self, runs: [Run], offset: Int, edit out: [u8]) {
  require offset < @end and @offset < offset + out.size and out.size > 0
  claim every at in 0..out.size {
    out[at] == shown(runs, @location(offset + at), (old out)[at])
  }

  (first, last) = @touching(offset, offset + out.size)
  @copy_part(first, runs, offset, edit out)
  if last - first > 2 { @copy_whole(first + 1, last - 1, runs, offset, edit out) }
  if last - first > 1 { @copy_part(last - 1, runs, offset, edit out) }
}

// Whether `out` is `under` with the bytes of a range of slots laid over it.
spec fn Roster.are_copied(
  self,
  first: Int,
  last: Int,
  runs: [Run],
  offset: Int,
  under: [u8],
  out: [u8],
) -> Bool {
  out.size == under.size and every at in 0..out.size {
    out[at]
      == if first * @length <= offset + at - @offset < last * @length {
        shown(runs, @location(offset + at), under[at])
      } else {
        under[at]
      }
  }
}

// Copies what `out` holds of one slot.
fn Roster.copy_part(self, index: Size, runs: [Run], offset: Int, edit out: [u8]) {
  claim @are_copied(index, index + 1, runs, offset, old out, out)

  slot = @slots[index]
  if slot == 0 { return }

  at = @offset + index * @length - offset
  (from, to) = (max(at, 0), min(at + @length, out.size))
  out[from..to].copy_from(@bytes(slot, runs, from - at, to - from))
}

fn Roster.copy_whole(self, first: Size, last: Size, runs: [Run], offset: Int, edit out: [u8]) {
  claim @are_copied(first, last, runs, offset, old out, out)

  (slots, start, length) = (@slots[first..last], @offset + first * @length - offset, @length)

  // Each of these becomes a loop of its own, which knows how to copy that many bytes.
  match length {
    16..=32 => copy_slots(slots, @sources, length, runs, edit out[start..])
    8..=15 => copy_slots(slots, @sources, length, runs, edit out[start..])
    else => copy_slots(slots, @sources, length, runs, edit out[start..])
  }

  prove every at in start..start + slots.size * length {
    @location(offset + at) == location_among(slots, @sources, length, at - start)
  }
}

spec fn location_among(slots: [Slot], sources: [Source], length: Length, at: Int) -> Location? {
  opaque

  claim at < slots.size * length or result is none

  location_of(try slots.get(at / length), sources, length, at % length)
}

inline fn copy_slots(
  slots: [Slot],
  sources: [Source],
  length: Length,
  runs: [Run],
  edit out: [u8],
) {
  claim every at in 0..out.size {
    out[at] == shown(runs, location_among(slots, sources, length, at), (old out)[at])
  }

  for index, slot in slots {
    if slots.get(index + lead) is some(ahead) and ahead != 0 {
      (worker, address) = locate(ahead, sources, length)
      runs[worker].bytes.prefetch(address + length - 1)
    }

    if slot == 0 { continue }

    (worker, address) = locate(slot, sources, length)
    out[index * length..][..length].copy_from(runs[worker].bytes[address..address + length])
  }
}

inline fn Roster.bytes(self, slot: Slot, runs: [Run], skipped: Size, size: Size) -> [u8] {
  (worker, address) = locate(slot, @sources, @length)
  runs[worker].bytes[address + skipped..address + skipped + size]
}

// Fills `out` if it lies in one or two slots that aren't empty, and says whether it did. Like
// Lattice.read, it has to take few instructions.
pub inline fn Roster.read(self, runs: [Run], offset: Size, edit out: [u8]) -> Bool {
  require out.size >= 1
  claim if result {
    every at in 0..out.size {
      @location(offset + at) is some(found) and out[at] == shown(runs, found, 0)
    }
  } else {
    out == old out
  }

  if offset < @offset or offset + out.size > @end { return false }

  index = (offset - @offset) / @length
  skipped = offset - @offset - index * @length
  (slot, left) = (@slots[index], @length - skipped)
  if slot == 0 { return false }
  if out.size <= left {
    out.copy_from(@bytes(slot, runs, skipped, out.size))
    return true
  }

  next = @slots[index + 1]
  if out.size > seam.max_size or out.size - left > @length or next == 0 { return false }

  second = @bytes(next, runs, 0, out.size)
  seam.join(@bytes(slot, runs, skipped, out.size), left, second, edit out)
  true
}
