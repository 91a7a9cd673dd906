// Merges scatters into rosters.

part of roster

import parallel

import ../../entries/scatter { Scatter, gap_after, slot_of, slots_rise }

// A roster with more slots than this for each piece would be larger than their extents.
const max_slots_for_each = 8

// A core fills about this many slots at a time, which fit in its cache.
const share_slots = 1 << 18

pub data Scattered { worker: Size, scatter: Scatter }

// Returns rosters that are in order and don't overlap. The pieces that don't fit one are added to
// `rest`. The runs have to be in order of worker, and the scatters in order of worker and address.
pub fn merge(take scatters: List<Scattered>, runs: [Run], edit rest: List<Stray>) -> List<Roster> {
  claim are_in_order(result)

  starts = group_starts(scatters)
  sort_if_needed(edit scatters, each => each.scatter.first.sequence)
  sort_if_needed(edit scatters, each => group_of(each, starts))

  var rosters = List<Roster>()
  for group in scatters.chunks_by(each => group_of(each, starts)) {
    model = group[group.size / 2].scatter.first
    if group.all(each => each.lines_up(model)) {
      add_roster(group, runs, edit rosters, edit rest)
      continue
    }

    add_roster(group.filter(each => each.lines_up(model)), runs, edit rosters, edit rest)
    for each in group {
      if not each.lines_up(model) { each.add_pieces(runs, edit rest) }
    }
  }

  rosters
}

// A sort takes a second list, even when there's nothing to do.
fn sort_if_needed(edit scatters: [Scattered], key: fn(Scattered) -> Int) {
  if not scatters.is_sorted_by(key) { scatters.sort_by_int(key) }
}

fn add_roster(group: [Scattered], runs: [Run], edit rosters: List<Roster>, edit rest: List<Stray>) {
  claim if are_in_order(old rosters) { are_in_order(rosters) }

  if Roster.of(group, runs) is some(roster) {
    if (rosters.last()?.end else 0) > roster.offset { panic("groups of scatters don't overlap") }
    return rosters.push(roster)
  }

  for each in group { each.add_pieces(runs, edit rest) }
}

fn Scattered.lines_up(self, model: Piece) -> Bool {
  first = @scatter.first
  first.length == model.length and (first.offset - model.offset) % model.length == 0
}

fn Scattered.add_pieces(self, runs: [Run], edit rest: List<Stray>) {
  for piece in @scatter.pieces(runs[@worker].bytes) { rest.push(Stray { worker: @worker, piece }) }
}

// Returns where each group of scatters starts. Those in a group overlap, directly or through
// others.
fn group_starts(scatters: [Scattered]) -> List<Size> {
  var ranges = scatters.map(each => (each.scatter.first.offset, each.scatter.end))
  ranges.sort_by_int(range => range.0)

  var starts = List<Size>(), reached = 0
  for (start, end) in ranges {
    if start >= reached { starts.push(start) }
    reached = max(reached, end)
  }

  starts
}

fn group_of(given: Scattered, starts: [Size]) -> Int {
  starts.partition_point(start => start <= given.scatter.first.offset)
}

// The scatters line up, and are in order of rank. Returns none if they're too sparse, or have too
// many sources to number.
fn Roster.of(scatters: [Scattered], runs: [Run]) -> Roster? {
  require are_in_rank_order(scatters)

  length = scatters[0].scatter.first.length
  var offset: Size = scatters[0].scatter.first.offset, end: Size = 0, pieces = 0
  for each in scatters {
    (offset, end) = (min(offset, each.scatter.first.offset), max(end, each.scatter.end))
    pieces += each.scatter.count
  }

  size = (end - offset) / length
  if size > max_slots_for_each * pieces { return none }

  (sources, first_slots) = try number_pieces(scatters)

  // A scatter is unpacked for each share that it touches, so a share is at least as long as most.
  spans = scatters.sum(each => i128((each.scatter.end - each.scatter.first.offset) / length))
  share = max(share_slots, Int(spans / i128(scatters.size)))
  var touching = List.filled(size.ceil_div(share), List<Size>())
  for index, each in scatters {
    (from, to) = (each.scatter.first.offset - offset, each.scatter.end - offset)
    for number in from / length / share..=(to / length - 1) / share { touching[number].push(index) }
  }

  var slots = List.filled(size, Slot(0)), counts = List.filled(touching.size, 0)
  parallel.each_index(touching.size, number => {
    invariant counts[..number].sum() == slots[..min(number * share, size)].count(slot => slot != 0)
    invariant every slot in slots { slot == 0 or 1 <= Int(slot) / 0x1_0000 <= sources.size }

    spec (earlier, from) = (slots, number * share)
    edit own = slots.chunk_up_to(number, share)

    // Memory that's read before it's ever written costs a second page fault.
    own.fill(0)
    for at, index in touching[number] {
      if touching[number].get(at + 1) is some(next) {
        scatters[next].scatter.prefetch(runs[scatters[next].worker].bytes)
      }

      Scattered { worker, scatter } = scatters[index]
      start = (scatter.first.offset - offset) / length - number * share
      enter(scatter, runs[worker].bytes, start, first_slots[index], edit own)
    }

    counts[number] = own.count(slot => slot != 0)
    spec entered = own
    prove slots[..min(from + share, size)] == earlier[..from] + entered
  })

  Roster { offset, end: offset + size * length, length, filled: counts.sum(), slots, sources }
}

// Returns the sources, and what a slot holds for each scatter's first piece.
fn number_pieces(scatters: [Scattered]) -> (List<Source>, List<Slot>)? {
  claim if result is some((found, slots)) { are_numbered(scatters, found, slots) }

  var sources = List<Source>(), first_slots = List<Slot>(), taken = 0
  for at, each in scatters {
    invariant are_numbered(scatters[..at], sources, first_slots)
    invariant 0 <= taken <= max_half + 1 and sources.size <= max_half
    invariant every done in 0..at {
      Int(first_slots[done]) + scatters[done].scatter.count <= sources.size * 0x1_0000 + taken
    }

    first = each.scatter.first
    address = first.address - taken * first.length
    goes_on = taken + each.scatter.count <= max_half + 1
      and sources.last() is some(last)
      and (last.worker, last.address, last.sequence) == (each.worker, address, first.sequence)

    if not goes_on {
      if sources.size == max_half { return none }

      sources.push(Source { worker: each.worker, address: first.address, sequence: first.sequence })
      taken = 0
    }

    first_slots.push(Slot(sources.size << 16 | taken))
    taken += each.scatter.count
  }

  (sources, first_slots)
}

// Enters the pieces that fall in some slots. The first is at `start`, which may be before them.
fn enter(scatter: Scatter, run: [u8], start: Int, first_slot: Slot, edit slots: [Slot]) {
  // Each slot ends up with the largest of what it had and the piece that falls in it.
  claim are_entered(scatter.gaps(run), scatter.count, start, first_slot, old slots, slots)

  (packed, bits, count) = (scatter.packed(run), scatter.bits, scatter.count)
  spec gaps = scatter.gaps(run)
  var at = start
  for index in 0..count {
    invariant index == count or at == start + slot_of(gaps, index)

    if at >= slots.size { break }

    if at >= 0 { slots[at] = max(slots[at], first_slot + u32(index)) }
    at += Int(gap_after(packed, bits, index)) + 1
  }
}

fn are_in_rank_order(scatters: [Scattered]) -> Bool {
  claim if result {
    every at in 1..scatters.size { scatters[at].follows(scatters[at - 1]) }
  }

  every at in 1..scatters.size {
    scatters[at].rank(0).beats(scatters[at - 1].rank(scatters[at - 1].scatter.count - 1))
  }
}

fn Scattered.rank(self, piece: Int) -> Rank {
  first = @scatter.first
  Rank { sequence: first.sequence, worker: @worker, address: first.address + piece * first.length }
}
