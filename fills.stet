// Finds a file's fill in its indexes, and parts it from the writes over it.
//
// Parting the pieces at any sequence number gives the same bytes, since a later one beats all the
// earlier ones. So most of the code here only guesses where that's worth doing, and `part` decides.

import ./collapser { min_stride_count }
import ./entry { Entry, Piece, Sequence }
import ./format { Index }
import ./nest { Nest }

// Any other piece that's no later than a fill goes with it. If that makes more than this many for
// each chunk, those are more likely just the writes that came first.
const max_pieces_for_each = 16

// Of a worker's nests that have pieces up to a sequence number, those pieces and the later ones.
data Parts { older: List<Nest> = [], newer: List<Nest> = [], longest_parted: Int = 0 }

// Each worker's index of a fill, and the most pieces of any nest that it shared with later writes.
pub data Fill { indexes: List<Index> = [], longest_parted: Int = 0 }

// If the file has a fill, removes and returns every piece that's no later than it.
pub fn take_out(edit indexes: [Index]) -> Fill? {
  firsts = indexes.filter_map(index => index.nests.first())
  sequence = try firsts.map(nest => nest.starts.first.sequence).min()
  if not have_one_length(firsts.filter(nest => nest.starts.first.sequence == sequence)) {
    return none
  }

  if indexes.all(index => index.nests.all(nest => newest(nest) <= sequence)) { return none }

  var parted = List<Parts>()
  for index in indexes { parted.push(try part_all(index.nests, sequence)) }
  if not has_fill(indexes, firsts, parted, sequence) { return none }

  var taken = Fill {}
  for worker, edit index in indexes {
    scatters = index.scatters.filter(each => each.first.sequence <= sequence)
    taken.longest_parted = max(taken.longest_parted, parted[worker].longest_parted)
    taken.indexes.push(Index { trailer: index.trailer, nests: parted[worker].older, scatters })
    index.scatters.retain(each => each.first.sequence > sequence)
    if parted[worker].older.is_empty() { continue }

    index.nests.retain(nest => oldest(nest) > sequence)
    index.nests.extend(parted[worker].newer)
  }

  taken
}

// Whether the file begins with a fill of this sequence number. `firsts` are the workers' first
// nests.
fn has_fill(indexes: [Index], firsts: [Nest], parted: [Parts], sequence: Sequence) -> Bool {
  var chunks = List<Nest>()
  for worker, parts in parted {
    chunks.append(parts.first_writes(indexes[worker].nests, sequence))
  }

  if not (have_one_length(chunks) and are_back_to_back(chunks)) { return false }
  if parted.sum(parts => count_in(parts.older)) > max_pieces_for_each * count_in(chunks) {
    return false
  }

  if firsts.any(nest => newest(nest) == sequence) { return true }

  // The chunks all share their entries with later writes, which is free if nothing lies over them.
  (start, end) = range_of(chunks)
  not are_frames(firsts, sequence, end - start) and indexes.any(index => index.nests.any(nest => {
    (from, to) = range_of([nest])
    from < end and start < to and (oldest(nest) > sequence or frame_step(nest).abs() < end - start)
  }))
}

// Returns the pieces with a sequence number that a worker wrote before any with a later one.
fn Parts.first_writes(self, nests: [Nest], sequence: Sequence) -> List<Nest> {
  var end = @newer.map(address_of).min() else entry.max_size
  if nests.first_where(nest => oldest(nest) > sequence) is some(later) {
    end = min(end, address_of(later))
  }

  @older.filter(nest => address_of(nest) < end and oldest(nest) == sequence)
}

// Whether there are some nests, and at most one of them has shorter pieces than the rest.
fn have_one_length(nests: [Nest]) -> Bool {
  longest = nests.map(nest => nest.starts.first.length).max() else return false
  nests.count(nest => nest.starts.first.length < longest) <= 1
}

// Whether the pieces add up to the range that they're in.
fn are_back_to_back(chunks: [Nest]) -> Bool {
  (start, end) = range_of(chunks)
  chunks.sum(nest => nest.piece_count() * nest.starts.first.length) == end - start
}

// Whether the nests all start with a frame of this size, and move on together. Two that overlap in
// part may as well be a fill and one frame.
fn are_frames(nests: [Nest], sequence: Sequence, size: Int) -> Bool {
  Entry { step, count, .. } = by_sequence(nests[0]).starts
  (count >= min_stride_count or step.offset == 0 or step.offset.abs() >= size)
    and nests.all(
      nest => nest.starts.first.sequence == sequence and frame_step(nest) == step.offset
    )
}

// Returns the same pieces, in rows that have one sequence number each if they can.
fn by_sequence(nest: Nest) -> Nest {
  if nest.step.sequence == 0 { nest } else { nest.transposed() }
}

// How far a nest moves in the file when its sequence number changes.
fn frame_step(nest: Nest) -> Int { by_sequence(nest).starts.step.offset }

fn part_all(nests: [Nest], sequence: Sequence) -> Parts? {
  var parts = Parts {}
  for nest in nests {
    if oldest(nest) > sequence { continue }

    if newest(nest) <= sequence {
      parts.older.push(nest)
    } else {
      (older, newer) = try part(nest, sequence)
      parts.older.push(older)
      parts.newer.push(newer)
      parts.longest_parted = max(parts.longest_parted, nest.piece_count())
    }
  }

  parts
}

// Takes a nest that has pieces up to a sequence number and later ones, and returns those two. It
// can only cut between rows or between columns.
fn part(nest: Nest, sequence: Sequence) -> (Nest, Nest)? {
  rows = by_sequence(nest)
  if rows.step.sequence != 0 { return none }

  starts = if rows.starts.step.sequence > 0 { rows.starts } else { rows.starts.reversed() }
  count = (sequence - starts.first.sequence) / starts.step.sequence + 1
  older = Nest { ..rows, starts: starts.slice(0, count) }
  (as_stored(older), as_stored(Nest { ..rows, starts: starts.slice(count, starts.count) }))
}

// A nest that's read from an index has no step that it doesn't take, and is never just a column.
fn as_stored(nest: Nest) -> Nest {
  if nest.is_single() { return Nest.of(Entry { first: nest.starts.first }) }
  if nest.count == 1 { return Nest.of(nest.starts) }
  if nest.starts.count == 1 { Nest.of(nest.row(0)) } else { nest }
}

// Where the first of some nests' pieces starts in the file, and where the last ends.
fn range_of(nests: [Nest]) -> (Int, Int) {
  var start: Int = entry.max_size, end = 0
  for nest in nests {
    (top, bottom) = (nest.row(0), nest.row(nest.starts.count - 1))
    for corner in [top.first, top.last(), bottom.first, bottom.last()] {
      (start, end) = (min(start, corner.offset), max(end, corner.offset + corner.length))
    }
  }

  (start, end)
}

// The earliest and the latest sequence number of any of a nest's pieces.
fn oldest(nest: Nest) -> Int {
  nest.starts.first.sequence
    + min((nest.count - 1) * nest.step.sequence, 0)
    + min((nest.starts.count - 1) * nest.starts.step.sequence, 0)
}

fn newest(nest: Nest) -> Int {
  nest.starts.first.sequence
    + max((nest.count - 1) * nest.step.sequence, 0)
    + max((nest.starts.count - 1) * nest.starts.step.sequence, 0)
}

fn address_of(nest: Nest) -> Int { nest.starts.first.address }

fn count_in(nests: [Nest]) -> Int { nests.sum(nest => nest.piece_count()) }
