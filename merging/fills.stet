// Finds a file's fill in its indexes, and parts it from the writes over it.
//
// Parting the pieces at any sequence number gives the same bytes, since a later one beats all the
// earlier ones. So the code here only guesses where that's worth doing, and Parts decides.

import ../entries/entry { Entry, Sequence, min_stride_count }
import ../entries/nest { Nest }
import ../storage/format { Index }
import ./parting { Parts, by_sequence }
import ./stratum { Stratum }

// Any other piece that's no later than a fill goes with it. If that makes more than this many for
// each chunk, those are more likely just the writes that came first.
const max_pieces_for_each = 16

// If every worker has more entries than this, a fill of just one piece isn't worth parting them.
const max_regular_entries = 256

// If the file has a fill, removes and returns every piece that's no later than it.
pub fn split_off(edit indexes: [Index]) -> Stratum? {
  firsts = indexes.filter_map(index => index.nests.first())
  sequence = try firsts.map(nest => nest.starts.first.sequence).min()
  if not may_have_fill(indexes, firsts, sequence) { return none }

  var parted = List<Parts>()
  for index in indexes { parted.push(try Parts.of(index.nests, sequence)) }
  if not has_fill(indexes, firsts, parted, sequence) { return none }

  var taken = Stratum { indexes: [], is_fill: true }
  for worker, edit index in indexes {
    taken.longest_parted = max(taken.longest_parted, parted[worker].longest_parted)
    taken.indexes.push(parted[worker].take_older(edit index, sequence))
  }

  taken
}

// Rules out most files without visiting all their entries.
fn may_have_fill(indexes: [Index], firsts: [Nest], sequence: Sequence) -> Bool {
  earliest = firsts.filter(nest => nest.starts.first.sequence == sequence)
  is_irregular = indexes.all(index => index.nests.size > max_regular_entries)
  have_one_length(earliest)
    and not (is_irregular and count_in(earliest) == 1)
    and indexes.any(index => index.nests.any(nest => nest.newest() > sequence))
}

// Whether the file begins with a fill of this sequence number. `firsts` are the workers' first
// nests.
fn has_fill(indexes: [Index], firsts: [Nest], parted: [Parts], sequence: Sequence) -> Bool {
  var chunks = List<Nest>()
  for worker, parts in parted {
    chunks.append(first_writes(parts, indexes[worker].nests, sequence))
  }

  if not (have_one_length(chunks) and are_back_to_back(chunks)) { return false }
  if parted.sum(parts => count_in(parts.older)) > max_pieces_for_each * count_in(chunks) {
    return false
  }

  if firsts.any(nest => nest.newest() == sequence) { return true }

  // The chunks all share their entries with later writes, which is free if nothing lies over them.
  (start, end) = range_of(chunks)
  not are_frames(firsts, sequence, end - start) and indexes.any(index => index.nests.any(nest => {
    (from, to) = range_of([nest])
    from < end and start < to and (nest.oldest() > sequence or frame_step(nest).abs() < end - start)
  }))
}

// Returns the pieces with a sequence number that a worker wrote before any with a later one.
fn first_writes(parts: Parts, nests: [Nest], sequence: Sequence) -> List<Nest> {
  var end = parts.newer.map(address_of).min() else entry.max_size
  if nests.first_where(nest => nest.oldest() > sequence) is some(later) {
    end = min(end, address_of(later))
  }

  parts.older.filter(nest => address_of(nest) < end and nest.oldest() == sequence)
}

// Whether there are some nests, and at most one of them has shorter pieces than the rest.
fn have_one_length(nests: [Nest]) -> Bool {
  longest = nests.map(nest => nest.starts.first.length).max() else return false
  nests.count(nest => nest.starts.first.length < longest) <= 1
}

// Whether the pieces add up to the range that they're in.
fn are_back_to_back(chunks: [Nest]) -> Bool {
  (start, end) = range_of(chunks)
  chunks.sum(nest => nest.piece_count() * nest.starts.first.length) == end - start
}

// Whether the nests all start with a frame of this size, and move on together. Two that overlap in
// part may as well be a fill and one frame.
fn are_frames(nests: [Nest], sequence: Sequence, size: Int) -> Bool {
  Entry { step, count, .. } = by_sequence(nests[0]).starts
  (count >= min_stride_count or step.offset == 0 or step.offset.abs() >= size)
    and nests.all(
      nest => nest.starts.first.sequence == sequence and frame_step(nest) == step.offset
    )
}

// How far a nest moves in the file when its sequence number changes.
fn frame_step(nest: Nest) -> Int { by_sequence(nest).starts.step.offset }

// Where the first of some nests' pieces starts in the file, and where the last ends.
fn range_of(nests: [Nest]) -> (Int, Int) {
  var start: Int = entry.max_size, end = 0
  for nest in nests {
    (top, bottom) = (nest.row(0), nest.row(nest.starts.count - 1))
    for corner in [top.first, top.last(), bottom.first, bottom.last()] {
      (start, end) = (min(start, corner.offset), max(end, corner.offset + corner.length))
    }
  }

  (start, end)
}

fn address_of(nest: Nest) -> Int { nest.starts.first.address }

fn count_in(nests: [Nest]) -> Int { nests.sum(nest => nest.piece_count()) }
