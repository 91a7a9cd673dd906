// Finds a file's fill in its indexes, and parts it from the writes over it.
//
// Parting the pieces at any sequence number gives the same bytes, since a later one beats all the
// earlier ones. So most of the code here only guesses where that's worth doing, and `part` decides.

import ./entry { Entry, Piece, Sequence }
import ./format { Index }
import ./nest { Nest }

// Any other piece that's no later than a fill goes with it. If that makes more than this many for
// each chunk, those are more likely just the writes that came first.
const max_pieces_for_each = 16

// Of a worker's nests that have pieces up to a sequence number, those pieces and the later ones.
data Parts { older: List<Nest> = [], newer: List<Nest> = [], longest_parted: Int = 0 }

// Each worker's index of a fill, and the most pieces of any nest that it shared with later writes.
pub data Fill { indexes: List<Index> = [], longest_parted: Int = 0 }

// If the file has a fill, removes and returns every piece that's no later than it.
pub fn take_out(edit indexes: [Index]) -> Fill? {
  firsts = indexes.filter_map(index => index.nests.min_by(address_of))
  sequence = try firsts.map(nest => nest.starts.first.sequence).min()

  // If every worker's chunks share an entry with its later writes, they're just the first frame.
  if not firsts.any(nest => newest(nest) == sequence) { return none }

  var parted = List<Parts>()
  for index in indexes { parted.push(try part_all(index.nests, sequence)) }
  if not has_fill(indexes, parted, sequence) { return none }

  var taken = Fill {}
  for worker, edit index in indexes {
    scatters = index.scatters.filter(each => each.first.sequence <= sequence)
    taken.longest_parted = max(taken.longest_parted, parted[worker].longest_parted)
    taken.indexes.push(Index { trailer: index.trailer, nests: parted[worker].older, scatters })
    index.scatters.retain(each => each.first.sequence > sequence)
    index.nests.retain(nest => oldest(nest) > sequence)
    index.nests.extend(parted[worker].newer)
  }

  taken
}

// Whether the workers' first writes with a sequence number make a fill, and later ones follow.
fn has_fill(indexes: [Index], parted: [Parts], sequence: Sequence) -> Bool {
  var chunks = List<Nest>(), has_later = false
  for worker, Parts { older, newer, .. } in parted {
    var end = newer.map(address_of).min() else entry.max_size
    for nest in indexes[worker].nests {
      if address_of(nest) < end and oldest(nest) > sequence { end = address_of(nest) }
    }

    if end < entry.max_size { has_later = true }
    chunks.append(older.filter(nest => address_of(nest) < end and oldest(nest) == sequence))
  }

  has_later
    and are_back_to_back(chunks)
    and parted.sum(parts => count_in(parts.older)) <= max_pieces_for_each * count_in(chunks)
}

// Whether all the pieces but one have the same length, and they add up to the stretch they're in.
fn are_back_to_back(chunks: [Nest]) -> Bool {
  ends = chunks.flat_map(nest => corners(nest).list())
  start = ends.map(piece => piece.offset).min() else return false
  bytes = chunks.sum(nest => nest.piece_count() * nest.starts.first.length)
  longest = ends.map(piece => piece.length).max()
  ends.map(piece => piece.offset + piece.length).max() == start + bytes
    and count_in(chunks.filter(nest => nest.starts.first.length != longest)) <= 1
}

fn part_all(nests: [Nest], sequence: Sequence) -> Parts? {
  var parts = Parts {}
  for nest in nests {
    if oldest(nest) > sequence { continue }

    if newest(nest) <= sequence {
      parts.older.push(nest)
    } else {
      (older, newer) = try part(nest, sequence)
      parts.older.push(older)
      parts.newer.push(newer)
      parts.longest_parted = max(parts.longest_parted, nest.piece_count())
    }
  }

  parts
}

// Takes a nest that has pieces up to a sequence number and later ones, and returns those two. It
// can only cut between rows or between columns.
fn part(nest: Nest, sequence: Sequence) -> (Nest, Nest)? {
  rows = if nest.step.sequence == 0 { nest } else { nest.transposed() }
  if rows.step.sequence != 0 { return none }

  starts = if rows.starts.step.sequence > 0 { rows.starts } else { rows.starts.reversed() }
  count = (sequence - starts.first.sequence) / starts.step.sequence + 1
  older = Nest { ..rows, starts: starts.slice(0, count) }
  (as_stored(older), as_stored(Nest { ..rows, starts: starts.slice(count, starts.count) }))
}

// A nest that's read from an index has no step that it doesn't take, and is never just a column.
fn as_stored(nest: Nest) -> Nest {
  if nest.is_single() { return Nest.of(Entry { first: nest.starts.first }) }
  if nest.count == 1 { return Nest.of(nest.starts) }
  if nest.starts.count == 1 { Nest.of(nest.row(0)) } else { nest }
}

fn corners(nest: Nest) -> [Piece; 4] {
  (top, bottom) = (nest.row(0), nest.row(nest.starts.count - 1))
  [top.first, top.last(), bottom.first, bottom.last()]
}

// The earliest and the latest sequence number of any of a nest's pieces.
fn oldest(nest: Nest) -> Int {
  nest.starts.first.sequence
    + min((nest.count - 1) * nest.step.sequence, 0)
    + min((nest.starts.count - 1) * nest.starts.step.sequence, 0)
}

fn newest(nest: Nest) -> Int {
  nest.starts.first.sequence
    + max((nest.count - 1) * nest.step.sequence, 0)
    + max((nest.starts.count - 1) * nest.starts.step.sequence, 0)
}

fn address_of(nest: Nest) -> Int { nest.starts.first.address }

fn count_in(nests: [Nest]) -> Int { nests.sum(nest => nest.piece_count()) }
