// Parts a worker's index into the pieces up to a sequence number, and the later ones.

import ../entries/entry { Entry, Piece, Sequence }
import ../entries/nest { Nest, in_nests }
import ../storage/format { Index }

// Of the nests that have pieces up to a sequence number, those pieces and the later ones.
// `longest_parted` is the most pieces of a nest that had both.
pub data Parts { older: List<Nest> = [], newer: List<Nest> = [], longest_parted: Int = 0 }

// Whether no piece of those nests is lost, repeated or on the wrong side.
pub spec fn Parts.are_of(self, nests: [Nest], sequence: Sequence) -> Bool {
  (every nest in @older { nest.is_up_to(sequence) })
    and (every nest in @newer { nest.is_after(sequence) })
    and every piece: Piece {
      in_nests(@older, piece) + in_nests(@newer, piece) + in_nests(later(nests, sequence), piece)
        == in_nests(nests, piece)
    }
}

spec fn later(nests: [Nest], sequence: Sequence) -> [Nest] {
  nests.filter(nest => nest.is_after(sequence))
}

// Returns none if a nest would have to be cut across both its rows and its columns.
pub fn Parts.of(nests: [Nest], sequence: Sequence) -> Parts? {
  claim if result is some(found) { found.are_of(nests, sequence) }

  var parts = Parts {}
  for at, nest in nests {
    invariant parts.are_of(nests[..at], sequence)

    if nest.oldest() > sequence { continue }

    if nest.newest() <= sequence {
      parts.older.push(nest)
    } else {
      (older, newer) = try part(nest, sequence)
      parts.older.push(older)
      parts.newer.push(newer)
      parts.longest_parted = max(parts.longest_parted, nest.piece_count())
    }
  }

  parts
}

// Leaves only the later pieces in the index that these are parts of, and returns the others.
pub fn Parts.take_older(self, edit index: Index, sequence: Sequence) -> Index {
  proved require @are_of(index.nests, sequence)
  claim every piece: Piece {
    in_nests(result.nests, piece) + in_nests(index.nests, piece) == in_nests(old index.nests, piece)
  }

  claim every nest in result.nests { nest.is_up_to(sequence) }
  claim every nest in index.nests { nest.is_after(sequence) }

  scatters = index.scatters.filter(each => each.first.sequence <= sequence)
  index.scatters.retain(each => each.first.sequence > sequence)
  index.nests.retain(nest => nest.oldest() > sequence)
  prove index.nests == later(old index.nests, sequence)
  index.nests.extend(@newer)
  Index { trailer: index.trailer, nests: @older, scatters }
}

// Takes a nest that has pieces up to a sequence number and later ones, and returns those two. It
// can only cut between rows or between columns.
fn part(nest: Nest, sequence: Sequence) -> (Nest, Nest)? {
  require nest.oldest() <= sequence < nest.newest()
  claim if result is some((first, second)) {
    first.is_up_to(sequence) and second.is_after(sequence) and every piece: Piece {
      first.tally(piece) + second.tally(piece) == nest.tally(piece)
    }
  }

  rows = by_sequence(nest)
  if rows.step.sequence != 0 { return none }

  (older, newer) = cut_rows(oldest_first(rows), sequence)
  (as_stored(older), as_stored(newer))
}

fn cut_rows(rows: Nest, sequence: Sequence) -> (Nest, Nest) {
  require rows.step.sequence == 0 and rows.starts.step.sequence > 0
  require rows.starts.first.sequence <= sequence
  claim result.0.is_up_to(sequence) and result.1.is_after(sequence)
  claim every piece: Piece {
    result.0.tally(piece) + result.1.tally(piece) == rows.tally(piece)
  }

  count = (sequence - rows.starts.first.sequence) / rows.starts.step.sequence + 1
  (Nest { ..rows, starts: rows.starts.slice(0, count) }, rows.rows_from(count))
}

spec fn have_same_pieces(a: Nest, b: Nest) -> Bool {
  (every piece: Piece { a.tally(piece) == b.tally(piece) }) and every sequence: Sequence {
    a.is_up_to(sequence) == b.is_up_to(sequence) and a.is_after(sequence) == b.is_after(sequence)
  }
}

fn oldest_first(rows: Nest) -> Nest {
  claim have_same_pieces(result, rows)

  if rows.starts.step.sequence > 0 { return rows }

  rows.transposed().with_rows_reversed().transposed()
}

// A nest that's read from an index has no step that it doesn't take, and is never just a column.
fn as_stored(nest: Nest) -> Nest {
  claim have_same_pieces(result, nest)

  if nest.is_single() { return Nest.of(Entry { first: nest.starts.first }) }
  if nest.count == 1 { return Nest.of(nest.starts) }
  if nest.starts.count == 1 { Nest.of(nest.row(0)) } else { nest }
}

// Returns the same pieces, in rows that have one sequence number each if they can.
pub fn by_sequence(nest: Nest) -> Nest {
  claim have_same_pieces(result, nest)

  if nest.step.sequence == 0 { nest } else { nest.transposed() }
}
