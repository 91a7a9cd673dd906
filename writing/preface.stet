// Guesses whether a worker's first writes are its part of a fill. If they are, the later stages
// don't get them, since they might take the chunks for part of a frame, and then miss the frames.

import ../entries/entry { Entry, Step }
import ./collapser { is_stride }

// Two for the chunks, two for a frame of the same shape, and the start of another.
pub const max_rows = 5

// Takes the worker's first rows, each of which has one sequence number, and returns how many of
// them are a fill's.
pub fn fill_size(rows: [Entry]) -> Size {
  groups = rows.chunks_by(row => row.first.sequence).list()
  [first, second, ..] = groups else return 0
  if not are_chunks(first) or second[0].first.sequence < first[0].first.sequence { return 0 }
  if is_one_piece(first) { return 1 }
  if not are_alike(first, second) { return first.size }

  // They're the first two frames, unless a third shows that the frames are spaced otherwise.
  third = groups.get(2) else return 0
  is_even = is_stride(first[0].first, second[0].first, third[0].first)
  if are_alike(second[..1], third[..1]) and not is_even { first.size } else { 0 }
}

pub fn is_one_piece(rows: [Entry]) -> Bool { rows is [row] and row.count == 1 }

// Whether they're pieces of one length that go up the file, and perhaps a shorter one.
fn are_chunks(rows: [Entry]) -> Bool {
  Entry { first, step, count } = rows[0]
  if count > 1 and (step.offset <= 0 or step.offset % first.length != 0) { return false }

  rows.size == 1 or rows is [_, last] and last.count == 1 and last.first.length < first.length
}

// Whether the later rows are the others, all moved by one step.
fn are_alike(rows: [Entry], later: [Entry]) -> Bool {
  step = Step.between(rows[0].first, later[0].first)
  rows.size == later.size and every at, row in rows {
    (row.first.length, row.count) == (later[at].first.length, later[at].count)
      and Step.between(row.first, later[at].first) == step
      and Step.between(row.last(), later[at].last()) == step
  }
}
