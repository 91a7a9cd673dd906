// Finds the corrections that run side by side, and are cheaper in tracks. The top of
// reading/tracks.stet says why.

import ../entries/entry { Length }
import ../entries/nest { Nest }
import ../reading/extent_map/extent_map { Periods }
import ../reading/tracks { Tracks }
import ../storage/format { Index }
import ./effort { Effort }
import ./stride { Stride }

// Fewer cuts than this cost too little to avoid.
const min_cuts = 64

// Tracks are slower to read, so they have to take this many times fewer extents.
const min_saving = 8

// An index may store a few corrections as the rows of one nest. More than this for each are frames.
const max_rows_for_each = 4

// If the indexes have such corrections, this removes them and every piece that's no later, and
// returns those in tracks. So all that's left beats them.
pub fn move_to_tracks(edit indexes: [Index], edit effort: Effort) -> Tracks? {
  period = try usual_step(indexes)
  var latest = 0
  for index in indexes {
    for nest in index.nests {
      if nest.step.offset.abs() == period { latest = max(latest, nest.newest()) }
    }
  }

  if not are_long_rows(indexes, latest) { return none }

  strides = rows_up_to(indexes, latest)
  model = try strides.first_where(each => each.piece_step() == period)
  periods = Periods { length: period, shift: (-model.start()).floor_mod(period) }
  parts = parts_of(strides, periods)
  if parts.any(part => part.1 > period) or not would_save(strides, period, parts.size) {
    return none
  }

  found = try Tracks.of(strides, periods, parts, edit effort)
  for edit index in indexes { index.nests.retain(nest => nest.oldest() > latest) }
  found
}

// The step that most of the pieces are from the one before, if there is one.
fn usual_step(indexes: [Index]) -> Length? {
  var pieces = Map<Int, Int>()
  for index in indexes {
    for nest in index.nests {
      if nest.count > 1 {
        pieces.get_or_insert(nest.step.offset.abs(), 0) += nest.piece_count()
      }
    }
  }

  Length.of((try pieces.entry_list().max_by(each => each.value)).key)
}

// Whether the pieces up to a sequence number are in nests of their own, and mostly in long rows.
fn are_long_rows(indexes: [Index], latest: Int) -> Bool {
  var nests = 0, rows = i128(0), pieces = i128(0)
  for index in indexes {
    if index.scatters.any(each => each.first.sequence <= latest) { return false }

    for nest in index.nests {
      if nest.oldest() > latest { continue }
      if nest.newest() > latest { return false }
      nests += 1
      rows += nest.starts.count
      pieces += nest.piece_count()
    }
  }

  rows <= max_rows_for_each * nests and pieces >= min_saving * rows
}

// Returns those rows, sorted by their starts.
fn rows_up_to(indexes: [Index], latest: Int) -> List<Stride> {
  var strides = List<Stride>()
  for worker, index in indexes {
    for nest in index.nests.filter(each => each.oldest() <= latest) {
      for row in 0..nest.starts.count {
        stride.add_strides(edit strides, worker, Nest.of(nest.row(row)))
      }
    }
  }

  strides.sort_by_int(each => each.start())
  strides
}

// Merged together, they'd take an extent for each part of a period that's in use, wherever one of
// them starts.
fn would_save(strides: [Stride], period: Length, parts: Size) -> Bool {
  long = strides.filter(each => each.piece_step() == period)
  cuts = long.chunks_by(each => each.start() / period).size
  if cuts < min_cuts { return false }

  crossed = ((long.map(each => each.end()).max() else 0) - long[0].start()).ceil_div(period)
  side_by_side = min(long.sum(each => i128(each.piece_count())) / i128(crossed), i128(parts))
  i128(cuts) * side_by_side >= min_saving * i128(strides.size)
}

// Returns the ranges of a period that the strides cover, in order. Those that overlap are joined.
fn parts_of(strides: [Stride], periods: Periods) -> List<(Int, Int)> {
  var ranges = strides.map(each => {
    is_in_step = each.piece_step() is some(step) and step % periods.length == 0
    from = periods.place(each.start())
    (from, from + if is_in_step { each.piece(0).length } else { each.end() - each.start() })
  })

  ranges.sort_by_int(range => range.0)
  var parts = List<(Int, Int)>()
  for (from, to) in ranges {
    if edit parts.last() is some(last) and from < last.1 {
      last.1 = max(last.1, to)
    } else {
      parts.push((from, to))
    }
  }

  parts
}
