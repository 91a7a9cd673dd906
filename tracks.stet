// Corrections that run side by side, as they do when each worker rewrites some of its own atoms.
//
// They share a step, but each starts and ends in a period of its own. Together they only repeat
// from one of those to the next, and would take an extent each, every time. A track is the same
// part of every period, and is merged by itself, so that the others don't interrupt it.

import ./device { Run }
import ./effort { Effort }
import ./entry { Length }
import ./format { Index }
import ./extent_map { Periods, ExtentMap }
import ./location { Location, shown }
import ./nest { Nest }
import ./parting { newest, oldest }
import ./stride { Stride }

// Fewer cuts than this cost too little to avoid.
const min_cuts = 64

// Tracks are slower to read, so they have to take this many times fewer extents.
const min_saving = 8

// An index may store a few corrections as the rows of one nest. More than this for each are frames.
const max_rows_for_each = 4

// Its map has no bytes but those from `from` up to `to` in each period.
data Track { from: Int, to: Int, map: ExtentMap }

pub type Tracks {
  periods: Periods = Periods {},
  tracks: List<Track> = [],
  pub readonly size: Size = 0,
}
  claim are_in_order(@tracks)
  claim every each in @tracks { each.map.is_confined(@periods, each.from, each.to) }

spec fn are_in_order(tracks: [Track]) -> Bool {
  every later in 0..tracks.size, at in 0..later {
    tracks[at].from <= tracks[at].to <= tracks[later].from <= tracks[later].to
  }
}

// Where any of them has a byte of the file.
pub spec fn Tracks.location(self, offset: Int) -> Location? { location_in(@tracks, offset) }

spec fn location_in(tracks: [Track], offset: Int) -> Location? {
  claim if result is none {
    every each in tracks { each.map.location(offset) is none }
  } else {
    any each in tracks { each.map.location(offset) == result }
  }

  (try tracks.last()).map.location(offset) else location_in(tracks[..tracks.size - 1], offset)
}

pub fn Tracks.empty() -> Tracks { Tracks {} }

// If the indexes have such corrections, this removes them and every piece that's no later, and
// returns those in tracks. So all that's left beats them.
pub fn take_out(edit indexes: [Index], edit effort: Effort) -> Tracks? {
  period = try usual_step(indexes)
  var latest = 0
  for index in indexes {
    for nest in index.nests {
      if nest.step.offset.abs() == period { latest = max(latest, newest(nest)) }
    }
  }

  if not are_long_rows(indexes, latest) { return none }

  strides = rows_up_to(indexes, latest)
  model = try strides.first_where(each => each.piece_step() == period)
  periods = Periods { length: period, shift: (-model.start()).floor_mod(period) }
  parts = parts_of(strides, periods)
  if parts.any(part => part.1 > period) or not would_save(strides, period, parts.size) {
    return none
  }

  found = try Tracks.of(strides, periods, parts, edit effort)
  for edit index in indexes { index.nests.retain(nest => oldest(nest) > latest) }
  found
}

// The step that most of the pieces are from the one before, if there is one.
fn usual_step(indexes: [Index]) -> Length? {
  var pieces = Map<Int, Int>()
  for index in indexes {
    for nest in index.nests {
      if nest.count > 1 {
        pieces.get_or_insert(nest.step.offset.abs(), 0) += nest.piece_count()
      }
    }
  }

  Length.of((try pieces.entry_list().max_by(each => each.value)).key)
}

// Whether the pieces up to a sequence number are in nests of their own, and mostly in long rows.
fn are_long_rows(indexes: [Index], latest: Int) -> Bool {
  var nests = 0, rows = i128(0), pieces = i128(0)
  for index in indexes {
    if index.scatters.any(each => each.first.sequence <= latest) { return false }

    for nest in index.nests {
      if oldest(nest) > latest { continue }
      if newest(nest) > latest { return false }
      nests += 1
      rows += nest.starts.count
      pieces += nest.piece_count()
    }
  }

  rows <= max_rows_for_each * nests and pieces >= min_saving * rows
}

// Returns those rows, sorted by their starts.
fn rows_up_to(indexes: [Index], latest: Int) -> List<Stride> {
  var strides = List<Stride>()
  for worker, index in indexes {
    for nest in index.nests.filter(each => oldest(each) <= latest) {
      for row in 0..nest.starts.count {
        stride.add_strides(edit strides, worker, Nest.of(nest.row(row)))
      }
    }
  }

  strides.sort_by_int(each => each.start())
  strides
}

// Merged together, they'd take an extent for each part of a period that's in use, wherever one of
// them starts.
fn would_save(strides: [Stride], period: Length, parts: Size) -> Bool {
  long = strides.filter(each => each.piece_step() == period)
  cuts = long.chunks_by(each => each.start() / period).size
  if cuts < min_cuts { return false }

  crossed = ((long.map(each => each.end()).max() else 0) - long[0].start()).ceil_div(period)
  side_by_side = min(long.sum(each => i128(each.piece_count())) / i128(crossed), i128(parts))
  i128(cuts) * side_by_side >= min_saving * i128(strides.size)
}

// Returns none if a part repeats in some other way than with the period, or the effort is spent.
fn Tracks.of(
  strides: [Stride],
  periods: Periods,
  parts: [(Int, Int)],
  edit effort: Effort,
) -> Tracks? {
  var members = List.filled(parts.size, List<Stride>()), size: Size = 0
  for each in strides {
    members[parts.partition_point(part => part.1 <= periods.place(each.start()))].push(each)
    size = max(size, each.end())
  }

  var tracks = List<Track>()
  for at, (from, to) in parts {
    invariant are_in_order(tracks) and every each in tracks {
      each.from <= each.to and each.map.is_confined(periods, each.from, each.to)
    }

    var map = try ExtentMap.try_winners(members[at], size, _ => true, edit effort)
    map.forget_owners()
    if not ((tracks.last()?.to else 0) <= from <= to) {
      panic("the parts of a period are in order")
    }

    if not map.keeps_to(periods, from, to) { return none }
    tracks.push(Track { from, to, map })
  }

  Tracks { periods, tracks, size }
}

// Returns the ranges of a period that the strides cover, in order. Those that overlap are joined.
fn parts_of(strides: [Stride], periods: Periods) -> List<(Int, Int)> {
  var ranges = strides.map(each => {
    is_in_step = each.piece_step() is some(step) and step % periods.length == 0
    from = periods.place(each.start())
    (from, from + if is_in_step { each.piece(0).length } else { each.end() - each.start() })
  })

  ranges.sort_by_int(range => range.0)
  var parts = List<(Int, Int)>()
  for (from, to) in ranges {
    if edit parts.last() is some(last) and from < last.1 {
      last.1 = max(last.1, to)
    } else {
      parts.push((from, to))
    }
  }

  parts
}

pub fn Tracks.extent_count(self) -> Size { @tracks.sum(each => each.map.extent_count()) }

// Copies the written bytes from `offset` on into `out`, and leaves the gaps as they are. The runs
// have to be in order of worker.
pub inline fn Tracks.copy_written(self, runs: [Run], offset: Size, edit out: [u8]) {
  claim every at, byte in out { byte == shown(runs, @location(offset + at), (old out)[at]) }

  if @tracks.is_empty() { return }

  touched = @touching(offset, out.size)
  for index, each in touched {
    invariant every at, byte in out {
      byte == shown(runs, location_in(touched[..index], offset + at), (old out)[at])
    }

    each.map.copy_written(runs, offset, edit out)
  }
}

// Returns the tracks that a read could touch, which is all of them if it reaches the next period.
fn Tracks.touching(self, offset: Size, size: Size) -> [Track] {
  claim every at in 0..size { location_in(result, offset + at) == @location(offset + at) }

  from = @periods.place(offset)
  if from + size > @periods.length { return @tracks }

  later = @tracks[@tracks.partition_point(each => each.to <= from)..]
  later[..later.partition_point(each => each.from < from + size)]
}
