// Corrections that run side by side, as they do when each worker rewrites some of its own atoms.
//
// They share a step, but each starts and ends in a period of its own. Together they only repeat
// from one of those to the next, and would take an extent each, every time. A track is the same
// part of every period, and is merged by itself, so that the others don't interrupt it.

import ../merging/effort { Effort }
import ../merging/stride { Stride }
import ../storage/device { Run }
import ./extent_map/extent_map { ExtentMap, Periods }
import ./location { Location, shown }

// Its map has no bytes but those from `from` up to `to` in each period.
data Track { from: Int, to: Int, map: ExtentMap }

pub type Tracks {
  periods: Periods = Periods {},
  tracks: List<Track> = [],
  pub readonly size: Size = 0,
}
  claim are_in_order(@tracks)
  claim every each in @tracks { each.map.is_confined(@periods, each.from, each.to) }

spec fn are_in_order(tracks: [Track]) -> Bool {
  every later in 0..tracks.size, at in 0..later {
    tracks[at].from <= tracks[at].to <= tracks[later].from <= tracks[later].to
  }
}

// Where any of them has a byte of the file.
pub spec fn Tracks.location(self, offset: Int) -> Location? { location_in(@tracks, offset) }

spec fn location_in(tracks: [Track], offset: Int) -> Location? {
  claim if result is none {
    every each in tracks { each.map.location(offset) is none }
  } else {
    any each in tracks { each.map.location(offset) == result }
  }

  (try tracks.last()).map.location(offset) else location_in(tracks[..tracks.size - 1], offset)
}

pub fn Tracks.empty() -> Tracks { Tracks {} }

// Makes a track of the strides in each part of a period. Returns none if a part repeats in some
// other way than with the period, or the effort is spent.
pub fn Tracks.of(
  strides: [Stride],
  periods: Periods,
  parts: [(Int, Int)],
  edit effort: Effort,
) -> Tracks? {
  var members = List.filled(parts.size, List<Stride>()), size: Size = 0
  for each in strides {
    members[parts.partition_point(part => part.1 <= periods.place(each.start()))].push(each)
    size = max(size, each.end())
  }

  var tracks = List<Track>()
  for at, (from, to) in parts {
    invariant are_in_order(tracks) and every each in tracks {
      each.from <= each.to and each.map.is_confined(periods, each.from, each.to)
    }

    var map = try ExtentMap.try_winners(members[at], size, _ => true, edit effort)
    map.forget_owners()
    if not ((tracks.last()?.to else 0) <= from <= to) {
      panic("the parts of a period are in order")
    }

    if not map.keeps_to(periods, from, to) { return none }
    tracks.push(Track { from, to, map })
  }

  Tracks { periods, tracks, size }
}

pub fn Tracks.extent_count(self) -> Size { @tracks.sum(each => each.map.extent_count()) }

// Copies the written bytes from `offset` on into `out`, and leaves the gaps as they are. The runs
// have to be in order of worker.
pub inline fn Tracks.copy_written(self, runs: [Run], offset: Size, edit out: [u8]) {
  claim every at, byte in out { byte == shown(runs, @location(offset + at), (old out)[at]) }

  if @tracks.is_empty() { return }

  touched = @touching(offset, out.size)
  for index, each in touched {
    invariant every at, byte in out {
      byte == shown(runs, location_in(touched[..index], offset + at), (old out)[at])
    }

    each.map.copy_written(runs, offset, edit out)
  }
}

// Returns the tracks that a read could touch, which is all of them if it reaches the next period.
fn Tracks.touching(self, offset: Size, size: Size) -> [Track] {
  claim every at in 0..size { location_in(result, offset + at) == @location(offset + at) }

  from = @periods.place(offset)
  if from + size > @periods.length { return @tracks }

  later = @tracks[@tracks.partition_point(each => each.to <= from)..]
  later[..later.partition_point(each => each.from < from + size)]
}
