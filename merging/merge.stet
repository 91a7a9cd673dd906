// Merges the workers' indexes into the one that an open file reads by.

import ../reading/layout { Layout }
import ../reading/strata { Strata }
import ../reading/tracks { Tracks }
import ../storage/device { Run }
import ../storage/format { Index }
import ./base { Base }
import ./effort { Effort }
import ./fills
import ./side_by_side
import ./stratum { Sorted, Stratum }

// The runs and their indexes have to be in order of worker.
pub fn strata_of(take indexes: List<Index>, runs: [Run], edit effort: Effort) -> Strata {
  fill = fills.split_off(edit indexes)
    else return Strata.with_no_fill(layout_of(Stratum { indexes }, runs, edit effort))

  // The fill goes first, since it needs little effort, and may have most of the pieces.
  longest_parted = fill.longest_parted
  lower = layout_of(fill, runs, edit effort)
  middle = side_by_side.move_to_tracks(edit indexes, edit effort) else Tracks.empty()
  upper = layout_of(Stratum { indexes, longest_parted }, runs, edit effort)
  Strata.with_fill(lower, middle, upper)
}

// Merges the strides first, then weighs the rosters against those, and last the strays against
// both.
pub fn layout_of(take stratum: Stratum, runs: [Run], edit effort: Effort) -> Layout {
  claim result.is_sound()

  workers = stratum.indexes.size
  sorted = stratum.sort_out(runs, edit effort)
  size = sorted.size()
  var Sorted { strides, rosters, strays } = take sorted

  (base, left_out) = Base.of(strides, size, workers, edit effort)
  strays.append(left_out)
  strays.append(base.clear_beaten_slots(edit rosters))
  (map, overlay) = base.finish(strays, rosters, edit effort)
  Layout.new(size, map, rosters, overlay)
}
