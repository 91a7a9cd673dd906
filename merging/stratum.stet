// Writes that are merged together: a file's fill, the writes over it, or all of a file that has
// none. This sorts them into strides, rosters and strays, which are each merged in their own way.

import ../reading/roster/roster { Roster, Scattered }
import ../storage/device { Run }
import ../storage/format { Index }
import ./effort { Effort }
import ./restacking
import ./short_strides
import ./strays { Stray, small_piece }
import ./stride { Stride }

// The indexes are in order of worker. `longest_parted` is the most pieces of any nest that was
// parted between this stratum and another.
pub data Stratum { indexes: List<Index>, is_fill: Bool = false, longest_parted: Int = 0 }

// The strides are sorted by their starts. Any that's just one piece is longer than every stray, and
// than the rosters' slots.
pub data Sorted { strides: List<Stride>, rosters: List<Roster>, strays: List<Stray> }

// The runs have to be in order of worker.
pub fn Stratum.sort_out(take self, runs: [Run], edit effort: Effort) -> Sorted {
  claim roster.are_in_order(result.rosters)

  workers = @indexes.size
  var (strides, scatters, strays) = unpack(take @indexes)
  short_strides.part_pairs(edit strides)

  // A stride is short beside what the others were before they were parted. And a fill may have just
  // a few of the file's many short strides, so each of those counts.
  longest = max(strides.map(each => each.piece_count()).max() else 0, @longest_parted)
  worth = short_strides.worth_of_cut(workers, longest)
  fewest = if @is_fill { 1 } else { short_strides.min_cuts }
  short_strides.break_up(edit strides, edit strays, worth, fewest, edit effort)

  rosters = roster.merge(scatters, runs, edit strays)
  sort_lone_pieces(edit strides, edit strays, longest_step(strides, rosters))
  Sorted { strides, rosters, strays }
}

// Where the last byte of any of them ends.
pub fn Sorted.size(self) -> Size {
  var size = @rosters.last()?.end else 0
  for each in @strides { size = max(size, each.end()) }
  for each in @strays { size = max(size, each.end()) }
  size
}

// Each index is freed as it's unpacked, since an irregular file's are large.
fn unpack(take indexes: List<Index>) -> (List<Stride>, List<Scattered>, List<Stray>) {
  var strides = List<Stride>(), scatters = List<Scattered>(), strays = List<Stray>()
  strays.reserve_exact(indexes.sum(index => index.nests.size))
  scatters.reserve_exact(indexes.sum(index => index.scatters.size))
  steps = restacking.steps_of(indexes)
  for worker, index in take indexes {
    for scatter in index.scatters { scatters.push(Scattered { worker, scatter }) }
    for nest in index.nests {
      if nest.is_single() { strays.push(Stray { worker, piece: nest.starts.first }) }
    }

    restacking.add_strides(edit strides, worker, index.nests, steps)
  }

  (strides, scatters, strays)
}

// A piece that's longer than this may hide whole periods. As a stray, it would leave reads to copy
// all of those first.
fn longest_step(strides: [Stride], rosters: [Roster]) -> Int {
  var longest = small_piece
  for each in strides {
    longest = max(longest, each.layer_step() else each.row_step() else 0)
  }

  for each in rosters { longest = max(longest, each.length) }
  longest
}

// Makes each lone piece up to a length a stray, and each longer one a stride, and sorts the
// strides.
fn sort_lone_pieces(edit strides: List<Stride>, edit strays: List<Stray>, longest: Int) {
  for each in strides {
    if each.is_piece_up_to(longest) { strays.push(Stray.of(each, 0)) }
  }

  strides.retain(each => not each.is_piece_up_to(longest))
  for each in strays {
    if each.piece.length > longest { strides.push(each.as_stride()) }
  }

  strays.retain(each => each.piece.length <= longest)
  strides.sort_by_int(each => each.start())
}
