// Finds the short strides that are cheaper as strays, such as a correction of an atom's x, y and z.
//
// One that's left among the long strides cuts their repetition in two. That takes an extent for
// each of them, where laying it over them takes one for each of its own pieces.

import ../entries/entry
import ../reading/extent_map/extent_map { ExtentMap }
import ./effort { Effort }
import ./strays { Stray }
import ./stride { Stride }

// Fewer cuts than this cost too little to look for.
pub const min_cuts = 64

// A cut costs about an extent for each worker. With few workers it's still worth this many pieces,
// since a stride's pieces may be far apart, and every search between them has to visit it.
const min_worth = 32

// How many times shorter than the longest stride a short one is, at least.
const min_ratio = 16

// How many short strides are looked at, to see whether any lie over the others at all.
const samples = 16

// The most pieces that a cut is worth, where the longest stride has this many.
pub fn worth_of_cut(workers: Size, longest: Int) -> Int {
  min(max(workers, min_worth), longest / min_ratio)
}

// Moves the pieces of such strides to `strays`, unless they make fewer cuts than `fewest`.
pub fn break_up(
  edit strides: List<Stride>,
  edit strays: List<Stray>,
  worth: Int,
  fewest: Int,
  edit effort: Effort,
) {
  cuts = find_cuts(strides, worth, fewest, edit effort)
  if cuts.size < fewest { return }

  taken = Set.of(cuts.join([]))
  var kept = List<Stride>()
  for at, each in strides {
    if not taken.has(at) {
      kept.push(each)
      continue
    }

    for index in 0..each.piece_count() { strays.push(Stray.of(each, index)) }
  }

  strides = kept
}

// Returns the positions of the short strides that start in each period of the long ones, unless
// they have more than `worth` pieces between them. Then they're cheaper as they are, as when every
// worker writes its part of a frame again.
fn find_cuts(strides: [Stride], worth: Int, fewest: Int, edit effort: Effort) -> List<List<Int>> {
  short = List.filled_by(strides.size, at => at).filter(at => strides[at].piece_count() <= worth)
  if short.size < fewest { return [] }

  var long = strides.filter(each => each.piece_count() > worth)
  starts = List.filled_by(samples, at => strides[short[at * short.size / samples]].start())
  if not starts.any(at => long.any(each => each.within(at, at + 1) is not none)) { return [] }

  long.sort_by_int(each => each.start())
  under = ExtentMap.try_winners(long, entry.max_size, _ => true, edit effort) else return []
  var by_period = Map<Int, List<Int>>()
  for at in short {
    period = first_period(strides[at], under) else continue
    by_period.get_or_insert(period, []).push(at)
  }

  by_period.values().filter(cut => cut.sum(at => strides[at].piece_count()) <= worth)
}

// A stride's first pieces may lie outside every period, as they do over a fill.
fn first_period(short: Stride, under: ExtentMap) -> Int? {
  for index in 0..short.piece_count() {
    if under.period_start(short.piece(index).offset) is some(start) { return start }
  }

  none
}

// An index stores any two rows of one shape as a pair, however far apart they are, and every search
// between them has to visit it. If there are many, this parts those that have a step of their own.
// Two frames would share theirs.
pub fn part_pairs(edit strides: List<Stride>) {
  var uses = Map<Int, Int>()
  for each in strides {
    if each.pair_step() is some(step) { uses.increment(step) }
  }

  if uses.size < min_cuts { return }

  for at in 0..strides.size {
    if strides[at].pair_step() is some(step) and uses.get(step) == 1 {
      stride.part_pair(edit strides, at)
    }
  }
}
