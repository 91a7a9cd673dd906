// The winners among a stratum's strides, and how its rosters and strays fare against them.

import ../reading/extent_map/extent_map { ExtentMap }
import ../reading/overlay { Overlay }
import ../reading/roster/roster { Roster }
import ./effort { Effort }
import ./strays { Stray, each_winner, small_piece }
import ./stride { Stride }

// A lone piece may cost this many extents for each worker, before it's merged in a cheaper way.
const max_cost = 10

// The map was made of the strides, whose latest sequence number is `newest`. `allowance` is how
// many extents a lone piece may cost.
pub type Base { map: ExtentMap, strides: List<Stride>, size: Size, newest: Int, allowance: Int }

// Takes strides that are sorted by their starts, and end by `size`. Those that are lone pieces are
// left out, and returned as strays, if they'd cost more than their allowance or the rest of the
// effort.
pub fn Base.of(
  take strides: List<Stride>,
  size: Size,
  workers: Size,
  edit effort: Effort,
) -> (Base, List<Stray>) {
  allowance = max_cost * workers
  lone = strides.filter_map(each => if each.piece_count() == 1 { Stray.of(each, 0) } else { none })
  if lone.is_empty() {
    return (
      Base.new(ExtentMap.of_winners(strides, size, edit effort), strides, size, allowance),
      [],
    )
  }

  // These go first, so that a correction can't leave too little effort for the frames under it.
  others = strides.filter(each => each.piece_count() > 1)
  without = ExtentMap.of_winners(others, size, edit effort)
  if take ExtentMap.try_winners(strides, size, _ => true, edit effort) is some(whole)
      and (whole.extent_count() - without.extent_count()) / lone.size <= allowance {
    return (Base.new(whole, strides, size, allowance), [])
  }

  (Base.new(without, others, size, allowance), lone)
}

fn Base.new(take map: ExtentMap, take strides: List<Stride>, size: Size, allowance: Int) -> Base {
  newest = strides.map(each => each.newest()).max() else -1
  Base { map, strides, size, newest, allowance }
}

// Leaves the rosters only the pieces that beat it. Returns those that may still win some bytes.
pub fn Base.clear_beaten_slots(self, edit rosters: List<Roster>) -> List<Stray> {
  claim if roster.are_in_order(old rosters) { roster.are_in_order(rosters) }

  var displaced = List<Stray>()
  for edit each in rosters {
    if each.oldest() > @newest { continue }

    @map.each_piece(@strides, each.offset, each.end, (from, to, rank) => {
      each.yield_to(from, to, rank, edit displaced)
    })
  }

  displaced
}

// Returns its own map, and the bytes that strays win against each other, the rosters and that.
pub fn Base.finish(
  take self,
  take strays: List<Stray>,
  rosters: [Roster],
  edit effort: Effort,
) -> (ExtentMap, Overlay) {
  (won, contested) = @judge(strays, rosters)
  shared = @share_out(contested, edit effort)
    else return (take @map, Overlay { won, kept_whole: contested, rivals: take @strides })

  @map.forget_owners()
  (take @map, Overlay { won, shared })
}

// Of the parts of strays that beat each other and the rosters, returns those that beat the base
// outright, and those that are contested.
fn Base.judge(self, take strays: List<Stray>, rosters: [Roster]) -> (ExtentMap, List<Stray>) {
  var parts = List<Stray>(), contested = List<Stray>(), won = ExtentMap.new()
  each_winner(strays, winner => {
    find_parts_over_rosters(winner, rosters, edit parts)
    for part in parts {
      match if part.piece.sequence > @newest { Outcome.wins } else { @outcome(part) } {
        :wins => won.push(part.worker, part.piece)
        :loses => {}
        :contested => contested.push(part)
      }
    }
  })

  (won.finished(), contested)
}

// Sets `parts` to what's left of a stray once the rosters have taken the bytes that they win.
fn find_parts_over_rosters(stray: Stray, rosters: [Roster], edit parts: List<Stray>) {
  parts.clear()
  var at = stray.piece.offset
  for each in roster.within(rosters, at, stray.end()) {
    if each.newest() < stray.piece.sequence { continue }

    each.each_better(stray.piece.offset, stray.end(), stray.rank(), (from, to) => {
      if from > at { parts.push(stray.between(at, from)) }
      at = to
    })
  }

  if at < stray.end() { parts.push(stray.between(at, stray.end())) }
}

type Outcome = wins | loses | contested

// Compares a stray with each piece that's under it, unless it's too long for that.
fn Base.outcome(self, stray: Stray) -> Outcome {
  if stray.piece.length > small_piece { return :contested }

  var lost = 0
  @map.each_piece(@strides, stray.piece.offset, stray.end(), (from, to, rank) => {
    if rank.beats(stray.rank()) { lost += to - from }
  })

  if lost == 0 { :wins } else if lost == stray.piece.length { :loses } else { :contested }
}

// Returns the bytes that contested strays win, unless those take more than their allowance of
// extents, or the rest of the effort.
fn Base.share_out(self, contested: [Stray], edit effort: Effort) -> ExtentMap? {
  longest = contested.map(each => each.piece.length).max() else return ExtentMap.new()
  var strides = @strides + contested.map(each => each.as_stride())
  strides.sort_by_int(each => each.start())

  // Only the strays' own bytes are wanted, and any lone piece of the base is longer than they are.
  var shared =
    try ExtentMap.try_winners(strides, @size, each => each.is_piece_up_to(longest), edit effort)
  shared.forget_owners()

  // The small ones share an allowance, since a trajectory's own overlaps may leave a few.
  shares = max(contested.count(each => each.piece.length > small_piece), 1)
  if (shared.extent_count() - contested.size) / shares <= @allowance { shared } else { none }
}
