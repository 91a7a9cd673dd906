// The merged index of an open file. Stray writes are laid over the rest of it, so that they don't
// cut a repetition in two.

import ./device { Run }
import ./entry { Piece }
import ./lattice { Lattice }
import ./layer { Layer }
import ./roster { Roster, Scattered }
import ./sieve { Sieve }
import ./stride { Rank, Stride }
import ./sweep { Span, Sweep }

// A single piece of up to this size is always a stray write.
const small_piece = 4096

// How many stray writes are resolved together.
const stray_batch = 1024

// How much of a large read each core takes at a time.
const share_size = 512 << 10

// Each part is laid over those before it. `base` has the regular strides, and `rosters` the
// scattered pieces that beat those. The bytes that stray writes win are in `patches`, or in
// `contested` where a write's bytes had to be shared out with the base.
//
// `lattice` is a short cut into the base. Small reads that `strays` lets through go straight to
// that or to a roster.
pub type Layout {
  pub readonly size: Size,
  base: Layer,
  rosters: List<Roster>,
  patches: Layer = Layer.new(),
  contested: Layer = Layer.new(),
  lattice: Lattice = Lattice.empty(),
  strays: Sieve = Sieve.new(0, 0),
}

// The runs have to be in order of worker, and the scatters in order of worker and address.
pub fn Layout.merge(
  take strides: List<Stride>,
  take scatters: List<Scattered>,
  runs: [Run],
) -> Layout {
  rosters = roster.merge(scatters, runs, edit strides)

  // A piece that's longer than any step may hide whole periods. As a patch, it would leave reads to
  // copy all of those first.
  var size = 0, longest_stray = small_piece
  for each in rosters {
    (size, longest_stray) = (each.end, max(longest_stray, each.length))
  }

  for stride in strides {
    size = max(size, stride.end())
    if stride.row_step() is some(step) { longest_stray = max(longest_stray, step) }
  }

  var regular = strides.filter(stride => not is_stray(stride, longest_stray))
  regular.sort_by_int(stride => stride.start())
  strides.retain(stride => is_stray(stride, longest_stray))

  var layout = Layout { size, base: Layer.of_winners(regular, size, _ => true), rosters }
  newest = regular.map(stride => stride.newest()).max() else -1
  layout.clear_beaten_slots(regular, newest, edit strides)
  strides.sort_by_int(stride => stride.start())
  undecided = layout.add_patches(regular, newest, strides)
  layout.base.forget_owners()
  if not undecided.is_empty() {
    regular.append(undecided)
    regular.sort_by_int(stride => stride.start())
    layout.contested = Layer.of_winners(regular, size, stride => is_stray(stride, longest_stray))
    layout.contested.forget_owners()
  }

  layout.add_short_cuts()
  layout
}

fn is_stray(stride: Stride, longest: Int) -> Bool {
  stride.piece_count() == 1 and stride.end() - stride.start() <= longest
}

// Leaves the rosters only the pieces that beat the base, whose latest sequence number is `newest`.
fn Layout.clear_beaten_slots(edit self, regular: [Stride], newest: Int, edit strays: List<Stride>) {
  for edit each in @rosters {
    if each.oldest() > newest { continue }

    @base.each_piece(regular, each.offset, each.end, (from, to, rank) => {
      each.yield_to(from, to, rank, edit strays)
    })
  }
}

// Resolves the stray writes among themselves and with the rosters, and adds each winner that beats
// the base too. Returns those that may beat it only in part.
fn Layout.add_patches(edit self, regular: [Stride], newest: Int, strays: [Stride]) -> List<Stride> {
  var sweep = Sweep.new(strays, 0), spans = List<Span>()
  var parts = List<Piece>(), undecided = List<Stride>()
  while sweep.position < @size {
    spans.clear()
    sweep.advance(@size, 2 * sweep.active.size + stray_batch, _ => true, edit spans)
    for span in spans {
      worker = strays[span.stride].worker
      sequence = strays[span.stride].nest.starts.first.sequence
      winner = Piece { offset: span.offset, length: span.length, sequence, address: span.address }
      @find_parts_over_rosters(worker, winner, edit parts)
      for piece in parts {
        match if sequence > newest { Outcome.wins } else { @outcome(regular, worker, piece) } {
          :wins => @patches.push(worker, piece)
          :loses => {}
          :unknown => undecided.push(Stride.single(worker, piece))
        }
      }
    }
  }

  undecided
}

// Sets `parts` to what's left of a stray write once the rosters have taken the bytes that they win.
fn Layout.find_parts_over_rosters(self, worker: Size, stray: Piece, edit parts: List<Piece>) {
  parts.clear()
  end = stray.offset + stray.length
  var at = stray.offset
  for each in roster.within(@rosters, stray.offset, end) {
    if each.newest() < stray.sequence { continue }

    each.each_better(stray.offset, end, Rank.of(worker, stray), (from, to) => {
      if from > at { parts.push(stray.between(at, from)) }
      at = to
    })
  }

  if at < end { parts.push(stray.between(at, end)) }
}

type Outcome = wins | loses | unknown

// Compares a stray write with each piece of the base that's under it, unless it's too long for
// that.
fn Layout.outcome(self, regular: [Stride], worker: Size, stray: Piece) -> Outcome {
  if stray.length > small_piece { return :unknown }

  var lost = 0
  @base.each_piece(regular, stray.offset, stray.offset + stray.length, (from, to, rank) => {
    if rank.beats(Rank.of(worker, stray)) { lost += to - from }
  })

  if lost == 0 { :wins } else if lost == stray.length { :loses } else { :unknown }
}

fn Layout.add_short_cuts(edit self) {
  if @base.lattice() is some(found)
      and roster.within(@rosters, found.outer.start, found.outer.start + found.outer.size)
        .is_empty() {
    @lattice = found
  } else if @rosters.is_empty() {
    return
  }

  var strays = Sieve.new(@size, @patches.extent_count() + @contested.extent_count())
  @patches.each_range((from, to) => strays.mark(from, to))
  @contested.each_range((from, to) => strays.mark(from, to))
  @strays = strays
}

// A roster's slot counts as an extent, unless it's empty.
pub fn Layout.extent_count(self) -> Size {
  in_layers = @base.extent_count() + @patches.extent_count() + @contested.extent_count()
  in_layers + @rosters.sum(each => each.filled)
}

// Fills `out` if it's small and there's a short cut to its bytes, and says whether it did.
pub inline fn Layout.read_small(self, runs: [Run], offset: Size, edit out: [u8]) -> Bool {
  if not (1 <= out.size <= sieve.max_read) or @strays.may_touch(offset) { return false }
  if @lattice.read(runs, offset, edit out) { return true }

  index = if @rosters.size == 1 { 0 } else { @rosters.partition_point(each => each.end <= offset) }
  index < @rosters.size and @rosters[index].read(runs, offset, edit out)
}

// Fills `out` from an offset. The runs have to be in order of worker.
pub fn Layout.read(self, runs: [Run], offset: Size, edit out: [u8]) {
  if out.is_empty() { return }
  if out.size < 2 * share_size { return @read_share(runs, offset, edit out) }

  out.parallel_chunks(share_size, (at, edit share) => @read_share(runs, offset + at, edit share))
}

fn Layout.read_share(self, runs: [Run], offset: Size, edit out: [u8]) {
  end = offset + out.size
  rosters = roster.within(@rosters, offset, end)
  if not rosters.any(each => each.is_solid(offset, end)) {
    if not @base.is_solid(offset, end) { out.fill(0) }
    @base.copy_written(runs, offset, edit out)
  }

  for each in rosters { each.copy_written(runs, offset, edit out) }
  @patches.copy_written(runs, offset, edit out)
  @contested.copy_written(runs, offset, edit out)
}
