// The merged index of an open file. Stray writes are laid over the rest of it, so that they don't
// cut a repetition in two.

import ./device { Run }
import ./entry { Piece }
import ./lattice { Lattice }
import ./layer { Layer }
import ./sieve { Sieve }
import ./stride { Rank, Stride }
import ./sweep { Span, Sweep }

// A single piece of up to this size is always a stray write.
const small_piece = 4096

// How many stray writes are resolved together.
const stray_batch = 1024

// How much of a large read each core takes at a time.
const share_size = 512 << 10

// `base` describes the file as it would be without its stray writes. The bytes that those win are
// in `patches`, or in `contested` where a write's bytes had to be shared out with the base.
//
// `lattice` is a short cut into the base, for the small reads that `strays` lets through.
pub type Layout {
  pub readonly size: Size,
  base: Layer,
  patches: Layer = Layer.new(),
  contested: Layer = Layer.new(),
  lattice: Lattice = Lattice.empty(),
  strays: Sieve = Sieve.new(0, 0),
}

pub fn Layout.merge(take strides: List<Stride>) -> Layout {
  strides.sort_by_int(stride => stride.start())

  // A piece that's longer than any step may hide whole periods. As a patch, it would leave reads to
  // copy all of those first.
  var size = 0, longest_stray = small_piece
  for stride in strides {
    size = max(size, stride.end())
    if stride.row_step() is some(step) { longest_stray = max(longest_stray, step) }
  }

  var regular = strides.filter(stride => not is_stray(stride, longest_stray))
  strides.retain(stride => is_stray(stride, longest_stray))

  var layout = Layout { size, base: Layer.of_winners(regular, size, _ => true) }
  undecided = layout.add_patches(regular, strides)
  layout.base.forget_owners()
  if not undecided.is_empty() {
    regular.append(undecided)
    regular.sort_by_int(stride => stride.start())
    layout.contested = Layer.of_winners(regular, size, stride => is_stray(stride, longest_stray))
    layout.contested.forget_owners()
  }

  layout.add_short_cut()
  layout
}

fn Layout.add_short_cut(edit self) {
  @lattice = @base.lattice() else return
  var strays = Sieve.new(@size, @patches.extent_count() + @contested.extent_count())
  @patches.each_range((from, to) => strays.mark(from, to))
  @contested.each_range((from, to) => strays.mark(from, to))
  @strays = strays
}

fn is_stray(stride: Stride, longest: Int) -> Bool {
  stride.piece_count() == 1 and stride.end() - stride.start() <= longest
}

// Resolves the stray writes among themselves, and adds each winner that beats the base too. Returns
// those that may beat it only in part.
fn Layout.add_patches(edit self, regular: [Stride], strays: [Stride]) -> List<Stride> {
  newest = regular.map(stride => stride.newest()).max() else -1
  var sweep = Sweep.new(strays, 0), spans = List<Span>(), undecided = List<Stride>()
  while sweep.position < @size {
    spans.clear()
    sweep.advance(@size, 2 * sweep.active.size + stray_batch, _ => true, edit spans)
    for span in spans {
      worker = strays[span.stride].worker
      sequence = strays[span.stride].nest.starts.first.sequence
      piece = Piece { offset: span.offset, length: span.length, sequence, address: span.address }
      match if sequence > newest { Outcome.wins } else { @outcome(regular, worker, piece) } {
        :wins => @patches.push(worker, span)
        :loses => {}
        :unknown => undecided.push(Stride.single(worker, piece))
      }
    }
  }

  undecided
}

type Outcome = wins | loses | unknown

// Compares a stray write with each piece of the base that's under it, unless it's too long for
// that.
fn Layout.outcome(self, regular: [Stride], worker: Size, stray: Piece) -> Outcome {
  if stray.length > small_piece { return :unknown }

  var lost = 0
  @base.each_piece(regular, stray.offset, stray.offset + stray.length, (from, to, rank) => {
    if rank.beats(Rank.of(worker, stray)) { lost += to - from }
  })

  if lost == 0 { :wins } else if lost == stray.length { :loses } else { :unknown }
}

pub fn Layout.extent_count(self) -> Size {
  @base.extent_count() + @patches.extent_count() + @contested.extent_count()
}

// Fills `out` if it's small and there's a short cut to its bytes, and says whether it did.
pub inline fn Layout.read_small(self, runs: [Run], offset: Size, edit out: [u8]) -> Bool {
  1 <= out.size <= sieve.max_read
    and not @strays.may_touch(offset)
    and @lattice.read(runs, offset, edit out)
}

// Fills `out` from an offset. The runs have to be in order of worker.
pub fn Layout.read(self, runs: [Run], offset: Size, edit out: [u8]) {
  if out.size < 2 * share_size { return @read_share(runs, offset, edit out) }

  out.parallel_chunks(share_size, (at, edit share) => @read_share(runs, offset + at, edit share))
}

fn Layout.read_share(self, runs: [Run], offset: Size, edit out: [u8]) {
  if not @base.is_solid(offset, offset + out.size) { out.fill(0) }
  @base.copy_written(runs, offset, edit out)
  @patches.copy_written(runs, offset, edit out)
  @contested.copy_written(runs, offset, edit out)
}
