// The bytes that strays win, which are laid over the rest of a layout.
//
// A stray that may beat the base with only some of its bytes is contested. Usually its bytes are
// shared out with the base. But a long one can lose a different part of every frame under it, so
// noting what it wins would take extents for each frame. Then it's kept whole, and each read
// compares it with the base instead.

import ../merging/strays { Stray }
import ../merging/stride { Rank, Stride }
import ../storage/device { Run }
import ./extent_map/extent_map { ExtentMap }
import ./location { Location, shown }
import ./sieve { Sieve }

// `won` has the strays that beat the base outright. The contested ones have their share in
// `shared`, or else are in `kept_whole`, in order and with no overlaps. `rivals` are then the
// strides that the base was made of.
pub data Overlay {
  won: ExtentMap = ExtentMap.new(),
  shared: ExtentMap = ExtentMap.new(),
  kept_whole: List<Stray> = [],
  rivals: List<Stride> = [],
}

// Where it has a byte of the file, leaving out the strays that are kept whole.
pub spec fn Overlay.location(self, offset: Int) -> Location? {
  @shared.location(offset) else @won.location(offset)
}

pub spec fn Overlay.is_kept_whole(self, offset: Int) -> Bool {
  any each in @kept_whole {
    each.piece.offset <= offset < each.piece.offset + each.piece.length
  }
}

pub fn Overlay.extent_count(self) -> Size {
  @won.extent_count() + @shared.extent_count() + @kept_whole.size
}

pub fn Overlay.mark(self, edit marked: Sieve) {
  claim marked.includes(old marked)
  claim every offset in 0..1 << 64 {
    marked.guards(offset) or @location(offset) is none and not @is_kept_whole(offset)
  }

  for at, each in @kept_whole {
    invariant every done in @kept_whole[..at], byte in done.piece.offset..done.end() {
      marked.guards(byte)
    }

    marked.mark(each.piece.offset, each.end())
  }

  @won.mark(edit marked)
  @shared.mark(edit marked)
}

// Copies the bytes from `offset` on that the strays win into `out`. If any are kept whole, the base
// needs its owners.
pub inline fn Overlay.copy_written(
  self,
  base: ExtentMap,
  runs: [Run],
  offset: Size,
  edit out: [u8],
) {
  claim every at, byte in out {
    @is_kept_whole(offset + at) or byte == shown(runs, @location(offset + at), (old out)[at])
  }

  @won.copy_written(runs, offset, edit out)
  @shared.copy_written(runs, offset, edit out)
  if not @kept_whole.is_empty() { @copy_kept_whole(base, runs, offset, edit out) }
}

fn Overlay.copy_kept_whole(self, base: ExtentMap, runs: [Run], offset: Size, edit out: [u8]) {
  claim every at in 0..out.size { @is_kept_whole(offset + at) or out[at] == (old out)[at] }

  end = offset + out.size
  for stray in @kept_whole[@kept_whole.partition_point(each => each.end() <= offset)..] {
    if stray.piece.offset >= end { break }

    part = stray.between(max(stray.piece.offset, offset), min(stray.end(), end))
    edit own = out[part.piece.offset - offset..][..part.piece.length]
    @settle(part, stray.rank(), base, runs, edit own)
  }
}

// Copies what a part of a write of this rank wins into `out`, which is just as long.
fn Overlay.settle(self, part: Stray, rank: Rank, base: ExtentMap, runs: [Run], edit out: [u8]) {
  bytes = runs[part.worker].bytes[part.piece.address..][..out.size]
  start = part.piece.offset
  var done = 0
  base.each_piece(@rivals, start, part.end(), (from, to, rival) => {
    if not rival.beats(rank) { return }

    out[done..from - start].copy_from(bytes[done..from - start])
    done = to - start
  })

  out[done..].copy_from(bytes[done..])
}
