// Stray writes that are kept whole, though they win only some of their bytes. A long one can lose a
// different part of every frame under it, so noting what it wins would take extents for each frame.
// Each read compares it with the base instead.

import ./device { Run }
import ./layer { Layer }
import ./strays { Stray }
import ./stride { Rank, Stride }

// The strays are in order and don't overlap. `rivals` are the strides that the base was made of.
pub data Disputes { strays: List<Stray> = [], rivals: List<Stride> = [] }

pub spec fn Disputes.cover(self, offset: Int) -> Bool {
  any each in @strays {
    each.piece.offset <= offset < each.piece.offset + each.piece.length
  }
}

// Copies the bytes from `offset` on that the strays win into `out`. The base needs its owners.
pub fn Disputes.copy_won(self, base: Layer, runs: [Run], offset: Size, edit out: [u8]) {
  claim every at in 0..out.size { @cover(offset + at) or out[at] == (old out)[at] }

  end = offset + out.size
  for stray in @strays[@strays.partition_point(each => each.end() <= offset)..] {
    if stray.piece.offset >= end { break }

    part = stray.between(max(stray.piece.offset, offset), min(stray.end(), end))
    edit own = out[part.piece.offset - offset..][..part.piece.length]
    @settle(part, stray.rank(), base, runs, edit own)
  }
}

// Copies what a part of a write of this rank wins into `out`, which is just as long.
fn Disputes.settle(self, part: Stray, rank: Rank, base: Layer, runs: [Run], edit out: [u8]) {
  bytes = runs[part.worker].bytes[part.piece.address..][..out.size]
  start = part.piece.offset
  var done = 0
  base.each_piece(@rivals, start, part.end(), (from, to, rival) => {
    if not rival.beats(rank) { return }

    out[done..from - start].copy_from(bytes[done..from - start])
    done = to - start
  })

  out[done..].copy_from(bytes[done..])
}
