// Stray writes that are kept whole, though they win only some of their bytes. A long one can lose a
// different part of every frame under it, so noting what it wins would take extents for each frame.
// Each read compares it with the base instead.

import ./device { Run }
import ./layer { Layer }
import ./strays { Stray }
import ./stride { Stride }

// The strays are in order and don't overlap. `rivals` are the strides that the base was made of.
pub data Disputes { strays: List<Stray> = [], rivals: List<Stride> = [] }

// Copies the bytes from `offset` on that the strays win into `out`. The base needs its owners.
pub fn Disputes.copy_won(self, base: Layer, runs: [Run], offset: Size, edit out: [u8]) {
  end = offset + out.size
  for stray in @strays[@strays.partition_point(each => each.end() <= offset)..] {
    if stray.piece.offset >= end { break }

    last = min(stray.end(), end)
    var at = max(stray.piece.offset, offset)
    base.each_piece(@rivals, at, last, (from, to, rank) => {
      if not rank.beats(stray.rank()) { return }

      copy_part(stray, runs, at, edit out[at - offset..from - offset])
      at = to
    })

    copy_part(stray, runs, at, edit out[at - offset..last - offset])
  }
}

fn copy_part(stray: Stray, runs: [Run], offset: Size, edit out: [u8]) {
  address = stray.piece.address + (offset - stray.piece.offset)
  out.copy_from(runs[stray.worker].bytes[address..][..out.size])
}
