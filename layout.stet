// The merged index of an open file. It has no overlaps, so it gives each byte at most one source.

import ./device { Run }
import ./stride { Stride }
import ./sweep

// Bytes of the file that lie side by side in one worker's run.
data Extent { offset: Int, length: Int, worker: Size, address: Int }

// The extents are in order of offset.
pub type Layout { pub readonly size: Size, extents: List<Extent> }

pub fn Layout.merge(take strides: List<Stride>) -> Layout {
  strides.sort_by_int(stride => stride.start())

  var size = 0
  for stride in strides { size = max(size, stride.end()) }

  extents = sweep.winners(strides, size).map(span => Extent {
    offset: span.offset,
    length: span.length,
    worker: strides[span.stride].worker,
    address: span.address,
  })

  Layout { size, extents }
}

// Copies the written bytes from `offset` on into `out`, and leaves the gaps as they are. The runs
// have to be in order of worker.
pub fn Layout.copy_written(self, runs: [Run], offset: Int, edit out: [u8]) {
  end = offset + out.size
  for extent in @extents[@extents.partition_point(each => each.offset + each.length <= offset)..] {
    if extent.offset >= end { break }

    from = max(extent.offset, offset)
    length = min(extent.offset + extent.length, end) - from
    address = extent.address + (from - extent.offset)
    out[from - offset..][..length].copy_from(runs[extent.worker].bytes[address..][..length])
  }
}
