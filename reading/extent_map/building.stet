// Makes an extent map out of the winners among some strides, or out of pieces that don't overlap.

part of extent_map

import ../../entries/entry { Piece }
import ../../merging/effort { Effort, Spent }
import ../../merging/repetition { Repetition, Stretch }
import ../../merging/resolving
import ../../merging/sweep { Span }

// Returns the bytes that the strides win. They have to be sorted by their starts.
pub fn ExtentMap.of_winners(strides: [Stride], size: Size, edit effort: Effort) -> ExtentMap {
  ExtentMap.of(strides, emit => resolving.resolve_all(strides, size, edit effort, emit))
}

// The same for just the wanted strides, but this gives up if the effort is spent.
pub fn ExtentMap.try_winners(
  strides: [Stride],
  size: Size,
  is_wanted: fn(Stride) -> Bool,
  edit effort: Effort,
) -> ExtentMap? {
  claim terminates

  ExtentMap.of(strides, emit => {
    resolving.resolve(strides, 0, size, is_wanted, edit effort, emit)
  }) catch Spent {
    return none
  }
}

// Makes an extent map of the stretches that `resolve` emits.
fn ExtentMap.of<E>(strides: [Stride], resolve: fn(fn(Stretch)) fails E) -> ExtentMap fails E {
  var map = ExtentMap {}, regions = List<Region>()
  resolve(stretch => {
    claim terminates

    map.add(edit regions, strides, stretch)
  })

  map.with_regions(regions)
}

pub fn ExtentMap.forget_owners(edit self) { @owners = [] }

// Adds bytes that come after all the others. The map can't be read until it's `finished`.
pub fn ExtentMap.push(edit self, worker: Size, piece: Piece) {
  require @regions.is_empty()

  Piece { offset, length, address, .. } = piece
  @extents.push(Extent { offset, length, worker, address })
}

pub fn ExtentMap.finished(take self) -> ExtentMap {
  last = @extents.last() else return self
  region =
    Region.plain(@extents[0].offset, last.offset + last.length, 0, @extents.size, has_gaps: true)
  @with_regions([region])
}

// Adds a stretch's extents to the map, and its region to `regions`.
fn ExtentMap.add(edit self, edit regions: List<Region>, strides: [Stride], stretch: Stretch) {
  require @regions.is_empty()

  region = match stretch {
    :once(spans) => @add_spans(strides, spans)
    :repeated(repeated) => @add_repetition(strides, repeated)
  }

  add_region(edit regions, region)
}

fn add_region(edit regions: List<Region>, take region: Region) {
  if edit regions.last() is some(previous) and previous.is_plain() and region.is_plain() {
    has_gaps = previous.has_gaps or region.has_gaps or previous.end < region.offset
    previous = Region.plain(previous.offset, region.end, previous.first, region.last, has_gaps)
  } else {
    regions.push(region)
  }
}

fn ExtentMap.add_spans(edit self, strides: [Stride], spans: [Span]) -> Region {
  require @regions.is_empty()

  first = @extents.size
  for span in spans {
    Span { offset, length, stride, address } = span
    @extents.push(Extent { offset, length, worker: strides[stride].worker, address })
    @owners.push(stride)
  }

  (offset, last) = (spans[0].offset, spans[spans.size - 1])
  end = last.offset + last.length
  has_gaps = spans.sum(span => span.length) < end - offset
  Region.plain(offset, end, first, @extents.size, has_gaps)
}

fn ExtentMap.add_repetition(edit self, strides: [Stride], repeated: Repetition) -> Region {
  require @regions.is_empty()

  (offset, end, period) = (repeated.offset, repeated.end, repeated.period)
  first = @extents.size
  var inner = List<Region>()
  for stretch in repeated.first { @add(edit inner, strides, stretch) }

  // A span that has no later period needs no step.
  steps = repeated.spans().map(span => {
    next = span.offset + period
    if next < end { strides[span.stride].address_of(next) - span.address } else { 0 }
  })

  has_gaps = not @are_solid(inner, offset, offset + period)
  region = Region { offset, end, period, first, last: @extents.size, has_gaps }
  if inner.any(each => not each.is_plain()) {
    first_step = @outer_steps.size
    @outer_steps.extend(steps)
    return Region { ..region, inner, first_step }
  }

  // If the periods lie side by side in one run too, a read can copy them all at once.
  if steps == [period] and @extents[first].length == period {
    @extents[first].length = end - offset
    return Region.plain(offset, end, first, region.last, has_gaps)
  }

  for at, step in steps { @extents[first + at].address_step = step }
  region
}
