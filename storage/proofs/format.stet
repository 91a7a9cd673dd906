// The bytes of each part of an index. Its writer claims to add those, and its reader claims that if
// they come next, it gives back that part and moves past them.

part of format

spec type Stored = nest(Nest) | scatter(Packed)
spec data Packed { first: Piece, count: scatter.Count, bits: scatter.Bits, gaps: List<u8> }

spec fn Stored.is_well_formed(self) -> Bool {
  match self {
    :nest(nest) => nest.count > 1 or nest.starts.count == 1
    :scatter(each) => each.gaps.size == ((each.count - 1) * each.bits + 7) / 8
  }
}

spec fn Stored.first(self) -> Piece {
  match self {
    :nest(nest) => nest.starts.first
    :scatter(each) => each.first
  }
}

spec fn Stored.tally(self, piece: Piece) -> Int {
  match self {
    :nest(nest) => nest.tally(piece)
    :scatter(each) => in_scatter(piece, each.first, each.unpacked())
  }
}

spec fn Packed.unpacked(self) -> [Int] { scatter.unpacked(@gaps, @bits, @count - 1) }

spec fn in_stored(stored: [Stored], piece: Piece) -> Int { stored.sum(each => each.tally(piece)) }

spec fn last_start(stored: [Stored]) -> Piece {
  if stored.size == 0 { origin } else { stored[stored.size - 1].first() }
}

spec fn signed_bytes(number: Int) -> [u8] {
  opaque

  leb128.encoding(if number < 0 { -2 * number - 1 } else { 2 * number })
}

spec fn step_bytes(offset: Int, sequence: Int, address: Int) -> [u8] {
  opaque

  signed_bytes(offset) + signed_bytes(sequence) + signed_bytes(address)
}

spec fn head_bytes(previous: Piece, first: Piece, count: Length) -> [u8] {
  opaque

  claim result.size > 0 and result[0] != scatter_mark

  step = step_bytes(
    first.offset - previous.offset,
    first.sequence - previous.sequence,
    first.address - previous.address,
  )
  leb128.encoding(first.length) + leb128.encoding(count) + step
}

spec fn rows_bytes(nest: Nest) -> [u8] {
  (along, between, rows) = (nest.step, nest.starts.step, nest.starts.count)
  start = step_bytes(along.offset, along.sequence, along.address) + leb128.encoding(rows)
  if rows == 1 {
    start
  } else {
    start + step_bytes(between.offset, between.sequence, between.address)
  }
}

spec fn nest_bytes(previous: Piece, nest: Nest) -> [u8] {
  opaque

  claim result.size > 0 and result[0] != scatter_mark

  head = head_bytes(previous, nest.starts.first, nest.count)
  if nest.count == 1 { head } else { head + rows_bytes(nest) }
}

spec fn scatter_bytes(previous: Piece, given: Packed) -> [u8] {
  [u8(scatter_mark)]
    + head_bytes(previous, given.first, given.count)
    + [u8(given.bits)]
    + given.gaps
}

spec fn entry_bytes(previous: Piece, given: Stored) -> [u8] {
  claim result.size > 0

  match given {
    :nest(nest) => nest_bytes(previous, nest)
    :scatter(each) => scatter_bytes(previous, each)
  }
}

spec fn index_bytes(stored: [Stored]) -> [u8] {
  if stored.size == 0 { return [] }

  earlier = stored[..stored.size - 1]
  index_bytes(earlier) + entry_bytes(last_start(earlier), stored[stored.size - 1])
}

// The bytes of the entries from one on.
spec fn bytes_from(stored: [Stored], at: Int) -> [u8] {
  decreases stored.size - at

  if not (0 <= at < stored.size) { return [] }

  entry_bytes(last_start(stored[..at]), stored[at]) + bytes_from(stored, at + 1)
}

proof fn index_splits_at(stored: [Stored], at: Int) {
  require 0 <= at <= stored.size
  decreases stored.size - at
  claim index_bytes(stored) == index_bytes(stored[..at]) + bytes_from(stored, at)

  if at < stored.size { index_splits_at(stored, at + 1) }
}

// The steps that a nest never takes aren't stored.
spec fn without_unused_steps(nest: Nest) -> Nest {
  starts = if nest.starts.count == 1 { Entry { first: nest.starts.first } } else { nest.starts }
  Nest { starts, step: if nest.count == 1 { Step {} } else { nest.step }, count: nest.count }
}

proof fn unused_steps_are_ignored(nest: Nest) {
  require nest.count > 1 or nest.starts.count == 1

  claim every piece: Piece { without_unused_steps(nest).tally(piece) == nest.tally(piece) }
}

spec fn index_in(run: [u8], trailer: Trailer) -> [u8] {
  end = trailer.data_end + trailer.index_size
  if end <= run.size { run[trailer.data_end..end] } else { [] }
}

// Whether a reader that moved from `before` to `after` found whatever nest was stored there.
spec fn reads_nest(previous: Piece, before: [u8], after: [u8], found: Nest) -> Bool {
  every nest: Nest {
    if Stored.nest(nest).is_well_formed() and before.starts_with(nest_bytes(previous, nest)) {
      found == without_unused_steps(nest) and before == nest_bytes(previous, nest) + after
    }
  }
}

// The same for a scatter, in an index that ends at `end` in its run.
spec fn reads_scatter(
  previous: Piece,
  before: [u8],
  after: [u8],
  end: Int,
  found: Scatter,
) -> Bool {
  every given: Packed {
    if Stored.scatter(given).is_well_formed()
        and before.starts_with(scatter_bytes(previous, given)) {
      (found.first, found.count, found.bits) == (given.first, given.count, given.bits)
        and found.gaps_at + given.gaps.size + after.size == end
        and before == scatter_bytes(previous, given) + after
    }
  }
}

// What has been decoded so far, and the bytes that are left.
spec data PartlyDecoded {
  nests: List<Nest>,
  scatters: List<Scatter>,
  previous: Piece,
  rest: List<u8>,
}

spec fn PartlyDecoded.follows(self, run: [u8], end: Int, stored: [Stored]) -> Bool {
  done = @nests.size + @scatters.size
  done <= stored.size
    and @previous == last_start(stored[..done])
    and @rest == bytes_from(stored, done)
    and appears_at(run, @rest, end - @rest.size)
    and every piece: Piece {
      in_nests(@nests, piece) + @scatters.sum(each => each.tally(run, piece))
        == in_stored(stored[..done], piece)
    }
}

spec fn PartlyDecoded.is_right(self, run: [u8], end: Int, index: [u8]) -> Bool {
  opaque

  every encoder: Encoder { encoder.bytes != index or @follows(run, end, encoder.stored) }
}

proof fn nothing_is_read(run: [u8], end: Int, index: [u8]) {
  require appears_at(run, index, end - index.size)
  claim PartlyDecoded { nests: [], scatters: [], previous: origin, rest: index }.is_right(
    run, end, index,
  )

  prove every encoder: Encoder { encoder.bytes == bytes_from(encoder.stored, 0) } by {
    index_splits_at(encoder.stored, 0)
  }
}

proof fn nest_is_read(
  before: PartlyDecoded,
  run: [u8],
  end: Int,
  index: [u8],
  found: Nest,
  rest: [u8],
) {
  spec after = PartlyDecoded {
    ..before,
    nests: before.nests + [found],
    previous: found.starts.first,
    rest,
  }

  require before.is_right(run, end, index)
    and before.rest.size > 0
    and before.rest[0] != scatter_mark
  require reads_nest(before.previous, before.rest, rest, found)

  claim after.is_right(run, end, index)

  prove every encoder: Encoder {
    if before.follows(run, end, encoder.stored) { after.follows(run, end, encoder.stored) }
  } by {
    (stored, done) = (encoder.stored, before.nests.size + before.scatters.size)
    if stored[done] is :nest(nest) { unused_steps_are_ignored(nest) }
  }
}

proof fn scatter_is_read(
  before: PartlyDecoded,
  run: [u8],
  end: Int,
  index: [u8],
  found: Scatter,
  rest: [u8],
) {
  spec after = PartlyDecoded {
    ..before,
    scatters: before.scatters + [found],
    previous: found.first,
    rest,
  }

  require before.is_right(run, end, index)
    and before.rest.size > 0
    and before.rest[0] == scatter_mark
  require reads_scatter(before.previous, before.rest, rest, end, found)

  claim after.is_right(run, end, index)

  prove every encoder: Encoder {
    if before.follows(run, end, encoder.stored) { after.follows(run, end, encoder.stored) }
  } by {
    (stored, done) = (encoder.stored, before.nests.size + before.scatters.size)
    prove done < stored.size and stored[done] is :scatter(_)
    if stored[done] is :scatter(given) {
      prove before.rest == scatter_bytes(before.previous, given) + bytes_from(stored, done + 1)
      prove found.first == given.first and rest == bytes_from(stored, done + 1)
      prove appears_at(run, given.gaps, found.gaps_at)
      scatter.spare_bytes_are_ignored(given.gaps, run[found.gaps_at..], given.bits, given.count - 1)
      prove found.gaps(run) == given.unpacked()
      prove stored[..done + 1] == stored[..done] + [stored[done]]
    }
  }
}
