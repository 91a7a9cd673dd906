// Why a pattern always gives back the pieces that it took.

part of pattern

// The pile's loops, with any header before each `period` pieces. If that's 0, there's just one.
spec data Order { loops: Loops, headers: Headers?, period: Int }
spec data Headers { first: Point, step: Step }

spec fn Order.nth(self, number: Int) -> Point {
  opaque

  headers = @headers else return @loops.nth(number)
  frame = laps(number, @period)
  if counter(number, @period) == 0 {
    headers.first.moved(headers.step, frame)
  } else {
    @loops.nth(number - frame - 1)
  }
}

// How many of the first pieces are headers.
spec fn Order.headers_in(self, count: Int) -> Int {
  if @headers is none or count <= 0 { 0 } else { laps(count - 1, @period) + 1 }
}

spec fn Pattern.order(self) -> Order {
  Order {
    loops: loops_of(@pile, @outer),
    headers: if @headers is some(each) {
      Headers { first: point(each.first), step: each.step }
    } else {
      none
    },
    period: if @is_framed { @layer_size() + 1 } else { 0 },
  }
}

spec fn Pattern.layer_size(self) -> Int {
  (a, b, c) = (@pile.sides[0].count, @pile.sides[1].count, @pile.sides[2].count)
  if @outer == 0 { 1 } else if @outer == 1 { a } else if @outer == 2 { a * b } else { a * b * c }
}

spec fn loops_of(given: Pile, outer: Int) -> Loops {
  sides = given.sides
  Loops {
    first: point(given.first),
    a: sides[0].step,
    b: sides[1].step,
    c: sides[2].step,
    d: sides[3].step,
    x_limit: if outer > 0 { sides[0].count } else { 0 },
    y_limit: if outer > 1 { sides[1].count } else { 0 },
    z_limit: if outer > 2 { sides[2].count } else { 0 },
  }
}

spec fn spot_of(place: Place) -> Spot {
  Spot { x: place[0], y: place[1], z: place[2], t: place[3] }
}

spec fn is_next_place(given: Pile, outer: Int, next: Place) -> Bool {
  is_next_index(0, outer, given.sides[0].count, next[0])
    and is_next_index(1, outer, given.sides[1].count, next[1])
    and is_next_index(2, outer, given.sides[2].count, next[2])
    and is_next_index(3, outer, given.sides[3].count, next[3])
}

spec fn is_next_index(side: Int, outer: Int, count: Int, index: Int) -> Bool {
  if side < outer {
    index < count
  } else if side == outer {
    index == count
  } else {
    index == 0 and count == 1
  }
}

spec fn starts_layer(place: Place, outer: Int) -> Bool {
  (outer < 1 or place[0] == 0) and (outer < 2 or place[1] == 0) and (outer < 3 or place[2] == 0)
}

// How many headers come before the piece at a spot.
spec fn Pattern.headers_before(self, spot: Spot) -> Int {
  if not @is_framed {
    Int(@headers is not none)
  } else if @outer == 2 {
    spot.z + 1
  } else {
    spot.t + 1
  }
}

proof fn spot_is_in_its_frame(given: Pattern, spot: Spot) {
  spec (loops, frame) = (given.order().loops, given.headers_before(spot) - 1)

  require loops.reach(spot) and given.is_framed

  claim 0 <= loops.number(spot) - given.layer_size() * frame < given.layer_size() and frame >= 0

  (a, b, c) = (loops.x_limit, loops.y_limit, loops.z_limit)
  if given.outer == 3 { mul_monotonic(spot.y + b * spot.z + 1, b * c, a) }
}

proof fn spot_has_piece(given: Pattern, spot: Spot) {
  spec (loops, headers) = (given.order().loops, given.headers_before(spot))

  require loops.reach(spot)

  claim given.nth(loops.number(spot) + headers) == loops.at(spot)
  claim given.order().headers_in(loops.number(spot) + headers) == headers
  claim given.order().headers_in(loops.number(spot) + headers + 1) == headers

  numbering.spot_has_number(loops, spot)
  if given.is_framed {
    spot_is_in_its_frame(given, spot)
    size = given.layer_size()
    in_frame = loops.number(spot) - size * (headers - 1)
    numbering.counter_is_unique(in_frame + 1, size + 1, headers - 1)
  }
}

// The same for a column and a row of the plane that it has got to.
proof fn piece_is_ahead(given: Pattern, x: Int, y: Int) {
  spec (loops, next) = (given.order().loops, spot_of(given.next))

  require not given.awaits_header() and x >= 0 and y >= 0
  require if given.outer == 0 { y == 0 } else { x < loops.x_limit }
  require given.outer <= 1 or y < loops.y_limit

  claim given.nth(given.count + x - next.x + loops.x_limit * (y - next.y))
    == loops.at(next).moved(loops.b, y - next.y).moved(loops.a, x - next.x)

  spot_has_piece(given, Spot { ..next, x, y })
}

proof fn row_follows_last(given: Pattern, rows: Int, ahead: Int) {
  spec (width, between) = (given.pile.sides[0].count, given.pile.sides[1])

  require given.next[1] > 0 and 0 <= ahead < rows * width
  require given.outer == 1 or given.next[1] + rows < between.count

  claim given.nth(given.count + ahead)
    == given.nth(given.count + ahead - width).moved(between.step, 1)

  (x, y) = ((given.next[0] + ahead) % width, given.next[1] + (given.next[0] + ahead) / width)
  piece_is_ahead(given, x, y)
  piece_is_ahead(given, x, y - 1)
}

proof fn rows_repeat(given: Pattern, nest: Nest, done: Int, rows: Int, pieces: Int) {
  spec (start, between) = (given.count - done, given.pile.sides[1])

  require given.ends_in(nest, start) and done >= nest.count
  require nest.count == given.pile.sides[0].count and nest.starts.step == between.step
  require given.next[1] > 0 and 0 <= pieces <= rows * nest.count
  require given.outer == 1 or given.next[1] + rows < between.count

  claim every number in start..given.count + pieces {
    given.nth(number) == nest.nth(number - start)
  }

  if pieces > 0 {
    rows_repeat(given, nest, done, rows, pieces - 1)
    row_follows_last(given, rows, pieces - 1)
  }
}

proof fn header_is_next(before: Pattern, after: Pattern) {
  require before.awaits_header() and after.is_framed
  require after.pile == before.pile and after.outer == before.outer
  require before.headers is some(few)
    and after.headers is some(more)
    and few.first == more.first
    and (few.count == 1 or few.step == more.step)
  claim after.starts_like(before, before.count)
  claim after.headers is some(all)
    and after.nth(before.count) == point(all.first).moved(all.step, before.next[before.outer])

  (period, frames) = (before.layer_size() + 1, before.next[before.outer])
  prove before.count == period * frames and period > 1
  numbering.counter_is_unique(0, period, frames)
  prove every number in 0..before.count { after.nth(number) == before.nth(number) }
}

proof fn first_frame_is_unchanged(before: Pattern, after: Pattern) {
  require not before.is_framed and after.is_framed
  require (after.headers, after.pile, after.outer) == (before.headers, before.pile, before.outer)
  require starts_layer(before.next, before.outer) and before.next[before.outer] == 1
  claim after.starts_like(before, before.count)

  prove before.count == after.order().period
}

// A piece before the start of a layer is in an earlier layer.
proof fn is_in_earlier_layer(given: Pattern, spot: Spot) {
  spec (loops, next) = (given.order().loops, spot_of(given.next))

  require starts_layer(given.next, given.outer)
  require loops.reach(spot) and loops.number(spot) < loops.number(next)

  claim match given.outer {
    0 => spot.x < next.x and spot.y == 0 and spot.z == 0 and spot.t == 0
    1 => spot.y < next.y and spot.z == 0 and spot.t == 0
    2 => spot.z < next.z and spot.t == 0
    else => spot.t < next.t
  }
}

// Patterns whose piles start alike do so with their headers too.
proof fn piles_start_alike(before: Pattern, after: Pattern, count: Int) {
  spec (these, those) = (before.order(), after.order())

  require these.headers == those.headers and these.period == those.period
  require count == these.loops.number(spot_of(before.next))
  require not before.is_framed or count + 1 == these.period and before.next[before.outer] == 1
  require every number in 0..count { these.loops.nth(number) == those.loops.nth(number) }

  claim after.starts_like(before, before.count)
}

proof fn first_layer_is_unchanged(before: Pattern, after: Pattern) {
  require (after.headers, after.outer, after.is_framed)
    == (before.headers, before.outer, before.is_framed)
  require after.pile.first == before.pile.first
  require every side in 0..max_sides {
    side == before.outer or after.pile.sides[side] == before.pile.sides[side]
  }

  require starts_layer(before.next, before.outer) and before.next[before.outer] == 1
  claim after.starts_like(before, before.count)

  (these, those) = (before.order().loops, after.order().loops)
  count = these.number(spot_of(before.next))
  prove every number in 0..count { these.nth(number) == those.nth(number) } by {
    numbering.number_has_spot(these, number)
    is_in_earlier_layer(before, these.spot(number))
    numbering.spot_has_number(those, these.spot(number))
  }

  piles_start_alike(before, after, count)
}

proof fn new_side_changes_nothing(before: Pattern, after: Pattern) {
  require (after.headers, after.pile, after.outer)
    == (before.headers, before.pile, before.outer + 1)
  require starts_layer(before.next, before.outer) and not before.is_framed and not after.is_framed
  claim after.starts_like(before, before.count)

  (these, those) = (before.order().loops, after.order().loops)
  count = these.number(spot_of(before.next))
  prove every number in 0..count { these.nth(number) == those.nth(number) } by {
    numbering.spot_has_number(those, these.spot(number))
  }
}

// ## Handing pieces back

spec fn Pattern.whole_header_count(self) -> Int {
  if @is_framed { @next[@outer] } else { Int(@headers is not none) }
}

// A spot's steps along the sides inside one, and how many steps that leaves of a piece's number.
spec fn inner_part(spot: Spot, side: Int) -> Spot {
  Spot {
    x: if side > 0 { spot.x } else { 0 },
    y: if side > 1 { spot.y } else { 0 },
    z: if side > 2 { spot.z } else { 0 },
    t: if side > 3 { spot.t } else { 0 },
  }
}

spec fn outer_part(loops: Loops, number: Int, side: Int) -> Int {
  row = laps(number, loops.x_limit)
  match side {
    0 => number
    1 => row
    2 => laps(row, loops.y_limit)
    else => loops.spot(number).t
  }
}

proof fn whole_layers_come_first(given: Pattern) {
  spec sides = given.pile.sides

  claim 1 <= given.whole_size() <= given.count
  claim sides[0].count * sides[1].count * sides[2].count * sides[3].count
    == given.layer_size() * given.next[given.outer]
}

proof fn frame_size_is_period(given: Pattern, size: Int, number: Int) {
  require size
    == if given.is_framed { given.whole_size() / given.next[given.outer] } else { given.count }
  require 0 <= number < given.count
  claim size > 0
    and number / size == laps(number, given.order().period)
    and number % size == counter(number, given.order().period)

  if given.is_framed {
    quotient_bound(given.whole_size(), given.next[given.outer], given.layer_size() + 1)
  }
}

proof fn number_has_piece(given: Pattern, number: Int, in_pile: Int) {
  spec order = given.order()
  spec spot = order.loops.spot(in_pile)

  require number >= 0 and in_pile == number - order.headers_in(number + 1)
  require order.headers is none or counter(number, order.period) > 0

  claim in_pile >= 0 and order.loops.reach(spot) and given.nth(number) == order.loops.at(spot)
  claim order.loops.number(spot) + given.headers_before(spot) == number

  numbering.number_has_spot(order.loops, in_pile)
  spot_has_piece(given, spot)
  if given.is_framed {
    (size, frame) = (given.layer_size(), given.headers_before(spot) - 1)
    numbering.counter_is_unique(in_pile - size * frame, size, frame)
    numbering.counter_is_unique(counter(number, size + 1) - 1, size, laps(number, size + 1))
  }
}

proof fn header_starts_frame(order: Order, number: Int) {
  require number >= 0 and order.headers is not none
  claim order.headers_in(number + 1)
    == order.headers_in(number) + Int(counter(number, order.period) == 0)
}

proof fn headers_come_apart(given: Pattern, count: Int, piece: Piece) {
  spec order = given.order()
  spec headers = order.headers_in(count)

  require count >= 0

  claim given.tally(count, piece)
    == order.loops.tally(count - headers, piece)
      + if order.headers is some(each) { in_row(piece, each.first, each.step, headers) } else { 0 }

  if count > 0 {
    headers_come_apart(given, count - 1, piece)
    if order.headers is not none { header_starts_frame(order, count - 1) }
  }
}

proof fn plane_has_next_pieces(given: Pattern, spot: Spot, width: Int, rows: Int) {
  spec loops = given.order().loops
  spec number = loops.number(spot) + given.headers_before(spot)

  require loops.has_plane(spot, width, rows) and rows >= 1

  claim every piece: Piece {
    given.tally(number + rows * width, piece) - given.tally(number, piece)
      == in_plane(piece, loops.at(spot), loops.a, width, loops.b, rows)
  } by {
    headers_come_apart(given, number, piece)
    headers_come_apart(given, number + rows * width, piece)
    numbering.plane_is_in_order(loops, spot, width, rows, piece)
  }

  last = Spot { ..spot, x: spot.x + width - 1, y: spot.y + rows - 1 }
  prove loops.number(last) + 1 == loops.number(spot) + rows * width
  spot_has_piece(given, spot)
  spot_has_piece(given, last)
}

proof fn whole_layers_have_first_pieces(given: Pattern, piece: Piece) {
  claim given.tally(given.whole_size(), piece)
    == given.pile.tally(piece)
      + (given.headers?.tally_before(given.whole_header_count(), piece) else 0)

  (order, sides) = (given.order(), given.pile.sides)
  whole_layers_come_first(given)
  if given.is_framed {
    numbering.counter_is_unique(order.period - 1, order.period, given.next[given.outer] - 1)
  }

  headers_come_apart(given, given.whole_size(), piece)
  numbering.pile_is_in_order(order.loops, sides[0], sides[1], sides[2], sides[3].count, piece)
}

pub proof fn same_start_has_same_tally(given: Pattern, other: Pattern, count: Int) {
  require given.starts_like(other, count)
  claim every piece: Piece { given.tally(count, piece) == other.tally(count, piece) }

  if count > 0 { same_start_has_same_tally(given, other, count - 1) }
}

// The pieces that it has taken of a nest, up to a column of a row, are in its tally.
pub proof fn nest_is_in_tally(given: Pattern, nest: Nest, start: Int, row: Int, column: Int) {
  spec count = start + row * nest.count + column

  require given.ends_in(nest, start) and row >= 0 and 0 <= column <= nest.count
  require count <= given.count
  decreases (row, column)

  claim every piece: Piece {
    given.tally(count, piece)
      == given.tally(start, piece)
        + nest.tally_above(row, piece)
        + in_row(piece, point(nest.starts.first).moved(nest.starts.step, row), nest.step, column)
  }

  if column > 0 {
    nest_is_in_tally(given, nest, start, row, column - 1)
    index_splits(row, column - 1, nest.count)
  } else if row > 0 {
    nest_is_in_tally(given, nest, start, row - 1, nest.count)
  }
}
