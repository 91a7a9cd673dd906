// Numbers the pieces of up to four nested loops, in the order that they're written. Only claims use
// this.

import ../entries/entry { Piece, Step }
import ../entries/pile { Side, in_pile }
import ../entries/tally { Point, in_block, in_plane, in_row, point }

// The steps go from the innermost loop out. A loop whose limit is 0 never ends.
pub spec data Loops {
  first: Point,
  a: Step,
  b: Step,
  c: Step,
  d: Step,
  x_limit: Int,
  y_limit: Int,
  z_limit: Int,
}

// How many steps each loop has taken.
pub spec data Spot { x: Int = 0, y: Int = 0, z: Int = 0, t: Int = 0 }

// A loop's counter after some steps, and how often it has started again.
pub spec fn counter(steps: Int, limit: Int) -> Int {
  if limit <= 0 { steps } else { steps % limit }
}

pub spec fn laps(steps: Int, limit: Int) -> Int {
  if limit <= 0 { 0 } else { steps / limit }
}

pub spec fn is_counter(value: Int, limit: Int, lap: Int) -> Bool {
  value >= 0 and lap >= 0 and if limit <= 0 { lap == 0 } else { value < limit }
}

pub spec fn Loops.spot(self, number: Int) -> Spot {
  row = laps(number, @x_limit)
  plane = laps(row, @y_limit)
  Spot {
    x: counter(number, @x_limit),
    y: counter(row, @y_limit),
    z: counter(plane, @z_limit),
    t: laps(plane, @z_limit),
  }
}

pub spec fn Loops.plane_number(self, spot: Spot) -> Int { spot.z + @z_limit * spot.t }
pub spec fn Loops.row_number(self, spot: Spot) -> Int { spot.y + @y_limit * @plane_number(spot) }
pub spec fn Loops.number(self, spot: Spot) -> Int { spot.x + @x_limit * @row_number(spot) }

pub spec fn Loops.reach(self, spot: Spot) -> Bool {
  is_counter(spot.z, @z_limit, spot.t)
    and is_counter(spot.y, @y_limit, @plane_number(spot))
    and is_counter(spot.x, @x_limit, @row_number(spot))
}

pub spec fn Loops.at(self, spot: Spot) -> Point {
  @first.moved(@d, spot.t).moved(@c, spot.z).moved(@b, spot.y).moved(@a, spot.x)
}

pub spec fn Loops.nth(self, number: Int) -> Point {
  opaque

  @at(@spot(number))
}

// How many times a piece is among the first `count`.
pub spec fn Loops.tally(self, count: Int, piece: Piece) -> Int {
  if count <= 0 {
    0
  } else {
    @tally(count - 1, piece) + Int(@nth(count - 1) == point(piece))
  }
}

pub proof fn counter_is_unique(value: Int, limit: Int, lap: Int) {
  require is_counter(value, limit, lap)
  claim counter(value + limit * lap, limit) == value and laps(value + limit * lap, limit) == lap
  claim value + limit * lap >= 0
}

pub proof fn spot_has_number(loops: Loops, spot: Spot) {
  require loops.reach(spot)
  claim loops.number(spot) >= 0 and loops.nth(loops.number(spot)) == loops.at(spot)

  counter_is_unique(spot.x, loops.x_limit, loops.row_number(spot))
  counter_is_unique(spot.y, loops.y_limit, loops.plane_number(spot))
}

pub proof fn number_has_spot(loops: Loops, number: Int) {
  require number >= 0
  claim loops.reach(loops.spot(number)) and loops.number(loops.spot(number)) == number
  claim loops.nth(number) == loops.at(loops.spot(number))
}

// The tally among the `count` pieces from a spot on.
pub spec fn Loops.tally_from(self, spot: Spot, count: Int, piece: Piece) -> Int {
  @tally(@number(spot) + count, piece) - @tally(@number(spot), piece)
}

proof fn row_is_in_order(loops: Loops, spot: Spot, width: Int, piece: Piece) {
  require loops.reach(spot), width >= 0, loops.x_limit <= 0 or spot.x + width <= loops.x_limit
  claim loops.tally_from(spot, width, piece) == in_row(piece, loops.at(spot), loops.a, width)

  if width > 0 {
    row_is_in_order(loops, spot, width - 1, piece)
    spot_has_number(loops, Spot { ..spot, x: spot.x + width - 1 })
  }
}

// Whether the rows of this shape from a spot come right after each other.
pub spec fn Loops.has_plane(self, spot: Spot, width: Int, rows: Int) -> Bool {
  @reach(spot)
    and width >= 1
    and rows >= 0
    and (@x_limit <= 0 or spot.x + width <= @x_limit)
    and (@y_limit <= 0 or spot.y + rows <= @y_limit)
    and (rows <= 1 or width == @x_limit)
}

pub proof fn plane_is_in_order(loops: Loops, spot: Spot, width: Int, rows: Int, piece: Piece) {
  require loops.has_plane(spot, width, rows)
  claim loops.tally_from(spot, width * rows, piece)
    == in_plane(piece, loops.at(spot), loops.a, width, loops.b, rows)

  if rows > 0 {
    last = Spot { ..spot, y: spot.y + rows - 1 }
    plane_is_in_order(loops, spot, width, rows - 1, piece)
    row_is_in_order(loops, last, width, piece)
  }
}

// The same for the first planes of a block.
pub spec fn Loops.has_block(self, t: Int, a: Side, b: Side, planes: Int) -> Bool {
  @has_plane(Spot { t }, a.count, b.count)
    and a.step == @a
    and b.step == @b
    and planes >= 0
    and (@z_limit <= 0 or planes <= @z_limit)
    and (planes <= 1 or a.count == @x_limit and b.count == @y_limit)
}

proof fn block_is_in_order(loops: Loops, t: Int, a: Side, b: Side, planes: Int, piece: Piece) {
  require loops.has_block(t, a, b, planes)
  claim loops.tally_from(Spot { t }, a.count * b.count * planes, piece)
    == in_block(piece, loops.at(Spot { t }), a.step, a.count, b.step, b.count, loops.c, planes)

  if planes > 0 {
    last = Spot { z: planes - 1, t }
    block_is_in_order(loops, t, a, b, planes - 1, piece)
    plane_is_in_order(loops, last, a.count, b.count, piece)
  }
}

pub proof fn pile_is_in_order(loops: Loops, a: Side, b: Side, c: Side, blocks: Int, piece: Piece) {
  require loops.has_block(0, a, b, c.count), c.step == loops.c, blocks >= 0
  require blocks <= 1
    or a.count == loops.x_limit and b.count == loops.y_limit and c.count == loops.z_limit
  claim loops.tally(a.count * b.count * c.count * blocks, piece)
    == in_pile(piece, loops.first, a, b, c, loops.d, blocks)

  if blocks > 0 {
    last = Spot { t: blocks - 1 }
    prove loops.number(last) == a.count * b.count * c.count * (blocks - 1)
    pile_is_in_order(loops, a, b, c, blocks - 1, piece)
    block_is_in_order(loops, blocks - 1, a, b, c.count, piece)
  }
}
