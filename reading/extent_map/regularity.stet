// Finds the part of an extent map that a Lattice can stand for.

part of extent_map

import ../lattice { Cell, Count, Lattice, Level, Move, Origin, Width, hit }

// Whether each byte that a lattice has is where the map has it.
pub spec fn ExtentMap.agrees_with(self, given: Lattice) -> Bool {
  every offset in 0..1 << 64 {
    given.location(offset) is none or given.location(offset) == @location(offset)
  }
}

// Returns the lattice for the longest row of repetitions, if that's regular enough to have one.
pub fn ExtentMap.lattice(self) -> Lattice? {
  claim if result is some(found) { found.is_even() and @agrees_with(found) }

  blocks = try longest_row(@regions)
  if blocks[0].inner.is_empty() { @flat_lattice(blocks) } else { @nested_lattice(blocks) }
}

fn ExtentMap.flat_lattice(self, blocks: [Region]) -> Lattice? {
  proved require is_row(blocks, @regions)
  claim if result is some(found) { found.is_even() and @agrees_with(found) }

  outer = try level_of(blocks, 0, blocks[0].last - blocks[0].first)
  length = try Width.of(@extents[blocks[0].first].length)
  var built = Lattice { outer, length, cells: [] }
  for number, block in blocks {
    invariant built.cells.size == number * outer.cells and @agrees_with(built)

    if not @is_filled_evenly(block, outer.cells, length) { return none }

    for at, extent in @extents[block.first..block.last] {
      cell = try cell_of(extent, extent.address_step, number * outer.periods, 0)
      proof flat_cell_agrees(self, built, blocks, number, at, cell)
      built.cells.push(cell)
    }
  }

  built
}

fn ExtentMap.nested_lattice(self, blocks: [Region]) -> Lattice? {
  proved require is_row(blocks, @regions)
  claim if result is some(found) { found.is_even() and @agrees_with(found) }

  model = try longest_row(blocks[0].inner)
  row_cells = model[0].last - model[0].first
  inner = try level_of(model, blocks[0].offset, row_cells)
  outer = try level_of(blocks, 0, model.size * row_cells)
  length = try Width.of(@extents[model[0].first].length)
  inner_step = try Move.of(@extents[model[0].first].address_step)
  proof row_is_in_period(self, blocks[0], model)

  var built = Lattice { outer, inner, inner_step, length, cells: [] }
  for number, block in blocks {
    rows = try longest_row(block.inner)
    if rows.size != model.size or level_of(rows, block.offset, row_cells) != inner { return none }

    for row_number, row in rows {
      spec before = number * outer.cells + row_number * row_cells

      invariant row_number == 0 or inner.period == inner.cells * length
      invariant built.cells.size == before and @agrees_with(built)

      if not @is_filled_evenly(row, row_cells, length) { return none }

      shift = row_number * inner.periods * inner_step
      for index in row.first..row.last {
        invariant built.cells.size == before + index - row.first and @agrees_with(built)

        if @extents[index].address_step != inner_step { return none }

        step = @outer_steps[block.first_step + index - block.first]
        cell = try cell_of(@extents[index], step, number * outer.periods, shift)
        proof nested_cell_agrees(self, built, blocks, number, rows, row_number, index, cell)
        built.cells.push(cell)
      }
    }
  }

  built
}

// Returns the longest row of repetitions that could be a level's blocks.
fn longest_row(regions: [Region]) -> [Region]? {
  claim if result is some(row) { is_row(row, regions) }

  var longest: [Region]? = none, size = 0, first = 0
  for at, region in regions {
    invariant 0 <= first <= at and (first == at or is_row(regions[first..at], regions))

    if region.is_plain() or (region.inner.is_empty() and region.has_gaps) {
      first = at + 1
      continue
    }

    if at > first and not region.is_next_block(regions[at - 1]) { first = at }
    if region.end - regions[first].offset > size {
      (longest, size) = (regions[first..=at], region.end - regions[first].offset)
    }
  }

  longest
}

// A block that another follows can't end in the middle of a period.
fn Region.is_next_block(self, previous: Region) -> Bool {
  size = @end - @offset
  @offset == previous.end
    and size == previous.end - previous.offset
    and @period == previous.period
    and size % @period == 0
    and @inner.is_empty() == previous.inner.is_empty()
}

fn level_of(blocks: [Region], origin: Int, cells: Int) -> Level? {
  claim if result is some(level) { is_level_of(level, blocks, origin) and level.cells == cells }

  (first, block_size) = (blocks[0], blocks[0].end - blocks[0].offset)
  size = blocks.size * block_size
  if Count.of(size / first.period) is none { return none }

  Level {
    start: first.offset - origin,
    size,
    period: try Width.of(first.period),
    periods: try Width.of(block_size.ceil_div(first.period)),
    cells: try Count.of(cells),
  }
}

fn ExtentMap.is_filled_evenly(self, region: Region, cells: Count, length: Width) -> Bool {
  claim if result { @contents().is_even(region, cells, length) }

  extents = @extents[region.first..region.last]
  region.inner.is_empty()
    and (extents.size, region.period) == (cells, cells * length)
    and every at, each in extents {
      each.length == length and each.offset == region.offset + at * length
    }
}

// The extent is in the outer period with this number, and `shift` bytes on by the inner level.
fn cell_of(extent: Extent, outer_step: Int, number: Count, shift: Int) -> Cell? {
  step = try Move.of(outer_step)
  address = try Origin.of(extent.address - number * step - shift)
  Cell { address, outer_step: step, worker: extent.worker }
}
