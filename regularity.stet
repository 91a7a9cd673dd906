// Finds the part of a layer that a Lattice can stand for.

part of layer

import ./lattice { Cell, Count, Lattice, Level, Move, Origin, Width }

// Returns the lattice for the longest row of repetitions, if that's regular enough to have one.
pub fn Layer.lattice(self) -> Lattice? {
  blocks = try longest_row(@regions)
  if blocks[0].inner.is_empty() { @flat_lattice(blocks) } else { @nested_lattice(blocks) }
}

fn Layer.flat_lattice(self, blocks: [Region]) -> Lattice? {
  outer = try level_of(blocks, 0, blocks[0].last - blocks[0].first)
  length = try Width.of(@extents[blocks[0].first].length)
  var cells = List<Cell>()
  for number, block in blocks {
    if not @is_filled_evenly(block, length) { return none }

    for extent in @extents[block.first..block.last] {
      cells.push(try cell_of(extent, extent.address_step, number * outer.periods, 0))
    }
  }

  Lattice { outer, length, cells }
}

fn Layer.nested_lattice(self, blocks: [Region]) -> Lattice? {
  model = try longest_row(blocks[0].inner)
  row_cells = model[0].last - model[0].first
  inner = try level_of(model, blocks[0].offset, row_cells)
  outer = try level_of(blocks, 0, model.size * row_cells)
  length = try Width.of(@extents[model[0].first].length)
  inner_step = try Move.of(@extents[model[0].first].address_step)

  var cells = List<Cell>()
  for number, block in blocks {
    rows = try longest_row(block.inner)
    if level_of(rows, block.offset, row_cells) != inner { return none }

    for row_number, row in rows {
      if not @is_filled_evenly(row, length) { return none }

      shift = row_number * inner.periods * inner_step
      for index in row.first..row.last {
        if @extents[index].address_step != inner_step { return none }

        step = @outer_steps[block.first_step + index - block.first]
        cells.push(try cell_of(@extents[index], step, number * outer.periods, shift))
      }
    }
  }

  Lattice { outer, inner, inner_step, length, cells }
}

// Returns the longest row of repetitions that could be a level's blocks.
fn longest_row(regions: [Region]) -> [Region]? {
  var longest: [Region]? = none, size = 0, first = 0
  for at, region in regions {
    if region.is_plain() or (region.inner.is_empty() and region.has_gaps) {
      first = at + 1
      continue
    }

    if at > first and not region.is_next_block(regions[at - 1]) { first = at }
    if region.end - regions[first].offset > size {
      (longest, size) = (regions[first..=at], region.end - regions[first].offset)
    }
  }

  longest
}

// A block that another follows can't end in the middle of a period.
fn Region.is_next_block(self, previous: Region) -> Bool {
  size = @end - @offset
  @offset == previous.end
    and size == previous.end - previous.offset
    and @period == previous.period
    and size % @period == 0
    and @inner.is_empty() == previous.inner.is_empty()
}

fn level_of(blocks: [Region], origin: Int, cells: Int) -> Level? {
  (first, block_size) = (blocks[0], blocks[0].end - blocks[0].offset)
  size = blocks.size * block_size
  if Count.of(size / first.period) is none { return none }

  Level {
    start: first.offset - origin,
    size,
    period: try Width.of(first.period),
    periods: try Width.of(block_size.ceil_div(first.period)),
    cells: try Count.of(cells),
  }
}

fn Layer.is_filled_evenly(self, region: Region, length: Int) -> Bool {
  region.inner.is_empty()
    and @extents[region.first..region.last].all(extent => extent.length == length)
}

// The extent is in the outer period with this number, and `shift` bytes on by the inner level.
fn cell_of(extent: Extent, outer_step: Int, number: Count, shift: Int) -> Cell? {
  step = try Move.of(outer_step)
  address = try Origin.of(extent.address - number * step - shift)
  Cell { address, outer_step: step, worker: extent.worker }
}
