// Why a lattice has each byte where its map does.

part of extent_map

// Whether some of the regions are alike and lie side by side, as a level's blocks do.
spec fn is_row(blocks: [Region], regions: [Region]) -> Bool {
  first = blocks.first() else return false
  size = first.end - first.offset
  (blocks.size == 1 or first.period != 0 and size % first.period == 0)
    and every at, each in blocks {
      regions.has(each)
        and each.period == first.period
        and each.offset == first.offset + at * size
        and each.end == each.offset + size
    }
}

spec fn is_level_of(level: Level, blocks: [Region], origin: Int) -> Bool {
  first = blocks.first() else return false
  size = first.end - first.offset
  (level.start, level.size, level.period)
      == (first.offset - origin, blocks.size * size, first.period)
    and (level.periods - 1) * level.period < size <= level.periods * level.period
}

spec fn Contents.is_even(self, region: Region, cells: Int, length: Int) -> Bool {
  region.inner.is_empty()
    and region.first + cells == region.last <= @extents.size
    and region.period == cells * length
    and every at in region.first..region.last {
      @extents[at].length == length
        and @extents[at].offset == region.offset + (at - region.first) * length
    }
}

proof fn row_is_in_period(map: ExtentMap, block: Region, rows: [Region]) {
  require map.regions.has(block) and is_row(rows, block.inner)
  claim rows[0].offset + rows.size * (rows[0].end - rows[0].offset) <= block.offset + block.period
}

// A level finds the block that has an offset, and the offset's period and place in that block.
proof fn level_finds_block(
  contents: Contents,
  regions: [Region],
  blocks: [Region],
  level: Level,
  origin: Int,
  offset: Int,
) {
  require contents.are_all_sound(regions) and is_row(blocks, regions)
  require is_level_of(level, blocks, origin)
  claim if level.part(offset - origin) is some(found) {
    blocks.get(found.block) is some(block)
      and contents.is_sound(block)
      and contents.place(regions, offset) == contents.place_in(block, offset)
      and block.number_at(offset) == found.number - found.block * level.periods
      and block.in_first(offset) == block.offset + found.rest
  }

  if level.part(offset - origin) is some(own) {
    (size, period, periods) = (blocks[0].end - blocks[0].offset, level.period, level.periods)
    if blocks.size == 1 {
      prove own.block == 0
    } else {
      prove size == periods * period
      quotient_bound(offset - blocks[0].offset, period, blocks.size * periods)
    }

    region = blocks[own.block]
    prove offset - region.offset == own.number % periods * period + own.rest
    index_splits(own.number % periods, own.rest, period)
  }
}

proof fn even_region_has_place(
  contents: Contents,
  region: Region,
  cells: Int,
  length: Width,
  offset: Int,
) {
  spec rest = region.in_first(offset) - region.offset

  require contents.is_sound(region) and contents.is_even(region, cells, length)
  require 0 <= rest < region.period

  claim contents.place_in(region, offset) == contents.in_extent(
    region.first + rest / length,
    region.number_at(offset),
    region.in_first(offset),
  )
}

// Whether a cell would have its bytes where the map does, as a lattice's next.
spec fn ExtentMap.is_next_cell(self, built: Lattice, cell: Cell, offset: Int) -> Bool {
  found = hit(built.outer, built.inner, built.length, offset) else return true
  found.cell != built.cells.size or @location(offset) == cell.location(found, built.inner_step)
}

proof fn flat_cell_agrees(
  map: ExtentMap,
  built: Lattice,
  blocks: [Region],
  number: Size,
  at: Size,
  cell: Cell,
) {
  spec outer = built.outer

  require is_row(blocks, map.regions) and is_level_of(outer, blocks, 0) and built.inner is none
  require number < blocks.size and map.contents().is_even(blocks[number], outer.cells, built.length)
  require at < outer.cells and built.cells.size == number * outer.cells + at

  spec extent = map.extents[blocks[number].first + at]

  require cell.worker == extent.worker and cell.outer_step == extent.address_step
  require cell.address == extent.address - number * outer.periods * cell.outer_step

  claim every offset in 0..1 << 64 { map.is_next_cell(built, cell, offset) } by {
    if outer.part(offset) is some(frame)
        and frame.block * outer.cells + frame.rest / built.length == built.cells.size {
      level_finds_block(map.contents(), map.regions, blocks, outer, 0, offset)
      quotient_bound(frame.rest, built.length, outer.cells)
      index_splits(frame.block, frame.rest / built.length, outer.cells)
      index_splits(number, at, outer.cells)
      prove frame.block == number and frame.rest / built.length == at
      even_region_has_place(map.contents(), blocks[number], outer.cells, built.length, offset)
    }
  }
}

proof fn nested_cell_agrees(
  map: ExtentMap,
  built: Lattice,
  blocks: [Region],
  number: Size,
  rows: [Region],
  row_number: Size,
  index: Size,
  cell: Cell,
) {
  spec outer = built.outer
  spec inner = built.inner else outer

  require is_row(blocks, map.regions) and is_level_of(outer, blocks, 0) and number < blocks.size
  require is_row(rows, blocks[number].inner) and is_level_of(inner, rows, blocks[number].offset)
  require built.inner is not none
    and outer.cells == rows.size * inner.cells
    and row_number < rows.size

  spec block = blocks[number]
  spec at = index - rows[row_number].first

  require map.contents().is_even(rows[row_number], inner.cells, built.length)
    and 0 <= at < inner.cells
  require built.cells.size == number * outer.cells + row_number * inner.cells + at

  spec extent = map.extents[index]

  require cell.worker == extent.worker and built.inner_step == extent.address_step
  require cell.outer_step == map.contents().outer_step(block.first_step + index - block.first)
  require cell.address
    == extent.address
      - number * outer.periods * cell.outer_step
      - row_number * inner.periods * built.inner_step

  claim every offset in 0..1 << 64 { map.is_next_cell(built, cell, offset) } by {
    (contents, length) = (map.contents(), built.length)
    if outer.part(offset) is some(frame)
        and inner.part(frame.rest) is some(row)
        and frame.block * outer.cells + row.block * inner.cells + row.rest / length
          == built.cells.size {
      in_first = block.offset + frame.rest
      prove contents.is_sound(block)
      first_period_is_inner(contents, block)
      level_finds_block(contents, map.regions, blocks, outer, 0, offset)
      level_finds_block(contents, block.inner, rows, inner, block.offset, in_first)

      // A cell's number can only be made in one way.
      quotient_bound(row.rest, length, inner.cells)
      mul_monotonic(row.block + 1, rows.size, inner.cells)
      mul_monotonic(row_number + 1, rows.size, inner.cells)
      index_splits(row.block, row.rest / length, inner.cells)
      index_splits(row_number, at, inner.cells)
      index_splits(frame.block, row.block * inner.cells + row.rest / length, outer.cells)
      index_splits(number, row_number * inner.cells + at, outer.cells)
      prove frame.block == number and row.block == row_number and row.rest / length == at

      multiply_both_sides(
        block.number_at(offset),
        frame.number - number * outer.periods,
        cell.outer_step,
      )
      multiply_both_sides(
        rows[row_number].number_at(in_first),
        row.number - row_number * inner.periods,
        built.inner_step,
      )
      prove rows[row_number].in_first(in_first) - extent.offset == row.rest % length
      even_region_has_place(contents, rows[row_number], inner.cells, length, in_first)
      prove contents.place(block.inner, in_first) is some(place)
        and contents.place_in(block, offset)
          == contents.lapped(place, block, block.number_at(offset))
    }
  }
}
