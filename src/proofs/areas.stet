// Shows that `measure` counts each region's cells.
//
// Going right from a cell, the walls that end a region outnumber those that start it by one if the
// cell is in the region, and otherwise by none. `measure` adds that up a wall at a time.
part of regions

// This is 1 if a wall ends the region, going toward higher x, and -1 if it starts it.
spec fn ending(walls: [Segment], faced: [Size?], region: Int, index: Int) -> Int {
  claim -1 <= result <= 1

  if walls.get(index)?.axis != :vertical { return 0 }
  (low, high) = (number_of(faced, 2 * index), number_of(faced, 2 * index + 1))
  (if low == region { 1 } else { 0 }) - (if high == region { 1 } else { 0 })
}

// What `measure` has for a region after so many walls.
spec fn measured(walls: [Segment], faced: [Size?], region: Int, count: Int) -> Int {
  if count <= 0 or count > walls.size { return 0 }
  wall = walls[count - 1]
  measured(walls, faced, region, count - 1)
    + ending(walls, faced, region, count - 1) * wall.at * (wall.to - wall.from)
}

// The endings to the right of a cell, among the first `count` walls.
spec fn endings_past(walls: [Segment], faced: [Size?], region: Int, count: Int, cell: Cell) -> Int {
  if count <= 0 or count > walls.size { return 0 }
  wall = walls[count - 1]
  is_past = cell.x < wall.at and wall.from <= cell.y < wall.to
  endings_past(walls, faced, region, count - 1, cell)
    + if is_past { ending(walls, faced, region, count - 1) } else { 0 }
}

proof fn passes_one_ending(walls: [Segment], faced: [Size?], region: Int, count: Int, unit: Unit) {
  require is_network(walls), 0 <= count <= walls.size, unit.axis == :vertical
  decreases count
  claim endings_past(walls, faced, region, count, low_cell(unit))
      - endings_past(walls, faced, region, count, high_cell(unit))
    == if wall_on(walls, unit) is some(index) and index < count {
      ending(walls, faced, region, index)
    } else {
      0
    }

  if count > 0 { passes_one_ending(walls, faced, region, count - 1, unit) }
}

proof fn regions_are_on_the_grid(walls: [Segment], faced: [Size?], cell: Cell) {
  require are_enclosed_spaces(walls, faced)
  claim is_on_grid(cell) or region_among(walls, faced, cell) is none

  prove faced.size == 2 * walls.size by { unfold are_enclosed_spaces(walls, faced) }

  if not is_on_grid(cell) {
    top = Cell { x: cell.x, y: max(cell.y, max_coordinate) }
    if cell.x >= max_coordinate { goes_straight(walls, cell, :vertical, cell.x, cell.y, top.y) }
  }
}

proof fn endings_tell_the_region(walls: [Segment], faced: [Size?], region: Int, cell: Cell) {
  require is_network(walls), are_enclosed_spaces(walls, faced), sides_face_their_cells(walls, faced)
  decreases max(max_coordinate - cell.x, 0)
  claim endings_past(walls, faced, region, walls.size, cell)
    == if region_among(walls, faced, cell) == region { 1 } else { 0 }

  if cell.x >= max_coordinate {
    regions_are_on_the_grid(walls, faced, cell)
  } else {
    unit = Unit { axis: :vertical, at: cell.x + 1, along: cell.y }
    endings_tell_the_region(walls, faced, region, high_cell(unit))
    passes_one_ending(walls, faced, region, walls.size, unit)
  }
}

// `measure` takes each wall's strip from x = 0, and not from the edge of the grid.
spec fn strips_at(walls: [Segment], faced: [Size?], region: Int, count: Int, cell: Cell) -> Int {
  whole_row = endings_past(walls, faced, region, count, Cell { x: -max_coordinate - 1, y: cell.y })
  endings_past(walls, faced, region, count, cell) - if cell.x < 0 { whole_row } else { 0 }
}

proof fn measures_strips(walls: [Segment], faced: [Size?], region: Int, count: Int) {
  require 0 <= count <= walls.size
  decreases count
  claim measured(walls, faced, region, count)
    == grid_total(cell => strips_at(walls, faced, region, count, cell))

  if count == 0 {
    total_of_nothing(cell => strips_at(walls, faced, region, count, cell))
  } else {
    (wall, sign) = (walls[count - 1], ending(walls, faced, region, count - 1))
    strip = Patch {
      low: Cell { x: min(wall.at, 0), y: wall.from },
      high: Cell { x: max(wall.at, 0), y: wall.to },
      weight: if wall.at < 0 { -sign } else { sign },
    }

    measures_strips(walls, faced, region, count - 1)
    total_of_patch(cell => strip.at(cell), strip)
    prove grid_total(cell => strip.at(cell)) == sign * wall.at * (wall.to - wall.from)

    totals_add(
      cell => strips_at(walls, faced, region, count - 1, cell),
      cell => strip.at(cell),
      cell => strips_at(walls, faced, region, count, cell),
    )
  }
}

proof fn measures_cells(walls: [Segment], faced: [Size?], region: Int) {
  require is_network(walls), are_enclosed_spaces(walls, faced), sides_face_their_cells(walls, faced)
  claim measured(walls, faced, region, walls.size) == area_among(walls, faced, region)
  claim 0 <= area_among(walls, faced, region) <= 4 * max_coordinate * max_coordinate

  prove every cell: Cell {
    strips_at(walls, faced, region, walls.size, cell)
      == if region_among(walls, faced, cell) == region { 1 } else { 0 }
  } by {
    margin = Cell { x: -max_coordinate - 1, y: cell.y }
    endings_tell_the_region(walls, faced, region, margin)  // A whole row's endings cancel out.
    endings_tell_the_region(walls, faced, region, cell)  // Those past a cell tell if it's counted.
  }

  count_is_bounded(cell => region_among(walls, faced, cell) == region, off_the_grid())
  measures_strips(walls, faced, region, walls.size)
}

pub proof fn Survey.area_counts_cells(self, region: Int) {
  require 0 <= region < @regions.size
  claim @regions[region].area == count_cells(cell => @region_at(cell) == region)
  claim @regions[region].area > 0

  corner = cell_at(@regions[region].corner)
  regions_are_on_the_grid(@walls, @faced, corner)
  count_is_bounded(cell => @region_at(cell) == region, corner)
}

// No cell is counted twice.
pub proof fn Survey.areas_add_up(self, count: Int) {
  require 0 <= count <= @regions.size
  decreases count
  claim @regions[..count].sum(region => region.area)
    == count_cells(cell => @is_in_first(count, cell))

  if count == 0 {
    total_of_nothing(cell => if @is_in_first(count, cell) { 1 } else { 0 })
  } else {
    @areas_add_up(count - 1)
    @area_counts_cells(count - 1)
    counts_add(
      cell => @is_in_first(count - 1, cell),
      cell => @region_at(cell) == count - 1,
      cell => @is_in_first(count, cell),
    )
  }
}

pub spec fn Survey.is_in_first(self, count: Int, cell: Cell) -> Bool {
  @region_at(cell) is some(region) and region < count
}

pub proof fn Survey.keeps_to_the_grid(self, cell: Cell) {
  claim is_on_grid(cell) or @region_at(cell) is none

  regions_are_on_the_grid(@walls, @faced, cell)
}
