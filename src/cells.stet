// Says what an enclosed space is, for claims to use, without regard to how one is found.
import ./geometry { Axis, Point, Segment, max_coordinate }
import ./network { Unit, covers }

// The unit square that has (x, y) as its lowest corner. It may be anywhere, even off the grid.
pub spec data Cell { x: Int, y: Int }

pub spec fn cell_at(point: Point) -> Cell { Cell { x: point.x, y: point.y } }

pub spec fn is_on_grid(cell: Cell) -> Bool {
  -max_coordinate <= cell.x < max_coordinate and -max_coordinate <= cell.y < max_coordinate
}

// No wall can enclose this cell.
pub spec fn off_the_grid() -> Cell { Cell { x: -max_coordinate - 1, y: 0 } }

pub spec fn cell_on_line(axis: Axis, at: Int, along: Int) -> Cell {
  if axis == :horizontal { Cell { x: along, y: at } } else { Cell { x: at, y: along } }
}

// The cells on the two sides of a unit.
pub spec fn low_cell(unit: Unit) -> Cell { cell_on_line(unit.axis, unit.at - 1, unit.along) }

pub spec fn high_cell(unit: Unit) -> Cell { cell_on_line(unit.axis, unit.at, unit.along) }

// Whether two cells are side by side, with no wall between them.
spec fn is_open_step(walls: [Segment], a: Cell, b: Cell) -> Bool {
  (a.x - b.x).abs() + (a.y - b.y).abs() == 1 and not covers(walls, unit_between(a, b))
}

spec fn unit_between(a: Cell, b: Cell) -> Unit {
  if a.y == b.y {
    Unit { axis: :vertical, at: max(a.x, b.x), along: a.y }
  } else {
    Unit { axis: :horizontal, at: max(a.y, b.y), along: a.x }
  }
}

spec data Route { cells: List<Cell> }

spec fn Route.leads(self, walls: [Segment], from: Cell, to: Cell) -> Bool {
  @cells.first() == from
    and @cells.last() == to
    and every index in 1..@cells.size { is_open_step(walls, @cells[index - 1], @cells[index]) }
}

// Whether one can walk from one cell to another without crossing a wall.
pub spec fn are_connected(walls: [Segment], from: Cell, to: Cell) -> Bool {
  opaque
  any route: Route { route.leads(walls, from, to) }
}

// Whether a walk from the start reaches both cells or neither. Proofs chain this as an equality.
pub spec fn are_reached_alike(walls: [Segment], start: Cell, a: Cell, b: Cell) -> Bool {
  are_connected(walls, start, a) == are_connected(walls, start, b)
}

pub proof fn is_connected_to_itself(walls: [Segment], cell: Cell) {
  claim are_connected(walls, cell, cell)

  prove Route { cells: [cell] }.leads(walls, cell, cell)
}

proof fn one_more_step(walls: [Segment], start: Cell, a: Cell, b: Cell) {
  require is_open_step(walls, a, b)
  claim if are_connected(walls, start, a) { are_connected(walls, start, b) }

  prove every route: Route {
    if route.leads(walls, start, a) { are_connected(walls, start, b) }
  } by {
    prove Route { cells: route.cells + [b] }.leads(walls, start, b)
  }
}

pub proof fn crosses_gap(walls: [Segment], start: Cell, unit: Unit) {
  claim covers(walls, unit) or are_reached_alike(walls, start, low_cell(unit), high_cell(unit))

  // A gap can be crossed either way.
  if not covers(walls, unit) {
    one_more_step(walls, start, low_cell(unit), high_cell(unit))
    one_more_step(walls, start, high_cell(unit), low_cell(unit))
  }
}

// A walk can go along a row or a column of cells, as far as no wall crosses it.
pub proof fn goes_straight(walls: [Segment], start: Cell, axis: Axis, at: Int, from: Int, to: Int) {
  require from <= to
  require every along in from + 1..to + 1 {
    not covers(walls, Unit { axis: axis.other(), at: along, along: at })
  }

  decreases to - from
  claim are_reached_alike(walls, start, cell_on_line(axis, at, from), cell_on_line(axis, at, to))

  if from < to {
    goes_straight(walls, start, axis, at, from, to - 1)
    crosses_gap(walls, start, Unit { axis: axis.other(), at: to, along: at })
  }
}

// If cells are marked in a way that only changes at walls, then connected cells have the same mark.
pub proof fn marks_agree(walls: [Segment], mark: fn(Cell) -> Int?, a: Cell, b: Cell) {
  require every unit: Unit {
    covers(walls, unit) or mark(low_cell(unit)) == mark(high_cell(unit))
  }

  claim if are_connected(walls, a, b) { mark(a) == mark(b) }

  prove every route: Route {
    if route.leads(walls, a, b) { mark(a) == mark(b) }
  } by {
    marks_agree_along(walls, mark, route, a, b, route.cells.size - 1)
  }
}

proof fn marks_agree_along(
  walls: [Segment],
  mark: fn(Cell) -> Int?,
  route: Route,
  a: Cell,
  b: Cell,
  index: Int,
) {
  require every unit: Unit {
    covers(walls, unit) or mark(low_cell(unit)) == mark(high_cell(unit))
  }

  require route.leads(walls, a, b), 0 <= index < route.cells.size
  decreases index
  claim mark(route.cells[index]) == mark(a)

  if index > 0 {
    marks_agree_along(walls, mark, route, a, b, index - 1)
    unit = unit_between(route.cells[index - 1], route.cells[index])
    prove not covers(walls, unit)
  }
}
