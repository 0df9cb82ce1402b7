// Shows that `group_sides` only joins sides that one can walk between.
//
// Each side stands for the cell beside it where a walk along it starts. Every two sides that are
// joined have a route between those cells: along the wall and round its end, or across a row.
part of regions

// The cell at a point that's on the left of the arm with this heading.
spec fn quadrant(point: Cell, heading: Int) -> Cell {
  if heading == 0 or heading == 3 {
    high_cell(arm(point, heading))
  } else {
    low_cell(arm(point, heading))
  }
}

spec fn first_cell(walls: [Segment], side: Int) -> Cell {
  opaque
  if not (0 <= side < 2 * walls.size) { return off_the_grid() }

  step = step_of(walls, side)
  quadrant(cell_at(step.from), step.heading)
}

proof fn walks_along_side(walls: [Segment], start: Cell, side: Int, along: Int) {
  require is_network(walls), 0 <= side < 2 * walls.size

  spec wall = walls[side / 2]
  spec row = if side % 2 == 0 { wall.at - 1 } else { wall.at }

  require wall.from <= along < wall.to

  claim are_reached_alike(
    walls,
    start,
    first_cell(walls, side),
    cell_on_line(wall.axis, row, along),
  )

  goes_straight(walls, start, wall.axis, row, wall.from, along)
  goes_straight(walls, start, wall.axis, row, along, wall.to - 1)
}

// At the end of a side, each arm either has a side that starts there, or can be stepped across.
proof fn leaves_or_crosses(walls: [Segment], start: Cell, side: Int, heading: Int) {
  require is_network(walls), 0 <= side < 2 * walls.size, 0 <= heading < 4

  spec point = cell_at(step_of(walls, side).to)
  claim match side_leaving(walls, point, heading) {
    some(exit) => first_cell(walls, exit) == quadrant(point, heading)
    none =>
      are_reached_alike(walls, start, quadrant(point, heading), quadrant(point, turned(heading, 3)))
  }

  crosses_gap(walls, start, arm(point, heading))
}

proof fn walks_to_next_side(walls: [Segment], side: Int) {
  require is_network(walls), 0 <= side < 2 * walls.size
  claim are_linked(walls, side, next_side(walls, side)) by {
    prove every start: Cell {
      are_reached_alike(
        walls,
        start,
        first_cell(walls, side),
        first_cell(walls, next_side(walls, side)),
      )
    } by {
      walks_round_end(walls, start, side)
    }
  }
}

proof fn walks_round_end(walls: [Segment], start: Cell, side: Int) {
  require is_network(walls), 0 <= side < 2 * walls.size
  claim are_reached_alike(
    walls,
    start,
    first_cell(walls, side),
    first_cell(walls, next_side(walls, side)),
  )

  (wall, step) = (walls[side / 2], step_of(walls, side))
  (point, heading) = (cell_at(step.to), step.heading)
  prove are_reached_alike(
    walls,
    start,
    first_cell(walls, side),
    quadrant(point, turned(heading, 1)),
  ) by {
    walks_along_side(walls, start, side, if heading < 2 { wall.to - 1 } else { wall.from })
  }

  leaves_or_crosses(walls, start, side, turned(heading, 1))
  leaves_or_crosses(walls, start, side, heading)
  leaves_or_crosses(walls, start, side, turned(heading, 3))
}

proof fn walks_to_side_seen(walls: [Segment], start: Cell, cell: Cell) {
  require is_network(walls)
  claim are_reached_alike(walls, start, cell, first_cell(walls, side_seen(walls, cell)))

  if wall_seen(walls, cell.x, cell.y) is some(index) {
    goes_straight(walls, start, :horizontal, cell.y, walls[index].at, cell.x)
    walks_along_side(walls, start, 2 * index + 1, cell.y)
  } else {
    margin = min(cell.x, off_the_grid().x)
    goes_straight(walls, start, :horizontal, cell.y, margin, cell.x)
    goes_straight(walls, start, :vertical, margin, min(cell.y, 0), max(cell.y, 0))
    goes_straight(walls, start, :horizontal, 0, margin, off_the_grid().x)
  }
}

proof fn walks_across(walls: [Segment], index: Int) {
  require is_network(walls), 0 <= index < walls.size

  spec (side, cell) = (looking_side(walls[index], index), looking_cell(walls[index]))
  claim are_linked(walls, side, side_seen(walls, cell))

  prove every start: Cell {
    are_reached_alike(
      walls,
      start,
      first_cell(walls, side),
      first_cell(walls, side_seen(walls, cell)),
    )
  } by {
    walks_to_side_seen(walls, start, cell)
  }
}

// Whether one can walk from each side to the first that it has been joined to.
spec fn joins_only_neighbors(walls: [Segment], spaces: UnionFind) -> Bool {
  every side in 0..2 * walls.size + 1 {
    0 <= spaces.smallest_in_set(side) <= 2 * walls.size
      and are_linked(walls, side, spaces.smallest_in_set(side))
  }
}

spec fn are_linked(walls: [Segment], a: Int, b: Int) -> Bool {
  every start: Cell {
    are_reached_alike(walls, start, first_cell(walls, a), first_cell(walls, b))
  }
}

proof fn cells_in_a_space_are_connected(walls: [Segment], spaces: [Size], a: Cell, b: Cell) {
  require is_network(walls)
  require every side in 0..2 * walls.size + 1 { are_linked(walls, side, space_of(spaces, side)) }
  claim if space_at(walls, spaces, a) == space_at(walls, spaces, b) { are_connected(walls, a, b) }

  is_connected_to_itself(walls, a)
  walks_to_side_seen(walls, a, a)
  walks_to_side_seen(walls, a, b)
}

// Whether two cells are in one space just when they're connected, and each side is in the space of
// the cells beside it.
spec fn are_spaces(walls: [Segment], spaces: [Size]) -> Bool {
  opaque
  (every unit: Unit { fits(walls, spaces, unit) }) and every a: Cell {
    every b: Cell {
      are_connected(walls, a, b) == (space_at(walls, spaces, a) == space_at(walls, spaces, b))
    }
  }
}

proof fn grouping_finds_spaces(walls: [Segment], spaces: [Size]) {
  require is_network(walls), are_grouped(walls, spaces)
  require every side in 0..2 * walls.size + 1 { are_linked(walls, side, space_of(spaces, side)) }
  claim are_spaces(walls, spaces)

  prove every unit: Unit { fits(walls, spaces, unit) } by { every_unit_fits(walls, spaces, unit) }
  prove every a: Cell {
    every b: Cell {
      are_connected(walls, a, b) == (space_at(walls, spaces, a) == space_at(walls, spaces, b))
    }
  } by {
    connected_cells_share_a_space(walls, spaces, a, b)
    cells_in_a_space_are_connected(walls, spaces, a, b)
  }
}
