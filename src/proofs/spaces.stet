// Shows that `group_sides` never parts two cells that have no wall between them.
//
// A cell's space is that of the side that it sees. Walking ties together the sides around each
// point, so if the units to the left of a point and below it fit their cells' spaces, the other two
// do. An induction carries that across the grid.
part of regions

// The side that a cell sees, or the number that stands for the outside.
spec fn side_seen(walls: [Segment], cell: Cell) -> Int {
  opaque

  claim 0 <= result <= 2 * walls.size

  if wall_seen(walls, cell.x, cell.y) is some(index) { 2 * index + 1 } else { 2 * walls.size }
}

spec fn space_of(spaces: [Size], side: Int) -> Int { spaces.get(side) else -1 }

spec fn space_at(walls: [Segment], spaces: [Size], cell: Cell) -> Int {
  space_of(spaces, side_seen(walls, cell))
}

// The side of a wall that `group_sides` looks from, and the cell there.
spec fn looking_side(wall: Segment, index: Int) -> Int {
  if wall.axis == :vertical { 2 * index } else { 2 * index + 1 }
}

spec fn looking_cell(wall: Segment) -> Cell {
  cell_on_line(wall.axis, if wall.axis == :vertical { wall.at - 1 } else { wall.at }, wall.from)
}

// Whether the spaces join all that walking and looking lead to.
spec fn are_grouped(walls: [Segment], spaces: [Size]) -> Bool {
  opaque
  (every side in 0..2 * walls.size {
    space_of(spaces, side) == space_of(spaces, next_side(walls, side))
  })
    and every index, wall in walls {
      space_of(spaces, looking_side(wall, index)) == space_at(walls, spaces, looking_cell(wall))
    }
}

// Whether the cells beside a unit are in the spaces of its wall's sides, or in one if it has none.
spec fn fits(walls: [Segment], spaces: [Size], unit: Unit) -> Bool {
  (low, high) = (space_at(walls, spaces, low_cell(unit)), space_at(walls, spaces, high_cell(unit)))
  index = wall_on(walls, unit) else return low == high
  low == space_of(spaces, 2 * index) and high == space_of(spaces, 2 * index + 1)
}

proof fn sees_across(walls: [Segment], unit: Unit) {
  require is_network(walls), unit.axis == :vertical
  claim side_seen(walls, high_cell(unit))
    == if wall_on(walls, unit) is some(index) {
      2 * index + 1
    } else {
      side_seen(walls, low_cell(unit))
    }
}

// The side that arrives along an arm faces the same space as the one that a walk then leaves on.
proof fn walk_keeps_space(walls: [Segment], spaces: [Size], point: Cell, heading: Int) {
  require is_network(walls), are_grouped(walls, spaces), 0 <= heading < 4
  claim if side_leaving(walls, point, heading) is some(side) {
    space_of(spaces, back_of(side))
      == space_of(spaces, side_after(walls, back_of(side), point, turned(heading, 2)))
  }
}

proof fn look_keeps_space(walls: [Segment], spaces: [Size], point: Cell) {
  require is_network(walls), are_grouped(walls, spaces)
  claim if wall_on(walls, arm(point, 0)) is some(index) {
    space_of(spaces, 2 * index + 1) == space_at(walls, spaces, point)
      or (wall_on(walls, arm(point, 2)) == index and wall_on(walls, arm(point, 1)) is none)
  }

  claim if wall_on(walls, arm(point, 1)) is some(index) {
    space_of(spaces, 2 * index) == space_at(walls, spaces, Cell { x: point.x - 1, y: point.y })
      or (wall_on(walls, arm(point, 3)) == index and wall_on(walls, arm(point, 2)) is none)
  }
}

proof fn fits_past_point(walls: [Segment], spaces: [Size], point: Cell) {
  require is_network(walls), are_grouped(walls, spaces)
  require fits(walls, spaces, arm(point, 2)), fits(walls, spaces, arm(point, 3))
  claim fits(walls, spaces, arm(point, 0)), fits(walls, spaces, arm(point, 1))

  sees_across(walls, arm(point, 1))
  look_keeps_space(walls, spaces, point)
  walk_keeps_space(walls, spaces, point, 0)
  walk_keeps_space(walls, spaces, point, 1)
  walk_keeps_space(walls, spaces, point, 2)
  walk_keeps_space(walls, spaces, point, 3)
  cases wall_on(walls, arm(point, 0)) is none,
    wall_on(walls, arm(point, 1)) is none,
    wall_on(walls, arm(point, 2)) is none,
    wall_on(walls, arm(point, 3)) is none
}

proof fn fits_from_point(walls: [Segment], spaces: [Size], point: Cell) {
  require is_network(walls), are_grouped(walls, spaces)
  decreases max(point.x + max_coordinate + 1, 0) + max(point.y + max_coordinate + 1, 0)
  claim fits(walls, spaces, arm(point, 0)), fits(walls, spaces, arm(point, 1))

  (left, below) = (Cell { ..point, x: point.x - 1 }, Cell { ..point, y: point.y - 1 })

  // Off the grid there are no walls, and no cell sees one, so the induction starts there.
  if point.x >= -max_coordinate and point.y >= -max_coordinate {
    fits_from_point(walls, spaces, left)
    fits_from_point(walls, spaces, below)
    fits_past_point(walls, spaces, point)
  }
}

proof fn every_unit_fits(walls: [Segment], spaces: [Size], unit: Unit) {
  require is_network(walls), are_grouped(walls, spaces)
  claim fits(walls, spaces, unit)

  fits_from_point(walls, spaces, high_cell(unit))
}

proof fn connected_cells_share_a_space(walls: [Segment], spaces: [Size], a: Cell, b: Cell) {
  require is_network(walls), are_grouped(walls, spaces)
  claim if are_connected(walls, a, b) { space_at(walls, spaces, a) == space_at(walls, spaces, b) }

  prove every unit: Unit {
    covers(walls, unit)
      or space_at(walls, spaces, low_cell(unit)) == space_at(walls, spaces, high_cell(unit))
  } by {
    every_unit_fits(walls, spaces, unit)
  }

  marks_agree(walls, cell => space_at(walls, spaces, cell), a, b)
}

spec fn are_joined(spaces: UnionFind, a: Int, b: Int) -> Bool {
  spaces.smallest_in_set(a) == spaces.smallest_in_set(b)
}
