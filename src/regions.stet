// Finds the spaces that walls enclose.
//
// A point stands for its cell here, which is the unit square that has the point as its lowest
// corner. A cell is never on a wall, so it's in one region or else outside.
part proofs/spaces, proofs/walks, proofs/numbering, proofs/areas

import graph { UnionFind }
import ./cells {
  Cell, are_connected, are_reached_alike, cell_at, cell_on_line, crosses_gap, goes_straight,
  high_cell, is_connected_to_itself, is_on_grid, low_cell, marks_agree, off_the_grid,
}
import ./counting {
  Patch, count_cells, count_is_bounded, counts_add, grid_total, total_of_nothing, total_of_patch,
  totals_add,
}
import ./geometry { Point, Segment, max_coordinate }
import ./junctions {
  Junctions, arm, back_of, high_side, low_side, next_side, side_after, side_leaving, step_of,
  turned, wall_on,
}
import ./network { Unit, covers, has_unit, is_network }
import ./sight { Lookout, wall_seen, walls_seen_from }

// A UnionFind holds 2^32 numbers, and it needs one for each side and one for the outside.
const max_walls = (1 << 31) - 1

pub fn too_many_walls() -> never { panic("a plan can't have more than {max_walls} walls") }

// The corner is the region's cell with the lowest x, and then the lowest y.
pub data Region { corner: Point, area: Int }

pub type Survey {
  pub readonly walls: List<Segment>,
  pub readonly junctions: Junctions,
  pub readonly regions: List<Region>,  // These are in order of their corners.
  pub readonly faced: List<Size?>,     // The region that each side faces, or none for the outside.
}
  claim is_network(@walls)
  claim @faced.size == 2 * @walls.size
  claim every faced in @faced {
    if faced is some(region) { region < @regions.size }
  }
  claim are_enclosed_spaces(@walls, @faced)
  claim sides_face_their_cells(@walls, @faced)
  claim every index, region in @regions {
    region_among(@walls, @faced, cell_at(region.corner)) == index
  }
  claim every index, region in @regions { region.area == area_among(@walls, @faced, index) }

pub Survey is Equal

// The region that a cell is in, or none for the outside.
pub spec fn Survey.region_at(self, cell: Cell) -> Int? { region_among(@walls, @faced, cell) }

spec fn region_among(walls: [Segment], faced: [Size?], cell: Cell) -> Int? {
  opaque

  claim result is none or any region in faced { region == result }

  try faced.get(side_seen(walls, cell))
}

spec fn area_among(walls: [Segment], faced: [Size?], region: Int) -> Int {
  opaque
  count_cells(cell => region_among(walls, faced, cell) == region)
}

// Whether two cells are in one region, or both outside, just when one can walk between them.
spec fn are_enclosed_spaces(walls: [Segment], faced: [Size?]) -> Bool {
  opaque
  faced.size == 2 * walls.size
    and region_among(walls, faced, off_the_grid()) is none
    and every a: Cell {
      every b: Cell {
        are_connected(walls, a, b)
          == (region_among(walls, faced, a) == region_among(walls, faced, b))
      }
    }
}

// Whether each side of a wall faces the region of the cells that are beside it, all the way along.
spec fn sides_face_their_cells(walls: [Segment], faced: [Size?]) -> Bool {
  opaque
  faced.size == 2 * walls.size and every index, wall in walls {
    every unit: Unit {
      if has_unit(wall, unit) {
        faced[2 * index] == region_among(walls, faced, low_cell(unit))
          and faced[2 * index + 1] == region_among(walls, faced, high_cell(unit))
      }
    }
  }
}

// The walls have to be as `network.join` returns them.
pub fn Survey.new(take walls: List<Segment>) -> Survey {
  proved require is_network(walls)
  claim result.walls == old walls
  claim never panics except [too_many_walls]

  if walls.size > max_walls { too_many_walls() }
  junctions = Junctions(walls)
  spaces = group_sides(walls, junctions)
  (corners, faced) = number_regions(walls, spaces)
  proof numbering_keeps_spaces(walls, spaces, faced)
  prove every index, corner in corners { region_among(walls, faced, cell_at(corner)) == index } by {
    corner_is_in_region(walls, faced, corner, index)
  }

  areas = measure(walls, faced, corners.size)
  var regions = List<Region>()
  for index, corner in corners { regions.push(Region { corner, area: areas[index] }) }

  Survey { walls, junctions, regions, faced }
}

// Makes a region of each space but the outside. Returns their corners, and what each side faces.
fn number_regions(walls: [Segment], spaces: [Size]) -> (List<Point>, List<Size?>) {
  proved require spaces.size == 2 * walls.size + 1, every space in spaces { space < spaces.size }
  claim is_numbering(walls, spaces, result.1)
  claim every faced in result.1 {
    if faced is some(region) { region < result.0.size }
  }

  claim every region, corner in result.0 { has_corner(walls, result.1, corner, region) }

  outside = spaces[2 * walls.size]

  // The first vertical wall that has a region on its high side starts at that region's corner.
  var corners = List<Point>(), region_of: List<Size?> = List.filled(spaces.size, none)
  spec var firsts = List<Int>()
  for index, wall in walls {
    invariant region_of.size == spaces.size
      and region_of[outside] is none
      and firsts.size == corners.size
    invariant every space, found in region_of {
      if found is some(region) {
        region < corners.size
          and 0 <= firsts[region] < index
          and spaces[2 * firsts[region] + 1] == space
      }
    }

    invariant every done in 0..index {
      walls[done].axis == :horizontal
        or spaces[2 * done + 1] == outside
        or region_of[spaces[2 * done + 1]] is not none
    }

    space = spaces[high_side(index)]
    if wall.axis == :vertical and space != outside and region_of[space] is none {
      region_of[space] = corners.size
      corners.push(wall.start())
      spec firsts = firsts + [index]
    }
  }

  faced = spaces[..2 * walls.size].map(space => region_of[space])
  (corners, faced)
}

// Returns a number for each side, which is the same for sides that face the same space, and then
// one more for the outside.
fn group_sides(walls: [Segment], junctions: Junctions) -> List<Size> {
  proved require is_network(walls), junctions.are_of(walls), walls.size <= max_walls
  claim never panics
  claim result.size == 2 * walls.size + 1, every space in result { space < result.size }
  claim are_spaces(walls, result)

  outside = 2 * walls.size
  var spaces = UnionFind()
  for side in 0..outside {
    invariant every done in 0..side { are_joined(spaces, done, next_side(walls, done)) }
    invariant joins_only_neighbors(walls, spaces)

    proof junctions.next_is_on_paper(walls, side)
    proof walks_to_next_side(walls, side)
    _ = spaces.union(side, junctions.next(side))
  }

  // Walking never leads from an island of walls to the room around it, but looking across does.
  for index, seen in walls_seen_from(walls, walls.map(cell_outside)) {
    invariant joins_only_neighbors(walls, spaces)
    invariant every done, wall in walls[..index] {
      are_joined(spaces, looking_side(wall, done), side_seen(walls, looking_cell(wall)))
    }

    side = if walls[index].axis == :vertical { low_side(index) } else { high_side(index) }
    other = seen.map(high_side) else outside
    prove other == side_seen(walls, looking_cell(walls[index]))

    proof walks_across(walls, index)
    _ = spaces.union(side, other)
  }

  labels = spaces.labels(outside + 1)
  proof grouping_finds_spaces(walls, labels)
  labels
}

// Returns a cell on the low side of a vertical wall, or on the high side of a horizontal one.
fn cell_outside(wall: Segment) -> Lookout {
  match wall.axis {
    :vertical => Lookout { x: wall.at - 1, y: wall.from }
    :horizontal => Lookout { x: wall.from, y: wall.at }
  }
}

// In each row, a region's width is the x of the walls that end it less the x of those that start
// it.
fn measure(walls: [Segment], faced: [Size?], region_count: Size) -> List<Int> {
  proved require is_network(walls),
    are_enclosed_spaces(walls, faced),
    sides_face_their_cells(walls, faced)
  proved require every side in faced {
    if side is some(region) { region < region_count }
  }

  proved require faced.size == 2 * walls.size
  claim never panics
  claim result.size == region_count
  claim every region, area in result { area == area_among(walls, faced, region) }

  // Every area fits in an Int, but the sums along the way may not.
  var areas = List.filled(region_count, i128(0))
  for index, wall in walls {
    invariant areas.size == region_count
    invariant every area in areas { area.abs() <= index * 4 * max_coordinate * max_coordinate }
    invariant every region, area in areas { area == measured(walls, faced, region, index) }

    if wall.axis == :horizontal { continue }
    strip = i128(wall.at * wall.length())
    if faced[low_side(index)] is some(region) { areas[region] += strip }
    if faced[high_side(index)] is some(region) { areas[region] -= strip }
  }

  prove every region, area in areas {
    area == area_among(walls, faced, region) and 0 <= area <= 4 * max_coordinate * max_coordinate
  } by {
    measures_cells(walls, faced, region)
  }

  areas.map(area => Int(area))
}

// Returns the region that each point's cell is in.
pub fn Survey.locate(self, points: [Point]) -> List<Size?> {
  claim never panics
  claim result.size == points.size
  claim every index, point in points { result[index] == @region_at(cell_at(point)) }

  cells = points.map(point => Lookout { x: point.x, y: point.y })
  var found = List<Size?>()
  for seen in walls_seen_from(@walls, cells) {
    found.push(if seen is some(wall) { @faced[high_side(wall)] } else { none })
  }

  found
}
