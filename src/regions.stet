// Finds the spaces that walls enclose.
//
// A point stands for its cell here, which is the unit square that has the point as its lowest
// corner. A cell is never on a wall, so it's in one region or else outside.
import graph { UnionFind }
import ./geometry { Point, Segment }
import ./junctions { Junctions, high_side, low_side }
import ./network { is_listed_in_order }
import ./sight { Lookout, walls_seen_from }

// The corner is the region's cell with the lowest x, and then the lowest y.
pub data Region { corner: Point, area: Int }

pub type Survey {
  pub readonly walls: List<Segment>,
  pub readonly junctions: Junctions,
  pub readonly regions: List<Region>,  // These are in order of their corners.
  pub readonly faced: List<Size?>,     // The region that each side faces, or none for the outside.
}
  claim is_listed_in_order(@walls)

pub Survey is Equal

// The walls have to be as `network.join` returns them.
pub fn Survey.new(take walls: List<Segment>) -> Survey {
  proved require is_listed_in_order(walls)
  claim result.walls == old walls

  junctions = Junctions(walls)
  spaces = group_sides(walls, junctions)
  outside = spaces[2 * walls.size]

  // The first vertical wall that has a region on its high side starts at that region's corner.
  var corners = List<Point>(), region_of: List<Size?> = List.filled(spaces.size, none)
  for index, wall in walls {
    space = spaces[high_side(index)]
    if wall.axis == :vertical and space != outside and region_of[space] is none {
      region_of[space] = corners.size
      corners.push(wall.start())
    }
  }

  faced = spaces[..2 * walls.size].map(space => region_of[space])
  areas = measure(walls, faced, corners.size)
  regions = List.filled_by(corners.size, at => Region { corner: corners[at], area: areas[at] })
  Survey { walls, junctions, regions, faced }
}

// Returns a number for each side, which is the same for sides that face the same space, and then
// one more for the outside.
fn group_sides(walls: [Segment], junctions: Junctions) -> List<Size> {
  proved require is_listed_in_order(walls)

  outside = 2 * walls.size
  var spaces = UnionFind()
  for side in 0..outside { _ = spaces.union(side, junctions.next(side)) }

  // Walking never leads from an island of walls to the room around it, but looking across does.
  for index, seen in walls_seen_from(walls, walls.map(cell_outside)) {
    side = if walls[index].axis == :vertical { low_side(index) } else { high_side(index) }
    _ = spaces.union(side, seen.map(high_side) else outside)
  }

  spaces.labels(outside + 1)
}

// Returns a cell on the low side of a vertical wall, or on the high side of a horizontal one.
fn cell_outside(wall: Segment) -> Lookout {
  match wall.axis {
    :vertical => Lookout { x: wall.at - 1, y: wall.from }
    :horizontal => Lookout { x: wall.from, y: wall.at }
  }
}

// In each row, a region's width is the x of the walls that end it less the x of those that start
// it.
fn measure(walls: [Segment], faced: [Size?], region_count: Size) -> List<Int> {
  // Every area fits in an Int, but the sums along the way may not.
  var areas = List.filled(region_count, i128(0))
  for index, wall in walls {
    if wall.axis == :horizontal { continue }
    strip = i128(wall.at * wall.length())
    if faced[low_side(index)] is some(region) { areas[region] += strip }
    if faced[high_side(index)] is some(region) { areas[region] -= strip }
  }

  areas.map(area => Int(area))
}

// Returns the region that each point's cell is in.
pub fn Survey.locate(self, points: [Point]) -> List<Size?> {
  cells = points.map(point => Lookout { x: point.x, y: point.y })
  walls_seen_from(@walls, cells).map(seen => @faced[high_side(try seen)])
}
