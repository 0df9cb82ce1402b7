// Finds the spaces that walls enclose.
//
// A point stands for its cell here, which is the unit square that has the point as its lowest
// corner. A cell is never on a wall, so it's in one region or else outside.
import graph { UnionFind }
import sorted { SortedMap }
import ./geometry { Point, Segment }
import ./junctions { Junctions, high_side, low_side }

// The corner is the region's cell with the lowest x, and then the lowest y.
pub data Region { corner: Point, area: Int }

pub type Survey {
  pub readonly walls: List<Segment>,
  pub readonly junctions: Junctions,
  pub readonly regions: List<Region>,  // These are in order of their corners.
  pub readonly faced: List<Size?>,     // The region that each side faces, or none for the outside.
}

pub Survey is Equal

// The walls have to be as `network.join` returns them.
pub fn Survey.new(take walls: List<Segment>) -> Survey {
  claim result.walls == old walls

  junctions = Junctions(walls)
  spaces = group_sides(walls, junctions)
  outside = spaces[2 * walls.size]

  // The first vertical wall that has a region on its high side starts at that region's corner.
  var corners = List<Point>(), region_of: List<Size?> = List.filled(spaces.size, none)
  for index, wall in walls {
    space = spaces[high_side(index)]
    if wall.axis == :vertical and space != outside and region_of[space] is none {
      region_of[space] = corners.size
      corners.push(wall.start())
    }
  }

  faced = spaces[..2 * walls.size].map(space => region_of[space])
  areas = measure(walls, faced, corners.size)
  regions = List.filled_by(corners.size, at => Region { corner: corners[at], area: areas[at] })
  Survey { walls, junctions, regions, faced }
}

// Returns a number for each side, which is the same for sides that face the same space, and then
// one more for the outside.
fn group_sides(walls: [Segment], junctions: Junctions) -> List<Size> {
  outside = 2 * walls.size
  var spaces = UnionFind()
  for side in 0..outside { _ = spaces.union(side, junctions.next(side)) }

  // Walking never leads from an island of walls to the room around it, but looking across does.
  for index, seen in walls_seen_from(walls, walls.map(cell_outside)) {
    side = if walls[index].axis == :vertical { low_side(index) } else { high_side(index) }
    _ = spaces.union(side, seen.map(high_side) else outside)
  }

  spaces.labels(outside + 1)
}

// A cell's position. It can be just past the range of a Coordinate.
data Cell { x: Int, y: Int }

// Returns a cell on the low side of a vertical wall, or on the high side of a horizontal one.
fn cell_outside(wall: Segment) -> Cell {
  match wall.axis {
    :vertical => Cell { x: wall.at - 1, y: wall.from }
    :horizontal => Cell { x: wall.from, y: wall.at }
  }
}

// Returns the index of the first wall that each cell sees when it looks toward lower x.
fn walls_seen_from(walls: [Segment], cells: [Cell]) -> List<Size?> {
  var seen: List<Size?> = List.filled(cells.size, none)
  var view = View {}, next = walls.partition_point(wall => wall.axis == :horizontal)
  for index in List.filled_by(cells.size, at => at).sorted_by(at => cells[at].x) {
    while next < walls.size and walls[next].at <= cells[index].x {
      view.cover(walls[next], next)
      next += 1
    }

    seen[index] = view.wall_at(cells[index].y)
  }

  seen
}

// The last wall that a sweep toward higher x has passed in each row. An entry holds from its y up
// to the next entry's.
type View { walls: SortedMap<Int, Size?> = SortedMap.new() }

fn View.wall_at(self, y: Int) -> Size? {
  var below = @walls.iter().at_most(y).descending()
  (try below.next()).value
}

fn View.cover(edit self, wall: Segment, index: Size) {
  beyond = @wall_at(wall.to)
  @walls.remove_range(wall.from, wall.to)
  _ = @walls.put(wall.from, index)
  _ = @walls.put(wall.to, beyond)
}

// In each row, a region's width is the x of the walls that end it less the x of those that start
// it.
fn measure(walls: [Segment], faced: [Size?], region_count: Size) -> List<Int> {
  // Every area fits in an Int, but the sums along the way may not.
  var areas = List.filled(region_count, i128(0))
  for index, wall in walls {
    if wall.axis == :horizontal { continue }
    strip = i128(wall.at * wall.length())
    if faced[low_side(index)] is some(region) { areas[region] += strip }
    if faced[high_side(index)] is some(region) { areas[region] -= strip }
  }

  areas.map(area => Int(area))
}

// Returns the region that each point's cell is in.
pub fn Survey.locate(self, points: [Point]) -> List<Size?> {
  cells = points.map(point => Cell { x: point.x, y: point.y })
  walls_seen_from(@walls, cells).map(seen => @faced[high_side(try seen)])
}
