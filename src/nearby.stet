// Finds the walls that are near enough to snap to.
import ./geometry { Axis, Coordinate, Point, Segment, Snap }
import ./network

// Returns the choice that's closest to the target, if it's within snapping distance.
pub fn nearest(choices: [Coordinate], target: Int, snap: Snap) -> Coordinate? {
  best = try choices.min_by(choice => (choice - target).abs())
  if (best - target).abs() <= snap { best } else { none }
}

// The walls that a drawn stroke may snap to, and how far it may be from them.
pub data Nearby { walls: [Segment], snap: Snap }

// Returns the lines within `snap` of a stretch that have unbroken wall beside it all the way, give
// or take `snap` at each end. The nearest comes first.
pub fn Nearby.walls_beside(self, stretch: Segment) -> List<Coordinate> {
  near = @walls.filter(wall => wall.axis == stretch.axis and (wall.at - stretch.at).abs() <= @snap)
  network.join(near)
    .filter(run => run.from <= stretch.from + @snap and run.to >= stretch.to - @snap)
    .map(run => run.at)
    .sorted_by(line => (line - stretch.at).abs())
}

// Returns the lines that a stretch of the line `at` could line up with. The nearest parallel wall's
// comes first, which avoids a sliver of a room, and then the one through the nearest wall's end.
pub fn Nearby.guides(
  self,
  axis: Axis,
  at: Coordinate,
  low: Coordinate,
  high: Coordinate,
) -> List<Coordinate> {
  var parallel = List<Coordinate>(), ends = List<Coordinate>()
  for wall in @walls {
    if wall.axis == axis {
      if wall.to >= low - @snap and wall.from <= high + @snap { parallel.push(wall.at) }
    } else if low - @snap <= wall.at <= high + @snap {
      ends.extend([wall.from, wall.to])
    }
  }

  [nearest(parallel, at, @snap), nearest(ends, at, @snap)].filter_map(line => line)
}

pub fn Nearby.has_wall_at(self, point: Point) -> Bool {
  @walls.any(wall => {
    point.across(wall.axis) == wall.at and wall.from <= point.along(wall.axis) <= wall.to
  })
}

// Whether there's wall all the way along a stretch. One of no length counts as wall.
pub fn Nearby.is_wall(self, stretch: Segment?) -> Bool {
  segment = stretch else return true
  network.is_unbroken(@walls.filter(wall => wall.overlaps(segment)), segment)
}
