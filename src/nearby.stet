// Finds the walls that are near enough to snap to.
import ./geometry { Axis, Coordinate, Point, Segment, Snap }
import ./network

// Returns the choice that's closest to the target, if it's within snapping distance.
pub fn nearest(choices: [Coordinate], target: Int, snap: Snap) -> Coordinate? {
  best = try choices.min_by(choice => (choice - target).abs())
  if (best - target).abs() <= snap { best } else { none }
}

// Returns the line of the nearest wall that lies across the path of a leg, which follows the axis
// and ends at the tip. The wall may be up to `snap` short of the tip or past it.
pub fn line_across(walls: [Segment], axis: Axis, tip: Point, snap: Snap) -> Coordinate? {
  across = walls.filter(wall => wall.axis != axis and wall.from <= tip.across(axis) <= wall.to)
  nearest(across.map(wall => wall.at), tip.along(axis), snap)
}

// The walls that a drawn stroke may snap to, and how far it may be from them.
pub data Nearby { walls: [Segment], snap: Snap }

// Returns the lines within `snap` of a stretch that have unbroken wall beside it all the way, give
// or take `snap` at each end. The nearest comes first.
pub fn Nearby.walls_beside(self, stretch: Segment) -> List<Coordinate> {
  near = @walls.filter(wall => wall.axis == stretch.axis and (wall.at - stretch.at).abs() <= @snap)
  network.join(near)
    .filter(run => run.from <= stretch.from + @snap and run.to >= stretch.to - @snap)
    .map(run => run.at)
    .sorted_by(line => (line - stretch.at).abs())
}

// Whether there's wall all the way along a stretch. One of no length counts as wall.
pub fn Nearby.is_wall(self, stretch: Segment?) -> Bool {
  segment = stretch else return true
  network.is_unbroken(@walls.filter(wall => wall.overlaps(segment)), segment)
}
