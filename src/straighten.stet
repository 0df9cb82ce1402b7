// Turns the path of a pen into horizontal and vertical segments that meet the walls near them.
import ./geometry { Axis, Coordinate, Point, Segment, Snap }
import ./legs { Leg, find_legs }

// Returns a segment for each leg of the path, with each starting where the one before it ends.
pub fn straighten(points: [Point], walls: [Segment], snap: Snap) -> List<Segment> {
  legs = find_legs(points, snap)
  if legs.is_empty() { return [] }

  // The stroke snaps to its own earlier legs too, so that a loop closes.
  var magnets = Magnets { walls: copy walls, snap }
  var at = magnets.line_for(legs[0])
  var from = magnets.end_for(legs[0].axis, at, points[0])
  for index, leg in legs {
    to = if index + 1 < legs.size {
      magnets.line_for(legs[index + 1])
    } else {
      magnets.end_for(leg.axis, at, points[points.size - 1])
    }

    if Segment.on_line(leg.axis, at, from, to) is some(segment) { magnets.walls.push(segment) }
    from = at
    at = to
  }

  magnets.walls.split_off(walls.size)
}

type Magnets { walls: List<Segment>, snap: Snap }

// Returns the line that a leg is drawn on. A wall where the pen was aimed comes before any other.
fn Magnets.line_for(self, leg: Leg) -> Coordinate {
  Leg { axis, at, .. } = leg
  if leg.aim is some(aim) and @nearest_line(axis, at, aim, aim) is some(line) { return line }
  @nearest_line(axis, at, leg.low(), leg.high()) else at
}

// Returns where a leg on this line ends, when the pen is at the point.
fn Magnets.end_for(self, axis: Axis, at: Coordinate, pen: Point) -> Coordinate {
  @nearest_line(axis.other(), pen.along(axis), at, at) else pen.along(axis)
}

// Looks beside a stretch of a line for a parallel wall to draw over, which avoids a sliver of a
// room, or else for the end of a wall to pass through.
fn Magnets.nearest_line(self, axis: Axis, at: Coordinate, from: Int, to: Int) -> Coordinate? {
  var parallel = List<Coordinate>(), ends = List<Coordinate>()
  for wall in @walls {
    if wall.axis == axis {
      if wall.to >= from - @snap and wall.from <= to + @snap { parallel.push(wall.at) }
    } else if from - @snap <= wall.at <= to + @snap {
      ends.extend([wall.from, wall.to])
    }
  }

  nearest(parallel, at, @snap) else nearest(ends, at, @snap)
}

// Returns the choice that's closest to the target, if it's within snapping distance.
pub fn nearest(choices: [Coordinate], target: Int, snap: Snap) -> Coordinate? {
  best = try choices.min_by(choice => (choice - target).abs())
  if (best - target).abs() <= snap { best } else { none }
}
