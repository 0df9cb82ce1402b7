// Turns the path of a pen into horizontal and vertical segments that meet the walls near them.
import ./geometry { Axis, Coordinate, Point, Segment, Snap }

// The points from `first` to `last` head mostly along one axis. The next leg takes the other.
data Leg { axis: Axis, first: Size, last: Size }

// Returns a segment for each leg of the path, with each starting where the one before it ends.
pub fn straighten(points: [Point], walls: [Segment], snap: Snap) -> List<Segment> {
  legs = find_legs(points, snap)
  if legs.is_empty() { return [] }

  // The stroke snaps to its own earlier legs too, so that a loop closes.
  var magnets = Magnets { walls: copy walls, snap }
  var at = magnets.line_for(points, legs, 0)
  var from = magnets.end_for(legs[0].axis, at, points[0])
  for index, leg in legs {
    to = if index + 1 < legs.size {
      magnets.line_for(points, legs, index + 1)
    } else {
      magnets.end_for(leg.axis, at, points[points.size - 1])
    }

    if Segment.on_line(leg.axis, at, from, to) is some(segment) { magnets.walls.push(segment) }
    from = at
    at = to
  }

  magnets.walls.split_off(walls.size)
}

// A hand may stray by `snap` to either side, so only a longer move than twice that has a direction.
fn find_legs(points: [Point], snap: Snap) -> List<Leg> {
  var legs = List<Leg>(), anchor = 0
  for index, point in points {
    (width, height) = ((point.x - points[anchor].x).abs(), (point.y - points[anchor].y).abs())
    if max(width, height) <= 2 * snap { continue }

    axis: Axis = if width >= height { :horizontal } else { :vertical }
    if legs.last()?.axis == axis {
      legs[legs.size - 1].last = index
    } else {
      legs.push(Leg { axis, first: anchor, last: index })
    }

    anchor = index
  }

  legs
}

type Magnets { walls: List<Segment>, snap: Snap }

// Returns the line that a leg is drawn on. People aim where they press and let go, so the first and
// last legs go through those points. The others follow the middle of their samples.
fn Magnets.line_for(self, points: [Point], legs: [Leg], index: Size) -> Coordinate {
  Leg { axis, first, last } = legs[index]
  (a, b) = (points[first].along(axis), points[last].along(axis))
  if 0 < index < legs.size - 1 {
    samples = points[first..last + 1].map(point => point.across(axis)).sorted()
    median = samples[samples.size / 2]
    return @nearest_line(axis, median, min(a, b), max(a, b)) else median
  }

  aim = points[if index == 0 { 0 } else { points.size - 1 }]
  (at, along) = (aim.across(axis), aim.along(axis))
  @nearest_line(axis, at, along, along) else @nearest_line(axis, at, min(a, b), max(a, b)) else at
}

// Returns where a leg on this line ends, when the pen is at the point.
fn Magnets.end_for(self, axis: Axis, at: Coordinate, pen: Point) -> Coordinate {
  @nearest_line(axis.other(), pen.along(axis), at, at) else pen.along(axis)
}

// Looks beside a stretch of a line for a parallel wall to draw over, which avoids a sliver of a
// room, or else for the end of a wall to pass through.
fn Magnets.nearest_line(self, axis: Axis, at: Coordinate, from: Int, to: Int) -> Coordinate? {
  var parallel = List<Coordinate>(), ends = List<Coordinate>()
  for wall in @walls {
    if wall.axis == axis {
      if wall.to >= from - @snap and wall.from <= to + @snap { parallel.push(wall.at) }
    } else if from - @snap <= wall.at <= to + @snap {
      ends.extend([wall.from, wall.to])
    }
  }

  nearest(parallel, at, @snap) else nearest(ends, at, @snap)
}

// Returns the choice that's closest to the target, if it's within snapping distance.
pub fn nearest(choices: [Coordinate], target: Int, snap: Snap) -> Coordinate? {
  best = try choices.min_by(choice => (choice - target).abs())
  if (best - target).abs() <= snap { best } else { none }
}
