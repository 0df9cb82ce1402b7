// Turns the path of a pen into horizontal and vertical segments that meet the walls near them.
import ./geometry { Axis, Coordinate, Point, Segment, Snap }
import ./legs { Leg, find_legs }

// Returns a segment for each leg of the path, with each starting where the one before it ends.
pub fn straighten(points: [Point], walls: [Segment], snap: Snap) -> List<Segment> {
  var legs = find_legs(points, snap)
  if legs.is_empty() { return [] }

  // The stroke snaps to its own earlier legs too, so that a loop closes.
  var magnets = Magnets { walls: copy walls, snap }
  var at = magnets.line_for(legs[0], legs[1..])
  var from = magnets.start_for(legs, at, points[0])
  last = legs.size - 1
  for index in 0..=last {
    to = if index < last {
      magnets.line_for(legs[index + 1], legs[index + 2..])
    } else {
      magnets.end_for(legs[last], at, points[points.size - 1])
    }

    legs[index] = Leg { ..legs[index], at, from, to }
    if legs[index].segment() is some(segment) { magnets.walls.push(segment) }
    from = at
    at = to
  }

  if legs[last].is_hook { legs[last].to = hook_end(legs[last], legs, walls, snap) }
  if legs[0].is_hook {
    legs[0].from = hook_end(legs[0].reversed(), legs, walls, snap)
  }

  legs.filter_map(leg => leg.segment())
}

// A hook may be what closes a loop, but must never be left as a stub. So it ends on the wall that's
// nearest to its tip, and if it gets to none, it ends where it begins.
fn hook_end(hook: Leg, legs: [Leg], walls: [Segment], snap: Snap) -> Coordinate {
  Leg { axis, at, from, to: tip, .. } = hook

  // Two hooks that lay along each other would still be a stub.
  drawn = legs.filter(leg => not leg.is_hook or leg.axis != axis).filter_map(leg => leg.segment())
  var end = from
  for wall in walls + drawn {
    if not (wall.start().across(axis) <= at <= wall.end().across(axis)) { continue }
    stop = tip.clamp(wall.start().along(axis), wall.end().along(axis))
    is_reached = min(from, tip - snap) <= stop <= max(from, tip + snap)
    if is_reached and (stop - tip).abs() < (end - tip).abs() { end = stop }
  }

  end
}

type Magnets { walls: List<Segment>, snap: Snap }

// Returns the line that a leg is drawn on. A later leg that closes a loop will snap to the stroke's
// start, so the start has to suit it: a hook becomes part of it, and others follow it to a wall.
fn Magnets.line_for(self, leg: Leg, later: [Leg]) -> Coordinate {
  own = @line_near(leg)
  if leg.aim is none and not leg.is_hook { return own else leg.at }

  closer = later.first_where(other => other.carries_on(leg, @snap)) else return own else leg.at
  if leg.is_hook {
    (from, to) = (min(leg.low(), closer.low()), max(leg.high(), closer.high()))
    return @line_near(Leg { ..closer, from, to }) else closer.at
  }

  line = own else @line_near(closer) else leg.at
  if (line - leg.at).abs() <= @snap { line } else { leg.at }
}

// Looks for a wall for a leg to snap to, first where the pen was aimed and then all along it.
fn Magnets.line_near(self, leg: Leg) -> Coordinate? {
  Leg { axis, at, .. } = leg
  if leg.aim is some(aim) and @nearest_line(axis, at, aim, aim) is some(line) { return line }
  @nearest_line(axis, at, leg.low(), leg.high())
}

// Returns where the first leg begins, when it's on this line. If the pen comes back round a corner
// just behind the press, it begins at that corner, and so can't pull the corner along to the press.
fn Magnets.start_for(self, legs: [Leg], at: Coordinate, press: Point) -> Coordinate {
  first = legs[0]
  along = press.along(first.axis)
  for index in 2..legs.size {
    (before, leg) = (legs[index - 1], legs[index])
    if leg.carries_on(first, @snap) and leg.heading() == first.heading() {
      behind = (along - before.at) * first.heading()
      if behind >= 0 and (behind <= @snap or leg.is_hook) { return @line_for(before, []) }
    }
  }

  if first.is_hook { return along }

  // The press snaps as a leg of no length would, across the start of the first.
  @line_for(Leg { axis: first.axis.other(), at: along, from: at, to: at, aim: at }, legs[1..])
}

// Returns where the last leg ends, when it's on this line.
fn Magnets.end_for(self, last: Leg, at: Coordinate, release: Point) -> Coordinate {
  along = release.along(last.axis)
  if last.is_hook { along } else { @nearest_line(last.axis.other(), along, at, at) else along }
}

// Looks beside a stretch of a line for a parallel wall to draw over, which avoids a sliver of a
// room, or else for the end of a wall to pass through.
fn Magnets.nearest_line(self, axis: Axis, at: Coordinate, from: Int, to: Int) -> Coordinate? {
  var parallel = List<Coordinate>(), ends = List<Coordinate>()
  for wall in @walls {
    if wall.axis == axis {
      if wall.to >= from - @snap and wall.from <= to + @snap { parallel.push(wall.at) }
    } else if from - @snap <= wall.at <= to + @snap {
      ends.extend([wall.from, wall.to])
    }
  }

  nearest(parallel, at, @snap) else nearest(ends, at, @snap)
}

// Returns the choice that's closest to the target, if it's within snapping distance.
pub fn nearest(choices: [Coordinate], target: Int, snap: Snap) -> Coordinate? {
  best = try choices.min_by(choice => (choice - target).abs())
  if (best - target).abs() <= snap { best } else { none }
}
