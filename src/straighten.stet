// Turns the path of a pen into horizontal and vertical segments that meet the walls near them.
import ./bridging { bridge }
import ./geometry { Axis, Coordinate, Point, Segment, Snap }
import ./legs { Leg, find_legs, tips_of }
import ./nearby { Nearby, line_across, nearest }
import ./tips { Tip, hook_stop }

// Returns a segment for each leg of the path, with each starting where the one before it ends. A
// stroke that joins the ends of two walls may have more, which lengthen those walls.
pub fn straighten(points: [Point], walls: [Segment], snap: Snap) -> List<Segment> {
  legs = find_legs(points, snap)
  if legs.is_empty() { return [] }

  nearby = Nearby { walls, snap }
  bridge(legs, nearby) else trim_hooks(place_legs(legs, nearby), nearby)
}

// A leg as it's drawn, once its line and its two ends have been snapped.
data Piece { axis: Axis, at: Coordinate, from: Coordinate, to: Coordinate, is_hook: Bool }

fn Piece.segment(self) -> Segment? { Segment.on_line(@axis, @at, @from, @to) }

fn place_legs(legs: [Leg], nearby: Nearby) -> List<Piece> {
  Nearby { walls, snap } = nearby
  (press, release) = tips_of(legs)

  // The stroke snaps to its own earlier legs too.
  var magnets = Magnets { walls: copy walls, snap }
  var at = if legs[0].is_slip(snap) {
    magnets.line_for_end(legs[0], legs[1..], magnets.line_for_side(legs[1], legs[2..]))
  } else {
    magnets.line_for(legs[0], legs[1..])
  }

  var from = magnets.start_for(legs, at, press.point), pieces = List<Piece>()
  for index, leg in legs {
    to = if index == legs.size - 1 {
      magnets.end_for(leg, at, release.point)
    } else if legs[index + 1].is_slip(snap) {
      magnets.line_for_end(legs[index + 1], [], at)
    } else {
      magnets.line_for(legs[index + 1], legs[index + 2..])
    }

    piece = Piece { axis: leg.axis, at, from, to, is_hook: leg.is_hook }
    if piece.segment() is some(segment) { magnets.walls.push(segment) }
    pieces.push(piece)
    from = at
    at = to
  }

  pieces
}

// Returns the pieces' segments, with a hook at either end cut back to a wall or to nothing.
fn trim_hooks(take pieces: List<Piece>, nearby: Nearby) -> List<Segment> {
  (first, last) = (pieces[0], pieces[pieces.size - 1])
  if last.is_hook {
    pieces[pieces.size - 1].to = trimmed_end(last, pieces, nearby)
  }

  if first.is_hook {
    pieces[0].from = trimmed_end(Piece { ..first, from: first.to, to: first.from }, pieces, nearby)
  }

  pieces.filter_map(piece => piece.segment())
}

// A hook may stop on the stroke's own walls, but two that lay along each other would be a stub.
fn trimmed_end(hook: Piece, pieces: [Piece], nearby: Nearby) -> Coordinate {
  others = pieces.filter(piece => not piece.is_hook or piece.axis != hook.axis)
  walls = nearby.walls + others.filter_map(piece => piece.segment())
  corner = Point.on_line(hook.axis, hook.at, hook.from)
  hook_stop(hook.axis, corner, hook.to, Nearby { walls, snap: nearby.snap })
}

// A leg that has been given its line. If it carried on an earlier leg, it has that one's `at`, so
// that a spiral can't pull leg after leg onto one line.
data Placed { leg: Leg, line: Coordinate }

type Magnets { walls: List<Segment>, snap: Snap, placed: List<Placed> = [] }

// Returns the line that a leg is drawn on. The pen may pass along one side of a room several times,
// and each pass gets the same line, since a loop would come apart if they snapped to different
// walls.
fn Magnets.line_for(edit self, leg: Leg, later: [Leg]) -> Coordinate {
  (at, line) = match @placed.first_where(other => other.leg.carries_on(leg, @snap)) {
    some(earlier) => (earlier.leg.at, earlier.line)
    none => (leg.at, @line_for_side(leg, later))
  }

  @placed.push(Placed { leg: Leg { ..leg, at }, line })
  line
}

// Returns the line for a tip or a slip, which ends a leg that's drawn on `path`. It's that of the
// nearest wall across the path, unless the stroke passes here again and so has a loop to close.
fn Magnets.line_for_end(edit self, end: Leg, later: [Leg], path: Coordinate) -> Coordinate {
  is_passed_again = @placed.any(other => other.leg.carries_on(end, @snap))
    or later.any(other => other.carries_on(end, @snap))
  if is_passed_again { return @line_for(end, later) }

  axis = end.axis.other()
  line_across(@walls, axis, Point.on_line(axis, path, end.at), @snap) else @line_for(end, later)
}

// Snaps the first pass along a side, together with the later ones. A wall that's beside it all the
// way comes first, since any other line would make a sliver of a room. Next, a side that's passed
// only once looks for a wall where the pen was aimed, before it looks all along.
fn Magnets.line_for_side(self, leg: Leg, later: [Leg]) -> Coordinate {
  closers = later.filter(other => other.carries_on(leg, @snap))
  side = leg.joined_by(closers)
  Leg { axis, at, from, to, .. } = side
  aims = side.tips.map(tip => tip.along())
  var lines = @lines_near(axis, at, from, to)
  if closers.is_empty() and aims.first() is some(aim) {
    lines = @lines_near(axis, at, aim, aim) + lines
  }

  if lines.is_empty() { return at }
  if @line_beside(side) is some(line) { return line }

  // A line that's past the end of a wall that the stroke ends on would leave a gap there.
  attached = aims.filter(aim => @ends_on_wall(side, at, aim))
  lines.first_where(line => attached.all(aim => @ends_on_wall(side, line, aim))) else at
}

// Returns the line of a wall that's beside a side all the way. The side may leave a wall that it
// only carries on for that, but not one that's across its path.
fn Magnets.line_beside(self, side: Leg) -> Coordinate? {
  stretch = try side.segment()
  if stretch.length() <= @snap { return none }  // Any wall that's near a slip would count.

  attached = side.tips.map(tip => tip.along()).filter(aim => @has_wall_across(side, side.at, aim))
  Nearby { walls: @walls, snap: @snap }.walls_beside(stretch)
    .first_where(line => attached.all(aim => @ends_on_wall(side, line, aim)))
}

// Whether a leg on this line would touch a wall with the end that's aimed here.
fn Magnets.ends_on_wall(self, leg: Leg, line: Coordinate, aim: Coordinate) -> Bool {
  if @has_wall_across(leg, line, aim) { return true }

  axis = leg.axis
  end = Point.on_line(axis, line, @lines_near(axis.other(), aim, line, line).first() else aim)
  @walls.any(wall => {
    end.across(wall.axis) == wall.at and wall.from <= end.along(wall.axis) <= wall.to
  })
}

// A tip has no length, and so no path for a wall to be across.
fn Magnets.has_wall_across(self, leg: Leg, line: Coordinate, aim: Coordinate) -> Bool {
  leg.from != leg.to
    and line_across(@walls, leg.axis, Point.on_line(leg.axis, line, aim), @snap) is not none
}

// Returns where the first leg begins, when it's on this line. If the pen comes back round a corner
// behind the press, it begins at that corner, and so can't leave a gap or a stub there.
fn Magnets.start_for(edit self, legs: [Leg], at: Coordinate, press: Point) -> Coordinate {
  first = legs[0]
  along = press.along(first.axis)
  for index in 2..legs.size {
    (before, leg) = (legs[index - 1], legs[index])
    if leg.carries_on(first, @snap) and leg.heading() == first.heading() {
      if (along - before.at) * first.heading() >= 0 { return @line_for(before, legs[index..]) }
    }
  }

  if first.is_hook { along } else { @line_for_end(across_tip(first, press, at), legs[1..], at) }
}

// Returns where the last leg ends, when it's on this line.
fn Magnets.end_for(edit self, last: Leg, at: Coordinate, release: Point) -> Coordinate {
  if last.is_hook { return release.along(last.axis) }
  @line_for_end(across_tip(last, release, at), [], at)
}

// An end of the stroke snaps as a leg of no length would, across the leg that it ends.
fn across_tip(leg: Leg, tip: Point, line: Coordinate) -> Leg {
  (axis, at) = (leg.axis.other(), tip.along(leg.axis))
  turned = Tip { point: Point.on_line(axis, at, line), axis, at, inward: 0, is_hooked: false }
  Leg { axis, at, from: leg.at, to: leg.at, tips: [turned] }
}

// Looks beside a stretch of a line for a parallel wall to draw over, which avoids a sliver of a
// room, and for the end of a wall to pass through. Returns the nearest of each, in that order.
fn Magnets.lines_near(self, axis: Axis, at: Coordinate, from: Int, to: Int) -> List<Coordinate> {
  var parallel = List<Coordinate>(), ends = List<Coordinate>()
  for wall in @walls {
    if wall.axis == axis {
      if wall.to >= from - @snap and wall.from <= to + @snap { parallel.push(wall.at) }
    } else if from - @snap <= wall.at <= to + @snap {
      ends.extend([wall.from, wall.to])
    }
  }

  [nearest(parallel, at, @snap), nearest(ends, at, @snap)].filter_map(line => line)
}
