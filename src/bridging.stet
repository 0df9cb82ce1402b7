// Joins the ends of two parallel walls, where a straight stroke goes across from one to the other.
//
// The ends may be out of level by `snap`, so this may lengthen a wall that the pen didn't draw.
import ./geometry { Axis, Coordinate, Point, Segment, Snap, least_move, steps_between }
import ./legs { Leg }
import ./nearby { line_across, lines_beside }
import ./network

// Returns the wall that joins the two ends, with whatever lengthens their walls to meet it. Returns
// none if the stroke isn't straight, or isn't aimed at two ends that are level to within `snap`.
pub fn bridge(
  legs: [Leg],
  press: Point,
  release: Point,
  walls: [Segment],
  snap: Snap,
) -> List<Segment>? {
  [leg] = legs.filter(each => not each.is_slip(snap)) else return none
  if leg.high() - leg.low() < least_move(snap) { return none }

  axis = leg.axis
  first = Tip { point: press, axis, inward: leg.heading(), walls, snap }
  last = Tip { point: release, axis, inward: -leg.heading(), walls, snap }
  (start, finish) = try level_ends(first, last)
  levels = [start.across(axis), finish.across(axis)]

  // A slip doesn't pull a wall off the pen's line, but for the unit that a slant can be rounded by.
  if legs.size > 1 and levels.any(level => (level - leg.at).abs() > snap + 1) { return none }

  // A wall that already goes across is drawn over, since any other line would make a sliver of a
  // room. If it has a wall to end on at each tip, nothing needs lengthening.
  stretch = try Segment.on_line(axis, leg.at, start.along(axis), finish.along(axis))
  walled = lines_beside(walls, stretch, snap)
    + levels.filter(at => lines_beside(walls, Segment { ..stretch, at }, snap).has(at))
  drawn_over = walled.first_where(at => {
    levels.has(at) or (first.reaches(start, at) and last.reaches(finish, at))
  })

  if drawn_over is some(at) and first.stop_on(at) is some(from) and last.stop_on(at) is some(to) {
    return [try Segment.on_line(axis, at, from, to)]
  }

  line = drawn_over else try levels.min_by(at => {
    (a, b) = (first.landing(start, at), last.landing(finish, at))
    (a.has_stub or b.has_stub, a.lengthening is not none or b.lengthening is not none)
  })

  (a, b) = (first.landing(start, line), last.landing(finish, line))
  wall = Segment.on_line(axis, line, a.stop, b.stop)
  [wall, a.lengthening, b.lengthening].filter_map(segment => segment)
}

// Returns the two ends that the tips miss by least, of those that are level to within `snap`.
fn level_ends(first: Tip, last: Tip) -> (Point, Point)? {
  (axis, finishes) = (first.axis, last.ends())
  pairs = first.ends().filter_map(start => {
    finishes
      .first_where(finish => (finish.across(axis) - start.across(axis)).abs() <= first.snap)
      .map(finish => (start, finish))
  })

  pairs.min_by(((start, finish)) => {
    steps_between(first.point, start) + steps_between(last.point, finish)
  })
}

// Where a stroke along the axis was pressed or let go. `inward` is the sign of the way to its other
// tip.
type Tip { point: Point, axis: Axis, inward: Int, walls: [Segment], snap: Snap }

// How the new wall meets the one at a tip.
data Landing {
  stop: Coordinate,       // How far along its line the new wall goes.
  lengthening: Segment?,  // What's added to the other wall, if it falls short of that line.
  has_stub: Bool,         // Whether the other wall runs on past that line to a loose end.
}

// Returns the ends that are within `snap` in x and y, of walls that are square to the stroke. The
// nearest comes first. One that's behind a nearer wall is left out, since the stroke ends there.
fn Tip.ends(self) -> List<Point> {
  near = @walls.filter(wall => wall.axis != @axis and @miss(wall.at) <= @snap)
  near
    .flat_map(wall => [wall.start(), wall.end()])
    .filter(end => (end.across(@axis) - @point.across(@axis)).abs() <= @snap)
    .filter(end => not near.any(wall => @hides(wall, end)))
    .sorted_by(end => steps_between(@point, end))
}

fn Tip.hides(self, wall: Segment, end: Point) -> Bool {
  wall.from < end.across(@axis) < wall.to
    and (wall.at - end.along(@axis)) * @inward > 0
    and @miss(wall.at) < @miss(end.along(@axis))
}

// Returns how far the tip is from a line that crosses the stroke.
fn Tip.miss(self, line: Coordinate) -> Int { (line - @point.along(@axis)).abs() }

// Returns where a wall on this line would end, if there's one across its path.
fn Tip.stop_on(self, line: Coordinate) -> Coordinate? {
  line_across(@walls, @axis, Point.on_line(@axis, line, @point.along(@axis)), @snap)
}

// Works out how a wall on this line would meet the wall that has this end.
fn Tip.landing(self, aimed: Point, line: Coordinate) -> Landing {
  end = @end_over_step(aimed, line) else aimed
  along = end.along(@axis)
  is_reached = @reaches(end, line)
  is_loose = @walls.count(wall => wall.start() == end or wall.end() == end) == 1

  // Like any other, this stroke goes on to a wall across its path if that's nearer to the tip.
  across = @stop_on(line) else along
  goes_on = (across - along) * @inward < 0 and @miss(across) < @miss(along)
  Landing {
    stop: if goes_on { across } else { along },
    lengthening: if is_reached { none } else { @way_to(line, end) },
    has_stub: is_reached and is_loose and line != end.across(@axis),
  }
}

// Where a wall falls short of the line, but a small step joins its end to one that doesn't, returns
// that one's end. Lengthening the first would close off the step as a tiny room.
fn Tip.end_over_step(self, end: Point, line: Coordinate) -> Point? {
  if @reaches(end, line) { return none }

  level = end.across(@axis)
  @ends().first_where(other => {
    other.across(@axis) == level
      and @is_wall(Segment.on_line(@axis, level, end.along(@axis), other.along(@axis)))
      and @reaches(other, line)
  })
}

// Whether there's wall all the way from an end to the line.
fn Tip.reaches(self, end: Point, line: Coordinate) -> Bool { @is_wall(@way_to(line, end)) }

fn Tip.way_to(self, line: Coordinate, end: Point) -> Segment? {
  Segment.on_line(@axis.other(), end.along(@axis), end.across(@axis), line)
}

// A stretch of no length counts as wall.
fn Tip.is_wall(self, stretch: Segment?) -> Bool {
  segment = stretch else return true
  network.is_unbroken(@walls.filter(wall => wall.overlaps(segment)), segment)
}
