// Joins the ends of two parallel walls, where a straight stroke goes across from one to the other.
//
// The ends may be out of level by `snap`, so this may lengthen a wall that the pen didn't draw.
import ./geometry { Axis, Coordinate, Point, Segment, least_move, steps_between }
import ./legs { Leg, tips_of }
import ./nearby { Nearby }
import ./tips { Tip }

// Returns the wall that joins the two ends, with whatever lengthens their walls to meet it. Returns
// none if the stroke isn't straight, or isn't aimed at two ends that are level to within `snap`.
//
// The first of these that applies decides.
// 1. A wall that already goes across is drawn over, since any other line would make a sliver of a
//    room. If each tip has a wall to stop on there, nothing is lengthened.
// 2. The new wall goes through whichever end makes the tidier join.
pub fn bridge(legs: [Leg], nearby: Nearby) -> List<Segment>? {
  crossing = try find_crossing(legs, nearby)
  match crossing.wall_to_draw_over() {
    some(line) => crossing.between_walls(line) else crossing.between_ends(line)
    none => crossing.between_ends(crossing.tidier_line())
  }
}

// A straight stroke, and the ends of walls that its tips are aimed at. The stretch is on the pen's
// line, from the one end to the other.
type Crossing {
  press: Tip,
  release: Tip,
  start: Point,
  finish: Point,
  stretch: Segment,
  nearby: Nearby,
}

fn find_crossing(legs: [Leg], nearby: Nearby) -> Crossing? {
  snap = nearby.snap
  [leg] = legs.filter(each => not each.is_slip(snap)) else return none
  if leg.high() - leg.low() < least_move(snap) { return none }

  Leg { axis, at, .. } = leg
  (press, release) = tips_of(legs)
  (start, finish) = try level_ends(press, release, nearby)

  // A slip doesn't pull a wall off the pen's line, but for the unit that a slant can be rounded by.
  if legs.size > 1 and [start, finish].any(end => (end.across(axis) - at).abs() > snap + 1) {
    return none
  }

  stretch = try Segment.on_line(axis, at, start.along(axis), finish.along(axis))
  Crossing { press, release, start, finish, stretch, nearby }
}

// Returns the lines through the two ends, with the one at the press first.
fn Crossing.levels(self) -> [Coordinate; 2] {
  [@start.across(@stretch.axis), @finish.across(@stretch.axis)]
}

// Returns the line of a wall that goes across, if it's through an end or meets both ends' walls.
fn Crossing.wall_to_draw_over(self) -> Coordinate? {
  levels = @levels()
  walled = @nearby.walls_beside(@stretch)
    + levels.filter(at => @nearby.walls_beside(Segment { ..@stretch, at }).has(at))
  walled.first_where(at => {
    levels.has(at) or [@start, @finish].all(end => reaches(end, @stretch.axis, at, @nearby))
  })
}

// Returns the level that leaves no stub, then the one that lengthens nothing, and then the first.
fn Crossing.tidier_line(self) -> Coordinate {
  [first, second] = @levels()
  if @untidiness(second) < @untidiness(first) { second } else { first }
}

fn Crossing.untidiness(self, line: Coordinate) -> (Bool, Bool) {
  (a, b) = @landings(line)
  (a.has_stub or b.has_stub, a.lengthening is not none or b.lengthening is not none)
}

// Returns a wall on this line, if each tip has a wall across its path to stop on.
fn Crossing.between_walls(self, line: Coordinate) -> List<Segment>? {
  from = try @press.wall_across(line, @nearby)
  to = try @release.wall_across(line, @nearby)
  [try Segment.on_line(@stretch.axis, line, from, to)]
}

// Returns a wall on this line, and whatever lengthens the ends' walls to meet it.
fn Crossing.between_ends(self, line: Coordinate) -> List<Segment> {
  (a, b) = @landings(line)
  wall = Segment.on_line(@stretch.axis, line, a.stop, b.stop)
  [wall, a.lengthening, b.lengthening].filter_map(segment => segment)
}

fn Crossing.landings(self, line: Coordinate) -> (Landing, Landing) {
  (landing(@press, @start, line, @nearby), landing(@release, @finish, line, @nearby))
}

// Returns the two ends that the tips miss by least, of those that are level to within `snap`.
fn level_ends(press: Tip, release: Tip, nearby: Nearby) -> (Point, Point)? {
  (axis, finishes) = (press.axis, ends_near(release, nearby))
  pairs = ends_near(press, nearby).filter_map(start => {
    finishes
      .first_where(finish => (finish.across(axis) - start.across(axis)).abs() <= nearby.snap)
      .map(finish => (start, finish))
  })

  pairs.min_by(((start, finish)) => {
    steps_between(press.point, start) + steps_between(release.point, finish)
  })
}

// Returns the ends that are within `snap` in x and y, of walls that are square to the stroke. The
// nearest comes first. One that's behind a nearer wall is left out, since the stroke ends there.
fn ends_near(tip: Tip, nearby: Nearby) -> List<Point> {
  near = nearby.walls.filter(wall => wall.axis != tip.axis and tip.miss(wall.at) <= nearby.snap)
  near
    .flat_map(wall => [wall.start(), wall.end()])
    .filter(end => (end.across(tip.axis) - tip.across()).abs() <= nearby.snap)
    .filter(end => not near.any(wall => hides(wall, end, tip)))
    .sorted_by(end => steps_between(tip.point, end))
}

fn hides(wall: Segment, end: Point, tip: Tip) -> Bool {
  wall.from < end.across(tip.axis) < wall.to
    and (wall.at - end.along(tip.axis)) * tip.inward > 0
    and tip.miss(wall.at) < tip.miss(end.along(tip.axis))
}

// How the new wall meets the one at a tip.
data Landing {
  stop: Coordinate,       // How far along its line the new wall goes.
  lengthening: Segment?,  // What's added to the other wall, if it falls short of that line.
  has_stub: Bool,         // Whether the other wall runs on past that line to a loose end.
}

// Works out how a wall on this line would meet the wall whose end a tip is aimed at.
fn landing(tip: Tip, aimed: Point, line: Coordinate, nearby: Nearby) -> Landing {
  end = end_over_step(tip, aimed, line, nearby) else aimed
  is_reached = reaches(end, tip.axis, line, nearby)
  is_loose = nearby.walls.count(wall => wall.start() == end or wall.end() == end) == 1
  Landing {
    stop: tip.bridge_stop(line, end.along(tip.axis), nearby),
    lengthening: if is_reached { none } else { way_from(end, tip.axis, line) },
    has_stub: is_reached and is_loose and line != end.across(tip.axis),
  }
}

// Where a wall falls short of the line, but a small step joins its end to one that doesn't, returns
// that one's end. Lengthening the first would close off the step as a tiny room.
fn end_over_step(tip: Tip, end: Point, line: Coordinate, nearby: Nearby) -> Point? {
  if reaches(end, tip.axis, line, nearby) { return none }

  (axis, level) = (tip.axis, end.across(tip.axis))
  ends_near(tip, nearby).first_where(other => {
    other.across(axis) == level
      and nearby.is_wall(Segment.on_line(axis, level, end.along(axis), other.along(axis)))
      and reaches(other, axis, line, nearby)
  })
}

// Whether there's wall all the way from an end to a line that follows the axis.
fn reaches(end: Point, axis: Axis, line: Coordinate, nearby: Nearby) -> Bool {
  nearby.is_wall(way_from(end, axis, line))
}

fn way_from(end: Point, axis: Axis, line: Coordinate) -> Segment? {
  Segment.on_line(axis.other(), end.along(axis), end.across(axis), line)
}
