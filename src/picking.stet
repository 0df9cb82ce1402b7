// Finds the walls and openings that a pointer means.
import ./fitting { Opening }
import ./geometry { Axis, Point, Segment, Snap, least_move, spread, steps_between }
import ./nearby { nearest }

// A stroke's first and last points, which are all that count for a push, a slide or a placing.
pub data Drag { press: Point, release: Point }

pub fn Drag.of(points: [Point]) -> Drag? {
  Drag { press: try points.first(), release: try points.last() }
}

// Returns how far the pointer went along a line on this axis.
pub fn Drag.along(self, axis: Axis) -> Int { @release.along(axis) - @press.along(axis) }

// Returns how far the pointer went across a line on this axis.
pub fn Drag.across(self, axis: Axis) -> Int { @along(axis.other()) }

// Returns the index of the wall that a drag grabs. At a junction, it's the one that the drag would
// move farthest.
pub fn grabbed(walls: [Segment], drag: Drag, snap: Snap) -> Size? {
  press = drag.press
  closest(walls, press, snap, wall => wall, (steps, wall) => (steps, -drag.across(wall.axis).abs()))
}

// Returns the index of the wall that a tap is aimed at. Where walls meet, the shortest wins, since
// a longer one is easy to tap somewhere else.
pub fn tapped(walls: [Segment], press: Point, snap: Snap) -> Size? {
  closest(walls, press, snap, wall => wall, (steps, wall) => (steps, wall.length()))
}

// Returns the index of the opening that a point is aimed at.
pub fn opening_near(openings: [Opening], point: Point, snap: Snap) -> Size? {
  closest(openings, point, snap, opening => opening.segment, (steps, _) => steps)
}

// Returns the index of the item that's closest to a point, if it's within `snap`. The key is an
// item's steps from the point, followed by anything that settles a tie. If that doesn't, the first
// wins.
fn closest<T, Key: Ordered + Plain>(
  items: [T],
  point: Point,
  snap: Snap,
  segment_of: pure fn(T) -> Segment,
  key: pure fn(Int, T) -> Key,
) -> Size? {
  index = try items.find_min_by(item => key(steps_from(segment_of(item), point), item))
  if steps_from(segment_of(items[index]), point) <= snap { index } else { none }
}

// Returns how many steps along the grid a point is from the nearest spot of a segment.
fn steps_from(segment: Segment, point: Point) -> Int {
  Segment { axis, at, from, to } = segment
  along = point.along(axis)
  (point.across(axis) - at).abs() + (along - along.clamp(from, to)).abs()
}

// Returns how far a drag asks a wall to go. It lines up with a nearby wall at either of its ends,
// since a hand could hardly close a step exactly.
pub fn push_distance(wall: Segment, walls: [Segment], drag: Drag, snap: Snap) -> Int {
  distance = drag.across(wall.axis)
  if distance == 0 { return 0 }

  neighbors = walls.filter(other => {
    other.axis == wall.axis and (other.to == wall.from or other.from == wall.to)
  })

  target = nearest(neighbors.map(other => other.at), wall.at + distance, snap) else return distance
  target - wall.at
}

// Returns the walls that an eraser takes. A tap is aimed at one wall, and a rub at all in its way.
pub fn erased(walls: [Segment], points: [Point], snap: Snap) -> List<Segment> {
  press = points.first() else return []
  is_tap = points.all(point => steps_between(press, point) <= snap)
  if not is_tap { return rubbed(walls, points, snap) }

  if tapped(walls, press, snap) is some(index) { [walls[index]] } else { [] }
}

// Returns the walls that a rub touches, but for those that join one that it goes along. Sparing
// their ends isn't enough, since a short one may be within `snap` from end to end.
fn rubbed(walls: [Segment], points: [Point], snap: Snap) -> List<Segment> {
  (width, height) = (spread(points, :horizontal), spread(points, :vertical))
  followed = walls.filter(wall => {
    (if wall.axis == :horizontal { width } else { height }) >= least_move(snap)
      and points.all(point => steps_from(wall, point) <= snap)
  })

  walls.filter(wall => is_rubbed(wall, points, snap) and not followed.any(one => joins(wall, one)))
}

fn joins(wall: Segment, other: Segment) -> Bool {
  wall != other
    and [wall.start(), wall.end()].any(end => end == other.start() or end == other.end())
}

// Whether an eraser that follows the points comes within `snap` of the wall. The wall's ends don't
// count, or rubbing out one wall would take all those that join it.
fn is_rubbed(wall: Segment, points: [Point], snap: Snap) -> Bool {
  margin = min(snap, wall.length() / 3)

  // These are in half units, so that even with no margin the target stops short of the ends.
  target = Target {
    low: Spot { along: 2 * (wall.from + margin) + 1, across: 2 * (wall.at - snap) },
    high: Spot { along: 2 * (wall.to - margin) - 1, across: 2 * (wall.at + snap) },
  }

  for index, point in points {
    if target.is_hit(spot(points[max(index - 1, 0)], wall), spot(point, wall)) { return true }
  }

  false
}

data Spot { along: Int, across: Int }

fn spot(point: Point, wall: Segment) -> Spot {
  Spot { along: 2 * point.along(wall.axis), across: 2 * point.across(wall.axis) }
}

// A rectangle, by its lowest and highest corners.
data Target { low: Spot, high: Spot }

// Whether the straight move from a to b touches the rectangle.
fn Target.is_hit(self, a: Spot, b: Spot) -> Bool {
  if max(a.along, b.along) < @low.along or min(a.along, b.along) > @high.along { return false }
  if max(a.across, b.across) < @low.across or min(a.across, b.across) > @high.across {
    return false
  }

  corners = [@low, Spot { ..@low, along: @high.along }, @high, Spot { ..@high, along: @low.along }]
  turns = corners.map(corner => turn(a, b, corner))
  turns.any(amount => amount <= 0) and turns.any(amount => amount >= 0)
}

// The sign of this says which side of the line from a to b the third spot is on.
fn turn(a: Spot, b: Spot, c: Spot) -> i128 {
  i128(b.along - a.along) * i128(c.across - a.across)
    - i128(b.across - a.across) * i128(c.along - a.along)
}
