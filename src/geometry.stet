// Points and straight stretches of wall on the integer grid.

// This is the largest round limit at which any plan's area still fits in an Int.
pub const max_coordinate = 1_000_000_000

pub type Coordinate = Int where -max_coordinate <= it <= max_coordinate

// How far a pointer may be from what it's meant to touch.
pub type Snap = Int where 0 <= it <= 2 * max_coordinate

// Returns the shortest move that has a direction. A hand may stray by `snap` to either side, so a
// move has to be longer than twice that.
pub fn least_move(snap: Snap) -> Int { 2 * snap + 1 }

pub data Point { x: Coordinate, y: Coordinate }

pub fn Point.new(x: Coordinate, y: Coordinate) -> Point { Point { x, y } }

pub type Axis = horizontal | vertical

pub fn Axis.other(self) -> Axis {
  claim result != self

  match self {
    :horizontal => :vertical
    :vertical => :horizontal
  }
}

// The coordinate that changes along a line on this axis.
pub fn Point.along(self, axis: Axis) -> Coordinate {
  if axis == :horizontal { @x } else { @y }
}

// The coordinate that stays the same along a line on this axis.
pub fn Point.across(self, axis: Axis) -> Coordinate { @along(axis.other()) }

pub fn Point.on_line(axis: Axis, at: Coordinate, along: Coordinate) -> Point {
  if axis == :horizontal { Point(along, at) } else { Point(at, along) }
}

pub fn steps_between(a: Point, b: Point) -> Int { (a.x - b.x).abs() + (a.y - b.y).abs() }

// Returns how far apart the outermost points are along the axis.
pub fn spread(points: [Point], axis: Axis) -> Int {
  claim every a in points {
    every b in points { b.along(axis) - a.along(axis) <= result }
  }

  var low = points[0].along(axis), high = low
  for index, point in points {
    invariant every seen in points[..index] { low <= seen.along(axis) <= high }

    low = min(low, point.along(axis))
    high = max(high, point.along(axis))
  }

  high - low
}

// A horizontal segment lies on the line y = at, and runs from x = from to x = to. A vertical one
// swaps x and y.
pub data Segment { axis: Axis, at: Coordinate, from: Coordinate, to: Coordinate } where from < to

// Returns the segment between two places on a line, in either order, or none if they're the same.
pub fn Segment.on_line(axis: Axis, at: Coordinate, a: Coordinate, b: Coordinate) -> Segment? {
  if a == b { none } else { Segment { axis, at, from: min(a, b), to: max(a, b) } }
}

pub fn Segment.start(self) -> Point { Point.on_line(@axis, @at, @from) }

pub fn Segment.end(self) -> Point { Point.on_line(@axis, @at, @to) }

pub fn Segment.length(self) -> Int { @to - @from }

pub fn Segment.is_in_line_with(self, other: Segment) -> Bool {
  @axis == other.axis and @at == other.at
}

// Whether the two have more than a point in common.
pub fn Segment.overlaps(self, other: Segment) -> Bool {
  @is_in_line_with(other) and @from < other.to and other.from < @to
}

// Whether one segment has all of another.
pub fn holds(whole: Segment, part: Segment) -> Bool {
  whole.is_in_line_with(part) and whole.from <= part.from and part.to <= whole.to
}

// Says where a segment runs, for a message.
pub fn span(segment: Segment) -> Text {
  (a, b) = (segment.start(), segment.end())
  "from ({a.x}, {a.y}) to ({b.x}, {b.y})"
}

// Two neighboring corners of a path weren't on one horizontal or vertical line.
pub data Slanted { from: Point, to: Point }

Slanted is Shown {
  fn text(self) -> Text {
    "the line from ({@from.x}, {@from.y}) to ({@to.x}, {@to.y}) isn't horizontal or vertical"
  }
}

// Returns the segments that join each corner to the next.
pub fn path(corners: [Point]) -> List<Segment> fails Slanted {
  var segments = List<Segment>()
  for index in 1..corners.size {
    (from, to) = (corners[index - 1], corners[index])
    if from.x != to.x and from.y != to.y { fail Slanted { from, to } }
    if Segment.on_line(:horizontal, from.y, from.x, to.x) is some(leg) { segments.push(leg) }
    if Segment.on_line(:vertical, from.x, from.y, to.y) is some(leg) { segments.push(leg) }
  }

  segments
}

// Returns the sides of the rectangle that has these opposite corners.
pub fn rectangle(a: Point, b: Point) -> List<Segment> {
  sides = [
    Segment.on_line(:horizontal, a.y, a.x, b.x),
    Segment.on_line(:vertical, b.x, a.y, b.y),
    Segment.on_line(:horizontal, b.y, a.x, b.x),
    Segment.on_line(:vertical, a.x, a.y, b.y),
  ]

  sides.filter_map(side => side)
}
