// Reads the path of a pen as horizontal and vertical legs, without regard to any walls.
//
// A hand may stray by `snap` to either side, so only a longer move than twice that has a direction.
import ./geometry { Axis, Coordinate, Point, Snap }

// The pen went along the line `at`, from `from` to `to`. The next leg takes the other axis.
pub data Leg {
  axis: Axis,
  at: Coordinate,
  from: Coordinate,
  to: Coordinate,
  aim: Coordinate? = none,  // How far along it the pen was pressed or let go, if it was.
}

pub fn Leg.low(self) -> Coordinate { min(@from, @to) }

pub fn Leg.high(self) -> Coordinate { max(@from, @to) }

// Lengthens the leg, if it has to, so that it reaches a line that crosses its own.
fn Leg.reach(edit self, line: Coordinate) {
  (low, high) = (min(@low(), line), max(@high(), line))
  (from, to) = if @from <= @to { (low, high) } else { (high, low) }
  self = Leg { ..self, from, to }
}

// Returns the legs in the order that they were drawn. People aim where they press and let go, so
// the first and last legs go through those points. The others follow the middle of their samples.
pub fn find_legs(points: [Point], snap: Snap) -> List<Leg> {
  kept = find_turns(points)
  turns = kept.map(index => points[index])
  spans = find_spans(turns, snap)

  var legs = List<Leg>()
  for index, Span { axis, first, last } in spans {
    (from, to) = (turns[first].along(axis), turns[last].along(axis))
    if 0 < index < spans.size - 1 {
      legs.push(Leg { axis, at: median(points[kept[first]..kept[last] + 1], axis), from, to })
    } else {
      tip = points[if index == 0 { 0 } else { points.size - 1 }]
      legs.push(Leg { axis, at: tip.across(axis), from, to, aim: tip.along(axis) })
    }
  }

  // A shaky span can stop short of its corner, and so miss a wall that's there.
  for index in 1..legs.size {
    legs[index - 1].reach(legs[index].at)
    legs[index].reach(legs[index - 1].at)
  }

  legs
}

// Returns the index of each point but those that a horizontal or vertical move only passes through,
// so that it makes no difference how often such a move was sampled.
fn find_turns(points: [Point]) -> List<Size> {
  var kept = List<Size>()
  for index, point in points {
    if kept.last_items(2) is [a, b] and is_on_the_way(points[a], points[b], point) {
      _ = kept.pop()
    }

    kept.push(index)
  }

  kept
}

fn is_on_the_way(from: Point, point: Point, to: Point) -> Bool {
  (from.x == to.x or from.y == to.y)
    and min(from.x, to.x) <= point.x <= max(from.x, to.x)
    and min(from.y, to.y) <= point.y <= max(from.y, to.y)
}

// The points from `first` to `last` head mostly along one axis.
data Span { axis: Axis, first: Size, last: Size }

fn find_spans(points: [Point], snap: Snap) -> List<Span> {
  var spans = List<Span>(), anchor = 0
  for index, point in points {
    (width, height) = ((point.x - points[anchor].x).abs(), (point.y - points[anchor].y).abs())
    if max(width, height) <= 2 * snap { continue }

    axis: Axis = if width >= height { :horizontal } else { :vertical }
    if spans.last()?.axis == axis {
      spans[spans.size - 1].last = index
    } else {
      spans.push(Span { axis, first: anchor, last: index })
    }

    anchor = index
  }

  spans
}

fn median(samples: [Point], axis: Axis) -> Coordinate {
  samples.map(point => point.across(axis)).sorted()[samples.size / 2]
}
