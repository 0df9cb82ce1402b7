// Reads the path of a pen as horizontal and vertical legs, without regard to any walls.
//
// A hand may stray by `snap` to either side, so only a longer move than twice that has a direction.
import ./geometry { Axis, Coordinate, Point, Snap }

// The pen went along the line `at`, from `from` to `to`. The next leg takes the other axis.
pub data Leg {
  axis: Axis,
  at: Coordinate,
  from: Coordinate,
  to: Coordinate,
  aim: Coordinate? = none,  // How far along it the pen was pressed or let go, if it was.
}

pub fn Leg.low(self) -> Coordinate { min(@from, @to) }

pub fn Leg.high(self) -> Coordinate { max(@from, @to) }

// Returns the legs in the order that they were drawn. People aim where they press and let go, so
// the first and last legs go through those points. The others follow the middle of their samples.
pub fn find_legs(points: [Point], snap: Snap) -> List<Leg> {
  spans = find_spans(points, snap)

  var legs = List<Leg>()
  for index, Span { axis, first, last } in spans {
    (from, to) = (points[first].along(axis), points[last].along(axis))
    if 0 < index < spans.size - 1 {
      legs.push(Leg { axis, at: median(points[first..last + 1], axis), from, to })
    } else {
      tip = points[if index == 0 { 0 } else { points.size - 1 }]
      legs.push(Leg { axis, at: tip.across(axis), from, to, aim: tip.along(axis) })
    }
  }

  legs
}

// The points from `first` to `last` head mostly along one axis.
data Span { axis: Axis, first: Size, last: Size }

fn find_spans(points: [Point], snap: Snap) -> List<Span> {
  var spans = List<Span>(), anchor = 0
  for index, point in points {
    (width, height) = ((point.x - points[anchor].x).abs(), (point.y - points[anchor].y).abs())
    if max(width, height) <= 2 * snap { continue }

    axis: Axis = if width >= height { :horizontal } else { :vertical }
    if spans.last()?.axis == axis {
      spans[spans.size - 1].last = index
    } else {
      spans.push(Span { axis, first: anchor, last: index })
    }

    anchor = index
  }

  spans
}

fn median(samples: [Point], axis: Axis) -> Coordinate {
  samples.map(point => point.across(axis)).sorted()[samples.size / 2]
}
