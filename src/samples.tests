// Short ways for tests to write shapes.
import ./geometry { Coordinate, Point, Segment, rectangle }

pub fn horizontal(y: Coordinate, from: Coordinate, to: Coordinate) -> Segment {
  Segment { axis: :horizontal, at: y, from, to }
}

pub fn vertical(x: Coordinate, from: Coordinate, to: Coordinate) -> Segment {
  Segment { axis: :vertical, at: x, from, to }
}

pub fn box(x0: Coordinate, y0: Coordinate, x1: Coordinate, y1: Coordinate) -> List<Segment> {
  rectangle(Point(x0, y0), Point(x1, y1))
}

pub fn points(pairs: [(Coordinate, Coordinate)]) -> List<Point> {
  pairs.map(((x, y)) => Point(x, y))
}

// Returns the corners, with a point every `step` units between each and the next.
pub fn sampled(corners: [Point], step: Int) -> List<Point> {
  var pen = copy corners[..1]
  for index in 1..corners.size {
    (a, b) = (corners[index - 1], corners[index])
    length = max((b.x - a.x).abs(), (b.y - a.y).abs())
    for part in 1..length.ceil_div(step) {
      gone = part * step
      pen.push(Point(a.x + (b.x - a.x) * gone / length, a.y + (b.y - a.y) * gone / length))
    }

    pen.push(b)
  }

  pen
}
