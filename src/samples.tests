// Short ways for tests to write shapes.
import ./geometry { Coordinate, Point, Segment, rectangle }

pub fn horizontal(y: Coordinate, from: Coordinate, to: Coordinate) -> Segment {
  Segment { axis: :horizontal, at: y, from, to }
}

pub fn vertical(x: Coordinate, from: Coordinate, to: Coordinate) -> Segment {
  Segment { axis: :vertical, at: x, from, to }
}

pub fn box(x0: Coordinate, y0: Coordinate, x1: Coordinate, y1: Coordinate) -> List<Segment> {
  rectangle(Point(x0, y0), Point(x1, y1))
}

pub fn points(pairs: [(Coordinate, Coordinate)]) -> List<Point> {
  pairs.map(((x, y)) => Point(x, y))
}
