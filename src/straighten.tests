import random
import ./samples { box, horizontal, points, vertical }

test "a slanted drag makes one wall, in line with where it began" {
  expect straighten(points([(0, 5), (90, 30)]), [], 4) == [horizontal(5, 0, 90)]
  expect straighten(points([(5, 90), (30, 0)]), [], 4) == [vertical(5, 0, 90)]
}

test "a tap or a tremble draws nothing" {
  expect straighten([], [], 4).is_empty()
  expect straighten(points([(0, 0), (8, -8), (-8, 3)]), [], 4).is_empty()
}

test "going back along a leg takes back the overshoot" {
  expect straighten(points([(0, 0), (90, 0), (50, 1)]), [], 4) == [horizontal(0, 0, 50)]
}

test "with no snapping, square corners are drawn exactly" {
  expect straighten(points([(0, 0), (1, 0), (1, 1), (2, 1)]), box(0, 2, 2, 4), 0)
    == [horizontal(0, 0, 1), vertical(1, 0, 1), horizontal(1, 1, 2)]
}

test "ends that fall short or overshoot snap to a wall, but only a near one" {
  room = box(0, 0, 100, 60)
  expect straighten(points([(40, 4), (42, 64)]), room, 4) == [vertical(40, 0, 60)]
  expect straighten(points([(40, 5), (42, 65)]), room, 4) == [vertical(40, 5, 65)]
}

test "a stroke beside a wall draws over it, and one from near its end carries it on" {
  walls = [vertical(40, 0, 60), horizontal(30, 43, 90)]
  expect straighten(points([(43, 10), (43, 50)]), walls, 4) == [vertical(40, 10, 50)]
  expect straighten(points([(38, 63), (35, 99)]), walls, 4) == [vertical(40, 60, 99)]
}

test "a shaky loop becomes four walls that close" (seed: u32) {
  var rng = random.new(seed), pen = List<Point>()
  corners = points([(0, 0), (300, 0), (300, 200), (0, 200), (0, 0)])
  for leg in 0..4 {
    (a, b) = (corners[leg], corners[leg + 1])
    for step in 0..=50 {
      x = a.x + (b.x - a.x) * step / 50 + rng.below(9) - 4
      y = a.y + (b.y - a.y) * step / 50 + rng.below(9) - 4
      pen.push(Point(x, y))
    }
  }

  walls = straighten(pen, [], 8)
  expect walls.size == 4
  far = walls[1].end()
  expect walls == box(pen[0].x, pen[0].y, far.x, far.y)
  expect (far.x - 300).abs() <= 4 and (far.y - 200).abs() <= 4
}
