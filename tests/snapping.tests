// Which of several walls near a stroke it snaps to.
import random
import ../floorplan { Axis, Coordinate, Point, Segment, path }
import ../src/samples { horizontal, points, sampled, vertical }
import ../src/straighten { straighten }
import ./pens { between, drawn, room, snap, steps, traced }
import ./plans { plan_of, segments_of, summary }

test "a divider ends on the wall that's straight ahead, though a step beside it is nearer" {
  (step, tip, rooms): (Coordinate, Coordinate, Str) =
    each((490, 494, "1 - 245100, 2 - 150000"), (510, 506, "1 - 254900, 2 - 150000"))
  outline = path(points([(0, 0), (800, 0), (800, step), (310, step), (310, 500), (0, 500), (0, 0)]))

  // The pen may slip aside as it's pressed or let go.
  pen = sampled(points([(300, 100), (300, tip), (each(300, 301), tip)]), each(steps))
  plan = drawn(outline + [vertical(300, 0, 100)], each(pen, pen.reversed()))
  expect summary(plan) == rooms
  expect segments_of(plan) == segments_of(plan_of(outline + [vertical(300, 0, 500)]))
}

test "a stroke ends on the nearest wall across its path, whatever others are near" (seed: u32) {
  var rng = random.new(seed)
  shape = each(points([(300, 0), (0, 0)]), points([(300, 300), (300, 0), (0, 0)]))
  for _ in 0..20 {
    corners = if rng.below(2) == 0 { shape } else { shape.map(corner => Point(corner.y, corner.x)) }
    axis: Axis = if corners[corners.size - 2].y == 0 { :horizontal } else { :vertical }
    slip = Point.on_line(axis, [0, between(edit rng, -snap, snap)][rng.below(2)], 0)
    var pen = sampled(corners + [slip], steps[rng.below(4)])
    if rng.below(2) == 0 { pen.reverse() }

    // Some of these cross the path, and some stop just short of it.
    var walls = List<Segment>()
    for _ in 0..between(edit rng, 1, 4) {
      (at, end) = (between(edit rng, -2 * snap, 2 * snap), between(edit rng, -snap, snap))
      walls.extend(path([end, [99, -99][rng.below(2)]].map(far => Point.on_line(axis, far, at))))
    }

    leg = straighten(pen, walls, snap).first_where(each => each.axis == axis) else panic("no leg")
    across = walls.filter(wall => wall.from <= leg.at <= wall.to and wall.at.abs() <= snap)
    if across.is_empty() { continue }
    expect across.any(wall => wall.at == leg.from)
    expect across.all(wall => wall.at.abs() >= leg.from.abs())
  }
}

test "with no wall across its path, an end lines up with one that it doesn't touch" {
  walls = [vertical(300, 0, 100), horizontal(490, 310, 800)]
  plan = traced(walls, [(300, 100), (300, 494)], each(steps))
  expect segments_of(plan) == [horizontal(490, 310, 800), vertical(300, 0, 490)]
}

test "drawing over a wall changes nothing, though one that carries on from its end is nearer" {
  walls = room + [vertical(400, 0, 500), horizontal(250, 0, 400), horizontal(253, 400, 800)]
  corners = points([(400, 251), (800, 251)])
  expect drawn(walls, sampled(each(corners, corners.reversed()), each(steps))) == plan_of(walls)
}
