// Which of the walls near a drawn stroke it snaps to.
import random
import ../../floorplan { Axis, Coordinate, Point, Segment, path }
import ../../src/samples { box, horizontal, points, sampled, vertical }
import ../../src/straighten { straighten }
import ../helpers/pens { between, clutter, drawn, loose_ends, shaken, snap, steps, traced }
import ../helpers/plans { plan_of, room, room_with, segments_of, summary }

test "a traced wall snaps to the one that it carries on" {
  plan = traced(room, [(800, 0), (1100, 0), (1100, 497), (800, 497), (800, 0)], each(steps))
  expect summary(plan) == "1 - 400000, 2 - 150000"
  expect plan.walls().size == 7
  expect segments_of(plan) == segments_of(room_with(box(800, 0, 1100, 500)))
}

test "a traced wall that's farther off than the snap stays where it is" {
  plan = traced(room, [(800, 0), (1100, 0), (1100, 480), (800, 480), (800, 0)], each(steps))
  expect summary(plan) == "1 - 400000, 2 - 144000"
  expect plan.walls().size == 8
  expect segments_of(plan) == segments_of(room_with(box(800, 0, 1100, 480)))
}

test "a leg that ends within the snap of a wall snaps to it, steady or shaky" (seed: u32) {
  var rng = random.new(seed)
  shake = each(0, 2)
  (right, top) = (between(edit rng, 900, 1200), 500 + between(edit rng, shake - snap, snap - shake))
  var corners = points([(800, 0), (right, 0), (right, top), (800, top), (800, 0)])
  if rng.below(2) == 0 { corners.reverse() }

  plan = drawn(room, shaken(sampled(corners, between(edit rng, 1, 20)), shake, edit rng))
  far = plan.rooms()[1].outline[1].x
  expect (far - right).abs() <= shake
  expect segments_of(plan) == segments_of(room_with(box(800, 0, far, 500)))
}

test "a divider ends on the wall that's straight ahead, though a step beside it is nearer" {
  (step, tip, rooms): (Coordinate, Coordinate, Str) =
    each((490, 494, "1 - 245100, 2 - 150000"), (510, 506, "1 - 254900, 2 - 150000"))
  outline = path(points([(0, 0), (800, 0), (800, step), (310, step), (310, 500), (0, 500), (0, 0)]))

  // The pen may slip aside as it's pressed or let go.
  pen = sampled(points([(300, 100), (300, tip), (each(300, 301), tip)]), each(steps))
  plan = drawn(outline + [vertical(300, 0, 100)], each(pen, pen.reversed()))
  expect summary(plan) == rooms
  expect segments_of(plan) == segments_of(plan_of(outline + [vertical(300, 0, 500)]))
}

test "a stroke ends on the nearest wall across its path, whatever others are near" (seed: u32) {
  var rng = random.new(seed)
  shape = each(points([(300, 0), (0, 0)]), points([(300, 300), (300, 0), (0, 0)]))
  for _ in 0..20 {
    corners = if rng.below(2) == 0 { shape } else { shape.map(corner => Point(corner.y, corner.x)) }
    axis: Axis = if corners[corners.size - 2].y == 0 { :horizontal } else { :vertical }
    slip = Point.on_line(axis, [0, between(edit rng, -snap, snap)][rng.below(2)], 0)
    var pen = sampled(corners + [slip], steps[rng.below(4)])
    if rng.below(2) == 0 { pen.reverse() }

    // Some of these cross the path, and some stop just short of it.
    var walls = List<Segment>()
    for _ in 0..between(edit rng, 1, 4) {
      (at, end) = (between(edit rng, -2 * snap, 2 * snap), between(edit rng, -snap, snap))
      walls.extend(path([end, [99, -99][rng.below(2)]].map(far => Point.on_line(axis, far, at))))
    }

    leg = straighten(pen, walls, snap).first_where(each => each.axis == axis) else panic("no leg")
    across = walls.filter(wall => wall.from <= leg.at <= wall.to and wall.at.abs() <= snap)
    if across.is_empty() { continue }
    expect across.any(wall => wall.at == leg.from)
    expect across.all(wall => wall.at.abs() >= leg.from.abs())
  }
}

test "with no wall across its path, an end lines up with one that it doesn't touch" {
  walls = [vertical(300, 0, 100), horizontal(490, 310, 800)]
  plan = traced(walls, [(300, 100), (300, 494)], each(steps))
  expect segments_of(plan) == [horizontal(490, 310, 800), vertical(300, 0, 490)]
}

test "drawing over a wall changes nothing, though one that carries on from its end is nearer" {
  walls = room + [vertical(400, 0, 500), horizontal(250, 0, 400), horizontal(253, 400, 800)]
  corners = points([(400, 251), (800, 251)])
  expect drawn(walls, sampled(each(corners, corners.reversed()), each(steps))) == plan_of(walls)
}

test "drawing over a room's sides changes nothing, whatever walls carry on from them" (seed: u32) {
  var rng = random.new(seed)
  for _ in 0..10 {
    // Each side is in two walls, and others lead away from near both of its ends.
    (width, height) = (between(edit rng, 10 * snap, 400), between(edit rng, 10 * snap, 400))
    var walls = box(0, 0, width, height) + [vertical(70, 0, height), horizontal(70, 0, width)]
    for (from, to) in [(-99, 0), (0, 99)] {
      (x, y) = if from < 0 { (0, 0) } else { (width, height) }
      [a, b, c, d] = List.filled_by(4, _ => between(edit rng, 1, snap)) else panic("four were made")
      walls.extend([a, height - b].map(at => horizontal(at, x + from, x + to)))
      walls.extend([c, width - d].map(at => vertical(at, y + from, y + to)))
    }

    [x0, y0, x1, y1] = [0, 0, width, height].map(at => at + between(edit rng, -snap, snap))
      else panic("four were made")
    lap = points([(x0, y0), (x1, y0), (x1, y1), (x0, y1)])
    (start, way) = (rng.below(4), [1, 3][rng.below(2)])
    corners = List.filled_by(between(edit rng, 2, 6), turn => lap[(start + way * turn) % 4])
    expect drawn(walls, sampled(corners, steps[rng.below(4)])) == plan_of(walls)
  }
}

test "a wall is only beside a leg if it's unbroken, and within the snap of both ends" {
  (beside, line): (List<Segment>, Coordinate) = each(
    ([horizontal(253, 415, 785)], 253),
    ([horizontal(253, 416, 785)], 250),
    ([horizontal(253, 415, 784)], 250),
    ([horizontal(253, 415, 600), horizontal(253, 601, 785)], 250),
  )

  y = each(250, 251)
  pen = sampled(points([(400, y), (800, y)]), each(steps))
  expect straighten(pen, [horizontal(250, 0, 400)] + beside, snap).map(wall => wall.at) == [line]
}

test "a stroke from one room to another reaches both, though their corners aren't in line" {
  // The first room's corner is near the press, but a wall in line with it would miss the second.
  walls = box(0, 0, 100, 200) + box(200, 50, 300, 195) + [horizontal(100, 100, 200)]
  plan = traced(walls, [(100, 190), (200, 190)], each(steps))
  expect plan.room_at(Point(150, 150)) is not none
  expect segments_of(plan) == segments_of(plan_of(walls + [horizontal(195, 100, 200)]))
}

// Returns a short wall that's square to the leg from `end` to `next`, and passes through `end`.
fn wall_across(end: Point, next: Point, edit rng: random.Rng) -> Segment {
  (back, on) = (between(edit rng, 0, 2 * snap), between(edit rng, 1, 2 * snap))
  if end.y == next.y {
    vertical(end.x, end.y - back, end.y + on)
  } else {
    horizontal(end.y, end.x - back, end.x + on)
  }
}

test "a stroke from wall to wall leaves no loose end, whatever walls are near" (seed: u32) {
  var rng = random.new(seed)
  for _ in 0..10 {
    (width, height) = (between(edit rng, 6 * snap, 300), between(edit rng, 6 * snap, 300))
    var corners = points([(0, 0), (width, 0), (width, height), (0, height)])
    corners.truncate(between(edit rng, 2, 4))
    if rng.below(2) == 0 { corners = corners.map(corner => Point(corner.y, corner.x)) }

    var walls = clutter(corners, edit rng)
    for way in [corners, corners.reversed()] { walls.push(wall_across(way[0], way[1], edit rng)) }

    plan = drawn(walls, sampled(corners, steps[rng.below(4)]))
    expect loose_ends(plan_of(walls)).has_all(loose_ends(plan))
  }
}

test "a stroke ends on or carries on the nearer of two walls, or the lower if they're as near" {
  walls = [horizontal(490, 0, 800), horizontal(500, 0, 800)]
  (y, line): (Coordinate, Coordinate) = each((495, 490), (496, 500))
  step = each(steps)
  expect segments_of(traced(walls, [(300, 100), (300, y)], step))
    == segments_of(plan_of(walls + [vertical(300, 100, line)]))

  expect traced(walls, [(700, y), (900, y)], step) == plan_of(walls + [horizontal(line, 800, 900)])
}

test "a leg that the pen goes all the way back along isn't held by a wall across its path" {
  // With no length, the first leg lines up with y = 10, though that's past the end of x = 8.
  walls = [horizontal(10, -50, -12), vertical(8, -5, 5), vertical(-3, 12, 60)]
  pen = points([(0, 0), (-100, 0), (0, 0), (0, -200)])
  expect straighten(pen, walls, snap).last() == vertical(-3, -200, 10)
}
