// Where the draw tool puts walls, for a pen that's sampled as a real pointer is.
import random
import ../floorplan { Coordinate, Options, Point, Segment, path }
import ../src/samples { box, horizontal, points, sampled, vertical }
import ../src/straighten { straighten }
import ./helpers/laps { Lap, random_lap }
import ./helpers/pens { between, clutter, drawn, loose_ends, shaken, snap, steps, traced }
import ./helpers/plans { plan_of, room, room_with, segments_of, summary }

test "a loop that begins or ends just round a corner is the rectangle that was traced" {
  corners: List<(Coordinate, Coordinate)> = each(
    [(0, 0), (800, 0), (800, 500), (0, 500), (0, 0), (25, 0)],
    [(0, 25), (0, 0), (800, 0), (800, 500), (0, 500), (0, 25)],
    [(25, 0), (800, 0), (800, 500), (0, 500), (0, 0), (25, 0)],
  )

  plan = traced([], corners, each(steps))
  expect summary(plan) == "1 - 400000"
  expect segments_of(plan) == segments_of(plan_of(room))
}

test "a hook doesn't pull a dividing wall off its line" {
  plan = traced(room, [(325, 0), (300, 0), (300, 500)], each(steps))
  expect summary(plan) == "1 - 250000, 2 - 150000"
  expect plan.walls().size == 7
  expect segments_of(plan) == segments_of(room_with([vertical(300, 0, 500)]))
}

test "a traced wall snaps to the one that it carries on" {
  plan = traced(room, [(800, 0), (1100, 0), (1100, 497), (800, 497), (800, 0)], each(steps))
  expect summary(plan) == "1 - 400000, 2 - 150000"
  expect plan.walls().size == 7
  expect segments_of(plan) == segments_of(room_with(box(800, 0, 1100, 500)))
}

test "a traced wall that's farther off than the snap stays where it is" {
  plan = traced(room, [(800, 0), (1100, 0), (1100, 480), (800, 480), (800, 0)], each(steps))
  expect summary(plan) == "1 - 400000, 2 - 144000"
  expect plan.walls().size == 8
  expect segments_of(plan) == segments_of(room_with(box(800, 0, 1100, 480)))
}

test "a slanted drag divides a room in line with where it began" {
  plan = traced(room, [(300, 0), (320, 250), (340, 500)], each(steps))
  expect summary(plan) == "1 - 250000, 2 - 150000"
  expect segments_of(plan) == segments_of(room_with([vertical(300, 0, 500)]))
}

test "points between the corners make no difference" (seed: u32) {
  var rng = random.new(seed)
  walls = box(0, 0, 120, 90) + box(120, 0, 200, 60)
  var corner = Point(between(edit rng, -40, 240), between(edit rng, -40, 130))
  var corners: List<Point> = [corner], pen: List<Point> = [corner]
  for _ in 0..between(edit rng, 1, 8) {
    // A leg may turn, carry on or go back, and the pen may rest anywhere along it.
    (right, up) = [(1, 0), (0, 1), (-1, 0), (0, -1)][rng.below(4)]
    length = between(edit rng, 2 * snap + 1, 150)
    stops = List.filled_by(rng.below(40), _ => between(edit rng, 0, length)).sorted()
    pen.extend(stops.map(gone => Point(corner.x + right * gone, corner.y + up * gone)))
    corner = Point(corner.x + right * length, corner.y + up * length)
    corners.push(corner)
    pen.push(corner)
  }

  expect drawn(walls, pen) == drawn(walls, corners)
}

test "a leg that ends within the snap of a wall snaps to it, steady or shaky" (seed: u32) {
  var rng = random.new(seed)
  shake = each(0, 2)
  (right, top) = (between(edit rng, 900, 1200), 500 + between(edit rng, shake - snap, snap - shake))
  var corners = points([(800, 0), (right, 0), (right, top), (800, top), (800, 0)])
  if rng.below(2) == 0 { corners.reverse() }

  plan = drawn(room, shaken(sampled(corners, between(edit rng, 1, 20)), shake, edit rng))
  far = plan.rooms()[1].outline[1].x
  expect (far - right).abs() <= shake
  expect segments_of(plan) == segments_of(room_with(box(800, 0, far, 500)))
}

test "every exact trip round the smallest rectangles draws just that rectangle" {
  (small_snap, width, height) = each((0, 1, 1), (1, 6, 6), (2, 12, 13))
  way = each(1, -1)
  lap = Lap { width, height }
  expected = plan_of(box(0, 0, width, height))
  for start in 0..lap.length() {
    for overrun in 0..=lap.length() {
      expect drawn([], lap.trip(start, overrun, way), Options { snap: small_snap }) == expected
    }
  }
}

test "an exact trip round any rectangle draws just that rectangle" (seed: u32) {
  var rng = random.new(seed)
  lap = random_lap(6 * snap, 600, edit rng)
  corners = lap.trip(each(lap.starts(edit rng)), each(lap.overruns(edit rng)), each(1, -1))
  pen = sampled(corners, steps[rng.below(4)])
  expect drawn([], pen) == plan_of(box(0, 0, lap.width, lap.height))
}

// Returns a place up to twice the snap to either side of `end`, for a leg that goes on to `next`.
fn hook_tip(end: Point, next: Point, edit rng: random.Rng) -> Point {
  aside = between(edit rng, -2 * snap, 2 * snap)
  if end.x == next.x { Point(end.x + aside, end.y) } else { Point(end.x, end.y + aside) }
}

test "hooks at the ends of a stroke neither move a wall nor leave a stub" (seed: u32) {
  var rng = random.new(seed)
  corners = points(
    each(
      [(0, 0), (31, 0)],
      [(0, 0), (0, 300), (200, 300)],
      [(0, 0), (200, 0), (200, 100), (0, 100), (0, 0)],
      [(90, 0), (200, 0), (200, 100), (0, 100), (0, 0), (90, 0)],
      [(10, 0), (200, 0), (200, 100), (0, 100), (0, 0), (50, 0)],
    )
  )

  first = hook_tip(corners[0], corners[1], edit rng)
  last = hook_tip(corners[corners.size - 1], corners[corners.size - 2], edit rng)
  pen = sampled([first] + corners + [last], steps[rng.below(4)])
  expect drawn([], pen) == plan_of(path(corners))
}

test "a hook that closes a loop is drawn" {
  hook = each(snap + 1, 2 * snap)
  (walls, pairs): (List<Segment>, List<(Coordinate, Coordinate)>) = each(
    (room, [(800, 0), (1100, 0), (1100, 500 + hook), (800, 500 + hook), (800, 500)]),
    (room, [(100, 0), (100, -hook), (300, -hook), (300, 0)]),
    ([], [(0, hook), (0, 0), (200, 0), (200, 2 * hook), (0, 2 * hook), (0, hook)]),
    ([], [(hook, hook), (hook, 0), (200, 0), (200, 200), (0, 200), (0, hook), (hook, hook)]),
  )

  corners = each(points(pairs), points(pairs).reversed())
  expect drawn(walls, sampled(corners, each(steps))) == plan_of(walls + path(corners))
}

test "walls go on the lines that the pen ran along, though it rounded the corners" {
  pen = points([
    (0, 12),
    (3, 3),
    (20, 0),
    (780, 0),
    (790, 3),
    (797, 10),
    (800, 20),
    (800, 480),
    (797, 490),
    (790, 497),
    (780, 500),
    (20, 500),
    (10, 497),
    (3, 490),
    (0, 480),
    (0, 20),
    (3, 10),
    (10, 3),
    (25, 0),
  ])

  expect drawn([], sampled(pen, each(steps))) == plan_of(room)
}

test "a slanted drag stays in line with where it began, however slight the slant" {
  (length, drift) = (each(31, 62, 100, 500), each(-30, -2, -1, 1, 2, 3, 30))
  plan = traced([], [(300, 0), (300 + drift, length)], each(steps))
  expect segments_of(plan) == [vertical(300, 0, length)]
}

test "a loop by a wavering pen that runs on round a corner has no stub" {
  corners: List<(Coordinate, Coordinate)> = [
    (0, 0),
    (800, 0),
    (800, 500),
    (0, 500),
    (1, 250),
    (0, 0),
    (25, 0),
  ]
  expect traced([], corners, 10_000) == plan_of(room)
}

test "a small hook that leans ahead doesn't move a wall that wavers less" {
  plan = traced([], [(-1, 6), (1, 1), (7, -1), (14, 0), (200, 1), (400, -1), (600, 0)], 10_000)
  expect segments_of(plan) == [horizontal(0, -1, 600)]
}

test "a shaky trip round a rectangle draws four walls near its sides" (seed: u32) {
  var rng = random.new(seed)
  lap = random_lap(10 * snap, 600, edit rng)
  corners = lap.trip(between(edit rng, -3 * snap, 3 * snap), rng.below(5 * snap), each(1, -1))
  shake = each(1, 2)
  pen = shaken(sampled(corners, between(edit rng, 1, 10)), shake, edit rng)

  plan = drawn([], pen)
  [low, _, high, _] = plan.rooms()[0].outline else panic("the room isn't a rectangle")
  expect plan == plan_of(box(low.x, low.y, high.x, high.y))

  // A hook that's only a few shakes long can't be told from a shake.
  expect lap.miss(low, high) <= 5 * shake + 1
}

test "a shaky slanted drag stays in line with where it began" (seed: u32) {
  var rng = random.new(seed)
  length = between(edit rng, 10 * snap, 600)
  corners = points([(0, 0), (length, between(edit rng, -length / 2, length / 2))])
  pen = shaken(sampled(corners, between(edit rng, 1, 10)), 2, edit rng)
  expect segments_of(drawn([], pen)) == [horizontal(pen[0].y, pen[0].x, pen[pen.size - 1].x)]
}

test "a loop's last leg snaps to a wall, though the loop began on that leg's line" {
  corners: List<(Coordinate, Coordinate)> = each(
    [(1100, 497), (1100, 0), (800, 0), (800, 497), (1100, 497)],
    [(950, 497), (1100, 497), (1100, 0), (800, 0), (800, 497), (950, 497)],
    [(824, 504), (800, 504), (800, 0), (1100, 0), (1100, 504), (824, 504)],
  )

  plan = traced(room, corners, each(steps))
  expect summary(plan) == "1 - 400000, 2 - 150000"
  expect plan.walls().size == 7
}

test "a room traced beside another snaps to it, wherever the pen starts and stops" (seed: u32) {
  var rng = random.new(seed)
  (width, height) = (between(edit rng, 6 * snap, 400), 500 + between(edit rng, -snap, snap))
  lap = Lap { width, height }
  corners = lap.trip(each(lap.starts(edit rng)), each(lap.overruns(edit rng)), each(1, -1))
  pen = sampled(corners.map(point => Point(800 + point.x, point.y)), steps[rng.below(4)])
  expect drawn(room, pen) == room_with(box(800, 0, 800 + width, 500))
}

test "a loop closes, though it begins halfway between its corner and another wall" {
  walls = [vertical(26, 100, 300)]
  corners = points([(13, 200), (0, 200), (0, 0), (300, 0), (300, 200), (13, 200)])
  plan = drawn(walls, sampled(corners, each(steps)))
  expect plan.area() == 60_000
  expect plan == plan_of(walls + box(0, 0, 300, 200))
}

test "a side that's traced twice is drawn once, though it has two walls to snap to" {
  walls = [vertical(-7, 0, 50), vertical(8, 150, 200)]
  corners = points([(0, 100), (0, 200), (300, 200), (300, 0), (0, 0), (0, 200), (100, 200)])
  plan = drawn(walls, sampled(corners, each(steps)))
  expect segments_of(plan) == segments_of(plan_of(walls + box(-7, 0, 300, 200)))
}

test "a loop that the pen closed is closed with no stub, whatever walls are near" (seed: u32) {
  var rng = random.new(seed)
  (shake, shortest) = each((0, 6 * snap), (2, 10 * snap))
  for _ in 0..10 {
    lap = random_lap(shortest, 400, edit rng)
    (starts, overruns) = (lap.starts(edit rng), lap.overruns(edit rng))
    corners = lap.trip(starts[rng.below(3)], overruns[rng.below(3)], [1, -1][rng.below(2)])
    pen = shaken(sampled(corners, between(edit rng, 1, 10)), shake, edit rng)
    walls = plan_of(clutter(corners, edit rng))
    expect loose_ends(walls).has_all(loose_ends(drawn(segments_of(walls), pen)))

    // The stroke's own walls make one room, with no help from the others.
    rooms = plan_of(straighten(pen, segments_of(walls), snap)).rooms()
    expect rooms.size == 1 and rooms[0].outline.size == 4
    most = if shake == 0 { snap } else { snap + 5 * shake + 1 }
    expect lap.miss(rooms[0].outline[0], rooms[0].outline[2]) <= most
  }
}

test "a stroke from one room to another reaches both, though their corners aren't in line" {
  // The first room's corner is near the press, but a wall in line with it would miss the second.
  walls = box(0, 0, 100, 200) + box(200, 50, 300, 195) + [horizontal(100, 100, 200)]
  plan = traced(walls, [(100, 190), (200, 190)], each(steps))
  expect plan.room_at(Point(150, 150)) is not none
  expect segments_of(plan) == segments_of(plan_of(walls + [horizontal(195, 100, 200)]))
}

// Returns a short wall that's square to the leg from `end` to `next`, and passes through `end`.
fn wall_across(end: Point, next: Point, edit rng: random.Rng) -> Segment {
  (back, on) = (between(edit rng, 0, 2 * snap), between(edit rng, 1, 2 * snap))
  if end.y == next.y {
    vertical(end.x, end.y - back, end.y + on)
  } else {
    horizontal(end.y, end.x - back, end.x + on)
  }
}

test "a stroke from wall to wall leaves no loose end, whatever walls are near" (seed: u32) {
  var rng = random.new(seed)
  for _ in 0..10 {
    (width, height) = (between(edit rng, 6 * snap, 300), between(edit rng, 6 * snap, 300))
    var corners = points([(0, 0), (width, 0), (width, height), (0, height)])
    corners.truncate(between(edit rng, 2, 4))
    if rng.below(2) == 0 { corners = corners.map(corner => Point(corner.y, corner.x)) }

    var walls = clutter(corners, edit rng)
    for way in [corners, corners.reversed()] { walls.push(wall_across(way[0], way[1], edit rng)) }

    plan = drawn(walls, sampled(corners, steps[rng.below(4)]))
    expect loose_ends(plan_of(walls)).has_all(loose_ends(plan))
  }
}

test "a steep drag makes one wall, however often the pen is sampled" {
  (reach, end): (Int, Point) =
    each((snap, Point(237, 243)), (3, Point(375, 407)), (0, Point(78, 267)))
  plan = drawn([], sampled([Point(0, 0), end], each(steps)), Options { snap: reach })
  expect segments_of(plan) == [vertical(0, 0, end.y)]
}

test "a straight drag in any direction makes one wall, in line with where it began" (seed: u32) {
  var rng = random.new(seed)
  (reach, shake) = each((0, 0), (1, 0), (3, 0), (8, 1), (snap, 0), (snap, 2))
  for _ in 0..5 {
    // Half of these are near a diagonal, where either axis is nearly as good.
    length = between(edit rng, 10 * snap, 600)
    drift = length - rng.below(if rng.below(2) == 0 { length / 10 } else { length })
    (x, y) = if rng.below(2) == 0 { (length, drift) } else { (drift, length) }
    end = Point([x, -x][rng.below(2)], [y, -y][rng.below(2)])
    pen = shaken(sampled([Point(0, 0), end], between(edit rng, 1, 10)), shake, edit rng)

    plan = drawn([], pen, Options { snap: reach })
    (press, release) = (pen[0], pen[pen.size - 1])
    level = plan_of(path([press, Point(release.x, press.y)]))
    upright = plan_of(path([press, Point(press.x, release.y)]))

    // Shake and rounding can hide which axis is the longer, all the more since the last bit of a
    // stroke is too short to have a direction.
    is_close = length - drift <= 6 * shake + 2
    expect (plan == level and (x > y or is_close)) or (plan == upright and (y > x or is_close))
  }
}

test "a shaky zigzag keeps a short step, though it's near a diagonal" (seed: u32) {
  var rng = random.new(seed)
  for _ in 0..10 {
    [a, b, c] = List.filled_by(3, _ => between(edit rng, 35, 50)) else panic("three were made")
    corners = points([(0, 0), (a, 0), (a, b), (a + c, b)])
    pen = shaken(sampled(corners, between(edit rng, 1, 10)), 1, edit rng)
    expect drawn([], pen).walls().size == 3
  }
}
