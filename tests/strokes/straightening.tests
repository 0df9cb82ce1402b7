// Which walls the pen draws, where it slants, shakes, twitches or hooks.
import random
import ../../floorplan { Coordinate, Options, Point, Segment, Split, path }
import ../../src/samples { box, horizontal, points, sampled, vertical }
import ../helpers/pens { between, drawn, fine, shaken, snap, steps, stroke, traced }
import ../helpers/plans { plan_of, room, room_with, segments_of, summary, three_rooms, two_rooms }

test "a rough line divides a room" {
  var plan = two_rooms()
  expect stroke(edit plan, :draw, points([(42, 20), (70, 22), (102, 19)]), fine)
    == :drew([:split(Split { kept: 2, added: [3] })])

  expect plan == three_rooms()
}

test "points between the corners make no difference" (seed: u32) {
  var rng = random.new(seed)
  walls = box(0, 0, 120, 90) + box(120, 0, 200, 60)
  var corner = Point(between(edit rng, -40, 240), between(edit rng, -40, 130))
  var corners: List<Point> = [corner], pen: List<Point> = [corner]
  for _ in 0..between(edit rng, 1, 8) {
    // A leg may turn, carry on or go back, and the pen may rest anywhere along it.
    (right, up) = [(1, 0), (0, 1), (-1, 0), (0, -1)][rng.below(4)]
    length = between(edit rng, 2 * snap + 1, 150)
    stops = List.filled_by(rng.below(40), _ => between(edit rng, 0, length)).sorted()
    pen.extend(stops.map(gone => Point(corner.x + right * gone, corner.y + up * gone)))
    corner = Point(corner.x + right * length, corner.y + up * length)
    corners.push(corner)
    pen.push(corner)
  }

  expect drawn(walls, pen) == drawn(walls, corners)
}

test "a slanted drag divides a room in line with where it began" {
  plan = traced(room, [(300, 0), (320, 250), (340, 500)], each(steps))
  expect summary(plan) == "1 - 250000, 2 - 150000"
  expect segments_of(plan) == segments_of(room_with([vertical(300, 0, 500)]))
}

test "a slanted drag stays in line with where it began, however slight the slant" {
  (length, drift) = (each(31, 62, 100, 500), each(-30, -2, -1, 1, 2, 3, 30))
  plan = traced([], [(300, 0), (300 + drift, length)], each(steps))
  expect segments_of(plan) == [vertical(300, 0, length)]
}

test "a shaky slanted drag stays in line with where it began" (seed: u32) {
  var rng = random.new(seed)
  length = between(edit rng, 10 * snap, 600)
  corners = points([(0, 0), (length, between(edit rng, -length / 2, length / 2))])
  pen = shaken(sampled(corners, between(edit rng, 1, 10)), 2, edit rng)
  expect segments_of(drawn([], pen)) == [horizontal(pen[0].y, pen[0].x, pen[pen.size - 1].x)]
}

test "a steep drag makes one wall, however often the pen is sampled" {
  (reach, end): (Int, Point) =
    each((snap, Point(237, 243)), (3, Point(375, 407)), (0, Point(78, 267)))
  plan = drawn([], sampled([Point(0, 0), end], each(steps)), Options { snap: reach })
  expect segments_of(plan) == [vertical(0, 0, end.y)]
}

test "a straight drag in any direction makes one wall, in line with where it began" (seed: u32) {
  var rng = random.new(seed)
  (reach, shake) = each((0, 0), (1, 0), (3, 0), (8, 1), (snap, 0), (snap, 2))
  for _ in 0..5 {
    // Half of these are near a diagonal, where either axis is nearly as good.
    length = between(edit rng, 10 * snap, 600)
    drift = length - rng.below(if rng.below(2) == 0 { length / 10 } else { length })
    (x, y) = if rng.below(2) == 0 { (length, drift) } else { (drift, length) }
    end = Point([x, -x][rng.below(2)], [y, -y][rng.below(2)])
    pen = shaken(sampled([Point(0, 0), end], between(edit rng, 1, 10)), shake, edit rng)

    plan = drawn([], pen, Options { snap: reach })
    (press, release) = (pen[0], pen[pen.size - 1])
    level = plan_of(path([press, Point(release.x, press.y)]))
    upright = plan_of(path([press, Point(press.x, release.y)]))

    // Shake and rounding can hide which axis is the longer, all the more since the last bit of a
    // stroke is too short to have a direction.
    is_close = length - drift <= 6 * shake + 2
    expect (plan == level and (x > y or is_close)) or (plan == upright and (y > x or is_close))
  }
}

test "a shaky zigzag keeps a short step, though it's near a diagonal" (seed: u32) {
  var rng = random.new(seed)
  for _ in 0..10 {
    [a, b, c] = List.filled_by(3, _ => between(edit rng, 35, 50)) else panic("three were made")
    corners = points([(0, 0), (a, 0), (a, b), (a + c, b)])
    pen = shaken(sampled(corners, between(edit rng, 1, 10)), 1, edit rng)
    expect drawn([], pen).walls().size == 3
  }
}

test "walls go on the lines that the pen ran along, though it rounded the corners" {
  pen = points([
    (0, 12),
    (3, 3),
    (20, 0),
    (780, 0),
    (790, 3),
    (797, 10),
    (800, 20),
    (800, 480),
    (797, 490),
    (790, 497),
    (780, 500),
    (20, 500),
    (10, 497),
    (3, 490),
    (0, 480),
    (0, 20),
    (3, 10),
    (10, 3),
    (25, 0),
  ])

  expect drawn([], sampled(pen, each(steps))) == plan_of(room)
}

test "a twitch doesn't move the last side of a loop" {
  corners: List<(Coordinate, Coordinate)> = [
    (0, 0),
    (800, 0),
    (800, 500),
    (0, 500),
    (0, 250),
    (0, 251),
    (0, 20),
    (20, 0),
  ]
  plan = traced([], corners, each(steps))
  expect summary(plan) == "1 - 400000"
  expect plan == plan_of(room)
}

test "a twitch doesn't move a divider" {
  corners: List<(Coordinate, Coordinate)> = each(
    [(320, 0), (300, 20), (300, 250), (300, 249), (300, 500)],
    [(320, 0), (300, 20), (300, 249), (301, 250), (300, 251), (300, 500)],
    [(400, 0), (300, 120), (300, 300), (300, 299), (300, 500)],
  )

  plan = traced(room, corners, each(steps))
  expect summary(plan) == "1 - 250000, 2 - 150000"
  expect segments_of(plan) == segments_of(room_with([vertical(300, 0, 500)]))
}

// Returns a path up x = 0 that twitches back or aside at a few places. It's exactly on that line
// for all but at most 6 of the way.
fn twitchy(from: Int, to: Int, edit rng: random.Rng) -> List<Point> {
  var pen: List<Point> = [Point(0, from)]
  for y in List.filled_by(rng.below(4), _ => between(edit rng, from + 1, to - 1)).sorted() {
    aside = [Point(0, y - 1), Point([1, -1][rng.below(2)], y), Point(0, y + 1)]
    pen.extend(if rng.below(2) == 0 { aside } else { [Point(0, y), Point(0, y - 1)] })
  }

  pen + [Point(0, to)]
}

test "any leg goes on the line that it's on for over two thirds of the way" (seed: u32) {
  var rng = random.new(seed)
  (is_first, is_last) = (each(true, false), each(true, false))
  for _ in 0..10 {
    // The leg slants onto its line. That part has so many samples that it could outvote the rest.
    length = between(edit rng, 2 * snap + 1, [4 * snap, 10 * snap, 600][rng.below(3)])
    lead = (length - 1) / 3 - 6
    start = Point(between(edit rng, -lead / 2, lead / 2), 0)
    var pen = sampled([start, Point(0, lead)], 1)
      + sampled(twitchy(lead, length, edit rng), steps[rng.below(4)])

    var corners = points([(0, 0), (0, length)])
    if not is_first {
      pen.insert(0, Point(-200, 0))
      corners.insert(0, Point(-200, 0))
    }

    if not is_last {
      pen.push(Point(200, length))
      corners.push(Point(200, length))
    }

    expect drawn([], pen) == plan_of(path(corners))
    expect drawn([], pen.reversed()) == plan_of(path(corners))
  }
}

test "a stretch that's passed twice counts once, and just two thirds isn't enough" {
  (to, line) = each((500, 300), (501, 320))
  pen = points([(300, 0), (320, 100), (320, to), (320, 200), (320, to), (340, 600)])
  expect segments_of(drawn([], pen)) == [vertical(line, 0, 600)]
}

test "a hook doesn't pull a dividing wall off its line" {
  plan = traced(room, [(325, 0), (300, 0), (300, 500)], each(steps))
  expect summary(plan) == "1 - 250000, 2 - 150000"
  expect plan.walls().size == 7
  expect segments_of(plan) == segments_of(room_with([vertical(300, 0, 500)]))
}

// Returns a place up to twice the snap to either side of `end`, for a leg that goes on to `next`.
fn hook_tip(end: Point, next: Point, edit rng: random.Rng) -> Point {
  aside = between(edit rng, -2 * snap, 2 * snap)
  if end.x == next.x { Point(end.x + aside, end.y) } else { Point(end.x, end.y + aside) }
}

test "hooks at the ends of a stroke neither move a wall nor leave a stub" (seed: u32) {
  var rng = random.new(seed)
  corners = points(
    each(
      [(0, 0), (31, 0)],
      [(0, 0), (0, 300), (200, 300)],
      [(0, 0), (200, 0), (200, 100), (0, 100), (0, 0)],
      [(90, 0), (200, 0), (200, 100), (0, 100), (0, 0), (90, 0)],
      [(10, 0), (200, 0), (200, 100), (0, 100), (0, 0), (50, 0)],
    )
  )

  first = hook_tip(corners[0], corners[1], edit rng)
  last = hook_tip(corners[corners.size - 1], corners[corners.size - 2], edit rng)
  pen = sampled([first] + corners + [last], steps[rng.below(4)])
  expect drawn([], pen) == plan_of(path(corners))
}

test "a hook that closes a loop is drawn" {
  hook = each(snap + 1, 2 * snap)
  (walls, pairs): (List<Segment>, List<(Coordinate, Coordinate)>) = each(
    (room, [(800, 0), (1100, 0), (1100, 500 + hook), (800, 500 + hook), (800, 500)]),
    (room, [(100, 0), (100, -hook), (300, -hook), (300, 0)]),
    ([], [(0, hook), (0, 0), (200, 0), (200, 2 * hook), (0, 2 * hook), (0, hook)]),
    ([], [(hook, hook), (hook, 0), (200, 0), (200, 200), (0, 200), (0, hook), (hook, hook)]),
  )

  corners = each(points(pairs), points(pairs).reversed())
  expect drawn(walls, sampled(corners, each(steps))) == plan_of(walls + path(corners))
}

test "a small hook that leans ahead doesn't move a wall that wavers less" {
  plan = traced([], [(-1, 6), (1, 1), (7, -1), (14, 0), (200, 1), (400, -1), (600, 0)], 10_000)
  expect segments_of(plan) == [horizontal(0, -1, 600)]
}

test "a divider still reaches its wall if the pen goes back by the snap, but no farther" {
  (y, end, rooms): (Coordinate, Coordinate, Str) =
    each((485, 500, "1 - 250000, 2 - 150000"), (484, 484, "1 - 400000"))
  plan = traced(room, [(300, 0), (300, 500), (300, y)], each(steps))
  expect summary(plan) == rooms
  expect segments_of(plan) == segments_of(room_with([vertical(300, 0, end)]))
}
