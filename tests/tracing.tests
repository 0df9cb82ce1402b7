// Where the draw tool puts walls, for a pen that's sampled as a real pointer is.
import random
import ../floorplan { Coordinate, Options, Plan, Point, Segment, Stroke }
import ../src/samples { box, points, sampled, vertical }
import ./plans { plan_of, segments_of, summary }

const snap = 15
const room = box(0, 0, 800, 500)

// The last of these is longer than any leg, so it leaves only the corners.
const steps = [1, 5, 10, 10_000]

fn drawn(walls: [Segment], take pen: List<Point>) -> Plan {
  var plan = plan_of(walls)
  _ = plan.apply(Stroke { tool: :draw, points: pen }, Options { snap })
  plan
}

fn traced(walls: [Segment], corners: [(Coordinate, Coordinate)], step: Int) -> Plan {
  drawn(walls, sampled(points(corners), step))
}

test "a loop that begins or ends just round a corner is the rectangle that was traced" {
  corners: List<(Coordinate, Coordinate)> = each(
    [(0, 0), (800, 0), (800, 500), (0, 500), (0, 0), (25, 0)],
    [(0, 25), (0, 0), (800, 0), (800, 500), (0, 500), (0, 25)],
    [(25, 0), (800, 0), (800, 500), (0, 500), (0, 0), (25, 0)],
  )

  plan = traced([], corners, each(steps))
  expect summary(plan) == "1 - 400000"
  expect segments_of(plan) == segments_of(plan_of(room))
}

test "a hook doesn't pull a dividing wall off its line" {
  plan = traced(room, [(325, 0), (300, 0), (300, 500)], each(steps))
  expect summary(plan) == "1 - 250000, 2 - 150000"
  expect plan.walls().size == 7
  expect segments_of(plan) == segments_of(plan_of(room + [vertical(300, 0, 500)]))
}

test "a traced wall snaps to the one that it carries on" {
  plan = traced(room, [(800, 0), (1100, 0), (1100, 497), (800, 497), (800, 0)], each(steps))
  expect summary(plan) == "1 - 400000, 2 - 150000"
  expect plan.walls().size == 7
  expect segments_of(plan) == segments_of(plan_of(room + box(800, 0, 1100, 500)))
}

test "a traced wall that's farther off than the snap stays where it is" {
  plan = traced(room, [(800, 0), (1100, 0), (1100, 480), (800, 480), (800, 0)], each(steps))
  expect summary(plan) == "1 - 400000, 2 - 144000"
  expect plan.walls().size == 8
  expect segments_of(plan) == segments_of(plan_of(room + box(800, 0, 1100, 480)))
}

test "a slanted drag divides a room in line with where it began" {
  plan = traced(room, [(300, 0), (320, 250), (340, 500)], each(steps))
  expect summary(plan) == "1 - 250000, 2 - 150000"
  expect segments_of(plan) == segments_of(plan_of(room + [vertical(300, 0, 500)]))
}

fn between(edit rng: random.Rng, low: Int, high: Int) -> Int { low + rng.below(high - low + 1) }

// Moves each point by up to `most` along each axis.
fn shaken(pen: [Point], most: Int, edit rng: random.Rng) -> List<Point> {
  var shaky = List<Point>()
  for Point { x, y } in pen {
    shaky.push(Point(x + between(edit rng, -most, most), y + between(edit rng, -most, most)))
  }

  shaky
}

test "points between the corners make no difference" (seed: u32) {
  var rng = random.new(seed)
  walls = box(0, 0, 120, 90) + box(120, 0, 200, 60)
  var corner = Point(between(edit rng, -40, 240), between(edit rng, -40, 130))
  var corners: List<Point> = [corner], pen: List<Point> = [corner]
  for _ in 0..between(edit rng, 1, 8) {
    // A leg may turn, carry on or go back, and the pen may rest anywhere along it.
    (right, up) = [(1, 0), (0, 1), (-1, 0), (0, -1)][rng.below(4)]
    length = between(edit rng, 2 * snap + 1, 150)
    stops = List.filled_by(rng.below(40), _ => between(edit rng, 0, length)).sorted()
    pen.extend(stops.map(gone => Point(corner.x + right * gone, corner.y + up * gone)))
    corner = Point(corner.x + right * length, corner.y + up * length)
    corners.push(corner)
    pen.push(corner)
  }

  expect drawn(walls, pen) == drawn(walls, corners)
}

test "a leg that ends within the snap of a wall snaps to it, steady or shaky" (seed: u32) {
  var rng = random.new(seed)
  shake = each(0, 2)
  (right, top) = (between(edit rng, 900, 1200), 500 + between(edit rng, shake - snap, snap - shake))
  var corners = points([(800, 0), (right, 0), (right, top), (800, top), (800, 0)])
  if rng.below(2) == 0 { corners.reverse() }

  plan = drawn(room, shaken(sampled(corners, between(edit rng, 1, 20)), shake, edit rng))
  far = plan.rooms()[1].outline[1].x
  expect (far - right).abs() <= shake
  expect segments_of(plan) == segments_of(plan_of(room + box(800, 0, far, 500)))
}
