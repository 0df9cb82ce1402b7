// Short ways for tests to make up strokes, and to apply them.
import random
import ../../floorplan {
  Coordinate, Options, Outcome, Plan, Point, Segment, Stroke, Tool, rectangle,
}
import ../../src/samples { points, sampled }
import ./plans { plan_of, segments_of }

pub const snap = 15

const usual = Options { snap, clearance: 100 }

// These suit the house of 100 by 60 that `two_rooms` makes.
pub const fine = Options { snap: 3, clearance: 10 }

// The last of these is longer than any leg, so it leaves only the corners.
pub const steps = [1, 5, 10, 10_000]

pub fn stroke(edit plan: Plan, tool: Tool, pen: [Point], options: Options = usual) -> Outcome {
  plan.apply(Stroke { tool, points: copy pen }, options)
}

// Returns the plan that these walls make once the pen has drawn on them.
pub fn drawn(walls: [Segment], pen: [Point], options: Options = usual) -> Plan {
  var plan = plan_of(walls)
  _ = stroke(edit plan, :draw, pen, options)
  plan
}

pub fn traced(walls: [Segment], corners: [(Coordinate, Coordinate)], step: Int) -> Plan {
  drawn(walls, sampled(points(corners), step))
}

pub fn between(edit rng: random.Rng, low: Int, high: Int) -> Int { low + rng.below(high - low + 1) }

// Moves each point by up to `most` along each axis.
pub fn shaken(pen: [Point], most: Int, edit rng: random.Rng) -> List<Point> {
  var shaky = List<Point>()
  for Point { x, y } in pen {
    shaky.push(Point(x + between(edit rng, -most, most), y + between(edit rng, -most, most)))
  }

  shaky
}

// Returns a few rooms and loose walls, most of them within twice the snap of the corners' lines.
pub fn clutter(corners: [Point], edit rng: random.Rng) -> List<Segment> {
  var walls = List<Segment>()
  for _ in 0..between(edit rng, 1, 4) {
    sides = rectangle(point_near(corners, edit rng), point_near(corners, edit rng))
    walls.extend(if rng.below(2) == 0 { sides } else { sides.filter(_ => rng.below(2) == 0) })
  }

  walls
}

fn point_near(corners: [Point], edit rng: random.Rng) -> Point {
  Point { x, y } = corners[rng.below(corners.size)]
  reach = [2 * snap, 2 * snap, 300]
  (right, up) = (reach[rng.below(3)], reach[rng.below(3)])
  Point(x + between(edit rng, -right, right), y + between(edit rng, -up, up))
}

// Returns the ends of walls that meet no other wall.
pub fn loose_ends(plan: Plan) -> Set<Point> {
  ends = segments_of(plan).flat_map(wall => [wall.start(), wall.end()])
  Set.of(ends.filter(end => ends.count(other => other == end) == 1))
}
