// Where the draw tool puts walls, for a pen that's sampled as a real pointer is.
import ../floorplan { Coordinate, Options, Plan, Point, Segment, Stroke }
import ../src/samples { box, points, sampled, vertical }
import ./plans { plan_of, segments_of, summary }

const snap = 15
const room = box(0, 0, 800, 500)

// The last of these is longer than any leg, so it leaves only the corners.
const steps = [1, 5, 10, 10_000]

fn drawn(walls: [Segment], take pen: List<Point>) -> Plan {
  var plan = plan_of(walls)
  _ = plan.apply(Stroke { tool: :draw, points: pen }, Options { snap })
  plan
}

fn traced(walls: [Segment], corners: [(Coordinate, Coordinate)], step: Int) -> Plan {
  drawn(walls, sampled(points(corners), step))
}

test "a traced wall snaps to the one that it carries on" {
  plan = traced(room, [(800, 0), (1100, 0), (1100, 497), (800, 497), (800, 0)], each(steps))
  expect summary(plan) == "1 - 400000, 2 - 150000"
  expect plan.walls().size == 7
  expect segments_of(plan) == segments_of(plan_of(room + box(800, 0, 1100, 500)))
}

test "a traced wall that's farther off than the snap stays where it is" {
  plan = traced(room, [(800, 0), (1100, 0), (1100, 480), (800, 480), (800, 0)], each(steps))
  expect summary(plan) == "1 - 400000, 2 - 144000"
  expect plan.walls().size == 8
  expect segments_of(plan) == segments_of(plan_of(room + box(800, 0, 1100, 480)))
}

test "a slanted drag divides a room in line with where it began" {
  plan = traced(room, [(300, 0), (320, 250), (340, 500)], each(steps))
  expect summary(plan) == "1 - 250000, 2 - 150000"
  expect segments_of(plan) == segments_of(plan_of(room + [vertical(300, 0, 500)]))
}
