// Straight strokes from the end of one wall to the end of a parallel one.
import ../floorplan { Options, Plan, Stroke, path }
import ../src/samples { box, horizontal, points, sampled }
import ./pens { drawn, snap, steps }
import ./plans { plan_of, segments_of, summary }

test "a lid closes a room, though one arm is a little longer" {
  var plan = plan_of(path(points([(0, 500), (0, 0), (800, 0), (800, 505)])))
  lid = points(each([(800, 505), (0, 500)], [(800, 501), (0, 501)], [(0, 500), (800, 505)]))
  stroke = Stroke { tool: :draw, points: sampled(lid, each(steps)) }
  expect plan.apply(stroke, Options { snap }) == :drew([:enclosed(1)])
  expect summary(plan) == "1 - 404000"
  expect plan == plan_of(box(0, 0, 800, 505))
}

test "four strokes close a room, though the third runs on by 1" {
  corners = points([(0, 0), (800, 0), (800, 500), (-1, 500), (0, 0)])
  step = each(steps)
  var plan = Plan()
  for side in 0..4 {
    plan = drawn(segments_of(plan), sampled(corners[side..side + 2], step))
  }

  expect summary(plan) == "1 - 400500"
  expect plan == plan_of(box(-1, 0, 800, 500))
}

test "a stroke between two rooms' corners goes through the one that lets it meet both" {
  walls = box(0, 0, 300, 500) + box(600, 0, 900, 495) + [horizontal(0, 300, 600)]
  corners = points([(300, 500), (600, 495)])
  plan = drawn(walls, sampled(each(corners, corners.reversed()), each(steps)))
  expect summary(plan) == "1 - 150000, 2 - 148500, 3 - 148500"
  expect segments_of(plan) == segments_of(plan_of(walls + [horizontal(495, 300, 600)]))
}
