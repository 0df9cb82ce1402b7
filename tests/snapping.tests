// Which of several walls near a stroke it snaps to.
import ../floorplan { Coordinate, path }
import ../src/samples { points, sampled, vertical }
import ./pens { drawn, steps }
import ./plans { plan_of, segments_of, summary }

test "a divider ends on the wall that's straight ahead, though a step beside it is nearer" {
  (step, tip, rooms): (Coordinate, Coordinate, Str) =
    each((490, 494, "1 - 245100, 2 - 150000"), (510, 506, "1 - 254900, 2 - 150000"))
  outline = path(points([(0, 0), (800, 0), (800, step), (310, step), (310, 500), (0, 500), (0, 0)]))

  // The pen may slip aside as it's pressed or let go.
  pen = sampled(points([(300, 100), (300, tip), (each(300, 301), tip)]), each(steps))
  plan = drawn(outline + [vertical(300, 0, 100)], each(pen, pen.reversed()))
  expect summary(plan) == rooms
  expect segments_of(plan) == segments_of(plan_of(outline + [vertical(300, 0, 500)]))
}
