// Strokes that push a wall, or a line of walls.
import ../../floorplan { Options, Point, Push, Tool }
import ../../src/samples { box, horizontal, points, sampled, vertical }
import ../helpers/pens { fine, steps, stroke }
import ../helpers/plans { plan_of, room_with, summary, three_rooms }

test "a push moves only the wall between two junctions" {
  var plan = three_rooms()
  _ = stroke(edit plan, :push, points([(41, 10), (61, 45)]), fine)
  expect summary(plan) == "1 Kitchen 2800, 2 Hall 2400, 3 - 800"

  // Dragging it roughly back closes the step.
  _ = stroke(edit plan, :push, points([(60, 10), (42, 10)]), fine)
  expect plan == three_rooms()
}

test "a line moves as one, and keeps the clearance" {
  var plan = three_rooms()
  expect stroke(edit plan, :push_line, points([(41, 10), (500, 10)]), fine) is :pushed(push)
    and push.segment == vertical(90, 0, 60)
    and push.is_stopped

  expect summary(plan) == "1 Kitchen 5400, 2 Hall 400, 3 - 200"
}

test "an inner line doesn't take along the outer wall that carries it on" {
  var plan = plan_of(box(0, 0, 40, 100) + box(40, 0, 100, 60))
  _ = stroke(edit plan, :push_line, points([(40, 10), (60, 10)]), fine)
  expect summary(plan) == "1 - 5200, 2 - 2400"
}

type Near = Int where -10 <= it <= 110

test "a drag that begins on an inner wall keeps the total area" (drags: List<(Bool, u8, Near)>) {
  var plan = three_rooms()
  _ = plan.draw(box(0, 60, 40, 90) + box(60, 30, 80, 50))
  area = plan.area()
  for (is_line, pick, target) in drags {
    inner = plan.walls().filter(wall => wall.low is not none and wall.high is not none)
    wall = inner[pick % inner.size].segment
    if wall.length() < 2 { continue }  // A pointer could only touch this one at a junction.
    along = wall.from + 1
    path = [wall.at, target].map(at => Point.on_line(wall.axis, at, along))
    tool: Tool = if is_line { :push_line } else { :push }
    expect stroke(edit plan, tool, path, Options { snap: 3 }) is :pushed(_)
    expect plan.area() == area
  }
}

test "a loose wall that leads ahead from the end of a pushed one can shrink to nothing" {
  var plan = room_with([horizontal(250, 300, 400), vertical(300, 250, 350)])
  moved = horizontal(400, 300, 400)
  expect stroke(edit plan, :push, sampled(points([(350, 250), (350, 400)]), each(steps)))
    == :pushed(Push { segment: moved, distance: 150, is_stopped: false, resized: [] })

  expect plan == room_with([moved])
}
