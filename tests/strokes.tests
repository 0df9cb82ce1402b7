import ../floorplan { Merge, Options, Plan, Point, Split, Stroke, Tag, Tool }
import ../src/samples { box, horizontal, points, vertical }
import ./helpers/pens { stroke }
import ./helpers/plans { plan_of, segments_of, summary, two_rooms }

// The house of 100 by 60 calls for a finer pointer than usual.
const fine = Options { snap: 3, clearance: 10 }

// The Hall is divided at y = 20, so the Kitchen's wall is in two pieces.
fn three_rooms() -> Plan {
  var plan = two_rooms()
  _ = plan.draw([horizontal(20, 40, 100)])
  plan
}

test "a rough line divides a room" {
  var plan = two_rooms()
  expect stroke(edit plan, :draw, points([(42, 20), (70, 22), (102, 19)]), fine)
    == :drew([:split(Split { kept: 2, added: [3] })])

  expect plan == three_rooms()
}

test "a push moves only the wall between two junctions" {
  var plan = three_rooms()
  _ = stroke(edit plan, :push, points([(41, 10), (61, 45)]), fine)
  expect summary(plan) == "1 Kitchen 2800, 2 Hall 2400, 3 - 800"

  // Dragging it roughly back closes the step.
  _ = stroke(edit plan, :push, points([(60, 10), (42, 10)]), fine)
  expect plan == three_rooms()
}

test "a line moves as one, and keeps the clearance" {
  var plan = three_rooms()
  expect stroke(edit plan, :push_line, points([(41, 10), (500, 10)]), fine) is :pushed(push)
    and push.segment == vertical(90, 0, 60)
    and push.is_stopped

  expect summary(plan) == "1 Kitchen 5400, 2 Hall 400, 3 - 200"
}

test "an inner line doesn't take along the outer wall that carries it on" {
  var plan = plan_of(box(0, 0, 40, 100) + box(40, 0, 100, 60))
  _ = stroke(edit plan, :push_line, points([(40, 10), (60, 10)]), fine)
  expect summary(plan) == "1 - 5200, 2 - 2400"
}

test "rubbing along a wall from end to end leaves the walls that it joins" {
  var plan = two_rooms()
  expect stroke(edit plan, :erase, points([(41, -2), (38, 30), (43, 63)]), fine)
    == :erased([:merged(Merge { kept: 2, absorbed: [Tag { id: 1, name: "Kitchen" }] })])

  expect segments_of(plan) == segments_of(plan_of(box(0, 0, 100, 60)))
}

test "a stroke that finds nothing changes nothing" {
  var plan = two_rooms()
  tool: Tool = each(:draw, :push, :push_line, :erase, :slide, :place(:door, 9))
  expect stroke(edit plan, tool, [], fine) == :missed
  expect stroke(edit plan, tool, points([(20, 30), (22, 31)]), fine) == :missed
  expect plan == two_rooms()
}

test "any strokes, however wild, leave rooms that have area" (strokes: List<(Stroke, Options)>) {
  var plan = three_rooms()
  for (each_stroke, options) in strokes {
    before = plan
    if plan.apply(each_stroke, options) is :pushed(_) {
      expect plan.rooms().map(room => (room.id, room.name))
        == before.rooms().map(room => (room.id, room.name))
    }

    expect plan.rooms().all(room => room.area > 0 and room.outline.size >= 4)
  }
}

type Near = Int where -10 <= it <= 110

test "a drag that begins on an inner wall keeps the total area" (drags: List<(Bool, u8, Near)>) {
  var plan = three_rooms()
  _ = plan.draw(box(0, 60, 40, 90) + box(60, 30, 80, 50))
  area = plan.area()
  for (is_line, pick, target) in drags {
    inner = plan.walls().filter(wall => wall.low is not none and wall.high is not none)
    wall = inner[pick % inner.size].segment
    if wall.length() < 2 { continue }  // A pointer could only touch this one at a junction.
    along = wall.from + 1
    path = [wall.at, target].map(at => Point.on_line(wall.axis, at, along))
    tool: Tool = if is_line { :push_line } else { :push }
    expect stroke(edit plan, tool, path, Options { snap: 3 }) is :pushed(_)
    expect plan.area() == area
  }
}
