import json
import ../floorplan { Label, OutOfIds, Plan, Point, Sketch }
import ../src/samples { box, horizontal, vertical }
import ./plans { summary, two_rooms }

const house = box(0, 0, 100, 60) + [vertical(40, 0, 60)]

test "labels name the rooms that they're in, and the rest get ids past theirs" {
  labels = [Label { at: Point(70, 30), name: "Hall", id: 7 }]
  expect summary(Plan.load(Sketch { walls: house, labels })) == "7 Hall 3600, 8 - 2400"
}

test "a plan comes back from JSON, and still doesn't reuse an id" {
  var plan = two_rooms()
  _ = plan.erase([vertical(100, 0, 60)])
  var loaded = Plan.load(json.decode<Sketch>(json.encode(plan.sketch())))
  expect loaded == plan
  expect loaded.draw([vertical(100, 0, 60)]) == [:enclosed(3)]
}

test "JSON with a backward wall or a coordinate off the grid is refused" {
  wall = each(`"at":0,"from":5,"to":5`, `"at":1000000001,"from":0,"to":5`)
  expect json.decode<Sketch>(`{"walls":[{"axis":"vertical",` + wall + "}]}") fails json.Error { .. }
}

fn refusal(labels: [Label]) -> Text {
  _ = Plan.load(Sketch { walls: house, labels }) catch e { return "{e}" }
  "none"
}

test "a label that can't be kept is refused" {
  (kitchen, hall) = (Point(5, 5), Point(50, 5))
  expect refusal([Label { at: Point(100, 5) }]) == "the label at (100, 5) isn't in a room"
  expect refusal([Label { at: kitchen }, Label { at: Point(6, 6) }])
    == "the label at (6, 6) is in a room that already has one"

  expect refusal([Label { at: kitchen, id: 4 }, Label { at: hall, id: 4 }])
    == "two labels have the id 4"

  expect refusal([Label { at: hall, id: Int.max_value() }]) == "the plan has no room ids left"
}

test "a drawing that runs out of ids changes nothing" {
  var plan = Plan.load(Sketch { walls: house, next_id: Int.max_value() - 3 })
  before = plan
  expect plan.draw([horizontal(30, 0, 100)]) fails OutOfIds {}
  expect plan == before
}
