import json
import ../floorplan {
  Label, OpeningId, Options, OutOfIds, OutOfOpeningIds, Plan, Point, Segment, Sketch,
  SketchedOpening,
}
import ../src/samples { box, horizontal, vertical }
import ./helpers/pens { stroke }
import ./helpers/plans { flat, front_window, segments_of, stretches, summary, two_rooms }
import ./helpers/refusals { message_of }

const house = box(0, 0, 100, 60) + [vertical(40, 0, 60)]

test "labels name the rooms that they're in, and the rest get ids past theirs" {
  labels = [Label { at: Point(70, 30), name: "Hall", id: 7 }]
  expect summary(Plan.load(Sketch { walls: house, labels })) == "7 Hall 3600, 8 - 2400"
}

test "a plan comes back from JSON, and still doesn't reuse an id" {
  var plan = two_rooms()
  _ = plan.erase([vertical(100, 0, 60)])
  var loaded = Plan.load(json.decode<Sketch>(json.encode(plan.sketch())))
  expect loaded == plan
  expect loaded.draw([vertical(100, 0, 60)]) == [:enclosed(3)]
}

test "JSON with a backward wall or a coordinate off the grid is refused" {
  wall = each(`"at":0,"from":5,"to":5`, `"at":1000000001,"from":0,"to":5`)
  expect json.decode<Sketch>(`{"walls":[{"axis":"vertical",` + wall + "}]}") fails json.Error { .. }
}

fn load_labels(labels: [Label]) -> Plan { Plan.load(Sketch { walls: house, labels }) }

test "a label that can't be kept is refused" {
  (kitchen, hall) = (Point(5, 5), Point(50, 5))
  expect message_of(() => load_labels([Label { at: Point(100, 5) }]))
    == "the label at (100, 5) isn't in a room"
  expect message_of(() => load_labels([Label { at: kitchen }, Label { at: Point(6, 6) }]))
    == "the label at (6, 6) is in a room that already has one"

  expect message_of(() => load_labels([Label { at: kitchen, id: 4 }, Label { at: hall, id: 4 }]))
    == "two labels have the id 4"

  expect message_of(() => load_labels([Label { at: hall, id: Int.max_value() }]))
    == "the plan has no room ids left"
}

test "a drawing that runs out of ids changes nothing" {
  var plan = Plan.load(Sketch { walls: house, next_id: Int.max_value() - 3 })
  before = plan
  expect plan.draw([horizontal(30, 0, 100)]) fails OutOfIds {}
  expect plan == before
}

test "openings come back from JSON, and their ids still aren't reused" {
  var plan = flat()
  plan.remove_opening(2)
  var loaded = Plan.load(json.decode<Sketch>(json.encode(plan.sketch())))
  expect loaded == plan
  expect loaded.add_opening(:window, front_window) == 3
}

test "JSON from before there were openings loads with none" {
  older = `{"walls":[{"axis":"vertical","at":0,"from":0,"to":5}],"labels":[],"next_id":4}`
  var plan = Plan.load(json.decode<Sketch>(older))
  expect plan.openings().is_empty()
  expect plan.add_opening(:door, vertical(0, 0, 5)) == 1
}

fn door(segment: Segment, id: OpeningId? = none) -> SketchedOpening {
  SketchedOpening { kind: :door, segment, id }
}

test "openings that have no id get ones past the others, and past the sketch's next" {
  (a, b, c) = (vertical(0, 20, 30), vertical(0, 10, 20), vertical(0, 0, 10))
  (next_opening_id, first) = each((1, 8), (20, 20))
  plan =
    Plan.load(Sketch { walls: house, openings: [door(a), door(b, 7), door(c)], next_opening_id })
  expect stretches(plan) == [(7, b), (first, a), (first + 1, c)]
  expect plan.sketch().next_opening_id == first + 2
}

test "an opening may span two of a sketch's segments that make one wall" {
  walls: List<Segment> = [vertical(0, 0, 5), vertical(0, 5, 9)]
  expect Plan.load(Sketch { walls, openings: [door(vertical(0, 3, 7))] }).openings().size == 1
}

fn load_openings(openings: [SketchedOpening]) -> Plan {
  Plan.load(Sketch { walls: segments_of(flat()), openings })
}

test "an opening that can't be kept is refused" {
  expect message_of(() => load_openings([door(horizontal(0, 250, 350))]))
    == "the opening from (250, 0) to (350, 0) has a junction inside it"

  expect message_of(() => load_openings([door(horizontal(1, 0, 9))]))
    == "the opening from (0, 1) to (9, 1) isn't on wall all the way along"

  (a, b) = (horizontal(0, 0, 90), vertical(0, 5, 50))
  expect message_of(() => load_openings([door(horizontal(0, 10, 20)), door(b), door(a)]))
    == "the opening from (10, 0) to (20, 0) overlaps another"

  expect message_of(() => load_openings([door(a), door(a)]))
    == "the opening from (0, 0) to (90, 0) overlaps another"
  expect message_of(() => load_openings([door(a, 4), door(front_window), door(b, 4)]))
    == "two openings have the id 4"

  expect message_of(() => load_openings([door(a, Int.max_value())]))
    == "the plan has no opening ids left"
}

test "an opening that there's no id for changes nothing" {
  var plan = Plan.load(Sketch { walls: house, next_opening_id: Int.max_value() })
  before = plan
  expect plan.add_opening(:door, vertical(0, 0, 9)) fails OutOfOpeningIds {}
  expect stroke(edit plan, :place(:door, 9), [Point(0, 9)], Options {}) fails OutOfOpeningIds {}
  expect plan == before
}
