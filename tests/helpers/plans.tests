// Short ways for tests to build and read plans.
import ../../floorplan { OpeningId, Plan, Segment }
import ../../src/samples { box, horizontal, vertical }

pub fn plan_of(segments: [Segment]) -> Plan {
  var plan = Plan()
  _ = plan.draw(segments)
  plan
}

pub const room = box(0, 0, 800, 500)

pub fn room_with(walls: [Segment]) -> Plan { plan_of(room + walls) }

// The Kitchen (1) and the Hall (2) share a wall at x = 40, in a house of 100 by 60.
pub fn two_rooms() -> Plan {
  var plan = plan_of(box(0, 0, 100, 60) + [vertical(40, 0, 60)])
  plan.rename(1, "Kitchen")
  plan.rename(2, "Hall")
  plan
}

// The Hall is divided at y = 20, so the Kitchen's wall is in two pieces.
pub fn three_rooms() -> Plan {
  var plan = two_rooms()
  _ = plan.draw([horizontal(20, 40, 100)])
  plan
}

pub const inner_door = vertical(300, 100, 190)
pub const front_window = horizontal(0, 400, 520)

// The Kitchen (1) and the Lounge (2) share a wall at x = 300, in a flat of 800 by 500. Door 1 is
// between them, and window 2 is the Lounge's.
pub fn flat() -> Plan {
  var plan = room_with([vertical(300, 0, 500)])
  plan.rename(1, "Kitchen")
  plan.rename(2, "Lounge")
  _ = plan.add_opening(:door, inner_door)
  _ = plan.add_opening(:window, front_window)
  plan
}

// Lists each room's id, name and area, as in "1 Kitchen 2400, 3 - 50".
pub fn summary(plan: Plan) -> Text {
  plan.rooms().map(each => "{each.id} {each.name else "-"} {each.area}").join(", ")
}

pub fn segments_of(plan: Plan) -> List<Segment> { plan.walls().map(wall => wall.segment) }

pub fn stretches(plan: Plan) -> List<(OpeningId, Segment)> {
  plan.openings().map(opening => (opening.id, opening.segment))
}
