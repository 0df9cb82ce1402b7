// Changing the width of a door or a window, and what other edits then make of it.
import json
import ../floorplan { ListedOpening, NoSuchOpening, Plan, Point, Sketch, Slide, max_coordinate }
import ../src/samples { horizontal, points, vertical }
import ./helpers/pens { snap, stroke }
import ./helpers/plans { flat, front_window, inner_door, plan_of, stretches, summary }
import ./helpers/refusals { refusal }

test "a door grows about its middle, and nothing else changes" {
  var plan = flat()
  expect plan.resize_opening(1, 120) == vertical(300, 85, 205)
  expect plan.openings() == [
    ListedOpening { id: 1, kind: :door, segment: vertical(300, 85, 205), low: 1, high: 2 },
    ListedOpening { id: 2, kind: :window, segment: front_window, low: none, high: 2 },
  ]

  expect plan.walls().size == 7 and plan.walls() == flat().walls()
  expect plan.rooms() == flat().rooms()
  expect plan.add_opening(:door, horizontal(500, 0, 90)) == 3
}

test "an odd unit goes on the high side" {
  var plan = flat()
  expect plan.resize_opening(2, 75) == horizontal(0, 423, 498)
  expect plan.resize_opening(2, 1) == horizontal(0, 460, 461)
  expect plan.resize_opening(2, 120) == horizontal(0, 400, 520)
}

test "stepping through sizes doesn't make a door creep" {
  var plan = flat()
  expect plan.resize_opening(1, 91) == vertical(300, 100, 191)
  expect plan.resize_opening(1, 92) == vertical(300, 99, 191)
  expect plan.resize_opening(1, 90) == inner_door
  expect plan.resize_opening(1, 90) == inner_door
  expect plan == flat()
}

test "the middle is rounded down at negative coordinates too" {
  var plan = plan_of([horizontal(0, -100, 0)])
  _ = plan.add_opening(:door, horizontal(0, -50, -45))
  expect plan.resize_opening(1, 2) == horizontal(0, -49, -47)
  expect plan.resize_opening(1, 5) == horizontal(0, -50, -45)
}

test "a push stops at a window's new end" {
  var plan = flat()
  (width, stretch, distance) =
    each((200, horizontal(0, 360, 560), 60), (40, horizontal(0, 440, 480), 140))
  expect plan.resize_opening(2, width) == stretch
  push = plan.push(vertical(300, 0, 500), 250, clearance: 100)
  expect push.distance == distance and push.is_stopped
}

test "finding and sliding go by the new stretch" {
  var plan = flat()
  expect plan.resize_opening(1, 50) == vertical(300, 120, 170)
  expect plan.opening_near(Point(300, 100), snap) is none
  expect plan.slide_opening(1, -500)
    == Slide { id: 1, segment: vertical(300, 0, 50), distance: -120, is_stopped: true }
}

test "a wall can be drawn where a window used to reach" {
  var plan = flat()
  _ = plan.resize_opening(2, 40)
  line = points([(420, 0), (420, 500)])
  :drew([:split(split)]) = stroke(edit plan, :draw, line) else panic("only a split is recorded")
  expect split.kept == 2 and summary(plan) == "1 Kitchen 150000, 2 Lounge 190000, 3 - 60000"
  expect plan.openings()[1]
    == ListedOpening { id: 2, kind: :window, segment: horizontal(0, 440, 480), low: none, high: 2 }
}

test "erasing loses a window only for wall under its new stretch" {
  var plan = flat()
  (width, gap, count) = each((40, horizontal(0, 400, 440), 2), (200, horizontal(0, 350, 361), 1))
  _ = plan.resize_opening(2, width)
  _ = plan.erase([gap])
  expect plan.openings().size == count
}

test "a new width comes back from JSON, and an unknown id is refused" {
  var plan = flat()
  _ = plan.resize_opening(1, 120)
  var loaded = Plan.load(json.decode<Sketch>(json.encode(plan.sketch())))
  expect loaded == plan
  expect stretches(loaded) == [(1, vertical(300, 85, 205)), (2, front_window)]

  loaded.remove_opening(2)
  before = loaded
  expect loaded.resize_opening(2, 100) fails NoSuchOpening { id: 2 }
  expect loaded.resize_opening(9, 100) fails NoSuchOpening { id: 9 }
  expect loaded == before
}

test "an opening may grow to an end of its wall but not past it, even if another carries on" {
  var plan = flat()
  expect plan.resize_opening(1, 291) == vertical(300, 0, 291)
  expect refusal(plan, (edit tried) => tried.resize_opening(1, 292))
    == "at that width, the opening would pass an end of its wall from (300, 0) to (300, 500)"

  expect plan.resize_opening(2, 321) == horizontal(0, 300, 621)
  expect refusal(plan, (edit tried) => tried.resize_opening(2, 322))
    == "at that width, the opening would pass an end of its wall from (300, 0) to (800, 0)"
}

test "an opening may grow to touch another but not overlap it, even with room on its other side" {
  var plan = flat()
  _ = plan.add_opening(:door, horizontal(0, 530, 540))
  expect plan.resize_opening(2, 140) == horizontal(0, 390, 530)
  expect refusal(plan, (edit tried) => tried.resize_opening(2, 141))
    == "at that width, the opening would overlap opening 3"
}

test "a refusal names the wall first, and then the lowest id that's in the way" {
  var plan = flat()
  _ = plan.add_opening(:door, horizontal(0, 600, 610))
  _ = plan.add_opening(:door, horizontal(0, 390, 400))
  expect plan.resize_opening(2, 320) fails :overlap(3)
  expect plan.resize_opening(2, 322) fails :past_end(_)
}

test "an opening may span the grid, and any greater width is refused" {
  whole = horizontal(0, -max_coordinate, max_coordinate)
  var plan = plan_of([whole])
  _ = plan.add_opening(:window, horizontal(0, 0, 1))
  expect plan.resize_opening(1, whole.length()) == whole
  expect plan.resize_opening(1, each(whole.length() + 1, Int.max_value())) fails :past_end(_)
  expect stretches(plan) == [(1, whole)]
}

test "a width can be changed when there are no ids left" {
  var plan = Plan.load(Sketch { ..flat().sketch(), next_opening_id: Int.max_value() })
  expect plan.resize_opening(1, 120) == vertical(300, 85, 205)
}
