// Doors and windows that are added, listed, found, slid and removed exactly.
import ../floorplan { ListedOpening, NoSuchOpening, Point, Slide }
import ../src/samples { horizontal, vertical }
import ./helpers/plans { flat, front_window, inner_door, stretches, summary }
import ./helpers/refusals { refusal }

test "openings leave the walls and rooms as they are, and know the rooms on their sides" {
  plan = flat()
  expect plan.walls().size == 7 and summary(plan) == "1 Kitchen 150000, 2 Lounge 250000"
  expect plan.openings() == [
    ListedOpening { id: 1, kind: :door, segment: inner_door, low: 1, high: 2 },
    ListedOpening { id: 2, kind: :window, segment: front_window, low: none, high: 2 },
  ]
}

test "a stretch that breaks a rule is refused, with the reason" {
  expect refusal(flat(), (edit plan) => plan.add_opening(:door, horizontal(500, 250, 350)))
    == "the opening from (250, 500) to (350, 500) has a junction inside it"

  expect refusal(flat(), (edit plan) => plan.add_opening(:door, vertical(300, 180, 260)))
    == "the opening from (300, 180) to (300, 260) overlaps another"

  expect refusal(flat(), (edit plan) => plan.add_opening(:door, horizontal(250, 0, 90)))
    == "the opening from (0, 250) to (90, 250) isn't on wall all the way along"
}

test "a stretch that breaks several rules is refused for the first" {
  var plan = flat()
  expect plan.add_opening(:door, horizontal(0, 250, 801)) fails :no_wall(_)
  expect plan.add_opening(:door, horizontal(0, 250, 800)) fails :junction(_)
}

test "an opening may touch another, and reach the ends of its wall" {
  var plan = flat()
  expect plan.add_opening(:window, vertical(300, 190, 500)) == 3
  expect plan.add_opening(:door, vertical(300, 0, 1)) == 4
  expect plan.add_opening(:door, horizontal(0, 0, 300)) == 5
}

test "the nearest opening is found within the snap, and the lowest id wins a tie" {
  var plan = flat()
  expect plan.opening_near(Point(305, 200), 15) == 1
  expect plan.opening_near(Point(305, 201), 15) is none

  _ = plan.add_opening(:window, vertical(300, 190, 500))
  expect plan.opening_near(Point(305, 190), 15) == 1
  expect plan.opening_near(Point(305, 191), 15) == 3
  expect plan.opening_near(Point(316, 150), 15) is none
}

test "a slide stops against another opening" {
  var plan = flat()
  _ = plan.add_opening(:door, horizontal(0, 600, 690))
  expect plan.slide_opening(2, 200)
    == Slide { id: 2, segment: horizontal(0, 480, 600), distance: 80, is_stopped: true }

  expect plan.slide_opening(3, -1).distance == 0
}

test "a slide of any distance stops at the end of its wall, even if another carries on" {
  var plan = flat()
  distance = each(-100, -101, Int.min_value())
  expect plan.slide_opening(2, distance) == Slide {
    id: 2,
    segment: horizontal(0, 300, 420),
    distance: -100,
    is_stopped: distance < -100,
  }

  expect plan.slide_opening(2, Int.max_value()).distance == 380
  expect stretches(plan) == [(1, inner_door), (2, horizontal(0, 680, 800))]
}

test "a removed opening is gone, and its id isn't used again" {
  var plan = flat()
  plan.remove_opening(2)
  expect stretches(plan) == [(1, inner_door)]
  expect plan.remove_opening(2) fails NoSuchOpening { id: 2 }
  expect plan.slide_opening(2, 10) fails NoSuchOpening { id: 2 }
  expect plan.add_opening(:window, front_window) == 3
}
