// A wall goes on the line that the pen ran along, though the pen twitched on the way.
import ../floorplan { Coordinate }
import ../src/samples { vertical }
import ./pens { room, steps, traced }
import ./plans { plan_of, segments_of, summary }

test "a twitch doesn't move the last side of a loop" {
  corners: List<(Coordinate, Coordinate)> = [
    (0, 0),
    (800, 0),
    (800, 500),
    (0, 500),
    (0, 250),
    (0, 251),
    (0, 20),
    (20, 0),
  ]
  plan = traced([], corners, each(steps))
  expect summary(plan) == "1 - 400000"
  expect plan == plan_of(room)
}

test "a twitch doesn't move a divider" {
  corners: List<(Coordinate, Coordinate)> = each(
    [(320, 0), (300, 20), (300, 250), (300, 249), (300, 500)],
    [(320, 0), (300, 20), (300, 249), (301, 250), (300, 251), (300, 500)],
    [(400, 0), (300, 120), (300, 300), (300, 299), (300, 500)],
  )

  plan = traced(room, corners, each(steps))
  expect summary(plan) == "1 - 250000, 2 - 150000"
  expect segments_of(plan) == segments_of(plan_of(room + [vertical(300, 0, 500)]))
}
