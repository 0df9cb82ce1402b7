// Walls that are drawn exactly, with no stroke.
import ../floorplan { Plan, Point, Room, Split }
import ../src/samples { box, horizontal, points, vertical }
import ./helpers/plans { summary, two_rooms }

test "closing a loop encloses a room" {
  var plan = Plan()
  expect plan.draw(box(0, 0, 4, 3)[..3]).is_empty()
  expect plan.draw([vertical(0, 0, 3)]) == [:enclosed(1)]
  outline = points([(0, 0), (4, 0), (4, 3), (0, 3)])
  expect plan.rooms() == [Room { id: 1, name: none, area: 12, outline, holes: [] }]
}

test "the larger part of a divided room keeps its id and name, on either side" {
  var plan = two_rooms()
  expect plan.draw([vertical(each(50, 90), 0, 60)]) == [:split(Split { kept: 2, added: [3] })]
  expect summary(plan) == "1 Kitchen 2400, 2 Hall 3000, 3 - 600"
}

test "of equal parts, the one at the lowest x and then y keeps the name" {
  var plan = two_rooms()
  changes = plan.draw([vertical(20, 0, 60), horizontal(30, 0, 40)])
  expect changes == [:split(Split { kept: 1, added: [3, 4, 5] })]
  expect plan.room_at(Point(5, 5)) == 1
}

test "an island that's larger than what's left around it takes the name" {
  var plan = two_rooms()
  _ = plan.draw(box(1, 1, 39, 59))
  expect summary(plan) == "1 Kitchen 2204, 2 Hall 3600, 3 - 196"
}

test "one edit can divide several rooms and enclose another" {
  var plan = two_rooms()
  expect plan.draw([horizontal(20, 0, 100)] + box(100, 0, 120, 20))
    == [:split(Split { kept: 1, added: [3] }), :split(Split { kept: 2, added: [4] }), :enclosed(5)]
}

test "drawing over a wall changes nothing" {
  var plan = two_rooms()
  expect plan.draw([horizontal(0, 10, 70)]).is_empty()
  expect plan == two_rooms()
}
