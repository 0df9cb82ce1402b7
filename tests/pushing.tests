// Walls that are pushed exactly, with no stroke.
import ../floorplan { NoSuchWall, Push, Resize, max_coordinate }
import ../src/samples { box, horizontal, points, vertical }
import ./helpers/plans { plan_of, summary, two_rooms }

const shared_wall = vertical(40, 0, 60)

test "pushing a shared wall changes both rooms" {
  var plan = two_rooms()
  expect plan.push(shared_wall, 30) == Push {
    segment: vertical(70, 0, 60),
    distance: 30,
    is_stopped: false,
    resized: [
      Resize { room: 1, old_area: 2400, new_area: 4200 },
      Resize { room: 2, old_area: 3600, new_area: 1800 },
    ],
  }

  expect summary(plan) == "1 Kitchen 4200, 2 Hall 1800"
}

test "a push of any distance stops before a room collapses" {
  var plan = two_rooms()
  push = plan.push(shared_wall, each(-36, -40, -41, Int.min_value()), clearance: 5)
  expect push.distance == -35 and push.is_stopped
  expect summary(plan) == "1 Kitchen 300, 2 Hall 5700"
}

test "a room that's already narrower than the clearance can only be widened" {
  var plan = two_rooms()
  expect plan.push(shared_wall, -1, clearance: 45).distance == 0
  expect plan == two_rooms()
  expect plan.push(shared_wall, 1, clearance: 45).distance == 1
}

test "an outer wall can be pushed as far as the edge of the grid" {
  var plan = two_rooms()
  expect plan.push(vertical(100, 0, 60), Int.max_value()).segment.at == max_coordinate
  expect plan.push(vertical(0, 0, 60), Int.min_value()).segment.at == -max_coordinate
  expect plan.area() == 2 * max_coordinate * 60
}

test "part of a wall can be pushed out into an alcove, and back" {
  var plan = two_rooms()
  push = plan.push(vertical(40, 20, 30), 10)
  expect plan.rooms()[0].outline
    == points([(0, 0), (40, 0), (40, 20), (50, 20), (50, 30), (40, 30), (40, 60), (0, 60)])

  _ = plan.push(push.segment, -10)
  expect plan == two_rooms()
}

test "an inner wall that's pushed past an outside corner keeps the total area" {
  var plan = plan_of(box(0, 0, 10, 4) + box(6, 4, 10, 9) + [vertical(3, 0, 4)])
  _ = plan.erase([horizontal(4, 6, 10)])
  expect plan.push(vertical(3, 0, 4), 5).distance == 5
  expect summary(plan) == "1 - 32, 2 - 28"
}

test "a stretch that isn't all wall is refused" {
  var plan = two_rooms()
  expect plan.push(each(vertical(40, 0, 61), vertical(41, 0, 60)), 5) fails NoSuchWall { .. }
  expect plan == two_rooms()
}
