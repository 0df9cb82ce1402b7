// What a plan says of its rooms, and how they are named.
import ../floorplan { NoSuchRoom, Wall }
import ../src/samples { horizontal, vertical }
import ./helpers/plans { summary, two_rooms }

test "a wall knows the rooms on its sides" {
  walls = two_rooms().walls()
  expect walls.size == 7
  expect walls.has(Wall { segment: vertical(40, 0, 60), low: 1, high: 2 })
  expect walls.has(Wall { segment: horizontal(0, 40, 100), low: none, high: 2 })
}

test "only a room that exists can be named" {
  var plan = two_rooms()
  expect plan.rename(3, "Attic") fails NoSuchRoom { id: 3 }
  plan.rename(1, none)
  expect summary(plan) == "1 - 2400, 2 Hall 3600"
}
