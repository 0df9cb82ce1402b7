// Walls that are erased exactly, with no stroke.
import ../floorplan { Merge, Split, Tag }
import ../src/samples { box, horizontal, vertical }
import ./helpers/plans { plan_of, segments_of, summary, two_rooms }

const kitchen = Tag { id: 1, name: "Kitchen" }
const hall = Tag { id: 2, name: "Hall" }

test "erasing a shared wall joins its rooms under the larger one's name" {
  var plan = two_rooms()
  expect plan.erase([vertical(40, 0, 60)]) == [:merged(Merge { kept: 2, absorbed: [kitchen] })]
  expect summary(plan) == "2 Hall 6000"
  expect segments_of(plan) == segments_of(plan_of(box(0, 0, 100, 60)))
}

test "a gap in a wall is enough to join two rooms" {
  var plan = two_rooms()
  _ = plan.erase([vertical(40, 20, 21)])
  expect summary(plan) == "2 Hall 6000"
  expect segments_of(plan).has(vertical(40, 21, 60))
}

test "a larger room with no name takes the name of the one that it absorbs" {
  var plan = two_rooms()
  plan.rename(2, none)
  _ = plan.erase([vertical(40, 0, 60)])
  expect summary(plan) == "2 Kitchen 6000"
}

test "a gap in an outer wall opens the rooms that it reaches" {
  var plan = two_rooms()
  expect plan.erase([vertical(0, 5, 6), vertical(40, 5, 6)]) == [:opened(kitchen), :opened(hall)]
  expect plan.area() == 0
}

test "the id of a room that's gone isn't used again" {
  var plan = two_rooms()
  _ = plan.erase([vertical(40, 0, 60)])
  expect plan.draw([vertical(40, 0, 60)]) == [:split(Split { kept: 2, added: [3] })]
}

test "erasing where there's no wall changes nothing" {
  var plan = two_rooms()
  expect plan.erase([horizontal(30, -10, 110)]).is_empty()
  expect plan == two_rooms()
}
