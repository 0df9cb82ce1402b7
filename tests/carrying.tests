// What a push does to doors and windows, and what they do to a push.
import ../floorplan { NoSuchWall, PartOfOpening, Tool }
import ../src/samples { horizontal, points, vertical }
import ./helpers/pens { stroke }
import ./helpers/plans { flat, front_window, inner_door, stretches, summary }

test "a door goes with its wall, which stops at a window in the wall ahead" {
  var plan = flat()
  drag = points([(300, 150), (550, 150)])
  :pushed(push) = stroke(edit plan, each(Tool.push, Tool.push_line), drag) else panic("it missed")
  expect push.distance == 100 and push.is_stopped
  expect stretches(plan) == [(1, vertical(400, 100, 190)), (2, front_window)]
  expect summary(plan) == "1 Kitchen 200000, 2 Lounge 200000"

  back = plan.push(push.segment, -150, clearance: 100)
  expect back.distance == -150 and not back.is_stopped
  expect stretches(plan) == [(1, vertical(250, 100, 190)), (2, front_window)]
}

test "a push stops at a door that's ahead of its end" {
  var plan = flat()
  push = plan.push(horizontal(0, 300, 800), 200, clearance: 100)
  expect push.distance == 100 and push.is_stopped
  expect stretches(plan) == [(1, inner_door), (2, horizontal(100, 400, 520))]
  expect summary(plan) == "1 Kitchen 150000, 2 Lounge 200000"
}

test "a push stops at a door that's ahead of its middle" {
  var plan = flat()
  push = plan.push(horizontal(0, 0, 800), 200, clearance: 100)
  expect push.distance == 100 and push.is_stopped
  expect stretches(plan) == [(1, inner_door), (2, horizontal(100, 400, 520))]
}

test "a push that only asks to come up to an opening isn't stopped, but can go no farther" {
  var plan = flat()
  push = plan.push(horizontal(500, 0, 300), -310)
  expect push.distance == -310 and not push.is_stopped
  expect plan.push(push.segment, -1).distance == 0
  expect plan.push(push.segment, 310).distance == 310 and plan == flat()
}

test "a push that's coming up to an opening still keeps its clearance from walls" {
  var plan = flat()
  expect plan.push(vertical(300, 0, 500), 200, clearance: 450).distance == 50
}

test "a step with a door in it doesn't close" {
  var plan = flat()
  alcove = plan.push(vertical(300, 300, 500), 200).segment
  _ = plan.add_opening(:door, horizontal(300, 310, 400))
  expect plan.push(alcove, -200).distance == -100
}

test "a stretch that holds only part of an opening is refused" {
  var plan = flat()
  stretch = each(horizontal(0, 450, 800), horizontal(0, 0, 401), horizontal(0, 410, 420))
  expect plan.push(stretch, each(-50, 0), clearance: 100) fails PartOfOpening { id: 2 }
  expect plan.push(horizontal(0, 450, 801), -50) fails NoSuchWall { .. }
  expect plan == flat()
}

test "a stretch may end just where an opening does" {
  var bay = flat(), beside = flat()
  _ = bay.push(front_window, -50)
  expect stretches(bay) == [(1, inner_door), (2, horizontal(-50, 400, 520))]
  _ = beside.push(horizontal(0, 520, 800), -50)
  expect beside.openings() == flat().openings()
}
