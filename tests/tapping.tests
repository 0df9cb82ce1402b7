// Taps of the eraser, in and around a room of 800 by 500.
import ../floorplan { Merge, Options, Plan, Tag }
import ../src/samples { box, horizontal, points, vertical }
import ./helpers/pens { stroke }
import ./helpers/plans { plan_of, room_with, segments_of, summary }

fn room_with_sliver() -> Plan { room_with([vertical(300, 0, 500), vertical(310, 0, 500)]) }

test "a tap on or near a stub erases just the stub" {
  var plan = room_with([vertical(300, 0, 525)])
  expect stroke(edit plan, :erase, points([each((300, 522), (304, 536))])) == :erased([])
  expect plan == room_with([vertical(300, 0, 500)])
}

test "a tap that's a step too far from any wall is missed" {
  var plan = room_with([vertical(300, 0, 525)])
  expect stroke(edit plan, :erase, points([(304, 537)])) == :missed
  expect plan == room_with([vertical(300, 0, 525)])
}

test "a tap on either end of a tiny stub erases it" {
  length = each(1, 3)
  var plan = room_with([vertical(300, 500, 500 + length)])
  tap = points([(300, each(500 + length, 500))])
  expect stroke(edit plan, :erase, tap, Options { snap: each(15, 0) }) == :erased([])
  expect plan == room_with([]) and plan.walls().size == 4
}

test "a tap beside a sliver erases only the nearer wall, or the first if they're as near" {
  (x, left_standing, rooms) = each(
    (302, 310, "1 - 155000, 3 - 245000"),
    (305, 310, "1 - 155000, 3 - 245000"),
    (306, 300, "1 - 150000, 3 - 250000"),
  )

  var plan = room_with_sliver()
  expect stroke(edit plan, :erase, points([(x, 250)])) is :erased([:merged(merge)])
    and merge.absorbed == [Tag { id: 2, name: none }]

  expect segments_of(plan) == segments_of(room_with([vertical(left_standing, 0, 500)]))
  expect summary(plan) == rooms
}

test "a stroke is a tap until it strays more than the snap from where it began" {
  var tapped = room_with_sliver(), rubbed = room_with_sliver()
  _ = stroke(edit tapped, :erase, points([(295, 250), (310, 250)]))
  expect segments_of(tapped) == segments_of(room_with([vertical(310, 0, 500)]))

  _ = stroke(edit rubbed, :erase, points([(295, 250), (311, 250)]))
  expect segments_of(rubbed) == segments_of(room_with([]))
}

test "a stroke that strays on a slant, or strays and comes back, isn't a tap" {
  var plan = room_with_sliver()
  _ = stroke(edit plan, :erase, points([(302, 250), each((310, 258), (302, 266)), (302, 250)]))
  expect segments_of(plan) == segments_of(room_with([]))
}

test "a shaky tap near a junction erases the wall that it began on" {
  var plan = room_with([vertical(300, 0, 500)])
  expect stroke(edit plan, :erase, points([(300, 10), (303, 12), (301, 9)]))
    == :erased([:merged(Merge { kept: 2, absorbed: [Tag { id: 1, name: none }] })])

  expect segments_of(plan) == segments_of(room_with([]))
}

test "a tap on an outer wall opens the room behind it" {
  var plan = room_with([vertical(300, 0, 500)])
  plan.rename(2, "Hall")
  expect summary(plan) == "1 - 150000, 2 Hall 250000"
  expect stroke(edit plan, :erase, points([(310, 4)]))
    == :erased([:opened(Tag { id: 2, name: "Hall" })])
  expect segments_of(plan) == segments_of(
    plan_of(box(0, 0, 300, 500) + [horizontal(500, 300, 800), vertical(800, 0, 500)])
  )
}

test "a rub from one junction to the next still spares the walls at its ends" {
  var plan = room_with([vertical(300, 0, 500)])
  _ = stroke(edit plan, :erase, points([(300, 0), (300, 500)]))
  expect segments_of(plan) == segments_of(room_with([]))
}
