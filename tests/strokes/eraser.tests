// Which walls the eraser takes, when it taps and when it rubs.
import ../../floorplan { Coordinate, Merge, Opening, Options, Plan, Segment, Tag }
import ../../src/samples { box, horizontal, points, sampled, vertical }
import ../helpers/pens { fine, steps, stroke }
import ../helpers/plans { plan_of, room_with, segments_of, stretches, summary, two_rooms }

fn room_with_sliver() -> Plan { room_with([vertical(300, 0, 500), vertical(310, 0, 500)]) }

test "a tap on or near a stub erases just the stub" {
  var plan = room_with([vertical(300, 0, 525)])
  expect stroke(edit plan, :erase, points([each((300, 522), (304, 536))])) == :erased([])
  expect plan == room_with([vertical(300, 0, 500)])
}

test "a tap that's a step too far from any wall is missed" {
  var plan = room_with([vertical(300, 0, 525)])
  expect stroke(edit plan, :erase, points([(304, 537)])) == :missed
  expect plan == room_with([vertical(300, 0, 525)])
}

test "a tap on either end of a tiny stub erases it" {
  length = each(1, 3)
  var plan = room_with([vertical(300, 500, 500 + length)])
  tap = points([(300, each(500 + length, 500))])
  expect stroke(edit plan, :erase, tap, Options { snap: each(15, 0) }) == :erased([])
  expect plan == room_with([]) and plan.walls().size == 4
}

test "a tap beside a sliver erases only the nearer wall, or the first if they're as near" {
  (x, left_standing, rooms) = each(
    (302, 310, "1 - 155000, 3 - 245000"),
    (305, 310, "1 - 155000, 3 - 245000"),
    (306, 300, "1 - 150000, 3 - 250000"),
  )

  var plan = room_with_sliver()
  expect stroke(edit plan, :erase, points([(x, 250)])) is :erased([:merged(merge)])
    and merge.absorbed == [Tag { id: 2, name: none }]

  expect segments_of(plan) == segments_of(room_with([vertical(left_standing, 0, 500)]))
  expect summary(plan) == rooms
}

test "a stroke is a tap until it strays more than the snap from where it began" {
  var tapped = room_with_sliver(), rubbed = room_with_sliver()
  _ = stroke(edit tapped, :erase, points([(295, 250), (310, 250)]))
  expect segments_of(tapped) == segments_of(room_with([vertical(310, 0, 500)]))

  _ = stroke(edit rubbed, :erase, points([(295, 250), (311, 250)]))
  expect segments_of(rubbed) == segments_of(room_with([]))
}

test "a stroke that strays on a slant, or strays and comes back, isn't a tap" {
  var plan = room_with_sliver()
  _ = stroke(edit plan, :erase, points([(302, 250), each((310, 258), (302, 266)), (302, 250)]))
  expect segments_of(plan) == segments_of(room_with([]))
}

test "a shaky tap near a junction erases the wall that it began on" {
  var plan = room_with([vertical(300, 0, 500)])
  expect stroke(edit plan, :erase, points([(300, 10), (303, 12), (301, 9)]))
    == :erased([:merged(Merge { kept: 2, absorbed: [Tag { id: 1, name: none }] })])

  expect segments_of(plan) == segments_of(room_with([]))
}

test "a tap on an outer wall opens the room behind it" {
  var plan = room_with([vertical(300, 0, 500)])
  plan.rename(2, "Hall")
  expect summary(plan) == "1 - 150000, 2 Hall 250000"
  expect stroke(edit plan, :erase, points([(310, 4)]))
    == :erased([:opened(Tag { id: 2, name: "Hall" })])
  expect segments_of(plan) == segments_of(
    plan_of(box(0, 0, 300, 500) + [horizontal(500, 300, 800), vertical(800, 0, 500)])
  )
}

test "a rub from one junction to the next still spares the walls at its ends" {
  var plan = room_with([vertical(300, 0, 500)])
  _ = stroke(edit plan, :erase, points([(300, 0), (300, 500)]))
  expect segments_of(plan) == segments_of(room_with([]))
}

test "rubbing along a wall from end to end leaves the walls that it joins" {
  var plan = two_rooms()
  expect stroke(edit plan, :erase, points([(41, -2), (38, 30), (43, 63)]), fine)
    == :erased([:merged(Merge { kept: 2, absorbed: [Tag { id: 1, name: "Kitchen" }] })])

  expect segments_of(plan) == segments_of(plan_of(box(0, 0, 100, 60)))
}

const divider = vertical(400, 0, 500)
const left = horizontal(250, 0, 400)
const right = horizontal(270, 400, 800)

test "a rub along a wall leaves a short one that joins it" {
  var plan = room_with([divider, left, right])
  _ = stroke(edit plan, :erase, sampled(points([(20, 258), (each(390, 404), 258)]), each(steps)))
  expect plan.rooms().map(each => each.area).sorted() == [92_000, 108_000, 200_000]
  expect segments_of(plan) == segments_of(room_with([divider, right]))
}

test "a rub along the short wall takes just that" {
  var plan = room_with([divider, left, right])
  _ = stroke(edit plan, :erase, sampled(points([(400, 252), (400, 268)]), each(steps)))
  expect segments_of(plan)
    == segments_of(room_with([vertical(400, 0, 250), vertical(400, 270, 500), left, right]))
}

test "a rub that's too short or strays too far to be along a wall takes all that it touches" {
  var plan = room_with([divider, left, right])
  rub = points(each([(360, 258), (390, 258)], [(20, 258), (408, 258)]))
  _ = stroke(edit plan, :erase, sampled(rub, each(steps)))
  expect segments_of(plan)
    == segments_of(room_with([vertical(400, 0, 250), vertical(400, 270, 500), right]))
}

test "the part of a rub that's past a wall's end counts as going along it" {
  (from, standing, areas): (Coordinate, List<Segment>, List<Int>) = each(
    (374, [divider, right], [92_000, 108_000, 200_000]),
    (375, [vertical(400, 0, 250), vertical(400, 270, 500), right], [92_000, 308_000]),
  )

  var plan = room_with([divider, left, right])
  _ = stroke(edit plan, :erase, sampled(points([(from, 258), (405, 258)]), each(steps)))
  expect segments_of(plan) == segments_of(room_with(standing))
  expect plan.rooms().map(each => each.area).sorted() == areas
}

test "a rub loses the door in its wall, but not the window in a short one that joins it" {
  door = Opening { id: 1, kind: :door, segment: horizontal(250, 100, 190) }
  var plan = room_with([divider, left, right])
  _ = plan.add_opening(:door, door.segment)
  _ = plan.add_opening(:window, vertical(400, 252, 268))
  rub = sampled(points([(20, 258), (390, 258)]), each(steps))
  expect stroke(edit plan, :erase, rub) is :erased([:merged(_), :lost(lost)]) and lost == door
  expect stretches(plan) == [(2, vertical(400, 252, 268))]
}
