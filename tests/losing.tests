// What drawing and erasing do to doors and windows.
import ../floorplan { Change, Merge, Opening, Point, Split, Tag }
import ../src/samples { horizontal, points, sampled, vertical }
import ./helpers/pens { steps, stroke }
import ./helpers/plans {
  flat, front_window, inner_door, room_with, segments_of, stretches, summary,
}

const lounge_split = Change.split(Split { kept: 2, added: [3] })
const kitchen_merge = Change.merged(Merge { kept: 2, absorbed: [Tag { id: 1, name: "Kitchen" }] })
const door_lost = Change.lost(Opening { id: 1, kind: :door, segment: inner_door })
const window_lost = Change.lost(Opening { id: 2, kind: :window, segment: front_window })

test "a new wall that makes a junction inside an opening loses it" {
  var plan = flat()
  expect plan.draw([vertical(450, 0, 500)]) == [lounge_split, window_lost]
  expect stretches(plan) == [(1, inner_door)]
}

test "a new wall at the end of an opening leaves it, beside the new room" {
  var plan = flat()
  expect plan.draw([vertical(520, 0, 500)]) == [lounge_split]
  expect summary(plan) == "1 Kitchen 150000, 2 Lounge 140000, 3 - 110000"
  expect plan.openings().map(opening => (opening.low, opening.high)) == [(1, 3), (none, 3)]
}

test "drawing along an opening leaves it" {
  var plan = flat()
  expect plan.draw([each(inner_door, vertical(300, 150, 400), horizontal(0, 0, 800))]) == []
  expect plan == flat()
}

test "an opening goes with its wall, and its id isn't used again" {
  var plan = flat()
  expect stroke(edit plan, :erase, [Point(300, 400)]) == :erased([kitchen_merge, door_lost])

  expect stretches(plan) == [(2, front_window)]
  expect plan.add_opening(:door, horizontal(0, 0, 90)) == 3
}

test "erasing up to the end of an opening leaves it, and one unit more loses it" {
  var spared = flat(), nicked = flat()
  expect spared.erase([vertical(300, 190, 250)]) == [kitchen_merge]
  expect spared.openings()[0].segment == inner_door
  expect spared.openings()[0].low == 2 and spared.openings()[0].high == 2
  expect nicked.erase([vertical(300, 189, 250)]) == [kitchen_merge, door_lost]
}

test "lost openings are recorded in order of id, even if no room changes" {
  var plan = flat()
  expect plan.draw([vertical(401, -9, 0), horizontal(189, 295, 305)]) == [door_lost, window_lost]
  expect plan.openings().is_empty()
}

test "a stroke that ends in a window records its split, and then the lost window" {
  var plan = room_with([])
  _ = plan.add_opening(:window, front_window)
  window = Opening { id: 1, kind: :window, segment: front_window }
  expect stroke(edit plan, :draw, sampled(points([(452, 6), (449, 495)]), each(steps)))
    == :drew([:split(Split { kept: 1, added: [2] }), :lost(window)])

  expect summary(plan) == "1 - 226000, 2 - 174000"
  expect segments_of(plan) == segments_of(room_with([vertical(452, 0, 500)]))
}
