// Rubs of the eraser along one wall, beside a short one that joins it.
import ../floorplan { Coordinate, Options, Plan, Segment, Stroke }
import ../src/samples { horizontal, points, sampled, vertical }
import ./helpers/pens { room, snap, steps }
import ./helpers/plans { plan_of, segments_of }

const divider = vertical(400, 0, 500)
const left = horizontal(250, 0, 400)
const right = horizontal(270, 400, 800)

fn rubbed(pairs: [(Coordinate, Coordinate)], step: Int) -> Plan {
  var plan = plan_of(room + [divider, left, right])
  _ = plan.apply(Stroke { tool: :erase, points: sampled(points(pairs), step) }, Options { snap })
  plan
}

fn room_with(walls: [Segment]) -> List<Segment> { segments_of(plan_of(room + walls)) }

test "a rub along a wall leaves a short one that joins it" {
  plan = rubbed([(20, 258), (each(390, 404), 258)], each(steps))
  expect plan.rooms().map(each => each.area).sorted() == [92_000, 108_000, 200_000]
  expect segments_of(plan) == room_with([divider, right])
}

test "a rub along the short wall takes just that" {
  expect segments_of(rubbed([(400, 252), (400, 268)], each(steps)))
    == room_with([vertical(400, 0, 250), vertical(400, 270, 500), left, right])
}

test "a rub that's too short or strays too far to be along a wall takes all that it touches" {
  pairs: List<(Coordinate, Coordinate)> = each([(360, 258), (390, 258)], [(20, 258), (408, 258)])
  expect segments_of(rubbed(pairs, each(steps)))
    == room_with([vertical(400, 0, 250), vertical(400, 270, 500), right])
}
