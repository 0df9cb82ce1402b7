// Rubs of the eraser along one wall, beside a short one that joins it.
import ../src/samples { horizontal, points, sampled, vertical }
import ./helpers/pens { steps, stroke }
import ./helpers/plans { room_with, segments_of }

const divider = vertical(400, 0, 500)
const left = horizontal(250, 0, 400)
const right = horizontal(270, 400, 800)

test "a rub along a wall leaves a short one that joins it" {
  var plan = room_with([divider, left, right])
  _ = stroke(edit plan, :erase, sampled(points([(20, 258), (each(390, 404), 258)]), each(steps)))
  expect plan.rooms().map(each => each.area).sorted() == [92_000, 108_000, 200_000]
  expect segments_of(plan) == segments_of(room_with([divider, right]))
}

test "a rub along the short wall takes just that" {
  var plan = room_with([divider, left, right])
  _ = stroke(edit plan, :erase, sampled(points([(400, 252), (400, 268)]), each(steps)))
  expect segments_of(plan)
    == segments_of(room_with([vertical(400, 0, 250), vertical(400, 270, 500), left, right]))
}

test "a rub that's too short or strays too far to be along a wall takes all that it touches" {
  var plan = room_with([divider, left, right])
  rub = points(each([(360, 258), (390, 258)], [(20, 258), (408, 258)]))
  _ = stroke(edit plan, :erase, sampled(rub, each(steps)))
  expect segments_of(plan)
    == segments_of(room_with([vertical(400, 0, 250), vertical(400, 270, 500), right]))
}
