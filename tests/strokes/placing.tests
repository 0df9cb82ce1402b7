// Strokes that place doors and windows, and slide them.
import ../../floorplan { Coordinate, Segment, Slide, Width }
import ../../src/samples { horizontal, points, vertical }
import ../helpers/pens { stroke }
import ../helpers/plans { flat, stretches }

// Returns where a door goes on the flat as it starts out, or none if the stroke is missed.
fn place_for(width: Width, pairs: [(Coordinate, Coordinate)]) -> Segment? {
  var plan = flat()
  _ = stroke(edit plan, :place(:door, width), points(pairs))
  plan.openings().get(2)?.segment
}

test "a door is centered on the point, and then shifted to fit" {
  var plan = flat()
  expect stroke(edit plan, :place(:door, 75), points([(600, 504)])) == :placed(3)
  expect stroke(edit plan, :place(:door, 90), points([(20, 497)])) == :placed(4)
  expect stroke(edit plan, :place(:door, 90), points([(530, 5)])) == :placed(5)
  expect stretches(plan)[2..]
    == [(3, horizontal(500, 563, 638)), (4, horizontal(500, 0, 90)), (5, horizontal(0, 520, 610))]

  before = plan
  expect stroke(edit plan, :place(:door, 120), points([(350, 0)])) == :missed
  expect stroke(edit plan, :place(:door, 50), points([(450, 0)])) == :missed
  expect plan == before
}

test "an opening has the kind that the tool was given" {
  var plan = flat()
  _ = stroke(edit plan, :place(:window, 1), points([(0, 70)]))
  expect plan.openings()[2].kind == :window and plan.openings()[2].segment == vertical(0, 70, 71)
}

test "a door may reach the spot with just its end, and fill its place exactly" {
  expect place_for(100, [(400, 0)]) == horizontal(0, 300, 400)
  expect place_for(100, [(520, 0)]) == horizontal(0, 520, 620)
  expect place_for(1, [(each(401, 519), 0)]) is none
  expect place_for(each(101, Int.max_value()), [(400, 0)]) is none
}

test "placing takes the wall that a tap would, and tries no other" {
  expect place_for(90, [(-7, -8), (600, 500)]) == horizontal(0, 0, 90)
  expect place_for(90, [(-8, -8)]) is none
  expect place_for(400, [(300, 500)]) is none
}

test "a drag slides an opening only along its wall" {
  var plan = flat()
  expect stroke(edit plan, :slide, points([(305, 150), (340, 900)]))
    == :slid(Slide { id: 1, segment: vertical(300, 410, 500), distance: 310, is_stopped: true })

  expect stroke(edit plan, :slide, points([(525, 10), (900, 0), (495, 300)]))
    == :slid(Slide { id: 2, segment: horizontal(0, 370, 490), distance: -30, is_stopped: false })
}

test "a drag that begins on bare wall slides nothing" {
  var plan = flat()
  expect stroke(edit plan, :slide, points([(300, 206), (300, 150)])) == :missed
  expect plan == flat()
}
