// What holds of a stroke, whatever its tool.
import ../../floorplan { Options, Stroke, Tool }
import ../../src/samples { points }
import ../helpers/pens { fine, stroke }
import ../helpers/plans { three_rooms, two_rooms }

test "a stroke that finds nothing changes nothing" {
  var plan = two_rooms()
  tool: Tool = each(:draw, :push, :push_line, :erase, :slide, :place(:door, 9))
  expect stroke(edit plan, tool, [], fine) == :missed
  expect stroke(edit plan, tool, points([(20, 30), (22, 31)]), fine) == :missed
  expect plan == two_rooms()
}

test "any strokes, however wild, leave rooms that have area" (strokes: List<(Stroke, Options)>) {
  var plan = three_rooms()
  for (each_stroke, options) in strokes {
    before = plan
    if plan.apply(each_stroke, options) is :pushed(_) {
      expect plan.rooms().map(room => (room.id, room.name))
        == before.rooms().map(room => (room.id, room.name))
    }

    expect plan.rooms().all(room => room.area > 0 and room.outline.size >= 4)
  }
}
