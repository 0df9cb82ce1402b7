// The messages for walls and rooms that aren't there, and for a slanted path.
import ../floorplan { Plan, Point, path, rectangle }
import ../src/samples { vertical }
import ./helpers/refusals { message_of, refusal }

test "a refusal says what was wrong" {
  var plan = Plan()
  _ = plan.draw(rectangle(Point(0, 0), Point(4, 3)))
  expect message_of(() => path([Point(0, 0), Point(4, 3)]))
    == "the line from (0, 0) to (4, 3) isn't horizontal or vertical"

  expect refusal(plan, (edit tried) => tried.push(vertical(2, 0, 3), 1))
    == "the plan has no unbroken wall from (2, 0) to (2, 3)"

  expect refusal(plan, (edit tried) => tried.rename(2, "Attic")) == "the plan has no room 2"
}
