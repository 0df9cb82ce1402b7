// A wall goes on the line that the pen ran along, though the pen twitched on the way.
import random
import ../floorplan { Coordinate, Point, path }
import ../src/samples { points, sampled, vertical }
import ./helpers/pens { between, drawn, snap, steps, traced }
import ./helpers/plans { plan_of, room, room_with, segments_of, summary }

test "a twitch doesn't move the last side of a loop" {
  corners: List<(Coordinate, Coordinate)> = [
    (0, 0),
    (800, 0),
    (800, 500),
    (0, 500),
    (0, 250),
    (0, 251),
    (0, 20),
    (20, 0),
  ]
  plan = traced([], corners, each(steps))
  expect summary(plan) == "1 - 400000"
  expect plan == plan_of(room)
}

test "a twitch doesn't move a divider" {
  corners: List<(Coordinate, Coordinate)> = each(
    [(320, 0), (300, 20), (300, 250), (300, 249), (300, 500)],
    [(320, 0), (300, 20), (300, 249), (301, 250), (300, 251), (300, 500)],
    [(400, 0), (300, 120), (300, 300), (300, 299), (300, 500)],
  )

  plan = traced(room, corners, each(steps))
  expect summary(plan) == "1 - 250000, 2 - 150000"
  expect segments_of(plan) == segments_of(room_with([vertical(300, 0, 500)]))
}

// Returns a path up x = 0 that twitches back or aside at a few places. It's exactly on that line
// for all but at most 6 of the way.
fn twitchy(from: Int, to: Int, edit rng: random.Rng) -> List<Point> {
  var pen: List<Point> = [Point(0, from)]
  for y in List.filled_by(rng.below(4), _ => between(edit rng, from + 1, to - 1)).sorted() {
    aside = [Point(0, y - 1), Point([1, -1][rng.below(2)], y), Point(0, y + 1)]
    pen.extend(if rng.below(2) == 0 { aside } else { [Point(0, y), Point(0, y - 1)] })
  }

  pen + [Point(0, to)]
}

test "any leg goes on the line that it's on for over two thirds of the way" (seed: u32) {
  var rng = random.new(seed)
  (is_first, is_last) = (each(true, false), each(true, false))
  for _ in 0..10 {
    // The leg slants onto its line. That part has so many samples that it could outvote the rest.
    length = between(edit rng, 2 * snap + 1, [4 * snap, 10 * snap, 600][rng.below(3)])
    lead = (length - 1) / 3 - 6
    start = Point(between(edit rng, -lead / 2, lead / 2), 0)
    var pen = sampled([start, Point(0, lead)], 1)
      + sampled(twitchy(lead, length, edit rng), steps[rng.below(4)])

    var corners = points([(0, 0), (0, length)])
    if not is_first {
      pen.insert(0, Point(-200, 0))
      corners.insert(0, Point(-200, 0))
    }

    if not is_last {
      pen.push(Point(200, length))
      corners.push(Point(200, length))
    }

    expect drawn([], pen) == plan_of(path(corners))
    expect drawn([], pen.reversed()) == plan_of(path(corners))
  }
}

test "a stretch that's passed twice counts once, and just two thirds isn't enough" {
  (to, line) = each((500, 300), (501, 320))
  pen = points([(300, 0), (320, 100), (320, to), (320, 200), (320, to), (340, 600)])
  expect segments_of(drawn([], pen)) == [vertical(line, 0, 600)]
}
