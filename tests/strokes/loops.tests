// A pen that goes right round a room closes it, wherever it starts and stops.
import random
import ../../floorplan { Coordinate, Options, Point }
import ../../src/samples { box, points, sampled, vertical }
import ../../src/straighten { straighten }
import ../helpers/laps { Lap, random_lap }
import ../helpers/pens { between, clutter, drawn, loose_ends, shaken, snap, steps, traced }
import ../helpers/plans { plan_of, room, room_with, segments_of, summary }

test "a loop that begins or ends just round a corner is the rectangle that was traced" {
  corners: List<(Coordinate, Coordinate)> = each(
    [(0, 0), (800, 0), (800, 500), (0, 500), (0, 0), (25, 0)],
    [(0, 25), (0, 0), (800, 0), (800, 500), (0, 500), (0, 25)],
    [(25, 0), (800, 0), (800, 500), (0, 500), (0, 0), (25, 0)],
  )

  plan = traced([], corners, each(steps))
  expect summary(plan) == "1 - 400000"
  expect segments_of(plan) == segments_of(plan_of(room))
}

test "every exact trip round the smallest rectangles draws just that rectangle" {
  (small_snap, width, height) = each((0, 1, 1), (1, 6, 6), (2, 12, 13))
  way = each(1, -1)
  lap = Lap { width, height }
  expected = plan_of(box(0, 0, width, height))
  for start in 0..lap.length() {
    for overrun in 0..=lap.length() {
      expect drawn([], lap.trip(start, overrun, way), Options { snap: small_snap }) == expected
    }
  }
}

test "an exact trip round any rectangle draws just that rectangle" (seed: u32) {
  var rng = random.new(seed)
  lap = random_lap(6 * snap, 600, edit rng)
  corners = lap.trip(each(lap.starts(edit rng)), each(lap.overruns(edit rng)), each(1, -1))
  pen = sampled(corners, steps[rng.below(4)])
  expect drawn([], pen) == plan_of(box(0, 0, lap.width, lap.height))
}

test "a loop by a wavering pen that runs on round a corner has no stub" {
  corners: List<(Coordinate, Coordinate)> = [
    (0, 0),
    (800, 0),
    (800, 500),
    (0, 500),
    (1, 250),
    (0, 0),
    (25, 0),
  ]
  expect traced([], corners, 10_000) == plan_of(room)
}

test "a shaky trip round a rectangle draws four walls near its sides" (seed: u32) {
  var rng = random.new(seed)
  lap = random_lap(10 * snap, 600, edit rng)
  corners = lap.trip(between(edit rng, -3 * snap, 3 * snap), rng.below(5 * snap), each(1, -1))
  shake = each(1, 2)
  pen = shaken(sampled(corners, between(edit rng, 1, 10)), shake, edit rng)

  plan = drawn([], pen)
  [low, _, high, _] = plan.rooms()[0].outline else panic("the room isn't a rectangle")
  expect plan == plan_of(box(low.x, low.y, high.x, high.y))

  // A hook that's only a few shakes long can't be told from a shake.
  expect lap.miss(low, high) <= 5 * shake + 1
}

test "a loop's last leg snaps to a wall, though the loop began on that leg's line" {
  corners: List<(Coordinate, Coordinate)> = each(
    [(1100, 497), (1100, 0), (800, 0), (800, 497), (1100, 497)],
    [(950, 497), (1100, 497), (1100, 0), (800, 0), (800, 497), (950, 497)],
    [(824, 504), (800, 504), (800, 0), (1100, 0), (1100, 504), (824, 504)],
  )

  plan = traced(room, corners, each(steps))
  expect summary(plan) == "1 - 400000, 2 - 150000"
  expect plan.walls().size == 7
}

test "a room traced beside another snaps to it, wherever the pen starts and stops" (seed: u32) {
  var rng = random.new(seed)
  (width, height) = (between(edit rng, 6 * snap, 400), 500 + between(edit rng, -snap, snap))
  lap = Lap { width, height }
  corners = lap.trip(each(lap.starts(edit rng)), each(lap.overruns(edit rng)), each(1, -1))
  pen = sampled(corners.map(point => Point(800 + point.x, point.y)), steps[rng.below(4)])
  expect drawn(room, pen) == room_with(box(800, 0, 800 + width, 500))
}

test "a loop closes, though it begins halfway between its corner and another wall" {
  walls = [vertical(26, 100, 300)]
  corners = points([(13, 200), (0, 200), (0, 0), (300, 0), (300, 200), (13, 200)])
  plan = drawn(walls, sampled(corners, each(steps)))
  expect plan.area() == 60_000
  expect plan == plan_of(walls + box(0, 0, 300, 200))
}

test "a side that's traced twice is drawn once, though it has two walls to snap to" {
  walls = [vertical(-7, 0, 50), vertical(8, 150, 200)]
  corners = points([(0, 100), (0, 200), (300, 200), (300, 0), (0, 0), (0, 200), (100, 200)])
  plan = drawn(walls, sampled(corners, each(steps)))
  expect segments_of(plan) == segments_of(plan_of(walls + box(-7, 0, 300, 200)))
}

test "a loop that the pen closed is closed with no stub, whatever walls are near" (seed: u32) {
  var rng = random.new(seed)
  (shake, shortest) = each((0, 6 * snap), (2, 10 * snap))
  for _ in 0..10 {
    lap = random_lap(shortest, 400, edit rng)
    (starts, overruns) = (lap.starts(edit rng), lap.overruns(edit rng))
    corners = lap.trip(starts[rng.below(3)], overruns[rng.below(3)], [1, -1][rng.below(2)])
    pen = shaken(sampled(corners, between(edit rng, 1, 10)), shake, edit rng)
    walls = plan_of(clutter(corners, edit rng))
    expect loose_ends(walls).has_all(loose_ends(drawn(segments_of(walls), pen)))

    // The stroke's own walls make one room, with no help from the others.
    rooms = plan_of(straighten(pen, segments_of(walls), snap)).rooms()
    expect rooms.size == 1 and rooms[0].outline.size == 4
    most = if shake == 0 { snap } else { snap + 5 * shake + 1 }
    expect lap.miss(rooms[0].outline[0], rooms[0].outline[2]) <= most
  }
}
