// Straight strokes from the end of one wall to the end of a parallel one.
import random
import ../../floorplan { Coordinate, Options, Plan, Point, Segment, path }
import ../../src/samples { box, horizontal, points, sampled, vertical }
import ../helpers/pens { between, drawn, loose_ends, shaken, snap, steps, stroke, traced }
import ../helpers/plans { plan_of, segments_of, stretches, summary }

test "a lid closes a room, though one arm is a little longer" {
  var plan = plan_of(path(points([(0, 500), (0, 0), (800, 0), (800, 505)])))
  lid = points(each([(800, 505), (0, 500)], [(800, 501), (0, 501)], [(0, 500), (800, 505)]))
  expect stroke(edit plan, :draw, sampled(lid, each(steps))) == :drew([:enclosed(1)])
  expect summary(plan) == "1 - 404000"
  expect plan == plan_of(box(0, 0, 800, 505))
}

test "four strokes close a room, though the third runs on by 1" {
  corners = points([(0, 0), (800, 0), (800, 500), (-1, 500), (0, 0)])
  step = each(steps)
  var plan = Plan()
  for side in 0..4 {
    plan = drawn(segments_of(plan), sampled(corners[side..side + 2], step))
  }

  expect summary(plan) == "1 - 400500"
  expect plan == plan_of(box(-1, 0, 800, 500))
}

test "a stroke between two rooms' corners goes through the one that lets it meet both" {
  walls = box(0, 0, 300, 500) + box(600, 0, 900, 495) + [horizontal(0, 300, 600)]
  corners = points([(300, 500), (600, 495)])
  plan = drawn(walls, sampled(each(corners, corners.reversed()), each(steps)))
  expect summary(plan) == "1 - 150000, 2 - 148500, 3 - 148500"
  expect segments_of(plan) == segments_of(plan_of(walls + [horizontal(495, 300, 600)]))
}

test "four straight strokes in any order and direction make one room with four walls" (seed: u32) {
  var rng = random.new(seed)
  reach = each(3, snap, 40)
  for _ in 0..10 {
    [width, height] = List.filled_by(2, _ => 10 * reach + [0, rng.below(500)][rng.below(2)])
      else panic("two were made")
    corners = points([(0, 0), (width, 0), (width, height), (0, height), (0, 0)])
    var sides = List.filled_by(4, side => shaken(corners[side..side + 2], reach / 3, edit rng))
    rng.shuffle(edit sides)

    var plan = Plan()
    for side in sides {
      pen = sampled(if rng.below(2) == 0 { side } else { side.reversed() }, steps[rng.below(4)])
      _ = stroke(edit plan, :draw, pen, Options { snap: reach })
    }

    expect plan.rooms().size == 1 and plan.walls().size == 4
    [low, _, high, _] = plan.rooms()[0].outline else panic("the room isn't a rectangle")
    expect [low.x, low.y, high.x - width, high.y - height].all(miss => miss.abs() <= reach / 3)
  }
}

// Returns an upright wall that leads up or down from an end. That end may be loose, or the corner
// with a wall that leads outward.
fn arm(end: Point, outward: Int, edit rng: random.Rng) -> List<Segment> {
  corners = [Point(end.x, end.y + [200, -200][rng.below(2)]), end, Point(end.x + outward, end.y)]
  path(corners[..between(edit rng, 2, 3)]) catch _ { panic("the corners are square") }
}

fn flipped(wall: Segment) -> Segment { Segment { ..wall, axis: wall.axis.other() } }

test "a stroke between two ends joins them, with no stub or lengthening that it can avoid" (
  seed: u32,
) {
  var rng = random.new(seed)
  for _ in 0..20 {
    (a, b) = (Point(0, 0), Point(between(edit rng, 6 * snap, 400), between(edit rng, -snap, snap)))
    walls = arm(a, -99, edit rng) + arm(b, 99, edit rng)

    // The wall may go through either end. The best way has the fewest loose ends, and then the
    // least wall.
    ways = [a.y, b.y].map(y => plan_of(walls + path([a, Point(a.x, y), Point(b.x, y), b])))
    least = ways.map(way => untidiness(way)).min()
    best = ways.filter(way => untidiness(way) == least).map(way => segments_of(way))

    var pen = sampled(shaken([a, b], snap, edit rng), steps[rng.below(4)])
    if rng.below(2) == 0 { pen.reverse() }
    expect best.has(segments_of(drawn(walls, pen)))

    upright = drawn(walls.map(flipped), pen.map(point => Point(point.y, point.x)))
    expect best.has(segments_of(plan_of(segments_of(upright).map(flipped))))
  }
}

fn untidiness(plan: Plan) -> (Int, Int) {
  (loose_ends(plan).size, segments_of(plan).sum(wall => wall.length()))
}

test "a shaky lid closes a room" (seed: u32) {
  var rng = random.new(seed)
  for _ in 0..10 {
    (a, b) = (Point(0, 500), Point(800, 500 + between(edit rng, -snap, snap)))
    line = sampled(shaken([a, b], snap / 3, edit rng), between(edit rng, 1, 10))
    plan = drawn(path([a, Point(0, 0), Point(800, 0), b]), shaken(line, 2, edit rng))
    expect plan == plan_of(box(0, 0, 800, max(a.y, b.y)))
  }
}

const arms: List<Segment> = [horizontal(0, 0, 800), vertical(0, 0, 500), vertical(800, 0, 505)]

// Returns whether a stroke adds just these walls, whichever way it's drawn and however it's
// sampled.
fn adds(walls: [Segment], pairs: [(Coordinate, Coordinate)], added: [Segment]) -> Bool {
  expected = segments_of(plan_of(walls + added))
  steps.all(step => {
    [pairs, pairs.reversed()].all(way => segments_of(traced(walls, way, step)) == expected)
  })
}

test "a lid that's drawn again makes no sliver, and mends its gap if it has one" {
  lid: List<(Coordinate, Coordinate)> = [(0, 500), (800, 505)]
  expect adds(arms + [horizontal(each(495, 500), 0, 800)], lid, [])
  expect adds(arms + [horizontal(505, 0, 800)], lid, [vertical(0, 500, 505)])
}

test "drawing over a double wall changes nothing, though it's aimed at a corner of each" {
  walls = box(0, 0, 800, 500) + box(10, 10, 790, 490)
  expect traced(walls, [(0, 500), (790, 490)], each(steps)) == plan_of(walls)
}

test "a lid closes a room that stands just inside another" {
  expect adds(
    arms + box(-10, -10, 810, 512),
    [(0, 500), (800, 505)],
    [horizontal(505, 0, 800), vertical(0, 500, 505)],
  )
}

test "a wall isn't lengthened to close off a small step" {
  step = [horizontal(500, 0, 10), vertical(10, 500, 700)]
  expect adds(arms + step, [(2, 503), (800, 505)], [horizontal(505, 10, 800)])
}

test "a lid ends on a wall that's nearer than the arm, and meets the arm if it gets that far" {
  expect adds(
    arms + [vertical(-10, 400, 600)],
    [(-6, 503), (800, 505)],
    [horizontal(505, -10, 800), vertical(0, 500, 505)],
  )

  walls = arms + [vertical(10, 400, 600)]
  expect segments_of(traced(walls, [(800, 505), (6, 505)], each(steps)))
    == segments_of(plan_of(walls + [horizontal(505, 10, 800)]))
}

test "a lid joins two ends that are level, though it's nearer to a junction that isn't" {
  walls = arms + [horizontal(488, -99, 0)]
  expect adds(walls, [(0, 490), (800, 505)], [horizontal(505, 0, 800), vertical(0, 500, 505)])
}

test "nothing is lengthened for ends that are too far out of level, or missed by too much" {
  (top, tip): (Coordinate, Coordinate) = each((516, 516), (505, 521))
  walls = [vertical(0, 0, 500), vertical(800, 0, top)]
  plan = traced(walls, [(0, 500), (800, tip)], each(steps))
  expect segments_of(plan) == segments_of(plan_of(walls + [horizontal(500, 0, 800)]))
}

test "a lid with hooks stays on the line that the pen ran along" {
  corners: List<(Coordinate, Coordinate)> = [(0, 510), (0, 525), (800, 525), (800, 510)]
  expect traced(arms, corners, each(steps)) == plan_of(box(0, 0, 800, 525))
}

test "a wall that's lengthened keeps its door" {
  var plan = plan_of(arms)
  id = plan.add_opening(:door, vertical(0, 420, 500))
  expect stroke(edit plan, :draw, points([(0, 500), (800, 505)])) == :drew([:enclosed(1)])
  expect stretches(plan) == [(id, vertical(0, 420, 500))]
}

test "a stroke between walls that lead apart goes through the end at the press" {
  walls = [vertical(0, 0, 500), vertical(800, 505, 1000)]
  step = each(steps)
  expect traced(walls, [(0, 500), (800, 505)], step)
    == plan_of([vertical(0, 0, 500), horizontal(500, 0, 800), vertical(800, 500, 1000)])

  expect traced(walls, [(800, 505), (0, 500)], step)
    == plan_of([vertical(0, 0, 505), horizontal(505, 0, 800), vertical(800, 505, 1000)])
}

test "a stroke between walls that pass each other lengthens nothing, and leaves a stub" {
  walls = [vertical(0, 0, 505), vertical(800, 500, 1000)]
  step = each(steps)
  expect traced(walls, [(0, 505), (800, 500)], step) == plan_of(walls + [horizontal(505, 0, 800)])
  expect traced(walls, [(800, 500), (0, 505)], step) == plan_of(walls + [horizontal(500, 0, 800)])
}
