// Makes up points, strokes and stretches of wall that fit on the squared paper.
import random
import ../../floorplan { Plan, Point, Segment }
import ../../src/samples { box }
import ../helpers/plans { segments_of }

pub fn random_point(edit rng: random.Rng) -> Point {
  Point(random_place(edit rng), random_place(edit rng))
}

// Returns some or all of a trip round a rectangle.
pub fn random_corners(edit rng: random.Rng) -> List<Point> {
  (a, b) = (random_point(edit rng), random_point(edit rng))
  if a.x == b.x or a.y == b.y { return [a, b] }
  trip: List<Point> = [a, Point(b.x, a.y), b, Point(a.x, b.y), a]
  copy trip.first_items(2 + rng.below(6))
}

// Returns a tap, or a few short moves in any direction.
pub fn random_swipe(edit rng: random.Rng) -> List<Point> {
  center = random_point(edit rng)
  List.filled_by(1 + rng.below(3), _ => {
    Point(center.x + rng.below(7) - 3, center.y + rng.below(7) - 3)
  })
}

// Returns a press and up to two more points, which now and then stray too far for a tap.
pub fn random_tap(snap: Int, edit rng: random.Rng) -> List<Point> {
  press = random_point(edit rng)
  shakes = List.filled_by(rng.below(3), _ => {
    Point(press.x + rng.below(2 * snap + 1) - snap, press.y + rng.below(2 * snap + 1) - snap)
  })

  [press] + shakes
}

pub fn random_place(edit rng: random.Rng) -> Int { rng.below(13) - 6 }

pub fn random_shape(edit rng: random.Rng) -> List<Segment> {
  [x0, y0, x1, y1] = List.filled_by(4, _ => random_place(edit rng)) else panic("four were made")
  sides = box(x0, y0, x1, y1)
  if rng.below(2) == 0 { sides } else { sides.filter(_ => rng.below(2) == 0) }
}

pub fn random_erasure(plan: Plan, edit rng: random.Rng) -> List<Segment> {
  if rng.below(3) == 0 { return random_shape(edit rng) }
  segments_of(plan).filter(_ => rng.below(12) == 0)
}

// Picks a wall, and sometimes lengthens or shortens the stretch along its line.
pub fn random_stretch(plan: Plan, edit rng: random.Rng) -> Segment? {
  walls = segments_of(plan)
  var stretch = try rng.choice(walls)
  for wall in walls {
    if wall.is_in_line_with(stretch) and wall.from == stretch.to and rng.below(3) > 0 {
      stretch = Segment { ..stretch, to: wall.to }
    }
  }

  if rng.below(5) > 0 { return stretch }
  from = stretch.from + rng.below(stretch.length())
  Segment { ..stretch, from, to: from + 1 + rng.below(stretch.to - from) }
}
