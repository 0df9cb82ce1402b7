// Reads the path of a pen as horizontal and vertical legs, without regard to any walls.
import ./geometry { Axis, Coordinate, Point, Segment, Snap, least_move, spread }
import ./network
import ./tips { Tip }

// The pen went along the line `at`, from `from` to `to`. The next leg takes the other axis.
pub data Leg {
  axis: Axis,
  at: Coordinate,
  from: Coordinate,
  to: Coordinate,
  tips: List<Tip> = [],   // The ends of the stroke that it leads to. A hook has none of its own.
  is_hook: Bool = false,  // Whether it only links an end of the stroke to the next leg's line.
}

pub fn Leg.low(self) -> Coordinate { min(@from, @to) }

pub fn Leg.high(self) -> Coordinate { max(@from, @to) }

pub fn Leg.heading(self) -> Int { (@to - @from).sign() }

fn Leg.reversed(self) -> Leg { Leg { ..self, from: @to, to: @from } }

// Whether it's a hook so short that the pointer only missed the line, and never turned off it.
pub fn Leg.is_slip(self, snap: Snap) -> Bool { @is_hook and @high() - @low() <= snap }

// Lengthens the leg, if it has to, so that it reaches a line that crosses its own.
fn Leg.reach(edit self, line: Coordinate) {
  (low, high) = (min(@low(), line), max(@high(), line))
  (from, to) = if @from <= @to { (low, high) } else { (high, low) }
  self = Leg { ..self, from, to }
}

// Returns the legs in the order that they were drawn, with a hook at either end if there is one.
pub fn find_legs(points: [Point], snap: Snap) -> List<Leg> {
  pen = Pen(points, snap)
  spans = find_spans(pen.turns, snap)
  var legs: List<Leg> = match spans {
    [] => return []
    [only] => [pen.only_leg(only.axis)]
    [first, .., last] => [pen.first_leg(first)]
      + spans[1..spans.size - 1].map(span => pen.middle_leg(span))
      + [pen.last_leg(last)]
  }

  // A shaky span can stop short of its corner, and so miss a wall that's there.
  for index in 1..legs.size {
    legs[index - 1].reach(legs[index].at)
    legs[index].reach(legs[index - 1].at)
  }

  (press, release) = tips_of(legs)
  if press.is_hooked { legs.insert(0, hook(press).reversed()) }
  if release.is_hooked { legs.push(hook(release)) }
  legs
}

// Returns where the pen was pressed and where it was let go.
pub fn tips_of(legs: [Leg]) -> (Tip, Tip) {
  [press, release] = legs.flat_map(leg => leg.tips) else panic("a stroke has two ends")
  (press, release)
}

// Returns the leg that leads square off a tip's line to its point.
fn hook(tip: Tip) -> Leg {
  Leg { axis: tip.axis.other(), at: tip.along(), from: tip.at, to: tip.across(), is_hook: true }
}

// A stroke's points, and the turns among them. `kept` has each turn's index among the points.
type Pen { points: [Point], kept: List<Size>, turns: List<Point>, snap: Snap }

fn Pen.new(points: [Point], snap: Snap) -> Pen {
  kept = find_turns(points)
  turns = kept.map(index => points[index])
  Pen { points, kept, turns, snap }
}

fn Pen.first_leg(self, span: Span) -> Leg {
  (axis, path) = (span.axis, @turns[..span.last + 1])
  at = @steady_to_corner(span) else end_line(path, axis, @snap)
  leg_along(path, axis, at, [tip_on(path, axis, at)])
}

fn Pen.middle_leg(self, span: Span) -> Leg {
  Span { axis, first, last } = span
  at = @steady_to_corner(span) else median(@points[@kept[first]..@kept[last] + 1], axis)
  leg_along(@turns[first..last + 1], axis, at, [])
}

fn Pen.last_leg(self, span: Span) -> Leg {
  path = @turns[span.first..]
  release = @tip_of(path.reversed(), span.axis)
  leg_along(path, span.axis, release.at, [release])
}

// A leg that's both first and last takes its line from the press. Whether its other end has a hook
// is judged from that end, so that a slant isn't taken for one.
fn Pen.only_leg(self, axis: Axis) -> Leg {
  (press, release) = (@tip_of(@turns, axis), @tip_of(@turns.reversed(), axis))
  leg_along(@turns, axis, press.at, [press, Tip { ..release, at: press.at }])
}

// Returns the tip that a path begins at, where that path is the whole of a leg.
fn Pen.tip_of(self, path: [Point], axis: Axis) -> Tip {
  tip_on(path, axis, steady_line(path, axis) else end_line(path, axis, @snap))
}

// Returns the steady line of a span that another follows. A twitch can end a span before its
// corner, so the whole leg is tried first. If the corner is rounded, the span alone may still be
// steady, but a short run there is only part of a slant.
fn Pen.steady_to_corner(self, span: Span) -> Coordinate? {
  Span { axis, first, last } = span
  corner = last + last_near_start(@turns[last..], axis.other(), @snap)
  steady_line(@turns[first..corner + 1], axis)
    else steady_line(@turns[first..last + 1], axis, least_move(@snap))
}

fn leg_along(path: [Point], axis: Axis, at: Coordinate, take tips: List<Tip>) -> Leg {
  Leg { axis, at, from: path[0].along(axis), to: path[path.size - 1].along(axis), tips }
}

// Returns the tip that a path begins at, given its leg's line.
fn tip_on(path: [Point], axis: Axis, at: Coordinate) -> Tip {
  point = path[0]
  inward = (path[path.size - 1].along(axis) - point.along(axis)).sign()
  Tip { point, axis, at, inward, is_hooked: point.across(axis) != at }
}

// Returns the index of each point but those that a horizontal or vertical move only passes through,
// so that it makes no difference how often such a move was sampled.
fn find_turns(points: [Point]) -> List<Size> {
  var kept = List<Size>()
  for index, point in points {
    if kept.last_items(2) is [a, b] and is_on_the_way(points[a], points[b], point) {
      _ = kept.pop()
    }

    kept.push(index)
  }

  kept
}

fn is_on_the_way(from: Point, point: Point, to: Point) -> Bool {
  (from.x == to.x or from.y == to.y)
    and min(from.x, to.x) <= point.x <= max(from.x, to.x)
    and min(from.y, to.y) <= point.y <= max(from.y, to.y)
}

// The points from `first` to `last` head mostly along one axis.
data Span { axis: Axis, first: Size, last: Size }

fn find_spans(points: [Point], snap: Snap) -> List<Span> {
  var spans = List<Span>(), anchor = 0
  for index, point in points {
    axis = main_axis(points[anchor], point)
    if distance(points[anchor], point, axis) < least_move(snap) { continue }

    if spans.last()?.axis == axis {
      spans[spans.size - 1].last = index
    } else if spans.last() is some(span) and span.leads_straight_to(points, index, snap) {
      // Near a diagonal, shake or rounding tips a move onto the other axis though the pen hasn't
      // turned. Only the first span may change its axis, since the others have to alternate.
      spans[spans.size - 1].last = index
      if spans.size == 1 { spans[0].axis = main_axis(points[0], point) }
    } else {
      spans.push(Span { axis, first: anchor, last: index })
    }

    anchor = index
  }

  spans
}

fn main_axis(from: Point, to: Point) -> Axis {
  if (to.x - from.x).abs() >= (to.y - from.y).abs() { :horizontal } else { :vertical }
}

// Whether the pen goes on from the span to a later point without leaving the line from the span's
// start to that point. An exactly square corner is always a turn, however small.
fn Span.leads_straight_to(self, points: [Point], index: Size, snap: Snap) -> Bool {
  (from, before, to) = (points[@first], points[@last - 1], points[index])
  if points[@last] == Point.on_line(@axis, before.across(@axis), to.along(@axis)) { return false }

  // Even with no shake, rounding to the grid can put a point 2 off a diagonal.
  most = max(snap, 2) * distance(from, to, main_axis(from, to))
  points[@last..index].all(point => {
    ((point.x - from.x) * (to.y - from.y) - (point.y - from.y) * (to.x - from.x)).abs() <= most
  })
}

// Returns the first line that the pen keeps to exactly for most of the path, in one run or several.
// Half wouldn't do, because the grid can round a slight slant into a run that long.
fn steady_line(path: [Point], axis: Axis, least: Int = 0) -> Coordinate? {
  var runs = List<Segment>()
  for index in 1..path.size {
    (a, b) = (path[index - 1], path[index])
    if a.across(axis) != b.across(axis) { continue }
    if Segment.on_line(axis, a.across(axis), a.along(axis), b.along(axis)) is some(run) {
      runs.push(run)
    }
  }

  // The runs are joined first, so that a stretch that's passed twice counts once.
  var covered = Map<Coordinate, Int>()
  for run in network.join(runs) { covered.get_or_insert(run.at, 0) += run.length() }

  needed = max(least, 2 * spread(path, axis) / 3 + 1)
  runs.first_where(run => covered[run.at] >= needed)?.at
}

// Returns the line for an unsteady path that begins at an end of the stroke. People aim where they
// press and let go, so it goes through that point, unless the pen hooks onto another line.
fn end_line(path: [Point], axis: Axis, snap: Snap) -> Coordinate {
  line_past_hook(path, axis, snap) else path[0].across(axis)
}

// Returns the line that the pen sets off along, if the path begins with a hook. That goes aside by
// more than the rest of the path shakes, and farther aside than ahead, which a slant doesn't.
fn line_past_hook(path: [Point], axis: Axis, snap: Snap) -> Coordinate? {
  (tip, side) = (path[0], axis.other())
  first = last_near_start(path, axis, snap)
  last = path.size - 1 - last_near_start(path.reversed(), axis, snap)
  rest = path[first..max(first, last) + 1]

  // A rest that's short or wide may be a slant, and a shaky one can stray aside as a hook does.
  is_level = spread(rest, axis) >= least_move(snap) and spread(rest, side) < snap
  (shake, margin) = if is_level { (spread(rest, side) + 1, 0) } else { (snap, snap) }
  is_sharp = path[..first + 1].any(point => {
    distance(tip, point, side) > max(shake, distance(tip, point, axis) + margin)
  })

  if is_sharp and distance(tip, rest[0], side) > shake { rest[0].across(axis) } else { none }
}

// Returns the index of the last point before the pen has set off along the axis.
fn last_near_start(path: [Point], axis: Axis, snap: Snap) -> Size {
  (path.find_where(point => distance(path[0], point, axis) >= least_move(snap)) else path.size) - 1
}

fn median(samples: [Point], axis: Axis) -> Coordinate {
  samples.map(point => point.across(axis)).sorted()[samples.size / 2]
}

fn distance(a: Point, b: Point, axis: Axis) -> Int { (a.along(axis) - b.along(axis)).abs() }
