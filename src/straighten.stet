// Turns the path of a pen into horizontal and vertical segments that meet the walls near them.
import ./bridging { bridge }
import ./geometry { Axis, Coordinate, Point, Segment, Snap }
import ./legs { Leg, find_legs, tips_of }
import ./nearby { Nearby }
import ./sides { Pass, Side }
import ./tips { Tip, hook_stop }

// Returns a segment for each leg of the path, with each starting where the one before it ends. A
// stroke that joins the ends of two walls may have more, which lengthen those walls.
//
// The rules for snapping come in this order, and each function that's named lists its own.
// 1. A straight stroke between two walls' ends joins them (`bridge`), and nothing below applies.
// 2. In the order that they were drawn, each leg gets a line (`Layout.line_of_leg`), and each tip
//    gets a stop (`Layout.stop_at_tip`), unless the pen comes back round a corner behind the press
//    (`Layout.first_start`). They snap to the stroke's earlier legs as to any wall.
// 3. A hook at either end is cut back (`trim_hooks`).
pub fn straighten(points: [Point], walls: [Segment], snap: Snap) -> List<Segment> {
  legs = find_legs(points, snap)
  if legs.is_empty() { return [] }

  nearby = Nearby { walls, snap }
  bridge(legs, nearby) else trim_hooks(place_legs(legs, nearby), nearby)
}

// A leg as it's drawn, once its line and its two ends have been snapped.
data Piece { axis: Axis, at: Coordinate, from: Coordinate, to: Coordinate, is_hook: Bool }

fn Piece.segment(self) -> Segment? { Segment.on_line(@axis, @at, @from, @to) }

fn place_legs(legs: [Leg], nearby: Nearby) -> List<Piece> {
  (press, release) = tips_of(legs)
  var layout = Layout { walls: copy nearby.walls, snap: nearby.snap }, pieces = List<Piece>()
  var at = layout.first_line(legs, press)
  var from = layout.first_start(legs, press, at)
  for index, leg in legs {
    to = layout.end_before(legs[index + 1..], release, at)
    piece = Piece { axis: leg.axis, at, from, to, is_hook: leg.is_hook }
    if piece.segment() is some(segment) { layout.walls.push(segment) }
    pieces.push(piece)
    from = at
    at = to
  }

  pieces
}

// The walls with the pieces so far, and the line that each pass so far has been given.
type Layout { walls: List<Segment>, snap: Snap, given: List<(Pass, Coordinate)> = [] }

fn Layout.nearby(self) -> Nearby { Nearby { walls: @walls, snap: @snap } }

// Returns the line that a leg is drawn on. The first of these that applies decides.
// 1. It follows an earlier pass along the same side.
// 2. It snaps together with any later ones (`Side.line`).
fn Layout.line_of_leg(edit self, leg: Leg, later: [Leg]) -> Coordinate {
  pass = Pass.along(leg)
  @follow_earlier(pass) else @give(pass, Side.of_leg(leg, later, @snap).line(@nearby()))
}

// Returns where a leg that's drawn on `line` stops at a tip. A slip makes no difference to which of
// these applies, and the first that does decides.
// 1. The stroke has passed here before, or will again, so it closes on its own wall.
// 2. It stops on the nearest wall across its path.
// 3. It lines up with a wall that it doesn't touch.
// 4. It stops where the pen did.
fn Layout.stop_at_tip(edit self, tip: Tip, line: Coordinate, later: [Leg]) -> Coordinate {
  pass = Pass.across(tip)
  @follow_earlier(pass)
    else @meet_later(tip, line, later)
    else tip.wall_across(line, @nearby())
    else @give(pass, tip.lined_up_stop(line, @nearby()) else tip.along())
}

// Gives a pass the line of an earlier one that it carries on. It's kept with that one's `at`, so
// that a spiral can't pull leg after leg onto one line.
fn Layout.follow_earlier(edit self, pass: Pass) -> Coordinate? {
  (earlier, line) = try @given.first_where(((other, _)) => other.carries_on(pass, @snap))
  @give(Pass { ..pass, at: earlier.at }, line)
}

// Gives a tip the line of the side that later legs make through it, which they'll then follow.
fn Layout.meet_later(edit self, tip: Tip, line: Coordinate, later: [Leg]) -> Coordinate? {
  side = try Side.through_tip(tip, line, later, @snap)
  @give(Pass.across(tip), side.line(@nearby()))
}

fn Layout.give(edit self, pass: Pass, line: Coordinate) -> Coordinate {
  @given.push((pass, line))
  line
}

// Returns the first leg's line. If that leg is a slip, it lies where the next one stops.
fn Layout.first_line(edit self, legs: [Leg], press: Tip) -> Coordinate {
  if not legs[0].is_slip(@snap) { return @line_of_leg(legs[0], legs[1..]) }

  next_line = Side.of_leg(legs[1], legs[2..], @snap).line(@nearby())
  @stop_at_tip(press, next_line, legs[1..])
}

// Returns where the first leg begins, when it's on this line. If the pen comes back round a corner
// behind the press, it begins at that corner, and so can't leave a gap or a stub there.
fn Layout.first_start(edit self, legs: [Leg], press: Tip, line: Coordinate) -> Coordinate {
  first = legs[0]
  (along, heading) = (press.point.along(first.axis), first.heading())
  for index in 2..legs.size {
    (before, leg) = (legs[index - 1], legs[index])
    if Pass.along(leg).carries_on(Pass.along(first), @snap) and leg.heading() == heading {
      if (along - before.at) * heading >= 0 { return @line_of_leg(before, legs[index..]) }
    }
  }

  if press.is_hooked { along } else { @stop_at_tip(press, line, legs[1..]) }
}

// Returns where a leg on this line ends, which is on the line of the next if there is one.
fn Layout.end_before(edit self, later: [Leg], release: Tip, line: Coordinate) -> Coordinate {
  match later {
    [] if release.is_hooked => release.across()
    [next, ..] if not next.is_slip(@snap) => @line_of_leg(next, later[1..])
    else => @stop_at_tip(release, line, [])
  }
}

// Returns the pieces' segments, with a hook at either end cut back to a wall or to nothing.
fn trim_hooks(take pieces: List<Piece>, nearby: Nearby) -> List<Segment> {
  (first, last) = (pieces[0], pieces[pieces.size - 1])
  if last.is_hook {
    pieces[pieces.size - 1].to = trimmed_end(last, pieces, nearby)
  }

  if first.is_hook {
    pieces[0].from = trimmed_end(Piece { ..first, from: first.to, to: first.from }, pieces, nearby)
  }

  pieces.filter_map(piece => piece.segment())
}

// A hook may stop on the stroke's own walls, but two that lay along each other would be a stub.
fn trimmed_end(hook: Piece, pieces: [Piece], nearby: Nearby) -> Coordinate {
  others = pieces.filter(piece => not piece.is_hook or piece.axis != hook.axis)
  walls = nearby.walls + others.filter_map(piece => piece.segment())
  corner = Point.on_line(hook.axis, hook.at, hook.from)
  hook_stop(hook.axis, corner, hook.to, Nearby { walls, snap: nearby.snap })
}
