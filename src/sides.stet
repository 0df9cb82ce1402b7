// Decides which line a side of a drawn stroke goes on.
//
// The pen may pass along one side of a room several times. Those passes snap together, since a loop
// would come apart if they snapped to different walls.
import ./geometry { Axis, Coordinate, Segment, Snap }
import ./legs { Leg }
import ./nearby { Nearby }
import ./tips { Tip }

// The pen was on the line `at`, between `low` and `high`.
pub data Pass { axis: Axis, at: Coordinate, low: Coordinate, high: Coordinate }

pub fn Pass.along(leg: Leg) -> Pass {
  Pass { axis: leg.axis, at: leg.at, low: leg.low(), high: leg.high() }
}

// Returns where a tip is on the line that crosses its leg there.
pub fn Pass.across(tip: Tip) -> Pass {
  (low, high) = tip.extent()
  Pass { axis: tip.axis.other(), at: tip.along(), low, high }
}

// Whether the two are in line and touch, give or take `snap`.
pub fn Pass.carries_on(self, other: Pass, snap: Snap) -> Bool {
  @axis == other.axis
    and other.at - snap <= @at <= other.at + snap
    and @low <= other.high + snap
    and other.low <= @high + snap
}

// All the passes along one side, taken as one, and the stroke's tips that are on it.
pub type Side { whole: Pass, tips: List<Tip>, is_passed_once: Bool }

// Returns the side that a leg makes with any later ones that carry it on.
pub fn Side.of_leg(leg: Leg, later: [Leg], snap: Snap) -> Side {
  pass = Pass.along(leg)
  join(pass, leg.tips, leg.is_hook, legs_carrying_on(pass, later, snap))
}

// Returns the side that later legs make through a tip, if any do. The tip's own leg is on `line`.
pub fn Side.through_tip(tip: Tip, line: Coordinate, later: [Leg], snap: Snap) -> Side? {
  pass = Pass.across(tip)
  others = legs_carrying_on(pass, later, snap)
  if others.is_empty() { return none }
  join(pass, if tip.is_hooked { [] } else { [tip.turned(line)] }, tip.is_hooked, others)
}

fn legs_carrying_on(pass: Pass, legs: [Leg], snap: Snap) -> List<Leg> {
  legs.filter(leg => Pass.along(leg).carries_on(pass, snap))
}

// A side is where its first pass is, unless that's a hook, which is too short to say.
fn join(first: Pass, take tips: List<Tip>, is_hook: Bool, others: [Leg]) -> Side {
  var side = Side { whole: first, tips, is_passed_once: others.is_empty() }
  if is_hook and others.first() is some(other) { side.whole.at = other.at }
  for other in others {
    side.whole.low = min(side.whole.low, other.low())
    side.whole.high = max(side.whole.high, other.high())
    side.tips.extend(other.tips)
  }

  side
}

// Returns the line that a side is drawn on. The first of these that applies decides.
// 1. It draws over a wall that's beside it all the way, since any other line would make a sliver.
// 2. It lines up with a wall that's near any part of it.
// 3. It stays where the pen was.
pub fn Side.line(self, nearby: Nearby) -> Coordinate {
  guides = @guides(nearby)
  if guides.is_empty() { return @whole.at }  // No wall is near, so there's no need to look again.

  @wall_to_draw_over(nearby) else @guide_to_follow(guides, nearby) else @whole.at
}

// A side may leave a wall that it only carries on for this, but not one that's across its path.
fn Side.wall_to_draw_over(self, nearby: Nearby) -> Coordinate? {
  stretch = try @stretch()
  if stretch.length() <= nearby.snap { return none }  // Any wall near so short a side would count.

  attached = @tips.filter(tip => tip.wall_across(stretch.at, nearby) is not none)
  nearby.walls_beside(stretch)
    .first_where(line => attached.all(tip => tip.ends_on_wall(line, nearby)))
}

// A side that's passed only once looks for guides where the pen was aimed, and then all along.
fn Side.guides(self, nearby: Nearby) -> List<Coordinate> {
  Pass { axis, at, low, high } = @whole
  all_along = nearby.guides(axis, at, low, high)
  if @is_passed_once and @tips.first() is some(tip) {
    return nearby.guides(axis, at, tip.along(), tip.along()) + all_along
  }

  all_along
}

// A guide that's past the end of a wall that the stroke ends on would leave a gap there.
fn Side.guide_to_follow(self, guides: [Coordinate], nearby: Nearby) -> Coordinate? {
  attached = @tips.filter(tip => @is_attached(tip, @whole.at, nearby))
  guides.first_where(line => attached.all(tip => @is_attached(tip, line, nearby)))
}

// A leg that the pen went all the way back along has no path for a wall to be across.
fn Side.is_attached(self, tip: Tip, line: Coordinate, nearby: Nearby) -> Bool {
  if @stretch() is none {
    tip.lines_up_on_wall(line, nearby)
  } else {
    tip.ends_on_wall(line, nearby)
  }
}

fn Side.stretch(self) -> Segment? {
  Segment.on_line(@whole.axis, @whole.at, @whole.low, @whole.high)
}
