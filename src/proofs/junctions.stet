// Shows that a walk along walls turns as it would on squared paper.
part of junctions

// A heading that may have gone past a whole turn.
pub spec fn turned(heading: Int, turns: Int) -> Int {
  if heading + turns >= 4 { heading + turns - 4 } else { heading + turns }
}

// The unit that leaves a point on a heading. A point is named by the cell whose lowest corner it
// is.
pub spec fn arm(point: Cell, heading: Int) -> Unit {
  match heading {
    0 => Unit { axis: :horizontal, at: point.y, along: point.x }
    1 => Unit { axis: :vertical, at: point.x, along: point.y }
    2 => Unit { axis: :horizontal, at: point.y, along: point.x - 1 }
    else => Unit { axis: :vertical, at: point.x, along: point.y - 1 }
  }
}

pub spec fn wall_on(walls: [Segment], unit: Unit) -> Int? {
  walls.find_where(wall => has_unit(wall, unit))
}

// The side on which a walk leaves a point on a heading, if there's a wall that way.
pub spec fn side_leaving(walls: [Segment], point: Cell, heading: Int) -> Int? {
  wall = try wall_on(walls, arm(point, heading))
  if heading == 0 or heading == 3 { 2 * wall + 1 } else { 2 * wall }
}

pub spec fn back_of(side: Int) -> Int {
  if side % 2 == 0 { side + 1 } else { side - 1 }
}

// The side on which a walk leaves a point, when it has arrived on this side and heading.
pub spec fn side_after(walls: [Segment], side: Int, point: Cell, heading: Int) -> Int {
  side_leaving(walls, point, turned(heading, 1))
    else side_leaving(walls, point, heading)
    else side_leaving(walls, point, turned(heading, 3))
    else back_of(side)
}

pub spec fn step_on(wall: Segment, is_high: Bool) -> Step {
  if (wall.axis == :horizontal) == is_high {
    Step { from: wall.start(), to: wall.end(), heading: if is_high { 0 } else { 1 } }
  } else {
    Step { from: wall.end(), to: wall.start(), heading: if is_high { 3 } else { 2 } }
  }
}

pub spec fn step_of(walls: [Segment], side: Int) -> Step {
  require 0 <= side < 2 * walls.size

  step_on(walls[side / 2], side % 2 == 1)
}

// What `Junctions.next` returns, going by the walls alone.
pub spec fn next_side(walls: [Segment], side: Int) -> Int {
  opaque

  require 0 <= side < 2 * walls.size
  claim 0 <= result <= 2 * walls.size - 1

  step = step_of(walls, side)
  side_after(walls, side, cell_at(step.to), step.heading)
}

pub spec fn Junctions.are_of(self, walls: [Segment]) -> Bool {
  @steps.size == 2 * walls.size and every side, step in @steps { step == step_of(walls, side) }
}

spec fn exit_among(steps: [Step], point: Point, heading: Int) -> Int? {
  steps.find_last_where(step => step.from == point and step.heading == heading)
}

spec fn lists_exits(exits: Map<Point, Exits>, steps: [Step]) -> Bool {
  (every step in steps { exits.has(step.from) }) and every point, sides in exits {
    every heading in 0..4 { sides[heading] == exit_among(steps, point, heading) }
  }
}

spec fn next_among(steps: [Step], side: Int) -> Int {
  require 0 <= side < steps.size

  Step { to, heading, .. } = steps[side]
  exit_among(steps, to, turned(heading, 1))
    else exit_among(steps, to, heading)
    else exit_among(steps, to, turned(heading, 3))
    else back_of(side)
}

// Where one wall ends, any other that's there ends too.
proof fn exit_is_on_arm(junctions: Junctions, walls: [Segment], side: Int, heading: Int) {
  require is_network(walls), junctions.are_of(walls)
  require 0 <= side < 2 * walls.size, 0 <= heading < 4

  spec point = step_of(walls, side).to
  claim exit_among(junctions.steps, point, heading) == side_leaving(walls, cell_at(point), heading)

  starts_at_junction(walls, side, heading)
}

pub proof fn starts_at_junction(walls: [Segment], side: Int, heading: Int) {
  require is_network(walls), 0 <= side < 2 * walls.size, 0 <= heading < 4

  spec point = step_of(walls, side).to
  claim if side_leaving(walls, cell_at(point), heading) is some(exit) {
    0 <= exit < 2 * walls.size
      and step_of(walls, exit).from == point
      and step_of(walls, exit).heading == heading
  }
}

pub proof fn Junctions.next_is_on_paper(self, walls: [Segment], side: Int) {
  require is_network(walls), @are_of(walls), 0 <= side < 2 * walls.size
  claim next_among(@steps, side) == next_side(walls, side)
  claim @steps[back_of(side)].from == @steps[side].to

  heading = step_of(walls, side).heading
  exit_is_on_arm(self, walls, side, turned(heading, 1))  // To the left.
  exit_is_on_arm(self, walls, side, heading)             // Straight on.
  exit_is_on_arm(self, walls, side, turned(heading, 3))  // To the right.
}
