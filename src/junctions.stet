// Walks along walls from junction to junction.
//
// Each wall has two sides, numbered from its index. A side is walked with the space that it faces
// on the left, taking x to the right and y upward. So a walk goes counterclockwise around a room.
part proofs/junctions

import ./cells { Cell, cell_at }
import ./geometry { Point, Segment }
import ./network { Unit, has_unit, is_network }

pub type Side = Size

// The side of a wall that faces lower coordinates.
pub fn low_side(wall: Size) -> Side { 2 * wall }

pub fn high_side(wall: Size) -> Side { 2 * wall + 1 }

pub fn opposite(side: Side) -> Side {
  claim result == back_of(side)

  side ^ 1
}

// Counts quarter turns counterclockwise from the direction of increasing x.
type Heading = Int where 0 <= it < 4

pub data Step { from: Point, to: Point, heading: Heading }

// The sides that leave a junction, by their heading.
type Exits = [Side?; 4]

pub type Junctions { pub readonly steps: List<Step>, exits: Map<Point, Exits> }
  claim lists_exits(@exits, @steps)

pub Junctions is Equal

// The walls have to meet only at junctions.
pub fn Junctions.new(walls: [Segment]) -> Junctions {
  claim result.are_of(walls)

  steps = walls.flat_map(steps_along)
  var exits = Map<Point, Exits>()
  for side, step in steps {
    invariant lists_exits(exits, steps[..side])

    exits.get_or_insert(step.from, [none; 4])[step.heading] = side
  }

  Junctions { steps, exits }
}

// Returns the steps for a wall's low side and its high side.
fn steps_along(wall: Segment) -> List<Step> {
  (start, end) = (wall.start(), wall.end())
  match wall.axis {
    :horizontal => [
      Step { from: end, to: start, heading: 2 },
      Step { from: start, to: end, heading: 0 },
    ]
    :vertical => [
      Step { from: start, to: end, heading: 1 },
      Step { from: end, to: start, heading: 3 },
    ]
  }
}

// Returns the side that carries on around the same space: the one that's farthest to the left, or
// at a free end the back of the same wall.
pub fn Junctions.next(self, side: Side) -> Side {
  proved require side < @steps.size and @steps.size <= 1 << 32,
    any back in @steps { back.from == @steps[side].to }
  claim never panics
  claim result == next_among(@steps, side)

  @first_exit(side, [1, 0, 3], _ => true) else opposite(side)
}

// Returns the side that carries on around the same loop, among those that are accepted. Where a
// room touches itself at a corner, turning right keeps the two loops there apart.
pub fn Junctions.next_in_loop(self, side: Side, accepts: fn(Side) -> Bool) -> Side {
  @first_exit(side, [3, 0, 1], accepts) else panic("a room's boundary has no loose end")
}

// Tries each number of left turns at the end of a side, and returns the first exit that's accepted.
fn Junctions.first_exit(self, side: Side, turns: [Heading; 3], accepts: fn(Side) -> Bool) -> Side? {
  step = @steps[side]
  exits = @exits.get(step.to) else panic("a wall's other side leaves from its end")
  for turn in turns {
    if exits[(step.heading + turn) % 4] is some(exit) and accepts(exit) { return exit }
  }

  none
}
