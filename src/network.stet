// Turns any heap of segments into walls that meet only at junctions.
//
// The result depends only on which parts of the grid are covered, and not on how they were drawn.
// So an edit can add and remove segments freely, and leave the tidying to this module.
part proofs/stretches

import ./geometry { Axis, Segment, holds }

// No two walls overlap, and where two touch at a right angle, both of them end.
pub spec fn meet_only_at_junctions(walls: [Segment]) -> Bool {
  are_apart(walls) and every a in walls {
    every b in walls { a.axis == b.axis or not meets_middle(a, b) }
  }
}

spec fn are_apart(walls: [Segment]) -> Bool {
  every index, a in walls {
    every b in walls[..index] {
      a.axis != b.axis or a.at != b.at or a.to <= b.from or b.to <= a.from
    }
  }
}

// Whether a wall on the other axis touches this one anywhere but at its ends.
spec fn meets_middle(wall: Segment, crosser: Segment) -> Bool {
  crosser.from <= wall.at <= crosser.to and wall.from < crosser.at < wall.to
}

// One unit of a grid line, from `along` to `along + 1`.
pub spec data Unit { axis: Axis, at: Int, along: Int }

pub spec fn has_unit(segment: Segment, unit: Unit) -> Bool {
  segment.axis == unit.axis and segment.at == unit.at and segment.from <= unit.along < segment.to
}

pub spec fn covers(segments: [Segment], unit: Unit) -> Bool {
  any segment in segments { has_unit(segment, unit) }
}

// Whether there's wall all the way along a stretch.
pub spec fn is_all_wall(walls: [Segment], stretch: Segment) -> Bool {
  every unit: Unit {
    if has_unit(stretch, unit) { covers(walls, unit) }
  }
}

pub spec fn is_within(part: Segment, whole: Segment) -> Bool {
  part.axis == whole.axis
    and part.at == whole.at
    and whole.from <= part.from
    and part.to <= whole.to
}

// Whether two stretches have a unit in common.
pub spec fn share_wall(a: Segment, b: Segment) -> Bool {
  a.axis == b.axis and a.at == b.at and max(a.from, b.from) < min(a.to, b.to)
}

pub spec fn is_on_one_wall(walls: [Segment], stretch: Segment) -> Bool {
  any wall in walls { is_within(stretch, wall) }
}

// Whether a wall on the other axis touches a stretch anywhere but at its ends.
pub spec fn has_junction_in(walls: [Segment], stretch: Segment) -> Bool {
  any wall in walls { wall.axis != stretch.axis and meets_middle(stretch, wall) }
}

// Whether the runs are all on the axis, in order, with gaps between those on one line.
spec fn are_runs(runs: [Segment], axis: Axis) -> Bool {
  every index, run in runs {
    run.axis == axis and every earlier in runs[..index] {
      earlier.at < run.at or (earlier.at == run.at and earlier.to < run.from)
    }
  }
}

spec fn is_in_order(runs: [Segment]) -> Bool {
  every index, run in runs {
    every earlier in runs[..index] { earlier.at <= run.at }
  }
}

// Whether the horizontal walls come first, and the vertical ones follow in order of `at`.
pub spec fn is_listed_in_order(walls: [Segment]) -> Bool {
  every index, wall in walls {
    every earlier in walls[..index] {
      earlier.axis == :horizontal or (wall.axis == :vertical and earlier.at <= wall.at)
    }
  }
}

// Whether walls are as `join` returns them.
pub spec fn is_network(walls: [Segment]) -> Bool {
  opaque
  meet_only_at_junctions(walls) and is_listed_in_order(walls)
}

spec fn precedes(a: Segment, b: Segment) -> Bool {
  if a.axis != b.axis { return a.axis == :horizontal }
  a.at < b.at or (a.at == b.at and a.to <= b.from)
}

spec fn are_in_sequence(walls: [Segment]) -> Bool {
  every index, wall in walls {
    every earlier in walls[..index] { precedes(earlier, wall) }
  }
}

// Whether the walls are fully in order, and only end where there's a gap or a junction.
pub spec fn are_whole(walls: [Segment]) -> Bool {
  opaque
  are_in_sequence(walls) and every stretch: Segment {
    is_on_one_wall(walls, stretch)
      == (is_all_wall(walls, stretch) and not has_junction_in(walls, stretch))
  }
}

// Returns the walls that cover the same ground as the segments. Each runs from one junction or free
// end to the next. The horizontal ones come first, and each kind is in order of `at`, then `from`.
pub fn join(segments: [Segment]) -> List<Segment> {
  claim meet_only_at_junctions(result)
  claim is_network(result)
  claim are_whole(result)
  claim every unit: Unit { covers(result, unit) == covers(segments, unit) }

  rows = straight_runs(segments, :horizontal)
  columns = straight_runs(segments, :vertical)
  walls = cut_runs(rows, columns) + cut_runs(columns, rows)
  proof cutting_leaves_whole_walls(walls, rows, columns)
  walls
}

// Merges the segments on one axis wherever they overlap or touch end to end.
fn straight_runs(segments: [Segment], axis: Axis) -> List<Segment> {
  claim are_runs(result, axis)
  claim every unit: Unit {
    covers(result, unit) == (unit.axis == axis and covers(segments, unit))
  }

  var sorted = segments.filter(segment => segment.axis == axis)
  sorted.sort_by(segment => (segment.at, segment.from))

  var runs = List<Segment>()
  for index, segment in sorted {
    invariant are_runs(runs, axis)
    invariant if runs.last() is some(last) {
      every later in sorted[index..] {
        last.at < later.at or (last.at == later.at and last.from <= later.from)
      }
    }

    invariant every unit: Unit { covers(runs, unit) == covers(sorted[..index], unit) }

    if runs.last() is some(last) and last.at == segment.at and segment.from <= last.to {
      runs[runs.size - 1] = Segment { ..last, to: max(last.to, segment.to) }
    } else {
      runs.push(segment)
    }
  }

  runs
}

// Cuts each run wherever one of the crossers, which are in order of `at`, touches it.
fn cut_runs(runs: [Segment], crossers: [Segment]) -> List<Segment> {
  proved require are_apart(runs), is_in_order(runs), is_in_order(crossers)
  claim are_apart(result), is_in_order(result)
  claim every wall in result {
    any run in runs { is_within(wall, run) }
  }

  claim every wall in result {
    every crosser in crossers { not meets_middle(wall, crosser) }
  }

  claim every unit: Unit { covers(result, unit) == covers(runs, unit) }
  claim if are_in_sequence(runs) { are_in_sequence(result) }
  claim cuts_only_at(result, runs, crossers)

  var walls = List<Segment>()
  for index, run in runs {
    invariant every wall in walls {
      any done in runs[..index] { is_within(wall, done) }
    }

    walls.append(cut_run(run, crossers))
  }

  walls
}

fn cut_run(run: Segment, crossers: [Segment]) -> List<Segment> {
  proved require is_in_order(crossers)
  claim are_apart(result)
  claim every wall in result { is_within(wall, run) }
  claim every wall in result {
    every crosser in crossers { not meets_middle(wall, crosser) }
  }

  claim every unit: Unit { covers(result, unit) == has_unit(run, unit) }
  claim are_in_sequence(result)
  claim cuts_only_at(result, [run], crossers)

  var walls = List<Segment>(), rest = run
  for index in crossers.partition_point(crosser => crosser.at <= run.from)..crossers.size {
    invariant is_within(rest, run) and rest.to == run.to and are_apart(walls)
    invariant every wall in walls { is_within(wall, run) and wall.to <= rest.from }

    invariant every other in crossers[..index] { not meets_middle(rest, other) }

    // A stretch that no crosser touches inside is never cut, so it's all done or all still to do.
    invariant every stretch: Segment {
      if is_within(stretch, run) and is_uncut(stretch, crossers) {
        is_on_one_wall(walls, stretch) or is_within(stretch, rest)
      }
    }

    crosser = crossers[index]
    if crosser.at >= run.to { break }
    if crosser.from <= run.at <= crosser.to and crosser.at > rest.from {
      walls.push(Segment { ..rest, to: crosser.at })
      rest = Segment { ..rest, from: crosser.at }
    }
  }

  walls.push(rest)
  walls
}

// Returns what's left of the walls without the parts that lie along the gaps.
pub fn without(walls: [Segment], gaps: [Segment]) -> List<Segment> {
  claim every unit: Unit {
    covers(result, unit) == (covers(walls, unit) and not covers(gaps, unit))
  }

  rows = straight_runs(gaps, :horizontal)
  columns = straight_runs(gaps, :vertical)
  walls.flat_map(wall => remainder(wall, if wall.axis == :horizontal { rows } else { columns }))
}

pub fn is_unbroken(walls: [Segment], stretch: Segment) -> Bool {
  claim result == is_all_wall(walls, stretch)

  bare = without([stretch], walls)
  prove if bare.first() is some(piece) {
    covers(bare, Unit { axis: piece.axis, at: piece.at, along: piece.from })
  }

  bare.is_empty()
}

// Returns the index of the wall that has all of a stretch.
pub fn wall_holding(walls: [Segment], stretch: Segment) -> Size? {
  proved require are_whole(walls)
  claim never panics
  claim (result is not none) == is_on_one_wall(walls, stretch)
  claim if result is some(index) { index < walls.size and is_within(stretch, walls[index]) }

  index = walls.partition_point(wall => comes_before(wall, stretch))
  if holds(try walls.get(index), stretch) { index } else { none }
}

// Whether `join` would list one segment before another, which it doesn't overlap.
fn comes_before(a: Segment, b: Segment) -> Bool {
  if a.axis == b.axis { (a.at, a.to) <= (b.at, b.from) } else { a.axis == :horizontal }
}

fn remainder(wall: Segment, gaps: [Segment]) -> List<Segment> {
  proved require are_runs(gaps, wall.axis)
  claim every unit: Unit {
    covers(result, unit) == (has_unit(wall, unit) and not covers(gaps, unit))
  }

  var pieces = List<Segment>(), from = wall.from
  first = gaps.partition_point(gap => (gap.at, gap.to) <= (wall.at, wall.from))
  for index in first..gaps.size {
    invariant wall.from <= from
    invariant every gap in gaps[..index] { (gap.at, gap.to) <= (wall.at, from) }
    invariant every gap in gaps[index..] {
      from == wall.from or (wall.at, from) < (gap.at, gap.from)
    }

    invariant every unit: Unit {
      covers(pieces, unit)
        == (has_unit(wall, unit) and unit.along < from and not covers(gaps, unit))
    }

    gap = gaps[index]
    if not gap.overlaps(wall) { break }
    if from < gap.from { pieces.push(Segment { ..wall, from, to: gap.from }) }
    from = gap.to
  }

  if from < wall.to { pieces.push(Segment { ..wall, from }) }
  pieces
}
