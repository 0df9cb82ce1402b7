// Shows that `join` ends a wall only at a gap or a junction, and so which stretches stay on one
// wall.
part of network

spec fn is_uncut(stretch: Segment, crossers: [Segment]) -> Bool {
  every crosser in crossers { not meets_middle(stretch, crosser) }
}

// Whether each stretch of a run is still in one piece, unless a crosser touches its middle.
spec fn cuts_only_at(walls: [Segment], runs: [Segment], crossers: [Segment]) -> Bool {
  every stretch: Segment {
    if is_on_one_wall(runs, stretch) and is_uncut(stretch, crossers) {
      is_on_one_wall(walls, stretch)
    }
  }
}

// Whether any wall leads away from a place on a stretch, to either side.
pub spec fn is_met_at(walls: [Segment], stretch: Segment, along: Int) -> Bool {
  covers(walls, Unit { axis: stretch.axis.other(), at: along, along: stretch.at - 1 })
    or covers(walls, Unit { axis: stretch.axis.other(), at: along, along: stretch.at })
}

// Whether a stretch has a junction depends only on which parts of the grid are covered.
pub proof fn junctions_are_met(walls: [Segment], stretch: Segment) {
  claim has_junction_in(walls, stretch)
    == any along in stretch.from + 1..stretch.to { is_met_at(walls, stretch, along) }

  if walls.first_where(wall => wall.axis != stretch.axis and meets_middle(stretch, wall))
      is some(wall) {
    prove is_met_at(walls, stretch, wall.at)
  }
}

// A run is followed by a gap, so the one that a stretch of wall begins in has all of it.
proof fn stretch_is_in_one_run(runs: [Segment], stretch: Segment) {
  require are_runs(runs, stretch.axis), is_all_wall(runs, stretch)
  claim is_on_one_wall(runs, stretch)

  first = Unit { axis: stretch.axis, at: stretch.at, along: stretch.from }
  if runs.first_where(run => has_unit(run, first)) is some(run) {
    prove not covers(runs, Unit { ..first, along: run.to })
  }
}

proof fn cutting_leaves_whole_walls(walls: [Segment], rows: [Segment], columns: [Segment]) {
  require are_runs(rows, :horizontal), are_runs(columns, :vertical)
  require are_in_sequence(walls), meet_only_at_junctions(walls)
  require every unit: Unit {
    covers(walls, unit) == (covers(rows, unit) or covers(columns, unit))
  }

  require cuts_only_at(walls, rows, columns), cuts_only_at(walls, columns, rows)
  claim are_whole(walls)

  prove every stretch: Segment {
    if is_all_wall(walls, stretch) and not has_junction_in(walls, stretch) {
      is_on_one_wall(walls, stretch)
    }
  } by {
    (runs, crossers) = if stretch.axis == :horizontal { (rows, columns) } else { (columns, rows) }
    stretch_is_in_one_run(runs, stretch)
    junctions_are_met(crossers, stretch)
  }
}

pub proof fn drawing_keeps_stretch(
  before: [Segment],
  drawn: [Segment],
  after: [Segment],
  stretch: Segment,
) {
  require are_whole(before), are_whole(after), is_on_one_wall(before, stretch)
  require every unit: Unit {
    covers(after, unit) == (covers(before, unit) or covers(drawn, unit))
  }

  claim is_on_one_wall(after, stretch) == not has_junction_in(drawn, stretch)

  junctions_are_met(after, stretch)
}

pub proof fn erasing_keeps_stretch(
  before: [Segment],
  gaps: [Segment],
  after: [Segment],
  stretch: Segment,
) {
  require are_whole(before), are_whole(after), is_on_one_wall(before, stretch)
  require every unit: Unit {
    covers(after, unit) == (covers(before, unit) and not covers(gaps, unit))
  }

  claim is_on_one_wall(after, stretch) == not any gap in gaps { share_wall(gap, stretch) }

  junctions_are_met(after, stretch)
  if gaps.first_where(gap => share_wall(gap, stretch)) is some(gap) {
    prove not covers(after, Unit { axis: gap.axis, at: gap.at, along: max(gap.from, stretch.from) })
  }
}

pub proof fn no_walls_are_whole() {
  claim are_whole([])

  prove every stretch: Segment { not is_all_wall([], stretch) } by {
    prove has_unit(stretch, Unit { axis: stretch.axis, at: stretch.at, along: stretch.from })
  }
}

// A line that's made of whole walls has all of a stretch of one wall, or none of it.
pub proof fn line_takes_all_or_none(
  walls: [Segment],
  chosen: [Segment],
  lines: [Segment],
  line: Segment,
  stretch: Segment,
) {
  require meet_only_at_junctions(walls), is_on_one_wall(walls, stretch)
  require every wall in chosen { walls.has(wall) and wall.axis == line.axis }
  require meet_only_at_junctions(lines), are_whole(lines), lines.has(line)
  require every unit: Unit { covers(lines, unit) == covers(chosen, unit) }
  claim is_within(stretch, line) or not share_wall(stretch, line)

  if share_wall(stretch, line) {
    shared = Unit { axis: line.axis, at: line.at, along: max(line.from, stretch.from) }
    prove covers(lines, shared)
    prove is_on_one_wall(chosen, stretch)
    junctions_are_met(lines, stretch)
    prove is_all_wall(lines, stretch) and not has_junction_in(lines, stretch)
    prove is_on_one_wall(lines, stretch)
  }
}
