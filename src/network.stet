// Turns any heap of segments into walls that meet only at junctions.
//
// The result depends only on which parts of the grid are covered, and not on how they were drawn.
// So an edit can add and remove segments freely, and leave the tidying to this module.
import ./geometry { Axis, Segment }

// Returns the walls that cover the same ground as the segments. Each runs from one junction or free
// end to the next. The horizontal ones come first, and each kind is in order of `at`, then `from`.
pub fn join(segments: [Segment]) -> List<Segment> {
  rows = straight_runs(segments, :horizontal)
  columns = straight_runs(segments, :vertical)
  cut_runs(rows, columns) + cut_runs(columns, rows)
}

// Merges the segments on one axis wherever they overlap or touch end to end.
fn straight_runs(segments: [Segment], axis: Axis) -> List<Segment> {
  var sorted = segments.filter(segment => segment.axis == axis)
  sorted.sort_by(segment => (segment.at, segment.from))

  var runs = List<Segment>()
  for segment in sorted {
    if runs.last() is some(last) and last.at == segment.at and segment.from <= last.to {
      runs[runs.size - 1] = Segment { ..last, to: max(last.to, segment.to) }
    } else {
      runs.push(segment)
    }
  }

  runs
}

// Cuts each run wherever one of the crossers, which are in order of `at`, touches it.
fn cut_runs(runs: [Segment], crossers: [Segment]) -> List<Segment> {
  var walls = List<Segment>()
  for run in runs { walls.append(cut_run(run, crossers)) }
  walls
}

fn cut_run(run: Segment, crossers: [Segment]) -> List<Segment> {
  var walls = List<Segment>(), rest = run
  for index in crossers.partition_point(crosser => crosser.at <= run.from)..crossers.size {
    crosser = crossers[index]
    if crosser.at >= run.to { break }
    if crosser.from <= run.at <= crosser.to and crosser.at > rest.from {
      walls.push(Segment { ..rest, to: crosser.at })
      rest = Segment { ..rest, from: crosser.at }
    }
  }

  walls.push(rest)
  walls
}

// Returns what's left of the walls without the parts that lie along the gaps.
pub fn without(walls: [Segment], gaps: [Segment]) -> List<Segment> {
  rows = straight_runs(gaps, :horizontal)
  columns = straight_runs(gaps, :vertical)
  walls.flat_map(wall => remainder(wall, if wall.axis == :horizontal { rows } else { columns }))
}

// The gaps are straight runs on the wall's axis.
fn remainder(wall: Segment, gaps: [Segment]) -> List<Segment> {
  var pieces = List<Segment>(), from = wall.from
  first = gaps.partition_point(gap => (gap.at, gap.to) <= (wall.at, wall.from))
  for gap in gaps[first..] {
    if not gap.overlaps(wall) { break }
    if from < gap.from { pieces.push(Segment { ..wall, from, to: gap.from }) }
    from = gap.to
  }

  if from < wall.to { pieces.push(Segment { ..wall, from }) }
  pieces
}
