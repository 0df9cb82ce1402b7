// The two ends of a drawn stroke.
import ./geometry { Axis, Coordinate, Point }
import ./nearby { Nearby, line_across }

// Where the pen was pressed or let go.
pub data Tip {
  point: Point,
  axis: Axis,       // The axis of the leg that it ends, not counting a hook.
  at: Coordinate,   // The line that the pen took that leg along.
  inward: Int,      // The sign of the way from here along that leg.
  is_hooked: Bool,  // Whether a hook leads from that line to the point.
}

pub fn Tip.along(self) -> Coordinate { @point.along(@axis) }

pub fn Tip.across(self) -> Coordinate { @point.across(@axis) }

// Returns how far the tip is from a line that crosses its leg.
pub fn Tip.miss(self, line: Coordinate) -> Int { (line - @along()).abs() }

// Returns the stop on the nearest wall across the leg's path, up to `snap` short of it or past it.
pub fn Tip.wall_across(self, line: Coordinate, nearby: Nearby) -> Coordinate? {
  line_across(nearby.walls, @axis, Point.on_line(@axis, line, @along()), nearby.snap)
}

// Returns the stop of a leg that joins the end of a wall, which is so far along it. Like any other,
// it goes on to a wall across its path if that's nearer to the tip.
pub fn Tip.bridge_stop(self, line: Coordinate, end: Coordinate, nearby: Nearby) -> Coordinate {
  across = @wall_across(line, nearby) else return end
  if (across - end) * @inward < 0 and @miss(across) < @miss(end) { across } else { end }
}

// Returns the stop of a hook that leads along the axis from a corner to an end. It may be what
// closes a loop, but must never be left as a stub. So it stops on the wall that's nearest to that
// end, and if it gets to none, at the corner.
pub fn hook_stop(axis: Axis, corner: Point, end: Coordinate, nearby: Nearby) -> Coordinate {
  (line, from) = (corner.across(axis), corner.along(axis))
  var best = from
  for wall in nearby.walls {
    if not (wall.start().across(axis) <= line <= wall.end().across(axis)) { continue }
    stop = end.clamp(wall.start().along(axis), wall.end().along(axis))
    is_reached = min(from, end - nearby.snap) <= stop <= max(from, end + nearby.snap)
    if is_reached and (stop - end).abs() < (best - end).abs() { best = stop }
  }

  best
}
