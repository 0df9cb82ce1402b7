// Works out where a drawn stroke stops at each of its two ends.
//
// A stop is a distance along the leg that a tip ends. It depends on the line that the leg is drawn
// on, which may not be the pen's, so that's passed in as `line`.
import ./geometry { Axis, Coordinate, Point }
import ./nearby { Nearby, nearest }

// Where the pen was pressed or let go.
pub data Tip {
  point: Point,
  axis: Axis,       // The axis of the leg that it ends, not counting a hook.
  at: Coordinate,   // The line that the pen took that leg along.
  inward: Int,      // The sign of the way from here along that leg, or 0 if there is none.
  is_hooked: Bool,  // Whether a hook leads from that line to the point.
}

pub fn Tip.along(self) -> Coordinate { @point.along(@axis) }

pub fn Tip.across(self) -> Coordinate { @point.across(@axis) }

// Returns the lowest and highest places that the tip and its hook reach, across its leg.
pub fn Tip.extent(self) -> (Coordinate, Coordinate) {
  if @is_hooked { (min(@at, @across()), max(@at, @across())) } else { (@at, @at) }
}

// Returns the same end of the stroke, as one of the line that crosses its leg there.
pub fn Tip.turned(self, line: Coordinate) -> Tip {
  point = Point.on_line(@axis, line, @along())
  Tip { point, axis: @axis.other(), at: @along(), inward: 0, is_hooked: false }
}

// Returns how far the tip is from a line that crosses its leg.
pub fn Tip.miss(self, line: Coordinate) -> Int { (line - @along()).abs() }

// Returns the stop on the nearest wall across the leg's path, up to `snap` short of it or past it.
pub fn Tip.wall_across(self, line: Coordinate, nearby: Nearby) -> Coordinate? {
  across = nearby.walls.filter(wall => wall.axis != @axis and wall.from <= line <= wall.to)
  nearest(across.map(wall => wall.at), @along(), nearby.snap)
}

// Returns the stop that lines up with a wall nearby, which it needn't touch. But a tip that's on a
// wall isn't taken off it.
pub fn Tip.lined_up_stop(self, line: Coordinate, nearby: Nearby) -> Coordinate? {
  (low, high) = @extent()
  near_pen = @guides(low, high, nearby)
  if @is_hooked { return near_pen.first() }

  stops = @guides(line, line, nearby) + near_pen
  first = try stops.first()
  turned = @turned(line)
  if not turned.lines_up_on_wall(@along(), nearby) { return first }
  stops.first_where(stop => turned.lines_up_on_wall(stop, nearby))
}

// Whether the leg would touch a wall here, by either of those two stops.
pub fn Tip.ends_on_wall(self, line: Coordinate, nearby: Nearby) -> Bool {
  @wall_across(line, nearby) is not none or @lines_up_on_wall(line, nearby)
}

// Whether the leg would touch a wall here, if it stopped at its first guide.
pub fn Tip.lines_up_on_wall(self, line: Coordinate, nearby: Nearby) -> Bool {
  stop = @guides(line, line, nearby).first() else @along()
  nearby.has_wall_at(Point.on_line(@axis, line, stop))
}

// Returns the stops that would line up with walls, looking across the leg from `low` to `high`.
fn Tip.guides(self, low: Coordinate, high: Coordinate, nearby: Nearby) -> List<Coordinate> {
  nearby.guides(@axis.other(), @along(), low, high)
}

// Returns the stop of a leg that joins the end of a wall, which is so far along it. Like any other,
// it goes on to a wall across its path if that's nearer to the tip.
pub fn Tip.bridge_stop(self, line: Coordinate, end: Coordinate, nearby: Nearby) -> Coordinate {
  across = @wall_across(line, nearby) else return end
  if (across - end) * @inward < 0 and @miss(across) < @miss(end) { across } else { end }
}

// Returns the stop of a hook that leads along the axis from a corner to an end. It may be what
// closes a loop, but must never be left as a stub. So it stops on the wall that's nearest to that
// end, and if it gets to none, at the corner.
pub fn hook_stop(axis: Axis, corner: Point, end: Coordinate, nearby: Nearby) -> Coordinate {
  (line, from) = (corner.across(axis), corner.along(axis))
  var best = from
  for wall in nearby.walls {
    if not (wall.start().across(axis) <= line <= wall.end().across(axis)) { continue }
    stop = end.clamp(wall.start().along(axis), wall.end().along(axis))
    is_reached = min(from, end - nearby.snap) <= stop <= max(from, end + nearby.snap)
    if is_reached and (stop - end).abs() < (best - end).abs() { best = stop }
  }

  best
}
