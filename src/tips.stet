// The two ends of a drawn stroke.
import ./geometry { Axis, Coordinate, Point }

// Where the pen was pressed or let go.
pub data Tip {
  point: Point,
  axis: Axis,       // The axis of the leg that it ends, not counting a hook.
  at: Coordinate,   // The line that the pen took that leg along.
  is_hooked: Bool,  // Whether a hook leads from that line to the point.
}

pub fn Tip.along(self) -> Coordinate { @point.along(@axis) }

pub fn Tip.across(self) -> Coordinate { @point.across(@axis) }
