// Draws plans as SVG, from what the package returns.
import floorplan { ListedOpening, Plan, Point, Room, Stroke }
import markup

pub data Panel { title: Text, caption: Text, stroke: Stroke, plan: Plan }

const columns = 4
const panel_width = 1160
const panel_height = 900
const colors = ["#f6d8a8", "#bfe3c6", "#b9d7f2", "#ecc4dd"]

pub fn square_meters(square_centimeters: Int) -> Text {
  "{(F64(square_centimeters) / 10_000.0).to_fixed(1)} m²"
}

pub fn storyboard(panels: [Panel]) -> Html {
  (width, height) = (columns * panel_width, panels.size.ceil_div(columns) * panel_height)
  drawn = List.filled_by(panels.size, index => draw_panel(panels[index], index))
  """
    <svg xmlns="http://www.w3.org/2000/svg" viewBox="0 0 {width} {height}" font-family="sans-serif">
    <rect width="{width}" height="{height}" fill="white"/>
    {drawn}
    </svg>
    """
}

fn draw_panel(panel: Panel, index: Int) -> Html {
  (x, y) = (index % columns * panel_width + 90, index / columns * panel_height + 280)
  rooms = panel.plan.rooms().map(draw_room)
  walls = panel.plan.walls().map(wall => line([wall.segment.start(), wall.segment.end()])).join(" ")
  openings = panel.plan.openings().map(draw_opening)
  press = panel.stroke.points[0]
  """
    <g transform="translate({x} {y})">
    <text y="-185" font-size="52" font-weight="bold">{index + 1}. {panel.title}</text>
    <text y="-125" font-size="42" fill="#666">{panel.caption}</text>
    {rooms}
    <path d="{walls}" fill="none" stroke="#223" stroke-width="12" stroke-linecap="square"/>
    {openings}
    <path d="{line(panel.stroke.points)}" fill="none" stroke="#e4402e" stroke-width="7"/>
    <circle cx="{press.x}" cy="{press.y}" r="14" fill="#e4402e"/>
    </g>
    """
}

// A room's first corner always has the room beyond it, so that's a safe place for its label.
fn draw_room(room: Room) -> Html {
  loops = ([room.outline] + room.holes).map(corners => "{line(corners)} Z").join(" ")
  Point { x, y } = room.outline[0]
  """
    <path d="{loops}" fill="{colors[(room.id - 1) % colors.size]}"/>
    <text x="{x + 16}" y="{y + 52}" font-size="36">{room.name else ""}</text>
    <text x="{x + 16}" y="{y + 90}" font-size="26">{square_meters(room.area)}</text>
    """
}

// An opening is a bar that's thicker than its wall: brown for a door, and pale blue for a window.
fn draw_opening(opening: ListedOpening) -> Html {
  color = match opening.kind {
    :door => "#c0782c"
    :window => "#8fdcff"
  }

  stretch = line([opening.segment.start(), opening.segment.end()])
  """
    <path d="{stretch}" stroke="#223" stroke-width="34"/>
    <path class="{opening.kind.name}" d="{stretch}" stroke="{color}" stroke-width="24"/>
    """
}

fn line(points: [Point]) -> Text {
  "M " + points.map(point => "{point.x} {point.y}").join(" L ")
}
