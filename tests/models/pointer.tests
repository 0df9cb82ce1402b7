// A slow model of which walls and openings a pointer means on squared paper. It shares no logic
// with the package.
import ../../floorplan { Axis, Opening, Point, Segment }
import ./grid { Cell, Edge, Grid, edges_at, edges_of }

// Returns the walls from junction to junction, in the order that a plan lists them.
pub fn walls_of(grid: Grid) -> List<Segment> {
  var walls = List<Segment>()
  for Edge { axis, at, along } in grid.edges {
    if runs_through(grid, axis, at, along) { continue }
    var to = along + 1
    while runs_through(grid, axis, at, to) { to += 1 }
    walls.push(Segment { axis, at, from: along, to })
  }

  walls.sorted_by(wall => (Int(wall.axis), wall.at, wall.from))
}

fn runs_through(grid: Grid, axis: Axis, at: Int, along: Int) -> Bool {
  edges_at(axis, at, along).map(edge => grid.edges.has(edge)) == [true, true, false, false]
}

// Returns a point's place along a wall, and then across it.
fn place(point: Point, wall: Segment) -> (Int, Int) {
  if wall.axis == :vertical { (point.y, point.x) } else { (point.x, point.y) }
}

fn drag_across(wall: Segment, press: Point, release: Point) -> Int {
  place(release, wall).1 - place(press, wall).1
}

// Looks farther and farther from the press, in steps along the grid, until it finds walls.
fn nearest_walls(grid: Grid, press: Point, snap: Int) -> List<Segment> {
  for reach in 0..=snap {
    found = walls_of(grid).filter(wall => has_spot_at(wall, press, reach))
    if not found.is_empty() { return found }
  }

  []
}

fn has_spot_at(wall: Segment, press: Point, reach: Int) -> Bool {
  (along, across) = place(press, wall)
  any spot in wall.from..=wall.to { (spot - along).abs() + (wall.at - across).abs() == reach }
}

pub fn nearest_opening(grid: Grid, press: Point, snap: Int) -> Opening? {
  for reach in 0..=snap {
    found = grid.openings.filter(opening => has_spot_at(opening.segment, press, reach))
    if not found.is_empty() { return found.min_by(opening => opening.id) }
  }

  none
}

pub fn drag_along(wall: Segment, press: Point, release: Point) -> Int {
  place(release, wall).0 - place(press, wall).0
}

// Tries every stretch of the tapped wall, and takes the one that's nearest to being centered.
pub fn placed_stretch(grid: Grid, press: Point, width: Int, snap: Int) -> Segment? {
  wall = try erased_walls(grid, [press], snap).first()
  spots = List.filled_by(wall.to - wall.from + 1, step => wall.from + step)
  spot = try spots.min_by(along => (along - place(press, wall).0).abs())
  fitting = spots
    .filter(from => from + width <= wall.to and from <= spot <= from + width)
    .map(from => Segment { ..wall, from, to: from + width })
    .filter(stretch => grid.refusal(stretch) is none)

  fitting.min_by(stretch => ((stretch.to - spot) - (spot - stretch.from) - width % 2).abs())
}

pub fn grabbed_wall(grid: Grid, press: Point, release: Point, snap: Int) -> Segment? {
  found = nearest_walls(grid, press, snap)
  found.sorted_by(wall => -drag_across(wall, press, release).abs()).first()
}

// Grows a wall both ways, for as long as the same sides of it face the outside.
pub fn line_through(grid: Grid, wall: Segment) -> Segment {
  owners = grid.owners()
  first = edges_of(wall)[0]
  var from = wall.from, to = wall.to
  while carries_on(grid, owners, first, from - 1) { from -= 1 }
  while carries_on(grid, owners, first, to) { to += 1 }

  Segment { ..wall, from, to }
}

fn carries_on(grid: Grid, owners: Map<Cell, Int>, first: Edge, along: Int) -> Bool {
  edge = Edge { ..first, along }
  grid.edges.has(edge)
    and owners.has(edge.low()) == owners.has(first.low())
    and owners.has(edge.high()) == owners.has(first.high())
}

// Looks farther and farther from where the wall was dropped, for a wall to line up with.
pub fn asked_distance(grid: Grid, wall: Segment, press: Point, release: Point, snap: Int) -> Int {
  dragged = drag_across(wall, press, release)
  if dragged == 0 { return 0 }

  for reach in 0..=snap {
    for distance in [dragged - reach, dragged + reach] {
      for (end, outer) in [(wall.from, 0), (wall.to, 1)] {
        at = wall.at + distance
        leads_away = grid.edges.has(edges_at(wall.axis, at, end)[outer])
        if leads_away and not runs_through(grid, wall.axis, at, end) { return distance }
      }
    }
  }

  dragged
}

// Returns the walls that an eraser takes, whether it taps or rubs.
pub fn erased_walls(grid: Grid, points: [Point], snap: Int) -> List<Segment> {
  press = points.first() else return []
  strays = points.map(point => (point.x - press.x).abs() + (point.y - press.y).abs())
  if strays.any(steps => steps > snap) {
    spared = walls_of(grid)
      .filter(wall => goes_along(wall, points, snap))
      .flat_map(wall => walls_joining(grid, wall))
    return rubbed_walls(grid, points, snap).filter(wall => not spared.has(wall))
  }

  shortest_first = nearest_walls(grid, press, snap).sorted_by(wall => wall.to - wall.from)
  copy shortest_first.first_items(1)
}

fn goes_along(wall: Segment, points: [Point], snap: Int) -> Bool {
  places = points.map(point => place(point, wall).0).sorted()
  places[places.size - 1] - places[0] > 2 * snap and points.all(point => {
    any reach in 0..=snap { has_spot_at(wall, point, reach) }
  })
}

fn walls_joining(grid: Grid, wall: Segment) -> List<Segment> {
  around = [wall.from, wall.to].flat_map(end => edges_at(wall.axis, wall.at, end))
  walls_of(grid).filter(other => other != wall and edges_of(other).any(edge => around.has(edge)))
}

// Returns the walls that an eraser touches. It moves in steps so small that it stops on every line
// of a half-unit grid that it crosses.
fn rubbed_walls(grid: Grid, points: [Point], snap: Int) -> List<Segment> {
  walls_of(grid).filter(wall => {
    spared = min(snap, (wall.to - wall.from) / 3)
    any index in 0..points.size {
      (a, b) = (place(points[index], wall), place(points[min(index + 1, points.size - 1)], wall))
      steps = 2 * max((b.0 - a.0).abs(), 1) * max((b.1 - a.1).abs(), 1)
      any step in 0..=steps {
        along = a.0 * (steps - step) + b.0 * step
        across = a.1 * (steps - step) + b.1 * step
        (across - wall.at * steps).abs() <= snap * steps
          and (wall.from + spared) * steps + steps / 2 <= along
          and along <= (wall.to - spared) * steps - steps / 2
      }
    }
  })
}
