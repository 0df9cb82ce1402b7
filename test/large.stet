// Edits plans that are far larger than any building's, checks the answers and prints the times.
import floorplan {
  Options, Plan, Point, Segment, Sketch, Stroke, Tool, max_coordinate, path, rectangle,
}

const side = 100  // Each plan has this many rooms squared.
const options = Options { snap: 2 }

fn main() {
  edit_grid()
  edit_grid_with_doors()
  load_islands()
  load_rings()
  trace_largest_room()
  close_largest_room()
}

const size = 100 * side  // The grid's rooms are 100 square.

fn grid_walls() -> List<Segment> {
  var walls = List<Segment>()
  for line in 0..=side {
    walls.push(Segment { axis: :horizontal, at: 100 * line, from: 0, to: size })
    walls.push(Segment { axis: :vertical, at: 100 * line, from: 0, to: size })
  }

  walls
}

fn edit_grid() {
  sketch = Sketch { walls: grid_walls() }
  var plan = timed("load a grid", () => Plan.load(sketch))
  check(timed("list its rooms", () => plan.rooms()).size == side * side)

  apply(edit plan, :push, [Point(100, 50), Point(size, 50)])
  apply(edit plan, :push_line, [Point(300, 50), Point(340, 50)])
  check(plan.area() == size * size and plan.rooms().size == side * side)

  // These strokes have a sample at every unit.
  along_row = List.filled_by(size + 1, x => Point(x, 250 + x % 2))
  apply(edit plan, :draw, along_row)
  check(plan.rooms().size == side * side + side)
  apply(edit plan, :erase, along_row)
  check(plan.area() == size * size and plan.rooms().size == side * side)

  // This tap trembles beside a junction for a million samples.
  apply(edit plan, :erase, List.filled_by(1_000_000, sample => Point(500 + sample % 2, 501)))
  check(plan.area() == size * size and plan.rooms().size == side * side - 1)

  // This rub goes along one wall, from junction to junction.
  apply(edit plan, :erase, List.filled_by(101, sample => Point(800 + sample, 801)))
  check(plan.area() == size * size and plan.rooms().size == side * side - 2)
}

// Each room has a door in the wall on its low y side. Their ids are in no order of position.
fn edit_grid_with_doors() {
  count = side * side
  var plan = Plan.load(Sketch { walls: grid_walls() })
  timed("add a door to each room", () => {
    for index in 0..count {
      room = index * 7919 % count
      (x, y) = (room % side * 100, room / side * 100)
      _ = plan.add_opening(:door, Segment { axis: :horizontal, at: y, from: x + 40, to: x + 60 })
    }
  })

  sketch = plan.sketch()
  check(timed("load it", () => Plan.load(sketch)) == plan)
  check(timed("list its doors", () => plan.openings()).all(door => door.high is not none))

  timed("widen each door to fill its wall", () => {
    for id in 1..=count { _ = plan.resize_opening(id, 100) }
  })

  check(plan.openings().all(door => door.segment.from % 100 == 0 and door.segment.length() == 100))
  for id in 1..=count { _ = plan.resize_opening(id, 20) }
  check(plan.sketch() == sketch)

  apply(edit plan, :push, [Point(100, 50), Point(size, 50)])
  apply(edit plan, :push_line, [Point(50, 300), Point(50, 340)])
  check(plan.room_at(Point(139, 50)) != plan.room_at(Point(140, 50)))
  check(plan.openings().count(door => door.segment.at == 340) == side)

  apply(edit plan, :place(:window, 30), [Point(500, 550)])
  apply(edit plan, :slide, [Point(500, 550), Point(500, size)])
  check(plan.openings()[count].segment == Segment { axis: :vertical, at: 500, from: 570, to: 600 })

  // The pen goes through a column of doors, and the tap takes one more.
  apply(edit plan, :draw, [Point(750, 0), Point(750, size)])
  apply(edit plan, :erase, [Point(950, 900)])
  check(plan.openings().size == count - side)

  walls = plan.walls().map(wall => wall.segment)
  changes = timed("erase it all", () => plan.erase(walls))
  check(changes.count(change => change is :lost(_)) == count - side)
}

// No two of these rooms touch, and they all stand in one more.
fn load_islands() {
  var walls = rectangle(Point(-1, -1), Point(10 * side, 10 * side))
  for index in 0..side * side {
    (x, y) = (index % side * 10, index / side * 10)
    walls.extend(rectangle(Point(x, y), Point(x + 5, y + 5)))
  }

  plan = timed("load islands", () => Plan.load(Sketch { walls }))
  check(plan.rooms()[0].holes.size == side * side)
}

// Each of these rooms is inside the next. It's the slowest shape, since each wall spans the most
// others.
fn load_rings() {
  count = side * side
  var walls = List<Segment>()
  for radius in 1..=count {
    walls.extend(rectangle(Point(-radius, -radius), Point(radius, radius)))
  }

  plan = timed("load rings", () => Plan.load(Sketch { walls }))
  check(plan.rooms().size == count and plan.area() == 4 * count * count)
}

// This stroke of a million samples traces the largest room that there can be, and ends in a hook.
fn trace_largest_room() {
  (edge, count) = (max_coordinate, 250_000)
  var points = List<Point>()
  for (x, y, right, up) in [(-1, -1, 1, 0), (1, -1, 0, 1), (1, 1, -1, 0), (-1, 1, 0, -1)] {
    for sample in 0..=count {
      gone = 2 * edge * sample / count
      points.push(Point(x * edge + right * gone, y * edge + up * gone))
    }
  }

  points.push(Point(2 * options.snap - edge, -edge))
  var plan = Plan()
  apply(edit plan, :draw, points)
  check(plan.walls().size == 4 and plan.area() == 4 * edge * edge)
}

// The largest room's last side twitches for a million samples, between ends that aren't level.
fn close_largest_room() {
  (edge, count) = (max_coordinate, 500_000)
  var plan = Plan()
  _ = plan.draw(path([
    Point(-edge, edge - 1),
    Point(-edge, -edge),
    Point(edge, -edge),
    Point(edge, edge),
  ]))

  var points = List<Point>()
  for sample in 1..=count {
    x = 2 * edge * sample / count - edge
    points.extend([Point(x, edge - 1), Point(x - 1, edge - 1)])
  }

  apply(edit plan, :draw, [Point(-edge, edge - 1)] + points)
  check(plan.walls().size == 4 and plan.area() == 4 * edge * edge)
}

fn apply(edit plan: Plan, tool: Tool, take points: List<Point>) {
  stroke = Stroke { tool, points }
  check(timed(tool.name, () => plan.apply(stroke, options)) != :missed)
}

fn timed<T, E>(title: Str, work: fn() -> T fails E) -> T fails E {
  start = Clock.monotonic()
  answer = work()
  Console.print("{title}: {(Clock.monotonic() - start).ms()} ms")
  answer
}

fn check(is_right: Bool) {
  if not is_right { panic("a large plan came out wrong") }
}
