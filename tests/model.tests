// Runs the same edits on a plan and on squared paper, and compares all that a caller can see.
import random
import ../floorplan {
  Axis, BadOpening, Change, Opening, OpeningKind, Options, PartOfOpening, Plan, Point, Push, Resize,
  Room, Segment, Slide, Stroke, Tag, TooWide, Tool, path,
}
import ../src/samples { box }
import ./models/grid { Cell, Edge, Grid, all_cells, edges_of, enclosed_spaces, extent, shares_edge }
import ./helpers/plans { segments_of }
import ./models/pointer

test "a plan agrees with squared paper" (seed: u32) {
  widest_clearance = each(1, 5)
  var rng = random.new(seed), plan = Plan(), grid = Grid {}
  for step in 0..60 {
    before = grid
    match rng.below(20) {
      0..=4 => {
        segments = random_shape(edit rng)
        grid.draw(segments)
        expect_record(plan.draw(segments), before, grid)
      }
      5..=7 => {
        segments = random_erasure(plan, edit rng)
        grid.erase(segments)
        expect_record(plan.erase(segments), before, grid)
      }
      8..=17 => if random_stretch(plan, edit rng) is some(wall) {
        distance = rng.below(2 * extent + 1) - extent - wall.at
        clearance = 1 + rng.below(widest_clearance)
        push = plan.push(wall, distance, clearance)
        expect_push(push, plan, edit grid, wall, distance, clearance)
      }
      else => rename_some(edit plan, edit grid, step, edit rng)
    }

    expect_same(plan, grid)
    expect Plan.load(plan.sketch()) == plan
  }
}

test "pointer strokes agree with squared paper" (seed: u32) {
  var rng = random.new(seed), plan = Plan(), grid = Grid {}
  for step in 0..60 {
    options = Options { snap: rng.below(4), clearance: 1 + rng.below(3) }
    match rng.below(20) {
      0..=4 => draw_both(edit plan, edit grid, random_corners(edit rng))
      5..=7 => rub_both(edit plan, edit grid, random_swipe(edit rng), options)
      8..=17 => {
        tool: Tool = if rng.below(2) == 0 { :push } else { :push_line }
        points = List.filled_by(2 + rng.below(2), _ => random_point(edit rng))
        drag_both(edit plan, edit grid, Stroke { tool, points }, options)
      }
      else => rename_some(edit plan, edit grid, step, edit rng)
    }

    expect_same(plan, grid)
  }
}

// Taps are rare above, and seldom meet a tie. These are each tried afresh on one crowded plan.
test "taps of the eraser agree with squared paper" (seed: u32) {
  var rng = random.new(seed), plan = Plan(), grid = Grid {}
  for _ in 0..=rng.below(6) { draw_both(edit plan, edit grid, random_corners(edit rng)) }

  for _ in 0..20 {
    var tapped = copy plan, paper = copy grid
    snap = rng.below(4)
    rub_both(edit tapped, edit paper, random_tap(snap, edit rng), Options { snap })
    expect_same(tapped, paper)
  }
}

test "doors and windows agree with squared paper" (seed: u32) {
  var rng = random.new(seed), plan = Plan(), grid = Grid {}
  for _ in 0..3 { draw_both(edit plan, edit grid, random_corners(edit rng)) }

  for _ in 0..40 {
    options = Options { snap: rng.below(4), clearance: 1 + rng.below(3) }
    for _ in 0..4 { edit_openings(edit plan, edit grid, options, edit rng) }

    match rng.below(10) {
      0..=1 => draw_both(edit plan, edit grid, random_corners(edit rng))
      2 => rub_both(edit plan, edit grid, random_swipe(edit rng), options)
      3 => {
        (before, segments) = (grid, random_erasure(plan, edit rng))
        grid.erase(segments)
        expect_record(plan.erase(segments), before, grid)
      }
      4..=5 => {
        tool: Tool = if rng.below(2) == 0 { :push } else { :push_line }
        points = List.filled_by(2, _ => random_point(edit rng))
        drag_both(edit plan, edit grid, Stroke { tool, points }, options)
      }
      else => if random_stretch(plan, edit rng) is some(wall) {
        push_both(edit plan, edit grid, wall, random_place(edit rng) - wall.at, options.clearance)
      }
    }

    expect_same(plan, grid)
    expect Plan.load(plan.sketch()) == plan
  }
}

fn edit_openings(edit plan: Plan, edit grid: Grid, options: Options, edit rng: random.Rng) {
  kind = OpeningKind.all[rng.below(2)]
  points = List.filled_by(1 + rng.below(3), _ => random_point(edit rng))
  match rng.below(15) {
    0..=3 => if rng.choice(segments_of(plan)) is some(wall) {
      from = wall.from - 1 + rng.below(wall.length() + 1)
      add_both(edit plan, edit grid, kind, Segment { ..wall, from, to: from + 1 + rng.below(3) })
    }
    4..=6 => place_both(edit plan, edit grid, kind, 1 + rng.below(4), points, options)
    7..=8 => slide_both(edit plan, edit grid, points, options)
    9..=10 => if rng.choice(copy grid.openings) is some(opening) {
      distance = rng.below(13) - 6
      expect_slide(plan.slide_opening(opening.id, distance), edit grid, opening, distance)
    }
    11..=13 => if rng.choice(copy grid.openings) is some(opening) {
      resize_both(edit plan, edit grid, opening.id, 1 + rng.below(7))
    }
    else => if not grid.openings.is_empty() {
      plan.remove_opening(grid.openings.remove(rng.below(grid.openings.size)).id)
    }
  }

  expect_openings(plan, grid)
}

fn add_both(edit plan: Plan, edit grid: Grid, kind: OpeningKind, segment: Segment) {
  id = plan.add_opening(kind, segment) catch BadOpening(reason) {
    expect grid.refusal(segment) == reason.name
    return
  }

  expect grid.refusal(segment) is none
  expect id == grid.add_opening(kind, segment)
}

fn place_both(
  edit plan: Plan,
  edit grid: Grid,
  kind: OpeningKind,
  width: Int,
  points: [Point],
  options: Options,
) {
  outcome = plan.apply(Stroke { tool: :place(kind, width), points: copy points }, options)
  match pointer.placed_stretch(grid, points[0], width, options.snap) {
    some(segment) => expect outcome == :placed(grid.add_opening(kind, segment))
    none => expect outcome == :missed
  }
}

fn slide_both(edit plan: Plan, edit grid: Grid, points: [Point], options: Options) {
  (press, release) = (points[0], points[points.size - 1])
  nearest = pointer.nearest_opening(grid, press, options.snap)
  expect plan.opening_near(press, options.snap) == nearest?.id
  outcome = plan.apply(Stroke { tool: :slide, points: copy points }, options)
  opening = nearest else {
    expect outcome == :missed
    return
  }

  :slid(slide) = outcome else panic("the drag missed an opening")
  expect_slide(slide, edit grid, opening, pointer.drag_along(opening.segment, press, release))
}

fn expect_slide(slide: Slide, edit grid: Grid, opening: Opening, asked: Int) {
  segment = grid.slide(opening.id, asked)
  distance = segment.from - opening.segment.from
  expect slide == Slide { id: opening.id, segment, distance, is_stopped: distance != asked }
}

fn resize_both(edit plan: Plan, edit grid: Grid, id: Int, width: Int) {
  refusal = grid.resize(id, width)
  segment = plan.resize_opening(id, width) catch TooWide(reason) {
    match reason {
      :past_end(_) => expect refusal == "no_wall" or refusal == "junction"
      :overlap(_) => expect refusal == "overlap"
    }

    return
  }

  expect refusal is none
  expect grid.openings.first_where(opening => opening.id == id)?.segment == segment
}

fn push_both(edit plan: Plan, edit grid: Grid, wall: Segment, distance: Int, clearance: Int) {
  cut = grid.openings.first_where(opening => {
    shares_edge(opening.segment, wall)
      and not Set.of(edges_of(wall)).has_all(Set.of(edges_of(opening.segment)))
  })

  sides = sides_of_openings(plan)
  push = plan.push(wall, distance, clearance) catch PartOfOpening(refusal) {
    expect cut?.id == refusal.id
    return
  }

  expect cut is none
  expect_push(push, plan, edit grid, wall, distance, clearance)

  // This is the harm, whatever the rules for a push may be.
  expect sides_of_openings(plan) == sides
}

fn sides_of_openings(plan: Plan) -> List<(Int, Int?, Int?)> {
  plan.openings().map(opening => (opening.id, opening.low, opening.high))
}

fn rename_some(edit plan: Plan, edit grid: Grid, step: Int, edit rng: random.Rng) {
  for edit room in grid.rooms {
    if rng.below(2) == 0 { continue }
    room.name = "room {room.id} at step {step}"
    plan.rename(room.id, room.name)
  }
}

// With no snapping, a pen that turns square corners draws just where it went.
fn draw_both(edit plan: Plan, edit grid: Grid, corners: [Point]) {
  before = grid
  grid.draw(path(corners))
  outcome = plan.apply(Stroke { tool: :draw, points: copy corners })
  expect (outcome == :missed) == path(corners).is_empty()
  if outcome != :missed {
    :drew(changes) = outcome else panic("a pen can only draw")
    expect_record(changes, before, grid)
  }
}

fn rub_both(edit plan: Plan, edit grid: Grid, points: [Point], options: Options) {
  before = grid
  erased = pointer.erased_walls(grid, points, options.snap)
  grid.erase(erased)
  outcome = plan.apply(Stroke { tool: :erase, points: copy points }, options)
  expect (outcome == :missed) == erased.is_empty()
  if outcome != :missed {
    :erased(changes) = outcome else panic("an eraser can only erase")
    expect_record(changes, before, grid)
  }
}

fn drag_both(edit plan: Plan, edit grid: Grid, stroke: Stroke, options: Options) {
  (press, release) = (stroke.points[0], stroke.points[stroke.points.size - 1])
  outcome = plan.apply(stroke, options)
  grabbed = pointer.grabbed_wall(grid, press, release, options.snap) else {
    expect outcome == :missed
    return
  }

  wall = if stroke.tool == :push_line { pointer.line_through(grid, grabbed) } else { grabbed }
  distance = pointer.asked_distance(grid, wall, press, release, options.snap)
  :pushed(push) = outcome else panic("the drag missed a wall")
  expect_push(push, plan, edit grid, wall, distance, options.clearance)
}

fn random_point(edit rng: random.Rng) -> Point {
  Point(random_place(edit rng), random_place(edit rng))
}

// Returns some or all of a trip round a rectangle.
fn random_corners(edit rng: random.Rng) -> List<Point> {
  (a, b) = (random_point(edit rng), random_point(edit rng))
  if a.x == b.x or a.y == b.y { return [a, b] }
  trip: List<Point> = [a, Point(b.x, a.y), b, Point(a.x, b.y), a]
  copy trip.first_items(2 + rng.below(6))
}

// Returns a tap, or a few short moves in any direction.
fn random_swipe(edit rng: random.Rng) -> List<Point> {
  center = random_point(edit rng)
  List.filled_by(1 + rng.below(3), _ => {
    Point(center.x + rng.below(7) - 3, center.y + rng.below(7) - 3)
  })
}

// Returns a press and up to two more points, which now and then stray too far for a tap.
fn random_tap(snap: Int, edit rng: random.Rng) -> List<Point> {
  press = random_point(edit rng)
  shakes = List.filled_by(rng.below(3), _ => {
    Point(press.x + rng.below(2 * snap + 1) - snap, press.y + rng.below(2 * snap + 1) - snap)
  })

  [press] + shakes
}

fn random_place(edit rng: random.Rng) -> Int { rng.below(13) - 6 }

fn random_shape(edit rng: random.Rng) -> List<Segment> {
  [x0, y0, x1, y1] = List.filled_by(4, _ => random_place(edit rng)) else panic("four were made")
  sides = box(x0, y0, x1, y1)
  if rng.below(2) == 0 { sides } else { sides.filter(_ => rng.below(2) == 0) }
}

fn random_erasure(plan: Plan, edit rng: random.Rng) -> List<Segment> {
  if rng.below(3) == 0 { return random_shape(edit rng) }
  segments_of(plan).filter(_ => rng.below(12) == 0)
}

// Picks a wall, and sometimes lengthens or shortens the stretch along its line.
fn random_stretch(plan: Plan, edit rng: random.Rng) -> Segment? {
  walls = segments_of(plan)
  var stretch = try rng.choice(walls)
  for wall in walls {
    if wall.is_in_line_with(stretch) and wall.from == stretch.to and rng.below(3) > 0 {
      stretch = Segment { ..stretch, to: wall.to }
    }
  }

  if rng.below(5) > 0 { return stretch }
  from = stretch.from + rng.below(stretch.length())
  Segment { ..stretch, from, to: from + 1 + rng.below(stretch.to - from) }
}

// Makes the push on squared paper that has been made on the plan.
fn expect_push(
  push: Push,
  plan: Plan,
  edit grid: Grid,
  wall: Segment,
  distance: Int,
  clearance: Int,
) {
  before = grid
  moved = grid.push(wall, distance, clearance)
  expect push.segment == moved and push.distance == moved.at - wall.at
  expect push.is_stopped == (push.distance != distance)

  // These three are the harms, whatever the rules for a push may be.
  for gap in 1..clearance {
    ahead = edges_of(Segment { ..moved, at: moved.at + gap * distance.sign() })
    expect moved == wall or not ahead.any(edge => grid.edges.has(edge))
  }

  expect enclosed_spaces(grid.edges).size == before.rooms.size
  owners = before.owners()
  if edges_of(wall).all(edge => owners.has(edge.low()) and owners.has(edge.high())) {
    expect plan.area() == owners.size
  }

  var resized = List<Resize>()
  for room in before.rooms.sorted_by(room => room.id) {
    (old_area, new_area) = (room.cells.size, grid.owners().count((_, id) => id == room.id))
    if old_area != new_area { resized.push(Resize { room: room.id, old_area, new_area }) }
  }

  expect push.resized == resized
}

fn expect_same(plan: Plan, grid: Grid) {
  owners = grid.owners()
  for wall in plan.walls() {
    for edge in edges_of(wall.segment) {
      expect wall.low == owners.get(edge.low()) and wall.high == owners.get(edge.high())
    }
  }

  edges = segments_of(plan).flat_map(edges_of)
  expect Set.of(edges) == grid.edges and edges.size == grid.edges.size
  expect_junctions(segments_of(plan), grid.edges)
  expect_openings(plan, grid)
  for opening in plan.openings() {
    for edge in edges_of(opening.segment) {
      expect opening.low == owners.get(edge.low()) and opening.high == owners.get(edge.high())
    }
  }

  expect plan.area() == owners.size
  expect plan.rooms().map(room => (room.id, room.name, room.area))
    == grid.rooms.sorted_by(room => room.id).map(room => (room.id, room.name, room.cells.size))

  for room in plan.rooms() { expect_outline(room, owners) }
  for cell in all_cells() {
    if (cell.x + 3 * cell.y) % 11 == 0 {
      expect plan.room_at(Point(cell.x, cell.y)) == owners.get(cell)
    }
  }
}

fn expect_openings(plan: Plan, grid: Grid) {
  expect plan.openings().map(opening => (opening.id, opening.kind, opening.segment))
    == grid.openings.map(opening => (opening.id, opening.kind, opening.segment))
}

// A wall passes through just the points where one edge leads straight on to another.
fn expect_junctions(walls: [Segment], edges: Set<Edge>) {
  for wall in walls {
    Segment { axis, at, from, to } = wall
    across: Axis = if axis == :vertical { :horizontal } else { :vertical }
    for along in from..=to {
      is_straight =
        edges.has(Edge { axis, at, along }) and edges.has(Edge { axis, at, along: along - 1 })
      is_met = [at - 1, at].any(start => edges.has(Edge { axis: across, at: along, along: start }))
      expect (from < along < to) == (is_straight and not is_met)
    }
  }
}

// The loops have each edge that parts the room from something else once, with the room on the left.
fn expect_outline(room: Room, owners: Map<Cell, Int>) {
  var boundary = Set<Edge>(), traced = List<Edge>()
  for cell, id in owners {
    if id != room.id { continue }
    boundary.extend(cell.edges().filter(edge => owners.get(edge.low()) != owners.get(edge.high())))
  }

  for index, corners in [room.outline] + room.holes {
    expect Set.of(corners).size == corners.size
    expect corners.all(corner => (corners[0].x, corners[0].y) <= (corner.x, corner.y))
    legs = path(corners + [corners[0]])
    var signed_area = 0
    for at, leg in legs {
      expect leg.axis != legs[(at + 1) % legs.size].axis
      (a, b) = (corners[at], corners[(at + 1) % corners.size])
      signed_area += a.x * (b.y - a.y)
      traced.extend(edges_of(leg))
    }

    expect (signed_area > 0) == (index == 0)
  }

  expect Set.of(traced) == boundary and traced.size == boundary.size
}

// The record has one entry for each way in which cells changed hands, and then each lost opening.
fn expect_record(record: [Change], before: Grid, after: Grid) {
  losses = before.openings.filter(opening => not after.openings.has(opening))
  expect record.last_items(losses.size) == losses.map(opening => Change.lost(opening))
  changes = record[..record.size - losses.size]

  (old_owners, new_owners) = (before.owners(), after.owners())
  var moves = Set<(Int?, Int?)>(), recorded = List<(Int?, Int?)>()
  for cell in all_cells() {
    (was, now) = (old_owners.get(cell), new_owners.get(cell))
    if was != now { moves.add((was, now)) }
  }

  var gone = List<Tag>()
  for change in changes {
    match change {
      :enclosed(id) => recorded.push((none, id))
      :split(split) => {
        expect not split.added.is_empty()
        for id in split.added { recorded.push((split.kept, id)) }
      }
      :merged(merge) => {
        expect not merge.absorbed.is_empty()
        for tag in merge.absorbed { recorded.push((tag.id, merge.kept)) }
        gone.extend(merge.absorbed)
      }
      :opened(tag) => {
        recorded.push((tag.id, none))
        gone.push(tag)
      }
      :lost(_) => panic("the lost openings were all at the end")
    }
  }

  expect Set.of(recorded) == moves and recorded.size == moves.size

  // Each room that's gone is listed with the name that it had, even if another room has taken it.
  lost = before.rooms.filter(room => not after.rooms.any(other => other.id == room.id))
  expect gone.sorted_by(tag => tag.id)
    == lost.sorted_by(room => room.id).map(room => Tag { id: room.id, name: room.name })
}
