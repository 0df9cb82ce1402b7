// Makes one edit on both a plan and squared paper, and compares their answers.
import ../../floorplan {
  BadOpening, Opening, OpeningKind, Options, PartOfOpening, Plan, Point, Push, Resize, Segment,
  Slide, TooWide, Tool, path,
}
import ../helpers/pens { stroke }
import ../models/grid { Grid, edges_of, enclosed_spaces, shares_edge }
import ../models/pointer
import ./comparisons { expect_record }

// With no snapping, a pen that turns square corners draws just where it went.
pub fn draw_both(edit plan: Plan, edit grid: Grid, corners: [Point]) {
  before = grid
  grid.draw(path(corners))
  outcome = stroke(edit plan, :draw, corners, Options {})
  expect (outcome == :missed) == path(corners).is_empty()
  if outcome != :missed {
    :drew(changes) = outcome else panic("a pen can only draw")
    expect_record(changes, before, grid)
  }
}

pub fn rub_both(edit plan: Plan, edit grid: Grid, points: [Point], options: Options) {
  before = grid
  erased = pointer.erased_walls(grid, points, options.snap)
  grid.erase(erased)
  outcome = stroke(edit plan, :erase, points, options)
  expect (outcome == :missed) == erased.is_empty()
  if outcome != :missed {
    :erased(changes) = outcome else panic("an eraser can only erase")
    expect_record(changes, before, grid)
  }
}

pub fn drag_both(edit plan: Plan, edit grid: Grid, tool: Tool, points: [Point], options: Options) {
  (press, release) = (points[0], points[points.size - 1])
  outcome = stroke(edit plan, tool, points, options)
  grabbed = pointer.grabbed_wall(grid, press, release, options.snap) else {
    expect outcome == :missed
    return
  }

  wall = if tool == :push_line { pointer.line_through(grid, grabbed) } else { grabbed }
  distance = pointer.asked_distance(grid, wall, press, release, options.snap)
  :pushed(push) = outcome else panic("the drag missed a wall")
  expect_push(push, plan, edit grid, wall, distance, options.clearance)
}

pub fn push_both(edit plan: Plan, edit grid: Grid, wall: Segment, distance: Int, clearance: Int) {
  cut = grid.openings.first_where(opening => {
    shares_edge(opening.segment, wall)
      and not Set.of(edges_of(wall)).has_all(Set.of(edges_of(opening.segment)))
  })

  sides = sides_of_openings(plan)
  push = plan.push(wall, distance, clearance) catch PartOfOpening(refusal) {
    expect cut?.id == refusal.id
    return
  }

  expect cut is none
  expect_push(push, plan, edit grid, wall, distance, clearance)

  // This is the harm, whatever the rules for a push may be.
  expect sides_of_openings(plan) == sides
}

fn sides_of_openings(plan: Plan) -> List<(Int, Int?, Int?)> {
  plan.openings().map(opening => (opening.id, opening.low, opening.high))
}

// Makes the push on squared paper that has been made on the plan.
pub fn expect_push(
  push: Push,
  plan: Plan,
  edit grid: Grid,
  wall: Segment,
  distance: Int,
  clearance: Int,
) {
  before = grid
  moved = grid.push(wall, distance, clearance)
  expect push.segment == moved and push.distance == moved.at - wall.at
  expect push.is_stopped == (push.distance != distance)

  // These three are the harms, whatever the rules for a push may be.
  for gap in 1..clearance {
    ahead = edges_of(Segment { ..moved, at: moved.at + gap * distance.sign() })
    expect moved == wall or not ahead.any(edge => grid.edges.has(edge))
  }

  expect enclosed_spaces(grid.edges).size == before.rooms.size
  owners = before.owners()
  if edges_of(wall).all(edge => owners.has(edge.low()) and owners.has(edge.high())) {
    expect plan.area() == owners.size
  }

  var resized = List<Resize>()
  for room in before.rooms.sorted_by(room => room.id) {
    (old_area, new_area) = (room.cells.size, grid.owners().count((_, id) => id == room.id))
    if old_area != new_area { resized.push(Resize { room: room.id, old_area, new_area }) }
  }

  expect push.resized == resized
}

pub fn add_both(edit plan: Plan, edit grid: Grid, kind: OpeningKind, segment: Segment) {
  id = plan.add_opening(kind, segment) catch BadOpening(reason) {
    expect grid.refusal(segment) == reason.name
    return
  }

  expect grid.refusal(segment) is none
  expect id == grid.add_opening(kind, segment)
}

pub fn place_both(
  edit plan: Plan,
  edit grid: Grid,
  kind: OpeningKind,
  width: Int,
  points: [Point],
  options: Options,
) {
  outcome = stroke(edit plan, :place(kind, width), points, options)
  match pointer.placed_stretch(grid, points[0], width, options.snap) {
    some(segment) => expect outcome == :placed(grid.add_opening(kind, segment))
    none => expect outcome == :missed
  }
}

pub fn slide_both(edit plan: Plan, edit grid: Grid, points: [Point], options: Options) {
  (press, release) = (points[0], points[points.size - 1])
  nearest = pointer.nearest_opening(grid, press, options.snap)
  expect plan.opening_near(press, options.snap) == nearest?.id
  outcome = stroke(edit plan, :slide, points, options)
  opening = nearest else {
    expect outcome == :missed
    return
  }

  :slid(slide) = outcome else panic("the drag missed an opening")
  expect_slide(slide, edit grid, opening, pointer.drag_along(opening.segment, press, release))
}

pub fn expect_slide(slide: Slide, edit grid: Grid, opening: Opening, asked: Int) {
  segment = grid.slide(opening.id, asked)
  distance = segment.from - opening.segment.from
  expect slide == Slide { id: opening.id, segment, distance, is_stopped: distance != asked }
}

pub fn resize_both(edit plan: Plan, edit grid: Grid, id: Int, width: Int) {
  refusal = grid.resize(id, width)
  segment = plan.resize_opening(id, width) catch TooWide(reason) {
    match reason {
      :past_end(_) => expect refusal == "no_wall" or refusal == "junction"
      :overlap(_) => expect refusal == "overlap"
    }

    return
  }

  expect refusal is none
  expect grid.openings.first_where(opening => opening.id == id)?.segment == segment
}
