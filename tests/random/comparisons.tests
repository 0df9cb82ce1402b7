// Compares all that a caller can see of a plan, and of an edit's record, with squared paper.
import ../../floorplan { Axis, Change, Plan, Point, Room, Segment, Tag, path }
import ../helpers/plans { segments_of }
import ../models/grid { Cell, Edge, Grid, all_cells, edges_of }

pub fn expect_same(plan: Plan, grid: Grid) {
  owners = grid.owners()
  for wall in plan.walls() {
    for edge in edges_of(wall.segment) {
      expect wall.low == owners.get(edge.low()) and wall.high == owners.get(edge.high())
    }
  }

  edges = segments_of(plan).flat_map(edges_of)
  expect Set.of(edges) == grid.edges and edges.size == grid.edges.size
  expect_junctions(segments_of(plan), grid.edges)
  expect_openings(plan, grid)
  for opening in plan.openings() {
    for edge in edges_of(opening.segment) {
      expect opening.low == owners.get(edge.low()) and opening.high == owners.get(edge.high())
    }
  }

  expect plan.area() == owners.size
  expect plan.rooms().map(room => (room.id, room.name, room.area))
    == grid.rooms.sorted_by(room => room.id).map(room => (room.id, room.name, room.cells.size))

  for room in plan.rooms() { expect_outline(room, owners) }
  for cell in all_cells() {
    if (cell.x + 3 * cell.y) % 11 == 0 {
      expect plan.room_at(Point(cell.x, cell.y)) == owners.get(cell)
    }
  }
}

pub fn expect_openings(plan: Plan, grid: Grid) {
  expect plan.openings().map(opening => (opening.id, opening.kind, opening.segment))
    == grid.openings.map(opening => (opening.id, opening.kind, opening.segment))
}

// A wall passes through just the points where one edge leads straight on to another.
fn expect_junctions(walls: [Segment], edges: Set<Edge>) {
  for wall in walls {
    Segment { axis, at, from, to } = wall
    across: Axis = if axis == :vertical { :horizontal } else { :vertical }
    for along in from..=to {
      is_straight =
        edges.has(Edge { axis, at, along }) and edges.has(Edge { axis, at, along: along - 1 })
      is_met = [at - 1, at].any(start => edges.has(Edge { axis: across, at: along, along: start }))
      expect (from < along < to) == (is_straight and not is_met)
    }
  }
}

// The loops have each edge that parts the room from something else once, with the room on the left.
fn expect_outline(room: Room, owners: Map<Cell, Int>) {
  var boundary = Set<Edge>(), traced = List<Edge>()
  for cell, id in owners {
    if id != room.id { continue }
    boundary.extend(cell.edges().filter(edge => owners.get(edge.low()) != owners.get(edge.high())))
  }

  for index, corners in [room.outline] + room.holes {
    expect Set.of(corners).size == corners.size
    expect corners.all(corner => (corners[0].x, corners[0].y) <= (corner.x, corner.y))
    legs = path(corners + [corners[0]])
    var signed_area = 0
    for at, leg in legs {
      expect leg.axis != legs[(at + 1) % legs.size].axis
      (a, b) = (corners[at], corners[(at + 1) % corners.size])
      signed_area += a.x * (b.y - a.y)
      traced.extend(edges_of(leg))
    }

    expect (signed_area > 0) == (index == 0)
  }

  expect Set.of(traced) == boundary and traced.size == boundary.size
}

// The record has one entry for each way in which cells changed hands, and then each lost opening.
pub fn expect_record(record: [Change], before: Grid, after: Grid) {
  losses = before.openings.filter(opening => not after.openings.has(opening))
  expect record.last_items(losses.size) == losses.map(opening => Change.lost(opening))
  changes = record[..record.size - losses.size]

  (old_owners, new_owners) = (before.owners(), after.owners())
  var moves = Set<(Int?, Int?)>(), recorded = List<(Int?, Int?)>()
  for cell in all_cells() {
    (was, now) = (old_owners.get(cell), new_owners.get(cell))
    if was != now { moves.add((was, now)) }
  }

  var gone = List<Tag>()
  for change in changes {
    match change {
      :enclosed(id) => recorded.push((none, id))
      :split(split) => {
        expect not split.added.is_empty()
        for id in split.added { recorded.push((split.kept, id)) }
      }
      :merged(merge) => {
        expect not merge.absorbed.is_empty()
        for tag in merge.absorbed { recorded.push((tag.id, merge.kept)) }
        gone.extend(merge.absorbed)
      }
      :opened(tag) => {
        recorded.push((tag.id, none))
        gone.push(tag)
      }
      :lost(_) => panic("the lost openings were all at the end")
    }
  }

  expect Set.of(recorded) == moves and recorded.size == moves.size

  // Each room that's gone is listed with the name that it had, even if another room has taken it.
  lost = before.rooms.filter(room => not after.rooms.any(other => other.id == room.id))
  expect gone.sorted_by(tag => tag.id)
    == lost.sorted_by(room => room.id).map(room => Tag { id: room.id, name: room.name })
}
