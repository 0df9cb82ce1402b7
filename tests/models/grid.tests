// A slow model of a plan on squared paper, where a wall is a set of unit edges and a room is a set
// of cells that's found by flooding. It shares no logic with the package.
import ../../floorplan { Axis, Opening, OpeningKind, RoomId, Segment }

// Walls stay within this distance of the origin.
pub const extent = 9

pub data Cell { x: Int, y: Int }

// The unit of wall from `along` to `along + 1`.
pub data Edge { axis: Axis, at: Int, along: Int }

pub fn edges_of(segment: Segment) -> List<Edge> {
  Segment { axis, at, from, to } = segment
  List.filled_by(to - from, step => Edge { axis, at, along: from + step })
}

pub fn Edge.low(self) -> Cell { Edge { ..self, at: @at - 1 }.high() }

pub fn Edge.high(self) -> Cell {
  if @axis == :vertical { Cell { x: @at, y: @along } } else { Cell { x: @along, y: @at } }
}

pub fn Cell.edges(self) -> List<Edge> {
  [
    Edge { axis: :vertical, at: @x, along: @y },
    Edge { axis: :vertical, at: @x + 1, along: @y },
    Edge { axis: :horizontal, at: @y, along: @x },
    Edge { axis: :horizontal, at: @y + 1, along: @x },
  ]
}

// Returns the cells in order of x and then y, with a margin that's always outside.
pub fn all_cells(reach: Int = extent) -> List<Cell> {
  var cells = List<Cell>()
  for x in -reach - 1..=reach {
    for y in -reach - 1..=reach { cells.push(Cell { x, y }) }
  }

  cells
}

// Returns the cells of each enclosed space, in order of their first cells.
pub fn enclosed_spaces(edges: Set<Edge>, reach: Int = extent) -> List<List<Cell>> {
  var unseen = Set.of(all_cells(reach)), spaces = List<List<Cell>>()
  for first in all_cells(reach) {
    if not unseen.has(first) { continue }
    _ = unseen.swap_remove(first)
    var space: List<Cell> = [first], done = 0
    while done < space.size {
      for edge in space[done].edges() {
        for cell in [edge.low(), edge.high()] {
          if unseen.has(cell) and not edges.has(edge) {
            _ = unseen.swap_remove(cell)
            space.push(cell)
          }
        }
      }

      done += 1
    }

    spaces.push(space)
  }

  copy spaces[1..]
}

pub data Space { id: RoomId, name: Text?, cells: List<Cell> }

pub data Grid {
  edges: Set<Edge> = Set(),
  rooms: List<Space> = [],
  next_id: Int = 1,
  openings: List<Opening> = [],
  next_opening_id: Int = 1,
}

pub fn Grid.draw(edit self, segments: [Segment]) {
  @edges.extend(segments.flat_map(edges_of))
  @openings = @openings.filter(opening => not @has_junction_in(opening.segment))
  spaces = enclosed_spaces(@edges)
  var rooms = List<Space>()
  for cells in spaces {
    if @rooms.first_where(room => room.cells.has(cells[0])) is some(room)
        and spaces.filter(part => room.cells.has(part[0])).min_by(part => -part.size) == cells {
      rooms.push(Space { id: room.id, name: room.name, cells })
    } else {
      rooms.push(Space { id: @next_id, name: none, cells })
      @next_id += 1
    }
  }

  @rooms = rooms
}

pub fn Grid.erase(edit self, segments: [Segment]) {
  @edges = @edges.difference(Set.of(segments.flat_map(edges_of)))
  @openings = @openings.filter(opening => @is_wall(opening.segment))
  @rooms = enclosed_spaces(@edges).map(cells => {
    joined = @rooms.filter(room => cells.has(room.cells[0])).sorted_by(room => -room.cells.size)
    Space { id: joined[0].id, name: joined.filter_map(room => room.name).first(), cells }
  })
}

pub fn Grid.owners(self) -> Map<Cell, Int> {
  Map.of_pairs(@rooms.flat_map(room => room.cells.map(cell => (cell, room.id))))
}

// The edges that meet at a place on a wall's line: two in that line, and then two across it.
pub fn edges_at(axis: Axis, at: Int, along: Int) -> List<Edge> {
  across: Axis = if axis == :vertical { :horizontal } else { :vertical }
  [
    Edge { axis, at, along: along - 1 },
    Edge { axis, at, along },
    Edge { axis: across, at: along, along: at - 1 },
    Edge { axis: across, at: along, along: at },
  ]
}

// Moves a stretch of wall a square at a time, and returns it as it then stands. It only takes a
// step if it could go on to within one square of the clearance, and never one along an opening.
pub fn Grid.push(edit self, wall: Segment, distance: Int, clearance: Int) -> Segment {
  direction = distance.sign()
  var scout = copy self, free = 0
  while free < distance.abs() + clearance - 1
      and direction != 0
      and scout.nudge(shifted(wall, free * direction), direction) {
    free += 1
  }

  var moved = wall
  for _ in 0..max(free + 1 - clearance, 0) {
    if @has_opening_ahead(moved, direction) { break }
    _ = @nudge(moved, direction)
    for edit opening in @openings {
      if shares_edge(opening.segment, moved) {
        opening.segment = shifted(opening.segment, direction)
      }
    }

    moved = shifted(moved, direction)
  }

  moved
}

fn Grid.has_opening_ahead(self, wall: Segment, direction: Int) -> Bool {
  any along in wall.from..=wall.to {
    track = edges_at(wall.axis, wall.at, along)[if direction > 0 { 3 } else { 2 }]
    @openings.any(opening => edges_of(opening.segment).has(track))
  }
}

fn shifted(wall: Segment, distance: Int) -> Segment { Segment { ..wall, at: wall.at + distance } }

// Moves a stretch of wall by one square, or returns false if it would make a new contact.
fn Grid.nudge(edit self, wall: Segment, direction: Int) -> Bool {
  Segment { axis, at, from, to } = wall
  leaving = edges_of(wall)
  arriving = leaving.map(edge => Edge { ..edge, at: at + direction })
  if arriving.any(edge => @edges.has(edge)) { return false }

  var edges = @edges.difference(Set.of(leaving)).union(Set.of(arriving))
  for along in from..=to {
    here = edges_at(axis, at, along)
    there = edges_at(axis, at + direction, along)
    ahead = if direction > 0 { 3 } else { 2 }
    track = here[ahead]
    if @edges.has(track) {
      if from < along < to and not @edges.has(there[ahead]) { return false }
    } else if there.any(edge => @edges.has(edge)) {
      return false
    }

    is_held = here.any(edge => @edges.has(edge) and edge != track and not leaving.has(edge))
    if is_held { edges.add(track) } else { _ = edges.swap_remove(track) }
  }

  owners = @owners()
  for edge in leaving {
    (behind, swept) = if direction > 0 {
      (edge.low(), edge.high())
    } else {
      (edge.high(), edge.low())
    }

    for edit room in @rooms {
      room.cells.retain(cell => cell != swept)
      if owners.get(behind) == room.id { room.cells.push(swept) }
    }
  }

  // The other edits rely on this order.
  for edit room in @rooms { room.cells.sort_by(cell => (cell.x, cell.y)) }
  @rooms.sort_by(room => (room.cells[0].x, room.cells[0].y))
  @edges = edges
  true
}

pub fn shares_edge(a: Segment, b: Segment) -> Bool {
  edges_of(a).any(edge => edges_of(b).has(edge))
}

fn Grid.is_wall(self, stretch: Segment) -> Bool { edges_of(stretch).all(edge => @edges.has(edge)) }

fn Grid.has_junction_in(self, stretch: Segment) -> Bool {
  any along in stretch.from + 1..stretch.to {
    edges_at(stretch.axis, stretch.at, along)[2..].any(edge => @edges.has(edge))
  }
}

// Names the first rule that an opening on this stretch would break.
pub fn Grid.refusal(self, stretch: Segment) -> Text? {
  if not @is_wall(stretch) { return "no_wall" }
  if @has_junction_in(stretch) { return "junction" }
  if @openings.any(opening => shares_edge(opening.segment, stretch)) { return "overlap" }
  none
}

pub fn Grid.add_opening(edit self, kind: OpeningKind, segment: Segment) -> Int {
  @openings.push(Opening { id: @next_opening_id, kind, segment })
  @next_opening_id += 1
  @next_opening_id - 1
}

// Lifts an opening out, and moves it a square at a time while it would stay on its wall and be
// free.
pub fn Grid.slide(edit self, id: Int, distance: Int) -> Segment {
  index = @openings.find_where(opening => opening.id == id) else panic("it's on the paper")
  var opening = @openings.remove(index)
  for _ in 0..distance.abs() {
    Segment { axis, at, from, to } = opening.segment
    next = Segment { axis, at, from: from + distance.sign(), to: to + distance.sign() }
    if @refusal(Segment { axis, at, from: min(from, next.from), to: max(to, next.to) })
        is not none {
      break
    }

    opening.segment = next
  }

  @openings.insert(index, opening)
  opening.segment
}

// Lifts an opening out, and builds one up from its middle a square at a time, on the high side and
// the low side by turns. If that one would break a rule, it names the rule and keeps the old one.
pub fn Grid.resize(edit self, id: Int, width: Int) -> Text? {
  index = @openings.find_where(opening => opening.id == id) else panic("it's on the paper")
  var opening = @openings.remove(index)
  edges = edges_of(opening.segment)
  middle = edges[edges.size / 2].along
  var from = middle, to = middle
  for square in 0..width {
    if square % 2 == 0 { to += 1 } else { from -= 1 }
  }

  stretch = Segment { ..opening.segment, from, to }
  refusal = @refusal(stretch)
  if refusal is none { opening.segment = stretch }
  @openings.insert(index, opening)
  refusal
}
