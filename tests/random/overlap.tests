// Checks that rooms never overlap in crowded plans that reach across the whole grid. The paper here
// is ruled only where there are walls, so its squares stand for rectangles of any size.
import random
import ../../floorplan { Coordinate, Plan, Point, Room, Segment, max_coordinate, path }
import ../../src/samples { box }
import ../models/grid { Cell, edges_of, enclosed_spaces }
import ../helpers/plans { segments_of }

test "the outlines of a wide plan cover each enclosed space once" (seed: u32) {
  var rng = random.new(seed), plan = Plan()
  places = random_places(edit rng)
  for _ in 0..3 {
    for _ in 0..40 { edit_at_random(edit plan, places, edit rng) }

    expect_tiling(plan)
  }
}

// These include the edges of the grid, and pairs that are only a unit apart.
fn random_places(edit rng: random.Rng) -> List<Coordinate> {
  var places: List<Coordinate> = [-max_coordinate, max_coordinate]
  for _ in 0..8 {
    place = rng.below(2 * max_coordinate) - max_coordinate
    places.extend([place, place + 1])
  }

  places
}

fn edit_at_random(edit plan: Plan, places: [Coordinate], edit rng: random.Rng) {
  picks = List.filled_by(4, _ => places[rng.below(places.size)])
  sides = box(picks[0], picks[1], picks[2], picks[3])
  match rng.below(6) {
    0..=1 => _ = plan.draw(sides)
    2 => _ = plan.erase(sides + segments_of(plan).filter(_ => rng.below(10) == 0))
    else => if rng.choice(plan.walls()) is some(wall) {
      before = plan
      _ = plan.push(wall.segment, picks[0] - wall.segment.at, 1 + rng.below(2) * 50_000_000)
      expect plan.rooms().map(room => room.id) == before.rooms().map(room => room.id)
      if wall.low is not none and wall.high is not none { expect plan.area() == before.area() }
    }
  }
}

// The coordinates that the lines of the paper stand for, which are the same both ways.
type Ruling { lines: List<Coordinate> }

fn Ruling.new(walls: [Segment]) -> Ruling {
  var lines = walls.flat_map(wall => [wall.at, wall.from, wall.to]).sorted()
  lines.dedup()
  Ruling { lines }
}

// The paper's lines are numbered from the middle.
fn Ruling.reach(self) -> Int { @lines.size / 2 }

fn Ruling.line(self, place: Coordinate) -> Int {
  (@lines.find(place) else panic("a corner is level with a wall's end")) - @reach()
}

fn Ruling.shrink(self, wall: Segment) -> Segment {
  Segment { axis: wall.axis, at: @line(wall.at), from: @line(wall.from), to: @line(wall.to) }
}

fn Ruling.corner(self, x: Int, y: Int) -> Point {
  Point(@lines[x + @reach()], @lines[y + @reach()])
}

fn Ruling.area(self, cell: Cell) -> Int {
  (low, high) = (@corner(cell.x, cell.y), @corner(cell.x + 1, cell.y + 1))
  (high.x - low.x) * (high.y - low.y)
}

// Returns the cells that have an odd number of the loop's sides to their left.
fn Ruling.cells_inside(self, corners: [Point]) -> Set<Cell> {
  sides = path(corners + [corners[0]]).filter(side => side.axis == :vertical)
  edges = sides.flat_map(side => edges_of(@shrink(side))).sorted_by(edge => (edge.along, edge.at))
  var cells = Set<Cell>()
  for pair in edges.chunks(2) {
    for x in pair[0].at..pair[1].at { cells.add(Cell { x, y: pair[0].along }) }
  }

  cells
}

fn Ruling.cells_of(self, room: Room) -> Set<Cell> {
  var cells = @cells_inside(room.outline)
  for hole in room.holes {
    expect cells.has_all(@cells_inside(hole))
    cells = cells.difference(@cells_inside(hole))
  }

  cells
}

fn expect_tiling(plan: Plan) {
  ruling = Ruling(segments_of(plan))
  var owners = Map<Cell, Room>()
  for room in plan.rooms() {
    for cell in ruling.cells_of(room) { expect owners.put(cell, room) is none }
  }

  edges = segments_of(plan).flat_map(wall => edges_of(ruling.shrink(wall)))
  spaces = enclosed_spaces(Set.of(edges), ruling.reach())
  expect spaces.size == plan.rooms().size and spaces.sum(cells => cells.size) == owners.size
  expect plan.area() == owners.keys().sum(cell => ruling.area(cell))
  for cells in spaces {
    room = owners.get(cells[0]) else panic("an enclosed space is in no outline")
    expect cells.all(cell => owners.get(cell)?.id == room.id)
    expect room.area == cells.sum(cell => ruling.area(cell))

    last = cells[cells.size - 1]
    expect plan.room_at(ruling.corner(last.x, last.y)) == room.id
  }
}
