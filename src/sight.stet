// Finds the first wall that's seen from a cell, looking toward lower x.
part proofs/sight

import sorted { Entry, SortedMap }
import ./geometry { Segment, max_coordinate }
import ./network { is_listed_in_order }

// The position of a cell to look from. It can be just past the range of a Coordinate.
pub data Lookout { x: Int, y: Int }

pub spec fn is_in_view(wall: Segment, x: Int, y: Int) -> Bool {
  wall.axis == :vertical and wall.at <= x and wall.from <= y < wall.to
}

// The walls are in order, so the last of those in view is the nearest.
pub spec fn wall_seen(walls: [Segment], x: Int, y: Int) -> Int? {
  walls.find_last_where(wall => is_in_view(wall, x, y))
}

// Returns the index of the first wall that each cell sees when it looks toward lower x.
pub fn walls_seen_from(walls: [Segment], cells: [Lookout]) -> List<Size?> {
  proved require is_listed_in_order(walls)
  claim never panics
  claim result.size == cells.size
  claim every index, cell in cells { result[index] == wall_seen(walls, cell.x, cell.y) }

  var seen: List<Size?> = List.filled(cells.size, none)
  var view = View {}, next = walls.partition_point(wall => wall.axis == :horizontal)
  order = List.filled_by(cells.size, at => at).sorted_by(at => cells[at].x)
  for done, index in order {
    invariant every wall in walls[next..] { wall.axis == :vertical }
    invariant every y: Int { view.shown(y) == last_in_row(walls, next, y) }
    invariant every at in order[..done] { seen[at] == wall_seen(walls, cells[at].x, cells[at].y) }

    while next < walls.size and walls[next].at <= cells[index].x {
      invariant every wall in walls[..next] {
        wall.axis == :horizontal or wall.at <= cells[index].x
      }

      view.cover(walls[next], next)
      next += 1
    }

    seen[index] = view.wall_at(cells[index].y)
  }

  seen
}

// The last wall that a sweep toward higher x has passed in each row. An entry holds from its y up
// to the next entry's.
type View { walls: SortedMap<Int, Size?> = SortedMap.new() }
  claim @walls.is_valid()
  claim are_on_grid(@walls.entries())

spec fn View.shown(self, y: Int) -> Size? { value_at(@walls.entries(), y) }

fn View.wall_at(self, y: Int) -> Size? {
  claim result == @shown(y)

  proof @walls.is_ascending_when_valid()
  var below = @walls.iter().at_most(y).descending()
  (try below.next()).value
}

fn View.cover(edit self, wall: Segment, index: Size) {
  claim never panics
  claim every y: Int {
    @shown(y) == if wall.from <= y < wall.to { index } else { (old self).shown(y) }
  }

  spec before = @walls.entries()
  beyond = @wall_at(wall.to)
  proof keys_ascend(@walls)
  @walls.remove_range(wall.from, wall.to)
  spec cleared = @walls.entries()
  prove every entry in cleared { before.has(entry) and not (wall.from <= entry.key < wall.to) }
  prove every entry in before { cleared.has(entry) or wall.from <= entry.key < wall.to }
  proof has_room(@walls)
  mark(edit @walls, wall.from, index)
  proof has_room(@walls)
  mark(edit @walls, wall.to, beyond)
  spec after = @walls.entries()
  proof keys_ascend(@walls)
  prove any entry in after { entry.key == wall.from }
  prove every entry in before { after.has(entry) or wall.from <= entry.key <= wall.to }
  prove beyond == value_at(before, wall.to)
  prove every entry in after {
    if entry.key == wall.from { entry.value == index }
  }

  prove every entry in after {
    entry.key == wall.from or entry.key == wall.to or cleared.has(entry)
  }
}

fn mark(edit walls: SortedMap<Int, Size?>, y: Int, wall: Size?) {
  require walls.size <= 2 * max_coordinate + 1
  proved require walls.is_valid()
  claim never panics
  claim walls.is_valid() and is_put((old walls).entries(), walls.entries(), y, wall)

  _ = walls.put(y, wall)
}
