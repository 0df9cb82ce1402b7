// Lemmas about how a View changes.
part of sight

spec fn is_put(
  before: [Entry<Int, Size?>],
  after: [Entry<Int, Size?>],
  key: Int,
  value: Size?,
) -> Bool {
  (any entry in after { entry.key == key })
    and (every entry in after {
      if entry.key == key { entry.value == value } else { before.has(entry) }
    })
    and every entry in before { entry.key == key or after.has(entry) }
}

spec fn is_ascending(entries: [Entry<Int, Size?>]) -> Bool {
  every j in 0..entries.size {
    every i in 0..j { entries[i].key < entries[j].key }
  }
}

proof fn keys_ascend(map: SortedMap<Int, Size?>) {
  require map.is_valid()
  claim is_ascending(map.entries())
}

spec fn are_on_grid(entries: [Entry<Int, Size?>]) -> Bool {
  every entry in entries { -max_coordinate <= entry.key <= max_coordinate }
}

// There's at most one entry for each line of the grid, so the map can't fill up.
proof fn has_room(map: SortedMap<Int, Size?>) {
  require map.is_valid(), are_on_grid(map.entries())
  claim map.size <= 2 * max_coordinate + 1

  pigeonhole_in_range(map.entries(), entry => entry.key, -max_coordinate, max_coordinate + 1)
}

// The last vertical wall in a row, among the first `count`.
spec fn last_in_row(walls: [Segment], count: Int, y: Int) -> Int? {
  claim if result is some(index) {
    0 <= index < count and index < walls.size and is_in_view(walls[index], walls[index].at, y)
  }

  claim every index, wall in walls {
    if index < count <= walls.size and is_in_view(wall, wall.at, y) {
      result is some(last) and index <= last
    }
  }

  if count <= 0 or count > walls.size { return none }
  wall = walls[count - 1]
  if is_in_view(wall, wall.at, y) { count - 1 } else { last_in_row(walls, count - 1, y) }
}

spec fn value_at(entries: [Entry<Int, Size?>], y: Int) -> Size? {
  entries[try entries.find_last_where(entry => entry.key <= y)].value
}
