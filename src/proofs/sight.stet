// Lemmas about how a View changes.
part of sight

spec fn is_put(
  before: [Entry<Int, Size?>],
  after: [Entry<Int, Size?>],
  key: Int,
  value: Size?,
) -> Bool {
  (any entry in after { entry.key == key })
    and (every entry in after {
      if entry.key == key { entry.value == value } else { before.has(entry) }
    })
    and every entry in before { entry.key == key or after.has(entry) }
}

spec fn is_ascending(entries: [Entry<Int, Size?>]) -> Bool {
  every j in 0..entries.size {
    every i in 0..j { entries[i].key < entries[j].key }
  }
}

proof fn keys_ascend(map: SortedMap<Int, Size?>) {
  require map.is_valid()
  claim is_ascending(map.entries())
}

spec fn are_on_grid(entries: [Entry<Int, Size?>]) -> Bool {
  every entry in entries { -max_coordinate <= entry.key <= max_coordinate }
}

// There's at most one entry for each line of the grid, so the map can't fill up.
proof fn has_room(map: SortedMap<Int, Size?>) {
  require map.is_valid(), are_on_grid(map.entries())
  claim map.size <= 2 * max_coordinate + 1

  pigeonhole_in_range(map.entries(), entry => entry.key, -max_coordinate, max_coordinate + 1)
}
