import ./geometry { max_coordinate }
import ./network
import ./samples { box, horizontal, points, vertical }

fn survey(segments: [Segment]) -> Survey { Survey(network.join(segments)) }

fn areas(segments: [Segment]) -> List<Int> { survey(segments).regions.map(region => region.area) }

test "walls with a gap enclose nothing" {
  expect areas([]).is_empty()
  expect areas(network.without(box(0, 0, 4, 3), [vertical(4, 1, 2)])).is_empty()
}

test "regions come in order of their corners" {
  expect survey(box(0, 0, 5, 3) + [vertical(2, 0, 3), horizontal(1, 0, 2)]).regions == [
    Region { corner: Point(0, 0), area: 2 },
    Region { corner: Point(0, 1), area: 4 },
    Region { corner: Point(2, 0), area: 9 },
  ]
}

test "an island's area is taken from the region around it" {
  islands = box(1, 1, 9, 9) + box(2, 2, 4, 4) + box(5, 2, 7, 5) + [horizontal(7, 3, 6)]
  expect areas(box(0, 0, 10, 10) + islands) == [36, 54, 4, 6]
}

test "a point on a wall is in the region on its high side" {
  rooms = survey(box(0, 0, 5, 3) + [vertical(2, 0, 3)])
  expect rooms.locate(points([(2, 1), (0, 0), (5, 1), (1, 3), (-1, 1)])) == [1, 0, none, none, none]
}

test "the largest region is measured exactly" {
  far = max_coordinate
  expect areas(box(-far, -far, far, far) + [vertical(far - 1, 1 - far, far)]) == [4 * far * far]
}
