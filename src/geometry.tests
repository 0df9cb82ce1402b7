import ./samples { box, horizontal, points, vertical }

test "a path runs either way, and skips a repeated corner" {
  expect path(points([(5, 0), (0, 0), (0, 0), (0, 3)])) == [horizontal(0, 0, 5), vertical(0, 0, 3)]
  expect path([]).is_empty() and path([Point(1, 1)]).is_empty()
}

test "a slanted path is refused" {
  expect path(points([(0, 0), (4, 0), (5, 1)])) fails Slanted { from: Point { x: 4, y: 0 }, .. }
}

test "a rectangle's corners may come in any order" {
  expect Set.of(box(4, 0, 0, 3)) == Set.of(box(0, 0, 4, 3))
  expect box(0, 0, 4, 3).sum(side => side.length()) == 14
}

test "segments that only touch don't overlap" {
  expect vertical(0, 0, 3).overlaps(vertical(0, 2, 5))
  expect not vertical(0, 0, 3).overlaps(vertical(0, 3, 5))
  expect not vertical(0, 0, 3).overlaps(horizontal(0, 0, 3))
}
