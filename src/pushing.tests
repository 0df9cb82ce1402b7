import ./samples { box, horizontal, vertical }

const divider = vertical(4, 0, 6)
const rising = Sweep { wall: divider, is_rising: true }

fn limit_among(others: [Segment], clearance: Clearance = 1) -> Int {
  rising.limit(network.join(others + [divider]), clearance)
}

fn pushed_among(others: [Segment], travel: Int) -> List<Segment> {
  network.join(rising.apply(network.join(others + [divider]), travel))
}

test "a wall stops short of the one that it faces" {
  expect limit_among(box(0, 0, 10, 6)) == 5
  expect limit_among(box(0, 0, 10, 6), 4) == 2
  expect limit_among(box(0, 0, 10, 6), Int.max_value()) == 0
  expect Sweep { wall: divider, is_rising: false }.limit(box(0, 0, 10, 6), 1) == 3
}

test "a wall stops short of the end of another, or of a corner that it would graze" {
  expect limit_among([horizontal(3, 8, 9)]) == 3
  expect limit_among([each(vertical(8, 6, 9), vertical(8, -2, 0), horizontal(6, 8, 9))]) == 3
}

test "a wall slides past a junction on the far side of its rail" {
  expect limit_among(box(0, 0, 10, 6) + [vertical(7, 6, 9), vertical(6, -3, 0)]) == 5
}

test "a wall that leads ahead from the middle isn't pushed away to nothing" {
  expect limit_among([horizontal(3, 4, 7)]) == 2
}

test "with nothing ahead, a wall stops at the edge of the grid" {
  expect limit_among([vertical(8, 7, 9)]) == max_coordinate - 4
}

test "walls behind are stretched, and walls ahead are shortened" {
  expect pushed_among([horizontal(0, 0, 4), horizontal(2, 0, 4), horizontal(6, 4, 9)], 3)
    == network.join([
      horizontal(0, 0, 7),
      horizontal(2, 0, 7),
      horizontal(6, 7, 9),
      vertical(7, 0, 6),
    ])
}

test "a wall that's left behind is joined by a step" {
  expect pushed_among([vertical(4, 6, 9)], 2)
    == [horizontal(6, 4, 6), vertical(4, 6, 9), vertical(6, 0, 6)]
}

test "a step closes up, and opens again the other way" {
  step = [horizontal(6, 4, 6), vertical(6, 6, 9)]
  expect pushed_among(step, 2) == [vertical(6, 0, 9)]
  expect pushed_among(step, 3) == [horizontal(6, 6, 7), vertical(6, 6, 9), vertical(7, 0, 6)]
}

test "a swept cell came from the room behind the wall" {
  expect rising.source(Point(6, 5), 3) == Point(3, 5)
  expect rising.source(Point(7, 5), 3) == Point(7, 5)
  expect Sweep { wall: horizontal(4, 0, 6), is_rising: false }.source(Point(0, 1), 3) == Point(0, 4)
}
