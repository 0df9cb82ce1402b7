import ./geometry { Segment }
import ./network
import ./samples { box, horizontal, points, vertical }

fn first_shape(segments: [Segment]) -> Shape { trace_shapes(Survey(network.join(segments)))[0] }

const square = points([(0, 0), (9, 0), (9, 9), (0, 9)])

test "an outline has only corners, and leaves out walls that stand in the room" {
  stubs = [vertical(4, -2, 3), horizontal(6, 2, 5)]
  expect first_shape(box(0, 0, 9, 9) + stubs) == Shape { outline: square }
}

test "an island is a hole, even if a wall ties it to the shore" {
  hole = points([(3, 3), (3, 5), (6, 5), (6, 3)])
  walls = box(0, 0, 9, 9) + box(3, 3, 6, 5)
  expect first_shape(walls) == Shape { outline: square, holes: [hole] }
  expect first_shape(walls + [horizontal(4, 0, 3)]) == Shape { outline: square, holes: [hole] }
}

test "a hole that touches the outline at a corner is still a loop of its own" {
  expect first_shape(box(0, 0, 9, 9) + box(6, 6, 9, 9) + box(4, 4, 6, 6)) == Shape {
    outline: points([(0, 0), (9, 0), (9, 6), (6, 6), (6, 9), (0, 9)]),
    holes: [points([(4, 4), (4, 6), (6, 6), (6, 4)])],
  }
}
