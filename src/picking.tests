import ./geometry { Coordinate, max_coordinate }
import ./samples { horizontal, points, vertical }

const corner = [horizontal(0, 0, 60), vertical(0, 0, 60)]

fn drag(x0: Coordinate, y0: Coordinate, x1: Coordinate, y1: Coordinate) -> Drag {
  Drag { press: Point(x0, y0), release: Point(x1, y1) }
}

test "a drag grabs the closest wall, if it's near enough" {
  expect grabbed(corner, drag(4, 3, 50, 3), 4) == 0
  expect grabbed(corner, drag(-4, 30, 50, 30), 4) == 1
  expect grabbed(corner, drag(-5, 30, 50, 30), 4) is none
  expect grabbed([], drag(0, 0, 9, 0), 4) is none
}

test "at a junction, the direction of the drag decides" {
  expect grabbed(corner, drag(0, 0, 2, 9), 4) == 0
  expect grabbed(corner, drag(0, 0, 9, 2), 4) == 1
}

test "a dragged wall lines up with its neighbor, but a click doesn't move it" {
  walls = [vertical(0, 0, 30), vertical(3, 30, 60), vertical(20, 40, 60)]
  distances = [0, 1, 7, 8, 19].map(x => push_distance(walls[0], walls, drag(0, 9, x, 9), 4))
  expect distances == [0, 3, 3, 8, 19]
}

test "a tap takes the nearest wall, then the shortest, and then the first" {
  walls = corner[..] + [vertical(8, 20, 50)]
  expect erased(walls, points([(3, 30)]), 9) == [walls[1]]
  expect erased(walls, points([(4, 30)]), 9) == [walls[2]]
  expect erased(walls, points([(0, 0)]), 9) == [walls[0]]
  expect erased([], points([(0, 0)]), 9).is_empty()
}

test "a tap with the widest snap is measured exactly" {
  far = max_coordinate
  walls = [vertical(far, 0, 1)]
  expect erased(walls, points([(-far, 0), (0, far)]), 2 * far) == walls
  expect erased(walls, points([(-far, -1), (-far, 0)]), 2 * far).is_empty()
}

test "a rub takes a wall that it comes near, or crosses between samples" {
  wall = vertical(0, 0, 60)
  expect is_rubbed(wall, points([(4, 30)]), 4) and not is_rubbed(wall, points([(5, 30)]), 4)
  expect is_rubbed(wall, points([(-50, -20), (50, 80)]), 0)
  expect not is_rubbed(wall, points([(-50, 30), (50, 130)]), 4)
  expect not is_rubbed(wall, [], 4)
}

test "an eraser that passes the end of a wall leaves it" {
  expect not is_rubbed(vertical(0, 0, 60), points([(-50, 4), (50, 4)]), 4)
  expect not is_rubbed(vertical(0, 0, 1), points([(-50, 0), (50, 0)]), 0)
  expect is_rubbed(vertical(0, 0, 1), points([(-1, 0), (1, 1)]), 0)
}

test "a swipe across the whole grid is exact" {
  far = max_coordinate
  swipe = points([(-far, -far), (far, far)])
  expect is_rubbed(vertical(7, 6, 8), swipe, 0) and not is_rubbed(vertical(7, 7, 9), swipe, 0)
}
