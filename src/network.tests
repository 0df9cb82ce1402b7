import ./samples { horizontal, vertical }

test "walls that cross are cut in four" {
  expect join([vertical(2, 0, 4), horizontal(1, 0, 5)])
    == [horizontal(1, 0, 2), horizontal(1, 2, 5), vertical(2, 0, 1), vertical(2, 1, 4)]
}

test "a wall that ends against another cuts it" {
  expect join([horizontal(0, 0, 5), vertical(2, 0, 4)])
    == [horizontal(0, 0, 2), horizontal(0, 2, 5), vertical(2, 0, 4)]
}

test "segments in line become one wall, unless there's a gap" {
  segments = [horizontal(0, 4, 6), horizontal(0, 7, 9), horizontal(0, 0, 4), horizontal(0, 1, 2)]
  expect join(segments) == [horizontal(0, 0, 6), horizontal(0, 7, 9)]
}

test "gaps are taken out of the walls that they lie along, and not those that they cross" {
  gaps = [horizontal(0, 5, 6), horizontal(0, -3, 2), vertical(8, -1, 1), horizontal(1, 0, 9)]
  expect without([horizontal(0, 0, 9)], gaps) == [horizontal(0, 2, 5), horizontal(0, 6, 9)]
}

test "a junction goes when the wall that made it does" {
  walls = join([horizontal(0, 0, 5), vertical(2, 0, 4)])
  expect join(without(walls, [vertical(2, 0, 4)])) == [horizontal(0, 0, 5)]
}
