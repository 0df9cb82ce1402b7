// Makes up a pen's trips round a rectangle.
import random
import ../../floorplan { Point }
import ./pens { between, snap }

// A rectangle that has a corner at (0, 0). A place on it is given as a distance round from there.
pub data Lap { width: Int, height: Int }

pub fn random_lap(shortest: Int, longest: Int, edit rng: random.Rng) -> Lap {
  Lap { width: between(edit rng, shortest, longest), height: between(edit rng, shortest, longest) }
}

pub fn Lap.length(self) -> Int { 2 * (@width + @height) }

// Returns places to start from: on a corner, near one, and anywhere.
pub fn Lap.starts(self, edit rng: random.Rng) -> List<Int> {
  corner = [0, @width, @width + @height, 2 * @width + @height][rng.below(4)]
  [0, corner + between(edit rng, -3 * snap, 3 * snap), rng.below(@length())]
}

// Returns distances to run on past the start: not at all, a little, and up to three laps.
pub fn Lap.overruns(self, edit rng: random.Rng) -> List<Int> {
  [0, rng.below(4 * snap), rng.below(3 * @length())]
}

// Returns the corners of a trip that goes once round and runs on. The way round is 1 or -1.
pub fn Lap.trip(self, start: Int, overrun: Int, way: Int) -> List<Point> {
  Lap { width, height } = self
  var corners = List<Point>()
  end = @length() + overrun
  for distance in 0..=end {
    gone = (start + way * distance).floor_mod(@length())
    x = gone.clamp(0, width) - (gone - width - height).clamp(0, width)
    y = (gone - width).clamp(0, height) - (gone - 2 * width - height).clamp(0, height)
    is_corner = (x == 0 or x == width) and (y == 0 or y == height)
    if is_corner or distance == 0 or distance == end { corners.push(Point(x, y)) }
  }

  corners
}

// Returns how far the side that's farthest off is, in a rectangle with these opposite corners.
pub fn Lap.miss(self, low: Point, high: Point) -> Int {
  max(max(low.x.abs(), low.y.abs()), max((high.x - @width).abs(), (high.y - @height).abs()))
}
