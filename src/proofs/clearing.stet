// Shows that a wall which stops short of every obstacle touches nothing new.
part of pushing

spec fn Sweep.has_rail(self, walls: [Segment], end: Int, length: Int) -> Bool {
  every depth in 0..length { covers(walls, @track(end, depth)) }
}

spec fn Sweep.stops_before(self, other: Segment, rails: (Int, Int), travel: Int) -> Bool {
  if @obstacle_depth(other, rails) is some(depth) { travel == 0 or travel < depth } else { true }
}

proof fn stopping_in_time_is_free(sweep: Sweep, walls: [Segment], rails: (Int, Int), travel: Int) {
  require sweep.has_rail(walls, sweep.wall.from, rails.0),
    sweep.has_rail(walls, sweep.wall.to, rails.1)
  require every other in walls { sweep.stops_before(other, rails, travel) }
  claim sweep.is_free(walls, travel)
}

pub proof fn Sweep.shorter_is_free(self, walls: [Segment], travel: Int, limit: Int) {
  require @is_free(walls, limit), travel <= limit
  claim @is_free(walls, travel)
}
