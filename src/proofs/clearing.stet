// Shows that a wall which stops short of every obstacle touches nothing new.
part of pushing

spec fn Sweep.has_rail(self, walls: [Segment], end: Int, length: Int) -> Bool {
  every depth in 0..length { covers(walls, @track(end, depth)) }
}

spec fn Sweep.stops_before(self, other: Segment, rails: (Int, Int), travel: Int) -> Bool {
  if @obstacle_depth(other, rails) is some(depth) { travel == 0 or travel < depth } else { true }
}

proof fn stopping_in_time_is_free(sweep: Sweep, walls: [Segment], rails: (Int, Int), travel: Int) {
  require sweep.has_rail(walls, sweep.wall.from, rails.0),
    sweep.has_rail(walls, sweep.wall.to, rails.1)
  require every other in walls { sweep.stops_before(other, rails, travel) }
  claim sweep.is_free(walls, travel)

  prove every depth in 1..travel + 1 {
    every along in sweep.wall.from..sweep.wall.to + 1 { sweep.is_free_at(walls, along, depth) }
  } by {
    touches_nothing_new(sweep, walls, rails, travel, along, depth, sweep.track(along, depth))
    touches_nothing_new(sweep, walls, rails, travel, along, depth, sweep.face(along - 1, depth))
    touches_nothing_new(sweep, walls, rails, travel, along, depth, sweep.face(along, depth))
  }

  unfold sweep.is_free(walls, travel)
}

proof fn touches_nothing_new(
  sweep: Sweep,
  walls: [Segment],
  rails: (Int, Int),
  travel: Int,
  along: Int,
  depth: Int,
  unit: Unit,
) {
  require sweep.has_rail(walls, sweep.wall.from, rails.0),
    sweep.has_rail(walls, sweep.wall.to, rails.1)
  require every other in walls { sweep.stops_before(other, rails, travel) }
  require 1 <= depth <= travel, sweep.wall.from <= along <= sweep.wall.to
  require unit == sweep.track(along, depth)
    or unit == sweep.face(along - 1, depth)
    or unit == sweep.face(along, depth)
  claim if covers(walls, unit) {
    covers(walls, sweep.track(along, depth - 1))
      and (along == sweep.wall.to or unit != sweep.face(along, depth))
  }

  if walls.first_where(other => has_unit(other, unit)) is some(other) {
    prove sweep.stops_before(other, rails, travel)
    prove has_unit(other, sweep.track(along, depth - 1))
      or (along == sweep.wall.from and depth <= rails.0)
      or (along == sweep.wall.to and depth <= rails.1)
  }
}

pub proof fn Sweep.shorter_is_free(self, walls: [Segment], travel: Int, limit: Int) {
  require @is_free(walls, limit), travel <= limit
  claim @is_free(walls, travel)

  unfold @is_free(walls, limit)
  unfold @is_free(walls, travel)
}
