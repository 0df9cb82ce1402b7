// Shows that a wall which stops short of every obstacle touches nothing new, and what it leaves.
part of pushing

spec fn Sweep.has_rail(self, walls: [Segment], end: Int, length: Int) -> Bool {
  every depth in 0..length { covers(walls, @track(end, depth)) }
}

spec fn Sweep.stops_before(self, other: Segment, rails: (Int, Int), travel: Int) -> Bool {
  if @obstacle_depth(other, rails) is some(depth) { travel == 0 or travel < depth } else { true }
}

proof fn stopping_in_time_is_free(sweep: Sweep, walls: [Segment], rails: (Int, Int), travel: Int) {
  require sweep.has_rail(walls, sweep.wall.from, rails.0),
    sweep.has_rail(walls, sweep.wall.to, rails.1)
  require every other in walls { sweep.stops_before(other, rails, travel) }
  claim sweep.is_free(walls, travel)
}

pub proof fn Sweep.shorter_is_free(self, walls: [Segment], travel: Int, limit: Int) {
  require @is_free(walls, limit), travel <= limit
  claim @is_free(walls, travel)
}

// This is `is_trail` in terms of whole walls, as `apply` meets them.
spec fn Sweep.is_drawn_out(self, walls: [Segment], travel: Int, unit: Unit) -> Bool {
  @sweeps(travel, unit)
    and any other in walls { @is_held_by(other, unit.at, @row_depth(unit.along)) }
}

spec fn Sweep.is_held_by(self, other: Segment, along: Int, depth: Int) -> Bool {
  if other.axis != @wall.axis { return has_unit(other, @track(along, -1)) }

  0 <= @depth(other.at) <= depth
    and ((along == @wall.from and other.from < along <= other.to)
      or (along == @wall.to and other.from <= along < other.to))
}

proof fn trails_are_drawn_out(sweep: Sweep, walls: [Segment], travel: Int, unit: Unit) {
  claim sweep.is_drawn_out(walls, travel, unit) == sweep.is_trail(walls, travel, unit)

  depth = sweep.row_depth(unit.along)
  if walls.first_where(other => sweep.is_held_by(other, unit.at, depth)) is some(other) {
    if other.axis == sweep.wall.axis {
      prove covers(walls, sweep.face(unit.at - 1, sweep.depth(other.at)))
        or covers(walls, sweep.face(unit.at, sweep.depth(other.at)))
    }
  }
}
