// Shows that a push leaves each opening within one wall, and between the same regions.
part of pushing

// Whether an opening is on one wall, is wholly on the stretch or off it, and isn't run over.
spec fn Sweep.respects(self, walls: [Segment], travel: Int, opening: Segment) -> Bool {
  is_all_wall(walls, opening)
    and not has_junction_in(walls, opening)
    and (is_within(opening, @wall) or not share_wall(opening, @wall))
    and @spares(opening, travel)
}

// An opening can't reach from behind the wall to ahead of it, since that would be a junction.
proof fn opening_is_not_swept(sweep: Sweep, walls: [Segment], travel: Int, opening: Segment) {
  require is_all_wall(walls, sweep.wall), sweep.respects(walls, travel, opening)
  claim every unit: Unit { not (has_unit(opening, unit) and sweep.sweeps(travel, unit)) }

  if opening.axis != sweep.wall.axis and sweep.wall.from <= opening.at <= sweep.wall.to {
    prove is_met_at(walls, opening, sweep.wall.at)
  }
}

// No opening faces the wall from anywhere that it gets to.
proof fn opening_is_not_reached(sweep: Sweep, walls: [Segment], travel: Int, opening: Segment) {
  require sweep.is_free(walls, travel), is_all_wall(walls, opening)
  claim not (sweep.faces(opening) and 0 < sweep.depth(opening.at) <= travel)

  if sweep.faces(opening) and 0 < sweep.depth(opening.at) <= travel {
    along = max(opening.from, sweep.wall.from)
    prove covers(walls, sweep.face(along, sweep.depth(opening.at)))
  }
}

// Where nothing leads ahead from the middle of the wall, nothing touches that place as it goes.
proof fn carried_place_stays_plain(
  sweep: Sweep,
  before: Survey,
  after: Survey,
  travel: Int,
  along: Int,
) {
  require sweep.turns(before, after, travel), travel > 0, sweep.wall.from < along < sweep.wall.to
  require not is_met_at(before.walls, sweep.wall, along)
  claim not covers(after.walls, sweep.track(along, travel - 1)),
    not covers(after.walls, sweep.track(along, travel))

  track_stays_bare(sweep, before, after, travel, along, 0, travel)
}

// Neither the wall nor a trail of it comes to touch the middle of an opening that stays behind.
proof fn other_place_stays_plain(
  sweep: Sweep,
  before: Survey,
  after: Survey,
  travel: Int,
  opening: Segment,
  along: Int,
) {
  require sweep.turns(before, after, travel), sweep.respects(before.walls, travel, opening)
  require travel == 0 or not is_within(opening, sweep.wall)
  require opening.from < along < opening.to, not is_met_at(before.walls, opening, along)
  claim not is_met_at(after.walls, opening, along)

  opening_is_not_swept(sweep, before.walls, travel, opening)
  opening_is_not_reached(sweep, before.walls, travel, opening)
  prove not sweep.sweeps(travel, Unit { axis: opening.axis, at: opening.at, along })
  prove not sweep.sweeps(travel, Unit { axis: opening.axis, at: opening.at, along: along - 1 })
}

pub proof fn Sweep.keeps_opening(
  self,
  before: Survey,
  after: Survey,
  travel: Int,
  opening: Segment,
) {
  require @turns(before, after, travel), are_whole(before.walls), are_whole(after.walls)
  require is_on_one_wall(before.walls, opening), @spares(opening, travel)
  require is_within(opening, @wall) or not share_wall(opening, @wall)
  require @position_after(travel).abs() <= max_coordinate

  spec moved = after_push(opening, @wall, @position_after(travel))
  claim is_on_one_wall(after.walls, moved)
  claim travel == 0 or not share_wall(opening, Segment { ..@wall, at: @position_after(travel) })

  opening_is_not_swept(self, before.walls, travel, opening)
  opening_is_not_reached(self, before.walls, travel, opening)

  junctions_are_met(after.walls, moved)
  prove every along in opening.from + 1..opening.to {
    not is_met_at(after.walls, moved, along)
  } by {
    if travel > 0 and is_within(opening, @wall) {
      carried_place_stays_plain(self, before, after, travel, along)
    } else {
      other_place_stays_plain(self, before, after, travel, opening, along)
    }
  }
}

pub proof fn Sweep.keeps_sides(self, before: Survey, travel: Int, opening: Segment) {
  require travel >= 0, @position_after(travel).abs() <= max_coordinate
  require @is_free(before.walls, travel), is_all_wall(before.walls, @wall), are_whole(before.walls)
  require is_on_one_wall(before.walls, opening), @spares(opening, travel)
  require is_within(opening, @wall) or not share_wall(opening, @wall)

  spec at = after_push(opening, @wall, @position_after(travel)).at
  claim every unit: Unit {
    if has_unit(opening, unit) {
      before.region_at(@origin(low_cell(Unit { ..unit, at }), travel))
          == before.region_at(low_cell(unit))
        and before.region_at(@origin(high_cell(Unit { ..unit, at }), travel))
          == before.region_at(high_cell(unit))
    }
  } by {
    opening_is_not_swept(self, before.walls, travel, opening)
    opening_is_not_reached(self, before.walls, travel, opening)
    if has_unit(opening, unit) and is_within(opening, @wall) {
      steps_ahead(self, before, unit.along, 0, travel)
    }
  }
}
