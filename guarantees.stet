// The terms that a Plan's claims are stated in, and the rules that hold of every plan.
part of floorplan

// The id and name of the room that a cell is in, or none if it's outside.
spec fn Plan.tag_at(self, cell: Cell) -> Tag? { @tags.get(try @survey.region_at(cell)) }

spec fn Plan.id_at(self, cell: Cell) -> RoomId? { @tag_at(cell)?.id }

// The number of cells in a room.
spec fn Plan.area_of(self, id: Int) -> Int {
  opaque
  count_cells(cell => @id_at(cell) == id)
}

// The number of cells that are in any room.
spec fn Plan.enclosed_area(self) -> Int {
  opaque
  count_cells(cell => @id_at(cell) is not none)
}

// Whether there's a room on both sides of a segment, all the way along.
spec fn Plan.is_inner(self, segment: Segment) -> Bool {
  every unit: Unit {
    if has_unit(segment, unit) {
      @id_at(low_cell(unit)) is not none and @id_at(high_cell(unit)) is not none
    }
  }
}

// Every enclosed space is exactly one room. Two points are in the same room, or both outside, just
// when one can walk between them.
pub proof fn Plan.rooms_are_enclosed_spaces(self, a: Point, b: Point) {
  claim (@room_at(a) == @room_at(b)) == are_connected(@survey.walls, cell_at(a), cell_at(b))
  claim (@room_at(a) is none) == are_connected(@survey.walls, cell_at(a), off_the_grid())
}

// Whether each room has passed its id and name to its largest part, and all other rooms are new.
spec fn Plan.is_divided_from(self, before: Plan) -> Bool {
  opaque
  (every tag in before.tags { @tags.has(tag) }) and every cell: Cell { @divides(before, cell) }
}

spec fn Plan.divides(self, before: Plan, cell: Cell) -> Bool {
  was = before.tag_at(cell)
  now = @tag_at(cell) else return was is none
  is_new = now.name is none and now.id >= before.ids.next
  whole = was else return is_new
  (now == whole or is_new) and @area_of(now.id) <= @area_of(whole.id)
}

// Whether each room has the id of the largest that was joined into it, and its name if it had one.
spec fn Plan.is_joined_from(self, before: Plan) -> Bool {
  opaque
  (every tag in @tags { before.has_room(tag.id) }) and every cell: Cell { @joins(before, cell) }
}

spec fn Plan.joins(self, before: Plan, cell: Cell) -> Bool {
  was = before.tag_at(cell) else return @tag_at(cell) is none
  now = @tag_at(cell) else return not @has_room(was.id)
  if @has_room(was.id) {
    return now.id == was.id and (was.name is none or now.name == was.name)
  }

  before.area_of(was.id) <= before.area_of(now.id) and (was.name is none or now.name is not none)
}

spec fn Plan.has_room(self, id: Int) -> Bool {
  any tag in @tags { tag.id == id }
}

// Whether the record has each new room with where it came from, and each that's gone with its name
// and where it went.
spec fn Plan.is_recorded(self, before: Plan, changes: [Change]) -> Bool {
  opaque
  every cell: Cell {
    @records_new(before, changes, cell) and @records_gone(before, changes, cell)
  }
}

spec fn Plan.records_new(self, before: Plan, changes: [Change], cell: Cell) -> Bool {
  id = @id_at(cell) else return true
  before.has_room(id) or identity.records_arrival(changes, id, before.id_at(cell))
}

spec fn Plan.records_gone(self, before: Plan, changes: [Change], cell: Cell) -> Bool {
  tag = before.tag_at(cell) else return true
  @has_room(tag.id) or identity.records_loss(changes, tag, @id_at(cell))
}

// Whether each opening is just as it was, or else is gone and in the record. None is new, and the
// record ends with the lost ones in order.
spec fn Plan.records_openings(self, before: Plan, changes: [Change]) -> Bool {
  opaque
  lost = before.fitted.list.filter(opening => not is_on_one_wall(@survey.walls, opening.segment))
  @fitted.ids.next == before.fitted.ids.next
    and @fitted.list
      == before.fitted.list.filter(opening => is_on_one_wall(@survey.walls, opening.segment))
    and lost.size <= changes.size
    and changes[changes.size - lost.size..] == lost.map(opening => Change.lost(opening))
}

// The rooms on the low side and the high side of a unit.
spec fn Plan.sides_of(self, unit: Unit) -> (RoomId?, RoomId?) {
  (@id_at(low_cell(unit)), @id_at(high_cell(unit)))
}

// Whether each opening has the same rooms beside it as before a push, all the way along.
spec fn Plan.has_sides_of(self, before: Plan) -> Bool {
  opaque
  @fitted.list.size == before.fitted.list.size and every index, was in before.fitted.list {
    every unit: Unit {
      if has_unit(was.segment, unit) {
        @sides_of(Unit { ..unit, at: @fitted.list[index].segment.at }) == before.sides_of(unit)
      }
    }
  }
}

// The stretch of wall as it stood before the push, and which way it went.
spec fn Push.sweep(self) -> Sweep {
  require (@segment.at - @distance).abs() <= max_coordinate

  Sweep { wall: Segment { ..@segment, at: @segment.at - @distance }, is_rising: @distance > 0 }
}

// Whether this is what a push makes of a plan. It keeps the clearance, so it never reaches or
// passes a wall that it faces, and if its wall was an inner one, it keeps the total area. Its
// openings go with it, and every opening keeps its rooms.
spec fn Plan.is_after_push(self, before: Plan, push: Push, clearance: Int) -> Bool {
  if (push.segment.at - push.distance).abs() > max_coordinate { return false }

  (sweep, travel) = (push.sweep(), push.distance.abs())
  network.is_all_wall(before.survey.walls, sweep.wall)
    and @is_swept_from(before, sweep, travel)
    and sweep.keeps_clearance(before.survey.walls, travel, clearance)
    and (not before.is_inner(sweep.wall) or @enclosed_area() == before.enclosed_area())
    and @fitted.are_carried(before.fitted, sweep.wall, push.segment.at)
    and (every opening in before.fitted.list { sweep.spares(opening.segment, travel) })
    and @has_sides_of(before)
}

// Whether a push went as far as was asked, or else went part of the way and was blocked.
spec fn Push.answers(self, plan: Plan, segment: Segment, distance: Int, clearance: Int) -> Bool {
  sweep = Sweep { wall: segment, is_rising: distance > 0 }
  @segment.at == segment.at + @distance
    and @sweep().wall == segment
    and min(distance, 0) <= @distance <= max(distance, 0)
    and @is_stopped == (@distance != distance)
    and (not @is_stopped
      or sweep.is_blocked(plan.survey.walls, @distance.abs(), clearance)
      or any opening in plan.fitted.list { sweep.comes_up_to(opening.segment, @distance.abs()) })
}

// Whether the walls are those that a push leaves, the rooms are the same ones with the same names,
// and the only cells to have changed hands are those that the wall passed over.
spec fn Plan.is_swept_from(self, before: Plan, sweep: Sweep, travel: Int) -> Bool {
  (every unit: Unit {
    covers(@survey.walls, unit) == sweep.leaves(before.survey.walls, travel, unit)
  })
    and (every tag in before.tags { @tags.has(tag) })
    and (every tag in @tags { before.tags.has(tag) })
    and every cell: Cell { @tag_at(cell) == before.tag_at(sweep.origin(cell, travel)) }
}

// Whether a stroke has kept the same rules as the exact edit that it says it made.
spec fn Plan.has_outcome(self, before: Plan, outcome: Outcome, clearance: Int) -> Bool {
  match outcome {
    :missed => identical(self, before)
    :drew(changes) => @has_walls_of(before)
      and @is_divided_from(before)
      and @is_recorded(before, changes)
      and @records_openings(before, changes)
    :pushed(push) => @is_after_push(before, push, clearance)
    :erased(changes) => before.has_walls_of(self)
      and @is_joined_from(before)
      and @is_recorded(before, changes)
      and @records_openings(before, changes)
    :slid(slide) => @is_after_slide(before, slide)
    :placed(id) => @has_rooms_of(before) and @fitted.gain(before.fitted, id)
  }
}

spec fn Plan.is_after_slide(self, before: Plan, slide: Slide) -> Bool {
  @has_rooms_of(before) and @fitted.are_slid(before.fitted, @survey.walls, slide)
}

// Whether nothing but the openings has changed.
spec fn Plan.has_rooms_of(self, other: Plan) -> Bool {
  identical(@survey, other.survey) and @tags == other.tags and @ids == other.ids
}

spec fn Plan.has_walls_of(self, other: Plan) -> Bool {
  every unit: Unit {
    covers(@survey.walls, unit) or not covers(other.survey.walls, unit)
  }
}

spec fn Outcome.suits(self, tool: Tool) -> Bool {
  match self {
    :missed => true
    :drew(_) => tool == :draw
    :pushed(_) => tool is :push | :push_line
    :erased(_) => tool == :erase
    :slid(_) => tool == :slide
    :placed(_) => tool is :place(_, _)
  }
}

// Whether an eraser was pressed, and never went more than `snap` steps along the grid from there.
spec fn Stroke.is_eraser_tap(self, snap: Int) -> Bool {
  press = @points.first() else return false
  @tool == :erase and every point in @points {
    (point.x - press.x).abs() + (point.y - press.y).abs() <= snap
  }
}

// Whether an eraser went more than twice `snap` along a wall, and was never more than `snap` steps
// along the grid from it.
spec fn Stroke.rubs_along(self, wall: Segment, snap: Int) -> Bool {
  @tool == :erase
    and (every point in @points { steps_to(wall, point) <= snap })
    and any a in @points {
      any b in @points { b.along(wall.axis) - a.along(wall.axis) > 2 * snap }
    }
}

// Whether two walls have a point in common.
spec fn touch(a: Segment, b: Segment) -> Bool {
  max(a.start().x, b.start().x) <= min(a.end().x, b.end().x)
    and max(a.start().y, b.start().y) <= min(a.end().y, b.end().y)
}

// Whether the whole of this wall has gone, and nothing else has come or gone.
spec fn Plan.lacks_just(self, before: Plan, wall: Segment) -> Bool {
  every unit: Unit {
    covers(@survey.walls, unit) == (covers(before.survey.walls, unit) and not has_unit(wall, unit))
  }
}

spec fn Plan.is_only_wall_at(self, wall: Segment, point: Point) -> Bool {
  every other in @survey.walls { has_point(other, point) == (other == wall) }
}

// A wall's ends count as part of it.
spec fn has_point(wall: Segment, point: Point) -> Bool {
  wall.start().x <= point.x <= wall.end().x and wall.start().y <= point.y <= wall.end().y
}

// How many steps along the grid it is from a point to the nearest spot of a stretch.
spec fn steps_to(stretch: Segment, point: Point) -> Int {
  (start, end) = (stretch.start(), stretch.end())
  max(max(start.x - point.x, point.x - end.x), 0) + max(max(start.y - point.y, point.y - end.y), 0)
}
