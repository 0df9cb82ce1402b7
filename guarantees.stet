// The terms that a Plan's claims are stated in, and the rules that hold of every plan.
part of floorplan

// The id and name of the room that a cell is in, or none if it's outside.
spec fn Plan.tag_at(self, cell: Cell) -> Tag? { @tags.get(try @survey.region_at(cell)) }

spec fn Plan.id_at(self, cell: Cell) -> RoomId? { @tag_at(cell)?.id }

// The number of cells in a room.
spec fn Plan.area_of(self, id: Int) -> Int {
  opaque
  count_cells(cell => @id_at(cell) == id)
}

// The number of cells that are in any room.
spec fn Plan.enclosed_area(self) -> Int {
  opaque
  count_cells(cell => @id_at(cell) is not none)
}

// Whether there's a room on both sides of a segment, all the way along.
spec fn Plan.is_inner(self, segment: Segment) -> Bool {
  every unit: Unit {
    if has_unit(segment, unit) {
      @id_at(low_cell(unit)) is not none and @id_at(high_cell(unit)) is not none
    }
  }
}

// Every enclosed space is exactly one room. Two points are in the same room, or both outside, just
// when one can walk between them.
pub proof fn Plan.rooms_are_enclosed_spaces(self, a: Point, b: Point) {
  claim (@room_at(a) == @room_at(b)) == are_connected(@survey.walls, cell_at(a), cell_at(b))
  claim (@room_at(a) is none) == are_connected(@survey.walls, cell_at(a), off_the_grid())

  @survey.compare(cell_at(a), cell_at(b))
  @survey.compare(cell_at(a), off_the_grid())
}

// The stretch of wall as it stood before the push, and which way it went.
spec fn Push.sweep(self) -> Sweep {
  require (@segment.at - @distance).abs() <= max_coordinate

  Sweep { wall: Segment { ..@segment, at: @segment.at - @distance }, is_rising: @distance > 0 }
}

spec fn Plan.is_after_push(self, before: Plan, push: Push) -> Bool {
  (push.segment.at - push.distance).abs() <= max_coordinate
    and @is_swept_from(before, push.sweep(), push.distance.abs())
}

// Whether the walls are those that a push leaves, the rooms are the same ones with the same names,
// and the only cells to have changed hands are those that the wall passed over.
spec fn Plan.is_swept_from(self, before: Plan, sweep: Sweep, travel: Int) -> Bool {
  (every unit: Unit {
    covers(@survey.walls, unit) == sweep.leaves(before.survey.walls, travel, unit)
  })
    and (every tag in before.tags { @tags.has(tag) })
    and (every tag in @tags { before.tags.has(tag) })
    and every cell: Cell { @tag_at(cell) == before.tag_at(sweep.origin(cell, travel)) }
}

proof fn Plan.region_has_its_area(self, index: Int) {
  require 0 <= index < @tags.size
  claim @survey.regions[index].area == @area_of(@tags[index].id), @area_of(@tags[index].id) > 0

  id = @tags[index].id
  @survey.area_counts_cells(index)
  counts_agree(cell => @survey.region_at(cell) == index, cell => @id_at(cell) == id)
  unfold @area_of(id)
}

proof fn Plan.areas_add_up(self) {
  claim @survey.regions.sum(region => region.area) == @enclosed_area()

  @survey.areas_add_up(@tags.size)
  counts_agree(cell => @survey.is_in_first(@tags.size, cell), cell => @id_at(cell) is not none)
  unfold @enclosed_area()
}

// Each cell that an inner wall passes over leaves the room ahead for the room behind.
proof fn Plan.keeps_area(self, before: Plan, sweep: Sweep, travel: Int) {
  require @is_swept_from(before, sweep, travel), before.is_inner(sweep.wall)
  require sweep.is_free(before.survey.walls, travel)
  claim @enclosed_area() == before.enclosed_area()

  prove every cell: Cell { (@id_at(cell) is none) == (before.id_at(cell) is none) } by {
    sweep.swept_cell_is_ahead_of_wall(before.survey, travel, cell)
    prove @tag_at(cell) == before.tag_at(sweep.origin(cell, travel))
  }

  counts_agree(cell => @id_at(cell) is not none, cell => before.id_at(cell) is not none)
  unfold @enclosed_area()
  unfold before.enclosed_area()
}
