// The terms that a Plan's claims are stated in, and the rules that hold of every plan.
part of floorplan

// The id and name of the room that a cell is in, or none if it's outside.
spec fn Plan.tag_at(self, cell: Cell) -> Tag? { @tags.get(try @survey.region_at(cell)) }

spec fn Plan.id_at(self, cell: Cell) -> RoomId? { @tag_at(cell)?.id }

// Every enclosed space is exactly one room. Two points are in the same room, or both outside, just
// when one can walk between them.
pub proof fn Plan.rooms_are_enclosed_spaces(self, a: Point, b: Point) {
  claim (@room_at(a) == @room_at(b)) == are_connected(@survey.walls, cell_at(a), cell_at(b))
  claim (@room_at(a) is none) == are_connected(@survey.walls, cell_at(a), off_the_grid())

  @survey.compare(cell_at(a), cell_at(b))
  @survey.compare(cell_at(a), off_the_grid())
}

// The stretch of wall as it stood before the push, and which way it went.
spec fn Push.sweep(self) -> Sweep {
  require (@segment.at - @distance).abs() <= max_coordinate

  Sweep { wall: Segment { ..@segment, at: @segment.at - @distance }, is_rising: @distance > 0 }
}

spec fn Plan.is_after_push(self, before: Plan, push: Push) -> Bool {
  (push.segment.at - push.distance).abs() <= max_coordinate and every unit: Unit {
    covers(@survey.walls, unit)
      == push.sweep().leaves(before.survey.walls, push.distance.abs(), unit)
  }
}
