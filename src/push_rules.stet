// Says what a push may do and what it leaves, a unit and a cell at a time, for claims to use.
part of pushing

pub spec fn Sweep.position_after(self, travel: Int) -> Int {
  if @is_rising { @wall.at + travel } else { @wall.at - travel }
}

// The unit that's parallel to the wall, so far ahead of it.
spec fn Sweep.face(self, along: Int, depth: Int) -> Unit {
  Unit { axis: @wall.axis, at: @position_after(depth), along }
}

// The unit that leads ahead from a place, between this depth and the next.
spec fn Sweep.track(self, along: Int, depth: Int) -> Unit {
  lower_end = if @is_rising { @wall.at + depth } else { @wall.at - depth - 1 }
  Unit { axis: @wall.axis.other(), at: along, along: lower_end }
}

// The cell that's so far ahead of the wall. The one at depth 0 touches it.
pub spec fn Sweep.cell(self, along: Int, depth: Int) -> Cell {
  cell_on_line(@wall.axis, if @is_rising { @wall.at + depth } else { @wall.at - depth - 1 }, along)
}

// The depth of the nearer side of the row of cells from `across` to `across + 1`.
spec fn Sweep.row_depth(self, across: Int) -> Int {
  if @is_rising { across - @wall.at } else { @wall.at - across - 1 }
}

// Whether the wall never comes within the clearance of one that it faces, or of an end that's
// ahead.
pub spec fn Sweep.keeps_clearance(self, walls: [Segment], travel: Int, clearance: Int) -> Bool {
  every other in walls {
    if @faces(other) {
      @keeps_clear(travel, other.at, clearance)
    } else if other.axis != @wall.axis and @wall.from < other.at < @wall.to {
      @keeps_clear(travel, other.from, clearance) and @keeps_clear(travel, other.to, clearance)
    } else {
      true
    }
  }
}

spec fn Sweep.faces(self, other: Segment) -> Bool {
  other.axis == @wall.axis and other.from < @wall.to and @wall.from < other.to
}

// Whether the wall stays put, or the line wasn't ahead of it, or it's still well ahead.
spec fn Sweep.keeps_clear(self, travel: Int, line: Int, clearance: Int) -> Bool {
  end = @position_after(travel)
  travel == 0
    or if @is_rising {
      line <= @wall.at or end + clearance <= line
    } else {
      line >= @wall.at or end - clearance >= line
    }
}

// Whether the wall has come to the edge of the grid, or has another within the clearance.
pub spec fn Sweep.is_blocked(self, walls: [Segment], travel: Int, clearance: Int) -> Bool {
  @position_after(travel).abs() == max_coordinate
    or any other in walls { @obstructs(other, travel + clearance) }
}

// Whether a wall has an end or a face in the strip ahead, no farther off than the travel.
spec fn Sweep.obstructs(self, other: Segment, travel: Int) -> Bool {
  if other.axis == @wall.axis {
    other.from <= @wall.to and @wall.from <= other.to and @reaches(other.at, travel)
  } else {
    @wall.from <= other.at <= @wall.to
      and (@reaches(other.from, travel) or @reaches(other.to, travel))
  }
}

spec fn Sweep.reaches(self, line: Int, travel: Int) -> Bool {
  end = @position_after(travel)
  if @is_rising { @wall.at < line <= end } else { end <= line < @wall.at }
}

// Whether an opening leads ahead from an end or the middle of the wall, once that has gone so far.
pub spec fn Sweep.comes_up_to(self, opening: Segment, travel: Int) -> Bool {
  opening.axis != @wall.axis
    and @wall.from <= opening.at <= @wall.to
    and @position_after(travel) == if @is_rising { opening.from } else { opening.to }
}

// Whether the wall never enters or passes an opening that's ahead.
pub spec fn Sweep.spares(self, opening: Segment, travel: Int) -> Bool {
  opening.axis == @wall.axis
    or not (@wall.from <= opening.at <= @wall.to)
    or not (0 <= @depth(if @is_rising { opening.from } else { opening.to }) < travel)
}

// Whether the wall meets nothing new on its way. Whatever it touches is joined to it already.
pub spec fn Sweep.is_free(self, walls: [Segment], travel: Int) -> Bool {
  opaque
  every depth in 1..travel + 1 {
    every along in @wall.from..@wall.to + 1 { @is_free_at(walls, along, depth) }
  }
}

spec fn Sweep.is_free_at(self, walls: [Segment], along: Int, depth: Int) -> Bool {
  is_touched = covers(walls, @track(along, depth))
    or covers(walls, @face(along - 1, depth))
    or covers(walls, @face(along, depth))
  (along == @wall.to or not covers(walls, @face(along, depth)))
    and (not is_touched or covers(walls, @track(along, depth - 1)))
}

// Whether there's wall on a unit after a push. The stretch has moved, each place on it has left a
// trail just where it was held, and all else is as it was.
pub spec fn Sweep.leaves(self, walls: [Segment], travel: Int, unit: Unit) -> Bool {
  if @sweeps(travel, unit) {
    @is_trail(walls, travel, unit)
  } else if travel > 0 and unit.axis == @wall.axis and @wall.from <= unit.along < @wall.to {
    unit.at == @position_after(travel) or (unit.at != @wall.at and covers(walls, unit))
  } else {
    covers(walls, unit)
  }
}

// Whether a place on the wall slides along this unit.
spec fn Sweep.sweeps(self, travel: Int, unit: Unit) -> Bool {
  unit.axis != @wall.axis
    and @wall.from <= unit.at <= @wall.to
    and 0 <= @row_depth(unit.along) < travel
}

spec fn Sweep.is_trail(self, walls: [Segment], travel: Int, unit: Unit) -> Bool {
  @sweeps(travel, unit) and @is_held(walls, unit.at, @row_depth(unit.along))
}

// Whether a place on the wall is joined to something that stays behind, once it's past this depth.
spec fn Sweep.is_held(self, walls: [Segment], along: Int, depth: Int) -> Bool {
  covers(walls, @track(along, -1))
    or (along == @wall.from and @has_face(walls, along - 1, depth))
    or (along == @wall.to and @has_face(walls, along, depth))
}

spec fn Sweep.has_face(self, walls: [Segment], along: Int, deepest: Int) -> Bool {
  any depth in 0..deepest + 1 { covers(walls, @face(along, depth)) }
}

// Whether one survey is what a push makes of another.
pub spec fn Sweep.turns(self, before: Survey, after: Survey, travel: Int) -> Bool {
  opaque
  travel >= 0
    and @position_after(travel).abs() <= max_coordinate
    and is_all_wall(before.walls, @wall)
    and @is_free(before.walls, travel)
    and every unit: Unit {
      covers(after.walls, unit) == @leaves(before.walls, travel, unit)
    }
}

// The cell whose room this one is in after a push: the one behind the wall, if the wall passed it.
pub spec fn Sweep.origin(self, cell: Cell, travel: Int) -> Cell { @displaced(cell, travel, -1) }

// Moves a cell to this depth if the wall passes over it, and otherwise leaves it where it is.
spec fn Sweep.displaced(self, cell: Cell, travel: Int, depth: Int) -> Cell {
  (along, across) = if @wall.axis == :horizontal { (cell.x, cell.y) } else { (cell.y, cell.x) }
  is_swept = @wall.from <= along < @wall.to and 0 <= @row_depth(across) < travel
  if is_swept { @cell(along, depth) } else { cell }
}
