// Shows that the regions are the spaces under other numbers.
part of regions

// Whether each space that a cell can see has a number of its own, and the outside has none.
spec fn is_numbering(walls: [Segment], spaces: [Size], faced: [Size?]) -> Bool {
  spaces.size == 2 * walls.size + 1
    and faced.size == 2 * walls.size
    and (every a in 0..spaces.size {
      every b in 0..spaces.size {
        if spaces[a] == spaces[b] {
          number_of(faced, a) == number_of(faced, b)
        } else {
          number_of(faced, a) is none or number_of(faced, a) != number_of(faced, b)
        }
      }
    })
    and every index, wall in walls {
      wall.axis == :horizontal
        or spaces[2 * index + 1] == spaces[2 * walls.size]
        or faced[2 * index + 1] is not none
    }
}

spec fn number_of(faced: [Size?], side: Int) -> Int? { try faced.get(side) }

// Whether a vertical wall starts at the corner, and has the region on its high side.
spec fn has_corner(walls: [Segment], faced: [Size?], corner: Point, region: Int) -> Bool {
  any index, wall in walls {
    wall.axis == :vertical and wall.start() == corner and number_of(faced, 2 * index + 1) == region
  }
}

proof fn regions_match_spaces(walls: [Segment], spaces: [Size], faced: [Size?], a: Cell, b: Cell) {
  require is_numbering(walls, spaces, faced)
  claim (region_among(walls, faced, a) == region_among(walls, faced, b))
    == (space_at(walls, spaces, a) == space_at(walls, spaces, b))

  prove region_among(walls, faced, a) == number_of(faced, side_seen(walls, a)) by {
    unfold region_among(walls, faced, a)
  }

  prove region_among(walls, faced, b) == number_of(faced, side_seen(walls, b)) by {
    unfold region_among(walls, faced, b)
  }

  unfold side_seen(walls, a)
  unfold side_seen(walls, b)
}

proof fn side_faces_its_cells(
  walls: [Segment],
  spaces: [Size],
  faced: [Size?],
  index: Int,
  unit: Unit,
) {
  require is_network(walls), is_numbering(walls, spaces, faced), fits(walls, spaces, unit)
  require 0 <= index < walls.size, has_unit(walls[index], unit)
  claim faced[2 * index] == region_among(walls, faced, low_cell(unit))
  claim faced[2 * index + 1] == region_among(walls, faced, high_cell(unit))

  one_wall_on(walls, index, unit)
  prove number_of(faced, 2 * index) == number_of(faced, side_seen(walls, low_cell(unit)))
  prove number_of(faced, 2 * index + 1) == number_of(faced, side_seen(walls, high_cell(unit)))
  unfold region_among(walls, faced, low_cell(unit))
  unfold region_among(walls, faced, high_cell(unit))
}

proof fn numbering_keeps_spaces(walls: [Segment], spaces: [Size], faced: [Size?]) {
  require is_network(walls), are_spaces(walls, spaces), is_numbering(walls, spaces, faced)
  claim are_enclosed_spaces(walls, faced) by {
    unfold are_spaces(walls, spaces)
    sees_nothing_off_the_grid(walls, off_the_grid())
    unfold region_among(walls, faced, off_the_grid())
    prove every a: Cell {
      every b: Cell {
        are_connected(walls, a, b)
          == (region_among(walls, faced, a) == region_among(walls, faced, b))
      }
    } by {
      regions_match_spaces(walls, spaces, faced, a, b)
    }

    unfold are_enclosed_spaces(walls, faced)
  }

  claim sides_face_their_cells(walls, faced) by {
    unfold are_spaces(walls, spaces)
    prove every index, wall in walls {
      every unit: Unit {
        if has_unit(wall, unit) {
          faced[2 * index] == region_among(walls, faced, low_cell(unit))
            and faced[2 * index + 1] == region_among(walls, faced, high_cell(unit))
        }
      }
    } by {
      side_faces_its_cells(walls, spaces, faced, index, unit)
    }

    unfold sides_face_their_cells(walls, faced)
  }
}

proof fn corner_is_in_region(walls: [Segment], faced: [Size?], corner: Point, region: Int) {
  require sides_face_their_cells(walls, faced), has_corner(walls, faced, corner, region)
  claim region_among(walls, faced, cell_at(corner)) == region

  unfold sides_face_their_cells(walls, faced)
  prove high_cell(Unit { axis: :vertical, at: corner.x, along: corner.y }) == cell_at(corner)
}

// These give other modules the Survey's claims, for the cells that they ask about.
pub proof fn Survey.compare(self, a: Cell, b: Cell) {
  claim are_connected(@walls, a, b) == (@region_at(a) == @region_at(b))
  claim @region_at(off_the_grid()) is none

  unfold are_enclosed_spaces(@walls, @faced)
}

pub proof fn Survey.look_across(self, unit: Unit) {
  claim covers(@walls, unit) or @region_at(low_cell(unit)) == @region_at(high_cell(unit))

  is_connected_to_itself(@walls, low_cell(unit))
  crosses_gap(@walls, low_cell(unit), unit)
  @compare(low_cell(unit), high_cell(unit))
}

pub proof fn Survey.look_beside(self, index: Int, unit: Unit) {
  require 0 <= index < @walls.size, has_unit(@walls[index], unit)
  claim @faced[2 * index] == @region_at(low_cell(unit))
  claim @faced[2 * index + 1] == @region_at(high_cell(unit))

  unfold sides_face_their_cells(@walls, @faced)
}

// More walls never join two regions.
pub proof fn Survey.refines(self, coarse: Survey, a: Cell, b: Cell) {
  require every unit: Unit { covers(@walls, unit) or not covers(coarse.walls, unit) }
  claim if @region_at(a) == @region_at(b) { coarse.region_at(a) == coarse.region_at(b) }

  prove every unit: Unit {
    covers(@walls, unit) or coarse.region_at(low_cell(unit)) == coarse.region_at(high_cell(unit))
  } by {
    coarse.look_across(unit)
  }

  @compare(a, b)
  marks_agree(@walls, cell => coarse.region_at(cell), a, b)
}
