// Shows that the regions are the spaces under other numbers.
part of regions

// Whether each space that a cell can see has a number of its own, and the outside has none.
spec fn is_numbering(walls: [Segment], spaces: [Size], faced: [Size?]) -> Bool {
  spaces.size == 2 * walls.size + 1
    and faced.size == 2 * walls.size
    and (every a in 0..spaces.size {
      every b in 0..spaces.size {
        if spaces[a] == spaces[b] {
          number_of(faced, a) == number_of(faced, b)
        } else {
          number_of(faced, a) is none or number_of(faced, a) != number_of(faced, b)
        }
      }
    })
    and every index, wall in walls {
      wall.axis == :horizontal
        or spaces[2 * index + 1] == spaces[2 * walls.size]
        or faced[2 * index + 1] is not none
    }
}

spec fn number_of(faced: [Size?], side: Int) -> Int? { try faced.get(side) }

// Whether a vertical wall starts at the corner, and has the region on its high side.
spec fn has_corner(walls: [Segment], faced: [Size?], corner: Point, region: Int) -> Bool {
  any index, wall in walls {
    wall.axis == :vertical and wall.start() == corner and number_of(faced, 2 * index + 1) == region
  }
}

proof fn numbering_keeps_spaces(walls: [Segment], spaces: [Size], faced: [Size?]) {
  require is_network(walls), are_spaces(walls, spaces), is_numbering(walls, spaces, faced)
  claim are_enclosed_spaces(walls, faced)
  claim sides_face_their_cells(walls, faced) by { unfold are_spaces(walls, spaces) }
}

proof fn corner_is_in_region(walls: [Segment], faced: [Size?], corner: Point, region: Int) {
  require sides_face_their_cells(walls, faced), has_corner(walls, faced, corner, region)
  claim region_among(walls, faced, cell_at(corner)) == region

  unfold sides_face_their_cells(walls, faced)
  prove high_cell(Unit { axis: :vertical, at: corner.x, along: corner.y }) == cell_at(corner)
}

// Regions only change at walls.
pub proof fn Survey.look_across(self, unit: Unit) {
  claim covers(@walls, unit) or @region_at(low_cell(unit)) == @region_at(high_cell(unit))

  crosses_gap(@walls, low_cell(unit), unit)
}

// More walls never join two regions.
pub proof fn Survey.refines(self, coarse: Survey, a: Cell, b: Cell) {
  require every unit: Unit { covers(@walls, unit) or not covers(coarse.walls, unit) }
  claim if @region_at(a) == @region_at(b) { coarse.region_at(a) == coarse.region_at(b) }

  prove every unit: Unit {
    covers(@walls, unit) or coarse.region_at(low_cell(unit)) == coarse.region_at(high_cell(unit))
  } by {
    coarse.look_across(unit)
  }

  marks_agree(@walls, cell => coarse.region_at(cell), a, b)
}
