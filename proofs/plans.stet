// Carries what's proved of surveys and tags over to a Plan.
part of floorplan

proof fn Plan.region_has_its_area(self, index: Int) {
  require 0 <= index < @tags.size
  claim @survey.regions[index].area == @area_of(@tags[index].id), @area_of(@tags[index].id) > 0

  @survey.area_counts_cells(index)
}

proof fn Plan.areas_add_up(self) {
  claim @survey.regions.sum(region => region.area) == @enclosed_area()

  @survey.areas_add_up(@tags.size)
}

// Each cell that an inner wall passes over leaves the room ahead for the room behind.
proof fn Plan.keeps_area(self, before: Plan, sweep: Sweep, travel: Int) {
  require @is_swept_from(before, sweep, travel), before.is_inner(sweep.wall)
  require sweep.is_free(before.survey.walls, travel)
  claim @enclosed_area() == before.enclosed_area()

  prove every cell: Cell { (@id_at(cell) is none) == (before.id_at(cell) is none) } by {
    sweep.swept_cell_is_ahead_of_wall(before.survey, travel, cell)
  }
}

// Whether each part has the area of a region of `fine`, and the region of `coarse` that holds it.
spec fn are_parts(parts: [Part], fine: Survey, coarse: Survey) -> Bool {
  parts.size == fine.regions.size
    and (every index, part in parts {
      part.area == fine.regions[index].area
        and part.whole == coarse.region_at(cell_at(fine.regions[index].corner))
    })
    and corners_tell_wholes(fine, coarse)
}

spec fn corners_tell_wholes(fine: Survey, coarse: Survey) -> Bool {
  opaque
  every cell: Cell { corner_tells_whole(fine, coarse, cell) }
}

spec fn corner_tells_whole(fine: Survey, coarse: Survey, cell: Cell) -> Bool {
  region = fine.region_at(cell) else return coarse.region_at(cell) is none
  coarse.region_at(cell) == coarse.region_at(cell_at(fine.regions[region].corner))
}

proof fn corners_stand_for_regions(fine: Survey, coarse: Survey) {
  require every unit: Unit { covers(fine.walls, unit) or not covers(coarse.walls, unit) }
  claim corners_tell_wholes(fine, coarse)

  prove every cell: Cell { corner_tells_whole(fine, coarse, cell) } by {
    if fine.region_at(cell) is some(region) {
      fine.refines(coarse, cell, cell_at(fine.regions[region].corner))
    } else {
      fine.refines(coarse, cell, off_the_grid())
    }
  }
}

proof fn Plan.follows_division(self, before: Plan, parts: [Part]) {
  require are_parts(parts, @survey, before.survey)
  require identity.is_division(before.tags, parts, @tags, before.ids.next)
  claim @is_divided_from(before)

  prove every cell: Cell { @divides(before, cell) } by {
    if @survey.region_at(cell) is some(part) {
      @region_has_its_area(part)
      if before.tag_at(cell) is some(whole)
          and @tags.find_where(tag => tag == whole) is some(heir) {
        @region_has_its_area(heir)
      }
    }
  }
}

proof fn Plan.follows_union(self, before: Plan, parts: [Part]) {
  require are_parts(parts, before.survey, @survey)
  require identity.is_union(before.tags, parts, @tags)
  claim @is_joined_from(before)

  prove every cell: Cell { @joins(before, cell) } by {
    if before.survey.region_at(cell) is some(part) {
      before.region_has_its_area(part)
      if @id_at(cell) is some(id) and before.tags.find_where(tag => tag.id == id) is some(heir) {
        before.region_has_its_area(heir)
      }
    }
  }
}

// Erasing encloses nothing that was outside.
proof fn no_region_is_new(parts: [Part], fine: Survey, coarse: Survey) {
  require are_parts(parts, fine, coarse)
  claim every region in 0..coarse.regions.size {
    any part in parts { part.whole == region }
  }
}

proof fn Plan.keeps_sides(self, before: Plan, sweep: Sweep, travel: Int) {
  require @is_swept_from(before, sweep, travel), sweep.is_free(before.survey.walls, travel)
  require travel >= 0, sweep.position_after(travel).abs() <= max_coordinate
  require network.is_all_wall(before.survey.walls, sweep.wall),
    not before.fitted.straddle(sweep.wall)
  require @fitted.are_carried(before.fitted, sweep.wall, sweep.position_after(travel))
  require every opening in before.fitted.list { sweep.spares(opening.segment, travel) }
  claim @has_sides_of(before)

  prove every index, was in before.fitted.list {
    every unit: Unit {
      if has_unit(was.segment, unit) {
        @sides_of(Unit { ..unit, at: @fitted.list[index].segment.at }) == before.sides_of(unit)
      }
    }
  } by {
    sweep.keeps_sides(before.survey, travel, was.segment)
  }
}
