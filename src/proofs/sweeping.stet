// Shows that a push leaves the same regions.
//
// Take each swept cell to the one behind the wall, and any walk after the push becomes a walk
// before it. Take each to the one ahead of where the wall stops, and the reverse is true. Doing one
// and then the other stays within a region, so the two pair the regions off.
part of pushing

spec fn Sweep.refuge(self, cell: Cell, travel: Int) -> Cell { @displaced(cell, travel, travel) }

proof fn steps_sideways(sweep: Sweep, survey: Survey, along: Int, depth: Int) {
  claim covers(survey.walls, sweep.track(along, depth))
    or survey.region_at(sweep.cell(along - 1, depth)) == survey.region_at(sweep.cell(along, depth))

  survey.look_across(sweep.track(along, depth))
}

proof fn steps_ahead(sweep: Sweep, survey: Survey, along: Int, near: Int, far: Int) {
  require near <= far,
    every depth in near + 1..far + 1 { not covers(survey.walls, sweep.face(along, depth)) }
  decreases far - near
  claim survey.region_at(sweep.cell(along, near)) == survey.region_at(sweep.cell(along, far))

  if near < far {
    steps_ahead(sweep, survey, along, near, far - 1)
    survey.look_across(sweep.face(along, far))
  }
}

proof fn turning_leaves(sweep: Sweep, before: Survey, after: Survey, travel: Int, unit: Unit) {
  require sweep.turns(before, after, travel)
  claim covers(after.walls, unit) == sweep.leaves(before.walls, travel, unit)
  claim if has_unit(sweep.wall, unit) { covers(before.walls, unit) }
  claim travel >= 0, sweep.position_after(travel).abs() <= max_coordinate
}

// Past a gap in a track, nothing touches that track for as far as the wall goes.
proof fn track_stays_bare(
  sweep: Sweep,
  before: Survey,
  after: Survey,
  travel: Int,
  along: Int,
  gap: Int,
  depth: Int,
) {
  require sweep.turns(before, after, travel), sweep.wall.from <= along <= sweep.wall.to
  require 0 <= gap < depth <= travel, not covers(before.walls, sweep.track(along, gap))
  decreases depth - gap
  claim not covers(before.walls, sweep.track(along, depth))
  claim not covers(before.walls, sweep.face(along - 1, depth)),
    not covers(before.walls, sweep.face(along, depth))

  if gap < depth - 1 {
    track_stays_bare(sweep, before, after, travel, along, gap, depth - 1)
  }
}

// A cell and its origin are in one region after the push, and so are it and its refuge before.
proof fn displacing_keeps_region(
  sweep: Sweep,
  before: Survey,
  after: Survey,
  travel: Int,
  cell: Cell,
) {
  require sweep.turns(before, after, travel)
  claim after.region_at(sweep.origin(cell, travel)) == after.region_at(cell)
  claim before.region_at(sweep.refuge(cell, travel)) == before.region_at(cell)

  (along, across) = if sweep.wall.axis == :horizontal { (cell.x, cell.y) } else { (cell.y, cell.x) }
  depth = sweep.row_depth(across)
  if sweep.wall.from <= along < sweep.wall.to and 0 <= depth < travel {
    steps_ahead(sweep, before, along, depth, travel)
    steps_ahead(sweep, after, along, -1, depth)
  }
}

proof fn origins_cross_track(sweep: Sweep, before: Survey, travel: Int, along: Int, depth: Int) {
  require sweep.wall.from <= along <= sweep.wall.to, 0 <= depth < travel
  require not sweep.is_held(before.walls, along, depth)
  claim before.region_at(sweep.origin(sweep.cell(along - 1, depth), travel))
    == before.region_at(sweep.origin(sweep.cell(along, depth), travel))

  steps_sideways(sweep, before, along, -1)
  if along == sweep.wall.from { steps_ahead(sweep, before, along - 1, -1, depth) }
  if along == sweep.wall.to { steps_ahead(sweep, before, along, -1, depth) }
}

proof fn origins_cross_gap(sweep: Sweep, before: Survey, after: Survey, travel: Int, unit: Unit) {
  require sweep.turns(before, after, travel)
  claim covers(after.walls, unit)
    or before.region_at(sweep.origin(low_cell(unit), travel))
      == before.region_at(sweep.origin(high_cell(unit), travel))

  if not covers(after.walls, unit) {
    if sweep.sweeps(travel, unit) {
      depth = sweep.row_depth(unit.along)
      origins_cross_track(sweep, before, travel, unit.at, depth)
    } else {
      before.look_across(unit)
    }
  }
}

proof fn refuges_cross_track(
  sweep: Sweep,
  before: Survey,
  after: Survey,
  travel: Int,
  along: Int,
  depth: Int,
) {
  require sweep.turns(before, after, travel)
  require sweep.wall.from <= along <= sweep.wall.to, 0 <= depth < travel
  require not covers(before.walls, sweep.track(along, depth))
  claim after.region_at(sweep.refuge(sweep.cell(along - 1, depth), travel))
    == after.region_at(sweep.refuge(sweep.cell(along, depth), travel))

  track_stays_bare(sweep, before, after, travel, along, depth, travel)
  turning_leaves(sweep, before, after, travel, sweep.track(along, travel))
  steps_sideways(sweep, after, along, travel)
  if along == sweep.wall.from or along == sweep.wall.to {
    beside = if along == sweep.wall.from { along - 1 } else { along }
    prove every ahead in depth + 1..travel + 1 {
      not covers(after.walls, sweep.face(beside, ahead))
    } by {
      track_stays_bare(sweep, before, after, travel, along, depth, ahead)
    }

    steps_ahead(sweep, after, beside, depth, travel)
  }
}

proof fn refuges_cross_gap(sweep: Sweep, before: Survey, after: Survey, travel: Int, unit: Unit) {
  require sweep.turns(before, after, travel)
  claim covers(before.walls, unit)
    or after.region_at(sweep.refuge(low_cell(unit), travel))
      == after.region_at(sweep.refuge(high_cell(unit), travel))

  if not covers(before.walls, unit) {
    if sweep.sweeps(travel, unit) {
      depth = sweep.row_depth(unit.along)
      refuges_cross_track(sweep, before, after, travel, unit.at, depth)
    } else {
      after.look_across(unit)
    }
  }
}

proof fn origins_keep_regions(
  sweep: Sweep,
  before: Survey,
  after: Survey,
  travel: Int,
  a: Cell,
  b: Cell,
) {
  require sweep.turns(before, after, travel)
  claim if after.region_at(a) == after.region_at(b) {
    before.region_at(sweep.origin(a, travel)) == before.region_at(sweep.origin(b, travel))
  }

  prove every unit: Unit {
    covers(after.walls, unit)
      or before.region_at(sweep.origin(low_cell(unit), travel))
        == before.region_at(sweep.origin(high_cell(unit), travel))
  } by {
    origins_cross_gap(sweep, before, after, travel, unit)
  }

  marks_agree(after.walls, cell => before.region_at(sweep.origin(cell, travel)), a, b)
}

proof fn refuges_keep_regions(
  sweep: Sweep,
  before: Survey,
  after: Survey,
  travel: Int,
  a: Cell,
  b: Cell,
) {
  require sweep.turns(before, after, travel)
  claim if before.region_at(a) == before.region_at(b) {
    after.region_at(sweep.refuge(a, travel)) == after.region_at(sweep.refuge(b, travel))
  }

  prove every unit: Unit {
    covers(before.walls, unit)
      or after.region_at(sweep.refuge(low_cell(unit), travel))
        == after.region_at(sweep.refuge(high_cell(unit), travel))
  } by {
    refuges_cross_gap(sweep, before, after, travel, unit)
  }

  marks_agree(before.walls, cell => after.region_at(sweep.refuge(cell, travel)), a, b)
}

// The region before the push of a cell after it.
spec fn Sweep.old_region(self, before: Survey, travel: Int, cell: Cell) -> Int? {
  opaque
  before.region_at(@origin(cell, travel))
}

proof fn regions_correspond(
  sweep: Sweep,
  before: Survey,
  after: Survey,
  travel: Int,
  a: Cell,
  b: Cell,
) {
  require sweep.turns(before, after, travel)
  claim (after.region_at(a) == after.region_at(b))
    == (sweep.old_region(before, travel, a) == sweep.old_region(before, travel, b))

  (origin_a, origin_b) = (sweep.origin(a, travel), sweep.origin(b, travel))
  origins_keep_regions(sweep, before, after, travel, a, b)
  refuges_keep_regions(sweep, before, after, travel, origin_a, origin_b)
  displacing_keeps_region(sweep, before, after, travel, a)
  displacing_keeps_region(sweep, before, after, travel, b)
}

proof fn outside_stays_outside(
  sweep: Sweep,
  before: Survey,
  after: Survey,
  travel: Int,
  cell: Cell,
) {
  require sweep.turns(before, after, travel)
  claim (after.region_at(cell) is none) == (sweep.old_region(before, travel, cell) is none)

  regions_correspond(sweep, before, after, travel, cell, off_the_grid())
}

// Whether this has the region before the push of each region's corner after it.
spec fn Sweep.are_sources(
  self,
  before: Survey,
  after: Survey,
  travel: Int,
  found: [Size?],
) -> Bool {
  found.size == after.regions.size and every index, region in after.regions {
    found[index] == @old_region(before, travel, cell_at(region.corner))
  }
}

proof fn source_holds_for_region(
  sweep: Sweep,
  before: Survey,
  after: Survey,
  travel: Int,
  found: [Size?],
  cell: Cell,
) {
  require sweep.turns(before, after, travel), sweep.are_sources(before, after, travel, found)
  claim before.region_at(sweep.origin(cell, travel))
    == if after.region_at(cell) is some(region) { found[region] } else { none }

  outside_stays_outside(sweep, before, after, travel, cell)
  if after.region_at(cell) is some(region) {
    regions_correspond(sweep, before, after, travel, cell, cell_at(after.regions[region].corner))
  }
}

proof fn sources_pair_regions(
  sweep: Sweep,
  before: Survey,
  after: Survey,
  travel: Int,
  found: [Size?],
) {
  require sweep.turns(before, after, travel), sweep.are_sources(before, after, travel, found)
  claim every index, source in found {
    source is some(region) and region < before.regions.size
  } by {
    outside_stays_outside(sweep, before, after, travel, cell_at(after.regions[index].corner))
  }

  claim every a in 0..found.size {
    every b in 0..a { found[a] != found[b] }
  } by {
    regions_correspond(
      sweep,
      before,
      after,
      travel,
      cell_at(after.regions[a].corner),
      cell_at(after.regions[b].corner),
    )
  }

  claim every index, region in before.regions {
    any source in found { source == index }
  } by {
    refuge = sweep.refuge(cell_at(region.corner), travel)
    displacing_keeps_region(sweep, before, after, travel, cell_at(region.corner))
    source_holds_for_region(sweep, before, after, travel, found, refuge)
  }

  claim every cell: Cell {
    before.region_at(sweep.origin(cell, travel))
      == if after.region_at(cell) is some(region) { found[region] } else { none }
  } by {
    source_holds_for_region(sweep, before, after, travel, found, cell)
  }
}

// A swept cell and its origin were in the regions on the two sides of one unit of the wall.
pub proof fn Sweep.swept_cell_is_ahead_of_wall(self, before: Survey, travel: Int, cell: Cell) {
  require @is_free(before.walls, travel)

  spec along = if @wall.axis == :horizontal { cell.x } else { cell.y }
  spec unit = Unit { axis: @wall.axis, at: @wall.at, along }
  spec behind = if @is_rising { low_cell(unit) } else { high_cell(unit) }
  spec ahead = if @is_rising { high_cell(unit) } else { low_cell(unit) }
  claim @origin(cell, travel) == cell
    or (has_unit(@wall, unit)
      and @origin(cell, travel) == behind
      and before.region_at(cell) == before.region_at(ahead))

  depth = @row_depth(if @wall.axis == :horizontal { cell.y } else { cell.x })
  if @wall.from <= along < @wall.to and 0 <= depth < travel {
    steps_ahead(self, before, along, 0, depth)
  }
}
