// Moves a stretch of wall sideways.
//
// The stretch sweeps a rectangle, which passes from the rooms ahead of it to the rooms behind. It
// stops before it touches any wall that it isn't already joined to, so the rooms stay the same
// ones.
part push_rules, proofs/carrying, proofs/clearing, proofs/sweeping

import ./cells {
  Cell, cell_at, cell_on_line, high_cell, is_on_grid, low_cell, marks_agree, off_the_grid,
}
import ./fitting { Opening, after_push }
import ./geometry { Coordinate, Point, Segment, max_coordinate }
import ./network {
  Unit, are_whole, covers, has_junction_in, has_unit, is_all_wall, is_met_at, is_on_one_wall,
  is_within, junctions_are_met, share_wall,
}
import ./regions { Survey }

// The least gap that a push leaves ahead of the wall.
pub type Clearance = Int where it >= 1

// The stretch that moves, and which way it goes.
pub data Sweep { wall: Segment, is_rising: Bool }

// How far ahead of the wall a parallel line is. A line behind it has a negative depth.
fn Sweep.depth(self, at: Coordinate) -> Int {
  if @is_rising { at - @wall.at } else { @wall.at - at }
}

fn Sweep.line_at(self, depth: Int) -> Coordinate {
  if @is_rising { @wall.at + depth } else { @wall.at - depth }
}

// The depths of another wall's nearer and farther ends, which are the same if it's parallel.
fn Sweep.depths(self, other: Segment) -> (Int, Int) {
  if other.axis == @wall.axis { return (@depth(other.at), @depth(other.at)) }
  (a, b) = (@depth(other.from), @depth(other.to))
  (min(a, b), max(a, b))
}

// The lowest and highest places that another wall reaches, measured along the moving one.
fn Sweep.extent(self, other: Segment) -> (Coordinate, Coordinate) {
  if other.axis == @wall.axis { (other.from, other.to) } else { (other.at, other.at) }
}

// Returns how far the wall is free to go.
pub fn Sweep.limit(self, walls: [Segment], clearance: Clearance) -> Int {
  claim result >= 0 and -max_coordinate <= @position_after(result) <= max_coordinate

  claim @keeps_clearance(walls, result, clearance)
  claim @is_blocked(walls, result, clearance)
  claim @is_free(walls, result)

  rails = (@rail_length(walls, @wall.from), @rail_length(walls, @wall.to))
  var limit = @depth(if @is_rising { max_coordinate } else { -max_coordinate })
  for other in walls {
    if @obstacle_depth(other, rails) is some(depth) {
      limit = min(limit, max(depth - clearance, 0))
    }
  }

  proof stopping_in_time_is_free(self, walls, rails, limit)
  limit
}

// A rail is an unbroken line of wall that leads ahead from one end of the moving wall. That end
// slides along it, past any junctions with walls on its far side.
fn Sweep.rail_length(self, walls: [Segment], end: Coordinate) -> Int {
  claim result >= 0
  claim @has_rail(walls, end, result)

  in_line = walls.filter(other => other.axis != @wall.axis and other.at == end)
  var length = 0
  for (near, far) in in_line.map(other => @depths(other)).sorted() {
    if near <= length { length = max(length, far) }
  }

  length
}

// Returns the depth that the moving wall mustn't reach on account of another, if there is one.
fn Sweep.obstacle_depth(self, other: Segment, rails: (Int, Int)) -> Int? {
  (near, far) = @depths(other)
  (low, high) = @extent(other)
  if far <= 0 or high < @wall.from or low > @wall.to { return none }

  // A wall that only meets the edge of the sweep is no obstacle if a rail already joins it.
  if high == @wall.from {
    return if near > rails.0 { near } else { none }
  }

  if low == @wall.to {
    return if near > rails.1 { near } else { none }
  }

  // A wall that leads ahead from the middle of the stretch gets shorter, but has to survive.
  if near > 0 { near } else { far }
}

// Cuts a travel short at the first opening in a wall that leads ahead. No clearance is kept there.
pub fn Sweep.short_of(self, openings: [Opening], travel: Size) -> Size {
  claim result <= travel
  claim every opening in openings { @spares(opening.segment, result) }
  claim result == travel or any opening in openings { @comes_up_to(opening.segment, result) }

  var limit = travel
  for opening in openings {
    other = opening.segment
    if other.axis == @wall.axis or other.at < @wall.from or other.at > @wall.to { continue }
    (near, _) = @depths(other)
    if near >= 0 { limit = min(limit, near) }
  }

  limit
}

// Returns the wall as it stands after it has traveled so far.
pub fn Sweep.moved(self, travel: Int) -> Segment { Segment { ..@wall, at: @line_at(travel) } }

// Returns the segments that there are after a push. The travel has to be within the limit.
pub fn Sweep.apply(self, walls: [Segment], travel: Size) -> List<Segment> {
  proved require @position_after(travel).abs() <= max_coordinate
  claim never panics
  claim every unit: Unit { covers(result, unit) == @leaves(walls, travel, unit) }

  if travel == 0 { return copy walls }

  var gone: List<Segment> = [@wall], added: List<Segment> = [@moved(travel)]
  for index, other in walls {
    invariant every unit: Unit {
      covers(added, unit)
        == (has_unit(@moved(travel), unit) or @is_drawn_out(walls[..index], travel, unit))
    }

    invariant every unit: Unit {
      if covers(gone, unit) { has_unit(@wall, unit) or @sweeps(travel, unit) }
    }

    invariant every unit: Unit {
      if has_unit(@wall, unit) or (@sweeps(travel, unit) and covers(walls[..index], unit)) {
        covers(gone, unit) or covers(added, unit)
      }
    }

    (near, far) = @depths(other)
    (low, high) = @extent(other)
    if far < 0 or near >= travel or high < @wall.from or low > @wall.to { continue }

    if other.axis == @wall.axis {
      // A wall that's left behind at either end stays joined, by a step.
      if low < @wall.from { added.push(@trail(@wall.from, near, travel)) }
      if high > @wall.to { added.push(@trail(@wall.to, near, travel)) }
    } else if near < 0 {
      added.push(@trail(other.at, 0, travel))  // A wall that comes from behind is stretched.
    } else {
      gone.push(@trail(other.at, 0, travel))  // One that leads ahead is shortened.
    }
  }

  prove every unit: Unit {
    @is_drawn_out(walls, travel, unit) == @is_trail(walls, travel, unit)
  } by {
    trails_are_drawn_out(self, walls, travel, unit)
  }

  network.without(walls, gone) + added
}

// The track that a place on the wall leaves between two depths.
fn Sweep.trail(self, along: Coordinate, near: Int, far: Int) -> Segment {
  (a, b) = (@line_at(near), @line_at(far))
  Segment { axis: @wall.axis.other(), at: along, from: min(a, b), to: max(a, b) }
}

// Returns the region that each region after a push was before it.
pub fn Sweep.match_regions(self, before: Survey, after: Survey, travel: Size) -> List<Size> {
  proved require @turns(before, after, travel)
  claim never panics
  claim result.size == after.regions.size

  // The regions are the same ones, each just once, and only the swept cells have changed hands.
  claim every index, source in result {
    source < before.regions.size and every earlier in result[..index] { earlier != source }
  }

  claim every source in 0..before.regions.size { result.has(source) }
  claim every cell: Cell {
    before.region_at(@origin(cell, travel))
      == if after.region_at(cell) is some(region) { result.get(region) } else { none }
  }

  prove every region in after.regions { is_on_grid(@origin(cell_at(region.corner), travel)) } by {
    outside_stays_outside(self, before, after, travel, cell_at(region.corner))
    before.keeps_to_the_grid(@origin(cell_at(region.corner), travel))
  }

  cells = after.regions.map(region => @source(region.corner, travel))
  found = before.locate(cells)
  proof sources_pair_regions(self, before, after, travel, found)
  var sources = List<Size>()
  for source in found {
    sources.push(source else panic("a push encloses no new room"))
  }

  sources
}

// Takes a cell of a room after the push, and returns a cell that the same room had before it.
fn Sweep.source(self, cell: Point, travel: Size) -> Point {
  proved require @position_after(travel).abs() <= max_coordinate
  proved require is_on_grid(@origin(cell_at(cell), travel))
  claim never panics
  claim cell_at(result) == @origin(cell_at(cell), travel)

  Segment { axis, at, from, to } = @wall
  (along, across) = (cell.along(axis), cell.across(axis))
  end = @line_at(travel)
  if not (from <= along < to and min(at, end) <= across < max(at, end)) { return cell }

  Point.on_line(axis, if @is_rising { at - 1 } else { at }, along)
}
