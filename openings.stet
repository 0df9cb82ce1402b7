// Keeps doors and windows on a plan's walls. A wall stays whole under its openings.
part of floorplan

pub type OpeningId = fitting.OpeningId
pub type OpeningKind = fitting.OpeningKind
pub type Width = fitting.Width
pub type Opening = fitting.Opening
pub type Slide = fitting.Slide
pub type BadOpening = fitting.BadOpening
pub type NoSuchOpening = fitting.NoSuchOpening
pub type TooWide = fitting.TooWide
pub type OutOfOpeningIds = fitting.OutOfOpeningIds

// An opening with the rooms on its sides, which are given as they are for a Wall.
pub data ListedOpening {
  id: OpeningId,
  kind: OpeningKind,
  segment: Segment,
  low: RoomId?,
  high: RoomId?,
}

// Returns the openings in order of their ids.
pub fn Plan.openings(self) -> List<ListedOpening> {
  claim never panics
  claim result.size == @fitted.list.size
  claim every index, listed in result {
    @fitted.list[index] == Opening { id: listed.id, kind: listed.kind, segment: listed.segment }
  }

  claim every listed in result {
    every unit: Unit {
      if has_unit(listed.segment, unit) { (listed.low, listed.high) == @sides_of(unit) }
    }
  }

  @fitted.list.map(opening => {
    wall = opening.wall_among(@survey.walls)
    ListedOpening {
      id: opening.id,
      kind: opening.kind,
      segment: opening.segment,
      low: @id_of(@survey.faced[low_side(wall)]),
      high: @id_of(@survey.faced[high_side(wall)]),
    }
  })
}

// Returns the opening that's nearest to a point, if it's within `snap` steps along the grid. Of
// those that are as near, it's the one with the lowest id.
pub fn Plan.opening_near(self, point: Point, snap: Snap = 0) -> OpeningId? {
  claim (result is none)
    == every opening in @fitted.list { steps_to(opening.segment, point) > snap }
  claim result is none or any found in @fitted.list {
    found.id == result and every other in @fitted.list {
      (steps_to(found.segment, point), found.id) <= (steps_to(other.segment, point), other.id)
    }
  }

  @fitted.list[try picking.opening_near(@fitted.list, point, snap)].id
}

// Puts a door or a window on a stretch of one wall. It may reach the wall's ends, and touch others.
pub fn Plan.add_opening(edit self, kind: OpeningKind, segment: Segment) -> OpeningId
    fails BadOpening | OutOfOpeningIds {
  claim succeeds
    == (network.is_all_wall(@survey.walls, segment)
      and not has_junction_in(@survey.walls, segment)
      and (old @fitted).leave_free(segment)
      and old @fitted.ids.next < Int.max_value())
  claim if fails { identical(self, old self) }
  claim if succeeds {
    @has_rooms_of(old self)
      and @fitted.gain(old @fitted, result)
      and @fitted.list.last() == Opening { id: result, kind, segment }
  }

  @fitted.add(@survey.walls, kind, segment)
}

// Moves an opening along its wall, toward higher coordinates if the distance is positive. It stops
// at the wall's end, or against another opening.
pub fn Plan.slide_opening(edit self, id: OpeningId, distance: Int) -> Slide fails NoSuchOpening {
  claim succeeds == (old @fitted).has_id(id)
  claim if fails { identical(self, old self) }
  claim if succeeds {
    result.id == id
      and @has_rooms_of(old self)
      and @fitted.are_slid(old @fitted, @survey.walls, result)
      and (old @fitted).answer(@survey.walls, distance, result)
  }

  @fitted.slide(@survey.walls, @fitted.index_of(id), distance)
}

// Grows or shrinks an opening about its middle, with any odd unit on the high side, and returns its
// new stretch. It may reach its wall's ends and touch others, but is never shifted to fit.
pub fn Plan.resize_opening(edit self, id: OpeningId, width: Width) -> Segment
    fails NoSuchOpening | TooWide {
  claim never panics
  claim succeeds == (old @fitted).allow_width(@survey.walls, id, width)
  claim if fails { identical(self, old self) }
  claim if succeeds {
    result.length() == width
      and @has_rooms_of(old self)
      and @fitted.are_resized(old @fitted, id, result)
  }

  // An opening can always be narrowed, or given the width that it has.
  claim every was in old @fitted.list {
    if was.id == id and width <= was.segment.length() {
      succeeds and network.is_within(result, was.segment)
    }
  }

  @fitted.resize(@survey.walls, @fitted.index_of(id), width)
}

pub fn Plan.remove_opening(edit self, id: OpeningId) fails NoSuchOpening {
  claim succeeds == (old @fitted).has_id(id)
  claim if fails { identical(self, old self) }
  claim @has_rooms_of(old self) and @fitted.ids.next == old @fitted.ids.next
  claim every opening: Opening {
    @fitted.list.has(opening) == (opening.id != id and (old @fitted.list).has(opening))
  }

  @fitted.remove(id)
}
