// Keeps doors and windows on a plan's walls. A wall stays whole under its openings.
part of floorplan

pub type OpeningId = fitting.OpeningId
pub type OpeningKind = fitting.OpeningKind
pub type Width = fitting.Width
pub type Opening = fitting.Opening
pub type Slide = fitting.Slide
pub type BadOpening = fitting.BadOpening
pub type NoSuchOpening = fitting.NoSuchOpening
pub type OutOfOpeningIds = fitting.OutOfOpeningIds

// An opening with the rooms on its sides, which are given as they are for a Wall.
pub data ListedOpening {
  id: OpeningId,
  kind: OpeningKind,
  segment: Segment,
  low: RoomId?,
  high: RoomId?,
}

// Returns the openings in order of their ids.
pub fn Plan.openings(self) -> List<ListedOpening> {
  @fitted.list.map(opening => {
    wall = opening.wall_among(@survey.walls)
    ListedOpening {
      id: opening.id,
      kind: opening.kind,
      segment: opening.segment,
      low: @id_of(@survey.faced[low_side(wall)]),
      high: @id_of(@survey.faced[high_side(wall)]),
    }
  })
}

// Returns the opening that's nearest to a point, if it's within `snap` steps along the grid. Of
// those that are as near, it's the one with the lowest id.
pub fn Plan.opening_near(self, point: Point, snap: Snap = 0) -> OpeningId? {
  @fitted.list[try picking.opening_near(@fitted.list, point, snap)].id
}

// Puts a door or a window on a stretch of one wall. It may reach the wall's ends, and touch others.
pub fn Plan.add_opening(edit self, kind: OpeningKind, segment: Segment) -> OpeningId
    fails BadOpening | OutOfOpeningIds {
  @fitted.add(@survey.walls, kind, segment)
}

// Moves an opening along its wall, toward higher coordinates if the distance is positive. It stops
// at the wall's end, or against another opening.
pub fn Plan.slide_opening(edit self, id: OpeningId, distance: Int) -> Slide fails NoSuchOpening {
  @fitted.slide(@survey.walls, @fitted.index_of(id), distance)
}

pub fn Plan.remove_opening(edit self, id: OpeningId) fails NoSuchOpening { @fitted.remove(id) }
