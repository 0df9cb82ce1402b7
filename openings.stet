// Keeps doors and windows on a plan's walls. A wall stays whole under its openings.
part of floorplan

pub type OpeningId = fitting.OpeningId
pub type OpeningKind = fitting.OpeningKind
pub type Opening = fitting.Opening
pub type BadOpening = fitting.BadOpening
pub type NoSuchOpening = fitting.NoSuchOpening
pub type OutOfOpeningIds = fitting.OutOfOpeningIds

// An opening with the rooms on its sides, which are given as they are for a Wall.
pub data ListedOpening {
  id: OpeningId,
  kind: OpeningKind,
  segment: Segment,
  low: RoomId?,
  high: RoomId?,
}

// Returns the openings in order of their ids.
pub fn Plan.openings(self) -> List<ListedOpening> {
  @fitted.list.map(opening => {
    wall = opening.wall_among(@survey.walls)
    ListedOpening {
      id: opening.id,
      kind: opening.kind,
      segment: opening.segment,
      low: @id_of(@survey.faced[low_side(wall)]),
      high: @id_of(@survey.faced[high_side(wall)]),
    }
  })
}

// Puts a door or a window on a stretch of one wall. It may reach the wall's ends, and touch others.
pub fn Plan.add_opening(edit self, kind: OpeningKind, segment: Segment) -> OpeningId
    fails BadOpening | OutOfOpeningIds {
  @fitted.add(@survey.walls, kind, segment)
}

pub fn Plan.remove_opening(edit self, id: OpeningId) fails NoSuchOpening { @fitted.remove(id) }
