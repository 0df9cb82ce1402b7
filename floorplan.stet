// Edits a plan of rooms or zones through the walls that they share.
//
// Walls are horizontal or vertical, and have no thickness. Every space that they enclose is a room.

pub module

part guarantees, openings, sketches, strokes, proofs/plans

import json { Json }
import ./src/cells { Cell, are_connected, cell_at, high_cell, low_cell, off_the_grid }
import ./src/counting { count_cells }
import ./src/fitting { Openings }
import ./src/geometry
import ./src/identity { Part }
import ./src/ids { IdSource }
import ./src/junctions { high_side, low_side }
import ./src/network { Unit, covers, has_junction_in, has_unit, is_on_one_wall, share_wall }
import ./src/outlines { trace_shapes }
import ./src/picking { Drag }
import ./src/pushing { Sweep }
import ./src/regions { Survey, too_many_walls }
import ./src/straighten { straighten }

pub const max_coordinate = geometry.max_coordinate

pub type Coordinate = geometry.Coordinate
pub type Snap = geometry.Snap
pub type Point = geometry.Point
pub type Axis = geometry.Axis
pub type Segment = geometry.Segment
pub type Slanted = geometry.Slanted
pub type RoomId = identity.RoomId
pub type Tag = identity.Tag
pub type Change = identity.Change
pub type Split = identity.Split
pub type Merge = identity.Merge
pub type OutOfIds = identity.OutOfIds
pub type Clearance = pushing.Clearance

// Returns the segments that join each corner to the next.
pub fn path(corners: [Point]) -> List<Segment> fails Slanted { geometry.path(corners) }

// Returns the sides of the rectangle that has these opposite corners.
pub fn rectangle(a: Point, b: Point) -> List<Segment> { geometry.rectangle(a, b) }

// A wall runs from one junction or free end to the next. `low` is the room on the side with lower
// coordinates, `high` is the room on the other, and none is the outside.
pub data Wall { segment: Segment, low: RoomId?, high: RoomId? }

// Whether the low side and the high side face the outside.
fn Wall.exposure(self) -> (Bool, Bool) { (@low is none, @high is none) }

// With y upward, the outline runs counterclockwise and the holes clockwise. Each lists its corners
// once, from the one with the lowest x and then the lowest y. The area leaves out the holes.
pub data Room { id: RoomId, name: Text?, area: Int, outline: List<Point>, holes: List<List<Point>> }

pub data NoSuchRoom { id: RoomId }

NoSuchRoom is Shown {
  fn text(self) -> Text { "the plan has no room {@id}" }
}

// A segment that was to be pushed isn't wall all the way along.
pub data NoSuchWall { segment: Segment }

NoSuchWall is Shown {
  fn text(self) -> Text { "the plan has no unbroken wall {geometry.span(@segment)}" }
}

// A segment that was to be pushed holds only part of this opening.
pub data PartOfOpening { id: OpeningId }

PartOfOpening is Shown {
  fn text(self) -> Text { "the stretch holds only part of opening {@id}" }
}

pub data Resize { room: RoomId, old_area: Int, new_area: Int }

// What a push did.
pub data Push {
  segment: Segment,       // Where the wall now is.
  distance: Int,          // How far it went, with the sign that was asked for.
  is_stopped: Bool,       // Whether that's less than was asked for.
  resized: List<Resize>,  // The rooms whose area changed, in order of their ids.
}

// A plan is a plain value, so keep a copy to undo an edit.
pub type Plan { survey: Survey, tags: List<Tag>, ids: IdSource, fitted: Openings }
  where tags.size == survey.regions.size
  claim network.meet_only_at_junctions(@survey.walls)
  claim identity.are_distinct(@tags, @ids.next)
  claim every pub method { @ids.next >= old @ids.next }
  claim network.are_whole(@survey.walls)
  claim @fitted.are_on(@survey.walls)
  claim every pub method except [resize_opening] { @fitted.carry_on(old @fitted) }

pub Plan is Equal

// Returns a plan with no walls.
pub fn Plan.new() -> Plan {
  proof network.no_walls_are_whole()
  Plan { survey: Survey([]), tags: [], ids: IdSource {}, fitted: Openings() }
}

// Returns the horizontal walls and then the vertical ones, each in order of position.
pub fn Plan.walls(self) -> List<Wall> {
  claim never panics
  claim result.map(wall => wall.segment) == @survey.walls
  claim every wall in result {
    every unit: Unit {
      if has_unit(wall.segment, unit) {
        wall.low == @id_at(low_cell(unit)) and wall.high == @id_at(high_cell(unit))
      }
    }
  }

  List.filled_by(@survey.walls.size, index => Wall {
    segment: @survey.walls[index],
    low: @id_of(@survey.faced[low_side(index)]),
    high: @id_of(@survey.faced[high_side(index)]),
  })
}

// Returns the rooms in order of their ids.
pub fn Plan.rooms(self) -> List<Room> {
  claim every index in 1..result.size { result[index - 1].id < result[index].id }
  claim every room in result { room.area == @area_of(room.id) and room.area > 0 }
  claim result.sum(room => room.area) == @enclosed_area()

  // It lists each room that has a cell, under that room's name.
  claim every cell: Cell {
    if @tag_at(cell) is some(tag) {
      any room in result { room.id == tag.id and room.name == tag.name }
    }
  }

  var rooms = List<Room>()
  for index, shape in take trace_shapes(@survey) {
    invariant rooms.size == index
    invariant every at, room in rooms { room.id == @tags[at].id and room.name == @tags[at].name }

    proof @region_has_its_area(index)
    Tag { id, name } = @tags[index]
    area = @survey.regions[index].area
    rooms.push(Room { id, name, area, outline: shape.outline, holes: shape.holes })
  }

  proof @areas_add_up()
  rooms.sort_by(room => room.id)
  rooms
}

// Returns the total area of the rooms.
pub fn Plan.area(self) -> Int {
  claim result == @enclosed_area()

  proof @areas_add_up()
  @survey.regions.sum(region => region.area)
}

// Returns the room at a point. A point on a wall counts as being on the wall's high side.
pub fn Plan.room_at(self, point: Point) -> RoomId? {
  claim never panics
  claim terminates
  claim result == @id_at(cell_at(point))

  @id_of(@survey.locate([point])[0])
}

fn Plan.id_of(self, region: Size?) -> RoomId? { @tags[try region].id }

// Names a room, or takes its name away. Two rooms may have the same name.
pub fn Plan.rename(edit self, id: RoomId, take name: Text?) fails NoSuchRoom {
  claim succeeds == (old self).has_room(id)
  claim if fails { identical(self, old self) }
  claim identical(@survey, old @survey) and @ids == old @ids and @fitted == old @fitted
  claim every cell: Cell {
    was = (old self).tag_at(cell)
    @tag_at(cell) == if was?.id == id { Tag { id, name } } else { was }
  }

  index = @tags.find_where(tag => tag.id == id) else fail NoSuchRoom { id }
  @tags[index].name = name
}

// Adds walls, with a junction wherever they meet others. Drawing over a wall changes nothing.
pub fn Plan.draw(edit self, segments: [Segment]) -> List<Change> fails OutOfIds {
  claim never panics except [too_many_walls]
  claim terminates
  claim if old @ids.next <= 1 << 62 { succeeds }
  claim if fails { identical(self, old self) }
  claim if succeeds {
    every unit: Unit {
      covers(@survey.walls, unit) == (covers(old @survey.walls, unit) or covers(segments, unit))
    }
  }

  claim if succeeds {
    @is_divided_from(old self) and @is_recorded(old self, result)
  }

  claim if succeeds { @records_openings(old self, result) }
  claim if succeeds {
    every opening in old @fitted.list {
      @fitted.list.has(opening) == not has_junction_in(segments, opening.segment)
    }
  }

  survey = Survey(network.join(@survey.walls + segments))
  parts = parts_within(survey, @survey)
  var ids = @ids
  tags = identity.divide(@tags, parts, edit ids)
  changes = identity.division_record(@tags, parts, tags)
  (after, record) = @refitted(survey, tags, ids, changes)
  proof after.follows_division(self, parts)
  prove every opening in @fitted.list {
    is_on_one_wall(after.survey.walls, opening.segment)
      == not has_junction_in(segments, opening.segment)
  } by {
    network.drawing_keeps_stretch(@survey.walls, segments, after.survey.walls, opening.segment)
  }

  self = after
  record
}

// Takes away whatever wall lies along the segments, whether that's part of one or several.
pub fn Plan.erase(edit self, segments: [Segment]) -> List<Change> {
  claim never panics except [too_many_walls]
  claim terminates
  claim every unit: Unit {
    covers(@survey.walls, unit) == (covers(old @survey.walls, unit) and not covers(segments, unit))
  }

  claim @is_joined_from(old self) and @is_recorded(old self, result)
  claim @records_openings(old self, result)
  claim every opening in old @fitted.list {
    @fitted.list.has(opening) == not any gap in segments { share_wall(gap, opening.segment) }
  }

  survey = Survey(network.join(network.without(@survey.walls, segments)))
  parts = parts_within(@survey, survey)
  proof no_region_is_new(parts, @survey, survey)
  tags = identity.unite(@tags, parts, survey.regions.size)
  changes = identity.union_record(@tags, parts, tags)
  (after, record) = @refitted(survey, tags, @ids, changes)
  proof after.follows_union(self, parts)
  prove every opening in @fitted.list {
    is_on_one_wall(after.survey.walls, opening.segment)
      == not any gap in segments { share_wall(gap, opening.segment) }
  } by {
    network.erasing_keeps_stretch(@survey.walls, segments, after.survey.walls, opening.segment)
  }

  self = after
  record
}

// Returns the plan that has these walls and rooms, and those of this one's openings that still lie
// within one wall. The record that comes with it has the rooms' changes, and then the lost
// openings.
fn Plan.refitted(
  self,
  take survey: Survey,
  take tags: List<Tag>,
  take ids: IdSource,
  take changes: List<Change>,
) -> (Plan, List<Change>) {
  proved require tags.size == survey.regions.size, identity.are_distinct(tags, ids.next)
  proved require network.meet_only_at_junctions(survey.walls), network.are_whole(survey.walls)

  (fitted, lost) = @fitted.sift(survey.walls)
  (Plan { survey, tags, ids, fitted }, changes + lost.map(opening => Change.lost(opening)))
}

// Says where each region of `fine` lies in `coarse`, whose walls have to be among those of `fine`.
fn parts_within(fine: Survey, coarse: Survey) -> List<Part> {
  proved require every unit: Unit { covers(fine.walls, unit) or not covers(coarse.walls, unit) }
  claim never panics
  claim are_parts(result, fine, coarse)

  proof corners_stand_for_regions(fine, coarse)
  wholes = coarse.locate(fine.regions.map(region => region.corner))
  List.filled_by(wholes.size, at => Part { area: fine.regions[at].area, whole: wholes[at] })
}

// Moves a stretch of wall sideways, toward higher coordinates if the distance is positive. The
// stretch may be one wall, part of one, or several in line. Walls that join it are stretched or
// shortened, and it stops `clearance` short of anything else in its way. Its openings go with it,
// and it may come right up to one in a wall that leads ahead.
pub fn Plan.push(edit self, segment: Segment, distance: Int, clearance: Clearance = 1) -> Push
    fails NoSuchWall | PartOfOpening {
  claim never panics except [too_many_walls]
  claim terminates
  claim succeeds
    == (network.is_all_wall(old @survey.walls, segment) and not (old @fitted).straddle(segment))
  claim if fails { identical(self, old self) }
  claim if succeeds {
    result.answers(old self, segment, distance, clearance)
      and @is_after_push(old self, result, clearance)
  }

  // This follows from `is_after_push`, but is one of SPEC.md's own rules, so it's stated outright.
  claim if (old self).is_inner(segment) { @enclosed_area() == (old self).enclosed_area() }

  if not network.is_unbroken(@survey.walls, segment) { fail NoSuchWall { segment } }
  if @fitted.cut_by(segment) is some(opening) { fail PartOfOpening { id: opening.id } }
  @push_wall(segment, distance, clearance)
}

fn Plan.push_wall(edit self, segment: Segment, distance: Int, clearance: Clearance) -> Push {
  proved require network.is_all_wall(@survey.walls, segment), not @fitted.straddle(segment)
  claim never panics except [too_many_walls]
  claim result.answers(old self, segment, distance, clearance)
  claim @is_after_push(old self, result, clearance)

  sweep = Sweep { wall: segment, is_rising: distance > 0 }
  free = sweep.limit(@survey.walls, clearance)
  limit = sweep.short_of(@fitted.list, free)
  allowed = distance.clamp(-limit, limit)
  proof sweep.shorter_is_free(@survey.walls, allowed.abs(), free)
  (after, resized) = @swept(sweep, allowed.abs())
  proof if @is_inner(segment) { after.keeps_area(self, sweep, allowed.abs()) }
  proof after.keeps_sides(self, sweep, allowed.abs())

  self = after
  Push {
    segment: sweep.moved(allowed.abs()),
    distance: allowed,
    is_stopped: allowed != distance,
    resized,
  }
}

// Returns the plan after a push, and the rooms whose area that changes.
fn Plan.swept(self, sweep: Sweep, travel: Size) -> (Plan, List<Resize>) {
  proved require network.is_all_wall(@survey.walls, sweep.wall)
  proved require sweep.is_free(@survey.walls, travel),
    sweep.position_after(travel).abs() <= max_coordinate
  proved require not @fitted.straddle(sweep.wall),
    every opening in @fitted.list { sweep.spares(opening.segment, travel) }
  claim never panics except [too_many_walls]
  claim result.0.is_swept_from(self, sweep, travel), result.0.ids == @ids
  claim result.0.fitted.are_carried(@fitted, sweep.wall, sweep.position_after(travel))

  survey = Survey(network.join(sweep.apply(@survey.walls, travel)))
  sources = sweep.match_regions(@survey, survey, travel)

  var tags = List<Tag>(), resized = List<Resize>()
  for index, source in sources {
    tags.push(@tags[source])
    (old_area, new_area) = (@survey.regions[source].area, survey.regions[index].area)
    if old_area != new_area {
      resized.push(Resize { room: @tags[source].id, old_area, new_area })
    }
  }

  resized.sort_by(resize => resize.room)
  at = sweep.moved(travel).at
  prove every opening in @fitted.list {
    is_on_one_wall(survey.walls, fitting.after_push(opening.segment, sweep.wall, at))
      and (travel == 0 or not share_wall(opening.segment, Segment { ..sweep.wall, at }))
  } by {
    sweep.keeps_opening(@survey, survey, travel, opening.segment)
  }

  fitted = @fitted.carried(sweep.wall, at)
  (Plan { survey, tags, ids: @ids, fitted }, resized)
}
