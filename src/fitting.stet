// Fits doors and windows to walls.
//
// An opening knows only its own stretch of the grid, and its wall is looked up when that's needed.
// So walls can be cut, joined and renumbered freely.
part fit_rules

import ./geometry { Coordinate, Segment, holds, span }
import ./ids { Id, IdSource }
import ./network { are_whole, is_on_one_wall, is_within, share_wall }

pub type OpeningId = Id

pub type OpeningKind = door | window

pub type Width = Int where it >= 1

pub data Opening { id: OpeningId, kind: OpeningKind, segment: Segment }

// An opening that's passed in with a whole plan. One that has no id gets a new one.
pub data SketchedOpening { kind: OpeningKind, segment: Segment, id: OpeningId? = none }

// What a slide did.
pub data Slide {
  id: OpeningId,
  segment: Segment,  // Where the opening now is.
  distance: Int,     // How far it went, with the sign that was asked for.
  is_stopped: Bool,  // Whether that's less than was asked for.
}

// Why an opening is refused. Only a sketch can repeat an id.
pub type BadOpening =
  | no_wall(Segment)
  | junction(Segment)
  | overlap(Segment)
  | repeated_id(OpeningId)

BadOpening is Shown {
  fn text(self) -> Text {
    match self {
      :no_wall(stretch) => "the opening {span(stretch)} isn't on wall all the way along"
      :junction(stretch) => "the opening {span(stretch)} has a junction inside it"
      :overlap(stretch) => "the opening {span(stretch)} overlaps another"
      :repeated_id(id) => "two openings have the id {id}"
    }
  }
}

pub data NoSuchOpening { id: OpeningId }

NoSuchOpening is Shown {
  fn text(self) -> Text { "the plan has no opening {@id}" }
}

// What a wider opening would run into: an end of the wall that it's on, or another opening.
pub type TooWide = past_end(Segment) | overlap(OpeningId)

TooWide is Shown {
  fn text(self) -> Text {
    match self {
      :past_end(wall) => "at that width, the opening would pass an end of its wall {span(wall)}"
      :overlap(id) => "at that width, the opening would overlap opening {id}"
    }
  }
}

// Only a plan that was loaded with an enormous id can run out.
pub data OutOfOpeningIds {}

OutOfOpeningIds is Shown {
  fn text(self) -> Text { "the plan has no opening ids left" }
}

// A plan's openings, in order of their ids.
pub type Openings { pub readonly list: List<Opening>, pub readonly ids: IdSource }
  claim have_rising_ids(@list, @ids.next)
  claim are_apart(@list)

pub Openings is Equal

pub fn Openings.new() -> Openings { Openings { list: [], ids: IdSource {} } }

// New ids are from `first_id` on, or from past the highest that's given if that's higher.
pub fn Openings.load(walls: [Segment], sketched: [SketchedOpening], first_id: OpeningId) -> Openings
    fails BadOpening | OutOfOpeningIds {
  proved require are_whole(walls)
  claim if succeeds {
    result.are_on(walls) and result.ids.next >= first_id and result.list.size == sketched.size
  }

  claim if succeeds {
    every given in sketched {
      any opening in result.list { given.fits(opening) }
    }
  }

  var ids = IdSource { next: first_id }
  for index, opening in sketched {
    invariant every done in sketched[..index] {
      is_on_one_wall(walls, done.segment) and if done.id is some(id) { id < ids.next }
    }

    check_wall(walls, opening.segment)
    if opening.id is some(id) { ids = ids.past(id) else fail OutOfOpeningIds {} }
  }

  var list = List<Opening>()
  spec first_new = ids.next
  for index, opening in sketched {
    invariant list.size == index and ids.next >= first_new
    invariant every at, done in list { sketched[at].fits(done) and done.id < ids.next }

    id = opening.id else ids.fresh() else fail OutOfOpeningIds {}
    list.push(Opening { id, kind: opening.kind, segment: opening.segment })
  }

  list.sort_by(opening => opening.id)
  for index in 1..list.size {
    invariant have_rising_ids(list[..min(index, list.size)], ids.next)

    if list[index - 1].id == list[index].id { fail BadOpening.repeated_id(list[index].id) }
  }

  check_apart(list)
  Openings { list, ids }
}

// Fails if two openings overlap. Once they're in order of position, two neighbors would.
fn check_apart(openings: [Opening]) fails BadOpening {
  claim if succeeds { are_apart(openings) }

  sorted = openings.sorted_by(opening => {
    (Int(opening.segment.axis), opening.segment.at, opening.segment.from)
  })

  for index in 1..sorted.size {
    segment = sorted[index].segment
    if segment.overlaps(sorted[index - 1].segment) { fail BadOpening.overlap(segment) }
  }
}

pub fn Openings.add(edit self, walls: [Segment], kind: OpeningKind, segment: Segment) -> OpeningId
    fails BadOpening | OutOfOpeningIds {
  proved require are_whole(walls)
  claim succeeds
    == (is_on_one_wall(walls, segment)
      and (old self).leave_free(segment)
      and old @ids.next < Int.max_value())
  claim if fails { identical(self, old self) }
  claim if succeeds {
    @gain(old self, result) and @list.last() == Opening { id: result, kind, segment }
  }

  check_wall(walls, segment)
  if @list.any(other => other.segment.overlaps(segment)) { fail BadOpening.overlap(segment) }
  @insert(kind, segment)
}

// Adds an opening on a stretch that's known to be free.
pub fn Openings.insert(edit self, kind: OpeningKind, segment: Segment) -> OpeningId
    fails OutOfOpeningIds {
  proved require @leave_free(segment)
  claim succeeds == (old @ids.next < Int.max_value())
  claim if fails { identical(self, old self) }
  claim if succeeds {
    @gain(old self, result) and @list.last() == Opening { id: result, kind, segment }
  }

  id = @ids.fresh() else fail OutOfOpeningIds {}
  @list.push(Opening { id, kind, segment })
  id
}

// Fails unless the stretch lies within one wall.
fn check_wall(walls: [Segment], stretch: Segment) fails BadOpening {
  proved require are_whole(walls)
  claim succeeds == is_on_one_wall(walls, stretch)

  if network.wall_holding(walls, stretch) is not none { return }
  if network.is_unbroken(walls, stretch) { fail BadOpening.junction(stretch) }
  fail BadOpening.no_wall(stretch)
}

pub fn Openings.remove(edit self, id: OpeningId) fails NoSuchOpening { @list.remove(@index_of(id)) }

pub fn Openings.index_of(self, id: OpeningId) -> Size fails NoSuchOpening {
  @list.find_where(opening => opening.id == id) else fail NoSuchOpening { id }
}

pub fn Openings.slide(edit self, walls: [Segment], index: Size, distance: Int) -> Slide {
  proved require are_whole(walls), @are_on(walls), index < @list.size
  claim never panics
  claim result.id == (old @list)[index].id and @are_on(walls)
  claim @are_slid(old self, walls, result)
  claim (old self).answer(walls, distance, result)

  Opening { id, segment, .. } = @list[index]
  (low, high) = @bounds(walls[@list[index].wall_among(walls)], segment.from, segment.to)
  allowed = distance.clamp(low - segment.from, high - segment.to)
  moved = Segment { ..segment, from: segment.from + allowed, to: segment.to + allowed }
  @list[index].segment = moved
  Slide { id, segment: moved, distance: allowed, is_stopped: allowed != distance }
}

// Refuses a width that doesn't fit, since shifting the opening would make it creep along its wall.
pub fn Openings.resize(edit self, walls: [Segment], index: Size, width: Width) -> Segment
    fails TooWide {
  proved require are_whole(walls), @are_on(walls), index < @list.size
  claim never panics
  claim succeeds == (old self).allow_width(walls, (old @list)[index].id, width)
  claim if fails { identical(self, old self) }
  claim if succeeds {
    result.length() == width
      and @are_resized(old self, (old @list)[index].id, result)
      and @are_on(walls)
  }

  Opening { id, segment, .. } = @list[index]
  wall = walls[@list[index].wall_among(walls)]
  middle = segment.from + segment.length() / 2
  from = middle - width / 2
  if from < wall.from or from + width > wall.to { fail TooWide.past_end(wall) }

  resized = Segment { ..segment, from, to: from + width }
  if @list.first_where(other => other.id != id and other.segment.overlaps(resized)) is some(hit) {
    fail TooWide.overlap(hit.id)
  }

  @list[index].segment = resized
  resized
}

// Returns the free stretch of a wall that's most nearly centered on a spot, if any reaches it.
pub fn Openings.place_at(self, wall: Segment, spot: Coordinate, width: Width) -> Segment? {
  proved require wall.from <= spot <= wall.to
  claim never panics
  claim if result is some(stretch) {
    is_within(stretch, wall)
      and @leave_free(stretch)
      and stretch.to - stretch.from == width
      and stretch.from <= spot <= stretch.to
  }

  is_taken = @list.any(opening => {
    opening.segment.is_in_line_with(wall) and opening.segment.from < spot < opening.segment.to
  })

  (low, high) = @bounds(wall, spot, spot)
  if is_taken or high - low < width { return none }
  from = (spot - width / 2).clamp(low, high - width)
  Segment { ..wall, from, to: from + width }
}

// Looks down a wall from one place and up it from another, as far as an opening or the wall's end.
fn Openings.bounds(self, wall: Segment, from: Int, to: Int) -> (Coordinate, Coordinate) {
  claim are_bounds(@list, wall, from, to, result.0, result.1)

  var low = wall.from, high = wall.to
  for opening in @list {
    other = opening.segment
    if not other.is_in_line_with(wall) { continue }
    if other.to <= from { low = max(low, other.to) }
    if other.from >= to { high = min(high, other.from) }
  }

  (low, high)
}

// Returns the openings that still lie within one wall after drawing or erasing, and then the rest.
pub fn Openings.sift(self, walls: [Segment]) -> (Openings, List<Opening>) {
  proved require are_whole(walls)
  claim never panics
  claim result.0.ids == @ids
  claim result.0.list == @list.filter(opening => is_on_one_wall(walls, opening.segment))
  claim result.1 == @list.filter(opening => not is_on_one_wall(walls, opening.segment))

  var kept = List<Opening>(), lost = List<Opening>()
  for opening in @list {
    if network.wall_holding(walls, opening.segment) is none {
      lost.push(opening)
    } else {
      kept.push(opening)
    }
  }

  (Openings { list: kept, ids: @ids }, lost)
}

// Returns the first opening that's partly on a stretch, and partly off it.
pub fn Openings.cut_by(self, stretch: Segment) -> Opening? {
  claim (result is not none) == @straddle(stretch)

  @list.first_where(opening => {
    opening.segment.overlaps(stretch) and not holds(stretch, opening.segment)
  })
}

// Returns the openings as they are once a stretch of wall has been pushed to another line.
pub fn Openings.carried(self, stretch: Segment, at: Coordinate) -> Openings {
  proved require every opening in @list {
    at == stretch.at or not share_wall(opening.segment, Segment { ..stretch, at })
  }

  claim never panics
  claim result.are_carried(self, stretch, at)

  Openings { list: @list.map(opening => opening.carried(stretch, at)), ids: @ids }
}

fn Opening.carried(self, stretch: Segment, at: Coordinate) -> Opening {
  if not holds(stretch, @segment) { return self }
  Opening { ..self, segment: Segment { ..@segment, at } }
}

// Returns the index of the wall that an opening is on.
pub fn Opening.wall_among(self, walls: [Segment]) -> Size {
  proved require are_whole(walls), is_on_one_wall(walls, @segment)
  claim never panics
  claim result < walls.size and is_within(@segment, walls[result])

  network.wall_holding(walls, @segment) else panic("an opening lies within one wall")
}
