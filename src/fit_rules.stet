// Says what openings must be like, and what each edit makes of them, for claims to use.
part of fitting

spec fn have_rising_ids(openings: [Opening], next_id: Int) -> Bool {
  every index, opening in openings {
    opening.id < next_id and every earlier in openings[..index] { earlier.id < opening.id }
  }
}

spec fn are_apart(openings: [Opening]) -> Bool {
  every a in openings {
    every b in openings { a.id == b.id or not share_wall(a.segment, b.segment) }
  }
}

// Whether each opening lies within one wall.
pub spec fn Openings.are_on(self, walls: [Segment]) -> Bool {
  every opening in @list { is_on_one_wall(walls, opening.segment) }
}

pub spec fn Openings.has_id(self, id: Int) -> Bool {
  any opening in @list { opening.id == id }
}

// Whether no opening overlaps a stretch.
pub spec fn Openings.leave_free(self, stretch: Segment) -> Bool {
  every opening in @list { not share_wall(opening.segment, stretch) }
}

// Whether an opening is partly on a stretch, and partly off it.
pub spec fn Openings.straddle(self, stretch: Segment) -> Bool {
  any opening in @list {
    share_wall(opening.segment, stretch) and not is_within(opening.segment, stretch)
  }
}

// Whether each opening has the id, kind and width of one that there was, or an id that's never been
// used.
pub spec fn Openings.carry_on(self, before: Openings) -> Bool {
  @ids.next >= before.ids.next and every opening in @list {
    opening.id >= before.ids.next or any was in before.list {
      was.id == opening.id
        and was.kind == opening.kind
        and was.segment.to - was.segment.from == opening.segment.to - opening.segment.from
    }
  }
}

// Whether there's one more opening, which has the next id, and the others are as they were.
pub spec fn Openings.gain(self, before: Openings, id: Int) -> Bool {
  id == before.ids.next
    and @ids.next == id + 1
    and @list.size == before.list.size + 1
    and @list[..before.list.size] == before.list
    and @list[before.list.size].id == id
}

// Whether only the slide's opening has moved, by that distance, and it has stayed on its wall and
// passed no other.
pub spec fn Openings.are_slid(self, before: Openings, walls: [Segment], slide: Slide) -> Bool {
  @ids == before.ids
    and before.has_id(slide.id)
    and @list.size == before.list.size
    and every index, was in before.list {
      if was.id != slide.id {
        @list[index] == was
      } else {
        @list[index] == Opening { ..was, segment: slide.segment }
          and is_shifted(slide.segment, was.segment, slide.distance)
          and before.clear_way(was, walls, slide.distance)
      }
    }
}

spec fn is_shifted(now: Segment, was: Segment, distance: Int) -> Bool {
  now.axis == was.axis
    and now.at == was.at
    and now.from == was.from + distance
    and now.to == was.to + distance
}

// Whether all that an opening would pass over is on one wall, and has no other opening.
spec fn Openings.clear_way(self, opening: Opening, walls: [Segment], distance: Int) -> Bool {
  Segment { from, to, .. } = opening.segment
  @have_space(opening, walls, from + min(distance, 0), to + max(distance, 0))
}

// Whether an opening's line is one wall from `low` to `high`, and has no other opening there.
spec fn Openings.have_space(self, opening: Opening, walls: [Segment], low: Int, high: Int) -> Bool {
  Segment { axis, at, .. } = opening.segment
  (any wall in walls {
    wall.axis == axis and wall.at == at and wall.from <= low and high <= wall.to
  })
    and every other in @list {
      other.id == opening.id
        or other.segment.axis != axis
        or other.segment.at != at
        or other.segment.to <= low
        or high <= other.segment.from
    }
}

// Whether a slide went as far as was asked, or else went part of the way and could go no farther.
pub spec fn Openings.answer(self, walls: [Segment], distance: Int, slide: Slide) -> Bool {
  min(distance, 0) <= slide.distance <= max(distance, 0)
    and slide.is_stopped == (slide.distance != distance)
    and every was in @list {
      was.id != slide.id
        or not slide.is_stopped
        or not @clear_way(was, walls, slide.distance + distance.sign())
    }
}

spec fn middle_of(stretch: Segment) -> Int { (stretch.from + stretch.to).floor_div(2) }

// Whether there's an opening with this id, and it has space for this width about its middle.
pub spec fn Openings.allow_width(self, walls: [Segment], id: Int, width: Int) -> Bool {
  any opening in @list {
    middle = middle_of(opening.segment)
    opening.id == id
      and @have_space(opening, walls, middle - width.floor_div(2), middle + width.ceil_div(2))
  }
}

// Whether only one opening has changed, to a stretch that has the same line and the same middle.
pub spec fn Openings.are_resized(self, before: Openings, id: Int, stretch: Segment) -> Bool {
  @ids == before.ids and @list.size == before.list.size and every index, was in before.list {
    if was.id != id {
      @list[index] == was
    } else {
      @list[index] == Opening { ..was, segment: stretch }
        and is_in_line(was, stretch)
        and middle_of(stretch) == middle_of(was.segment)
    }
  }
}

// Whether the openings on a stretch have gone to another line, and all others have stayed.
pub spec fn Openings.are_carried(self, before: Openings, stretch: Segment, at: Coordinate) -> Bool {
  @ids == before.ids and @list.size == before.list.size and every index, was in before.list {
    @list[index] == Opening { ..was, segment: after_push(was.segment, stretch, at) }
  }
}

pub spec fn after_push(opening: Segment, stretch: Segment, at: Coordinate) -> Segment {
  if is_within(opening, stretch) { Segment { ..opening, at } } else { opening }
}

pub spec fn SketchedOpening.fits(self, opening: Opening) -> Bool {
  opening.kind == @kind and opening.segment == @segment and (@id is none or opening.id == @id)
}

// Whether `low` is the nearest end of an opening or of the wall at or below one place, and `high`
// is the nearest at or above another.
spec fn are_bounds(
  openings: [Opening],
  wall: Segment,
  from: Int,
  to: Int,
  low: Int,
  high: Int,
) -> Bool {
  wall.from <= low
    and high <= wall.to
    and (low == wall.from
      or (low <= from
        and any other in openings { is_in_line(other, wall) and other.segment.to == low }))
    and (high == wall.to
      or (to <= high
        and any other in openings { is_in_line(other, wall) and other.segment.from == high }))
    and every other in openings {
      if is_in_line(other, wall) {
        not (low < other.segment.to <= from) and not (to <= other.segment.from < high)
      }
    }
}

spec fn is_in_line(opening: Opening, wall: Segment) -> Bool {
  opening.segment.axis == wall.axis and opening.segment.at == wall.at
}
