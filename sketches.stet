// Passes a whole plan in or out as plain data.
part of floorplan

// Gives a name or an id to the room at a point, as `Plan.room_at` finds it.
pub data Label { at: Point, name: Text? = none, id: RoomId? = none }

pub type SketchedOpening = fitting.SketchedOpening

// The walls may cross and overlap, and a room needn't have a label. New rooms get ids from
// `next_id` on, or from past the labels' highest if that's higher. New openings get theirs from
// `next_opening_id` in the same way.
pub data Sketch {
  walls: List<Segment>,
  labels: List<Label> = [],
  next_id: RoomId = 1,
  openings: List<SketchedOpening> = [],
  next_opening_id: OpeningId = 1,
}

pub Sketch is Json

// Carrying on after any of these would lose a name, or give two rooms one id.
pub type BadLabel = outside(Point) | second_in_room(Point) | repeated_id(RoomId)

BadLabel is Shown {
  fn text(self) -> Text {
    match self {
      :outside(at) => "the label at ({at.x}, {at.y}) isn't in a room"
      :second_in_room(at) => "the label at ({at.x}, {at.y}) is in a room that already has one"
      :repeated_id(id) => "two labels have the id {id}"
    }
  }
}

pub fn Plan.load(sketch: Sketch) -> Plan fails BadLabel | BadOpening | OutOfIds | OutOfOpeningIds {
  claim if succeeds {
    every unit: Unit {
      covers(result.survey.walls, unit) == covers(sketch.walls, unit)
    }
  }

  claim if succeeds {
    result.ids.next >= sketch.next_id and every label in sketch.labels {
      result.tag_at(cell_at(label.at)) is some(tag) and label.fits(tag)
    }
  }

  claim if succeeds {
    result.fitted.ids.next >= sketch.next_opening_id
      and result.fitted.list.size == sketch.openings.size
      and every given in sketch.openings {
        any opening in result.fitted.list { given.fits(opening) }
      }
  }

  survey = Survey(network.join(sketch.walls))
  var ids = IdSource { next: sketch.next_id }, used = Set<RoomId>()
  var labels: List<Label?> = List.filled(survey.regions.size, none)
  for index, found in survey.locate(sketch.labels.map(label => label.at)) {
    invariant labels.size == survey.regions.size and have_distinct_ids(labels, ids.next)
    invariant every placed in labels {
      if placed?.id is some(id) { used.has(id) }
    }

    invariant ids.next >= sketch.next_id
    invariant every done in sketch.labels[..index] {
      survey.region_at(cell_at(done.at)) is some(region) and labels[region] == done
    }

    label = sketch.labels[index]
    region = found else fail BadLabel.outside(label.at)
    if labels[region] is not none { fail BadLabel.second_in_room(label.at) }
    labels[region] = label

    id = label.id else continue
    if used.has(id) { fail BadLabel.repeated_id(id) }
    used.add(id)
    ids = ids.past(id) else fail OutOfIds {}
  }

  tags = tags_for(labels, edit ids)
  fitted = Openings.load(survey.walls, sketch.openings, sketch.next_opening_id)
  Plan { survey, tags, ids, fitted }
}

fn tags_for(labels: [Label?], edit ids: IdSource) -> List<Tag> fails OutOfIds {
  proved require have_distinct_ids(labels, ids.next)
  claim if succeeds {
    result.size == labels.size and identity.are_distinct(result, ids.next)
  }

  claim ids.next >= (old ids).next
  claim if succeeds {
    every index, placed in labels {
      if placed is some(label) { label.fits(result[index]) }
    }
  }

  var tags = List<Tag>()
  for index, label in labels {
    invariant tags.size == index
      and ids.next >= (old ids).next
      and identity.are_distinct(tags, ids.next)
    invariant every at, tag in tags { labels[at]?.id == tag.id or tag.id >= (old ids).next }

    id = label?.id else ids.fresh() else fail OutOfIds {}
    tags.push(Tag { id, name: label?.name })
  }

  tags
}

spec fn Label.fits(self, tag: Tag) -> Bool { tag.name == @name and (@id is none or tag.id == @id) }

spec fn have_distinct_ids(labels: [Label?], next_id: Int) -> Bool {
  every index, label in labels {
    if label?.id is some(id) {
      id < next_id and every earlier in labels[..index] { earlier?.id != id }
    }
  }
}

// Returns a sketch that loads as this same plan.
pub fn Plan.sketch(self) -> Sketch {
  labels = List.filled_by(@tags.size, index => Label {
    at: @survey.regions[index].corner,
    name: @tags[index].name,
    id: @tags[index].id,
  })

  openings = @fitted.list.map(opening => {
    SketchedOpening { kind: opening.kind, segment: opening.segment, id: opening.id }
  })

  Sketch {
    walls: @survey.walls,
    labels,
    next_id: @ids.next,
    openings,
    next_opening_id: @fitted.ids.next,
  }
}
