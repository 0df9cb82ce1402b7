// Decides which room keeps an id and a name when rooms are divided or joined, and records it.

pub type RoomId = Int where it >= 1

// What stays attached to a room while its shape changes.
pub data Tag { id: RoomId, name: Text? = none }

// The room `kept` was divided. Its largest part keeps the id, and the others are new rooms.
pub data Split { kept: RoomId, added: List<RoomId> }

// Rooms were joined into `kept`. The others are gone, and are listed with the names that they had.
pub data Merge { kept: RoomId, absorbed: List<Tag> }

pub type Change =
  | enclosed(RoomId)  // Space that was outside became this new room.
  | split(Split)
  | merged(Merge)
  | opened(Tag)  // This room became part of the outside, and is gone.

// A region on one side of an edit, and the index of the region that holds it on the other side, or
// none if that's the outside. Drawing makes parts of the old regions, and erasing makes the old
// regions parts of the new ones.
pub data Part { area: Int, whole: Size? }

// Returns the index of each whole's largest part, or of the first among equals.
fn largest_parts(parts: [Part], whole_count: Size) -> List<Size?> {
  var largest: List<Size?> = List.filled(whole_count, none)
  for index, part in parts {
    whole = part.whole else continue
    if largest[whole] is some(best) and parts[best].area >= part.area { continue }
    largest[whole] = index
  }

  largest
}

// Only a plan that was loaded with an enormous id can run out.
pub data OutOfIds {}

OutOfIds is Shown {
  fn text(self) -> Text { "the plan has no room ids left" }
}

// Hands out each id once.
pub data IdSource { next: RoomId = 1 }

pub fn IdSource.fresh(edit self) -> RoomId fails OutOfIds {
  id = @next
  @skip_past(id)
  id
}

pub fn IdSource.skip_past(edit self, id: RoomId) fails OutOfIds {
  @next = max(@next, id.checked_add(1) else fail OutOfIds {})
}

// Returns a tag for each part of the divided rooms.
pub fn divide(rooms: [Tag], parts: [Part], edit ids: IdSource) -> List<Tag> fails OutOfIds {
  largest = largest_parts(parts, rooms.size)
  var tags = List<Tag>()
  for index, part in parts {
    if part.whole is some(room) and largest[room] == index {
      tags.push(rooms[room])
    } else {
      tags.push(Tag { id: ids.fresh() })
    }
  }

  tags
}

// Records what `divide` did.
pub fn division_record(rooms: [Tag], parts: [Part], tags: [Tag]) -> List<Change> {
  var splits = rooms.map(room => Split { kept: room.id, added: [] }), enclosures = List<Change>()
  for index, part in parts {
    id = tags[index].id
    match part.whole {
      some(room) => if id != rooms[room].id { splits[room].added.push(id) }
      none => enclosures.push(:enclosed(id))
    }
  }

  splits.filter(split => not split.added.is_empty()).map(split => Change.split(split)) + enclosures
}

// Returns a tag for each region that the rooms were joined into. Each room is one of the parts.
pub fn unite(rooms: [Tag], parts: [Part], region_count: Size) -> List<Tag> {
  require rooms.size == parts.size

  named_parts = List.filled_by(parts.size, at => Part {
    area: parts[at].area,
    whole: if rooms[at].name is none { none } else { parts[at].whole },
  })

  largest = largest_parts(parts, region_count)
  largest_named = largest_parts(named_parts, region_count)
  List.filled_by(region_count, region => {
    heir = largest[region] else panic("erasing encloses nothing new")
    Tag { id: rooms[heir].id, name: rooms[largest_named[region] else heir].name }
  })
}

// Records what `unite` did.
pub fn union_record(rooms: [Tag], parts: [Part], tags: [Tag]) -> List<Change> {
  var merges = tags.map(tag => Merge { kept: tag.id, absorbed: [] }), openings = List<Change>()
  for index, room in rooms {
    match parts[index].whole {
      some(region) => if room.id != tags[region].id { merges[region].absorbed.push(room) }
      none => openings.push(:opened(room))
    }
  }

  merges.filter(merge => not merge.absorbed.is_empty()).map(merge => Change.merged(merge))
    + openings
}
