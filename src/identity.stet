// Decides which room keeps an id and a name when rooms are divided or joined, and records it.
import ./fitting { Opening }
import ./ids { Id, IdSource }

pub type RoomId = Id

// What stays attached to a room while its shape changes.
pub data Tag { id: RoomId, name: Text? = none }

// The room `kept` was divided. Its largest part keeps the id, and the others are new rooms.
pub data Split { kept: RoomId, added: List<RoomId> }

// Rooms were joined into `kept`. The others are gone, and are listed with the names that they had.
pub data Merge { kept: RoomId, absorbed: List<Tag> }

pub type Change =
  | enclosed(RoomId)  // Space that was outside became this new room.
  | split(Split)
  | merged(Merge)
  | opened(Tag)    // This room became part of the outside, and is gone.
  | lost(Opening)  // Wall under this opening was erased, or a new one made a junction inside it.

// Whether a record says that a new room was made out of another, or for none, out of the outside.
pub spec fn records_arrival(changes: [Change], id: RoomId, source: RoomId?) -> Bool {
  any change in changes {
    match change {
      :enclosed(added) => added == id and source is none
      :split(split) => split.added.has(id) and source == split.kept
      :merged(_) | :opened(_) | :lost(_) => false
    }
  }
}

// Whether a record says that a room was joined into another, or for none, into the outside.
pub spec fn records_loss(changes: [Change], tag: Tag, heir: RoomId?) -> Bool {
  any change in changes {
    match change {
      :opened(lost) => lost == tag and heir is none
      :merged(merge) => merge.absorbed.has(tag) and heir == merge.kept
      :enclosed(_) | :split(_) | :lost(_) => false
    }
  }
}

// A region on one side of an edit, and the index of the region that holds it on the other side, or
// none if that's the outside. Drawing makes parts of the old regions, and erasing makes the old
// regions parts of the new ones.
pub data Part { area: Int, whole: Size? }

// Whether each part is in one of so many wholes, or outside.
pub spec fn are_within(parts: [Part], whole_count: Int) -> Bool {
  every part in parts {
    if part.whole is some(whole) { whole < whole_count }
  }
}

// Whether part a is larger than part b, or is as large and no later.
spec fn ranks_first(parts: [Part], a: Int, b: Int) -> Bool {
  0 <= a < parts.size
    and 0 <= b < parts.size
    and (parts[a].area > parts[b].area or (parts[a].area == parts[b].area and a <= b))
}

// Whether a part ranks first among those of its whole.
pub spec fn is_heir(parts: [Part], index: Int) -> Bool {
  0 <= index < parts.size and parts[index].whole is not none and every other, part in parts {
    if part.whole == parts[index].whole { ranks_first(parts, index, other) }
  }
}

// Returns the index of each whole's largest part, or of the first among equals.
fn largest_parts(parts: [Part], whole_count: Size) -> List<Size?> {
  proved require are_within(parts, whole_count)
  claim never panics
  claim result.size == whole_count
  claim every whole, best in result {
    if best is some(index) { index < parts.size and parts[index].whole == whole }
  }

  claim every index, part in parts {
    if part.whole is some(whole) {
      whole < whole_count and result[whole] is some(best) and ranks_first(parts, best, index)
    }
  }

  var largest: List<Size?> = List.filled(whole_count, none)
  for index, part in parts {
    invariant every whole, best in largest {
      if best is some(at) { at < index and parts[at].whole == whole }
    }

    whole = part.whole else continue
    if largest[whole] is some(best) and parts[best].area >= part.area { continue }
    largest[whole] = index
  }

  largest
}

// Only a plan that was loaded with an enormous id can run out.
pub data OutOfIds {}

OutOfIds is Shown {
  fn text(self) -> Text { "the plan has no room ids left" }
}

// Whether no two tags have the same id, and none has an id that's still to be handed out.
pub spec fn are_distinct(tags: [Tag], next_id: Int) -> Bool {
  every a, tag in tags {
    tag.id < next_id and every b in 0..a { tags[b].id != tag.id }
  }
}

// Whether each part has its room's tag or a new one, and no part is larger than the one that has
// it.
pub spec fn is_division(rooms: [Tag], parts: [Part], tags: [Tag], next_id: Int) -> Bool {
  tags.size == parts.size and every index, part in parts {
    is_new = tags[index].name is none and tags[index].id >= next_id
    if part.whole is some(room) {
      room < rooms.size
        and (is_new or tags[index] == rooms[room])
        and any heir, tag in tags { tag == rooms[room] and parts[heir].area >= part.area }
    } else {
      is_new
    }
  }
}

// Returns a tag for each part of the divided rooms.
pub fn divide(rooms: [Tag], parts: [Part], edit ids: IdSource) -> List<Tag> fails OutOfIds {
  proved require are_within(parts, rooms.size)
  claim never panics
  claim if (old ids).next + parts.size < Int.max_value() { succeeds }
  claim ids.next >= (old ids).next
  claim if succeeds { result.size == parts.size }

  // The largest part of a room keeps its tag, and any other gets no name and an unused id.
  claim if succeeds {
    every index, part in parts {
      if part.whole is some(room) and is_heir(parts, index) {
        room < rooms.size and result[index] == rooms[room]
      } else {
        result[index].name is none and (old ids).next <= result[index].id < ids.next
      }
    }
  }

  claim if succeeds { is_division(rooms, parts, result, (old ids).next) }
  claim if succeeds and are_distinct(rooms, (old ids).next) { are_distinct(result, ids.next) }

  largest = largest_parts(parts, rooms.size)

  var tags = List<Tag>()
  for index, part in parts {
    invariant tags.size == index and (old ids).next <= ids.next <= (old ids).next + index

    if part.whole is some(room) and largest[room] == index {
      tags.push(rooms[room])
    } else {
      tags.push(Tag { id: ids.fresh() else fail OutOfIds {} })
    }
  }

  tags
}

// The id of the whole that a part is in, or none for the outside.
pub spec fn Part.whole_id(self, wholes: [Tag]) -> RoomId? { wholes.get(try @whole)?.id }

// Records what `divide` did.
pub fn division_record(rooms: [Tag], parts: [Part], tags: [Tag]) -> List<Change> {
  proved require tags.size == parts.size, are_within(parts, rooms.size)
  claim never panics
  claim every index, part in parts {
    tags[index].id == part.whole_id(rooms)
      or records_arrival(result, tags[index].id, part.whole_id(rooms))
  }

  var splits = rooms.map(room => Split { kept: room.id, added: [] }), enclosures = List<Change>()
  for index, part in parts {
    invariant every done in 0..index {
      match parts[done].whole {
        some(room) => room < rooms.size
          and (tags[done].id == rooms[room].id or splits[room].added.has(tags[done].id))
        none => enclosures.has(:enclosed(tags[done].id))
      }
    }

    id = tags[index].id
    match part.whole {
      some(room) => if id != rooms[room].id { splits[room].added.push(id) }
      none => enclosures.push(:enclosed(id))
    }
  }

  splits.filter(split => not split.added.is_empty()).map(split => Change.split(split)) + enclosures
}

// Whether each region has the id of its largest room, and that room's name or else another's.
pub spec fn is_union(rooms: [Tag], parts: [Part], tags: [Tag]) -> Bool {
  rooms.size == parts.size and every region, tag in tags {
    (any heir, room in rooms {
      parts[heir].whole == region
        and is_heir(parts, heir)
        and room.id == tag.id
        and (room.name is none or room.name == tag.name)
    })
      and every index, room in rooms {
        parts[index].whole != region or room.name is none or tag.name is not none
      }
  }
}

// Returns a tag for each region that the rooms were joined into. Each room is one of the parts.
pub fn unite(rooms: [Tag], parts: [Part], region_count: Size) -> List<Tag> {
  require rooms.size == parts.size
  proved require are_within(parts, region_count)
  proved require every region in 0..region_count {
    any part in parts { part.whole == region }
  }

  claim never panics
  claim result.size == region_count
  claim is_union(rooms, parts, result)
  claim every next_id: Int {
    if are_distinct(rooms, next_id) { are_distinct(result, next_id) }
  }

  named_parts = List.filled_by(parts.size, at => Part {
    area: parts[at].area,
    whole: if rooms[at].name is none { none } else { parts[at].whole },
  })

  largest = largest_parts(parts, region_count)
  largest_named = largest_parts(named_parts, region_count)
  List.filled_by(region_count, region => {
    heir = largest[region] else panic("erasing encloses nothing new")
    Tag { id: rooms[heir].id, name: rooms[largest_named[region] else heir].name }
  })
}

// Records what `unite` did.
pub fn union_record(rooms: [Tag], parts: [Part], tags: [Tag]) -> List<Change> {
  proved require rooms.size == parts.size, are_within(parts, tags.size)
  claim never panics
  claim every index, part in parts {
    rooms[index].id == part.whole_id(tags)
      or records_loss(result, rooms[index], part.whole_id(tags))
  }

  var merges = tags.map(tag => Merge { kept: tag.id, absorbed: [] }), opened = List<Change>()
  for index, room in rooms {
    invariant every done in 0..index {
      match parts[done].whole {
        some(region) => region < tags.size
          and (rooms[done].id == tags[region].id or merges[region].absorbed.has(rooms[done]))
        none => opened.has(:opened(rooms[done]))
      }
    }

    match parts[index].whole {
      some(region) => if room.id != tags[region].id { merges[region].absorbed.push(room) }
      none => opened.push(:opened(room))
    }
  }

  merges.filter(merge => not merge.absorbed.is_empty()).map(merge => Change.merged(merge)) + opened
}
