// Hands out ids. A plan has one source for its rooms, and another for its openings.

pub type Id = Int where it >= 1

// Hands out each id once. Only a plan that was loaded with an enormous id can run out.
pub data IdSource { next: Id = 1 }

// Returns an id that it has never given, or none if they've run out.
pub fn IdSource.fresh(edit self) -> Id? {
  id = @next
  self = try @past(id)
  id
}

// Returns a source that won't give this id or any lower, or none if there's no higher one.
pub fn IdSource.past(self, id: Id) -> IdSource? {
  IdSource { next: max(@next, try id.checked_add(1)) }
}
