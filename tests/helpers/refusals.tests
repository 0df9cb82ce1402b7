// Reads what a call says when it's refused.
import ../../floorplan { Plan }

// Returns the message that a call fails with, or none if it succeeds.
pub fn message_of<T, E: Shown>(call: fn() -> T fails E) -> Text? {
  _ = call() catch e { return "{e}" }
  none
}

// Returns the message for an edit that's refused, and expects it to have changed nothing.
pub fn refusal<T, E: Shown>(plan: Plan, attempt: fn(edit Plan) -> T fails E) -> Text? {
  var edited = copy plan
  message = try message_of(() => attempt(edit edited))
  expect edited == plan
  message
}
