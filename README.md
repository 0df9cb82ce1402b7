# floorplan
A Stet package that edits a plan of rooms or zones through the walls that they share. You pass in an integer plan, and pointer strokes that draw, push or erase walls. It returns the walls, each room's outline and area, and a record of which rooms split or merged, while names stay attached, and doors and windows stay on their walls.

Walls are horizontal or vertical and have no thickness, and every space that they enclose is a room. Coordinates run from -1,000,000,000 to 1,000,000,000, in any unit.

## Start here
Add the package with `stet add DIR local/floorplan`, where DIR is this folder.

```stet
import local/floorplan { Options, Plan, Point, Stroke, rectangle }

fn main() {
  options = Options { snap: 15, clearance: 100 }

  var plan = Plan()
  _ = plan.draw(rectangle(Point(0, 0), Point(800, 500)))
  if plan.room_at(Point(400, 250)) is some(id) { plan.rename(id, "Lounge") }

  // A rough line divides the room, and the larger part is still the Lounge.
  line = Stroke { tool: :draw, points: [Point(300, -8), Point(311, 494)] }
  if plan.apply(line, options) is :drew([:split(split)]) { plan.rename(split.added[0], "Kitchen") }

  // Dragging the shared wall too far stops 100 short of the far side.
  drag = Stroke { tool: :push, points: [Point(304, 250), Point(2000, 250)] }
  if plan.apply(drag, options) is :pushed(push) { Console.print("moved {push.distance}") }

  for room in plan.rooms() { Console.print("{room.name else "unnamed"} {room.area}") }
}
```

```text
moved 400
Lounge 50000
Kitchen 350000
```

A plan is a plain value. Keep a copy to undo, and to preview a stroke that's under way, apply the points so far to a copy.

demo/main.stet lays out a flat in twelve strokes. Build it with `stet build demo/main.stet -o tmp/demo`. Then `tmp/demo` tells the story, and `tmp/demo svg > tmp/demo.svg` draws it.

## Strokes
`plan.apply(stroke, options)` returns `:drew(changes)`, `:pushed(push)`, `:erased(changes)`, `:placed(id)`, `:slid(slide)` or `:missed`.

| Tool | What it does |
|-|-|
| `:draw` | Straightens the stroke into walls, snaps them to those nearby, and makes junctions where they meet. |
| `:push` | Drags the wall under the first point, from junction to junction. The walls that join it stretch or shorten, and one that's left behind is joined by a step. |
| `:push_line` | Drags that wall together with those that carry on its line. |
| `:erase` | A tap erases the nearest wall, and any other stroke erases each wall that it touches. Walls go whole, from junction to junction. |
| `:place(kind, width)` | Puts a `:door` or a `:window` on the wall that a tap of the eraser would take at the first point. |
| `:slide` | Drags the opening that's nearest to the first point along its wall, as far as the last point is from the first. |

A drawn wall goes on the line that the pen ran exactly along for more than two thirds of the way, in one run or several, unless it snaps to a wall nearby. A slanted drag makes one wall in line with where it began. A hook of up to twice `snap` at either end of the stroke doesn't move the wall, and is drawn only if it reaches another, so you can close a loop by running on round its first corner.

A leg snaps first to a wall, or an unbroken line of walls, that's beside it all the way, give or take `snap` at each end. That comes before one that only carries on from its end, even if that's nearer. A wall that's beside less of the leg doesn't come first, and nor does one that would take the leg off a wall across its path. So drawing over those can still make a sliver of a room.

If an end of the stroke is within `snap` of a wall across its path, short of it or past it, it ends on the nearest such wall. Only if there's none does it line up with a wall that it doesn't touch. The limit is an end that the stroke itself passes within `snap` of, which closes on the stroke's own wall, even if another is nearer.

You can draw a room a side at a time. Say that a straight stroke goes across from the end of one wall to the end of a parallel one, and misses each by no more than `snap` in x and y. If those ends are level to within `snap`, its wall meets both. It goes through one of them, on a line that meets both walls and leaves no stub if there is one, and otherwise the wall that falls short is lengthened. A wall that already goes across there is drawn over instead.

No other stroke lengthens a wall that it doesn't draw along, so any other can leave a gap or a stub. That includes one whose ends are farther off or farther out of level, one that turns a corner or has a hook of more than `snap`, and one that's aimed at an end behind a nearer wall. Like any stroke, it has to go more than twice `snap`, and farther across than aside.

An eraser stroke is a tap if all its points are within `snap` of its first, counted in steps along the grid. It erases the one wall that's nearest to that first point, ends included, and is `:missed` if none is within `snap`. Of walls that are as near, it takes the shortest, and then the first in `plan.walls()`. Any other eraser stroke spares the ends of walls. If it goes more than twice `snap` along one wall, and is never farther than `snap` from it in steps along the grid, it leaves every wall that joins that one. A rub that's shorter or strays farther can take a short wall that joins.

`snap` is how far the pointer may miss by, so set it to a few pixels' worth. `clearance` is the least gap that a push leaves ahead of the wall. They default to 0 and 1.

| Change | What happened |
|-|-|
| `:enclosed(id)` | Space that was outside became a new room. |
| `:split(Split { kept, added })` | A room was divided. Its largest part kept the id and name. |
| `:merged(Merge { kept, absorbed })` | Rooms were joined into the largest. `absorbed` has the others' ids and names. |
| `:opened(Tag { id, name })` | A room became part of the outside. |
| `:lost(Opening { id, kind, segment })` | Wall under an opening was erased, or a new wall made a junction inside it. These come last, in order of id. |

A push makes none of those. Its `Push` has the wall's new `segment`, the `distance` that it went, whether it `is_stopped` short, and the rooms that were `resized`.

## Doors and windows
An opening is a `:door` or a `:window` on a stretch of one wall. It may reach that wall's ends and touch another opening, but never overlaps one or has a junction inside it. The wall stays whole, so walls, rooms and areas are as they'd be without it. Openings' ids count from 1, separately from rooms', and are never reused.

| Call | What it does |
|-|-|
| `plan.add_opening(kind, segment)` | Returns the new opening's id, or fails with a `BadOpening`: `:no_wall`, `:junction` or `:overlap`. |
| `plan.openings()` | Returns each opening's `id`, `kind` and `segment`, and the rooms on its `low` and `high` sides, in order of id. |
| `plan.opening_near(point, snap)` | Returns the id of the nearest opening within `snap`, counted in steps along the grid, ends included. The lowest id wins a tie. |
| `plan.slide_opening(id, distance)` | Slides it as far as its wall's end or another opening. The `Slide` has its `id`, its new `segment`, the `distance` that it went and whether it `is_stopped` short. |
| `plan.resize_opening(id, width)` | Changes its width and returns its new stretch, or fails with a `TooWide`: `:past_end(wall)` or `:overlap(id)`. |
| `plan.remove_opening(id)` | Removes it. This, sliding and resizing fail with `NoSuchOpening` for an unknown id. |

Resizing keeps an opening's middle, which is its low end plus half its width, rounded down. Any odd unit goes on the high side, so stepping through sizes doesn't make it creep. It's never shifted to fit, so to widen one that's against a corner or another opening, slide it away first.

A stroke that places an opening centers it on the wall's nearest spot to the point, with any odd unit on the high side. It's then shifted as little as it takes to fit, and is `:missed` if no free stretch of that wall reaches the spot.

Openings on a pushed stretch go with it, and all others stay where they are. A push stops at an opening in a wall that leads ahead, and may come right up to it whatever the `clearance`. Pushing a stretch that holds only part of an opening fails with `PartOfOpening`.

A `Sketch` has `openings` and a `next_opening_id`, which older sketches can leave out. A `SketchedOpening` that has no `id` gets a new one. Loading fails with a `BadOpening` if one breaks the rules above, or with its `:repeated_id` if two share an id.

## Other calls
A `Segment { axis, at, from, to }` lies on the line y = `at` if it's `:horizontal`, or x = `at` if it's `:vertical`, and has `start()`, `end()` and `length()`. `path(corners)` and `rectangle(a, b)` make lists of them. Check a number from outside with `Coordinate.of(n)`.

| Call | What it does |
|-|-|
| `plan.walls()` | Returns each wall's `segment`, and the rooms on its `low` and `high` sides. |
| `plan.rooms()` | Returns each room's `id`, `name`, `area`, `outline` and `holes`. |
| `plan.area()`, `plan.room_at(point)` | Return the total enclosed area, and the room at a point. |
| `plan.rename(id, name)` | Names a room. |
| `plan.draw(segments)`, `plan.erase(segments)` | Edit exactly, with no snapping. Erasing can take part of a wall. |
| `plan.push(segment, distance, clearance)` | Pushes any unbroken stretch of wall. Part of a wall makes an alcove. |
| `Plan.load(sketch)`, `plan.sketch()` | Pass a whole plan in or out as walls, labels and openings. A `Sketch` reads and writes as JSON. |

Each edit of the walls surveys the whole plan again. For a grid of 10,000 rooms that takes about 5 ms, or a tenth more with a door in each, and for 10,000 rooms nested one inside another about 0.2 s, which grows with the square of their number. `plan.room_at` looks across the whole plan too, in about 0.6 ms for that grid. Adding, placing, finding, sliding, resizing or removing an opening needs no survey, and takes under a millisecond there. An eraser that rubs tries each of its points against each wall, and a pen each of its legs against each wall and each other leg.

## What's proved, and what's tested
These rules are proved for plans of any size. Where part of a job is only tested, that's said after its rules. A cell is one of the grid's unit squares.

### Walls and rooms
- Walls meet only at junctions. None overlaps or crosses another, or ends against the middle of one.
- Every enclosed space is exactly one room, so rooms never overlap. `plan.room_at` gives two points the same answer just when one can walk between them without crossing a wall, and gives none just when one can walk off the grid. `plan.walls()` has those same rooms on each wall's sides.
- `plan.rooms()` lists each room once, with its id and name. No two have the same id.
- A room's area is the number of cells in it, which is never zero. The areas add up to `plan.area()`.
- `plan.rename` changes only that room's name.
- An edit that fails changes nothing, and no edit gives out an id that the plan has used before.

Only tested: a room's `outline` and `holes`.

### Drawing and erasing
- `plan.draw` adds just the wall that it's given, and `plan.erase` takes away just that.
- When drawing divides a room, its largest part keeps the id and name. Every other new room has a new id and no name.
- When erasing joins rooms, the largest keeps its id, and its name if it has one. If any of them had a name, the joined room has one.
- The record, which is the list of changes that they return, has each new room and where it came from. It has each room that's gone, with its name and where it went.
- Drawing loses just the openings that it makes a junction inside, and erasing just those that it takes wall from under. The record ends with those, in order of id. The other openings are unchanged.

Only tested: which room wins a tie for largest, what name a nameless room has after erasing, and that the record has nothing extra.

### Pushing
- `plan.push` is refused just when the stretch isn't all wall, or holds only part of an opening.
- Otherwise the stretch moves, and the walls that join it are stretched, shortened or joined by a step. No other wall changes.
- A push keeps every room with its id and name, and makes none. The only cells that change hands are those that the wall passes over, which go to the side behind it.
- Pushing an inner wall, which has a room on each side all the way along, leaves the total enclosed area exactly the same.
- A push never moves the wall closer than `clearance` to one that it faces, or to the end of one that's straight ahead.
- It keeps every opening, with the same rooms on its sides. Those on the stretch go with it, and all others stay. It never enters or passes one that's ahead.
- It only stops short at the grid's edge, right up against an opening, or for another wall. That wall is within `clearance` ahead, or touches the side of the push's path.

Only tested: which of the walls that touch the side of its path stop it, and the list of rooms that were `resized`.

### Openings
- Every opening lies within one wall, overlaps no other, and has an id of its own. It keeps its id and kind through every edit, and its width through all but `plan.resize_opening`.
- `plan.openings()` lists them in order of id, each with the rooms that are beside it all the way along.
- `plan.opening_near` finds the nearest within `snap`, or the lowest id of those that are as near.
- Adding, sliding, resizing or removing an opening changes no wall, room or other opening.
- `plan.add_opening` adds just what it's given. It's refused just when the stretch isn't within one wall, or overlaps another opening, or the ids have run out.
- `plan.slide_opening` moves it along its wall and past no other, and only stops short if it can't go a unit farther. Sliding and removing are refused just for an unknown id.
- `plan.resize_opening` gives it the width that's asked for, about the same middle, and returns its stretch. It uses up no id. It's refused just for an unknown id, or a stretch that would leave the wall or overlap another opening, so narrowing always works.

Only tested: which reason a refusal gives, here or in a push.

### Strokes
- No tool does another's job. A pen never takes wall away, and an eraser never adds any. A stroke that's `:missed` changes nothing.
- A stroke that draws or erases keeps the rules above for ids, names and the record, and only loses an opening that's in its record.
- One that pushes keeps the rules above for walls, rooms, openings and `clearance`.
- One that places adds one opening of the given kind and width, and one that slides moves one along its wall. Neither changes anything else.
- A tap of the eraser takes one whole wall or changes nothing. A tap exactly on a point that only one wall has erases that wall, however short it is and whatever the `snap`.
- A rub that goes more than twice `snap` along one wall, and is never farther than `snap` from it, leaves all of every wall that joins that one.

Only tested, apart from that exact tap and what that rub leaves: where a stroke draws or places, which walls or opening it takes, how far it drags, and when it's missed.

### Sketches
- A loaded plan has just the sketch's walls, and each label's room has that label's name and id.
- It has as many openings as the sketch. Each of the sketch's is among them, with its id if it had one.

Only tested: that `plan.sketch()` and its JSON load as the same plan, which sketches are refused, and which id a room or an opening gets if it came without one. So it's only tested that an id is never reused after a save.

### What the proofs rest on
None of those rules rests on a check at run time. The proofs take Stet's own libraries on trust.

`plan.draw`, `plan.erase`, `plan.push`, `plan.room_at` and the dragging of a wall by a stroke are proved to end and never to panic, unless memory runs out or the plan would have 2^31 walls. For other calls, the rules hold whenever they return, and that they do return is only tested.

Drawing, exactly or by a stroke, is never refused before the rooms' ids have passed 2^62. A stroke that places an opening is only refused once the openings' ids have run out, and no other stroke ever is.

guarantees.stet, src/cells.stet, src/push_rules.stet and src/fit_rules.stet define the claims' terms, and the lemmas are in proofs/ and src/proofs/.

### The tests
Tests compare random edits with a model that floods squared paper. They draw within a square of side 12, and push within one of side 18. The edits are exact ones with a `clearance` of up to 5, and strokes of all six tools with a `snap` and a `clearance` of up to 3. The tests compare walls, rooms, outlines, pushes, openings and the record with its names. There the pen only draws square strokes with no `snap`. Another test makes crowded plans that reach the edges of the grid, and checks that their outlines cover each enclosed space exactly once.

Straightening and snapping a drawn stroke are only tested, by examples and generated strokes. Those check that:
- An exact trip round a rectangle whose sides are at least six times `snap` draws just that rectangle, from any start and with any overrun. Among other walls, it draws one closed rectangle with no stub.
- An exact stroke along up to three sides of such a rectangle, which begins and ends across a wall, leaves no loose end, whatever other walls are near.
- Four straight strokes in any order and direction make one room with four walls, if its sides are at least ten times `snap` and each end is off by at most a third of `snap`.
- A straight stroke joins the ends of two parallel walls that are at least six times `snap` apart, with no stub or lengthening that it could avoid.
- A stroke of one or two legs ends on the nearest wall across its path, whatever walls stop just short of that path.
- Drawing over any of a room's sides, up to `snap` off, changes nothing, though other walls lead outward from near the ends of those sides.
- A stroke of horizontal and vertical legs, each longer than twice `snap`, draws the same walls with or without points between its corners.
- A leg that's on one line for more than two thirds of the way goes on that line, though it twitches back or aside.
- A straight drag of 150 or more in any direction makes one wall, if the pen shakes by no more than about an eighth of `snap`.
- A pen that shakes by 2, with a `snap` of 15, draws four walls round a rectangle whose sides are 150 or more. With more shake or shorter sides, a hook is now and then taken for shake, and moves its wall.
