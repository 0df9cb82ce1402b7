# floorplan
This Stet package is for floor planners and zone editors. It edits a plan of rooms through the walls that they share, so moving a wall changes the rooms on both sides. You pass in pointer strokes that draw, push or erase walls. It returns the walls, each room's outline and area, and a record of which rooms split or merged. Names stay with their rooms, and doors and windows, which are called openings, stay on their walls.

Walls are horizontal or vertical and have no thickness, and every space that they enclose is a room. Coordinates are integers from -1,000,000,000 to 1,000,000,000, in any unit.

## Editing a plan
Add the package with `stet add DIR local/floorplan`, where DIR is this folder. Then pass each stroke to `plan.apply`. A stroke is a tool, and the points that the pointer passed from press to release. There are two options:

- `snap` is how far the pointer may miss by, so set it to a few pixels' worth. It defaults to 0.
- `clearance` is the least gap that a push leaves ahead of the wall. It defaults to 1.

```stet
import local/floorplan { Options, Plan, Point, Stroke, rectangle }

fn main() {
  options = Options { snap: 15, clearance: 100 }

  var plan = Plan()
  _ = plan.draw(rectangle(Point(0, 0), Point(800, 500)))
  if plan.room_at(Point(400, 250)) is some(id) { plan.rename(id, "Lounge") }

  // A rough line divides the room, and the larger part is still the Lounge.
  line = Stroke { tool: :draw, points: [Point(300, -8), Point(311, 494)] }
  if plan.apply(line, options) is :drew([:split(split)]) { plan.rename(split.added[0], "Kitchen") }

  // Dragging the shared wall too far stops 100 short of the far side.
  drag = Stroke { tool: :push, points: [Point(304, 250), Point(2000, 250)] }
  if plan.apply(drag, options) is :pushed(push) { Console.print("moved {push.distance}") }

  for room in plan.rooms() { Console.print("{room.name else "unnamed"} {room.area}") }
}
```

That program prints this:

```text
moved 400
Lounge 50000
Kitchen 350000
```

| Tool | What it does | What it returns |
|-|-|-|
| `:draw` | Straightens the stroke into walls, and snaps them to those nearby. | `:drew(changes)` |
| `:push` | Drags the wall under the first point, from junction to junction. | `:pushed(push)` |
| `:push_line` | Drags that wall together with those that carry on its line. | `:pushed(push)` |
| `:erase` | Erases whole walls: the nearest to a tap, or those that a rub touches. | `:erased(changes)` |
| `:place(kind, width)` | Puts a `:door` or a `:window` on the wall at the first point. | `:placed(id)` |
| `:slide` | Drags the nearest opening along its wall. | `:slid(slide)` |

A stroke that finds nothing to work on returns `:missed`. The list of changes is called the record. `plan.draw`, `plan.erase` and `plan.push` make the same edits exactly, with no snapping.

A plan is a plain value. Keep a copy to undo, and to preview a stroke that's under way, apply the points so far to a copy.

demo/main.stet lays out a flat in twelve strokes. Build it with `stet build demo/main.stet -o tmp/demo`. Then `tmp/demo` tells the story, and `tmp/demo svg > tmp/demo.svg` draws it.

## What's proved, and what's only tested
The rules in these lists are proved for plans of any size. How a drawn stroke is straightened and snapped is only tested, and so is whatever is named after each list. A cell is one of the grid's unit squares.

### Walls and rooms
- Walls meet only at junctions. None overlaps or crosses another, or ends against the middle of one.
- Every enclosed space is exactly one room, so rooms never overlap. `plan.room_at` gives two points the same answer just when one can walk between them without crossing a wall, and gives none just when one can walk off the grid. `plan.walls()` has those same rooms on each wall's sides.
- `plan.rooms()` lists each room once, with its name and an id of its own.
- A room's area is the number of cells in it, which is never zero. The areas add up to `plan.area()`.
- `plan.rename` changes only that room's name.
- An edit that fails changes nothing, and no edit gives out an id that the plan has used before.

A room's `outline` and `holes` are only tested.

### Drawing and erasing
- `plan.draw` adds just the wall that it's given, and `plan.erase` takes away just that.
- When drawing divides a room, its largest part keeps the id and name. Every other new room has a new id and no name.
- When erasing joins rooms, the largest keeps its id, and its name if it has one. If any of them had a name, the joined room has one.
- The record has each new room and where it came from. It has each room that's gone, with its name and where it went.
- Drawing loses just the openings that it makes a junction inside, and erasing just those that it takes wall from under. The record ends with those, in order of id. The other openings are unchanged.

It's only tested which room wins a tie for largest, what name a nameless room has after erasing, and that the record has nothing extra.

### Pushing
- `plan.push` is refused just when the stretch isn't all wall, or holds only part of an opening.
- Otherwise the stretch moves, and the walls that join it are stretched, shortened or joined by a step. No other wall changes.
- A push keeps every room with its id and name, and makes none. The only cells that change hands are those that the wall passes over, which go to the side behind it.
- Pushing an inner wall, which has a room on each side all the way along, leaves the total enclosed area exactly the same.
- A push never moves the wall closer than `clearance` to one that it faces, or to the end of one that's straight ahead.
- It keeps every opening, with the same rooms on its sides. Those on the stretch go with it, and all others stay. It never enters or passes one that's ahead.
- It only stops short at the grid's edge, right up against an opening, or for another wall. That wall is within `clearance` ahead, or touches the side of the push's path.

It's only tested which of the walls that touch the side of its path stop it, and which rooms it lists as `resized`.

### Openings
- Every opening lies within one wall, overlaps no other, and has an id of its own. It keeps its id and kind through every edit, and its width through all but `plan.resize_opening`.
- `plan.openings()` lists them in order of id, each with the rooms that are beside it all the way along.
- `plan.opening_near` finds the nearest within `snap`, or the lowest id of those that are as near.
- Adding, sliding, resizing or removing an opening changes no wall, room or other opening.
- `plan.add_opening` adds just what it's given. It's refused just when the stretch isn't within one wall, or overlaps another opening, or the ids have run out.
- `plan.slide_opening` moves it along its wall and past no other, and only stops short if it can't go a unit farther. Sliding and removing are refused just for an unknown id.
- `plan.resize_opening` gives it the width that's asked for, about the same middle, and returns its stretch. It uses up no id. It's refused just for an unknown id, or a stretch that would leave the wall or overlap another opening, so narrowing always works.

The reason that a refusal gives, here or in a push, is only tested.

### Strokes
- No tool does another's job. A pen never takes wall away, and an eraser never adds any. A stroke that's `:missed` changes nothing.
- A stroke that draws or erases keeps the rules above for ids, names and the record, and only loses an opening that's in its record.
- One that pushes keeps the rules above for walls, rooms, openings and `clearance`.
- One that places adds one opening of the given kind and width, and one that slides moves one along its wall. Neither changes anything else.
- A tap of the eraser takes one whole wall or changes nothing. A tap exactly on a point that only one wall has erases that wall, however short it is and whatever the `snap`.
- A rub that goes more than twice `snap` along one wall, and is never farther than `snap` from it, leaves all of every wall that joins that one.

Apart from those last two rules, it's only tested where a stroke draws or places, which walls or opening it takes, how far it drags, and when it's missed.

### Saved plans
- A plan that's loaded from a `Sketch` has just the sketch's walls, and each label's room has that label's name and id.
- It has as many openings as the sketch. Each of the sketch's is among them, with its id if it had one.

It's only tested that `plan.sketch()` and its JSON load as the same plan, which sketches are refused, and which id a room or an opening gets if it came without one. So it's only tested that an id is never reused after a save.

### What the proofs rest on
None of those rules rests on a check at run time, but the proofs take Stet's own libraries on trust. guarantees.stet, src/cells.stet, src/push_rules.stet and src/fit_rules.stet define their terms, and the lemmas are in proofs/ and src/proofs/.

`plan.draw`, `plan.erase`, `plan.push`, `plan.room_at` and the dragging of a wall by a stroke are proved to end and never to panic, unless memory runs out or the plan would have 2^31 walls. For other calls, the rules hold whenever they return, and that they do return is only tested.

Drawing is never refused before the rooms' ids have passed 2^62. A stroke that places an opening is only refused once the openings' ids have run out, and no other stroke ever is.

### What the tests try
tests/random/ compares plans with the slow models in tests/models/, after random exact edits and strokes of all six tools. Those plans are at most 18 across, with a `snap` of up to 3 and a `clearance` of up to 5, and the pen only draws square strokes with no `snap`. It also checks the outlines of crowded plans that reach the edges of the grid.

tests/strokes/ tries straightening and snapping on examples and generated strokes. Besides the pen's fine points below, and the rules in NOTES.md on closing a rectangle and on how often the pen is sampled, it checks these:
- An exact stroke along up to three sides of a rectangle, which begins and ends across a wall, leaves no loose end among other walls. This and joining two walls' ends are tried on sides of at least six times `snap`.
- Drawing over any of a room's sides, up to `snap` off, changes nothing, though other walls lead outward from near their ends.
- A straight drag of 150 or more makes one wall, if the pen shakes by no more than about an eighth of `snap`.
- A pen that shakes by 2, with a `snap` of 15, draws four walls round a rectangle whose sides are 150 or more.

## The fine points of each tool

### The pen
Each straight part of a drawn stroke is called a leg. Its wall goes on the line that the pen ran exactly along for more than two thirds of the way, in one run or several, unless it snaps to a wall nearby. A slanted drag makes one wall in line with where it began. A hook, which is a move aside of up to twice `snap` at either end of the stroke, doesn't move the wall. It's drawn only if it reaches another, so you can close a loop by running on round its first corner.

A leg snaps first to a wall, or an unbroken line of walls, that's beside it all the way, give or take `snap` at each end. That comes before one that only carries on from its end, even if that's nearer.

If an end of the stroke is within `snap` of a wall across its path, short of it or past it, it ends on the nearest such wall. Only if there's none does it line up with a wall that it doesn't touch.

You can draw a room a side at a time. Say that a straight stroke goes across from the end of one wall to the end of a parallel one, and misses each by no more than `snap` in x and y. If those ends are level to within `snap`, its wall meets both. It goes through one of them, on a line that meets both walls and leaves no stub if there is one, and otherwise the wall that falls short is lengthened. A wall that already goes across there is drawn over instead.

### The eraser
A stroke is a tap if all its points are within `snap` of its first, counted in steps along the grid. It erases the one wall that's nearest to that first point, ends included, if any is within `snap`. Of walls that are as near, it takes the shortest, and then the first in `plan.walls()`.

Any other stroke is a rub. It erases each wall that it touches away from that wall's ends, but one that goes along a wall spares those that join it. Walls go whole, from junction to junction.

### Doors and windows
An opening may reach its wall's ends and touch another opening. The wall stays whole, so walls, rooms and areas are as they'd be without it. A push may come right up to an opening, whatever the `clearance`. Openings' ids count from 1, separately from rooms'.

Placing uses the wall that a tap of the eraser would take. It centers the opening on that wall's nearest spot to the point, with any odd unit on the high side, and then shifts it as little as it takes to fit. It's `:missed` if no free stretch of that wall reaches the spot. Sliding takes the opening that's nearest to the first point, and moves it as far along its wall as the last point is from the first.

Resizing keeps an opening's middle, which is its low end plus half its width, rounded down. Any odd unit goes on the high side, so stepping through sizes doesn't make it creep.

## Calls and results
A `Segment { axis, at, from, to }` lies on the line y = `at` if it's `:horizontal`, or x = `at` if it's `:vertical`, and has `start()`, `end()` and `length()`. `path(corners)` and `rectangle(a, b)` make lists of them. Check a number from outside with `Coordinate.of(n)`.

| Call | What it does |
|-|-|
| `plan.walls()` | Returns each wall's `segment`, and the rooms on its `low` and `high` sides. |
| `plan.rooms()` | Returns each room's `id`, `name`, `area`, `outline` and `holes`. |
| `plan.area()`, `plan.room_at(point)` | Return the total enclosed area, and the room at a point. |
| `plan.rename(id, name)` | Names a room. |
| `plan.draw(segments)`, `plan.erase(segments)` | Edit exactly, and return the record. Erasing can take part of a wall. |
| `plan.push(segment, distance, clearance)` | Pushes any unbroken stretch of wall, or fails with `NoSuchWall` or `PartOfOpening`. Part of a wall makes an alcove. |
| `plan.openings()` | Returns each opening's `id`, `kind` and `segment`, and the rooms on its `low` and `high` sides. |
| `plan.opening_near(point, snap)` | Returns the id of the nearest opening, counted in steps along the grid, ends included. |
| `plan.add_opening(kind, segment)` | Returns the new opening's id, or fails with a `BadOpening`: `:no_wall`, `:junction` or `:overlap`. |
| `plan.slide_opening(id, distance)` | Slides it, at most as far as its wall's end or another opening. |
| `plan.resize_opening(id, width)` | Returns its new stretch, or fails with a `TooWide`: `:past_end(wall)` or `:overlap(id)`. |
| `plan.remove_opening(id)` | Removes it. This, sliding and resizing fail with `NoSuchOpening` for an unknown id. |
| `Plan.load(sketch)`, `plan.sketch()` | Pass a whole plan in or out as a `Sketch` of walls, labels and openings, which reads and writes as JSON. |

| Change in the record | What happened |
|-|-|
| `:enclosed(id)` | Space that was outside became a new room. |
| `:split(Split { kept, added })` | A room was divided. |
| `:merged(Merge { kept, absorbed })` | Rooms were joined. `absorbed` has the ids and names of those that are gone. |
| `:opened(Tag { id, name })` | A room became part of the outside. |
| `:lost(Opening { id, kind, segment })` | An opening went with its wall, or had a junction made inside it. |

A `Push` and a `Slide` each have the new `segment`, the `distance` that it went and whether it `is_stopped` short. A `Push` also lists the rooms that were `resized`, and a `Slide` has its opening's `id`.

A `Sketch` can leave out `openings` and `next_opening_id`, and a `SketchedOpening` that has no `id` gets a new one. Loading fails with a `BadOpening` if one couldn't be added, or with its `:repeated_id` if two share an id.

## Limits
- When walls near a stroke's two ends are on different lines, a slanted stroke may snap to one and miss the other.
- Drawing over a wall can still make a sliver of a room, if that wall is beside only part of the leg, or would take the leg off a wall across its path.
- An end that the stroke itself passes within `snap` of closes on the stroke's own wall, even if another is nearer.
- Only a stroke that joins two walls' ends lengthens a wall that it doesn't draw along, so any other can leave a gap or a stub. That includes one whose ends are farther than `snap` off or out of level, one that turns a corner or has a hook of more than `snap`, and one that's aimed at an end behind a nearer wall. A joining stroke has to go more than twice `snap`, and farther across than aside.
- With more shake or shorter sides than the tests try, a hook is now and then taken for shake, and moves its wall.
- A rub that goes no more than twice `snap` along a wall, or strays farther than `snap` from it in steps along the grid, can take a short wall that joins it.
- Resizing never shifts an opening to fit, so to widen one that's against a corner or another opening, slide it away first.
- Each edit of the walls surveys the whole plan again. For a grid of 10,000 rooms that takes about 5 ms, or a tenth more with a door in each. For 10,000 rooms nested one inside another it takes about 0.2 s, which grows with the square of their number.
- `plan.room_at` takes about 0.6 ms on that grid, and work on an opening takes under a millisecond. A rub tries each of its points against each wall, and a pen each of its legs against each wall and each other leg.
