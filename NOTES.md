# Notes

## Open questions about the spec
None.

## Rules that must always hold
1. Walls meet only at junctions: none crosses or overlaps another, or ends against the middle of one.
2. Walls are horizontal or vertical only. Slanted ones would cross between integer points, so either the plan or its areas would stop being exact.
3. Every enclosed space, even a courtyard, is exactly one room, so rooms never overlap, and a room's area is exact.
4. When a room is divided, the larger part keeps its id and name.
5. No room appears or disappears without a record, and an opening only goes when it's removed by id or is in the record. An id is never given to a second room, or to a second opening.
6. An edit that's refused changes nothing.
7. Pushing an inner wall leaves the total enclosed area exactly the same.
8. A push never collapses, divides, joins or creates a room, and every room keeps its id and name. It never loses an opening, or changes which rooms are on its sides.
9. Every opening lies within one wall, overlaps no other, and keeps its id and kind.
10. Openings never change a wall, a room or an area, except by stopping or refusing a push.
11. Only resizing changes an opening's width. It keeps the middle, uses up no id, and changes no wall, room or other opening.
12. A stroke of horizontal and vertical legs, each longer than twice `snap`, draws the same walls whether it has only its corners or also points between them.
13. Tracing exactly round a rectangle whose sides are at least six times `snap` draws one closed rectangle with no stub, from any start, in either direction, and however far the pen runs on past the start. Each side is within `snap` of the pen's, and on an empty plan it's exactly the pen's.
14. On an empty plan, a rectangle whose sides are at least ten times `snap`, drawn as four straight strokes in any order and direction, gives one room and four walls, if each end is off by at most a third of `snap` in x and y.
15. A tap of the eraser never erases more than one wall. One that's exactly on a point that only one wall has erases that wall, however short the wall and whatever the `snap`.
16. A rub that goes more than twice `snap` along one wall, and is never farther than `snap` from it in steps along the grid, never erases a wall that joins that one.

## Other rules that a user would notice

### Walls and rooms
- Of parts or rooms that tie for largest, in a split or a merge, the one that reaches the lowest x wins, and then the lowest y there.
- If the largest of the rooms that are joined has no name, it takes the name of the largest that has one.
- A gap in a wall, however narrow, joins the spaces on its sides.
- Walls in line become one unless another wall meets them there.
- A wall that stands inside a room isn't part of its outline. A hole may touch the outline, or another hole, at a corner.
- A point on a wall belongs to the room on the side with higher coordinates.

### Drawing
- A drawn stroke has to move more than twice `snap` to make a wall or turn a corner. Going back along a leg shortens it.
- Very near a diagonal, a straight drag's wall may take either axis, and a pen that shakes by a quarter of `snap` or more can make steps. An exactly square corner is always a turn, so with a `snap` of 0, a pointer that moves along one axis at a time draws stairs.
- In finding the line that the pen ran along for over two thirds of a leg, a stretch that's passed twice counts once. If there's no such line, a first or last leg is in line with where the pen was pressed or let go, and any other follows the middle of its samples.
- A hook is drawn only as far as a wall that it reaches, give or take `snap`, so it never leaves a stub. One of up to `snap` makes no difference to which wall across its path a stroke ends on, and a longer one snaps as a leg does. On a leg that isn't exactly straight, a hook has to go farther aside than ahead, and farther than the rest of the leg wavers. If that leg is short, or wavers or slants by `snap` or more, the hook has to go more than `snap` farther aside than ahead. Otherwise it's taken for a slant, and the wall stays in line with the press, so a loop can get a stub or a sliver. That limit is meant, so don't sharpen the guess.
- A drawn leg snaps to a wall that's within `snap` of any part of it, from corner to corner. Legs of one stroke that are in line and touch, give or take `snap`, snap as one side, from where the first of them was drawn. So a later one can move by up to twice `snap`.
- A drawn leg doesn't snap past the end of a wall that the stroke begins or ends on, unless it joins two walls' ends, leaves a wall that it only carries on for one that's beside it all the way, or has to follow an earlier leg of the same stroke. So a stroke that comes back within `snap` of itself may still miss the wall that it ends on, and that limit is meant.

### Joining two walls' ends
- Any end of a wall can be joined by a straight stroke, whether it's loose, a corner or another junction. Of several pairs that are level, the stroke takes the one that it misses by least, in steps along the grid.
- A wall that already goes across is drawn over, even if that leaves a stub, if it's on a line through one of those ends or one that meets both walls. An end that's behind another wall, which is nearer to the pen, isn't joined, since the stroke ends on that wall.
- If the lines through the two ends are as good as each other, the wall goes through the one at the press. Walls that lead opposite ways and pass each other keep a stub, since a pen takes no wall away.
- Where a small step joins one of those ends to a wall that reaches the line, the stroke meets that wall, and lengthens nothing there.

### Erasing
- An eraser stroke that isn't a tap ignores `snap` at each end of a wall, or a third of the wall if that's less. So a swipe squarely across a very short wall can miss it.
- How far a rub goes along a wall is the distance between its outermost points, including any that are past the wall's end.

### Pushing
- A drag takes the nearest wall within `snap`, counted in steps along the grid. Of those that are as near, it takes the one that it would move farthest, and then the first in `plan.walls()`.
- In a push, only the drag's first and last points count. The wall lines up with the nearest parallel one that leads away from level with either of its ends, if that's within `snap`, and with the lower of two that are as near.
- A pushed line ends where the outside begins or ends on either side, so an inner wall never takes an outer one along.
- A push stops short of a loose wall, a corner that it would graze, and the far end of a wall that leads ahead from its middle.
- Clearance is measured only straight ahead, where a gap that's already too narrow can be widened but not narrowed. So a push can leave a narrower strip to one side. That limit is meant, since a wall that couldn't move at all would be worse.
- A wall that leads ahead from the end of a pushed wall can shrink to nothing, unless it has an opening. That's how a step closes.
- A push that isn't all wall is refused for that, even if it also holds part of an opening. One that holds part of an opening is refused whatever the distance, even 0.
- A push or a slide only counts as stopped if it was asked to go farther.

### Openings and sketches
- A stretch that breaks several rules for an opening is refused for the first of these: it isn't all wall, it has a junction inside it, it overlaps another.
- A width that would both pass an end of the wall and overlap another opening is refused for the wall. Of several openings that it would overlap, the refusal names the one with the lowest id.
- A slide ends at a junction, even if another wall carries on the line.
- Placing tries only the one wall, and is missed if that has no place, even if another wall within `snap` has.
- A sketch is refused if a label is outside every room, a room has two labels, or two labels have one id.
- A sketch's openings that have no id get theirs in the order that they're listed, from `next_opening_id` on, or from past the highest id if that's higher.
