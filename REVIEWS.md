# Reviews

## 2027-01-09, at 8ad6de8
One bug was found, in the draw tool. Below, `snap` is 15, and "the room" is the rectangle from (0, 0) to (800, 500).

### Bug: a twitch of one unit, halfway along a leg, moves the wall off the line that the pen ran along
NOTES.md says, "Where the pen runs exactly along a line for more than two thirds of a leg, the wall goes on that line", and README.md says that a hook of up to twice `snap` doesn't move a wall. Each stroke here is exactly on its line for over three quarters of the leg, and comes out right without its twitch. The answers are the same with just these points, or with one every 1 or 10 units, and nothing warns of them.

| Plan | Stroke, with `:draw` | Right answer | What it did |
|-|-|-|-|
| Empty | (0, 0), (800, 0), (800, 500), (0, 500), **(0, 250), (0, 251),** (0, 20), (20, 0) | The room: four walls, and 400,000 | The left wall is on x = 20, with a stub from (0, 0) to (20, 0), and the area is 390,000 |
| The room | (320, 0), (300, 20), **(300, 250), (300, 249),** (300, 500) | A wall on x = 300, and rooms of 150,000 and 250,000 | A wall on x = 320, and rooms of 160,000 and 240,000 |
| The room | (320, 0), (300, 20), **(300, 249), (301, 250), (300, 251),** (300, 500) | The same | The same wall on x = 320 |
| The room | (400, 0), (300, 120), **(300, 300), (300, 299),** (300, 500) | The same | A wall on x = 400, and two rooms of 200,000 |

This isn't the settled limit on shaky hooks. In all but the third, the pen only steps back by 1, and doesn't leave its line.

### For the owner to decide
These do what NOTES.md says, but could hurt a user.
- **Going back along a leg undraws it, even after the pen has reached a wall.** In the room, (300, 0), (300, 500), (300, 480) leaves a gap of 20 and divides nothing. Going over a divider twice, as (300, 0), (300, 500), (300, 0), draws nothing. A closed trip round the room that then backs up to (0, 100) encloses nothing.
- **A swipe across a stub can miss it, or take the outer wall too.** With a stub on x = 300 from y = 500 to 530, erasing from (290, 525) to (310, 525) does nothing. From (280, 512) to (320, 512) it takes the stub and all of y = 500, so the room is opened.
- **A click that trembles by 1 with the push tool can move a wall by up to `snap`, against the drag.** Beside a second room from (800, 0) to (1100, 488), a push from (400, 500) to (400, 501) takes the room's top to y = 488, and its area to 390,400.
- **A push can delete a loose wall, and its answer doesn't say so.** With walls from (400, 250) to (300, 250) and on to (300, 350), dragging the first to y = 400 leaves nothing of the second.
- **A door against a corner can't be widened,** though the rest of its wall is free. One from y = 0 to 80 on a wall of 500 is refused a width of 90. This is the open question in NOTES.md.

The three limits that the owner has settled were seen too, and need no new decision. A push with a `clearance` of 100 left a strip 3 wide to one side. Up to 4% of loops by a pen that wavers by 6 got a stub, and about 1 in 8,000 by one that wavers by 1. A stroke that came back within `snap` of itself missed the wall that it ended on.

### What else was tried, with no fault
All of it was through a separate program that added the package as README.md says.
- 400,000 random strokes of all six tools, among exact pushes, slides and changes of width. They included empty strokes, the grid's edges, and the largest `snap`, `clearance`, width and distance. Nothing panicked, outlines and holes always gave each room's area, and each exact push's `resized` was right.
- Each of those plans came back the same from JSON, with names that were empty or held quotes, a NUL, an emoji or JSON. Sketches that were cut short, or had a fraction or an id of 0, were refused.
- Strokes built from a known answer: 300,000 trips round rectangles among other walls, 120,000 round L and U shapes, 100,000 paths that cross themselves and other walls, and 720,000 strokes from wall to wall with legs as short as 31.
- Times. A staircase of 60,000 legs takes 4 s to draw and 2 s to rub out. Rubbing a grid of 10,000 rooms with 60,000 points takes 1.6 s.
- README.md's example, and the demo's story.
