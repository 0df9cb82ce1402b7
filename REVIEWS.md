# Reviews

## 2027-01-09, at 8ad6de8
One bug was found, in the draw tool. Below, `snap` is 15, and "the room" is the rectangle from (0, 0) to (800, 500).

### Bug: a twitch of one unit, halfway along a leg, moves the wall off the line that the pen ran along
NOTES.md says, "Where the pen runs exactly along a line for more than two thirds of a leg, the wall goes on that line", and README.md says that a hook of up to twice `snap` doesn't move a wall. Each stroke here is exactly on its line for over three quarters of the leg, and comes out right without its twitch. The answers are the same with just these points, or with one every 1 or 10 units, and nothing warns of them.

| Plan | Stroke, with `:draw` | Right answer | What it did |
|-|-|-|-|
| Empty | (0, 0), (800, 0), (800, 500), (0, 500), **(0, 250), (0, 251),** (0, 20), (20, 0) | The room: four walls, and 400,000 | The left wall is on x = 20, with a stub from (0, 0) to (20, 0), and the area is 390,000 |
| The room | (320, 0), (300, 20), **(300, 250), (300, 249),** (300, 500) | A wall on x = 300, and rooms of 150,000 and 250,000 | A wall on x = 320, and rooms of 160,000 and 240,000 |
| The room | (320, 0), (300, 20), **(300, 249), (301, 250), (300, 251),** (300, 500) | The same | The same wall on x = 320 |
| The room | (400, 0), (300, 120), **(300, 300), (300, 299),** (300, 500) | The same | A wall on x = 400, and two rooms of 200,000 |

This isn't the settled limit on shaky hooks. In all but the third, the pen only steps back by 1, and doesn't leave its line.

### For the owner to decide
These do what NOTES.md says, but could hurt a user.
- **Going back along a leg undraws it, even after the pen has reached a wall.** In the room, (300, 0), (300, 500), (300, 480) leaves a gap of 20 and divides nothing. Going over a divider twice, as (300, 0), (300, 500), (300, 0), draws nothing. A closed trip round the room that then backs up to (0, 100) encloses nothing.
- **A swipe across a stub can miss it, or take the outer wall too.** With a stub on x = 300 from y = 500 to 530, erasing from (290, 525) to (310, 525) does nothing. From (280, 512) to (320, 512) it takes the stub and all of y = 500, so the room is opened.
- **A click that trembles by 1 with the push tool can move a wall by up to `snap`, against the drag.** Beside a second room from (800, 0) to (1100, 488), a push from (400, 500) to (400, 501) takes the room's top to y = 488, and its area to 390,400.
- **A push can delete a loose wall, and its answer doesn't say so.** With walls from (400, 250) to (300, 250) and on to (300, 350), dragging the first to y = 400 leaves nothing of the second.
- **A door against a corner can't be widened,** though the rest of its wall is free. One from y = 0 to 80 on a wall of 500 is refused a width of 90. This is the open question in NOTES.md.

The three limits that the owner has settled were seen too, and need no new decision. A push with a `clearance` of 100 left a strip 3 wide to one side. Up to 4% of loops by a pen that wavers by 6 got a stub, and about 1 in 8,000 by one that wavers by 1. A stroke that came back within `snap` of itself missed the wall that it ended on.

### What else was tried, with no fault
All of it was through a separate program that added the package as README.md says.
- 400,000 random strokes of all six tools, among exact pushes, slides and changes of width. They included empty strokes, the grid's edges, and the largest `snap`, `clearance`, width and distance. Nothing panicked, outlines and holes always gave each room's area, and each exact push's `resized` was right.
- Each of those plans came back the same from JSON, with names that were empty or held quotes, a NUL, an emoji or JSON. Sketches that were cut short, or had a fraction or an id of 0, were refused.
- Strokes built from a known answer: 300,000 trips round rectangles among other walls, 120,000 round L and U shapes, 100,000 paths that cross themselves and other walls, and 720,000 strokes from wall to wall with legs as short as 31.
- Times. A staircase of 60,000 legs takes 4 s to draw and 2 s to rub out. Rubbing a grid of 10,000 rooms with 60,000 points takes 1.6 s.
- README.md's example, and the demo's story.

## 2027-01-09, second review, at 887dfca
The code is as it was for the review above, whose bug is still open. This one tried rooms that are drawn in several strokes, and ends that miss by a little. Two more bugs were found, both in the draw tool. `snap` and "the room" are as above, and each stroke below gives the same walls with just its listed points, or with one every 1 or 10 units.

### Bug 1: a stroke that joins the ends of two walls leaves a gap, and encloses no room, if those ends aren't level
README.md says that `snap` is how far the pointer may miss by, and SPEC.md that newly enclosed rooms are recognized. Each closing stroke here begins and ends on a wall, or within 1 of one, so it should meet both and enclose a room. It returns `:drew([])`. "The U" is the walls (0, 500), (0, 0), (800, 0), (800, 505), which one stroke draws.

| Plan | Strokes, with `:draw` | Right answer | What it did |
|-|-|-|-|
| The U | (800, 505), (0, 500) | One room, of 400,000 or 404,000 | A wall on y = 505, a gap from (0, 500) to (0, 505), and no room. Drawn the other way, it encloses 400,000 |
| The U | (800, 501), (0, 501) | The same | The same. The wall snaps 4 up to y = 505, though y = 500 is 1 away and meets both arms |
| Empty | Four strokes: (0, 0) to (800, 0), on to (800, 500), on to (-1, 500), and on to (0, 0) | One room | A gap from (-1, 0) to (0, 0), and no room |
| Rooms from (0, 0) to (300, 500) and from (600, 0) to (900, 495), joined along y = 0 | From corner to corner: (300, 500), (600, 495) | A third room between them | A wall on y = 500 with a loose end at (600, 500), and no third room. Drawn the other way, it encloses 148,500 |

It's common. Of 2,000 rooms drawn a side at a time, with each end off by up to 3 in x and y, 556 enclosed nothing, and another 1,168 had a stub. With ends off by up to 1, that was 382 and 950. A U and then its lid does about as badly. With the same errors, one stroke or two L shapes always gave a clean room.

The U's gap is also hard to mend. Drawing the lid again on y = 500 changes nothing, a stroke across the gap is `:missed`, and a push of the lid stops short of the arm. A longer stroke up the arm closes it.

NOTES.md does put a slanted leg in line with its press, but a wall could be there and still be joined up. This isn't the settled limit on a stroke that comes back near itself, since each closing stroke is straight.

### Bug 2: an end snaps to the line of a wall that it doesn't reach, and so misses the wall that's straight ahead
- **Plan:** a room with a small step, (0, 0), (800, 0), (800, 490), (310, 490), (310, 500), (0, 500), (0, 0), and a wall from (300, 0) to (300, 100).
- **Stroke:** (300, 100), (300, 494), which carries that wall on and is let go 6 short of y = 500.
- **Right answer:** the wall reaches (300, 500), and makes rooms of 150,000 and 245,100, since 6 is within `snap`. It does if the pen is let go at y = 496, and from 494 it reaches the top of a room that has no step.
- **What it did:** it pulled the end back to (300, 490), where it touches nothing, and divided no room.

### For the owner to decide
These do what NOTES.md says, but could hurt a user. Both plans are the room, with a wall across it on x = 400 and one from (0, 250) to (400, 250).
- **Rubbing along a wall can take a short one that joins it,** though README.md says that it leaves those. Add a wall from (400, 270) to (800, 270), and erase from (20, 258) to (390, 258). That also takes x = 400 from y = 250 to 270, so three rooms merge and not two.
- **Drawing over a wall can make a sliver of a room.** Add a wall from (400, 253) to (800, 253), and draw from (400, 251) to (800, 251). That makes a second wall on y = 250, and a room 3 wide. Drawn the other way, it changes nothing. Of 20,000 trips round existing rooms that were up to 5 off, 85 changed the plan.

Also, a sketch's JSON may have unknown keys, so a misspelled `labels` or `name` loads with no name and no warning.

### What else was tried, with no fault
All of it was through a separate program that added the package.
- 60,000 straight dividers and about 40,000 L-shaped ones, clear of parallel walls, in plans of up to eight rooms, with ends up to `snap` short of a wall or past it. Each made one new room and no loose end.
- 14,400 loops with corners rounded by up to 50, and samples up to 100 apart. All closed with no stub. The area was off in 98, all with the widest rounding or spacing. 5,000 loops by a pen that pauses also closed with no stub.
- 20,000 pushes there and back. All but two restored the plan, and those were `:push_line` drags that had lined up with another wall and rightly took it back too.
- Sketches with a repeated key, a backward or empty wall, a coordinate off the grid, a label on the outer high wall, ids past 2^53 and at the limit, and openings with and without ids.
- Times. A scribble of 100,000 points on 10,000 rooms, a pause of 300,000 samples, a spiral, a comb, grids spaced by powers of two, and pushing or dividing a row of 30,000 rooms each took under 0.3 s.
