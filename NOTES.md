# Notes

## Open questions about the spec
- **May a wall be slanted?** Taken as no. Two slanted walls cross between integer points, and one that's pushed slides off them, so either the plan or its areas would stop being exact.
- **Does a push move one wall, or the whole straight line that it's in?** Both are offered.
- **Who keeps the name when the parts of a divided room are equal?** The part that reaches the lowest x, and then the lowest y there.
- **Who keeps the name when rooms are joined?** The largest, and a tie is settled in the same way. If it has no name, it takes the name of the largest that has one.

## Rules that must always hold
1. Walls meet only at junctions: none crosses or overlaps another, or ends against the middle of one.
2. Every enclosed space is exactly one room, so rooms never overlap, and a room's area is exact.
3. Pushing an inner wall leaves the total enclosed area exactly the same.
4. A push never collapses, divides, joins or creates a room, and every room keeps its id and name.
5. When a room is divided, the larger part keeps its id and name.
6. No room appears or disappears without a record, and an id is never given to a second room.
7. An edit that's refused changes nothing.
