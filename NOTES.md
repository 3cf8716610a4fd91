# Notes

## Open questions
None.

## Rules that must always hold
1. There are no holes and no overlaps: every exposed face is covered by exactly one rectangle.
2. Nothing buried is drawn: no hidden face is covered.
3. Merging never changes the picture: a rectangle has the look and the shading of every face that it covers.
4. Nothing goes stale: rebuilding just the chunks that an edit names gives the same rectangles as rebuilding everything, at any steps and speck limits.
5. An edit changes the cells that I asked for and no others, and doesn't make me rebuild a chunk that it didn't touch.
6. Once a kind of block is gone from a chunk and its border, skinning that chunk never asks my rules about it, unless it's the background. My ranking is asked only about cells that are now inside the chunk or the region.
7. There are no cracks, whatever step and speck limit each chunk has. If each block is solid or empty, and solid outranks empty, then a rectangle covers every place where a solid lump meets an empty lump or an empty background. That goes for regions that share a whole wall too, however thick each is.
8. A speck limit of 0 gives the same coarse skin as no limit, and step 1 gives the ordinary skin at any limit.
9. A lump keeps its specks whenever one hides a face of the cell across a wall, whatever kinds of block they are.
10. A lone speck with only air around it, on both sides of a wall, is left out unless it's in a corner of its chunk or region.
11. A skin's time grows only in proportion to its cells, whatever the shape, step and limit.
12. Only a skin with a speck limit above 0 may ask my rules about the faces of cells in its border.

In a coarse skin, the faces of rules 1 to 3 are those of lumps, and their neighbors are lumps and patches. So a wall's face that its patch doesn't hide is drawn, even if the next chunk's lumps bury it. A lump whose specks are left out is solid or empty by the cell that it then counts as filled with.

## Other rules
- Beyond the chunks that the user has supplied is a background cell of the user's choice. It hides and shades its neighbors like any other, but it's only drawn inside a stored chunk.
- An edit "affects" a chunk that it adds or removes, and each stored chunk that holds or touches a cell whose value changed, even at a corner. So a named chunk may turn out to have the same rectangles, as when one buried block replaces another.
- A corner's darkness is from 0 to 3, by the four cells that meet at it in front of the face. It's 3 if two diagonally opposite ones cast shade, and otherwise the number that do.
- A chunk never stores a cell as another that's equal to it, so `put_chunk`, `set` and `fill` keep a -0.0 among zeros. But no chunk is added for a cell that's equal to the background.
- NaN can be the background, and skins come out right, but a NaN always counts as a change. Writing one over another names chunks, and filling with that background adds them. There's no other call to clear a region, and optional cells serve for missing data.
- An edit that's too large for memory isn't refused, and ends the program. Limiting it is the caller's job.
- It's enough that "nothing panics" is tested, so long as README.md says so.
- A rectangle never crosses a chunk's border.
- A skin's rectangles come by side, and then by their lowest cells: z first, then y, then x.
- A cell changes if its new value isn't `==` to its old one. An edit that changes no cell and adds or removes no chunk names nothing. Filling with the background adds no chunk, and removes none, even if it leaves one empty.
- A region includes both of its corners. One whose low corner is past its high one is empty, and filling it does nothing.
- A look that isn't equal to itself, such as NaN, merges with nothing, but its face is still covered.
- What README.md says of the cells that the rules are asked about goes for `rules.skin` and its region too, where there's no background.
- A type's own `==` has to be transitive, since each face is compared with its neighbor and not with its whole rectangle.
- A step below 1 or a speck limit below 0 is refused with a failure that the caller can catch, even for a chunk that isn't stored or a region that's empty. If both are bad, the failure is the step's.
- A coarse skin depends on no other chunk's step or speck limit, and the world remembers neither.
- A cell is visible if it has a look on any side. If a lump has no more visible cells than the speck limit, and has some other cell, it counts as filled with the highest-ranked of those others. A lump that's cut short has the same limit, and patches have none.
- Whether a speck stays on a wall depends only on which cells are visible, and never on `hides`. Every wall is taken to have a chunk beyond it, even if none is stored, since adding one may name no other.
