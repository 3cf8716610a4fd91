# Notes

## Open questions
None.

## Rules that must always hold
1. There are no holes and no overlaps, and nothing buried is drawn: every exposed face is covered by exactly one rectangle, and no hidden face is covered.
2. Merging never changes the picture: a rectangle has the look and the shading of every face that it covers.
3. Nothing goes stale: rebuilding just the chunks that an edit names gives the same rectangles as rebuilding everything, at any steps and speck limits.
4. An edit changes the cells that I asked for and no others, and doesn't make me rebuild a chunk that it didn't touch.
5. Once a kind of block is gone from a chunk and its border, skinning that chunk never asks my rules about it, unless it's the background. Only a skin with a speck limit above 0 may ask them about the faces of cells in the border. My ranking is asked only about cells that are now inside the chunk or the region.
6. There are no cracks, whatever step and speck limit each chunk has. If each block is solid or empty, and solid outranks empty, then a rectangle covers every place where a solid lump meets an empty lump or an empty background. That goes for regions that share a whole wall too, however thick each is.
7. A speck limit of 0 gives the same coarse skin as no limit, and step 1 gives the ordinary skin at any limit.
8. A lump keeps its specks whenever one hides a face of the cell across a wall, whatever kinds of block they are.
9. A lone speck with only air around it, on both sides of a wall, is left out unless it's in a corner of its chunk or region.
10. A skin's time grows only in proportion to its cells, whatever the shape, step and limit.

In a coarse skin, the faces of rules 1 and 2 are those of lumps, and their neighbors are lumps and patches.

## Other rules
- A corner's darkness goes by the four cells that meet at it in front of the face. It's 3 if two diagonally opposite ones cast shade, and otherwise the number that do.
- A skin's rectangles come by side, and then by their lowest cells: z first, then y, then x. None crosses a chunk's border.
- A look that isn't equal to itself, such as NaN, merges with nothing, but its face is still covered.
- A type's own `==` has to be transitive, since each face is compared with its neighbor and not with its whole rectangle.
- A cell changes if its new value isn't `==` to its old one. So an edit may name a chunk whose rectangles stay the same, as when one buried block replaces another.
- The background hides and shades its neighbors like any other cell, and is drawn like one where it's inside a stored chunk.
- A region whose low corner is past its high one is empty, and filling it does nothing.
- A bad step or speck limit is refused even for a chunk that isn't stored or a region that's empty. If both are bad, the failure is the step's. If a chunk is both too far out and given the wrong number of cells, the failure is that it's too far.
- In deciding which specks stay, every wall is taken to have a chunk beyond it, even if none is stored, since adding one may name no other.
