# Reviews

## 2027-01-09, at 432ea8e
I found three bugs, all in `coarse_skin_without_specks`, and none in the other calls.

**What I tried.** I ran 17,000 random worlds of 22 edits each against a model of my own, with byte, float (including NaN), text and optional cells, up to 40 kinds, random rules and many ties. It compared the named chunks, and all six kinds of skin down to their order, corners and triangles, under rules that panic if they're asked about a block that's gone. They all agreed, but the model took the code's own test for which specks stay on a wall, so I tried that by hand. I also tried the longest and farthest chunks, the largest steps and limits, bad ones, clearing a vast region, the demo, and times on chunks of several shapes. README.md's examples run in a program that adds the package, and that program releases with a claim of its own.

Unless a case says otherwise, chunks are 16 × 16 × 16, and the blocks, rules and ranks are those of README.md's examples.

### Bugs
1. **A speck limit opens a hole in the ground, if blocks have no look underneath.** A game whose camera stays above the ground may well do that.
   - Input: `look` returns none for `:minus_y`. Fill (0, 0, 0) to (15, 15, 15) with stone, and set (5, 16, 5) to stone. Take the ordinary skin of chunk (0, 0, 0), and skin (0, 1, 0) at step 4 and limit 1.
   - Right answer: the speck's lump stays, with 5 rectangles, as it does when stone has all six looks. The chunk below hides the top of (5, 15, 5) behind it. NOTES.md's last rule, and README.md under "Leaving out stray specks", say that a lump then stays.
   - What it did: the upper chunk has no rectangles, and the lower covers 255 of its 256 top faces, so you see through the ground. There's no hole at limit 0. It happens at equal steps too: with (4, 16, 4) to (5, 16, 5) filled, and both chunks at step 2 and limit 4, just 252 are covered.
   - This stone isn't "solid", so no claim is broken, and README.md doesn't promise that it has no cracks. It's the rule on which specks stay that's broken.
2. **A flat chunk takes minutes, where it takes milliseconds with no limit.** The last closing note and README.md both name this.
   - Input: one chunk of 1,024 × 1 × 1,024, such as a map or a slice of a scan, with a disc of radius 409 in its middle. Its cells are Bools, and `true` is solid. Skin it at step 64 and limit 4,095.
   - Right answer: well under a second. It takes 2 ms at limit 0, and the same call on a chunk that's two cells thick takes 8 ms.
   - What it did: it took 206 s, for 54 rectangles. Lumps needn't be nearly full, as README.md suggests. At step 16 and limit 128, which is half a lump, it took 5 s, and 46 s for a disc twice as wide in 2,048 × 1 × 2,048.
3. **Lone specks on a chunk's top and bottom walls stay, if `hides` hides every underside.** That's the other way to leave undersides undrawn.
   - Input: `hides` also returns true whenever the side is `:minus_y`. In an empty world, set (5, 0, 5) to stone, and skin its chunk at step 4 and limit 1.
   - Right answer: no rectangles, as in the ticket's first case. NOTES.md only keeps a speck if the next chunk could hide a face behind it. None could here, since there's air below it and all around it.
   - What it did: it drew the whole lump. I tried a lone stone at each of the chunk's 4,096 cells, and 512 stay, where 1 does under the usual rules. So an eighth of the noise stays at any limit.

### For the owner to decide
The first is README.md's own gap, the second follows from the ticket, and the third is the open question in NOTES.md.
- **Should a speck stay if it hides glass or water across a wall?** Set (15, 5, 5) to glass and (16, 5, 5) to stone. With the stone's chunk at step 4 and limit 1, the stone is gone, and the glass's ordinary skin has 5 faces and an open side. README.md warns of this, but NOTES.md's last rule says that the lump stays.
- **Should a limit work when water is drawn in a pass of its own?** README.md suggests such passes, and each has its own idea of what's visible. Fill (0, 0, 0) to (15, 7, 15) with glass, for water, and set (5, 5, 5) to stone. Skin it at step 4 and limit 1, once with a look only for stone, and once only for glass. The first pass leaves the stone out, and the second still counts its lump as stone. So neither draws that lump, and the surface has a 4 × 4 pit. It's covered at limit 0, or in a single pass.
- **May specks on walls stay?** Move the ticket's fourth case up, so that the ground ends at y = 15 and the block is at (5, 16, 5), and the block swells to a whole lump at any limit. So does a lone block at (15, 15, 15) in an empty sky, even with no chunk beside it. That's the cost of having no cracks.

## 2027-01-09, at 7fae426
This second review looked where the first didn't. I found two more bugs, and no wrong rectangle or panic. The code hasn't changed, so the three bugs above still stand.

**What I tried.**
- Other types, in 17 programs that add the package. Their cells or looks were nested optionals, records with an `==` of their own, lists, maps, `Frozen` values, large arrays and so on. After random edits, each named the same chunks and gave the same skins as a world of integers. That included edits that take their cells from the same world, copies of a world, and `parallel.map`. Each program also had a claim of its own, and 16 of them proved.
- 6,198 shapes of chunk, with up to 60 kinds, near the origin and at the farthest ids. I checked each ordinary skin's faces, looks, shades and triangles by geometry, and compared a world's coarse skins with a region's.
- Speed. Coarse skins with no limit take about as long as before the ticket on specks, and at worst a fifth longer, for float cells at step 16. The benchmarks give README.md's numbers of rectangles. Large, repeated and scattered edits each took under a second.

As above, chunks are 16 × 16 × 16 unless a case says otherwise, and the blocks, rules and ranks are those of README.md's examples.

### Bugs
1. **A program whose cells hold a `Map` or a `Set` can't be released, if it has a claim on a function that calls `remove_chunk`.** Block states are often kept that way.
   - Input: add the package to this program, and run `stet release`.
     ```stet
     import blocks/skins { ChunkId, ChunkSize, Point, World }

     data Block { name: Text, properties: Map<Text, Text> }

     fn unload(edit world: World<Block>, id: ChunkId) {
       claim not world.has_chunk(id)

       _ = world.remove_chunk(id)
     }

     fn main() {
       var world = World(ChunkSize(16, 16, 16), Block { name: "air", properties: Map() })
       _ = world.set(Point(1, 1, 1), Block { name: "stone", properties: Map() })
       unload(edit world, ChunkId(0, 0, 0))
       Console.print("{world.chunk_ids().size}")
     }
     ```
   - Right answer: it's released, as it is with `List<(Text, Text)>` in place of the map. SPEC.md allows "cells of any type", and README.md any that own their data and can be copied and compared. Programs with float cells were once stopped like this too, until 32c6136.
   - What it did: "release: FAILED: the claim at deps/blocks.skins/src/world.stet:48 isn't proved". The search reaches its limit in `World.remove_chunk<Block>`, which is in the package, so the user can't add a step. `stet prove --thorough` fails too. So do a `Set`, a `Frozen` map, and a claim that only says that the chunk size is unchanged. Without the claim, it's released.
2. **One line of blocks along a tall chunk's edge takes minutes at a small speck limit.** Unlike the second bug above, this needs no flat chunk and no lump that's even half full. README.md says that a small limit usually adds up to half, and that the worst case is a chunk that's one cell thick.
   - Input: one chunk of 16 × 65,534 × 16 bytes, the tallest that's allowed. It's air, but for stone at every y where x is 0 and z is 15. Skin it at step 2 and limit 2.
   - Right answer: no rectangles, in well under a second. It takes 0.19 s at limit 0. At a height of 16,384, the same line takes 37 ms at x = 5 and z = 5.
   - What it did: it gave no rectangles after 177 s. The time grows with the square of the height: 0.7 s at 4,096, and 11.5 s at 16,384.
   - A scaffold is slow in smaller chunks. Set each cell that has at least two even coordinates, and use step 2 and limit 4. A game's column of 16 × 384 × 16 takes 51 ms, against 1 ms at limit 0. A slab of 1,024 × 16 × 1,024 takes 12.5 s, against 0.15 s.

### For the owner to decide
README.md or NOTES.md allows each of these, but a user could be hurt by it.
- **Should regions of different thickness be free of cracks?** A scan that's 2^n + 1 cells long ends in a region that's one cell thick, and a speck limit takes its neighbor to be as thin. Store your own cells, with stone from (14, 4, 4) to (14, 5, 5), and from (16, 4, 4) to (16, 5, 5). Skin (0, 0, 0) to (15, 15, 15) at step 2, and (16, 0, 0) to (16, 15, 15) at step 4 and limit 4. The first has 5 rectangles and the second has none, so a solid lump is open toward plus x. There's no hole at limit 0, or if the second region is 16 thick.
- **Should a solid background keep every speck that touches it?** README.md suggests one, to hide the world's outer walls, and says that "a few" specks stay. I tried a lone stone at each cell of a chunk of air, with no other chunk, at step 4 and limit 1. With a background of stone, 1,352 of the 4,096 stay, which is every cell on a wall. With air, 1 does.
- **May a see-through block outrank stone?** It's tempting, to keep a torch or a flower in sight from afar. Add a torch that has a look, hides only torches and ranks 3. Fill (0, 0, 0) to (31, 5, 15) with stone, and set (16, 6, 5) to a torch. Skin chunk (0, 0, 0) at step 1, and (1, 0, 0) at step 4. The lump from (16, 4, 4) to (19, 7, 7) is all torch, and the 8 faces of stone beside it at x = 15 aren't drawn, so you see into the ground. README.md only promises no cracks between solid and empty blocks, but its example says only that solid has to outrank empty.
