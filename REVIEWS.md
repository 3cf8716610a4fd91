# Reviews

## 2027-01-09, at 432ea8e
I found three bugs, all in `coarse_skin_without_specks`, and none in the other calls.

**What I tried.** I ran 17,000 random worlds of 22 edits each against a model of my own, with byte, float (including NaN), text and optional cells, up to 40 kinds, random rules and many ties. It compared the named chunks, and all six kinds of skin down to their order, corners and triangles, under rules that panic if they're asked about a block that's gone. They all agreed, but the model took the code's own test for which specks stay on a wall, so I tried that by hand. I also tried the longest and farthest chunks, the largest steps and limits, bad ones, clearing a vast region, the demo, and times on chunks of several shapes. README.md's examples run in a program that adds the package, and that program releases with a claim of its own.

Unless a case says otherwise, chunks are 16 × 16 × 16, and the blocks, rules and ranks are those of README.md's examples.

### Bugs
1. **A speck limit opens a hole in the ground, if blocks have no look underneath.** A game whose camera stays above the ground may well do that.
   - Input: `look` returns none for `:minus_y`. Fill (0, 0, 0) to (15, 15, 15) with stone, and set (5, 16, 5) to stone. Take the ordinary skin of chunk (0, 0, 0), and skin (0, 1, 0) at step 4 and limit 1.
   - Right answer: the speck's lump stays, with 5 rectangles, as it does when stone has all six looks. The chunk below hides the top of (5, 15, 5) behind it. NOTES.md's last rule, and README.md under "Leaving out stray specks", say that a lump then stays.
   - What it did: the upper chunk has no rectangles, and the lower covers 255 of its 256 top faces, so you see through the ground. There's no hole at limit 0. It happens at equal steps too: with (4, 16, 4) to (5, 16, 5) filled, and both chunks at step 2 and limit 4, just 252 are covered.
   - This stone isn't "solid", so no claim is broken, and README.md doesn't promise that it has no cracks. It's the rule on which specks stay that's broken.
2. **A flat chunk takes minutes, where it takes milliseconds with no limit.** The last closing note and README.md both name this.
   - Input: one chunk of 1,024 × 1 × 1,024, such as a map or a slice of a scan, with a disc of radius 409 in its middle. Its cells are Bools, and `true` is solid. Skin it at step 64 and limit 4,095.
   - Right answer: well under a second. It takes 2 ms at limit 0, and the same call on a chunk that's two cells thick takes 8 ms.
   - What it did: it took 206 s, for 54 rectangles. Lumps needn't be nearly full, as README.md suggests. At step 16 and limit 128, which is half a lump, it took 5 s, and 46 s for a disc twice as wide in 2,048 × 1 × 2,048.
3. **Lone specks on a chunk's top and bottom walls stay, if `hides` hides every underside.** That's the other way to leave undersides undrawn.
   - Input: `hides` also returns true whenever the side is `:minus_y`. In an empty world, set (5, 0, 5) to stone, and skin its chunk at step 4 and limit 1.
   - Right answer: no rectangles, as in the ticket's first case. NOTES.md only keeps a speck if the next chunk could hide a face behind it. None could here, since there's air below it and all around it.
   - What it did: it drew the whole lump. I tried a lone stone at each of the chunk's 4,096 cells, and 512 stay, where 1 does under the usual rules. So an eighth of the noise stays at any limit.

### For the owner to decide
The first is README.md's own gap, the second follows from the ticket, and the third is the open question in NOTES.md.
- **Should a speck stay if it hides glass or water across a wall?** Set (15, 5, 5) to glass and (16, 5, 5) to stone. With the stone's chunk at step 4 and limit 1, the stone is gone, and the glass's ordinary skin has 5 faces and an open side. README.md warns of this, but NOTES.md's last rule says that the lump stays.
- **Should a limit work when water is drawn in a pass of its own?** README.md suggests such passes, and each has its own idea of what's visible. Fill (0, 0, 0) to (15, 7, 15) with glass, for water, and set (5, 5, 5) to stone. Skin it at step 4 and limit 1, once with a look only for stone, and once only for glass. The first pass leaves the stone out, and the second still counts its lump as stone. So neither draws that lump, and the surface has a 4 × 4 pit. It's covered at limit 0, or in a single pass.
- **May specks on walls stay?** Move the ticket's fourth case up, so that the ground ends at y = 15 and the block is at (5, 16, 5), and the block swells to a whole lump at any limit. So does a lone block at (15, 15, 15) in an empty sky, even with no chunk beside it. That's the cost of having no cracks.
