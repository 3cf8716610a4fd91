# skins
Turns a three-dimensional grid of your own blocks into a few large rectangles. It hides buried faces, shades corners, merges matching faces greedily, and names the chunks to rebuild after an edit. Far chunks can be drawn coarsely, with no cracks.

Add it to your program with `stet add PATH/TO/skins blocks/skins`.

```stet
import blocks/skins { ChunkId, ChunkSize, Point, Rectangle, Region, Rules, Side, World }

type Block = air | stone | glass

fn look(block: Block, _side: Side) -> Block? {
  if block == :air { none } else { block }
}

fn hides(neighbor: Block, block: Block, _side: Side) -> Bool {
  neighbor == :stone or neighbor == block
}

fn casts_shade(block: Block) -> Bool { block == :stone }

fn main() {
  rules = Rules { look, hides, casts_shade }
  var world = World(ChunkSize(16, 16, 16), Block.air)
  var meshes = Map<ChunkId, List<Rectangle<Block>>>()

  // Each edit returns the chunks to rebuild. This floor lies in two.
  floor = Region.between(Point(0, 0, 0), Point(31, 3, 15))
  for id in world.fill(floor, :stone) { meshes[id] = world.skin(id, rules) }
  Console.print("{meshes[ChunkId(0, 0, 0)].size} rectangles")  // 5 rectangles

  // This block's shadow falls across the border, so both are named again.
  stale = world.set(Point(15, 4, 8), :stone)
  for id in stale { meshes[id] = world.skin(id, rules) }
  Console.print("{stale.size} chunks rebuilt")  // 2 chunks rebuilt
}
```

demo/main.stet goes on to vertices and triangles. It builds an island, and prints a model that Blender can open:

    stet build demo/main.stet -o tmp/island && tmp/island > tmp/island.obj

`tmp/island --coarse` draws it at steps 1, 2, 4 and 8, by distance from one corner.

## Using it
Cells and looks can be of any types that own their data and can be copied and compared. Three functions say what they mean, and have to treat equal cells alike. To give one a palette or a threshold, bind it, as in `look: color(_, _, palette)`.

| Rule | What it says |
|-|-|
| `look(cell, side)` | How a face looks, or none if there's nothing to draw. Faces with equal looks can merge. |
| `hides(neighbor, cell, side)` | Whether the neighbor on that side of the cell hides its face. |
| `casts_shade(cell)` | Whether the cell darkens nearby corners. |

A skin only asks them about the background, and about cells that are now in the chunk or next to it, even diagonally. So once a kind of block is gone from there, your tables can drop it. `look` is only asked about a cell that's inside the chunk, and `hides` only about a face of such a cell that has a look. The one exception is a skin with a speck limit above 0, which may ask `look` about the cells next to the chunk too. One cell may stand for those that are equal to it, and `hides` may be asked about a pair that aren't neighbors.

A `World` stores chunks. Everything outside them is its background cell, which isn't drawn. Choose a solid one to hide the walls where the stored chunks end. Filling with the background adds no chunks, unless it's NaN, which isn't equal to itself. So for missing data, use optional cells and a background of `none`.

| Call | What it does |
|-|-|
| `put_chunk(id, cells)` | Adds or replaces a chunk. x changes fastest, then y, then z, as in `size.region_of(id).map(block_at)`. |
| `remove_chunk(id)` | Removes a chunk. It's named too, and its skin is then empty. |
| `set(point, cell)`, `fill(region, cell)` | Change cells, and add the chunks that are needed to hold them. |
| `skin(id, rules)` | Returns a chunk's rectangles. Pass other rules for another pass, such as the water, unless you use speck limits. |
| `coarse_skin(id, rules, step, rank)` | Returns fewer, larger rectangles for a chunk that's far away. See below. |
| `coarse_skin_without_specks(id, rules, step, rank, speck_limit)` | Does the same, but leaves out stray cells. |
| `get`, `cells_of`, `has_chunk`, `chunk_ids` | Read the world. |

An edit fails, and changes nothing, if it's given the wrong number of cells or reaches over 2^46 chunks from the origin. There's no limit on its size, so one that needs too much memory ends the program.

A `Rectangle` has a `look` and a `side`, whose `dx`, `dy` and `dz` are its normal. Its `corners()` are in world coordinates, counterclockwise from outside with right-handed axes, and `shading` gives each a darkness from 0 to 3. `triangles()` returns six indexes into them. `width()` and `height()` are the distances from corner 0 to corners 1 and 3.

If you store the cells yourself, skip `World`. `rules.skin(region, point => …)` skins any box, and `size.chunks_near(region)` lists the chunks that an edit there could affect.

## Drawing far chunks coarsely
`world.coarse_skin(id, rules, step, rank)` skins a chunk as lumps that are `step` cells long. Its rectangles are of the same kind, in the same order and in world coordinates. Choose each chunk's step as the camera moves. Changing one needs no other chunk rebuilt, and after an edit you still rebuild just the chunks that it names.

```stet
// Solid blocks have to outrank empty and see-through ones, or there may be holes.
table rank(block: Block) -> Int {
  :air   => 0
  :glass => 1
  :stone => 2
}

fn step_for(id: ChunkId, camera: ChunkId) -> Int {
  distance = max((id.x - camera.x).abs(), (id.z - camera.z).abs())
  if distance < 4 { 1 } else if distance < 8 { 2 } else if distance < 16 { 4 } else { 8 }
}

data Mesh { step: Int, rectangles: List<Rectangle<Block>> }

// Rebuilds the chunks whose steps have changed, and any that have no mesh.
fn follow(camera: ChunkId, world: World<Block>, edit meshes: Map<ChunkId, Mesh>) {
  rules = Rules { look, hides, casts_shade }
  for id in world.chunk_ids() {
    step = step_for(id, camera)
    if meshes.get(id)?.step == step { continue }
    meshes[id] = Mesh { step, rectangles: world.coarse_skin(id, rules, step, rank) }
  }
}
```

- **Lumps.** The chunk is cut into cubes from its low corner, and they're cut short at its far walls. A lump counts as filled with its highest-ranked cell. A tie goes to the highest y, then the lowest z, then the lowest x.
- **Patches.** The layer of cells around the chunk is cut along the same lines. A patch hides a lump's face only if every cell in it would, and casts shade only if every cell in it does.
- **Faces.** Lumps are hidden, shaded and merged as cells are. A rectangle's `cells` are its lumps' outermost layer on that side.

Step 1 gives the ordinary skin, and a step below 1 fails with `InvalidStep`. `rank` has to treat equal cells alike, and is only asked about cells that are now in the chunk. The rules are asked about the same cells as for any skin. Without a `World`, `rules.coarse_skin(region, point => …, step, rank)` does the same for any box.

It has its limits:
- Things swell. One block fills its whole lump, so ground rises, and can cover shallow water. A speck limit helps with stray blocks.
- Small holes close, such as a tunnel that's narrower than a lump.
- A chunk doesn't know its neighbors' steps. So its walls may have faces that end up buried in the next chunk's lumps, or that show through water.
- Cracks are only ruled out where each block is solid (it has a look on every side and hides every face) or empty (it has no look and hides nothing), and solid outranks empty. Regions of your own cells have to share a whole wall, but each can be of any thickness.
- A see-through block that outranks solid ones can open a hole, so rank it below them. A torch that outranks stone fills its whole lump, and the next chunk still hides its faces behind the stone that was there.

## Leaving out stray specks
A little noise can bury a coarse skin, since one cell fills a whole lump. `coarse_skin_without_specks` takes a speck limit with each call, and is otherwise the same as `coarse_skin`. `Rules` has it too, for a region of your own cells.

```stet
var sky = World(ChunkSize(16, 16, 16), Block.air)
_ = sky.set(Point(5, 5, 5), :stone)

id = ChunkId(0, 0, 0)
swollen = sky.coarse_skin(id, rules, 4, rank)
clear = sky.coarse_skin_without_specks(id, rules, 4, rank, speck_limit: 1)
Console.print("{swollen.size} and {clear.size} rectangles")  // 6 and 0 rectangles
```

A cell is visible if it has a look on any side. If a lump has no more visible cells than the limit, they're passed over, and it counts as filled with the highest-ranked of its other cells. A lump whose cells are all visible stays as it is. Each lump is counted on its own, with the same limit even if it's cut short, so a limit also thins the edges of real things.

A limit of 0 gives the same as `coarse_skin`, and step 1 gives the ordinary skin at any limit. A limit below 0 fails with `InvalidSpeckLimit`. Each chunk can have its own limit, and changing one needs no other chunk rebuilt.

**Some specks on a chunk's walls stay, so that there are no cracks.** The next chunk hides its faces behind your cells, and doesn't know what you've left out. So a lump stays as it is if one of its specks is on a wall, and either:
- the cell across the wall is visible, or
- it's in a square of 2 × 2 visible cells on that wall. A square may hang over the chunk's far edges, where x, y or z is highest. So it takes only two cells along such an edge, and one in a corner where two of them meet.

Any other speck on a wall is left out. So a lone speck among air goes, unless it's in a corner, or its lump stays for another speck. The rule is the same for a region of your own cells.

It has its limits:
- More specks stay than have to, since a chunk can't see past its border. A square stays even with nothing beyond it, as does a lone block in four of the eight corners, and a speck of glass that hides nothing of the stone across the wall.
- A background that's solid keeps every speck that touches it, face to face. So does any other background that's visible.
- Each pass counts specks by its own looks, so separate passes for ground and water can leave a pit. The first leaves out a stone in the sea, the second still counts its lump as stone, and neither draws it. With a limit, skin once, and sort the rectangles by look.

## Speed
These are rough times on one core, for the calls into the package. Peak memory is the whole program's, and is mostly its cells and the rectangles that it keeps.

| Program | Load | Time | Memory |
|-|-|-|-|
| bench/game.stet | Puts in 2,048 chunks of 32 × 32 × 32 and makes 10,200 edits, which take 26,481 skins | 0.75 s | 140 MB |
| bench/viewer.stet | Skins a noisy scan of 256 × 256 × 256 at four thresholds | 0.08 s | 58 MB |

The game also skins all 2,048 chunks at each of four steps, once they're in. That isn't counted above.

| Step | Rectangles | Time |
|-|-|-|
| 1 | 692,671 | 0.02 s |
| 2 | 188,804 | 0.37 s |
| 4 | 54,916 | 0.15 s |
| 8 | 17,370 | 0.10 s |

So a coarse skin is quicker to draw, but slower to build, since it reads every cell where an ordinary one reads a palette. Its time grows only with the chunk's cells, and step 2 is the slowest. A 32 × 32 × 32 chunk of hills takes 260 µs at step 2, and 50 µs at step 8 or 1,000,000.

bench/specks.stet skins a ball in a cube of 128 cells, where one cell in a thousand is noise. At step 4 that takes 11,299 rectangles with no speck limit, 2,329 at a limit of 1 and 2,098 at 2, in about 8 ms each. A small limit usually adds up to half to a coarse skin's time, and dense noise can triple it. A skin's time grows only in proportion to its cells, whatever the shape, step and limit. bench/shapes.stet has the extremes: a line of blocks along the edge of a 16 × 65,534 × 16 chunk takes 0.2 s, and a scaffold that fills 1,024 × 16 × 1,024 takes 0.3 s.

bench/main.stet skins a 32 × 32 × 32 chunk of hills in about 25 µs, one of air in under 1 µs, and a checkerboard, where nothing is hidden or merged, in 1 ms. A single 256 × 256 × 256 chunk of hills takes 30 ms, and a `set` takes 0.5 µs. bench/unusual.stet has tiny chunks and slow rules.

Faces are found, shaded and merged as bits, 32 to a word, so chunks that are 32 cells along x are the fastest. A chunk that has had at most 32 kinds of cell in and around it keeps a palette, and the rules are then asked about each kind that's still there, and not each cell. A skin looks for those kinds first, which at 32 × 32 × 32 takes up to about 0.5 µs for each that's gone or only in the border. A palette takes up to about six bits a cell at 32 × 32 × 32, and more in narrower chunks, since each row takes a whole word. Other chunks are scanned, with vector instructions if your rules are simple enough. Skins of every kind only read the world, so you can use more cores with `parallel.map(ids, id => world.skin(id, rules))`.

## What's proved
These hold of the code that you call, for every world, chunk size and edit, in each call that returns. The proofs are for cells and looks that are integers, with any ranking and any table of rules (proved.stet). Those under "For edits" are for floats too, and for a cell that holds a map and a set. They all assume that your rules give the same answer each time.

For `world.skin` and `rules.skin`:
- Each exposed face of the chunk or the region is covered by exactly one rectangle. No other face is covered.
- A rectangle is flat, and has the look and the four corner shades of every face that it covers.
- Its `corners` are those of the faces that it covers, and go counterclockwise as seen from outside.
- Faces do merge. No rectangle could take the whole of its next row, and no two that are alike share a whole edge. The merging is greedy, so it doesn't always find the fewest rectangles.
- The rectangles and their order depend only on the rules, and on the cells in and around the chunk. They're those of a slower, plain mesher (src/plain).

For `world.coarse_skin` and `rules.coarse_skin`, at any step:
- The rectangles are the ordinary skin of the lumps and patches described above, each stretched over its lumps' outermost cells. So each exposed face of a lump is covered by exactly one rectangle, which has its look and corner shades, and no other face is covered.
- Step 1 gives the ordinary skin. A step is refused just if it's below 1.

For `coarse_skin_without_specks`, at any step and limit:
- The rectangles are those of the lumps and patches in the same way, once specks are passed over.
- Just the lumps described above lose their specks, on the walls and away from them.
- Whatever the blocks, a lump keeps its specks if one hides a face of the cell across a wall.
- A speck that's alone in its lump, with no visible cell on any of its six sides, is left out unless it's in a corner. That's at any step above 1 and any limit above 0.
- Step 1 gives the ordinary skin, and in a world a limit of 0 gives what `coarse_skin` does.
- A call is refused just if its step is below 1 or its limit is below 0.

So there are no cracks:
- Whatever step and speck limit each chunk has, a rectangle covers each face where a solid lump meets an empty lump or an empty background. A lump is solid or empty by the cell that it counts as filled with.
- That's proved for a `World` in which every block is solid or empty, and solid outranks empty. A solid block has a look on every side and hides every face. An empty one has no look and hides nothing, not even another empty one.
- With such blocks, it's also proved of the wall between two regions of your own cells that share all of it, however thick each is.
- The proofs don't cover cells with any glass or water among them. Nor do they cover this page's example rules, where air hides air. That alone changes no skin, since `hides` isn't asked about a face with no look, but that's only tested.

So nothing goes stale:
- A chunk that an edit doesn't name has the same rectangles as before, in the same order, at any step and speck limit. That rests on a proof that every edit keeps each palette in agreement with the cells.
- If you store the cells yourself, the same is true of the ordinary skin of a chunk that `chunks_near` leaves out. It lists only those that hold or touch the region.

For edits:
- An edit names just the chunks that it adds or removes, and the stored chunks that hold or touch a cell that changed. It may also name one that holds or touches a NaN.
- `set` and `fill` change the cells asked for and no others. They remove no chunk, and add just those that they need. A chunk stores the very cell that it's given, even -0.0 over 0.0.
- `put_chunk` puts its cells in the order given above. It and `remove_chunk` change no cell outside their chunk, and add or remove no other chunk.
- An edit is refused only for the two reasons above, and then changes nothing.

Every edit, skin, coarse skin and `chunks_near` comes to an end, if your rules and ranking do.

src/specs/meaning.stet says what a skin is, src/coarse/specs/coarse.stet what a coarse one is, src/coarse/specs/specks.stet which specks it leaves out, src/coarse/specs/walls.stet which stay on a wall, and src/specs/cracks.stet why it has no cracks. src/specs/scene.stet ties the fast mesher's bits to that, and the lemmas folders have the reasons.

## What's only tested
Most of these are compared with a model that handles one face at a time (tests/model.tests).
- `triangles`, `width` and `height`, and that each shade belongs to the corner with its index.
- That blending a rectangle's shades gives what its faces would have shown alone.
- That no chunk is named twice.
- That stretching keeps a coarse skin's rectangles in the order of their lowest cells. tests/coarse_model.tests has a model of lumps and patches.
- That a coarse skin's time grows only in proportion to its cells. test/growth.sh counts the work for drawn shapes, steps and limits, and test/shapes.sh times very tall and very wide chunks.
- Which cells the rules and the ranking are asked about. A skin is proved to find just the kinds of a palette that are still there. That it asks about no others, with a palette or without, is tested by rules that know only the cells that are there (tests/asked_after_edits.tests).
- Skins of float cells or looks, including NaN. tests/plain.tests compares them with the plain mesher, and tests/coarse_floats.tests tries coarse ones. So a program's own proofs can't rely on the claims about those skins.
- That a separate program with float or text cells can add the package, build and prove (test/importer.sh), and that one with float cells can prove claims of its own about a `World` (slow/float_claims.sh, which the gate doesn't run).
- That a program whose cells hold maps or sets can be released with a claim of its own (test/map_cells.sh), and can prove one about each edit and each skin (slow/map_claims.sh). Such a program proves the package's claims again for its own type. That fails if the type holds itself inside a map, as a bag of blocks might, since the prover can't show that its `==` is transitive.

## What's checked at run time
**That nothing panics isn't proved.** About 260 indexes, sums and preconditions are checked as they run, and there's one call of `panic`, for an exposed face with no look. `stet add` reports them. So a call outside a `World` with coordinates near Int's limits panics, and doesn't wrap. The tests try the longest and the farthest chunks, long runs of edits on full-sized ones (tests/long_runs.tests), and the game, the viewer and the noisy ball above (test/loads.sh).
