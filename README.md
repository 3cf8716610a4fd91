# skins
This package turns a three-dimensional grid of your own blocks into a few large rectangles, for a block game or a volume viewer to draw. It hides buried faces, shades corners and merges the faces that match. The rectangles of one chunk of the grid are called its *skin*, and each edit tells you which skins to rebuild.

## Skinning a world, and rebuilding it after an edit
Add the package to your program with `stet add PATH/TO/skins blocks/skins`. This is a whole program:

```stet
import blocks/skins { ChunkId, ChunkSize, Point, Rectangle, Region, Rules, Side, World }

type Block = air | stone | glass

fn look(block: Block, _side: Side) -> Block? {
  if block == :air { none } else { block }
}

fn hides(neighbor: Block, block: Block, _side: Side) -> Bool {
  neighbor == :stone or neighbor == block
}

fn casts_shade(block: Block) -> Bool { block == :stone }

fn main() {
  rules = Rules { look, hides, casts_shade }
  var world = World(ChunkSize(16, 16, 16), Block.air)
  var meshes = Map<ChunkId, List<Rectangle<Block>>>()

  // Each edit returns the chunks to rebuild. This floor lies in two.
  floor = Region.between(Point(0, 0, 0), Point(31, 3, 15))
  for id in world.fill(floor, :stone) { meshes[id] = world.skin(id, rules) }
  Console.print("{meshes[ChunkId(0, 0, 0)].size} rectangles")  // 5 rectangles

  // This block's shadow falls across the border, so both are named again.
  stale = world.set(Point(15, 4, 8), :stone)
  for id in stale { meshes[id] = world.skin(id, rules) }
  Console.print("{stale.size} chunks rebuilt")  // 2 chunks rebuilt
}
```

### Your rules
Cells and looks can be of any types that own their data and can be copied and compared. Three functions say what they mean, and have to treat equal cells alike. To give one a table or a threshold, bind it, as in `look: color(_, _, colors)`.

| Rule | What it says |
|-|-|
| `look(cell, side)` | It returns how a face looks, or none if there's nothing to draw. Faces with equal looks can merge. |
| `hides(neighbor, cell, side)` | It says whether the neighbor on that side of the cell hides its face. |
| `casts_shade(cell)` | It says whether the cell darkens nearby corners. |

A skin asks them only about the background and the cells that are now in the chunk or touch it, even diagonally. So your tables can drop a kind of block once it's gone from there. `look` is asked only about cells inside the chunk, unless you give a speck limit above 0. `hides` is asked only about a face of an inside cell that has a look, though the pair that it's given may not be neighbors.

### The world
A `World` stores chunks. Everything outside them is its background cell, which isn't drawn, so a solid background hides the walls where the stored chunks end.

| Call | What it does |
|-|-|
| `set(point, cell)`, `fill(region, cell)` | These change cells, and add the chunks that are needed to hold them. A region includes both of its corners. Filling with the background clears a region, and adds and removes no chunk. |
| `put_chunk(id, cells)` | This adds or replaces a chunk. x changes fastest, then y, then z, as in `size.region_of(id).map(block_at)`. |
| `remove_chunk(id)` | This removes a chunk, whose skin is then empty. |
| `skin(id, rules)` | This returns a chunk's rectangles. Pass other rules to draw another pass, such as the water. |
| `get`, `cells_of`, `has_chunk`, `chunk_ids` | These read the world. |

An edit names the chunks that it adds or removes, and each stored chunk that holds or touches a cell that changed. It fails, and changes nothing, if it's given the wrong number of cells or reaches over 2^46 chunks from the origin. There's no limit on its size, so one that needs too much memory ends the program.

NaN isn't equal to itself, so writing one always counts as a change, and filling with a background of NaN does add chunks. For missing data, use optional cells and a background of `none`.

If you store the cells yourself, skip `World`. `rules.skin(region, point => …)` skins any box, and `size.chunks_near(region)` lists the chunks that an edit there could affect. `Rules` also has both of the coarse calls below, which take a region and its cells in the same way.

### Drawing a rectangle
A `Rectangle` has a `look` and a `side`, whose `dx`, `dy` and `dz` are its normal. Its `corners()` are in world coordinates, counterclockwise from outside with right-handed axes, and `shading` gives each a darkness from 0 to 3. `triangles()` returns six indexes into them. `width()` and `height()` are the distances from corner 0 to corners 1 and 3.

demo/main.stet goes on to vertices and triangles. It prints an island that Blender can open, and with `--coarse` it draws the far chunks coarsely:

    stet build demo/main.stet -o tmp/island && tmp/island > tmp/island.obj

## Drawing far chunks coarsely
`world.coarse_skin(id, rules, step, rank)` gives fewer, larger rectangles, by skinning a chunk as *lumps* that are `step` cells long. Step 1 gives the ordinary skin, and a step below 1 fails with `InvalidStep`. The world doesn't remember steps, and changing one chunk's needs no other rebuilt.

Add this to the first program, whose imports, `Block` and three rules it uses. Call `follow` when the camera moves. After an edit, remove the meshes of the chunks that it names, and call `follow` again.

```stet
// Solid blocks have to outrank empty and see-through ones, or there may be holes.
table rank(block: Block) -> Int {
  :air   => 0
  :glass => 1
  :stone => 2
}

fn step_for(id: ChunkId, camera: ChunkId) -> Int {
  distance = max((id.x - camera.x).abs(), (id.z - camera.z).abs())
  if distance < 4 { 1 } else if distance < 8 { 2 } else if distance < 16 { 4 } else { 8 }
}

data Mesh { step: Int, rectangles: List<Rectangle<Block>> }

// Rebuilds the chunks whose steps have changed, and any that have no mesh.
fn follow(camera: ChunkId, world: World<Block>, edit meshes: Map<ChunkId, Mesh>) {
  rules = Rules { look, hides, casts_shade }
  for id in world.chunk_ids() {
    step = step_for(id, camera)
    if meshes.get(id)?.step == step { continue }
    meshes[id] = Mesh { step, rectangles: world.coarse_skin(id, rules, step, rank) }
  }
}
```

The chunk is cut into lumps from its low corner, and they're cut short at its far walls. A lump counts as filled with its highest-ranked cell, and a tie goes to the highest y, then the lowest z, then the lowest x. `rank` has to treat equal cells alike, and is asked only about those in the chunk. Lumps are then hidden, shaded and merged as cells are, and a rectangle's `cells` are its lumps' outermost layer on that side.

The layer of cells around the chunk is cut along the same lines into *patches*. A patch hides a lump's face only if every cell in it would, and casts shade only if every cell in it does.

Coarse skins have these limits:
- Things swell. One block fills its whole lump, so ground rises, and can cover shallow water.
- Small holes close, such as a tunnel that's narrower than a lump.
- A chunk doesn't know its neighbors' steps. So its walls may have faces that end up buried in the next chunk's lumps, or that show through water.
- Cracks are ruled out only where each block is *solid* or *empty*, and solid outranks empty. A solid block has a look on every side and hides every face, and an empty one has no look and hides nothing. Regions of your own cells have to share a whole wall, but each can be of any thickness.
- A see-through block that outranks solid ones can open a hole. A torch that outranks stone fills its whole lump, and the next chunk still hides its faces behind the stone that was there.

### Leaving out stray specks
A little noise can bury a coarse skin. `coarse_skin_without_specks` is the same as `coarse_skin`, but takes a speck limit too. Add this to the two examples above, since it uses `rank` as well, and call it from `main`.

```stet
fn leave_out_a_speck() {
  rules = Rules { look, hides, casts_shade }
  var sky = World(ChunkSize(16, 16, 16), Block.air)
  _ = sky.set(Point(5, 5, 5), :stone)

  id = ChunkId(0, 0, 0)
  swollen = sky.coarse_skin(id, rules, 4, rank)
  clear = sky.coarse_skin_without_specks(id, rules, 4, rank, speck_limit: 1)
  Console.print("{swollen.size} and {clear.size} rectangles")  // 6 and 0 rectangles
}
```

A cell is *visible* if it has a look on any side. If a lump has no more visible cells than the limit, they're its *specks*, and it counts as filled with the highest-ranked of its other cells. A lump with no other cells stays as it is, and so does every patch. A limit of 0 leaves nothing out, and one below 0 fails with `InvalidSpeckLimit`. Each chunk can have its own limit, as it has its own step.

Some specks on a chunk's walls stay, since the next chunk may hide its faces behind them. A lump keeps all of its specks if one of them is on a wall, and either:
- the cell across the wall is visible, or
- it's in a square of 2 × 2 visible cells on that wall. A square may hang over the chunk's far edges, where x, y or z is highest. So it takes only two cells along such an edge, and one in a corner where two of them meet.

Speck limits have these drawbacks:
- Each lump is counted on its own, with the same limit even if it's cut short, so a limit also thins the edges of real things.
- More specks stay than have to, since a chunk can't see past its border. A square stays even with nothing beyond it, as does a lone block in four of the eight corners, and a speck of glass that hides nothing of the stone across the wall.
- A solid background, or any other that's visible, keeps every speck that touches it face to face.
- Each pass counts specks by its own looks, so separate passes for ground and water can leave a pit. The first leaves out a stone in the sea, the second still counts its lump as stone, and neither draws it. With a limit, skin once, and sort the rectangles by look.

## Speed
These are rough times on one core, from the programs in bench/. Skins only read the world, so you can use more cores with `parallel.map(ids, id => world.skin(id, rules))`.

| Job | Time |
|-|-|
| Skin a 32 × 32 × 32 chunk of hills | 25 µs |
| Skin it coarsely | 260 µs at step 2, and 50 µs at step 8 |
| Skin a checkerboard of that size, where nothing is hidden or merged | 1 ms |
| Set one cell | 0.5 µs |
| Put in 2,048 such chunks, and make 10,200 edits and 26,481 skins | 0.75 s, in 140 MB |
| Skin a noisy scan of 256 × 256 × 256 at four thresholds | 0.08 s, in 58 MB |

A skin's time grows only in proportion to its cells, whatever the shape, step and limit. Chunks are fastest if they're 32 cells along x and have had at most 32 kinds of cell in and around them. An index of those kinds takes up to about six bits a cell, and more in narrower chunks.

A coarse skin is quicker to draw but slower to build, since it reads every cell. A small speck limit usually adds up to half to its time, and dense noise can triple it.

## What's proved
These hold for every world, chunk size and edit, in each call that returns. They're proved for cells and looks that are integers, with any ranking and any rules that give the same answer each time. Those about edits are also proved for floats, and for a cell that holds a map and a set.

- **Skins are exact.** Each exposed face of a chunk or a region is covered by exactly one rectangle, and no other face is covered. A rectangle is flat, and has the look and the corner shades of every face that it covers. Its corners are those of its faces, and go counterclockwise.
- **Faces merge.** No rectangle could take the whole of its next row, and no two that are alike share a whole edge. The merging is greedy, so it doesn't always find the fewest rectangles. The rectangles and their order depend only on the rules and on the cells in and around the chunk.
- **Edits do what's described above.** Each changes the cells that it's asked to and no others, adds or removes only the chunks that it has to, and fails only for the two reasons given. It names just the chunks described, except that it may also name one that holds or touches a NaN. A chunk stores the very cell that it's given, even -0.0 over 0.0.
- **Nothing goes stale.** A chunk that an edit doesn't name has the same rectangles as before, at any step and speck limit. If you store the cells yourself, the same is true of the ordinary skin of a chunk that `chunks_near` leaves out, and it lists only those that hold or touch the region.
- **Coarse skins are exact too,** for the lumps, patches and specks described above, and only a bad step or limit is refused. Step 1 gives the ordinary skin at any limit, and in a world a limit of 0 gives what `coarse_skin` does.
- **Specks stay where they're needed, and lone ones go.** Whatever the blocks, a lump keeps its specks if one hides a face of the cell across a wall. A speck that's alone in its lump, with no visible cell on any of its six sides, is left out unless it's in a corner. That's at any step above 1 and any limit above 0.
- **There are no cracks,** if each block is solid or empty and solid outranks empty. Whatever step and limit each chunk has, a rectangle covers each face where a solid lump meets an empty lump or an empty background. The same goes for two regions that share a whole wall. A lump is solid by the cell that it counts as filled with, so with no limit, any solid block makes it solid. This proof doesn't cover glass or water. Nor does it cover the example's rules, where air hides air, though it's tested that `hides` isn't asked about air's faces.
- **Every edit, skin and `chunks_near` comes to an end,** if your rules and ranking do.

## What's only tested
- **That nothing panics isn't proved.** About 260 indexes, sums and preconditions are checked as they run, and there's one call of `panic`, for an exposed face with no look. So a call outside a `World` with coordinates near Int's limits panics, and doesn't wrap. The tests try the longest and farthest chunks, and long runs of edits.
- Tests check `triangles`, `width` and `height`, that each shade belongs to the corner with its index, and that blending a rectangle's shades gives what its faces would have shown alone.
- They check that no chunk is named twice, that a coarse skin's rectangles are in order, which cells your rules and ranking are asked about, and how a skin's time grows.
- Skins of float cells or looks, including NaN, are only tested. So your own proofs can't rely on the claims about those skins.
- Scripts check that this page's examples run, and that a program with float, map or set cells can prove claims of its own. The longer ones are in slow/, and are run by hand. Such a program proves the package's claims again for its own type. That fails if the type holds itself inside a map, as a bag of blocks might, since the prover can't show that its `==` is transitive.

To work on the package itself, start with src/README.md.
