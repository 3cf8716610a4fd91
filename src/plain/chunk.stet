// Skins a world's chunk with the plain mesher. Only tests and proofs call this, to check
// `World.skin`.

import ../chunks { ChunkId }
import ../rectangle { Rectangle }
import ../rules { Rules }
import ../volume { Volume, same_cells_are_one_volume }
import ../world { World, is_skin_of }
import ./mesher { plain_skin_of }

// What `World.skin` returns. This reads each cell with `get`, and doesn't share the palettes or
// `cells_in` with the skins that it checks, so that one slip can't change both.
pub fn plain_skin<Cell: Owned + Copy + Equal, Look: Owned + Copy + Equal>(
  world: World<Cell>,
  id: ChunkId,
  rules: Rules<Cell, Look>,
) -> List<Rectangle<Look>> {
  claim is_skin_of(result, world, id, rules)

  if not world.has_chunk(id) { return [] }

  region = world.chunk_size.region_of(id)
  around = region.with_border()
  cells = Volume.new(around, around.map(point => copy world.get(point)))
  proof same_cells_are_one_volume(cells, world.cells_around(id))
  plain_skin_of(rules, region, cells)
}
