// States the package's rules, in terms of the calls that a user makes. Each rule has a file in
// proved/, and this one has what they share. What each edit changes and names is claimed on the
// edit itself, in src/world/edits.stet.
//
// The claims are proved for the types and rules that they're given here. Each cell and each look is
// an integer, and the rules are arbitrary tables, so they stand for any that a user could write.
// The edits are proved for floats, maps and sets as well.
//
// The package has no `proved require`, since each program that imports it would have to prove that
// again for its own types, and a float's `==` breaks such proofs.

part proved/faces, proved/staleness, proved/no_cracks, proved/specks, proved/same_skins
part proved/ending

import ./skins { ChunkId, ChunkSize, Point, Rectangle, Region, Side, Tables, World }
import ./src/coarse/coarse { filling, grid_of, lump_faces_are_covered }
import ./src/coarse/cuts { Cuts, Step, can_be_cut, exact_cuts }
import ./src/coarse/specks { SpeckLimit, lone_speck_is_stray }
import ./src/coarse/walls { stays_on_a_wall }
import ./src/plain/chunk { plain_skin }
import ./src/specs/cracks {
  Detail, any_solid_block_fills_its_lump, is_region_solid_or_empty, is_solid_lump_of_region,
  is_solid_lump_of_world, is_world_solid_or_empty, lump_has_a_solid_block, surface_is_exposed,
  wall_is_exposed,
}
import ./src/specs/meaning { could_be_one, is_skin, is_visible, there_is_one_skin }
import ./src/volume { Volume, same_cells_are_one_volume }
import ./src/world {
  grid_in, only_stale_coarse_skins_change, only_stale_skins_change, skin_is_merged,
}

pub type Edit<Cell: Owned + Copy + Equal> =
  | set(Point, Cell)
  | fill(Region, Cell)
  | put_chunk(ChunkId, List<Cell>)
  | remove_chunk(ChunkId)

fn apply<Cell: Owned + Copy + Equal>(edit world: World<Cell>, change: Edit<Cell>) -> List<ChunkId> {
  match change {
    :set(point, cell) => world.set(point, cell)
    :fill(region, cell) => world.fill(region, cell)
    :put_chunk(id, cells) => world.put_chunk(id, cells)
    :remove_chunk(id) => world.remove_chunk(id)
  }
}

// The cells of a program that has no World. Any that aren't listed are `background`.
pub data OwnCells { listed: Map<Point, Int>, background: Int }

fn OwnCells.get(self, point: Point) -> Int { @listed.get(point) else @background }

spec fn OwnCells.are_in(self, cells: Volume<Int>, region: Region) -> Bool {
  (every point: Point {
    cells.region.has(point) == region.touches(point)
      and cells.region.surrounds(point) == region.has(point)
  })
    and every point: Point {
      if cells.region.has(point) { cells.item(point) == @get(point) }
    }
}
