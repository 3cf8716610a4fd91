import skins { ChunkId, ChunkSize, Point, Region, World }
import ./model { Block, block_rules }

const home = ChunkId(0, 0, 0)
const east = ChunkId(1, 0, 0)

fn solid(block: Block) -> List<Block> { List.filled(64, block) }

fn empty_world(background: Block = :air) -> World<Block> { World(ChunkSize(4, 4, 4), background) }

test "a new neighbor buries a wall, and removing it exposes the wall again" {
  var world = empty_world()
  expect world.put_chunk(home, solid(:stone)) == [home]
  expect world.skin(home, block_rules()).size == 6

  expect world.put_chunk(east, solid(:stone)) == [home, east]
  expect world.skin(home, block_rules()).size == 5

  expect world.remove_chunk(east) == [home, east]
  expect world.skin(home, block_rules()).size == 6 and world.skin(east, block_rules()) == []
  expect world.remove_chunk(east) == [] and world.chunk_ids() == [home]
}

test "a chunk only makes a neighbor stale if their border changes" {
  var world = empty_world(), cells = solid(:air)
  _ = world.put_chunk(home, solid(:stone))
  expect world.put_chunk(east, cells) == [east]
  expect world.put_chunk(east, cells) == []

  cells[1] = :dirt
  expect world.put_chunk(east, cells) == [east]
  expect world.get(Point(5, 0, 0)) == :dirt and world.cells_of(east) == cells

  cells[0] = :dirt
  expect world.put_chunk(east, cells) == [home, east]
}

test "a solid background hides the walls at the end of the world" {
  var world = empty_world(:stone)
  _ = world.put_chunk(home, solid(:dirt))
  expect world.skin(home, block_rules()) == [] and world.get(Point(-1, 0, 0)) == :stone
}

test "a chunk with the wrong number of cells is refused" {
  var world = empty_world()
  expect world.put_chunk(home, [:stone]) fails :wrong_cell_count(64, 1)
  expect not world.has_chunk(home)
}

test "chunks work as far out as the limit, and are refused beyond it" {
  var world = empty_world()
  last = ChunkId(1 << 46, -(1 << 46), 0)
  expect world.put_chunk(last, solid(:stone)) == [last]
  expect world.skin(last, block_rules()).size == 6

  far = each((1 << 46) + 1, Int.max_value(), Int.min_value())
  beyond = ChunkId(0, far, 0)
  expect world.put_chunk(beyond, solid(:stone)) fails :too_far(_)
  expect world.remove_chunk(beyond) == [] and world.skin(beyond, block_rules()) == []
  expect world.get(Point(far, far, far)) == :air
}
