// Worked examples of what a caller may do around a world: print its failures, copy it, and skin it
// on several cores.

import parallel
import skins { ChunkId, Point }
import ./examples { box, east, empty_world, home, origin, rules, skin_at, without_specks }

fn failure_of_two_cells(id: ChunkId) -> Text? {
  var world = empty_world()
  _ = world.put_chunk(id, [:stone, :stone]) catch e { return "{e}" }
  none
}

fn failure_of_step(step: Int) -> Text? {
  _ = skin_at(empty_world(), step) catch e { return "{e}" }
  none
}

fn failure_of_limit(limit: Int) -> Text? {
  _ = without_specks(empty_world(), limit) catch e { return "{e}" }
  none
}

test "each failure says what was wrong" {
  expect failure_of_two_cells(home) == "a chunk needs 4096 cells, but 2 were given"
  expect failure_of_two_cells(ChunkId((1 << 46) + 1, 0, 0))
    == "chunk (70368744177665, 0, 0) is over 70368744177664 chunks from the origin"
  expect failure_of_step(0) == "a step has to be 1 or more, but 0 was given"
  expect failure_of_limit(-1) == "a speck limit has to be 0 or more, but -1 was given"
}

test "a copy of a world keeps its skin while the original is emptied" {
  var world = empty_world()
  _ = world.set(Point(1, 1, 1), :stone)
  kept = copy world
  expect kept.skin(home, rules()).size == 6

  expect world.set(Point(1, 1, 1), :air) == [home]
  expect world.has_chunk(home) and world.cells_of(home)?.size == 4096
  expect world.skin(home, rules()) == [] and kept.skin(home, rules()).size == 6

  expect world.remove_chunk(home) == [home]
  expect world.cells_of(home) is none and kept.skin(home, rules()).size == 6
}

test "skinning on several cores gives the same lists as skinning one chunk at a time" {
  var world = empty_world()
  _ = world.fill(box(origin, Point(31, 3, 15)), :stone)
  _ = world.set(Point(15, 4, 8), :stone)
  (ids, shared_rules) = (world.chunk_ids(), rules())
  expect ids == [home, east]
  expect parallel.map(ids, id => world.skin(id, shared_rules))
    == ids.map(id => world.skin(id, shared_rules))
}
