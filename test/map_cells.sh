#!/bin/sh
# Releases a separate program whose cells hold a map, and then a set, and that has a claim of its
# own about removing a chunk. It has to prove the package's claims again for those cells.
set -eu
. test/support/new_app.sh

for state in 'Map<Text, Text>' 'Set<Text>'; do
  cat > src/main.stet <<END
import blocks/skins { ChunkId, ChunkSize, Point, World }

data Block { name: Text, state: $state }

fn unload(edit world: World<Block>, id: ChunkId) {
  claim not world.has_chunk(id)

  _ = world.remove_chunk(id)
}

fn main() {
  var world = World(ChunkSize(16, 16, 16), Block { name: "air", state: $state() })
  _ = world.set(Point(1, 1, 1), Block { name: "stone", state: $state() })
  unload(edit world, ChunkId(0, 0, 0))
  Console.print("{world.chunk_ids().size}")
}
END

  stet release
done
