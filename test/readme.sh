#!/bin/sh
# Runs README.md's first example as it's shown, and then with the later ones added to it. Each has
# to print what the comments after its `Console.print` calls say.
set -eu
. test/support/new_app.sh

# Prints the first few examples.
examples() {
  awk -v count="$1" '
    /^```stet/ { is_inside = ++seen <= count; next }
    /^```/ { if (is_inside) print ""; is_inside = 0 }
    is_inside' "$package/README.md"
}

check() {
  stet build --dev -o tmp/app
  expected=$(sed -n 's|.*Console\.print.*  // ||p' src/main.stet)
  found=$(tmp/app)
  [ -n "$found" ] && [ "$found" = "$expected" ] || { echo "it printed $found"; exit 1; }
}

examples 1 > src/main.stet
check

examples 99 | sed 's/^fn main()/fn first_example()/' > src/main.stet
cat >> src/main.stet <<'END_OF_MAIN'
fn main() {
  first_example()
  leave_out_a_speck()

  var world = World(ChunkSize(16, 16, 16), Block.air), meshes = Map<ChunkId, Mesh>()
  _ = world.set(Point(5, 5, 5), :stone)
  follow(ChunkId(8, 0, 0), world, edit meshes)
  Console.print("a lump of {meshes[ChunkId(0, 0, 0)].rectangles[0].width()}")  // a lump of 4
}
END_OF_MAIN
check
