// Builds an island, edits it, and prints it as a Wavefront OBJ model with colored vertices, which
// Blender and MeshLab can open. A game would put the same vertices in a buffer for each chunk.
//
// With --coarse, the chunks that are farther from one corner of the island have longer steps.

import skins { ChunkId, ChunkSize, Point, Rectangle, Region, Rules, Side, World }

type Block = air | water | sand | dirt | grass | stone | brick | glass

data Color { red: u8, green: u8, blue: u8 }

fn Color.new(red: u8, green: u8, blue: u8) -> Color { Color { red, green, blue } }

table color_of(block: Block, side: Side) -> Color? {
  :air            | _       => none
  :water          | _       => Color(70, 140, 210)
  :sand           | _       => Color(230, 210, 150)
  :grass          | :plus_y => Color(110, 180, 80)
  :grass or :dirt | _       => Color(140, 100, 65)
  :stone          | _       => Color(150, 150, 155)
  :brick          | _       => Color(200, 80, 65)
  :glass          | _       => Color(255, 240, 170)
}

fn is_opaque(block: Block) -> Bool { block is not (:air | :water | :glass) }

// Water hides water and glass hides glass, so neither has walls inside it.
fn hides(neighbor: Block, block: Block, _side: Side) -> Bool {
  is_opaque(neighbor) or neighbor == block
}

// A coarse skin fills each lump with its highest-ranked block.
table rank(block: Block) -> Int {
  :air   => 0
  :water => 1
  :glass => 2
  else   => 3
}

const sea_level = 3

fn island(cell: Point) -> Block {
  (x, z) = (F64(cell.x), F64(cell.z))
  hill = 14.0 * (-(x * x + z * z) / 330.0).exp()
  ground = 1.5 + hill * (1.0 + 0.2 * (x / 4.0).sin() * (z / 5.0).cos())
  depth = ground - F64(cell.y)

  if depth < 0.0 {
    return if cell.y <= sea_level { :water } else { :air }
  }

  if depth > 3.0 { return :stone }
  if cell.y <= sea_level + 1 { return :sand }
  if depth < 1.0 { :grass } else { :dirt }
}

// A world, and the rectangles that were last built for each of its chunks.
type Scene {
  world: World<Block>,
  rules: Rules<Block, Color>,
  camera: ChunkId?,  // Without one, every chunk is drawn in full.
  meshes: Map<ChunkId, List<Rectangle<Color>>> = Map(),
}

fn Scene.new(camera: ChunkId?) -> Scene {
  size = ChunkSize(16, 16, 16)
  var world = World(size, Block.air)
  for id in size.chunks_in(Region.between(Point(-32, 0, -32), Point(31, 31, 31))) {
    // Every chunk is built below, so the names aren't needed yet.
    _ = world.put_chunk(id, size.region_of(id).map(island))
  }

  var scene = Scene {
    world,
    rules: Rules { look: color_of, hides, casts_shade: is_opaque },
    camera,
  }

  scene.rebuild(scene.world.chunk_ids())
  scene
}

// The step doubles with each chunk of distance over the ground.
fn Scene.step_of(self, id: ChunkId) -> Int {
  camera = @camera else return 1
  1 << max((id.x - camera.x).abs(), (id.z - camera.z).abs())
}

fn Scene.rebuild(edit self, ids: [ChunkId]) {
  for id in ids {
    @meshes[id] = @world.coarse_skin(id, @rules, @step_of(id), rank)
  }
}

fn Scene.fill(edit self, from: Point, to: Point, block: Block) {
  stale = @world.fill(Region.between(from, to), block)
  @rebuild(stale)
  Log.line("placing {block} rebuilt {stale.size} of {@meshes.size} chunks")
}

fn print_model(rectangles: [Rectangle<Color>]) {
  for index, rectangle in rectangles {
    Color { red, green, blue } = rectangle.look
    for at, corner in rectangle.corners() {
      light = 1.0 - 0.18 * F64(rectangle.shading[at])
      color = [red, green, blue].map(part => (light * F64(part) / 255.0).to_fixed(3))
      Console.print("v {corner.x} {corner.y} {corner.z} {color.join(" ")}")
    }

    // An OBJ file numbers its vertices from 1.
    vertices = rectangle.triangles().map(at => "{4 * index + at + 1}")
    for triangle in vertices.chunks(3) { Console.print("f {triangle.join(" ")}") }
  }
}

fn main() {
  is_coarse = Env.args().any(argument => argument == "--coarse")
  var scene = Scene(if is_coarse { ChunkId(1, 0, 1) } else { none })
  scene.fill(Point(4, 5, -31), Point(7, 8, 31), :air)       // A tunnel.
  scene.fill(Point(-6, 10, -6), Point(-3, 24, -3), :brick)  // A lighthouse.
  scene.fill(Point(-6, 22, -6), Point(-3, 23, -3), :glass)

  rectangles = scene.meshes.values().flat_map(mesh => mesh)
  faces = rectangles.sum(rectangle => rectangle.width() * rectangle.height())
  Log.line("{rectangles.size} rectangles cover {faces} exposed faces")
  print_model(rectangles)
}
