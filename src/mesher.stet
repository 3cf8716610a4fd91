// Turns the bits of exposed faces into the same rectangles as the plain mesher's, in its order.

import ./greedy { Faces, Piece }
import ./joins { join_by_shading }
import ./layout { Bit, Layout }
import ./occupied { Occupied }
import ./rectangle { Rectangle }
import ./shading { Shadows }
import ./space { Point, Region, Side }

// The functions are all that it knows of the cells:
// - `expose` writes the bits of a side's exposed faces, over those of the last side.
// - `keep_alike` clears the joins, in some blocks, between faces whose looks aren't equal.
// - `look_at` gives an exposed face's look. It's told where the cell is in two ways.
pub fn mesh<Look: Owned>(
  layout: Layout,
  shadows: Shadows,
  expose: fn(Side, edit [u32]),
  keep_alike: fn(Side, blocks: [Size], edit Faces),
  look_at: fn(Side, word: Size, Bit, Point) -> Look,
) -> List<Rectangle<Look>> {
  var faces = Faces(layout), occupied = Occupied(layout), pieces = List<Piece>(), ends = [0; 7]
  for at, side in Side.all {
    expose(side, edit faces.pending[..layout.word_count])
    occupied.find(faces.pending[..layout.word_count])
    if not occupied.words().is_empty() {
      // Terrain has about two pieces for each word, on each of the six sides.
      if pieces.is_empty() { pieces.reserve(12 * occupied.words().size) }
      join_by_shading(edit faces, shadows, side, occupied.blocks())
      keep_alike(side, occupied.blocks(), edit faces)
      faces.merge(layout, side, occupied.words(), edit pieces)
    }

    ends[at + 1] = pieces.size
  }

  // Callers keep skins, so all the pieces are counted first, and this has no spare room.
  var skin = List<Rectangle<Look>>()
  skin.reserve_exact(pieces.size)
  for at, side in Side.all {
    add_rectangles(edit skin, pieces[ends[at]..ends[at + 1]], layout, shadows, side, look_at)
  }

  skin
}

// Each side gets its own copy of the loop, in which its directions are constants.
simd fn add_rectangles<Look: Owned>(
  edit skin: List<Rectangle<Look>>,
  pieces: [Piece],
  layout: Layout,
  shadows: Shadows,
  side: Side,
  look_at: fn(Side, Size, Bit, Point) -> Look,
) {
  match side {
    :minus_x => add_side(edit skin, pieces, layout, shadows, :minus_x, look_at)
    :plus_x => add_side(edit skin, pieces, layout, shadows, :plus_x, look_at)
    :minus_y => add_side(edit skin, pieces, layout, shadows, :minus_y, look_at)
    :plus_y => add_side(edit skin, pieces, layout, shadows, :plus_y, look_at)
    :minus_z => add_side(edit skin, pieces, layout, shadows, :minus_z, look_at)
    :plus_z => add_side(edit skin, pieces, layout, shadows, :plus_z, look_at)
  }
}

inline fn add_side<Look: Owned>(
  edit skin: List<Rectangle<Look>>,
  pieces: [Piece],
  layout: Layout,
  shadows: Shadows,
  side: Side,
  look_at: fn(Side, Size, Bit, Point) -> Look,
) {
  for Piece { word, bit, more_along, more_across } in pieces {
    low = layout.cell_at(word, bit)
    high = match side {
      :minus_x | :plus_x => Point(low.x, low.y + more_along, low.z + more_across)
      :minus_y | :plus_y => Point(low.x + more_along, low.y, low.z + more_across)
      :minus_z | :plus_z => Point(low.x + more_along, low.y + more_across, low.z)
    }

    skin.prefetch(skin.size + 40)  // A new list is seldom in the cache.
    skin.push(Rectangle {
      side,
      cells: Region { low, high },
      look: look_at(side, word, bit, low),
      shading: shadows.shading(side, word, bit),
    })
  }
}
