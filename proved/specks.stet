// Which specks have to stay, and which have to go.

part of proved

// Whatever the blocks, a lump keeps its specks if one hides a face of the cell across a wall.
// `cells` are those of a chunk or a region and of its border, and `cell` is in that border.
pub proof fn speck_that_hides_a_face_stays(
  cells: Volume<Int>,
  cuts: Cuts,
  tables: Tables,
  rank: fn(Int) -> Int,
  limit: SpeckLimit,
  cell: Point,
  side: Side,
) {
  spec speck = cell.step(side)
  spec rules = tables.rules()

  require cells.region == cuts.region().with_border()
  require cells.region.has(cell), not cuts.region().has(cell), cuts.region().has(speck)
  require is_visible(rules, cells.item(speck))
  require tables.looks.has((cells.item(cell), side))
  require tables.hidden.has((cells.item(speck), cells.item(cell), side))

  claim filling(rules, cells, cuts, cuts.place_of(speck), rank, limit)
    == filling(rules, cells, cuts, cuts.place_of(speck), rank, 0)

  prove is_visible(rules, cells.item(cell))
  prove stays_on_a_wall(rules, cells, cuts.region(), speck)
}

// Whatever the rules, a speck that's alone in its lump and has nothing visible next to it is left
// out, unless it's in a corner.
pub proof fn lone_speck_goes(
  cells: Volume<Int>,
  cuts: Cuts,
  tables: Tables,
  rank: fn(Int) -> Int,
  step: Step,
  limit: SpeckLimit,
  speck: Point,
) {
  spec rules = tables.rules()
  spec low = cuts.region().low
  spec high = cuts.region().high

  require cells.region == cuts.region().with_border(), cuts.region().has(speck)
  require cuts.has_step(step), step > 1, limit > 0
  require low.x < speck.x < high.x or low.y < speck.y < high.y or low.z < speck.z < high.z
  require every side: Side { not is_visible(rules, cells.item(speck.step(side))) }
  require every other: Point {
    if cuts.cells_at(cuts.place_of(speck)).has(other) {
      is_visible(rules, cells.item(other)) == (other == speck)
    }
  }

  claim not is_visible(rules, filling(rules, cells, cuts, cuts.place_of(speck), rank, limit))

  lump = cuts.cells_at(cuts.place_of(speck))
  lone_speck_is_stray(rules, cells, cuts.region(), lump, limit, speck)
}
