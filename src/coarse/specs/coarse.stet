// What a coarse skin is. This is only for proofs.

part of coarse

// Whether one cell has a higher rank than another, or wins their tie.
pub spec fn beats<Rank: Exact + Ordered>(a: Point, a_rank: Rank, b: Point, b_rank: Rank) -> Bool {
  if a_rank != b_rank { return a_rank > b_rank }
  if a.y != b.y { a.y > b.y } else if a.z != b.z { a.z < b.z } else { a.x < b.x }
}

// Whether a cell beats all the others in a box.
pub spec fn is_top<Cell: Owned + Copy, Rank: Exact + Ordered>(
  top: Point,
  cells: Volume<Cell>,
  box: Region,
  rank: fn(Cell) -> Rank,
) -> Bool {
  box.has(top) and cells.region.has(top) and every other: Point {
    if box.has(other) and cells.region.has(other) and other != top {
      beats(top, rank(cells.item(top)), other, rank(cells.item(other)))
    }
  }
}

// The cell that the lump at a place counts as filled with.
pub spec fn filling<Cell: Owned + Copy + Equal, Look: Owned + Copy + Equal>(
  rules: Rules<Cell, Look>,
  cells: Volume<Cell>,
  cuts: Cuts,
  place: Point,
  rank: fn(Cell) -> Int,
  limit: SpeckLimit,
) -> Cell {
  lump = cuts.cells_at(place)
  if are_stray(rules, cells, cuts.region(), lump, limit) {
    invisible_filling(rules, cells, lump, rank)
  } else {
    cells.item(top_of(cells, lump, rank))
  }
}

// A box's top cell, when the visible ones rank below all the others.
spec fn invisible_filling<Cell: Owned + Copy + Equal, Look: Owned + Copy + Equal>(
  rules: Rules<Cell, Look>,
  cells: Volume<Cell>,
  box: Region,
  rank: fn(Cell) -> Int,
) -> Cell {
  cells.item(top_of(cells, box, cell => (not is_visible(rules, cell), rank(cell))))
}

pub spec fn grid_of<Cell: Owned + Copy + Equal, Look: Owned + Copy + Equal>(
  rules: Rules<Cell, Look>,
  cells: Volume<Cell>,
  cuts: Cuts,
  rank: fn(Cell) -> Int,
  limit: SpeckLimit,
) -> Grid<Cell, Look> {
  require cells.region == cuts.region().with_border()

  proof fewer_lumps_than_cells(cuts.lumps(), cells.region)

  fillings = volume_of(cuts.lumps(), place => filling(rules, cells, cuts, place, rank, limit))
  Grid { rules, cells, cuts, fillings }
}

// Whether the lump or the patch at a place hides a face of a lump that's filled with `cell`.
pub spec fn Grid.hides(self, place: Point, cell: Cell, side: Side) -> Bool {
  if @cuts.lumps().has(place) { return @rules.hides(@fillings.item(place), cell, side) }
  every point: Point {
    if @cuts.cells_at(place).has(point) { @rules.hides(@cells.item(point), cell, side) }
  }
}

pub spec fn Grid.casts_shade(self, place: Point) -> Bool {
  if @cuts.lumps().has(place) { return @rules.casts_shade(@fillings.item(place)) }
  every point: Point {
    if @cuts.cells_at(place).has(point) { @rules.casts_shade(@cells.item(point)) }
  }
}

// The look of a lump's face, or none if it has none or is hidden. A patch has no faces.
pub spec fn Grid.exposed_look(self, place: Point, side: Side) -> Look? {
  if not @cuts.lumps().has(place) { return none }
  cell = @fillings.item(place)
  if @hides(place.step(side), cell, side) { none } else { @rules.look(cell, side) }
}

pub spec fn Grid.is_lump_at(self, lump: Lump<Look>, place: Point) -> Bool {
  lump.casts_shade == @casts_shade(place)
    and every side: Side { lump.faces[Int(side)] == @exposed_look(place, side) }
}

// The lumps and the patches, as the cells of a smaller volume.
pub spec fn Grid.lumps(self) -> Volume<Lump<Look>> {
  opaque

  claim result.region == @cuts.lumps().with_border()
  claim every place: Point {
    if result.region.has(place) { @is_lump_at(result.item(place), place) }
  }

  proof fewer_lumps_than_cells(@cuts.lumps().with_border(), @cells.region)

  volume_of(@cuts.lumps().with_border(), place => Lump {
    faces: [
      @exposed_look(place, :minus_x),
      @exposed_look(place, :plus_x),
      @exposed_look(place, :minus_y),
      @exposed_look(place, :plus_y),
      @exposed_look(place, :minus_z),
      @exposed_look(place, :plus_z),
    ],
    casts_shade: @casts_shade(place),
  })
}

// A coarse skin is the ordinary skin of the lumps, stretched over their cells.
pub spec fn Grid.has_skin(self, rectangles: [Rectangle<Look>]) -> Bool {
  any small: List<Rectangle<Look>> {
    is_skin(small, lump_rules<Look>(), @lumps()) and are_stretched(rectangles, small, @cuts)
  }
}

pub spec fn are_stretched<Look: Owned + Copy + Equal>(
  rectangles: [Rectangle<Look>],
  small: [Rectangle<Look>],
  cuts: Cuts,
) -> Bool {
  rectangles.size == small.size and every at in 0..small.size {
    rectangles[at]
      == Rectangle { ..small[at], cells: cuts.outer_layer(small[at].cells, small[at].side) }
  }
}

// What that comes to for one face of one cell.
pub spec fn Grid.is_drawn_right(self, skin: [Rectangle<Look>], cell: Point, side: Side) -> Bool {
  place = @cuts.place_of(cell)
  skin.count(rectangle => rectangle.covers(cell, side)) == Int(@exposes(cell, side))
    and every rectangle in skin {
      if rectangle.covers(cell, side) { @gives(place, rectangle) }
    }
}

// Whether a cell's face is part of an exposed face of its lump.
pub spec fn Grid.exposes(self, cell: Point, side: Side) -> Bool {
  @cuts.is_outermost(cell, side) and @exposed_look(@cuts.place_of(cell), side) is not none
}

// Whether a rectangle is flat, and has the look and the shading of a lump's face.
pub spec fn Grid.gives(self, place: Point, rectangle: Rectangle<Look>) -> Bool {
  side = rectangle.side
  @cuts.lumps().has(place)
    and rectangle.cells.is_one_thick(side)
    and @rules.look(@fillings.item(place), side) == rectangle.look
    and plain_shading(@lumps(), place, side, lump_rules<Look>().casts_shade) == rectangle.shading
}
