// What a palette's codes say, while it's being encoded.

part of palette

// Whether it differs from an earlier state only by having more kinds.
spec fn Palette.extends(self, before: Palette<Cell>) -> Bool {
  @layout == before.layout and before.kinds.is_prefix_of(@kinds) and every word: Int, bit: Int {
    if @layout.touches(word, bit) { @code_at(word, bit) == before.code_at(word, bit) }
  }
}

spec fn Palette.is_code(self, code: u8, cell: Cell) -> Bool {
  code < @kinds.size and @kinds[code] == cell
}

// So a palette needn't be told when a cell is replaced by one that's equal to it.
pub proof fn equal_cells_show_alike<Cell: Owned + Copy + Equal>(
  palette: Palette<Cell>,
  point: Point,
  before: Cell,
  after: Cell,
) {
  claim if palette.shows(point, before) and (before == after or after == before) {
    palette.shows(point, after)
  }

  equality_is_symmetric(before, after)
  prove every kind: Cell {
    if is_same(kind, before) and before == after { is_same(kind, after) }
  } by {
    equality_is_transitive(kind, before, after)
  }
}

pub proof fn equality_is_symmetric<Cell: Owned + Copy + Equal>(a: Cell, b: Cell) {
  claim (a == b) == (b == a)
}

pub proof fn equality_is_transitive<Cell: Owned + Copy + Equal>(a: Cell, b: Cell, c: Cell) {
  claim if a == b and b == c { a == c }
}

pub proof fn padding_has_code_zero<Cell: Owned + Copy + Equal>(palette: Palette<Cell>) {
  claim every word: Int, bit: Int {
    palette.layout.touches(word, bit) or palette.code_at(word, bit) == 0
  }
}
