// An index of a chunk that has only a few kinds of cell. With it, a skin can ask the rules about
// each kind and not each cell, and needs nothing from the chunk's neighbors.

part lemmas/palette

import ../space { Point, Region }
import ../volume { Volume, exact_index }
import ./layout { Layout, block_words }
import ./mask { Mask, can_be_painted, low_bits }

// The rules are asked about every pair of kinds, so many more would cost what they save.
const max_kinds = 32

// A kind's position in its palette.
pub type Code = Int where 0 <= it < max_kinds

// A set of kinds, with a bit for each code.
pub type Kinds = u32

// Covers a region and its border. Each plane has one bit of every cell's code, from the lowest. A
// kind keeps its code even if all of its cells are replaced, so a Census says which are left.
pub type Palette<Cell: Owned + Copy + Equal> {
  pub readonly layout: Layout,
  pub readonly kinds: List<Cell>,
  pub readonly planes: List<Mask>,
} where planes.size <= 5, 1 <= kinds.size <= max_kinds
  claim @kinds.size <= 1 << @planes.size
  claim every plane in @planes { plane.fits(@layout) }
  claim have_clear_padding(@planes, @layout)

// So the code of any kind but the background is only found where one of its cells is.
spec fn have_clear_padding(planes: [Mask], layout: Layout) -> Bool {
  every plane in planes { plane.has_clear_padding(layout) }
}

// Like `==`, but it's true of any cell and its copy, even NaN.
pub spec fn is_same<Cell: Equal>(a: Cell, b: Cell) -> Bool { a == b or identical(a, b) }

// The code that some planes have for a bit of a word.
pub spec fn code_in(planes: [Mask], layout: Layout, word: Int, bit: Int) -> Int {
  opaque

  claim 0 <= result < max_kinds

  digit(planes, 0, layout, word, bit)
    + 2 * digit(planes, 1, layout, word, bit)
    + 4 * digit(planes, 2, layout, word, bit)
    + 8 * digit(planes, 3, layout, word, bit)
    + 16 * digit(planes, 4, layout, word, bit)
}

pub spec fn digit(planes: [Mask], place: Int, layout: Layout, word: Int, bit: Int) -> Int {
  Int(0 <= place < planes.size and planes[place].has(layout, word, bit))
}

pub spec fn Palette.code_at(self, word: Int, bit: Int) -> Int {
  code_in(@planes, @layout, word, bit)
}

// Whether a bit of a word has the code of a cell's kind.
pub spec fn Palette.holds(self, word: Int, bit: Int, cell: Cell) -> Bool {
  code = @code_at(word, bit)
  code < @kinds.size and is_same(@kinds[code], cell)
}

// Whether all the bits that stand for a point say that it has this cell.
pub spec fn Palette.shows(self, point: Point, cell: Cell) -> Bool {
  opaque
  every word: Int, bit: Int {
    if @layout.touches(word, bit) and @layout.cell(word, bit) == point { @holds(word, bit, cell) }
  }
}

// Its border is all background, and the region itself has yet to be painted.
pub fn Palette.new(region: Region, background: Cell) -> Palette<Cell> {
  claim result.layout.region == region
  claim every point: Point { region.has(point) or result.shows(point, background) }

  Palette { layout: Layout(region), kinds: [background], planes: [] }
}

// Records a box of cells. Returns false if that makes too many kinds, and the palette is then out
// of date.
pub simd fn Palette.paint(edit self, cells: Volume<Cell>) -> Bool {
  require can_be_painted(cells.region, @layout)
  claim @layout == old @layout
  claim every point: Point {
    if result and cells.region.has(point) { @shows(point, cells.item(point)) }
  }

  claim every point: Point, cell: Cell {
    if result and not cells.region.has(point) and (old self).shows(point, cell) {
      @shows(point, cell)
    }
  }

  if cells.items is [cell] { return @set(cells.region.low, cell) }

  // Noise runs out of codes here, before any real work is done.
  for cell in cells.items.first_items(2 * max_kinds) {
    if @code_for(cell) is none { return false }
  }

  var codes = List<u8>()
  codes.reserve_exact(cells.items.size)
  if not @encode(cells.items, edit codes) { return false }
  paint_planes(edit @planes, @layout, cells.region, codes)

  // The cells outside the box keep their codes.
  prove every word: Int, bit: Int, cell: Cell {
    if @layout.touches(word, bit)
        and not cells.region.has(@layout.cell(word, bit))
        and (old self).holds(word, bit, cell) {
      @holds(word, bit, cell)
    }
  }

  true
}

inline fn paint_planes(edit planes: [Mask], layout: Layout, box: Region, codes: [u8]) {
  require planes.size <= 5
  claim if have_clear_padding(old planes, layout) { have_clear_padding(planes, layout) }
  claim every place in 0..planes.size { planes[place].words.size == (old planes)[place].words.size }
  claim every word: Int, bit: Int {
    cell = layout.cell(word, bit)
    if layout.touches(word, bit) {
      if not box.has(cell) {
        code_in(planes, layout, word, bit) == code_in(old planes, layout, word, bit)
      } else if codes.get(exact_index(box, cell)) is some(code) and code < 1 << planes.size {
        code_in(planes, layout, word, bit) == code
      } else {
        true
      }
    }
  }

  for place in 0..planes.size {
    invariant every other in 0..planes.size {
      every word: Int, bit: Int {
        cell = layout.cell(word, bit)
        if layout.touches(word, bit) {
          planes[other].has(layout, word, bit)
            == if other < place and box.has(cell) {
              codes.get(exact_index(box, cell)) is some(code) and has_bit32(code, other)
            } else {
              (old planes)[other].has(layout, word, bit)
            }
        }
      }
    }

    value = u8(1 << place)
    planes[place].paint(layout, box, codes, code => code & value != 0)
  }
}

fn Palette.set(edit self, point: Point, cell: Cell) -> Bool {
  require @layout.region.with_border().has(point)
  claim @layout == old @layout
  claim if result { @shows(point, cell) }
  claim every other: Point, kept: Cell {
    if result and other != point and (old self).shows(other, kept) { @shows(other, kept) }
  }

  code = @code_for(cell) else return false
  set_planes(edit @planes, @layout, point, code)

  true
}

inline fn set_planes(edit planes: [Mask], layout: Layout, point: Point, code: Code) {
  spec is_ready = planes.size <= 5 and code < 1 << planes.size and layout.region.touches(point)

  require planes.size <= 5
  claim if is_ready and have_clear_padding(old planes, layout) {
    have_clear_padding(planes, layout)
  }

  claim every place in 0..planes.size { planes[place].words.size == (old planes)[place].words.size }
  claim every word: Int, bit: Int {
    if is_ready and layout.touches(word, bit) {
      code_in(planes, layout, word, bit)
        == if layout.cell(word, bit) == point {
          code
        } else {
          code_in(old planes, layout, word, bit)
        }
    }
  }

  for place in 0..planes.size {
    invariant every other in 0..planes.size {
      every word: Int, bit: Int {
        if is_ready and layout.touches(word, bit) {
          planes[other].has(layout, word, bit)
            == if other < place and layout.cell(word, bit) == point {
              (code >> other) & 1 == 1
            } else {
              (old planes)[other].has(layout, word, bit)
            }
        }
      }
    }

    planes[place].set(layout, point, (code >> place) & 1 == 1)
  }
}

const unknown: u8 = 255

// Cells are encoded this many at a time, so that a kind only costs a pass where it occurs.
const stretch = 2048

// Writes each cell's code, or returns false if one has none. It makes a pass for each kind, since
// that loop can be vectorized and a search for each cell can't.
simd fn Palette.encode(edit self, cells: [Cell], edit codes: List<u8>) -> Bool {
  require codes.is_empty()
  claim @extends(old self)
  claim if result {
    codes.size == cells.size and every at in 0..cells.size { @is_code(codes[at], cells[at]) }
  }

  var at = 0
  while at < cells.size {
    invariant every other in 0..codes.size {
      @is_code(codes[other], cells[other]) or (other >= at and codes[other] == unknown)
    }

    if at == codes.size { codes.grow_to(min(at + stretch, cells.size), unknown) }
    end = codes.size
    code = @code_for(cells[at]) else return false
    label(edit codes[at..end], cells[at..end], cells[at], u8(code))
    at += 1 + codes[at + 1..end].find_or_end(unknown)
  }

  true
}

// Adds the kind if it's new. A cell that isn't equal to itself, such as NaN, has no kind.
fn Palette.code_for(edit self, cell: Cell) -> Code? {
  claim @extends(old self)
  claim if result is some(code) { code < @kinds.size and @kinds[code] == cell }

  if cell != cell { return none }
  if @kinds.find(cell) is some(code) { return code }
  if @kinds.size == max_kinds { return none }
  @kinds.push(cell)
  if @kinds.size > 1 << @planes.size { @planes.push(Mask(@layout)) }
  @kinds.size - 1
}

simd fn label<Cell: Equal>(edit codes: [u8], cells: [Cell], kind: Cell, code: u8) {
  require codes.size == cells.size
  claim every at in 0..codes.size {
    codes[at] == if cells[at] == kind { code } else { (old codes)[at] }
  }

  for at in 0..codes.size {
    codes[at] = if cells[at] == kind { code } else { codes[at] }
  }
}

// Starts to fetch the planes from memory, or the first 5 KB of each if they're larger.
pub fn Palette.prefetch(self) {
  for plane in @planes {
    for at in 0..min(plane.words.size, 1280) by block_words { plane.words.prefetch(at) }
  }
}

// Those of some kinds that pass a test. It isn't given any others.
pub fn Palette.kinds_where(self, among: Kinds, passes: fn(Cell) -> Bool) -> Kinds {
  claim every code: Code {
    has_bit32(result, code)
      == (code < @kinds.size and has_bit32(among, code) and passes(@kinds[code]))
  }

  var kinds: Kinds = 0
  for code, kind in @kinds {
    kinds |= u32(Int((among >> code) & 1 == 1 and passes(kind))) << code
  }

  kinds
}

// Whether a mask has just the cells of some kinds.
pub spec fn Palette.selects(self, mask: Mask, kinds: Kinds) -> Bool {
  every word: Int, bit: Int {
    if @layout.touches(word, bit) and @code_at(word, bit) < @kinds.size {
      mask.has(@layout, word, bit) == has_bit32(kinds, @code_at(word, bit))
    }
  }
}

// Marks the cells of some kinds.
pub fn Palette.select(self, kinds: Kinds) -> Mask {
  claim result.fits(@layout) and @selects(result, kinds)

  select_by(@layout, @planes, kinds, @kinds.size)
}

// Splits the first `count` codes by the highest of the planes, until each part is all in or all
// out.
simd fn select_by(layout: Layout, planes: [Mask], kinds: Kinds, count: Size) -> Mask {
  require planes.size <= 5, count <= max_kinds
  decreases planes.size
  claim result.fits(layout)
  claim every word: Int, bit: Int {
    code = code_in(planes, layout, word, bit)
    if layout.touches(word, bit) and code < count {
      result.has(layout, word, bit) == has_bit32(kinds, code)
    }
  }

  if kinds == 0 or kinds == low_bits(count) { return Mask(layout, is_full: kinds != 0) }

  (lower, top) = (planes[..planes.size - 1], planes[planes.size - 1])
  half = 1 << lower.size
  (low, high, high_count) = (kinds & low_bits(half), kinds >> half, max(count - half, 0))
  prove every word: Int, bit: Int {
    code_in(lower, layout, word, bit) < half
      and code_in(planes, layout, word, bit)
        == code_in(lower, layout, word, bit) + if top.has(layout, word, bit) { half } else { 0 }
  } by {
    cases lower.size
  }

  prove every code in 0..half {
    has_bit32(low, code) == has_bit32(kinds, code)
      and has_bit32(high, code) == has_bit32(kinds, code + half)
  }

  var mask = select_by(layout, lower, low, min(count, half))
  if high == low & low_bits(high_count) { return mask }

  if high == 0 {
    mask.combine(top, (own, is_high) => own & ~is_high)
  } else if high == low_bits(high_count) {
    mask.combine(top, (own, is_high) => own | is_high)
  } else {
    var upper = select_by(layout, lower, high, high_count)
    upper.combine(top, (own, is_high) => own & is_high)
    mask.combine(top, (own, is_high) => own & ~is_high)
    mask.combine(upper, (own, other) => own | other)
  }

  mask
}
