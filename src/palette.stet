// An index of a chunk that has only a few kinds of cell. With it, a skin can ask the rules about
// each kind and not each cell, and needs nothing from the chunk's neighbors.

import ./layout { Layout, block_words }
import ./mask { Mask, low_bits }
import ./space { Point, Region }
import ./volume { Volume }

// The rules are asked about every pair of kinds, so many more would cost what they save.
const max_kinds = 32

// A kind's position in its palette.
pub type Code = Int where 0 <= it < max_kinds

// A set of kinds, with a bit for each code.
pub type Kinds = u32

// Covers a region and its border. Each plane has one bit of every cell's code, from the lowest. A
// kind keeps its code even if all of its cells are replaced.
pub type Palette<Cell: Owned + Copy + Equal> {
  pub readonly layout: Layout,
  pub readonly kinds: List<Cell>,
  pub readonly inside: Kinds,  // Leaves out those that have only been in the border.
  pub readonly planes: List<Mask>,
}

pub fn Palette.new(region: Region, background: Cell) -> Palette<Cell> {
  Palette { layout: Layout(region), kinds: [background], inside: 0, planes: [] }
}

// Records a box of cells. Returns false if that makes too many kinds, and the palette is then out
// of date.
pub simd fn Palette.paint(edit self, cells: Volume<Cell>) -> Bool {
  if cells.items is [cell] { return @set(cells.region.low, cell) }

  // Noise runs out of codes here, before any real work is done.
  for cell in cells.items.first_items(2 * max_kinds) {
    if @code_for(cell) is none { return false }
  }

  var codes = List<u8>()
  codes.reserve_exact(cells.items.size)
  found = @encode(cells.items, edit codes) else return false
  inner = @layout.region.overlap(cells.region)
  if inner == @layout.region { @inside = 0 }
  if not inner.is_empty() { @inside |= found }
  for place, edit plane in @planes {
    value = u8(1 << place)
    plane.paint(@layout, cells.region, codes, code => code & value != 0)
  }

  true
}

fn Palette.set(edit self, point: Point, cell: Cell) -> Bool {
  code = @code_for(cell) else return false
  if @layout.region.has(point) { @inside |= u32(1) << code }
  for place, edit plane in @planes { plane.set(@layout, point, (code >> place) & 1 == 1) }
  true
}

const unknown: u8 = 255

// Cells are encoded this many at a time, so that a kind only costs a pass where it occurs.
const stretch = 2048

// Writes each cell's code, and returns the kinds that it found. It makes a pass for each kind,
// since that loop can be vectorized and a search for each cell can't.
simd fn Palette.encode(edit self, cells: [Cell], edit codes: List<u8>) -> Kinds? {
  var found: Kinds = 0
  for start in 0..cells.size by stretch {
    end = min(start + stretch, cells.size)
    codes.grow_to(end, unknown)
    var at = start
    while at < end {
      code = try @code_for(cells[at])
      found |= u32(1) << code
      label(edit codes[at..end], cells[at..end], cells[at], u8(code))
      at += codes[at..end].find_or_end(unknown)
    }
  }

  found
}

// Adds the kind if it's new. A cell that isn't equal to itself, such as NaN, has no kind.
fn Palette.code_for(edit self, cell: Cell) -> Code? {
  if cell != cell { return none }
  if @kinds.find(cell) is some(code) { return code }
  if @kinds.size == max_kinds { return none }
  @kinds.push(cell)
  if @kinds.size > 1 << @planes.size { @planes.push(Mask(@layout)) }
  @kinds.size - 1
}

simd fn label<Cell: Equal>(edit codes: [u8], cells: [Cell], kind: Cell, code: u8) {
  require codes.size == cells.size

  for at in 0..codes.size {
    codes[at] = if cells[at] == kind { code } else { codes[at] }
  }
}

// Starts to fetch the planes from memory, or the first 5 KB of each if they're larger.
pub fn Palette.prefetch(self) {
  for plane in @planes {
    for at in 0..min(plane.words.size, 1280) by block_words { plane.words.prefetch(at) }
  }
}

pub fn Palette.all(self) -> Kinds { u32((1 << @kinds.size) - 1) }

pub fn Palette.kinds_where(self, passes: fn(Cell) -> Bool) -> Kinds {
  var kinds: Kinds = 0
  for code, kind in @kinds { kinds |= u32(Int(passes(kind))) << code }
  kinds
}

// Marks the cells of some kinds.
pub fn Palette.select(self, kinds: Kinds) -> Mask { @select_by(@planes, kinds, @all()) }

// Splits the codes in `among` by the highest of the planes, until each part is all in or all out.
simd fn Palette.select_by(self, planes: [Mask], kinds: Kinds, among: Kinds) -> Mask {
  decreases planes.size

  if kinds == 0 or kinds == among { return Mask(@layout, is_full: kinds != 0) }

  lower = planes[..planes.size - 1]
  half = 1 << lower.size
  (low, all_low) = (kinds & low_bits(half), among & low_bits(half))
  (high, all_high) = (kinds >> half, among >> half)
  var mask = @select_by(lower, low, all_low)
  if high == low & all_high { return mask }

  top = planes[lower.size]
  if high == 0 {
    mask.combine(top, (own, is_high) => own & ~is_high)
  } else if high == all_high {
    mask.combine(top, (own, is_high) => own | is_high)
  } else {
    var upper = @select_by(lower, high, all_high)
    upper.combine(top, (own, is_high) => own & is_high)
    mask.combine(top, (own, is_high) => own & ~is_high)
    mask.combine(upper, (own, other) => own | other)
  }

  mask
}
