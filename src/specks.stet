// Decides which lumps have so few visible cells that a coarse skin leaves those out.

import ./rules { Rules }
import ./seams { is_relied_on }
import ./space { Point, Region }
import ./volume { Volume, index_of }

// The most visible cells that a lump can have and still be left out.
pub type SpeckLimit = Int where it >= 0

pub data InvalidSpeckLimit { limit: Int }

InvalidSpeckLimit is Shown {
  fn text(self) -> Text { "a speck limit has to be 0 or more, but {@limit} was given" }
}

pub fn check_speck_limit(limit: Int) -> SpeckLimit fails InvalidSpeckLimit {
  SpeckLimit.of(limit) else fail InvalidSpeckLimit { limit }
}

// Whether the visible cells of one of a region's lumps are passed over. They stay if the next chunk
// may hide a face behind one, since there would be a crack.
pub inline fn has_stray_specks<Cell: Owned + Copy + Equal, Look: Owned + Copy + Equal>(
  rules: Rules<Cell, Look>,
  cells: Volume<Cell>,
  region: Region,
  lump: Region,
  limit: SpeckLimit,
) -> Bool {
  limit > 0
    and 1 <= count_visible(rules, cells, lump) <= limit
    and lump.any(cell => not rules.has_any_look(cells.at(cell)))
    and not lump.any(cell => is_relied_on(rules, cells, region, cell))
}

fn count_visible<Cell: Owned + Copy + Equal, Look: Owned + Copy + Equal>(
  rules: Rules<Cell, Look>,
  cells: Volume<Cell>,
  box: Region,
) -> Int {
  Region { low, high } = box
  var count = 0
  for z in low.z..high.z + 1 {
    for y in low.y..high.y + 1 {
      first = index_of(cells.region, Point { ..low, y, z })
      row = cells.items[first..first + (high.x - low.x + 1)]
      count += row.count(cell => rules.has_any_look(cell))
    }
  }

  count
}
