// Decides which lumps have so few visible cells that a coarse skin leaves those out.

part specs/specks

import ../rules { Rules }
import ../space { Point, Region, Side }
import ../specs/meaning { is_visible }
import ../volume { Volume, index_of }
import ./cuts { can_be_cut }
import ./walls { any_speck_stays, is_in_a_square, stays_on_a_wall }

// The most visible cells that a lump can have and still be left out.
pub type SpeckLimit = Int where it >= 0

pub data InvalidSpeckLimit { limit: Int }

InvalidSpeckLimit is Shown {
  fn text(self) -> Text { "a speck limit has to be 0 or more, but {@limit} was given" }
}

pub fn check_speck_limit(limit: Int) -> SpeckLimit fails InvalidSpeckLimit {
  SpeckLimit.of(limit) else fail InvalidSpeckLimit { limit }
}

// Whether the visible cells of one of a region's lumps are passed over. They stay if the next chunk
// may hide a face behind one, since there would be a crack.
pub inline fn has_stray_specks<Cell: Owned + Copy + Equal, Look: Owned + Copy + Equal>(
  rules: Rules<Cell, Look>,
  cells: Volume<Cell>,
  region: Region,
  lump: Region,
  limit: SpeckLimit,
) -> Bool {
  require can_be_cut(region), cells.region == region.with_border()
  require not lump.is_empty(), region.has(lump.low), region.has(lump.high)
  claim result == are_stray(rules, cells, region, lump, limit)

  1 <= count_visible(rules, cells, lump) <= limit
    and lump.any(cell => not rules.is_visible(cells.at(cell)))
    and not any_speck_stays(rules, cells, region, lump)
}

fn count_visible<Cell: Owned + Copy + Equal, Look: Owned + Copy + Equal>(
  rules: Rules<Cell, Look>,
  cells: Volume<Cell>,
  box: Region,
) -> Int {
  require not box.is_empty(), cells.region.surrounds(box.low), cells.region.surrounds(box.high)
  claim result == visible_in(rules, cells, box)

  Region { low, high } = box
  var count = 0
  for z in low.z..high.z + 1 {
    invariant count == range_list(low.z, z).sum(at => visible_in_layer(rules, cells, box, at))

    spec before = count
    for y in low.y..high.y + 1 {
      invariant count
        == before + range_list(low.y, y).sum(at => visible_in_row(rules, cells, box, at, z))

      first = index_of(cells.region, Point { ..low, y, z })
      row = cells.items[first..first + (high.x - low.x + 1)]
      proof row_is_counted(rules, cells, box, y, z, row)
      count += row.count(cell => rules.is_visible(cell))
    }
  }

  count
}
