// Follows a fire's smoke through the walls that leak.

import ./spread { WallIndex }
import ./survey { Money, Percent, Site, Wall }

// The walls that leak. They're found once for a site, so that a fire only looks at those beside it.
pub type LeakIndex { walls: List<Wall>, beside: WallIndex }

pub fn LeakIndex.of(site: Site) -> LeakIndex {
  walls = site.walls.filter(wall => wall.leak_percent is not none)
  beside = WallIndex.of(walls)
  LeakIndex { walls, beside }
}

// For each area, the highest leak among the walls that have the fire on their far side, or else 0.
pub fn follow_smoke(leaks: LeakIndex, burned: [Size], is_burned: [Bool]) -> List<Percent> {
  var reached = Set<Size>()
  for area in burned { reached.extend(leaks.beside.naming(area)) }

  var percents: List<Percent> = List.filled(is_burned.size, 0)
  for at in reached {
    wall = leaks.walls[at]
    percent = wall.leak_percent else panic("the index only has walls that leak")
    if wall.one_side.any(area => is_burned[area]) { raise(edit percents, wall.other_side, percent) }
    if wall.other_side.any(area => is_burned[area]) { raise(edit percents, wall.one_side, percent) }
  }

  percents
}

fn raise(edit percents: List<Percent>, areas: [Size], percent: Percent) {
  for area in areas { percents[area] = max(percents[area], percent) }
}

// That percent of the contents, rounded up. Until it's divided, it may not fit in an Int.
pub fn price(contents: Money, percent: Percent) -> Money {
  Int((i128(contents) * percent + 99) / 100)
}
