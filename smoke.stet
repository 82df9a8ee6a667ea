// Follows a fire's smoke through the walls that leak.

part proofs/smoke

import ./faces { Face, FaceIndex }
import ./survey { Money, Percent, Site, Wall }

// The area is on one side of the wall, and something on the other side has burned.
spec fn faces_fire(wall: Wall, is_burned: [Bool], area: Size) -> Bool {
  (wall.other_side.has(area) and any far in wall.one_side { is_burned.get(far) == true })
    or (wall.one_side.has(area) and any far in wall.other_side { is_burned.get(far) == true })
}

spec fn let_through(wall: Wall, is_burned: [Bool], area: Size) -> Int {
  if faces_fire(wall, is_burned, area) { wall.leak_percent else 0 } else { 0 }
}

// The percent of its contents that an area would lose to smoke. The wall that leaks most decides.
pub spec fn percent_spoiled(walls: [Wall], is_burned: [Bool], area: Size) -> Int {
  claim 0 <= result <= 100
  claim every wall in walls { let_through(wall, is_burned, area) <= result }
  claim result == 0 or any wall in walls { let_through(wall, is_burned, area) == result }

  last = walls.last() else return 0
  max(percent_spoiled(walls[..walls.size - 1], is_burned, area), let_through(last, is_burned, area))
}

// The walls that leak. They're found once for a site, so that a fire only looks at those beside it.
pub type LeakIndex { walls: List<Wall>, beside: FaceIndex }

pub spec fn LeakIndex.is_for(self, site: Site) -> Bool {
  opaque

  (every wall in @walls { site.walls.has(wall) })
    and (every wall in site.walls { wall.leak_percent is none or @walls.has(wall) })
    and @beside.is_for(@walls)
}

pub fn LeakIndex.of(site: Site) -> LeakIndex {
  claim result.is_for(site)

  walls = site.walls.filter(wall => wall.leak_percent is not none)
  beside = FaceIndex.of(walls)
  LeakIndex { walls, beside }
}

pub fn LeakIndex.count_beside(self, area: Size) -> Size { @beside.faces_of(area).size }

// The faces of the leaking walls that name a burned area.
fn LeakIndex.reached_by(self, is_burned: [Bool]) -> List<Face> {
  proved require @beside.is_for(@walls)
  claim every face: Face {
    result.has(face)
      == any area in 0..is_burned.size { is_burned[area] and face.names(@walls, area) }
  }

  var reached = Set<Face>()
  for area, is_alight in is_burned {
    if is_alight { reached.extend(@beside.faces_of(area)) }
  }

  reached.keys()
}

// For each area, the highest leak among the walls that have the fire on their far side, or else 0.
pub fn follow_smoke(site: Site, leaks: LeakIndex, is_burned: [Bool]) -> List<Percent> {
  proved require leaks.is_for(site)
  claim result.size == site.areas.size
  claim every area, percent in result { percent == percent_spoiled(site.walls, is_burned, area) }

  var percents: List<Percent> = List.filled(site.areas.size, 0)
  reached = leaks.reached_by(is_burned)
  for next, face in reached {
    invariant every area, percent in percents {
      percent <= percent_spoiled(site.walls, is_burned, area)
    }

    invariant every done in reached[..next] {
      every area, percent in percents {
        if done.has_beyond(leaks.walls, area) {
          (leaks.walls[done.wall].leak_percent else 0) <= percent
        }
      }
    }

    percent = leaks.walls[face.wall].leak_percent else panic("the index only has walls that leak")
    raise(edit percents, face.areas_beyond(leaks.walls), percent)
  }

  prove every at, wall in leaks.walls {
    every area, percent in percents { let_through(wall, is_burned, area) <= percent }
  } by {
    prove if wall.one_side.any(far => is_burned.get(far) == true) {
      reached.has(Face { wall: at, is_one_side: true })
    }

    prove if wall.other_side.any(far => is_burned.get(far) == true) {
      reached.has(Face { wall: at, is_one_side: false })
    }
  }

  percents
}

fn raise(edit percents: List<Percent>, areas: [Size], least: Percent) {
  claim percents.size == (old percents).size
  claim every area, percent in percents {
    percent == max((old percents)[area], if areas.has(area) { least } else { 0 })
  }

  for area in areas { percents[area] = max(percents[area], least) }
}

pub spec fn value_spoiled(contents: Int, percent: Int) -> Int { (contents * percent).ceil_div(100) }

// That percent of the contents, rounded up. Until it's divided, it may not fit in an Int.
pub fn price(contents: Money, percent: Percent) -> Money {
  claim result == value_spoiled(contents, percent)
  claim result <= contents

  Int((i128(contents) * percent + 99) / 100)
}

// A wall that leaks stands between the area and one that has burned.
pub spec fn has_a_way_in(walls: [Wall], burned: [Size], area: Size) -> Bool {
  any wall in walls {
    wall.leak_percent is not none and any alight in burned {
      (wall.one_side.has(alight) and wall.other_side.has(area))
        or (wall.other_side.has(alight) and wall.one_side.has(area))
    }
  }
}

// The same walls stand in the same places, and none has a new leak or a higher percent.
pub spec fn leak_no_more(walls: [Wall], others: [Wall]) -> Bool {
  walls.size == others.size and every at, wall in walls {
    wall.one_side == others[at].one_side
      and wall.other_side == others[at].other_side
      and (wall.leak_percent else 0) <= (others[at].leak_percent else 0)
  }
}
