// Finds the gaps and walls that decide the size of a fire, and prices a change to each one alone.

import graph
import ./blocks { Block }
import ./boundaries { Boundary }
import ./fires { Fires }
import ./losses { SiteIndex }
import ./repairs { RepairPrices }
import ./spread { Neighbors }
import ./survey { Millimeters, Minutes, Money, Site }

pub data GapFinding {
  first: Size,
  second: Size,
  gap_mm: Millimeters,
  safe_mm: Millimeters,
  loss_if_changed: Money,
}

pub data WallFinding {
  wall: Size,
  // The rating that it takes to stop this fire at this wall.
  needed_minutes: Minutes,
  loss_if_changed: Money,
}

// Each list begins with the one whose change would make the most difference.
pub data Findings { gaps: List<GapFinding>, walls: List<WallFinding> }

pub spec fn Findings.has_lowest_loss_first(self) -> Bool {
  (every j in 0..@gaps.size {
    every i in 0..j { @gaps[i].loss_if_changed <= @gaps[j].loss_if_changed }
  })
    and every j in 0..@walls.size {
      every i in 0..j { @walls[i].loss_if_changed <= @walls[j].loss_if_changed }
    }
}

pub spec fn Findings.has_highest_loss_first(self) -> Bool {
  (every j in 0..@gaps.size {
    every i in 0..j { @gaps[i].loss_if_changed >= @gaps[j].loss_if_changed }
  })
    and every j in 0..@walls.size {
      every i in 0..j { @walls[i].loss_if_changed >= @walls[j].loss_if_changed }
    }
}

// For each fire, the gaps and walls that it passes through, each with the worst loss that would be
// left among its areas if that one were made safe.
pub fn find_breached(fires: Fires, crossed: [read Boundary]) -> List<Findings> {
  claim result.size == fires.count(), every found in result { found.has_lowest_loss_first() }

  var crossed_by = List.filled(fires.count(), List<read Boundary>())
  for boundary in crossed { crossed_by[fires.beside(boundary)[0]].push(boundary) }
  List.filled_by(fires.count(), fire => breached_by(fires, fire, crossed_by[fire]))
}

fn breached_by(fires: Fires, fire: Size, crossed: [read Boundary]) -> Findings {
  claim result.has_lowest_loss_first()

  prices = RepairPrices.of(fires, fire, crossed)
  var gaps = breached_gaps(fires, crossed, prices), walls = breached_walls(fires, crossed, prices)
  gaps.sort_by(gap => gap.loss_if_changed)
  walls.sort_by(wall => (wall.loss_if_changed, wall.wall))
  Findings { gaps, walls }
}

// Where a fire passes through a wall, the wall is listed and not the gap.
fn breached_gaps(fires: Fires, crossed: [read Boundary], prices: RepairPrices) -> List<GapFinding> {
  var gaps = List<GapFinding>()
  for boundary in crossed {
    if not boundary.walls.is_empty() { continue }

    loss_if_changed = prices.loss_after(:gap(boundary.pair.first, boundary.pair.second))
    gaps.push(gap_finding(fires, boundary, loss_if_changed))
  }

  gaps
}

fn breached_walls(
  fires: Fires,
  crossed: [read Boundary],
  prices: RepairPrices,
) -> List<WallFinding> {
  var needs = Map<Size, Minutes>()
  for boundary in crossed {
    for wall in boundary.walls {
      if fires.is_too_weak(wall, boundary) {
        note_need(edit needs, wall, fires.needed_at(boundary).wall_minutes)
      }
    }
  }

  needs.map((wall, needed_minutes) => {
    WallFinding { wall, needed_minutes, loss_if_changed: prices.loss_after(:wall(wall)) }
  })
}

// For each fire, the gaps and walls that keep it from the others, each with what the fire would
// cost without it. A failure is priced once for all of the fires that it would join.
pub fn find_holding(fires: Fires, boundaries: [Boundary]) -> List<Findings> {
  claim result.size == fires.count(), every found in result { found.has_highest_loss_first() }

  site = fires.site
  index = fires.index
  var holding = List.filled(fires.count(), Findings { gaps: [], walls: [] })
  var duties = Map<Size, List<Duty>>()
  alone =
    List.filled_by(fires.count(), at => Block.of(index, fires.areas[at], fires.lost[at].property))
  var prices = JointPrices { fires: alone, known: Map() }
  for boundary in boundaries {
    [a, b] = fires.beside(boundary)
    if a == b { continue }

    needed = fires.needed_at(boundary)
    spare_mm = boundary.pair.gap_mm - needed.gap_mm
    if spare_mm < 0 {
      duty = Duty { fires: [a, b], minutes: needed.wall_minutes }
      for wall in boundary.walls {
        // A slab has the same duty at room after room.
        edit its_duties = duties.get_or_insert(wall, [])
        if its_duties.last() != duty { its_duties.push(duty) }
      }
    } else if spare_mm < site.gap_margin_mm
        and not spread.is_walled_off(site.walls, boundary.walls, needed.wall_minutes) {
      gap = gap_finding(fires, boundary, prices.of(site, index, [a, b]))
      for fire in [a, b] { holding[fire].gaps.push(gap) }
    }
  }

  for wall, its_duties in duties {
    for fire, finding in price_failure(site, index, edit prices, wall, its_duties) {
      holding[fire].walls.push(finding)
    }
  }

  holding.map(with_highest_loss_first)
}

// What fires would cost together. Many walls may part the same two floors, so each answer is kept.
type JointPrices { fires: List<Block>, known: Map<List<Size>, Money> }

fn JointPrices.of(edit self, site: Site, index: SiteIndex, joined: [Size]) -> Money {
  proved require site.is_consistent(), index.is_for(site)

  @known.get_or_insert_by(joined.sorted(), () => blocks.total(site, index, @fires, joined))
}

// Two fires that a wall keeps apart at one boundary, and the rating that it needs there.
data Duty { fires: [Size; 2], minutes: Minutes }

// The wall's finding for each fire that it stops. It fails along its whole length, so a fire may
// pass through it more than once.
fn price_failure(
  site: Site,
  index: SiteIndex,
  edit prices: JointPrices,
  wall: Size,
  duties: [Duty],
) -> Map<Size, WallFinding> {
  proved require site.is_consistent(), index.is_for(site)

  var needs = Map<Size, Minutes>(), sets = graph.UnionFind.new()
  for duty in duties {
    _ = sets.union(duty.fires[0], duty.fires[1])
    for fire in duty.fires { note_need(edit needs, fire, duty.minutes) }
  }

  var findings = Map<Size, WallFinding>()
  for _, joined in needs.keys().group_by(fire => sets.find(fire)) {
    loss_if_changed = prices.of(site, index, joined)
    for fire in joined {
      findings[fire] = WallFinding { wall, needed_minutes: needs[fire], loss_if_changed }
    }
  }

  findings
}

fn with_highest_loss_first(found: Findings) -> Findings {
  claim result.has_highest_loss_first()

  Findings {
    gaps: found.gaps.sorted_by(gap => -gap.loss_if_changed),
    walls: found.walls.sorted_by(wall => (-wall.loss_if_changed, wall.wall)),
  }
}

// Keeps the highest rating that's needed under each key.
fn note_need(edit needs: Map<Size, Minutes>, key: Size, minutes: Minutes) {
  edit highest = needs.get_or_insert(key, 0)
  highest = max(highest, minutes)
}

fn gap_finding(fires: Fires, boundary: Boundary, loss_if_changed: Money) -> GapFinding {
  Neighbors { first, second, gap_mm } = boundary.pair
  GapFinding { first, second, gap_mm, safe_mm: fires.needed_at(boundary).gap_mm, loss_if_changed }
}
