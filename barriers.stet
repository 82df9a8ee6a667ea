// Finds the gaps and walls that decide the size of a fire, and prices a change to each one alone.

import graph
import ./boundaries { Boundary }
import ./failures { FailurePrices }
import ./fires { Fires }
import ./neighbors { Neighbors }
import ./repairs { RepairPrices }
import ./survey { Millimeters, Minutes, Money }

pub data GapFinding {
  first: Size,
  second: Size,
  gap_mm: Millimeters,
  safe_mm: Millimeters,
  loss_if_changed: Money,
}

pub data WallFinding {
  wall: Size,
  // The rating that it takes to stop this fire at this wall.
  needed_minutes: Minutes,
  loss_if_changed: Money,
}

// Each list begins with the one whose change would make the most difference.
pub data Findings { gaps: List<GapFinding> = [], walls: List<WallFinding> = [] }

pub spec fn Findings.has_lowest_loss_first(self) -> Bool {
  (every j in 0..@gaps.size {
    every i in 0..j { @gaps[i].loss_if_changed <= @gaps[j].loss_if_changed }
  })
    and every j in 0..@walls.size {
      every i in 0..j { @walls[i].loss_if_changed <= @walls[j].loss_if_changed }
    }
}

pub spec fn Findings.has_highest_loss_first(self) -> Bool {
  (every j in 0..@gaps.size {
    every i in 0..j { @gaps[i].loss_if_changed >= @gaps[j].loss_if_changed }
  })
    and every j in 0..@walls.size {
      every i in 0..j { @walls[i].loss_if_changed >= @walls[j].loss_if_changed }
    }
}

// For each fire, the gaps and walls that it passes through, each with the worst loss that would be
// left among its areas if that one were made safe.
pub fn find_breached(fires: Fires, crossed: [read Boundary]) -> List<Findings> {
  claim result.size == fires.count(), every found in result { found.has_lowest_loss_first() }

  var crossed_by = List.filled(fires.count(), List<read Boundary>())
  for boundary in crossed { crossed_by[fires.beside(boundary)[0]].push(boundary) }
  List.filled_by(fires.count(), fire => breached_by(fires, fire, crossed_by[fire]))
}

fn breached_by(fires: Fires, fire: Size, crossed: [read Boundary]) -> Findings {
  claim result.has_lowest_loss_first()

  prices = RepairPrices.of(fires, fire, crossed)
  var gaps = breached_gaps(fires, crossed, prices), walls = breached_walls(fires, crossed, prices)
  gaps.sort_by(gap => gap.loss_if_changed)
  walls.sort_by(wall => (wall.loss_if_changed, wall.wall))
  Findings { gaps, walls }
}

// Where a fire passes through a wall, the wall is listed and not the gap.
fn breached_gaps(fires: Fires, crossed: [read Boundary], prices: RepairPrices) -> List<GapFinding> {
  var gaps = List<GapFinding>()
  for boundary in crossed {
    if not boundary.walls.is_empty() { continue }

    loss_if_changed = prices.loss_after(:gap(boundary.pair.first, boundary.pair.second))
    gaps.push(gap_finding(fires, boundary, loss_if_changed))
  }

  gaps
}

fn breached_walls(
  fires: Fires,
  crossed: [read Boundary],
  prices: RepairPrices,
) -> List<WallFinding> {
  var needs = Map<Size, Minutes>()
  for boundary in crossed {
    for wall in boundary.walls {
      if fires.is_too_weak(wall, boundary) {
        note_need(edit needs, wall, fires.needed_at(boundary).wall_minutes)
      }
    }
  }

  needs.map((wall, needed_minutes) => {
    WallFinding { wall, needed_minutes, loss_if_changed: prices.loss_after(:wall(wall)) }
  })
}

// For each fire, the gaps and walls that keep it from the others, each with what the fire would
// cost without it.
pub fn find_holding(fires: Fires, boundaries: [Boundary]) -> List<Findings> {
  claim result.size == fires.count(), every found in result { found.has_highest_loss_first() }

  var prices = FailurePrices.of(fires)
  gaps = holding_gaps(fires, boundaries, edit prices)
  walls = holding_walls(fires, boundaries, edit prices)
  List.filled_by(fires.count(), fire => with_highest_loss_first(gaps[fire], walls[fire]))
}

fn with_highest_loss_first(gaps: [GapFinding], walls: [WallFinding]) -> Findings {
  claim result.has_highest_loss_first()

  Findings {
    gaps: gaps.sorted_by(gap => -gap.loss_if_changed),
    walls: walls.sorted_by(wall => (-wall.loss_if_changed, wall.wall)),
  }
}

// A barely safe gap isn't listed if a wall would hold the fire anyway.
fn holding_gaps(
  fires: Fires,
  boundaries: [Boundary],
  edit prices: FailurePrices,
) -> List<List<GapFinding>> {
  var by_fire = List.filled(fires.count(), List<GapFinding>())
  for boundary in boundaries {
    if not fires.are_parted_at(boundary) { continue }

    is_barely_safe = 0 <= fires.spare_mm(boundary) < fires.site.gap_margin_mm
    if is_barely_safe and not fires.is_walled_off(boundary) {
      joined = fires.beside(boundary)
      gap = gap_finding(fires, boundary, prices.loss_from(fires, joined))
      for fire in joined { by_fire[fire].push(gap) }
    }
  }

  by_fire
}

// A wall fails along its whole length, so a fire may pass through it more than once.
fn holding_walls(
  fires: Fires,
  boundaries: [Boundary],
  edit prices: FailurePrices,
) -> List<List<WallFinding>> {
  var by_fire = List.filled(fires.count(), List<WallFinding>())
  for wall, held in failures.find_held(fires, boundaries) {
    if held.is_empty() { continue }

    var needs = Map<Size, Minutes>(), sets = graph.UnionFind.new()
    for boundary in held {
      [a, b] = fires.beside(boundary)
      _ = sets.union(a, b)
      minutes = fires.needed_at(boundary).wall_minutes
      for fire in [a, b] { note_need(edit needs, fire, minutes) }
    }

    for _, joined in needs.keys().group_by(fire => sets.find(fire)) {
      loss_if_changed = prices.loss_from(fires, joined)
      for fire in joined {
        by_fire[fire].push(WallFinding { wall, needed_minutes: needs[fire], loss_if_changed })
      }
    }
  }

  by_fire
}

// Keeps the highest rating that's needed under each key.
fn note_need(edit needs: Map<Size, Minutes>, key: Size, minutes: Minutes) {
  edit highest = needs.get_or_insert(key, 0)
  highest = max(highest, minutes)
}

fn gap_finding(fires: Fires, boundary: Boundary, loss_if_changed: Money) -> GapFinding {
  Neighbors { first, second, gap_mm } = boundary.pair
  GapFinding { first, second, gap_mm, safe_mm: fires.needed_at(boundary).gap_mm, loss_if_changed }
}
