// Finds the gaps and walls that decide the size of a fire, and prices a change to each one alone.

import graph
import ./losses { SiteIndex }
import ./spread { Neighbors, Sprinklers }
import ./survey { Millimeters, Minutes, Money, Separation, Site }

pub data GapFinding {
  first: Size,
  second: Size,
  gap_mm: Millimeters,
  safe_mm: Millimeters,
  loss_if_changed: Money,
}

pub data WallFinding {
  wall: Size,
  // The rating that it takes to stop this fire at this wall.
  needed_minutes: Minutes,
  loss_if_changed: Money,
}

// Each list begins with the one whose change would make the most difference.
pub data Findings { gaps: List<GapFinding>, walls: List<WallFinding> }

pub spec fn Findings.has_lowest_loss_first(self) -> Bool {
  (every j in 0..@gaps.size {
    every i in 0..j { @gaps[i].loss_if_changed <= @gaps[j].loss_if_changed }
  })
    and every j in 0..@walls.size {
      every i in 0..j { @walls[i].loss_if_changed <= @walls[j].loss_if_changed }
    }
}

pub spec fn Findings.has_highest_loss_first(self) -> Bool {
  (every j in 0..@gaps.size {
    every i in 0..j { @gaps[i].loss_if_changed >= @gaps[j].loss_if_changed }
  })
    and every j in 0..@walls.size {
      every i in 0..j { @walls[i].loss_if_changed >= @walls[j].loss_if_changed }
    }
}

// All that stands between two neighbors.
pub type Boundary { pair: Neighbors, needed: Separation, walls: [Size], is_crossed: Bool }

pub fn find_boundaries(
  site: Site,
  pairs: [Neighbors],
  between: [List<Size>],
  sprinklers: Sprinklers,
) -> List<Boundary> {
  proved require spread.are_between_each(between, site.walls, pairs)

  List.filled_by(pairs.size, at => {
    pair = pairs[at]
    walls = between[at][..]
    needed = spread.needed_between(site, pair, sprinklers)
    Boundary { pair, needed, walls, is_crossed: spread.fire_crosses(site, walls, pair, sprinklers) }
  })
}

// The gaps and walls that the fire in these areas passes through, each with the worst loss that
// would be left among the areas if it were made safe. `whole_loss` is the fire's as it is.
pub fn find_breached(
  site: Site,
  index: SiteIndex,
  boundaries: [Boundary],
  areas: [Size],
  whole_loss: Money,
) -> Findings {
  proved require site.is_consistent(), index.is_for(site)
  claim result.has_lowest_loss_first()

  burned = Set.of(areas)
  crossed = boundaries.filter(boundary => boundary.is_crossed and burned.has(boundary.pair.first))

  var gaps = List<GapFinding>(), needs = Map<Size, Minutes>(), joined = graph.UnionFind.new()
  var walls_to_try = Set<Size>()
  for boundary in crossed {
    // Most boundaries join areas that earlier ones have joined already, and those need no trial.
    has_way_around = not joined.union(boundary.pair.first, boundary.pair.second)
    if not has_way_around { walls_to_try.extend(boundary.walls) }

    if boundary.walls.is_empty() {
      loss = if has_way_around {
        whole_loss
      } else {
        worst_loss(site, index, areas, crossed, other => other.pair == boundary.pair)
      }

      gaps.push(boundary.gap_finding(loss))
    }

    for wall in boundary.walls {
      if not boundary.is_held_by(site, wall) {
        note_need(edit needs, wall, boundary.needed.wall_minutes)
      }
    }
  }

  var walls = List<WallFinding>()
  for wall, needed_minutes in needs {
    loss_if_changed = if walls_to_try.has(wall) {
      worst_loss(site, index, areas, crossed, other => other.only_fails_at(site, wall))
    } else {
      whole_loss
    }

    walls.push(WallFinding { wall, needed_minutes, loss_if_changed })
  }

  gaps.sort_by(gap => gap.loss_if_changed)
  walls.sort_by(wall => (wall.loss_if_changed, wall.wall))
  Findings { gaps, walls }
}

// For each of the fires, the gaps and walls that keep it from the others, each with what the fire
// would cost without it. A failure is priced once for all of the fires that it would join.
pub fn find_holding(
  site: Site,
  index: SiteIndex,
  boundaries: [Boundary],
  fires: [List<Size>],
) -> List<Findings> {
  proved require site.is_consistent(), index.is_for(site)
  claim result.size == fires.size, every found in result { found.has_highest_loss_first() }

  var fire_of = Map<Size, Size>()
  for fire, areas in fires {
    for area in areas { fire_of[area] = fire }
  }

  var holding = fires.map(_ => Findings { gaps: [], walls: [] })
  var duties = Map<Size, List<Duty>>()
  for boundary in boundaries {
    (a, b) = (fire_of[boundary.pair.first], fire_of[boundary.pair.second])
    if a == b { continue }

    if boundary.spare_mm() < 0 {
      duty = Duty { fires: [a, b], minutes: boundary.needed.wall_minutes }
      for wall in boundary.walls { duties.get_or_insert(wall, []).push(duty) }
    } else if boundary.spare_mm() < site.gap_margin_mm and not boundary.is_walled_off(site) {
      gap = boundary.gap_finding(losses.assess(site, index, fires[a] + fires[b]).total)
      for fire in [a, b] { holding[fire].gaps.push(gap) }
    }
  }

  for wall, its_duties in duties {
    for fire, finding in price_failure(site, index, fires, wall, its_duties) {
      holding[fire].walls.push(finding)
    }
  }

  holding.map(with_highest_loss_first)
}

// Two fires that a wall keeps apart at one boundary, and the rating that it needs there.
data Duty { fires: [Size; 2], minutes: Minutes }

// The wall's finding for each fire that it stops. It fails along its whole length, so a fire may
// pass through it more than once.
fn price_failure(
  site: Site,
  index: SiteIndex,
  fires: [List<Size>],
  wall: Size,
  duties: [Duty],
) -> Map<Size, WallFinding> {
  proved require site.is_consistent(), index.is_for(site)

  var needs = Map<Size, Minutes>(), sets = graph.UnionFind.new()
  for duty in duties {
    _ = sets.union(duty.fires[0], duty.fires[1])
    for fire in duty.fires { note_need(edit needs, fire, duty.minutes) }
  }

  var findings = Map<Size, WallFinding>()
  for _, joined in needs.keys().group_by(fire => sets.find(fire)) {
    loss_if_changed = losses.assess(site, index, joined.flat_map(fire => fires[fire])).total
    for fire in joined {
      findings[fire] = WallFinding { wall, needed_minutes: needs[fire], loss_if_changed }
    }
  }

  findings
}

fn with_highest_loss_first(found: Findings) -> Findings {
  claim result.has_highest_loss_first()

  Findings {
    gaps: found.gaps.sorted_by(gap => -gap.loss_if_changed),
    walls: found.walls.sorted_by(wall => (-wall.loss_if_changed, wall.wall)),
  }
}

// The worst fire among the areas, once the boundaries that are made safe can't be crossed.
fn worst_loss(
  site: Site,
  index: SiteIndex,
  areas: [Size],
  crossed: [Boundary],
  is_made_safe: fn(Boundary) -> Bool,
) -> Money {
  proved require site.is_consistent(), index.is_for(site)

  var sets = graph.UnionFind.new()
  for boundary in crossed {
    if not is_made_safe(boundary) { _ = sets.union(boundary.pair.first, boundary.pair.second) }
  }

  var worst: Money = 0
  for _, part in areas.group_by(area => sets.find(area)) {
    worst = max(worst, losses.assess(site, index, part).total)
  }

  worst
}

// Keeps the highest rating that's needed under each key.
fn note_need(edit needs: Map<Size, Minutes>, key: Size, minutes: Minutes) {
  edit highest = needs.get_or_insert(key, 0)
  highest = max(highest, minutes)
}

// How much wider the gap is than it has to be. This is negative if it's too narrow.
fn Boundary.spare_mm(self) -> Int { @pair.gap_mm - @needed.gap_mm }

fn Boundary.is_walled_off(self, site: Site) -> Bool {
  spread.is_walled_off(site.walls, @walls, @needed.wall_minutes)
}

fn Boundary.is_held_by(self, site: Site, wall: Size) -> Bool {
  spread.withstands(site.walls[wall], @needed.wall_minutes)
}

// The wall is a part of this boundary, and every other part holds.
fn Boundary.only_fails_at(self, site: Site, wall: Size) -> Bool {
  @walls.has(wall) and @walls.all(other => other == wall or @is_held_by(site, other))
}

fn Boundary.gap_finding(self, loss_if_changed: Money) -> GapFinding {
  Neighbors { first, second, gap_mm } = @pair
  GapFinding { first, second, gap_mm, safe_mm: @needed.gap_mm, loss_if_changed }
}
