// Finds the gaps and walls that decide the size of a fire, and prices a change to each one alone.

import graph
import ./losses
import ./spread { Neighbors, Sprinklers }
import ./survey { Millimeters, Minutes, Money, Separation, Site }

pub data GapFinding {
  first: Size,
  second: Size,
  gap_mm: Millimeters,
  safe_mm: Millimeters,
  loss_if_changed: Money,
}

pub data WallFinding {
  wall: Size,
  // The rating that it takes to stop this fire at this wall.
  needed_minutes: Minutes,
  loss_if_changed: Money,
}

// Each list begins with the one whose change would make the most difference.
pub data Findings { gaps: List<GapFinding>, walls: List<WallFinding> }

pub spec fn Findings.has_lowest_loss_first(self) -> Bool {
  (every j in 0..@gaps.size {
    every i in 0..j { @gaps[i].loss_if_changed <= @gaps[j].loss_if_changed }
  })
    and every j in 0..@walls.size {
      every i in 0..j { @walls[i].loss_if_changed <= @walls[j].loss_if_changed }
    }
}

pub spec fn Findings.has_highest_loss_first(self) -> Bool {
  (every j in 0..@gaps.size {
    every i in 0..j { @gaps[i].loss_if_changed >= @gaps[j].loss_if_changed }
  })
    and every j in 0..@walls.size {
      every i in 0..j { @walls[i].loss_if_changed >= @walls[j].loss_if_changed }
    }
}

// All that stands between two neighbors.
pub type Boundary { pair: Neighbors, needed: Separation, walls: List<Size>, is_crossed: Bool }

pub fn find_boundaries(site: Site, pairs: [Neighbors], sprinklers: Sprinklers) -> List<Boundary> {
  pairs.map(pair => {
    var walls = List<Size>()
    for at, wall in site.walls {
      if spread.separates(wall, pair) { walls.push(at) }
    }

    needed = spread.needed_between(site, pair, sprinklers)
    Boundary { pair, needed, walls, is_crossed: spread.fire_crosses(site, pair, sprinklers) }
  })
}

// The gaps and walls that the fire in these areas passes through, each with the worst loss that
// would be left among the areas if it were made safe.
pub fn find_breached(site: Site, boundaries: [Boundary], areas: [Size]) -> Findings {
  proved require site.is_consistent()
  claim result.has_lowest_loss_first()

  burned = Set.of(areas)
  crossed = boundaries.filter(boundary => boundary.is_crossed and burned.has(boundary.pair.first))

  whole_loss = losses.assess(site, areas).total
  var gaps = List<GapFinding>(), needs = Map<Size, Minutes>(), joined = graph.UnionFind.new()
  for boundary in crossed {
    // Most gaps join areas that earlier boundaries have joined already, and those need no trial.
    has_way_around = not joined.union(boundary.pair.first, boundary.pair.second)
    if boundary.walls.is_empty() {
      loss = if has_way_around {
        whole_loss
      } else {
        worst_loss(site, areas, crossed, other => other.pair == boundary.pair)
      }

      gaps.push(boundary.gap_finding(loss))
    }

    for wall in boundary.walls {
      if not boundary.is_held_by(site, wall) { note_need(edit needs, wall, boundary) }
    }
  }

  var walls = List<WallFinding>()
  for wall, needed_minutes in needs {
    loss_if_changed = worst_loss(site, areas, crossed, other => other.only_fails_at(site, wall))
    walls.push(WallFinding { wall, needed_minutes, loss_if_changed })
  }

  gaps.sort_by(gap => gap.loss_if_changed)
  walls.sort_by(wall => (wall.loss_if_changed, wall.wall))
  Findings { gaps, walls }
}

// The gaps and walls that keep the fire in these areas out of the other groups, each with what the
// fire would cost without it.
pub fn find_holding(
  site: Site,
  boundaries: [Boundary],
  groups: [List<Size>],
  areas: [Size],
) -> Findings {
  proved require site.is_consistent()
  claim result.has_highest_loss_first()

  burned = Set.of(areas)
  var gaps = List<GapFinding>(), needs = Map<Size, Minutes>()
  for boundary in boundaries {
    if not boundary.leads_out_of(burned) { continue }

    if boundary.spare_mm() < 0 {
      for wall in boundary.walls { note_need(edit needs, wall, boundary) }
    } else if boundary.spare_mm() < site.gap_margin_mm and not boundary.is_walled_off(site) {
      gaps.push(boundary.gap_finding(wider_loss(site, groups, areas, [boundary])))
    }
  }

  var walls = List<WallFinding>()
  for wall, needed_minutes in needs {
    opened = boundaries.filter(boundary => boundary.walls.has(wall) and boundary.spare_mm() < 0)
    loss_if_changed = wider_loss(site, groups, areas, opened)
    walls.push(WallFinding { wall, needed_minutes, loss_if_changed })
  }

  gaps.sort_by(gap => -gap.loss_if_changed)
  walls.sort_by(wall => (-wall.loss_if_changed, wall.wall))
  Findings { gaps, walls }
}

// The loss once the fire in these areas has taken each group that the opened boundaries lead it to.
fn wider_loss(site: Site, groups: [List<Size>], areas: [Size], opened: [Boundary]) -> Money {
  proved require site.is_consistent()

  var burned = Set.of(areas)
  while opened.first_where(boundary => boundary.leads_out_of(burned)) is some(way_out) {
    next = if burned.has(way_out.pair.first) { way_out.pair.second } else { way_out.pair.first }
    burned.extend(groups.first_where(group => group.has(next)) else panic("each area has a group"))
  }

  losses.assess(site, burned.keys()).total
}

// The worst fire among the areas, once the boundaries that are made safe can't be crossed.
fn worst_loss(
  site: Site,
  areas: [Size],
  crossed: [Boundary],
  is_made_safe: fn(Boundary) -> Bool,
) -> Money {
  proved require site.is_consistent()

  var sets = graph.UnionFind.new()
  for boundary in crossed {
    if not is_made_safe(boundary) { _ = sets.union(boundary.pair.first, boundary.pair.second) }
  }

  var worst: Money = 0
  for _, part in areas.group_by(area => sets.find(area)) {
    worst = max(worst, losses.assess(site, part).total)
  }

  worst
}

fn note_need(edit needs: Map<Size, Minutes>, wall: Size, boundary: Boundary) {
  edit minutes = needs.get_or_insert(wall, 0)
  minutes = max(minutes, boundary.needed.wall_minutes)
}

fn Boundary.leads_out_of(self, areas: Set<Size>) -> Bool {
  areas.has(@pair.first) != areas.has(@pair.second)
}

// How much wider the gap is than it has to be. This is negative if it's too narrow.
fn Boundary.spare_mm(self) -> Int { @pair.gap_mm - @needed.gap_mm }

fn Boundary.is_walled_off(self, site: Site) -> Bool {
  not @walls.is_empty() and @walls.all(wall => @is_held_by(site, wall))
}

fn Boundary.is_held_by(self, site: Site, wall: Size) -> Bool {
  spread.withstands(site.walls[wall], @needed.wall_minutes)
}

// The wall is a part of this boundary, and every other part holds.
fn Boundary.only_fails_at(self, site: Site, wall: Size) -> Bool {
  @walls.has(wall) and @walls.all(other => other == wall or @is_held_by(site, other))
}

fn Boundary.gap_finding(self, loss_if_changed: Money) -> GapFinding {
  Neighbors { first, second, gap_mm } = @pair
  GapFinding { first, second, gap_mm, safe_mm: @needed.gap_mm, loss_if_changed }
}
