// Decides where a fire can pass from one area to another.

import ./boundaries { Boundary, separates }
import ./geometry
import ./neighbors { Neighbors, are_measured, are_near, lists_all_before }
import ./survey { Area, Minutes, Separation, Site, Wall }

pub type Sprinklers = working | failed

// The boundaries that a fire can pass.
pub fn find_crossed(
  site: Site,
  boundaries: [Boundary],
  sprinklers: Sprinklers,
) -> List<read Boundary> {
  proved require every boundary in boundaries { boundary.is_for(site.walls) }
  claim result.map(boundary => boundary.pair)
    == crossings_among(site, boundaries.map(boundary => boundary.pair), sprinklers)

  var crossed = List<read Boundary>()
  for boundary in boundaries {
    if fire_crosses(site, boundary, sprinklers) { crossed.push(boundary) }
  }

  crossed
}

pub spec fn crossings_among(site: Site, pairs: [Neighbors], sprinklers: Sprinklers) -> [Neighbors] {
  pairs.filter(pair => is_crossing(site, pair, sprinklers))
}

// The gap is too narrow for one of the areas, and there's no wall or a section of it is too weak.
pub spec fn is_crossing(site: Site, pair: Neighbors, sprinklers: Sprinklers) -> Bool {
  is_too_close(site, pair, sprinklers) and lacks_a_wall(site, pair, sprinklers)
}

spec fn lacks_a_wall(site: Site, pair: Neighbors, sprinklers: Sprinklers) -> Bool {
  minutes = max(
    table_entry(site, pair.first, sprinklers)?.wall_minutes else 0,
    table_entry(site, pair.second, sprinklers)?.wall_minutes else 0,
  )
  (every wall in site.walls { not separates(wall, pair) }) or any wall in site.walls {
    separates(wall, pair)
      and (wall.rating_minutes is none or wall.rating_minutes is some(rating) and rating < minutes)
  }
}

spec fn is_too_close(site: Site, pair: Neighbors, sprinklers: Sprinklers) -> Bool {
  (table_entry(site, pair.first, sprinklers) is some(a) and pair.gap_mm < a.gap_mm)
    or (table_entry(site, pair.second, sprinklers) is some(b) and pair.gap_mm < b.gap_mm)
}

// The same two rules, stated of the survey itself and not of a gap that the library has measured.
pub spec fn can_spread(site: Site, first: Size, second: Size, sprinklers: Sprinklers) -> Bool {
  stand_too_close(site, first, second, sprinklers)
    and lacks_a_wall(site, Neighbors { first, second, gap_mm: 0 }, sprinklers)
}

pub spec fn stand_too_close(site: Site, first: Size, second: Size, sprinklers: Sprinklers) -> Bool {
  site.areas.get(first) is some(a)
    and site.areas.get(second) is some(b)
    and geometry.are_nearer(a.outline, b.outline, safe_gap(site, first, second, sprinklers))
}

pub spec fn safe_gap(site: Site, first: Size, second: Size, sprinklers: Sprinklers) -> Int {
  max(
    table_entry(site, first, sprinklers)?.gap_mm else 0,
    table_entry(site, second, sprinklers)?.gap_mm else 0,
  )
}

// The crossings among the neighbors are just the places where a fire can spread.
pub proof fn crossings_are_exact(site: Site, pairs: [Neighbors], sprinklers: Sprinklers) {
  require site.is_consistent(), are_measured(pairs, site.areas)
  require lists_all_before(pairs, site.areas, site.hazards, site.gap_margin_mm, site.areas.size, 0)
  claim every pair in crossings_among(site, pairs, sprinklers) {
    pair.first < pair.second < site.areas.size
      and can_spread(site, pair.first, pair.second, sprinklers)
  }

  claim every a in 0..site.areas.size {
    every b in a + 1..site.areas.size {
      if can_spread(site, a, b, sprinklers) {
        any pair in crossings_among(site, pairs, sprinklers) {
          pair.first == a and pair.second == b
        }
      }
    }
  }

  prove every pair in pairs {
    is_crossing(site, pair, sprinklers) == can_spread(site, pair.first, pair.second, sprinklers)
  } by {
    (a, b) = (site.areas[pair.first].outline, site.areas[pair.second].outline)
    geometry.nearer_is_less_than_gap(
      a,
      b,
      pair.gap_mm,
      safe_gap(site, pair.first, pair.second, sprinklers),
    )
  }

  prove every a in 0..site.areas.size {
    every b in a + 1..site.areas.size {
      if stand_too_close(site, a, b, sprinklers) {
        are_near(site.areas[a], site.areas[b], site.hazards, site.gap_margin_mm)
      }
    }
  } by {
    reach_mm = safe_gap(site, a, b, :failed) + site.gap_margin_mm
    geometry.nearer_is_monotonic(
      site.areas[a].outline,
      site.areas[b].outline,
      safe_gap(site, a, b, sprinklers),
      reach_mm,
    )
  }
}

spec fn table_entry(site: Site, at: Size, sprinklers: Sprinklers) -> Separation? {
  area = try site.areas.get(at)
  hazard = try site.hazards.get(area.hazard)
  if sprinklers is :failed or not area.has_sprinklers {
    hazard.unsprinklered
  } else {
    hazard.sprinklered
  }
}

fn fire_crosses(site: Site, boundary: Boundary, sprinklers: Sprinklers) -> Bool {
  proved require boundary.is_for(site.walls)
  claim result == is_crossing(site, boundary.pair, sprinklers)

  needed = needed_between(site, boundary.pair, sprinklers)
  boundary.pair.gap_mm < needed.gap_mm
    and not is_walled_off(site.walls, boundary.walls, needed.wall_minutes)
}

// A fire could start on either side, so the more demanding area decides.
pub fn needed_between(site: Site, pair: Neighbors, sprinklers: Sprinklers) -> Separation {
  a = needed_by(site, site.areas[pair.first], sprinklers)
  b = needed_by(site, site.areas[pair.second], sprinklers)
  Separation { gap_mm: max(a.gap_mm, b.gap_mm), wall_minutes: max(a.wall_minutes, b.wall_minutes) }
}

fn needed_by(site: Site, area: Area, sprinklers: Sprinklers) -> Separation {
  hazard = site.hazards[area.hazard]
  is_protected = area.has_sprinklers and sprinklers is :working
  if is_protected { hazard.sprinklered } else { hazard.unsprinklered }
}

// Several walls between the same two areas are sections of one boundary, so each has to hold.
pub fn is_walled_off(walls: [Wall], between: [Size], minutes: Minutes) -> Bool {
  // One wall of unknown rating is enough to let the fire through.
  claim if between.any(at => walls.get(at) is some(wall) and wall.rating_minutes is none) {
    not result
  }

  not between.is_empty() and between.all(at => withstands(walls[at], minutes))
}

pub fn withstands(wall: Wall, minutes: Minutes) -> Bool {
  wall.rating_minutes is some(rating) and rating >= minutes
}
