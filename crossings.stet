// What the claims mean by a fire passing from one area to another. None of this is built.

part of spread

pub spec fn crossings_among(site: Site, pairs: [Neighbors], sprinklers: Sprinklers) -> [Neighbors] {
  pairs.filter(pair => is_crossing(site, pair, sprinklers))
}

// The gap is too narrow for one of the areas, and there's no wall or a section of it is too weak.
pub spec fn is_crossing(site: Site, pair: Neighbors, sprinklers: Sprinklers) -> Bool {
  is_too_close(site, pair, sprinklers) and lacks_a_wall(site, pair.first, pair.second, sprinklers)
}

spec fn lacks_a_wall(site: Site, first: Size, second: Size, sprinklers: Sprinklers) -> Bool {
  minutes = max(
    table_entry(site, first, sprinklers)?.wall_minutes else 0,
    table_entry(site, second, sprinklers)?.wall_minutes else 0,
  )
  (every wall in site.walls { not separates(wall, first, second) }) or any wall in site.walls {
    separates(wall, first, second)
      and (wall.rating_minutes is none or wall.rating_minutes is some(rating) and rating < minutes)
  }
}

spec fn is_too_close(site: Site, pair: Neighbors, sprinklers: Sprinklers) -> Bool {
  (table_entry(site, pair.first, sprinklers) is some(a) and pair.gap_mm < a.gap_mm)
    or (table_entry(site, pair.second, sprinklers) is some(b) and pair.gap_mm < b.gap_mm)
}

// The same two rules, stated of the survey itself and not of a gap that the library has measured.
pub spec fn can_spread(site: Site, first: Size, second: Size, sprinklers: Sprinklers) -> Bool {
  stand_too_close(site, first, second, sprinklers) and lacks_a_wall(site, first, second, sprinklers)
}

pub spec fn stand_too_close(site: Site, first: Size, second: Size, sprinklers: Sprinklers) -> Bool {
  site.areas.get(first) is some(a)
    and site.areas.get(second) is some(b)
    and geometry.are_nearer(a.outline, b.outline, safe_gap(site, first, second, sprinklers))
}

pub spec fn safe_gap(site: Site, first: Size, second: Size, sprinklers: Sprinklers) -> Int {
  max(
    table_entry(site, first, sprinklers)?.gap_mm else 0,
    table_entry(site, second, sprinklers)?.gap_mm else 0,
  )
}

spec fn table_entry(site: Site, at: Size, sprinklers: Sprinklers) -> Separation? {
  area = try site.areas.get(at)
  hazard = try site.hazards.get(area.hazard)
  if sprinklers is :failed or not area.has_sprinklers {
    hazard.unsprinklered
  } else {
    hazard.sprinklered
  }
}
