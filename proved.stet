// The rules that are about whole estimates, or that compare two of them.

import ./boundaries
import ./fireloss { Estimate, Scenario, are_ranked, estimate }
import ./geometry
import ./groups
import ./losses { PropertyLoss }
import ./neighbors { Neighbors, find_neighbors }
import ./smoke
import ./spread { Sprinklers, can_spread, crossings_among, stand_too_close }
import ./survey { LeakPercent, Site, Wall }

// Ratings may have been raised, and leaks lowered or sealed, on any number of walls.
pub proof fn better_walls_never_raise_a_loss(before: Site, after: Site) {
  require before.differs_only_in_walls(after), are_no_weaker(after.walls, before.walls)
  require smoke.leak_no_more(after.walls, before.walls)
  claim if estimate(before) returns was and estimate(after) returns now {
    are_no_worse(now.sprinklers_working, was.sprinklers_working)
      and are_no_worse(now.sprinklers_failed, was.sprinklers_failed)
  }

  if estimate(before) returns was and estimate(after) returns now {
    pairs = find_neighbors(before.areas, before.hazards, before.gap_margin_mm)
    better_walls_add_no_crossing(before, after, pairs, :working)
    better_walls_add_no_crossing(before, after, pairs, :failed)
    fewer_crossings_cost_no_more(
      after,
      crossings_among(after, pairs, :working),
      now.sprinklers_working,
      before,
      crossings_among(before, pairs, :working),
      was.sprinklers_working,
    )
    fewer_crossings_cost_no_more(
      after,
      crossings_among(after, pairs, :failed),
      now.sprinklers_failed,
      before,
      crossings_among(before, pairs, :failed),
      was.sprinklers_failed,
    )
  }
}

// One wall has been marked as leaking, or has had its percent raised.
pub proof fn a_worse_leak_never_lowers_a_loss(
  before: Site,
  after: Site,
  at: Size,
  percent: LeakPercent,
) {
  require at < before.walls.size, percent >= (before.walls[at].leak_percent else 0)
  require before.differs_only_in_walls(after),
    after.walls == before.walls.with_item_at(at, Wall { ..before.walls[at], leak_percent: percent })
  claim if estimate(before) returns was and estimate(after) returns now {
    are_no_worse(was.sprinklers_working, now.sprinklers_working)
      and are_no_worse(was.sprinklers_failed, now.sprinklers_failed)
  }

  better_walls_never_raise_a_loss(after, before)
}

// However many walls leak into an area, no fire costs it more than it has. An area that doesn't
// burn keeps its building, and only loses anything if a leaking wall stands between it and one that
// does.
pub proof fn no_area_loses_too_much(site: Site, sprinklers: Sprinklers) {
  claim if estimate(site) returns found {
    every scenario in scenarios_of(found, sprinklers) {
      every item in scenario.loss.property { is_within_reason(site, scenario.areas, item) }
    }
  }

  if estimate(site) returns found {
    prove every scenario in scenarios_of(found, sprinklers) {
      every item in scenario.loss.property { is_within_reason(site, scenario.areas, item) }
    } by {
      losses.items_are_within_reason(site, scenario.areas, scenario.loss, item)
    }
  }
}

spec fn is_within_reason(site: Site, burned: [Size], item: PropertyLoss) -> Bool {
  losses.is_within_worth(site, item)
    and (burned.has(item.area)
      or (item.building == 0 and smoke.has_a_way_in(site.walls, burned, item.area)))
}

// Suppliers may have been added, shares raised and lead times shortened, on any number of links.
pub proof fn better_supply_never_raises_a_loss(before: Site, after: Site) {
  require after.is_supplied_as_well_as(before),
    identical(after, Site { ..before, links: after.links })
  claim if estimate(before) returns was and estimate(after) returns now {
    are_no_worse(now.sprinklers_working, was.sprinklers_working)
      and are_no_worse(now.sprinklers_failed, was.sprinklers_failed)
  }

  if estimate(before) returns was and estimate(after) returns now {
    pairs = find_neighbors(before.areas, before.hazards, before.gap_margin_mm)
    fewer_crossings_cost_no_more(
      after,
      crossings_among(after, pairs, :working),
      now.sprinklers_working,
      before,
      crossings_among(before, pairs, :working),
      was.sprinklers_working,
    )
    fewer_crossings_cost_no_more(
      after,
      crossings_among(after, pairs, :failed),
      now.sprinklers_failed,
      before,
      crossings_among(before, pairs, :failed),
      was.sprinklers_failed,
    )
  }
}

pub proof fn sprinklers_never_raise_a_loss(site: Site) {
  claim if estimate(site) returns found {
    are_no_worse(found.sprinklers_working, found.sprinklers_failed)
  }

  if estimate(site) returns found {
    pairs = find_neighbors(site.areas, site.hazards, site.gap_margin_mm)
    fewer_crossings_cost_no_more(
      site,
      crossings_among(site, pairs, :working),
      found.sprinklers_working,
      site,
      crossings_among(site, pairs, :failed),
      found.sprinklers_failed,
    )
  }
}

// Two areas are in one scenario if the survey lets a fire spread between them. And a scenario never
// reaches out of a set of areas that the survey lets no fire leave.
pub proof fn fires_spread_just_where_they_can(site: Site, sprinklers: Sprinklers) {
  claim if estimate(site) returns found {
    joins_all_it_should(site, sprinklers, scenarios_of(found, sprinklers))
      and joins_no_others(site, sprinklers, scenarios_of(found, sprinklers))
  }

  if estimate(site) returns found {
    pairs = find_neighbors(site.areas, site.hazards, site.gap_margin_mm)
    crossings = crossings_among(site, pairs, sprinklers)
    spread.crossings_are_exact(site, pairs, sprinklers)
    prove are_ranked(site, crossings, scenarios_of(found, sprinklers))
    prove every held: List<Size> {
      if is_cut_off(site, sprinklers, held) { groups.holds_fire(crossings, held) }
    }
  }
}

// If two areas are too close, and a wall between them has no known rating, they burn together
// whatever other walls there are.
pub proof fn an_unrated_wall_stops_no_fire(
  site: Site,
  wall: Wall,
  a: Size,
  b: Size,
  sprinklers: Sprinklers,
) {
  require site.walls.has(wall),
    wall.rating_minutes is none,
    wall.one_side.has(a),
    wall.other_side.has(b)
  require a != b, stand_too_close(site, min(a, b), max(a, b), sprinklers)
  claim if estimate(site) returns found { burn_together(scenarios_of(found, sprinklers), a, b) }

  fires_spread_just_where_they_can(site, sprinklers)
  prove can_spread(site, min(a, b), max(a, b), sprinklers)
}

// No table, and no sprinklers, can part two areas that touch and have no rated wall between them.
pub proof fn touching_areas_need_a_rated_wall(
  site: Site,
  a: Size,
  b: Size,
  sprinklers: Sprinklers,
) {
  require a < b < site.areas.size,
    geometry.are_nearer(site.areas[a].outline, site.areas[b].outline, 1)
  require every wall in site.walls {
    wall.rating_minutes is none or not boundaries.separates(wall, a, b)
  }

  claim if estimate(site) returns found { burn_together(scenarios_of(found, sprinklers), a, b) }

  if estimate(site) returns _ {
    fires_spread_just_where_they_can(site, sprinklers)
    safe_mm = spread.safe_gap(site, a, b, sprinklers)
    geometry.nearer_is_monotonic(site.areas[a].outline, site.areas[b].outline, 1, safe_mm)
  }
}

spec fn scenarios_of(found: Estimate, sprinklers: Sprinklers) -> [Scenario] {
  if sprinklers is :working { found.sprinklers_working } else { found.sprinklers_failed }
}

spec fn joins_all_it_should(site: Site, sprinklers: Sprinklers, scenarios: [Scenario]) -> Bool {
  every a in 0..site.areas.size {
    every b in a + 1..site.areas.size {
      if can_spread(site, a, b, sprinklers) { burn_together(scenarios, a, b) }
    }
  }
}

spec fn joins_no_others(site: Site, sprinklers: Sprinklers, scenarios: [Scenario]) -> Bool {
  every held: List<Size> {
    if is_cut_off(site, sprinklers, held) {
      every scenario in scenarios {
        every a in scenario.areas {
          every b in scenario.areas { held.has(a) == held.has(b) }
        }
      }
    }
  }
}

spec fn is_cut_off(site: Site, sprinklers: Sprinklers, held: [Size]) -> Bool {
  every a in 0..site.areas.size {
    every b in a + 1..site.areas.size {
      if can_spread(site, a, b, sprinklers) { held.has(a) == held.has(b) }
    }
  }
}

// The same walls stand in the same places, and each known rating is still known, and no lower.
pub spec fn are_no_weaker(walls: [Wall], others: [Wall]) -> Bool {
  walls.size == others.size and every at, wall in walls {
    wall.one_side == others[at].one_side
      and wall.other_side == others[at].other_side
      and if others[at].rating_minutes is some(was) {
        wall.rating_minutes is some(now) and now >= was
      }
  }
}

// The worst loss is no higher, and nor is the loss from a fire in any one area.
pub spec fn are_no_worse(scenarios: [Scenario], others: [Scenario]) -> Bool {
  scenarios.size > 0
    and others.size > 0
    and scenarios[0].loss.total <= others[0].loss.total
    and every scenario in scenarios {
      every other in others {
        if share_an_area(scenario, other) { scenario.loss.total <= other.loss.total }
      }
    }
}

spec fn share_an_area(a: Scenario, b: Scenario) -> Bool {
  any area in a.areas { b.areas.has(area) }
}

spec fn burn_together(scenarios: [Scenario], a: Size, b: Size) -> Bool {
  any scenario in scenarios { scenario.areas.has(a) and scenario.areas.has(b) }
}

proof fn better_walls_add_no_crossing(
  before: Site,
  after: Site,
  pairs: [Neighbors],
  sprinklers: Sprinklers,
) {
  require before.differs_only_in_walls(after), are_no_weaker(after.walls, before.walls)
  claim every pair in pairs {
    if spread.is_crossing(after, pair, sprinklers) { spread.is_crossing(before, pair, sprinklers) }
  }
}

proof fn fewer_crossings_cost_no_more(
  site: Site,
  fewer: [Neighbors],
  scenarios: [Scenario],
  other_site: Site,
  more: [Neighbors],
  others: [Scenario],
) {
  require site.is_supplied_as_well_as(other_site), every pair in fewer { more.has(pair) }
  require smoke.leak_no_more(site.walls, other_site.walls)
  require are_ranked(site, fewer, scenarios), are_ranked(other_site, more, others)
  claim are_no_worse(scenarios, others)

  prove every scenario in scenarios {
    every other in others {
      if share_an_area(scenario, other) { scenario.loss.total <= other.loss.total }
    }
  } by {
    // What holds a fire that has more ways to spread also holds one that has fewer.
    prove groups.holds_fire(fewer, other.areas)
    losses.less_fire_costs_no_more(
      site, scenario.areas, scenario.loss, other_site, other.areas, other.loss,
    )
  }

  prove any other in others { other.areas.has(scenarios[0].areas[0]) }
}
