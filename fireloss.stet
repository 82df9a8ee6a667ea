// Estimates the largest loss that one fire could cause at a site.

import ./barriers { Findings }
import ./boundaries { Boundary, find_boundaries }
import ./checks
import ./fires { Fires }
import ./groups
import ./intake
import ./losses { Loss, SiteIndex }
import ./neighbors { Neighbors }
import ./outlines
import ./refusals { Refusal }
import ./spread { Sprinklers }
import ./survey { Site }

// A fire that starts in any of these areas, and destroys them all.
pub data Scenario {
  areas: List<Size>,
  loss: Loss,
  // The gaps and walls that the fire passes through. `loss_if_changed` is the worst fire that would
  // be left among these areas if that one were made safe.
  breached: Findings,
  // The walls that stop the fire, and the gaps that stop it with less than the site's margin to
  // spare. `loss_if_changed` is what this fire would cost if that one gave no protection.
  holding: Findings,
}

// Each list has the worst scenario first, and has every area in exactly one scenario. Of two equal
// losses, the one with the earlier area comes first.
pub data Estimate { sprinklers_working: List<Scenario>, sprinklers_failed: List<Scenario> }

// Estimates a survey as the caller wrote it, or says where it has a mistake.
export fn estimate_survey(written: intake.Site) -> Estimate fails Refusal {
  claim if succeeds {
    any site: Site {
      written.says(site) and estimate(site) returns found and found == result
    }
  }

  claim every site: Site {
    if written.says(site) and estimate(site) returns found { succeeds and result == found }
  }

  // No estimate rests on a figure that the surveyor didn't give.
  claim if succeeds { written.gives_all_its_figures() }

  estimate(intake.read_site(written))
}

// Works out every fire that the site could have, with its sprinklers working and without.
pub fn estimate(site: Site) -> Estimate fails Refusal {
  claim succeeds
    == (checks.makes_sense(site) and every area in site.areas {
      not outlines.crosses_itself(area.outline) and not outlines.is_flat(area.outline)
    })

  claim if succeeds {
    pairs = neighbors.find_neighbors(site.areas, site.hazards, site.gap_margin_mm)
    site.is_consistent()
      and are_ranked(site, spread.crossings_among(site, pairs, :working), result.sprinklers_working)
      and are_ranked(site, spread.crossings_among(site, pairs, :failed), result.sprinklers_failed)
  }

  checks.check(site)
  pairs = neighbors.find_neighbors(site.areas, site.hazards, site.gap_margin_mm)
  boundaries = find_boundaries(site, pairs)
  index = SiteIndex.of(site)
  Estimate {
    sprinklers_working: rank_scenarios(site, index, boundaries, :working),
    sprinklers_failed: rank_scenarios(site, index, boundaries, :failed),
  }
}

// These are all of the fires that the crossings allow, correctly priced, with the worst first.
pub spec fn are_ranked(site: Site, crossings: [Neighbors], scenarios: [Scenario]) -> Bool {
  scenarios.size > 0
    and (every area in 0..site.areas.size {
      any scenario in scenarios { scenario.areas.has(area) }
    })
    and (every j in 0..scenarios.size {
      every i in 0..j { groups.are_apart(scenarios[i].areas, scenarios[j].areas) }
    })
    and (every scenario in scenarios { is_scenario(site, crossings, scenario) })
    and every j in 0..scenarios.size {
      every i in 0..j { ranks_before(scenarios[i], scenarios[j]) }
    }
}

spec fn ranks_before(a: Scenario, b: Scenario) -> Bool {
  a.loss.total > b.loss.total
    or (a.loss.total == b.loss.total
      and a.areas.size > 0
      and b.areas.size > 0
      and a.areas[0] < b.areas[0])
}

pub spec fn is_scenario(site: Site, crossings: [Neighbors], scenario: Scenario) -> Bool {
  scenario.areas.size > 0
    and (every area in scenario.areas { area < site.areas.size })
    and groups.is_ascending(scenario.areas)
    and groups.holds_fire(crossings, scenario.areas)
    and groups.burns_as_one(crossings, scenario.areas)
    and scenario.loss.is_for(site, scenario.areas)
    and scenario.loss.adds_up()
    and scenario.breached.has_lowest_loss_first()
    and scenario.holding.has_highest_loss_first()
}

fn rank_scenarios(
  site: Site,
  index: SiteIndex,
  boundaries: [Boundary],
  sprinklers: Sprinklers,
) -> List<Scenario> {
  spec pairs = boundaries.map(boundary => boundary.pair)
  proved require site.is_consistent(),
    site.areas.size > 0,
    neighbors.are_among(pairs, site.areas.size)
  proved require index.is_for(site), every boundary in boundaries { boundary.is_for(site.walls) }
  claim are_ranked(site, spread.crossings_among(site, pairs, sprinklers), result)

  crossed = spread.find_crossed(site, boundaries, sprinklers)
  burned = groups.group_areas(site.areas.size, crossed.map(boundary => boundary.pair))
  lost = burned.map(areas => losses.assess(site, index, areas))
  fires = Fires.of(site, index, sprinklers, burned, lost)
  breached = barriers.find_breached(fires, crossed)
  holding = barriers.find_holding(fires, boundaries)
  var scenarios = gather(burned, lost, breached, holding)
  scenarios.sort_by(scenario => (-scenario.loss.total, scenario.areas[0]))
  scenarios
}

// A large site has millions of items and findings, so they're moved and not copied.
fn gather(
  burned: [List<Size>],
  take lost: List<Loss>,
  take breached: List<Findings>,
  take holding: List<Findings>,
) -> List<Scenario> {
  proved require burned.size == lost.size == breached.size == holding.size
  claim result.size == burned.size
  claim every at, scenario in result {
    scenario.areas == burned[at]
      and scenario.loss == (old lost)[at]
      and scenario.breached == (old breached)[at]
      and scenario.holding == (old holding)[at]
  }

  var scenarios = List<Scenario>()
  for at, loss in take lost {
    scenarios.push(Scenario {
      areas: burned[at],
      loss,
      breached: replace(edit breached[at], Findings {}),
      holding: replace(edit holding[at], Findings {}),
    })
  }

  scenarios
}
