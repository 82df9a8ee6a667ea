// Looks things up in a site's estimate, for the other tests.

import ./fireloss { Scenario, estimate }
import ./survey { Site }

pub fn scenarios_on(site: Site, sprinklers_work: Bool) -> List<Scenario> {
  found = estimate(site)
  if sprinklers_work { found.sprinklers_working } else { found.sprinklers_failed }
}

// The fire that burns this area, with sprinklers failed.
pub fn fire_in(site: Site, area: Size) -> Scenario {
  scenarios = estimate(site).sprinklers_failed
  scenarios.first_where(scenario => scenario.areas.has(area)) else panic("each area has a fire")
}

// The areas and the total of each scenario.
pub fn summary(scenarios: [Scenario]) -> List<Text> {
  scenarios.map(scenario => "{scenario.areas} {scenario.loss.total}")
}
