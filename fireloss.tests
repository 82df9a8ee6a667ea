import ./answers { scenarios_on, summary }
import ./geometry { Point }
import ./model { Sketch }
import ./samples { department, link, shed, site_of, wall }
import ./survey { Separation }

test "scenarios are ranked, with sprinklers and without" {
  var site = site_of([shed(0, value: 100), shed(17_000, value: 200), shed(50_000, value: 250)])
  for edit area in site.areas { area.has_sprinklers = true }

  found = estimate(site)
  expect summary(found.sprinklers_working) == ["[2] 250", "[1] 200", "[0] 100"]
  expect summary(found.sprinklers_failed) == ["[0, 1] 300", "[2] 250"]
}

test "a cheap area is the worst fire if production depends on it" {
  var site = site_of([shed(0, value: 1_000), shed(50_000, value: 1, rebuild_days: 200)])
  site.departments = [department([0], 10), department([1], 0)]
  site.links = [link(1, 0)]
  expect summary(estimate(site).sprinklers_failed) == ["[1] 2001", "[0] 1300"]
}

test "equal losses are in the order of their areas" {
  site = site_of([shed(90_000), shed(0), shed(50_000)])
  expect summary(estimate(site).sprinklers_failed) == ["[0] 100", "[1] 100", "[2] 100"]
}

test "the largest total that fits is exact" {
  site = site_of([shed(0, value: Int.max_value() - 1), shed(0, value: 1)])
  expect estimate(site).sprinklers_failed[0].loss.total == Int.max_value()
}

expect estimate(site_of([shed(0)], [wall([0], [1], 60)])) fails Refusal { fault: :unknown_area, .. }

test "any survey is estimated or refused, and never panics" (site: Site) {
  _ = estimate(site) catch _ { return }
}

test "any survey that C++ could write is estimated or refused" (written: intake.Site) {
  _ = estimate_survey(written) catch _ { return }
}

test "every fire agrees with the model" (sketch: Sketch, sprinklers_work: Bool) {
  plan = sketch.model()
  site = plan.site
  scenarios = scenarios_on(site, sprinklers_work)
  for origin in 0..site.areas.size {
    [scenario] = scenarios.filter(scenario => scenario.areas.has(origin)) else {
      panic("area {origin} should be in one scenario")
    }

    burned = plan.burned_from(origin, sprinklers_work)
    expect scenario.areas.map(area => Int(area)) == burned
    expect scenario.loss.property.map(
      item => (Int(item.area), Int(item.building), Int(item.contents))
    ) == plan.property_lost(burned)
    expect scenario.loss.total == plan.loss_from(origin, sprinklers_work)

    var days = List.filled(site.departments.size, 0)
    for item in scenario.loss.production { days[item.department] += item.days }
    expect days == model.daily_outputs(site, burned).map(outputs => outputs.count(it => it < 100))
  }
}

test "giving a wall a higher rating never raises the worst loss" (sketch: Sketch, extra: u8) {
  before = sketch.site()
  worst = estimate(before)
  for at, section in before.walls {
    var after = copy before
    after.walls[at].rating_minutes = (section.rating_minutes else 0) + extra
    improved = estimate(after)
    expect improved.sprinklers_working[0].loss.total <= worst.sprinklers_working[0].loss.total
    expect improved.sprinklers_failed[0].loss.total <= worst.sprinklers_failed[0].loss.total
  }
}

// Few generated Sites get past the checks, so this takes a sound one to the limits.
test "a survey at the limits of its numbers is still estimated exactly" (
  sketch: Sketch,
  has_endless_reach: Bool,
  is_in_contents: Bool,
  sprinklers_work: Bool,
) {
  var plan = sketch.model()
  edit site = plan.site
  site.gap_margin_mm = Int.max_value()
  if has_endless_reach {
    site.hazards[1].unsprinklered = Separation {
      gap_mm: Int.max_value(),
      wall_minutes: Int.max_value(),
    }
  }

  for edit supply in site.links {
    if edit supply.stock is some(stock) and stock.days > 6 { stock.days = Int.max_value() }

    for edit supplier in supply.suppliers {
      if supplier.lead_days > 6 { supplier.lead_days = Int.max_value() }
    }
  }

  far = 999_800_000
  for edit area in site.areas {
    area.outline = area.outline.map(corner => Point { x: corner.x + far, y: corner.y - far })
  }

  longest = site.areas.map(area => area.rebuild_days).max() else 0
  worth = site.areas.sum(area => area.building_value + area.contents.sum(item => item.value))
    + site.departments.sum(part => part.daily_value) * longest
  edit dearest = if is_in_contents {
    site.areas[0].contents[0].value
  } else {
    site.areas[0].building_value
  }

  dearest += Int.max_value() - worth

  for scenario in scenarios_on(plan.site, sprinklers_work) {
    expect scenario.loss.total == plan.loss_from(scenario.areas[0], sprinklers_work)
  }
}
