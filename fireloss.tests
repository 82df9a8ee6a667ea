import ./geometry { Point }
import ./model { Sketch }
import ./samples { department, link, periods_of, shared_link, shed, site_of, wall }
import ./survey { Separation, Stock }

fn Estimate.scenarios(self, sprinklers_work: Bool) -> List<Scenario> {
  if sprinklers_work { @sprinklers_working } else { @sprinklers_failed }
}

fn summary(scenarios: [Scenario]) -> List<Text> {
  scenarios.map(scenario => "{scenario.areas} {scenario.loss.total}")
}

test "scenarios are ranked, with sprinklers and without" {
  var site = site_of([shed(0, value: 100), shed(17_000, value: 200), shed(50_000, value: 250)])
  for edit area in site.areas { area.has_sprinklers = true }

  found = estimate(site)
  expect summary(found.sprinklers_working) == ["[2] 250", "[1] 200", "[0] 100"]
  expect summary(found.sprinklers_failed) == ["[0, 1] 300", "[2] 250"]
}

test "a cheap area is the worst fire if production depends on it" {
  var site = site_of([shed(0, value: 1_000), shed(50_000, value: 1, rebuild_days: 200)])
  site.departments = [department([0], 10), department([1], 0)]
  site.links = [link(1, 0)]
  expect summary(estimate(site).sprinklers_failed) == ["[1] 2001", "[0] 1300"]
}

test "equal losses are in the order of their areas" {
  site = site_of([shed(90_000), shed(0), shed(50_000)])
  expect summary(estimate(site).sprinklers_failed) == ["[0] 100", "[1] 100", "[2] 100"]
}

test "the largest total that fits is exact" {
  site = site_of([shed(0, value: Int.max_value() - 1), shed(0, value: 1)])
  expect estimate(site).sprinklers_failed[0].loss.total == Int.max_value()
}

expect estimate(site_of([shed(0)], [wall([0], [1], 60)])) fails Refusal { fault: :unknown_area, .. }

test "any survey is estimated or refused, and never panics" (site: Site) {
  _ = estimate(site) catch _ { return }
}

test "any survey that C++ could write is estimated or refused" (written: intake.Site) {
  _ = estimate_survey(written) catch _ { return }
}

test "every fire agrees with the model" (sketch: Sketch, sprinklers_work: Bool) {
  plan = sketch.model()
  site = plan.site
  scenarios = estimate(site).scenarios(sprinklers_work)
  for origin in 0..site.areas.size {
    [scenario] = scenarios.filter(scenario => scenario.areas.has(origin)) else {
      panic("area {origin} should be in one scenario")
    }

    burned = plan.burned_from(origin, sprinklers_work)
    expect scenario.areas.map(area => Int(area)) == burned
    expect scenario.loss.property.map(
      item => (Int(item.area), Int(item.building), Int(item.contents))
    ) == plan.property_lost(burned)
    expect scenario.loss.total == plan.loss_from(origin, sprinklers_work)

    var days = List.filled(site.departments.size, 0)
    for item in scenario.loss.production { days[item.department] += item.days }
    expect days == model.daily_outputs(site, burned).map(outputs => outputs.count(it => it < 100))
  }
}

test "where no supply is shared, a department stops just as if it used up real stock" (
  sketch: Sketch,
  sprinklers_work: Bool,
) {
  site = Sketch { ..sketch, shared_links: [none; 3] }.site()
  for scenario in estimate(site).scenarios(sprinklers_work) {
    var days = List.filled(site.departments.size, 0)
    for item in scenario.loss.production {
      expect item.periods == periods_of([(item.days, 100)])
      expect item.amount == item.days * site.departments[item.department].daily_value
      days[item.department] += item.days
    }

    expect days == model.idle_days(site, scenario.areas.map(area => Int(area)))
  }
}

test "giving a wall a higher rating never raises the worst loss" (sketch: Sketch, extra: u8) {
  before = sketch.site()
  worst = estimate(before)
  for at, section in before.walls {
    var after = copy before
    after.walls[at].rating_minutes = (section.rating_minutes else 0) + extra
    improved = estimate(after)
    expect improved.sprinklers_working[0].loss.total <= worst.sprinklers_working[0].loss.total
    expect improved.sprinklers_failed[0].loss.total <= worst.sprinklers_failed[0].loss.total
  }
}

test "a department that's nobody's customer is refused just if no fire could cost its value" (
  sketch: Sketch,
  is_forgotten: [Bool; 4],
  is_worthless: [Bool; 4],
) {
  var site = sketch.site()
  for edit area in site.areas { area.rebuild_days += 1 }
  for at in 0..4 {
    if is_forgotten[at] { site.departments[at].areas = [] }
    if is_worthless[at] { site.departments[at].daily_value = 0 }
  }

  outputs = model.daily_outputs(site, List.filled_by(site.areas.size, area => Int(area)))
  never_lost = [0, 1, 2, 3].filter(at => {
    site.departments[at].daily_value > 0
      and outputs[at][0] == 100
      and not site.links.any(supply => supply.customer == at)
  })

  if never_lost.is_empty() {
    _ = estimate(site)
  } else {
    expect estimate(site) fails Refusal { subject: :department(at), .. } and never_lost.has(at)
  }
}

// Few generated Sites get past the checks, so this takes a sound one to the limits.
test "a survey at the limits of its numbers is still estimated exactly" (
  sketch: Sketch,
  has_endless_reach: Bool,
  is_in_contents: Bool,
  sprinklers_work: Bool,
) {
  var plan = sketch.model()
  edit site = plan.site
  site.gap_margin_mm = Int.max_value()
  if has_endless_reach {
    site.hazards[1].unsprinklered = Separation {
      gap_mm: Int.max_value(),
      wall_minutes: Int.max_value(),
    }
  }

  for edit supply in site.links {
    if edit supply.stock is some(stock) and stock.days > 6 { stock.days = Int.max_value() }

    for edit supplier in supply.suppliers {
      if supplier.lead_days > 6 { supplier.lead_days = Int.max_value() }
    }
  }

  far = 999_800_000
  for edit area in site.areas {
    area.outline = area.outline.map(corner => Point { x: corner.x + far, y: corner.y - far })
  }

  longest = site.areas.map(area => area.rebuild_days).max() else 0
  worth = site.areas.sum(area => area.building_value + area.contents.sum(item => item.value))
    + site.departments.sum(part => part.daily_value) * longest
  edit dearest = if is_in_contents {
    site.areas[0].contents[0].value
  } else {
    site.areas[0].building_value
  }

  dearest += Int.max_value() - worth

  for scenario in estimate(plan.site).scenarios(sprinklers_work) {
    expect scenario.loss.total == plan.loss_from(scenario.areas[0], sprinklers_work)
  }
}

const press_a = 0
const press_b = 1
const assembly = 2
const firm = 3

// Shop A, shop B and the hall, where assembly has one link from these suppliers.
fn works(suppliers: [(Int, Int, Int)] = [(press_a, 50, 0), (press_b, 50, 0)]) -> Site {
  var site = site_of([(0, 540), (50_000, 540), (100_000, 100)].map(((x, days)) => {
    shed(x, rebuild_days: days)
  }))

  site.departments = [
    department([0], 5),
    department([1], 5),
    department([2], 90),
    department([], 0),
  ]
  site.links = [shared_link(suppliers, assembly)]
  site
}

fn fire_in(site: Site, area: Size) -> Scenario {
  scenarios = estimate(site).sprinklers_failed
  scenarios.first_where(scenario => scenario.areas.has(area)) else panic("each area has a fire")
}

// The total of a fire in shop A, and then each of its production items.
fn report(site: Site) -> List<Text> {
  loss = fire_in(site, 0).loss
  names = ["press A", "press B", "assembly", "the firm", "packing"]
  var lines: List<Text> = ["{loss.total}"]
  for item in loss.production {
    lost = item.periods.map(period => "{period.days} at {period.percent_lost}%").join(", ")
    cause = item.waits_for.map(supplier => ", for {names[supplier]}") else ""
    lines.push("{names[item.department]}: {item.days} days ({lost}), {item.amount}{cause}")
  }

  lines
}

const press_a_item = "press A: 540 days (540 at 100%), 2700"

test "one of twin presses costs half of the line that they feed" {
  var site = works()
  expect report(site)
    == ["27100", press_a_item, "assembly: 540 days (540 at 50%), 24300, for press A"]
  expect fire_in(site, 2).loss.total == 9_100

  site.links = [link(press_a, assembly), link(press_b, assembly)]
  expect fire_in(site, 0).loss.total == 51_400
}

test "spare capacity earns credit" {
  expect report(works([(press_a, 70, 0), (press_b, 70, 0)]))
    == ["17380", press_a_item, "assembly: 540 days (540 at 30%), 14580, for press A"]
  expect report(works([(press_a, 100, 0), (press_b, 100, 0)])) == ["2800", press_a_item]
}

test "an outside firm helps after its lead time, and stock takes days off the start" {
  var site = works([(press_a, 50, 0), (press_b, 50, 0), (firm, 30, 90)])
  site.links[0].stock = Stock { days: 30, area: 2 }
  expect report(site)
    == ["13600", press_a_item, "assembly: 510 days (60 at 50%, 450 at 20%), 10800, for press A"]

  site.links[0].stock = Stock { days: 30, area: 0 }
  expect report(site)
    == ["14950", press_a_item, "assembly: 540 days (90 at 50%, 450 at 20%), 12150, for press A"]
}

test "the wall between twin presses is priced by part output" {
  var site = works()
  site.areas[1] = shed(10_000, rebuild_days: 200)
  site.walls = [wall([0], [1], none)]
  expect report(site) == [
    "37200",
    press_a_item,
    "press B: 200 days (200 at 100%), 1000",
    "assembly: 540 days (200 at 100%, 340 at 50%), 33300, for press A",
  ]
  expect fire_in(site, 0).breached.walls.map(finding => finding.loss_if_changed) == [27_100]

  site.walls[0].rating_minutes = 120
  expect summary(estimate(site).sprinklers_failed) == ["[0] 27100", "[1] 10100", "[2] 9100"]
  expect fire_in(site, each(0, 1)).holding.walls.map(finding => finding.loss_if_changed) == [37_200]
}

test "a link's output is rounded down, and a department has the least of its links" {
  var site = works()
  site.departments.push(department([], 7))
  site.links.push(shared_link([(assembly, 33, 0), (firm, 67, 0)], 4))
  if each(false, true) {
    site.links.push(shared_link([(press_a, 10, 0), (firm, 90, 0)], 4))
  }

  expect fire_in(site, 0).loss.total == 27_743
  expect fire_in(site, 0).loss.production.map(item => item.amount) == [2_700, 24_300, 643]
  expect report(site)[3].starts_with("packing: 540 days (540 at 17%), 643, for ")
}

test "a loop settles at the highest outputs that keep the rules" {
  var site = works([(press_a, 50, 0), (press_b, 40, 0), (firm, 30, 0)])
  site.links.push(link(assembly, press_b))
  expect report(site) == [
    "28450",
    press_a_item,
    "press B: 540 days (540 at 50%), 1350, for assembly",
    "assembly: 540 days (540 at 50%), 24300, for press A",
  ]
}

test "part output is exact, and as quick, for any number of days" {
  var site = works()
  site.areas[0].rebuild_days = 90_000_000_000_000_000
  expect fire_in(site, 0).loss.total == 4_500_000_000_000_000_100
}
