import ./answers { fire_in, scenarios_on, summary }
import ./fireloss { estimate }
import ./model { Sketch }
import ./samples { department, link, periods_of, shared_link, shed, site_of, wall }
import ./survey { Stock }

const press_a = 0
const press_b = 1
const assembly = 2
const firm = 3

// Shop A, shop B and the hall, where assembly has one link from these suppliers.
fn works(suppliers: [(Int, Int, Int)] = [(press_a, 50, 0), (press_b, 50, 0)]) -> Site {
  var site = site_of([(0, 540), (50_000, 540), (100_000, 100)].map(((x, days)) => {
    shed(x, rebuild_days: days)
  }))

  site.departments = [
    department([0], 5),
    department([1], 5),
    department([2], 90),
    department([], 0),
  ]
  site.links = [shared_link(suppliers, assembly)]
  site
}

// The total of a fire in shop A, and then each of its production items.
fn report(site: Site) -> List<Text> {
  loss = fire_in(site, 0).loss
  names = ["press A", "press B", "assembly", "the firm", "packing"]
  var lines: List<Text> = ["{loss.total}"]
  for item in loss.production {
    lost = item.periods.map(period => "{period.days} at {period.percent_lost}%").join(", ")
    cause = item.waits_for.map(supplier => ", for {names[supplier]}") else ""
    lines.push("{names[item.department]}: {item.days} days ({lost}), {item.amount}{cause}")
  }

  lines
}

const press_a_item = "press A: 540 days (540 at 100%), 2700"

test "one of twin presses costs half of the line that they feed" {
  var site = works()
  expect report(site)
    == ["27100", press_a_item, "assembly: 540 days (540 at 50%), 24300, for press A"]
  expect fire_in(site, 2).loss.total == 9_100

  site.links = [link(press_a, assembly), link(press_b, assembly)]
  expect fire_in(site, 0).loss.total == 51_400
}

test "spare capacity earns credit" {
  expect report(works([(press_a, 70, 0), (press_b, 70, 0)]))
    == ["17380", press_a_item, "assembly: 540 days (540 at 30%), 14580, for press A"]
  expect report(works([(press_a, 100, 0), (press_b, 100, 0)])) == ["2800", press_a_item]
}

test "an outside firm helps after its lead time, and stock takes days off the start" {
  var site = works([(press_a, 50, 0), (press_b, 50, 0), (firm, 30, 90)])
  site.links[0].stock = Stock { days: 30, area: 2 }
  expect report(site)
    == ["13600", press_a_item, "assembly: 510 days (60 at 50%, 450 at 20%), 10800, for press A"]

  site.links[0].stock = Stock { days: 30, area: 0 }
  expect report(site)
    == ["14950", press_a_item, "assembly: 540 days (90 at 50%, 450 at 20%), 12150, for press A"]
}

test "the wall between twin presses is priced by part output" {
  var site = works()
  site.areas[1] = shed(10_000, rebuild_days: 200)
  site.walls = [wall([0], [1], none)]
  expect report(site) == [
    "37200",
    press_a_item,
    "press B: 200 days (200 at 100%), 1000",
    "assembly: 540 days (200 at 100%, 340 at 50%), 33300, for press A",
  ]
  expect fire_in(site, 0).breached.walls.map(finding => finding.loss_if_changed) == [27_100]

  site.walls[0].rating_minutes = 120
  expect summary(estimate(site).sprinklers_failed) == ["[0] 27100", "[1] 10100", "[2] 9100"]
  expect fire_in(site, each(0, 1)).holding.walls.map(finding => finding.loss_if_changed) == [37_200]
}

test "a link's output is rounded down, and a department has the least of its links" {
  var site = works()
  site.departments.push(department([], 7))
  site.links.push(shared_link([(assembly, 33, 0), (firm, 67, 0)], 4))
  if each(false, true) {
    site.links.push(shared_link([(press_a, 10, 0), (firm, 90, 0)], 4))
  }

  expect fire_in(site, 0).loss.total == 27_743
  expect fire_in(site, 0).loss.production.map(item => item.amount) == [2_700, 24_300, 643]
  expect report(site)[3].starts_with("packing: 540 days (540 at 17%), 643, for ")
}

test "a loop settles at the highest outputs that keep the rules" {
  var site = works([(press_a, 50, 0), (press_b, 40, 0), (firm, 30, 0)])
  site.links.push(link(assembly, press_b))
  expect report(site) == [
    "28450",
    press_a_item,
    "press B: 540 days (540 at 50%), 1350, for assembly",
    "assembly: 540 days (540 at 50%), 24300, for press A",
  ]
}

test "part output is exact, and as quick, for any number of days" {
  var site = works()
  site.areas[0].rebuild_days = 90_000_000_000_000_000
  expect fire_in(site, 0).loss.total == 4_500_000_000_000_000_100
}

test "where no supply is shared, a department stops just as if it used up real stock" (
  sketch: Sketch,
  sprinklers_work: Bool,
) {
  site = Sketch { ..sketch, shared_links: [none; 3] }.site()
  for scenario in scenarios_on(site, sprinklers_work) {
    var days = List.filled(site.departments.size, 0)
    for item in scenario.loss.production {
      expect item.periods == periods_of([(item.days, 100)])
      expect item.amount == item.days * site.departments[item.department].daily_value
      days[item.department] += item.days
    }

    expect days == model.idle_days(site, scenario.areas.map(area => Int(area)))
  }
}
