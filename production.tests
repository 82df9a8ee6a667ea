import ./samples { department, link, shed, site_of }
import ./survey { Stock }

// Department n works in area n. The areas take 30, 50, 10 and 30 days to rebuild.
fn factory(links: [Link]) -> Site {
  var site = site_of([30, 50, 10, 30].map(days => shed(0, rebuild_days: days)))
  site.departments = List.filled_by(4, at => department([at]))
  site.links = links
  site
}

fn after_fire(site: Site, burned: [Int]) -> List<Stoppage> {
  follow_stoppages(site, List.filled_by(4, area => burned.has(area)))
}

fn days_lost(site: Site, burned: [Int]) -> List<Int> {
  after_fire(site, burned).map(stoppage => Int(stoppage.days))
}

test "a department waits for the slowest of its burned areas" {
  var site = factory([])
  site.departments[0].areas = [0, 1, 2]
  expect days_lost(site, [0, 2]) == [30, 0, 10, 0]
}

test "a stoppage reaches undamaged customers, and not suppliers" {
  expect days_lost(factory([link(2, 3), link(1, 2), link(0, 1)]), [1]) == [0, 50, 50, 50]
}

test "each stock on the way shortens a stoppage, unless it burned" {
  site = factory([link(0, 1, Stock { days: 7, area: 3 }), link(1, 2, Stock { days: 25, area: 1 })])
  expect days_lost(site, [0]) == [30, 23, 0, 0]
  expect days_lost(site, [0, 3]) == [30, 30, 5, 30]
}

test "stoppages overlap, and the longest is named as the cause" {
  stoppages = after_fire(factory([link(0, 2), link(1, 2), link(0, 3)]), [0, 1, 2, 3])
  expect stoppages[2] == Stoppage { days: 50, waits_for: 1 }
  expect stoppages[3] == Stoppage { days: 30, waits_for: none }
}

test "a loop of links neither starts a stoppage nor prolongs one" {
  site = factory([link(0, 1), link(1, 2), link(2, 0), link(1, 1)])
  expect days_lost(site, [3]) == [0, 0, 0, 30]
  expect days_lost(site, [0]) == [30, 30, 30, 0]
  expect after_fire(site, [0]).map(stoppage => stoppage.waits_for) == [none, 0, 1, none]
}
