// Follows the lost output from a fire along the production links.
//
// Stock makes a day's output depend on later days, and never on earlier ones. So the sweep starts
// when all is well again, and goes back to the day of the fire. Output only falls on the way, so
// each department's changes at most 100 times, and the sweep jumps from one change to the next.

import ./periods
import ./production { Shortage }
import ./supplies { Supply, SupplyIndex }
import ./survey { Days, Department, Link, Percent, Site }
import ./tallies { Tallies }

// Says that a department loses at least this much on each of its first `days` days.
data Notice { department: Size, days: Days, percent_lost: Percent, cause: Size? }

type Sweep {
  // This day and those after it are settled.
  day: Days,
  // Each one's first period runs from the fire, and is cut short if a deeper loss is found.
  shortages: List<Shortage>,
  // The losses that the sweep has yet to reach.
  notices: Heap<Notice>,
  // How long each department is known to lose everything for. A shorter notice would add nothing.
  stopped_days: List<Days>,
  // What each link's suppliers are still counted on for.
  tallies: Tallies,
}

// Returns a shortage for each department, which is 0 days for one that keeps all its output.
pub fn follow_shortages(site: Site, index: SupplyIndex, is_burned: [Bool]) -> List<Shortage> {
  proved require site.is_consistent(), is_burned.size == site.areas.size
  claim result.size == site.departments.size, every shortage in result { shortage.is_tidy() }
  claim production.is_deep_enough(site, is_burned, result)
  claim production.is_forced(site, is_burned, result)
  claim production.names_causes(site, is_burned, result), production.has_no_circle(result)

  var sweep = Sweep.start(site, index, is_burned)
  for supply in index.late {
    sweep.go_back_to(supply.lead_days, site, index, is_burned)
    sweep.cut(supply, 0, site, is_burned)
  }

  sweep.go_back_to(0, site, index, is_burned)
  take sweep.shortages
}

// Every supplier is at full output, and the only notices are of each department's own damage.
fn Sweep.start(site: Site, index: SupplyIndex, is_burned: [Bool]) -> Sweep {
  stopped_days = site.departments.map(department => days_to_rebuild(site, department, is_burned))
  var notices = Heap<Notice>()
  for department, days in stopped_days {
    if days > 0 {
      notices.push(Notice { department, days, percent_lost: 100, cause: none }, is_longer)
    }
  }

  Sweep {
    day: Int.max_value(),
    shortages: site.departments.map(_ => Shortage { days: 0, periods: [], waits_for: none }),
    notices,
    stopped_days,
    tallies: index.full,
  }
}

// Takes in every loss that lasts beyond this day, and passes it on.
fn Sweep.go_back_to(edit self, day: Days, site: Site, index: SupplyIndex, is_burned: [Bool]) {
  while @notices.peek() is some(next) and next.days > day {
    notice = @notices.pop(is_longer) else panic("there's a notice")
    @day = notice.days
    edit shortage = @shortages[notice.department]
    if notice.percent_lost <= periods.deepest(shortage.periods) { continue }

    if shortage.periods.is_empty() {
      shortage.days = notice.days
      shortage.waits_for = notice.cause
    }

    periods.deepen(edit shortage.periods, notice.days, notice.percent_lost)
    for supply in index.by_department[notice.department] {
      @cut(supply, 100 - notice.percent_lost, site, is_burned)
    }
  }

  @day = day
}

// Counts on no more than this output from a supplier, on the days that aren't settled.
fn Sweep.cut(edit self, supply: Supply, output: Percent, site: Site, is_burned: [Bool]) {
  lost_before = @tallies.percent_lost(supply.link)
  @tallies.lower(supply.link, supply.at, supply.share * output)
  percent_lost = @tallies.percent_lost(supply.link)

  link = site.links[supply.link]
  days = @day - days_of_stock(link, is_burned)
  if percent_lost == lost_before or days <= @stopped_days[link.customer] { return }

  if percent_lost == 100 { @stopped_days[link.customer] = days }
  cause = worst_supplier(link, @shortages, @day)
  @notices.push(Notice { department: link.customer, days, percent_lost, cause }, is_longer)
}

// Of the suppliers that start before this day, the one that has lost most of the customer's need.
// It was short before the sweep found that the link was, so it can't be waiting for the customer.
fn worst_supplier(link: Link, shortages: [Shortage], day: Days) -> Size {
  worst = link.suppliers.max_by(supplier => {
    lost = periods.deepest(shortages[supplier.department].periods)
    if supplier.lead_days < day { supplier.share * lost } else { 0 }
  })

  worst?.department else panic("a link has a supplier")
}

fn is_longer(a: Notice, b: Notice) -> Bool { a.days > b.days }

// Its areas are rebuilt side by side, so a department waits for the slowest.
fn days_to_rebuild(site: Site, department: Department, is_burned: [Bool]) -> Days {
  proved require is_burned.size == site.areas.size
  proved require every area in department.areas { area < site.areas.size }
  claim every area in department.areas {
    if is_burned[area] { site.areas[area].rebuild_days <= result }
  }

  claim result == 0
    or any area in department.areas { is_burned[area] and site.areas[area].rebuild_days == result }

  var days: Days = 0
  for area in department.areas {
    if is_burned[area] { days = max(days, site.areas[area].rebuild_days) }
  }

  days
}

fn days_of_stock(link: Link, is_burned: [Bool]) -> Days {
  if link.stock is some(stock) and not is_burned[stock.area] { stock.days } else { 0 }
}
