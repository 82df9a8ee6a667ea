// Follows the stoppages from a fire along the production links.

import ./survey { Days, Department, Link, Site }

pub data Stoppage {
  days: Days,
  // The supplier that keeps the department stopped longest, or none if its own damage does.
  waits_for: Size?,
}

// No department starts again before its own areas are rebuilt, and none is stopped for less time
// than a supplier is, apart from the days that its unburned stock covers.
pub spec fn is_long_enough(site: Site, is_burned: [Bool], stoppages: [Stoppage]) -> Bool {
  stoppages.size == site.departments.size
    and covers_damage(site, is_burned, stoppages)
    and every link in site.links { covers_link(link, is_burned, stoppages) }
}

// No other stoppages that are long enough have any department back at work sooner.
pub spec fn is_forced(site: Site, is_burned: [Bool], stoppages: [Stoppage]) -> Bool {
  every other: List<Stoppage> {
    if is_long_enough(site, is_burned, other) {
      every at, stoppage in stoppages { stoppage.days <= days_of(other, at) }
    }
  }
}

// Each stoppage is put down to something that accounts for all of it. A supplier is only named if
// the department's own damage would have stopped it for less time.
pub spec fn names_causes(site: Site, is_burned: [Bool], stoppages: [Stoppage]) -> Bool {
  every at, stoppage in stoppages { names_cause(site, is_burned, stoppages, at, stoppage) }
}

spec fn names_cause(
  site: Site,
  is_burned: [Bool],
  stoppages: [Stoppage],
  at: Int,
  stoppage: Stoppage,
) -> Bool {
  department = site.departments.get(at) else return false
  if stoppage.waits_for is some(supplier) {
    (every area in department.areas { ruin_days(site, is_burned, area) < stoppage.days })
      and any link in site.links {
        link.supplier == supplier
          and link.customer == at
          and stoppage.days + covered_days(link, is_burned) <= days_of(stoppages, supplier)
      }
  } else {
    stoppage.days == 0
      or any area in department.areas { ruin_days(site, is_burned, area) == stoppage.days }
  }
}

spec fn ruin_days(site: Site, is_burned: [Bool], area: Size) -> Int {
  if is_burned.get(area) == true { site.areas.get(area)?.rebuild_days else 0 } else { 0 }
}

// Going from each department to the one that it waits for never leads back to the first, since each
// step goes to a longer stoppage, or to an equal one that's earlier in some order.
pub spec fn has_no_circle(stoppages: [Stoppage]) -> Bool {
  any order: Order { waits_in_order(stoppages, order) }
}

spec data Order { places: List<Int> }

spec fn waits_in_order(stoppages: [Stoppage], order: Order) -> Bool {
  order.places.size == stoppages.size and every at, stoppage in stoppages {
    if stoppage.waits_for is some(supplier) {
      supplier < stoppages.size
        and stoppages[supplier].days >= stoppage.days
        and (stoppages[supplier].days > stoppage.days or order.places[supplier] < order.places[at])
    }
  }
}

spec fn covers_damage(site: Site, is_burned: [Bool], stoppages: [Stoppage]) -> Bool {
  every at, department in site.departments {
    every area in department.areas {
      if is_burned.get(area) == true and site.areas.get(area) is some(ruin) {
        days_of(stoppages, at) >= ruin.rebuild_days
      }
    }
  }
}

spec fn covers_link(link: Link, is_burned: [Bool], stoppages: [Stoppage]) -> Bool {
  days_of(stoppages, link.customer) + covered_days(link, is_burned)
    >= days_of(stoppages, link.supplier)
}

spec fn covered_days(link: Link, is_burned: [Bool]) -> Int {
  if link.stock is some(stock) and is_burned.get(stock.area) == false { stock.days } else { 0 }
}

pub spec fn days_of(stoppages: [Stoppage], at: Int) -> Int { stoppages.get(at)?.days else 0 }

// A department whose customers have yet to hear how long it's stopped for.
data Notice { department: Size, days: Days }

// Returns a stoppage for each department, which is 0 days for one that keeps working.
pub fn follow_stoppages(site: Site, is_burned: [Bool]) -> List<Stoppage> {
  proved require site.is_consistent(), is_burned.size == site.areas.size
  claim is_long_enough(site, is_burned, result)
  claim is_forced(site, is_burned, result)
  claim names_causes(site, is_burned, result), has_no_circle(result)

  var stoppages = own_stoppages(site, is_burned), notices = Heap<Notice>()
  for at, stoppage in stoppages {
    invariant are_true(notices.items(), stoppages)
    invariant every done in 0..at {
      stoppages[done].days == 0 or is_waiting(notices.items(), stoppages, done)
    }

    if stoppage.days > 0 {
      notices.push(Notice { department: at, days: stoppage.days }, is_longer)
    }
  }

  // A stoppage never grows as it's passed on. So if the longest goes first, each department only
  // passes one on once, even where the links form a loop.
  spec var order = Order { places: stoppages.map(_ => 0) }
  links_from = site.links.group_by(link => link.supplier)
  while notices.pop(is_longer) is some(notice) {
    invariant stoppages.size == site.departments.size and are_true(notices.items(), stoppages)
    invariant covers_damage(site, is_burned, stoppages) and is_forced(site, is_burned, stoppages)
    invariant names_causes(site, is_burned, stoppages) and waits_in_order(stoppages, order)
    invariant every link in site.links {
      covers_link(link, is_burned, stoppages)
        or is_waiting(notices.items(), stoppages, link.supplier)
    }

    if notice.days < stoppages[notice.department].days { continue }

    links = links_from.get(notice.department) else continue
    for at, link in links {
      invariant stoppages.size == site.departments.size and are_true(notices.items(), stoppages)
      invariant covers_damage(site, is_burned, stoppages) and is_forced(site, is_burned, stoppages)
      invariant names_causes(site, is_burned, stoppages) and waits_in_order(stoppages, order)
      invariant stoppages[notice.department].days == notice.days
      invariant every done in links[..at] { covers_link(done, is_burned, stoppages) }
      invariant every other in site.links {
        other.supplier == notice.department
          or covers_link(other, is_burned, stoppages)
          or is_waiting(notices.items(), stoppages, other.supplier)
      }

      days = notice.days - days_of_stock(link, is_burned)
      if days > stoppages[link.customer].days {
        spec before = stoppages
        prove site.links.has(link) and link.supplier == notice.department
        prove days + covered_days(link, is_burned) == days_of(stoppages, link.supplier)
        stoppages[link.customer] = Stoppage { days, waits_for: link.supplier }
        proof passing_on_is_justified(site, is_burned, before, link, stoppages)
        spec order.places[link.customer] = order.places[link.supplier] + 1
        notices.push(Notice { department: link.customer, days }, is_longer)
      }
    }
  }

  stoppages
}

// A customer may be stopped for longer, if that's just what one of its links calls for.
proof fn passing_on_is_justified(
  site: Site,
  is_burned: [Bool],
  before: [Stoppage],
  link: Link,
  after: [Stoppage],
) {
  require site.links.has(link), link.customer < before.size, before.size == site.departments.size
  require after.size == before.size
  require every at in 0..before.size { at == link.customer or after[at] == before[at] }
  require after[link.customer].waits_for == link.supplier
  require after[link.customer].days + covered_days(link, is_burned)
    == days_of(before, link.supplier)
  require after[link.customer].days > before[link.customer].days
  require covers_damage(site, is_burned, before)
  claim if is_forced(site, is_burned, before) { is_forced(site, is_burned, after) }
  claim if names_causes(site, is_burned, before) { names_causes(site, is_burned, after) }
}

// No notice overstates a stoppage, though it may be out of date.
spec fn are_true(notices: [Notice], stoppages: [Stoppage]) -> Bool {
  every notice in notices {
    notice.department < stoppages.size and notice.days <= days_of(stoppages, notice.department)
  }
}

// The department's latest stoppage has still to be passed on.
spec fn is_waiting(notices: [Notice], stoppages: [Stoppage], at: Int) -> Bool {
  any notice in notices {
    notice.department == at and notice.days == days_of(stoppages, at)
  }
}

fn is_longer(a: Notice, b: Notice) -> Bool { a.days > b.days }

// The stoppages from each department's own damage.
fn own_stoppages(site: Site, is_burned: [Bool]) -> List<Stoppage> {
  proved require site.is_consistent(), is_burned.size == site.areas.size
  claim result.size == site.departments.size
  claim covers_damage(site, is_burned, result), is_forced(site, is_burned, result)
  claim names_causes(site, is_burned, result),
    every stoppage in result { stoppage.waits_for is none }

  site.departments.map(department => {
    Stoppage { days: days_to_rebuild(site, department, is_burned), waits_for: none }
  })
}

// Its areas are rebuilt side by side, so a department waits for the slowest.
fn days_to_rebuild(site: Site, department: Department, is_burned: [Bool]) -> Days {
  proved require is_burned.size == site.areas.size
  proved require every area in department.areas { area < site.areas.size }
  claim every area in department.areas {
    if is_burned[area] { site.areas[area].rebuild_days <= result }
  }

  claim result == 0
    or any area in department.areas { is_burned[area] and site.areas[area].rebuild_days == result }

  var days: Days = 0
  for area in department.areas {
    if is_burned[area] { days = max(days, site.areas[area].rebuild_days) }
  }

  days
}

fn days_of_stock(link: Link, is_burned: [Bool]) -> Days {
  if link.stock is some(stock) and not is_burned[stock.area] { stock.days } else { 0 }
}
