// The rules for the output that a fire costs each department. sweep.stet works it out.

part proofs/production

import ./periods { Period }
import ./survey { Days, Link, Site, Supplier }

// A department that loses nothing has 0 days, and no periods.
pub data Shortage {
  days: Days,
  periods: List<Period>,
  // A supplier whose lost output causes the last short day, or none if its own damage does.
  waits_for: Size?,
}

// The percent of its output that a department loses on a day. The day of the fire is day 0.
pub spec fn lost_by(shortages: [Shortage], at: Int, day: Int) -> Int {
  claim 0 <= result <= 100

  shortage = shortages.get(at) else return 0
  periods.lost_on(shortage.periods, day)
}

// The hundredths of a percent of the customer's need that a supplier meets on a day.
pub spec fn offered(supplier: Supplier, shortages: [Shortage], day: Int) -> Int {
  claim result >= 0

  output = 100 - lost_by(shortages, supplier.department, day)
  if day >= supplier.lead_days { supplier.share * output } else { 0 }
}

// The percent that a link would deliver on a day if it had no stock.
pub spec fn delivered(link: Link, shortages: [Shortage], day: Int) -> Int {
  min(100, link.suppliers.sum(supplier => offered(supplier, shortages, day)) / 100)
}

pub spec fn covered_days(link: Link, is_burned: [Bool]) -> Int {
  if link.stock is some(stock) and is_burned.get(stock.area) == false { stock.days } else { 0 }
}

pub spec fn ruin_days(site: Site, is_burned: [Bool], area: Size) -> Int {
  if is_burned.get(area) == true { site.areas.get(area)?.rebuild_days else 0 } else { 0 }
}

// No department has any output before its own areas are rebuilt, and none has more than a link to
// it delivers. A link with unburned stock delivers what it otherwise would that many days later.
pub spec fn is_deep_enough(site: Site, is_burned: [Bool], shortages: [Shortage]) -> Bool {
  (every at, department in site.departments {
    every area in department.areas {
      every day in 0..ruin_days(site, is_burned, area) { lost_by(shortages, at, day) == 100 }
    }
  })
    and every link in site.links {
      every day in 0..Int.max_value() {
        100 - lost_by(shortages, link.customer, day)
          <= delivered(link, shortages, day + covered_days(link, is_burned))
      }
    }
}

// No other shortages that are deep enough leave any department more output, on any day.
pub spec fn is_forced(site: Site, is_burned: [Bool], shortages: [Shortage]) -> Bool {
  every other: List<Shortage> {
    if is_deep_enough(site, is_burned, other) { are_no_deeper(shortages, other) }
  }
}

pub spec fn are_no_deeper(shortages: [Shortage], others: [Shortage]) -> Bool {
  every at in 0..shortages.size {
    every day: Days { lost_by(shortages, at, day) <= lost_by(others, at, day) }
  }
}

// Each period has some days, and loses something, but less than the one before it.
pub spec fn Shortage.is_tidy(self) -> Bool {
  periods.are_easing(@periods) and @days == @periods.sum(period => period.days)
}

pub spec fn names_causes(site: Site, is_burned: [Bool], shortages: [Shortage]) -> Bool {
  every at, shortage in shortages {
    is_cause(site, is_burned, shortages, at, shortage.days, shortage.waits_for)
  }
}

// A supplier is only named if the department's own damage lasts for less than all its days.
pub spec fn is_cause(
  site: Site,
  is_burned: [Bool],
  shortages: [Shortage],
  at: Int,
  days: Int,
  waits_for: Size?,
) -> Bool {
  department = site.departments.get(at) else return false
  if waits_for is some(named) {
    (every area in department.areas { ruin_days(site, is_burned, area) < days })
      and any link in site.links {
        link.customer == at
          and lets_down(link, named, shortages, days - 1 + covered_days(link, is_burned))
      }
  } else {
    days == 0 or any area in department.areas { ruin_days(site, is_burned, area) == days }
  }
}

// On that day the link is short, and this supplier has started, and has lost output.
pub spec fn lets_down(link: Link, named: Size, shortages: [Shortage], day: Int) -> Bool {
  delivered(link, shortages, day) < 100
    and lost_by(shortages, named, day) > 0
    and any supplier in link.suppliers {
      supplier.department == named and supplier.lead_days <= day
    }
}

// Going from each department to the one that it waits for never leads back to the first, since each
// step goes to one that's earlier in some order.
pub spec fn has_no_circle(shortages: [Shortage]) -> Bool {
  any order: Order { waits_in_order(shortages, order) }
}

pub spec data Order { places: List<Int> }

pub spec fn waits_in_order(shortages: [Shortage], order: Order) -> Bool {
  order.places.size == shortages.size and every at, shortage in shortages {
    if shortage.waits_for is some(supplier) {
      supplier < shortages.size and order.places[supplier] < order.places[at]
    }
  }
}
