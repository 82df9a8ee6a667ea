// What's true at each step of the sweep, and why its answer keeps the rules.

part of sweep

spec fn Sweep.is_sound(self, site: Site, is_burned: [Bool]) -> Bool {
  @is_orderly(site)
    and @has_only_what_is_forced(site, is_burned)
    and @has_real_causes(site, is_burned)
    and @covers_stoppages()
    and @covers_links(site, is_burned)
}

// The parts fit the site, and nothing changes from one day to the next before the sweep's day.
spec fn Sweep.is_orderly(self, site: Site) -> Bool {
  @shortages.size == site.departments.size
    and @stopped_days.size == site.departments.size
    and (every position, link in site.links {
      @tallies.offers_to(position).size == link.suppliers.size
    })
    and is_heap(@notices.items(), is_longer)
    and (every notice in @notices.items() {
      notice.department < @shortages.size and 0 < notice.days <= @day and notice.percent_lost > 0
    })
    and every shortage in @shortages {
      shortage.is_tidy() and (shortage.periods.size == 0 or shortage.periods[0].days >= @day)
    }
}

// No loss is overstated, whether it's in a shortage, a notice or a tally.
spec fn Sweep.has_only_what_is_forced(self, site: Site, is_burned: [Bool]) -> Bool {
  opaque

  production.is_forced(site, is_burned, @shortages)
    and (every notice in @notices.items() { is_due(site, is_burned, notice) })
    and every position, link in site.links {
      counts_on_enough(link, @tallies.offers_to(position), @shortages, @day)
    }
}

spec fn is_due(site: Site, is_burned: [Bool], notice: Notice) -> Bool {
  opaque

  every other: List<Shortage> {
    if production.is_deep_enough(site, is_burned, other) {
      every day in 0..notice.days {
        lost_by(other, notice.department, day) >= notice.percent_lost
      }
    }
  }
}

spec fn counts_on_enough(link: Link, offers: [Int], shortages: [Shortage], end: Int) -> Bool {
  offers.size == link.suppliers.size and every at, supplier in link.suppliers {
    every day in 0..end { offered(supplier, shortages, day) <= offers[at] }
  }
}

// A department only ever waits for one that was found to be short before it was.
spec fn Sweep.has_real_causes(self, site: Site, is_burned: [Bool]) -> Bool {
  opaque

  production.names_causes(site, is_burned, @shortages)
    and production.has_no_circle(@shortages)
    and (every shortage in @shortages { is_known(shortage.waits_for, @shortages) })
    and (every notice in @notices.items() {
      is_known(notice.cause, @shortages)
        and is_cause(site, is_burned, @shortages, notice.department, notice.days, notice.cause)
    })
}

spec fn is_known(cause: Size?, shortages: [Shortage]) -> Bool {
  if cause is some(supplier) {
    supplier < shortages.size and shortages[supplier].periods.size > 0
  }
}

spec fn outlast_damage(stopped_days: [Days], site: Site, is_burned: [Bool]) -> Bool {
  stopped_days.size == site.departments.size and every at, department in site.departments {
    every area in department.areas {
      production.ruin_days(site, is_burned, area) <= stopped_days[at]
    }
  }
}

// What a department will have lost on a day, once the notices so far are taken in.
spec fn Sweep.owed(self, at: Int, day: Int) -> Int {
  max(lost_by(@shortages, at, day), noticed(@notices.items(), at, day))
}

spec fn noticed(notices: [Notice], at: Int, day: Int) -> Int {
  claim result >= 0
  claim every notice in notices {
    if notice.department == at and day < notice.days { notice.percent_lost <= result }
  }

  claim result == 0 or any notice in notices {
    notice.department == at and day < notice.days and notice.percent_lost == result
  }

  last = notices.last() else return 0
  earlier = noticed(notices[..notices.size - 1], at, day)
  if last.department == at and day < last.days { max(earlier, last.percent_lost) } else { earlier }
}

spec fn Sweep.owes_no_less_than(self, other: Sweep) -> Bool {
  every at in 0..@shortages.size {
    every day in 0..Int.max_value() { @owed(at, day) >= other.owed(at, day) }
  }
}

spec fn Sweep.covers_stoppages(self) -> Bool {
  opaque

  every at, days in @stopped_days {
    every day in 0..days { @owed(at, day) >= 100 }
  }
}

// Each customer owes all that a link fails to deliver. Before the sweep's day, that's by its tally.
spec fn Sweep.covers_links(self, site: Site, is_burned: [Bool]) -> Bool {
  opaque

  every position, link in site.links {
    every day in 0..Int.max_value() {
      @owed(link.customer, day) >= @undelivered(position, link, day + covered_days(link, is_burned))
    }
  }
}

spec fn Sweep.undelivered(self, position: Int, link: Link, day: Int) -> Int {
  if day < @day { @tallies.lost_by(position) } else { 100 - delivered(link, @shortages, day) }
}

// No supplier is counted on for more than it makes, except one whose news is being passed on.
spec fn Sweep.has_heard_from_all(self, site: Site, except: Size?) -> Bool {
  every position, link in site.links {
    every at, supplier in link.suppliers {
      supplier.department == except
        or @offer(position, at)
          <= supplier.share * (100 - lost_by(@shortages, supplier.department, 0))
    }
  }
}

// No supplier is counted on if it starts after this day.
spec fn Sweep.has_dropped_those_after(self, day: Int, site: Site) -> Bool {
  every position, link in site.links {
    every at, supplier in link.suppliers { supplier.lead_days <= day or @offer(position, at) <= 0 }
  }
}

spec fn Sweep.offer(self, position: Int, at: Int) -> Int {
  @tallies.offers_to(position).get(at) else 0
}

spec fn Sweep.counts_on_no_more_than(self, other: Sweep, site: Site) -> Bool {
  every position, link in site.links {
    every at in 0..link.suppliers.size { @offer(position, at) <= other.offer(position, at) }
  }
}

// A link is only short if one of its regular suppliers is.
proof fn regular_suppliers_are_enough(link: Link, shortages: [Shortage], day: Int) {
  require link.regular_share() >= 100, day >= 0
  claim delivered(link, shortages, day) == 100 or any supplier in link.suppliers {
    supplier.lead_days == 0 and lost_by(shortages, supplier.department, day) > 0
  }

  regular_suppliers_offer_their_shares(link.suppliers, shortages, day)
}

proof fn regular_suppliers_offer_their_shares(
  suppliers: [Supplier],
  shortages: [Shortage],
  day: Int,
) {
  require day >= 0
  claim if every supplier in suppliers {
    supplier.lead_days > 0 or lost_by(shortages, supplier.department, day) == 0
  } {
    suppliers.sum(supplier => offered(supplier, shortages, day))
      >= 100 * suppliers.sum(supplier => if supplier.lead_days == 0 { supplier.share } else { 0 })
  }

  if suppliers.size > 0 {
    regular_suppliers_offer_their_shares(suppliers[..suppliers.size - 1], shortages, day)
  }
}

proof fn offers_bound_delivery(
  suppliers: [Supplier],
  offers: [Int],
  shortages: [Shortage],
  day: Int,
) {
  require offers.size == suppliers.size
  claim if every at, supplier in suppliers { offered(supplier, shortages, day) <= offers[at] } {
    suppliers.sum(supplier => offered(supplier, shortages, day)) <= offers.sum()
  }

  claim if every at, supplier in suppliers { offered(supplier, shortages, day) >= offers[at] } {
    suppliers.sum(supplier => offered(supplier, shortages, day)) >= offers.sum()
  }

  if offers.size > 0 {
    offers_bound_delivery(suppliers[..offers.size - 1], offers[..offers.size - 1], shortages, day)
  }
}

proof fn a_sweep_starts_sound(sweep: Sweep, site: Site, is_burned: [Bool]) {
  require site.is_consistent(), sweep.day == Int.max_value(), sweep.tallies.are_full(site.links)
  require sweep.is_orderly(site), outlast_damage(sweep.stopped_days, site, is_burned)
  require every shortage in sweep.shortages {
    shortage.periods.size == 0 and shortage.waits_for is none
  }

  require every notice in sweep.notices.items() { is_own_damage(notice, site, is_burned) }
  require every at, days in sweep.stopped_days {
    days == 0 or is_announced(sweep.notices.items(), at, days)
  }

  claim sweep.is_sound(site, is_burned), sweep.has_heard_from_all(site, none)

  prove every notice in sweep.notices.items() { is_due(site, is_burned, notice) }
  prove sweep.has_only_what_is_forced(site, is_burned)

  order = Order { places: sweep.shortages.map(_ => 0) }
  prove production.waits_in_order(sweep.shortages, order)
  prove sweep.has_real_causes(site, is_burned)
  prove sweep.covers_stoppages()
  prove every position, link in site.links {
    every day in 0..Int.max_value() {
      sweep.undelivered(position, link, day + covered_days(link, is_burned)) <= 0
    }
  } by {
    later = day + covered_days(link, is_burned)
    regular_suppliers_are_enough(link, sweep.shortages, later)
    offers_bound_delivery(link.suppliers, sweep.tallies.offers_to(position), sweep.shortages, later)
  }
}

spec fn is_own_damage(notice: Notice, site: Site, is_burned: [Bool]) -> Bool {
  notice.cause is none
    and site.departments.get(notice.department) is some(department)
    and any area in department.areas { production.ruin_days(site, is_burned, area) == notice.days }
}

spec fn is_announced(notices: [Notice], at: Int, days: Int) -> Bool {
  any notice in notices {
    notice.department == at and notice.days == days and notice.percent_lost == 100
  }
}

// On the days that are passed over, each link delivers no less than its tally.
proof fn quiet_days_are_settled(before: Sweep, after: Sweep, site: Site, is_burned: [Bool]) {
  require identical(after, Sweep { ..before, day: after.day }), after.day <= before.day
  require site.is_consistent(),
    before.is_sound(site, is_burned),
    before.has_heard_from_all(site, none)
  require before.has_dropped_those_after(after.day, site)
  require every notice in before.notices.items() { notice.days <= after.day }
  claim after.is_sound(site, is_burned)

  prove every position, link in site.links {
    every day in after.day..before.day {
      100 - delivered(link, before.shortages, day) <= before.tallies.lost_by(position)
    }
  } by {
    offers_bound_delivery(link.suppliers, before.tallies.offers_to(position), before.shortages, day)
  }
}

// The notice has been taken into its department's shortage, and nothing else has changed.
spec fn is_taken_in(notice: Notice, before: [Shortage], after: [Shortage]) -> Bool {
  at = notice.department
  at < before.size
    and after.size == before.size
    and (every other in 0..before.size { other == at or after[other] == before[other] })
    and periods.is_deepened(before[at].periods, after[at].periods, notice.days, notice.percent_lost)
    and if before[at].periods.size == 0 {
      after[at].days == notice.days and after[at].waits_for == notice.cause
    } else {
      after[at].days == before[at].days and after[at].waits_for == before[at].waits_for
    }
}

proof fn a_notice_deepens_its_days(
  notice: Notice,
  before: [Shortage],
  after: [Shortage],
  day: Int,
) {
  require is_taken_in(notice, before, after)
  claim every at in 0..before.size {
    lost_by(after, at, day) >= lost_by(before, at, day)
      and lost_by(after, at, day)
        == if at == notice.department and day < notice.days {
          notice.percent_lost
        } else {
          lost_by(before, at, day)
        }
  }
}

// The notice was the next, and it's been taken in, or dropped since it added nothing.
spec fn is_dealt_with(notice: Notice, before: Sweep, after: Sweep) -> Bool {
  before.notices.items().has(notice)
    and notice.days == before.day
    and (every other in after.notices.items() { before.notices.items().has(other) })
    and (every other in before.notices.items() {
      other == notice or after.notices.items().has(other)
    })
    and after.day == before.day
    and after.stopped_days == before.stopped_days
    and identical(after.tallies, before.tallies)
    and (is_taken_in(notice, before.shortages, after.shortages)
      or (after.shortages == before.shortages
        and notice.percent_lost <= lost_by(before.shortages, notice.department, 0)))
}

proof fn taking_in_is_forced(
  notice: Notice,
  before: Sweep,
  after: Sweep,
  site: Site,
  is_burned: [Bool],
) {
  require is_dealt_with(notice, before, after), before.has_only_what_is_forced(site, is_burned)
  claim after.has_only_what_is_forced(site, is_burned)

  if is_taken_in(notice, before.shortages, after.shortages) {
    prove every other: List<Shortage> {
      if production.is_deep_enough(site, is_burned, other) {
        every at in 0..after.shortages.size {
          every day: Days { lost_by(after.shortages, at, day) <= lost_by(other, at, day) }
        }
      }
    }

    prove every link in site.links {
      every supplier in link.suppliers {
        every day in 0..before.day {
          offered(supplier, after.shortages, day) <= offered(supplier, before.shortages, day)
        }
      }
    }
  }
}

proof fn a_cause_stays_one(
  notice: Notice,
  before: [Shortage],
  after: [Shortage],
  site: Site,
  is_burned: [Bool],
  at: Int,
  days: Int,
  cause: Size?,
) {
  require is_taken_in(notice, before, after), is_cause(site, is_burned, before, at, days, cause)
  claim is_cause(site, is_burned, after, at, days, cause)

  if cause is some(named) {
    prove every link in site.links {
      day = days - 1 + covered_days(link, is_burned)
      if production.lets_down(link, named, before, day) {
        production.lets_down(link, named, after, day)
      }
    } by {
      last = days - 1 + covered_days(link, is_burned)
      a_notice_deepens_its_days(notice, before, after, last)
    }
  }
}

proof fn taking_in_keeps_causes(
  notice: Notice,
  before: Sweep,
  after: Sweep,
  site: Site,
  is_burned: [Bool],
) {
  require is_dealt_with(notice, before, after), before.has_real_causes(site, is_burned)
  claim after.has_real_causes(site, is_burned)

  (was, now) = (before.shortages, after.shortages)
  if is_taken_in(notice, was, now) {
    prove every other in before.notices.items() {
      is_cause(site, is_burned, now, other.department, other.days, other.cause)
    } by {
      a_cause_stays_one(
        notice, was, now, site, is_burned, other.department, other.days, other.cause,
      )
    }

    prove every at, shortage in was {
      is_cause(site, is_burned, now, at, shortage.days, shortage.waits_for)
    } by {
      a_cause_stays_one(notice, was, now, site, is_burned, at, shortage.days, shortage.waits_for)
    }

    prove every order: Order {
      if production.waits_in_order(was, order) { production.has_no_circle(now) }
    } by {
      if was[notice.department].periods.size == 0 and notice.cause is some(supplier) {
        places = order.places.with_item_at(notice.department, order.places[supplier] + 1)
        prove production.waits_in_order(now, Order { places })
      }
    }
  }
}

proof fn taking_in_keeps_cover(
  notice: Notice,
  before: Sweep,
  after: Sweep,
  site: Site,
  is_burned: [Bool],
) {
  require site.is_consistent(), is_dealt_with(notice, before, after), before.is_orderly(site)
  require before.covers_stoppages(), before.covers_links(site, is_burned)
  claim after.covers_stoppages(), after.covers_links(site, is_burned)

  (was, now) = (before.shortages, after.shortages)
  prove every at in 0..was.size {
    every day in 0..Int.max_value() { after.owed(at, day) >= before.owed(at, day) }
  }

  prove every position, link in site.links {
    every day in 0..Int.max_value() {
      after.undelivered(position, link, day + covered_days(link, is_burned))
        <= before.undelivered(position, link, day + covered_days(link, is_burned))
    }
  } by {
    later = day + covered_days(link, is_burned)
    if later >= before.day and is_taken_in(notice, was, now) {
      a_notice_deepens_its_days(notice, was, now, later)
    }
  }
}

// What a tally has lost, the link fails to deliver on every day that isn't settled.
proof fn a_tally_overstates_nothing(sweep: Sweep, site: Site, is_burned: [Bool], position: Size) {
  require position < site.links.size, sweep.has_only_what_is_forced(site, is_burned)
  claim every day in 0..sweep.day {
    delivered(site.links[position], sweep.shortages, day) <= 100 - sweep.tallies.lost_by(position)
  }

  link = site.links[position]
  prove every day in 0..sweep.day {
    delivered(link, sweep.shortages, day) <= 100 - sweep.tallies.lost_by(position)
  }
}

proof fn a_short_link_forces_a_loss(
  notice: Notice,
  link: Link,
  shortages: [Shortage],
  site: Site,
  is_burned: [Bool],
) {
  require site.links.has(link), notice.department == link.customer
  require production.is_forced(site, is_burned, shortages)
  require notice.days + covered_days(link, is_burned) <= Int.max_value()
  require every day in 0..notice.days + covered_days(link, is_burned) {
    delivered(link, shortages, day) <= 100 - notice.percent_lost
  }

  claim is_due(site, is_burned, notice)

  prove every other: List<Shortage> {
    if production.is_deep_enough(site, is_burned, other) {
      every day in 0..notice.days {
        lost_by(other, notice.department, day) >= notice.percent_lost
      }
    }
  } by {
    prove every day in 0..notice.days {
      lost_by(other, notice.department, day) >= notice.percent_lost
    } by {
      later = day + covered_days(link, is_burned)
      production.less_output_delivers_no_more(link, other, later, shortages, later)
    }
  }
}

proof fn lowering_is_forced(
  supply: Supply,
  output: Percent,
  before: Sweep,
  after: Sweep,
  site: Site,
  is_burned: [Bool],
) {
  require supply.is_in(site.links), before.is_sound(site, is_burned)
  require supply.lead_days >= before.day
    or output == 100 - lost_by(before.shortages, supply.department, 0)
  require identical(after, Sweep { ..before, tallies: after.tallies })
  require after.tallies.offers_to(supply.link)
    == before.tallies.offers_to(supply.link)
      .with_item_at(supply.at, min(before.offer(supply.link, supply.at), supply.share * output))
  require every other: Int {
    other == supply.link or after.tallies.offers_to(other) == before.tallies.offers_to(other)
  }

  claim after.is_orderly(site), after.has_only_what_is_forced(site, is_burned)
  claim after.has_real_causes(site, is_burned), after.covers_stoppages()
  claim after.counts_on_no_more_than(before, site)
}

// One link's tally has fallen, and its customer has been told if that's news.
proof fn a_lower_tally_is_covered(
  changed: Size,
  before: Sweep,
  after: Sweep,
  site: Site,
  is_burned: [Bool],
) {
  require site.is_consistent(),
    changed < site.links.size,
    before.shortages.size == site.departments.size
  require before.covers_links(site, is_burned), after.owes_no_less_than(before)
  require after.day == before.day, after.shortages == before.shortages
  require every other: Int {
    other == changed or after.tallies.offers_to(other) == before.tallies.offers_to(other)
  }

  require after.tallies.lost_by(changed) <= before.tallies.lost_by(changed)
    or every day in 0..after.day - covered_days(site.links[changed], is_burned) {
      after.owed(site.links[changed].customer, day) >= after.tallies.lost_by(changed)
    }

  claim after.covers_links(site, is_burned)
}

proof fn a_finished_sweep_keeps_the_rules(sweep: Sweep, site: Site, is_burned: [Bool]) {
  require sweep.day == 0, sweep.is_sound(site, is_burned)
  require outlast_damage(sweep.stopped_days, site, is_burned)
  claim production.is_deep_enough(site, is_burned, sweep.shortages)
  claim production.is_forced(site, is_burned, sweep.shortages)
  claim production.names_causes(site, is_burned, sweep.shortages)
  claim production.has_no_circle(sweep.shortages)

  // This saves a long search.
  prove every at: Size {
    every day: Days { sweep.owed(at, day) == lost_by(sweep.shortages, at, day) }
  }
}
