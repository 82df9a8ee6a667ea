// Follows the lost output from a fire along the production links.
//
// Stock makes a day's output depend on later days, and never on earlier ones. So the sweep starts
// when all is well again, and goes back to the day of the fire. Output only falls on the way, so
// each department's changes at most 100 times, and the sweep jumps from one change to the next.

part proofs/sweep

import ./periods
import ./production { Order, Shortage, covered_days, delivered, is_cause, lost_by, offered }
import ./supplies { Supply, SupplyIndex }
import ./survey { Days, Department, Link, Percent, Site, Supplier }
import ./tallies { Tallies }

// Says that a department loses at least this much on each of its first `days` days.
data Notice { department: Size, days: Days, percent_lost: Percent, cause: Size? }

type Sweep {
  // This day and those after it are settled.
  day: Days,
  // Each one's first period runs from the fire, and is cut short if a deeper loss is found.
  shortages: List<Shortage>,
  // The losses that the sweep has yet to reach.
  notices: Heap<Notice>,
  // How long each department is known to lose everything for. A shorter notice would add nothing.
  stopped_days: List<Days>,
  // What each link's suppliers are still counted on for.
  tallies: Tallies,
}

// Returns a shortage for each department, which is 0 days for one that keeps all its output.
pub fn follow_shortages(site: Site, index: SupplyIndex, is_burned: [Bool]) -> List<Shortage> {
  proved require site.is_consistent(), index.is_for(site), is_burned.size == site.areas.size
  claim result.size == site.departments.size, every shortage in result { shortage.is_tidy() }
  claim production.is_deep_enough(site, is_burned, result)
  claim production.is_forced(site, is_burned, result)
  claim production.names_causes(site, is_burned, result), production.has_no_circle(result)

  // Before its lead time is up, a supplier counts as having no output.
  prove supplies.are_late(index.late, site.links)
  var sweep = Sweep.start(site, index, is_burned)
  for next, supply in index.late {
    invariant sweep.is_sound(site, is_burned) and sweep.has_heard_from_all(site, none)
    invariant outlast_damage(sweep.stopped_days, site, is_burned)
    invariant every waiting in index.late[next..] { waiting.lead_days <= sweep.day }
    invariant every done in index.late[..next] { sweep.offer(done.link, done.at) <= 0 }

    // The suppliers that start later still came earlier in the list.
    prove sweep.has_dropped_those_after(supply.lead_days, site)
    sweep.go_back_to(supply.lead_days, site, index, is_burned)
    sweep.cut(supply, 0, site, is_burned)
  }

  sweep.go_back_to(0, site, index, is_burned)

  // With no day left to settle, no notice is left either, and so all that's owed has been lost.
  proof a_finished_sweep_keeps_the_rules(sweep, site, is_burned)
  take sweep.shortages
}

// Every supplier is at full output, and the only notices are of each department's own damage.
fn Sweep.start(site: Site, index: SupplyIndex, is_burned: [Bool]) -> Sweep {
  proved require site.is_consistent(), index.is_for(site), is_burned.size == site.areas.size
  claim result.is_sound(site, is_burned), result.has_heard_from_all(site, none)
  claim result.day == Int.max_value(), outlast_damage(result.stopped_days, site, is_burned)

  stopped_days = site.departments.map(department => days_to_rebuild(site, department, is_burned))
  var notices = Heap<Notice>()
  for department, days in stopped_days {
    invariant every done in 0..department {
      stopped_days[done] == 0 or is_announced(notices.items(), done, stopped_days[done])
    }

    if days > 0 {
      notices.push(Notice { department, days, percent_lost: 100, cause: none }, is_longer)
    }
  }

  sweep = Sweep {
    day: Int.max_value(),
    shortages: site.departments.map(_ => Shortage { days: 0, periods: [], waits_for: none }),
    notices,
    stopped_days,
    tallies: index.full,
  }

  proof a_sweep_starts_sound(sweep, site, is_burned)
  sweep
}

// Takes in every loss that lasts beyond this day, and passes it on.
fn Sweep.go_back_to(edit self, day: Days, site: Site, index: SupplyIndex, is_burned: [Bool]) {
  proved require site.is_consistent(), index.is_for(site), is_burned.size == site.areas.size
  proved require @is_sound(site, is_burned), @has_heard_from_all(site, none)
  proved require outlast_damage(@stopped_days, site, is_burned)
  proved require day <= @day, @has_dropped_those_after(day, site)
  claim @is_sound(site, is_burned), @has_heard_from_all(site, none)
  claim outlast_damage(@stopped_days, site, is_burned)
  claim @day == day, @counts_on_no_more_than(old self, site)

  while @notices.peek() is some(next) and next.days > day {
    invariant @is_sound(site, is_burned) and @has_heard_from_all(site, none)
    invariant day <= @day and @counts_on_no_more_than(old self, site)

    // Nothing changes on the days that are passed over, so they're settled as they stand.
    spec before = self
    @day = next.days
    proof quiet_days_are_settled(before, self, site, is_burned)
    notice = @take_in_next(site, is_burned) else continue
    @pass_on(notice, site, index, is_burned)
  }

  spec before = self
  @day = day
  proof quiet_days_are_settled(before, self, site, is_burned)
}

// Returns the next notice, if it deepens its department's shortage.
fn Sweep.take_in_next(edit self, site: Site, is_burned: [Bool]) -> Notice? {
  proved require site.is_consistent(), @is_sound(site, is_burned), @has_heard_from_all(site, none)
  proved require @notices.items().size > 0, @notices.items()[0].days == @day
  claim @is_sound(site, is_burned), @has_heard_from_all(site, result?.department)
  claim @day == old @day, @stopped_days == old @stopped_days, identical(@tallies, old @tallies)
  claim if result is some(notice) {
    notice.department < @shortages.size
      and lost_by(@shortages, notice.department, 0) == notice.percent_lost
  }

  notice = @notices.pop(is_longer) else panic("there's a notice")
  edit shortage = @shortages[notice.department]
  is_news = notice.percent_lost > periods.deepest(shortage.periods)
  if shortage.periods.is_empty() {
    shortage.days = notice.days
    shortage.waits_for = notice.cause
  }

  if is_news {
    periods.deepen(edit shortage.periods, notice.days, notice.percent_lost)
  }

  prove is_dealt_with(notice, old self, self)
  proof taking_in_is_forced(notice, old self, self, site, is_burned)
  proof taking_in_keeps_causes(notice, old self, self, site, is_burned)
  proof taking_in_keeps_cover(notice, old self, self, site, is_burned)
  if is_news { notice } else { none }
}

// Tells each link that the department supplies.
fn Sweep.pass_on(edit self, notice: Notice, site: Site, index: SupplyIndex, is_burned: [Bool]) {
  proved require site.is_consistent(), index.is_for(site), is_burned.size == site.areas.size
  proved require @is_sound(site, is_burned), @has_heard_from_all(site, notice.department)
  proved require outlast_damage(@stopped_days, site, is_burned)
  proved require notice.department < @shortages.size,
    lost_by(@shortages, notice.department, 0) == notice.percent_lost
  claim @is_sound(site, is_burned), @has_heard_from_all(site, none)
  claim outlast_damage(@stopped_days, site, is_burned)
  claim @day == old @day, @counts_on_no_more_than(old self, site)

  outlets = index.by_department[notice.department]
  output = 100 - notice.percent_lost
  prove supplies.are_from(notice.department, outlets, site.links)
  for next, supply in outlets {
    invariant @counts_on_no_more_than(old self, site)
    invariant every done in outlets[..next] { @offer(done.link, done.at) <= done.share * output }

    @cut(supply, output, site, is_burned)
  }
}

// Counts on no more than this output from a supplier, on the days that aren't settled.
fn Sweep.cut(edit self, supply: Supply, output: Percent, site: Site, is_burned: [Bool]) {
  proved require site.is_consistent(), is_burned.size == site.areas.size, supply.is_in(site.links)
  proved require @is_sound(site, is_burned), outlast_damage(@stopped_days, site, is_burned)
  proved require supply.lead_days >= @day
    or output == 100 - lost_by(@shortages, supply.department, 0)
  claim @is_sound(site, is_burned), outlast_damage(@stopped_days, site, is_burned)
  claim @day == old @day, @shortages == old @shortages, @counts_on_no_more_than(old self, site)
  claim @offer(supply.link, supply.at) <= supply.share * output

  lost_before = @tallies.percent_lost(supply.link)
  @tallies.lower(supply.link, supply.at, supply.share * output)
  percent_lost = @tallies.percent_lost(supply.link)
  proof lowering_is_forced(supply, output, old self, self, site, is_burned)

  link = site.links[supply.link]
  days = @day - days_of_stock(link, is_burned)
  if percent_lost > lost_before and days > @stopped_days[link.customer] {
    proof a_tally_overstates_nothing(self, site, is_burned, supply.link)
    cause = worst_supplier(link, @shortages, @day)
    notice = Notice { department: link.customer, days, percent_lost, cause }
    proof a_short_link_forces_a_loss(notice, link, @shortages, site, is_burned)
    @post(notice, site, is_burned)
  }

  proof a_lower_tally_is_covered(supply.link, old self, self, site, is_burned)
}

fn Sweep.post(edit self, notice: Notice, site: Site, is_burned: [Bool]) {
  proved require @is_orderly(site), @has_only_what_is_forced(site, is_burned)
  proved require @has_real_causes(site, is_burned), @covers_stoppages()
  proved require notice.department < @shortages.size, notice.percent_lost > 0
  proved require @stopped_days[notice.department] < notice.days <= @day
  proved require is_due(site, is_burned, notice), is_known(notice.cause, @shortages)
  proved require is_cause(site, is_burned, @shortages, notice.department, notice.days, notice.cause)
  claim @is_orderly(site), @has_only_what_is_forced(site, is_burned)
  claim @has_real_causes(site, is_burned), @covers_stoppages()
  claim @day == old @day, @shortages == old @shortages, identical(@tallies, old @tallies)
  claim @owes_no_less_than(old self),
    every at, days in old @stopped_days { @stopped_days[at] >= days }
  claim every day in 0..notice.days { @owed(notice.department, day) >= notice.percent_lost }

  if notice.percent_lost == 100 { @stopped_days[notice.department] = notice.days }
  @notices.push(notice, is_longer)
  prove @owes_no_less_than(old self)
}

// Of the suppliers that start before this day, the one that has lost most of the customer's need.
// It was short before the sweep found that the link was, so it can't be waiting for the customer.
fn worst_supplier(link: Link, shortages: [Shortage], day: Days) -> Size {
  proved require link.regular_share() >= 100, day > 0, delivered(link, shortages, day - 1) < 100
  proved require every supplier in link.suppliers { supplier.department < shortages.size }
  proved require every shortage in shortages {
    shortage.periods.size == 0 or shortage.periods[0].days >= day
  }

  claim production.lets_down(link, result, shortages, day - 1), is_known(result, shortages)

  proof regular_suppliers_are_enough(link, shortages, day - 1)
  worst = link.suppliers.max_by(supplier => {
    lost = periods.deepest(shortages[supplier.department].periods)
    if supplier.lead_days < day { supplier.share * lost } else { 0 }
  })

  worst?.department else panic("a link has a supplier")
}

fn is_longer(a: Notice, b: Notice) -> Bool { a.days > b.days }

// Its areas are rebuilt side by side, so a department waits for the slowest.
fn days_to_rebuild(site: Site, department: Department, is_burned: [Bool]) -> Days {
  proved require is_burned.size == site.areas.size
  proved require every area in department.areas { area < site.areas.size }
  claim every area in department.areas {
    if is_burned[area] { site.areas[area].rebuild_days <= result }
  }

  claim result == 0
    or any area in department.areas { is_burned[area] and site.areas[area].rebuild_days == result }

  var days: Days = 0
  for area in department.areas {
    if is_burned[area] { days = max(days, site.areas[area].rebuild_days) }
  }

  days
}

fn days_of_stock(link: Link, is_burned: [Bool]) -> Days {
  if link.stock is some(stock) and not is_burned[stock.area] { stock.days } else { 0 }
}
