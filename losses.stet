// Prices a fire that destroys some areas.

part proofs/losses

import ./periods { Period }
import ./production { Shortage }
import ./smoke { LeakIndex }
import ./supplies { SupplyIndex }
import ./survey { Area, Days, Money, Site }
import ./sweep

// What's lost in one area. If it burned, `contents` is the sum of all that it holds. If only smoke
// reached it, that's the part which is spoiled, and `building` is 0.
pub data PropertyLoss { area: Size, building: Money, contents: Money }

// What's lost in one department that loses any output.
pub data ProductionLoss {
  department: Size,
  days: Days,
  // A supplier whose lost output causes the last short day, or none if its own damage does.
  waits_for: Size?,
  amount: Money,
  // In order of time, from the day of the fire. Their days add up to `days`.
  periods: List<Period>,
}

// The items are in the order of the site's areas and departments.
pub data Loss {
  property: List<PropertyLoss>,
  production: List<ProductionLoss>,
  property_total: Money,
  production_total: Money,
  total: Money,
}

// No area or department has two items, and the items sum to the totals.
pub spec fn Loss.adds_up(self) -> Bool {
  (every j in 0..@property.size {
    every i in 0..j { @property[i].area < @property[j].area }
  })
    and (every j in 0..@production.size {
      every i in 0..j { @production[i].department < @production[j].department }
    })
    and @property_total == @property.sum(item => item.building + item.contents)
    and @production_total == @production.sum(item => item.amount)
    and @total == @property_total + @production_total
}

// The loss is the whole value of the burned areas, the contents that their smoke spoils, and the
// least lost output that's possible.
pub spec fn Loss.is_for(self, site: Site, burned: [Size]) -> Bool {
  is_burned = range_list(0, site.areas.size).map(area => burned.has(area))
  lists_property(@property, site, is_burned)
    and @property_total == property_value(site, is_burned)
    and any shortages: List<Shortage> {
      keep_the_rules(site, is_burned, shortages)
        and production.names_causes(site, is_burned, shortages)
        and production.has_no_circle(shortages)
        and lists_production(@production, site, shortages)
        and @production_total == production_value(site, shortages)
    }
}

// Each department has the highest output that the rules allow, on every day.
spec fn keep_the_rules(site: Site, is_burned: [Bool], shortages: [Shortage]) -> Bool {
  shortages.size == site.departments.size
    and (every shortage in shortages { shortage.is_tidy() })
    and production.is_deep_enough(site, is_burned, shortages)
    and production.is_forced(site, is_burned, shortages)
}

// The items are for just the areas that burn or that smoke reaches, even those that lose nothing.
spec fn lists_property(items: [PropertyLoss], site: Site, is_burned: [Bool]) -> Bool {
  (every item in items {
    item.area < site.areas.size
      and is_damaged(site, is_burned, item.area)
      and item.building == building_lost(site, is_burned, item.area)
      and item.contents == contents_lost(site, is_burned, item.area)
  })
    and every at in 0..site.areas.size {
      if is_damaged(site, is_burned, at) {
        any item in items { item.area == at }
      }
    }
}

spec fn is_damaged(site: Site, is_burned: [Bool], at: Size) -> Bool {
  is_burned.get(at) == true or smoke.percent_spoiled(site.walls, is_burned, at) > 0
}

spec fn building_lost(site: Site, is_burned: [Bool], at: Int) -> Int {
  area = site.areas.get(at) else return 0
  if is_burned.get(at) == true { area.building_value } else { 0 }
}

spec fn contents_lost(site: Site, is_burned: [Bool], at: Int) -> Int {
  area = site.areas.get(at) else return 0
  whole = area.contents.sum(contents => contents.value)
  if is_burned.get(at) == true { return whole }
  smoke.value_spoiled(whole, smoke.percent_spoiled(site.walls, is_burned, at))
}

// The items are for just the departments that lose output, even those whose days cost nothing.
spec fn lists_production(items: [ProductionLoss], site: Site, shortages: [Shortage]) -> Bool {
  (every item in items {
    shortages.get(item.department) is some(shortage)
      and item.days > 0
      and item.days == shortage.days
      and item.periods == shortage.periods
      and item.waits_for == shortage.waits_for
      and item.amount == shortage_value(site, shortages, item.department)
  })
    and every at, shortage in shortages {
      if shortage.days > 0 {
        any item in items { item.department == at }
      }
    }
}

spec fn property_value(site: Site, is_burned: [Bool]) -> Int {
  range_list(0, site.areas.size).sum(at => value_lost(site, is_burned, at))
}

spec fn value_lost(site: Site, is_burned: [Bool], at: Int) -> Int {
  building_lost(site, is_burned, at) + contents_lost(site, is_burned, at)
}

spec fn production_value(site: Site, shortages: [Shortage]) -> Int {
  range_list(0, site.departments.size).sum(at => shortage_value(site, shortages, at))
}

spec fn shortage_value(site: Site, shortages: [Shortage], at: Int) -> Int {
  shortage = shortages.get(at) else return 0
  periods.value_of(shortage.periods, site.departments.get(at)?.daily_value else 0)
}

// What every fire on a site looks up, so it's only worked out once.
pub type SiteIndex { supplies: SupplyIndex, leaks: LeakIndex }

pub spec fn SiteIndex.is_for(self, site: Site) -> Bool {
  @supplies.is_for(site) and @leaks.is_for(site)
}

pub fn SiteIndex.of(site: Site) -> SiteIndex {
  claim result.is_for(site)

  SiteIndex { supplies: SupplyIndex.of(site), leaks: LeakIndex.of(site) }
}

// About how many walls it takes to follow the smoke from these areas.
pub fn SiteIndex.count_leaks_beside(self, areas: [Size]) -> Int {
  areas.sum(area => @leaks.count_beside(area))
}

// No sum here overflows for a site that has passed its checks.
pub fn assess(site: Site, index: SiteIndex, burned: [Size]) -> Loss {
  proved require site.is_consistent(), index.is_for(site)
  claim result.adds_up()
  claim result.is_for(site, burned)

  is_burned = mark(site, burned)
  property = property_items(site, index.leaks, is_burned)
  stopped = production_items(site, sweep.follow_shortages(site, index.supplies, is_burned))
  property_total = property.sum(item => item.building + item.contents)
  production_total = stopped.sum(item => item.amount)
  total = property_total + production_total
  Loss { property, production: stopped, property_total, production_total, total }
}

// Just the property items of `assess`.
pub fn assess_property(site: Site, index: SiteIndex, burned: [Size]) -> List<PropertyLoss> {
  proved require index.is_for(site)

  property_items(site, index.leaks, mark(site, burned))
}

// Just its production total.
pub fn price_production(site: Site, index: SiteIndex, burned: [Size]) -> Money {
  proved require site.is_consistent(), index.is_for(site)

  shortages = sweep.follow_shortages(site, index.supplies, mark(site, burned))
  production_items(site, shortages).sum(item => item.amount)
}

fn mark(site: Site, burned: [Size]) -> List<Bool> {
  claim result == range_list(0, site.areas.size).map(area => burned.has(area))

  var is_burned = List.filled(site.areas.size, false)
  for area in burned { is_burned[area] = true }

  is_burned
}

fn property_items(site: Site, leaks: LeakIndex, is_burned: [Bool]) -> List<PropertyLoss> {
  proved require leaks.is_for(site)
  claim lists_property(result, site, is_burned)
  claim every j in 0..result.size {
    every i in 0..j { result[i].area < result[j].area }
  }

  claim result.sum(item => item.building + item.contents) == property_value(site, is_burned)

  smoked = smoke.follow_smoke(site, leaks, is_burned)
  var items = List<PropertyLoss>()
  for at, area in site.areas {
    invariant items.sum(item => item.building + item.contents)
      == range_list(0, at).sum(done => value_lost(site, is_burned, done))

    if not is_burned[at] and smoked[at] == 0 { continue }
    contents = area.contents.sum(contents => contents.value)
    items.push(
      if is_burned[at] {
        PropertyLoss { area: at, building: area.building_value, contents }
      } else {
        PropertyLoss { area: at, building: 0, contents: smoke.price(contents, smoked[at]) }
      }
    )
  }

  items
}

fn production_items(site: Site, take shortages: List<Shortage>) -> List<ProductionLoss> {
  proved require shortages.size == site.departments.size,
    every shortage in shortages { shortage.is_tidy() }
  claim lists_production(result, site, old shortages)
  claim every j in 0..result.size {
    every i in 0..j { result[i].department < result[j].department }
  }

  claim result.sum(item => item.amount) == production_value(site, old shortages)

  var items = List<ProductionLoss>()
  for at, shortage in take shortages {
    invariant items.sum(item => item.amount)
      == range_list(0, at).sum(done => shortage_value(site, old shortages, done))

    Shortage { days, periods: lost, waits_for } = take shortage
    if days == 0 { continue }
    amount = periods.price(lost, site.departments[at].daily_value)
    items.push(ProductionLoss { department: at, days, waits_for, amount, periods: lost })
  }

  items
}

pub spec fn is_within_worth(site: Site, item: PropertyLoss) -> Bool {
  site.areas.get(item.area) is some(area)
    and item.building <= area.building_value
    and item.contents <= area.contents.sum(contents => contents.value)
}
