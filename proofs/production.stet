// Why less output, less stock or poorer suppliers never make a link deliver more.

part of production

pub proof fn less_output_delivers_no_more(
  link: Link,
  less: [Shortage],
  day: Int,
  more: [Shortage],
  later: Int,
) {
  require day <= later
  require every supplier in link.suppliers {
    lost_by(less, supplier.department, day) >= lost_by(more, supplier.department, later)
  }

  claim delivered(link, less, day) <= delivered(link, more, later)
}

// What's deep enough for a fire is deep enough for a smaller one, and for better supply.
pub proof fn a_milder_fire_forces_no_more(
  site: Site,
  is_burned: [Bool],
  other_site: Site,
  is_more: [Bool],
  shortages: [Shortage],
) {
  require site.is_supplied_as_well_as(other_site), is_burned.size == is_more.size
  require every area, burns in is_burned {
    if burns { is_more[area] }
  }

  require every shortage in shortages { shortage.is_tidy() }
  require is_deep_enough(other_site, is_more, shortages)
  claim is_deep_enough(site, is_burned, shortages)

  prove every at, link in site.links {
    every day in 0..Int.max_value() {
      delivered(other_site.links[at], shortages, day + covered_days(other_site.links[at], is_more))
        <= delivered(link, shortages, day + covered_days(link, is_burned))
    }
  } by {
    other = other_site.links[at]
    (sooner, later) = (day + covered_days(other, is_more), day + covered_days(link, is_burned))
    prove every shortage in shortages {
      periods.lost_on(shortage.periods, later) <= periods.lost_on(shortage.periods, sooner)
    } by {
      periods.later_days_lose_no_more(shortage.periods, sooner, later)
    }

    less_output_delivers_no_more(other, shortages, sooner, shortages, later)
    better_suppliers_offer_no_less(link.suppliers, other.suppliers, shortages, later)
  }
}

proof fn better_suppliers_offer_no_less(
  suppliers: [Supplier],
  others: [Supplier],
  shortages: [Shortage],
  day: Int,
) {
  require survey.supply_no_less(suppliers, others)
  claim suppliers.sum(supplier => offered(supplier, shortages, day))
    >= others.sum(supplier => offered(supplier, shortages, day))

  if suppliers.size > 0 and others.size > 0 {
    rest = suppliers[..suppliers.size - 1]
    if survey.supply_no_less(rest, others) {
      better_suppliers_offer_no_less(rest, others, shortages, day)
    } else {
      better_suppliers_offer_no_less(rest, others[..others.size - 1], shortages, day)
    }
  }
}
