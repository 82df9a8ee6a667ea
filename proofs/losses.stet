// Why no item is more than its area is worth, and why a lesser fire never costs more.

part of losses

pub proof fn items_are_within_reason(site: Site, burned: [Size], loss: Loss, item: PropertyLoss) {
  require loss.is_for(site, burned), loss.property.has(item)
  claim is_within_worth(site, item)
  claim burned.has(item.area)
    or (item.building == 0 and smoke.has_a_way_in(site.walls, burned, item.area))

  is_burned = range_list(0, site.areas.size).map(area => burned.has(area))
  percent = smoke.percent_spoiled(site.walls, is_burned, item.area)
  smoke.a_lower_percent_spoils_no_more(
    site.areas[item.area].contents.sum(contents => contents.value),
    percent,
    100,
  )
}

pub proof fn less_fire_costs_no_more(
  site: Site,
  burned: [Size],
  loss: Loss,
  other_site: Site,
  more: [Size],
  other: Loss,
) {
  require site.is_supplied_as_well_as(other_site), every area in burned { more.has(area) }
  require smoke.leak_no_more(site.walls, other_site.walls)
  require loss.is_for(site, burned), loss.adds_up(), other.is_for(other_site, more), other.adds_up()
  claim loss.total <= other.total

  is_burned = range_list(0, site.areas.size).map(area => burned.has(area))
  is_more = range_list(0, site.areas.size).map(area => more.has(area))
  prove every at in 0..site.areas.size {
    value_lost(site, is_burned, at) <= value_lost(other_site, is_more, at)
  } by {
    smoke.less_fire_spoils_no_more(site.walls, is_burned, other_site.walls, is_more, at)
    smoke.a_lower_percent_spoils_no_more(
      site.areas[at].contents.sum(contents => contents.value),
      smoke.percent_spoiled(site.walls, is_burned, at),
      smoke.percent_spoiled(other_site.walls, is_more, at),
    )
  }

  sum_le(
    range_list(0, site.areas.size),
    at => value_lost(site, is_burned, at),
    at => value_lost(other_site, is_more, at),
  )

  prove every mine: List<Shortage> {
    every deeper: List<Shortage> {
      if keep_the_rules(site, is_burned, mine) and keep_the_rules(other_site, is_more, deeper) {
        production_value(site, mine) <= production_value(other_site, deeper)
      }
    }
  } by {
    production.a_milder_fire_forces_no_more(site, is_burned, other_site, is_more, deeper)
    less_loss_is_worth_no_more(site, mine, other_site, deeper)
  }
}

proof fn less_loss_is_worth_no_more(
  site: Site,
  less: [Shortage],
  other_site: Site,
  more: [Shortage],
) {
  require site.departments == other_site.departments,
    less.size == more.size == site.departments.size
  require every shortage in less { shortage.is_tidy() }
  require every shortage in more { shortage.is_tidy() }
  require production.are_no_deeper(less, more)
  claim production_value(site, less) <= production_value(other_site, more)

  prove every at in 0..less.size {
    shortage_value(site, less, at) <= shortage_value(other_site, more, at)
  } by {
    periods.less_loss_is_worth_no_more(
      less[at].periods,
      more[at].periods,
      site.departments[at].daily_value,
    )
  }
}
