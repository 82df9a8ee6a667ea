// Refuses a survey that has a mistake in it, since an estimate from it could be too low.

import ./outlines
import ./refusals { Fault, Mistake, Refusal }
import ./survey { Area, Department, Hazard, Link, Site, Wall }

// All that's asked of a survey, apart from the shapes of its outlines.
pub spec fn makes_sense(site: Site) -> Bool { has_sound_parts(site) and is_sound_as_a_whole(site) }

spec fn has_sound_parts(site: Site) -> Bool {
  site.is_consistent()
    and site.areas.size > 0
    and (every hazard in site.hazards { is_plausible(hazard) })
    and (every wall in site.walls { has_two_sides(wall, site.areas.size) })
    and every link in site.links { has_distinct_suppliers(link) }
}

spec fn is_sound_as_a_whole(site: Site) -> Bool {
  (every at in 0..site.departments.size { has_nothing_out_of_reach(site, at) })
    and whole_value(site) <= Int.max_value()
}

spec fn is_plausible(hazard: Hazard) -> Bool {
  1_000 <= hazard.sprinklered.gap_mm <= hazard.unsprinklered.gap_mm
    and 10 <= hazard.sprinklered.wall_minutes <= hazard.unsprinklered.wall_minutes
}

spec fn has_two_sides(wall: Wall, area_count: Int) -> Bool {
  wall.one_side.size > 0
    and wall.other_side.size > 0
    and (every area in wall.one_side { area < area_count and not wall.other_side.has(area) })
    and every area in wall.other_side { area < area_count }
}

// A customer may be its own only supplier, which changes nothing.
spec fn has_distinct_suppliers(link: Link) -> Bool {
  (every j in 0..link.suppliers.size {
    every i in 0..j { link.suppliers[i].department != link.suppliers[j].department }
  })
    and (link.suppliers.size == 1
      or every supplier in link.suppliers { supplier.department != link.customer })
}

// A fire only reaches a department's daily value through its areas, or through a link to it.
spec fn has_nothing_out_of_reach(site: Site, at: Int) -> Bool {
  department = site.departments.get(at) else return true
  department.daily_value == 0
    or department.areas.size > 0
    or any link in site.links { link.customer == at }
}

spec fn whole_value(site: Site) -> Int {
  site.areas.sum(area_value)
    + site.departments.sum(department => department.daily_value) * longest_rebuild(site.areas)
}

spec fn area_value(area: Area) -> Int {
  claim result >= 0

  area.building_value + area.contents.sum(contents => contents.value)
}

spec fn longest_rebuild(areas: [Area]) -> Int {
  claim result >= 0

  last = areas.last() else return 0
  max(longest_rebuild(areas[..areas.size - 1]), last.rebuild_days)
}

// Fails with the first fault that it finds.
pub fn check(site: Site) fails Refusal {
  claim succeeds
    == (makes_sense(site) and every area in site.areas {
      not outlines.crosses_itself(area.outline) and not outlines.is_flat(area.outline)
    })

  check_parts(site)
  check_whole(site)
}

fn check_parts(site: Site) fails Refusal {
  claim succeeds
    == (has_sound_parts(site) and every area in site.areas {
      not outlines.crosses_itself(area.outline) and not outlines.is_flat(area.outline)
    })

  if site.areas.is_empty() { fail Mistake { fault: :no_areas }.placed(:site) }

  for at, hazard in site.hazards {
    // Without this step and the two below, the proof takes about a minute.
    invariant every done in site.hazards[..at] { is_plausible(done) }

    check_hazard(hazard) catch mistake { fail mistake.placed(:hazard(at), hazard.name) }
  }

  for at, area in site.areas {
    check_area(site, area) catch mistake { fail mistake.placed(:area(at), area.name) }
  }

  for at, wall in site.walls {
    // Each wall so far is as `makes_sense` asks.
    invariant every done in site.walls[..at] { has_two_sides(done, site.areas.size) }

    check_wall(site, wall) catch mistake { fail mistake.placed(:wall(at), wall.name) }
  }

  for at, department in site.departments {
    check_areas_exist(site, department.areas) catch mistake {
      fail mistake.placed(:department(at), department.name)
    }
  }

  for at, link in site.links {
    invariant every done in site.links[..at] {
      site.is_consistent_with(done) and has_distinct_suppliers(done)
    }

    check_link(site, link) catch mistake { fail mistake.placed(:link(at)) }
  }

  // Every position has now been looked at.
  prove site.is_consistent()
}

// These rules wait until each part is sound. A link that has the wrong customer would otherwise be
// blamed on the department that it was meant for.
fn check_whole(site: Site) fails Refusal {
  claim succeeds == is_sound_as_a_whole(site)

  customers = Set.of(site.links.map(link => link.customer))
  for at, department in site.departments {
    check_reach(department, is_customer: customers.has(at)) catch mistake {
      fail mistake.placed(:department(at), department.name)
    }
  }

  if loss_ceiling(site) is none { fail Mistake { fault: :too_valuable }.placed(:site) }
}

fn check_hazard(hazard: Hazard) fails Mistake {
  claim succeeds == is_plausible(hazard)

  (wet, dry) = (hazard.sprinklered, hazard.unsprinklered)
  check_figure(:dry_gap, dry.gap_mm)
  check_figure(:dry_rating, dry.wall_minutes)
  check_figure(:wet_gap, wet.gap_mm)
  check_figure(:wet_rating, wet.wall_minutes)
  if wet.gap_mm > dry.gap_mm or wet.wall_minutes > dry.wall_minutes {
    fail Mistake { fault: :sprinklers_need_more }
  }
}

// A hazard's four figures, as every message names them.
pub table Figure | label: Str                           | unit: Unit {
  dry_gap        | "its safe gap without sprinklers"    | :millimeters
  dry_rating     | "its wall rating without sprinklers" | :minutes
  wet_gap        | "its safe gap with sprinklers"       | :millimeters
  wet_rating     | "its wall rating with sprinklers"    | :minutes
}

pub table Unit | label: Str         | least: Int {
  millimeters  | "millimeters (mm)" | 1_000
  minutes      | "minutes"          | 10
}

// Insurers print their tables in meters and hours, and a 0 is what C++ leaves in a field that was
// forgotten. Either would stop almost every fire.
fn check_figure(figure: Figure, value: Int) fails Mistake {
  if value >= figure.unit.least { return }

  fault: Fault = if value == 0 { :no_separation } else { :wrong_unit }
  wanted = "in {figure.unit.label}, and at least {figure.unit.least.with_commas()}"
  fail Mistake { fault, detail: "{figure.label} is {value}, but should be {wanted}" }
}

fn check_area(site: Site, area: Area) fails Mistake {
  claim if succeeds { area.hazard < site.hazards.size and area.outline.size > 0 }

  if area.hazard >= site.hazards.size { fail Mistake { fault: :unknown_hazard } }
  if outlines.crosses_itself(area.outline) { fail Mistake { fault: :outline_crosses_itself } }
  if outlines.is_flat(area.outline) { fail Mistake { fault: :outline_is_flat } }
}

fn check_wall(site: Site, wall: Wall) fails Mistake {
  claim succeeds == has_two_sides(wall, site.areas.size)

  check_areas_exist(site, wall.one_side + wall.other_side)
  if wall.one_side.is_empty() or wall.other_side.is_empty() { fail Mistake { fault: :empty_side } }
  if wall.one_side.any(area => wall.other_side.has(area)) {
    fail Mistake { fault: :area_on_both_sides }
  }
}

fn check_link(site: Site, link: Link) fails Mistake {
  claim succeeds == (site.is_consistent_with(link) and has_distinct_suppliers(link))

  count = site.departments.size
  if link.customer >= count or link.suppliers.any(supplier => supplier.department >= count) {
    fail Mistake { fault: :unknown_department }
  }

  if link.stock is some(stock) and stock.area >= site.areas.size {
    fail Mistake { fault: :unknown_area }
  }

  var listed = Set<Size>()
  for at, supplier in link.suppliers {
    invariant every department: Size {
      listed.has(department) == link.suppliers[..at].any(done => done.department == department)
    }

    invariant every j in 0..at {
      every i in 0..j { link.suppliers[i].department != link.suppliers[j].department }
    }

    if not listed.add(supplier.department) { fail Mistake { fault: :supplier_listed_twice } }
  }

  if link.suppliers.size > 1 and listed.has(link.customer) {
    fail Mistake { fault: :supplies_itself }
  }

  regular = link.suppliers.sum(supplier => if supplier.lead_days == 0 { supplier.share } else { 0 })
  if regular < 100 { fail Mistake { fault: :too_little_supply } }
}

// No fire could cost such a department anything, so its areas have surely been forgotten.
fn check_reach(department: Department, is_customer: Bool) fails Mistake {
  if department.daily_value > 0 and department.areas.is_empty() and not is_customer {
    detail = "its areas may be missing, and an outside supplier should have a daily value of 0"
    fail Mistake { fault: :no_fire_reaches, detail }
  }
}

fn check_areas_exist(site: Site, areas: [Size]) fails Mistake {
  if areas.any(area => area >= site.areas.size) { fail Mistake { fault: :unknown_area } }
}

// The loss if everything burned, and every department stopped for the longest rebuild. No scenario
// is worse, so if this fits in an Int, so does every amount that's worked out later.
fn loss_ceiling(site: Site) -> Int? {
  claim (result is none) == (whole_value(site) > Int.max_value())

  var total = 0, longest_days = 0
  for at, area in site.areas {
    invariant total == site.areas[..at].sum(area_value)
      and longest_days == longest_rebuild(site.areas[..at])

    longest_days = max(longest_days, area.rebuild_days)
    total = try total.checked_add(area.building_value)
    for item, contents in area.contents {
      invariant total
        == site.areas[..at].sum(area_value)
          + area.building_value
          + area.contents[..item].sum(done => done.value)

      total = try total.checked_add(contents.value)
    }
  }

  for at, department in site.departments {
    invariant total
      == site.areas.sum(area_value)
        + site.departments[..at].sum(done => done.daily_value) * longest_days

    total = try total.checked_add(try department.daily_value.checked_mul(longest_days))
  }

  total
}
