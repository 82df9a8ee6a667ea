// Refuses a survey that has a mistake in it, since an estimate from it could be too low.

import ./outlines
import ./survey { Area, Hazard, Link, Site, Wall }

// Callers see each fault as its row's number, so a new one goes at the end.
pub table Fault          | complaint: Str {
  no_areas               | "has no areas"
  too_valuable           | "is worth more than a 64-bit total can hold, so use a larger unit"
  no_separation          | "has a safe gap or a wall rating of 0"
  sprinklers_need_more   | "needs more separation with sprinklers than without"
  unknown_hazard         | "refers to a hazard that isn't in the table"
  outline_crosses_itself | "has an outline that crosses itself"
  outline_is_flat        | "has an outline that encloses nothing"
  unknown_area           | "refers to an area that isn't on the site"
  empty_side             | "has no area on one of its sides"
  area_on_both_sides     | "has the same area on both sides"
  unknown_department     | "refers to a department that isn't on the site"
  negative_figure        | "has a negative figure"
  coordinate_too_far     | "has a coordinate more than 1,000 km from the origin"
  name_not_utf8          | "has a name that isn't UTF-8"
  figure_left_out        | "leaves out a figure"
  too_little_supply      | "has regular shares that total less than 100"
  supplier_listed_twice  | "lists a supplier twice"
  supplies_itself        | "has its customer as one of several suppliers"
  share_out_of_range     | "has a share that isn't from 1 to 100"
  leak_out_of_range      | "has a leak whose percent isn't from 1 to 100"
  wrong_unit             | "has a figure that seems to be in the wrong unit"
  no_fire_reaches        | "has a daily value, but has no areas and is the customer of no link"
}

// The part of the survey that has a fault, by its position.
pub type Subject = site | hazard(Size) | area(Size) | wall(Size) | department(Size) | link(Size)

pub data Refusal { fault: Fault, subject: Subject, message: Text }

// `detail` says where the fault is within the part.
pub fn Refusal.of(subject: Subject, name: Str?, fault: Fault, detail: Str? = none) -> Refusal {
  var message: Text = match subject {
    :site => "the site"
    :hazard(at) | :area(at) | :wall(at) | :department(at) | :link(at) => "{subject.name} {at}"
  }

  if name is some(text) { message.add(" ({text})") }
  message.add(" {fault.complaint}")
  if detail is some(text) { message.add(": {text}") }
  Refusal { fault, subject, message }
}

// All that's asked of a survey, apart from the shapes of its outlines.
pub spec fn makes_sense(site: Site) -> Bool {
  site.is_consistent()
    and site.areas.size > 0
    and (every hazard in site.hazards { is_plausible(hazard) })
    and (every wall in site.walls { has_two_sides(wall, site.areas.size) })
    and (every link in site.links { has_distinct_suppliers(link) })
    and (every at in 0..site.departments.size { has_nothing_out_of_reach(site, at) })
    and whole_value(site) <= Int.max_value()
}

spec fn is_plausible(hazard: Hazard) -> Bool {
  1_000 <= hazard.sprinklered.gap_mm <= hazard.unsprinklered.gap_mm
    and 10 <= hazard.sprinklered.wall_minutes <= hazard.unsprinklered.wall_minutes
}

spec fn has_two_sides(wall: Wall, area_count: Int) -> Bool {
  wall.one_side.size > 0
    and wall.other_side.size > 0
    and (every area in wall.one_side { area < area_count and not wall.other_side.has(area) })
    and every area in wall.other_side { area < area_count }
}

// A customer may be its own only supplier, which changes nothing.
spec fn has_distinct_suppliers(link: Link) -> Bool {
  (every j in 0..link.suppliers.size {
    every i in 0..j { link.suppliers[i].department != link.suppliers[j].department }
  })
    and (link.suppliers.size == 1
      or every supplier in link.suppliers { supplier.department != link.customer })
}

// A fire only reaches a department's daily value through its areas, or through a link to it.
spec fn has_nothing_out_of_reach(site: Site, at: Int) -> Bool {
  department = site.departments.get(at) else return true
  department.daily_value == 0
    or department.areas.size > 0
    or any link in site.links { link.customer == at }
}

spec fn whole_value(site: Site) -> Int {
  site.areas.sum(area_value)
    + site.departments.sum(department => department.daily_value) * longest_rebuild(site.areas)
}

spec fn area_value(area: Area) -> Int {
  claim result >= 0

  area.building_value + area.contents.sum(contents => contents.value)
}

spec fn longest_rebuild(areas: [Area]) -> Int {
  claim result >= 0

  last = areas.last() else return 0
  max(longest_rebuild(areas[..areas.size - 1]), last.rebuild_days)
}

// Fails with the first fault that it finds.
pub fn check(site: Site) fails Refusal {
  claim succeeds
    == (makes_sense(site) and every area in site.areas {
      not outlines.crosses_itself(area.outline) and not outlines.is_flat(area.outline)
    })

  if site.areas.is_empty() { fail refusal(site, :site, :no_areas) }

  for at, hazard in site.hazards {
    // Without this step and the two below, the proof takes about a minute.
    invariant every done in site.hazards[..at] { is_plausible(done) }

    check_hazard(hazard, at)
  }

  for at, area in site.areas {
    if area_fault(site, area) is some(fault) { fail refusal(site, :area(at), fault) }
  }

  for at, wall in site.walls {
    // Each wall so far is as `makes_sense` asks.
    invariant every done in site.walls[..at] { has_two_sides(done, site.areas.size) }

    if wall_fault(site, wall) is some(fault) { fail refusal(site, :wall(at), fault) }
  }

  for at, department in site.departments {
    if not has_areas(site, department.areas) { fail refusal(site, :department(at), :unknown_area) }
  }

  for at, link in site.links {
    invariant every done in site.links[..at] {
      site.is_consistent_with(done) and has_distinct_suppliers(done)
    }

    if link_fault(site, link) is some(fault) { fail refusal(site, :link(at), fault) }
  }

  if find_out_of_reach(site) is some(at) {
    advice = "its areas may be missing, and an outside supplier should have a daily value of 0"
    fail Refusal.of(:department(at), site.departments[at].name, :no_fire_reaches, advice)
  }

  // Every position has now been looked at, so only the site's whole value is left.
  prove site.is_consistent()
  if loss_ceiling(site) is none { fail refusal(site, :site, :too_valuable) }
}

fn check_hazard(hazard: Hazard, at: Size) fails Refusal {
  claim succeeds == is_plausible(hazard)

  (wet, dry) = (hazard.sprinklered, hazard.unsprinklered)
  check_figure(hazard, at, :gap, dry.gap_mm, "without")
  check_figure(hazard, at, :rating, dry.wall_minutes, "without")
  check_figure(hazard, at, :gap, wet.gap_mm, "with")
  check_figure(hazard, at, :rating, wet.wall_minutes, "with")
  if wet.gap_mm > dry.gap_mm or wet.wall_minutes > dry.wall_minutes {
    fail Refusal.of(:hazard(at), hazard.name, :sprinklers_need_more)
  }
}

table Figure | label: Str    | least: Int | unit: Str {
  gap        | "safe gap"    | 1_000      | "millimeters (mm)"
  rating     | "wall rating" | 10         | "minutes"
}

// Insurers print their tables in meters and hours, and a 0 is what C++ leaves in a field that was
// forgotten. Either would stop almost every fire.
fn check_figure(hazard: Hazard, at: Size, figure: Figure, value: Int, with_or_without: Str) {
  if value >= figure.least { return }

  fault: Fault = if value == 0 { :no_separation } else { :wrong_unit }
  given = "its {figure.label} {with_or_without} sprinklers is {value}"
  wanted = "in {figure.unit}, and at least {figure.least.with_commas()}"
  fail Refusal.of(:hazard(at), hazard.name, fault, "{given}, but should be {wanted}")
}

fn area_fault(site: Site, area: Area) -> Fault? {
  claim if result is none { area.hazard < site.hazards.size and area.outline.size > 0 }

  if area.hazard >= site.hazards.size { return :unknown_hazard }
  if outlines.crosses_itself(area.outline) { return :outline_crosses_itself }
  if outlines.is_flat(area.outline) { return :outline_is_flat }
  none
}

fn wall_fault(site: Site, wall: Wall) -> Fault? {
  claim (result is none) == has_two_sides(wall, site.areas.size)

  if not has_areas(site, wall.one_side + wall.other_side) { return :unknown_area }
  if wall.one_side.is_empty() or wall.other_side.is_empty() { return :empty_side }
  if wall.one_side.any(area => wall.other_side.has(area)) { return :area_on_both_sides }
  none
}

fn link_fault(site: Site, link: Link) -> Fault? {
  claim (result is none) == (site.is_consistent_with(link) and has_distinct_suppliers(link))

  count = site.departments.size
  if link.customer >= count or link.suppliers.any(supplier => supplier.department >= count) {
    return :unknown_department
  }

  if link.stock is some(stock) and stock.area >= site.areas.size { return :unknown_area }

  var listed = Set<Size>()
  for at, supplier in link.suppliers {
    invariant every department: Size {
      listed.has(department) == link.suppliers[..at].any(done => done.department == department)
    }

    invariant every j in 0..at {
      every i in 0..j { link.suppliers[i].department != link.suppliers[j].department }
    }

    if not listed.add(supplier.department) { return :supplier_listed_twice }
  }

  if link.suppliers.size > 1 and listed.has(link.customer) { return :supplies_itself }

  regular = link.suppliers.sum(supplier => if supplier.lead_days == 0 { supplier.share } else { 0 })
  if regular < 100 { return :too_little_supply }
  none
}

// No fire could cost such a department anything, so its areas have surely been forgotten.
fn find_out_of_reach(site: Site) -> Size? {
  claim (result is none)
    == every at in 0..site.departments.size { has_nothing_out_of_reach(site, at) }

  customers = Set.of(site.links.map(link => link.customer))
  for at, department in site.departments {
    if department.daily_value > 0 and department.areas.is_empty() and not customers.has(at) {
      return at
    }
  }

  none
}

fn has_areas(site: Site, areas: [Size]) -> Bool { areas.all(area => area < site.areas.size) }

// The loss if everything burned, and every department stopped for the longest rebuild. No scenario
// is worse, so if this fits in an Int, so does every amount that's worked out later.
fn loss_ceiling(site: Site) -> Int? {
  claim (result is none) == (whole_value(site) > Int.max_value())

  var total = 0, longest_days = 0
  for at, area in site.areas {
    invariant total == site.areas[..at].sum(area_value)
      and longest_days == longest_rebuild(site.areas[..at])

    longest_days = max(longest_days, area.rebuild_days)
    total = try total.checked_add(area.building_value)
    for item, contents in area.contents {
      invariant total
        == site.areas[..at].sum(area_value)
          + area.building_value
          + area.contents[..item].sum(done => done.value)

      total = try total.checked_add(contents.value)
    }
  }

  for at, department in site.departments {
    invariant total
      == site.areas.sum(area_value)
        + site.departments[..at].sum(done => done.daily_value) * longest_days

    total = try total.checked_add(try department.daily_value.checked_mul(longest_days))
  }

  total
}

fn refusal(site: Site, subject: Subject, fault: Fault) -> Refusal {
  name: Str? = match subject {
    :hazard(at) => site.hazards[at].name
    :area(at) => site.areas[at].name
    :wall(at) => site.walls[at].name
    :department(at) => site.departments[at].name
    :site | :link(_) => none
  }

  Refusal.of(subject, name, fault)
}
