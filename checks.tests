import ./fireloss { estimate }
import ./model { Sketch }
import ./samples { department, link, shape, shared_link, shed, site_of, wall }
import ./survey { Contents, Stock }

fn sound_site() -> Site {
  var site = site_of([shed(0), shed(10_000)], [wall([0], [1], none)])
  site.departments = [department([0]), department([])]
  site.links = [link(0, 1, Stock { days: 5, area: 1 })]
  site
}

test "a sound survey is accepted" { check(sound_site()) }

expect check(site_of([])) fails Refusal { fault: :no_areas, subject: :site, .. }

test "a refusal says where the mistake is" {
  var site = sound_site()
  site.areas[1].hazard = 2
  expect check(site) fails Refusal {
    fault: :unknown_hazard,
    subject: :area(1),
    message: "area 1 (shed) refers to a hazard that isn't in the table",
  }
}

test "a separation of 0 is refused" {
  var site = sound_site()
  edit hazard = site.hazards[1]
  match each(0..4) {
    0 => hazard.sprinklered.gap_mm = 0
    1 => hazard.sprinklered.wall_minutes = 0
    2 => hazard.unsprinklered.gap_mm = 0
    else => hazard.unsprinklered.wall_minutes = 0
  }

  expect check(site) fails Refusal { fault: :no_separation, subject: :hazard(1), .. }
}

test "a figure that's too small is named, with its unit" {
  var site = sound_site()
  site.hazards[1].unsprinklered.gap_mm = 20
  expect check(site) fails Refusal { fault: :wrong_unit, message, .. }
    and message
      == "hazard 1 (heavy) has a figure that seems to be in the wrong unit: its safe gap without "
        + "sprinklers is 20, but should be in millimeters (mm), and at least 1,000"

  site.hazards[0].sprinklered.wall_minutes = 9
  expect check(site) fails Refusal { fault: :wrong_unit, message, .. }
    and message.ends_with("rating with sprinklers is 9, but should be in minutes, and at least 10")
}

type Meters = Int where 1 <= it <= 999
type Hours = Int where 1 <= it <= 9

// Any of the four figures may have been left as it was printed.
test "an insurer's table is accepted just when all of it has been converted" (
  meters: [Meters; 2],
  hours: [Hours; 2],
  is_heavy: Bool,
) {
  slips = [each(false, true), each(false, true), each(false, true), each(false, true)]
  rows = List.filled_by(2, row => survey.Separation {
    gap_mm: meters.sorted()[row] * if slips[row] { 1 } else { 1_000 },
    wall_minutes: hours.sorted()[row] * if slips[2 + row] { 1 } else { 60 },
  })

  at = if is_heavy { 1 } else { 0 }
  var site = sound_site()
  site.hazards[at] = Hazard { name: "copied", sprinklered: rows[0], unsprinklered: rows[1] }
  if slips.has(true) {
    expect check(site) fails Refusal { subject, .. } and subject == :hazard(at)
  } else {
    check(site)
  }
}

test "sprinklers may make no difference, but can't call for more" {
  var site = sound_site()
  site.hazards[0].sprinklered = site.hazards[0].unsprinklered
  check(site)

  edit separation = site.hazards[0].sprinklered
  if each(true, false) { separation.gap_mm += 1 } else { separation.wall_minutes += 1 }
  expect check(site) fails Refusal { fault: :sprinklers_need_more, subject: :hazard(0), .. }
}

test "an outline needs three corners, in order" {
  var site = sound_site()
  site.areas[0].outline.swap(0, 1)
  expect check(site) fails Refusal { fault: :outline_crosses_itself, subject: :area(0), .. }

  site.areas[0].outline.truncate(each(0..3))
  expect check(site) fails Refusal { fault: :outline_is_flat, subject: :area(0), .. }
}

test "an outline that crosses itself at one of its corners is refused" {
  var site = sound_site()
  site.areas[1].outline = shape([(0, 0), (4, 4), (12, 12), (12, 0), (0, 6)])
  expect check(site) fails Refusal { fault: :outline_crosses_itself, subject: :area(1), .. }
}

test "a wall needs different areas on its two sides" {
  (bad_wall, expected) = each(
    (wall([0], [2], 60), Fault.unknown_area),
    (wall([2], [0], 60), Fault.unknown_area),
    (wall([], [0], 60), Fault.empty_side),
    (wall([0], [], 60), Fault.empty_side),
    (wall([0, 1], [1], 60), Fault.area_on_both_sides),
  )
  var site = sound_site()
  site.walls.push(bad_wall)
  expect check(site) fails Refusal { fault, subject: :wall(1), .. } and fault == expected
}

test "production can only refer to what's there" {
  var site = sound_site()
  site.links.push(each(link(0, 2), link(2, 0)))
  expect check(site) fails Refusal { fault: :unknown_department, subject: :link(1), .. }

  site.links[1] = link(0, 1, Stock { days: 1, area: 2 })
  expect check(site) fails Refusal { fault: :unknown_area, subject: :link(1), .. }

  site.departments[1].areas = [2]
  expect check(site) fails Refusal { fault: :unknown_area, subject: :department(1), .. }
}

test "a department with a daily value needs an area, or a link to it" {
  var site = sound_site()
  site.links.clear()
  expect check(site) fails Refusal { fault: :no_fire_reaches, subject: :department(1), .. }
}

test "a department that's nobody's customer is refused just if no fire could cost its value" (
  sketch: Sketch,
  is_forgotten: [Bool; 4],
  is_worthless: [Bool; 4],
) {
  var site = sketch.site()
  for edit area in site.areas { area.rebuild_days += 1 }
  for at in 0..4 {
    if is_forgotten[at] { site.departments[at].areas = [] }
    if is_worthless[at] { site.departments[at].daily_value = 0 }
  }

  outputs = model.daily_outputs(site, List.filled_by(site.areas.size, area => Int(area)))
  never_lost = [0, 1, 2, 3].filter(at => {
    site.departments[at].daily_value > 0
      and outputs[at][0] == 100
      and not site.links.any(supply => supply.customer == at)
  })

  if never_lost.is_empty() {
    _ = estimate(site)
  } else {
    expect estimate(site) fails Refusal { subject: :department(at), .. } and never_lost.has(at)
  }
}

test "a link's mistake is named before the department that it leaves out of reach" {
  var site = sound_site()
  site.links[0].customer = 2
  expect check(site) fails Refusal { fault: :unknown_department, subject: :link(0), .. }
}

test "the regular shares have to meet all of the customer's need" {
  var site = sound_site()
  site.departments.push(department([], 0))
  site.links.push(shared_link([(0, 50, 0), (2, 50, 0)], 1))
  check(site)

  site.links[1] = shared_link(each([(0, 50, 0), (2, 49, 0)], [(0, 50, 0), (2, 100, 1)], []), 1)
  expect check(site) fails Refusal { fault: :too_little_supply, subject: :link(1), .. }
}

test "each of a link's suppliers is a different department, and none of several is the customer" {
  (suppliers, expected) = each(
    ([(0, 100, 0), (2, 10, 5)], Fault.unknown_department),
    ([(0, 50, 0), (0, 50, 0)], Fault.supplier_listed_twice),
    ([(0, 100, 0), (0, 10, 5)], Fault.supplier_listed_twice),
    ([(0, 100, 0), (1, 10, 5)], Fault.supplies_itself),
  )
  var site = sound_site()
  site.links.push(link(1, 1))
  check(site)

  site.links[1] = shared_link(suppliers, 1)
  expect check(site) fails Refusal { fault, subject: :link(1), .. } and fault == expected
}

test "a site is refused just when its whole value wouldn't fit" {
  var site = sound_site()

  // The sheds are worth 200, and the two departments 60 over the 30 days.
  site.areas[0].contents = [Contents { name: "gold", value: Int.max_value() - 260 }]
  check(site)

  match each(0..3) {
    0 => site.areas[0].contents[0].value += 1
    1 => site.areas[1].rebuild_days += 1
    else => site.departments[1].daily_value = Int.max_value()
  }

  expect check(site) fails Refusal { fault: :too_valuable, subject: :site, .. }
}
