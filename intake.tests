fn sound_survey() -> Site {
  Site {
    hazards: [
      Hazard {
        name: copy "ordinary".bytes,
        unsprinklered: Separation { gap_mm: 15_000, wall_minutes: 120 },
        sprinklered: Separation { gap_mm: 8_000, wall_minutes: 60 },
      },
    ],
    areas: [shed("mill"), shed("Säge")],
    walls: [
      Wall {
        name: copy "party".bytes,
        one_side: [0],
        other_side: [1],
        rating_minutes: 60,
        leak: none,
      },
    ],
    departments: ["milling", "sawing", "planing"].map(name => {
      Department { name: copy name.bytes, areas: [0], daily_value: 2 }
    }),
    links: [
      Link { supplier: 0, customer: 0, stock: Stock { days: 30, area: 1 }, suppliers: [] },
      Link {
        supplier: none,
        customer: 0,
        stock: none,
        suppliers: [1, 2].map(department => Supplier { department, share: 50, lead_days: 0 }),
      },
    ],
    gap_margin_mm: 0,
  }
}

fn shed(name: Str) -> Area {
  Area {
    name: copy name.bytes,
    outline: [Corner { x: 0, y: 0 }, Corner { x: 9_000, y: 0 }, Corner { x: 0, y: 9_000 }],
    hazard: 0,
    has_sprinklers: true,
    building_value: 500,
    contents: ["saws", "logs"].map(item => Contents { name: copy item.bytes, value: 200 }),
    rebuild_days: 90,
  }
}

// The message for a sound survey with one change, which has to be refused with this fault.
fn complaint(fault: Fault, change: fn(edit Site)) -> Text {
  var written = sound_survey()
  change(edit written)
  checks.check(read_site(written)) catch refusal {
    expect refusal.fault == fault
    return refusal.message
  }

  panic("the survey should have been refused")
}

test "a sound survey is accepted" { checks.check(read_site(sound_survey())) }

test "a negative figure is named" {
  expect complaint(:negative_figure, site => site.hazards[0].unsprinklered.gap_mm = -1)
    == "hazard 0 (ordinary) has a negative figure: its safe gap without sprinklers"
  expect complaint(:negative_figure, site => site.hazards[0].unsprinklered.wall_minutes = -1)
    == "hazard 0 (ordinary) has a negative figure: its wall rating without sprinklers"
  expect complaint(:negative_figure, site => site.hazards[0].sprinklered.gap_mm = -1)
    == "hazard 0 (ordinary) has a negative figure: its safe gap with sprinklers"
  expect complaint(:negative_figure, site => site.hazards[0].sprinklered.wall_minutes = -1)
    == "hazard 0 (ordinary) has a negative figure: its wall rating with sprinklers"
  expect complaint(:negative_figure, site => site.areas[1].building_value = -300)
    == "area 1 (Säge) has a negative figure: its building value"
  expect complaint(:negative_figure, site => site.areas[0].contents[1].value = -1)
    == "area 0 (mill) has a negative figure: the value of contents item 1 (logs)"
  expect complaint(:negative_figure, site => site.areas[0].rebuild_days = Int.min_value())
    == "area 0 (mill) has a negative figure: its days to rebuild"
  expect complaint(:negative_figure, site => site.departments[0].daily_value = -1)
    == "department 0 (milling) has a negative figure: its daily value"
  expect complaint(:negative_figure, site => site.gap_margin_mm = -1)
    == "the site has a negative figure: its gap margin"
}

test "a figure that's left out is named" {
  expect complaint(:figure_left_out, site => site.areas[0].rebuild_days = none)
    == "area 0 (mill) leaves out a figure: its days to rebuild"
  expect complaint(:figure_left_out, site => site.areas[1].building_value = none)
    == "area 1 (Säge) leaves out a figure: its building value"
  expect complaint(:figure_left_out, site => site.areas[0].contents[0].value = none)
    == "area 0 (mill) leaves out a figure: the value of contents item 0 (saws)"
  expect complaint(:figure_left_out, site => site.departments[0].daily_value = none)
    == "department 0 (milling) leaves out a figure: its daily value"
  expect complaint(:figure_left_out, site => site.areas[0].outline[1].x = none)
    == "area 0 (mill) leaves out a figure: the x of corner 1"
}

test "a coordinate past the limit is named" {
  mm = each(1_000_000_001, -1_000_000_001, Int.min_value())
  expect complaint(:coordinate_too_far, site => site.areas[0].outline[2].y = mm)
    == "area 0 (mill) has a coordinate more than 1,000 km from the origin: the y of corner 2"
}

test "a name that isn't UTF-8 is given by its position" {
  expect complaint(:name_not_utf8, site => site.walls[0].name.push(0xE4))
    == "wall 0 has a name that isn't UTF-8"
  expect complaint(:name_not_utf8, site => site.areas[0].contents[1].name.push(0xE4))
    == "area 0 (mill) has a name that isn't UTF-8: that of contents item 1"
}

test "a negative position may have been left out" {
  start = "link 0 refers to a department that isn't on the site: the position of"
  expect complaint(:unknown_department, site => site.links[0].supplier = -1)
    == "{start} its supplier is left out or negative"
  expect complaint(:unknown_department, site => site.links[0].customer = -7)
    == "{start} its customer is left out or negative"
}

test "a position that's too large is refused in the same words, however large" {
  position = each(2, 1 << 56, (1 << 56) + 1, Int.max_value())
  expect complaint(:unknown_hazard, site => site.areas[0].hazard = position)
    == "area 0 (mill) refers to a hazard that isn't in the table"
  expect complaint(:unknown_area, site => site.walls[0].other_side.push(position))
    == "wall 0 (party) refers to an area that isn't on the site"
  expect complaint(:unknown_area, site => site.departments[0].areas.push(position))
    == "department 0 (milling) refers to an area that isn't on the site"
  expect complaint(:unknown_department, site => site.links[0].customer = max(position, 3))
    == "link 0 refers to a department that isn't on the site"
}

test "a mistake in a list of suppliers is named" {
  expect complaint(:figure_left_out, site => site.links[1].suppliers[0].share = none)
    == "link 1 leaves out a figure: the share of supplier 0"
  expect complaint(:figure_left_out, site => site.links[1].suppliers[1].lead_days = none)
    == "link 1 leaves out a figure: the lead time of supplier 1"
  expect complaint(:negative_figure, site => site.links[1].suppliers[1].lead_days = -1)
    == "link 1 has a negative figure: the lead time of supplier 1"
  expect complaint(:share_out_of_range, site => site.links[1].suppliers[1].share = each(-1, 0, 101))
    == "link 1 has a share that isn't from 1 to 100: the share of supplier 1"
  expect complaint(:unknown_department, site => site.links[1].suppliers[1].department = -1)
    .ends_with(": the position of supplier 1 is left out or negative")
}

test "a link needs one supplier or a list of them, and can't have both" {
  expect complaint(:unknown_department, site => site.links[1].suppliers.clear())
    .ends_with(": the position of its supplier is left out or negative")
  expect complaint(:figure_left_out, site => site.links[1].supplier = 1)
    .ends_with(": the share and lead time of the supplier that isn't in its list of suppliers")
}

test "a wall may have no leak, or one of any percent from 1 to 100" {
  var written = sound_survey()
  expect read_site(written).walls[0].leak_percent is none

  percent = each(1, 25, 100)
  written.walls[0].leak = Leak { percent }
  expect read_site(written).walls[0].leak_percent == percent
}

test "a mistake in a leak is named" {
  expect complaint(:figure_left_out, site => site.walls[0].leak = Leak { percent: none })
    == "wall 0 (party) leaves out a figure: the percent of its leak"
  expect complaint(:leak_out_of_range, site => site.walls[0].leak = Leak {
    percent: each(0, 101, -1),
  }) == "wall 0 (party) has a leak whose percent isn't from 1 to 100"
}
