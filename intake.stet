// Reads a survey as the caller wrote it. survey.stet says what each field means.
//
// The types here hold whatever C++ can, so they must have no `where`, Size or Text. A value that
// didn't fit one would stop the call before it began, and nothing could say which part had it.
// A figure is optional here if a 0 in its place would be accepted, and could lower the estimate.

part proofs/intake

import ./checks { Figure }
import ./geometry { Coordinate }
import ./refusals { Fault, Mistake, Refusal, Subject }
import ./survey { LeakPercent, Share }

pub data Separation { gap_mm: Int, wall_minutes: Int }
pub data Hazard { name: List<u8>, unsprinklered: Separation, sprinklered: Separation }
pub data Corner { x: Int?, y: Int? }
pub data Contents { name: List<u8>, value: Int? }

pub data Area {
  name: List<u8>,
  outline: List<Corner>,
  hazard: Int,
  has_sprinklers: Bool,
  building_value: Int?,
  contents: List<Contents>,
  rebuild_days: Int?,
}

pub data Leak { percent: Int? }

pub data Wall {
  name: List<u8>,
  one_side: List<Int>,
  other_side: List<Int>,
  rating_minutes: Int?,
  leak: Leak?,
}

pub data Department { name: List<u8>, areas: List<Int>, daily_value: Int? }
pub data Stock { days: Int, area: Int }
pub data Supplier { department: Int, share: Int?, lead_days: Int? }

// A link has a list of `suppliers`, or else one `supplier`, who is regular and has a share of 100.
pub data Link { supplier: Int?, customer: Int, stock: Stock?, suppliers: List<Supplier> }

pub data Site {
  hazards: List<Hazard>,
  areas: List<Area>,
  walls: List<Wall>,
  departments: List<Department>,
  links: List<Link>,
  gap_margin_mm: Int,
}

// Only refuses what a survey.Site can't hold. The checks look at whether it makes sense.
pub fn read_site(written: Site) -> survey.Site fails Refusal {
  claim if succeeds { written.says(result) }
  claim every site: survey.Site {
    if written.says(site) { succeeds and result == site }
  }

  claim if fails Refusal { subject, .. } { written.cannot_be_read_at(subject) }
  claim never panics

  hazards = List.filled_by(written.hazards.size, at => {
    read_hazard(written.hazards[at]) catch mistake {
      fail mistake.placed(:hazard(at), written.hazards[at].name.utf8())
    }
  })

  areas = List.filled_by(written.areas.size, at => {
    read_area(written.areas[at]) catch mistake {
      fail mistake.placed(:area(at), written.areas[at].name.utf8())
    }
  })

  walls = List.filled_by(written.walls.size, at => {
    read_wall(written.walls[at]) catch mistake {
      fail mistake.placed(:wall(at), written.walls[at].name.utf8())
    }
  })

  departments = List.filled_by(written.departments.size, at => {
    read_department(written.departments[at]) catch mistake {
      fail mistake.placed(:department(at), written.departments[at].name.utf8())
    }
  })

  links = List.filled_by(written.links.size, at => {
    read_link(written.links[at]) catch mistake { fail mistake.placed(:link(at)) }
  })

  gap_margin_mm = read_figure(written.gap_margin_mm, "its gap margin") catch mistake {
    fail mistake.placed(:site)
  }

  // Without these steps, the proof takes a long search, which doesn't always succeed.
  prove every at, hazard in written.hazards { hazard.says(hazards[at]) }
  prove every at, area in written.areas { area.says(areas[at]) }
  prove every at, wall in written.walls { wall.says(walls[at]) }
  prove every at, department in written.departments { department.says(departments[at]) }
  prove every at, link in written.links { link.says(links[at]) }
  survey.Site { hazards, areas, walls, departments, links, gap_margin_mm }
}

fn read_hazard(hazard: Hazard) -> survey.Hazard {
  claim if succeeds {
    hazard.says(result)
  } else {
    every other: survey.Hazard { not hazard.says(other) }
  }

  (dry, wet) = (hazard.unsprinklered, hazard.sprinklered)
  survey.Hazard {
    name: read_name(hazard.name),
    unsprinklered: survey.Separation {
      gap_mm: read_figure(dry.gap_mm, Figure.dry_gap.label),
      wall_minutes: read_figure(dry.wall_minutes, Figure.dry_rating.label),
    },
    sprinklered: survey.Separation {
      gap_mm: read_figure(wet.gap_mm, Figure.wet_gap.label),
      wall_minutes: read_figure(wet.wall_minutes, Figure.wet_rating.label),
    },
  }
}

fn read_area(area: Area) -> survey.Area {
  claim if succeeds {
    area.says(result)
  } else {
    every other: survey.Area { not area.says(other) }
  }

  survey.Area {
    name: read_name(area.name),
    outline: List.filled_by(area.outline.size, at => read_corner(area.outline[at], at)),
    hazard: read_position(area.hazard, :unknown_hazard, "its hazard"),
    has_sprinklers: area.has_sprinklers,
    building_value: read_figure(area.building_value, "its building value"),
    contents: List.filled_by(area.contents.size, at => read_contents(area.contents[at], at)),
    rebuild_days: read_figure(area.rebuild_days, "its days to rebuild"),
  }
}

fn read_corner(corner: Corner, at: Size) -> geometry.Point {
  geometry.Point { x: read_coordinate(corner.x, "x", at), y: read_coordinate(corner.y, "y", at) }
}

fn read_contents(item: Contents, at: Size) -> survey.Contents {
  name = read_name(item.name) catch mistake {
    fail Mistake { ..mistake, detail: "that of contents item {at}" }
  }

  value = read_figure(item.value, "the value") catch mistake {
    fail Mistake { ..mistake, detail: "the value of contents item {at} ({name})" }
  }

  survey.Contents { name, value }
}

fn read_wall(wall: Wall) -> survey.Wall {
  claim if succeeds {
    wall.says(result)
  } else {
    every other: survey.Wall { not wall.says(other) }
  }

  survey.Wall {
    name: read_name(wall.name),
    one_side: read_area_positions(wall.one_side),
    other_side: read_area_positions(wall.other_side),
    rating_minutes: wall.rating_minutes.map(minutes => read_figure(minutes, "its rating")),
    leak_percent: wall.leak.map(read_leak),
  }
}

fn read_leak(leak: Leak) -> LeakPercent {
  LeakPercent.of(given(leak.percent, "the percent of its leak"))
    else fail Mistake { fault: :leak_out_of_range }
}

fn read_department(department: Department) -> survey.Department {
  claim if succeeds {
    department.says(result)
  } else {
    every other: survey.Department { not department.says(other) }
  }

  survey.Department {
    name: read_name(department.name),
    areas: read_area_positions(department.areas),
    daily_value: read_figure(department.daily_value, "its daily value"),
  }
}

fn read_link(link: Link) -> survey.Link {
  claim if succeeds {
    link.says(result)
  } else {
    every other: survey.Link { not link.says(other) }
  }

  survey.Link {
    suppliers: read_suppliers(link),
    customer: read_position(link.customer, :unknown_department, "its customer"),
    stock: link.stock.map(stock => survey.Stock {
      days: read_figure(stock.days, "its days of stock"),
      area: read_position(stock.area, :unknown_area, "its stock's area"),
    }),
  }
}

fn read_suppliers(link: Link) -> List<survey.Supplier> {
  if link.suppliers.is_empty() {
    department = read_position(link.supplier, :unknown_department, "its supplier")
    return [survey.Supplier { department, share: 100, lead_days: 0 }]
  }

  if link.supplier is not none {
    detail = "the share and lead time of the supplier that isn't in its list of suppliers"
    fail Mistake { fault: :figure_left_out, detail }
  }

  List.filled_by(link.suppliers.size, at => read_supplier(link.suppliers[at], at))
}

fn read_supplier(supplier: Supplier, at: Size) -> survey.Supplier {
  survey.Supplier {
    department: read_position(supplier.department, :unknown_department, "supplier {at}"),
    share: read_share(supplier.share, "the share of supplier {at}"),
    lead_days: read_figure(supplier.lead_days, "the lead time of supplier {at}"),
  }
}

fn read_share(written: Int?, what: Str) -> Share {
  Share.of(given(written, what)) else fail Mistake { fault: :share_out_of_range, detail: what }
}

fn read_name(name: [u8]) -> Text { name.utf8() else fail Mistake { fault: :name_not_utf8 } }

fn read_figure(written: Int?, what: Str) -> Int {
  claim if succeeds { result >= 0 }

  figure = given(written, what)
  if figure < 0 { fail Mistake { fault: :negative_figure, detail: what } }
  figure
}

fn given(written: Int?, what: Str) -> Int {
  written else fail Mistake { fault: :figure_left_out, detail: what }
}

fn read_coordinate(written: Int?, axis: Str, corner: Size) -> Coordinate {
  if written is some(mm) and Coordinate.of(mm) is some(coordinate) { return coordinate }

  fault: Fault = if written is none { :figure_left_out } else { :coordinate_too_far }
  fail Mistake { fault, detail: "the {axis} of corner {corner}" }
}

fn read_area_positions(areas: [Int]) -> List<Size> {
  areas.map(area => read_position(area, :unknown_area, "one of its areas"))
}

// C++ passes a negative position, or none, for one that was left out. One that's too large for a
// Size is refused just as the checks refuse any other that's past the end of its list.
fn read_position(written: Int?, fault: Fault, what: Str) -> Size {
  if written is some(position) and position >= 0 {
    return Size.of(position) else fail Mistake { fault }
  }

  fail Mistake { fault, detail: "the position of {what} is left out or negative" }
}
