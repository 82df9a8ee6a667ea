// What it means for a survey to be read just as it was written.

part of intake

// The site has the same parts in the same order, and each of its values is one that the caller
// wrote. So a survey that leaves out a figure says no site, and nor does one with a value that the
// site's types rule out.
pub spec fn Site.says(self, site: survey.Site) -> Bool {
  @hazards.size == site.hazards.size
    and @areas.size == site.areas.size
    and @walls.size == site.walls.size
    and @departments.size == site.departments.size
    and @links.size == site.links.size
    and (every at, hazard in @hazards { hazard.says(site.hazards[at]) })
    and (every at, area in @areas { area.says(site.areas[at]) })
    and (every at, wall in @walls { wall.says(site.walls[at]) })
    and (every at, department in @departments { department.says(site.departments[at]) })
    and (every at, link in @links { link.says(site.links[at]) })
    and @gap_margin_mm == site.gap_margin_mm
}

pub spec fn Site.gives_all_its_figures(self) -> Bool {
  (every department in @departments { department.daily_value is not none })
    and (every wall in @walls {
      if wall.leak is some(leak) { leak.percent is not none }
    })
    and (every link in @links {
      every supplier in link.suppliers {
        supplier.share is not none and supplier.lead_days is not none
      }
    })
    and every area in @areas {
      area.building_value is not none
        and area.rebuild_days is not none
        and (every item in area.contents { item.value is not none })
        and every corner in area.outline { corner.x is not none and corner.y is not none }
    }
}

// The survey has this part, and no site could hold it as it's written.
pub spec fn Site.cannot_be_read_at(self, subject: Subject) -> Bool {
  match subject {
    :site => @gap_margin_mm < 0
    :hazard(at) => at < @hazards.size
      and every other: survey.Hazard { not @hazards[at].says(other) }
    :area(at) => at < @areas.size and every other: survey.Area { not @areas[at].says(other) }
    :wall(at) => at < @walls.size and every other: survey.Wall { not @walls[at].says(other) }
    :department(at) => at < @departments.size
      and every other: survey.Department { not @departments[at].says(other) }
    :link(at) => at < @links.size and every other: survey.Link { not @links[at].says(other) }
  }
}

spec fn Hazard.says(self, hazard: survey.Hazard) -> Bool {
  @name == hazard.name.bytes
    and @unsprinklered.says(hazard.unsprinklered)
    and @sprinklered.says(hazard.sprinklered)
}

spec fn Separation.says(self, separation: survey.Separation) -> Bool {
  @gap_mm == separation.gap_mm and @wall_minutes == separation.wall_minutes
}

spec fn Area.says(self, area: survey.Area) -> Bool {
  @name == area.name.bytes
    and @outline.size == area.outline.size
    and (every at, corner in @outline { corner.says(area.outline[at]) })
    and @hazard == area.hazard
    and @has_sprinklers == area.has_sprinklers
    and @building_value == area.building_value
    and @contents.size == area.contents.size
    and (every at, item in @contents { item.says(area.contents[at]) })
    and @rebuild_days == area.rebuild_days
}

spec fn Corner.says(self, point: geometry.Point) -> Bool { @x == point.x and @y == point.y }

spec fn Contents.says(self, item: survey.Contents) -> Bool {
  @name == item.name.bytes and @value == item.value
}

spec fn Wall.says(self, wall: survey.Wall) -> Bool {
  @name == wall.name.bytes
    and are_same(@one_side, wall.one_side)
    and are_same(@other_side, wall.other_side)
    and @rating_minutes == wall.rating_minutes
    and (@leak is none) == (wall.leak_percent is none)
    and @leak?.percent == wall.leak_percent
}

spec fn Department.says(self, department: survey.Department) -> Bool {
  @name == department.name.bytes
    and are_same(@areas, department.areas)
    and @daily_value == department.daily_value
}

spec fn Link.says(self, link: survey.Link) -> Bool {
  @names(link.suppliers)
    and @customer == link.customer
    and @stock?.days == link.stock?.days
    and @stock?.area == link.stock?.area
}

spec fn Link.names(self, suppliers: [survey.Supplier]) -> Bool {
  if @supplier is some(only) {
    @suppliers.is_empty()
      and suppliers.size == 1
      and suppliers[0].department == only
      and suppliers[0].share == 100
      and suppliers[0].lead_days == 0
  } else {
    @suppliers.size == suppliers.size > 0
      and every at, supplier in @suppliers { supplier.says(suppliers[at]) }
  }
}

spec fn Supplier.says(self, supplier: survey.Supplier) -> Bool {
  @department == supplier.department
    and @share == supplier.share
    and @lead_days == supplier.lead_days
}

spec fn are_same(written: [Int], positions: [Size]) -> Bool {
  written.size == positions.size and every at, position in written { position == positions[at] }
}
