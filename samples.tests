// Builds sites for the other tests.

import ./geometry { Point }
import ./periods { Period }
import ./survey { Area, Department, Hazard, Link, Separation, Site, Stock, Supplier, Wall }

// Position 0 is a light hazard, and 1 is a heavy one.
pub fn hazards() -> List<Hazard> {
  [
    Hazard {
      name: "light",
      unsprinklered: Separation { gap_mm: 10_000, wall_minutes: 120 },
      sprinklered: Separation { gap_mm: 5_000, wall_minutes: 60 },
    },
    Hazard {
      name: "heavy",
      unsprinklered: Separation { gap_mm: 20_000, wall_minutes: 240 },
      sprinklered: Separation { gap_mm: 10_000, wall_minutes: 120 },
    },
  ]
}

pub fn shape(corners: [(Int, Int)]) -> List<Point> { corners.map(((x, y)) => Point { x, y }) }

pub fn box(left: Int, bottom: Int, right: Int, top: Int) -> List<Point> {
  shape([(left, bottom), (right, bottom), (right, top), (left, top)])
}

// A light hazard 10 m square, with its lower left corner at the given millimeters.
pub fn shed(x: Int, y: Int = 0, value: Int = 100, rebuild_days: Int = 30) -> Area {
  corners = [(x, y), (x + 10_000, y), (x + 10_000, y + 10_000), (x, y + 10_000)]
  Area {
    name: "shed",
    outline: corners.map(corner => Point { x: corner.0, y: corner.1 }),
    hazard: 0,
    has_sprinklers: false,
    building_value: value,
    contents: [],
    rebuild_days,
  }
}

pub fn site_of(areas: [Area], walls: [Wall] = []) -> Site {
  Site { hazards: hazards(), areas, walls, departments: [], links: [] }
}

pub fn wall(one_side: [Size], other_side: [Size], rating_minutes: Int?) -> Wall {
  Wall { name: "wall", one_side, other_side, rating_minutes }
}

pub fn leaking_wall(one_side: [Size], other_side: [Size], rating: Int?, percent: Int) -> Wall {
  Wall { ..wall(one_side, other_side, rating), leak_percent: percent }
}

pub fn department(areas: [Size], daily_value: Int = 1) -> Department {
  Department { name: "department", areas, daily_value }
}

pub fn link(supplier: Size, customer: Size, stock: Stock? = none) -> Link {
  shared_link([(supplier, 100, 0)], customer, stock)
}

// Each supplier is a department, its share and its lead time.
pub fn shared_link(suppliers: [(Int, Int, Int)], customer: Size, stock: Stock? = none) -> Link {
  Link {
    suppliers: suppliers.map(((at, share, lead_days)) => Supplier {
      department: at,
      share,
      lead_days,
    }),
    customer,
    stock,
  }
}

pub fn periods_of(runs: [(Int, Int)]) -> List<Period> {
  runs.map(((days, percent_lost)) => Period { days, percent_lost })
}
