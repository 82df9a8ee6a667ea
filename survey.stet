// A survey, once intake.stet has read it. Its parts refer to each other by their positions in the
// Site's lists, counted from 0. Names are only labels, for messages and for the caller's reports.

import ./geometry { Point }

// An amount in one unit of the caller's choice, such as pounds or cents.
pub type Money = Int where 0 <= it
pub type Days = Int where 0 <= it
pub type Minutes = Int where 0 <= it
pub type Millimeters = Int where 0 <= it
pub type Percent = Int where 0 <= it <= 100
pub type Share = Int where 1 <= it <= 100
pub type LeakPercent = Int where 1 <= it <= 100

// What stops a fire: either a gap of at least this width, or a wall of at least this rating.
pub data Separation { gap_mm: Millimeters, wall_minutes: Minutes }

// One row of the insurer's table, such as "offices" or "plastics in racks".
pub data Hazard {
  name: Text,
  // For an area whose sprinklers are missing or have failed.
  unsprinklered: Separation,
  // For an area whose sprinklers work.
  sprinklered: Separation,
}

pub data Contents { name: Text, value: Money }

// A building, or a part of one, that's lost as a whole once a fire is in it.
pub data Area {
  name: Text,
  // The corners, in order, either way around.
  outline: List<Point>,
  hazard: Size,
  has_sprinklers: Bool,
  building_value: Money,
  contents: List<Contents>,
  // How long after a fire until work can start here again.
  rebuild_days: Days,
}

// A wall or a floor that stands between each area on one side and each area on the other.
pub data Wall {
  name: Text,
  one_side: List<Size>,
  other_side: List<Size>,
  // Leave this out if it isn't known, and the wall then offers no protection.
  rating_minutes: Minutes?,
  // If the wall lets smoke through, the percent of an area's contents that's spoiled by a fire on
  // the far side.
  leak_percent: LeakPercent? = none,
}

// A part of production, which stops if any of its areas burns. An outside firm has no areas.
pub data Department {
  name: Text,
  areas: List<Size>,
  // What each stopped day costs. This is the department's own share of the gross profit, since the
  // shares of all that stop are added up.
  daily_value: Money,
}

// Goods that keep a customer working for some days without its supplier, unless their area burns.
pub data Stock { days: Days, area: Size }

pub data Supplier {
  department: Size,
  // The percent of the customer's need that it can meet at full output.
  share: Share,
  // The days after the fire until it starts to deliver, which is 0 for a regular supplier.
  lead_days: Days,
}

// Says that a department can't work without some goods, which any of these suppliers can make.
pub data Link { suppliers: List<Supplier>, customer: Size, stock: Stock? }

// The percent of the customer's need that's met when nothing has burned.
pub spec fn Link.regular_share(self) -> Int {
  @suppliers.sum(supplier => if supplier.lead_days == 0 { supplier.share } else { 0 })
}

pub data Site {
  hazards: List<Hazard>,
  areas: List<Area>,
  walls: List<Wall>,
  departments: List<Department>,
  links: List<Link>,
  // A safe gap with less than this to spare is reported, since a little storage in the yard would
  // bridge it. This changes no loss.
  gap_margin_mm: Millimeters = 0,
}

// What the estimate relies on: its positions refer to things that are there, sprinklers never call
// for more separation, and no link is short before a fire.
pub spec fn Site.is_consistent(self) -> Bool {
  (every hazard in @hazards {
    hazard.sprinklered.gap_mm <= hazard.unsprinklered.gap_mm
      and hazard.sprinklered.wall_minutes <= hazard.unsprinklered.wall_minutes
  })
    and (every area in @areas { area.hazard < @hazards.size and area.outline.size > 0 })
    and (every department in @departments {
      every area in department.areas { area < @areas.size }
    })
    and (every link in @links { @is_consistent_with(link) })
}

pub spec fn Site.is_consistent_with(self, link: Link) -> Bool {
  (every supplier in link.suppliers { supplier.department < @departments.size })
    and link.regular_share() >= 100
    and link.customer < @departments.size
    and (if link.stock is some(stock) { stock.area < @areas.size })
}

pub spec fn Site.differs_only_in_walls(self, other: Site) -> Bool {
  @hazards == other.hazards
    and @areas == other.areas
    and @departments == other.departments
    and @links == other.links
    and @gap_margin_mm == other.gap_margin_mm
}

// The sites have the same things to lose, and each link is supplied at least as well in this one.
pub spec fn Site.is_supplied_as_well_as(self, other: Site) -> Bool {
  @areas == other.areas
    and @departments == other.departments
    and @links.size == other.links.size
    and every at, link in @links {
      link.customer == other.links[at].customer
        and link.stock == other.links[at].stock
        and supply_no_less(link.suppliers, other.links[at].suppliers)
    }
}

// Each of the others is still listed, in the same order, with no lower share and no longer lead
// time. New suppliers may have been added anywhere.
pub spec fn supply_no_less(suppliers: [Supplier], others: [Supplier]) -> Bool {
  claim if suppliers == others { result }

  was = others.last() else return true
  now = suppliers.last() else return false
  rest = suppliers[..suppliers.size - 1]
  is_kept =
    now.department == was.department and now.share >= was.share and now.lead_days <= was.lead_days
  (is_kept and supply_no_less(rest, others[..others.size - 1])) or supply_no_less(rest, others)
}
