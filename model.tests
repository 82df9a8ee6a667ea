// Small generated sites, and a slow model of a fire on one that shares no code with the library.

import ./barriers { Findings, GapFinding, WallFinding }
import ./samples
import ./shapes { Footprint, Form }
import ./survey { Area, Contents, LeakPercent, Link, Separation, Share, Site, Stock, Wall }

type Few = Int where 0 <= it <= 5
type Value = Int where 0 <= it <= 1_000
type Span = Int where 0 <= it <= 12

pub table Rating | minutes: Int? {
  unknown        | none
  poor           | 30
  fair           | 60
  good           | 120
  best           | 240
}

// A place on a grid, whose lines are spaced to give 10 m squares a gap on each side of each safe
// distance.
data Plot {
  column: Few,
  row: Few,
  is_heavy: Bool,
  has_sprinklers: Bool,
  values: (Value, Value, Value),
  rebuild_days: Span,
}

const grid_mm = [0, 10_000, 24_000, 39_000, 59_000, 76_000]

// For each department, its share and its lead time if it's one of the link's suppliers.
pub data SharedLink { customer: Few, offers: [(Share, Span?)?; 6], stock: (Span, Few)? }

// If the regular shares fall short, one more supplier or else the first makes up the rest.
pub fn SharedLink.among(self, department_count: Int) -> Link {
  customer = @customer % department_count
  others = List.filled_by(department_count, at => Int(at)).filter(at => at != customer)
  var suppliers =
    others.filter_map(at => @offers[at].map(((share, lead)) => (at, Int(share), lead else 0)))
  missing = 100 - suppliers.sum(((_, share, lead)) => if lead == 0 { share } else { 0 })
  if missing > 0 {
    if others.first_where(at => @offers[at] is none) is some(at) {
      suppliers.push((at, missing, 0))
    } else {
      (at, share, lead) = suppliers[0]
      suppliers[0] = (at, missing + if lead == 0 { share } else { 0 }, 0)
    }
  }

  samples.shared_link(suppliers, customer, @stock.map(((days, area)) => Stock { days, area }))
}

type Side = neither | one | other

// The side that each area is on.
data LeakingWall { sides: [Side; 6], rating: Rating, percent: LeakPercent }

fn LeakingWall.built(self) -> Wall? {
  areas: List<Size> = List.filled_by(@sides.size, at => at)
  one = areas.filter(at => @sides[at] is :one)
  other = areas.filter(at => @sides[at] is :other)
  if one.is_empty() or other.is_empty() { return none }
  samples.leaking_wall(one, other, @rating.minutes, @percent)
}

// Any sketch makes a valid site.
pub data Sketch {
  plots: [Plot; 6],
  // The forms of the first few areas. The rest are upright 10 m squares.
  forms: List<Form>,
  walls: List<(Few, Few, Few, Rating)>,
  leaking_walls: [LeakingWall?; 3],
  departments: [(Few, Few, Value); 4],
  links: List<(Few, Few, (Span, Few)?)>,
  shared_links: [SharedLink?; 3],
  margin_meters: Span,
}

// A site, and the gap between each two of its areas.
pub data Model { site: Site, gaps_mm: List<List<Int>> }

pub fn Sketch.model(self) -> Model {
  footprints = List.filled_by(@plots.size, at => @footprint(at))
  Model { site: @site(), gaps_mm: footprints.map(a => footprints.map(b => a.gap_mm(b))) }
}

fn Sketch.footprint(self, at: Int) -> Footprint {
  form = @forms.get(at) else Form {}
  form.placed_at(grid_mm[@plots[at].column], grid_mm[@plots[at].row % 3])
}

pub fn Sketch.site(self) -> Site {
  var site = samples.site_of(List.filled_by(@plots.size, at => @area(at)))
  site.gap_margin_mm = @margin_meters * 1_000
  for (a, b, c, rating) in @walls {
    if a != b and a != c { site.walls.push(samples.wall([a], [b, c], rating.minutes)) }
  }

  site.walls.extend(@leaking_walls.filter_map(drawn => (try drawn).built()))

  site.departments = @departments.map(((a, b, value)) => samples.department([a, b], value))
  for (supplier, customer, kept) in @links {
    stock = kept.map(((days, area)) => Stock { days, area })
    site.links.push(samples.link(supplier % 4, customer % 4, stock))
  }

  site.links.extend(@shared_links.filter_map(drawn => drawn.map(link => link.among(4))))

  site
}

fn Sketch.area(self, at: Int) -> Area {
  plot = @plots[at]
  (building, machines, goods) = plot.values
  Area {
    ..samples.shed(0, 0, building, plot.rebuild_days),
    outline: @footprint(at).outline,
    hazard: if plot.is_heavy { 1 } else { 0 },
    has_sprinklers: plot.has_sprinklers,
    contents: [machines, goods].map(value => Contents { name: "contents", value }),
  }
}

// The areas that burn in a fire that starts in `origin`.
pub fn Model.burned_from(self, origin: Int, sprinklers_work: Bool) -> List<Int> {
  var burned: List<Int> = [origin]
  for _ in @site.areas {
    for area in 0..@site.areas.size {
      if burned.has(area) { continue }
      if burned.any(alight => @ignites(alight, area, sprinklers_work)) { burned.push(area) }
    }
  }

  burned.sorted()
}

pub fn Model.ignites(self, a: Int, b: Int, sprinklers_work: Bool) -> Bool {
  needed = @needed(a, b, sprinklers_work)
  weakest = @walls_between(a, b).map(wall => @minutes_of(wall)).min() else 0
  @gaps_mm[a][b] < needed.gap_mm and weakest < needed.wall_minutes
}

pub fn Model.needed(self, a: Int, b: Int, sprinklers_work: Bool) -> Separation {
  needs = [@site.areas[a], @site.areas[b]].map(area => {
    row = @site.hazards[area.hazard]
    if sprinklers_work and area.has_sprinklers { row.sprinklered } else { row.unsprinklered }
  })

  Separation {
    gap_mm: max(needs[0].gap_mm, needs[1].gap_mm),
    wall_minutes: max(needs[0].wall_minutes, needs[1].wall_minutes),
  }
}

pub fn Model.walls_between(self, a: Int, b: Int) -> List<Int> {
  List.filled_by(@site.walls.size, at => Int(at)).filter(at => {
    wall = @site.walls[at]
    [(a, b), (b, a)].any(((x, y)) => wall.one_side.has(x) and wall.other_side.has(y))
  })
}

pub fn Model.minutes_of(self, wall: Int) -> Int { @site.walls[wall].rating_minutes else 0 }

// No rebuilding lasts this long, so from this day on every department has all its output.
const horizon = 20

// Each department's output on each day. They all start at 100, and are worked out again and again
// by the rules until none changes, which leaves the highest that keep them.
pub fn daily_outputs(site: Site, burned: [Int]) -> List<List<Int>> {
  var outputs = site.departments.map(_ => List.filled(horizon, 100))
  loop {
    next = List.filled_by(outputs.size, at => List.filled_by(horizon, day => {
      if day < days_down(site, burned, at) { return 0 }
      links = site.links.filter(link => link.customer == at)
      links.map(link => delivery(link, outputs, day + i128(stock_days(link, burned)))).min()
        else 100
    }))

    if next == outputs { return outputs }
    outputs = next
  }
}

pub fn days_down(site: Site, burned: [Int], at: Int) -> Int {
  ruins = site.departments[at].areas.filter(area => burned.has(area))
  ruins.map(area => Int(site.areas[area].rebuild_days)).max() else 0
}

pub fn stock_days(link: Link, burned: [Int]) -> Int {
  if link.stock is some(stock) and not burned.has(stock.area) { stock.days } else { 0 }
}

// What a link delivers on a day, without its stock.
pub fn delivery(link: Link, outputs: [List<Int>], day: i128) -> Int {
  if day >= horizon { return 100 }

  var sum = 0
  for supplier in link.suppliers {
    if day >= supplier.lead_days {
      sum += supplier.share * outputs[supplier.department][Int(day)]
    }
  }

  min(sum / 100, 100)
}

// Runs the factory a day at a time, using up real stock, and counts the days on which each
// department is idle. It's only for links that have one supplier.
pub fn idle_days(site: Site, burned: [Int]) -> List<Int> {
  var idle = List.filled(site.departments.size, 0)
  var stocks = site.links.map(link => {
    if link.stock is some(stock) and not burned.has(stock.area) { i128(stock.days) } else { 0 }
  })

  for day in 0..horizon {
    var works = site.departments.map(department => {
      not department.areas.any(area => burned.has(area) and day < site.areas[area].rebuild_days)
    })

    for _ in site.departments {
      for at, link in site.links {
        if stocks[at] == 0 and not works[link.suppliers[0].department] {
          works[link.customer] = false
        }
      }
    }

    for at, link in site.links {
      if works[link.suppliers[0].department] { stocks[at] += 1 }
      if works[link.customer] { stocks[at] -= 1 }
    }

    for at, is_working in works {
      if not is_working { idle[at] += 1 }
    }
  }

  idle
}

// Each area that burns or that smoke reaches, and what it loses of its building and its contents.
pub fn Model.property_lost(self, burned: [Int]) -> List<(Int, Int, Int)> {
  var lost = List<(Int, Int, Int)>()
  for at, area in @site.areas {
    contents = area.contents.sum(item => item.value)
    walls = burned.flat_map(alight => @walls_between(alight, at))
    if burned.has(at) {
      lost.push((at, area.building_value, contents))
    } else if walls.filter_map(wall => @site.walls[wall].leak_percent).max() is some(percent) {
      lost.push((at, 0, contents / 100 * percent + (contents % 100 * percent).ceil_div(100)))
    }
  }

  lost
}

pub fn Model.loss_from(self, origin: Int, sprinklers_work: Bool) -> Int {
  burned = @burned_from(origin, sprinklers_work)
  var total = @property_lost(burned).sum(((_, building, contents)) => building + contents)
  for at, outputs in daily_outputs(@site, burned) {
    hundredths = outputs.sum(output => 100 - output) * @site.departments[at].daily_value
    total += hundredths.ceil_div(100)
  }

  total
}

pub fn Model.worst_loss_among(self, areas: [Size], sprinklers_work: Bool) -> Int {
  areas.map(area => @loss_from(area, sprinklers_work)).max() else panic("a fire has an area")
}

// Each two areas, in order.
fn Model.pairs(self) -> List<(Int, Int)> {
  var pairs = List<(Int, Int)>()
  for a in 0..@site.areas.size {
    for b in a + 1..@site.areas.size { pairs.push((a, b)) }
  }

  pairs
}

fn Model.with_gap(self, a: Int, b: Int, gap_mm: Int) -> Model {
  var changed = copy self
  changed.gaps_mm[a][b] = gap_mm
  changed.gaps_mm[b][a] = gap_mm
  changed
}

fn Model.with_rating(self, wall: Int, minutes: Int?) -> Model {
  var changed = copy self
  changed.site.walls[wall].rating_minutes = minutes
  changed
}

// The highest rating that the wall needs between any of these pairs, if it's between any.
fn Model.most_needed(self, wall: Int, pairs: [(Int, Int)], sprinklers_work: Bool) -> Int? {
  parted = pairs.filter(((a, b)) => @walls_between(a, b).has(wall))
  parted.map(((a, b)) => Int(@needed(a, b, sprinklers_work).wall_minutes)).max()
}

// A fire's `breached` findings, from making each gap and wall safe in turn.
pub fn Model.breached(self, areas: [Size], sprinklers_work: Bool) -> Findings {
  crossed = @pairs().filter(((a, b)) => areas.has(a) and @ignites(a, b, sprinklers_work))
  var gaps = List<GapFinding>(), walls = List<WallFinding>()
  for (first, second) in crossed {
    if not @walls_between(first, second).is_empty() { continue }

    safe_mm = @needed(first, second, sprinklers_work).gap_mm
    loss_if_changed = @with_gap(first, second, safe_mm).worst_loss_among(areas, sprinklers_work)
    gaps.push(GapFinding {
      first,
      second,
      gap_mm: @gaps_mm[first][second],
      safe_mm,
      loss_if_changed,
    })
  }

  for wall in 0..@site.walls.size {
    needed_minutes = @most_needed(wall, crossed, sprinklers_work) else continue
    if @minutes_of(wall) >= needed_minutes { continue }

    loss_if_changed = @with_rating(wall, needed_minutes).worst_loss_among(areas, sprinklers_work)
    walls.push(WallFinding { wall, needed_minutes, loss_if_changed })
  }

  Findings {
    gaps: gaps.sorted_by(gap => (gap.loss_if_changed, gap.first, gap.second)),
    walls: walls.sorted_by(wall => (wall.loss_if_changed, wall.wall)),
  }
}

// Its `holding` findings, from making each gap and wall fail in turn.
pub fn Model.holding(self, areas: [Size], sprinklers_work: Bool) -> Findings {
  var gaps = List<GapFinding>(), walls = List<WallFinding>(), too_close = List<(Int, Int)>()
  for (first, second) in @pairs() {
    if areas.has(first) == areas.has(second) { continue }

    gap_mm = @gaps_mm[first][second]
    safe_mm = @needed(first, second, sprinklers_work).gap_mm
    bridged = @with_gap(first, second, 0)
    if gap_mm < safe_mm {
      too_close.push((first, second))
    } else if gap_mm < safe_mm + @site.gap_margin_mm
        and bridged.ignites(first, second, sprinklers_work) {
      loss_if_changed = bridged.loss_from(areas[0], sprinklers_work)
      gaps.push(GapFinding { first, second, gap_mm, safe_mm, loss_if_changed })
    }
  }

  for wall in 0..@site.walls.size {
    needed_minutes = @most_needed(wall, too_close, sprinklers_work) else continue
    loss_if_changed = @with_rating(wall, none).loss_from(areas[0], sprinklers_work)
    walls.push(WallFinding { wall, needed_minutes, loss_if_changed })
  }

  Findings {
    gaps: gaps.sorted_by(gap => (-gap.loss_if_changed, gap.first, gap.second)),
    walls: walls.sorted_by(wall => (-wall.loss_if_changed, wall.wall)),
  }
}
