// Finds the gaps and walls that decide the size of a fire, and prices a change to each one alone.

import graph
import ./blocks { Block }
import ./groups
import ./losses { Loss, SiteIndex }
import ./repairs { Passage, Repair }
import ./spread { Neighbors, Sprinklers }
import ./survey { Millimeters, Minutes, Money, Separation, Site }

pub data GapFinding {
  first: Size,
  second: Size,
  gap_mm: Millimeters,
  safe_mm: Millimeters,
  loss_if_changed: Money,
}

pub data WallFinding {
  wall: Size,
  // The rating that it takes to stop this fire at this wall.
  needed_minutes: Minutes,
  loss_if_changed: Money,
}

// Each list begins with the one whose change would make the most difference.
pub data Findings { gaps: List<GapFinding>, walls: List<WallFinding> }

pub spec fn Findings.has_lowest_loss_first(self) -> Bool {
  (every j in 0..@gaps.size {
    every i in 0..j { @gaps[i].loss_if_changed <= @gaps[j].loss_if_changed }
  })
    and every j in 0..@walls.size {
      every i in 0..j { @walls[i].loss_if_changed <= @walls[j].loss_if_changed }
    }
}

pub spec fn Findings.has_highest_loss_first(self) -> Bool {
  (every j in 0..@gaps.size {
    every i in 0..j { @gaps[i].loss_if_changed >= @gaps[j].loss_if_changed }
  })
    and every j in 0..@walls.size {
      every i in 0..j { @walls[i].loss_if_changed >= @walls[j].loss_if_changed }
    }
}

// All that stands between two neighbors.
pub type Boundary { pair: Neighbors, needed: Separation, walls: [Size], is_crossed: Bool }

pub fn find_boundaries(
  site: Site,
  pairs: [Neighbors],
  between: [List<Size>],
  sprinklers: Sprinklers,
) -> List<Boundary> {
  proved require spread.are_between_each(between, site.walls, pairs)

  List.filled_by(pairs.size, at => {
    pair = pairs[at]
    walls = between[at][..]
    needed = spread.needed_between(site, pair, sprinklers)
    Boundary { pair, needed, walls, is_crossed: spread.fire_crosses(site, walls, pair, sprinklers) }
  })
}

// For each of the fires, the boundaries that it crosses.
pub fn group_crossed(
  site: Site,
  boundaries: [Boundary],
  fires: [List<Size>],
) -> List<List<Boundary>> {
  fire_of = groups.positions_in(fires, site.areas.size)
  var crossed = fires.map(_ => List<Boundary>())
  for boundary in boundaries {
    if boundary.is_crossed { crossed[fire_of[boundary.pair.first]].push(boundary) }
  }

  crossed
}

// The gaps and walls that the fire in these areas passes through, each with the worst loss that
// would be left among the areas if it were made safe. `whole_loss` is the fire's as it is.
pub fn find_breached(
  site: Site,
  index: SiteIndex,
  crossed: [Boundary],
  areas: [Size],
  whole_loss: Money,
) -> Findings {
  proved require site.is_consistent(), index.is_for(site)
  claim result.has_lowest_loss_first()

  prices = repairs.price(site, index, areas, crossed.map(boundary => boundary.passage(site)))
  var gaps = List<GapFinding>(), needs = Map<Size, Minutes>()
  for boundary in crossed {
    if boundary.walls.is_empty() {
      gaps.push(boundary.gap_finding(prices.get(boundary.gap_repair()) else whole_loss))
    }

    for wall in boundary.walls {
      if not boundary.is_held_by(site, wall) {
        note_need(edit needs, wall, boundary.needed.wall_minutes)
      }
    }
  }

  var walls = List<WallFinding>()
  for wall, needed_minutes in needs {
    loss_if_changed = prices.get(:wall(wall)) else whole_loss
    walls.push(WallFinding { wall, needed_minutes, loss_if_changed })
  }

  gaps.sort_by(gap => gap.loss_if_changed)
  walls.sort_by(wall => (wall.loss_if_changed, wall.wall))
  Findings { gaps, walls }
}

// For each of the fires, the gaps and walls that keep it from the others, each with what the fire
// would cost without it. A failure is priced once for all of the fires that it would join.
// `lost` has each fire's loss as it is.
pub fn find_holding(
  site: Site,
  index: SiteIndex,
  boundaries: [Boundary],
  fires: [List<Size>],
  lost: [Loss],
) -> List<Findings> {
  proved require site.is_consistent(), index.is_for(site)
  claim result.size == fires.size, every found in result { found.has_highest_loss_first() }

  fire_of = groups.positions_in(fires, site.areas.size)
  var holding = fires.map(_ => Findings { gaps: [], walls: [] })
  var duties = Map<Size, List<Duty>>()
  alone = List.filled_by(fires.size, at => Block.of(index, fires[at], lost[at].property))
  var prices = JointPrices { fires: alone, known: Map() }
  for boundary in boundaries {
    (a, b) = (fire_of[boundary.pair.first], fire_of[boundary.pair.second])
    if a == b { continue }

    if boundary.spare_mm() < 0 {
      duty = Duty { fires: [a, b], minutes: boundary.needed.wall_minutes }
      for wall in boundary.walls {
        // A slab has the same duty at room after room.
        edit its_duties = duties.get_or_insert(wall, [])
        if its_duties.last() != duty { its_duties.push(duty) }
      }
    } else if boundary.spare_mm() < site.gap_margin_mm and not boundary.is_walled_off(site) {
      gap = boundary.gap_finding(prices.of(site, index, [a, b]))
      for fire in [a, b] { holding[fire].gaps.push(gap) }
    }
  }

  for wall, its_duties in duties {
    for fire, finding in price_failure(site, index, edit prices, wall, its_duties) {
      holding[fire].walls.push(finding)
    }
  }

  holding.map(with_highest_loss_first)
}

// What fires would cost together. Many walls may part the same two floors, so each answer is kept.
type JointPrices { fires: List<Block>, known: Map<List<Size>, Money> }

fn JointPrices.of(edit self, site: Site, index: SiteIndex, joined: [Size]) -> Money {
  proved require site.is_consistent(), index.is_for(site)

  @known.get_or_insert_by(joined.sorted(), () => blocks.total(site, index, @fires, joined))
}

// Two fires that a wall keeps apart at one boundary, and the rating that it needs there.
data Duty { fires: [Size; 2], minutes: Minutes }

// The wall's finding for each fire that it stops. It fails along its whole length, so a fire may
// pass through it more than once.
fn price_failure(
  site: Site,
  index: SiteIndex,
  edit prices: JointPrices,
  wall: Size,
  duties: [Duty],
) -> Map<Size, WallFinding> {
  proved require site.is_consistent(), index.is_for(site)

  var needs = Map<Size, Minutes>(), sets = graph.UnionFind.new()
  for duty in duties {
    _ = sets.union(duty.fires[0], duty.fires[1])
    for fire in duty.fires { note_need(edit needs, fire, duty.minutes) }
  }

  var findings = Map<Size, WallFinding>()
  for _, joined in needs.keys().group_by(fire => sets.find(fire)) {
    loss_if_changed = prices.of(site, index, joined)
    for fire in joined {
      findings[fire] = WallFinding { wall, needed_minutes: needs[fire], loss_if_changed }
    }
  }

  findings
}

fn with_highest_loss_first(found: Findings) -> Findings {
  claim result.has_highest_loss_first()

  Findings {
    gaps: found.gaps.sorted_by(gap => -gap.loss_if_changed),
    walls: found.walls.sorted_by(wall => (-wall.loss_if_changed, wall.wall)),
  }
}

// Keeps the highest rating that's needed under each key.
fn note_need(edit needs: Map<Size, Minutes>, key: Size, minutes: Minutes) {
  edit highest = needs.get_or_insert(key, 0)
  highest = max(highest, minutes)
}

// How much wider the gap is than it has to be. This is negative if it's too narrow.
fn Boundary.spare_mm(self) -> Int { @pair.gap_mm - @needed.gap_mm }

fn Boundary.is_walled_off(self, site: Site) -> Bool {
  spread.is_walled_off(site.walls, @walls, @needed.wall_minutes)
}

fn Boundary.is_held_by(self, site: Site, wall: Size) -> Bool {
  spread.withstands(site.walls[wall], @needed.wall_minutes)
}

// Where two of its walls fail, no one repair closes a boundary.
fn Boundary.passage(self, site: Site) -> Passage {
  repair: Repair? = if @walls.is_empty() {
    @gap_repair()
  } else if @walls.filter(wall => not @is_held_by(site, wall)) is [wall] {
    :wall(wall)
  } else {
    none
  }

  Passage { first: @pair.first, second: @pair.second, repair }
}

fn Boundary.gap_repair(self) -> Repair { :gap(@pair.first, @pair.second) }

fn Boundary.gap_finding(self, loss_if_changed: Money) -> GapFinding {
  Neighbors { first, second, gap_mm } = @pair
  GapFinding { first, second, gap_mm, safe_mm: @needed.gap_mm, loss_if_changed }
}
