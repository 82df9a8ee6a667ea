// Prices each repair that would part a fire's areas, without tracing the whole fire again for each.

import graph { UnionFind }
import ./blocks { Block }
import ./losses { SiteIndex }
import ./survey { Money, Site }

// Making safe the gap between two areas, or the wall at a position.
pub type Repair = gap(Size, Size) | wall(Size)

// A way that the fire passes between two areas, and the repair that would close it, if one is
// enough.
pub data Passage { first: Size, second: Size, repair: Repair? }

// A repair that may part the areas, and all that it would close.
data Trial { repair: Repair, closed: List<Passage> }

// The worst loss that each repair would leave among the areas. One that isn't listed saves nothing.
pub fn price(
  site: Site,
  index: SiteIndex,
  areas: [Size],
  passages: [Passage],
) -> Map<Repair, Money> {
  proved require site.is_consistent(), index.is_for(site)

  // Most passages join areas that earlier ones have joined already, and those call for no trial.
  var joined = UnionFind.new(), closed_by = Map<Repair, List<Passage>>()
  for passage in passages {
    is_needed = joined.union(passage.first, passage.second)
    if is_needed and passage.repair is some(repair) { closed_by[repair] = [] }
  }

  var always_joined = UnionFind.new()
  for passage in passages {
    if passage.repair is some(repair) and edit closed_by.get(repair) is some(closed) {
      closed.push(passage)
    } else {
      _ = always_joined.union(passage.first, passage.second)
    }
  }

  trials = closed_by.map((repair, closed) => Trial { repair, closed })
  var prices = Map<Repair, Money>()
  if trials.is_empty() { return prices }

  // No one repair parts any of these blocks.
  fire = areas.group_by(area => always_joined.find(area)).map((_, block) => {
    Block.of(index, block, losses.assess_property(site, index, block))
  })

  try_each(edit prices, site, index, fire, trials, always_joined)
  prices
}

// `joined` has been through every passage but those of these trials. Each half of them is tried
// with the other half left open, so a passage is only followed once for each halving.
fn try_each(
  edit prices: Map<Repair, Money>,
  site: Site,
  index: SiteIndex,
  fire: [Block],
  trials: [Trial],
  take joined: UnionFind,
) {
  proved require site.is_consistent(), index.is_for(site)

  if trials is [trial] {
    all: List<Size> = List.filled_by(fire.size, block => block)
    parts = all.group_by(block => joined.find(fire[block].areas[0]))
    if parts.size == 1 { return }

    var worst: Money = 0
    for _, part in parts { worst = max(worst, blocks.total(site, index, fire, part)) }
    prices[trial.repair] = worst
    return
  }

  (early, late) = (trials[..trials.size / 2], trials[trials.size / 2..])
  try_each(edit prices, site, index, fire, early, left_open(copy joined, late))
  try_each(edit prices, site, index, fire, late, left_open(joined, early))
}

fn left_open(take joined: UnionFind, trials: [Trial]) -> UnionFind {
  for trial in trials {
    for passage in trial.closed { _ = joined.union(passage.first, passage.second) }
  }

  joined
}
