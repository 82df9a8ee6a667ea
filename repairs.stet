// Prices each repair that would part a fire's areas, without tracing the whole fire again for each.

import graph { UnionFind }
import ./blocks { Block, joint_loss }
import ./boundaries { Boundary }
import ./fires { Fires }
import ./losses
import ./neighbors { Neighbors }
import ./survey { Money }

// Making safe the gap between two areas, or the wall at a position.
pub type Repair = gap(Size, Size) | wall(Size)

// The worst loss that each repair would leave among one fire's areas.
pub type RepairPrices { whole_loss: Money, once_parted: Map<Repair, Money> }

// A repair that doesn't part the areas leaves the same fire, and so saves nothing.
pub fn RepairPrices.loss_after(self, repair: Repair) -> Money {
  @once_parted.get(repair) else @whole_loss
}

// A repair that may part the areas, and the neighbors between which it would stop the fire.
data Trial { repair: Repair, closed: List<Neighbors> }

// `crossed` has all of the boundaries that this fire passes.
pub fn RepairPrices.of(fires: Fires, fire: Size, crossed: [read Boundary]) -> RepairPrices {
  var prices = RepairPrices { whole_loss: fires.lost[fire].total, once_parted: Map() }
  var closed_by = Map.of(worth_trying(fires, crossed), repair => (repair, List<Neighbors>()))
  if closed_by.is_empty() { return prices }

  var always_joined = UnionFind.new()
  for boundary in crossed {
    if repair_for(fires, boundary) is some(repair) and edit closed_by.get(repair) is some(closed) {
      closed.push(boundary.pair)
    } else {
      _ = always_joined.union(boundary.pair.first, boundary.pair.second)
    }
  }

  // No one repair parts any of these.
  blocks = fires.areas[fire].group_by(area => always_joined.find(area)).map((_, areas) => {
    Block.of(fires.index, areas, losses.assess_property(fires.site, fires.index, areas))
  })

  trials = closed_by.map((repair, closed) => Trial { repair, closed })
  prices.try_each(fires, blocks, trials, always_joined)
  prices
}

// The boundaries that first join two groups of areas are enough to carry the fire to all of them.
// So a repair that closes none of those can't part the areas, and needs no trial.
fn worth_trying(fires: Fires, crossed: [read Boundary]) -> List<Repair> {
  var joined = UnionFind.new(), found = List<Repair>()
  for boundary in crossed {
    is_first_way = joined.union(boundary.pair.first, boundary.pair.second)
    if is_first_way and repair_for(fires, boundary) is some(repair) { found.push(repair) }
  }

  found
}

// The repair that would close a crossed boundary. Where two of its walls fail, no one repair does.
fn repair_for(fires: Fires, boundary: Boundary) -> Repair? {
  if boundary.walls.is_empty() { return :gap(boundary.pair.first, boundary.pair.second) }

  [wall] = boundary.walls.filter(wall => fires.is_too_weak(wall, boundary)) else return none
  :wall(wall)
}

// `joined` has been through every boundary but those that these trials close. Each half of them is
// tried with the other half left open, so a boundary is only followed once for each halving.
fn RepairPrices.try_each(
  edit self,
  fires: Fires,
  blocks: [Block],
  trials: [Trial],
  take joined: UnionFind,
) {
  if trials is [trial] {
    if worst_part(fires, blocks, joined) is some(loss) { @once_parted[trial.repair] = loss }
    return
  }

  (early, late) = (trials[..trials.size / 2], trials[trials.size / 2..])
  @try_each(fires, blocks, early, left_open(copy joined, late))
  @try_each(fires, blocks, late, left_open(joined, early))
}

fn left_open(take joined: UnionFind, trials: [Trial]) -> UnionFind {
  for trial in trials {
    for pair in trial.closed { _ = joined.union(pair.first, pair.second) }
  }

  joined
}

// The loss from the worst of the fires that are left, or none if the blocks still burn as one.
fn worst_part(fires: Fires, blocks: [Block], take joined: UnionFind) -> Money? {
  positions: List<Size> = List.filled_by(blocks.size, at => at)
  parts = positions.group_by(at => joined.find(blocks[at].areas[0]))
  if parts.size == 1 { return none }

  parts.map((_, part) => joint_loss(fires.site, fires.index, blocks, part)).max()
}
