// Prices fires that are made of whole blocks of areas. Thousands of a site's findings may burn the
// same block, so its smoke is followed once, and not through all of its walls for each of them.

import ./losses { PropertyLoss, SiteIndex }
import ./survey { Money, Site }

pub type Blocks {
  pub readonly areas: [List<Size>],
  // For each block that has burned so far, its property items, if they were worth keeping.
  items: Map<Size, List<PropertyLoss>?>,
}

pub fn Blocks.of(areas: [List<Size>]) -> Blocks { Blocks { areas, items: Map() } }

// The total loss if the blocks at these positions burn together.
pub fn Blocks.total(edit self, site: Site, index: SiteIndex, chosen: [Size]) -> Money {
  proved require site.is_consistent(), index.is_for(site)

  var lost: List<Money> = List.filled(site.areas.size, 0)
  var burned = List<Size>(), without_items = List<Size>()
  for block in chosen {
    areas = @areas[block]
    burned.extend(areas)
    if @items.get_or_insert_by(block, () => items_to_keep(site, index, areas)) is some(items) {
      raise(edit lost, items)
    } else {
      without_items.extend(areas)
    }
  }

  if not without_items.is_empty() {
    raise(edit lost, losses.assess_property(site, index, without_items))
  }

  lost.sum() + losses.price_production(site, index, burned)
}

// An area loses the most that any one block costs it, since the highest leak decides.
fn raise(edit lost: List<Money>, items: [PropertyLoss]) {
  for item in items {
    lost[item.area] = max(lost[item.area], item.building + item.contents)
  }
}

// About how many items can be read in the time that it takes to follow smoke through one wall.
const items_per_wall = 16

// A few long walls can give a small block an item for most of the site. It's then quicker to follow
// them again, since that's done once for all of the blocks that share them.
fn items_to_keep(site: Site, index: SiteIndex, areas: [Size]) -> List<PropertyLoss>? {
  proved require index.is_for(site)

  items = losses.assess_property(site, index, areas)
  wall_count = areas.sum(area => index.leaks.count_beside(area))
  if items.size <= areas.size + wall_count * items_per_wall { items } else { none }
}
