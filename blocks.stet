// Prices fires that are made of whole blocks of areas. Thousands of a site's findings may burn the
// same block, so its smoke is followed once, and not through all of its walls for each of them.

import ./losses { PropertyLoss, SiteIndex }
import ./survey { Money, Site }

// Areas that burn together, and the property items of their fire, if those are worth keeping.
pub type Block { pub readonly areas: List<Size>, items: List<PropertyLoss>? }

pub fn Block.of(index: SiteIndex, areas: [Size], items: [PropertyLoss]) -> Block {
  is_kept = is_worth_keeping(items.size, areas.size, index.count_leaks_beside(areas))
  Block { areas, items: if is_kept { copy items } else { none } }
}

// About how many items can be read in the time that it takes to follow smoke through one wall.
const items_per_wall = 16

// A few long walls can give a small block an item for most of the site. It's then quicker to follow
// them again, since that's done once for all of the blocks that share them.
fn is_worth_keeping(item_count: Size, area_count: Size, leak_count: Int) -> Bool {
  item_count <= area_count + leak_count * items_per_wall
}

// The total loss if the blocks at these positions burn together.
pub fn joint_loss(site: Site, index: SiteIndex, blocks: [Block], chosen: [Size]) -> Money {
  proved require site.is_consistent(), index.is_for(site)

  var lost: List<Money> = List.filled(site.areas.size, 0)
  var burned = List<Size>(), without_items = List<Size>()
  for at in chosen {
    block = blocks[at]
    burned.extend(block.areas)
    if block.items is some(items) {
      raise(edit lost, items)
    } else {
      without_items.extend(block.areas)
    }
  }

  if not without_items.is_empty() {
    raise(edit lost, losses.assess_property(site, index, without_items))
  }

  lost.sum() + losses.price_production(site, index, burned)
}

// An area loses the most that any one block costs it, since the highest leak decides.
fn raise(edit lost: List<Money>, items: [PropertyLoss]) {
  for item in items {
    lost[item.area] = max(lost[item.area], item.building + item.contents)
  }
}
