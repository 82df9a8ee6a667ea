// Finds where each department's output goes, and which suppliers start late. That's the same for
// every fire, so it's done once for a site.

import ./survey { Days, Link, Share, Site }
import ./tallies { Tallies }

// The supplier at position `at` in a link's list.
pub data Supply { link: Size, at: Size, department: Size, share: Share, lead_days: Days }

pub data SupplyIndex {
  // Each list is in the order of the links.
  by_department: List<List<Supply>>,
  // The supplies that have a lead time, with the longest first.
  late: List<Supply>,
  full: Tallies,
}

pub fn SupplyIndex.of(site: Site) -> SupplyIndex {
  all = list_supplies(site.links)
  groups = all.group_by(supply => supply.department)
  SupplyIndex {
    by_department: List.filled_by(site.departments.size, at => groups.get(at) else []),
    late: all.filter(supply => supply.lead_days > 0).sorted_by(supply => -supply.lead_days),
    full: Tallies.full(site.links),
  }
}

fn list_supplies(links: [Link]) -> List<Supply> {
  var all = List<Supply>()
  for link in 0..links.size {
    for at, supplier in links[link].suppliers {
      survey.Supplier { department, share, lead_days } = supplier
      all.push(Supply { link, at, department, share, lead_days })
    }
  }

  all
}
