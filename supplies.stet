// Finds where each department's output goes, and which suppliers start late.

import ./survey { Days, Link, Share }

// The supplier at position `at` in a link's list.
pub data Supply { link: Size, at: Size, department: Size, share: Share, lead_days: Days }

pub data SupplyIndex {
  // Each list is in the order of the links.
  by_department: Map<Size, List<Supply>>,
  // The supplies that have a lead time, with the longest first.
  late: List<Supply>,
}

pub fn SupplyIndex.of(links: [Link]) -> SupplyIndex {
  all = list_supplies(links)
  SupplyIndex {
    by_department: all.group_by(supply => supply.department),
    late: all.filter(supply => supply.lead_days > 0).sorted_by(supply => -supply.lead_days),
  }
}

fn list_supplies(links: [Link]) -> List<Supply> {
  var all = List<Supply>()
  for link in 0..links.size {
    for at, supplier in links[link].suppliers {
      survey.Supplier { department, share, lead_days } = supplier
      all.push(Supply { link, at, department, share, lead_days })
    }
  }

  all
}
