// Finds where each department's output goes, and which suppliers start late. That's the same for
// every fire, so it's done once for a site.

import ./survey { Days, Link, Share, Site }
import ./tallies { Tallies }

// The supplier at position `at` in a link's list.
pub data Supply { link: Size, at: Size, department: Size, share: Share, lead_days: Days }

pub data SupplyIndex {
  // Each list is in the order of the links.
  by_department: List<List<Supply>>,
  // The supplies that have a lead time, with the longest first.
  late: List<Supply>,
  full: Tallies,
}

pub spec fn Supply.is_in(self, links: [Link]) -> Bool {
  @link < links.size
    and @at < links[@link].suppliers.size
    and links[@link].suppliers[@at].department == @department
    and links[@link].suppliers[@at].share == @share
    and links[@link].suppliers[@at].lead_days == @lead_days
}

pub spec fn lists(supplies: [Supply], link: Int, at: Int) -> Bool {
  any supply in supplies { supply.link == link and supply.at == at }
}

pub spec fn SupplyIndex.is_for(self, site: Site) -> Bool {
  opaque

  @by_department.size == site.departments.size
    and (every department, outlets in @by_department { are_from(department, outlets, site.links) })
    and are_late(@late, site.links)
    and @full.are_full(site.links)
}

// These are just the supplies that come from the department.
pub spec fn are_from(department: Int, supplies: [Supply], links: [Link]) -> Bool {
  (every supply in supplies { supply.is_in(links) and supply.department == department })
    and every position, link in links {
      every at, supplier in link.suppliers {
        if supplier.department == department { lists(supplies, position, at) }
      }
    }
}

// These are just the supplies that have a lead time, with the longest first.
pub spec fn are_late(supplies: [Supply], links: [Link]) -> Bool {
  (every supply in supplies { supply.is_in(links) })
    and (every j in 0..supplies.size {
      every i in 0..j { supplies[i].lead_days >= supplies[j].lead_days }
    })
    and every position, link in links {
      every at, supplier in link.suppliers {
        if supplier.lead_days > 0 { lists(supplies, position, at) }
      }
    }
}

pub fn SupplyIndex.of(site: Site) -> SupplyIndex {
  claim result.is_for(site)

  all = list_supplies(site.links)
  SupplyIndex {
    by_department: group_by_department(all, site.departments.size),
    late: all.filter(supply => supply.lead_days > 0).sorted_by(supply => -supply.lead_days),
    full: Tallies.full(site.links),
  }
}

fn group_by_department(all: [Supply], count: Size) -> List<List<Supply>> {
  claim result.size == count
  claim every at, group in result { group == all.filter(supply => supply.department == at) }

  var groups = List.filled(count, List<Supply>())
  for supply in all { groups[supply.department].push(supply) }
  groups
}

fn list_supplies(links: [Link]) -> List<Supply> {
  claim every supply in result { supply.is_in(links) }
  claim every link in 0..links.size {
    every at in 0..links[link].suppliers.size { lists(result, link, at) }
  }

  var all = List<Supply>()
  for link in 0..links.size {
    for at, supplier in links[link].suppliers {
      survey.Supplier { department, share, lead_days } = supplier
      all.push(Supply { link, at, department, share, lead_days })
    }
  }

  all
}
