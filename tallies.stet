// Keeps a running total of what each link's suppliers are counted on for, so that a change to one
// supplier takes the same time however many there are.

import ./survey { Link, Percent }

// An offer is in hundredths of a percent of the customer's need. They're all in one list, link
// after link, so that each fire can take a copy quickly.
pub type Tallies { offers: List<Int>, starts: List<Size>, totals: List<Int> }

// Every supplier is counted on for its whole share.
pub fn Tallies.full(links: [Link]) -> Tallies {
  var offers = List<Int>(), starts: List<Size> = [0], totals = List<Int>()
  for link in links {
    its_offers: List<Int> = link.suppliers.map(supplier => supplier.share * 100)
    totals.push(its_offers.sum())
    offers.extend(its_offers)
    starts.push(offers.size)
  }

  Tallies { offers, starts, totals }
}

// Counts on no more than this from the supplier at position `at` in the link.
pub fn Tallies.lower(edit self, link: Size, at: Size, offer: Int) {
  place = @starts[link] + at
  if offer < @offers[place] {
    @totals[link] -= @offers[place] - offer
    @offers[place] = offer
  }
}

pub fn Tallies.percent_lost(self, link: Size) -> Percent { 100 - min(100, @totals[link] / 100) }
