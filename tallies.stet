// Keeps a running total of what each link's suppliers are counted on for, so that a change to one
// supplier takes the same time however many there are.

import ./survey { Link, Percent }

// An offer is in hundredths of a percent of the customer's need. They're all in one list, link
// after link, so that each fire can take a copy quickly.
pub type Tallies { offers: List<Int>, starts: List<Size>, totals: List<Int> }
  claim are_tallied(@offers, @starts, @totals)

spec fn are_tallied(offers: [Int], starts: [Size], totals: [Int]) -> Bool {
  starts.size == totals.size + 1
    and (every start in starts { start <= offers.size })
    and (every j in 0..starts.size {
      every i in 0..j { starts[i] <= starts[j] }
    })
    and every link, total in totals { total == offers[starts[link]..starts[link + 1]].sum() }
}

// What each of a link's suppliers is counted on for.
pub spec fn Tallies.offers_to(self, link: Int) -> [Int] {
  if 0 <= link < @totals.size { @offers[@starts[link]..@starts[link + 1]] } else { [] }
}

pub spec fn Tallies.are_full(self, links: [Link]) -> Bool {
  every position, link in links {
    @offers_to(position).size == link.suppliers.size
      and every at, supplier in link.suppliers { @offers_to(position)[at] == supplier.share * 100 }
  }
}

// Every supplier is counted on for its whole share.
pub fn Tallies.full(links: [Link]) -> Tallies {
  claim result.are_full(links)

  var offers = List<Int>(), starts: List<Size> = [0], totals = List<Int>()
  for next, link in links {
    invariant totals.size == next
      and are_tallied(offers, starts, totals)
      and starts[next] == offers.size

    its_offers: List<Int> = link.suppliers.map(supplier => supplier.share * 100)
    totals.push(its_offers.sum())
    offers.extend(its_offers)
    starts.push(offers.size)
  }

  Tallies { offers, starts, totals }
}

// Counts on no more than this from the supplier at position `at` in the link.
pub fn Tallies.lower(edit self, link: Size, at: Size, offer: Int) {
  proved require at < @offers_to(link).size
  spec before = (old self).offers_to(link)
  claim @offers_to(link) == before.with_item_at(at, min(before[at], offer))
  claim every other: Int {
    other == link or @offers_to(other) == (old self).offers_to(other)
  }

  place = @starts[link] + at
  if offer < @offers[place] {
    @totals[link] -= @offers[place] - offer
    @offers[place] = offer
  }
}

pub fn Tallies.percent_lost(self, link: Size) -> Percent {
  claim result == @lost_by(link)

  100 - min(100, @totals[link] / 100)
}

pub spec fn Tallies.lost_by(self, link: Int) -> Int { 100 - min(100, @offers_to(link).sum() / 100) }
