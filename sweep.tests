import random
import ./losses
import ./model { SharedLink }
import ./samples { department, link, periods_of, shared_link, shed, site_of }
import ./survey { Share, Stock, Supplier }

// Department n works in area n. The areas take 30, 50, 10 and 30 days to rebuild.
fn factory(links: [Link]) -> Site {
  var site = site_of([30, 50, 10, 30].map(days => shed(0, rebuild_days: days)))
  site.departments = List.filled_by(4, at => department([at]))
  site.links = links
  site
}

fn after_fire(site: Site, burned: [Int]) -> List<Shortage> {
  follow_shortages(site, SupplyIndex.of(site), List.filled_by(4, area => burned.has(area)))
}

fn days_lost(site: Site, burned: [Int]) -> List<Int> {
  after_fire(site, burned).map(stoppage => Int(stoppage.days))
}

test "a department waits for the slowest of its burned areas" {
  var site = factory([])
  site.departments[0].areas = [0, 1, 2]
  expect days_lost(site, [0, 2]) == [30, 0, 10, 0]
}

test "a stoppage reaches undamaged customers, and not suppliers" {
  expect days_lost(factory([link(2, 3), link(1, 2), link(0, 1)]), [1]) == [0, 50, 50, 50]
}

test "each stock on the way shortens a stoppage, unless it burned" {
  site = factory([link(0, 1, Stock { days: 7, area: 3 }), link(1, 2, Stock { days: 25, area: 1 })])
  expect days_lost(site, [0]) == [30, 23, 0, 0]
  expect days_lost(site, [0, 3]) == [30, 30, 5, 30]
}

test "stoppages overlap, and the longest is named as the cause" {
  stoppages = after_fire(factory([link(0, 2), link(1, 2), link(0, 3)]), [0, 1, 2, 3])
  expect stoppages[2] == Shortage { days: 50, periods: periods_of([(50, 100)]), waits_for: 1 }
  expect stoppages[3] == Shortage { days: 30, periods: periods_of([(30, 100)]), waits_for: none }
}

test "a loop of links neither starts a stoppage nor prolongs one" {
  site = factory([link(0, 1), link(1, 2), link(2, 0), link(1, 1)])
  expect days_lost(site, [3]) == [0, 0, 0, 30]
  expect days_lost(site, [0]) == [30, 30, 30, 0]
  expect after_fire(site, [0]).map(stoppage => stoppage.waits_for) == [none, 0, 1, none]
}

test "output comes back in steps, as each supplier starts or is rebuilt" {
  site = factory([shared_link([(0, 60, 0), (1, 40, 0), (2, 25, 20)], 3)])
  expect after_fire(site, [0, 1])[3].periods == periods_of([(20, 100), (10, 75), (20, 15)])
}

test "a supplier with a lead time only delivers what the fire leaves it" {
  site = factory([shared_link([(1, 100, 0), (0, 100, 5)], 3)])
  expect days_lost(site, [1]) == [0, 50, 0, 5]
  expect days_lost(site, [0, 1]) == [30, 50, 0, 30]
}

test "a supplier that hasn't started is never the one that's waited for" {
  site = factory([shared_link([(1, 100, 40), (0, 50, 0), (2, 50, 0)], 3)])
  expect after_fire(site, [0, 1])[3].waits_for == 0
}

test "a supplier whose loss the spare capacity would cover isn't the one that's waited for" {
  site = factory([shared_link([(1, 10, 0), (0, 50, 0), (2, 50, 0)], 3)])
  expect after_fire(site, [0, 1])[3]
    == Shortage { days: 30, periods: periods_of([(30, 50)]), waits_for: 0 }
}

test "a loop can feed a slight shortage back until everything in it stops" {
  site = factory([shared_link([(0, 1, 0), (2, 99, 0)], 3), link(3, 2)])
  shortages = after_fire(site, [0])
  expect shortages[2] == Shortage { days: 30, periods: periods_of([(30, 100)]), waits_for: 3 }
  expect shortages[3] == Shortage { days: 30, periods: periods_of([(30, 100)]), waits_for: 0 }
}

test "stock in a loop spreads a shortage over the days, however many there are" {
  stock = Stock { days: 1, area: 1 }
  var site = factory([shared_link([(0, 1, 0), (2, 99, 0)], 3), link(3, 2, stock)])
  site.areas[0].rebuild_days = Int.max_value()
  last_days = List.filled_by(99, at => (1, 99 - at))
  expect after_fire(site, [0])[3].periods == periods_of([(Int.max_value() - 99, 100)] + last_days)
}

type Span = Int where 0 <= it <= 12

// Six departments, each in an area of its own. The areas that have days to rebuild are burned.
data Network { rebuild_days: [Span?; 6], links: [SharedLink?; 6] }

// Generated values lean to small numbers and to none, and so they seldom give several periods.
fn Network.drawn(seed: u64) -> Network {
  var rng = random.new(seed), network = Network { rebuild_days: [none; 6], links: [none; 6] }
  for at in 0..6 {
    if rng.below(3) == 0 { network.rebuild_days[at] = rng.below(13) }
    if rng.below(4) == 0 { continue }

    var link = SharedLink { customer: rng.below(6), offers: [none; 6], stock: none }
    if rng.below(2) == 0 { link.stock = (rng.below(4), rng.below(6)) }
    for edit offer in link.offers {
      lead_days: Span? = if rng.below(3) == 0 { rng.below(13) } else { none }
      if rng.below(2) == 0 { offer = (1 + rng.below(70), lead_days) }
    }

    network.links[at] = link
  }

  network
}

fn Network.site(self) -> Site {
  var site = site_of(@rebuild_days.map(days => shed(0, rebuild_days: days else 0)))
  site.departments = List.filled_by(6, at => department([at], 7 * at))
  site.links = @links.filter_map(drawn => drawn.map(link => link.among(6)))
  site
}

fn Network.burned(self) -> List<Size> {
  List.filled_by(6, at => Size(at)).filter(at => @rebuild_days[at] is not none)
}

test "each day's output is the model's, and each cause is a real one" (odd: Network, seed: u64) {
  network = each(odd, Network.drawn(seed))
  (site, burned) = (network.site(), network.burned().map(area => Int(area)))
  outputs = model.daily_outputs(site, burned)
  shortages =
    follow_shortages(site, SupplyIndex.of(site), network.rebuild_days.map(days => days is not none))
  for at, shortage in shortages {
    short_days = outputs[at].filter(output => output < 100)
    runs = short_days.chunks_by(output => output).map(run => (Int(run.size), 100 - run[0]))
    expect shortage.periods == periods_of(runs) and shortage.days == short_days.size
    expect (shortage.waits_for is none) == (shortage.days == model.days_down(site, burned, at))

    named = shortage.waits_for else continue
    expect site.links.any(link => {
      day = shortage.days - 1 + model.stock_days(link, burned)
      link.customer == at
        and model.delivery(link, outputs, day) < 100
        and outputs[named][day] < 100
        and link.suppliers.any(
          supplier => supplier.department == named and supplier.lead_days <= day
        )
    })

    // In a circle, there would always be another department to wait for.
    var waiting: Size? = at
    for _ in shortages {
      waiting = if waiting is some(next) { shortages[next].waits_for } else { none }
    }

    expect waiting is none
  }
}

test "one more supplier, a higher share or a shorter lead time never raises a loss" (
  seed: u64,
  share: Share,
  lead_days: Span,
) {
  network = Network.drawn(seed)
  site = network.site()
  was = losses.assess(site, losses.SiteIndex.of(site), network.burned()).total
  for position, link in site.links {
    for at in 0..6 {
      var better = copy site
      edit suppliers = better.links[position].suppliers
      if edit suppliers.first_where(supplier => supplier.department == at) is some(supplier) {
        supplier.share = max(supplier.share, share)
        supplier.lead_days = min(supplier.lead_days, lead_days)
      } else if at != link.customer {
        suppliers.insert(0, Supplier { department: at, share, lead_days })
      }

      expect losses.assess(better, losses.SiteIndex.of(better), network.burned()).total <= was
    }
  }
}
