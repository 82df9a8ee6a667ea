import ./samples { department, link, periods_of, shed, site_of }
import ./survey { Contents, Stock }

fn factory() -> Site {
  var site = site_of([shed(0, value: 100), shed(0, value: 200), shed(0, value: 400)])
  site.areas[0].contents = [
    Contents { name: "press", value: 7 },
    Contents { name: "steel", value: 1 },
  ]
  site.departments = [department([0, 1], 10), department([2], 3), department([2], 1_000)]
  site.links = [link(0, 1, Stock { days: 4, area: 2 })]
  site
}

fn loss_from(site: Site, burned: [Size]) -> Loss { assess(site, SiteIndex.of(site), burned) }

fn stoppage(at: Size, days: Days, waits_for: Size?, amount: Money) -> ProductionLoss {
  ProductionLoss { department: at, days, waits_for, amount, periods: periods_of([(days, 100)]) }
}

test "a loss lists the burned areas and the stopped departments" {
  expect loss_from(factory(), [0, 1]) == Loss {
    property: [
      PropertyLoss { area: 0, building: 100, contents: 8 },
      PropertyLoss { area: 1, building: 200, contents: 0 },
    ],
    production: [
      stoppage(0, days: 30, waits_for: none, amount: 300),
      stoppage(1, days: 26, waits_for: 0, amount: 78),
    ],
    property_total: 308,
    production_total: 378,
    total: 686,
  }
}

test "an area that's reached twice is counted once" {
  expect loss_from(factory(), [1, 0, 1]) == loss_from(factory(), [0, 1])
}

test "what burns or stops is listed even if it's worth nothing, and nothing else is" {
  var site = site_of([shed(0, value: 0), shed(0, value: 5, rebuild_days: 0), shed(0)])
  site.departments = [department([0], 0), department([1], 7), department([2], 7)]
  site.links = [link(0, 2, Stock { days: 30, area: 2 })]
  loss = loss_from(site, [0, 1])
  expect loss.property.map(item => item.area) == [0, 1]
  expect loss.production == [stoppage(0, days: 30, waits_for: none, amount: 0)]
}
