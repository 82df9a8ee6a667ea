import ./answers { fire_in }
import ./barriers { WallFinding }
import ./fireloss { Scenario, estimate }
import ./model { Sketch }
import ./samples { box, department, leaking_wall, link, shed, site_of, wall }
import ./survey { Area, Contents, LeakPercent, Stock }

const bake_house = 0
const store = 1
const dispatch = 2

fn goods(values: [Int]) -> List<Contents> { values.map(value => Contents { name: "goods", value }) }

fn bay(at: Int, building: Int, contents: Int, rebuild_days: Int) -> Area {
  Area {
    ..shed(0, value: building, rebuild_days: rebuild_days),
    outline: box(at * 30_000, 0, (at + 1) * 30_000, 20_000),
    contents: goods([contents]),
  }
}

// Three bays in a row, with a leak of 25% between the first two.
fn bakery() -> Site {
  var site = site_of(
    [bay(bake_house, 500, 200, 90), bay(store, 300, 1_000, 60), bay(dispatch, 100, 50, 30)],
    [leaking_wall([bake_house], [store], 240, 25), wall([store], [dispatch], 240)],
  )
  site.hazards[0].unsprinklered.gap_mm = 15_000
  site.departments = [department([bake_house], 2), department([store], 3)]
  site
}

// The area in which each fire starts, and its loss.
fn ranking(site: Site) -> List<(Int, Int)> {
  found = estimate(site)
  expect found.sprinklers_working == found.sprinklers_failed
  found.sprinklers_failed.map(fire => (Int(fire.areas[0]), Int(fire.loss.total)))
}

// The area, the building and the contents of each property item.
fn items(fire: Scenario) -> List<(Int, Int, Int)> {
  fire.loss.property.map(item => (Int(item.area), Int(item.building), Int(item.contents)))
}

test "smoke spoils contents on the far side of a wall, both ways, and stops no department" {
  var site = bakery()
  expect ranking(site) == [(store, 1_530), (bake_house, 1_130), (dispatch, 150)]

  fire = fire_in(site, bake_house)
  expect fire.areas == [bake_house]
  expect items(fire) == [(bake_house, 500, 200), (store, 0, 250)]
  expect fire.loss.production.map(item => item.department) == [0]
  expect items(fire_in(site, store)) == [(bake_house, 0, 50), (store, 300, 1_000)]

  site.walls[0].leak_percent = none
  expect ranking(site) == [(store, 1_480), (bake_house, 880), (dispatch, 150)]
}

test "smoke can change which fire is the worst" {
  var site = bakery()
  site.walls[0].leak_percent = 100
  expect ranking(site) == [(bake_house, 1_880), (store, 1_680), (dispatch, 150)]
}

test "the percent is taken of all the contents together, and rounded up" {
  var site = bakery()
  site.areas[store].contents = goods([501, 501])
  expect items(fire_in(site, bake_house))[1] == (store, 0, 251)
  expect fire_in(site, bake_house).loss.total == 1_131
}

test "an area that smoke reaches has an item even if it has no contents" {
  var site = bakery()
  site.areas[store].contents = []
  expect items(fire_in(site, bake_house))[1] == (store, 0, 0)
  expect fire_in(site, bake_house).loss.total == 880
}

test "the percent is exact for the largest contents" {
  var site = bakery()
  site.areas[store].contents = goods([9_000_000_000_000_000_001])
  site.walls[0].leak_percent = 99
  expect items(fire_in(site, bake_house))[1] == (store, 0, 8_910_000_000_000_000_001)
}

test "an area that burns loses no more to smoke, and a wall that's made safe still leaks" {
  var site = bakery()
  site.walls[0].rating_minutes = none
  fire = fire_in(site, bake_house)
  expect fire.areas == [bake_house, store] and fire.loss.total == 2_360
  expect fire.breached.walls
    == [WallFinding { wall: 0, needed_minutes: 120, loss_if_changed: 1_530 }]
}

test "smoke goes no further, but a wall's failure is priced with the smoke beyond it" {
  var site = bakery()
  site.walls[1].leak_percent = 10
  expect ranking(site) == [(store, 1_535), (bake_house, 1_130), (dispatch, 250)]

  fire = fire_in(site, bake_house)
  expect items(fire) == [(bake_house, 500, 200), (store, 0, 250)]
  expect fire.holding.walls
    == [WallFinding { wall: 0, needed_minutes: 120, loss_if_changed: 2_365 }]
}

test "smoke reaches each area on the far side however far it is, and none on the near side" {
  var site = bakery()
  site.walls[0].other_side = [store, dispatch]
  fire = fire_in(site, bake_house)
  expect items(fire) == [(bake_house, 500, 200), (store, 0, 250), (dispatch, 0, 13)]
  expect fire.loss.total == 1_143
  expect items(fire_in(site, dispatch)) == [(bake_house, 0, 50), (dispatch, 100, 50)]
}

test "smoke takes no days off a stock" {
  var site = bakery()
  site.links = [link(0, 1, Stock { days: 30, area: store })]
  loss = fire_in(site, bake_house).loss
  expect loss.production.map(item => item.days) == [90, 60] and loss.total == 1_310
}

test "an area that smoke reaches through several walls loses the highest percent, once" {
  var site = bakery()
  (percent, spoiled) = each((10, 250), (25, 250), (90, 900))
  site.walls.insert(each(0, 2), leaking_wall([store, store], [bake_house], 240, percent))
  expect items(fire_in(site, bake_house)) == [(bake_house, 500, 200), (store, 0, spoiled)]
}

test "a new or worse leak lowers no fire's loss, and changes neither its areas nor its production" (
  sketch: Sketch,
  percent: LeakPercent,
) {
  before = sketch.site()
  fires = List.filled_by(before.areas.size, area => fire_in(before, area))
  for at, section in before.walls {
    var after = copy before
    after.walls[at].leak_percent = max(section.leak_percent else 1, percent)
    for now in estimate(after).sprinklers_failed {
      was = fires[now.areas[0]]
      expect now.loss.total >= was.loss.total
      expect now.areas == was.areas and now.loss.production == was.loss.production
    }
  }
}
