import ./answers { scenarios_on }
import ./fireloss { Scenario, estimate }
import ./model { Sketch }
import ./samples { leaking_wall, shed, site_of, wall }
import ./survey { Contents, Site }

fn worst(site: Site) -> Scenario { estimate(site).sprinklers_failed[0] }

test "each weak place is priced alone, and the best repair comes first" {
  areas = [(0, 1), (10_000, 2), (24_000, 4), (34_000, 8), (53_999, 16)]
  walls = [wall([0], [1], 90), wall([2], [3], none)]
  found = worst(site_of(areas.map(((x, value)) => shed(x, value: value)), walls)).breached
  expect found.walls == [
    WallFinding { wall: 1, needed_minutes: 120, loss_if_changed: 24 },
    WallFinding { wall: 0, needed_minutes: 120, loss_if_changed: 30 },
  ]
  expect found.gaps == [
    GapFinding { first: 3, second: 4, gap_mm: 9_999, safe_mm: 10_000, loss_if_changed: 16 },
    GapFinding { first: 1, second: 2, gap_mm: 4_000, safe_mm: 10_000, loss_if_changed: 28 },
  ]
}

test "a repair saves nothing if the fire has another way around" {
  found = worst(site_of([shed(0), shed(10_000), shed(5_000, 12_000)], [wall([0], [1], 30)]))
  expect found.loss.total == 300
  expect found.breached.walls.map(finding => finding.loss_if_changed) == [300]
  expect found.breached.gaps.map(finding => finding.loss_if_changed) == [300, 300]
}

test "only the weak sections of a boundary are listed" {
  sections = [wall([0], [1], 240), wall([0], [1], none)]
  found = worst(site_of([shed(0), shed(10_000)], sections)).breached
  expect found.walls == [WallFinding { wall: 1, needed_minutes: 120, loss_if_changed: 100 }]
}

test "where two sections of a boundary fail, both are listed and neither repair saves anything" {
  sections = [wall([0], [1], 60), wall([0], [1], none)]
  var site = site_of([shed(0, value: 100), shed(10_000, value: 200)], sections)
  for edit area in site.areas { area.has_sprinklers = true }

  found = estimate(site)
  (working, failed) = (found.sprinklers_working[0], found.sprinklers_failed[0])
  expect working.loss.total == 300 and failed.loss.total == 300
  expect working.breached.walls
    == [WallFinding { wall: 1, needed_minutes: 60, loss_if_changed: 200 }]
  expect failed.breached.walls == [
    WallFinding { wall: 0, needed_minutes: 120, loss_if_changed: 300 },
    WallFinding { wall: 1, needed_minutes: 120, loss_if_changed: 300 },
  ]
}

test "a gap's repair is priced with the smoke that would still get past it" {
  sheds = List.filled_by(5, at => shed(at * 20_000, value: 100 * (at + 1)))
  var site = site_of(sheds, [leaking_wall([0], [4], 240, 50)])
  site.hazards[0].unsprinklered.gap_mm = 15_000
  for edit area in site.areas { area.contents = [Contents { name: "goods", value: 100 }] }

  fire = worst(site)
  expect fire.areas.size == 5 and fire.loss.total == 2_000
  expect fire.breached.walls == [] and fire.holding.walls == []
  expect fire.breached.gaps.map(gap => (gap.first, gap.loss_if_changed))
    == [(2, 1_150), (3, 1_450), (1, 1_550), (0, 1_850)]
}

test "the walls that hold are listed, with the one that saves most first" {
  areas = [shed(0, value: 1), shed(10_000, value: 8), shed(20_000, value: 2)]
  found = worst(site_of(areas, [wall([0], [1], 120), wall([1], [2], 240)]))
  expect found.areas == [1]
  expect found.holding.walls == [
    WallFinding { wall: 1, needed_minutes: 120, loss_if_changed: 10 },
    WallFinding { wall: 0, needed_minutes: 120, loss_if_changed: 9 },
  ]
}

test "a wall that fails does so along its whole length" {
  areas = [shed(0, value: 4), shed(10_000, value: 2), shed(20_000, value: 1)]
  found = worst(site_of(areas, [wall([0, 2], [1], 120)])).holding
  expect found.walls == [WallFinding { wall: 0, needed_minutes: 120, loss_if_changed: 7 }]
}

test "a wall that fails only joins the fires that it kept apart" {
  var areas =
    [(0, 1), (10_000, 2), (90_000, 4), (100_000, 8)].map(((x, value)) => shed(x, value: value))
  areas[3].hazard = 1
  found = estimate(site_of(areas, [wall([0, 2], [1, 3], 240)])).sprinklers_failed
  heavy = WallFinding { wall: 0, needed_minutes: 240, loss_if_changed: 12 }
  light = WallFinding { wall: 0, needed_minutes: 120, loss_if_changed: 3 }
  expect found.flat_map(scenario => scenario.holding.walls) == [heavy, heavy, light, light]
}

test "a safe gap is listed if it has less than the margin to spare, and no wall makes up for it" {
  var site = site_of([shed(0, value: 1), shed(20_000, value: 8), shed(41_000, value: 2)])
  expect worst(site).holding.gaps == []

  left = GapFinding { first: 0, second: 1, gap_mm: 10_000, safe_mm: 10_000, loss_if_changed: 9 }
  right = GapFinding { first: 1, second: 2, gap_mm: 11_000, safe_mm: 10_000, loss_if_changed: 10 }
  site.gap_margin_mm = 1_000
  expect worst(site).holding.gaps == [left]

  site.gap_margin_mm = each(1_001, Int.max_value())
  expect worst(site).holding.gaps == [right, left]

  site.walls = [wall([0], [1], 120), wall([1], [2], none)]
  expect worst(site).holding == Findings { gaps: [right], walls: [] }
}

test "findings that make the same difference are in the order of the survey" {
  star = [shed(0, value: 2), shed(10_000, value: 1), shed(-10_000, value: 1)]
  var site = site_of(star)
  site.hazards[0].unsprinklered.gap_mm = 5_000
  expect worst(site).breached.gaps.map(gap => (gap.second, gap.loss_if_changed)) == [(1, 3), (2, 3)]

  site.walls = [wall([0], [2], 60), wall([0], [1], 60)]
  expect worst(site).breached.walls.map(at => (at.wall, at.loss_if_changed)) == [(0, 3), (1, 3)]

  site.walls = [wall([0], [2], 120), wall([0], [1], 120)]
  expect worst(site).holding.walls.map(at => (at.wall, at.loss_if_changed)) == [(0, 3), (1, 3)]

  site = site_of([star[0], shed(20_000, value: 1), shed(-20_000, value: 1)])
  site.gap_margin_mm = 1
  expect worst(site).holding.gaps.map(gap => (gap.second, gap.loss_if_changed)) == [(1, 3), (2, 3)]
}

test "a repair saves what the model says it would" (sketch: Sketch, sprinklers_work: Bool) {
  plan = sketch.model()
  site = plan.site
  for scenario in scenarios_on(site, sprinklers_work) {
    for at in 0..site.walls.size {
      // A wall that isn't listed saves nothing, however high its rating.
      finding = scenario.breached.walls.first_where(finding => finding.wall == at)
      var repaired = copy plan
      repaired.site.walls[at].rating_minutes = finding?.needed_minutes else 1_000
      promised = finding?.loss_if_changed else scenario.loss.total
      expect repaired.worst_loss_among(scenario.areas, sprinklers_work) == promised
    }

    for gap in scenario.breached.gaps {
      var repaired = copy plan
      repaired.site.walls.push(wall([gap.first], [gap.second], 1_000))
      expect repaired.worst_loss_among(scenario.areas, sprinklers_work) == gap.loss_if_changed
    }
  }
}

test "repairing all that's listed leaves each area alone" (sketch: Sketch, sprinklers_work: Bool) {
  var plan = sketch.model()
  edit site = plan.site
  scenarios = scenarios_on(site, sprinklers_work)
  for scenario in scenarios {
    for gap in scenario.breached.gaps { site.walls.push(wall([gap.first], [gap.second], 1_000)) }
    for finding in scenario.breached.walls {
      edit rating = site.walls[finding.wall].rating_minutes
      rating = max(rating else 0, finding.needed_minutes)
    }
  }

  for area in 0..plan.site.areas.size { expect plan.burned_from(area, sprinklers_work) == [area] }
}

test "a wall's failure costs what the model says it would" (sketch: Sketch, sprinklers_work: Bool) {
  plan = sketch.model()
  site = plan.site
  for scenario in scenarios_on(site, sprinklers_work) {
    origin = scenario.areas[0]
    for at in 0..site.walls.size {
      var failed = copy plan
      failed.site.walls[at].rating_minutes = none
      is_wider = failed.burned_from(origin, sprinklers_work).size > scenario.areas.size
      finding = scenario.holding.walls.first_where(finding => finding.wall == at)
      expect (finding is not none) == is_wider

      promised = finding?.loss_if_changed else scenario.loss.total
      expect failed.loss_from(origin, sprinklers_work) == promised
    }
  }
}

test "the findings are just the model's, in its order" (sketch: Sketch) {
  plan = sketch.model()
  for sprinklers_work in [true, false] {
    for scenario in scenarios_on(plan.site, sprinklers_work) {
      expect scenario.breached == plan.breached(scenario.areas, sprinklers_work)
      expect scenario.holding == plan.holding(scenario.areas, sprinklers_work)
    }
  }
}
