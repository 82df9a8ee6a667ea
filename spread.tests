import ./samples { shed, site_of, wall }

fn crossings_on(site: Site, sprinklers: Sprinklers = :failed) -> List<Neighbors> {
  pairs = neighbors.find_neighbors(site.areas, site.hazards, site.gap_margin_mm)
  all = boundaries.find_boundaries(site, pairs)
  find_crossed(site, all, sprinklers).map(boundary => boundary.pair)
}

fn spreads(site: Site, sprinklers: Sprinklers = :failed) -> Bool {
  not crossings_on(site, sprinklers).is_empty()
}

fn two_sheds(gap_mm: Int, walls: [Wall] = []) -> Site {
  site_of([shed(0), shed(10_000 + gap_mm)], walls)
}

test "a gap is safe from exactly the insurer's distance" {
  expect spreads(two_sheds(0)) and spreads(two_sheds(9_999))
  expect not spreads(two_sheds(10_000))
}

test "a wall holds from exactly the insurer's rating, whichever side is named first" {
  (a, b) = each((0, 1), (1, 0))
  expect spreads(two_sheds(0, [wall([a], [b], 119)]))
  expect not spreads(two_sheds(0, [wall([a], [b], 120)]))
}

test "a wall with no known rating offers no protection" {
  expect spreads(two_sheds(each(0, 9_999), [wall([0], [1], none)]), each(Sprinklers.all))
  expect not spreads(two_sheds(10_000, [wall([0], [1], none)]))
}

test "the weakest section of a boundary decides" {
  sections = [wall([0], [1], 240), wall([1], [0], each(none, 60))]
  expect spreads(two_sheds(0, sections)) and spreads(two_sheds(0, sections.reversed()))
}

test "the more demanding area decides" {
  var apart = two_sheds(19_999), walled = two_sheds(0, [wall([0], [1], 239)])
  heavy = each(0, 1)
  apart.areas[heavy].hazard = 1
  walled.areas[heavy].hazard = 1
  expect spreads(apart) and spreads(walled)
}

test "sprinklers only help an area that has them, and only while they work" {
  var site = each(two_sheds(5_000), two_sheds(0, [wall([0], [1], 60)]))
  site.areas[0].has_sprinklers = true
  expect spreads(site, :working)

  site.areas[1].has_sprinklers = true
  expect not spreads(site, :working) and spreads(site, :failed)
}

test "a wall only protects the areas that it names" {
  // The wall runs between the left and right halves of a square of four.
  square = [shed(0), shed(0, 10_000), shed(10_000), shed(10_000, 10_000)]
  whole = crossings_on(site_of(square, [wall([0, 1], [2, 3], 120)]))
  expect whole.map(pair => (pair.first, pair.second)) == [(0, 1), (2, 3)]

  half = crossings_on(site_of(square, [wall([0], [2], 120)]))
  expect half.size == 5
}
