import ./samples { shed, site_of, wall }

test "a wall is between two areas once, however often it names them" {
  walls = [wall([0, 0], [1, 2, 1], 60), wall([2], [1], 60), wall([2, 2], [0], 60)]
  site = site_of([shed(0), shed(0), shed(0)], walls)
  found = find_boundaries(site, neighbors.find_neighbors(site.areas, site.hazards, 0))
  expect found.map(boundary => boundary.walls) == [[0], [0, 2], [1]]
}
