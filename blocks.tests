import ./model { Sketch }
import ./samples { leaking_wall, shed, site_of }
import ./survey { Contents }

type Block = Int where 0 <= it <= 3

test "any blocks cost what a fire in all of their areas does" (
  sketch: Sketch,
  block_of: [Block; 6],
  fires: [List<Block>; 3],
) {
  site = sketch.site()
  index = SiteIndex.of(site)
  areas: List<Size> = List.filled_by(block_of.size, area => area)
  grouped = List.filled_by(4, block => areas.filter(area => block_of[area] == block))
  var blocks = Blocks.of(grouped)
  for chosen in fires {
    whole = losses.assess(site, index, areas.filter(area => chosen.has(block_of[area])))
    expect blocks.total(site, index, chosen.map(block => Size(block))) == whole.total
  }
}

test "blocks along a long wall cost the same, though their items aren't kept" {
  var site = site_of(List.filled_by(40, _ => shed(0)))
  for edit area in site.areas { area.contents = [Contents { name: "goods", value: 1_000 }] }
  site.walls = [
    leaking_wall([0, 1], List.filled_by(37, at => Size(at + 3)), 240, 10),
    leaking_wall([2], [3, 4], 240, 50),
  ]

  index = SiteIndex.of(site)
  grouped: List<List<Size>> = [[0], [1], [2], [3]]
  var blocks = Blocks.of(grouped)
  expect blocks.total(site, index, [0, 1]) == 2 * 1_100 + 37 * 100
  expect blocks.total(site, index, [0, 2]) == 2 * 1_100 + 2 * 500 + 35 * 100
  expect blocks.total(site, index, [1, 2, 3]) == 3 * 1_100 + 500 + 36 * 100
  expect blocks.items[0] is none and blocks.items[2] is not none
}
