import ./model { Sketch }
import ./samples { leaking_wall, shed, site_of }
import ./survey { Contents }

type Choice = Int where 0 <= it <= 3

fn block(site: Site, index: SiteIndex, areas: [Size]) -> Block {
  Block.of(index, areas, losses.assess_property(site, index, areas))
}

test "any blocks cost what a fire in all of their areas does" (
  sketch: Sketch,
  block_of: [Choice; 6],
  fires: [List<Choice>; 3],
) {
  site = sketch.site()
  index = SiteIndex.of(site)
  areas: List<Size> = List.filled_by(block_of.size, area => area)
  blocks = List.filled_by(4, at => block(site, index, areas.filter(area => block_of[area] == at)))
  for chosen in fires {
    whole = losses.assess(site, index, areas.filter(area => chosen.has(block_of[area])))
    expect joint_loss(site, index, blocks, chosen.map(at => Size(at))) == whole.total
  }
}

test "blocks along a long wall cost the same, though their items aren't kept" {
  var site = site_of(List.filled_by(40, _ => shed(0)))
  for edit area in site.areas { area.contents = [Contents { name: "goods", value: 1_000 }] }
  site.walls = [
    leaking_wall([0, 1], List.filled_by(37, at => Size(at + 3)), 240, 10),
    leaking_wall([2], [3, 4], 240, 50),
  ]

  index = SiteIndex.of(site)
  blocks = List.filled_by(4, area => block(site, index, [area]))
  expect joint_loss(site, index, blocks, [0, 1]) == 2 * 1_100 + 37 * 100
  expect joint_loss(site, index, blocks, [0, 2]) == 2 * 1_100 + 2 * 500 + 35 * 100
  expect joint_loss(site, index, blocks, [1, 2, 3]) == 3 * 1_100 + 500 + 36 * 100
  expect blocks[0].items is none and blocks[2].items is not none
}
