// Decides where a fire can pass from one area to another.

part crossings, proofs/spread

import ./boundaries { Boundary, separates }
import ./geometry
import ./neighbors { Neighbors, are_measured, are_near, lists_all_before }
import ./survey { Area, Minutes, Separation, Site, Wall }

pub type Sprinklers = working | failed

// The boundaries that a fire can pass.
pub fn find_crossed(
  site: Site,
  boundaries: [Boundary],
  sprinklers: Sprinklers,
) -> List<read Boundary> {
  proved require every boundary in boundaries { boundary.is_for(site.walls) }
  claim result.map(boundary => boundary.pair)
    == crossings_among(site, boundaries.map(boundary => boundary.pair), sprinklers)

  var crossed = List<read Boundary>()
  for boundary in boundaries {
    if fire_crosses(site, boundary, sprinklers) { crossed.push(boundary) }
  }

  crossed
}

fn fire_crosses(site: Site, boundary: Boundary, sprinklers: Sprinklers) -> Bool {
  proved require boundary.is_for(site.walls)
  claim result == is_crossing(site, boundary.pair, sprinklers)

  needed = needed_between(site, boundary.pair, sprinklers)
  boundary.pair.gap_mm < needed.gap_mm
    and not is_walled_off(site.walls, boundary.walls, needed.wall_minutes)
}

// A fire could start on either side, so the more demanding area decides.
pub fn needed_between(site: Site, pair: Neighbors, sprinklers: Sprinklers) -> Separation {
  a = needed_by(site, site.areas[pair.first], sprinklers)
  b = needed_by(site, site.areas[pair.second], sprinklers)
  Separation { gap_mm: max(a.gap_mm, b.gap_mm), wall_minutes: max(a.wall_minutes, b.wall_minutes) }
}

fn needed_by(site: Site, area: Area, sprinklers: Sprinklers) -> Separation {
  hazard = site.hazards[area.hazard]
  is_protected = area.has_sprinklers and sprinklers is :working
  if is_protected { hazard.sprinklered } else { hazard.unsprinklered }
}

// Several walls between the same two areas are sections of one boundary, so each has to hold.
pub fn is_walled_off(walls: [Wall], between: [Size], minutes: Minutes) -> Bool {
  // One wall of unknown rating is enough to let the fire through.
  claim if between.any(at => walls.get(at) is some(wall) and wall.rating_minutes is none) {
    not result
  }

  not between.is_empty() and between.all(at => withstands(walls[at], minutes))
}

pub fn withstands(wall: Wall, minutes: Minutes) -> Bool {
  wall.rating_minutes is some(rating) and rating >= minutes
}
