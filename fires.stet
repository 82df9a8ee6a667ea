// What a site's findings are worked out from.

import ./boundaries { Boundary }
import ./losses { Loss, SiteIndex }
import ./spread { Sprinklers }
import ./survey { Separation, Site }

// All of a site's fires, with its sprinklers working or with them failed. A fire is known by its
// position in `areas` and `lost`.
pub type Fires {
  pub readonly site: read Site,
  pub readonly index: read SiteIndex,
  pub readonly areas: [List<Size>],
  pub readonly lost: [Loss],
  sprinklers: Sprinklers,
  fire_of: List<Size>,
}
  claim @site.is_consistent(), @index.is_for(@site)

pub fn Fires.of(
  site: Site,
  index: SiteIndex,
  sprinklers: Sprinklers,
  areas: [List<Size>],
  lost: [Loss],
) -> Fires {
  proved require site.is_consistent(), index.is_for(site)

  var fire_of: List<Size> = List.filled(site.areas.size, 0)
  for fire, burned in areas {
    for area in burned { fire_of[area] = fire }
  }

  Fires { site, index, areas, lost, sprinklers, fire_of }
}

pub fn Fires.count(self) -> Size { @areas.size }

// The fire on each side of a boundary. If it's crossed, they're the same one.
pub fn Fires.beside(self, boundary: Boundary) -> [Size; 2] {
  [@fire_of[boundary.pair.first], @fire_of[boundary.pair.second]]
}

pub fn Fires.are_parted_at(self, boundary: Boundary) -> Bool {
  @fire_of[boundary.pair.first] != @fire_of[boundary.pair.second]
}

pub fn Fires.needed_at(self, boundary: Boundary) -> Separation {
  spread.needed_between(@site, boundary.pair, @sprinklers)
}

// How much wider the gap is than it has to be. This is negative if it's too narrow.
pub fn Fires.spare_mm(self, boundary: Boundary) -> Int {
  boundary.pair.gap_mm - @needed_at(boundary).gap_mm
}

pub fn Fires.is_walled_off(self, boundary: Boundary) -> Bool {
  spread.is_walled_off(@site.walls, boundary.walls, @needed_at(boundary).wall_minutes)
}

// Whether the wall at this position is rated too low for the boundary, or isn't rated.
pub fn Fires.is_too_weak(self, wall: Size, boundary: Boundary) -> Bool {
  not spread.withstands(@site.walls[wall], @needed_at(boundary).wall_minutes)
}
