// Looks up the walls that stand between each two neighbors.

import ./faces { Face, FaceIndex }
import ./neighbors { Neighbors }
import ./survey { Site, Wall }

// All that stands between two neighbors: their gap, and the walls at these positions.
pub data Boundary { pair: Neighbors, walls: List<Size> }

// Each pair has a boundary, in the same order.
pub fn find_boundaries(site: Site, pairs: [Neighbors]) -> List<Boundary> {
  claim are_for(result, site.walls, pairs)

  index = FaceIndex.of(site.walls)
  var found = List<Boundary>()
  found.reserve(pairs.size)
  while found.size < pairs.size {
    rest = pairs[found.size..]
    area = rest[0].first
    count = rest.find_where(pair => pair.first != area) else rest.size
    found.append(find_boundaries_around(site, index, area, rest[..count]))
  }

  found
}

// The same, for pairs that all begin with one area. In a tall building it may have as many walls as
// it has neighbors, so its walls are read once for all of them.
fn find_boundaries_around(
  site: Site,
  index: FaceIndex,
  area: Size,
  pairs: [Neighbors],
) -> List<Boundary> {
  proved require index.is_for(site.walls), every pair in pairs { pair.first == area }
  claim are_for(result, site.walls, pairs)

  var toward: List<List<Size>?> = List.filled(site.areas.size, none)
  for pair in pairs { toward[pair.second] = [] }
  faces = index.faces_of(area)
  for next, face in faces {
    invariant every far, wanted in toward {
      if wanted is some(found) {
        every wall: Size {
          found.has(wall)
            == any done in faces[..next] { done.wall == wall and done.has_beyond(site.walls, far) }
        }
      }
    }

    note_wall(edit toward, face.wall, face.areas_beyond(site.walls))
  }

  prove every at in 0..site.walls.size {
    faces.has(Face { wall: at, is_one_side: true }) == site.walls[at].one_side.has(area)
      and faces.has(Face { wall: at, is_one_side: false }) == site.walls[at].other_side.has(area)
  }

  pairs.map(pair => Boundary {
    pair,
    walls: toward[pair.second] else panic("each pair has a list"),
  })
}

// Adds the wall, once, for each of these areas that has a list.
fn note_wall(edit toward: [List<Size>?], wall: Size, areas: [Size]) {
  claim toward.size == (old toward).size
  claim every far, wanted in toward {
    (wanted is none) == ((old toward)[far] is none)
      and if wanted is some(found) and (old toward)[far] is some(before) {
        every at: Size {
          found.has(at) == (before.has(at) or (at == wall and areas.has(far)))
        }
      }
  }

  for far in areas {
    if edit toward[far] is some(found) and found.last() != wall { found.push(wall) }
  }
}

pub spec fn are_for(boundaries: [Boundary], walls: [Wall], pairs: [Neighbors]) -> Bool {
  boundaries.size == pairs.size
    and every at, boundary in boundaries { boundary.pair == pairs[at] and boundary.is_for(walls) }
}

// It lists just the walls that stand between its two areas.
pub spec fn Boundary.is_for(self, walls: [Wall]) -> Bool {
  (every at in @walls {
    at < walls.size and separates(walls[at], @pair.first, @pair.second)
  })
    and every at, wall in walls {
      if separates(wall, @pair.first, @pair.second) { @walls.has(at) }
    }
}

pub spec fn separates(wall: Wall, first: Size, second: Size) -> Bool {
  claim result == any a in wall.one_side {
    any b in wall.other_side { (a == first and b == second) or (b == first and a == second) }
  }

  (wall.one_side.has(first) and wall.other_side.has(second))
    or (wall.one_side.has(second) and wall.other_side.has(first))
}
